// These tests run the real server on a simulated network, disk and clock. Day n is n days after the
// one on which a scene begins.
import random
import tasks
import server/access_test { Customer }
import server/request_search
import server/scenarios { Reply, TestClient, anonymous, as_user, kill, set_disk_fault, start, wait }
import server/two_worlds
import ./comparison {
  Shape, compare_study, draw_busy_model, draw_interlocked_model, draw_model, draw_security,
  draw_surpluses,
}
import ./earlier
import ./grid { Thousandths }
import ./model { Booked, Model, Wire, up_to }
import ./samples { date_text }
import ./scenes/support/bodies {
  GridBody, LineBody, grid_of_model, ladder, ladder_with_weak_c, parallel, period, period_of_model,
  to_town, valley, valley_with_weak_north,
}
import ./scenes/support/compared { compare_listed, compare_request, compare_review }
import ./scenes/support/replies {
  dates_json, flows_of, hands_back, has_trip_problem, has_trips, has_unsafe_days, is_bad, is_review,
  listed_ids, overloaded, trip,
}
import ./scenes/support/requests {
  add_planner, book, change_password, enter, finish, forecast, job_body, log_in, post_grid, setting,
  sign_up, study, watch,
}
import ./scenes/support/set_ups {
  chain, in_valley, on_grid, on_ladder, on_short_ladder, rungs, with_server,
}

with scenarios

// ## The days to put right

test "an unsafe day is named if it has a booking, until it has passed" {
  on_ladder((ann, path) => {
    _ = book(ann, path, "A", 0, 5)
    _ = book(ann, path, "B", 3, 3)
    _ = forecast(ann, path, [0, 3, 8].map(n => to_town(n, n, 1_300)))
    expect has_unsafe_days(ann, path, [0, 3])
    wait(24h)
    expect has_unsafe_days(ann, path, [3])

    // Asking doesn't reconfirm a booking whose unsafe days have all passed.
    wait(72h)
    expect has_unsafe_days(ann, path, [])
    id = ann.get("{path}/review").text_at("bookings.0.id")
    expect is_review(ann.post("{path}/review", ""), [id], [])
  })
}

test "a day on which someone would be disconnected is named until its job is cancelled" {
  on_grid(ladder(1), (ann, path) => {
    _ = forecast(ann, path, [to_town(1, 2, 0)])
    id = book(ann, path, "A", 1, 2).text_at("id")
    _ = forecast(ann, path, [to_town(2, 2, 10)])
    expect has_unsafe_days(ann, path, [2])
    _ = ann.delete("{path}/bookings/{id}")
    expect has_unsafe_days(ann, path, [])
  })
}

test "a day that's unsafe only if a listed job doesn't go ahead isn't named" {
  on_grid(valley_with_weak_north(), (ann, path) => {
    _ = forecast(ann, path, [to_town(4, 5, 90)])
    ids = [("north", 4), ("south", 5)].map(((line, first)) => {
      book(ann, path, line, first, 5).text_at("id")
    })

    expect is_review(forecast(ann, path, [to_town(4, 4, 250)]), [], ids)
    expect ann.get("{path}/review").json_at("unsafe_days") == `["2027-03-05"]`
  })
}

// ## Cancelling

test "a booking is cancelled by its planner or an analyst, until it has ended" {
  in_valley((ann, bo, path) => {
    cy = add_planner(ann, path, "cy")
    paths =
      [0, 1, 2].map(day => "{path}/bookings/{book(bo, path, "north", day, day).text_at("id")}")
    wait(24h)
    expect ann.delete(paths[0]).text_at("error") == "ended"
    expect cy.delete(paths[1]).status() == 403
    expect bo.delete(paths[1]).status() == 200 and ann.delete(paths[2]).status() == 200
    expect bo.delete(paths[1]).status() == 404
    expect book(cy, path, "south", 1, 2).status() == 201
  })
}

test "cancelling one of an unsafe pair reconfirms the other" {
  in_valley((ann, bo, path) => {
    _ = forecast(ann, path, [to_town(4, 4, 90)])
    ids = ["north", "south"].map(line => book(bo, path, line, 4, 4).text_at("id"))
    expect is_review(forecast(ann, path, [to_town(4, 4, 150)]), [], ids)
    expect bo.get("{path}/review/{ids[0]}").text_at("conflicting_jobs.0.id") == ids[1]
    expect hands_back(bo.delete("{path}/bookings/{ids[0]}"), [ids[1]], [], [])
  })
}

test "cancelling an outage lists another that was safe only during it" {
  on_grid(valley_with_weak_north(), (ann, path) => {
    // With just one other line, the north line takes half of the load, which is too much for it.
    _ = forecast(ann, path, [to_town(4, 4, 90)])
    expect book(ann, path, "south", 4, 4).status() == 409

    ids = ["north", "south"].map(line => book(ann, path, line, 4, 4).text_at("id"))
    expect hands_back(ann.delete("{path}/bookings/{ids[0]}"), [], [ids[1]], [4])
  })
}

test "a request that races a cancellation is approved, or told of the conflict" {
  in_valley((_, bo, path) => {
    id = book(bo, path, "north", 4, 4).text_at("id")
    replies = simulate(only: [], () => tasks.map_index(2, i => {
      if i == 0 { book(bo, path, "south", 4, 4) } else { bo.delete("{path}/bookings/{id}") }
    }))

    expect replies[1].status() == 200
    expect replies[0].status() == 201 or replies[0].text_at("conflicting_jobs.0.id") == id
  })
}

test "a request is tried again if its conflict is cancelled before the refusal is explained" {
  in_valley((_, bo, path) => {
    id = book(bo, path, "north", 4, 4).text_at("id")

    // The request and then the cancellation queue behind a slow write, and are decided together. So
    // the request is refused, and there's nothing left to explain.
    set_disk_fault(:slow(1s))
    keyed = bo.with_header("idempotency-key", "k")
    replies = tasks.map_index(3, i => {
      wait(100ms * i)
      match i {
        0 => book(bo, path, "north", 19, 19)
        1 => book(keyed, path, "south", 4, 4)
        else => bo.delete("{path}/bookings/{id}")
      }
    })

    // The cancellation's review doesn't have the request's booking, which was made after it.
    expect hands_back(replies[2], [replies[0].text_at("id")], [], [])
    expect replies[1].status() == 201
    expect book(keyed, path, "south", 4, 4).body == replies[1].body
    expect bo.get("{path}/bookings").int_at("bookings.size") == 2
  })
}

// ## The security setting

test "a setting is replaced whole, reads back in the grid's order, and outlasts a crash" {
  on_short_ladder((ann, path) => {
    expect is_review(watch(ann, path, rungs, 200), [], [])
    expect is_review(watch(ann, path, ["D", "C"], 120), [], [])
    kill()
    start([])
    expect ann.get("{path}/security").body == setting(["C", "D"], 120)
    expect ann.get("{enter(ann, valley)}/security").body == setting([], 100)
  })
}

test "only an analyst changes a setting, and a bad one changes nothing" {
  on_short_ladder((ann, path) => {
    (bo, cy) = (add_planner(ann, path, "bo"), sign_up("cy"))
    expect watch(bo, path, rungs, 120).status() == 403
    expect watch(cy, path, rungs, 120).status() == 404
    expect cy.get("{path}/security").status() == 404
    for (bad, field) in [
      (setting(rungs, 99), "emergency_percent"),
      (setting(rungs, 201), "emergency_percent"),
      (setting(rungs, 120).replace("120", "120.5"), "emergency_percent"),
      (setting(["A", "Z"], 120), "watched_lines[1]"),
      (setting(["A", "B", "A"], 120), "watched_lines[2]"),
      (`{"watched_lines": ["A"]}`, "emergency_percent"),
      (`{"emergency_percent": 120}`, "watched_lines"),
      (`{"watched_lines": null, "emergency_percent": 120}`, "watched_lines"),
    ] {
      expect is_bad(ann.put("{path}/security", bad), field)
    }

    expect bo.get("{path}/security").body == setting([], 100)
  })
}

// ## A day's study

test "the team can study any day with a forecast, booked or not" {
  on_short_ladder((ann, path) => {
    _ = watch(ann, path, rungs, 120)
    _ = forecast(ann, path, [to_town(6, 6, 390)])
    expect has_unsafe_days(ann, path, [])

    shown = study(add_planner(ann, path, "bo"), path, 6)
    expect shown.text_at("day") == "2027-03-07"
    expect has_trips(shown, rungs.map(line => {
      trip(line, "overload", overloaded(rungs.filter(other => other != line), 130, 120))
    }))

    expect study(ann, path, 11).status() == 404
    expect study(sign_up("cy"), path, 6).status() == 404
  })
}

test "a past day is studied with its jobs, by the present setting" {
  on_short_ladder((ann, path) => {
    _ = book(ann, path, "A", 0, 0)
    wait(48h)
    _ = watch(ann, path, ["A", "B"], 120)
    expect has_trips(study(ann, path, 0), [trip("B", "ok")])
  })
}

test "an emergency limit may be over the largest ordinary one" {
  with_server(() => {
    ann = sign_up("ann")
    var largest = parallel([(1, 100_000), (1, 100_000)])
    largest.junctions = ["dam", "gas", "town", "mill"]
    for (name, from, to) in [("feed", "gas", "dam"), ("spur", "town", "mill")] {
      largest.lines.push(LineBody { name, from, to, reactance: 1, limit_mw: 100_000 })
    }

    path = enter(ann, largest)
    generation: List<(Text, Thousandths)> = [("gas", 100_000), ("dam", 100_000)]
    busiest = period(0, 0, generation, [("town", 100_000), ("mill", 100_000)])
    expect forecast(ann, path, [busiest]).status() == 200

    _ = watch(ann, path, ["A"], 199)
    overloads = overloaded(["B"], 200_000, 199_000)
    expect has_trips(study(ann, path, 0), [trip("A", "overload", overloads)])
    _ = watch(ann, path, ["A"], 200)
    expect has_trips(study(ann, path, 0), [trip("A", "ok")])
  })
}

// ## Requests that fail a trip

test "an outage is refused if a trip would put a line over its emergency limit" {
  on_short_ladder((ann, path) => {
    _ = watch(ann, path, rungs, 120)
    id = book(ann, path, "A", 2, 4).text_at("id")
    refused = book(ann, path, "B", 4, 5)
    expect refused.status() == 409 and has_trip_problem(refused, 4, "C", [id])
    expect refused.json_at("problems.0.overloaded_lines") == overloaded(["D"], 150, 120)
    expect refused.json_at("problems.0.disconnected") == "[]"
    expect refused.json_at("clear_earlier") == `{"first_day":"2027-03-01","last_day":"2027-03-02"}`
    expect refused.json_at("clear_later") == `{"first_day":"2027-03-06","last_day":"2027-03-07"}`

    expect is_review(watch(ann, path, rungs, 150), [id], [])
    expect book(ann, path, "B", 4, 5).status() == 201
  })
}

test "a customer's two feeds can be maintained, but not two of three at once" {
  with_server(() => {
    ann = sign_up("ann")
    path = enter(ann, GridBody {
      junctions: ["dam", "town", "farm", "mill"],
      lines: ladder(3).lines + [
        LineBody { name: "spur", from: "town", to: "farm" },
        LineBody { name: "M1", from: "town", to: "mill" },
        LineBody { name: "M2", from: "town", to: "mill" },
      ],
    })

    to_each = period(1, 1, [("dam", 30)], [("town", 10), ("mill", 10), ("farm", 10)])
    _ = forecast(ann, path, [to_each])
    _ = watch(ann, path, ["A", "B", "C", "spur", "M1", "M2"], 100)
    ids = ["M1", "A"].map(line => book(ann, path, line, 1, 1).text_at("id"))
    expect has_trips(study(ann, path, 1), [
      trip("B", "ok"),
      trip("C", "ok"),
      trip("spur", "at_risk", disconnected: ["farm"]),
      trip("M2", "at_risk", disconnected: ["mill"]),
    ])

    refused = book(ann, path, "B", 1, 1)
    expect refused.status() == 409 and has_trip_problem(refused, 1, "C", [ids[1]])
    expect refused.json_at("problems.0.disconnected") == `["town","farm","mill"]`
    expect refused.json_at("problems.0.overloaded_lines") == "[]"

    _ = watch(ann, path, ["A", "B", "spur", "M1", "M2"], 100)
    expect book(ann, path, "B", 1, 1).status() == 201
  })
}

test "of four requests at once, any two of which fail a trip, exactly one is approved" {
  on_short_ladder((ann, path) => {
    _ = watch(ann, path, rungs, 120)
    statuses =
      simulate(only: [], () => tasks.map_index(4, i => book(ann, path, rungs[i], 1, 2).status()))
    expect statuses.sorted() == [201, 409, 409, 409]
  })
}

// ## Reviews and trips

test "a new setting reconfirms each booking or lists it once" {
  on_short_ladder((ann, path) => {
    ids = [("A", 2, 4), ("B", 4, 5), ("C", 8, 8)].map(((line, first, last)) => {
      book(ann, path, line, first, last).text_at("id")
    })

    expect is_review(watch(ann, path, ["D", "C"], 120), ids[2..], ids[..2])
    expect ann.get("{path}/security").body == setting(["C", "D"], 120)
    expect has_unsafe_days(ann, path, [4])
    expect has_trips(study(ann, path, 4), [
      trip("C", "overload", overloaded(["D"], 150, 120)),
      trip("D", "overload", overloaded(["C"], 150, 120)),
    ])
    expect has_trips(study(ann, path, 8), [trip("D", "ok")])

    expect is_review(watch(ann, path, [], 120), ids, [])
    expect has_trips(study(ann, path, 4), []) and has_unsafe_days(ann, path, [])
  })
}

test "a forecast that fails a trip lists the job, and a day's other problems come first" {
  on_short_ladder((ann, path) => {
    _ = watch(ann, path, rungs, 120)
    id = book(ann, path, "A", 2, 4).text_at("id")
    expect is_review(forecast(ann, path, [to_town(3, 3, 240)]), [id], [])
    refused = book(ann, path, "B", 3, 3)
    expect refused.text_at("problems.0.reason") == "overload"
    expect refused.json_at("problems.0.overloaded_lines") == overloaded(["C", "D"], 120, 100)
    expect refused.json_at("problems.0.tripped_line") == "null"

    expect is_review(forecast(ann, path, [to_town(3, 3, 240.002)]), [], [id])
    why = ann.get("{path}/review/{id}")
    expect has_trip_problem(why, 3, "B", [])
    expect why.json_at("problems.0.overloaded_lines") == overloaded(["C", "D"], 120.001, 120)
    expect book(ann, path, "A", 3, 3).text_at("problems.0.reason") == "line_booked"
  })
}

test "trips are studied with a listed job's line out, until it's cancelled" {
  with_server(() => {
    ann = sign_up("ann")
    mains: List<Text> = ["main1", "main2", "main3"]
    lines = mains.map(name => LineBody { name, reactance: 2 })
      + [LineBody { name: "weak", reactance: 2, limit_mw: 30.004 }]
    path = enter(ann, GridBody { junctions: ["dam", "town"], lines })
    _ = forecast(ann, path, [to_town(1, 2, 90)])
    _ = watch(ann, path, mains, 120)
    on_weak = book(ann, path, "weak", 1, 2).text_at("id")
    on_main = book(ann, path, "main1", 2, 2).text_at("id")
    expect is_review(forecast(ann, path, [to_town(1, 1, 250)]), [on_main], [on_weak])

    expect hands_back(ann.delete("{path}/bookings/{on_weak}"), [], [on_main], [1, 2])
    why = ann.get("{path}/review/{on_main}")
    expect has_trip_problem(why, 2, "main2", [])
    expect why.json_at("problems.0.overloaded_lines") == overloaded(["weak"], 45, 36.004)
  })
}

test "a request that races a new setting is refused or listed" {
  in_valley((ann, bo, path) => {
    replies = simulate(only: [], () => tasks.map_index(2, i => {
      if i == 0 { book(bo, path, "north", 4, 4) } else { watch(ann, path, ["south"], 120) }
    }))

    if replies[0].status() == 201 {
      expect is_review(replies[1], [], [replies[0].text_at("id")])
    } else {
      expect replies[0].text_at("problems.0.reason") == "trip" and is_review(replies[1], [], [])
    }
  })
}

test "whatever fails, a setting and its review are saved together or not at all" {
  in_valley((ann, bo, path) => {
    id = book(bo, path, "north", 4, 4).text_at("id")
    reply = simulate(() => watch(ann, path, ["south"], 120))
    is_saved = bo.get("{path}/security").body == setting(["south"], 120)
    expect is_saved == (bo.get("{path}/bookings/{id}").text_at("status") == "under_review")
    expect is_saved or reply.end is not :status(200)
  })
}

// ## Finishing early

// The JSON of a booking of several days, with nothing changed but its last day.
fn shortened(booked: Reply, to: Int) -> Text {
  booked.body.replace(booked.text_at("last_day"), date_text(to))
}

test "the days that a job hands back are free at once" {
  on_short_ladder((ann, path) => {
    _ = watch(ann, path, rungs, 120)
    job = job_body("A", 2, 6).put("description", "New insulators")
    booked = ann.post("{path}/bookings", job.finish())
    id = booked.text_at("id")
    expect book(ann, path, "B", 5, 6).status() == 409

    finished = finish(ann, path, id, 4)
    expect finished.status() == 200 and finished.json_at("booking") == shortened(booked, to: 4)
    expect ann.get("{path}/bookings/{id}").body == shortened(booked, to: 4)

    during = ann.get("{path}/flows/{date_text(4)}")
    expect during.json_at("lines.0.is_out") == "true"
    expect flows_of(during) == ["0.000000", "50.000000", "50.000000", "50.000000"]
    expect flows_of(ann.get("{path}/flows/{date_text(5)}")).all(flow => flow == "37.500000")
    expect has_trips(study(ann, path, 5), rungs.map(line => trip(line, "ok")))

    refused = book(ann, path, "B", 4, 5)
    expect refused.status() == 409 and has_trip_problem(refused, 4, "C", [id])
    expect refused.json_at("clear_later") == `{"first_day":"2027-03-06","last_day":"2027-03-07"}`
    expect book(ann, path, "B", 5, 6).status() == 201
  })
}

test "a finished job keeps its place in the list, and can't take its days again" {
  on_short_ladder((ann, path) => {
    first = book(ann, path, "A", 0, 5).text_at("id")
    finished = finish(ann, path, first, 0)
    second = book(ann, path, "A", 1, 5).text_at("id")
    repeated = finish(ann, path, first, 0)
    expect repeated.status() == 200 and repeated.json_at("booking") == finished.json_at("booking")
    expect hands_back(finished, [first], [], []) and hands_back(repeated, [first, second], [], [])
    expect finish(ann, path, first, 1).status() == 400
    expect listed_ids(ann.get("{path}/bookings")) == [first, second]
  })
}

test "a listed job is approved once it hands back its unsafe day" {
  on_short_ladder((ann, path) => {
    id = book(ann, path, "A", 2, 6).text_at("id")
    expect is_review(forecast(ann, path, [to_town(5, 5, 330)]), [], [id])
    expect has_unsafe_days(ann, path, [5])
    expect finish(ann, path, id, 5).text_at("booking.status") == "under_review"
    expect finish(ann, path, id, 4).text_at("booking.status") == "approved"
    expect listed_ids(ann.get("{path}/review")) == [] and has_unsafe_days(ann, path, [])
  })
}

test "a finish needs a booking and one of its days, or it changes nothing" {
  on_short_ladder((ann, path) => {
    booked = book(ann, path, "A", 3, 6)
    id = booked.text_at("id")
    for day in [2, 7, -700_000, 2_000_000] {
      refused = finish(ann, path, id, day)
      expect refused.status() == 400 and refused.text_at("error") == "bad_dates"
    }

    for bad in [`{"last_day": "soon"}`, `{"last_day": "2027-02-30"}`, `{"last_day": null}`, `{}`] {
      expect is_bad(ann.post("{path}/bookings/{id}/finish", bad), "last_day")
    }

    expect finish(ann, path, "unknown", 4).status() == 404
    expect finish(ann, enter(ann, valley), id, 4).status() == 404
    expect ann.get("{path}/bookings/{id}").body == booked.body
  })
}

test "a booking is finished by its planner or an analyst" {
  on_short_ladder((ann, path) => {
    (bo, cy, di) = (add_planner(ann, path, "bo"), add_planner(ann, path, "cy"), sign_up("di"))
    booked = book(bo, path, "A", 2, 8)
    id = booked.text_at("id")
    expect finish(cy, path, id, 7).status() == 403 and finish(di, path, id, 7).status() == 404
    expect cy.post("{path}/bookings/{id}/finish", `{}`).status() == 403
    expect di.post("{path}/bookings/{id}/finish", `{}`).status() == 404
    expect ann.get("{path}/bookings/{id}").body == booked.body

    expect finish(bo, path, id, 7).json_at("booking") == shortened(booked, to: 7)
    expect finish(ann, path, id, 6).text_at("booking.planner") == "bo"

    _ = ann.delete("{path}/team/bo")
    expect finish(bo, path, id, 5).status() == 404
    expect ann.get("{path}/bookings/{id}").body == shortened(booked, to: 6)
  })
}

fn has_ended(reply: Reply) -> Bool { reply.status() == 409 and reply.text_at("error") == "ended" }

test "a job that finished yesterday has ended, and keeps its past days" {
  on_short_ladder((ann, path) => {
    id = book(ann, path, "A", 0, 6).text_at("id")
    expect finish(ann, path, id, -1).status() == 400
    wait(72h)
    expect finish(ann, path, id, 1).status() == 400
    expect finish(ann, path, id, 2).text_at("booking.status") == "approved"
    expect ann.get("{path}/flows/{date_text(2)}").json_at("lines.0.is_out") == "true"
    expect ann.get("{path}/flows/{date_text(3)}").json_at("lines.0.is_out") == "false"

    for day in -1..=7 { expect has_ended(finish(ann, path, id, day)) }
    expect has_ended(ann.post("{path}/bookings/{id}/finish", `{"last_day": "soon"}`))
    expect has_ended(ann.delete("{path}/bookings/{id}"))
    expect book(ann, path, "A", 3, 3).status() == 201
  })
}

test "a listed job that finished yesterday keeps its status, and the other of its pair is approved" {
  on_short_ladder((ann, path) => {
    ids = ["A", "B"].map(line => book(ann, path, line, 0, 3).text_at("id"))
    expect is_review(forecast(ann, path, [to_town(3, 3, 250)]), [], ids)
    wait(24h)
    expect finish(ann, path, ids[0], 0).text_at("booking.status") == "under_review"
    expect ann.get("{path}/bookings/{ids[1]}").text_at("status") == "approved"
    expect listed_ids(ann.get("{path}/review")) == [] and has_unsafe_days(ann, path, [])
  })
}

test "giving the present last day reviews a job, but a refused finish doesn't" {
  on_short_ladder((ann, path) => {
    id = book(ann, path, "A", 0, 3).text_at("id")
    _ = forecast(ann, path, [to_town(0, 0, 330)])
    wait(24h)
    expect finish(ann, path, id, 4).status() == 400
    expect listed_ids(ann.get("{path}/review")) == [id]
    expect finish(ann, path, id, 3).text_at("booking.status") == "approved"
  })
}

test "finishing early lists another planner's job that was safe only during the outage" {
  on_grid(valley_with_weak_north(), (ann, path) => {
    bo = add_planner(ann, path, "bo")
    _ = forecast(ann, path, [to_town(4, 5, 90)])
    on_north = book(bo, path, "north", 4, 5).text_at("id")
    on_south = book(ann, path, "south", 5, 5).text_at("id")
    expect finish(bo, path, on_north, 4).text_at("booking.status") == "approved"
    expect listed_ids(ann.get("{path}/review")) == [on_south] and has_unsafe_days(ann, path, [5])
  })
}

test "of three finishes at once, the earliest day stands" {
  on_short_ladder((ann, path) => {
    booked = book(ann, path, "A", 2, 6)
    id = booked.text_at("id")
    replies = simulate(only: [], () => tasks.map_index(3, i => finish(ann, path, id, 3 + i)))
    for i, reply in replies {
      if i > 0 and reply.status() == 400 { continue }  // An earlier day was saved first.
      expect reply.json_at("booking") == shortened(booked, to: 3 + i)
    }

    expect ann.get("{path}/bookings/{id}").body == shortened(booked, to: 3)
  })
}

test "a request that races a finish is approved, or told of the job as it was" {
  on_short_ladder((ann, path) => {
    id = book(ann, path, "A", 2, 6).text_at("id")
    replies = simulate(only: [], () => tasks.map_index(2, i => {
      if i == 0 { book(ann, path, "A", 5, 6) } else { finish(ann, path, id, 4) }
    }))

    expect replies[1].status() == 200
    expect replies[0].status() == 201
      or replies[0].text_at("conflicting_jobs.0.last_day") == date_text(6)
  })
}

test "whatever fails, a finish and its review are saved together, and a retry gets its answer" {
  on_short_ladder((ann, path) => {
    ids = ["A", "B"].map(line => book(ann, path, line, 0, 3).text_at("id"))
    _ = forecast(ann, path, [to_town(3, 3, 250)])
    wait(24h)
    keyed = ann.with_header("idempotency-key", "k")
    reply = simulate(() => finish(keyed, path, ids[0], 0))
    is_saved = ann.get("{path}/bookings/{ids[0]}").text_at("last_day") == date_text(0)
    expect is_saved == (ann.get("{path}/bookings/{ids[1]}").text_at("status") == "approved")
    expect is_saved or reply.end is not :status(200)
    expect finish(keyed, path, ids[0], 0).text_at("booking.last_day") == date_text(0)
  })
}

// ## Moving a listed job

test "a listed job isn't offered dates that its own cancellation would spoil" {
  on_grid(parallel([(10, 100), (10, 100), (10, 40), (10, 25)]), (ann, path) => {
    _ = forecast(ann, path, [to_town(1, 3, 40)])
    _ = watch(ann, path, ["A"], 100)
    on_c = book(ann, path, "C", 1, 2).text_at("id")
    on_d = book(ann, path, "D", 2, 3).text_at("id")
    expect is_review(forecast(ann, path, [to_town(1, 2, 90)]), [on_d], [on_c])

    why = ann.get("{path}/review/{on_c}")
    expect why.int_at("problems.size") == 1 and why.text_at("problems.0.day") == date_text(1)
    expect why.json_at("problems.0.overloaded_lines") == overloaded(["D"], 30, 25)
    expect why.json_at("clear_earlier") == "null" and why.json_at("clear_later") == "null"

    _ = forecast(ann, path, [to_town(4, 5, 40)])
    expect ann.get("{path}/review/{on_c}").json_at("clear_later") == dates_json(3, 4)
    expect ann.get("{path}/bookings/{on_d}").text_at("status") == "approved"

    expect hands_back(ann.delete("{path}/bookings/{on_c}"), [], [on_d], [1, 2])
    expect book(ann, path, "C", 2, 3).status() == 409
    expect book(ann, path, "C", 3, 4).status() == 201
  })
}

test "a listed job is offered dates that its own cancellation would clear" {
  on_grid(ladder_with_weak_c(), (ann, path) => {
    _ = forecast(ann, path, [to_town(1, 9, 90)])
    on_c = book(ann, path, "C", 1, 9).text_at("id")
    on_b = book(ann, path, "B", 1, 2).text_at("id")
    expect is_review(forecast(ann, path, [to_town(1, 1, 150)]), [], [on_c, on_b])

    why = ann.get("{path}/review/{on_b}")
    expect why.int_at("problems.size") == 2
    expect why.json_at("problems.0.overloaded_lines") == overloaded(["A"], 150, 100)
    expect why.json_at("problems.1.overloaded_lines") == overloaded(["C"], 45, 40)
    expect why.json_at("clear_earlier") == "null" and why.json_at("clear_later") == dates_json(2, 3)
    expect listed_ids(ann.get("{path}/review")) == [on_c, on_b]

    expect hands_back(ann.delete("{path}/bookings/{on_b}"), [on_c], [], [])
    expect book(ann, path, "B", 2, 3).status() == 201
  })
}

// This asks the server itself what it would approve, so it shares no belief with the code or the
// model.
test "once a listed job is cancelled, the nearest dates approved are those suggested" (seed: u64) {
  set_time_limit(120s)
  with_server(() => {
    var rng = random.new(seed)
    ann = sign_up("ann")
    for _ in 0..20 {
      var drawn = draw_interlocked_model(edit rng, days: 6)
      if rng.below(4) == 0 { draw_security(edit rng, edit drawn) }
      path = enter_drawn(ann, edit drawn)
      job = rng.choice(drawn.bookings.filter(booked => not booked.is_approved)) else continue
      follow_advice(ann, path, job, [-1, 1][rng.below(2)])
    }
  })
}

// Enters a model's grid and returns its path. The jobs are booked while no power flows, so that
// they're all approved, and the model is given their ids. Its setting and its forecast come last.
fn enter_drawn(ann: TestClient, edit drawn: Model) -> Text {
  path = enter(ann, grid_of_model(drawn))
  idle = List.filled(drawn.junction_count, 0)
  _ = forecast(ann, path, drawn.surpluses.map((day, _) => period_of_model(day, day, idle)))
  for edit job in drawn.bookings {
    job.id = book(ann, path, "line {job.line}", job.first, job.last).text_at("id")
  }

  _ = watch(ann, path, drawn.watched.map(line => "line {line}"), drawn.emergency_percent)
  periods = drawn.surpluses.map((day, surpluses) => period_of_model(day, day, surpluses))
  compare_review(forecast(ann, path, periods), edit drawn)
  path
}

// Cancels the job, and requests dates further and further away in a direction, which is 1 or -1.
fn follow_advice(ann: TestClient, path: Str, job: Booked, direction: Int) {
  why = ann.get("{path}/review/{job.id}")
  suggested = why.json_at(if direction < 0 { "clear_earlier" } else { "clear_later" })
  expect ann.delete("{path}/bookings/{job.id}").status() == 200
  for distance in 1..6 {
    (first, last) = (job.first + distance * direction, job.last + distance * direction)
    if book(ann, path, "line {job.line}", first, last).status() == 201 {
      expect suggested == dates_json(first, last)
      return
    }
  }

  expect suggested == "null"
}

// ## Unsafe days that are handed back

// C is booked for days 1 to 4, and B for day 3. C would be overloaded on days 2 and 3. The scene is
// given the ids of C's job and of B's.
fn with_weak_c_booked(scene: fn(TestClient, Text, Text, Text)) {
  on_grid(ladder_with_weak_c(), (ann, path) => {
    _ = forecast(ann, path, [to_town(1, 4, 90)])
    on_c = book(ann, path, "C", 1, 4).text_at("id")
    on_b = book(ann, path, "B", 3, 3).text_at("id")
    expect is_review(forecast(ann, path, [to_town(2, 2, 150)]), [on_c, on_b], [])
    scene(ann, path, on_c, on_b)
  })
}

test "a finish tells of the jobs that it lists, and the unsafe days that it hands back" {
  with_weak_c_booked((ann, path, on_c, on_b) => {
    expect hands_back(finish(ann, path, on_c, 4), [on_c, on_b], [], [])
    finished = finish(ann, path, on_c, 1)
    expect finished.status() == 200 and finished.text_at("booking.status") == "approved"
    expect hands_back(finished, [on_c], [on_b], [2, 3])
    for (day, flow) in [(2, "50.000000"), (3, "45.000000"), (4, "30.000000")] {
      expect ann.get("{path}/flows/{date_text(day)}").json_at("lines.2.flow_mw") == flow
    }

    expect has_unsafe_days(ann, path, [3])
    expect hands_back(finish(ann, path, on_c, 1), [on_c], [on_b], [])
  })
}

test "a cancellation tells of the unsafe days that it hands back" {
  with_weak_c_booked((ann, path, on_c, on_b) => {
    expect hands_back(ann.delete("{path}/bookings/{on_c}"), [], [on_b], [2, 3])
    expect hands_back(ann.delete("{path}/bookings/{on_b}"), [], [], [])
  })
}

test "a job that has begun hands back today, but no earlier day" {
  is_cancelled = each(false, true)
  with_weak_c_booked((ann, path, on_c, on_b) => {
    wait(72h)
    reply = if is_cancelled {
      ann.delete("{path}/bookings/{on_c}")
    } else {
      finish(ann, path, on_c, 2)
    }

    expect hands_back(reply, [], [on_b], [3])
  })
}

test "a day that's handed back is unsafe if a trip fails" {
  on_grid(ladder_with_weak_c(), (ann, path) => {
    _ = forecast(ann, path, [to_town(1, 2, 90)])
    _ = watch(ann, path, ["A"], 100)
    id = book(ann, path, "C", 1, 2).text_at("id")
    expect hands_back(finish(ann, path, id, 1), [id], [], [2])
  })
}

// ## Against a model

test "the server agrees with a plain model of parallel lines" (seed: u64) {
  set_time_limit(120s)
  compare_with_model(seed, :parallel)
}

test "the server agrees with a plain model of a mesh" (seed: u64, is_drawn: Bool) {
  set_time_limit(120s)
  compare_with_model(seed, if is_drawn { :drawn } else { :mesh })
}

test "the server agrees with a plain model as the watched lines change" (seed: u64, shape: Shape) {
  set_time_limit(120s)
  compare_with_model(seed, shape, is_watched: true)
}

fn compare_with_model(seed: u64, shape: Shape, is_watched: Bool = false) {
  with_server(() => {
    var rng = random.new(seed)
    var expected = draw_model(edit rng, shape)
    ann = sign_up("ann")
    path = enter(ann, grid_of_model(expected))
    for _ in 0..70 {
      first = expected.today + rng.below(6)
      last = first + rng.below(3)
      match rng.below(14) {
        0..=5 => {
          wanted = Booked { id: "", line: rng.below(expected.lines.size), first, last }
          compare_request(ann, path, edit expected, wanted)
        }
        6..=9 => {
          surpluses = draw_surpluses(edit rng, expected.junction_count)
          for day in first..=last + 3 { expected.surpluses[day] = surpluses }
          changed = forecast(ann, path, [period_of_model(first, last + 3, surpluses)])
          compare_review(changed, edit expected)
        }
        10 => if not expected.bookings.is_empty() {
          cancelled = expected.bookings.remove(rng.below(expected.bookings.size))
          reply = ann.delete("{path}/bookings/{cancelled.id}")
          expected.review()
          compare_hand_back(reply, expected, cancelled.first, cancelled.last)
        }
        11 | 12 => compare_finish(ann, path, edit expected, edit rng)
        else => {
          wait(24h)
          expected.pass_day()
        }
      }

      if is_watched { compare_trips(ann, path, edit expected, first, edit rng) }
      compare_listed(ann, path, expected, edit rng)
    }
  })
}

// Changes the setting now and then, and compares the day's study.
fn compare_trips(ann: TestClient, path: Str, edit expected: Model, day: Int, edit rng: random.Rng) {
  if rng.below(6) == 0 {
    draw_security(edit rng, edit expected)
    names = expected.watched.reversed().map(line => "line {line}")
    compare_review(watch(ann, path, names, expected.emergency_percent), edit expected)
  }

  shown = study(ann, path, day)
  if expected.surpluses.has(day) {
    compare_study(shown.body, expected, day)
  } else {
    expect shown.status() == 404
  }
}

fn compare_hand_back(reply: Reply, expected: Model, first: Int, last: Int) {
  days = expected.unsafe_freed_days(first, last)
  expect hands_back(reply, expected.ids(is_approved: true), expected.ids(is_approved: false), days)
  expect reply.int_at("for_review.size") == 0 or not expected.unsafe_days().is_empty()
}

// Finishes a drawn booking, on one of its days or just outside them.
fn compare_finish(ann: TestClient, path: Str, edit expected: Model, edit rng: random.Rng) {
  if expected.bookings.is_empty() { return }
  at = rng.below(expected.bookings.size)
  was = expected.bookings[at]
  last = was.first - 1 + rng.below(was.last - was.first + 3)
  reply = finish(ann, path, was.id, last)
  if expected.finish(at, last) is some(finished) {
    expect reply.json_at("booking") == ann.get("{path}/bookings/{was.id}").body
    compare_hand_back(reply, expected, last + 1, was.last)

    // If it has days left, it's approved just when a request for them would be.
    bad_days = expected.without([was.id]).bad_days(was.line, max(was.first, expected.today), last)
    expect last < expected.today or finished.is_approved == bad_days.is_empty()
  } else {
    expect reply.status() == 400
  }

  for booked in expected.ended + expected.bookings {
    shown = ann.get("{path}/bookings/{booked.id}")
    expect shown.text_at("first_day") == date_text(booked.first)
    expect shown.text_at("last_day") == date_text(booked.last)
    expect (shown.text_at("status") == "approved") == booked.is_approved
  }
}

// ## An earlier version's data

// Runs a scene on these grids, before the server's first start. Their paths are /grids/0 and so on.
fn with_earlier_data(saved: [Model], scene: fn()) {
  scenarios.run(main, autostart: false, () => {
    scenarios.main_host().run_function(() => earlier.save(saved, "ann password"))
    scene()
  })
}

fn after_upgrade(saved: [Model], scene: fn(TestClient)) {
  with_earlier_data(saved, () => {
    start([])
    scene(log_in("ann"))
  })
}

// This many equal lines of 100 MW join junction 0 to junction 1.
fn saved_ladder(count: Size) -> Model {
  rung = Wire { from: 0, to: 1, reactance: 10, limit: 100 }
  Model { junction_count: 2, lines: List.filled(count, rung) }
}

// The first version approved line 2 here, as it tried only both or neither of the listed jobs.
fn with_unsafe_approval() -> Model {
  var rng = random.new(0)
  Model {
    ..draw_model(edit rng, :mesh),
    surpluses: Map.of_pairs([(0, [250, -250, 0]), (1, [90, -90, 0]), (2, [90, -90, 0])]),
    bookings: [
      Booked { id: "a", line: 1, first: 0, last: 1, is_approved: false },
      Booked { id: "b", line: 0, first: 0, last: 1, is_approved: false },
      Booked { id: "c", line: 2, first: 1, last: 1 },
    ],
  }
}

test "an unsafe approval by an earlier version is listed, and doesn't stop new requests" {
  after_upgrade([with_unsafe_approval()], ann => {
    expect ann.get("/grids/0/bookings/c").text_at("status") == "under_review"
    expect book(ann, "/grids/0", "line 3", 2, 2).status() == 201
  })
}

test "an upgrade reconfirms the bookings that only the limit of three had listed" {
  var saved = saved_ladder(12)
  for n in 0..=40 {
    saved.surpluses[n] = if n == 10 { [900, -900] } else { [10, -10] }
  }

  saved.bookings = chain(5).map(job => Booked { ..job, is_approved: false })
  with_earlier_data([copy saved], () => {
    scenarios.main_host().run_function(() => earlier.mark_as_version(1))
    start([])
    expect listed_ids(log_in("ann").get("/grids/0/review"))
      == ["job-06", "job-07", "job-08", "job-09", "job-10"]
  })
}

test "a grid from before there were trips watches no lines, until an analyst says so" {
  saved = Model {
    ..saved_ladder(4),
    surpluses: Map.of(up_to(11), n => (n, [150, -150])),
    bookings: [
      Booked { id: "a", line: 0, first: 2, last: 4 },
      Booked { id: "b", line: 1, first: 4, last: 5 },
      Booked { id: "c", line: 2, first: 8, last: 8 },
    ],
  }

  with_earlier_data([copy saved], () => {
    scenarios.main_host().run_function(() => earlier.mark_as_version(2))
    start([])
    ann = log_in("ann")
    for id in ["a", "b", "c"] {
      expect ann.get("/grids/0/bookings/{id}").text_at("status") == "approved"
    }

    expect ann.get("/grids/0/security").body == setting([], 100)
    lines = up_to(4).map(line => "line {line}")
    expect is_review(watch(ann, "/grids/0", lines, 120), ["c"], ["a", "b"])

    kill()
    start([])
    expect ann.get("/grids/0/security").body == setting(lines, 120)
    expect listed_ids(ann.get("/grids/0/review")) == ["a", "b"]
  })
}

test "a job from before jobs could finish early can, and that outlasts a crash" {
  saved = Model {
    ..saved_ladder(4),
    surpluses: Map.of(up_to(11), n => (n, [150, -150])),
    bookings: [Booked { id: "a", line: 0, first: 2, last: 6 }],
  }

  with_earlier_data([copy saved], () => {
    scenarios.main_host().run_function(() => earlier.mark_as_version(2))
    start([])
    ann = log_in("ann")
    expect finish(ann, "/grids/0", "a", 3).status() == 200

    kill()
    start([])
    shown = ann.get("/grids/0/bookings/a")
    expect shown.text_at("first_day") == date_text(2)
    expect shown.text_at("last_day") == date_text(3)
    expect book(ann, "/grids/0", "line 0", 4, 6).status() == 201
  })
}

test "whatever an earlier version saved, each grid is served as a review leaves it" (seed: u64) {
  var rng = random.new(seed)
  saved = List.filled_by(9, i => draw_busy_model(edit rng, Shape.all[i % 3]))
  after_upgrade(saved, ann => {
    for i in 0..saved.size {
      var expected = copy saved[i]
      expected.review()
      compare_listed(ann, "/grids/{i}", expected, edit rng)

      wanted = Booked { id: "", line: rng.below(expected.lines.size), first: 1, last: 1 }
      compare_request(ann, "/grids/{i}", edit expected, wanted)
    }
  })
}

test "whatever fails during an upgrade, every grid is reviewed before any is served" {
  with_earlier_data(List.filled(2, with_unsafe_approval()), () => {
    // Without `autostart`, the scene doesn't wait for the server to listen.
    simulate(() => {
      start([])
      wait(1s)
    })

    expect scenarios.becomes_true(10s, () => anonymous().get("/healthz").end is :status(200))
    ann = log_in("ann")
    for i in 0..2 {
      expect ann.get("/grids/{i}/review").int_at("bookings.size") == 3
    }
  })
}

test "only the first start after an upgrade reviews the grids" {
  after_upgrade([with_unsafe_approval()], ann => {
    wait(24h)
    kill()
    start([])
    expect ann.get("/grids/0/review").int_at("bookings.size") == 3
    expect is_review(ann.post("/grids/0/review", ""), ["a", "b", "c"], [])
  })
}

// ## Every route

// Changes a member's password to the same one, and returns their new session.
fn renew(member: TestClient, name: Str) -> TestClient {
  as_user(name).with_login(change_password(member, "{name} password", "{name} password"))
}

// The valley, with the customer's name in some of its names, so that a leak of them is recognized.
fn customer_grid(name: Str) -> GridBody {
  var named = GridBody { ..valley, name: "{name} Valley" }
  named.junctions[2] = "{name} farm"
  named.lines[1].name = "{name} middle"
  named.lines[2].name = "{name} south"
  named.lines[3].to = "{name} farm"
  named
}

// The farm is named too, so that the forecast has a text of this customer's that could leak.
fn customer_period(name: Str, first: Int, last: Int, megawatts: Thousandths) -> Text {
  period(first, last, [("dam", megawatts)], [("town", megawatts), ("{name} farm", 0)])
}

// The next two tests find each route by themselves. If one of them can't make a request work, send
// that route one here.
fn set_up_customer(name: Str) -> Customer {
  analyst = renew(sign_up(name), name)
  path = enter(analyst, customer_grid(name))
  planner = add_planner(analyst, path, "{name}-planner")
  spare = add_planner(analyst, path, "{name}-spare")
  _ = forecast(analyst, path, [customer_period(name, 0, 8, 150)])
  _ = planner.get("{path}/forecast/{date_text(1)}")
  _ = planner.get("{path}/flows/{date_text(1)}")
  _ = watch(analyst, path, ["{name} middle"], 200)
  _ = study(planner, path, 1)
  job = job_body("north", 1, 3).put("description", "{name} paints the towers")
  painting = planner.post("{path}/bookings", job.finish()).text_at("id")
  _ = finish(planner, path, painting, 2)

  _ = forecast(analyst, path, [customer_period(name, 19, 20, 150)])
  listed = book(planner, path, "{name} south", 19, 20).text_at("id")
  _ = forecast(analyst, path, [customer_period(name, 20, 20, 210)])
  _ = planner.get("{path}/review/{listed}")
  Customer {
    people: [analyst, planner],
    refused: [
      (planner, "PUT DELETE /grids/:grid_id/team/*"),
      (planner, "POST /grids/:grid_id/forecast"),
      (planner, "PUT /grids/:grid_id/security"),
    ],
    leavers: [(spare, analyst.new_request("DELETE", "{path}/team/{name}-spare", ""))],
  }
}

test "each route keeps teams apart" {
  set_time_limit(5m)

  // An analyst may add any member to their own team, whatever other teams that member is on.
  access_test.run(with_server, set_up_customer, [
    :shared_input("PUT /grids/:grid_id/team/:name", "name"),
  ])
}

test "an outsider can't tell that a grid exists, or what is booked on it" {
  set_time_limit(120s)
  two_worlds.run(with_server, worlds => {
    (ann, bo) = (sign_up("ann"), sign_up("bo"))
    own = enter(bo, valley)
    _ = forecast(bo, own, [to_town(4, 5, 150)])
    entered = worlds.secretly(owner: ann, outsiders: [bo, anonymous()], () => {
      made = post_grid(ann, valley)
      hidden = "/grids/{made.text_at("id")}"
      _ = forecast(ann, hidden, [to_town(4, 5, 150)])
      _ = book(ann, hidden, "north", 4, 5)
      _ = forecast(ann, hidden, [to_town(5, 5, 250)])
      _ = watch(ann, hidden, ["middle"], 120)
      made
    })

    // Neither Bo's own grid, nor asking for Ann's, gives anything away.
    path = "/grids/{entered.text_at("id")}"
    expect book(bo, own, "south", 4, 5).status() == 201
    expect book(bo, own, "middle", 4, 5).status() == 409
    expect book(bo, path, "south", 4, 5).status() == 404
    expect forecast(bo, path, [to_town(4, 4, 90)]).status() == 404
    expect change_password(bo, "ann password", "a new long password").status() == 403
    worlds.also_get([
      "{path}/forecast/{date_text(4)}",
      "{path}/flows/{date_text(4)}",
      "{own}/flows/{date_text(4)}",
      "{path}/trips/{date_text(4)}",
      "{own}/trips/{date_text(4)}",
    ])
  })
}

test "no sequence of requests breaks a rule" (seed: request_search.Seed) {
  set_time_limit(5m)

  // A repeated review saves something only once a listed booking's unsafe days have passed.
  request_search.run(with_server, seed, set_up_customer, except: ["POST /grids/:grid_id/review"])
}
