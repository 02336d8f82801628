// Finishing a job early.
import tasks
import server/scenarios { Reply, wait }
import /src/samples { date_text }
import ./support/bodies { to_town, valley, valley_with_weak_north }
import ./support/replies {
  flows_of, hands_back, has_trip_problem, has_trips, has_unsafe_days, ids_at, is_bad, is_review,
  listed_ids, trip,
}
import ./support/requests {
  add_planner, book, enter, finish, forecast, job_body, sign_up, study, watch,
}
import ./support/set_ups { on_grid, on_short_ladder, rungs }

with scenarios

// The JSON of a booking of several days, with nothing changed but its last day.
fn shortened(booked: Reply, to: Int) -> Text {
  booked.body.replace(booked.text_at("last_day"), date_text(to))
}

test "the days that a job hands back are free at once" {
  on_short_ladder((ann, path) => {
    _ = watch(ann, path, rungs, 120)
    job = job_body("A", 2, 6).put("description", "New insulators")
    booked = ann.post("{path}/bookings", job.finish())
    id = booked.text_at("id")
    expect book(ann, path, "B", 5, 6).status() == 409

    finished = finish(ann, path, id, 4)
    expect finished.status() == 200 and finished.json_at("booking") == shortened(booked, to: 4)
    expect ann.get("{path}/bookings/{id}").body == shortened(booked, to: 4)

    during = ann.get("{path}/flows/{date_text(4)}")
    expect during.json_at("lines.0.is_out") == "true"
    expect flows_of(during) == ["0.000000", "50.000000", "50.000000", "50.000000"]
    expect flows_of(ann.get("{path}/flows/{date_text(5)}")).all(flow => flow == "37.500000")
    expect has_trips(study(ann, path, 5), rungs.map(line => trip(line, "ok")))

    refused = book(ann, path, "B", 4, 5)
    expect refused.status() == 409 and has_trip_problem(refused, 4, "C", [id])
    expect refused.json_at("clear_later") == `{"first_day":"2027-03-06","last_day":"2027-03-07"}`
    expect book(ann, path, "B", 5, 6).status() == 201
  })
}

test "a finished job keeps its place in the list, and can't take its days again" {
  on_short_ladder((ann, path) => {
    first = book(ann, path, "A", 0, 5).text_at("id")
    finished = finish(ann, path, first, 0)
    second = book(ann, path, "A", 1, 5).text_at("id")
    repeated = finish(ann, path, first, 0)
    expect repeated.status() == 200 and repeated.json_at("booking") == finished.json_at("booking")
    expect hands_back(finished, [first], [], []) and hands_back(repeated, [first, second], [], [])
    expect finish(ann, path, first, 1).status() == 400
    expect ids_at(ann.get("{path}/bookings"), "bookings") == [first, second]
  })
}

test "a listed job is approved once it hands back its unsafe day" {
  on_short_ladder((ann, path) => {
    id = book(ann, path, "A", 2, 6).text_at("id")
    expect is_review(forecast(ann, path, [to_town(5, 5, 330)]), [], [id])
    expect has_unsafe_days(ann, path, [5])
    expect finish(ann, path, id, 5).text_at("booking.status") == "under_review"
    expect finish(ann, path, id, 4).text_at("booking.status") == "approved"
    expect listed_ids(ann.get("{path}/review")) == [] and has_unsafe_days(ann, path, [])
  })
}

test "a finish needs a booking and one of its days, or it changes nothing" {
  on_short_ladder((ann, path) => {
    booked = book(ann, path, "A", 3, 6)
    id = booked.text_at("id")
    for day in [2, 7, -700_000, 2_000_000] {
      refused = finish(ann, path, id, day)
      expect refused.status() == 400 and refused.text_at("error") == "bad_dates"
    }

    for bad in [`{"last_day": "soon"}`, `{"last_day": "2027-02-30"}`, `{"last_day": null}`, `{}`] {
      expect is_bad(ann.post("{path}/bookings/{id}/finish", bad), "last_day")
    }

    expect finish(ann, path, "unknown", 4).status() == 404
    expect finish(ann, enter(ann, valley), id, 4).status() == 404
    expect ann.get("{path}/bookings/{id}").body == booked.body
  })
}

test "a booking is finished by its planner or an analyst" {
  on_short_ladder((ann, path) => {
    (bo, cy, di) = (add_planner(ann, path, "bo"), add_planner(ann, path, "cy"), sign_up("di"))
    booked = book(bo, path, "A", 2, 8)
    id = booked.text_at("id")
    expect finish(cy, path, id, 7).status() == 403 and finish(di, path, id, 7).status() == 404
    expect cy.post("{path}/bookings/{id}/finish", `{}`).status() == 403
    expect di.post("{path}/bookings/{id}/finish", `{}`).status() == 404
    expect ann.get("{path}/bookings/{id}").body == booked.body

    expect finish(bo, path, id, 7).json_at("booking") == shortened(booked, to: 7)
    expect finish(ann, path, id, 6).text_at("booking.planner") == "bo"

    _ = ann.delete("{path}/team/bo")
    expect finish(bo, path, id, 5).status() == 404
    expect ann.get("{path}/bookings/{id}").body == shortened(booked, to: 6)
  })
}

fn has_ended(reply: Reply) -> Bool { reply.status() == 409 and reply.text_at("error") == "ended" }

test "a job that finished yesterday has ended, and keeps its past days" {
  on_short_ladder((ann, path) => {
    id = book(ann, path, "A", 0, 6).text_at("id")
    expect finish(ann, path, id, -1).status() == 400
    wait(72h)
    expect finish(ann, path, id, 1).status() == 400
    expect finish(ann, path, id, 2).text_at("booking.status") == "approved"
    expect ann.get("{path}/flows/{date_text(2)}").json_at("lines.0.is_out") == "true"
    expect ann.get("{path}/flows/{date_text(3)}").json_at("lines.0.is_out") == "false"

    for day in -1..=7 { expect has_ended(finish(ann, path, id, day)) }
    expect has_ended(ann.post("{path}/bookings/{id}/finish", `{"last_day": "soon"}`))
    expect has_ended(ann.delete("{path}/bookings/{id}"))
    expect book(ann, path, "A", 3, 3).status() == 201
  })
}

test "a listed job that finished yesterday keeps its status, and the other of its pair is approved" {
  on_short_ladder((ann, path) => {
    ids = ["A", "B"].map(line => book(ann, path, line, 0, 3).text_at("id"))
    expect is_review(forecast(ann, path, [to_town(3, 3, 250)]), [], ids)
    wait(24h)
    expect finish(ann, path, ids[0], 0).text_at("booking.status") == "under_review"
    expect ann.get("{path}/bookings/{ids[1]}").text_at("status") == "approved"
    expect listed_ids(ann.get("{path}/review")) == [] and has_unsafe_days(ann, path, [])
  })
}

test "giving the present last day reviews a job, but a refused finish doesn't" {
  on_short_ladder((ann, path) => {
    id = book(ann, path, "A", 0, 3).text_at("id")
    _ = forecast(ann, path, [to_town(0, 0, 330)])
    wait(24h)
    expect finish(ann, path, id, 4).status() == 400
    expect listed_ids(ann.get("{path}/review")) == [id]
    expect finish(ann, path, id, 3).text_at("booking.status") == "approved"
  })
}

test "finishing early lists another planner's job that was safe only during the outage" {
  on_grid(valley_with_weak_north(), (ann, path) => {
    bo = add_planner(ann, path, "bo")
    _ = forecast(ann, path, [to_town(4, 5, 90)])
    on_north = book(bo, path, "north", 4, 5).text_at("id")
    on_south = book(ann, path, "south", 5, 5).text_at("id")
    expect finish(bo, path, on_north, 4).text_at("booking.status") == "approved"
    expect listed_ids(ann.get("{path}/review")) == [on_south] and has_unsafe_days(ann, path, [5])
  })
}

test "of three finishes at once, the earliest day stands" {
  on_short_ladder((ann, path) => {
    booked = book(ann, path, "A", 2, 6)
    id = booked.text_at("id")
    replies = simulate(only: [], () => tasks.map_index(3, i => finish(ann, path, id, 3 + i)))
    for i, reply in replies {
      if i > 0 and reply.status() == 400 { continue }  // An earlier day was saved first.
      expect reply.json_at("booking") == shortened(booked, to: 3 + i)
    }

    expect ann.get("{path}/bookings/{id}").body == shortened(booked, to: 3)
  })
}

test "a request that races a finish is approved, or told of the job as it was" {
  on_short_ladder((ann, path) => {
    id = book(ann, path, "A", 2, 6).text_at("id")
    replies = simulate(only: [], () => tasks.map_index(2, i => {
      if i == 0 { book(ann, path, "A", 5, 6) } else { finish(ann, path, id, 4) }
    }))

    expect replies[1].status() == 200
    expect replies[0].status() == 201
      or replies[0].text_at("conflicting_jobs.0.last_day") == date_text(6)
  })
}

test "whatever fails, a finish and its review are saved together, and a retry gets its answer" {
  on_short_ladder((ann, path) => {
    ids = ["A", "B"].map(line => book(ann, path, line, 0, 3).text_at("id"))
    _ = forecast(ann, path, [to_town(3, 3, 250)])
    wait(24h)
    keyed = ann.with_header("idempotency-key", "k")
    reply = simulate(() => finish(keyed, path, ids[0], 0))
    is_saved = ann.get("{path}/bookings/{ids[0]}").text_at("last_day") == date_text(0)
    expect is_saved == (ann.get("{path}/bookings/{ids[1]}").text_at("status") == "approved")
    expect is_saved or reply.end is not :status(200)
    expect finish(keyed, path, ids[0], 0).text_at("booking.last_day") == date_text(0)
  })
}
