// A grid's security setting, and what trips do to its reviews.
import tasks
import server/scenarios { kill, start }
import ./support/bodies { GridBody, LineBody, to_town, valley }
import ./support/replies {
  hands_back, has_trip_problem, has_trips, has_unsafe_days, is_bad, is_review, overloaded, trip,
}
import ./support/requests { add_planner, book, enter, forecast, setting, sign_up, study, watch }
import ./support/set_ups { in_valley, on_short_ladder, rungs, with_server }

with scenarios

// ## The security setting

test "a setting is replaced whole, reads back in the grid's order, and outlasts a crash" {
  on_short_ladder((ann, path) => {
    expect is_review(watch(ann, path, rungs, 200), [], [])
    expect is_review(watch(ann, path, ["D", "C"], 120), [], [])
    kill()
    start([])
    expect ann.get("{path}/security").body == setting(["C", "D"], 120)
    expect ann.get("{enter(ann, valley)}/security").body == setting([], 100)
  })
}

test "only an analyst changes a setting, and a bad one changes nothing" {
  on_short_ladder((ann, path) => {
    (bo, cy) = (add_planner(ann, path, "bo"), sign_up("cy"))
    expect watch(bo, path, rungs, 120).status() == 403
    expect watch(cy, path, rungs, 120).status() == 404
    expect cy.get("{path}/security").status() == 404
    for (bad, field) in [
      (setting(rungs, 99), "emergency_percent"),
      (setting(rungs, 201), "emergency_percent"),
      (setting(rungs, 120).replace("120", "120.5"), "emergency_percent"),
      (setting(["A", "Z"], 120), "watched_lines[1]"),
      (setting(["A", "B", "A"], 120), "watched_lines[2]"),
      (`{"watched_lines": ["A"]}`, "emergency_percent"),
      (`{"emergency_percent": 120}`, "watched_lines"),
      (`{"watched_lines": null, "emergency_percent": 120}`, "watched_lines"),
    ] {
      expect is_bad(ann.put("{path}/security", bad), field)
    }

    expect bo.get("{path}/security").body == setting([], 100)
  })
}

// ## Reviews and trips

test "a new setting reconfirms each booking or lists it once" {
  on_short_ladder((ann, path) => {
    ids = [("A", 2, 4), ("B", 4, 5), ("C", 8, 8)].map(((line, first, last)) => {
      book(ann, path, line, first, last).text_at("id")
    })

    expect is_review(watch(ann, path, ["D", "C"], 120), ids[2..], ids[..2])
    expect ann.get("{path}/security").body == setting(["C", "D"], 120)
    expect has_unsafe_days(ann, path, [4])
    expect has_trips(study(ann, path, 4), [
      trip("C", "overload", overloaded(["D"], 150, 120)),
      trip("D", "overload", overloaded(["C"], 150, 120)),
    ])
    expect has_trips(study(ann, path, 8), [trip("D", "ok")])

    expect is_review(watch(ann, path, [], 120), ids, [])
    expect has_trips(study(ann, path, 4), []) and has_unsafe_days(ann, path, [])
  })
}

test "a forecast that fails a trip lists the job, and a day's other problems come first" {
  on_short_ladder((ann, path) => {
    _ = watch(ann, path, rungs, 120)
    id = book(ann, path, "A", 2, 4).text_at("id")
    expect is_review(forecast(ann, path, [to_town(3, 3, 240)]), [id], [])
    refused = book(ann, path, "B", 3, 3)
    expect refused.text_at("problems.0.reason") == "overload"
    expect refused.json_at("problems.0.overloaded_lines") == overloaded(["C", "D"], 120, 100)
    expect refused.json_at("problems.0.tripped_line") == "null"

    expect is_review(forecast(ann, path, [to_town(3, 3, 240.002)]), [], [id])
    why = ann.get("{path}/review/{id}")
    expect has_trip_problem(why, 3, "B", [])
    expect why.json_at("problems.0.overloaded_lines") == overloaded(["C", "D"], 120.001, 120)
    expect book(ann, path, "A", 3, 3).text_at("problems.0.reason") == "line_booked"
  })
}

test "trips are studied with a listed job's line out, until it's cancelled" {
  with_server(() => {
    ann = sign_up("ann")
    mains: List<Text> = ["main1", "main2", "main3"]
    lines = mains.map(name => LineBody { name, reactance: 2 })
      + [LineBody { name: "weak", reactance: 2, limit_mw: 30.004 }]
    path = enter(ann, GridBody { junctions: ["dam", "town"], lines })
    _ = forecast(ann, path, [to_town(1, 2, 90)])
    _ = watch(ann, path, mains, 120)
    on_weak = book(ann, path, "weak", 1, 2).text_at("id")
    on_main = book(ann, path, "main1", 2, 2).text_at("id")
    expect is_review(forecast(ann, path, [to_town(1, 1, 250)]), [on_main], [on_weak])

    expect hands_back(ann.delete("{path}/bookings/{on_weak}"), [], [on_main], [1, 2])
    why = ann.get("{path}/review/{on_main}")
    expect has_trip_problem(why, 2, "main2", [])
    expect why.json_at("problems.0.overloaded_lines") == overloaded(["weak"], 45, 36.004)
  })
}

test "a request that races a new setting is refused or listed" {
  in_valley((ann, bo, path) => {
    replies = simulate(only: [], () => tasks.map_index(2, i => {
      if i == 0 { book(bo, path, "north", 4, 4) } else { watch(ann, path, ["south"], 120) }
    }))

    if replies[0].status() == 201 {
      expect is_review(replies[1], [], [replies[0].text_at("id")])
    } else {
      expect replies[0].text_at("problems.0.reason") == "trip" and is_review(replies[1], [], [])
    }
  })
}

test "whatever fails, a setting and its review are saved together or not at all" {
  in_valley((ann, bo, path) => {
    id = book(bo, path, "north", 4, 4).text_at("id")
    reply = simulate(() => watch(ann, path, ["south"], 120))
    is_saved = bo.get("{path}/security").body == setting(["south"], 120)
    expect is_saved == (bo.get("{path}/bookings/{id}").text_at("status") == "under_review")
    expect is_saved or reply.end is not :status(200)
  })
}
