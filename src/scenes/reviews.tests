// Reviewing the bookings after a forecast, or when asked to.
import tasks
import server/scenarios { kill, start, wait }
import /src/grid { Thousandths }
import /src/samples { date_text }
import ./support/bodies { GridBody, LineBody, ladder_with_weak_c, to_town }
import ./support/replies { hands_back, has_unsafe_days, is_review, overloaded }
import ./support/requests { book, forecast }
import ./support/set_ups { in_valley, on_grid }

with scenarios

test "a new forecast reconfirms each booking or lists it once" {
  in_valley((ann, bo, path) => {
    early = book(bo, path, "north", 1, 2).text_at("id")
    late = book(bo, path, "north", 9, 13).text_at("id")
    for peak in [Thousandths(210), 220] {
      changed = forecast(ann, path, [to_town(9, 9, peak), to_town(12, 12, peak)])
      expect is_review(changed, [early], [late])
    }

    kill()
    start([])
    listed = bo.get("{path}/bookings/{late}")
    expect listed.text_at("status") == "under_review"
    expect bo.get("{path}/review").json_at("bookings") == "[{listed.body}]"
    expect bo.get("{path}/review/{early}").status() == 404

    why = bo.get("{path}/review/{late}")
    expect why.int_at("problems.size") == 2 and why.int_at("conflicting_jobs.size") == 0
    expect why.text_at("problems.1.overloaded_lines.0.flow_mw") == "110.000000"
    expect why.text_at("clear_later.first_day") == "2027-03-14"

    expect is_review(forecast(ann, path, [to_town(9, 12, 200)]), [early, late], [])
    expect bo.get("{path}/review").int_at("bookings.size") == 0
  })
}

test "a review leaves out the days that have passed, and the bookings that have ended" {
  in_valley((ann, bo, path) => {
    ended = book(bo, path, "north", 0, 0).text_at("id")
    begun = book(bo, path, "north", 1, 4).text_at("id")
    expect is_review(forecast(ann, path, [to_town(0, 1, 250)]), [], [ended, begun])

    wait(48h)
    expect bo.get("{path}/review").int_at("bookings.size") == 1
    expect bo.get("{path}/review/{begun}").int_at("problems.size") == 0
    expect is_review(bo.post("{path}/review", ""), [begun], [])
  })
}

test "if the clock is set back to a booking's unsafe day, nothing is approved until a review" {
  in_valley((ann, bo, path) => {
    id = book(bo, path, "north", 0, 1).text_at("id")
    _ = forecast(ann, path, [to_town(0, 0, 250)])
    scenarios.move_clock(24h)
    expect is_review(bo.post("{path}/review", ""), [id], [])

    scenarios.move_clock(-24h)
    expect bo.get("{path}/bookings/{id}").text_at("status") == "approved"
    expect has_unsafe_days(bo, path, [0])
    expect book(bo, path, "north", 8, 8).status() == 500
    expect is_review(bo.post("{path}/review", ""), [], [id])
    expect book(bo, path, "north", 8, 8).status() == 201
  })
}

// The main line can be out only while the weak one is. The east line can be out with both of them,
// or with neither.
const hill_country = GridBody {
  junctions: ["dam", "town", "farm"],
  lines: [
    LineBody { name: "main", reactance: 1 },
    LineBody { name: "weak", reactance: 4, limit_mw: 30 },
    LineBody { name: "east", from: "dam", to: "farm", reactance: 2 },
    LineBody { name: "west", from: "dam", to: "farm", reactance: 4, limit_mw: 200 },
    LineBody { name: "down", from: "farm", to: "town", reactance: 4 },
  ],
}

test "an outage has to be safe if only some of the listed jobs go ahead" {
  on_grid(hill_country, (ann, path) => {
    _ = forecast(ann, path, [to_town(0, 1, 90)])
    ids = [("weak", 0), ("main", 1), ("east", 1)].map(((line, first)) => {
      book(ann, path, line, first, 1).text_at("id")
    })

    expect is_review(forecast(ann, path, [to_town(0, 0, 250)]), [], ids)
    overload = `[{"line":"weak","flow_mw":60.000000,"limit_mw":30.000}]`
    expect ann.get("{path}/review/{ids[2]}").json_at("problems.0.overloaded_lines") == overload

    expect hands_back(ann.delete("{path}/bookings/{ids[2]}"), [], ids[..2], [])
    refused = book(ann, path, "east", 1, 1)
    expect refused.status() == 409 and refused.json_at("problems.0.overloaded_lines") == overload
    expect is_review(ann.post("{path}/review", ""), [], ids[..2])
  })
}

test "a request that races a new forecast is refused or listed" {
  in_valley((ann, bo, path) => {
    replies = simulate(only: [], () => tasks.map_index(2, i => {
      if i == 0 { book(bo, path, "north", 4, 4) } else { forecast(ann, path, [to_town(4, 4, 250)]) }
    }))

    if replies[0].status() == 201 {
      expect is_review(replies[1], [], [replies[0].text_at("id")])
    } else {
      expect replies[0].text_at("problems.0.reason") == "overload" and is_review(replies[1], [], [])
    }
  })
}

test "whatever fails, a forecast and its review are saved together or not at all" {
  in_valley((ann, bo, path) => {
    id = book(bo, path, "north", 4, 4).text_at("id")
    reply = simulate(() => forecast(ann, path, [to_town(4, 4, 250)]))
    is_saved = bo.get("{path}/forecast/{date_text(4)}").text_at("demand_mw.town") == "250.000"
    expect is_saved == (bo.get("{path}/bookings/{id}").text_at("status") == "under_review")
    expect is_saved or reply.end is not :status(200)
  })
}

test "a listed job that a new booking makes safe stays listed until a review" {
  on_grid(ladder_with_weak_c(), (ann, path) => {
    _ = forecast(ann, path, [to_town(1, 5, 60)])
    on_b = book(ann, path, "B", 1, 1).text_at("id")
    expect is_review(forecast(ann, path, [to_town(1, 1, 90)]), [], [on_b])
    why = ann.get("{path}/review/{on_b}")
    expect why.json_at("problems.0.overloaded_lines") == overloaded(["C"], 45, 40)

    on_c = book(ann, path, "C", 1, 1)
    expect on_c.status() == 201 and on_c.text_at("status") == "approved"
    expect ann.get("{path}/bookings/{on_b}").text_at("status") == "under_review"
    expect ann.get("{path}/review/{on_b}").json_at("problems") == "[]"
    expect has_unsafe_days(ann, path, [])
    expect is_review(ann.post("{path}/review", ""), [on_b, on_c.text_at("id")], [])
  })
}
