// Studying a day's trips, and refusing the outages that fail one.
import tasks
import server/scenarios { wait }
import /src/grid { Thousandths }
import ./support/bodies { GridBody, LineBody, ladder, parallel, period, to_town }
import ./support/replies {
  has_trip_problem, has_trips, has_unsafe_days, is_review, overloaded, trip,
}
import ./support/requests { add_planner, book, enter, forecast, sign_up, study, watch }
import ./support/set_ups { on_short_ladder, rungs, with_server }

with scenarios

// ## A day's study

test "the team can study any day with a forecast, booked or not" {
  on_short_ladder((ann, path) => {
    _ = watch(ann, path, rungs, 120)
    _ = forecast(ann, path, [to_town(6, 6, 390)])
    expect has_unsafe_days(ann, path, [])

    shown = study(add_planner(ann, path, "bo"), path, 6)
    expect shown.text_at("day") == "2027-03-07"
    expect has_trips(shown, rungs.map(line => {
      trip(line, "overload", overloaded(rungs.filter(other => other != line), 130, 120))
    }))

    expect study(ann, path, 11).status() == 404
    expect study(sign_up("cy"), path, 6).status() == 404
  })
}

test "a past day is studied with its jobs, by the present setting" {
  on_short_ladder((ann, path) => {
    _ = book(ann, path, "A", 0, 0)
    wait(48h)
    _ = watch(ann, path, ["A", "B"], 120)
    expect has_trips(study(ann, path, 0), [trip("B", "ok")])
  })
}

test "an emergency limit may be over the largest ordinary one" {
  with_server(() => {
    ann = sign_up("ann")
    var largest = parallel([(1, 100_000), (1, 100_000)])
    largest.junctions = ["dam", "gas", "town", "mill"]
    for (name, from, to) in [("feed", "gas", "dam"), ("spur", "town", "mill")] {
      largest.lines.push(LineBody { name, from, to, reactance: 1, limit_mw: 100_000 })
    }

    path = enter(ann, largest)
    generation: List<(Text, Thousandths)> = [("gas", 100_000), ("dam", 100_000)]
    busiest = period(0, 0, generation, [("town", 100_000), ("mill", 100_000)])
    expect forecast(ann, path, [busiest]).status() == 200

    _ = watch(ann, path, ["A"], 199)
    overloads = overloaded(["B"], 200_000, 199_000)
    expect has_trips(study(ann, path, 0), [trip("A", "overload", overloads)])
    _ = watch(ann, path, ["A"], 200)
    expect has_trips(study(ann, path, 0), [trip("A", "ok")])
  })
}

// ## Requests that fail a trip

test "an outage is refused if a trip would put a line over its emergency limit" {
  on_short_ladder((ann, path) => {
    _ = watch(ann, path, rungs, 120)
    id = book(ann, path, "A", 2, 4).text_at("id")
    refused = book(ann, path, "B", 4, 5)
    expect refused.status() == 409 and has_trip_problem(refused, 4, "C", [id])
    expect refused.json_at("problems.0.overloaded_lines") == overloaded(["D"], 150, 120)
    expect refused.json_at("problems.0.disconnected") == "[]"
    expect refused.json_at("clear_earlier") == `{"first_day":"2027-03-01","last_day":"2027-03-02"}`
    expect refused.json_at("clear_later") == `{"first_day":"2027-03-06","last_day":"2027-03-07"}`

    expect is_review(watch(ann, path, rungs, 150), [id], [])
    expect book(ann, path, "B", 4, 5).status() == 201
  })
}

test "a customer's two feeds can be maintained, but not two of three at once" {
  with_server(() => {
    ann = sign_up("ann")
    path = enter(ann, GridBody {
      junctions: ["dam", "town", "farm", "mill"],
      lines: ladder(3).lines + [
        LineBody { name: "spur", from: "town", to: "farm" },
        LineBody { name: "M1", from: "town", to: "mill" },
        LineBody { name: "M2", from: "town", to: "mill" },
      ],
    })

    to_each = period(1, 1, [("dam", 30)], [("town", 10), ("mill", 10), ("farm", 10)])
    _ = forecast(ann, path, [to_each])
    _ = watch(ann, path, ["A", "B", "C", "spur", "M1", "M2"], 100)
    ids = ["M1", "A"].map(line => book(ann, path, line, 1, 1).text_at("id"))
    expect has_trips(study(ann, path, 1), [
      trip("B", "ok"),
      trip("C", "ok"),
      trip("spur", "at_risk", disconnected: ["farm"]),
      trip("M2", "at_risk", disconnected: ["mill"]),
    ])

    refused = book(ann, path, "B", 1, 1)
    expect refused.status() == 409 and has_trip_problem(refused, 1, "C", [ids[1]])
    expect refused.json_at("problems.0.disconnected") == `["town","farm","mill"]`
    expect refused.json_at("problems.0.overloaded_lines") == "[]"

    _ = watch(ann, path, ["A", "B", "spur", "M1", "M2"], 100)
    expect book(ann, path, "B", 1, 1).status() == 201
  })
}

test "of four requests at once, any two of which fail a trip, exactly one is approved" {
  on_short_ladder((ann, path) => {
    _ = watch(ann, path, rungs, 120)
    statuses =
      simulate(only: [], () => tasks.map_index(4, i => book(ann, path, rungs[i], 1, 2).status()))
    expect statuses.sorted() == [201, 409, 409, 409]
  })
}
