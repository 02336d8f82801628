// The unsafe days that are named: those to put right, and those that a job hands back.
import server/scenarios { TestClient, wait }
import /src/samples { date_text }
import ./support/bodies { ladder, ladder_with_weak_c, to_town, valley_with_weak_north }
import ./support/replies { hands_back, has_unsafe_days, is_review }
import ./support/requests { book, finish, forecast, watch }
import ./support/set_ups { on_grid, on_ladder }

with scenarios

// ## The days to put right

test "an unsafe day is named if it has a booking, until it has passed" {
  on_ladder((ann, path) => {
    _ = book(ann, path, "A", 0, 5)
    _ = book(ann, path, "B", 3, 3)
    _ = forecast(ann, path, [0, 3, 8].map(n => to_town(n, n, 1_300)))
    expect has_unsafe_days(ann, path, [0, 3])
    wait(24h)
    expect has_unsafe_days(ann, path, [3])

    // Asking doesn't reconfirm a booking whose unsafe days have all passed.
    wait(72h)
    expect has_unsafe_days(ann, path, [])
    id = ann.get("{path}/review").text_at("bookings.0.id")
    expect is_review(ann.post("{path}/review", ""), [id], [])
  })
}

test "a day on which someone would be disconnected is named until its job is cancelled" {
  on_grid(ladder(1), (ann, path) => {
    _ = forecast(ann, path, [to_town(1, 2, 0)])
    id = book(ann, path, "A", 1, 2).text_at("id")
    _ = forecast(ann, path, [to_town(2, 2, 10)])
    expect has_unsafe_days(ann, path, [2])
    _ = ann.delete("{path}/bookings/{id}")
    expect has_unsafe_days(ann, path, [])
  })
}

test "a day that's unsafe only if a listed job doesn't go ahead isn't named" {
  on_grid(valley_with_weak_north(), (ann, path) => {
    _ = forecast(ann, path, [to_town(4, 5, 90)])
    ids = [("north", 4), ("south", 5)].map(((line, first)) => {
      book(ann, path, line, first, 5).text_at("id")
    })

    expect is_review(forecast(ann, path, [to_town(4, 4, 250)]), [], ids)
    expect ann.get("{path}/review").json_at("unsafe_days") == `["2027-03-05"]`
  })
}

// ## Unsafe days that are handed back

// C is booked for days 1 to 4, and B for day 3. C would be overloaded on days 2 and 3. The scene is
// given the ids of C's job and of B's.
fn with_weak_c_booked(scene: fn(TestClient, Text, Text, Text)) {
  on_grid(ladder_with_weak_c(), (ann, path) => {
    _ = forecast(ann, path, [to_town(1, 4, 90)])
    on_c = book(ann, path, "C", 1, 4).text_at("id")
    on_b = book(ann, path, "B", 3, 3).text_at("id")
    expect is_review(forecast(ann, path, [to_town(2, 2, 150)]), [on_c, on_b], [])
    scene(ann, path, on_c, on_b)
  })
}

test "a finish tells of the jobs that it lists, and the unsafe days that it hands back" {
  with_weak_c_booked((ann, path, on_c, on_b) => {
    expect hands_back(finish(ann, path, on_c, 4), [on_c, on_b], [], [])
    finished = finish(ann, path, on_c, 1)
    expect finished.status() == 200 and finished.text_at("booking.status") == "approved"
    expect hands_back(finished, [on_c], [on_b], [2, 3])
    for (day, flow) in [(2, "50.000000"), (3, "45.000000"), (4, "30.000000")] {
      expect ann.get("{path}/flows/{date_text(day)}").json_at("lines.2.flow_mw") == flow
    }

    expect has_unsafe_days(ann, path, [3])
    expect hands_back(finish(ann, path, on_c, 1), [on_c], [on_b], [])
  })
}

test "a cancellation tells of the unsafe days that it hands back" {
  with_weak_c_booked((ann, path, on_c, on_b) => {
    expect hands_back(ann.delete("{path}/bookings/{on_c}"), [], [on_b], [2, 3])
    expect hands_back(ann.delete("{path}/bookings/{on_b}"), [], [], [])
  })
}

test "a job that has begun hands back today, but no earlier day" {
  is_cancelled = each(false, true)
  with_weak_c_booked((ann, path, on_c, on_b) => {
    wait(72h)
    reply = if is_cancelled {
      ann.delete("{path}/bookings/{on_c}")
    } else {
      finish(ann, path, on_c, 2)
    }

    expect hands_back(reply, [], [on_b], [3])
  })
}

test "a day that's handed back is unsafe if a trip fails" {
  on_grid(ladder_with_weak_c(), (ann, path) => {
    _ = forecast(ann, path, [to_town(1, 2, 90)])
    _ = watch(ann, path, ["A"], 100)
    id = book(ann, path, "C", 1, 2).text_at("id")
    expect hands_back(finish(ann, path, id, 1), [id], [], [2])
  })
}
