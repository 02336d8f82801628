// Moving a listed job to the dates that are suggested for it.
import random
import server/scenarios { TestClient }
import /src/comparison { draw_interlocked_model, draw_security }
import /src/model { Booked, Model }
import /src/samples { date_text }
import ./support/bodies { grid_of_model, ladder_with_weak_c, parallel, period_of_model, to_town }
import ./support/compared { compare_review }
import ./support/replies { dates_json, hands_back, is_review, listed_ids, overloaded }
import ./support/requests { book, enter, forecast, sign_up, watch }
import ./support/set_ups { on_grid, with_server }

with scenarios

test "a listed job isn't offered dates that its own cancellation would spoil" {
  on_grid(parallel([(10, 100), (10, 100), (10, 40), (10, 25)]), (ann, path) => {
    _ = forecast(ann, path, [to_town(1, 3, 40)])
    _ = watch(ann, path, ["A"], 100)
    on_c = book(ann, path, "C", 1, 2).text_at("id")
    on_d = book(ann, path, "D", 2, 3).text_at("id")
    expect is_review(forecast(ann, path, [to_town(1, 2, 90)]), [on_d], [on_c])

    why = ann.get("{path}/review/{on_c}")
    expect why.int_at("problems.size") == 1 and why.text_at("problems.0.day") == date_text(1)
    expect why.json_at("problems.0.overloaded_lines") == overloaded(["D"], 30, 25)
    expect why.json_at("clear_earlier") == "null" and why.json_at("clear_later") == "null"

    _ = forecast(ann, path, [to_town(4, 5, 40)])
    expect ann.get("{path}/review/{on_c}").json_at("clear_later") == dates_json(3, 4)
    expect ann.get("{path}/bookings/{on_d}").text_at("status") == "approved"

    expect hands_back(ann.delete("{path}/bookings/{on_c}"), [], [on_d], [1, 2])
    expect book(ann, path, "C", 2, 3).status() == 409
    expect book(ann, path, "C", 3, 4).status() == 201
  })
}

test "a listed job is offered dates that its own cancellation would clear" {
  on_grid(ladder_with_weak_c(), (ann, path) => {
    _ = forecast(ann, path, [to_town(1, 9, 90)])
    on_c = book(ann, path, "C", 1, 9).text_at("id")
    on_b = book(ann, path, "B", 1, 2).text_at("id")
    expect is_review(forecast(ann, path, [to_town(1, 1, 150)]), [], [on_c, on_b])

    why = ann.get("{path}/review/{on_b}")
    expect why.int_at("problems.size") == 2
    expect why.json_at("problems.0.overloaded_lines") == overloaded(["A"], 150, 100)
    expect why.json_at("problems.1.overloaded_lines") == overloaded(["C"], 45, 40)
    expect why.json_at("clear_earlier") == "null" and why.json_at("clear_later") == dates_json(2, 3)
    expect listed_ids(ann.get("{path}/review")) == [on_c, on_b]

    expect hands_back(ann.delete("{path}/bookings/{on_b}"), [on_c], [], [])
    expect book(ann, path, "B", 2, 3).status() == 201
  })
}

// This asks the server itself what it would approve, so it shares no belief with the code or the
// model.
test "once a listed job is cancelled, the nearest dates approved are those suggested" (seed: u64) {
  set_time_limit(120s)
  with_server(() => {
    var rng = random.new(seed)
    ann = sign_up("ann")
    for _ in 0..20 {
      var drawn = draw_interlocked_model(edit rng, days: 6)
      if rng.below(4) == 0 { draw_security(edit rng, edit drawn) }
      path = enter_drawn(ann, edit drawn)
      job = rng.choice(drawn.bookings.filter(booked => not booked.is_approved)) else continue
      follow_advice(ann, path, job, [-1, 1][rng.below(2)])
    }
  })
}

// Enters a model's grid and returns its path. The jobs are booked while no power flows, so that
// they're all approved, and the model is given their ids. Its setting and its forecast come last.
fn enter_drawn(ann: TestClient, edit drawn: Model) -> Text {
  path = enter(ann, grid_of_model(drawn))
  idle = List.filled(drawn.junction_count, 0)
  _ = forecast(ann, path, drawn.surpluses.map((day, _) => period_of_model(day, day, idle)))
  for edit job in drawn.bookings {
    job.id = book(ann, path, "line {job.line}", job.first, job.last).text_at("id")
  }

  _ = watch(ann, path, drawn.watched.map(line => "line {line}"), drawn.emergency_percent)
  periods = drawn.surpluses.map((day, surpluses) => period_of_model(day, day, surpluses))
  compare_review(forecast(ann, path, periods), edit drawn)
  path
}

// Cancels the job, and requests dates further and further away in a direction, which is 1 or -1.
fn follow_advice(ann: TestClient, path: Str, job: Booked, direction: Int) {
  why = ann.get("{path}/review/{job.id}")
  suggested = why.json_at(if direction < 0 { "clear_earlier" } else { "clear_later" })
  expect ann.delete("{path}/bookings/{job.id}").status() == 200
  for distance in 1..6 {
    (first, last) = (job.first + distance * direction, job.last + distance * direction)
    if book(ann, path, "line {job.line}", first, last).status() == 201 {
      expect suggested == dates_json(first, last)
      return
    }
  }

  expect suggested == "null"
}
