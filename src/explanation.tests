// These compare reviews and explanations with the plain model, on calendars that are drawn whole.
// So they meet busy days, with several jobs under review, far more often than a run of requests
// does.
import random
import ./comparison {
  Shape, compare_explanation, compare_listed_explanation, draw_busy_model, draw_crowded_model,
  draw_interlocked_model, draw_security,
}
import ./model { Booked, Model }
import ./samples { calendar_of, date, span_of, three_lines }

test "decisions and explanations agree with a plain model" (seed: u64) {
  var rng = random.new(seed)
  for shape in Shape.all {
    compare_each_line(draw_busy_model(edit rng, shape), edit rng)
  }
}

test "with lines watched, decisions and explanations agree with the model" (seed: u64) {
  set_time_limit(120s)
  var rng = random.new(seed)
  for shape in Shape.all {
    var expected = draw_busy_model(edit rng, shape)
    draw_security(edit rng, edit expected)
    compare_each_line(expected, edit rng)
  }
}

test "where jobs depend on each other, those that are named agree with the model" (seed: u64) {
  set_time_limit(120s)
  var rng = random.new(seed)
  for _ in 0..10 {
    var expected = draw_interlocked_model(edit rng, days: 1)
    if rng.below(4) == 0 { draw_security(edit rng, edit expected) }
    for edit booked in expected.bookings { booked.is_approved = rng.below(8) > 0 }
    for line in 0..expected.lines.size {
      compare_decision(expected, Booked { id: "new", line, first: 0, last: 0 })
    }
  }
}

fn compare_each_line(expected: Model, edit rng: random.Rng) {
  for line in 0..expected.lines.size {
    compare_decision(expected, Booked { id: "new", line, first: rng.below(2), last: 1 })
  }
}

fn compare_decision(expected: Model, wanted: Booked) {
  var calendar = calendar_of(expected)
  why = explain(calendar, wanted.line, span_of(wanted))
  compare_explanation(json.encode(why), expected, wanted)
  expect calendar.book(wanted.id, wanted.line, span_of(wanted))
    == expected.bad_days(wanted.line, wanted.first, wanted.last).is_empty()
}

test "near the limit on jobs under review, decisions and reviews agree with the model" (seed: u64) {
  set_time_limit(120s)
  compare_near_limit(seed, is_watched: false)
}

test "near that limit, they agree with lines watched too" (seed: u64) {
  set_time_limit(120s)
  compare_near_limit(seed, is_watched: true)
}

fn compare_near_limit(seed: u64, is_watched: Bool) {
  var rng = random.new(seed)
  var expected = draw_crowded_model(edit rng)
  if is_watched { draw_security(edit rng, edit expected) }
  line = rng.below(expected.lines.size)
  compare_decision(expected, Booked { id: "new", line, first: 1, last: 1 })

  var calendar = calendar_of(expected)
  expect calendar.unsafe_days() == expected.unsafe_days().map(day => date(day).day_number())
  expected.review()
  expect calendar.review().for_review == expected.ids(is_approved: false)
}

test "a review agrees with a plain model, and each job that it lists has a problem" (seed: u64) {
  compare_reviews(seed, is_watched: false)
}

test "with lines watched, a review agrees with the model" (seed: u64) {
  set_time_limit(120s)
  compare_reviews(seed, is_watched: true)
}

fn compare_reviews(seed: u64, is_watched: Bool) {
  var rng = random.new(seed)
  for turn in 0..30 {
    var expected = draw_busy_model(edit rng, Shape.all[turn % 3])
    if is_watched { draw_security(edit rng, edit expected) }
    var calendar = calendar_of(expected)
    expect calendar.unsafe_days() == expected.unsafe_days().map(day => date(day).day_number())
    expected.review()
    expect calendar.review().for_review == expected.ids(is_approved: false)

    for at, job in calendar.jobs {
      var others = copy calendar
      _ = others.jobs.remove(at)
      expect explain(others, job.outage.line, job.days).problems.is_empty()
        == (job.outage.status is :approved)
    }

    // Whatever is approved next, a review with nothing changed leaves it approved.
    for line in 0..calendar.grid.lines.size {
      _ = calendar.book("new on {line}", line, Span {
        first: date(1).day_number(),
        last: date(1).day_number(),
      })
    }

    was_listed = expected.ids(is_approved: false)
    expect calendar.review().for_review.all(id => was_listed.has(id))
  }
}

// The statuses are drawn, so a cancellation's review changes many of them.
test "a listed job's explanation agrees with the model" (
  seed: u64,
  shape: Shape,
  is_watched: Bool,
) {
  var rng = random.new(seed)
  var expected = draw_busy_model(edit rng, shape)
  if is_watched { draw_security(edit rng, edit expected) }
  for at, booked in expected.bookings {
    if booked.is_approved { continue }
    why = explain_listed(calendar_of(expected), at)
    compare_listed_explanation(json.encode(why), expected, booked)
  }
}

test "conflicts that weren't searched for are null, and not an empty list" {
  bad = BadDay { day: 0, problem: :line_booked, conflicts: none }
  expect json.encode(day_problem(three_lines([]), bad)).contains(`"conflicts":null`)
}
