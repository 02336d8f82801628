import ./grid { Thousandths }
import ./samples { grid_of, loads_of, span, three_lines, weak_shortcut }

test "two harmless jobs can be unsafe together" {
  var calendar = three_lines([150, 150, 150, 100])
  expect calendar.book("a", 0, span(1, 3))
  expect not calendar.book("b", 1, span(0, 1))
  expect not calendar.book("b", 1, span(2, 3))
  expect calendar.book("b", 1, span(0, 0)) and calendar.book("c", 1, span(3, 3))
  expect calendar.jobs.map(job => job.id) == ["a", "b", "c"]
}

test "one bad day anywhere in a job refuses it" {
  var calendar = three_lines([10, 10, 201, 10, 10])
  expect not calendar.book("a", 0, span(each(0..=2), each(2..=4)))
}

test "a day with no forecast can't be booked" {
  var calendar = three_lines([10, 10])
  expect not calendar.book("a", 0, span(1, 2))
}

test "a line has one job at a time" {
  var calendar = three_lines([10, 10, 10])
  expect calendar.book("a", 0, span(0, 1))
  expect not calendar.book("b", 0, span(1, 2))
  expect calendar.book("b", 0, span(2, 2))
}

test "a job may depend on an approved one, but not on one that's under review" {
  var calendar = weak_shortcut([90])
  expect not calendar.has_room(1, 0)
  expect calendar.book("a", 0, span(0, 0)) and calendar.has_room(1, 0)
  calendar.jobs[0].outage.status = :under_review
  expect not calendar.has_room(1, 0)
}

test "a job that's under review keeps its place" {
  var calendar = three_lines([150])
  expect calendar.book("a", 0, span(0, 0))
  calendar.jobs[0].outage.status = :under_review
  expect not calendar.has_room(each(0, 1), 0)
}

test "a review lists every job that has an unsafe day, once, and reconfirms the rest" {
  var calendar = three_lines([90, 90, 90, 90])
  expect calendar.book("a", 0, span(0, 2))
  expect calendar.book("b", 1, span(1, 2))
  expect calendar.book("c", 2, span(0, 0)) and calendar.book("d", 2, span(3, 3))

  calendar.loads = loads_of([90, 150, 150, 150])
  expect calendar.review() == Review { reconfirmed: ["c", "d"], for_review: ["a", "b"] }
  expect calendar.review() == Review { reconfirmed: ["c", "d"], for_review: ["a", "b"] }

  calendar.loads = loads_of([90, 100, 100, 150])
  expect calendar.review() == Review { reconfirmed: ["a", "b", "c", "d"], for_review: [] }
}

test "a review ignores days that have passed" {
  var calendar = three_lines([90, 90])
  expect calendar.book("a", 0, span(0, 1))
  calendar.loads = loads_of([250, 90])
  expect calendar.review().for_review == ["a"]
  calendar.today = 1
  expect calendar.review().reconfirmed == ["a"]
}

test "a day is named, and its job listed, once a line is over its limit by any amount" {
  var calendar = three_lines([200, 200])
  expect calendar.book("a", 0, span(0, 1))
  expect calendar.unsafe_days() == [] and calendar.review().for_review == []
  calendar.loads = loads_of([200, 200.001])
  expect calendar.unsafe_days() == [1] and calendar.review().for_review == ["a"]
}

test "a job that depends on a listed one is listed too" {
  var calendar = weak_shortcut([90, 90])
  expect calendar.book("a", 0, span(0, 1)) and calendar.book("b", 1, span(1, 1))
  calendar.loads = loads_of([250, 90])
  expect calendar.review().for_review == ["a", "b"]
}

test "a day has room beside six jobs under review, but not seven" {
  var calendar = three_lines([10, 10])
  calendar.grid = grid_of(3, List.filled(9, (0, 1, 1, 100)) + [(1, 2, 1, 100)])
  for line in 0..6 { expect calendar.book("job {line}", line, span(0, 1)) }
  expect calendar.book("late", 6, span(1, 1))
  calendar.loads = loads_of([900, 10])
  expect calendar.review().reconfirmed == ["late"] and calendar.has_room(7, 1)

  calendar.jobs[6].days = span(0, 1)
  expect calendar.review().reconfirmed == [] and not calendar.has_room(7, 1)
  expect calendar.problem_with(1, calendar.outages_on(1)) == :too_many_under_review
}

test "with eight jobs at a time, one unsafe day lists every job that a chain of overlaps reaches" {
  for (length, listed) in [(4, 4), (5, 5), (7, 7), (8, 30)] {
    var demands = List.filled(40, Thousandths(10))
    var calendar = three_lines(demands)
    calendar.grid = grid_of(3, List.filled(12, (0, 1, 1, 100)) + [(1, 2, 1, 100)])
    for first in 0..30 {
      expect calendar.book("job {first}", first % 12, span(first, first + length - 1))
    }

    demands[10] = 900
    calendar.loads = loads_of(demands)
    expect calendar.review().for_review.size == listed

    // Once that day has passed, a review reconfirms them all.
    calendar.today = 11
    expect calendar.review().for_review == []
  }
}
