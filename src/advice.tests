import ./calendar { Job }
import ./grid { Thousandths }
import ./safety { Overload }
import ./samples { grid_of, span, three_lines, watching_all, weak_shortcut }

test "advice names the overloaded line and the conflicting job, but not a harmless one" {
  var calendar = three_lines(List.filled(10, 150))
  expect calendar.book("spur", 3, span(0, 9)) and calendar.book("a", 0, span(4, 5))

  overload = Overload { line: 2, watts: 150_000_000 }
  expect advise(calendar, 1, span(3, 4)) == Advice {
    bad_days: [BadDay { day: 4, problem: :unsafe(:overloads([overload])), conflicts: ["a"] }],
    earlier: span(2, 3),
    later: span(6, 7),
  }
}

test "no job is blamed for an outage that's unsafe by itself" {
  var calendar = three_lines([250])
  expect calendar.book("spur", 3, span(0, 0))
  expect advise(calendar, 0, span(0, 0)).bad_days.map(bad => bad.conflicts?.size) == [0]
}

test "nor is one blamed if the outage is unsafe by itself, but would be safe without that job" {
  var calendar = weak_shortcut([90])
  expect calendar.book("helps", 0, span(0, 0)) and calendar.has_room(1, 0)
  expect calendar.book("hinders", 2, span(0, 0))
  expect advise(calendar, 1, span(0, 0)).bad_days.map(bad => bad.conflicts?.size) == [0]
}

test "where either of two jobs could give way, the newer is named" {
  var calendar = three_lines([50])
  expect calendar.book("a", 0, span(0, 0)) and calendar.book("b", 1, span(0, 0))
  expect advise(calendar, 2, span(0, 0)).bad_days
    == [BadDay { day: 0, problem: :unsafe(:cuts_off([1])), conflicts: ["b"] }]
}

test "a job isn't named if a newer one makes it harmless" {
  // Line 1 is weak, and is overloaded if it's in service without lines 0 and 2.
  var calendar = three_lines([90])
  calendar.grid =
    grid_of(3, [(0, 1, 1, 100), (0, 1, 4, 30), (0, 2, 2, 100), (0, 2, 4, 200), (2, 1, 4, 100)])
  calendar.jobs = [0, 2, 1].map(line => {
    Job { id: "job on {line}", outage: Outage { line, status: :approved }, days: span(0, 0) }
  })

  expect advise(calendar, 2, span(0, 0)).bad_days[0].conflicts == ["job on 2"]
}

test "no job is blamed for an outage that fails a trip by itself" {
  var calendar = three_lines([150])
  calendar.security = watching_all(calendar.grid, 120)
  expect calendar.book("spur", 3, span(0, 0))
  bad = advise(calendar, 0, span(0, 0)).bad_days[0]
  expect bad.problem is :trip(_) and bad.conflicts?.size == 0
}

test "advice tells of a line that's booked and a day with no forecast" {
  var calendar = three_lines([50, 50])
  expect calendar.book("a", 0, span(1, 1))
  expect advise(calendar, 0, span(1, 2)) == Advice {
    bad_days: [
      BadDay { day: 1, problem: :line_booked, conflicts: ["a"] },
      BadDay { day: 2, problem: :no_forecast, conflicts: [] },
    ],
    earlier: none,
    later: none,
  }
}

test "clear dates skip gaps that are too short, and reach today and the horizon" {
  var demands = List.filled(horizon + 1, Thousandths(250))
  for day in [0, 1, 3, 9, horizon - 1, horizon] { demands[day] = 50 }
  advice = advise(three_lines(demands), 0, span(5, 6))
  expect advice.earlier == span(0, 1) and advice.later == span(horizon - 1, horizon)
}
