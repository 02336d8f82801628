// These test the allowance. advice.tests and explanation.tests test which jobs are named.
import ./samples { grid_of, span, three_lines, watching_all }

test "a search that runs out gives no answer, and not part of one" {
  var calendar = three_lines([150])
  expect calendar.book("a", 0, span(0, 0)) and calendar.book("spur", 3, span(0, 0))

  // The outage is tried alone, with both jobs, and without each.
  var enough = ConflictSearch { outcomes_left: 4 }
  var short = ConflictSearch { outcomes_left: each(0..4) }
  expect enough.conflicts_on(calendar, 1, 0) == ["a"]
  expect short.conflicts_on(calendar, 1, 0) fails RanOut {}

  // With no job on another line, there's nothing to search for.
  calendar.jobs.truncate(1)
  expect enough.outcomes_left == 0 and enough.conflicts_on(calendar, 0, 0) == ["a"]
}

test "nor does it give part of one where no one job is enough" {
  var calendar = three_lines([250])
  calendar.grid = grid_of(3, List.filled(4, (0, 1, 1, 100)) + [(1, 2, 1, 100)])
  calendar.jobs = [0, 1].map(line => {
    Job { id: "job on {line}", outage: Outage { line, status: :approved }, days: span(0, 0) }
  })

  // After those four tries, it's tried with both jobs and with each.
  var enough = ConflictSearch { outcomes_left: 7 }
  var short = ConflictSearch { outcomes_left: each(0..7) }
  expect enough.conflicts_on(calendar, 2, 0) == ["job on 0", "job on 1"]
  expect short.conflicts_on(calendar, 2, 0) fails RanOut {}
}

test "each trip counts as one outcome of the search" {
  var calendar = three_lines([50])
  calendar.security = watching_all(calendar.grid, 100)
  expect calendar.book("a", 0, span(0, 0))

  // The outage has a mixture and three trips alone, and a mixture and two trips with the job.
  var enough = ConflictSearch { outcomes_left: 7 }
  var short = ConflictSearch { outcomes_left: each(0..7) }
  expect enough.conflicts_on(calendar, 1, 0) == ["a"]
  expect short.conflicts_on(calendar, 1, 0) fails RanOut {}
}
