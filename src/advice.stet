// Why a job doesn't fit in a calendar, and when it would. This finds each day's problem, and has
// conflicts.stet find the jobs in its way and clear_dates.stet the dates to suggest.
import ./calendar { Calendar, Outage, Problem }
import ./clear_dates
import ./conflicts { ConflictSearch, RanOut, max_outcomes_searched }
import ./dates { Span, horizon }
import ./safety

// `conflicts` are the ids of other jobs. It's none if the search for them ran out.
pub data BadDay { day: Int, problem: Problem, conflicts: List<Text>? }

// `earlier` and `later` are the nearest clear spans of the same length.
pub data Advice { bad_days: List<BadDay>, earlier: Span?, later: Span? }

pub fn advise(calendar: Calendar, line: Size, days: Span) -> Advice {
  claim are_just_bad_days(calendar, line, days, result.bad_days)
  claim clear_dates.are_nearest(calendar, line, days, result.earlier, result.later)
  claim if succeeds { safety.examine.calls.size <= most_outcomes(calendar, days) }

  bad_days = find_bad_days(calendar, line, days)
  (earlier, later) = clear_dates.nearest(calendar, line, days, room_by_day(days, bad_days))
  Advice { bad_days, earlier, later }
}

// Advises on the remaining days of the job at this position. Its problems go by the other jobs as
// they stand. But to move, it has to be cancelled first, so its dates go by the review after that.
pub fn advise_listed(calendar: Calendar, at: Size) -> Advice {
  require at < calendar.jobs.size

  spec its_line = calendar.jobs[at].outage.line
  spec its_days = calendar.jobs[at].days.remaining(calendar.today)
  claim are_just_bad_days(calendar.without(at), its_line, its_days, result.bad_days)
  claim clear_dates.are_nearest(
    calendar.after_cancelling(at),
    its_line,
    its_days,
    result.earlier,
    result.later,
  )

  job = calendar.jobs[at]
  (line, days) = (job.outage.line, job.days.remaining(calendar.today))
  (others, reviewed) = (calendar.without(at), calendar.after_cancelling(at))
  bad_days = find_bad_days(others, line, days)

  // A day has to be examined again only if the review changed one of its jobs.
  var known = room_by_day(days, bad_days)
  known.retain((day, _) => reviewed.outages_on(day) == others.outages_on(day))
  (earlier, later) = clear_dates.nearest(reviewed, line, days, known)
  Advice { bad_days, earlier, later }
}

// A request that's refused always has a problem to show, and one that would be approved has none.
spec fn are_just_bad_days(calendar: Calendar, line: Size, days: Span, bad_days: [BadDay]) -> Bool {
  (every bad in bad_days { days.has(bad.day) and not calendar.has_room(line, bad.day) })
    and every day in days.first..days.last + 1 {
      calendar.has_room(line, day) or bad_days.any(bad => bad.day == day)
    }
}

// However many jobs are booked, the work is limited. Each day that's asked for is examined, and
// each that could be suggested, and the search for conflicts may examine 100,000 outcomes more.
spec fn most_outcomes(calendar: Calendar, days: Span) -> Int {
  daily = calendar.most_daily_outcomes()
  daily * (days.last - days.first + 1) + daily * (horizon + 1) + 100_000
}

fn find_bad_days(calendar: Calendar, line: Size, days: Span) -> List<BadDay> {
  spec daily = calendar.most_daily_outcomes()
  claim are_just_bad_days(calendar, line, days, result)
  claim if succeeds {
    safety.examine.calls.size <= daily * (days.last - days.first + 1) + max_outcomes_searched
  }

  var bad_days = List<BadDay>(), search = ConflictSearch { outcomes_left: max_outcomes_searched }
  for day in days.first..days.last + 1 {
    invariant safety.examine.calls.size + search.outcomes_left
      <= daily * (day - days.first) + max_outcomes_searched

    problem = problem_on(calendar, line, day) else continue
    conflicts = some(search.conflicts_on(calendar, line, day)) catch RanOut {} { none }
    bad_days.push(BadDay { day, problem, conflicts })
  }

  bad_days
}

fn problem_on(calendar: Calendar, line: Size, day: Int) -> Problem? {
  claim (result is none) == calendar.has_room(line, day)
  claim safety.examine.calls.size <= calendar.most_daily_outcomes()

  booked = calendar.outages_on(day)
  with_new = booked + [Outage { line, status: :approved }]
  if calendar.problem_with(day, with_new) is some(problem) { return problem }
  if booked.any(outage => outage.line == line) { return :line_booked }
  :trip(try calendar.failing_trip(day, with_new))
}

// Whether each of these days has room, which it does unless it's a bad one.
fn room_by_day(days: Span, bad_days: [BadDay]) -> Map<Int, Bool> {
  claim every day, has_room in result {
    days.has(day) and has_room == not bad_days.any(bad => bad.day == day)
  }

  var room = Map<Int, Bool>()
  for day in days.first..days.last + 1 { room[day] = not bad_days.any(bad => bad.day == day) }
  room
}
