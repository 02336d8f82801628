// Why a job doesn't fit in a calendar, and when it would.
import ./calendar { Calendar, Outage, Problem }
import ./conflicts { ConflictSearch, RanOut, max_outcomes_searched }
import ./dates { Span, horizon }
import ./safety

// `conflicts` are the ids of other jobs. It's none if the search for them ran out.
pub data BadDay { day: Int, problem: Problem, conflicts: List<Text>? }

// `earlier` and `later` are the nearest clear spans of the same length.
pub data Advice { bad_days: List<BadDay>, earlier: Span?, later: Span? }

pub fn advise(calendar: Calendar, line: Size, days: Span) -> Advice {
  claim result.has_just_bad_days(calendar, line, days)
  claim result.suggests_nearest(calendar, line, days)
  claim if succeeds { safety.examine.calls.size <= most_outcomes(calendar, days) }

  advise_between(calendar, calendar, line, days)
}

// Advises on the remaining days of the job at this position. To move, it has to be cancelled first,
// and that can change the other jobs' statuses.
pub fn advise_listed(calendar: Calendar, at: Size) -> Advice {
  require at < calendar.jobs.size

  spec line = calendar.jobs[at].outage.line
  spec days = calendar.jobs[at].days
  claim result.has_just_bad_days(calendar.without(at), line, days.remaining(calendar.today))
  claim result.suggests_nearest(calendar.after_cancelling(at), line, days.remaining(calendar.today))

  job = calendar.jobs[at]
  remaining = job.days.remaining(calendar.today)
  advise_between(calendar.without(at), calendar.after_cancelling(at), job.outage.line, remaining)
}

// The problems are those of `calendar`. The dates are for a request that's made in `eventual`,
// whose jobs may have other statuses.
fn advise_between(calendar: Calendar, eventual: Calendar, line: Size, days: Span) -> Advice {
  proved require identical(eventual, Calendar { ..calendar, jobs: eventual.jobs })
  claim result.has_just_bad_days(calendar, line, days)
  claim result.suggests_nearest(eventual, line, days)
  claim if succeeds { safety.examine.calls.size <= most_outcomes(calendar, days) }

  spec length = days.last - days.first
  spec daily = 64 + calendar.security.watched_lines.size
  var bad_days = List<BadDay>(), search = ConflictSearch { outcomes_left: max_outcomes_searched }
  for day in days.first..days.last + 1 {
    invariant safety.examine.calls.size + search.outcomes_left
      <= daily * (day - days.first) + max_outcomes_searched

    problem = problem_on(calendar, line, day) else continue
    conflicts = some(search.conflicts_on(calendar, line, day)) catch RanOut {} { none }
    bad_days.push(BadDay { day, problem, conflicts })
  }

  clear = clear_days(calendar, eventual, line, days, bad_days)

  // So what `nearest` claims of the clear days is true of the calendar.
  prove every first: Int {
    could_begin(clear, days, first) == could_book(eventual, line, first, length)
  }

  (earlier, later) = nearest(clear, days)
  Advice { bad_days, earlier, later }
}

// A request that's refused always has a problem to show, and one that would be approved has none.
spec fn Advice.has_just_bad_days(self, calendar: Calendar, line: Size, days: Span) -> Bool {
  (every bad in @bad_days { days.has(bad.day) and not calendar.has_room(line, bad.day) })
    and every day in days.first..days.last + 1 {
      calendar.has_room(line, day) or @bad_days.any(bad => bad.day == day)
    }
}

// However many jobs are booked, the work is limited. Each day that's asked for, and each that could
// be suggested, has at most 64 mixtures and a trip for each watched line, and the search for
// conflicts may examine 100,000 of either.
spec fn most_outcomes(calendar: Calendar, days: Span) -> Int {
  daily = 64 + calendar.security.watched_lines.size
  daily * (days.last - days.first + 1) + daily * (horizon + 1) + 100_000
}

// The dates that are suggested could be booked, and no nearer ones could.
spec fn Advice.suggests_nearest(self, calendar: Calendar, line: Size, days: Span) -> Bool {
  length = days.last - days.first
  (if @earlier is some(earlier) {
    earlier.first < days.first
      and earlier.last == earlier.first + length
      and could_book(calendar, line, earlier.first, length)
  })
    and (if @later is some(later) {
      later.first > days.first
        and later.last == later.first + length
        and could_book(calendar, line, later.first, length)
    })
    and every first: Int {
      if could_book(calendar, line, first, length) and first != days.first {
        if first < days.first {
          @earlier is some(earlier) and first <= earlier.first
        } else {
          @later is some(later) and later.first <= first
        }
      }
    }
}

spec fn could_book(calendar: Calendar, line: Size, first: Int, length: Int) -> Bool {
  calendar.today <= first <= first + length <= calendar.today + horizon
    and every day in first..first + length + 1 { calendar.has_room(line, day) }
}

fn problem_on(calendar: Calendar, line: Size, day: Int) -> Problem? {
  claim (result is none) == calendar.has_room(line, day)
  claim safety.examine.calls.size <= 64 + calendar.security.watched_lines.size

  booked = calendar.outages_on(day)
  with_new = booked + [Outage { line, status: :approved }]
  if calendar.problem_with(day, with_new) is some(problem) { return problem }
  if booked.any(outage => outage.line == line) { return :line_booked }
  :trip(try calendar.failing_trip(day, with_new))
}

// ## The nearest clear dates

// The days on which `eventual` has room for a job on this line. `bad_days` are those of `days` that
// have none in `calendar`, so that a day which is the same in both isn't examined again.
fn clear_days(
  calendar: Calendar,
  eventual: Calendar,
  line: Size,
  days: Span,
  bad_days: [BadDay],
) -> Set<Int> {
  proved require identical(eventual, Calendar { ..calendar, jobs: eventual.jobs })
  proved require every day in days.first..days.last + 1 {
    calendar.has_room(line, day) == not bad_days.any(bad => bad.day == day)
  }

  claim every day in result { calendar.today <= day <= calendar.today + horizon }
  claim every day in calendar.today..calendar.today + horizon + 1 {
    result.has(day) == eventual.has_room(line, day)
  }

  spec daily = 64 + calendar.security.watched_lines.size
  claim safety.examine.calls.size <= daily * (horizon + 1)

  var clear = Set<Int>()
  for day in calendar.today..calendar.today + horizon + 1 {
    invariant safety.examine.calls.size <= daily * (day - calendar.today)

    is_clear = if days.has(day) and eventual.outages_on(day) == calendar.outages_on(day) {
      not bad_days.any(bad => bad.day == day)
    } else {
      eventual.has_room(line, day)
    }

    if is_clear { clear.add(day) }
  }

  clear
}

// Whether a job as long as `days` would have only clear days, if it began on `first`.
spec fn could_begin(clear: Set<Int>, days: Span, first: Int) -> Bool {
  clear.has(first) and every day in first..first + days.last - days.first + 1 { clear.has(day) }
}

// Returns `days` moved back, and moved forward, by as little as makes all of them clear.
fn nearest(clear: Set<Int>, days: Span) -> (Span?, Span?) {
  spec length = days.last - days.first
  claim if result.0 is some(earlier) {
    earlier.first < days.first
      and earlier.last == earlier.first + length
      and could_begin(clear, days, earlier.first)
  }

  claim if result.1 is some(later) {
    later.first > days.first
      and later.last == later.first + length
      and could_begin(clear, days, later.first)
  }

  claim every first: Int {
    if could_begin(clear, days, first) and first != days.first {
      if first < days.first {
        result.0 is some(earlier) and first <= earlier.first
      } else {
        result.1 is some(later) and later.first <= first
      }
    }
  }

  firsts = clear.keys().filter(first => is_clear_from(clear, days, first))
  earlier = firsts.filter(first => first < days.first).max()
  later = firsts.filter(first => first > days.first).min()
  (earlier.map(first => days.moved_to(first)), later.map(first => days.moved_to(first)))
}

fn is_clear_from(clear: Set<Int>, days: Span, first: Int) -> Bool {
  claim result == could_begin(clear, days, first)

  for day in first..first + days.last - days.first + 1 {
    if not clear.has(day) { return false }
  }

  true
}
