// Lemmas for the claims about a calendar.
part of calendar

// ## No more lines are undecided than jobs are under review

spec fn listed_below(outages: [Outage], end: Int) -> Int {
  outages.count(outage => outage.status is :under_review and outage.line < end)
}

proof fn each_line_takes_a_job(outages: [Outage], lines: [Int], end: Int) {
  require every i, a in lines {
    a < end and every k, b in lines { a < b or i >= k }
  }

  require every line in lines {
    outages.any(outage => outage.line == line and outage.status is :under_review)
  }

  claim lines.size <= listed_below(outages, end)
  claim lines.size <= outages.count(outage => outage.status is :under_review)

  if lines.last() is some(last) {
    each_line_takes_a_job(outages, lines[..lines.size - 1], last)
  }
}

// ## A review lists no job needlessly
//
// Listing a job only adds to a day's outcomes, so a day that was unsafe stays so.

// Whether `after` is the same jobs, with perhaps more of them under review.
spec fn lists_more(before: [Job], after: [Job]) -> Bool {
  are_same_jobs(before, after) and every i, job in after {
    job.outage.status is :under_review or before[i].outage.status is :approved
  }
}

// The same, of one day's outages.
spec fn is_less_certain(before: [Outage], after: [Outage]) -> Bool {
  before.size == after.size and every i, outage in after {
    outage.line == before[i].line
      and (outage.status is :under_review or before[i].status is :approved)
  }
}

proof fn days_are_less_certain(before: [Job], after: [Job], day: Int) {
  require lists_more(before, after)
  claim is_less_certain(booked_on(before, day), booked_on(after, day))

  if before.size > 0 {
    days_are_less_certain(before[..before.size - 1], after[..after.size - 1], day)
  }
}

proof fn no_fewer_are_listed(before: [Outage], after: [Outage]) {
  require is_less_certain(before, after)
  claim before.count(outage => outage.status is :under_review)
    <= after.count(outage => outage.status is :under_review)

  if before.size > 0 {
    no_fewer_are_listed(before[..before.size - 1], after[..after.size - 1])
  }
}

proof fn stays_unsafe(calendar: Calendar, day: Int, before: [Outage], after: [Outage]) {
  require is_less_certain(before, after), calendar.has_grounds_against(day, before)
  claim calendar.has_grounds_against(day, after)

  no_fewer_are_listed(before, after)
}

proof fn approved_is_booked(jobs: [Job], at: Int, day: Int) {
  require 0 <= at < jobs.size, jobs[at].outage.status is :approved, jobs[at].days.has(day)
  claim booked_if_approved(jobs, at, day) == booked_on(jobs, day)
}

proof fn grounds_remain(before: Calendar, after: Calendar, at: Int) {
  require identical(after, Calendar { ..before, jobs: after.jobs }),
    lists_more(before.jobs, after.jobs)
  require before.has_grounds_to_list(at)
  claim after.has_grounds_to_list(at)

  prove every day in before.today..before.jobs[at].days.last + 1 {
    if before.has_grounds_against(day, booked_if_approved(before.jobs, at, day)) {
      after.has_grounds_against(day, booked_if_approved(after.jobs, at, day))
    }
  } by {
    days_are_less_certain(before.jobs[..at], after.jobs[..at], day)
    days_are_less_certain(before.jobs[at + 1..], after.jobs[at + 1..], day)
    stays_unsafe(
      before,
      day,
      booked_if_approved(before.jobs, at, day),
      booked_if_approved(after.jobs, at, day),
    )
  }
}

proof fn listing_is_needed(before: Calendar, after: Calendar, days: [Int]) {
  require identical(after, Calendar { ..before, jobs: after.jobs }),
    are_same_jobs(before.jobs, after.jobs)
  require before.lists_none_needlessly()
  require every day in days {
    day >= before.today and before.has_grounds_against(day, booked_on(before.jobs, day))
  }

  require every at, job in before.jobs {
    (after.jobs[at].outage.status is :approved)
      == (job.outage.status is :approved and not days.any(day => job.days.has(day)))
  }

  claim after.lists_none_needlessly()

  prove every at, job in after.jobs {
    if job.outage.status is :under_review { after.has_grounds_to_list(at) }
  } by {
    if before.jobs[at].outage.status is :under_review {
      grounds_remain(before, after, at)
    } else if days.first_where(day => job.days.has(day)) is some(day) {
      approved_is_booked(before.jobs, at, day)

      // That day gave grounds to list it before, and still does.
      grounds_remain(before, after, at)
    }
  }
}

// ## A review leaves no approved job unsafe

proof fn only_threats_are_left(calendar: Calendar, unexamined: [Int], threatened: [Int]) {
  require calendar.is_sound_except(unexamined)
  require every day in unexamined { threatened.has(day) or calendar.is_no_threat(day) }
  claim calendar.is_sound_except(threatened)
}

// ## Listing a job doesn't change a day's trips

proof fn same_lines_are_booked(grid: Grid, before: [Job], after: [Job], day: Int) {
  require lists_more(before, after)
  claim all_lines_of(grid, booked_on(before, day)) == all_lines_of(grid, booked_on(after, day))

  days_are_less_certain(before, after, day)
}

proof fn approvals_survive_trips(before: Calendar, after: Calendar, failing: [Int]) {
  require identical(after, Calendar { ..before, jobs: after.jobs }),
    lists_more(before.jobs, after.jobs)
  require every job in before.jobs {
    every day: Int {
      if before.is_remaining_day(job.days, day) {
        failing.has(day) or before.survives_trips_with(day, booked_on(before.jobs, day))
      }
    }
  }

  require every job in after.jobs {
    job.outage.status is :under_review or not failing.any(day => job.days.has(day))
  }

  claim every job in after.jobs {
    every day: Int {
      if after.is_remaining_day(job.days, day) and job.outage.status is :approved {
        after.survives_trips_with(day, booked_on(after.jobs, day))
      }
    }
  } by {
    same_lines_are_booked(after.grid, before.jobs, after.jobs, day)
  }
}

// ## A review and the days to put right

proof fn approvals_pass_as_booked(calendar: Calendar) {
  require calendar.is_sound()
  claim every job in calendar.jobs {
    every day: Int {
      if calendar.is_remaining_day(job.days, day) and job.outage.status is :approved {
        calendar.passes_as_booked(day)
      }
    }
  }
}

// With every job approved a day has just one outcome, which has all of its booked lines out.
proof fn one_outcome(grid: Grid, before: [Job], after: [Job], day: Int) {
  require are_same_jobs(before, after), every job in after { job.outage.status is :approved }
  claim booked_on(after, day).count(outage => outage.status is :under_review) == 0
  claim every is_out: List<Bool> {
    if is_outcome(grid, booked_on(after, day), is_out) {
      is_out == all_lines_of(grid, booked_on(before, day))
    }
  }

  days_are_less_certain(after, before, day)
}

proof fn nothing_threatens(before: Calendar, after: Calendar) {
  require identical(after, Calendar { ..before, jobs: after.jobs }),
    are_same_jobs(before.jobs, after.jobs)
  require every job in after.jobs { job.outage.status is :approved }
  claim every job in after.jobs {
    every day: Int {
      if after.is_remaining_day(job.days, day) and before.has_no_unsafe_day() {
        not after.has_grounds_against(day, booked_on(after.jobs, day))
      }
    }
  } by {
    one_outcome(after.grid, before.jobs, after.jobs, day)
  }
}
