// What the claims about a calendar mean. None of this runs, and the code mustn't be merged with it.
//
// "Safe" is about the ordinary limits, before any trip. A line that's within the tolerance of its
// limit can meet both a spec and its opposite, so neither is written as `not` the other.
part of calendar

// ## One day

// Whether `is_out` flags the lines that could be out of service during these outages. An approved
// one goes ahead, and each that's under review may or may not.
pub spec fn is_outcome(grid: Grid, outages: [Outage], is_out: [Bool]) -> Bool {
  is_out.size == grid.lines.size and every line in 0..is_out.size {
    if is_out[line] {
      outages.any(outage => outage.line == line)
    } else {
      not outages.any(outage => outage.line == line and outage.status is :approved)
    }
  }
}

// Whether `mixture` is `is_out` with any of the undecided lines back in service.
spec fn is_mixture(mixture: [Bool], is_out: [Bool], undecided: [Int]) -> Bool {
  mixture.size == is_out.size and every line in 0..is_out.size {
    mixture[line] == is_out[line] or (undecided.has(line) and not mixture[line])
  }
}

// A line's return can overload another just as its outage can, so every outcome has to be safe.
pub spec fn Calendar.is_safe_in_every_outcome(self, day: Int, outages: [Outage]) -> Bool {
  @loads.get(day) is some(load) and every is_out: List<Bool> {
    if is_outcome(@grid, outages, is_out) { safety.is_safe(@grid, load, is_out) }
  }
}

// The lines that are out if all of these outages go ahead.
pub spec fn all_lines_of(grid: Grid, outages: [Outage]) -> [Bool] {
  range_list(0, grid.lines.size).map(line => outages.any(outage => outage.line == line))
}

// Trips are studied in just that outcome.
pub spec fn Calendar.survives_trips_with(self, day: Int, outages: [Outage]) -> Bool {
  load = @loads.get(day) else return true
  @security.is_met(@grid, load, all_lines_of(@grid, outages))
}

spec fn Calendar.fails_trip_with(self, day: Int, outages: [Outage]) -> Bool {
  @loads.get(day) is some(load) and @security.is_broken(@grid, load, all_lines_of(@grid, outages))
}

// The only grounds on which a day may be held against a job.
spec fn Calendar.has_grounds_against(self, day: Int, outages: [Outage]) -> Bool {
  load = @loads.get(day) else return true
  outages.count(outage => outage.status is :under_review) > max_under_review
    or @fails_trip_with(day, outages)
    or any is_out: List<Bool> {
      is_outcome(@grid, outages, is_out) and safety.is_unsafe(@grid, load, is_out)
    }
}

pub spec fn booked_on(jobs: [Job], day: Int) -> [Outage] {
  jobs.filter(job => job.days.first <= day <= job.days.last).map(job => job.outage)
}

// With all of the day's booked lines out, it's safe and no trip fails.
spec fn Calendar.passes_as_booked(self, day: Int) -> Bool {
  all_out = all_lines_of(@grid, booked_on(@jobs, day))
  @loads.get(day) is some(load)
    and safety.is_safe(@grid, load, all_out)
    and @security.is_met(@grid, load, all_out)
}

// With all of them out, it's unsafe or a trip fails. A day with no forecast neither passes nor
// fails.
spec fn Calendar.fails_as_booked(self, day: Int) -> Bool {
  all_out = all_lines_of(@grid, booked_on(@jobs, day))
  @loads.get(day) is some(load)
    and (safety.is_unsafe(@grid, load, all_out) or @security.is_broken(@grid, load, all_out))
}

// The most outcomes that judging a day may examine: 64 mixtures, and a trip for each watched line.
// The 64 isn't worked out from `max_under_review`, so that raising that limit breaks the claims.
pub spec fn Calendar.most_daily_outcomes(self) -> Int { 64 + @security.watched_lines.size }

// ## Every day

// Whether `day` is one of `days`, and hasn't passed.
pub spec fn Calendar.is_remaining_day(self, days: Span, day: Int) -> Bool {
  max(days.first, @today) <= day <= days.last
}

// On each remaining day of each approved job, nobody is cut off, no line is overloaded and no trip
// fails.
pub spec fn Calendar.is_sound(self) -> Bool {
  every job in @jobs {
    every day: Int {
      if @is_remaining_day(job.days, day) and job.outage.status is :approved {
        @is_safe_in_every_outcome(day, booked_on(@jobs, day))
          and @survives_trips_with(day, booked_on(@jobs, day))
      }
    }
  }
}

spec fn Calendar.has_no_unsafe_day(self) -> Bool {
  every job in @jobs {
    every day: Int {
      if @is_remaining_day(job.days, day) { @loads.has(day) and not @fails_as_booked(day) }
    }
  }
}

// ## Reviewing

// Whether the two lists differ in nothing but statuses.
pub spec fn are_same_jobs(before: [Job], after: [Job]) -> Bool {
  before.size == after.size and every i, job in before {
    after[i].id == job.id and after[i].outage.line == job.outage.line and after[i].days == job.days
  }
}

// What would be booked on a day if the job at this position were approved.
spec fn booked_if_approved(jobs: [Job], at: Int, day: Int) -> [Outage] {
  job = jobs.get(at) else return []
  booked_on(jobs[..at], day)
    + [Outage { line: job.outage.line, status: :approved }]
    + booked_on(jobs[at + 1..], day)
}

// The job at this position has a remaining day on which it couldn't be approved.
spec fn Calendar.has_grounds_to_list(self, at: Int) -> Bool {
  @jobs.get(at) is some(job) and any day: Int {
    @is_remaining_day(job.days, day)
      and @has_grounds_against(day, booked_if_approved(@jobs, at, day))
  }
}

pub spec fn Calendar.lists_none_needlessly(self) -> Bool {
  every at, job in @jobs { job.outage.status is :approved or @has_grounds_to_list(at) }
}

spec fn Calendar.is_no_threat(self, day: Int) -> Bool {
  booked = booked_on(@jobs, day)
  not booked.any(outage => outage.status is :approved) or @is_safe_in_every_outcome(day, booked)
}

spec fn Calendar.is_sound_except(self, days: [Int]) -> Bool {
  every job in @jobs {
    every day: Int {
      if @is_remaining_day(job.days, day) and job.outage.status is :approved and not days.has(day) {
        @is_safe_in_every_outcome(day, booked_on(@jobs, day))
      }
    }
  }
}

// ## Handing days back

spec fn Calendar.is_freed(self, id: Str, had: Span, day: Int) -> Bool {
  @is_remaining_day(had, day)
    and not any job in @jobs { job.id == id and job.days.first <= day <= job.days.last }
}
