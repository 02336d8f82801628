// A grid's booked jobs, and the rules for approving them. Nothing here reads the store or the
// clock.
part proofs/calendar

import json { Json }
import time { DayNumber }
import ./dates { Span }
import ./flow { Load }
import ./grid { Grid }
import ./safety { Finding, Overload }
import ./trips { Security, Trip }

// Each job under review doubles the work of examining a day, so a day with more has no room.
pub const max_under_review = 6

pub type Status = approved | under_review
pub Status is Json

pub data Outage { line: Size, status: Status }
pub data Job { id: Text, outage: Outage, days: Span }

// `loads` is the forecast by day. `jobs` are those that haven't ended, oldest first.
pub data Calendar {
  grid: Grid,
  security: Security,
  today: DayNumber,
  loads: Map<Int, Load>,
  jobs: List<Job>,
}

// ## What has to hold
//
// "Safe" is about the ordinary limits, before any trip. A line that's within the tolerance of its
// limit can meet both a spec and its opposite, so neither is written as `not` the other.

// Whether `is_out` flags the lines that could be out of service during these outages. An approved
// one goes ahead, and each that's under review may or may not.
pub spec fn is_outcome(grid: Grid, outages: [Outage], is_out: [Bool]) -> Bool {
  is_out.size == grid.lines.size and every line in 0..is_out.size {
    if is_out[line] {
      outages.any(outage => outage.line == line)
    } else {
      not outages.any(outage => outage.line == line and outage.status is :approved)
    }
  }
}

// A line's return can overload another just as its outage can, so every outcome has to be safe.
pub spec fn Calendar.is_safe_in_every_outcome(self, day: Int, outages: [Outage]) -> Bool {
  @loads.get(day) is some(load) and every is_out: List<Bool> {
    if is_outcome(@grid, outages, is_out) { safety.is_safe(@grid, load, is_out) }
  }
}

// The lines that are out if all of these outages go ahead.
pub spec fn all_lines_of(grid: Grid, outages: [Outage]) -> [Bool] {
  range_list(0, grid.lines.size).map(line => outages.any(outage => outage.line == line))
}

// Trips are studied in just that outcome.
pub spec fn Calendar.survives_trips_with(self, day: Int, outages: [Outage]) -> Bool {
  load = @loads.get(day) else return true
  @security.is_met(@grid, load, all_lines_of(@grid, outages))
}

spec fn Calendar.fails_trip_with(self, day: Int, outages: [Outage]) -> Bool {
  @loads.get(day) is some(load) and @security.is_broken(@grid, load, all_lines_of(@grid, outages))
}

// The only grounds on which a day may be held against a job.
spec fn Calendar.has_grounds_against(self, day: Int, outages: [Outage]) -> Bool {
  load = @loads.get(day) else return true
  outages.count(outage => outage.status is :under_review) > max_under_review
    or @fails_trip_with(day, outages)
    or any is_out: List<Bool> {
      is_outcome(@grid, outages, is_out) and safety.is_unsafe(@grid, load, is_out)
    }
}

pub spec fn booked_on(jobs: [Job], day: Int) -> [Outage] {
  jobs.filter(job => job.days.first <= day <= job.days.last).map(job => job.outage)
}

// With all of the day's booked lines out, it's safe and no trip fails.
spec fn Calendar.passes_as_booked(self, day: Int) -> Bool {
  all_out = all_lines_of(@grid, booked_on(@jobs, day))
  @loads.get(day) is some(load)
    and safety.is_safe(@grid, load, all_out)
    and @security.is_met(@grid, load, all_out)
}

// With all of them out, it's unsafe or a trip fails. A day with no forecast neither passes nor
// fails.
spec fn Calendar.fails_as_booked(self, day: Int) -> Bool {
  all_out = all_lines_of(@grid, booked_on(@jobs, day))
  @loads.get(day) is some(load)
    and (safety.is_unsafe(@grid, load, all_out) or @security.is_broken(@grid, load, all_out))
}

// Whether `day` is one of `days`, and hasn't passed.
pub spec fn Calendar.is_remaining_day(self, days: Span, day: Int) -> Bool {
  max(days.first, @today) <= day <= days.last
}

// On each remaining day of each approved job, nobody is cut off, no line is overloaded and no trip
// fails.
pub spec fn Calendar.is_sound(self) -> Bool {
  every job in @jobs {
    every day: Int {
      if @is_remaining_day(job.days, day) and job.outage.status is :approved {
        @is_safe_in_every_outcome(day, booked_on(@jobs, day))
          and @survives_trips_with(day, booked_on(@jobs, day))
      }
    }
  }
}

// ## One day

pub fn Calendar.outages_on(self, day: Int) -> List<Outage> {
  claim result == booked_on(@jobs, day)

  @jobs.filter(job => job.days.has(day)).map(job => job.outage)
}

// Flags the lines that are out if all of these outages go ahead.
fn lines_out(grid: Grid, outages: [Outage]) -> List<Bool> {
  List.filled_by(grid.lines.size, line => outages.any(outage => outage.line == line))
}

// Flags the lines of all of the day's jobs, whatever their statuses.
pub fn Calendar.booked_lines(self, day: Int) -> List<Bool> {
  claim result == all_lines_of(@grid, booked_on(@jobs, day))

  lines_out(@grid, @outages_on(day))
}

pub type Problem =
  | no_forecast
  | line_booked
  | too_many_under_review
  | cuts_off(List<Int>)
  | overloads(List<Overload>)
  | trip(Trip)

// Returns none if the day is safe in every outcome. The first that's tried has all the lines out.
pub fn Calendar.problem_with(self, day: Int, outages: [Outage]) -> Problem? {
  claim if result is none {
    @is_safe_in_every_outcome(day, outages)
  } else {
    @has_grounds_against(day, outages)
  }

  claim safety.examine.calls.size
    <= 1 << min(outages.count(outage => outage.status is :under_review), max_under_review)

  load = @loads.get(day) else return :no_forecast
  all_out = lines_out(@grid, outages)
  is_crowded = outages.count(outage => outage.status is :under_review) > max_under_review
  lines = List.filled_by(all_out.size, line => line)
  undecided = lines.filter(line => {
    not is_crowded
      and all_out[line]
      and not outages.any(outage => outage.line == line and outage.status is :approved)
  })

  proof each_line_takes_a_job(outages, undecided, lines.size)
  match examine_mixtures(@grid, load, all_out, undecided) {
    :cuts_off(junctions) => :cuts_off(junctions)
    :overloads(overloads) => :overloads(overloads)
    :safe => if is_crowded { :too_many_under_review } else { none }
  }
}

// Whether `mixture` is `is_out` with any of the undecided lines back in service.
spec fn is_mixture(mixture: [Bool], is_out: [Bool], undecided: [Int]) -> Bool {
  mixture.size == is_out.size and every line in 0..is_out.size {
    mixture[line] == is_out[line] or (undecided.has(line) and not mixture[line])
  }
}

// Returns the first finding that isn't `:safe`, if any mixture has one.
fn examine_mixtures(grid: Grid, load: Load, is_out: [Bool], undecided: [Int]) -> Finding {
  claim terminates
  claim safety.examine.calls.size <= 1 << undecided.size
  claim if result is :safe {
    every mixture: List<Bool> {
      if is_mixture(mixture, is_out, undecided) { safety.is_safe(grid, load, mixture) }
    }
  } else {
    any mixture: List<Bool> {
      is_mixture(mixture, is_out, undecided) and safety.is_unsafe(grid, load, mixture)
    }
  }

  line = undecided.first() else return safety.examine(grid, load, is_out)

  // allow(deep-input): at most `max_under_review` lines are undecided.
  finding = examine_mixtures(grid, load, is_out, undecided[1..])
  if finding is not :safe { return finding }

  var returned = copy is_out
  returned[line] = false
  examine_mixtures(grid, load, returned, undecided[1..])
}

// The first trip that fails if all of these outages go ahead. Their statuses don't matter.
pub fn Calendar.failing_trip(self, day: Int, outages: [Outage]) -> Trip? {
  claim if result is none {
    @survives_trips_with(day, outages)
  } else {
    @fails_trip_with(day, outages)
  }

  claim safety.examine.calls.size <= @security.watched_lines.size

  if @security.watched_lines.is_empty() { return none }
  load = try @loads.get(day)
  @security.first_failure(@grid, load, lines_out(@grid, outages))
}

fn Calendar.fails_trip_as_booked(self, day: Int) -> Bool {
  spec booked = booked_on(@jobs, day)
  claim if result { @fails_trip_with(day, booked) } else { @survives_trips_with(day, booked) }

  not @security.watched_lines.is_empty() and @failing_trip(day, @outages_on(day)) is not none
}

// The day's trips, or none if it has no forecast.
pub fn Calendar.study(self, day: Int) -> List<Trip>? {
  load = try @loads.get(day)
  @security.study(@grid, load, @booked_lines(day))
}

// Whether one more job could be approved for this line and day.
pub fn Calendar.has_room(self, line: Size, day: Int) -> Bool {
  spec booked = booked_on(@jobs, day)
  spec is_taken = booked.any(outage => outage.line == line)
  spec with_new = booked + [Outage { line, status: :approved }]
  claim if result {
    not is_taken
      and @is_safe_in_every_outcome(day, with_new)
      and @survives_trips_with(day, with_new)
  } else {
    is_taken or @has_grounds_against(day, with_new)
  }

  var outages = @outages_on(day)
  if outages.any(outage => outage.line == line) { return false }
  outages.push(Outage { line, status: :approved })
  @problem_with(day, outages) is none and @failing_trip(day, outages) is none
}

// Examines every remaining day of every approved job.
pub fn Calendar.are_approvals_safe(self) -> Bool {
  claim if result { @is_sound() }

  approved = @jobs.filter(job => job.outage.status is :approved)
  @days_of(approved).all(day => {
    @problem_with(day, @outages_on(day)) is none and not @fails_trip_as_booked(day)
  })
}

// The days to put right, earliest first. Each has a job, and is unsafe or fails a trip if all of
// its jobs go ahead.
pub fn Calendar.unsafe_days(self) -> List<Int> {
  claim every day: Int {
    result.has(day)
      == (day >= @today and @jobs.any(job => job.days.has(day)) and @is_unsafe_day(day))
  }

  claim every i in 1..result.size { result[i - 1] < result[i] }

  @days_of(@jobs).filter(day => @is_unsafe_day(day))
}

// This is "unsafe" as `unsafe_days` and `unsafe_freed_days` mean it, which includes trips.
fn Calendar.is_unsafe_day(self, day: Int) -> Bool {
  claim if result { @fails_as_booked(day) } else { @passes_as_booked(day) or not @loads.has(day) }

  load = @loads.get(day) else return false
  safety.examine(@grid, load, @booked_lines(day)) is not :safe or @fails_trip_as_booked(day)
}

// ## Booking

// Adds an approved job if there's room for it on each of its days, and returns whether there was.
pub fn Calendar.book(edit self, id: Str, line: Size, days: Span) -> Bool {
  spec job = Job { id, outage: Outage { line, status: :approved }, days }
  claim result == every day in days.first..days.last + 1 { (old self).has_room(line, day) }
  claim identical(self, Calendar { ..old self, jobs: @jobs })
  claim @jobs == if result { old @jobs + [job] } else { old @jobs }
  claim if (old self).is_sound() { @is_sound() }

  for day in days.first..days.last + 1 {
    if not @has_room(line, day) { return false }
  }

  @jobs.push(Job { id, outage: Outage { line, status: :approved }, days })
  true
}

// ## Reviewing

// The jobs' ids, by how a review left them.
pub data Review { reconfirmed: List<Text>, for_review: List<Text> }
pub Review is Json

// What would be booked on a day if the job at this position were approved.
spec fn booked_if_approved(jobs: [Job], at: Int, day: Int) -> [Outage] {
  job = jobs.get(at) else return []
  booked_on(jobs[..at], day)
    + [Outage { line: job.outage.line, status: :approved }]
    + booked_on(jobs[at + 1..], day)
}

// The job at this position has a remaining day on which it couldn't be approved.
spec fn Calendar.has_grounds_to_list(self, at: Int) -> Bool {
  @jobs.get(at) is some(job) and any day: Int {
    @is_remaining_day(job.days, day)
      and @has_grounds_against(day, booked_if_approved(@jobs, at, day))
  }
}

pub spec fn Calendar.lists_none_needlessly(self) -> Bool {
  every at, job in @jobs { job.outage.status is :approved or @has_grounds_to_list(at) }
}

spec fn Calendar.has_no_unsafe_day(self) -> Bool {
  every job in @jobs {
    every day: Int {
      if @is_remaining_day(job.days, day) { @loads.has(day) and not @fails_as_booked(day) }
    }
  }
}

// Decides afresh which jobs are approved. Every job that has an unsafe day, or one with a failing
// trip, is listed for review.
pub fn Calendar.review(edit self) -> Review {
  claim @is_sound() and @lists_none_needlessly()
  claim identical(self, Calendar { ..old self, jobs: @jobs }) and are_same_jobs(old @jobs, @jobs)
  claim every id: Text {
    result.reconfirmed.count(each => each == id) + result.for_review.count(each => each == id)
      == @jobs.count(job => job.id == id)
  }

  claim every job in @jobs {
    match job.outage.status {
      :approved => result.reconfirmed.has(job.id)
      :under_review => result.for_review.has(job.id)
    }
  }

  // A job on a day that doesn't pass as booked is listed, and if no day is unsafe then none is.
  claim every job in @jobs {
    every day: Int {
      if @is_remaining_day(job.days, day) and job.outage.status is :approved {
        @passes_as_booked(day)
      }
    }
  }

  claim if (old self).has_no_unsafe_day() { result.for_review.is_empty() }

  for edit job in @jobs { job.outage.status = :approved }
  proof nothing_threatens(old self, self)
  spec afresh = self

  // Listing a job doesn't change a day's trips, so they're studied just once.
  failing = @days_of(@jobs).filter(day => @fails_trip_as_booked(day))
  _ = @list_jobs_on(failing)
  proof listing_is_needed(afresh, self, failing)

  // A listed job may not go ahead, so its days are examined again, which can list others in turn.
  var unexamined = @days_of(@jobs)
  while not unexamined.is_empty() {
    // Only a day that's still to be examined can be unsafe for an approved job.
    invariant @is_sound_except(unexamined)

    // No job is approved again, so those that fail a trip stay listed.
    invariant every job in @jobs { not job.is_approved_on_any(failing) }
    invariant if (old self).has_no_unsafe_day() { @jobs == afresh.jobs }

    threatened = unexamined.filter(day => @threatens_approval(day))
    proof only_threats_are_left(self, unexamined, threatened)
    spec before = self
    unexamined = @list_jobs_on(threatened)
    proof listing_is_needed(before, self, threatened)
  }

  proof approvals_survive_trips(afresh, self, failing)
  proof approvals_pass_as_booked(self)
  Review { reconfirmed: @ids_of(:approved), for_review: @ids_of(:under_review) }
}

spec fn Calendar.is_no_threat(self, day: Int) -> Bool {
  booked = booked_on(@jobs, day)
  not booked.any(outage => outage.status is :approved) or @is_safe_in_every_outcome(day, booked)
}

fn Calendar.threatens_approval(self, day: Int) -> Bool {
  claim if result { @has_grounds_against(day, booked_on(@jobs, day)) } else { @is_no_threat(day) }

  outages = @outages_on(day)
  outages.any(outage => outage.status is :approved) and @problem_with(day, outages) is not none
}

// Whether the two lists differ in nothing but statuses.
pub spec fn are_same_jobs(before: [Job], after: [Job]) -> Bool {
  before.size == after.size and every i, job in before {
    after[i].id == job.id and after[i].outage.line == job.outage.line and after[i].days == job.days
  }
}

spec fn Calendar.is_sound_except(self, days: [Int]) -> Bool {
  every job in @jobs {
    every day: Int {
      if @is_remaining_day(job.days, day) and job.outage.status is :approved and not days.has(day) {
        @is_safe_in_every_outcome(day, booked_on(@jobs, day))
      }
    }
  }
}

// Lists each approved job that has one of these days, and returns all the days of those jobs.
fn Calendar.list_jobs_on(edit self, days: [Int]) -> List<Int> {
  claim identical(self, Calendar { ..old self, jobs: @jobs }) and are_same_jobs(old @jobs, @jobs)
  claim if (old self).is_sound_except(days) { @is_sound_except(result) }
  claim every day in result { day >= @today }
  claim every at, job in old @jobs {
    (@jobs[at].outage.status is :approved)
      == (job.outage.status is :approved and not days.any(day => job.days.has(day)))
  }

  listed = @jobs.filter(job => job.is_approved_on_any(days))
  for edit job in @jobs {
    if job.is_approved_on_any(days) { job.outage.status = :under_review }
  }

  @days_of(listed)
}

fn Job.is_approved_on_any(self, days: [Int]) -> Bool {
  @outage.status is :approved and days.any(day => @days.has(day))
}

// The days from today on that any of these jobs has.
fn Calendar.days_of(self, jobs: [Job]) -> List<Int> {
  claim every job in jobs {
    every day: Int {
      if @is_remaining_day(job.days, day) { result.has(day) }
    }
  }

  claim every day in result { day >= @today }

  last = jobs.max_by(job => job.days.last)?.days.last else return []
  days = List.filled_by(max(last + 1 - @today, 0), ahead => @today + ahead)
  prove every day in @today..last + 1 { days[day - @today] == day }
  days.filter(day => jobs.any(job => job.days.has(day)))
}

fn Calendar.ids_of(self, status: Status) -> List<Text> {
  claim every id: Text {
    result.count(each => each == id)
      == @jobs.count(job => job.id == id and job.outage.status == status)
  }

  @jobs.filter(job => job.outage.status == status).map(job => job.id)
}

// ## Handing days back

// The other jobs keep their statuses.
pub fn Calendar.without(take self, at: Size) -> Calendar {
  require at < @jobs.size
  claim identical(result, Calendar { ..old self, jobs: result.jobs })
  claim result.jobs == (old @jobs)[..at] + (old @jobs)[at + 1..]

  _ = @jobs.remove(at)
  self
}

pub fn Calendar.after_cancelling(self, at: Size) -> Calendar {
  require at < @jobs.size
  claim identical(result, Calendar { ..self, jobs: result.jobs })
  claim are_same_jobs(@jobs[..at] + @jobs[at + 1..], result.jobs)
  claim result.is_sound() and result.lists_none_needlessly()

  var others = @without(at)
  _ = others.review()
  others
}

// The days that a job has given up, and that are unsafe or fail a trip if all of the jobs that are
// left go ahead. It's given the days that the job had before it was finished or cancelled.
pub fn Calendar.unsafe_freed_days(self, id: Str, had: Span) -> List<Int> {
  proved require @is_sound()
  claim every day in result { @is_freed(id, had, day) and @fails_as_booked(day) }
  claim every day: Int {
    if @is_freed(id, had, day) and @loads.has(day) and not result.has(day) {
      @passes_as_booked(day)
    }
  }

  claim every i in 1..result.size { result[i - 1] < result[i] }

  proof approvals_pass_as_booked(self)
  var found = List<Int>()
  for day in max(had.first, @today)..had.last + 1 {
    if @jobs.any(job => job.id == id and job.days.has(day)) { continue }

    // A day that has an approved job is safe, so its trips needn't be studied again.
    if @jobs.any(job => job.outage.status is :approved and job.days.has(day)) { continue }
    if @is_unsafe_day(day) { found.push(day) }
  }

  found
}

spec fn Calendar.is_freed(self, id: Str, had: Span, day: Int) -> Bool {
  @is_remaining_day(had, day)
    and not any job in @jobs { job.id == id and job.days.first <= day <= job.days.last }
}
