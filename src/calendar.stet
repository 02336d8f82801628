// A grid's booked jobs, and the rules for approving them. Nothing here reads the store or the
// clock.
import json { Json }
import time { DayNumber }
import ./dates { Span }
import ./flow { Load }
import ./grid { Grid }
import ./safety { Finding }

pub type Status = approved | under_review
pub Status is Json

pub data Outage { line: Size, status: Status }
pub data Job { id: Text, outage: Outage, days: Span }

// `loads` is the forecast by day. `jobs` are those that haven't ended, oldest first.
pub data Calendar { grid: Grid, today: DayNumber, loads: Map<Int, Load>, jobs: List<Job> }

// ## What has to hold

// The lines that these outages take out of service, with or without those under review.
spec fn flags(grid: Grid, outages: [Outage], with_review: Bool) -> [Bool] {
  range_list(0, grid.lines.size).map(line => {
    outages.any(outage => outage.line == line and (with_review or outage.status is :approved))
  })
}

// A job under review may go ahead or not, and a line's return can overload another just as its
// outage can. So a day has to be safe both with those jobs and without them.
spec fn Calendar.is_safe_with(self, day: Int, outages: [Outage]) -> Bool {
  @loads.get(day) is some(load)
    and safety.is_safe(@grid, load, flags(@grid, outages, with_review: true))
    and safety.is_safe(@grid, load, flags(@grid, outages, with_review: false))
}

spec fn Calendar.is_unsafe_with(self, day: Int, outages: [Outage]) -> Bool {
  load = @loads.get(day) else return true
  safety.is_unsafe(@grid, load, flags(@grid, outages, with_review: true))
    or safety.is_unsafe(@grid, load, flags(@grid, outages, with_review: false))
}

spec fn booked_on(jobs: [Job], day: Int) -> [Outage] {
  jobs.filter(job => job.days.first <= day <= job.days.last).map(job => job.outage)
}

// On each remaining day of each approved job, nobody is cut off and no line is overloaded.
pub spec fn Calendar.is_sound(self) -> Bool {
  every job in @jobs {
    every day in max(job.days.first, @today)..job.days.last + 1 {
      if job.outage.status is :approved { @is_safe_with(day, booked_on(@jobs, day)) }
    }
  }
}

// ## One day

pub fn Calendar.outages_on(self, day: Int) -> List<Outage> {
  claim result == booked_on(@jobs, day)

  @jobs.filter(job => job.days.has(day)).map(job => job.outage)
}

pub fn lines_out(grid: Grid, outages: [Outage], with_review: Bool) -> List<Bool> {
  claim result == flags(grid, outages, with_review)

  List.filled_by(grid.lines.size, line => {
    outages.any(outage => outage.line == line and (with_review or outage.status is :approved))
  })
}

// Returns none if the day has no forecast.
pub fn Calendar.examine(self, day: Int, outages: [Outage]) -> Finding? {
  claim if result is some(:safe) {
    @is_safe_with(day, outages)
  } else {
    @is_unsafe_with(day, outages)
  }

  load = try @loads.get(day)
  all_out = lines_out(@grid, outages, with_review: true)
  approved_out = lines_out(@grid, outages, with_review: false)
  finding = safety.examine(@grid, load, all_out)
  if finding is :safe and approved_out != all_out {
    safety.examine(@grid, load, approved_out)
  } else {
    finding
  }
}

// Whether one more job could be approved for this line and day.
pub fn Calendar.has_room(self, line: Size, day: Int) -> Bool {
  spec booked = booked_on(@jobs, day)
  spec is_taken = booked.any(outage => outage.line == line)
  spec with_new = booked + [Outage { line, status: :approved }]
  claim if result {
    not is_taken and @is_safe_with(day, with_new)
  } else {
    is_taken or @is_unsafe_with(day, with_new)
  }

  var outages = @outages_on(day)
  if outages.any(outage => outage.line == line) { return false }
  outages.push(Outage { line, status: :approved })
  @examine(day, outages) is some(:safe)
}

// Examines every remaining day of every approved job.
pub fn Calendar.are_approvals_safe(self) -> Bool {
  claim if result { @is_sound() }

  approved = @jobs.filter(job => job.outage.status is :approved)
  @days_of(approved).all(day => @examine(day, @outages_on(day)) is some(:safe))
}

// ## Booking

// Adds an approved job if there's room for it on each of its days, and returns whether there was.
pub fn Calendar.book(edit self, id: Str, line: Size, days: Span) -> Bool {
  spec job = Job { id, outage: Outage { line, status: :approved }, days }
  claim result == every day in days.first..days.last + 1 { (old self).has_room(line, day) }
  claim identical(self, Calendar { ..old self, jobs: @jobs })
  claim @jobs == if result { old @jobs + [job] } else { old @jobs }
  claim if (old self).is_sound() { @is_sound() }

  for day in days.first..days.last + 1 {
    if not @has_room(line, day) { return false }
  }

  @jobs.push(Job { id, outage: Outage { line, status: :approved }, days })
  true
}

// ## Reviewing

// The jobs' ids, by how a review left them.
pub data Review { reconfirmed: List<Text>, for_review: List<Text> }
pub Review is Json

// Decides afresh which jobs are approved. Every job that has an unsafe day is listed for review.
pub fn Calendar.review(edit self) -> Review {
  claim @is_sound()
  claim identical(self, Calendar { ..old self, jobs: @jobs }) and are_same_jobs(old @jobs, @jobs)
  claim every id: Text {
    result.reconfirmed.count(each => each == id) + result.for_review.count(each => each == id)
      == @jobs.count(job => job.id == id)
  }

  claim every job in @jobs {
    match job.outage.status {
      :approved => result.reconfirmed.has(job.id)
      :under_review => result.for_review.has(job.id)
    }
  }

  for edit job in @jobs { job.outage.status = :approved }

  // A listed job may not go ahead, so its days are examined again, which can list others in turn.
  var unexamined = @days_of(@jobs)
  while not unexamined.is_empty() {
    invariant @is_sound_except(unexamined)

    unsafe_days = unexamined.filter(day => @examine(day, @outages_on(day)) is not some(:safe))
    unexamined = @list_jobs_on(unsafe_days)
  }

  Review { reconfirmed: @ids_of(:approved), for_review: @ids_of(:under_review) }
}

// Whether the two lists differ in nothing but statuses.
spec fn are_same_jobs(before: [Job], after: [Job]) -> Bool {
  before.size == after.size and every i, job in before {
    after[i].id == job.id and after[i].outage.line == job.outage.line and after[i].days == job.days
  }
}

spec fn Calendar.is_sound_except(self, days: [Int]) -> Bool {
  every job in @jobs {
    every day in max(job.days.first, @today)..job.days.last + 1 {
      if job.outage.status is :approved and not days.has(day) {
        @is_safe_with(day, booked_on(@jobs, day))
      }
    }
  }
}

// Lists each approved job that has one of these days, and returns all the days of those jobs.
fn Calendar.list_jobs_on(edit self, days: [Int]) -> List<Int> {
  claim identical(self, Calendar { ..old self, jobs: @jobs }) and are_same_jobs(old @jobs, @jobs)
  claim if (old self).is_sound_except(days) { @is_sound_except(result) }

  listed = @jobs.filter(job => job.is_approved_on_any(days))
  for edit job in @jobs {
    if job.is_approved_on_any(days) { job.outage.status = :under_review }
  }

  @days_of(listed)
}

fn Job.is_approved_on_any(self, days: [Int]) -> Bool {
  @outage.status is :approved and days.any(day => @days.has(day))
}

// The days from today on that any of these jobs has.
fn Calendar.days_of(self, jobs: [Job]) -> List<Int> {
  claim every job in jobs {
    every day in max(job.days.first, @today)..job.days.last + 1 { result.has(day) }
  }

  last = jobs.max_by(job => job.days.last)?.days.last else return []
  days = List.filled_by(max(last + 1 - @today, 0), ahead => @today + ahead)
  prove every day in @today..last + 1 { days[day - @today] == day }
  days.filter(day => jobs.any(job => job.days.has(day)))
}

fn Calendar.ids_of(self, status: Status) -> List<Text> {
  @jobs.filter(job => job.outage.status == status).map(job => job.id)
}
