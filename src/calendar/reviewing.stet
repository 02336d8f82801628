// Deciding afresh which jobs are approved, and finding the days to put right.
part of calendar

// The jobs' ids, by how a review left them.
pub data Review { reconfirmed: List<Text>, for_review: List<Text> }
pub Review is Json

// Decides afresh which jobs are approved. Every job that has an unsafe day, or one with a failing
// trip, is listed for review.
pub fn Calendar.review(edit self) -> Review {
  claim @is_sound() and @lists_none_needlessly()
  claim identical(self, Calendar { ..old self, jobs: @jobs }) and are_same_jobs(old @jobs, @jobs)
  claim every id: Text {
    result.reconfirmed.count(each => each == id) + result.for_review.count(each => each == id)
      == @jobs.count(job => job.id == id)
  }

  claim every job in @jobs {
    match job.outage.status {
      :approved => result.reconfirmed.has(job.id)
      :under_review => result.for_review.has(job.id)
    }
  }

  // A job on a day that doesn't pass as booked is listed, and if no day is unsafe then none is.
  claim every job in @jobs {
    every day: Int {
      if @is_remaining_day(job.days, day) and job.outage.status is :approved {
        @passes_as_booked(day)
      }
    }
  }

  claim if (old self).has_no_unsafe_day() { result.for_review.is_empty() }

  for edit job in @jobs { job.outage.status = :approved }
  proof nothing_threatens(old self, self)
  spec afresh = self

  // Listing a job doesn't change a day's trips, so they're studied just once.
  failing = @days_of(@jobs).filter(day => @fails_trip_as_booked(day))
  _ = @list_jobs_on(failing)
  proof listing_is_needed(afresh, self, failing)

  // A listed job may not go ahead, so its days are examined again, which can list others in turn.
  var unexamined = @days_of(@jobs)
  while not unexamined.is_empty() {
    // Only a day that's still to be examined can be unsafe for an approved job.
    invariant @is_sound_except(unexamined)

    // No job is approved again, so those that fail a trip stay listed.
    invariant every job in @jobs { not job.is_approved_on_any(failing) }
    invariant if (old self).has_no_unsafe_day() { @jobs == afresh.jobs }

    threatened = unexamined.filter(day => @threatens_approval(day))
    proof only_threats_are_left(self, unexamined, threatened)
    spec before = self
    unexamined = @list_jobs_on(threatened)
    proof listing_is_needed(before, self, threatened)
  }

  proof approvals_survive_trips(afresh, self, failing)
  proof approvals_pass_as_booked(self)
  Review { reconfirmed: @ids_of(:approved), for_review: @ids_of(:under_review) }
}

fn Calendar.threatens_approval(self, day: Int) -> Bool {
  claim if result { @has_grounds_against(day, booked_on(@jobs, day)) } else { @is_no_threat(day) }

  outages = @outages_on(day)
  outages.any(outage => outage.status is :approved) and @problem_with(day, outages) is not none
}

// Lists each approved job that has one of these days, and returns all the days of those jobs.
fn Calendar.list_jobs_on(edit self, days: [Int]) -> List<Int> {
  claim identical(self, Calendar { ..old self, jobs: @jobs }) and are_same_jobs(old @jobs, @jobs)
  claim if (old self).is_sound_except(days) { @is_sound_except(result) }
  claim every day in result { day >= @today }
  claim every at, job in old @jobs {
    (@jobs[at].outage.status is :approved)
      == (job.outage.status is :approved and not days.any(day => job.days.has(day)))
  }

  listed = @jobs.filter(job => job.is_approved_on_any(days))
  for edit job in @jobs {
    if job.is_approved_on_any(days) { job.outage.status = :under_review }
  }

  @days_of(listed)
}

fn Job.is_approved_on_any(self, days: [Int]) -> Bool {
  @outage.status is :approved and days.any(day => @days.has(day))
}

fn Calendar.ids_of(self, status: Status) -> List<Text> {
  claim every id: Text {
    result.count(each => each == id)
      == @jobs.count(job => job.id == id and job.outage.status == status)
  }

  @jobs.filter(job => job.outage.status == status).map(job => job.id)
}

// ## Checking a calendar as it stands

// Examines every remaining day of every approved job.
pub fn Calendar.are_approvals_safe(self) -> Bool {
  claim if result { @is_sound() }

  approved = @jobs.filter(job => job.outage.status is :approved)
  @days_of(approved).all(day => {
    @problem_with(day, @outages_on(day)) is none and not @fails_trip_as_booked(day)
  })
}

// The days to put right, earliest first. Each has a job, and is unsafe or fails a trip if all of
// its jobs go ahead.
pub fn Calendar.unsafe_days(self) -> List<Int> {
  claim every day: Int {
    result.has(day)
      == (day >= @today and @jobs.any(job => job.days.has(day)) and @is_unsafe_day(day))
  }

  claim every i in 1..result.size { result[i - 1] < result[i] }

  @days_of(@jobs).filter(day => @is_unsafe_day(day))
}
