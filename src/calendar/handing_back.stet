// What happens when a job gives up days, by finishing early or being cancelled.
part of calendar

// The other jobs keep their statuses.
pub fn Calendar.without(take self, at: Size) -> Calendar {
  require at < @jobs.size
  claim identical(result, Calendar { ..old self, jobs: result.jobs })
  claim result.jobs == (old @jobs)[..at] + (old @jobs)[at + 1..]

  _ = @jobs.remove(at)
  self
}

pub fn Calendar.after_cancelling(self, at: Size) -> Calendar {
  require at < @jobs.size
  claim identical(result, Calendar { ..self, jobs: result.jobs })
  claim are_same_jobs(@jobs[..at] + @jobs[at + 1..], result.jobs)
  claim result.is_sound() and result.lists_none_needlessly()

  var others = @without(at)
  _ = others.review()
  others
}

// The days that a job has given up, and that are unsafe or fail a trip if all of the jobs that are
// left go ahead. It's given the days that the job had before it was finished or cancelled.
pub fn Calendar.unsafe_freed_days(self, id: Str, had: Span) -> List<Int> {
  proved require @is_sound()
  claim every day in result { @is_freed(id, had, day) and @fails_as_booked(day) }
  claim every day: Int {
    if @is_freed(id, had, day) and @loads.has(day) and not result.has(day) {
      @passes_as_booked(day)
    }
  }

  claim every i in 1..result.size { result[i - 1] < result[i] }

  proof approvals_pass_as_booked(self)
  var found = List<Int>()
  for day in max(had.first, @today)..had.last + 1 {
    if @jobs.any(job => job.id == id and job.days.has(day)) { continue }

    // A day that has an approved job is safe, so its trips needn't be studied again.
    if @jobs.any(job => job.outage.status is :approved and job.days.has(day)) { continue }
    if @is_unsafe_day(day) { found.push(day) }
  }

  found
}
