// Which jobs are in the way of an outage.
import ./calendar { Calendar, Job, Outage, max_under_review }
import ./safety

// How many outcomes one piece of advice may examine to find conflicts, where each trip counts as
// one. That takes up to 4 s on the largest grid.
pub const max_outcomes_searched = 100_000

// One day's conflicts can take hundreds of tries to find, so all of the days share an allowance.
pub data ConflictSearch { outcomes_left: Size }
pub data RanOut {}

// Any job on the same line, and those on other lines that are in the way.
pub fn ConflictSearch.conflicts_on(
  edit self,
  calendar: Calendar,
  line: Size,
  day: Int,
) -> List<Text> {
  claim safety.examine.calls.size <= old @outcomes_left - @outcomes_left

  jobs = calendar.jobs.filter(job => job.days.has(day))
  in_the_way = @jobs_in_the_way(calendar, line, day, jobs.filter(job => job.outage.line != line))
  jobs.filter(job => job.outage.line == line or in_the_way.has(job)).map(job => job.id)
}

// Without the jobs that this returns the day would be clear, and it wouldn't if any one of them
// stayed. If one is enough, it's the newest such. None is in the way of an outage that's unsafe
// even by itself.
fn ConflictSearch.jobs_in_the_way(
  edit self,
  calendar: Calendar,
  line: Size,
  day: Int,
  others: [Job],
) -> List<Job> {
  claim safety.examine.calls.size <= old @outcomes_left - @outcomes_left

  var kept: List<Outage> = [Outage { line, status: :approved }]
  if others.is_empty() or not @is_clear(calendar, day, kept) { return [] }
  outages = others.map(job => job.outage) + kept
  if @is_clear(calendar, day, outages) { return [] }

  // Taking away the only other job leaves the outage alone, which was just found clear. Trying that
  // again would use up allowance that later days need.
  if others.size == 1 { return others }

  for at, job in reverse others {
    if @is_clear(calendar, day, outages[..at] + outages[at + 1..]) { return [job] }
  }

  // One outage can make another safe, so a job that didn't fit is tried again once others have.
  var in_the_way = copy others
  loop {
    left = @keep_those_that_fit(calendar, day, edit kept, in_the_way)
    if left.size == in_the_way.size { return left }
    in_the_way = left
  }
}

// Adds jobs to `kept`, oldest first, while the day stays safe, and returns the rest. Most jobs fit,
// so they're tried in halves and not one by one.
fn ConflictSearch.keep_those_that_fit(
  edit self,
  calendar: Calendar,
  day: Int,
  edit kept: List<Outage>,
  jobs: [Job],
) -> List<Job> {
  claim terminates
  claim safety.examine.calls.size <= old @outcomes_left - @outcomes_left

  if jobs.is_empty() { return [] }
  with_all = kept + jobs.map(job => job.outage)
  if @is_clear(calendar, day, with_all) {
    kept = with_all
    return []
  }

  if jobs.size == 1 { return copy jobs }

  // allow(deep-input): each level halves the jobs.
  older = @keep_those_that_fit(calendar, day, edit kept, jobs[..jobs.size / 2])
  older + @keep_those_that_fit(calendar, day, edit kept, jobs[jobs.size / 2..])
}

fn ConflictSearch.is_clear(edit self, calendar: Calendar, day: Int, outages: [Outage]) -> Bool {
  claim safety.examine.calls.size <= old @outcomes_left - @outcomes_left

  // A crowded day isn't clear whatever its flows are, so it costs nothing to say so.
  listed = outages.count(outage => outage.status is :under_review)
  if listed > max_under_review { return false }

  @spend(1 << listed)
  if calendar.problem_with(day, outages) is not none { return false }

  @spend(calendar.security.watched_lines.count(line => outages.all(outage => outage.line != line)))
  calendar.failing_trip(day, outages) is none
}

fn ConflictSearch.spend(edit self, outcomes: Int) {
  @outcomes_left = Size.of(@outcomes_left - outcomes) else fail RanOut {}
}
