// What's wrong with one day, if anything.
part of calendar

pub type Problem = no_forecast | line_booked | too_many_under_review | unsafe(Harm) | trip(Trip)

// Returns none if the day is safe in every outcome. The first that's tried has all the lines out.
pub fn Calendar.problem_with(self, day: Int, outages: [Outage]) -> Problem? {
  claim if result is none {
    @is_safe_in_every_outcome(day, outages)
  } else {
    @has_grounds_against(day, outages)
  }

  claim safety.examine.calls.size
    <= 1 << min(outages.count(outage => outage.status is :under_review), max_under_review)

  load = @loads.get(day) else return :no_forecast
  all_out = lines_out(@grid, outages)
  is_crowded = outages.count(outage => outage.status is :under_review) > max_under_review
  lines = List.filled_by(all_out.size, line => line)
  undecided = lines.filter(line => {
    not is_crowded
      and all_out[line]
      and not outages.any(outage => outage.line == line and outage.status is :approved)
  })

  proof each_line_takes_a_job(outages, undecided, lines.size)
  finding = examine_mixtures(@grid, load, all_out, undecided)
  if finding is not :safe { return :unsafe(finding) }
  if is_crowded { :too_many_under_review } else { none }
}

// Returns the first finding that isn't `:safe`, if any mixture has one.
fn examine_mixtures(grid: Grid, load: Load, is_out: [Bool], undecided: [Int]) -> Finding {
  claim terminates
  claim safety.examine.calls.size <= 1 << undecided.size
  claim if result is :safe {
    every mixture: List<Bool> {
      if is_mixture(mixture, is_out, undecided) { safety.is_safe(grid, load, mixture) }
    }
  } else {
    any mixture: List<Bool> {
      is_mixture(mixture, is_out, undecided) and safety.is_unsafe(grid, load, mixture)
    }
  }

  line = undecided.first() else return safety.examine(grid, load, is_out)

  // allow(deep-input): at most `max_under_review` lines are undecided.
  finding = examine_mixtures(grid, load, is_out, undecided[1..])
  if finding is not :safe { return finding }

  var returned = copy is_out
  returned[line] = false
  examine_mixtures(grid, load, returned, undecided[1..])
}

// The first trip that fails if all of these outages go ahead. Their statuses don't matter.
pub fn Calendar.failing_trip(self, day: Int, outages: [Outage]) -> Trip? {
  claim if result is none {
    @survives_trips_with(day, outages)
  } else {
    @fails_trip_with(day, outages)
  }

  claim safety.examine.calls.size <= @security.watched_lines.size

  if @security.watched_lines.is_empty() { return none }
  load = try @loads.get(day)
  @security.first_failure(@grid, load, lines_out(@grid, outages))
}

fn Calendar.fails_trip_as_booked(self, day: Int) -> Bool {
  spec booked = booked_on(@jobs, day)
  claim if result { @fails_trip_with(day, booked) } else { @survives_trips_with(day, booked) }

  not @security.watched_lines.is_empty() and @failing_trip(day, @outages_on(day)) is not none
}

// The day's trips, or none if it has no forecast.
pub fn Calendar.study(self, day: Int) -> List<Trip>? {
  load = try @loads.get(day)
  @security.study(@grid, load, @booked_lines(day))
}

// This is "unsafe" as `unsafe_days` and `unsafe_freed_days` mean it, which includes trips.
fn Calendar.is_unsafe_day(self, day: Int) -> Bool {
  claim if result { @fails_as_booked(day) } else { @passes_as_booked(day) or not @loads.has(day) }

  load = @loads.get(day) else return false
  safety.examine(@grid, load, @booked_lines(day)) is not :safe or @fails_trip_as_booked(day)
}
