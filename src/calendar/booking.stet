// Approving a new job.
part of calendar

// Whether one more job could be approved for this line and day.
pub fn Calendar.has_room(self, line: Size, day: Int) -> Bool {
  spec booked = booked_on(@jobs, day)
  spec is_taken = booked.any(outage => outage.line == line)
  spec with_new = booked + [Outage { line, status: :approved }]
  claim if result {
    not is_taken
      and @is_safe_in_every_outcome(day, with_new)
      and @survives_trips_with(day, with_new)
  } else {
    is_taken or @has_grounds_against(day, with_new)
  }

  var outages = @outages_on(day)
  if outages.any(outage => outage.line == line) { return false }
  outages.push(Outage { line, status: :approved })
  @problem_with(day, outages) is none and @failing_trip(day, outages) is none
}

// Adds an approved job if there's room for it on each of its days, and returns whether there was.
pub fn Calendar.book(edit self, id: Str, line: Size, days: Span) -> Bool {
  spec job = Job { id, outage: Outage { line, status: :approved }, days }
  claim result == every day in days.first..days.last + 1 { (old self).has_room(line, day) }
  claim identical(self, Calendar { ..old self, jobs: @jobs })
  claim @jobs == if result { old @jobs + [job] } else { old @jobs }
  claim if (old self).is_sound() { @is_sound() }

  for day in days.first..days.last + 1 {
    if not @has_room(line, day) { return false }
  }

  @jobs.push(Job { id, outage: Outage { line, status: :approved }, days })
  true
}
