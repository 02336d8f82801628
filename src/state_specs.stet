// What the claims about a grid's rows mean. These read rows by their keys, so they share no walk
// with the code.
part of state

spec fn State.saved_grid(self, reader: Reader) -> Grid? {
  (try @grids.row(reader.owner)).read(reader)
}

spec fn State.saved_load(self, reader: Reader, day: Date) -> Load? {
  (try @loads.row((reader.owner, day))).read(reader)
}

spec fn State.saved_booking(self, reader: Reader, id: Text) -> Booking? {
  (try @bookings.row((reader.owner, id))).read(reader)
}

// Whether the grid has a booking with this id, which hasn't ended.
spec fn State.is_open(self, reader: Reader, id: Text, today: Int) -> Bool {
  @saved_booking(reader, id) is some(booking) and booking.last_day.day_number() >= today
}

spec fn Booking.is_read_as(self, job: Job) -> Bool {
  job.outage.line == @line
    and job.outage.status == @status
    and job.days.first == @first_day.day_number()
    and job.days.last == @last_day.day_number()
}

// ## Reading a calendar

// Whether `loads` has each day's saved forecast from today on.
spec fn State.has_loads(self, reader: Reader, today: Int, loads: Map<Int, Load>) -> Bool {
  every day: Date {
    if day.day_number() >= today { loads.get(day.day_number()) == @saved_load(reader, day) }
  }
}

// Whether `jobs` has each booking that hasn't ended, once, as it's saved, and nothing else.
spec fn State.has_jobs(self, reader: Reader, today: Int, jobs: [Job]) -> Bool {
  (every job in jobs {
    @saved_booking(reader, job.id) is some(booking) and booking.is_read_as(job)
  })
    and every id: Text {
      jobs.count(job => job.id == id) == if @is_open(reader, id, today) { 1 } else { 0 }
    }
}

spec fn State.is_read_as(self, reader: Reader, calendar: Calendar) -> Bool {
  @saved_grid(reader) == calendar.grid
    and @has_loads(reader, calendar.today, calendar.loads)
    and @has_jobs(reader, calendar.today, calendar.jobs)
}
