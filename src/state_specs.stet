// What the claims about a grid's rows mean. These read rows by their keys, so they share no walk
// with the code.
part of state

spec fn State.saved_grid(self, reader: Reader) -> Grid? {
  (try @grids.row(reader.owner)).read(reader)
}

spec fn State.saved_security(self, reader: Reader) -> Security? {
  row = @security_settings.row(reader.owner)
    else return Security { watched_lines: [], emergency_percent: 100 }
  row.read(reader)
}

spec fn State.saved_load(self, reader: Reader, day: Date) -> Load? {
  (try @loads.row((reader.owner, day))).read(reader)
}

spec fn State.saved_booking(self, reader: Reader, id: Text) -> Booking? {
  (try @bookings.row((reader.owner, id))).read(reader)
}

// Whether the grid has a booking with this id, which hasn't ended.
spec fn State.is_open(self, reader: Reader, id: Text, today: Int) -> Bool {
  @saved_booking(reader, id) is some(booking) and booking.last_day.day_number() >= today
}

spec fn Booking.is_read_as(self, job: Job) -> Bool {
  job.outage.line == @line
    and job.outage.status == @status
    and job.days.first == @first_day.day_number()
    and job.days.last == @last_day.day_number()
}

// ## Reading a calendar

// Whether `loads` has each day's saved forecast from today on.
spec fn State.has_loads(self, reader: Reader, today: Int, loads: Map<Int, Load>) -> Bool {
  every day: Date {
    if day.day_number() >= today { loads.get(day.day_number()) == @saved_load(reader, day) }
  }
}

// Whether `jobs` has each booking that hasn't ended, once, as it's saved, and nothing else.
spec fn State.has_jobs(self, reader: Reader, today: Int, jobs: [Job]) -> Bool {
  (every job in jobs {
    @saved_booking(reader, job.id) is some(booking) and booking.is_read_as(job)
  })
    and every id: Text {
      jobs.count(job => job.id == id) == if @is_open(reader, id, today) { 1 } else { 0 }
    }
}

pub spec fn State.is_read_as(self, reader: Reader, calendar: Calendar) -> Bool {
  @saved_grid(reader) == calendar.grid
    and @saved_security(reader) == calendar.security
    and @has_loads(reader, calendar.today, calendar.loads)
    and @has_jobs(reader, calendar.today, calendar.jobs)
}

// ## Safety

spec fn Booking.takes_out(self, line: Int, day: Date) -> Bool {
  @line == line and @first_day.day_number() <= day.day_number() <= @last_day.day_number()
}

// Whether `is_out` flags the lines that could be out of service on this day: those of all the
// approved bookings, and of any that are under review.
spec fn State.could_be_out(self, reader: Reader, day: Date, is_out: [Bool]) -> Bool {
  every line in 0..is_out.size {
    if is_out[line] {
      any id: Text {
        @saved_booking(reader, id) is some(booking) and booking.takes_out(line, day)
      }
    } else {
      not any id: Text {
        @saved_booking(reader, id) is some(booking)
          and booking.takes_out(line, day)
          and booking.status is :approved
      }
    }
  }
}

spec fn State.is_safe_on(self, reader: Reader, day: Date) -> Bool {
  @saved_grid(reader) is some(grid)
    and @saved_load(reader, day) is some(load)
    and every is_out: List<Bool> {
      if is_out.size == grid.lines.size and @could_be_out(reader, day, is_out) {
        safety.is_safe(grid, load, is_out)
      }
    }
}

// Whether `is_out` flags the lines of all of the day's bookings, whatever their statuses.
spec fn State.is_all_out(self, reader: Reader, day: Date, is_out: [Bool]) -> Bool {
  every line in 0..is_out.size {
    is_out[line] == any id: Text {
      @saved_booking(reader, id) is some(booking) and booking.takes_out(line, day)
    }
  }
}

spec fn State.survives_trips_on(self, reader: Reader, day: Date) -> Bool {
  @saved_grid(reader) is some(grid)
    and @saved_security(reader) is some(security)
    and @saved_load(reader, day) is some(load)
    and every is_out: List<Bool> {
      if is_out.size == grid.lines.size and @is_all_out(reader, day, is_out) {
        security.is_met(grid, load, is_out)
      }
    }
}

// Rule 1 of NOTES.md, of the saved rows. From today on, nobody is cut off, no line is overloaded
// and no trip fails on any day of an approved booking.
spec fn State.is_sound(self, reader: Reader, today: Int) -> Bool {
  opaque
  every id: Text {
    every day: Date {
      if @saved_booking(reader, id) is some(booking)
          and booking.status is :approved
          and booking.takes_out(booking.line, day)
          and day.day_number() >= today {
        @is_safe_on(reader, day) and @survives_trips_on(reader, day)
      }
    }
  }
}

spec fn State.is_sound_everywhere(self, today: Int) -> Bool {
  every grid_id: Text { @is_sound(private_rows.read_as(grid_id), today) }
}

// Whether the grid has the same setting, forecast and bookings as in `before`, and the same lines
// if it was there at all.
spec fn State.has_rows_of(self, before: State, grid_id: Text) -> Bool {
  (before.grids.row(grid_id) is none or identical(@grids.row(grid_id), before.grids.row(grid_id)))
    and identical(@security_settings.row(grid_id), before.security_settings.row(grid_id))
    and (every day: Date {
      identical(@loads.row((grid_id, day)), before.loads.row((grid_id, day)))
    })
    and every id: Text {
      identical(@bookings.row((grid_id, id)), before.bookings.row((grid_id, id)))
    }
}

// ## Saving a review

// Rule 3 of NOTES.md: each booking that hasn't ended is in `review` exactly once, in the list that
// matches its saved status, and nothing else is.
spec fn State.is_reported_by(self, reader: Reader, today: Int, review: Review) -> Bool {
  every id: Text {
    status = if @is_open(reader, id, today) { @saved_booking(reader, id)?.status } else { none }
    review.reconfirmed.count(each => each == id) == (if status == :approved { 1 } else { 0 })
      and review.for_review.count(each => each == id)
        == (if status == :under_review { 1 } else { 0 })
  }
}

// Whether nothing differs from `before` but the statuses of the grid's open bookings.
spec fn State.differs_only_in_statuses(self, before: State, reader: Reader, today: Int) -> Bool {
  identical(self, State { ..before, bookings: @bookings })
    and (every key: (Text, Text) {
      (key.0 == reader.owner and before.is_open(reader, key.1, today))
        or identical(@bookings.row(key), before.bookings.row(key))
    })
    and every id: Text {
      if before.saved_booking(reader, id) is some(was) {
        @saved_booking(reader, id) is some(booking)
          and booking == Booking { ..was, status: booking.status }
      }
    }
}

// ## Finishing early

pub spec fn State.may_finish(
  self,
  reader: Reader,
  id: Text,
  last_day: Date,
  today: DayNumber,
) -> Bool {
  @saved_booking(reader, id) is some(booking) and booking.may_end_on(last_day, today)
}

// Rule 7 of NOTES.md: on each day before today, each booking has the same line out as in `before`.
spec fn State.has_same_past(self, before: State, reader: Reader, today: Int) -> Bool {
  every id: Text {
    every line: Size {
      every day: Date {
        day.day_number() >= today
          or (@saved_booking(reader, id) is some(booking) and booking.takes_out(line, day))
            == (before.saved_booking(reader, id) is some(was) and was.takes_out(line, day))
      }
    }
  }
}

// Whether the finished booking has this last day, and nothing else differs from `before` but the
// statuses of the grid's bookings that are still open.
spec fn State.differs_only_by_finish(
  self,
  before: State,
  reader: Reader,
  finished_id: Text,
  last_day: Date,
  today: Int,
) -> Bool {
  identical(self, State { ..before, bookings: @bookings })
    and (every key: (Text, Text) {
      (key.0 == reader.owner and before.saved_booking(reader, key.1) is not none)
        or identical(@bookings.row(key), before.bookings.row(key))
    })
    and every id: Text {
      if before.saved_booking(reader, id) is some(was) {
        @saved_booking(reader, id) is some(booking)
          and booking == Booking {
            ..was,
            last_day: if id == finished_id { last_day } else { was.last_day },
            status: if @is_open(reader, id, today) { booking.status } else { was.status },
          }
      }
    }
}
