// Lemmas for the claims about a grid's rows.
part of state

proof fn days_have_own_numbers() {
  claim every a: Date {
    every b: Date { (a.day_number() == b.day_number()) == (a == b) }
  }
}

proof fn outcomes_match(state: State, reader: Reader, loaded: Calendar, day: Date, is_out: [Bool]) {
  require state.has_jobs(reader, loaded.today, loaded.jobs), day.day_number() >= loaded.today
  require is_out.size == loaded.grid.lines.size, state.could_be_out(reader, day, is_out)
  claim calendar.is_outcome(loaded.grid, calendar.booked_on(loaded.jobs, day.day_number()), is_out)

  prove every id: Text {
    if state.is_open(reader, id, loaded.today) {
      any job in loaded.jobs { job.id == id }
    }
  }
}

proof fn day_is_safe(state: State, reader: Reader, loaded: Calendar, day: Date) {
  require state.is_read_as(reader, loaded), day.day_number() >= loaded.today
  require loaded.is_safe_in_every_outcome(
    day.day_number(),
    calendar.booked_on(loaded.jobs, day.day_number()),
  )
  claim state.is_safe_on(reader, day)

  prove every is_out: List<Bool> {
    if is_out.size == loaded.grid.lines.size and state.could_be_out(reader, day, is_out) {
      calendar.is_outcome(loaded.grid, calendar.booked_on(loaded.jobs, day.day_number()), is_out)
    }
  } by {
    outcomes_match(state, reader, loaded, day, is_out)
  }
}

proof fn booked_lines_match(state: State, reader: Reader, loaded: Calendar, day: Date) {
  require state.has_jobs(reader, loaded.today, loaded.jobs), day.day_number() >= loaded.today

  spec booked = calendar.booked_on(loaded.jobs, day.day_number())
  claim state.is_all_out(reader, day, calendar.all_lines_of(loaded.grid, booked))

  prove every id: Text {
    if state.is_open(reader, id, loaded.today) {
      any job in loaded.jobs { job.id == id }
    }
  }
}

proof fn trips_match(state: State, reader: Reader, loaded: Calendar, day: Date) {
  require state.is_read_as(reader, loaded), day.day_number() >= loaded.today

  spec number = day.day_number()
  claim state.survives_trips_on(reader, day)
    == (loaded.loads.has(number)
      and loaded.survives_trips_with(number, calendar.booked_on(loaded.jobs, number)))

  booked_lines_match(state, reader, loaded, day)
}

proof fn rows_are_sound(state: State, reader: Reader, loaded: Calendar) {
  require state.is_read_as(reader, loaded)
  claim if loaded.is_sound() { state.is_sound(reader, loaded.today) }

  prove every day: Date {
    if day.day_number() >= loaded.today
        and loaded.is_safe_in_every_outcome(
          day.day_number(),
          calendar.booked_on(loaded.jobs, day.day_number()),
        ) {
      state.is_safe_on(reader, day)
    }
  } by {
    day_is_safe(state, reader, loaded, day)
  }

  prove every day: Date {
    if day.day_number() >= loaded.today
        and loaded.loads.has(day.day_number())
        and loaded.survives_trips_with(
          day.day_number(),
          calendar.booked_on(loaded.jobs, day.day_number()),
        ) {
      state.survives_trips_on(reader, day)
    }
  } by {
    trips_match(state, reader, loaded, day)
  }
}

proof fn outcomes_match_back(
  state: State,
  reader: Reader,
  loaded: Calendar,
  day: Date,
  is_out: [Bool],
) {
  require state.has_jobs(reader, loaded.today, loaded.jobs), day.day_number() >= loaded.today
  require calendar.is_outcome(
    loaded.grid,
    calendar.booked_on(loaded.jobs, day.day_number()),
    is_out,
  )
  claim state.could_be_out(reader, day, is_out)

  prove every id: Text {
    if state.is_open(reader, id, loaded.today) {
      any job in loaded.jobs { job.id == id }
    }
  }
}

proof fn job_is_safe(state: State, reader: Reader, loaded: Calendar, job: Job, number: DayNumber) {
  require state.is_read_as(reader, loaded), state.is_sound(reader, loaded.today)
  require loaded.jobs.has(job),
    job.outage.status is :approved,
    job.days.has(number),
    number >= loaded.today
  claim loaded.is_safe_in_every_outcome(number, calendar.booked_on(loaded.jobs, number))
  claim loaded.survives_trips_with(number, calendar.booked_on(loaded.jobs, number))

  day = dates.date_of(number)
  trips_match(state, reader, loaded, day)
  prove every is_out: List<Bool> {
    if calendar.is_outcome(loaded.grid, calendar.booked_on(loaded.jobs, number), is_out) {
      state.could_be_out(reader, day, is_out)
    }
  } by {
    outcomes_match_back(state, reader, loaded, day, is_out)
  }
}

proof fn calendar_is_sound(state: State, reader: Reader, loaded: Calendar) {
  require state.is_read_as(reader, loaded)
  claim if state.is_sound(reader, loaded.today) { loaded.is_sound() }

  if not state.is_sound(reader, loaded.today) { return }
  prove every job in loaded.jobs {
    every day: Int {
      if loaded.is_remaining_day(job.days, day) and job.outage.status is :approved {
        loaded.is_safe_in_every_outcome(day, calendar.booked_on(loaded.jobs, day))
          and loaded.survives_trips_with(day, calendar.booked_on(loaded.jobs, day))
      }
    }
  } by {
    job_is_safe(state, reader, loaded, job, day)
  }
}

proof fn untouched_grid_stays_sound(before: State, after: State, reader: Reader, today: Int) {
  require after.has_rows_of(before, reader.owner), before.is_sound(reader, today)
  claim after.is_sound(reader, today)
}

proof fn untouched_grids_stay_sound(before: State, after: State, today: Int) {
  claim every grid_id: Text {
    if after.has_rows_of(before, grid_id)
        and before.is_sound(private_rows.read_as(grid_id), today) {
      after.is_sound(private_rows.read_as(grid_id), today)
    }
  } by {
    untouched_grid_stays_sound(before, after, private_rows.read_as(grid_id), today)
  }
}

pub proof fn new_state_is_sound(today: Int) { claim State {}.is_sound_everywhere(today) }

proof fn review_keeps_finish(
  before: State,
  shortened: State,
  after: State,
  reader: Reader,
  id: Text,
  last_day: Date,
  today: Int,
) {
  require shortened.differs_only_by_finish(before, reader, id, last_day, today)
  require after.differs_only_in_statuses(shortened, reader, today)
  claim after.differs_only_by_finish(before, reader, id, last_day, today)
}
