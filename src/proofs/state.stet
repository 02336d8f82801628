// Lemmas for the claims about a grid's rows.
part of state

proof fn days_have_own_numbers() {
  claim every a: Date {
    every b: Date { (a.day_number() == b.day_number()) == (a == b) }
  }

  prove every day: Date { time.date_of_epoch_day(time.epoch_day(day)) == day } by {
    time.epoch_day_round_trip(day)
  }
}

proof fn has_job(state: State, reader: Reader, today: Int, jobs: [Job], id: Text) {
  require state.has_jobs(reader, today, jobs), state.is_open(reader, id, today)
  claim any job in jobs { job.id == id }

  prove jobs.count(job => job.id == id) == 1
}

proof fn outcomes_match(state: State, reader: Reader, loaded: Calendar, day: Date, is_out: [Bool]) {
  require state.has_jobs(reader, loaded.today, loaded.jobs), day.day_number() >= loaded.today
  require is_out.size == loaded.grid.lines.size, state.could_be_out(reader, day, is_out)
  claim calendar.is_outcome(loaded.grid, calendar.booked_on(loaded.jobs, day.day_number()), is_out)

  prove every id: Text {
    if state.is_open(reader, id, loaded.today) {
      any job in loaded.jobs { job.id == id }
    }
  } by {
    has_job(state, reader, loaded.today, loaded.jobs, id)
  }
}

proof fn day_is_safe(state: State, reader: Reader, loaded: Calendar, day: Date) {
  require state.is_read_as(reader, loaded), day.day_number() >= loaded.today
  require loaded.is_safe_with(day.day_number(), calendar.booked_on(loaded.jobs, day.day_number()))
  claim state.is_safe_on(reader, day)

  prove every is_out: List<Bool> {
    if is_out.size == loaded.grid.lines.size and state.could_be_out(reader, day, is_out) {
      calendar.is_outcome(loaded.grid, calendar.booked_on(loaded.jobs, day.day_number()), is_out)
    }
  } by {
    outcomes_match(state, reader, loaded, day, is_out)
  }
}

proof fn rows_are_sound(state: State, reader: Reader, loaded: Calendar) {
  require state.is_read_as(reader, loaded)
  claim if loaded.is_sound() { state.is_sound(reader, loaded.today) }

  prove every id: Text {
    if state.is_open(reader, id, loaded.today) {
      any job in loaded.jobs { job.id == id }
    }
  } by {
    has_job(state, reader, loaded.today, loaded.jobs, id)
  }

  prove every day: Date {
    if day.day_number() >= loaded.today
        and loaded.is_safe_with(
          day.day_number(),
          calendar.booked_on(loaded.jobs, day.day_number()),
        ) {
      state.is_safe_on(reader, day)
    }
  } by {
    day_is_safe(state, reader, loaded, day)
  }
}

proof fn same_jobs_same_counts(before: [Job], after: [Job]) {
  require calendar.are_same_jobs(before, after)
  claim every id: Text {
    before.count(job => job.id == id) == after.count(job => job.id == id)
  }

  if before.size > 0 {
    same_jobs_same_counts(before[..before.size - 1], after[..after.size - 1])
  }
}
