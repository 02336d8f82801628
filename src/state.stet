// The stored data, and how a grid's rows are read and saved.
part state_rules, state_specs, proofs/state

import json { Json }
import time { Date, DayNumber }
import server/private_rows { Private, Reader }
import server/saved_state { Tx }
import server/store
import ./calendar { Calendar, Job, Outage, Review, Status }
import ./dates { Span }
import ./flow { Load }
import ./grid { Grid }
import ./safety
import ./trips { Security }

pub type Role = analyst | planner
pub Role is Json

pub type Description = Text where it.char_count() <= 500, "must have at most 500 characters"

pub data Booking {
  line: Size,
  first_day: Date,
  last_day: Date,
  status: Status,
  description: Description,
  planner_id: Text,
  planner_name: Text,
}

pub fn Booking.days(self) -> Span {
  Span { first: @first_day.day_number(), last: @last_day.day_number() }
}

pub fn Booking.may_end_on(self, day: Date, today: DayNumber) -> Bool {
  max(@first_day.day_number(), today - 1) <= day.day_number() <= @last_day.day_number()
}

pub data TeamIndexes { member: store.Index<Text> }

pub TeamIndexes is store.Indexes<(Text, Text), Role> {
  fn add_keys(edit self, key: (Text, Text), _role: Role) { @member.add(key.1) }
}

// The owner of each private row is its grid's id, so only that grid's team can look inside it.
pub type State {
  pub grids: store.Table<Text, Private<Grid>> = store.Table(),

  // The forecast, by grid and day.
  pub loads: store.Table<(Text, Date), Private<Load>> = store.Table(),

  // By grid. One that has no row watches no lines.
  pub security_settings: store.Table<Text, Private<Security>> = store.Table(),

  // By grid and id, which puts each grid's oldest first.
  pub bookings: store.Table<(Text, Text), Private<Booking>> = store.Table(),

  // By grid and member.
  pub roles: store.Table<(Text, Text), Role, store.InMemory, TeamIndexes> = store.Table(),

  // How many grids each member has entered, for their quota.
  pub grids_entered: store.Table<Text, Size> = store.Table(),

  // The latest `safety_version` by which every grid has been reviewed.
  pub reviewed_by_version: Int = 0,
}

pub State is store.Tables

// Raise this whenever what a saved grid may approve changes, so that the next start reviews each.
pub const safety_version = 2

pub fn State.awaits_upgrade(self) -> Bool { @reviewed_by_version < safety_version }

pub const database = saved_state.Database<State>.new()

pub fn member_name(id: Str) -> Text {
  database.members().get(id)?.name else panic("no route removes a member")
}

// ## A grid's rows

pub fn open<T: Copy>(stored: Private<T>, reader: Reader) -> T {
  stored.read(reader) else panic("a grid owns the rows under its id")
}

pub fn State.grid(self, reader: Reader) -> Grid {
  open(@grids.get(reader.owner) else panic("no route removes a grid"), reader)
}

pub fn State.security(self, reader: Reader) -> Security {
  open(@security_settings.get(reader.owner) else return Security {}, reader)
}

// The grid's setting, and its forecast and bookings from `today` on.
pub fn State.calendar(self, reader: Reader, today: DayNumber) -> Calendar {
  claim result.today == today and @is_read_as(reader, result)
  claim if @is_sound(reader, today) { result.is_sound() } by {
    calendar_is_sound(self, reader, result)
  }

  Calendar {
    grid: @grid(reader),
    security: @security(reader),
    today,
    loads: @read_loads(reader, today),
    jobs: @read_jobs(reader, today),
  }
}

fn State.read_loads(self, reader: Reader, today: DayNumber) -> Map<Int, Load> {
  claim @has_loads(reader, today, result)

  var loads = Map<Int, Load>()
  proof days_have_own_numbers()

  // Past days are skipped here and not by `from`, since a proof doesn't know how dates sort as
  // keys.
  for row in @loads.all().under(reader.owner) {
    invariant every day: Date {
      if day.day_number() >= today {
        loads.get(day.day_number())
          == if _rest.rows_left().has((reader.owner, day)) {
            none
          } else {
            @saved_load(reader, day)
          }
      }
    }

    number = row.key().1.day_number()
    if number >= today { loads[number] = open(row.value(), reader) }
  }

  loads
}

fn State.read_jobs(self, reader: Reader, today: DayNumber) -> List<Job> {
  claim @has_jobs(reader, today, result)

  var jobs = List<Job>()
  for row in @bookings.all().under(reader.owner) {
    invariant every job in jobs {
      @saved_booking(reader, job.id) is some(booking) and booking.is_read_as(job)
    }

    invariant every id: Text {
      jobs.count(job => job.id == id)
        == if @is_open(reader, id, today) and not _rest.rows_left().has((reader.owner, id)) {
          1
        } else {
          0
        }
    }

    booking = open(row.value(), reader)
    (outage, days) = (Outage { line: booking.line, status: booking.status }, booking.days())
    if days.last >= today { jobs.push(Job { id: row.key().1, outage, days }) }
  }

  jobs
}

// Replaces the forecast of the days in `loads`, which has them by number.
pub fn State.set_loads(edit self, grid_id: Str, loads: Map<Int, Load>) {
  claim every key: (Text, Date) {
    key.0 == grid_id or identical(@loads.row(key), (old @loads).row(key))
  }

  claim every day: Date {
    @loads.row((grid_id, day))
      == if loads.get(day.day_number()) is some(load) {
        some(Private(grid_id, load))
      } else {
        (old @loads).row((grid_id, day))
      }
  }

  for day, load in loads {
    invariant every date: Date {
      @loads.row((grid_id, date))
        == if loads.get(date.day_number()) is some(given) and not _rest.has(date.day_number()) {
          some(Private(grid_id, given))
        } else {
          (old @loads).row((grid_id, date))
        }
    }

    @loads.put((grid_id, dates.date_of(day)), Private(grid_id, load))
  }
}

// Saves an approved booking if `calendar` has room for it, and returns whether it had.
pub fn State.book(
  edit self,
  reader: Reader,
  take calendar: Calendar,
  id: Text,
  booking: Booking,
) -> Bool {
  proved require @is_read_as(reader, calendar)
  require booking.status is :approved, booking.first_day.day_number() >= calendar.today
  claim result == every day in booking.first_day.day_number()..booking.last_day.day_number() + 1 {
    (old calendar).has_room(booking.line, day)
  }

  claim if result {
    @saved_booking(reader, id) == booking
      and @bookings.differs_only_at(old @bookings, (reader.owner, id))
      and identical(self, State { ..old self, bookings: @bookings })
  } else {
    identical(self, old self)
  }

  claim if (old self).is_sound(reader, old calendar.today) { @is_sound(reader, old calendar.today) }

  proof calendar_is_sound(self, reader, calendar)
  if not calendar.book(id, booking.line, booking.days()) { return false }
  @bookings.insert((reader.owner, id), Private(reader.owner, booking))
  prove @has_jobs(reader, calendar.today, calendar.jobs)
  proof rows_are_sound(self, reader, calendar)
  true
}

// Gives a booking a new last day. The grid is reviewed, since a line's early return can clear a
// booking, or make one unsafe.
pub fn State.finish(
  edit self,
  reader: Reader,
  id: Text,
  last_day: Date,
  today: DayNumber,
) -> Review {
  proved require @may_finish(reader, id, last_day, today)
  claim @is_sound(reader, today) and @has_same_past(old self, reader, today)
  claim @differs_only_by_finish(old self, reader, id, last_day, today)
  claim @is_reported_by(reader, today, result)

  key = (reader.owner, id)
  booking = open(@bookings.get(key) else panic("the caller has read this booking"), reader)
  @bookings.put(key, Private(reader.owner, Booking { ..booking, last_day }))
  spec shortened = self
  review = @review(reader, today)
  proof review_keeps_finish(old self, shortened, self, reader, id, last_day, today)
  review
}

// Reviews the grid's bookings that haven't ended, and saves their statuses.
pub fn State.review(edit self, reader: Reader, today: DayNumber) -> Review {
  claim @is_sound(reader, today) and @is_reported_by(reader, today, result)
  claim @differs_only_in_statuses(old self, reader, today)

  var calendar = @calendar(reader, today)
  review = calendar.review()
  @save_statuses(reader, today, calendar.jobs)
  prove @has_jobs(reader, today, calendar.jobs)
  proof rows_are_sound(self, reader, calendar)

  // The review reports on the jobs, and every open booking is one of them.
  prove every id: Text {
    if @is_open(reader, id, today) {
      any job in calendar.jobs { job.id == id }
    }
  }

  review
}

fn State.save_statuses(edit self, reader: Reader, today: DayNumber, jobs: [Job]) {
  proved require every job in jobs { @is_open(reader, job.id, today) }
  proved require every i, a in jobs {
    every k, b in jobs { a.id != b.id or i == k }
  }

  claim @differs_only_in_statuses(old self, reader, today)
  claim every job in jobs { @saved_booking(reader, job.id)?.status == job.outage.status }

  for job in jobs {
    invariant @differs_only_in_statuses(old self, reader, today)

    key = (reader.owner, job.id)
    booking = open(@bookings.get(key) else panic("each job is a booking"), reader)
    if booking.status != job.outage.status {
      @bookings.put(key, Private(reader.owner, Booking { ..booking, status: job.outage.status }))
    }
  }
}
