// These tests break each rule in `State.rules` on purpose. The routes never do, so nothing else
// would notice if a rule were weakened or removed.
import ./grid { Line, Thousandths }
import ./samples { load_of, span }

fn twin_lines() -> Grid {
  line = Line { name: "north", from: 0, to: 1, reactance: 1, limit: 100 }
  Grid { name: "Twins", junctions: ["dam", "town"], lines: [line, Line { ..line, name: "south" }] }
}

// Returns whether the rules let `user_id` make this edit, starting from a grid "g" that has Ann as
// its analyst and Bo as its planner.
fn is_allowed(user_id: Str, make_edit: fn(edit State)) -> Bool {
  is_allowed_after(_ => {}, user_id, make_edit)
}

// The same, after `set_up` has added more rows.
fn is_allowed_after(set_up: fn(edit State), user_id: Str, make_edit: fn(edit State)) -> Bool {
  var before = State { reviewed_by_version: safety_version }
  before.grids.put("g", Private("g", twin_lines()))
  before.roles.put(("g", "ann"), :analyst)
  before.roles.put(("g", "bo"), :planner)
  set_up(edit before)

  var after = copy before, tx = saved_state.fake_tx(user_id, Moment.epoch())
  make_edit(edit after)
  saved_state.run_rules(before, after, edit tx)
  tx.broken_rule is none
}

test "a grid never changes" {
  expect is_allowed("ann", state => state.grids.put("h", Private("h", twin_lines())))
  expect not is_allowed("ann", state => state.grids.remove("g"))
}

test "only a grid's analysts change its team" {
  expect is_allowed("ann", state => state.roles.put(("g", "cy"), :planner))
  expect not is_allowed("bo", state => state.roles.put(("g", "bo"), :analyst))
  expect not is_allowed("cy", state => state.roles.remove(("g", "ann")))
}

test "nobody changes their own role" {
  expect not is_allowed("ann", state => state.roles.put(("g", "ann"), :planner))
  expect not is_allowed("ann", state => state.roles.remove(("g", "ann")))
}

fn set_load(edit state: State, megawatts: Int) {
  load = load_of([Thousandths(megawatts), Thousandths(-megawatts)])
  state.loads.put(("g", time.date(Moment.epoch())), Private("g", load))
}

test "only a grid's analysts change its forecast" {
  expect is_allowed("ann", state => set_load(edit state, 50))
  expect not is_allowed(each("bo", "cy"), state => set_load(edit state, 50))
}

fn watch_north(edit state: State) {
  state.security_settings.put("g", Private("g", Security { watched_lines: [0] }))
}

test "only a grid's analysts change its security setting" {
  expect is_allowed("ann", watch_north)
  expect not is_allowed(each("bo", "cy"), watch_north)
  expect not is_allowed_after(watch_north, "bo", state => state.security_settings.remove("g"))
}

fn booking_for_today(line: Size, status: Status) -> Booking {
  today = time.date(Moment.epoch())
  Booking {
    line,
    first_day: today,
    last_day: today,
    status,
    description: "",
    planner_id: "bo",
    planner_name: "Bo",
  }
}

fn add_booking(edit state: State, line: Size, status: Status) {
  state.bookings.put(("g", "job on {line}"), Private("g", booking_for_today(line, status)))
}

test "only a grid's team changes its bookings" {
  expect is_allowed("bo", state => add_booking(edit state, 0, :under_review))
  expect not is_allowed("cy", state => add_booking(edit state, 0, :under_review))
}

fn is_allowed_with(megawatts: Int, statuses: [Status]) -> Bool {
  is_allowed("ann", state => {
    set_load(edit state, megawatts)
    for line, status in statuses { add_booking(edit state, line, status) }
  })
}

test "an approved outage cuts nobody off and overloads no line" {
  expect is_allowed_with(100, [:approved]) and is_allowed_with(101, [:under_review])
  expect not is_allowed_with(101, [:approved])
  expect not is_allowed_with(1, [:approved, each(Status.all)])
  expect not is_allowed("ann", state => add_booking(edit state, 0, :approved))  // no forecast
}

// The south line is out today, and the north one carries all that it can.
fn book_south(edit state: State) {
  set_load(edit state, 100)
  add_booking(edit state, 1, :approved)
}

test "a change to just the forecast, or just the bookings, is checked too" {
  expect is_allowed_after(book_south, "ann", state => set_load(edit state, 99))
  expect not is_allowed_after(book_south, "ann", state => set_load(edit state, 101))
  expect not is_allowed_after(book_south, "ann", state => {
    state.loads.remove(("g", time.date(Moment.epoch())))
  })

  expect not is_allowed_after(book_south, "ann", state => add_booking(edit state, 0, :under_review))
}

// The south line is out today, and either of two others would be overloaded without the other.
fn book_one_of_three(edit state: State) {
  var triplets = twin_lines()
  triplets.lines.push(Line { ..triplets.lines[0], name: "middle" })
  state.grids.put("g", Private("g", triplets))
  set_load(edit state, 101)
  add_booking(edit state, 1, :approved)
}

test "an approved outage fails no trip, even if just the setting changes" {
  expect not is_allowed_after(book_one_of_three, "ann", watch_north)
  expect is_allowed_after(book_one_of_three, "ann", state => {
    watch_north(edit state)
    if each(true, false) { list_south(edit state) } else { set_load(edit state, 100) }
  })
}

test "only its planner or an analyst cancels a booking" {
  for (user_id, may_cancel) in [("ann", true), ("bo", true), ("cy", false)] {
    is_cancelled = is_allowed_after(
      state => {
        book_south(edit state)
        state.roles.put(("g", "cy"), :planner)
      },
      user_id,
      state => state.bookings.remove(("g", "job on 1")),
    )

    expect is_cancelled == may_cancel
  }
}

// Edits the booking that `book_south` saves.
fn edit_south(edit state: State, make_edit: fn(edit Booking)) {
  key = ("g", "job on 1")
  var booking = open(state.bookings.get(key) else panic("it's booked"), private_rows.read_as("g"))
  make_edit(edit booking)
  state.bookings.put(key, Private("g", booking))
}

fn list_south(edit state: State) { edit_south(edit state, it => it.status = :under_review) }

test "nothing in a booking changes but its status and last day" {
  expect is_allowed_after(book_south, "bo", list_south)
  expect not is_allowed_after(book_south, "ann", state => edit_south(edit state, it => it.line = 0))
  expect not is_allowed_after(book_south, "ann", state => {
    edit_south(edit state, it => it.planner_id = "ann")
  })

  expect not may_change_days("ann", span(2, 6), span(each(1, 3), 6))
}

// Whether `user_id` may change the days of a listed job of Bo's. Today is day 0, Cy is another
// planner, and an upgrade is under way.
fn may_change_days(user_id: Str, from: Span, to: Span) -> Bool {
  is_allowed_after(
    state => {
      book_south_in_earlier_version(edit state)
      list_south(edit state)
      move_south(edit state, from)
      state.roles.put(("g", "cy"), :planner)
    },
    user_id,
    state => move_south(edit state, to),
  )
}

fn move_south(edit state: State, days: Span) {
  today = dates.day_of(Moment.epoch())
  edit_south(edit state, it => {
    it.first_day = dates.date_of(today + days.first)
    it.last_day = dates.date_of(today + days.last)
  })
}

test "a booking gains no day, and keeps its first and past days" {
  last = each(-3..=7)
  expect may_change_days("ann", span(-3, 6), span(-3, last)) == (-1 <= last <= 6)
  expect may_change_days("ann", span(-3, -2), span(-3, last)) == (last == -2)
}

// This can't go through the rules, since they go on to read the calendar, and such a job panics.
test "a booking can't end before it begins" {
  booking = booking_for_today(0, :approved)
  today = booking.first_day.day_number()
  expect booking.may_end_on(dates.date_of(today), today)
  expect not booking.may_end_on(dates.date_of(today - 1), today)
}

test "only its planner or an analyst finishes a booking" {
  expect may_change_days(each("ann", "bo"), span(2, 6), span(2, 4))
  expect not may_change_days(each("cy", "outsider", ""), span(2, 6), span(2, 4))
}

test "its planner neither finishes nor cancels a booking once they've left the team" {
  (is_on_team, is_cancelled) = (each(true, false), each(true, false))
  is_saved = is_allowed_after(
    state => {
      book_south_in_earlier_version(edit state)
      list_south(edit state)
      move_south(edit state, span(2, 6))
      if not is_on_team { state.roles.remove(("g", "bo")) }
    },
    "bo",
    state => if is_cancelled {
      state.bookings.remove(("g", "job on 1"))
    } else {
      move_south(edit state, span(2, 4))
    },
  )

  expect is_saved == is_on_team
}

fn book_south_in_earlier_version(edit state: State) {
  book_south(edit state)
  state.reviewed_by_version = 0
}

test "an upgrade may change a status, but only until it's done, and may not book or cancel" {
  expect is_allowed_after(book_south_in_earlier_version, "", list_south)
  expect not is_allowed_after(book_south, each("", "cy"), list_south)
  expect not is_allowed_after(book_south_in_earlier_version, "", state => {
    state.bookings.remove(("g", "job on 1"))
  })

  expect not is_allowed_after(book_south_in_earlier_version, "", state => {
    list_south(edit state)
    add_booking(edit state, 0, :under_review)
  })
}
