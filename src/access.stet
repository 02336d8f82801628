// Who may do what. Handlers look inside rows only through these functions, and don't test the
// caller themselves.
import error
import time { Date, DayNumber }
import server/http
import server/private_rows { Reader }
import server/saved_state { Tx }
import ./calendar { Calendar, Review }
import ./flow { Load }
import ./grid { Grid }
import ./state { Booking, open, Role, State }
import ./trips { Security }

// Someone on a grid's team. The fields are private, so that handlers can't test a role or read a
// row themselves.
pub check Teammate { reader: Reader, id: Text, role: Role }

pub fn viewer(state: State, caller: http.SignedIn<Text>, grid_id: Str) -> Teammate {
  claim succeeds == state.roles.has((grid_id, caller.id))
  claim if succeeds { result.reader.owner == grid_id }

  // To an outsider, the grid doesn't exist.
  role = error.found(state.roles.get((grid_id, caller.id)))
  Teammate { reader: private_rows.read_as(grid_id), id: caller.id, role }
}

// The same, for whoever a change is made for.
pub fn writer(state: State, tx: Tx, grid_id: Str) -> Teammate {
  claim succeeds == state.roles.has((grid_id, tx.user_id))
  claim if succeeds {
    result.reader.owner == grid_id and state.roles.get((grid_id, tx.user_id)) == result.role
  }

  role = error.found(state.roles.get((grid_id, tx.user_id)))
  Teammate { reader: private_rows.read_as(grid_id), id: tx.user_id, role }
}

// An upgrade reviews each grid for nobody. It returns nothing, so nobody learns what's in them.
pub fn review_for_upgrade(edit state: State, grid_id: Str, today: DayNumber) {
  require state.awaits_upgrade()

  _ = state.review(private_rows.read_as(grid_id), today)
}

// An outsider is refused in just the same way whatever is stored, even if there's no such grid.
pub fn refuses_outsiders_alike(
  one: State,
  other: State,
  caller: http.SignedIn<Text>,
  tx: Tx,
  grid_id: Str,
) -> ProofOnly<Bool> fails nothing {
  claim result

  keys = [(grid_id, caller.id), (grid_id, tx.user_id)]
  if keys.any(key => one.roles.has(key) or other.roles.has(key)) { return proof_only(true) }
  reads =
    (refusal(() => viewer(one, caller, grid_id)), refusal(() => viewer(other, caller, grid_id)))
  writes = (refusal(() => writer(one, tx, grid_id)), refusal(() => writer(other, tx, grid_id)))
  proof_only(identical(reads.0, reads.1) and identical(writes.0, writes.1))
}

fn refusal(admit: fn() -> Teammate fails error.Error) -> error.Error? {
  _ = admit() catch e { return e }
  none
}

pub fn Teammate.check_is_analyst(self) {
  if @role is not :analyst { fail error.forbidden("Only an analyst may do that.") }
}

// Nobody changes their own place on a team, so a grid always has an analyst.
pub fn Teammate.check_may_assign(self, member_id: Str) {
  @check_is_analyst()
  if member_id == @id {
    fail error.conflict("Ask another analyst.", code: "own_role")
  }
}

pub fn Teammate.check_may_change(self, booking: Booking) {
  if booking.planner_id != @id { @check_is_analyst() }
}

pub fn Teammate.grid(self, state: State) -> Grid { state.grid(@reader) }

pub fn Teammate.security(self, state: State) -> Security { state.security(@reader) }

pub fn Teammate.calendar(self, state: State, today: DayNumber) -> Calendar {
  state.calendar(@reader, today)
}

// A calendar leaves out the forecasts and the bookings from before its `today`. So to show a day
// that may have passed, this reads the calendar as if that day were today. It's only for showing
// it.
pub fn Teammate.calendar_from(self, state: State, day: Date) -> Calendar {
  state.calendar(@reader, today: day.day_number())
}

pub fn Teammate.load(self, state: State, day: Date) -> Load {
  open(error.found(state.loads.get((@reader.owner, day))), @reader)
}

pub fn Teammate.booking(self, state: State, id: Str) -> Booking {
  open(error.found(state.bookings.get((@reader.owner, id))), @reader)
}

pub fn Teammate.review(self, edit state: State, today: DayNumber) -> Review {
  state.review(@reader, today)
}

pub fn Teammate.book(
  self,
  edit state: State,
  take calendar: Calendar,
  id: Text,
  booking: Booking,
) -> Bool {
  proved require state.is_read_as(@reader, calendar)

  state.book(@reader, calendar, id, booking)
}

pub fn Teammate.finish(
  self,
  edit state: State,
  id: Text,
  last_day: Date,
  today: DayNumber,
) -> Review {
  proved require state.may_finish(@reader, id, last_day, today)

  state.finish(@reader, id, last_day, today)
}
