// The rules that every change to the stored data has to follow.
//
// Each is checked on every change. Where a `proved require` follows, it's also proved that no route
// breaks it. The helpers' requirements reach the routes only because `rules` has one of its own.
part of state

pub State is saved_state.Stored {
  keeps_members = true

  fn rules(before: State, after: State, edit tx: Tx) {
    // A new table won't compile until it's listed here. Give it a rule first, if it needs one.
    State {
      grids: _,
      loads: _,
      security_settings: _,
      bookings: _,
      roles: _,
      grids_entered: _,
      reviewed_by_version: _,
    } = after

    tx.guard_rule("a grid never changes", after.grids.all_old_rows(before.grids, _ => false))
    team_rules(before, after, edit tx)
    setting_rules(before, after, edit tx)
    booking_rules(before, after, edit tx)
    booking_access_rules(before, after, edit tx)

    // This works the flows out again from the rows that would be saved, so it also stops a route
    // that forgets to review.
    all_safe = rescheduled_grids(before, after).all(grid_id => {
      after.are_approvals_safe(private_rows.read_as(grid_id), dates.day_of(tx.now))
    })

    tx.guard_rule(
      "an approved outage cuts nobody off, overloads no line and fails no trip",
      all_safe,
    )

    // No route needs that check: each is proved to keep every grid's approved outages safe.
    if not tx.skips_proof {
      spec today = dates.day_of(tx.now)
      proof untouched_grids_stay_sound(before, after, today)
      proved require if before.is_sound_everywhere(today) { after.is_sound_everywhere(today) }
    }
  }
}

// ## Teams and settings

fn State.is_analyst(self, grid_id: Text, user_id: Text) -> Bool {
  @roles.get((grid_id, user_id)) == :analyst
}

// Whoever enters a grid makes themselves its first analyst, so these leave out a grid that's new.
fn team_rules(before: State, after: State, edit tx: Tx) {
  analysts_pick_team = after.roles.all_changes(before.roles, ((grid_id, _), _, _) => {
    before.is_analyst(grid_id, tx.user_id) or not before.grids.has(grid_id)
  })

  kept_team = tx.keeps_rule("only a grid's analysts change its team", analysts_pick_team)
  proved require kept_team

  others_pick_role = after.roles.all_changes(before.roles, ((grid_id, member_id), _, _) => {
    member_id != tx.user_id or not before.grids.has(grid_id)
  })

  kept_own_role = tx.keeps_rule("nobody changes their own role", others_pick_role)
  proved require kept_own_role
}

fn setting_rules(before: State, after: State, edit tx: Tx) {
  analysts_forecast = after.loads.all_changes(before.loads, ((grid_id, _), _, _) => {
    before.is_analyst(grid_id, tx.user_id)
  })

  kept_forecast = tx.keeps_rule("only a grid's analysts change its forecast", analysts_forecast)
  proved require kept_forecast

  analysts_secure = after.security_settings.all_changes(before.security_settings, (id, _, _) => {
    before.is_analyst(id, tx.user_id)
  })

  kept_security =
    tx.keeps_rule("only a grid's analysts change its security setting", analysts_secure)
  proved require kept_security
}

// ## Bookings

// How a booking may change.
fn booking_rules(before: State, after: State, edit tx: Tx) {
  same_details = all_booking_edits(before, after, (_, saved, edited) => {
    edited == Booking { ..saved, status: edited.status, last_day: edited.last_day }
  })

  kept_details =
    tx.keeps_rule("nothing in a booking changes but its status and last day", same_details)
  proved require kept_details

  only_spare_days = all_booking_edits(before, after, (_, saved, edited) => {
    edited.last_day == saved.last_day or saved.may_end_on(edited.last_day, dates.day_of(tx.now))
  })

  kept_days =
    tx.keeps_rule("a booking gains no day, and keeps its first and past days", only_spare_days)
  proved require kept_days
}

// Who may change a booking.
fn booking_access_rules(before: State, after: State, edit tx: Tx) {
  // An upgrade isn't on any team. It may edit a booking, but not add or remove one.
  team_books = after.bookings.all_changes(before.bookings, ((grid_id, _), was, now) => {
    before.roles.has((grid_id, tx.user_id))
      or (before.awaits_upgrade() and was is not none and now is not none)
  })

  kept_bookings = tx.keeps_rule("only a grid's team changes its bookings", team_books)
  proved require kept_bookings

  owner_finishes = all_booking_edits(before, after, (grid_id, saved, edited) => {
    edited.last_day == saved.last_day
      or before.is_its_planner_or_analyst(grid_id, tx.user_id, saved.planner_id)
  })

  kept_finishing =
    tx.keeps_rule("only its planner or an analyst finishes a booking", owner_finishes)
  proved require kept_finishing

  owner_cancels = after.bookings.all_changes(before.bookings, ((grid_id, _), was, now) => {
    if now is not none { return true }
    planner_id = was?.read(private_rows.read_as(grid_id))?.planner_id
    before.is_its_planner_or_analyst(grid_id, tx.user_id, planner_id)
  })

  kept_cancelling = tx.keeps_rule("only its planner or an analyst cancels a booking", owner_cancels)
  proved require kept_cancelling
}

// `planner_id` is whoever made the booking. They count only while they're on the team.
fn State.is_its_planner_or_analyst(self, grid_id: Text, user_id: Text, planner_id: Text?) -> Bool {
  @is_analyst(grid_id, user_id) or (planner_id == user_id and @roles.has((grid_id, user_id)))
}

// Tests each booking that was edited, given its grid's id, what it was and what it has become.
fn all_booking_edits(
  before: State,
  after: State,
  allows: fn(Text, Booking, Booking) -> Bool,
) -> Bool {
  after.bookings.all_changes(before.bookings, ((grid_id, _), was, now) => {
    reader = private_rows.read_as(grid_id)
    match (was?.read(reader), now?.read(reader)) {
      (some(saved), some(edited)) => allows(grid_id, saved, edited)
      else => true
    }
  })
}

// ## Safety

fn State.are_approvals_safe(self, reader: Reader, today: DayNumber) -> Bool {
  claim if result { @is_sound(reader, today) }

  calendar = @calendar(reader, today)
  proof rows_are_sound(self, reader, calendar)
  calendar.are_approvals_safe()
}

// The grids whose forecast, setting or bookings differ.
fn rescheduled_grids(before: State, after: State) -> Set<Text> {
  var ids = Set<Text>()
  _ = after.loads.all_changes(before.loads, ((grid_id, _), _, _) => {
    ids.add(grid_id)
    true
  })

  _ = after.security_settings.all_changes(before.security_settings, (grid_id, _, _) => {
    ids.add(grid_id)
    true
  })

  _ = after.bookings.all_changes(before.bookings, ((grid_id, _), _, _) => {
    ids.add(grid_id)
    true
  })

  ids
}
