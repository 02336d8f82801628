// Reviews what an earlier version saved, since today's rules may give its bookings other statuses.
import server/rules
import ./access
import ./dates
import ./state { database, safety_version }

// Each grid has a change of its own, and the version is saved last. So a start that's cut short is
// finished by the next, and later ones have nothing to do.
pub fn review_earlier_data() {
  if not database.state().awaits_upgrade() { return }
  for grid_id in database.state().grids.all().keys() {
    database.change(rules.no_caller(), (state, tx) => {
      tx.allow_when_full()
      access.review_for_upgrade(edit state, grid_id, dates.day_of(tx.now))
    })
  }

  database.change(rules.no_caller(), (state, tx) => {
    tx.allow_when_full()
    state.reviewed_by_version = safety_version
  })
}
