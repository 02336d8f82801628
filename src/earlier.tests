// Stands in for an earlier version of the server. It has the same tables but no rules, so it can
// save approvals that this version wouldn't.
import time { Date }
import server/members
import server/private_rows { Private }
import server/rules
import server/saved_state { Tx }
import server/store
import ./calendar { Calendar }
import ./dates { date_of }
import ./flow { Load }
import ./grid { Grid }
import ./model { Model }
import ./samples { calendar_of }
import ./state { Booking, Role }

type Earlier {
  grids: store.Table<Text, Private<Grid>> = store.Table(),
  loads: store.Table<(Text, Date), Private<Load>> = store.Table(),
  bookings: store.Table<(Text, Text), Private<Booking>> = store.Table(),
  roles: store.Table<(Text, Text), Role> = store.Table(),
}

Earlier is store.Tables

Earlier is saved_state.Stored {
  keeps_members = true

  fn rules(_before: Earlier, _after: Earlier, edit _tx: Tx) {}
}

const database = saved_state.Database<Earlier>.new()

// Saves each model as a grid whose id is its position. Their analyst is "ann", with this password.
pub fn save(models: [Model], password: Str) {
  with saved_state.Store = database.open() {
    hash = members.hash_password(password, database)
    database.change(rules.no_caller(), (state, tx) => {
      ann = members.add_account(edit tx, "ann", hash, database)
      for i, saved in models { state.add("{i}", calendar_of(saved), analyst_id: ann.id) }
    })
  }
}

fn Earlier.add(edit self, grid_id: Str, saved: Calendar, analyst_id: Str) {
  @grids.insert(grid_id, Private(grid_id, saved.grid))
  @roles.insert((grid_id, analyst_id), :analyst)
  for day, load in saved.loads {
    @loads.insert((grid_id, date_of(day)), Private(grid_id, load))
  }

  for job in saved.jobs {
    booking = Booking {
      line: job.outage.line,
      first_day: date_of(job.days.first),
      last_day: date_of(job.days.last),
      status: job.outage.status,
      description: "",
      planner_id: analyst_id,
      planner_name: "ann",
    }

    @bookings.insert((grid_id, job.id), Private(grid_id, booking))
  }
}

// Versions 1 and 2 also saved which version had reviewed the grids. They allowed for three and for
// six jobs under review on a day, and had no security settings.
type Versioned {
  grids: store.Table<Text, Private<Grid>> = store.Table(),
  loads: store.Table<(Text, Date), Private<Load>> = store.Table(),
  bookings: store.Table<(Text, Text), Private<Booking>> = store.Table(),
  roles: store.Table<(Text, Text), Role> = store.Table(),
  reviewed_by_version: Int = 0,
}

Versioned is store.Tables

Versioned is saved_state.Stored {
  keeps_members = true

  fn rules(_before: Versioned, _after: Versioned, edit _tx: Tx) {}
}

const versioned = saved_state.Database<Versioned>.new()

// Leaves what's saved as if that version had reviewed it.
pub fn mark_as_version(version: Int) {
  with saved_state.Store = versioned.open() {
    versioned.change(rules.no_caller(), (state, _) => state.reviewed_by_version = version)
  }
}
