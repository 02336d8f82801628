// The stored data, and the rules that every change to it has to follow.
import json { Json }
import time { Date }
import server/private_rows { Private }
import server/saved_state { Tx }
import server/store
import ./flow { Load }
import ./grid { Grid }

pub type Role = analyst | planner
pub Role is Json

pub data TeamIndexes { member: store.Index<Text> }

pub TeamIndexes is store.Indexes<(Text, Text), Role> {
  fn add_keys(edit self, key: (Text, Text), _role: Role) { @member.add(key.1) }
}

// The owner of each private row is its grid's id, so only that grid's team can look inside it.
pub type State {
  pub grids: store.Table<Text, Private<Grid>> = store.Table(),

  // The forecast, by grid and day.
  pub loads: store.Table<(Text, Date), Private<Load>> = store.Table(),

  // By grid and member.
  pub roles: store.Table<(Text, Text), Role, store.InMemory, TeamIndexes> = store.Table(),

  // How many grids each member has entered, for their quota.
  pub grids_entered: store.Table<Text, Size> = store.Table(),
}

pub State is store.Tables

pub const database = saved_state.Database<State>.new()

pub State is saved_state.Stored {
  keeps_members = true

  fn rules(before: State, after: State, edit tx: Tx) {
    // A new table won't compile until it's listed here. Give it a rule, or write `name: _`.
    State { grids, loads, roles, grids_entered: _ } = after

    tx.guard_rule("a grid never changes", grids.all_old_rows(before.grids, _ => false))

    analysts_pick_team = roles.all_changes(before.roles, ((grid_id, _), _, _) => {
      before.roles.get((grid_id, tx.user_id)) == :analyst or not before.grids.has(grid_id)
    })

    kept_team = tx.keeps_rule("only a grid's analysts change its team", analysts_pick_team)
    proved require kept_team

    analysts_forecast = loads.all_changes(before.loads, ((grid_id, _), _, _) => {
      before.roles.get((grid_id, tx.user_id)) == :analyst
    })

    kept_forecast = tx.keeps_rule("only a grid's analysts change its forecast", analysts_forecast)
    proved require kept_forecast
  }
}
