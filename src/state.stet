// The stored data, and the rules that every change to it has to follow.
import server/private_rows { Private }
import server/saved_state { Tx }
import server/store
import ./grid { Grid }

pub type State { pub grids: store.Table<Text, Private<Grid>> = store.Table() }
pub State is store.Tables

pub const database = saved_state.Database<State>.new()

pub State is saved_state.Stored {
  keeps_members = true

  fn rules(before: State, after: State, edit tx: Tx) {
    // A new table won't compile until it's listed here. Give it a rule, or write `name: _`.
    State { grids } = after

    tx.guard_rule("a grid never changes", grids.all_old_rows(before.grids, _ => false))
  }
}
