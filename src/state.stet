// The stored data, and the rules that every change to it has to pass.
import server/saved_state { Tx }
import server/store
import ./access
import ./station { Station }

pub type State { pub stations: store.Table<Text, Station> = store.Table() }
pub State is store.Tables

pub const database = saved_state.Database<State>.new()

pub State is saved_state.Stored {
  fn rules(before: State, after: State, edit tx: Tx) {
    State { stations } = after  // A new table won't compile until it's listed here.

    is_admin = tx.role >= access.admin_role
    tx.guard_rule(
      "only admins change stations",
      stations.all_changes(before.stations, (_, _, _) => is_admin),
    )
  }
}
