// The stored data, and the rules that every change to it has to pass.
import server/saved_state { Tx }
import server/store
import ./mine { Zone }

pub const dispatcher_role = 1

pub type State { pub zones: store.Table<Text, Zone> = store.Table() }
pub State is store.Tables

pub const database = saved_state.Database<State>.new()

pub State is saved_state.Stored {
  fn rules(before: State, after: State, edit tx: Tx) {
    State { zones } = after  // A new table won't compile until it's listed here.

    is_dispatcher = tx.role >= dispatcher_role
    tx.guard_rule(
      "only a dispatcher changes zones",
      zones.all_changes(before.zones, (_, _, _) => is_dispatcher),
    )
  }
}
