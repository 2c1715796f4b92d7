// The stored data, and the rules that it follows. Rows are kept in memory, and each change is
// synced to a log on disk before its response is sent.
import server/saved_state { Tx }
import server/store
import ./ids { Name, ZoneId }

pub data Zone { name: Name }

pub type State { pub zones: store.Table<ZoneId, Zone> = store.Table() }
pub State is store.Tables

pub const database = saved_state.Database<State>.new()

pub State is saved_state.Stored {
  // This runs after every change. If a rule is broken, nothing is saved.
  fn rules(before: State, after: State, edit tx: Tx) {
    // A new table won't compile until it's listed here.
    State { zones } = after

    tx.guard_rule(
      "a zone is never removed",
      zones.all_changes(before.zones, (id, _, _) => zones.has(id)),
    )
  }
}
