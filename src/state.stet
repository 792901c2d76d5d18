// The stored data, and the rules that every change to it has to pass.
import server/saved_state { Tx }
import server/store
import ./history { Change }

pub type State {
  // Each customer's history, by customer and number.
  pub changes: store.Table<(Text, Int), Change, store.InMemory, ChangeIndexes> = store.Table(),
}

pub State is store.Tables

pub const database = saved_state.Database<State>.new()

// Finds the change that added a credential, by customer and the credential's id.
pub data ChangeIndexes { pub added: store.Index<(Text, Text)> }

ChangeIndexes is store.Indexes<(Text, Int), Change> {
  fn add_keys(edit self, key: (Text, Int), change: Change) {
    @added.add_unique((key.0, change.credential.id))
  }
}

pub State is saved_state.Stored {
  fn rules(before: State, after: State, edit tx: Tx) {
    State { changes } = after  // A new table won't compile until it's listed here.

    only_added = changes.all_old_rows(before.changes, _ => false)
    tx.guard_rule("a recorded change is never edited or removed", only_added)
  }
}
