// The stored data, and the rules that every change to it has to pass.
import server/saved_state { Tx }
import server/store
import ./access { admin_role }
import ./mappings { Mapping }

// `mapping_version` says which of the inbox's mappings is in use.
pub data Inbox { mapping_version: Int }

pub type State {
  pub inboxes: store.Table<Text, Inbox> = store.Table(),            // by name
  pub mappings: store.Table<(Text, Int), Mapping> = store.Table(),  // by inbox and version, from 1
}

pub State is store.Tables

pub const database = saved_state.Database<State>.new()

pub State is saved_state.Stored {
  fn rules(before: State, after: State, edit tx: Tx) {
    State { inboxes, mappings } = after  // A new table won't compile until it's listed here.

    is_setup_unchanged = inboxes.all_changes(before.inboxes, (_, _, _) => false)
      and mappings.all_changes(before.mappings, (_, _, _) => false)
    tx.guard_rule(
      "only an administrator sets up an inbox",
      tx.role >= admin_role or is_setup_unchanged,
    )

    mappings_are_fixed = mappings.all_old_rows(before.mappings, _ => false)
    kept_mappings = tx.keeps_rule("a saved mapping never changes", mappings_are_fixed)
    proved require kept_mappings
  }
}
