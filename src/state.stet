// The stored data, and the rules that every change to it has to pass.
import server/saved_state { Tx }
import server/store
import ./access { admin_role }

pub data Inbox { created_at: Moment }

pub type State {
  pub inboxes: store.Table<Text, Inbox> = store.Table(),  // by name
}

pub State is store.Tables

pub const database = saved_state.Database<State>.new()

pub State is saved_state.Stored {
  fn rules(before: State, after: State, edit tx: Tx) {
    State { inboxes } = after  // A new table won't compile until it's listed here.

    is_admin = tx.role >= admin_role
    only_admins = is_admin or inboxes.all_changes(before.inboxes, (_, _, _) => false)
    tx.guard_rule("only an administrator sets up an inbox", only_admins)
  }
}
