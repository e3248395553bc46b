// The stored data, and the rules that every change to it has to follow.
import server/saved_state { Tx }
import server/store
import ./access

// An oven is known from the time that it's first given a key.
pub data Oven { added_at: Moment }

pub type State { pub ovens: store.Table<Text, Oven> = store.Table() }
pub State is store.Tables

pub const database = saved_state.Database<State>.new()

pub State is saved_state.Stored {
  keeps_members = true

  fn rules(before: State, after: State, edit tx: Tx) {
    State { ovens } = after  // A new table won't compile until it's listed here.

    by_admin = ovens.all_changes(before.ovens, (_, _, _) => tx.role >= access.admin_role)
    tx.guard_rule("only an admin adds an oven", by_admin)
  }
}
