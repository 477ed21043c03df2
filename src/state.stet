// The stored data, and the rules that every change to it has to follow.
import server/saved_state { Tx }
import server/store
import ./resources { Resources }

pub const admin_role = 1

pub data Machine { capacity: Resources }

pub type State {
  pub machines: store.Table<Text, Machine> = store.Table(),  // by name
}

pub State is store.Tables

pub const database = saved_state.Database<State>.new()

pub State is saved_state.Stored {
  keeps_members = true

  // This runs after every change, whichever route made it. If a rule is broken, nothing is saved.
  fn rules(before: State, after: State, edit tx: Tx) {
    State { machines } = after  // A new table won't compile until it's listed here.

    by_admin = machines.all_changes(before.machines, (_, _, _) => tx.role >= admin_role)
    tx.guard_rule("only an administrator manages machines", by_admin)
  }
}
