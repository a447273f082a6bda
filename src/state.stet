// The stored data, and the rules that it follows.
import server/saved_state { Tx }
import server/store
import ./access { Role }

// How a name came to be in the registry.
pub type Listing = imported

pub type State {
  pub registry: store.Table<Text, Listing> = store.Table(),  // by name
}

pub State is store.Tables

pub const database = saved_state.Database<State>.new()

pub State is saved_state.Stored {
  keeps_members = true

  // This runs after every change, whichever route made it. If a rule is broken, nothing is saved.
  fn rules(before: State, after: State, edit tx: Tx) {
    // A new table won't compile until it's listed here.
    State { registry } = after

    only_admins =
      tx.role >= Role.admin.level or registry.all_changes(before.registry, (_, _, _) => false)
    tx.guard_rule("only an admin changes the registry", only_admins)
  }
}
