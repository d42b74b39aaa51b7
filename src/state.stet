// The stored data, and the rules that every change to it has to pass.
import server/saved_state { Tx }
import server/store
import ./plans { Plans }
import ./tree { Tree }

pub type State { pub tree: Tree = Tree(), pub plans: Plans = Plans() }
pub State is store.Tables

pub const database = saved_state.Database<State>.new()

pub State is saved_state.Stored {
  keeps_members = true

  fn rules(before: State, after: State, edit tx: Tx) {
    // A new table won't compile until it's listed here.
    State { tree, plans: _ } = after

    tx.guard_rule("no two names collide", tree.layout.stays_free_of_clashes(before.tree.layout))
  }
}
