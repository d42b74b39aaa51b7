// The stored data, and the rules that every change to it has to pass.
import server/saved_state { Tx }
import server/store
import ./doc_path { DocPath }

pub type State { pub texts: store.Table<DocPath, Text> = store.Table() }
pub State is store.Tables

pub const database = saved_state.Database<State>.new()

pub State is saved_state.Stored {
  keeps_members = true

  fn rules(before: State, after: State, edit tx: Tx) {
    // A new table won't compile until it's listed here.
    State { texts } = after

    tx.guard_rule("no file is overwritten", texts.all_old_rows(before.texts, _ => false))
  }
}
