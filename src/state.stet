// The saved pack.
import server/saved_state
import server/store
import ./names { Name }

pub data ModSummary { records: Size, edits: Size }

pub type State {
  // The number of writes so far. Each reply says which revision it describes.
  pub readonly revision: Int = 0,
  pub readonly mods: store.Table<Name, ModSummary> = store.Table(),
}

pub State is store.Tables

pub const database = saved_state.Database<State>.new()

pub State is saved_state.Stored {
  fn rules(_before: State, _after: State, edit _tx: saved_state.Tx) {}
}
