// All that the exchange saves. A command edits a draft of it, which is discarded if the command is
// refused.
import server/saved_state
import server/store
import ./stock { Stock }

pub type State { pub stock: Stock = Stock.new() }

pub State is store.Tables

pub const database = saved_state.Database<State>.new()

pub fn State.new() -> State { State {} }

pub State is saved_state.Stored {
  fn rules(_before: State, _after: State, edit _tx: saved_state.Tx) {}
}
