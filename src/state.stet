// All that the exchange saves. A command edits a draft of it, which is discarded if the command is
// refused.
import server/saved_state
import server/store
import ./book { Book }
import ./stock { Stock }

pub type State { pub stock: Stock = Stock.new(), pub book: Book = Book.new() }

pub State is store.Tables

pub const database = saved_state.Database<State>.new()

pub fn State.new() -> State { State {} }

pub State is saved_state.Stored {
  fn rules(before: State, after: State, edit _tx: saved_state.Tx) {
    proved require if before.is_valid() { after.is_valid() }
  }
}

// What's true of a new exchange, and is kept true by every change that's saved.
pub spec fn State.is_valid(self) -> Bool { @stock.runs_are_whole() }

pub proof fn new_state_is_valid() { claim State.new().is_valid() }
