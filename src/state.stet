// All that the exchange saves. A command edits a draft of it, which is discarded if the command is
// refused.
import server/saved_state
import server/store
import ./book { Book }
import ./negotiation { OfferId }
import ./slabs { SlabId }
import ./stock { Stock }
import ./terms { Terms }

pub type State { pub stock: Stock = Stock.new(), pub book: Book = Book.new() }

pub State is store.Tables

pub const database = saved_state.Database<State>.new()

pub fn State.new() -> State { State {} }

pub State is saved_state.Stored {
  fn rules(before: State, after: State, edit _tx: saved_state.Tx) {
    proved require after.keeps_rules(before)
  }
}

pub spec fn State.keeps_rules(self, before: State) -> Bool {
  not before.is_valid()
    or (@is_valid() and @book.keeps_rules(before.book) and @book.settles_links_whole(before.book))
}

// What's true of a new exchange, and is kept true by every change that's saved.
pub spec fn State.is_valid(self) -> Bool {
  @stock.runs_are_whole() and @book.is_valid() and @offers_are_backed() and @book.links_are_valid()
}

// No open offer names a slab that has been traded away or delisted.
pub spec fn State.offers_are_backed(self) -> Bool {
  every id: OfferId {
    if @book.open.row(id) is some(open) { is_backed(open.terms, @stock) }
  }
}

pub spec fn is_backed(terms: Terms, stock: Stock) -> Bool {
  every slab: SlabId {
    (not terms.offered.has(slab) or stock.holder(slab) == terms.offered.workshop)
      and (not terms.wanted.has(slab) or stock.holder(slab) == terms.wanted.workshop)
  }
}

pub proof fn new_state_is_valid() { claim State.new().is_valid() }
