// Ends offers without a swap, when they're withdrawn, their time runs out or a slab is delisted.
import ./book { Book }
import ./names { Workshop }
import ./negotiation { OfferId }
import ./refusal { Refusal }
import ./slabs { Run, SlabId }
import ./state { State }
import ./terms { Side, partner }

// Either party can walk away, whoever wrote the latest terms.
pub fn withdraw(edit state: State, caller: Workshop, id: OfferId, now: Moment) {
  claim if succeeds { state.keeps_rules(old state) }
  claim identical(state.stock, (old state).stock)
  claim succeeds
    == ((old state).book.open.row(id) is some(was)
      and partner(was.terms, caller) is not none
      and now < was.expires)

  claim if succeeds {
    state.book.has_ended_with_link((old state).book, id, :withdrawn(caller), now)
  }

  claim if fails { identical(state, old state) }

  if state.book.find_open(caller, id).has_expired(now) { fail Refusal.expired }
  state.book.end_all([id], :withdrawn(caller), now)
}

// Records that an offer's time has run out, and does nothing if it hasn't. A command looks at the
// time itself, so it can't get in ahead of this.
pub fn expire(edit state: State, id: OfferId, now: Moment) {
  claim state.keeps_rules(old state)
  claim identical(state.stock, (old state).stock)
  claim if (old state).book.open.row(id) is some(was) and was.expires <= now {
    state.book.has_ended_with_link((old state).book, id, :expired, now)
  } else {
    identical(state, old state)
  }

  if state.book.open.get(id) is some(open) and open.has_expired(now) {
    state.book.end_all([id], :expired, now)
  }
}

// Takes slabs off the exchange, along with the offers that name them.
pub fn delist(edit state: State, caller: Workshop, run: Run, now: Moment) {
  claim if succeeds { state.keeps_rules(old state) }
  claim if succeeds { state.stock.keeps_limit((old state).stock) }
  claim succeeds == (old state).stock.can_give(caller, Set.of(run.slabs()))
  claim every slab: SlabId {
    state.stock.slabs.row(slab)
      == if succeeds and run.has(slab) { none } else { (old state).stock.slabs.row(slab) }
  }

  // Just the open offers that name one of these slabs end, and the rest of their links.
  claim if succeeds and (old state).is_valid() {
    every id: OfferId {
      if names_slab_of_run((old state).book, id, run) {
        state.book.has_ended((old state).book, id, :slab_delisted)
      } else if is_linked_to_naming((old state).book, id, run) {
        state.book.has_broken((old state).book, id, now)
      } else {
        state.book.is_unchanged((old state).book, id)
      }
    }
  }

  state.stock.delist(caller, Set.of(run.slabs()))
  conflicts = state.book.find_naming(Side { workshop: caller, lots: [run] })

  // This and the last step make the proof quick.
  prove if (old state).is_valid() {
    every id: OfferId {
      conflicts.has(id) == names_slab_of_run((old state).book, id, run)
    }
  }

  state.book.end_all(conflicts, :slab_delisted, now)
  prove if (old state).is_valid() { state.offers_are_backed() }
}

spec fn names_slab_of_run(book: Book, id: OfferId, run: Run) -> Bool {
  book.open.row(id) is some(open) and any slab: SlabId { run.has(slab) and open.terms.has(slab) }
}

spec fn is_linked_to_naming(book: Book, id: OfferId, run: Run) -> Bool {
  any other: OfferId {
    book.is_linked(other, id) and names_slab_of_run(book, other, run)
  }
}
