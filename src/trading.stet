// The steps of a trade, which tie the negotiations to the stock.
import ./book { Book }
import ./linking { check_maker_repeats_none, is_makers_repeat }
import ./names { Workshop }
import ./negotiation { Negotiation, OfferId, Revision }
import ./proposals { Proposal, feasible_terms, is_as_proposed, is_feasible }
import ./refusal { Refusal }
import ./slabs { Run, SlabId }
import ./state { State }
import ./terms { Side, Terms }

pub fn offer(
  edit state: State,
  caller: Workshop,
  to: Workshop,
  proposal: Proposal,
  now: Moment,
) -> OfferId {
  claim if succeeds { state.keeps_rules(old state) }
  claim identical(state.stock, (old state).stock)

  // An offer is taken exactly when it could be settled, and the quotas allow it.
  claim succeeds
    == (is_feasible((old state).stock, caller, to, proposal)
      and (old state).book.has_room(caller, to))

  claim if succeeds {
    (old state).book.open.row(result) is none
      and state.book.open.row(result) is some(open)
      and is_as_proposed(open.terms, caller, to, proposal)
      and open.expires == now + proposal.lifetime
      and open.revision == Revision(1)
      and open.opener == caller
      and open.link is none
      and not open.is_agreed
  }

  claim if fails and is_feasible((old state).stock, caller, to, proposal) { fails :too_many_offers }

  // It gets the next number, which has never been given out before.
  claim if succeeds { Int(result) == (old state).book.offer_count() + 1 }
  claim if succeeds and (old state).is_valid() { not (old state).book.has_number(result) }
  claim every other: OfferId {
    (succeeds and other == result) or state.book.is_unchanged((old state).book, other)
  }

  terms = feasible_terms(state.stock, caller, to, proposal)
  state.book.add(Negotiation(terms, now + proposal.lifetime))
}

// Returns the revision of the new terms.
pub fn counter(
  edit state: State,
  caller: Workshop,
  id: OfferId,
  seen: Revision,
  proposal: Proposal,
  now: Moment,
) -> Revision {
  claim if succeeds { state.keeps_rules(old state) }
  claim identical(state.stock, (old state).stock)

  // A counteroffer is taken exactly when a party answers the latest terms in time, with terms that
  // could be settled. A link's maker can't name a slab that it has put its name to in another.
  claim succeeds
    == ((old state).book.open.row(id) is some(was)
      and partner(was.terms, caller) is some(to)
      and seen == was.revision
      and now < was.expires
      and is_feasible((old state).stock, caller, to, proposal)
      and not is_makers_repeat((old state).book, caller, id, Terms {
        offered: Side { workshop: caller, lots: proposal.offered },
        wanted: Side { workshop: to, lots: proposal.wanted },
      }))

  // It's between the same two workshops, has its own deadline and the next revision, and isn't
  // agreed.
  claim if succeeds and (old state).book.open.row(id) is some(was) {
    state.book.open.row(id) is some(open)
      and partner(was.terms, caller) is some(to)
      and is_as_proposed(open.terms, caller, to, proposal)
      and open.expires == now + proposal.lifetime
      and Int(open.revision) == Int(was.revision) + 1
      and open.revision == result
      and open.opener == was.opener
      and open.link == was.link
      and not open.is_agreed
  }

  claim every other: OfferId {
    other == id or state.book.is_unchanged((old state).book, other)
  }

  // Nobody else's counteroffer takes away an answer that a link's maker could have given.
  claim every maker: Workshop, other: OfferId, answer: Terms {
    if succeeds and maker != caller and is_makers_repeat(state.book, maker, other, answer) {
      not (old state).is_valid() or is_makers_repeat((old state).book, maker, other, answer)
    }
  }

  var negotiation = state.book.find_open(caller, id)
  terms = feasible_terms(state.stock, caller, negotiation.terms.other_party(caller), proposal)
  negotiation.counter(seen, terms, now + proposal.lifetime, now)
  check_maker_repeats_none(state.book, caller, id, negotiation)
  state.book.revise(id, negotiation)
  negotiation.revision
}

// Who a workshop is dealing with, or none if it isn't a party.
spec fn partner(terms: Terms, workshop: Workshop) -> Workshop? {
  if workshop == terms.offered.workshop { return terms.wanted.workshop }
  if workshop == terms.wanted.workshop { terms.offered.workshop } else { none }
}

// Takes slabs off the exchange, along with the offers that name them.
pub fn delist(edit state: State, caller: Workshop, run: Run, now: Moment) {
  claim if succeeds { state.keeps_rules(old state) }
  claim if succeeds { state.stock.keeps_limit((old state).stock) }
  claim succeeds == (old state).stock.can_give(caller, Set.of(run.slabs()))
  claim every slab: SlabId {
    state.stock.slabs.row(slab)
      == if succeeds and run.has(slab) { none } else { (old state).stock.slabs.row(slab) }
  }

  // Just the open offers that name one of these slabs end, and the rest of their links.
  claim if succeeds and (old state).is_valid() {
    every id: OfferId {
      if names_any((old state).book, id, run) {
        state.book.has_ended((old state).book, id, :slab_delisted)
      } else if is_linked_to_naming((old state).book, id, run) {
        state.book.has_broken((old state).book, id, now)
      } else {
        state.book.is_unchanged((old state).book, id)
      }
    }
  }

  state.stock.delist(caller, Set.of(run.slabs()))
  conflicts = state.book.find_naming(Side { workshop: caller, lots: [run] })

  // This and the last step make the proof quick.
  prove if (old state).is_valid() {
    every id: OfferId { conflicts.has(id) == names_any((old state).book, id, run) }
  }

  state.book.end_all(conflicts, :slab_delisted, now)
  prove if (old state).is_valid() { state.offers_are_backed() }
}

spec fn names_any(book: Book, id: OfferId, run: Run) -> Bool {
  book.open.row(id) is some(open) and any slab: SlabId { run.has(slab) and open.terms.has(slab) }
}

spec fn is_linked_to_naming(book: Book, id: OfferId, run: Run) -> Bool {
  any other: OfferId { book.is_linked(other, id) and names_any(book, other, run) }
}

// Either party can walk away, whoever wrote the latest terms.
pub fn withdraw(edit state: State, caller: Workshop, id: OfferId, now: Moment) {
  claim if succeeds { state.keeps_rules(old state) }
  claim identical(state.stock, (old state).stock)
  claim succeeds
    == ((old state).book.open.row(id) is some(was)
      and partner(was.terms, caller) is not none
      and now < was.expires)

  claim if succeeds {
    state.book.has_ended_with_link((old state).book, id, :withdrawn(caller), now)
  }

  claim if fails { identical(state, old state) }

  if state.book.find_open(caller, id).has_expired(now) { fail Refusal.expired }
  state.book.end_all([id], :withdrawn(caller), now)
}

// Records that an offer's time has run out, and does nothing if it hasn't. A command looks at the
// time itself, so it can't get in ahead of this.
pub fn expire(edit state: State, id: OfferId, now: Moment) {
  claim state.keeps_rules(old state)
  claim identical(state.stock, (old state).stock)
  claim if (old state).book.open.row(id) is some(was) and was.expires <= now {
    state.book.has_ended_with_link((old state).book, id, :expired, now)
  } else {
    identical(state, old state)
  }

  if state.book.open.get(id) is some(open) and open.has_expired(now) {
    state.book.end_all([id], :expired, now)
  }
}
