// The steps of a trade, which tie the negotiations to the stock.
import ./book { Book }
import ./names { Workshop }
import ./negotiation { Ending, Link, Negotiation, OfferId, Revision }
import ./refusal { Refusal }
import ./settlement
import ./slabs { Run, SlabId }
import ./state { State, is_backed }
import ./stock { Stock }
import ./terms { Side, Terms }

// New terms as their writer sends them. They can be accepted until `lifetime` has passed.
pub data Proposal { offered: List<Run>, wanted: List<Run>, lifetime: Duration }

pub fn offer(
  edit state: State,
  caller: Workshop,
  to: Workshop,
  proposal: Proposal,
  now: Moment,
) -> OfferId {
  claim if succeeds { state.keeps_rules(old state) }
  claim identical(state.stock, (old state).stock)

  // An offer is taken exactly when it could be settled, and the quotas allow it.
  claim succeeds
    == (is_feasible((old state).stock, caller, to, proposal)
      and (old state).book.has_room(caller, to))

  claim if succeeds {
    (old state).book.open.row(result) is none
      and state.book.open.row(result) is some(open)
      and is_as_proposed(open.terms, caller, to, proposal)
      and open.expires == now + proposal.lifetime
      and open.revision == Revision(1)
      and open.opener == caller
  }

  claim if fails and is_feasible((old state).stock, caller, to, proposal) { fails :too_many_offers }

  // It gets the next number, which has never been given out before.
  claim if succeeds { Int(result) == (old state).book.offer_count() + 1 }
  claim if succeeds and (old state).is_valid() { not (old state).book.has_number(result) }
  claim every other: OfferId {
    (succeeds and other == result) or state.book.is_unchanged((old state).book, other)
  }

  terms = feasible_terms(state.stock, caller, to, proposal)
  state.book.add(Negotiation(terms, now + proposal.lifetime))
}

// One of the offers that a LINK opens.
pub data Part { to: Workshop, proposal: Proposal }

// Opens an offer for each part. A refusal may leave some open, in a draft that's then discarded.
pub fn open_link(
  edit state: State,
  workshops: [Text],
  caller: Workshop,
  parts: [Part],
  now: Moment,
) -> Link {
  first = state.book.next_id()
  link = Link { first, last: OfferId(Int(first) + parts.size - 1) }
  var is_slab_repeated = false
  for part in parts {
    if not workshops.has(part.to) { fail Refusal.no_such_workshop }
    terms = feasible_terms(state.stock, caller, part.to, part.proposal)
    id = state.book.add(Negotiation(terms, now + part.proposal.lifetime, link))
    if state.book.repeats_in_link(id, terms) { is_slab_repeated = true }
  }

  // Any part's own refusal comes before this one.
  if is_slab_repeated { fail Refusal.repeated_slab }
  link
}

// Returns the revision of the new terms.
pub fn counter(
  edit state: State,
  caller: Workshop,
  id: OfferId,
  seen: Revision,
  proposal: Proposal,
  now: Moment,
) -> Revision {
  claim if succeeds { state.keeps_rules(old state) }
  claim identical(state.stock, (old state).stock)

  // A counteroffer is taken exactly when a party answers the latest terms in time, with terms that
  // could be settled.
  claim succeeds
    == ((old state).book.open.row(id) is some(was)
      and partner(was.terms, caller) is some(to)
      and seen == was.revision
      and now < was.expires
      and is_feasible((old state).stock, caller, to, proposal))

  // It's between the same two workshops, and has its own deadline and the next revision.
  claim if succeeds and (old state).book.open.row(id) is some(was) {
    state.book.open.row(id) is some(open)
      and partner(was.terms, caller) is some(to)
      and is_as_proposed(open.terms, caller, to, proposal)
      and open.expires == now + proposal.lifetime
      and Int(open.revision) == Int(was.revision) + 1
      and open.revision == result
      and open.opener == was.opener
  }

  claim every other: OfferId {
    other == id or state.book.is_unchanged((old state).book, other)
  }

  var negotiation = state.book.find_open(caller, id)
  terms = feasible_terms(state.stock, caller, negotiation.terms.other_party(caller), proposal)
  negotiation.counter(seen, terms, now + proposal.lifetime, now)
  check_maker_repeats_none(state.book, caller, id, negotiation)
  state.book.revise(id, negotiation)
  negotiation.revision
}

// A link's maker can't put its name to a slab twice. Refusing anyone else for that would reveal the
// link's other terms.
fn check_maker_repeats_none(book: Book, caller: Workshop, id: OfferId, negotiation: Negotiation) {
  if caller == negotiation.opener and book.repeats_in_link(id, negotiation.terms) {
    fail Refusal.repeated_slab
  }
}

// Who a workshop is dealing with, or none if it isn't a party.
spec fn partner(terms: Terms, workshop: Workshop) -> Workshop? {
  if workshop == terms.offered.workshop { return terms.wanted.workshop }
  if workshop == terms.wanted.workshop { terms.offered.workshop } else { none }
}

spec fn is_as_proposed(terms: Terms, writer: Workshop, to: Workshop, proposal: Proposal) -> Bool {
  terms.offered.workshop == writer
    and terms.offered.lots == proposal.offered
    and terms.wanted.workshop == to
    and terms.wanted.lots == proposal.wanted
}

spec fn is_feasible(stock: Stock, writer: Workshop, to: Workshop, proposal: Proposal) -> Bool {
  offered = Side { workshop: writer, lots: proposal.offered }
  wanted = Side { workshop: to, lots: proposal.wanted }
  writer != to
    and offered.is_well_formed()
    and wanted.is_well_formed()
    and can_give(stock, offered)
    and can_give(stock, wanted)
}

pub type Acceptance = settled | waiting

// Settles a swap. A linked one waits until the whole of its link is agreed.
pub fn accept(
  edit state: State,
  caller: Workshop,
  id: OfferId,
  seen: Revision,
  now: Moment,
) -> Acceptance {
  claim if succeeds { state.keeps_rules(old state) }
  claim if succeeds { state.stock.keeps_limit((old state).stock) }

  // **Consent.** It only settles if these are the latest terms, they were put to the caller and are
  // in time, and each side holds its slabs and can give them without breaking up a run.
  spec is_agreed = (old state).book.open.row(id) is some(agreed)
    and seen == agreed.revision
    and caller == agreed.terms.wanted.workshop
    and now < agreed.expires
    and can_give((old state).stock, agreed.terms.offered)
    and can_give((old state).stock, agreed.terms.wanted)

  // **Room.** Only the stock limit can then refuse it, and any other refusal comes first.
  spec fits = (old state).book.open.row(id) is some(agreed)
    and both_have_room((old state).stock, agreed.terms)

  claim succeeds == (is_agreed and fits)
  claim (fails :too_many_slabs) == (is_agreed and not fits)
  claim if fails { identical(state, old state) }

  // **The swap.** Each side gets all of the other's slabs, and no other slab moves.
  claim if succeeds and (old state).book.open.row(id) is some(agreed) {
    every slab: SlabId {
      state.stock.holder(slab)
        == if agreed.terms.offered.has(slab) {
          some(agreed.terms.wanted.workshop)
        } else if agreed.terms.wanted.has(slab) {
          some(agreed.terms.offered.workshop)
        } else {
          (old state).stock.holder(slab)
        }
    }
  }

  claim every slab: SlabId {
    state.stock.protected_run(slab) == (old state).stock.protected_run(slab)
  }

  // **Conflicts.** This offer ends, and so do just those that share a slab with it. No other
  // number, whether it's open, ended or unused, is touched.
  claim if succeeds and (old state).is_valid() and (old state).book.open.row(id) is some(agreed) {
    every other: OfferId {
      if other == id {
        state.book.has_ended((old state).book, other, :settled)
      } else if (old state).book.open.row(other) is some(was)
          and any slab: SlabId { agreed.terms.has(slab) and was.terms.has(slab) } {
        state.book.has_ended((old state).book, other, :slab_traded)
      } else {
        state.book.is_unchanged((old state).book, other)
      }
    }
  }

  negotiation = state.book.find_open(caller, id)
  negotiation.check_can_accept(caller, seen, now)
  settlement.check_can_swap(state.stock, negotiation.terms)
  link = negotiation.link else {
    settlement.check_all_have_room(state.stock, [negotiation.terms])
    settlement.settle(edit state, [id], now)
    return :settled
  }

  check_maker_repeats_none(state.book, caller, id, negotiation)
  others = state.book.others_in_link(id)
  if not others.all(other => other.is_agreed) {
    if not negotiation.is_agreed { state.book.revise(id, negotiation.agreed()) }
    return :waiting
  }

  // The refusal doesn't say what's in the way, since that may be in another workshop's terms.
  if not settlement.can_settle(state.stock, state.book.terms_of(link.offers())) {
    fail Refusal.link_blocked
  }

  settlement.settle(edit state, link.offers(), now)
  :settled
}

spec fn can_give(stock: Stock, side: Side) -> Bool { stock.can_give(side.workshop, side.slabs()) }

spec fn both_have_room(stock: Stock, terms: Terms) -> Bool {
  surplus = terms.offered.slabs().size - terms.wanted.slabs().size
  stock.has_room(terms.wanted.workshop, surplus)
    and stock.has_room(terms.offered.workshop, -surplus)
}

// Takes slabs off the exchange, along with the offers that name them.
pub fn delist(edit state: State, caller: Workshop, run: Run, now: Moment) {
  claim if succeeds { state.keeps_rules(old state) }
  claim if succeeds { state.stock.keeps_limit((old state).stock) }
  claim succeeds == (old state).stock.can_give(caller, Set.of(run.slabs()))
  claim every slab: SlabId {
    state.stock.slabs.row(slab)
      == if succeeds and run.has(slab) { none } else { (old state).stock.slabs.row(slab) }
  }

  // Just the open offers that name one of these slabs end.
  claim if succeeds and (old state).is_valid() {
    every id: OfferId {
      if (old state).book.open.row(id) is some(was)
          and any slab: SlabId { run.has(slab) and was.terms.has(slab) } {
        state.book.has_ended((old state).book, id, :slab_delisted)
      } else {
        state.book.is_unchanged((old state).book, id)
      }
    }
  }

  state.stock.delist(caller, Set.of(run.slabs()))
  conflicts = state.book.find_naming(Side { workshop: caller, lots: [run] })
  state.book.end_all(conflicts, :slab_delisted, now)
}

// Either party can walk away, whoever wrote the latest terms.
pub fn withdraw(edit state: State, caller: Workshop, id: OfferId, now: Moment) {
  claim if succeeds { state.keeps_rules(old state) }
  claim identical(state.stock, (old state).stock)
  claim succeeds
    == ((old state).book.open.row(id) is some(was)
      and partner(was.terms, caller) is not none
      and now < was.expires)

  claim if succeeds {
    state.book.has_ended((old state).book, id, :withdrawn(caller))
  }

  claim every other: OfferId {
    other == id or state.book.is_unchanged((old state).book, other)
  }

  if state.book.find_open(caller, id).has_expired(now) { fail Refusal.expired }
  state.book.end_all([id], :withdrawn(caller), now)
}

// Records that an offer's time has run out, and does nothing if it hasn't. A command looks at the
// time itself, so it can't get in ahead of this.
pub fn expire(edit state: State, id: OfferId, now: Moment) {
  claim state.keeps_rules(old state)
  claim identical(state.stock, (old state).stock)
  claim every other: OfferId {
    if other == id and (old state).book.open.row(id) is some(was) and was.expires <= now {
      state.book.has_ended((old state).book, id, :expired)
    } else {
      state.book.is_unchanged((old state).book, other)
    }
  }

  if state.book.open.get(id) is some(open) and open.has_expired(now) {
    state.book.end_all([id], :expired, now)
  }
}

// Returns the negotiations that have to end if the server starts with just these workshops.
pub fn find_stranded(state: State, workshops: [Text]) -> List<OfferId> {
  state.book.with_links(state.book.find_stranded(workshops))
}

// Ends any of these negotiations that's still open, and the rest of its link. Each has a party that
// isn't in `workshops`, or is linked to one that has.
pub fn end_stranded(edit state: State, workshops: [Text], ids: [OfferId], now: Moment) {
  claim state.keeps_rules(old state)
  claim identical(state.stock, (old state).stock)
  claim ends_for_removal((old state).book, state.book, ids, now)

  for done, id in state.book.with_links(ids) {
    // Just the ones so far have ended.
    invariant ends_for_removal((old state).book, state.book, ids[..done], now)

    spec so_far = state.book
    open = state.book.open.get(id) else panic("only an open negotiation is ended")
    reason = if open.has_expired(now) {
      Ending.expired
    } else if open.terms.is_among(workshops) {
      Ending.link_broken
    } else {
      Ending.workshop_removed
    }

    state.book.end(id, reason)
    proof book.changes_combine((old state).book, so_far, state.book)
  }
}

// Just these negotiations have ended, and any that was overdue as expired.
spec fn ends_for_removal(before: Book, after: Book, ids: [OfferId], now: Moment) -> Bool {
  every id: OfferId {
    if ids.has(id) {
      before.open.row(id) is some(was)
        and after.has_ended(
          before,
          id,
          if was.expires <= now { :expired } else { :workshop_removed },
        )
    } else {
      after.is_unchanged(before, id)
    }
  }
}

// Fails unless the swap could be settled as the stock now stands.
fn feasible_terms(stock: Stock, from: Workshop, to: Workshop, proposal: Proposal) -> Terms {
  claim succeeds == is_feasible(stock, from, to, proposal)
  claim if succeeds {
    is_backed(result, stock) and is_as_proposed(result, from, to, proposal)
  }

  terms = Terms(Side(from, proposal.offered), Side(to, proposal.wanted))
  stock.check_can_give(from, terms.offered.slabs())
  stock.check_can_give(to, terms.wanted.slabs())
  terms
}
