// Carries out the swaps that settle in one step: an ordinary offer's, or all of a link's.
import ./book { Book }
import ./names { Workshop }
import ./negotiation { OfferId }
import ./slabs { SlabId }
import ./state { State }
import ./stock { Stock }
import ./terms { Side, Terms, are_apart, repeat_a_slab }

// Fails unless each side holds its slabs, and can give them without breaking up a protected run.
pub fn check_can_swap(stock: Stock, terms: Terms) {
  claim succeeds == can_swap(stock, terms)
  claim if fails { fails :not_held | :breaks_run }

  stock.check_can_give(terms.wanted.workshop, terms.wanted.slabs())
  stock.check_can_give(terms.offered.workshop, terms.offered.slabs())
}

pub spec fn can_swap(stock: Stock, terms: Terms) -> Bool {
  can_give(stock, terms.offered) and can_give(stock, terms.wanted)
}

pub spec fn can_give(stock: Stock, side: Side) -> Bool {
  every slab: SlabId, other: SlabId {
    if side.has(slab) {
      stock.slabs.row(slab) is some(held)
        and held.holder == side.workshop
        and if held.protected_run is some(run) and run.has(other) { side.has(other) } else { true }
    }
  }
}

// Fails if the stock limit forbids any workshop's net change over all of these swaps.
pub fn check_all_have_room(stock: Stock, swaps: [Terms]) {
  claim succeeds == all_have_room(stock, swaps)
  claim if fails { fails :too_many_slabs }

  parties = Set.of(swaps.flat_map(swap => swap.parties()))
  prove every swap in swaps {
    parties.has(swap.offered.workshop) and parties.has(swap.wanted.workshop)
  }

  prove every workshop: Workshop { parties.has(workshop) or net_gain(swaps, workshop) == 0 }
  for party in parties {
    gain = swaps.sum(swap => swap.gain(party))
    prove gain == net_gain(swaps, party)
    stock.check_has_room(party, gain)
  }
}

pub spec fn all_have_room(stock: Stock, swaps: [Terms]) -> Bool {
  every workshop: Workshop { stock.has_room(workshop, net_gain(swaps, workshop)) }
}

spec fn net_gain(swaps: [Terms], workshop: Workshop) -> Int {
  swaps.sum(swap => swap.count_received(workshop) - swap.count_given(workshop))
}

// Whether each of these swaps could be made, and the stock limit allows all of them together.
pub fn can_settle(stock: Stock, swaps: [Terms]) -> Bool {
  claim result == is_clear(stock, swaps)

  // A blocked link can be accepted again and again, so find that out before looking up every slab.
  if swaps.any(swap => stock.is_run_cut_by(swap.offered) or stock.is_run_cut_by(swap.wanted)) {
    return false
  }

  {
    check_all_have_room(stock, swaps)
    for swap in swaps { check_can_swap(stock, swap) }
  } catch _ {
    return false
  }

  true
}

pub spec fn is_clear(stock: Stock, swaps: [Terms]) -> Bool {
  all_have_room(stock, swaps) and every swap in swaps { can_swap(stock, swap) }
}

// Settles these offers, and ends every other offer for any of their slabs.
pub fn settle(edit state: State, ids: [OfferId], now: Moment) {
  proved require every id in ids { state.book.open.row(id) is not none }
  proved require is_clear(state.stock, state.book.terms_of(ids))
  proved require if state.is_valid() {
    every id in ids, other: OfferId { not state.book.is_linked(id, other) or ids.has(other) }
  }

  // So swap_all's guard can only fail on data that this server didn't write.
  proved require if state.is_valid() { are_apart(state.book.terms_of(ids)) }

  claim state.keeps_rules(old state)
  claim state.stock.keeps_limit((old state).stock)
  claim has_swapped((old state).stock, state.stock, (old state).book.terms_of(ids))
  claim if (old state).is_valid() { has_settled((old state).book, state.book, ids, now) }
  claim state.book.only_ends((old state).book)

  swaps = state.book.terms_of(ids)
  swap_all(edit state.stock, swaps)
  state.book.end_all(ids, :settled, now)
  spec settled = state.book

  conflicts = find_conflicts(state.book, swaps)
  prove if (old state).is_valid() {
    every id: OfferId {
      conflicts.has(id) == is_in_conflict((old state).book, ids, id)
    }
  }

  state.book.end_all(conflicts, :slab_traded, now)
  proof book.changes_combine((old state).book, settled, state.book)
  prove if (old state).is_valid() { has_settled((old state).book, state.book, ids, now) }
  prove if (old state).is_valid() { state.offers_are_backed() }
}

// Any offer that names a slab has its holder as a party (see State.is_valid).
fn find_conflicts(book: Book, swaps: [Terms]) -> List<OfferId> {
  claim every id: OfferId {
    result.has(id)
      == any swap in swaps { book.names(id, swap.offered) or book.names(id, swap.wanted) }
  }

  swaps.flat_map(swap => book.find_naming(swap.offered) + book.find_naming(swap.wanted))
}

// These offers have ended, and so have just those that share a slab with one, and the rest of their
// links. No other number, whether it's open, ended or unused, is touched.
pub spec fn has_settled(before: Book, after: Book, ids: [OfferId], now: Moment) -> Bool {
  every id: OfferId {
    if ids.has(id) {
      after.has_ended(before, id, :settled)
    } else if is_in_conflict(before, ids, id) {
      after.has_ended(before, id, :slab_traded)
    } else if is_linked_to_conflict(before, ids, id) {
      after.has_broken(before, id, now)
    } else {
      after.is_unchanged(before, id)
    }
  }
}

// It's another open offer that shares a slab with one of these.
spec fn is_in_conflict(book: Book, ids: [OfferId], id: OfferId) -> Bool {
  not ids.has(id) and book.open.row(id) is some(open) and any settled in ids {
    book.open.row(settled) is some(agreed) and not agreed.terms.is_apart_from(open.terms)
  }
}

spec fn is_linked_to_conflict(book: Book, ids: [OfferId], id: OfferId) -> Bool {
  any other: OfferId {
    book.is_linked(other, id) and is_in_conflict(book, ids, other)
  }
}

fn swap_all(edit stock: Stock, swaps: [Terms]) {
  require not repeat_a_slab(swaps)
  proved require is_clear(stock, swaps)
  claim stock.keeps_limit(old stock)
  claim has_swapped(old stock, stock, swaps)

  for done, next in swaps {
    invariant has_swapped(old stock, stock, swaps[..done])
    invariant every workshop: Workshop {
      stock.count(workshop) <= (old stock).count(workshop) + net_gain(swaps[..done], workshop)
    }

    prove every slab: SlabId {
      not next.has(slab) or stock.slabs.row(slab) == (old stock).slabs.row(slab)
    }

    prove can_swap(old stock, next)
    swap_sides(edit stock, next)
  }
}

// Each side has all of the other's slabs, no other slab has moved, and no protection has changed.
pub spec fn has_swapped(before: Stock, after: Stock, swaps: [Terms]) -> Bool {
  (not before.runs_are_whole() or after.runs_are_whole()) and every slab: SlabId {
    after.protected_run(slab) == before.protected_run(slab)
      and (after.slabs.row(slab) == before.slabs.row(slab) or any swap in swaps { swap.has(slab) })
      and every swap in swaps {
        (not swap.offered.has(slab) or after.holder(slab) == swap.wanted.workshop)
          and (not swap.wanted.has(slab) or after.holder(slab) == swap.offered.workshop)
      }
  }
}

fn swap_sides(edit stock: Stock, terms: Terms) {
  proved require can_swap(stock, terms)
  claim has_swapped(old stock, stock, [terms])
  claim every workshop: Workshop {
    stock.count(workshop)
      <= (old stock).count(workshop) + terms.count_received(workshop) - terms.count_given(workshop)
  }

  Terms { offered, wanted } = terms
  stock.hand_over(offered.workshop, wanted.workshop, offered.slabs())
  stock.hand_over(wanted.workshop, offered.workshop, wanted.slabs())
}
