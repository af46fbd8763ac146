// Carries out the swaps that settle in one step: an ordinary offer's, or all of a link's.
import ./negotiation { OfferId }
import ./state { State }
import ./stock { Stock }
import ./terms { Terms }

// Fails unless each side holds its slabs, and can give them without breaking up a protected run.
pub fn check_can_swap(stock: Stock, terms: Terms) {
  stock.check_can_give(terms.wanted.workshop, terms.wanted.slabs())
  stock.check_can_give(terms.offered.workshop, terms.offered.slabs())
}

// Fails if the stock limit forbids any workshop's net change over all of these swaps.
pub fn check_all_have_room(stock: Stock, swaps: [Terms]) {
  for party in Set.of(swaps.flat_map(swap => [swap.offered.workshop, swap.wanted.workshop])) {
    stock.check_has_room(party, swaps.sum(swap => swap.gain(party)))
  }
}

// Whether each of these swaps could be made, and the stock limit allows all of them together.
pub fn can_settle(stock: Stock, swaps: [Terms]) -> Bool {
  // A blocked link can be accepted again and again, so find that out before looking up every slab.
  if swaps.any(swap => stock.is_run_cut_by(swap.offered) or stock.is_run_cut_by(swap.wanted)) {
    return false
  }

  {
    check_all_have_room(stock, swaps)
    for swap in swaps { check_can_swap(stock, swap) }
  } catch _ {
    return false
  }

  true
}

// Settles these offers, and ends every other offer for any of their slabs.
pub fn settle(edit state: State, ids: [OfferId], now: Moment) {
  swaps = state.book.terms_of(ids)
  for swap in swaps {
    Terms { offered, wanted } = swap
    state.stock.hand_over(offered.workshop, wanted.workshop, offered.slabs())
    state.stock.hand_over(wanted.workshop, offered.workshop, wanted.slabs())
  }

  state.book.end_all(ids, :settled, now)

  // Any offer that names a slab has its holder as a party (see State.is_valid).
  conflicts = swaps.flat_map(
    swap => state.book.find_naming(swap.offered) + state.book.find_naming(swap.wanted)
  )
  state.book.end_all(conflicts, :slab_traded, now)
}
