// Decides whether an acceptance settles a swap, waits for the rest of its link or is refused.
import ./linking { check_maker_repeats_none, is_makers_repeat }
import ./names { Workshop }
import ./negotiation { Negotiation, OfferId, Revision }
import ./refusal { Refusal }
import ./settlement { can_swap, has_settled, has_swapped, is_clear }
import ./state { State }
import ./stock { Stock }
import ./terms { Terms }

pub type Acceptance = settled | waiting

// Settles a swap. A linked one waits until the whole of its link is agreed.
pub fn accept(
  edit state: State,
  caller: Workshop,
  id: OfferId,
  seen: Revision,
  now: Moment,
) -> Acceptance {
  claim if succeeds { state.keeps_rules(old state) }
  claim if succeeds { state.stock.keeps_limit((old state).stock) }
  claim if fails { identical(state, old state) }

  spec stock = (old state).stock
  spec book = (old state).book

  // **Consent.** It's only taken if these are the latest terms, they were put to the caller and are
  // in time, and each side holds its slabs and can give them without breaking up a run.
  spec has_consent = book.open.row(id) is some(agreed)
    and seen == agreed.revision
    and caller == agreed.terms.wanted.workshop
    and now < agreed.expires
    and can_swap(stock, agreed.terms)

  // Without it, the refusal goes by just this offer and the stock, so it reveals nothing of a link.
  claim if book.open.row(id) is some(open) and open.terms.has_party(caller) {
    if check_consent(stock, open, caller, seen, now) fails why { fails other and other == why }
  } else {
    fails why and why == book.why_not_open(caller, id)
  }

  claim if (old state).is_valid() and fails :expired | :withdrawn | :settled {
    book.news(caller, id) is some(news)
      and (news is :ended(_, _) or (news is :proposed(_, open) and open.expires <= now))
  }

  // **Room.** Only the stock limit can then refuse an ordinary offer, and any other refusal comes
  // first.
  spec is_ordinary = book.open.row(id)?.link is none
  spec fits = book.open.row(id) is some(agreed) and both_have_room(stock, agreed.terms)
  claim if is_ordinary {
    succeeds == (has_consent and fits) and not (succeeds and result is :waiting)
  }

  claim (fails :too_many_slabs) == (is_ordinary and has_consent and not fits)

  // **Links.** The maker can't agree to a slab twice. Otherwise a linked offer waits until the rest
  // are agreed, and is then blocked only by a swap that can't be made, or by the stock limit.
  claim if book.open.row(id) is some(agreed) and agreed.link is some(link) {
    if not has_consent {
      fails
    } else if is_makers_repeat(book, caller, id, agreed.terms) {
      fails :repeated_slab
    } else if not book.is_rest_agreed(id) {
      succeeds and result is :waiting
    } else if is_clear(stock, book.terms_of(link.offers())) {
      succeeds and result is :settled
    } else {
      fails :link_blocked
    }
  }

  // **Waiting.** All that changes is that this offer is agreed.
  claim if succeeds and result is :waiting and book.open.row(id) is some(was) {
    identical(state.stock, stock)
      and state.book.open.row(id) == was.agreed()
      and state.book.is_settled(id) == book.is_settled(id)
      and every other: OfferId { other == id or state.book.is_unchanged(book, other) }
  }

  // **Settling.** All of the link's swaps are made, and the offers that conflict with any are
  // ended.
  claim if succeeds and result is :settled and book.open.row(id) is some(agreed) {
    ids = if agreed.link is some(link) { link.offers() } else { [id] }
    has_swapped(stock, state.stock, book.terms_of(ids))
      and state.book.only_ends(book)
      and (not (old state).is_valid() or has_settled(book, state.book, ids, now))
  }

  negotiation = state.book.find_open(caller, id)
  check_consent(state.stock, negotiation, caller, seen, now)
  link = negotiation.link else {
    settlement.check_all_have_room(state.stock, [negotiation.terms])
    settlement.settle(edit state, [id], now)
    return :settled
  }

  check_maker_repeats_none(state.book, caller, id, negotiation)
  if state.book.waits_for_link(id) {
    if not negotiation.is_agreed { state.book.revise(id, negotiation.agreed()) }
    return :waiting
  }

  // The refusal doesn't say what's in the way, since that may be in another workshop's terms.
  if not settlement.can_settle(state.stock, state.book.terms_of(link.offers())) {
    fail Refusal.link_blocked
  }

  settlement.settle(edit state, link.offers(), now)
  :settled
}

fn check_consent(
  stock: Stock,
  negotiation: Negotiation,
  caller: Workshop,
  seen: Revision,
  now: Moment,
) {
  negotiation.check_can_accept(caller, seen, now)
  settlement.check_can_swap(stock, negotiation.terms)
}

spec fn both_have_room(stock: Stock, terms: Terms) -> Bool {
  surplus = terms.offered.slabs().size - terms.wanted.slabs().size
  stock.has_room(terms.wanted.workshop, surplus)
    and stock.has_room(terms.offered.workshop, -surplus)
}
