// Opens offers that settle together or not at all, and keeps apart the terms that bind their maker.
import ./book { Book }
import ./names { Workshop }
import ./negotiation { Link, Negotiation, OfferId, Revision }
import ./proposals { Proposal, feasible_terms, is_as_proposed, is_feasible }
import ./refusal { Refusal }
import ./slabs { SlabId }
import ./state { State, is_backed }
import ./stock { Stock }
import ./terms { Terms, repeat_a_slab }

// One of the offers that a LINK opens.
pub data Part { to: Workshop, proposal: Proposal }

// Opens an offer for each part. A refusal may leave some open, in a draft that's then discarded.
pub fn open_link(
  edit state: State,
  workshops: [Text],
  caller: Workshop,
  parts: [Part],
  now: Moment,
) -> Link {
  claim if succeeds { state.keeps_rules(old state) }
  claim identical(state.stock, (old state).stock)

  // Unless a quota comes first, it's refused for its first part that couldn't be settled, or else
  // if a slab is in two parts.
  spec stock = (old state).stock
  spec are_sound = every part in parts { is_sound(stock, workshops, caller, part) }
  claim if succeeds { are_sound and are_parts_apart(parts) }
  claim if fails why and why is not :too_many_offers {
    if are_sound {
      why is :repeated_slab and not are_parts_apart(parts)
    } else {
      any i in 0..parts.size {
        (every j in 0..i { is_sound(stock, workshops, caller, parts[j]) })
          and refusal_of(stock, workshops, caller, parts[i]) == why
      }
    }
  }

  claim never fails :expired | :withdrawn | :settled

  // The parts get the next numbers, in order, just as they were proposed.
  claim if succeeds {
    Int(result.first) == (old state).book.offer_count() + 1
      and Int(result.last) == (old state).book.offer_count() + parts.size
  }

  claim if succeeds {
    every id: OfferId {
      if result.has(id) {
        part = parts[Int(id) - Int(result.first)]
        (old state).book.open.row(id) is none
          and state.book.open.row(id) is some(open)
          and is_opened_for(open, caller, part, result, now)
      } else {
        state.book.is_unchanged((old state).book, id)
      }
    }
  }

  first = state.book.next_id()
  link = Link { first, last: OfferId(Int(first) + parts.size - 1) }
  var swaps = List<Terms>()
  for done, part in parts {
    invariant state.book.keeps_rules((old state).book)
    invariant swaps.size == done and state.book.offer_count() == Int(first) + done - 1
    invariant every i in 0..done {
      is_sound(state.stock, workshops, caller, parts[i])
        and is_as_proposed(swaps[i], caller, parts[i].to, parts[i].proposal)
        and is_backed(swaps[i], state.stock)
    }

    invariant every id: OfferId {
      at = Int(id) - Int(first)
      if 0 <= at < done {
        (old state).book.open.row(id) is none
          and state.book.open.row(id) is some(open)
          and is_opened_for(open, caller, parts[at], link, now)
          and open.terms == swaps[at]
          and state.book.is_settled(id) == (old state).book.is_settled(id)
      } else {
        state.book.is_unchanged((old state).book, id)
      }
    }

    spec so_far = state.book
    if not workshops.has(part.to) { fail Refusal.no_such_workshop }
    terms = feasible_terms(state.stock, caller, part.to, part.proposal)
    _ = state.book.add(Negotiation(terms, now + part.proposal.lifetime, link))
    swaps.push(terms)
    proof book.changes_combine((old state).book, so_far, state.book)
  }

  prove every i in 0..parts.size, slab: SlabId { swaps[i].has(slab) == parts[i].has(slab) }
  if repeat_a_slab(swaps) { fail Refusal.repeated_slab }
  link
}

spec fn is_sound(stock: Stock, workshops: [Text], maker: Workshop, part: Part) -> Bool {
  workshops.has(part.to) and is_feasible(stock, maker, part.to, part.proposal)
}

// Why this part would be refused as an OFFER, apart from the quotas. Only claims call this.
fn refusal_of(stock: Stock, workshops: [Text], maker: Workshop, part: Part) -> Refusal? {
  claim (result is none) == is_sound(stock, workshops, maker, part)

  if not workshops.has(part.to) { return :no_such_workshop }
  _ = feasible_terms(stock, maker, part.to, part.proposal) catch why { return why }
  none
}

spec fn Part.has(self, slab: SlabId) -> Bool {
  (any lot in @proposal.offered { lot.has(slab) }) or any lot in @proposal.wanted { lot.has(slab) }
}

spec fn are_parts_apart(parts: [Part]) -> Bool {
  every i in 0..parts.size, j in 0..i, slab: SlabId {
    not (parts[j].has(slab) and parts[i].has(slab))
  }
}

spec fn is_opened_for(
  open: Negotiation,
  maker: Workshop,
  part: Part,
  link: Link,
  now: Moment,
) -> Bool {
  is_as_proposed(open.terms, maker, part.to, part.proposal)
    and open.expires == now + part.proposal.lifetime
    and open.revision == Revision(1)
    and open.opener == maker
    and open.link == link
    and not open.is_agreed
}

// A link's maker can't be bound to give or take a slab twice. Refusing anyone else for that would
// reveal the link's other terms.
pub fn check_maker_repeats_none(
  book: Book,
  caller: Workshop,
  id: OfferId,
  negotiation: Negotiation,
) {
  if caller == negotiation.opener and book.overlaps_binding_terms(id, negotiation.terms) {
    fail Refusal.repeated_slab
  }
}

pub spec fn is_makers_repeat(book: Book, caller: Workshop, id: OfferId, terms: Terms) -> Bool {
  book.open.row(id)?.opener == caller and not book.avoids_binding_terms(id, terms)
}
