// Finds which of a workshop's offers a settlement would end. It goes by just that workshop's own
// offers, since the rest of someone else's link is private.
part warning_rules

import ./accepting { Acceptance }
import ./book { Book, is_ascending }
import ./names { Workshop }
import ./negotiation { Negotiation, OfferId, Revision }
import ./settlement { has_settled }
import ./slab_set { SlabSet }
import ./slabs { SlabId }
import ./state { State }
import ./terms { Terms }

// Returns a page of the caller's offers that would end if this one of its own settled.
pub fn list(
  book: Book,
  caller: Workshop,
  id: OfferId,
  after: OfferId?,
  limit: Size,
) -> List<(OfferId, Negotiation)> {
  spec ids = page(find(book, caller, id), after, limit)
  claim result.size == ids.size
  claim every i in 0..ids.size {
    result[i].0 == ids[i] and book.open.row(ids[i]) == result[i].1
  }

  // An offer that has ended has no conflicts.
  claim if book.open.row(id) is none { result.is_empty() }

  page(find(book, caller, id), after, limit)
    .map(other => (other, book.open.get(other) else panic("only an open offer would end")))
}

// Whether the warning for this offer of the caller's may leave out one that would end. Saying
// whether it really does would reveal the rest of someone else's link.
pub fn is_partial(book: Book, caller: Workshop, id: OfferId) -> Bool {
  claim result == may_miss(book, caller, id)

  own = book.open.all_with_key(it => it.party, caller).keys()
  prove every other: OfferId { own.has(other) == is_own(book, caller, other) }
  own.has(id)
    and own.any(other => other != id)
    and own.any(other => is_in_others_link(book, caller, other))
}

// Whether this offer is in a link that another workshop made.
fn is_in_others_link(book: Book, caller: Workshop, id: OfferId) -> Bool {
  claim result
    == (book.open.row(id) is some(open) and open.link is not none and open.opener != caller)

  book.open.read(id, open => open.link is not none and open.opener != caller) == true
}

// Returns the lowest of these numbers that come after that one.
fn page(ids: [OfferId], after: OfferId?, limit: Size) -> List<OfferId> {
  claim result.size <= limit
  claim every id in result { ids.has(id) and (after is not some(last) or id > last) }
  claim if is_ascending(ids) { is_ascending(result) }

  // One is only left out if the page is full of lower ones.
  claim every id in ids {
    if is_ascending(ids) and (after is not some(last) or id > last) and not result.has(id) {
      result.size == limit and every listed in result { listed < id }
    }
  }

  ids.filter(id => after is not some(last) or id > last).first_items(limit)
}

// Returns all of the caller's offers that would end, in the order of their numbers.
pub fn find(book: Book, caller: Workshop, id: OfferId) -> List<OfferId> {
  claim every other: OfferId { result.has(other) == is_warned(book, caller, id, other) }
  claim is_ascending(result)

  own_ids = book.open.all_with_key(it => it.party, caller).keys()
  own = Set.of(own_ids)
  prove every other: OfferId { own.has(other) == is_own(book, caller, other) }
  settling = book.with_links([id])
  visible = settling.filter(other => own.has(other))
  traded = slabs_of(book, visible)
  prove every slab: SlabId { traded.has(slab) == is_traded(book, caller, id, slab) }
  rivals = own_ids.filter(other => not settling.has(other))
  prove every other: OfferId {
    rivals.has(other) == (is_own(book, caller, other) and not settles_with(book, id, other))
  }

  losing_a_slab = keep_naming(book, rivals, traded)
  prove every other: OfferId {
    losing_a_slab.has(other) == loses_a_slab(book, caller, id, other)
  }

  book.with_links(losing_a_slab).filter(other => own.has(other))
}

// Comparing each offer's lots with each of a link's would keep other workshops waiting.
fn slabs_of(book: Book, ids: [OfferId]) -> SlabSet {
  claim every slab: SlabId {
    result.has(slab) == any id in ids { book.open.row(id) is some(open) and open.terms.has(slab) }
  }

  swaps = book.terms_of(ids)
  var set = SlabSet.new()
  for done, swap in swaps {
    invariant every slab: SlabId {
      set.has(slab) == any i in 0..done { swaps[i].has(slab) }
    }

    set.add_all(swap.offered.lots)
    set.add_all(swap.wanted.lots)
  }

  set
}

// Returns those of these offers that name any slab of the set.
fn keep_naming(book: Book, ids: [OfferId], set: SlabSet) -> List<OfferId> {
  claim every id: OfferId {
    result.has(id)
      == (ids.has(id)
        and book.open.row(id) is some(open)
        and any slab: SlabId { set.has(slab) and open.terms.has(slab) })
  }

  ids.filter(id => book.open.read(id, open => names_slab_in_set(open.terms, set)) == true)
}

fn names_slab_in_set(terms: Terms, set: SlabSet) -> Bool {
  claim result == any slab: SlabId { set.has(slab) and terms.has(slab) }

  terms.offered.lots.any(lot => set.overlaps(lot))
    or terms.wanted.lots.any(lot => set.overlaps(lot))
}
