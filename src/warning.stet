// Finds which of a workshop's offers a settlement would end. It goes by just that workshop's own
// offers, since the rest of someone else's link is private.
import ./book { Book }
import ./names { Workshop }
import ./negotiation { Negotiation, OfferId }
import ./refusal { Refusal }
import ./slab_set { SlabSet }
import ./terms { Terms }

// Returns a page of the caller's offers that would end if this one settled.
pub fn list(
  book: Book,
  caller: Workshop,
  id: OfferId,
  after: OfferId?,
  limit: Size,
) -> List<(OfferId, Negotiation)> {
  asked = book.find(caller, id) else fail Refusal.no_such_offer
  if asked.ending is not none { return [] }
  rest = find(book, caller, id).filter(other => after is not some(last) or other > last)
  rest.first_items(limit)
    .map(other => (other, book.open.get(other) else panic("only an open offer would end")))
}

// Returns all of those offers, in the order of their numbers.
fn find(book: Book, caller: Workshop, id: OfferId) -> List<OfferId> {
  own = Set.of(book.open.all_with_key(it => it.party, caller).keys())
  settling = book.with_links([id])
  swaps = book.terms_of(settling.filter(other => own.has(other)))

  // Comparing each offer's lots with each of a link's would keep other workshops waiting.
  traded = SlabSet.of(swaps.flat_map(swap => swap.offered.lots + swap.wanted.lots))
  losing_a_slab = own.keys().filter(other => {
    not settling.has(other) and book.open.read(other, open => names_any(open.terms, traded)) == true
  })

  book.with_links(losing_a_slab).filter(other => own.has(other))
}

fn names_any(terms: Terms, set: SlabSet) -> Bool {
  terms.offered.lots.any(lot => set.overlaps(lot))
    or terms.wanted.lots.any(lot => set.overlaps(lot))
}
