// Finds which of a workshop's offers a settlement would end. It goes by just that workshop's own
// offers, since the rest of someone else's link is private.
import ./book { Book }
import ./names { Workshop }
import ./negotiation { Negotiation, OfferId }
import ./refusal { Refusal }

// Returns a page of the caller's offers that would end if this one settled.
pub fn list(
  book: Book,
  caller: Workshop,
  id: OfferId,
  after: OfferId?,
  limit: Size,
) -> List<(OfferId, Negotiation)> {
  asked = book.find(caller, id) else fail Refusal.no_such_offer
  if asked.ending is not none { return [] }
  rest = find(book, caller, id).filter(other => after is not some(last) or other > last)
  rest.first_items(limit)
    .map(other => (other, book.open.get(other) else panic("only an open offer would end")))
}

// Returns all of those offers, in the order of their numbers.
fn find(book: Book, caller: Workshop, id: OfferId) -> List<OfferId> {
  own = Set.of(book.open.all_with_key(it => it.party, caller).keys())
  settling = book.with_links([id])
  swaps = book.terms_of(settling.filter(other => own.has(other)))
  losing_a_slab = own.keys().filter(other => {
    not settling.has(other)
      and book.open.get(other) is some(open)
      and swaps.any(swap => swap.shares_slab(open.terms))
  })

  book.with_links(losing_a_slab).filter(other => own.has(other))
}
