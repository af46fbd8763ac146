// One negotiation between two workshops: an offer, and the counteroffers that replace it.
import server/store
import ./names { Workshop }
import ./refusal { Refusal }
import ./terms { Terms }

// Both count from 1. The first offer is revision 1, and each counteroffer is the next.
pub type OfferId = distinct Int
pub type Revision = distinct Int

pub type Ending =
  | settled
  | expired
  | withdrawn(by: Workshop)
  | slab_traded       // Another swap took one of its slabs.
  | slab_delisted     // One of its slabs was taken off the exchange.
  | workshop_removed  // The server started without one of its two workshops.
  | link_broken       // Another offer of its link ended unsettled.

// Offers that settle together or not at all. They're opened at once, so their numbers are
// consecutive.
pub data Link { first: OfferId, last: OfferId }

pub spec fn Link.has(self, id: OfferId) -> Bool { Int(@first) <= Int(id) <= Int(@last) }

// Returns the link's offers in order.
pub fn Link.offers(self) -> List<OfferId> {
  claim every id: OfferId { result.has(id) == @has(id) }

  List.filled_by(Int(@last) - Int(@first) + 1, i => OfferId(Int(@first) + i))
}

// Only the latest terms are kept, so no earlier ones can be settled.
pub type Negotiation {
  pub readonly opener: Workshop,
  pub readonly revision: Revision,
  pub readonly terms: Terms,
  pub readonly expires: Moment,
  pub readonly link: Link? = none,       // Its opener is the link's maker.
  pub readonly is_agreed: Bool = false,  // It's been accepted, and waits for the rest of its link.
}

pub Negotiation is store.Row

pub fn Negotiation.new(terms: Terms, expires: Moment, link: Link? = none) -> Negotiation {
  Negotiation { opener: terms.offered.workshop, revision: Revision(1), terms, expires, link }
}

pub fn Negotiation.has_expired(self, now: Moment) -> Bool { now >= @expires }

// It's between the same two workshops and in the same link, and has a higher revision unless all
// that's new is an agreement.
pub spec fn Negotiation.follows(self, earlier: Negotiation) -> Bool {
  @terms.has_party(earlier.terms.offered.workshop)
    and @terms.has_party(earlier.terms.wanted.workshop)
    and @opener == earlier.opener
    and @link == earlier.link
    and (self == earlier or self == earlier.agreed() or Int(@revision) > Int(earlier.revision))
}

// Terms in a link bind its maker if it wrote them, or has accepted them. A counteroffer that it has
// yet to answer doesn't.
pub spec fn Negotiation.binds_maker(self) -> Bool {
  @terms.offered.workshop == @opener or @is_agreed
}

// Fails unless `seen` is the latest revision, and its time hasn't run out.
fn Negotiation.check_is_current(self, seen: Revision, now: Moment) {
  if @has_expired(now) { fail Refusal.expired }
  if seen != @revision { fail Refusal.stale_terms }
}

// Replaces the terms. Either party may, but only if it has seen the latest ones.
pub fn Negotiation.counter(edit self, seen: Revision, terms: Terms, expires: Moment, now: Moment) {
  claim succeeds == (seen == old @revision and now < old @expires)

  // New terms get a new number, so an acceptance of the old ones can't be taken for them.
  claim if succeeds {
    Int(@revision) == Int(seen) + 1 and @terms == terms and @expires == expires and not @is_agreed
  }

  @check_is_current(seen, now)
  @revision = Revision(Int(@revision) + 1)
  @terms = terms
  @expires = expires
  @is_agreed = false
}

pub fn Negotiation.agreed(self) -> Negotiation { Negotiation { ..self, is_agreed: true } }

// Fails unless the caller can settle these terms now.
pub fn Negotiation.check_can_accept(self, caller: Workshop, seen: Revision, now: Moment) {
  @check_is_current(seen, now)
  if caller != @terms.wanted.workshop { fail Refusal.own_offer }
}
