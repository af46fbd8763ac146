// One negotiation between two workshops: an offer, and the counteroffers that replace it.
import server/store
import ./names { Workshop }
import ./terms { Terms }

// Both count from 1. The first offer is revision 1, and each counteroffer is the next.
pub type OfferId = distinct Int
pub type Revision = distinct Int

// Only the latest terms are kept, so no earlier ones can be settled.
pub type Negotiation {
  pub readonly opener: Workshop,
  pub readonly revision: Revision,
  pub readonly terms: Terms,
  pub readonly expires: Moment,
}

pub Negotiation is store.Row

pub fn Negotiation.new(terms: Terms, expires: Moment) -> Negotiation {
  Negotiation { opener: terms.offered.workshop, revision: Revision(1), terms, expires }
}
