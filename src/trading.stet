// The steps of a trade, which tie the negotiations to the stock.
import ./names { Workshop }
import ./negotiation { Negotiation, OfferId, Revision }
import ./refusal { Refusal }
import ./slabs { Run }
import ./state { State }
import ./stock { Stock }
import ./terms { Side, Terms }

// New terms as their writer sends them. They can be accepted until `lifetime` has passed.
pub data Proposal { offered: List<Run>, wanted: List<Run>, lifetime: Duration }

pub fn offer(
  edit state: State,
  caller: Workshop,
  to: Workshop,
  proposal: Proposal,
  now: Moment,
) -> OfferId {
  terms = feasible_terms(state.stock, caller, to, proposal)
  state.book.add(Negotiation(terms, now + proposal.lifetime))
}

// Returns the revision of the new terms.
pub fn counter(
  edit state: State,
  caller: Workshop,
  id: OfferId,
  seen: Revision,
  proposal: Proposal,
  now: Moment,
) -> Revision {
  var negotiation = state.book.find_open(caller, id)
  terms = feasible_terms(state.stock, caller, negotiation.terms.other_party(caller), proposal)
  negotiation.counter(seen, terms, now + proposal.lifetime, now)
  state.book.revise(id, negotiation)
  negotiation.revision
}

// Either party can walk away, whoever wrote the latest terms.
pub fn withdraw(edit state: State, caller: Workshop, id: OfferId, now: Moment) {
  if state.book.find_open(caller, id).has_expired(now) { fail Refusal.expired }
  state.book.end(id, :withdrawn(caller))
}

// Fails unless the swap could be settled as the stock now stands.
fn feasible_terms(stock: Stock, from: Workshop, to: Workshop, proposal: Proposal) -> Terms {
  terms = Terms(Side(from, proposal.offered), Side(to, proposal.wanted))
  stock.check_can_give(from, terms.offered.slabs())
  stock.check_can_give(to, terms.wanted.slabs())
  terms
}
