// The steps of a trade, which tie the negotiations to the stock.
import ./names { Workshop }
import ./negotiation { Negotiation, OfferId }
import ./slabs { Run }
import ./state { State }
import ./stock { Stock }
import ./terms { Side, Terms }

// New terms as their writer sends them. They can be accepted until `lifetime` has passed.
pub data Proposal { offered: List<Run>, wanted: List<Run>, lifetime: Duration }

pub fn offer(
  edit state: State,
  caller: Workshop,
  to: Workshop,
  proposal: Proposal,
  now: Moment,
) -> OfferId {
  terms = feasible_terms(state.stock, caller, to, proposal)
  state.book.add(Negotiation(terms, now + proposal.lifetime))
}

// Fails unless the swap could be settled as the stock now stands.
fn feasible_terms(stock: Stock, from: Workshop, to: Workshop, proposal: Proposal) -> Terms {
  terms = Terms(Side(from, proposal.offered), Side(to, proposal.wanted))
  stock.check_can_give(from, terms.offered.slabs())
  stock.check_can_give(to, terms.wanted.slabs())
  terms
}
