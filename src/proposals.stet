// Turns what a workshop proposes into terms, for an offer, a counteroffer or a part of a link.
import ./names { Workshop }
import ./settlement { can_give }
import ./slabs { Run }
import ./state { is_backed }
import ./stock { Stock }
import ./terms { Side, Terms }

// New terms as their writer sends them. They can be accepted until `lifetime` has passed.
pub data Proposal { offered: List<Run>, wanted: List<Run>, lifetime: Duration }

// Fails unless the swap could be settled as the stock now stands.
pub fn feasible_terms(stock: Stock, from: Workshop, to: Workshop, proposal: Proposal) -> Terms {
  claim succeeds == is_feasible(stock, from, to, proposal)
  claim if succeeds {
    is_backed(result, stock) and is_as_proposed(result, from, to, proposal)
  }

  terms = Terms(Side(from, proposal.offered), Side(to, proposal.wanted))
  stock.check_can_give(from, terms.offered.slabs())
  stock.check_can_give(to, terms.wanted.slabs())
  terms
}

pub spec fn is_feasible(stock: Stock, writer: Workshop, to: Workshop, proposal: Proposal) -> Bool {
  offered = Side { workshop: writer, lots: proposal.offered }
  wanted = Side { workshop: to, lots: proposal.wanted }
  writer != to
    and offered.is_well_formed()
    and wanted.is_well_formed()
    and can_give(stock, offered)
    and can_give(stock, wanted)
}

pub spec fn is_as_proposed(
  terms: Terms,
  writer: Workshop,
  to: Workshop,
  proposal: Proposal,
) -> Bool {
  terms.offered.workshop == writer
    and terms.offered.lots == proposal.offered
    and terms.wanted.workshop == to
    and terms.wanted.lots == proposal.wanted
}
