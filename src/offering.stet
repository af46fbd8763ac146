// Opens a negotiation with an offer, and replaces its terms with a counteroffer.
import ./linking { check_maker_repeats_none, is_makers_repeat }
import ./names { Workshop }
import ./negotiation { Negotiation, OfferId, Revision }
import ./proposals { Proposal, feasible_terms, is_as_proposed, is_feasible }
import ./state { State }
import ./terms { Side, Terms, partner }

pub fn offer(
  edit state: State,
  caller: Workshop,
  to: Workshop,
  proposal: Proposal,
  now: Moment,
) -> OfferId {
  claim if succeeds { state.keeps_rules(old state) }
  claim identical(state.stock, (old state).stock)

  // An offer is taken exactly when it could be settled, and the quotas allow it.
  claim succeeds
    == (is_feasible((old state).stock, caller, to, proposal)
      and (old state).book.has_room(caller, to))

  claim if succeeds {
    (old state).book.open.row(result) is none
      and state.book.open.row(result) is some(open)
      and is_as_proposed(open.terms, caller, to, proposal)
      and open.expires == now + proposal.lifetime
      and open.revision == Revision(1)
      and open.opener == caller
      and open.link is none
      and not open.is_agreed
  }

  claim if fails and is_feasible((old state).stock, caller, to, proposal) { fails :too_many_offers }

  // It gets the next number, which has never been given out before.
  claim if succeeds { Int(result) == (old state).book.offer_count() + 1 }
  claim if succeeds and (old state).is_valid() { not (old state).book.has_number(result) }
  claim every other: OfferId {
    (succeeds and other == result) or state.book.is_unchanged((old state).book, other)
  }

  terms = feasible_terms(state.stock, caller, to, proposal)
  state.book.add(Negotiation(terms, now + proposal.lifetime))
}

// Returns the revision of the new terms.
pub fn counter(
  edit state: State,
  caller: Workshop,
  id: OfferId,
  seen: Revision,
  proposal: Proposal,
  now: Moment,
) -> Revision {
  claim if succeeds { state.keeps_rules(old state) }
  claim identical(state.stock, (old state).stock)

  // A counteroffer is taken exactly when a party answers the latest terms in time, with terms that
  // could be settled. A link's maker can't name a slab of another offer whose terms bind it.
  claim succeeds
    == ((old state).book.open.row(id) is some(was)
      and partner(was.terms, caller) is some(to)
      and seen == was.revision
      and now < was.expires
      and is_feasible((old state).stock, caller, to, proposal)
      and not is_makers_repeat((old state).book, caller, id, Terms {
        offered: Side { workshop: caller, lots: proposal.offered },
        wanted: Side { workshop: to, lots: proposal.wanted },
      }))

  // It's between the same two workshops, has its own deadline and the next revision, and isn't
  // agreed.
  claim if succeeds and (old state).book.open.row(id) is some(was) {
    state.book.open.row(id) is some(open)
      and partner(was.terms, caller) is some(to)
      and is_as_proposed(open.terms, caller, to, proposal)
      and open.expires == now + proposal.lifetime
      and Int(open.revision) == Int(was.revision) + 1
      and open.revision == result
      and open.opener == was.opener
      and open.link == was.link
      and not open.is_agreed
  }

  claim every other: OfferId {
    other == id or state.book.is_unchanged((old state).book, other)
  }

  // Nobody else's counteroffer takes away an answer that a link's maker could have given.
  claim every maker: Workshop, other: OfferId, answer: Terms {
    if succeeds and maker != caller and is_makers_repeat(state.book, maker, other, answer) {
      not (old state).is_valid() or is_makers_repeat((old state).book, maker, other, answer)
    }
  }

  var negotiation = state.book.find_open(caller, id)
  terms = feasible_terms(state.stock, caller, negotiation.terms.other_party(caller), proposal)
  negotiation.counter(seen, terms, now + proposal.lifetime, now)
  check_maker_repeats_none(state.book, caller, id, negotiation)
  state.book.revise(id, negotiation)
  negotiation.revision
}
