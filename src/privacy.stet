// Proves that a reply doesn't depend on other workshops' negotiations. Nothing calls this code.
import ./commands
import ./linking { Part }
import ./names { Workshop }
import ./negotiation { OfferId, Revision }
import ./proposals { Proposal }
import ./protocol { Command, Query }
import ./queries
import ./refusal { Refusal }
import ./settlement { is_clear }
import ./slabs { Run }
import ./state { State }
import ./terms { Side, Terms }
import ./warning

// All that a request is run with, apart from the state.
pub data Call { workshops: List<Text>, caller: Workshop, now: Moment }

type Answer = replied(Text) | refused(Refusal)

fn Call.ask(self, state: State, query: Query) -> Answer {
  reply = queries.run(state, @workshops, @caller, query) catch why { return :refused(why) }
  :replied(reply)
}

fn Call.send(self, state: State, command: Command) -> Answer {
  var draft = copy state

  // allow(lost-edit): only the reply is compared
  reply = commands.run(edit draft, @workshops, @caller, command, @now).reply() catch why {
    return :refused(why)
  }

  :replied(reply)
}

// The two states may differ in any way in the negotiations that the caller isn't a party to.
spec fn look_alike(a: State, b: State, caller: Workshop) -> Bool {
  a.is_valid()
    and b.is_valid()
    and identical(a.stock, b.stock)
    and a.book.is_same_for(b.book, caller)
}

// The exceptions: an offer's number counts everyone's offers, and an offer is refused if the other
// workshop has no room.
spec fn offer_can_tell(a: State, b: State, caller: Workshop, to: Workshop) -> Bool {
  a.book.offer_count() != b.book.offer_count()
    or a.book.has_room(caller, to) != b.book.has_room(caller, to)
}

// The caller is a party to this offer, which is in a link that another workshop made.
spec fn is_guest(state: State, caller: Workshop, id: OfferId) -> Bool {
  state.book.open.row(id) is some(open)
    and open.terms.has_party(caller)
    and open.link is not none
    and open.opener != caller
}

// Such a workshop is refused once a deadline in the link has passed.
spec fn deadline_can_tell(a: State, b: State, call: Call, id: OfferId) -> Bool {
  is_guest(a, call.caller, id)
    and a.book.is_link_overdue(id, call.now) != b.book.is_link_overdue(id, call.now)
}

// Its acceptance also shows whether the rest of the link is agreed, and if so whether it's blocked.
spec fn accepting_can_tell(a: State, b: State, call: Call, id: OfferId) -> Bool {
  is_guest(a, call.caller, id)
    and a.book.open.row(id)?.link is some(link)
    and (a.book.is_rest_agreed(id) != b.book.is_rest_agreed(id)
      or (a.book.is_rest_agreed(id)
        and is_clear(a.stock, a.book.terms_of(link.offers()))
          != is_clear(b.stock, b.book.terms_of(link.offers()))))
}

// A proof doesn't know which rows are on a page, so OFFERS has just the claim on Book.list_open.
pub fn query_reveals_nothing(a: State, b: State, call: Call, query: Query) -> ProofOnly<Bool>
    fails nothing {
  claim result

  is_same = match query {
    :show(id) => same_show(a, b, call, id)
    :show_link(id) => same_show_link(a, b, call, id)
    :conflicts(id, after) => same_conflicts(a, b, call, id, after)
    else => call.ask(a, query) == call.ask(b, query)
  }

  proof_only(is_same or not look_alike(a, b, call.caller) or query is :offers(_))
}

pub fn command_reveals_nothing(a: State, b: State, call: Call, command: Command) -> ProofOnly<Bool>
    fails nothing {
  claim result

  // The prover follows one kind of command at a time.
  is_same = match command {
    :list(run) => same_list(a, b, call, run)
    :delist(run) => same_delist(a, b, call, run)
    :protect(run) => same_protect(a, b, call, run)
    :unprotect(run) => same_unprotect(a, b, call, run)
    :offer(to, proposal) => same_offer(a, b, call, to, proposal)
    :link(parts) => same_link(a, b, call, parts)
    :counter(id, seen, proposal) => same_counter(a, b, call, id, seen, proposal)
    :accept(id, seen) => same_accept(a, b, call, id, seen)
    :withdraw(id) => same_withdraw(a, b, call, id)
  }

  proof_only(
    is_same
      or not look_alike(a, b, call.caller)
      or (command is :offer(to, _) and offer_can_tell(a, b, call.caller, to))
      or (command is :link(_) and a.book.offer_count() != b.book.offer_count())
      or (command is :counter(id, _, _) | :accept(id, _) | :withdraw(id)
        and deadline_can_tell(a, b, call, id))
      or (command is :accept(id, _) and accepting_can_tell(a, b, call, id))
  )
}

fn same_show(a: State, b: State, call: Call, id: OfferId) -> Bool {
  claim if look_alike(a, b, call.caller) { result }

  call.ask(a, :show(id)) == call.ask(b, :show(id))
}

fn same_show_link(a: State, b: State, call: Call, id: OfferId) -> Bool {
  claim if look_alike(a, b, call.caller) { result }

  prove if look_alike(a, b, call.caller) {
    every other: OfferId {
      a.book.standing(call.caller, other) == b.book.standing(call.caller, other)
    }
  }

  prove if look_alike(a, b, call.caller) {
    identical(a.book.link_standings(call.caller, id), b.book.link_standings(call.caller, id))
  }

  call.ask(a, :show_link(id)) == call.ask(b, :show_link(id))
}

fn same_conflicts(a: State, b: State, call: Call, id: OfferId, after: OfferId?) -> Bool {
  claim if look_alike(a, b, call.caller) { result }

  spec is_answered = look_alike(a, b, call.caller) and a.book.standing(call.caller, id) is not none
  (in_a, in_b) = (warning.find(a.book, call.caller, id), warning.find(b.book, call.caller, id))
  prove if is_answered { identical(in_a, in_b) } by {
    warning.goes_by_own_offers(a.book, b.book, call.caller, id)
    same_members_sorted(in_a, in_b, (x, y) => x < y)
  }

  page_a = warning.list(a.book, call.caller, id, after, queries.offers_per_page)
  page_b = warning.list(b.book, call.caller, id, after, queries.offers_per_page)
  prove if is_answered { identical(page_a, page_b) }
  call.ask(a, :conflicts(id, after)) == call.ask(b, :conflicts(id, after))
}

fn same_list(a: State, b: State, call: Call, run: Run) -> Bool {
  claim if look_alike(a, b, call.caller) { result }

  call.send(a, :list(run)) == call.send(b, :list(run))
}

fn same_delist(a: State, b: State, call: Call, run: Run) -> Bool {
  claim if look_alike(a, b, call.caller) { result }

  call.send(a, :delist(run)) == call.send(b, :delist(run))
}

fn same_protect(a: State, b: State, call: Call, run: Run) -> Bool {
  claim if look_alike(a, b, call.caller) { result }

  call.send(a, :protect(run)) == call.send(b, :protect(run))
}

fn same_unprotect(a: State, b: State, call: Call, run: Run) -> Bool {
  claim if look_alike(a, b, call.caller) { result }

  call.send(a, :unprotect(run)) == call.send(b, :unprotect(run))
}

fn same_offer(a: State, b: State, call: Call, to: Workshop, proposal: Proposal) -> Bool {
  claim if look_alike(a, b, call.caller) and not offer_can_tell(a, b, call.caller, to) { result }

  (in_a, in_b) = (call.send(a, :offer(to, proposal)), call.send(b, :offer(to, proposal)))

  // An offer reads no negotiation, so its proof needs just the stock to be the same.
  prove if identical(a.stock, b.stock) and not offer_can_tell(a, b, call.caller, to) {
    in_a == in_b
  }

  in_a == in_b
}

// As for an offer, too_many_offers is an exception, so here it counts as the same as any reply.
fn same_link(a: State, b: State, call: Call, parts: List<Part>) -> Bool {
  claim if look_alike(a, b, call.caller) and a.book.offer_count() == b.book.offer_count() { result }

  (in_a, in_b) = (call.send(a, :link(parts)), call.send(b, :link(parts)))
  in_a == in_b or in_a == :refused(:too_many_offers) or in_b == :refused(:too_many_offers)
}

fn same_counter(
  a: State,
  b: State,
  call: Call,
  id: OfferId,
  seen: Revision,
  proposal: Proposal,
) -> Bool {
  claim if look_alike(a, b, call.caller) and not deadline_can_tell(a, b, call, id) { result }

  proof maker_sees_all(a, b, call, id)

  // These steps make the proof quick.
  spec is_hidden = look_alike(a, b, call.caller) and not deadline_can_tell(a, b, call, id)
  prove if is_hidden {
    a.book.why_not_open(call.caller, id) == b.book.why_not_open(call.caller, id)
  }

  prove if is_hidden and a.book.open.row(id) is some(open) and open.terms.has_party(call.caller) {
    b.book.open.row(id) == open
      and a.book.is_link_overdue(id, call.now) == b.book.is_link_overdue(id, call.now)
  }

  prove if look_alike(a, b, call.caller)
      and a.book.open.row(id) is some(open)
      and open.opener == call.caller
      and open.terms.has_party(call.caller) {
    terms = Terms {
      offered: Side { workshop: call.caller, lots: proposal.offered },
      wanted: Side { workshop: open.terms.other_party(call.caller), lots: proposal.wanted },
    }

    a.book.avoids_binding_terms(id, terms) == b.book.avoids_binding_terms(id, terms)
  }

  call.send(a, :counter(id, seen, proposal)) == call.send(b, :counter(id, seen, proposal))
}

fn same_accept(a: State, b: State, call: Call, id: OfferId, seen: Revision) -> Bool {
  claim if look_alike(a, b, call.caller)
      and not deadline_can_tell(a, b, call, id)
      and not accepting_can_tell(a, b, call, id) {
    result
  }

  proof maker_sees_all(a, b, call, id)
  spec is_hidden = look_alike(a, b, call.caller)
    and not deadline_can_tell(a, b, call, id)
    and not accepting_can_tell(a, b, call, id)
  prove if is_hidden {
    a.book.why_not_open(call.caller, id) == b.book.why_not_open(call.caller, id)
  }

  prove if is_hidden and a.book.open.row(id) is some(open) and open.terms.has_party(call.caller) {
    b.book.open.row(id) == open
      and a.book.is_link_overdue(id, call.now) == b.book.is_link_overdue(id, call.now)
      and a.book.is_rest_agreed(id) == b.book.is_rest_agreed(id)
      and (open.opener != call.caller
        or a.book.avoids_binding_terms(id, open.terms)
          == b.book.avoids_binding_terms(id, open.terms))
  }

  prove if is_hidden
      and a.book.open.row(id) is some(open)
      and open.link is some(link)
      and open.opener == call.caller {
    if link.offers() returns ids
        and a.book.terms_of(ids) returns in_a
        and b.book.terms_of(ids) returns in_b {
      identical(in_a, in_b)
    }
  }

  call.send(a, :accept(id, seen)) == call.send(b, :accept(id, seen))
}

fn same_withdraw(a: State, b: State, call: Call, id: OfferId) -> Bool {
  claim if look_alike(a, b, call.caller) and not deadline_can_tell(a, b, call, id) { result }

  proof maker_sees_all(a, b, call, id)
  call.send(a, :withdraw(id)) == call.send(b, :withdraw(id))
}

// A link's maker is a party to all of its offers, so it needs no exception.
proof fn maker_sees_all(a: State, b: State, call: Call, id: OfferId) {
  claim if look_alike(a, b, call.caller)
      and a.book.open.row(id) is some(open)
      and open.opener == call.caller
      and open.terms.has_party(call.caller) {
    every other: OfferId {
      a.book.is_linked(id, other) == b.book.is_linked(id, other)
        and (not a.book.is_linked(id, other) or a.book.open.row(other) == b.book.open.row(other))
    }
  }
}
