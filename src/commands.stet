// The requests that change something.
import ./accepting
import ./endings
import ./linking
import ./names { Workshop }
import ./negotiation { Negotiation, OfferId, Revision }
import ./offering
import ./protocol { Command }
import ./refusal { Refusal }
import ./removal { has_none_stranded }
import ./replies
import ./slabs { SlabId }
import ./state { State }

// How a command ends if it has something to save. One that's too late for its offer saves the
// expiry, so that the offer can't come back if the clock does.
pub type Outcome = done(reply: Text) | too_late(why: Refusal)

// Call this once the change is saved, since a failure inside the change would discard it.
pub fn Outcome.reply(self) -> Text {
  match self {
    :done(reply) => reply
    :too_late(why) => fail why
  }
}

// Carries out a command for a workshop that has signed in. `workshops` are those that have a token.
pub fn run(
  edit state: State,
  workshops: [Text],
  caller: Workshop,
  command: Command,
  now: Moment,
) -> Outcome {
  claim if succeeds { state.keeps_rules(old state) }

  // No request raises a workshop's stock past the limit.
  claim if succeeds { state.stock.keeps_limit((old state).stock) }

  // Without a swap, nobody can take another workshop's slab, delist it or change its protection.
  claim every slab: SlabId {
    if command is not :accept(_, _) and (old state).stock.slabs.row(slab) is some(was) {
      was.holder == caller or state.stock.slabs.row(slab) == was
    }
  }

  // Even with one, a workshop only loses a slab that it's still offering to the caller, or gives in
  // an agreed offer that's linked to the caller's.
  claim every slab: SlabId {
    if succeeds
        and (old state).stock.holder(slab) is some(holder)
        and holder != caller
        and state.stock.holder(slab) != holder {
      command is :accept(id, _)
        and (old state).book.open.row(id) is some(open)
        and open.terms.wanted.workshop == caller
        and now < open.expires
        and ((open.terms.offered.workshop == holder and open.terms.offered.has(slab))
          or any other: OfferId {
            (old state).book.is_linked(id, other)
              and (old state).book.open.row(other) is some(linked)
              and linked.is_agreed
              and now < linked.expires
              and linked.terms.has(slab)
              and linked.terms.has_party(holder)
          })
    }
  }

  // An offer only settles in time, and on terms that the workshop they were put to has accepted.
  claim every id: OfferId {
    if succeeds
        and (old state).is_valid()
        and (old state).book.open.row(id) is some(was)
        and state.book.is_settled(id) {
      now < was.expires and (was.is_agreed or accepts(caller, command, id, was))
    }
  }

  // The server starts with no negotiation of a removed workshop's, and no command opens one. So
  // such a workshop neither gains nor loses a slab.
  spec is_among_members = workshops.has(caller) and has_none_stranded((old state).book, workshops)
  claim if succeeds and is_among_members { has_none_stranded(state.book, workshops) }
  claim every slab: SlabId, removed: Workshop {
    if succeeds and is_among_members and not workshops.has(removed) {
      (state.stock.holder(slab) == removed) == ((old state).stock.holder(slab) == removed)
    }
  }

  // A run stays protected, even through a swap, until its holder lifts that or delists it.
  claim every slab: SlabId {
    if succeeds and (old state).stock.protected_run(slab) is some(protected) {
      state.stock.protected_run(slab) == protected
        or (command is :unprotect(_) | :delist(_) and (old state).stock.holder(slab) == caller)
    }
  }

  // Nobody can write terms in another workshop's name, give its terms a new deadline or agree for
  // it. New terms aren't agreed.
  claim every id: OfferId {
    if succeeds
        and state.book.open.row(id) is some(open)
        and (old state).book.open.row(id) != open {
      if open.is_agreed {
        (old state).book.open.row(id) is some(was)
          and accepts(caller, command, id, was)
          and open == was.agreed()
      } else {
        open.terms.offered.workshop == caller
      }
    }
  }

  // Without a swap, nobody can change a negotiation between two others, or end one that isn't
  // linked to its own.
  claim every id: OfferId {
    if succeeds
        and (old state).is_valid()
        and command is not :accept(_, _)
        and (old state).book.open.row(id) is some(was) {
      was.terms.has_party(caller)
        or state.book.open.row(id) == was
        or (state.book.open.row(id) is none and any own: OfferId {
          (old state).book.is_linked(own, id) and (old state).book.news(caller, own) is not none
        })
    }
  }

  // A workshop is only told that an offer is over if its ending is saved, and so can't be undone.
  claim if (old state).is_valid() and fails :expired | :withdrawn | :settled {
    command is :counter(id, _, _) | :accept(id, _) | :withdraw(id)
      and (old state).book.news(caller, id) is some(:ended(_, _))
  }

  // A command is too late exactly when the caller's offer is open, and past its deadline or another
  // in its link.
  claim (succeeds and result is :too_late(_))
    == (command is :counter(id, _, _) | :accept(id, _) | :withdraw(id)
      and (old state).book.news(caller, id) is some(:proposed(_, was))
      and (was.expires <= now or (old state).book.is_link_overdue(id, now)))

  claim if succeeds and result is :too_late(why) {
    command is :counter(id, _, _) | :accept(id, _) | :withdraw(id)
      and (old state).book.open.row(id) is some(was)
      and if was.expires <= now {
        why is :expired and state.book.has_ended((old state).book, id, :expired)
      } else {
        why is :withdrawn
          and (not (old state).is_valid()
            or state.book.has_ended((old state).book, id, :link_broken))
      }
  }

  if command is :counter(id, _, _) | :accept(id, _) | :withdraw(id)
      and state.book.find_overdue(caller, id, now) is some(overdue) {
    endings.expire(edit state, overdue, now)
    return :too_late(if overdue == id { :expired } else { :withdrawn })
  }

  // This step makes the proof quick.
  prove if state.is_valid() and command is :counter(id, _, _) | :accept(id, _) | :withdraw(id) {
    state.book.why_not_open(caller, id) is :no_such_offer
      or state.book.news(caller, id) is some(:ended(_, _))
  }

  match command {
    :list(run) => state.stock.list(caller, run)
    :delist(run) => endings.delist(edit state, caller, run, now)
    :protect(run) => state.stock.protect(caller, run)
    :unprotect(run) => state.stock.unprotect(caller, run)
    :offer(to, proposal) => {
      if not workshops.has(to) { fail Refusal.no_such_workshop }
      id = offering.offer(edit state, caller, to, proposal, now)
      return :done(replies.proposed(id, Revision(1)))
    }
    :link(parts) =>
      return :done(replies.linked(linking.open_link(edit state, workshops, caller, parts, now)))
    :counter(id, seen, proposal) => {
      revision = offering.counter(edit state, caller, id, seen, proposal, now)
      return :done(replies.proposed(id, revision))
    }
    :accept(id, seen) => {
      if accepting.accept(edit state, caller, id, seen, now) is :waiting {
        return :done(replies.waiting)
      }
    }
    :withdraw(id) => endings.withdraw(edit state, caller, id, now)
  }

  :done(replies.ok)
}

// The workshop that these terms were put to is accepting them.
spec fn accepts(caller: Workshop, command: Command, id: OfferId, open: Negotiation) -> Bool {
  command == :accept(id, open.revision) and caller == open.terms.wanted.workshop
}
