// What's claimed of a warning. None of this runs.
part of warning

// ## What a warning has in it

pub spec fn is_warned(book: Book, caller: Workshop, id: OfferId, other: OfferId) -> Bool {
  is_own(book, caller, other) and any losing: OfferId {
    loses_a_slab(book, caller, id, losing) and (losing == other or book.is_linked(losing, other))
  }
}

spec fn is_own(book: Book, caller: Workshop, id: OfferId) -> Bool {
  book.open.row(id) is some(open) and open.terms.has_party(caller)
}

spec fn settles_with(book: Book, id: OfferId, other: OfferId) -> Bool {
  other == id or book.is_linked(id, other)
}

// The caller can see that this slab would change hands.
spec fn is_traded(book: Book, caller: Workshop, id: OfferId, slab: SlabId) -> Bool {
  any settling: OfferId {
    settles_with(book, id, settling)
      and is_own(book, caller, settling)
      and book.open.row(settling) is some(open)
      and open.terms.has(slab)
  }
}

spec fn loses_a_slab(book: Book, caller: Workshop, id: OfferId, other: OfferId) -> Bool {
  is_own(book, caller, other)
    and not settles_with(book, id, other)
    and book.open.row(other) is some(open)
    and any slab: SlabId { open.terms.has(slab) and is_traded(book, caller, id, slab) }
}

// This offer is open, and the caller has two or more that are, with one in another workshop's link.
pub spec fn may_miss(book: Book, caller: Workshop, id: OfferId) -> Bool {
  is_own(book, caller, id)
    and (any other: OfferId { other != id and is_own(book, caller, other) })
    and any other: OfferId {
      is_own(book, caller, other) and not sees_whole(book, caller, other)
    }
}

// Other workshops' negotiations make no difference to it.
pub proof fn goes_by_own_offers(a: Book, b: Book, caller: Workshop, id: OfferId) {
  require a.is_same_for(b, caller), a.open.row(id) == b.open.row(id)
  claim every other: OfferId {
    is_warned(a, caller, id, other) == is_warned(b, caller, id, other)
  }

  claim may_miss(a, caller, id) == may_miss(b, caller, id)
}

// A workshop is warned of each of its offers that shares a slab with this one, outside of its link.
pub proof fn shared_slab_is_warned(book: Book, caller: Workshop, id: OfferId, other: OfferId) {
  claim if book.open.row(id) is some(asked)
      and book.open.row(other) is some(open)
      and asked.terms.has_party(caller)
      and open.terms.has_party(caller)
      and other != id
      and not book.is_linked(id, other)
      and not open.terms.is_apart_from(asked.terms) {
    is_warned(book, caller, id, other)
  }
}

// ## How it compares with what an acceptance then does

pub fn accept_after_warning(
  edit state: State,
  acceptor: Workshop,
  id: OfferId,
  seen: Revision,
  now: Moment,
) -> Acceptance {
  spec before = (old state).book

  // Every offer that a workshop is warned of really ends, and isn't one of those that settle.
  claim if (old state).is_valid() and succeeds and result is :settled {
    every caller: Workshop, other: OfferId {
      if is_warned(before, caller, id, other) {
        state.book.has_ended(before, other, :slab_traded)
          or state.book.has_broken(before, other, now)
      }
    }
  }

  // None of its offers ends unsettled without a warning, unless someone else's link is involved.
  claim if (old state).is_valid() and succeeds and result is :settled {
    every caller: Workshop, other: OfferId {
      if sees_whole(before, caller, id) and sees_whole(before, caller, other) {
        is_warned(before, caller, id, other)
          or state.book.is_unchanged(before, other)
          or state.book.is_settled(other)
      }
    }
  }

  // A warning that isn't partial misses nothing.
  claim if (old state).is_valid() and succeeds and result is :settled {
    every caller: Workshop, other: OfferId {
      if is_own(before, caller, id)
          and is_own(before, caller, other)
          and not may_miss(before, caller, id) {
        is_warned(before, caller, id, other)
          or state.book.is_unchanged(before, other)
          or state.book.is_settled(other)
      }
    }
  }

  ids: List<OfferId> = if state.book.open.get(id)?.link is some(link) {
    link.offers()
  } else {
    [id]
  }

  acceptance = accepting.accept(edit state, acceptor, id, seen, now)
  if acceptance is :settled {
    proof warning_comes_true(before, state.book, id, ids, now)
    proof warning_misses_nothing(before, state.book, id, ids, now)
  }

  acceptance
}

// It's an ordinary offer of the caller's, or is in a link that the caller made.
spec fn sees_whole(book: Book, caller: Workshop, id: OfferId) -> Bool {
  book.open.row(id) is some(open)
    and open.terms.has_party(caller)
    and (open.link is none or open.opener == caller)
}

// `ids` are this offer and the rest of its link.
spec fn is_settlement_of(
  before: Book,
  after: Book,
  id: OfferId,
  ids: [OfferId],
  now: Moment,
) -> Bool {
  before.links_are_whole()
    and has_settled(before, after, ids, now)
    and every other: OfferId { ids.has(other) == settles_with(before, id, other) }
}

proof fn warning_comes_true(before: Book, after: Book, id: OfferId, ids: [OfferId], now: Moment) {
  claim every caller: Workshop, other: OfferId {
    if is_settlement_of(before, after, id, ids, now) and is_warned(before, caller, id, other) {
      after.has_ended(before, other, :slab_traded) or after.has_broken(before, other, now)
    }
  }
}

proof fn warning_misses_nothing(
  before: Book,
  after: Book,
  id: OfferId,
  ids: [OfferId],
  now: Moment,
) {
  claim every caller: Workshop, other: OfferId {
    if is_settlement_of(before, after, id, ids, now)
        and sees_whole(before, caller, id)
        and sees_whole(before, caller, other) {
      is_warned(before, caller, id, other)
        or after.is_unchanged(before, other)
        or after.is_settled(other)
    }
  }
}
