// Ends the negotiations of workshops that the operator has removed. One is "stranded" if it's open
// and has a party that isn't among `workshops`, which are those that have a token.
import server/config
import ./book { Book }
import ./names { Workshop }
import ./negotiation { OfferId }
import ./saving
import ./state { State }

// The store only takes a small change while memory is short. A link isn't split between two
// changes, so one may end a few more than this.
const endings_per_change = 100

// Fails so that the server exits, unless all of them are confirmed and their endings are saved. No
// command can open another, so this is only needed once.
pub fn end_at_startup(workshops: [Text], removed: [Text]) {
  ids = find_all_to_end(saving.certain_state(), workshops, removed) catch Unconfirmed(why) {
    // Each has its own line, since the log would cut a long list short.
    for name in why.workshops {
      Log.line("workshop {name} has open negotiations, but is in neither WORKSHOPS nor REMOVED")
    }

    fail config.exit_error(
      2,
      "nothing was ended. Correct WORKSHOPS, or confirm a removal with REMOVED=NAME,NAME",
    )
  }

  for batch in ids.chunks(endings_per_change) {
    saving.change((state, tx) => {
      tx.allow_when_full()  // The workshop may have been removed for filling the server.
      end_batch(edit state, workshops, batch, tx.now)
    }) catch failure {
      fail config.exit_error(1, "can't end the offers of removed workshops: {failure}")
    }
  }
}

pub spec fn is_stranded(book: Book, workshops: [Text], id: OfferId) -> Bool {
  book.open.row(id) is some(found)
    and any party: Workshop { found.terms.has_party(party) and not workshops.has(party) }
}

pub spec fn has_none_stranded(book: Book, workshops: [Text]) -> Bool {
  every id: OfferId { not is_stranded(book, workshops, id) }
}

// These have open negotiations and no token, and the operator hasn't confirmed their removal.
pub data Unconfirmed { workshops: List<Workshop> }

// Returns the negotiations that have to end if the server starts with just these workshops: the
// stranded ones, and the rest of their links.
pub fn find_all_to_end(state: State, workshops: [Text], removed: [Text]) -> List<OfferId> {
  claim if succeeds {
    every id: OfferId {
      result.has(id)
        == (state.book.open.row(id) is not none and any other: OfferId {
          is_stranded(state.book, workshops, other)
            and (other == id or state.book.is_linked(other, id))
        })
    }
  }

  // It fails exactly when a removal needs confirming, and names each such workshop.
  claim fails == any party: Workshop { is_unconfirmed(state.book, workshops, removed, party) }
  claim if fails why {
    every party: Workshop {
      why.workshops.has(party) == is_unconfirmed(state.book, workshops, removed, party)
    }
  }

  // No negotiation has to end unless it, or its link, has a party that the operator removed.
  claim if succeeds {
    every id in result {
      any other: OfferId, party: Workshop {
        (other == id or state.book.is_linked(other, id))
          and state.book.open.row(other) is some(open)
          and open.terms.has_party(party)
          and removed.has(party)
      }
    }
  }

  stranded = find_stranded(state.book, workshops)
  unconfirmed = parties_of(state.book, stranded)
    .filter(party => not workshops.has(party) and not removed.has(party))
  if not unconfirmed.is_empty() { fail Unconfirmed { workshops: unconfirmed } }
  state.book.with_links(stranded)
}

// Returns them in the order of their numbers.
fn find_stranded(book: Book, workshops: [Text]) -> List<OfferId> {
  claim every id: OfferId { result.has(id) == is_stranded(book, workshops, id) }

  ids = book.open.all().keys()
  ids.filter(id => book.open.get(id) is some(found) and not found.terms.is_among(workshops))
}

// Returns the workshops that are in any of these open negotiations, once each.
fn parties_of(book: Book, ids: [OfferId]) -> List<Workshop> {
  claim every party: Workshop {
    result.has(party) == any id in ids {
      book.open.row(id) is some(open) and open.terms.has_party(party)
    }
  }

  parties = ids.flat_map(id => {
    book.open.get(id)?.terms.parties()
      else panic("only an open negotiation's parties are asked for")
  })

  Set.of(parties).keys()
}

spec fn is_unconfirmed(book: Book, workshops: [Text], removed: [Text], party: Workshop) -> Bool {
  not workshops.has(party) and not removed.has(party) and any id: OfferId {
    book.open.row(id) is some(open) and open.terms.has_party(party)
  }
}

// Ends any of these negotiations that's still open, and the rest of its link. Each has a party that
// isn't in `workshops`, or is linked to one that has.
pub fn end_batch(edit state: State, workshops: [Text], ids: [OfferId], now: Moment) {
  claim state.keeps_rules(old state)
  claim identical(state.stock, (old state).stock)
  claim every id: OfferId {
    if (old state).book.goes_with(ids, id) {
      has_ended_for_removal((old state).book, state.book, workshops, id, now)
    } else {
      state.book.is_unchanged((old state).book, id)
    }
  }

  state.book.end_with_links(ids, now, (_, open) => {
    if open.terms.is_among(workshops) or open.has_expired(now) { none } else { :workshop_removed }
  })
}

spec fn has_ended_for_removal(
  before: Book,
  after: Book,
  workshops: [Text],
  id: OfferId,
  now: Moment,
) -> Bool {
  if is_stranded(before, workshops, id) and before.open.row(id) is some(was) and now < was.expires {
    after.has_ended(before, id, :workshop_removed)
  } else {
    after.has_broken(before, id, now)
  }
}
