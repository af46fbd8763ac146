// What's claimed of the book. None of this runs.
part of book

// What every change to the book has to do.
pub spec fn Book.keeps_rules(self, before: Book) -> Bool {
  opaque

  claim if result and before.is_valid() { @is_valid() }

  if not before.is_valid() { return true }
  @is_valid()
    and @follows(before)
    and @keeps_events(before)
    and @tells_every_change(before)
    and @tells_nothing_else(before)
    and @tells_nothing_twice(before)
}

pub spec fn Book.is_valid(self) -> Bool { @is_well_numbered() and @feed.has_no_gaps() }

// ## Negotiations

pub spec fn Book.offer_count(self) -> Int { @open.count_in(:all) + @ended.count_in(:all) }

pub spec fn Book.has_number(self, id: OfferId) -> Bool {
  @open.row(id) is not none or @ended.row(id) is not none
}

// Offers are numbered from 1 with no gaps, so the next number is free. None is both open and ended.
spec fn Book.is_well_numbered(self) -> Bool {
  every id: OfferId {
    @has_number(id) == (1 <= Int(id) <= @offer_count())
      and (@open.row(id) is none or @ended.row(id) is none)
  }
}

// An ended negotiation stays just as it ended. An open one goes on, or ends with the terms it had.
pub spec fn Book.follows(self, before: Book) -> Bool {
  every id: OfferId {
    if before.ended.row(id) is not none {
      @is_unchanged(before, id)
    } else if before.open.row(id) is some(was) {
      if @open.row(id) is some(open) {
        open.follows(was)
      } else {
        @ended.row(id)?.negotiation == was
      }
    } else {
      true
    }
  }
}

pub spec fn Book.is_unchanged(self, before: Book, id: OfferId) -> Bool {
  @open.row(id) == before.open.row(id) and @ended.row(id) == before.ended.row(id)
}

// It was open before, and has now ended for this reason, with the terms that it had.
pub spec fn Book.has_ended(self, before: Book, id: OfferId, ending: Ending) -> Bool {
  before.open.row(id) is some(negotiation)
    and @open.row(id) is none
    and @ended.row(id) == Ended { negotiation, ending }
}

// No negotiation has been opened or changed, though some may have ended.
pub spec fn Book.only_ends(self, before: Book) -> Bool {
  every id: OfferId {
    @open.row(id) is none or @open.row(id) == before.open.row(id)
  }
}

// Any negotiation that the workshop is or was a party to, in either book, is the same in both.
pub spec fn Book.is_same_for(self, other: Book, workshop: Workshop) -> Bool {
  every id: OfferId {
    if @news(workshop, id) is not none or other.news(workshop, id) is not none {
      @is_unchanged(other, id)
    }
  }
}

// How a negotiation stands, or none if the workshop isn't a party to it.
pub spec fn Book.standing(self, workshop: Workshop, id: OfferId) -> Standing? {
  if @ended.row(id) is some(ended) and ended.negotiation.terms.has_party(workshop) {
    return Standing { id, negotiation: ended.negotiation, ending: ended.ending }
  }

  negotiation = try @open.row(id)
  if negotiation.terms.has_party(workshop) {
    Standing { id, negotiation, ending: none }
  } else {
    none
  }
}

pub spec fn Book.why_not_open(self, workshop: Workshop, id: OfferId) -> Refusal {
  match @standing(workshop, id)?.ending {
    none => :no_such_offer
    some(:settled) => :settled
    some(:expired) => :expired
    some(_) => :withdrawn
  }
}

// ## Links

pub spec fn Book.link_standings(self, workshop: Workshop, id: OfferId) -> List<Standing>? {
  named = try @standing(workshop, id)
  link = try named.negotiation.link
  if named.negotiation.opener != workshop { return none }
  link.offers().map(offer => @standing(workshop, offer) else named)
}

// The first is open, and the other is in its link. That may be the same offer.
pub spec fn Book.is_linked(self, id: OfferId, other: OfferId) -> Bool {
  @open.row(id) is some(open) and open.link is some(link) and link.has(other)
}

// It's open, and is one of these or is linked to one.
pub spec fn Book.goes_with(self, ids: [OfferId], id: OfferId) -> Bool {
  @open.row(id) is not none and (ids.has(id) or any named in ids { @is_linked(named, id) })
}

pub spec fn Book.links_are_valid(self) -> Bool { @links_are_whole() and @binding_terms_are_apart() }

// While one offer of a link is open they all are, and its maker is a party to each.
pub spec fn Book.links_are_whole(self) -> Bool {
  every id: OfferId, other: OfferId {
    if @open.row(id) is some(open) and open.link is some(link) {
      link.has(id)
        and open.terms.has_party(open.opener)
        and (not link.has(other)
          or (@open.row(other) is some(next) and next.link == link and next.opener == open.opener))
    }
  }
}

// No slab is in two offers of a link whose terms bind its maker.
pub spec fn Book.binding_terms_are_apart(self) -> Bool {
  every id: OfferId, other: OfferId {
    if id != other
        and @is_linked(id, other)
        and @open.row(id) is some(open)
        and @open.row(other) is some(next) {
      not open.binds_maker() or not next.binds_maker() or open.terms.is_apart_from(next.terms)
    }
  }
}

// If one offer of a link has settled, they all have.
pub spec fn Book.settles_links_whole(self, before: Book) -> Bool {
  every id: OfferId, other: OfferId {
    if before.is_linked(id, other) { @is_settled(id) == @is_settled(other) }
  }
}

pub spec fn Book.is_settled(self, id: OfferId) -> Bool { @ended.row(id)?.ending is some(:settled) }

// It has ended along with another offer of its link, and had no reason of its own unless its time
// was up.
pub spec fn Book.has_broken(self, before: Book, id: OfferId, now: Moment) -> Bool {
  before.open.row(id) is some(was)
    and @has_ended(before, id, if was.expires <= now { :expired } else { :link_broken })
}

// This offer has ended for this reason, and the rest of its link with it. No other has changed.
pub spec fn Book.has_ended_with_link(
  self,
  before: Book,
  id: OfferId,
  ending: Ending,
  now: Moment,
) -> Bool {
  every other: OfferId {
    if other == id {
      @has_ended(before, id, ending)
    } else if before.is_linked(id, other) and before.open.row(other) is not none {
      @has_broken(before, other, now)
    } else {
      @is_unchanged(before, other)
    }
  }
}

// A deadline in this offer's link has passed.
pub spec fn Book.is_link_overdue(self, id: OfferId, now: Moment) -> Bool {
  any other: OfferId {
    @is_linked(id, other) and @open.row(other) is some(open) and open.expires <= now
  }
}

// Each other offer of this one's link is agreed.
pub spec fn Book.is_rest_agreed(self, id: OfferId) -> Bool {
  every other: OfferId {
    if other != id and @is_linked(id, other) and @open.row(other) is some(open) { open.is_agreed }
  }
}

// These terms share no slab with any other offer of this one's link whose terms bind its maker.
pub spec fn Book.avoids_binding_terms(self, id: OfferId, terms: Terms) -> Bool {
  every other: OfferId {
    if other != id and @is_linked(id, other) and @open.row(other) is some(open) {
      not open.binds_maker() or open.terms.is_apart_from(terms)
    }
  }
}

// ## Events

// The event that says how a negotiation now stands, or none if the workshop isn't a party to it.
pub spec fn Book.news(self, workshop: Workshop, id: OfferId) -> Event? {
  if @open.row(id) is some(open) {
    return if open.terms.has_party(workshop) { Event.proposed(id, open) } else { none }
  }

  ended = try @ended.row(id)
  if ended.negotiation.terms.has_party(workshop) { Event.ended(id, ended.ending) } else { none }
}

spec fn Book.new_event(self, before: Book, workshop: Workshop, number: Int) -> Event? {
  if before.feed.event(workshop, number) is none { @feed.event(workshop, number) } else { none }
}

spec fn Book.keeps_events(self, before: Book) -> Bool {
  every workshop: Workshop, number: Int {
    if before.feed.event(workshop, number) is some(event) { @feed.event(workshop, number) == event }
  }
}

// Both parties get an event for each negotiation that has changed.
spec fn Book.tells_every_change(self, before: Book) -> Bool {
  every workshop: Workshop, id: OfferId {
    if @news(workshop, id) is some(news) and before.news(workshop, id) != news {
      any number: Int { @new_event(before, workshop, number) == news }
    }
  }
}

// Each new event is true, and reports a change in one of that workshop's own negotiations.
spec fn Book.tells_nothing_else(self, before: Book) -> Bool {
  every workshop: Workshop, number: Int {
    if @new_event(before, workshop, number) is some(event) {
      @news(workshop, event.offer()) == event and before.news(workshop, event.offer()) != event
    }
  }
}

spec fn Book.tells_nothing_twice(self, before: Book) -> Bool {
  every workshop: Workshop, number: Int, other: Int {
    if @new_event(before, workshop, number) is some(event) and other != number {
      @new_event(before, workshop, other) != event
    }
  }
}

// Two changes that keep the rules do so together, as long as no negotiation is in both.
pub proof fn changes_combine(first: Book, second: Book, third: Book) {
  require second.keeps_rules(first), third.keeps_rules(second)
  require every id: OfferId {
    second.is_unchanged(first, id) or third.is_unchanged(second, id)
  }

  claim third.keeps_rules(first)

  prove every workshop: Workshop, id: OfferId {
    second.news(workshop, id) == first.news(workshop, id)
      or third.news(workshop, id) == second.news(workshop, id)
  }

  if first.is_valid() {
    prove every workshop: Workshop, number: Int {
      third.new_event(first, workshop, number)
        == (second.new_event(first, workshop, number)
          else third.new_event(second, workshop, number))
    }
  }
}
