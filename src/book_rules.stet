// What's claimed of the book. None of this runs.
part of book

// What every change to the book has to do.
pub spec fn Book.keeps_rules(self, before: Book) -> Bool {
  opaque

  claim if result and before.is_valid() { @is_valid() }

  if not before.is_valid() { return true }
  @is_valid()
    and @follows(before)
    and @keeps_events(before)
    and @tells_every_change(before)
    and @tells_nothing_else(before)
    and @tells_nothing_twice(before)
}

pub spec fn Book.is_valid(self) -> Bool { @is_well_numbered() and @feed.has_no_gaps() }

// ## Negotiations

pub spec fn Book.offer_count(self) -> Int { @open.count_in(:all) + @ended.count_in(:all) }

pub spec fn Book.has_number(self, id: OfferId) -> Bool {
  @open.row(id) is not none or @ended.row(id) is not none
}

// Offers are numbered from 1 with no gaps, so the next number is free. None is both open and ended.
spec fn Book.is_well_numbered(self) -> Bool {
  every id: OfferId {
    @has_number(id) == (1 <= Int(id) <= @offer_count())
      and (@open.row(id) is none or @ended.row(id) is none)
  }
}

// An ended negotiation stays just as it ended. An open one goes on, or ends with the terms it had.
pub spec fn Book.follows(self, before: Book) -> Bool {
  every id: OfferId {
    if before.ended.row(id) is not none {
      @is_unchanged(before, id)
    } else if before.open.row(id) is some(was) {
      if @open.row(id) is some(open) {
        open.follows(was)
      } else {
        @ended.row(id)?.negotiation == was
      }
    } else {
      true
    }
  }
}

pub spec fn Book.is_unchanged(self, before: Book, id: OfferId) -> Bool {
  @open.row(id) == before.open.row(id) and @ended.row(id) == before.ended.row(id)
}

// It was open before, and has now ended for this reason, with the terms that it had.
pub spec fn Book.has_ended(self, before: Book, id: OfferId, ending: Ending) -> Bool {
  before.open.row(id) is some(negotiation)
    and @open.row(id) is none
    and @ended.row(id) == Ended { negotiation, ending }
}

// Any negotiation that the workshop is or was a party to, in either book, is the same in both.
pub spec fn Book.is_same_for(self, other: Book, workshop: Workshop) -> Bool {
  every id: OfferId {
    if @news(workshop, id) is not none or other.news(workshop, id) is not none {
      @is_unchanged(other, id)
    }
  }
}

// ## Events

// The event that says how a negotiation now stands, or none if the workshop isn't a party to it.
pub spec fn Book.news(self, workshop: Workshop, id: OfferId) -> Event? {
  if @open.row(id) is some(open) {
    return if open.terms.has_party(workshop) { Event.proposed(id, open) } else { none }
  }

  ended = try @ended.row(id)
  if ended.negotiation.terms.has_party(workshop) { Event.ended(id, ended.ending) } else { none }
}

spec fn Book.new_event(self, before: Book, workshop: Workshop, number: Int) -> Event? {
  if before.feed.event(workshop, number) is none { @feed.event(workshop, number) } else { none }
}

spec fn Book.keeps_events(self, before: Book) -> Bool {
  every workshop: Workshop, number: Int {
    if before.feed.event(workshop, number) is some(event) { @feed.event(workshop, number) == event }
  }
}

// Both parties get an event for each negotiation that has changed.
spec fn Book.tells_every_change(self, before: Book) -> Bool {
  every workshop: Workshop, id: OfferId {
    if @news(workshop, id) is some(news) and before.news(workshop, id) != news {
      any number: Int { @new_event(before, workshop, number) == news }
    }
  }
}

// Each new event is true, and reports a change in one of that workshop's own negotiations.
spec fn Book.tells_nothing_else(self, before: Book) -> Bool {
  every workshop: Workshop, number: Int {
    if @new_event(before, workshop, number) is some(event) {
      @news(workshop, event.offer()) == event and before.news(workshop, event.offer()) != event
    }
  }
}

spec fn Book.tells_nothing_twice(self, before: Book) -> Bool {
  every workshop: Workshop, number: Int, other: Int {
    if @new_event(before, workshop, number) is some(event) and other != number {
      @new_event(before, workshop, other) != event
    }
  }
}

// Two changes that keep the rules do so together, as long as no negotiation is in both.
pub proof fn changes_combine(first: Book, second: Book, third: Book) {
  require second.keeps_rules(first), third.keeps_rules(second)
  require every id: OfferId {
    second.is_unchanged(first, id) or third.is_unchanged(second, id)
  }

  claim third.keeps_rules(first)

  prove every workshop: Workshop, id: OfferId {
    second.news(workshop, id) == first.news(workshop, id)
      or third.news(workshop, id) == second.news(workshop, id)
  }

  if first.is_valid() {
    prove every workshop: Workshop, number: Int {
      third.new_event(first, workshop, number)
        == (second.new_event(first, workshop, number)
          else third.new_event(second, workshop, number))
    }
  }
}
