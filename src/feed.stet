// What has happened in each workshop's negotiations, in order. An event is saved in the same change
// as what it reports, and is kept for good, so a workshop can catch up after any time away.
import server/store
import ./names { Workshop }
import ./negotiation { Ending, Negotiation, OfferId }
import ./terms { Terms }

pub type Event =
  | proposed(id: OfferId, negotiation: Negotiation)
  | ended(id: OfferId, ending: Ending)

pub spec fn Event.offer(self) -> OfferId {
  match self {
    :proposed(id, _) | :ended(id, _) => id
  }
}

data Position { latest: Int }

// Each workshop's events are numbered from 1, with no gaps.
pub type Feed {
  positions: store.Table<Workshop, Position> = store.Table(),
  events: store.Table<(Workshop, Int), Event, store.OnDisk> = store.Table(),
}

pub Feed is store.Tables { may edit }

pub fn Feed.new() -> Feed { Feed {} }

// Returns the number of a workshop's latest event, or 0 if it has none.
pub fn Feed.latest(self, workshop: Workshop) -> Int { @positions.get(workshop)?.latest else 0 }

pub spec fn Feed.event(self, workshop: Workshop, number: Int) -> Event? {
  @events.row((workshop, number))
}

pub spec fn Feed.has_no_gaps(self) -> Bool {
  every workshop: Workshop, number: Int {
    @latest(workshop) >= 0
      and (@event(workshop, number) is not none) == (1 <= number <= @latest(workshop))
  }
}

pub fn Feed.tell_parties(edit self, terms: Terms, event: Event) {
  claim if (old self).has_no_gaps() { @has_no_gaps() }
  claim every workshop: Workshop {
    @latest(workshop) == (old self).latest(workshop) + if terms.has_party(workshop) { 1 } else { 0 }
  }

  claim every workshop: Workshop, number: Int {
    if terms.has_party(workshop) and number == @latest(workshop) {
      (old self).event(workshop, number) is none and @event(workshop, number) == event
    } else {
      @event(workshop, number) == (old self).event(workshop, number)
    }
  }

  @tell(terms.offered.workshop, event)
  @tell(terms.wanted.workshop, event)
}

fn Feed.tell(edit self, workshop: Workshop, event: Event) {
  number = @latest(workshop) + 1
  @events.insert((workshop, number), event)
  @positions.put(workshop, Position { latest: number })
}

// Returns a workshop's next events after the number `seen`, each with its own number.
pub fn Feed.after(self, workshop: Workshop, seen: Int, limit: Int) -> List<(Int, Event)> {
  claim every (number, event) in result {
    seen < number <= seen + limit and @event(workshop, number) == event
  }

  // None is skipped, and they're in order.
  claim every number: Int {
    if seen < number <= seen + limit and @event(workshop, number) is some(event) {
      result.has((number, event))
    }
  }

  claim every i in 1..result.size { result[i - 1].0 < result[i].0 }

  rows = @events.all()
    .under(workshop)
    .after((workshop, seen))
    .through((workshop, seen + limit))
    .to_list()
  prove every i in 0..rows.size { rows[i].0.0 == workshop }
  prove every i in 1..rows.size { rows[i - 1].0 < rows[i].0 }
  rows.map((((_, number), event)) => (number, event))
}
