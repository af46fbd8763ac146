// What has happened in each workshop's negotiations, in order. An event is saved in the same change
// as what it reports, and is kept for good, so a workshop can catch up after any time away.
import server/store
import ./names { Workshop }
import ./negotiation { Ending, Negotiation, OfferId }
import ./terms { Terms }

pub type Event =
  | proposed(id: OfferId, negotiation: Negotiation)
  | ended(id: OfferId, ending: Ending)

data Position { latest: Int }

// Each workshop's events are numbered from 1, with no gaps.
pub type Feed {
  positions: store.Table<Workshop, Position> = store.Table(),
  events: store.Table<(Workshop, Int), Event, store.OnDisk> = store.Table(),
}

pub Feed is store.Tables { may edit }

pub fn Feed.new() -> Feed { Feed {} }

// Returns the number of a workshop's latest event, or 0 if it has none.
pub fn Feed.latest(self, workshop: Workshop) -> Int { @positions.get(workshop)?.latest else 0 }

pub fn Feed.tell_parties(edit self, terms: Terms, event: Event) {
  @tell(terms.offered.workshop, event)
  @tell(terms.wanted.workshop, event)
}

fn Feed.tell(edit self, workshop: Workshop, event: Event) {
  number = @latest(workshop) + 1
  @events.insert((workshop, number), event)
  @positions.put(workshop, Position { latest: number })
}

// Returns a workshop's next events after the number `seen`, each with its own number.
pub fn Feed.after(self, workshop: Workshop, seen: Int, limit: Int) -> List<(Int, Event)> {
  rows = @events.all().under(workshop).after((workshop, seen)).limit(limit).to_list()
  rows.map((((_, number), event)) => (number, event))
}
