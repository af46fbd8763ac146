// All of the negotiations. Only this module can open, change or end one, and it tells both parties
// each time.
part book_rules

import server/store
import ./feed { Event, Feed }
import ./names { Workshop }
import ./negotiation { Ending, Negotiation, OfferId }
import ./refusal { Refusal }
import ./slabs { SlabId }
import ./terms { Side, Terms }

// This limits the work of one settlement, which may withdraw all of its parties' offers and their
// links.
const max_open_per_workshop = 1_000

// This keeps one workshop from using up another's room.
const max_opened_with_one_workshop = 50

pub data OpenIndexes {
  party: store.Index<Workshop>,
  opener_and_other: store.Index<(Workshop, Workshop)>,
  expires: store.Due,
}

pub OpenIndexes is store.Indexes<OfferId, Negotiation> {
  fn add_keys(edit self, _id: OfferId, negotiation: Negotiation) {
    @party.add(negotiation.terms.offered.workshop)
    @party.add(negotiation.terms.wanted.workshop)
    @opener_and_other.add(opener_and_other(negotiation))
    @expires.add(negotiation.expires)
  }
}

fn opener_and_other(negotiation: Negotiation) -> (Workshop, Workshop) {
  (negotiation.opener, negotiation.terms.other_party(negotiation.opener))
}

pub data Ended { negotiation: Negotiation, ending: Ending }

// A negotiation, whether it's open or has ended.
pub data Standing { id: OfferId, negotiation: Negotiation, ending: Ending? }

// A negotiation is in one table or the other, and is never forgotten.
pub type Book {
  pub readonly open: store.Table<OfferId, Negotiation, store.InMemory, OpenIndexes> = store.Table(),
  ended: store.Table<OfferId, Ended, store.OnDisk> = store.Table(),
  pub readonly feed: Feed = Feed.new(),
}

pub Book is store.Tables { may edit }

pub fn Book.new() -> Book { Book {} }

// Someone else's negotiation is refused just as a missing one is, so that it stays private.
pub fn Book.find_open(self, caller: Workshop, id: OfferId) -> Negotiation {
  claim succeeds == (@open.row(id) is some(found) and found.terms.has_party(caller))
  claim if succeeds { @open.row(id) == result }
  claim if fails { fails :settled | :expired | :withdrawn | :no_such_offer }
  claim if @is_valid() and @news(caller, id) is none { fails :no_such_offer }

  if @open.get(id) is some(found) and found.terms.has_party(caller) { return found }
  fail match @find_ended(caller, id)?.ending {
    some(:settled) => Refusal.settled
    some(:expired) => Refusal.expired
    some(:withdrawn(_) | :slab_traded | :slab_delisted | :workshop_removed | :link_broken) =>
      Refusal.withdrawn
    none => Refusal.no_such_offer
  }
}

pub fn Book.find(self, caller: Workshop, id: OfferId) -> Standing {
  if @find_ended(caller, id) is some(ended) {
    return Standing { id, negotiation: ended.negotiation, ending: ended.ending }
  }

  Standing { id, negotiation: @find_open(caller, id), ending: none }
}

// Returns all of the offers of this one's link, which only its maker may see.
pub fn Book.find_link(self, caller: Workshop, id: OfferId) -> List<Standing> {
  named = @find(caller, id).negotiation
  link = named.link else fail Refusal.no_such_offer
  if named.opener != caller { fail Refusal.no_such_offer }
  link.offers().map(offer => @find(caller, offer))
}

fn Book.find_ended(self, caller: Workshop, id: OfferId) -> Ended? {
  claim result
    == if @ended.row(id) is some(found) and found.negotiation.terms.has_party(caller) {
      some(found)
    } else {
      none
    }

  found = try @ended.get(id)
  if found.negotiation.terms.has_party(caller) { found } else { none }
}

// If this is one of the caller's open negotiations, returns an offer whose deadline has ended it,
// though that isn't recorded yet. That's this one if it's overdue, or else another of its link.
pub fn Book.find_overdue(self, caller: Workshop, id: OfferId, now: Moment) -> OfferId? {
  found = try @open.get(id)
  if not found.terms.has_party(caller) { return none }
  if found.has_expired(now) { return id }
  (try found.link).offers().first_where(other => @has_expired(other, now))
}

fn Book.has_expired(self, id: OfferId, now: Moment) -> Bool {
  @open.get(id) is some(found) and found.has_expired(now)
}

// Returns these offers and the others of their links, if they're open, in the order of their
// numbers. Their parties see that order, so it mustn't depend on how they were found.
pub fn Book.with_links(self, ids: [OfferId]) -> List<OfferId> {
  linked = ids.flat_map(id => @open.get(id)?.link.map(link => link.offers()) else [])
  var in_order = (ids + linked).filter(id => @open.has(id)).sorted()
  in_order.dedup()
  in_order
}

// Returns the other offers of an open offer's link. An ordinary offer has none.
pub fn Book.others_in_link(self, id: OfferId) -> List<Negotiation> {
  link = @open.get(id)?.link else return []
  link.offers().filter(other => other != id).filter_map(other => @open.get(other))
}

// Whether these terms name a slab that's in the latest terms of another offer of this one's link.
pub fn Book.repeats_in_link(self, id: OfferId, terms: Terms) -> Bool {
  @others_in_link(id).any(other => other.terms.shares_slab(terms))
}

pub fn Book.terms_of(self, ids: [OfferId]) -> List<Terms> {
  ids.map(id => @open.get(id)?.terms else panic("only an open negotiation's terms are asked for"))
}

// Returns a page of the caller's open negotiations.
pub fn Book.list_open(
  self,
  caller: Workshop,
  after: OfferId?,
  limit: Int,
) -> List<(OfferId, Negotiation)> {
  claim every (id, open) in result { @open.row(id) == open and open.terms.has_party(caller) }

  @open.all_with_key(it => it.party, caller).after(after).limit(limit).to_list()
}

pub fn Book.next_id(self) -> OfferId { OfferId(@open.size() + @ended.size() + 1) }

pub fn Book.add(edit self, negotiation: Negotiation) -> OfferId {
  claim succeeds
    == (old self).has_room(negotiation.opener, negotiation.terms.other_party(negotiation.opener))
  claim @keeps_rules(old self)
  claim if succeeds {
    (old @open).row(result) is none and @open.row(result) == negotiation
  }

  claim if succeeds and (old self).is_valid() { not (old self).has_number(result) }
  claim every id: OfferId { (succeeds and id == result) or @is_unchanged(old self, id) }

  (opener, other) = opener_and_other(negotiation)
  if @open.count_by(it => it.opener_and_other, (opener, other)) >= max_opened_with_one_workshop
      or @open.count_by(it => it.party, opener) >= max_open_per_workshop
      or @open.count_by(it => it.party, other) >= max_open_per_workshop {
    fail Refusal.too_many_offers
  }

  id = @next_id()
  @open.insert(id, negotiation)
  @feed.tell_parties(negotiation.terms, :proposed(id, negotiation))
  id
}

// The quotas let `opener` open another negotiation with `other`.
pub spec fn Book.has_room(self, opener: Workshop, other: Workshop) -> Bool {
  opaque

  @open.rows_with(it => it.opener_and_other, (opener, other)).size() < 50
    and @open.rows_with(it => it.party, opener).size() < 1_000
    and @open.rows_with(it => it.party, other).size() < 1_000
}

pub fn Book.revise(edit self, id: OfferId, negotiation: Negotiation) {
  require @open.has(id)
  proved require @open.row(id) is some(was) and negotiation.follows(was) and negotiation != was
  claim @keeps_rules(old self)
  claim @open.row(id) == negotiation
  claim every other: OfferId { other == id or @is_unchanged(old self, other) }

  @open.put(id, negotiation)
  @feed.tell_parties(negotiation.terms, :proposed(id, negotiation))
}

pub fn Book.end(edit self, id: OfferId, ending: Ending) {
  claim @keeps_rules(old self)
  claim @has_ended(old self, id, ending)
  claim every other: OfferId { other == id or @is_unchanged(old self, other) }

  negotiation = @open.get(id) else panic("only an open negotiation is ended")
  @open.remove(id)
  @ended.insert(id, Ended { negotiation, ending })
  @feed.tell_parties(negotiation.terms, :ended(id, ending))
}

// Ends each of these negotiations for this reason, and with them the rest of their links.
pub fn Book.end_all(edit self, ids: [OfferId], ending: Ending, now: Moment) {
  claim @keeps_rules(old self)
  claim every id: OfferId {
    if ids.has(id) { @has_ended(old self, id, ending) } else { @is_unchanged(old self, id) }
  }

  named = Set.of(ids)
  in_order = @with_links(ids)
  for done, next in in_order {
    invariant every id: OfferId {
      if in_order[..done].has(id) {
        @has_ended(old self, id, ending)
      } else {
        @is_unchanged(old self, id)
      }
    }

    spec so_far = self
    reason = if named.has(next) {
      ending
    } else if @has_expired(next, now) {
      Ending.expired
    } else {
      Ending.link_broken
    }

    @end(next, reason)
    proof changes_combine(old self, so_far, self)
  }
}

// Returns each of a workshop's open negotiations that names any of the slabs that it's giving up.
pub fn Book.find_naming(self, given: Side) -> List<OfferId> {
  claim every id: OfferId { result.has(id) == @names(id, given) }

  ids = @open.all_with_key(it => it.party, given.workshop).keys()
  ids.filter(id => @open.get(id) is some(found) and found.terms.overlaps(given))
}

pub spec fn Book.names(self, id: OfferId, given: Side) -> Bool {
  @open.row(id) is some(found)
    and found.terms.has_party(given.workshop)
    and any slab: SlabId { given.has(slab) and found.terms.has(slab) }
}

// Returns each open negotiation with a party that isn't in `workshops`, in the order of their
// numbers.
pub fn Book.find_stranded(self, workshops: [Text]) -> List<OfferId> {
  claim every id: OfferId { result.has(id) == @is_stranded(id, workshops) }

  ids = @open.all().keys()
  ids.filter(id => @open.get(id) is some(found) and not found.terms.is_among(workshops))
}

pub spec fn Book.is_stranded(self, id: OfferId, workshops: [Text]) -> Bool {
  @open.row(id) is some(found)
    and any party: Workshop { found.terms.has_party(party) and not workshops.has(party) }
}

pub spec fn Book.has_none_stranded(self, workshops: [Text]) -> Bool {
  every id: OfferId { not @is_stranded(id, workshops) }
}
