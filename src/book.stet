// All of the negotiations. Only this module can open, change or end one, and it tells both parties
// each time.
part book_rules

import server/store
import ./feed { Event, Feed }
import ./names { Workshop }
import ./negotiation { Ending, Negotiation, OfferId }
import ./refusal { Refusal }
import ./slabs { SlabId }
import ./terms { Side, Terms }

// This limits the work of one settlement, which may withdraw all of its parties' offers and their
// links.
const max_open_per_workshop = 1_000

// This keeps one workshop from using up another's room.
const max_opened_with_one_workshop = 50

pub data OpenIndexes {
  party: store.Index<Workshop>,
  opener_and_other: store.Index<(Workshop, Workshop)>,
  expires: store.Due,
}

pub OpenIndexes is store.Indexes<OfferId, Negotiation> {
  fn add_keys(edit self, _id: OfferId, negotiation: Negotiation) {
    @party.add(negotiation.terms.offered.workshop)
    @party.add(negotiation.terms.wanted.workshop)
    @opener_and_other.add(opener_and_other(negotiation))
    @expires.add(negotiation.expires)
  }
}

fn opener_and_other(negotiation: Negotiation) -> (Workshop, Workshop) {
  (negotiation.opener, negotiation.terms.other_party(negotiation.opener))
}

pub data Ended { negotiation: Negotiation, ending: Ending }

// A negotiation, whether it's open or has ended.
pub data Standing { id: OfferId, negotiation: Negotiation, ending: Ending? }

// A negotiation is in one table or the other, and is never forgotten.
pub type Book {
  pub readonly open: store.Table<OfferId, Negotiation, store.InMemory, OpenIndexes> = store.Table(),
  ended: store.Table<OfferId, Ended, store.OnDisk> = store.Table(),
  pub readonly feed: Feed = Feed.new(),
}

pub Book is store.Tables { may edit }

pub fn Book.new() -> Book { Book {} }

// Someone else's negotiation is refused just as a missing one is, so that it stays private.
pub fn Book.find_open(self, caller: Workshop, id: OfferId) -> Negotiation {
  claim succeeds == (@open.row(id) is some(found) and found.terms.has_party(caller))
  claim if succeeds { @open.row(id) == result }
  claim if fails { fails :settled | :expired | :withdrawn | :no_such_offer }
  claim if fails why { why == @why_not_open(caller, id) }
  claim if @is_valid() and @news(caller, id) is none { fails :no_such_offer }

  if @open.get(id) is some(found) and found.terms.has_party(caller) { return found }
  fail match @find_ended(caller, id)?.ending {
    some(:settled) => Refusal.settled
    some(:expired) => Refusal.expired
    some(:withdrawn(_) | :slab_traded | :slab_delisted | :workshop_removed | :link_broken) =>
      Refusal.withdrawn
    none => Refusal.no_such_offer
  }
}

pub fn Book.find(self, caller: Workshop, id: OfferId) -> Standing? {
  claim result == @standing(caller, id)

  if @find_ended(caller, id) is some(ended) {
    return Standing { id, negotiation: ended.negotiation, ending: ended.ending }
  }

  negotiation = try @open.get(id)
  if negotiation.terms.has_party(caller) {
    Standing { id, negotiation, ending: none }
  } else {
    none
  }
}

// Returns all of the offers of this one's link, which only its maker may see.
pub fn Book.find_link(self, caller: Workshop, id: OfferId) -> List<Standing>? {
  claim identical(result, @link_standings(caller, id))

  named = (try @find(caller, id)).negotiation
  link = try named.link
  if named.opener != caller { return none }
  link.offers()
    .map(offer => @find(caller, offer) else panic("a maker is a party to all of its link"))
}

fn Book.find_ended(self, caller: Workshop, id: OfferId) -> Ended? {
  claim result
    == if @ended.row(id) is some(found) and found.negotiation.terms.has_party(caller) {
      some(found)
    } else {
      none
    }

  found = try @ended.get(id)
  if found.negotiation.terms.has_party(caller) { found } else { none }
}

// If this is one of the caller's open negotiations, returns an offer whose deadline has ended it,
// though that isn't recorded yet. That's this one if it's overdue, or else another of its link.
pub fn Book.find_overdue(self, caller: Workshop, id: OfferId, now: Moment) -> OfferId? {
  claim (result is not none)
    == (@open.row(id) is some(own)
      and own.terms.has_party(caller)
      and (own.expires <= now or @is_link_overdue(id, now)))

  claim if result is some(overdue) {
    @open.row(overdue) is some(open)
      and open.expires <= now
      and if @open.row(id) is some(own) and own.expires <= now {
        overdue == id
      } else {
        @is_linked(id, overdue)
      }
  }

  found = try @open.get(id)
  if not found.terms.has_party(caller) { return none }
  if found.has_expired(now) { return id }
  @link_offers(id).first_where(other => @has_expired(other, now))
}

fn Book.has_expired(self, id: OfferId, now: Moment) -> Bool {
  @open.get(id) is some(found) and found.has_expired(now)
}

// Returns these offers and the others of their links, if they're open, in the order of their
// numbers. Their parties see that order, so it mustn't depend on how they were found.
pub fn Book.with_links(self, ids: [OfferId]) -> List<OfferId> {
  claim every id: OfferId { result.has(id) == @goes_with(ids, id) }
  claim is_ascending(result)

  linked = ids.flat_map(id => @link_offers(id))
  prove every id: OfferId {
    linked.has(id) == any named in ids { @is_linked(named, id) }
  }

  found = (ids + linked).filter(id => @open.has(id))
  sorted_once_each(found)
}

fn sorted_once_each(ids: [OfferId]) -> List<OfferId> {
  claim every id: OfferId { result.has(id) == ids.has(id) }
  claim is_ascending(result)

  var sorted = ids.sorted()
  sorted.dedup()
  sorted
}

pub spec fn is_ascending(ids: [OfferId]) -> Bool {
  every i in 0..ids.size, j in 0..i { ids[j] < ids[i] }
}

// Returns all of the offers of an open offer's link. An ordinary offer has none.
fn Book.link_offers(self, id: OfferId) -> List<OfferId> {
  claim every other: OfferId { result.has(other) == @is_linked(id, other) }

  some(some(link)) = @open.read(id, open => open.link) else return []
  link.offers()
}

fn Book.others_in_link(self, id: OfferId) -> List<Negotiation> {
  claim every open in result {
    any other: OfferId {
      other != id and @is_linked(id, other) and @open.row(other) == open
    }
  }

  claim every other: OfferId {
    if other != id and @is_linked(id, other) and @open.row(other) is some(open) { result.has(open) }
  }

  @link_offers(id).filter(other => other != id).filter_map(other => @open.get(other))
}

// Whether another offer of this one's link has yet to be agreed.
pub fn Book.waits_for_link(self, id: OfferId) -> Bool {
  claim result == not @is_rest_agreed(id)

  @others_in_link(id).any(other => not other.is_agreed)
}

// Whether these terms share a slab with another offer of this link whose terms bind its maker.
pub fn Book.overlaps_binding_terms(self, id: OfferId, terms: Terms) -> Bool {
  claim result == not @avoids_binding_terms(id, terms)

  @others_in_link(id).any(other => {
    is_binding = other.is_agreed or other.terms.offered.workshop == other.opener
    is_binding and other.terms.shares_slab(terms)
  })
}

pub fn Book.terms_of(self, ids: [OfferId]) -> List<Terms> {
  claim result.size == ids.size
  claim every i in 0..ids.size { @open.row(ids[i])?.terms == result[i] }

  ids.map(id => @open.get(id)?.terms else panic("only an open negotiation's terms are asked for"))
}

// Returns a page of the caller's open negotiations.
pub fn Book.list_open(
  self,
  caller: Workshop,
  after: OfferId?,
  limit: Int,
) -> List<(OfferId, Negotiation)> {
  claim every (id, open) in result { @open.row(id) == open and open.terms.has_party(caller) }

  @open.all_with_key(it => it.party, caller).after(after).limit(limit).to_list()
}

pub fn Book.next_id(self) -> OfferId { OfferId(@open.size() + @ended.size() + 1) }

pub fn Book.add(edit self, negotiation: Negotiation) -> OfferId {
  claim succeeds
    == (old self).has_room(negotiation.opener, negotiation.terms.other_party(negotiation.opener))
  claim @keeps_rules(old self)
  claim if succeeds {
    (old @open).row(result) is none and @open.row(result) == negotiation
  }

  claim if succeeds {
    Int(result) == (old self).offer_count() + 1 == @offer_count()
  }

  claim if succeeds and (old self).is_valid() { not (old self).has_number(result) }
  claim every id: OfferId { (succeeds and id == result) or @is_unchanged(old self, id) }

  (opener, other) = opener_and_other(negotiation)
  if @open.count_by(it => it.opener_and_other, (opener, other)) >= max_opened_with_one_workshop
      or @open.count_by(it => it.party, opener) >= max_open_per_workshop
      or @open.count_by(it => it.party, other) >= max_open_per_workshop {
    fail Refusal.too_many_offers
  }

  id = @next_id()
  @open.insert(id, negotiation)
  @feed.tell_parties(negotiation.terms, :proposed(id, negotiation))
  id
}

// The quotas let `opener` open another negotiation with `other`.
pub spec fn Book.has_room(self, opener: Workshop, other: Workshop) -> Bool {
  opaque

  @open.rows_with(it => it.opener_and_other, (opener, other)).size() < 50
    and @open.rows_with(it => it.party, opener).size() < 1_000
    and @open.rows_with(it => it.party, other).size() < 1_000
}

pub fn Book.revise(edit self, id: OfferId, negotiation: Negotiation) {
  require @open.has(id)
  proved require @open.row(id) is some(was) and negotiation.follows(was) and negotiation != was
  claim @keeps_rules(old self)
  claim @open.row(id) == negotiation
  claim every other: OfferId { other == id or @is_unchanged(old self, other) }

  @open.put(id, negotiation)
  @feed.tell_parties(negotiation.terms, :proposed(id, negotiation))
}

fn Book.end(edit self, id: OfferId, negotiation: Negotiation, ending: Ending) {
  proved require @open.row(id) == negotiation
  claim @keeps_rules(old self)
  claim @has_ended(old self, id, ending)
  claim every other: OfferId { other == id or @is_unchanged(old self, other) }

  @open.remove(id)
  @ended.insert(id, Ended { negotiation, ending })
  @feed.tell_parties(negotiation.terms, :ended(id, ending))
}

// Ends each of these negotiations for this reason, and with them the rest of their links.
pub fn Book.end_all(edit self, ids: [OfferId], ending: Ending, now: Moment) {
  claim @keeps_rules(old self)
  claim if (old self).links_are_valid() { @links_are_valid() }
  claim every id: OfferId {
    if not (old self).goes_with(ids, id) {
      @is_unchanged(old self, id)
    } else if ids.has(id) {
      @has_ended(old self, id, ending)
    } else {
      @has_broken(old self, id, now)
    }
  }

  named = Set.of(ids)
  @end_with_links(ids, now, (id, _) => if named.has(id) { ending } else { none })
}

// Ends these negotiations and the rest of their links, in the order of their numbers. One that has
// no reason of its own ends as expired or link_broken.
pub fn Book.end_with_links(
  edit self,
  ids: [OfferId],
  now: Moment,
  own_reason: pure fn(OfferId, Negotiation) -> Ending?,
) {
  claim @keeps_rules(old self)
  claim if (old self).links_are_valid() { @links_are_valid() }
  claim every id: OfferId {
    if not (old self).goes_with(ids, id) {
      @is_unchanged(old self, id)
    } else if (old @open).row(id) is some(was) and own_reason(id, was) is some(ending) {
      @has_ended(old self, id, ending)
    } else {
      @has_broken(old self, id, now)
    }
  }

  in_order = @with_links(ids)
  for done, next in in_order {
    invariant every id: OfferId {
      if not in_order[..done].has(id) {
        @is_unchanged(old self, id)
      } else if (old @open).row(id) is some(was) and own_reason(id, was) is some(ending) {
        @has_ended(old self, id, ending)
      } else {
        @has_broken(old self, id, now)
      }
    }

    spec so_far = self
    open = @open.get(next) else panic("only an open negotiation is ended")
    reason = own_reason(next, open)
      else if open.has_expired(now) { Ending.expired } else { Ending.link_broken }
    @end(next, open, reason)
    proof changes_combine(old self, so_far, self)
  }
}

// Returns each of a workshop's open negotiations that names any of the slabs that it's giving up.
pub fn Book.find_naming(self, given: Side) -> List<OfferId> {
  claim every id: OfferId { result.has(id) == @names(id, given) }

  ids = @open.all_with_key(it => it.party, given.workshop).keys()
  ids.filter(id => @open.get(id) is some(found) and found.terms.overlaps(given))
}

pub spec fn Book.names(self, id: OfferId, given: Side) -> Bool {
  @open.row(id) is some(found)
    and found.terms.has_party(given.workshop)
    and any slab: SlabId { given.has(slab) and found.terms.has(slab) }
}
