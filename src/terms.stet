// The terms of a swap: which slabs each of two workshops gives.
import ./names { Workshop }
import ./refusal { Refusal }
import ./slabs { Run, SlabId }

const max_lots = 50

// This is more than a block has, so that any protected run can be swapped.
const max_slabs = 1_000

// What one workshop gives. Each lot is a run, or a single slab.
pub data Side { workshop: Workshop, lots: List<Run> }

// `offered` comes from the workshop that wrote the terms, and `wanted` from the one that they're
// put to.
pub data Terms { offered: Side, wanted: Side } where offered.workshop != wanted.workshop

// Fails if the lots are too large, or if two of them overlap.
pub fn Side.new(workshop: Workshop, lots: [Run]) -> Side {
  claim succeeds == Side { workshop, lots }.is_well_formed()
  claim if succeeds { result.workshop == workshop and result.lots == lots }

  size = lots.sum(lot => lot.size())
  if lots.size > max_lots or size > max_slabs { fail Refusal.too_many_slabs }
  side = Side { workshop, lots }
  if side.slabs().size < size { fail Refusal.repeated_slab }
  side
}

// It's within the limits, and has as many different slabs as its lots name.
pub spec fn Side.is_well_formed(self) -> Bool {
  named = @lots.sum(lot => lot.last - lot.first + 1)
  @lots.size <= 50 and named <= 1_000 and named <= @slabs().size
}

pub spec fn Side.has(self, slab: SlabId) -> Bool {
  any lot in @lots { lot.has(slab) }
}

pub fn Side.slabs(self) -> Set<SlabId> {
  claim every slab: SlabId { result.has(slab) == @has(slab) }

  Set.of(@lots.flat_map(lot => lot.slabs()))
}

fn Side.overlaps(self, other: Side) -> Bool {
  claim result == any slab: SlabId { @has(slab) and other.has(slab) }

  @lots.any(lot => other.lots.any(it => it.overlaps(lot)))
}

pub fn Terms.new(offered: Side, wanted: Side) -> Terms {
  if offered.workshop == wanted.workshop { fail Refusal.own_offer }
  Terms { offered, wanted }
}

pub fn Terms.has_party(self, workshop: Workshop) -> Bool {
  // The claims about privacy rest on this.
  claim result == [@offered, @wanted].any(side => side.workshop == workshop)

  workshop == @offered.workshop or workshop == @wanted.workshop
}

pub fn Terms.parties(self) -> List<Workshop> { [@offered.workshop, @wanted.workshop] }

pub fn Terms.is_among(self, workshops: [Text]) -> Bool {
  workshops.has(@offered.workshop) and workshops.has(@wanted.workshop)
}

pub fn Terms.other_party(self, party: Workshop) -> Workshop {
  if party == @offered.workshop { @wanted.workshop } else { @offered.workshop }
}

// Who a workshop is dealing with, or none if it isn't a party.
pub spec fn partner(terms: Terms, workshop: Workshop) -> Workshop? {
  if workshop == terms.offered.workshop { return terms.wanted.workshop }
  if workshop == terms.wanted.workshop { terms.offered.workshop } else { none }
}

pub spec fn Terms.has(self, slab: SlabId) -> Bool { @offered.has(slab) or @wanted.has(slab) }

// This is asked of each of a workshop's offers while all other changes wait, so it compares whole
// lots and doesn't list their slabs.
pub fn Terms.overlaps(self, side: Side) -> Bool {
  claim result == any slab: SlabId { side.has(slab) and @has(slab) }

  @offered.overlaps(side) or @wanted.overlaps(side)
}

pub fn Terms.shares_slab(self, other: Terms) -> Bool {
  claim result == not @is_apart_from(other)

  @overlaps(other.offered) or @overlaps(other.wanted)
}

pub spec fn Terms.is_apart_from(self, other: Terms) -> Bool {
  every slab: SlabId { not (@has(slab) and other.has(slab)) }
}

// Whether any slab is in two of these.
pub fn repeat_a_slab(swaps: [Terms]) -> Bool {
  claim result == not are_apart(swaps)

  for at, swap in swaps {
    if swaps[..at].any(earlier => earlier.shares_slab(swap)) { return true }
  }

  false
}

pub spec fn are_apart(swaps: [Terms]) -> Bool {
  every i in 0..swaps.size, j in 0..i { swaps[j].is_apart_from(swaps[i]) }
}

// How many more slabs a workshop would hold after this swap.
pub fn Terms.gain(self, workshop: Workshop) -> Int {
  claim result == @count_received(workshop) - @count_given(workshop)

  if not @has_party(workshop) { return 0 }
  surplus = @offered.slabs().size - @wanted.slabs().size
  if workshop == @wanted.workshop { surplus } else { -surplus }
}

pub spec fn Terms.count_given(self, workshop: Workshop) -> Int {
  if workshop == @offered.workshop { return @offered.slabs().size }
  if workshop == @wanted.workshop { @wanted.slabs().size } else { 0 }
}

pub spec fn Terms.count_received(self, workshop: Workshop) -> Int {
  if workshop == @offered.workshop { return @wanted.slabs().size }
  if workshop == @wanted.workshop { @offered.slabs().size } else { 0 }
}
