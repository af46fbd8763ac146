// How slabs are identified, one at a time and in runs.
import ./names { Block }
import ./refusal { Refusal }

// A slab's place in the order that its block was sawn.
pub type Number = Int where 1 <= it <= 999

pub type SlabId = (Block, Number)

// One or more consecutive slabs of a block.
pub data Run { block: Block, first: Number, last: Number } where first <= last

pub fn Run.size(self) -> Int { @last - @first + 1 }

pub fn Run.has(self, slab: SlabId) -> Bool { slab.0 == @block and @first <= slab.1 <= @last }

// Returns the run's slabs in order.
pub fn Run.slabs(self) -> List<SlabId> {
  claim every slab: SlabId { result.has(slab) == @has(slab) }

  List.filled_by(@size(), i => (@block, Number(@first + i)))
}

pub fn Run.ends(self) -> List<SlabId> {
  claim every slab in result { @has(slab) }

  [(@block, @first), (@block, @last)]
}

pub fn Run.is_within(self, ids: Set<SlabId>) -> Bool {
  claim result == every slab: SlabId {
    if @has(slab) { ids.has(slab) }
  }

  @slabs().all(slab => ids.has(slab))
}

pub fn Run.overlaps(self, other: Run) -> Bool {
  claim result == any slab: SlabId { @has(slab) and other.has(slab) }

  // If they share any slab, they share the later of their first ones.
  spec later = if @first < other.first { other } else { self }
  spec start: SlabId = (later.block, later.first)
  is_shared = @first <= other.last and other.first <= @last and @block == other.block
  prove is_shared == (@has(start) and other.has(start))
  is_shared
}

// Returns the run that these parts make up between them, in any order.
pub fn join(parts: [Run]) -> Run {
  require not parts.is_empty()

  // A run has no gap and one block by its type, so the parts have neither if it has just their
  // slabs.
  claim if succeeds {
    every slab: SlabId { result.has(slab) == parts.any(part => part.has(slab)) }
  }

  // Parts come unchecked from a client, so this goes by their ends and doesn't list their slabs.
  if parts.any(part => part.block != parts[0].block) { fail Refusal.mixed_blocks }
  in_order = parts.sorted_by(part => part.first)
  var whole = in_order[0]
  for done, part in in_order {
    invariant whole.block == parts[0].block and whole.first == in_order[0].first
    invariant every slab: SlabId {
      whole.has(slab) == (in_order[0].has(slab) or in_order[..done].any(it => it.has(slab)))
    }

    if part.first > whole.last + 1 { fail Refusal.gap }
    whole = Run { ..whole, last: max(whole.last, part.last) }
  }

  if parts.sum(part => part.size()) > whole.size() { fail Refusal.repeated_slab }
  whole
}
