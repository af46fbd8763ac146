// How slabs are identified, one at a time and in runs.
import ./names { Block }
import ./refusal { Refusal }

// A slab's place in the order that its block was sawn.
pub type Number = Int where 1 <= it <= 999

pub type SlabId = (Block, Number)

// One or more consecutive slabs of a block.
pub data Run { block: Block, first: Number, last: Number } where first <= last

pub fn Run.size(self) -> Int { @last - @first + 1 }

pub fn Run.has(self, slab: SlabId) -> Bool { slab.0 == @block and @first <= slab.1 <= @last }

// Returns the run's slabs in order.
pub fn Run.slabs(self) -> List<SlabId> {
  claim every slab: SlabId { result.has(slab) == @has(slab) }

  List.filled_by(@size(), i => (@block, Number(@first + i)))
}

pub fn Run.is_within(self, ids: Set<SlabId>) -> Bool {
  claim result == every slab: SlabId {
    if @has(slab) { ids.has(slab) }
  }

  @slabs().all(slab => ids.has(slab))
}

// Returns the run that these parts make up between them, in any order.
pub fn join(parts: [Run]) -> Run {
  require not parts.is_empty()

  // A run has no gap and one block by its type, so the parts have neither if it has just their
  // slabs.
  claim if succeeds {
    every slab: SlabId { result.has(slab) == parts.any(part => part.has(slab)) }
  }

  var whole = parts[0]
  for part in parts {
    if part.block != whole.block { fail Refusal.mixed_blocks }
    whole = Run { ..whole, first: min(whole.first, part.first), last: max(whole.last, part.last) }
  }

  if not whole.slabs().all(slab => parts.any(part => part.has(slab))) { fail Refusal.gap }
  if parts.sum(part => part.size()) > whole.size() { fail Refusal.repeated_slab }
  whole
}
