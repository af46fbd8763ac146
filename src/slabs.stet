// How slabs are identified, one at a time and in runs.
import ./names { Block }

// A slab's place in the order that its block was sawn.
pub type Number = Int where 1 <= it <= 999

pub type SlabId = (Block, Number)

// One or more consecutive slabs of a block.
pub data Run { block: Block, first: Number, last: Number } where first <= last

pub fn Run.size(self) -> Int { @last - @first + 1 }

pub fn Run.has(self, slab: SlabId) -> Bool { slab.0 == @block and @first <= slab.1 <= @last }

// Returns the run's slabs in order.
pub fn Run.slabs(self) -> List<SlabId> {
  claim every slab: SlabId { result.has(slab) == @has(slab) }

  List.filled_by(@size(), i => (@block, Number(@first + i)))
}
