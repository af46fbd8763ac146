// A set of slabs that's asked about a run at a time, with one lookup for each.
import ./names { Block }
import ./slabs { Number, Run, SlabId }

// A block has a mark for each slab, at that slab's number.
pub type SlabSet { blocks: Map<Block, [Bool; 1_000]> }

pub spec fn SlabSet.has(self, slab: SlabId) -> Bool {
  @blocks.get(slab.0) is some(marks) and marks[slab.1]
}

pub fn SlabSet.new() -> SlabSet { SlabSet { blocks: Map() } }

pub fn SlabSet.add_all(edit self, runs: [Run]) {
  claim every slab: SlabId {
    @has(slab) == ((old self).has(slab) or any run in runs { run.has(slab) })
  }

  for next in runs { @add(next) }
}

fn SlabSet.add(edit self, run: Run) {
  claim every slab: SlabId { @has(slab) == ((old self).has(slab) or run.has(slab)) }

  edit marks = @blocks.get_or_insert(run.block, [false; 1_000])
  for number in run.first..run.last + 1 { marks[number] = true }
}

pub fn SlabSet.overlaps(self, run: Run) -> Bool {
  claim result == any slab: SlabId { @has(slab) and run.has(slab) }

  marks = @blocks.get(run.block) else return false
  at = marks[run.first..run.last + 1].find(true) else return false
  spec shared: SlabId = (run.block, Number(run.first + at))
  prove @has(shared) and run.has(shared)
  true
}

test "a run overlaps the set exactly when it overlaps one of its runs" {
  runs: List<Run> = [
    Run { block: "onyx", first: 1, last: 1 },
    Run { block: "onyx", first: 4, last: 6 },
    Run { block: "onyx", first: 5, last: 5 },
    Run { block: "jade", first: 999, last: 999 },
  ]

  first = each(1, 2, 3, 4, 6, 7, 998, 999)
  last = min(first + each(0, 1, 998), 999)
  run = Run { block: Block(each("onyx", "jade", "tufa")), first, last }
  var set = SlabSet()
  set.add_all(runs)
  expect set.overlaps(run) == runs.any(it => it.overlaps(run))
}
