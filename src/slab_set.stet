// A set of slabs that's asked about a run at a time, with one lookup for each.
import ./names { Block }
import ./slabs { Run, SlabId }

// A block has a mark for each slab, at that slab's number.
pub type SlabSet { blocks: Map<Block, [Bool; 1_000]> }

pub fn SlabSet.of(runs: [Run]) -> SlabSet {
  var set = SlabSet { blocks: Map() }
  for run in runs { set.add(run) }
  set
}

fn SlabSet.add(edit self, run: Run) {
  edit marks = @blocks.get_or_insert(run.block, [false; 1_000])
  for number in run.first..run.last + 1 { marks[number] = true }
}

pub fn SlabSet.overlaps(self, run: Run) -> Bool {
  @blocks.get(run.block) is some(marks) and marks[run.first..run.last + 1].has(true)
}

test "a run overlaps the set exactly when it overlaps one of its runs" {
  runs: List<Run> = [
    Run { block: "onyx", first: 1, last: 1 },
    Run { block: "onyx", first: 4, last: 6 },
    Run { block: "onyx", first: 5, last: 5 },
    Run { block: "jade", first: 999, last: 999 },
  ]

  first = each(1, 2, 3, 4, 6, 7, 998, 999)
  last = min(first + each(0, 1, 998), 999)
  run = Run { block: Block(each("onyx", "jade", "tufa")), first, last }
  expect SlabSet.of(runs).overlaps(run) == runs.any(it => it.overlaps(run))
}
