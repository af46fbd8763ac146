// Who holds each slab, and which runs are protected. Only this module can change that.
import server/store
import ./names { Workshop }
import ./refusal { Refusal }
import ./slabs { Run, SlabId }
import ./terms { Side }

const max_slabs_per_workshop = 100_000

pub data Slab { holder: Workshop, protected_run: Run? = none }

pub data SlabIndexes { holder: store.Index<Workshop> }

pub SlabIndexes is store.Indexes<SlabId, Slab> {
  fn add_keys(edit self, _id: SlabId, slab: Slab) { @holder.add(slab.holder) }
}

pub type Slabs = store.Table<SlabId, Slab, store.InMemory, SlabIndexes>

pub type Stock { pub readonly slabs: Slabs = store.Table() }

pub Stock is store.Tables { may edit }

pub fn Stock.new() -> Stock { Stock {} }

// All of a protected run's slabs are listed, and one workshop holds them.
pub spec fn Stock.runs_are_whole(self) -> Bool {
  every id: SlabId, other: SlabId {
    if @slabs.row(id) is some(slab) and slab.protected_run is some(run) {
      run.has(id) and (not run.has(other) or @slabs.row(other) == slab)
    }
  }
}

pub spec fn Stock.count(self, workshop: Workshop) -> Int { count_held(@slabs, workshop) }

spec fn count_held(table: Slabs, workshop: Workshop) -> Int {
  table.rows_with(it => it.holder, workshop).size()
}

// This is true of each slab and its holder, but the store only tells a proof so when code counts.
pub spec fn Stock.is_counted(self, workshop: Workshop, id: SlabId) -> Bool {
  @slabs.rows_with(it => it.holder, workshop).has(id)
}

fn Stock.count_slabs(self, workshop: Workshop) -> Int {
  claim result == min(@count(workshop), 1 << 50)
  claim every id: SlabId {
    if @slabs.row(id) is some(slab) { @is_counted(slab.holder, id) }
  }

  @slabs.count_by(it => it.holder, workshop)
}

// No workshop's stock has risen past the limit. Older data may have one that's already over it.
pub spec fn Stock.keeps_limit(self, before: Stock) -> Bool {
  every workshop: Workshop { @count(workshop) <= max(before.count(workshop), 100_000) }
}

pub fn Stock.holder(self, id: SlabId) -> Workshop? { @slabs.get(id)?.holder }

pub fn Stock.protected_run(self, id: SlabId) -> Run? { (try @slabs.get(id)).protected_run }

// Fails unless the workshop holds all of these slabs, and can part with them without breaking up a
// protected run.
pub fn Stock.check_can_give(self, workshop: Workshop, given: Set<SlabId>) {
  claim succeeds == @can_give(workshop, given)

  if not given.all(id => @holder(id) == workshop) { fail Refusal.not_held }
  if not @protected_runs(given).all(run => run.is_within(given)) { fail Refusal.breaks_run }
}

// A quicker test for a run that would be broken up. It looks only at the ends of the lots, since
// that's where one would be cut.
pub fn Stock.is_run_cut_by(self, side: Side) -> Bool {
  claim if result { not @can_give(side.workshop, side.slabs()) }

  given = side.slabs()
  ends = Set.of(side.lots.flat_map(lot => lot.ends()))
  prove every id in ends { given.has(id) }
  not @protected_runs(ends).all(run => run.is_within(given))
}

// Returns each protected run that has any of these slabs.
fn Stock.protected_runs(self, ids: Set<SlabId>) -> Set<Run> {
  claim every id in ids {
    if @protected_run(id) is some(run) { result.has(run) }
  }

  claim every run in result {
    any id in ids { @protected_run(id) == run }
  }

  var runs = Set<Run>()
  for id in ids {
    if @protected_run(id) is some(run) { runs.add(run) }
  }

  runs
}

pub spec fn Stock.can_give(self, workshop: Workshop, given: Set<SlabId>) -> Bool {
  every id in given {
    @slabs.row(id) is some(slab)
      and slab.holder == workshop
      and if slab.protected_run is some(run) {
        every other: SlabId {
          if run.has(other) { given.has(other) }
        }
      } else {
        true
      }
  }
}

// Fails if gaining this many slabs would raise the workshop's stock, and leave it over the limit.
pub fn Stock.check_has_room(self, workshop: Workshop, gain: Int) {
  claim succeeds == @has_room(workshop, gain)

  held = @count_slabs(workshop)
  if gain > 0 and held + gain > max_slabs_per_workshop { fail Refusal.too_many_slabs }
}

pub spec fn Stock.has_room(self, workshop: Workshop, gain: Int) -> Bool {
  gain <= 0 or @count(workshop) + gain <= 100_000
}

// Adds slabs that nobody has listed to a workshop's stock.
pub fn Stock.list(edit self, workshop: Workshop, run: Run) {
  claim if (old self).runs_are_whole() { @runs_are_whole() }
  claim @keeps_limit(old self)
  claim succeeds
    == (run.slabs().all(id => (old self).holder(id) is none)
      and (old self).count(workshop) + run.slabs().size <= 100_000)

  claim every id: SlabId {
    @slabs.row(id)
      == if succeeds and run.has(id) {
        some(Slab { holder: workshop })
      } else {
        (old @slabs).row(id)
      }
  }

  // Listing never takes a slab from anyone.
  claim every id: SlabId {
    if (old @slabs).row(id) is some(slab) { @slabs.row(id) == slab }
  }

  ids = run.slabs()
  if ids.any(id => @slabs.has(id)) { fail Refusal.already_listed }
  @check_has_room(workshop, ids.size)
  fill(edit @slabs, run, Slab { holder: workshop })
}

// Takes a workshop's slabs off the exchange.
pub fn Stock.delist(edit self, workshop: Workshop, ids: Set<SlabId>) {
  claim if (old self).runs_are_whole() { @runs_are_whole() }
  claim @keeps_limit(old self)
  claim succeeds == (old self).can_give(workshop, ids)
  claim every id: SlabId {
    @slabs.row(id) == if succeeds and ids.has(id) { none } else { (old @slabs).row(id) }
  }

  @check_can_give(workshop, ids)
  for id in ids { @slabs.remove(id) }
}

pub fn Stock.protect(edit self, workshop: Workshop, run: Run) {
  claim succeeds == (old self).is_filled(run, Slab { holder: workshop })
  claim if (old self).runs_are_whole() { @runs_are_whole() }
  claim @keeps_limit(old self)
  claim every id: SlabId { @holder(id) == (old self).holder(id) }
  claim every id: SlabId {
    @protected_run(id)
      == if succeeds and run.has(id) { some(run) } else { (old self).protected_run(id) }
  }

  ids = run.slabs()
  if not ids.all(id => @holder(id) == workshop) { fail Refusal.not_held }
  if ids.any(id => @protected_run(id) is not none) { fail Refusal.already_protected }
  fill(edit @slabs, run, Slab { holder: workshop, protected_run: run })
}

pub fn Stock.unprotect(edit self, workshop: Workshop, run: Run) {
  claim succeeds == (old self).is_filled(run, Slab { holder: workshop, protected_run: run })
  claim if succeeds { @is_filled(run, Slab { holder: workshop }) }
  claim if (old self).runs_are_whole() { @runs_are_whole() }
  claim @keeps_limit(old self)
  claim every id: SlabId { @holder(id) == (old self).holder(id) }

  // Only a run's holder can lift its protection.
  claim every id: SlabId {
    @protected_run(id) == (old self).protected_run(id)
      or ((old self).protected_run(id) == run and @holder(id) == workshop)
  }

  ids = run.slabs()
  if not ids.all(id => @holder(id) == workshop) { fail Refusal.not_held }
  if ids.any(id => @protected_run(id) != run) { fail Refusal.not_protected }
  fill(edit @slabs, run, Slab { holder: workshop })
}

// Each of the run's slabs has this row.
pub spec fn Stock.is_filled(self, run: Run, slab: Slab) -> Bool {
  every id: SlabId {
    if run.has(id) { @slabs.row(id) == slab }
  }
}

// Moves slabs from one workshop to another. A protected run stays protected.
pub fn Stock.hand_over(edit self, from: Workshop, to: Workshop, ids: Set<SlabId>) {
  proved require @can_give(from, ids)
  claim if (old self).runs_are_whole() { @runs_are_whole() }
  claim every id: SlabId {
    @slabs.row(id)
      == if ids.has(id) {
        some(Slab { holder: to, protected_run: (old self).protected_run(id) })
      } else {
        (old @slabs).row(id)
      }
  }

  claim @has_moved(old self, from, to, ids.size)

  // Counting is also what tells the proof that each of these is in the giver's count.
  if @count_slabs(from) < ids.size { panic("the index counts every slab that a workshop holds") }

  in_order = ids.keys()
  for done, next in in_order {
    invariant @has_moved(old self, from, to, done)
    invariant every id: SlabId {
      @slabs.row(id)
        == if in_order[..done].has(id) {
          some(Slab { holder: to, protected_run: (old self).protected_run(id) })
        } else {
          (old @slabs).row(id)
        }
    }

    prove not in_order[..done].has(next)
    prove identical(@slabs.row(next), (old @slabs).row(next))
    prove @is_counted(from, next)
    @slabs.put(next, Slab { holder: to, protected_run: @protected_run(next) })
  }
}

// One workshop has lost that many slabs, and only the other may have gained them.
pub spec fn Stock.has_moved(self, before: Stock, from: Workshop, to: Workshop, moved: Int) -> Bool {
  every workshop: Workshop {
    @count(workshop)
      <= before.count(workshop)
        + (if workshop == to { moved } else { 0 })
        - (if workshop == from { moved } else { 0 })
  }
}

// Gives each of a run's slabs the same row.
fn fill(edit table: Slabs, run: Run, slab: Slab) {
  claim every id: SlabId {
    table.row(id) == if run.has(id) { some(slab) } else { (old table).row(id) }
  }

  // Only the row's holder gains slabs, and none if it already held them.
  spec was_held = every id: SlabId {
    not run.has(id) or (old table).row(id)?.holder == slab.holder
  }

  claim every workshop: Workshop {
    count_held(table, workshop)
      <= count_held(old table, workshop)
        + if workshop == slab.holder and not was_held { run.size() } else { 0 }
  }

  ids = run.slabs()
  for done, next in ids {
    invariant every workshop: Workshop {
      count_held(table, workshop)
        <= count_held(old table, workshop)
          + if workshop == slab.holder and not was_held { done } else { 0 }
    }

    invariant every id: SlabId {
      table.row(id) == if ids[..done].has(id) { some(slab) } else { (old table).row(id) }
    }

    table.put(next, slab)
  }
}
