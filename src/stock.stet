// Who holds each slab. Only this module can change that.
import server/store
import ./names { Workshop }
import ./refusal { Refusal }
import ./slabs { Run, SlabId }

const max_slabs_per_workshop = 100_000

pub data Slab { holder: Workshop }

pub data SlabIndexes { holder: store.Index<Workshop> }

pub SlabIndexes is store.Indexes<SlabId, Slab> {
  fn add_keys(edit self, _id: SlabId, slab: Slab) { @holder.add(slab.holder) }
}

pub type Stock {
  pub readonly slabs: store.Table<SlabId, Slab, store.InMemory, SlabIndexes> = store.Table(),
}

pub Stock is store.Tables { may edit }

pub fn Stock.new() -> Stock { Stock {} }

// Adds slabs that nobody has listed to a workshop's stock.
pub fn Stock.list(edit self, workshop: Workshop, run: Run) {
  ids = run.slabs()
  if ids.any(id => @slabs.has(id)) { fail Refusal.already_listed }
  if @slabs.count_by(it => it.holder, workshop) + ids.size > max_slabs_per_workshop {
    fail Refusal.too_many_slabs
  }

  for id in ids { @slabs.put(id, Slab { holder: workshop }) }
}
