// The requests that change something.
import ./names { Workshop }
import ./protocol { Command }
import ./refusal { Refusal }
import ./slabs { SlabId }
import ./state { State }
import ./trading

// Carries out a command for a workshop that has signed in, and returns the reply. `workshops` are
// those that have a token.
pub fn run(
  edit state: State,
  workshops: [Text],
  caller: Workshop,
  command: Command,
  now: Moment,
) -> Text {
  // Without a swap, nobody can take another workshop's slab, delist it or change its protection.
  claim every slab: SlabId {
    if command is not :accept(_, _) and (old state).stock.slabs.row(slab) is some(was) {
      was.holder == caller or state.stock.slabs.row(slab) == was
    }
  }

  match command {
    :list(run) => state.stock.list(caller, run)
    :delist(run) => trading.delist(edit state, caller, run)
    :protect(run) => state.stock.protect(caller, run)
    :unprotect(run) => state.stock.unprotect(caller, run)
    :offer(to, proposal) => {
      if not workshops.has(to) { fail Refusal.no_such_workshop }
      return "OK {trading.offer(edit state, caller, to, proposal, now)} 1"
    }
    :counter(id, seen, proposal) =>
      return "OK {id} {trading.counter(edit state, caller, id, seen, proposal, now)}"
    :accept(id, seen) => trading.accept(edit state, caller, id, seen, now)
    :withdraw(id) => trading.withdraw(edit state, caller, id, now)
  }

  "OK"
}
