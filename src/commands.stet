// The requests that change something.
import ./names { Workshop }
import ./protocol { Command }
import ./refusal { Refusal }
import ./state { State }
import ./trading

// Carries out a command for a workshop that has signed in, and returns the reply. `workshops` are
// those that have a token.
pub fn run(
  edit state: State,
  workshops: [Text],
  caller: Workshop,
  command: Command,
  now: Moment,
) -> Text {
  match command {
    :list(run) => state.stock.list(caller, run)
    :delist(run) => trading.delist(edit state, caller, run)
    :protect(run) => state.stock.protect(caller, run)
    :unprotect(run) => state.stock.unprotect(caller, run)
    :offer(to, proposal) => {
      if not workshops.has(to) { fail Refusal.no_such_workshop }
      return "OK {trading.offer(edit state, caller, to, proposal, now)} 1"
    }
    :counter(id, seen, proposal) =>
      return "OK {id} {trading.counter(edit state, caller, id, seen, proposal, now)}"
    :accept(id, seen) => trading.accept(edit state, caller, id, seen, now)
    :withdraw(id) => trading.withdraw(edit state, caller, id, now)
  }

  "OK"
}
