// The requests that change something.
import ./names { Workshop }
import ./protocol { Command }
import ./state { State }

// Carries out a command for a workshop that has signed in, and returns the reply.
pub fn run(edit state: State, caller: Workshop, command: Command) -> Text {
  match command {
    :list(run) => state.stock.list(caller, run)
    :delist(run) => state.stock.delist(caller, Set.of(run.slabs()))
    :protect(run) => state.stock.protect(caller, run)
    :unprotect(run) => state.stock.unprotect(caller, run)
  }

  "OK"
}
