// How requests reach the saved state. A change that fails may be left on the disk, where it's
// unseen until the next start reads it. So while one may be, there's no state to show.
import error
import server/rules
import server/saved_state
import ./refusal { StoreFault }
import ./state { State, database }

// Counts the changes that may or may not have been saved, and how many of them are now certain.
pub shared port Doubts = Tally { count, add, resolve, has_any }

pub type Tally { raised: Int = 0, resolved: Int = 0 }

pub fn Tally.new() -> Tally { Tally {} }
fn Tally.count(self) -> Int { @raised }
fn Tally.add(edit self) { @raised += 1 }
fn Tally.resolve(edit self, count: Int) { @resolved = max(@resolved, count) }
fn Tally.has_any(self) -> Bool { @resolved < @raised }

pub fn change<T: Copy + Owned, E: Copy + Owned>(step: saved_state.Edit<State, T, E>) -> T {
  // This change says nothing of one that fails while it waits, which may have come after it.
  earlier = Doubts.count()
  result = database.change(rules.no_caller(), step) catch error.Error(failure) {
    if not failure.had_no_effect() { Doubts.add() }
    fail failure
  }

  Doubts.resolve(earlier)
  result
}

// Returns the saved state, unless a restart might find another change in it.
pub fn certain_state() -> Frozen<State> {
  // The store takes no change, not even an empty one, until it has removed a failed one from the
  // disk. So this also notices if it has done that by itself, or has since saved an expiry.
  if Doubts.has_any() {
    change((_, _) => {}) catch _ { fail StoreFault.in_doubt }
  }

  if Doubts.has_any() { fail StoreFault.in_doubt }
  database.state()
}
