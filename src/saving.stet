// The one way to the saved state, once main has opened it.
//
// A change that fails may be left on the disk, where it's unseen until the next start reads it. So
// each ERR unsure raises a doubt, and while there is one, no request is shown the state.
import error
import server/jobs
import server/rules
import server/saved_state
import server/store
import ./endings
import ./feed { Event }
import ./names { Workshop }
import ./refusal { StoreFault }
import ./state { State, database }

pub shared port Doubts = DoubtNumbers { latest, raise, clear_through, has_any }

// Doubts are numbered from 1 as they're raised. A flag wouldn't do, since a change that's saved
// only clears those from before it began. One that's raised while it waits may be of a later
// change.
pub type DoubtNumbers { last_raised: Int = 0, last_cleared: Int = 0 }

pub fn DoubtNumbers.new() -> DoubtNumbers { DoubtNumbers {} }
fn DoubtNumbers.latest(self) -> Int { @last_raised }
fn DoubtNumbers.raise(edit self) { @last_raised += 1 }
fn DoubtNumbers.clear_through(edit self, doubt: Int) { @last_cleared = max(@last_cleared, doubt) }
fn DoubtNumbers.has_any(self) -> Bool { @last_cleared < @last_raised }

pub fn change<T: Copy + Owned, E: Copy + Owned>(step: saved_state.Edit<State, T, E>) -> T {
  earlier = Doubts.latest()
  result = database.change(rules.no_caller(), step) catch error.Error(failure) {
    if not failure.had_no_effect() { Doubts.raise() }
    fail failure
  }

  Doubts.clear_through(earlier)
  result
}

// Returns the saved state, unless a restart might find another change in it.
pub fn certain_state() -> Frozen<State> {
  // The store takes no change, not even an empty one, until it has removed a failed one from the
  // disk. So this also notices if it has done that by itself, or has since saved an expiry.
  if Doubts.has_any() {
    change((_, _) => {}) catch _ { fail StoreFault.in_doubt }
  }

  if Doubts.has_any() { fail StoreFault.in_doubt }
  database.state()
}

// A follower goes on following through a doubt, so this doesn't ask for a certain state. Each event
// that's here is saved for good, and the doubt is only whether there are more.
pub fn events_after(workshop: Workshop, seen: Int, limit: Int) -> List<(Int, Event)> {
  store.read_state(database.state(), state => state.book.feed.after(workshop, seen, limit))
}

// The watch is due once events_after has any to return.
pub fn watch_for_events(workshop: Workshop, seen: Int) -> saved_state.Watch {
  database.watch(state => state.book.feed.latest(workshop) > seen)
}

// Records each expiry as it falls due, until the server stops. The library makes these changes, and
// tries a failed one again. That raises no doubt, since nobody was told ERR unsure.
pub fn record_expiries() {
  jobs.when_due(
    database,
    state => state.book.open.times(it => it.expires),
    (state, tx, id) => endings.expire(edit state, id, tx.now),
  )
}
