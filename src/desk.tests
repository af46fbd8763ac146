// Handles requests as talk.stet does, but with no network and no disk.
import ./commands
import ./endings
import ./names { Workshop }
import ./protocol
import ./queries
import ./reading
import ./removal
import ./replies
import ./state { State }
import ./wall { wall_stock }

pub type Desk {
  pub state: State = State.new(),
  pub workshops: List<Text> = ["ann", "bo", "cy"],
  pub now: Moment = Moment.epoch(),
}

// Four workshops, each with nine slabs of a block of its own.
pub fn Desk.stocked() -> Desk {
  var desk = Desk { workshops: ["ann", "bo", "cy", "di"] }
  desk.prepare(["ann LIST onyx:1-9", "bo LIST jade:1-9", "cy LIST tufa:1-9", "di LIST opal:1-9"])
  desk
}

// The same four, with the stock in wall.tests instead.
pub fn Desk.with_wall() -> Desk {
  var desk = Desk { workshops: ["ann", "bo", "cy", "di"] }
  for line in wall_stock { desk.prepare([line]) }
  desk
}

// Takes a line such as "ann LIST onyx:1". A refusal is returned without its explanation.
pub fn Desk.send(edit self, line: Str) -> Text {
  (caller, some(request)) = line.cut(' ') else panic("a line begins with who sends it")
  @respond(Workshop(caller), request) catch reason { "ERR {reason.name}" }
}

// Sends lines that all have to succeed.
pub fn Desk.prepare(edit self, lines: [Str]) {
  for line in lines { expect @send(line).starts_with("OK") }
}

// Returns the last events that a workshop has had.
pub fn Desk.last_events(edit self, who: Str, count: Int) -> List<Text> {
  reading.events(@send("{who} FOLLOW 0"), 0).last_items(count)
}

// Lists this many slabs for a workshop, in blocks whose names sort before "b".
pub fn Desk.fill(edit self, workshop: Str, count: Int) {
  for listed in 0..count by 999 {
    @prepare(["{workshop} LIST a-{workshop}-{listed}:1-{min(999, count - listed)}"])
  }
}

// Does what main's background job does.
pub fn Desk.record_expiries(edit self) {
  for id in @state.book.open.all().keys() { endings.expire(edit @state, id, @now) }
}

// Does what main does when it's started without this workshop, and that's confirmed.
pub fn Desk.start_without(edit self, removed: Str) {
  kept = @workshops.filter(name => name != removed)
  ids = removal.find_all_to_end(@state, kept, [removed])
  removal.end_batch(edit @state, kept, ids, @now)
}

fn Desk.respond(edit self, caller: Workshop, request: Str) -> Text {
  match protocol.parse(request) {
    :query(query) => queries.run(@state, @workshops, caller, query)
    :follow(seen) => {
      feed = @state.book.feed
      events = feed.after(caller, seen, feed.latest(caller))
      lines = events.map(((number, event)) => "\n{replies.event(number, event)}")
      replies.following(feed.latest(caller)) + lines.join("")
    }
    :command(command) => {
      var draft = copy @state
      outcome = commands.run(edit draft, @workshops, caller, command, @now)
      @state = draft
      outcome.reply()
    }
  }
}
