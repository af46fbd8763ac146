// Handles requests as talk.stet does, but with no network and no disk.
import ./commands
import ./names { Workshop }
import ./protocol
import ./queries
import ./state { State }

pub type Desk {
  pub state: State = State.new(),
  pub workshops: List<Text> = ["ann", "bo", "cy"],
  pub now: Moment = Moment.epoch(),
}

// Takes a line such as "ann LIST onyx:1". A refusal is returned without its explanation.
pub fn Desk.send(edit self, line: Str) -> Text {
  (caller, some(request)) = line.cut(' ') else panic("a line begins with who sends it")
  @respond(Workshop(caller), request) catch reason { "ERR {reason.name}" }
}

// Sends lines that all have to succeed.
pub fn Desk.prepare(edit self, lines: [Str]) {
  for line in lines { expect @send(line).starts_with("OK") }
}

fn Desk.respond(edit self, caller: Workshop, request: Str) -> Text {
  match protocol.parse(request) {
    :query(query) => queries.run(@state, @workshops, caller, query)
    :follow(_) => panic("following takes a connection")
    :command(command) => {
      var draft = copy @state
      reply = commands.run(edit draft, @workshops, caller, command, @now)
      @state = draft
      reply
    }
  }
}
