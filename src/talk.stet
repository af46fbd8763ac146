// Handles one connection. A command gets its reply only once it's on disk, and a query sees only
// what's on disk.
import error
import net
import server/auth_throttle
import server/config
import server/listener
import server/rate
import server/slots
import server/store
import ./commands
import ./names { Workshop }
import ./protocol
import ./queries
import ./refusal { Refusal, StoreFault }
import ./replies
import ./saving

const max_line_size = 8_192
const idle_timeout_after_sign_in = 30m
const events_per_batch = 50

// Every offer and counteroffer is kept for good, so this limits how fast one workshop uses the
// disk.
const proposal_rate = rate.Rate { name: "proposals", n: 3_600, per: 1h, burst: 1_000 }

// A follower may stay for good, so this keeps one workshop from taking all of the listener's room.
const connection_limit = slots.Limit { name: "connections", max_per_key: 32 }

pub const options: listener.Options = listener.Options {
  idle_timeout: 30s,
  request_read_timeout: 30s,
  shutdown_timeout: 4s,
  files_per_connection: 0,
  memory_per_connection: 512 << 10,
}

type Session {
  caller: Workshop,
  workshops: List<Text>,
  last_event_sent: Int? = none,  // This is none until the client sends FOLLOW.
}

pub fn handle_connection(edit connection: listener.Connection, tokens: config.Tokens) {
  caller = sign_in(edit connection, tokens) catch Refusal(reason) {
    return connection.send("{replies.refusal(reason)}\n")
  }

  var session = Session { caller, workshops: tokens.names() }
  if slots.try_run(connection_limit, caller, () => session.serve(edit connection)) is none {
    connection.send("{replies.refusal(:too_many_sessions)}\n")
  }
}

// Confirms the sign-in, and answers requests until the connection ends.
fn Session.serve(edit self, edit connection: listener.Connection) {
  connection.send("{replies.signed_in(@caller)}\n")
  loop {
    line = @next_line(edit connection) catch error.Error(failure) {
      Log.line("can't read a workshop's events: {failure}")
      return connection.send("{replies.goodbye(:unavailable)}\n")
    }

    connection.flush()  // What's ready to go mustn't wait while this request does.
    reply = @respond(line) catch e {
      match e {
        // The client may be speaking another protocol, so its later lines mustn't run as commands.
        Refusal(:unknown_command) => return connection.send("{replies.refusal(:unknown_command)}\n")
        Refusal(reason) => replies.refusal(reason)
        StoreFault(fault) => replies.store_fault(fault)
        error.Error(failure) => {
          Log.line("the store failed: {failure}")
          replies.store_fault(if failure.had_no_effect() { :no_effect } else { :maybe_saved })
        }
      }
    }

    connection.send("{reply}\n")
  }
}

fn sign_in(edit connection: listener.Connection, tokens: config.Tokens) -> Workshop {
  connection.mark_idle()
  token = protocol.parse_hello(connection.read_line(max_line_size)) else fail Refusal.hello_first
  match auth_throttle.verify_token_text(connection.socket, token, tokens) {
    :valid(name) => Workshop.of(name) else panic("main checks the workshops' names")
    :invalid => fail Refusal.bad_token
    :try_later => fail Refusal.slow_down
  }
}

// Whether sign_in would read this token back from a HELLO line.
pub fn fits_hello(token: Str) -> Bool {
  line = "HELLO {token}"
  line.size <= max_line_size and protocol.parse_hello(line) == token
}

// Waits for the next request, and meanwhile sends a follower its events. They're read from the
// saved feed, so a slow follower holds up nobody and needs no queue of its own.
fn Session.next_line(edit self, edit connection: listener.Connection) -> List<u8> {
  var sent = @last_event_sent else {
    connection.idle_timeout = idle_timeout_after_sign_in
    connection.mark_idle()  // A shutdown doesn't wait for a connection that is between requests.
    return connection.read_line(max_line_size)
  }

  connection.idle_timeout = forever  // A follower may only listen. TCP keepalive drops a dead one.
  loop {
    sent = send_events(edit connection, @caller, sent)
    @last_event_sent = sent
    news = saving.watch_for_events(@caller, sent)
    connection.mark_idle()
    line = connection.read_line_or(max_line_size, news.key, () => news.is_due()) catch :closed {
      // A client that has finished sending may still be reading, so let it catch up first.
      if news.is_due() { continue }
      fail listener.EndReason.closed
    }

    return line else continue
  }
}

// Sends one batch of the events after `sent`, and returns the number of the last one.
fn send_events(edit connection: listener.Connection, workshop: Workshop, sent: Int) -> Int {
  events = saving.events_after(workshop, sent, events_per_batch)
  (last, _) = events.last() else return sent
  connection.send(events.map(((number, event)) => "{replies.event(number, event)}\n").join(""))
  last
}

fn Session.respond(edit self, line: [u8]) -> Text {
  match protocol.parse(line) {
    :query(query) => store.read_state(
      saving.certain_state(),
      state => queries.run(state, @workshops, @caller, query),
    )
    :command(command) => {
      proposals = count_proposals(command)
      if proposals > 0 and not rate.spend(proposal_rate, @caller, proposals) {
        fail Refusal.slow_down
      }

      outcome =
        saving.change((state, tx) => commands.run(edit state, @workshops, @caller, command, tx.now))
      outcome.reply()
    }
    :follow(seen) => {
      latest = saving.certain_state().book.feed.latest(@caller)
      if seen > latest { fail Refusal.no_such_event }
      @last_event_sent = seen
      replies.following(latest)
    }
  }
}

fn count_proposals(command: protocol.Command) -> Int {
  match command {
    :offer(_, _) | :counter(_, _, _) => 1
    :link(parts) => parts.size
    :list(_) | :delist(_) | :protect(_) | :unprotect(_) | :accept(_, _) | :withdraw(_) => 0
  }
}

// Tells a client why the server is ending its connection.
pub fn send_goodbye(socket: net.Conn, reason: listener.EndReason) {
  why: replies.Goodbye = match reason {
    :full => :full
    :idle => :idle
    :draining => :shutting_down
    :too_long => :line_too_long
    :stopped(_) | :closed | :aborted => return
  }

  _ = Net.write(socket, "{replies.goodbye(why)}\n")
}
