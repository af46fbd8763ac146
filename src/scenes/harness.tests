// The tests in this folder are scenes, which run the real main on a simulated network, disk and
// clock. These are the steps that they share.
import tasks
import server/scenarios { close, start, wait, write_bytes }
import ../main
import ../reading

pub const everyone: List<Text> = ["ann", "bo", "cy", "di"]

// The WORKSHOPS setting that gives just these workshops their usual tokens.
pub fn only(members: [Text]) -> Text {
  if members.is_empty() { return `WORKSHOPS={}` }
  "WORKSHOPS={members.map(name => "{name}:{name}-0123456789abcdef").join(",")}"
}

// Starts the server, and signs in everyone, each on a connection that has its name.
pub fn with_server(scene: fn()) {
  scenarios.run(main.main, settings: [only(everyone), "--listen", "127.0.0.1:8090"], () => {
    for workshop in everyone { sign_in(workshop, workshop) }
    scene()
  })
}

// Confirms the removal of the others. Each of these then has a new connection with its name.
pub fn restart_with(members: [Text]) {
  removed = everyone.filter(name => not members.has(name))
  start([only(members), "REMOVED={removed.join(",")}"])
  for workshop in members {
    _ = receive(workshop)  // This finds that its old connection has ended.
    sign_in(workshop, workshop)
  }
}

// Expects that the server exits with 2 and shows no token. Returns the words that it logged.
pub fn refused_start(members: Str, removed: Str) -> List<Text> {
  server = scenarios.start_command("{members} REMOVED='{removed}' --listen 127.0.0.1:8090")
  expect (server.wait_for_exit(10s), server.stdout()) == (2, "")
  expect not server.stderr().contains("0123456789abcdef")
  server.stderr().words().map(word => Text(word))
}

// Takes a line such as "ann LIST onyx:1", as the Desk does, and sends the request on the connection
// with that name, which stays open. Returns the reply, which is empty if there wasn't one.
pub fn send(line: Str) -> Text {
  (connection, some(request)) = line.cut(' ') else panic("a line begins with its connection")
  write_bytes(connection, "{request}\n", 10s).bytes().utf8_lossy().trim_end()
}

// Returns what has arrived on a connection, or arrives within a second.
pub fn receive(connection: Str) -> Text {
  write_bytes(connection, "", 1s).bytes().utf8_lossy().trim_end()
}

pub fn sign_in(connection: Str, workshop: Str) {
  expect send("{connection} HELLO {workshop}-0123456789abcdef") == "OK {workshop}"
}

// Returns a workshop's events after that number, read on a connection of their own.
pub fn events_after(workshop: Str, seen: Int) -> List<Text> {
  sign_in("feed", workshop)
  answer = send("feed FOLLOW {seen}")
  close("feed")
  reading.events(answer, seen)
}

// Sends these lines at the same time, in every order that the server might take them, and returns
// their replies.
pub fn send_at_once(lines: [Str]) -> List<Text> { simulate(only: [], () => tasks.map(lines, send)) }

// Sends these lines at once, and returns whether each one succeeded.
pub fn race(lines: [Str]) -> List<Bool> {
  replies = send_at_once(lines)
  expect replies.all(reply => reply.starts_with("OK") or reply.starts_with("ERR"))
  replies.map(reply => reply.starts_with("OK"))
}

// Has the test run many times, with a crash, a power loss, a full disk or a failed sync at each
// write. The wait takes in what the store does in the background after the reply.
pub fn send_with_faults(line: Str) -> Text {
  simulate(() => {
    reply = send(line)
    wait(1s)
    reply
  })
}
