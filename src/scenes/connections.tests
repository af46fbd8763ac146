// Signing in, and how a connection is answered and ended.
import server/scenarios { checkpoint, close, send_sigterm, set_disk_fault, wait, write_bytes }
import ./harness { receive, send, sign_in, with_server }
import ./openings { offer_one_slab_twice }

with scenarios

test "without a workshop's token, the connection closes and nothing runs" {
  with_server(() => {
    (first_line, refusal) = each(("HELLO ann", "bad_token"), ("LIST onyx:2", "hello_first"))
    reply = write_bytes("stranger", "{first_line}\nLIST onyx:1\n", 1s)
    expect reply.bytes().starts_with("ERR {refusal} ") and reply.is_closed()
    expect send("ann BLOCK onyx") == "OK 0"
  })
}

test "a line that isn't a command closes the connection, and the lines after it aren't run" {
  with_server(() => {
    reply = write_bytes("ann", "SELL onyx:1\nLIST onyx:1\n", 1s)
    expect reply.bytes() == "ERR unknown_command there is no such command\n" and reply.is_closed()
    expect send("bo BLOCK onyx") == "OK 0"
  })
}

test "a blank line or a second HELLO isn't a command either" {
  with_server(() => {
    reply = write_bytes("ann", each("\n", "HELLO ann-0123456789abcdef\n"), 1s)
    expect reply.bytes() == "ERR unknown_command there is no such command\n" and reply.is_closed()
  })
}

test "a client is told why the server ends its connection" {
  with_server(() => {
    expect send("ann {"x".repeat(9_000)}") == "BYE line_too_long"

    expect receive("silent") == ""
    wait(30s)
    expect receive("silent") == "BYE idle"

    since = checkpoint()
    send_sigterm()
    expect since.exit_codes() == [0]
    expect receive("bo") == "BYE shutting_down"
  })
}

test "a workshop has up to 32 connections, and one that ends makes room for another" {
  with_server(() => {
    for i in 2..=32 { sign_in("ann-{i}", "ann") }
    reply = write_bytes("extra", "HELLO ann-0123456789abcdef\nLIST onyx:1\n", 1s)
    expect reply.bytes().starts_with("ERR too_many_sessions ") and reply.is_closed()
    for i in 2..=32 { expect send("ann-{i} BLOCK onyx") == "OK 0" }
    sign_in("other", "bo")

    _ = send("ann {each("FOLLOW 0", "OFFERS", "SELL onyx:1", "x".repeat(9_000))}")
    close("ann")
    wait(1s)
    sign_in("later", "ann")
  })
}

test "a reply or an event isn't held back until the requests behind it are saved" {
  with_server(() => {
    offer_one_slab_twice()
    expect send("bo FOLLOW 1") == "OK 1"
    set_disk_fault(:slow(2s))
    requests = "ACCEPT 1 1\n" + List.filled_by(20, i => "LIST jade:{i + 1}\n").join("")
    expect write_bytes("bo", requests, 10s).bytes() == "OK\nEVENT 2 ENDED 1 settled\n"
  })
}
