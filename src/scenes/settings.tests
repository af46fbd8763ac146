// Starting with a WORKSHOPS that can't be used. The scenes of REMOVED are in removal.tests.
import server/scenarios { start }
import ../main
import ./harness { only, refused_start, send }

with scenarios

test "the server doesn't start if a workshop's name couldn't be written in a request" {
  scenarios.run(main.main, autostart: false, settings: ["WORKSHOPS=Ann:0123456789abcdef"], () => {
    expect scenarios.run_command("--listen 127.0.0.1:8090").exit_code == 2
  })
}

test "a bad name in WORKSHOPS is reported before one in REMOVED" {
  scenarios.run(main.main, autostart: false, () => {
    words = refused_start(only(["Ann", "bo", "cy", "di"]), "Cy")
    expect words.has("WORKSHOPS") and not words.has("REMOVED")
  })
}

test "the server doesn't start with a token that has a space, or is too long for a line" {
  scenarios.run(main.main, autostart: false, settings: ["--listen", "127.0.0.1:8090"], () => {
    token = each("correct horse battery staple", "x".repeat(9_000))
    ran = scenarios.run_command("WORKSHOPS='ann:{token}' --listen 127.0.0.1:8090")
    expect (ran.exit_code, ran.stdout) == (2, "")
    expect ran.stderr.contains("ann") and not ran.stderr.contains(token)

    start(["WORKSHOPS=ann:{"x".repeat(300)}"])
    expect send("ann HELLO {"x".repeat(300)}") == "OK ann"
  })
}
