// The limit on how fast a workshop may send offers and counteroffers.
import server/scenarios { wait, write_bytes }
import ./harness { send, sign_in, with_server }
import ./openings { offer_one_slab_twice }

with scenarios

test "a workshop that floods the exchange with offers is slowed, and can still settle" {
  with_server(() => {
    offer_one_slab_twice()
    flood = "OFFER ann onyx:9 FOR onyx:1 60\n".repeat(1_100)
    answers = write_bytes("bo", flood, 10s).bytes().utf8_lossy().lines().map(line => Text(line))
    expect answers.size == 1_100 and answers[1_099].starts_with("ERR slow_down ")
    expect answers[..1_000].all(answer => answer.starts_with("ERR not_held "))
    expect send("cy COUNTER 2 1 onyx:3 FOR onyx:1 60") == "OK 2 2"
    expect send("bo ACCEPT 1 1") == "OK"
  })
}

test "a workshop that was slowed may then make one offer a second, on any connection" {
  with_server(() => {
    offer = "OFFER ann onyx:9 FOR onyx:1 60\n"
    _ = write_bytes("bo", offer.repeat(1_000), 10s)
    sign_in("other", "bo")
    wait(5s)
    answers = write_bytes("other", offer.repeat(10), 10s).bytes().utf8_lossy()
    expect (answers.count("ERR not_held "), answers.count("ERR slow_down ")) == (5, 5)
  })
}

test "each part of a link counts toward the pace, even if the link is refused" {
  with_server(() => {
    link = "LINK ann onyx:9 FOR onyx:1 AND cy onyx:8 FOR onyx:2 AND di onyx:7 FOR onyx:3 60\n"
    flood = link.repeat(334) + "OFFER ann onyx:9 FOR onyx:1 60\n".repeat(2)
    answers = write_bytes("bo", flood, 10s).bytes().utf8_lossy()
    codes = answers.lines().map(line => Text(line.words().get(1) else ""))
    expect codes[..333].all(code => code == "not_held")
    expect codes[333..] == ["slow_down", "not_held", "slow_down"]
  })
}
