// FOLLOW, and the events that a follower is sent.
import sim
import tasks
import server/scenarios { close, power_loss, send_sigterm, set_disk_fault, start, wait }
import ../reading { expect_replies, without_deadlines }
import ./harness { receive, send, sign_in, with_server }
import ./openings { link_two_spares, offer_one_slab_twice }

with scenarios

test "a follower is told at once what happens in its own negotiations, and in no others" {
  with_server(() => {
    for workshop in ["bo", "cy"] {
      sign_in("{workshop}-feed", workshop)
      expect send("{workshop}-feed FOLLOW 0") == "OK 0"
    }

    offer_one_slab_twice()
    expect without_deadlines(receive("bo-feed")).lines()
      == ["EVENT 1 OFFER 1 1 ann onyx:1 FOR bo onyx:2"]
    expect send("bo ACCEPT 1 1") == "OK"
    expect receive("bo-feed") == "EVENT 2 ENDED 1 settled"
    expect without_deadlines(receive("cy-feed")).lines()
      == ["EVENT 1 OFFER 2 1 ann onyx:1 FOR cy onyx:3", "EVENT 2 ENDED 2 slab_traded"]
  })
}

test "a follower can send commands too, and isn't dropped for being silent" {
  with_server(() => {
    offer_one_slab_twice()
    expect send("bo FOLLOW 1") == "OK 1"
    expect without_deadlines(send("bo COUNTER 1 1 onyx:2 FOR onyx:1 3600")).lines()
      == ["OK 1 2", "EVENT 2 OFFER 1 2 bo onyx:2 FOR ann onyx:1"]
    wait(2h)
    expect receive("bo") == "EVENT 3 ENDED 1 expired"
    expect receive("cy") == "BYE idle"

    send_sigterm()
    expect receive("bo") == "BYE shutting_down"
  })
}

test "a second FOLLOW starts over from its own number, and a refused one changes nothing" {
  with_server(() => {
    link_two_spares()
    expect_replies(send, [
      ("bo FOLLOW 1", "OK 1"),
      ("bo FOLLOW 0", "OK 1\nEVENT 1 OFFER 1 1 ann spare:1 FOR bo wall:1-2 LINKED"),
      ("bo FOLLOW 2", "ERR no_such_event"),
      ("cy WITHDRAW 2", "OK"),
    ])
    expect receive("bo") == "EVENT 2 ENDED 1 link_broken"
  })
}

test "a workshop that starts to follow during a swap gets each event once, in order" {
  with_server(() => {
    offer_one_slab_twice()
    set_disk_fault(:slow(500ms))
    (delay, latest) = each((0ms, 2), (250ms, 2), (3s, 4))  // before, during and after the save
    (followed, accepted) = simulate(only: [], () => {
      sim.set_max_delay(5ms)
      tasks.all(
        () => {
          _ = tasks.sleep(delay)
          send("ann FOLLOW 1")
        },
        () => send("bo ACCEPT 1 1"),
      )
    })

    received = without_deadlines("{followed}\n{receive("ann")}")
    lines = received.lines()
    expect accepted == "OK" and lines[0] == "OK {latest}"
    expect lines[1..] == [
      "EVENT 2 OFFER 2 1 ann onyx:1 FOR cy onyx:3",
      "EVENT 3 ENDED 1 settled",
      "EVENT 4 ENDED 2 slab_traded",
    ]
  })
}

test "a workshop that reconnects gets just what it missed, even after a power failure" {
  with_server(() => {
    offer_one_slab_twice()
    close("bo")
    for revision in 1..=120 {
      expect send("ann COUNTER 1 {revision} onyx:1 FOR onyx:2 600") == "OK 1 {revision + 1}"
    }

    power_loss()
    start([])
    sign_in("later", "bo")
    expect send("later FOLLOW 122").starts_with("ERR no_such_event ")
    expect reading.events(send("later FOLLOW 1"), 1)
      == List.filled_by(120, i => "OFFER 1 {i + 2} ann onyx:1 FOR bo onyx:2")
  })
}
