// Deadlines, by a clock that may jump and on a disk that may be slow or full.
import sim
import tasks
import time
import server/scenarios { checkpoint, move_clock, power_loss, set_disk_fault, start, wait }
import ../reading { without_deadlines }
import ./harness { send, sign_in, with_server }
import ./openings { nothing_swapped, offer_one_slab_twice, swapped_with_bo }

with scenarios

test "an offer expires by the deadline of its latest terms, and stays expired" {
  with_server(() => {
    offer_one_slab_twice()
    expect send("ann COUNTER 1 1 onyx:1 FOR onyx:2 10") == "OK 1 2"
    expect send("ann COUNTER 2 1 onyx:1 FOR onyx:3 10") == "OK 2 2"
    expect send("ann COUNTER 2 2 onyx:1 FOR onyx:3 100") == "OK 2 3"
    wait(12s)
    expect send("bo SHOW 1").ends_with("\nENDED 1 expired")

    move_clock(-1h)
    expect send("bo ACCEPT 1 2").starts_with("ERR expired ")
    expect send("cy ACCEPT 2 3") == "OK"
  })
}

test "an offer that a workshop was told had expired doesn't come back with the clock" {
  with_server(() => {
    offer_one_slab_twice()
    move_clock(25h)
    expect send("ann WITHDRAW 1").starts_with("ERR expired ")
    move_clock(-25h)
    expect send("bo ACCEPT 1 1").starts_with("ERR expired ")
    expect send("ann BLOCK onyx") == nothing_swapped
  })
}

test "a workshop isn't told that an offer has expired while that can't be saved" {
  with_server(() => {
    offer_one_slab_twice()
    expect send("ann COUNTER 1 1 onyx:1 FOR onyx:2 60") == "OK 1 2"
    set_disk_fault(:full)
    wait(2m)
    expect send("ann WITHDRAW 1").starts_with("ERR unavailable ")

    set_disk_fault(:ok)
    expect send("ann WITHDRAW 1").starts_with("ERR expired ")
  })
}

test "an offer expires while the server is down" {
  with_server(() => {
    offer_one_slab_twice()
    power_loss()
    move_clock(25h)
    start([])
    sign_in("later", "bo")
    expect send("later ACCEPT 1 1").starts_with("ERR expired ")
    expect send("later OFFERS") == "OK 0"
  })
}

// ## Requests at the deadline

// Offers one slab twice, gives offer 1 a near deadline as its revision 2, and has Bo send a request
// `lead` before that. The disk is slow, so the expiry falls due while a request that was in time is
// still being saved. Returns whether the request succeeded.
fn race_with_expiry(request: Str, lead: Duration) -> Bool {
  offer_one_slab_twice()
  expect send("ann COUNTER 1 1 onyx:1 FOR onyx:2 2") == "OK 1 2"
  deadline = time.parse(send("bo SHOW 1").cut_last(' ').1 else "") else panic("it ends in one")
  set_disk_fault(:slow(500ms))
  reply = simulate(only: [], () => {
    sim.set_max_delay(5ms)
    _ = tasks.sleep(deadline - lead - Moment.from_ms(checkpoint().at))
    send("bo {request}")
  })

  wait(5s)
  is_in_time = reply.starts_with("OK")
  expect is_in_time or reply.starts_with("ERR expired ")
  if lead >= 100ms { expect is_in_time }
  if lead <= 0ms { expect not is_in_time }
  is_in_time
}

test "an acceptance at the deadline either settles or expires, and both parties are told which" {
  with_server(() => {
    won = race_with_expiry("ACCEPT 1 2", each(100ms, 2ms, 0ms))
    ending = if won { "ENDED 1 settled" } else { "ENDED 1 expired" }
    expect send("cy BLOCK onyx") == if won { swapped_with_bo } else { nothing_swapped }
    expect send("bo FOLLOW 2") == "OK 3\nEVENT 3 {ending}"
    expect send("ann FOLLOW 3")
      == if won {
        "OK 5\nEVENT 4 {ending}\nEVENT 5 ENDED 2 slab_traded"
      } else {
        "OK 4\nEVENT 4 {ending}"
      }
  })
}

test "a counteroffer that just beats the deadline isn't expired in place of the old terms" {
  with_server(() => {
    won = race_with_expiry("COUNTER 1 2 onyx:2 FOR onyx:1 600", each(100ms, 2ms, 0ms))
    news = if won { "OFFER 1 3 bo onyx:2 FOR ann onyx:1" } else { "ENDED 1 expired" }
    expect without_deadlines(send("bo FOLLOW 2")).lines() == ["OK 3", "EVENT 3 {news}"]
    expect send("ann ACCEPT 1 3").starts_with(if won { "OK" } else { "ERR expired " })
  })
}
