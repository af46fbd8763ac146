// An acceptance of an ordinary offer, at the same time as a request that would stop it.
import server/scenarios
import ./harness { race, send, sign_in, with_server }
import ./openings { nothing_swapped, offer_one_slab_twice, swapped_with_bo, swapped_with_cy }

with scenarios

test "when two workshops accept the same slab at once, exactly one gets it" {
  with_server(() => {
    offer_one_slab_twice()
    won = race(["bo ACCEPT 1 1", "cy ACCEPT 2 1"])
    expect won[0] != won[1]
    expect send("ann BLOCK onyx") == if won[0] { swapped_with_bo } else { swapped_with_cy }
    expect send("ann OFFERS") == "OK 0"
  })
}

test "an acceptance and a change of mind at once don't both succeed" {
  with_server(() => {
    offer_one_slab_twice()
    change = each("WITHDRAW 1", "COUNTER 1 1 onyx:1 FOR onyx:2 60")
    won = race(["bo ACCEPT 1 1", "ann {change}"])
    expect won[0] != won[1]
    expect send("ann BLOCK onyx") == if won[0] { swapped_with_bo } else { nothing_swapped }
  })
}

test "an acceptance and a PROTECT at once never leave a protected run broken up" {
  with_server(() => {
    offer_one_slab_twice()
    expect send("ann LIST jade:1-2") == "OK"
    expect send("bo LIST jade:3-4") == "OK"
    expect send("ann OFFER bo jade:2 FOR jade:3 60") == "OK 3 1"
    (holder, run) = each(("ann", "jade:1-2"), ("bo", "jade:3-4"))
    sign_in("other", holder)
    won = race(["bo ACCEPT 3 1", "other PROTECT {run}"])
    expect won[0] != won[1]

    swapped = "OK 4\nSLAB jade:1 ann\nSLAB jade:2 bo\nSLAB jade:3 ann\nSLAB jade:4 bo"
    kept = "OK 4\nSLAB jade:1 ann\nSLAB jade:2 ann\nSLAB jade:3 bo\nSLAB jade:4 bo"
    expect send("cy BLOCK jade")
      == if won[0] { swapped } else { kept.replace(holder, "{holder} protected {run}") }
    expect send("ann FOLLOW 3") == if won[0] { "OK 4\nEVENT 4 ENDED 3 settled" } else { "OK 3" }
  })
}

test "an acceptance and a DELIST at once don't both succeed" {
  with_server(() => {
    offer_one_slab_twice()
    (holder, slab, left) = each(("ann", "onyx:1", "onyx:2 bo"), ("bo", "onyx:2", "onyx:1 ann"))
    sign_in("other", holder)
    won = race(["bo ACCEPT 1 1", "other DELIST {slab}"])
    expect won[0] != won[1]
    expect send("cy BLOCK onyx")
      == if won[0] { swapped_with_bo } else { "OK 2\nSLAB {left}\nSLAB onyx:3 cy" }
    expect send("bo FOLLOW 1")
      == "OK 2\nEVENT 2 ENDED 1 {if won[0] { "settled" } else { "slab_delisted" }}"
  })
}
