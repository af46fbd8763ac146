// Accepting an ordinary offer. The tests of linked ones are in linking.tests.
import ./desk { Desk }

test "only the latest terms are accepted, once, by the workshop that they were put to" {
  var desk = Desk.stocked()
  desk.prepare(["ann OFFER bo onyx:1 FOR jade:1-2 60", "bo COUNTER 1 1 jade:1 FOR onyx:1-2 60"])
  expect desk.send("{each("ann", "bo")} ACCEPT 1 1") == "ERR stale_terms"
  expect desk.send("bo ACCEPT 1 2") == "ERR own_offer"
  expect desk.send("cy ACCEPT 1 2") == "ERR no_such_offer"
  expect desk.send("ann ACCEPT 1 2") == "OK"
  expect desk.send("ann ACCEPT 1 2") == "ERR settled"
  expect desk.send("bo WITHDRAW 1") == "ERR settled"
  expect desk.send("cy BLOCK onyx").contains("onyx:1 bo\nSLAB onyx:2 bo\nSLAB onyx:3 ann")
  expect desk.send("cy BLOCK jade").contains("jade:1 ann\nSLAB jade:2 bo")
}

test "settling withdraws every other offer for its slabs, and no others" {
  var desk = Desk.stocked()
  desk.prepare([
    "ann OFFER bo onyx:2-3 FOR jade:2-3 60",
    "ann OFFER cy onyx:3-4 FOR tufa:1 60",
    "cy OFFER ann tufa:2 FOR onyx:9,onyx:2 60",
    "cy OFFER bo tufa:3 FOR jade:1-2 60",
    "bo OFFER ann jade:3 FOR onyx:2 60",
    "ann OFFER bo onyx:1,onyx:4 FOR jade:4 60",
    "cy OFFER ann tufa:1 FOR onyx:2 60",
    "ann COUNTER 7 1 onyx:5 FOR tufa:1 60",
    "bo ACCEPT 1 1",
  ])
  for id in 2..=4 {
    expect desk.send("cy SHOW {id}").ends_with("\nENDED {id} slab_traded")
  }

  expect desk.send("ann ACCEPT 5 1") == "ERR withdrawn"
  desk.prepare(["bo ACCEPT 6 1", "cy ACCEPT 7 2"])
}

test "the order in which a swap ends a third workshop's offers doesn't tell who accepted it" {
  var desk = Desk.stocked()
  (offer, acceptance) = each(
    ("ann OFFER bo onyx:1 FOR jade:1 60", "bo ACCEPT 3 1"),
    ("bo OFFER ann jade:1 FOR onyx:1 60", "ann ACCEPT 3 1"),
  )
  desk.prepare(["cy OFFER ann tufa:1 FOR onyx:1 60", "cy OFFER bo tufa:2 FOR jade:1 60"])
  desk.prepare([offer, acceptance])
  expect desk.send("cy FOLLOW 2")
    == "OK 4\nEVENT 3 ENDED 1 slab_traded\nEVENT 4 ENDED 2 slab_traded"
}

test "a run that's protected after an offer was made still isn't broken up" {
  var desk = Desk.stocked()
  (holder, run) = each(("ann", "onyx:1-2"), ("bo", "jade:1-2"))
  desk.prepare(["ann OFFER bo onyx:1 FOR jade:1 60", "{holder} PROTECT {run}"])
  expect desk.send("bo ACCEPT 1 1") == "ERR breaks_run"
  desk.prepare(["{holder} UNPROTECT {run}", "bo ACCEPT 1 1"])
}

test "a protected run is still protected when it has changed hands" {
  var desk = Desk.stocked()
  desk.prepare(["ann PROTECT onyx:1-2", "ann OFFER bo onyx:1-2 FOR jade:1 60", "bo ACCEPT 1 1"])
  expect desk.send("bo OFFER cy onyx:1 FOR tufa:1 60") == "ERR breaks_run"
  expect desk.send("ann UNPROTECT onyx:1-2") == "ERR not_held"
  expect desk.send("bo UNPROTECT onyx:1-2") == "OK"
}

test "a swap can fill a workshop's stock, but can't take it past 100,000 slabs" {
  var desk = Desk {}
  desk.fill("ann", 99_996)
  desk.prepare(["ann LIST z:1-3", "bo LIST jade:1-9"])
  for (line, reply) in [
    ("bo OFFER ann jade:1-3 FOR z:1 3600", "OK 1 1"),
    ("ann ACCEPT 1 1", "ERR too_many_slabs"),
    ("ann FOLLOW 1", "OK 1"),
    ("ann COUNTER 1 1 z:1 FOR jade:1-3 3600", "OK 1 2"),
    ("bo ACCEPT 1 1", "ERR stale_terms"),
    ("bo ACCEPT 1 2", "ERR too_many_slabs"),
    ("ann DELIST z:3", "OK"),
    ("bo ACCEPT 1 2", "OK"),
    ("ann LIST z:3", "ERR too_many_slabs"),
    ("ann DELIST z:2", "OK"),
    ("ann LIST z:3", "OK"),
  ] {
    expect (line, desk.send(line)) == (line, reply)
  }
}

test "any other refusal of a swap comes before the stock limit" {
  var desk = Desk.stocked()
  desk.fill("ann", 99_991)
  desk.prepare(["bo OFFER ann jade:1-2 FOR onyx:1 60"])
  expect desk.send("cy ACCEPT 1 1") == "ERR no_such_offer"
  expect desk.send("bo ACCEPT 1 1") == "ERR own_offer"
  for (holder, run) in [("ann", "onyx:1-2"), ("bo", "jade:2-3")] {
    desk.prepare(["{holder} PROTECT {run}"])
    expect desk.send("ann ACCEPT 1 1") == "ERR breaks_run"
    desk.prepare(["{holder} UNPROTECT {run}"])
    expect desk.send("ann ACCEPT 1 1") == "ERR too_many_slabs"
  }

  desk.now += 60s
  expect desk.send("ann ACCEPT 1 1") == "ERR expired"
}
