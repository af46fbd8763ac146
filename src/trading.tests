import ./desk { Desk }

test "an offer is seen by its two workshops and by nobody else" {
  var desk = Desk.stocked()
  expect desk.send("ann OFFER bo onyx:2+onyx:1,onyx:7 FOR jade:4 60") == "OK 1 1"

  listing = "OK 1\nOFFER 1 1 ann onyx:1-2,onyx:7 FOR bo jade:4 UNTIL 1970-01-01T00:01:00.000Z"
  expect desk.send("{each("ann", "bo")} {each("OFFERS", "SHOW 1")}") == listing
  expect desk.send("cy OFFERS") == "OK 0"
  expect desk.send("cy SHOW 1") == "ERR no_such_offer"
}

test "an offer that couldn't be settled is refused" {
  var desk = Desk.stocked()
  desk.prepare(["ann PROTECT onyx:7-9", "bo PROTECT jade:7-9"])
  for (offer, refusal) in [
    ("bo onyx:1+onyx:3 FOR jade:1 60", "gap"),
    ("bo onyx:1 FOR jade:1+jade:3 60", "gap"),
    ("bo onyx:1+jade:2 FOR jade:1 60", "mixed_blocks"),
    ("bo onyx:1-2,onyx:2 FOR jade:1 60", "repeated_slab"),
    ("bo onyx:7-8 FOR jade:1 60", "breaks_run"),
    ("bo onyx:7,onyx:9 FOR jade:1 60", "breaks_run"),
    ("bo onyx:1 FOR jade:6-7 60", "breaks_run"),
    ("bo tufa:1 FOR jade:1 60", "not_held"),
    ("bo onyx:1 FOR tufa:1 60", "not_held"),
    ("bo onyx:1 FOR onyx:1 60", "not_held"),
    ("bo onyx:10 FOR jade:1 60", "not_held"),
    ("ann onyx:1 FOR onyx:2 60", "own_offer"),
    ("ed onyx:1 FOR jade:1 60", "no_such_workshop"),
    ("bo onyx:1 FOR 60", "malformed"),
    ("bo onyx:1, FOR jade:1 60", "malformed"),
    ("bo onyx:1 FOR jade:1 0", "malformed"),
    ("bo onyx:1 FOR jade:1 31536001", "malformed"),
  ] {
    expect desk.send("ann OFFER {offer}") == "ERR {refusal}"
  }

  expect desk.send("ann OFFER bo onyx:7,onyx:8-9 FOR jade:6-9 31536000") == "OK 1 1"
}

test "a side has at most 50 lots and 1,000 slabs" {
  var desk = Desk.stocked()
  desk.prepare(["ann LIST big:1-999"])
  lots = List.filled_by(50, i => "big:{i + 1}").join(",")
  expect desk.send("ann OFFER bo {lots},onyx:1 FOR jade:1 60") == "ERR too_many_slabs"
  expect desk.send("ann OFFER bo big:1-999,onyx:1-2 FOR jade:1 60") == "ERR too_many_slabs"
  desk.prepare(["ann OFFER bo {lots} FOR jade:1 60", "ann OFFER bo big:1-999,onyx:1 FOR jade:1 60"])
}

test "one workshop can't use up another's room for offers" {
  var desk = Desk.stocked()
  for _ in 0..50 { desk.prepare(["ann OFFER bo onyx:1 FOR jade:1 60"]) }
  expect desk.send("ann OFFER bo onyx:1 FOR jade:1 60") == "ERR too_many_offers"
  desk.prepare(["bo OFFER ann jade:1 FOR onyx:1 60", "cy OFFER bo tufa:1 FOR jade:1 60"])
}

test "a negotiation counts against the workshop that opened it, whoever has countered" {
  var desk = Desk.stocked()
  for id in 1..=50 {
    desk.prepare(["ann OFFER bo onyx:1 FOR jade:1 60", "bo COUNTER {id} 1 jade:2 FOR onyx:1 60"])
  }

  expect desk.send("ann OFFER bo onyx:1 FOR jade:1 60") == "ERR too_many_offers"
  desk.prepare(["bo OFFER ann jade:1 FOR onyx:1 60", "bo WITHDRAW 1"])
  desk.prepare(["ann OFFER bo onyx:1 FOR jade:1 60"])
}

test "a workshop has at most 1,000 open offers, which are listed 100 at a time" {
  var desk = Desk.stocked()
  for i in 0..20 {
    desk.workshops.push("w{i}")
    desk.prepare(["w{i} LIST b{i}:1"])
    for _ in 0..50 { desk.prepare(["w{i} OFFER bo b{i}:1 FOR jade:1 60"]) }
  }

  expect desk.send("ann OFFER bo onyx:1 FOR jade:1 60") == "ERR too_many_offers"
  expect desk.send("bo OFFER ann jade:1 FOR onyx:1 60") == "ERR too_many_offers"
  expect desk.send("bo OFFERS").starts_with("OK 100\nOFFER 1 ")
  expect desk.send("bo OFFERS 950").starts_with("OK 50\nOFFER 951 ")
}

test "either party counters the latest terms, and nobody else does" {
  var desk = Desk.stocked()
  desk.prepare(["ann OFFER bo onyx:1 FOR jade:1-2 60"])
  expect desk.send("cy COUNTER 1 1 tufa:1 FOR onyx:1 60") == "ERR no_such_offer"
  expect desk.send("bo COUNTER 1 1 jade:1 FOR tufa:1 60") == "ERR not_held"
  expect desk.send("bo COUNTER 1 1 jade:1 FOR onyx:1-2 60") == "OK 1 2"
  expect desk.send("ann COUNTER 1 {each(1, 3)} onyx:1 FOR jade:1 60") == "ERR stale_terms"
  expect desk.send("bo COUNTER 1 2 jade:1 FOR onyx:1 120") == "OK 1 3"
  expect desk.send("ann OFFERS")
    == "OK 1\nOFFER 1 3 bo jade:1 FOR ann onyx:1 UNTIL 1970-01-01T00:02:00.000Z"
}

test "either party withdraws, and the negotiation is then over" {
  var desk = Desk.stocked()
  desk.prepare(["ann OFFER bo onyx:1 FOR jade:1 60"])
  party = each("ann", "bo")
  expect desk.send("cy WITHDRAW 1") == "ERR no_such_offer"
  expect desk.send("{party} WITHDRAW 1") == "OK"
  expect desk.send("bo OFFERS") == "OK 0"
  expect desk.send("bo SHOW 1").ends_with("\nENDED 1 withdrawn {party}")
  expect desk.send("bo WITHDRAW 1") == "ERR withdrawn"
  expect desk.send("bo COUNTER 1 1 jade:1 FOR onyx:1 60") == "ERR withdrawn"
  expect desk.send("cy {each("SHOW", "WITHDRAW")} 1") == "ERR no_such_offer"
  expect desk.send("ann OFFER bo onyx:1 FOR jade:1 60") == "OK 2 1"
}

test "only the latest terms are accepted, once, by the workshop that they were put to" {
  var desk = Desk.stocked()
  desk.prepare(["ann OFFER bo onyx:1 FOR jade:1-2 60", "bo COUNTER 1 1 jade:1 FOR onyx:1-2 60"])
  expect desk.send("{each("ann", "bo")} ACCEPT 1 1") == "ERR stale_terms"
  expect desk.send("bo ACCEPT 1 2") == "ERR own_offer"
  expect desk.send("cy ACCEPT 1 2") == "ERR no_such_offer"
  expect desk.send("ann ACCEPT 1 2") == "OK"
  expect desk.send("ann ACCEPT 1 2") == "ERR settled"
  expect desk.send("bo WITHDRAW 1") == "ERR settled"
  expect desk.send("cy BLOCK onyx").contains("onyx:1 bo\nSLAB onyx:2 bo\nSLAB onyx:3 ann")
  expect desk.send("cy BLOCK jade").contains("jade:1 ann\nSLAB jade:2 bo")
}

test "settling withdraws every other offer for its slabs, and no others" {
  var desk = Desk.stocked()
  desk.prepare([
    "ann OFFER bo onyx:2-3 FOR jade:2-3 60",
    "ann OFFER cy onyx:3-4 FOR tufa:1 60",
    "cy OFFER ann tufa:2 FOR onyx:9,onyx:2 60",
    "cy OFFER bo tufa:3 FOR jade:1-2 60",
    "bo OFFER ann jade:3 FOR onyx:2 60",
    "ann OFFER bo onyx:1,onyx:4 FOR jade:4 60",
    "cy OFFER ann tufa:1 FOR onyx:2 60",
    "ann COUNTER 7 1 onyx:5 FOR tufa:1 60",
    "bo ACCEPT 1 1",
  ])
  for id in 2..=4 {
    expect desk.send("cy SHOW {id}").ends_with("\nENDED {id} slab_traded")
  }

  expect desk.send("ann ACCEPT 5 1") == "ERR withdrawn"
  desk.prepare(["bo ACCEPT 6 1", "cy ACCEPT 7 2"])
}

test "an offer stays withdrawn even if its slab comes back" {
  var desk = Desk.stocked()
  desk.prepare(["ann OFFER cy onyx:1 FOR tufa:1 60", "ann DELIST onyx:1", "ann LIST onyx:1"])
  expect desk.send("cy SHOW 1").ends_with("\nENDED 1 slab_delisted")
  expect desk.send("cy ACCEPT 1 1") == "ERR withdrawn"
}

test "a run that's protected after an offer was made still isn't broken up" {
  var desk = Desk.stocked()
  (holder, run) = each(("ann", "onyx:1-2"), ("bo", "jade:1-2"))
  desk.prepare(["ann OFFER bo onyx:1 FOR jade:1 60", "{holder} PROTECT {run}"])
  expect desk.send("bo ACCEPT 1 1") == "ERR breaks_run"
  desk.prepare(["{holder} UNPROTECT {run}", "bo ACCEPT 1 1"])
}

test "a protected run is still protected when it has changed hands" {
  var desk = Desk.stocked()
  desk.prepare(["ann PROTECT onyx:1-2", "ann OFFER bo onyx:1-2 FOR jade:1 60", "bo ACCEPT 1 1"])
  expect desk.send("bo OFFER cy onyx:1 FOR tufa:1 60") == "ERR breaks_run"
  expect desk.send("ann UNPROTECT onyx:1-2") == "ERR not_held"
  expect desk.send("bo UNPROTECT onyx:1-2") == "OK"
}

test "an offer is over at its deadline, even before that has been recorded" {
  var desk = Desk.stocked()
  desk.prepare(["ann OFFER bo onyx:1 FOR jade:1 60"])
  request = each("bo ACCEPT 1 1", "bo COUNTER 1 1 jade:2 FOR onyx:1 60", "ann WITHDRAW 1")
  var in_time = copy desk
  in_time.now += 59_999ms
  in_time.prepare([request])

  desk.now += 60s
  expect desk.send(request) == "ERR expired"
  desk.now -= 1ms
  expect desk.send(request) == "ERR expired"
}

test "an expiry is recorded once, and not before the deadline" {
  var desk = Desk.stocked()
  desk.prepare(["ann OFFER bo onyx:1 FOR jade:1 60"])
  desk.now += 59_999ms
  desk.record_expiries()
  expect desk.send("bo FOLLOW 1") == "OK 1"

  desk.now += 1ms
  desk.record_expiries()
  desk.record_expiries()
  expect desk.send("{each("ann", "bo")} FOLLOW 1") == "OK 2\nEVENT 2 ENDED 1 expired"
}

test "the order in which a swap ends a third workshop's offers doesn't tell who accepted it" {
  var desk = Desk.stocked()
  (offer, acceptance) = each(
    ("ann OFFER bo onyx:1 FOR jade:1 60", "bo ACCEPT 3 1"),
    ("bo OFFER ann jade:1 FOR onyx:1 60", "ann ACCEPT 3 1"),
  )
  desk.prepare(["cy OFFER ann tufa:1 FOR onyx:1 60", "cy OFFER bo tufa:2 FOR jade:1 60"])
  desk.prepare([offer, acceptance])
  expect desk.send("cy FOLLOW 2")
    == "OK 4\nEVENT 3 ENDED 1 slab_traded\nEVENT 4 ENDED 2 slab_traded"
}

test "a swap can fill a workshop's stock, but can't take it past 100,000 slabs" {
  var desk = Desk {}
  desk.fill("ann", 99_996)
  desk.prepare(["ann LIST z:1-3", "bo LIST jade:1-9"])
  for (line, reply) in [
    ("bo OFFER ann jade:1-3 FOR z:1 3600", "OK 1 1"),
    ("ann ACCEPT 1 1", "ERR too_many_slabs"),
    ("ann FOLLOW 1", "OK 1"),
    ("ann COUNTER 1 1 z:1 FOR jade:1-3 3600", "OK 1 2"),
    ("bo ACCEPT 1 1", "ERR stale_terms"),
    ("bo ACCEPT 1 2", "ERR too_many_slabs"),
    ("ann DELIST z:3", "OK"),
    ("bo ACCEPT 1 2", "OK"),
    ("ann LIST z:3", "ERR too_many_slabs"),
    ("ann DELIST z:2", "OK"),
    ("ann LIST z:3", "OK"),
  ] {
    expect (line, desk.send(line)) == (line, reply)
  }
}

test "any other refusal of a swap comes before the stock limit" {
  var desk = Desk.stocked()
  desk.fill("ann", 99_991)
  desk.prepare(["bo OFFER ann jade:1-2 FOR onyx:1 60"])
  expect desk.send("cy ACCEPT 1 1") == "ERR no_such_offer"
  expect desk.send("bo ACCEPT 1 1") == "ERR own_offer"
  for (holder, run) in [("ann", "onyx:1-2"), ("bo", "jade:2-3")] {
    desk.prepare(["{holder} PROTECT {run}"])
    expect desk.send("ann ACCEPT 1 1") == "ERR breaks_run"
    desk.prepare(["{holder} UNPROTECT {run}"])
    expect desk.send("ann ACCEPT 1 1") == "ERR too_many_slabs"
  }

  desk.now += 60s
  expect desk.send("ann ACCEPT 1 1") == "ERR expired"
}
