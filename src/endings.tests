import ./desk { Desk }

test "either party withdraws, and the negotiation is then over" {
  var desk = Desk.stocked()
  desk.prepare(["ann OFFER bo onyx:1 FOR jade:1 60"])
  party = each("ann", "bo")
  expect desk.send("cy WITHDRAW 1") == "ERR no_such_offer"
  expect desk.send("{party} WITHDRAW 1") == "OK"
  expect desk.send("bo OFFERS") == "OK 0"
  expect desk.send("bo SHOW 1").ends_with("\nENDED 1 withdrawn {party}")
  expect desk.send("bo WITHDRAW 1") == "ERR withdrawn"
  expect desk.send("bo COUNTER 1 1 jade:1 FOR onyx:1 60") == "ERR withdrawn"
  expect desk.send("cy {each("SHOW", "WITHDRAW")} 1") == "ERR no_such_offer"
  expect desk.send("ann OFFER bo onyx:1 FOR jade:1 60") == "OK 2 1"
}

test "an offer is over at its deadline, even before that has been recorded" {
  var desk = Desk.stocked()
  desk.prepare(["ann OFFER bo onyx:1 FOR jade:1 60"])
  request = each("bo ACCEPT 1 1", "bo COUNTER 1 1 jade:2 FOR onyx:1 60", "ann WITHDRAW 1")
  var in_time = copy desk
  in_time.now += 59_999ms
  in_time.prepare([request])

  desk.now += 60s
  expect desk.send(request) == "ERR expired"
  desk.now -= 1ms
  expect desk.send(request) == "ERR expired"
}

test "an expiry is recorded once, and not before the deadline" {
  var desk = Desk.stocked()
  desk.prepare(["ann OFFER bo onyx:1 FOR jade:1 60"])
  desk.now += 59_999ms
  desk.record_expiries()
  expect desk.send("bo FOLLOW 1") == "OK 1"

  desk.now += 1ms
  desk.record_expiries()
  desk.record_expiries()
  expect desk.send("{each("ann", "bo")} FOLLOW 1") == "OK 2\nEVENT 2 ENDED 1 expired"
}

test "an offer stays withdrawn even if its slab comes back" {
  var desk = Desk.stocked()
  desk.prepare(["ann OFFER cy onyx:1 FOR tufa:1 60", "ann DELIST onyx:1", "ann LIST onyx:1"])
  expect desk.send("cy SHOW 1").ends_with("\nENDED 1 slab_delisted")
  expect desk.send("cy ACCEPT 1 1") == "ERR withdrawn"
}
