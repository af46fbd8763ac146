import ./desk { Desk }

test "an offer is seen by its two workshops and by nobody else" {
  var desk = Desk.stocked()
  expect desk.send("ann OFFER bo onyx:2+onyx:1,onyx:7 FOR jade:4 60") == "OK 1 1"

  listing = "OK 1\nOFFER 1 1 ann onyx:1-2,onyx:7 FOR bo jade:4 UNTIL 1970-01-01T00:01:00.000Z"
  expect desk.send("{each("ann", "bo")} {each("OFFERS", "SHOW 1")}") == listing
  expect desk.send("cy OFFERS") == "OK 0"
  expect desk.send("cy SHOW 1") == "ERR no_such_offer"
}

test "an offer that couldn't be settled is refused" {
  var desk = Desk.stocked()
  desk.prepare(["ann PROTECT onyx:7-9", "bo PROTECT jade:7-9"])
  for (offer, refusal) in [
    ("bo onyx:1+onyx:3 FOR jade:1 60", "gap"),
    ("bo onyx:1 FOR jade:1+jade:3 60", "gap"),
    ("bo onyx:1+jade:2 FOR jade:1 60", "mixed_blocks"),
    ("bo onyx:1-2,onyx:2 FOR jade:1 60", "repeated_slab"),
    ("bo onyx:7-8 FOR jade:1 60", "breaks_run"),
    ("bo onyx:7,onyx:9 FOR jade:1 60", "breaks_run"),
    ("bo onyx:1 FOR jade:6-7 60", "breaks_run"),
    ("bo tufa:1 FOR jade:1 60", "not_held"),
    ("bo onyx:1 FOR tufa:1 60", "not_held"),
    ("bo onyx:1 FOR onyx:1 60", "not_held"),
    ("bo onyx:10 FOR jade:1 60", "not_held"),
    ("ann onyx:1 FOR onyx:2 60", "own_offer"),
    ("ed onyx:1 FOR jade:1 60", "no_such_workshop"),
    ("bo onyx:1 FOR 60", "malformed"),
    ("bo onyx:1, FOR jade:1 60", "malformed"),
    ("bo onyx:1 FOR jade:1 0", "malformed"),
    ("bo onyx:1 FOR jade:1 31536001", "malformed"),
  ] {
    expect desk.send("ann OFFER {offer}") == "ERR {refusal}"
  }

  expect desk.send("ann OFFER bo onyx:7,onyx:8-9 FOR jade:6-9 31536000") == "OK 1 1"
}

test "a side has at most 50 lots and 1,000 slabs" {
  var desk = Desk.stocked()
  desk.prepare(["ann LIST big:1-999"])
  lots = List.filled_by(50, i => "big:{i + 1}").join(",")
  expect desk.send("ann OFFER bo {lots},onyx:1 FOR jade:1 60") == "ERR too_many_slabs"
  expect desk.send("ann OFFER bo big:1-999,onyx:1-2 FOR jade:1 60") == "ERR too_many_slabs"
  desk.prepare(["ann OFFER bo {lots} FOR jade:1 60", "ann OFFER bo big:1-999,onyx:1 FOR jade:1 60"])
}

test "one workshop can't use up another's room for offers" {
  var desk = Desk.stocked()
  for _ in 0..50 { desk.prepare(["ann OFFER bo onyx:1 FOR jade:1 60"]) }
  expect desk.send("ann OFFER bo onyx:1 FOR jade:1 60") == "ERR too_many_offers"
  desk.prepare(["bo OFFER ann jade:1 FOR onyx:1 60", "cy OFFER bo tufa:1 FOR jade:1 60"])
}

test "a negotiation counts against the workshop that opened it, whoever has countered" {
  var desk = Desk.stocked()
  for id in 1..=50 {
    desk.prepare(["ann OFFER bo onyx:1 FOR jade:1 60", "bo COUNTER {id} 1 jade:2 FOR onyx:1 60"])
  }

  expect desk.send("ann OFFER bo onyx:1 FOR jade:1 60") == "ERR too_many_offers"
  desk.prepare(["bo OFFER ann jade:1 FOR onyx:1 60", "bo WITHDRAW 1"])
  desk.prepare(["ann OFFER bo onyx:1 FOR jade:1 60"])
}

test "a workshop has at most 1,000 open offers, which are listed 100 at a time" {
  var desk = Desk.stocked()
  for i in 0..20 {
    desk.workshops.push("w{i}")
    desk.prepare(["w{i} LIST b{i}:1"])
    for _ in 0..50 { desk.prepare(["w{i} OFFER bo b{i}:1 FOR jade:1 60"]) }
  }

  expect desk.send("ann OFFER bo onyx:1 FOR jade:1 60") == "ERR too_many_offers"
  expect desk.send("bo OFFER ann jade:1 FOR onyx:1 60") == "ERR too_many_offers"
  expect desk.send("bo OFFERS").starts_with("OK 100\nOFFER 1 ")
  expect desk.send("bo OFFERS 950").starts_with("OK 50\nOFFER 951 ")
}

test "either party counters the latest terms, and nobody else does" {
  var desk = Desk.stocked()
  desk.prepare(["ann OFFER bo onyx:1 FOR jade:1-2 60"])
  expect desk.send("cy COUNTER 1 1 tufa:1 FOR onyx:1 60") == "ERR no_such_offer"
  expect desk.send("bo COUNTER 1 1 jade:1 FOR tufa:1 60") == "ERR not_held"
  expect desk.send("bo COUNTER 1 1 jade:1 FOR onyx:1-2 60") == "OK 1 2"
  expect desk.send("ann COUNTER 1 {each(1, 3)} onyx:1 FOR jade:1 60") == "ERR stale_terms"
  expect desk.send("bo COUNTER 1 2 jade:1 FOR onyx:1 120") == "OK 1 3"
  expect desk.send("ann OFFERS")
    == "OK 1\nOFFER 1 3 bo jade:1 FOR ann onyx:1 UNTIL 1970-01-01T00:02:00.000Z"
}
