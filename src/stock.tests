import ./desk { Desk }

fn with_protected_run() -> Desk {
  var desk = Desk {}
  desk.prepare(["ann LIST onyx:1-4", "bo LIST onyx:5", "ann PROTECT onyx:2-3"])
  desk
}

test "a workshop's stock shows its protected runs" {
  var desk = with_protected_run()
  expect desk.send("cy WORKSHOPS") == "OK 3\nWORKSHOP ann\nWORKSHOP bo\nWORKSHOP cy"
  expect desk.send("cy STOCK ann") == """
    OK 4
    SLAB onyx:1 ann
    SLAB onyx:2 ann protected onyx:2-3
    SLAB onyx:3 ann protected onyx:2-3
    SLAB onyx:4 ann
    """
}

test "only a run's holder protects it or lifts that, and only as a whole" {
  var desk = with_protected_run()
  expect desk.send("ann PROTECT onyx:4-5") == "ERR not_held"
  expect desk.send("bo PROTECT onyx:5-6") == "ERR not_held"
  expect desk.send("ann PROTECT onyx:3-4") == "ERR already_protected"
  expect desk.send("bo UNPROTECT onyx:2-3") == "ERR not_held"
  expect desk.send("ann UNPROTECT onyx:2") == "ERR not_protected"
  expect desk.send("ann UNPROTECT onyx:1-4") == "ERR not_protected"
  expect desk.send("ann UNPROTECT onyx:2-3") == "OK"
  expect desk.send("ann PROTECT onyx:3-4") == "OK"
}

test "a workshop delists only its own slabs, and a protected run only as a whole" {
  var desk = with_protected_run()
  expect desk.send("ann DELIST onyx:4-5") == "ERR not_held"
  expect desk.send("ann DELIST onyx:1-2") == "ERR breaks_run"
  expect desk.send("ann DELIST onyx:1-3") == "OK"
  expect desk.send("cy LIST onyx:2") == "OK"
  expect desk.send("cy BLOCK onyx") == "OK 3\nSLAB onyx:2 cy\nSLAB onyx:4 ann\nSLAB onyx:5 bo"
}

test "a block's listing leaves out a block whose name only begins the same" {
  var desk = Desk {}
  desk.prepare(["ann LIST onyx:1", "ann LIST onyx-2:1"])
  expect desk.send("bo BLOCK onyx") == "OK 1\nSLAB onyx:1 ann"
}

test "stock is listed 1,000 slabs at a time" {
  var desk = Desk {}
  desk.prepare(["ann LIST jade:1-999", "ann LIST onyx:1-2"])
  expect desk.send("bo STOCK ann").ends_with("\nSLAB jade:999 ann\nSLAB onyx:1 ann")
  expect desk.send("bo STOCK ann onyx:1") == "OK 1\nSLAB onyx:2 ann"
}

test "STOCK takes any well-formed name, and may begin after a slab that nobody listed" {
  var desk = Desk {}
  desk.prepare(["bo LIST wall:1-2", "bo LIST jade:1-4"])
  expect desk.send("ann STOCK zed") == "OK 0"
  expect desk.send("ann STOCK Bo") == "ERR malformed"
  expect desk.send("ann STOCK bo jade:9") == "OK 2\nSLAB wall:1 bo\nSLAB wall:2 bo"
}

// An older server let a swap take a workshop over the limit, and its data still opens.
fn with_100_998_slabs() -> Desk {
  var desk = Desk {}
  desk.fill("ann", 99_999)
  run = Run { block: "z", first: 1, last: 999 }
  fill(edit desk.state.stock.slabs, run, Slab { holder: "ann" })
  desk
}

test "a workshop that's over the limit can make just the swaps that don't raise its stock" {
  var desk = with_100_998_slabs()
  desk.prepare(["bo LIST jade:1-20"])
  for (offer, acceptance, reply) in [
    ("ann OFFER bo z:1 FOR jade:1 60", "bo ACCEPT 1 1", "OK"),
    ("ann OFFER bo z:2-3 FOR jade:2 60", "bo ACCEPT 2 1", "OK"),
    ("ann OFFER bo z:4 FOR jade:3-4 60", "bo ACCEPT 3 1", "ERR too_many_slabs"),
    ("bo OFFER ann jade:11 FOR z:11 60", "ann ACCEPT 4 1", "OK"),
    ("bo OFFER ann jade:12 FOR z:12-13 60", "ann ACCEPT 5 1", "OK"),
    ("bo OFFER ann jade:13,jade:15 FOR z:14 60", "ann ACCEPT 6 1", "ERR too_many_slabs"),
  ] {
    desk.prepare([offer])
    expect (offer, desk.send(acceptance)) == (offer, reply)
  }

  desk.prepare(["ann PROTECT z:20-21", "ann UNPROTECT z:20-21", "ann DELIST z:20"])
  expect desk.send("ann LIST z:20") == "ERR too_many_slabs"
}
