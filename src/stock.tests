import ./desk { Desk }

fn with_protected_run() -> Desk {
  var desk = Desk {}
  desk.prepare(["ann LIST onyx:1-4", "bo LIST onyx:5", "ann PROTECT onyx:2-3"])
  desk
}

test "a workshop's stock shows its protected runs" {
  var desk = with_protected_run()
  expect desk.send("cy WORKSHOPS") == "OK 3\nWORKSHOP ann\nWORKSHOP bo\nWORKSHOP cy"
  expect desk.send("cy STOCK ann") == """
    OK 4
    SLAB onyx:1 ann
    SLAB onyx:2 ann protected onyx:2-3
    SLAB onyx:3 ann protected onyx:2-3
    SLAB onyx:4 ann
    """
}

test "only a run's holder protects it or lifts that, and only as a whole" {
  var desk = with_protected_run()
  expect desk.send("ann PROTECT onyx:4-5") == "ERR not_held"
  expect desk.send("bo PROTECT onyx:5-6") == "ERR not_held"
  expect desk.send("ann PROTECT onyx:3-4") == "ERR already_protected"
  expect desk.send("bo UNPROTECT onyx:2-3") == "ERR not_held"
  expect desk.send("ann UNPROTECT onyx:2") == "ERR not_protected"
  expect desk.send("ann UNPROTECT onyx:1-4") == "ERR not_protected"
  expect desk.send("ann UNPROTECT onyx:2-3") == "OK"
  expect desk.send("ann PROTECT onyx:3-4") == "OK"
}

test "a workshop delists only its own slabs, and a protected run only as a whole" {
  var desk = with_protected_run()
  expect desk.send("ann DELIST onyx:4-5") == "ERR not_held"
  expect desk.send("ann DELIST onyx:1-2") == "ERR breaks_run"
  expect desk.send("ann DELIST onyx:1-3") == "OK"
  expect desk.send("cy LIST onyx:2") == "OK"
  expect desk.send("cy BLOCK onyx") == "OK 3\nSLAB onyx:2 cy\nSLAB onyx:4 ann\nSLAB onyx:5 bo"
}

test "a block's listing leaves out a block whose name only begins the same" {
  var desk = Desk {}
  desk.prepare(["ann LIST onyx:1", "ann LIST onyx-2:1"])
  expect desk.send("bo BLOCK onyx") == "OK 1\nSLAB onyx:1 ann"
}

test "stock is listed 1,000 slabs at a time" {
  var desk = Desk {}
  desk.prepare(["ann LIST jade:1-999", "ann LIST onyx:1-2"])
  expect desk.send("bo STOCK ann").ends_with("\nSLAB jade:999 ann\nSLAB onyx:1 ann")
  expect desk.send("bo STOCK ann onyx:1") == "OK 1\nSLAB onyx:2 ann"
}
