import ./desk { Desk }
import ./reading { expect_replies, holders }
import ./wall { three_way_link, wall_link, wall_settled }

const in_an_hour = "UNTIL 1970-01-01T01:00:00.000Z"

// ## Opening a link

test "a link's maker sees all of its offers, and each other workshop just its own" {
  var desk = Desk.with_wall()
  expect desk.send(wall_link) == "OK 1,2"
  with_bo = "OFFER 1 1 ann spare:1-2 FOR bo wall:1-2 {in_an_hour} LINKED"
  with_cy = "OFFER 2 1 ann spare:3-4 FOR cy wall:5-6 {in_an_hour} LINKED"
  expect desk.send("ann {each("SHOWLINK 1", "SHOWLINK 2", "OFFERS")}")
    == "OK 2\n{with_bo}\n{with_cy}"
  expect desk.send("bo {each("SHOW 1", "OFFERS")}") == "OK 1\n{with_bo}"
  expect desk.send("cy FOLLOW 0") == "OK 1\nEVENT 1 {with_cy}"

  desk.prepare(["ann OFFER bo spare:1 FOR jade:1 60", "bo COUNTER 1 1 wall:1 FOR spare:1 60"])
  for line in ["bo SHOW 2", "bo SHOWLINK 1", "di SHOWLINK 1", "ann SHOWLINK 3", "ann SHOWLINK 4"] {
    expect desk.send(line) == "ERR no_such_offer"
  }
}

test "a link is refused for its first part that's wrong, and then opens nothing" {
  var desk = Desk.with_wall()
  desk.prepare(["cy PROTECT ruby:3-4"])
  for (rest, refusal) in [
    ("60", "malformed"),
    ("AND 60", "malformed"),
    ("AND bo spare:2 FOR jade:2 60", "malformed"),
    ("AND cy spare:2 FOR ruby:1", "malformed"),
    ("AND cy spare:2 FOR ruby:1 0", "malformed"),
    ("AND cy spare:2 FOR ruby:1 AND 60", "malformed"),
    ("60 AND cy spare:2 FOR ruby:1 60", "malformed"),
    ("cy spare:2 FOR ruby:1 60", "malformed"),
    ("AND cy spare:2+spare:4 FOR ruby:1 60", "gap"),
    ("AND cy spare:1 FOR ruby:1 60", "repeated_slab"),
    ("AND cy spare:2 FOR ruby:1 AND di spare:1 FOR opal:1 60", "repeated_slab"),
    ("AND cy spare:2 FOR opal:1 60", "not_held"),
    ("AND cy spare:1 FOR ruby:1 AND di spare:2 FOR jade:2 60", "not_held"),
    ("AND cy spare:2 FOR ruby:3 AND ed spare:3 FOR opal:1 60", "breaks_run"),
    ("AND ed spare:3 FOR opal:1 AND cy spare:2 FOR ruby:3 60", "no_such_workshop"),
    ("AND ann spare:2 FOR spare:3 60", "own_offer"),
  ] {
    expect (rest, desk.send("ann LINK bo spare:1 FOR jade:1 {rest}")) == (rest, "ERR {refusal}")
  }

  expect desk.send("ann {each("LINK", "LINK 60", "SHOWLINK")}") == "ERR malformed"
  expect desk.send("bo FOLLOW 0") == "OK 0"
  expect desk.send(wall_link) == "OK 1,2"
}

test "a link has at most eight parts" {
  var desk = Desk.with_wall()
  parts = List.filled_by(9, i => "w{i} spare:{i + 1} FOR b{i}:1")
  for i in 0..9 {
    desk.workshops.push("w{i}")
    desk.prepare(["w{i} LIST b{i}:1"])
  }

  expect desk.send("ann LINK {parts.join(" AND ")} 60") == "ERR malformed"
  expect desk.send("ann LINK {parts[..8].join(" AND ")} 60") == "OK 1,2,3,4,5,6,7,8"
}

test "each part of a link counts toward the quotas" {
  var desk = Desk.with_wall()
  for _ in 0..50 { desk.prepare([wall_link]) }
  expect desk.send("ann OFFER cy spare:1 FOR ruby:1 60") == "ERR too_many_offers"
  expect desk.send("ann LINK di spare:1 FOR opal:1 AND cy spare:1 FOR ruby:1 60")
    == "ERR too_many_offers"

  for i in 0..899 {
    if i % 50 == 0 {
      desk.workshops.push("w{i / 50}")
      desk.prepare(["w{i / 50} LIST b{i / 50}:1"])
    }

    desk.prepare(["w{i / 50} OFFER ann b{i / 50}:1 FOR spare:9 60"])
  }

  link = "ann LINK di spare:1 FOR opal:1 AND w0 spare:2 FOR b0:1 60"
  expect desk.send(link) == "ERR too_many_offers"
  desk.prepare(["ann WITHDRAW 999"])
  expect desk.send(link) == "OK 1000,1001"
}

// ## Breaking one

test "when one offer of a link is withdrawn, the others end, and only the maker is told why" {
  var desk = Desk.with_wall()
  stock_before = desk.send("ann STOCK ann")
  desk.prepare([wall_link, "bo ACCEPT 1 1", "cy WITHDRAW 2"])
  expect desk.send("ann FOLLOW 3")
    == "OK 5\nEVENT 4 ENDED 1 link_broken\nEVENT 5 ENDED 2 withdrawn cy"
  expect desk.send("bo FOLLOW 2") == "OK 3\nEVENT 3 ENDED 1 link_broken"
  for request in ["ACCEPT 1 1", "COUNTER 1 1 wall:1 FOR spare:1 60", "WITHDRAW 1"] {
    expect desk.send("bo {request}") == "ERR withdrawn"
  }

  expect desk.send("ann SHOWLINK 1").lines() == [
    "OK 4",
    "OFFER 1 1 ann spare:1-2 FOR bo wall:1-2 {in_an_hour} LINKED",
    "ENDED 1 link_broken",
    "OFFER 2 1 ann spare:3-4 FOR cy wall:5-6 {in_an_hour} LINKED",
    "ENDED 2 withdrawn cy",
  ]

  expect desk.send("bo SHOWLINK 1") == "ERR no_such_offer"
  expect desk.send("ann STOCK ann") == stock_before
}

test "each offer of a broken link ends for its own reason if it has one, in order among others" {
  var desk = Desk.with_wall()
  desk.prepare(["{three_way_link} 60", "ann OFFER bo spare:8 FOR jade:1 60"])
  desk.prepare(["ann LINK bo spare:1 FOR jade:1 AND cy spare:8 FOR ruby:2 60"])
  desk.prepare(["ann OFFER bo spare:7-8 FOR jade:4 60"])
  (request, reason) =
    each(("ann DELIST spare:7-8", "slab_delisted"), ("bo ACCEPT 7 1", "slab_traded"))
  desk.prepare([request])
  endings: List<Text> = [
    "ENDED 1 link_broken",
    "ENDED 2 {reason}",
    "ENDED 3 {reason}",
    "ENDED 4 {reason}",
    "ENDED 5 link_broken",
    "ENDED 6 {reason}",
  ]

  expect desk.last_events("ann", 7)
    == if reason == "slab_traded" {
      [Text("ENDED 7 settled")] + endings
    } else {
      endings + ["ENDED 7 slab_delisted"]
    }
}

test "a link is over at its earliest deadline, whatever is the first to notice" {
  var desk = Desk.with_wall()
  desk.prepare(["{three_way_link} 2", "bo COUNTER 1 1 jade:2 FOR spare:9 3600"])
  desk.now += 2s
  expect desk.send("di WITHDRAW 1") == "ERR no_such_offer"
  match each(0..3) {
    0 => desk.record_expiries()
    1 => expect desk.send("di ACCEPT 3 1") == "ERR expired"
    else => {
      request = each("ACCEPT 1 2", "COUNTER 1 2 spare:1 FOR jade:2 60", "WITHDRAW 1")
      expect desk.send("ann {request}") == "ERR withdrawn"
    }
  }

  expect desk.last_events("ann", 3) == ["ENDED 1 link_broken", "ENDED 2 expired", "ENDED 3 expired"]
}

test "an overdue offer ends as expired when something else breaks its link" {
  var desk = Desk.with_wall()
  desk.prepare(["{three_way_link} 60", "cy COUNTER 2 1 ruby:1 FOR spare:7 1"])
  desk.now += 1s
  is_removed = each(true, false)
  if is_removed { desk.start_without("di") } else { desk.prepare(["di DELIST opal:2"]) }
  expect desk.last_events("ann", 3) == [
    "ENDED 1 link_broken",
    "ENDED 2 expired",
    if is_removed { "ENDED 3 workshop_removed" } else { "ENDED 3 slab_delisted" },
  ]
}

// ## Agreeing and settling

test "an acceptance waits for the rest of its link, and is announced once" {
  var desk = Desk.with_wall()
  desk.prepare([wall_link])
  with_bo = "OFFER 1 1 ann spare:1-2 FOR bo wall:1-2 {in_an_hour}"
  with_cy = "OFFER 2 1 ann spare:3-4 FOR cy wall:5-6 {in_an_hour}"
  expect_replies(line => desk.send(line), [
    ("ann ACCEPT 1 1", "ERR own_offer"),
    ("bo ACCEPT 1 1", "OK waiting"),
    ("bo ACCEPT 1 1", "OK waiting"),
    ("bo FOLLOW 0", "OK 2\nEVENT 1 {with_bo} LINKED\nEVENT 2 {with_bo} AGREED"),
    ("ann FOLLOW 2", "OK 3\nEVENT 3 {with_bo} AGREED"),
    ("cy FOLLOW 1", "OK 1"),
    ("ann SHOWLINK 2", "OK 2\n{with_bo} AGREED\n{with_cy} LINKED"),
    ("bo OFFERS", "OK 1\n{with_bo} AGREED"),
    ("bo PROTECT wall:1-2", "OK"),
    ("ann PROTECT spare:2-3", "OK"),
    ("bo ACCEPT 1 1", "ERR breaks_run"),
    ("cy ACCEPT 2 1", "ERR breaks_run"),
  ])
  expect desk.send("bo STOCK bo").contains("SLAB wall:1 bo protected wall:1-2\nSLAB wall:2 bo")
}

test "a link settles once every offer's latest terms are agreed, and none breaks a run" {
  var desk = Desk.with_wall()
  expect_replies(line => desk.send(line), [
    (wall_link, "OK 1,2"),
    ("di OFFER bo opal:1 FOR wall:1 3600", "OK 3 1"),
    ("bo ACCEPT 1 1", "OK waiting"),
    ("bo COUNTER 1 1 wall:1-2 FOR spare:1-3 3600", "OK 1 2"),
    ("cy ACCEPT 2 1", "OK waiting"),
    ("ann ACCEPT 1 1", "ERR stale_terms"),
    ("ann ACCEPT 1 2", "ERR repeated_slab"),
    ("ann COUNTER 1 1 spare:4 FOR wall:1-2 3600", "ERR stale_terms"),
    ("ann COUNTER 1 2 spare:4 FOR wall:1-2 3600", "ERR repeated_slab"),
    ("ann COUNTER 1 2 spare:1-2,spare:5 FOR wall:1-2 3600", "OK 1 3"),
    ("cy PROTECT wall:5-7", "OK"),
    ("bo ACCEPT 1 3", "ERR link_blocked"),
    ("bo FOLLOW 5", "OK 5"),
    ("cy UNPROTECT wall:5-7", "OK"),
    ("cy ACCEPT 2 1", "OK waiting"),
    ("bo ACCEPT 1 3", "OK"),
    ("bo FOLLOW 5", "OK 7\nEVENT 6 ENDED 1 settled\nEVENT 7 ENDED 3 slab_traded"),
    ("cy ACCEPT 2 1", "ERR settled"),
  ])
  expect desk.last_events("ann", 2) == ["ENDED 1 settled", "ENDED 2 settled"]
  expect holders(desk.send("ann BLOCK wall")) == wall_settled
  expect holders(desk.send("ann BLOCK spare")) == "bo bo cy cy bo ann ann ann ann"
}

test "a counteroffer that names a slab of the link's other terms can't get it traded twice" {
  var desk = Desk.with_wall()
  expect_replies(line => desk.send(line), [
    (wall_link, "OK 1,2"),
    ("bo COUNTER 1 1 wall:1-2 FOR spare:5 3600", "OK 1 2"),
    ("ann ACCEPT 1 2", "OK waiting"),
    ("cy COUNTER 2 1 wall:5-6 FOR spare:5 3600", "OK 2 2"),
    ("ann ACCEPT 2 2", "ERR repeated_slab"),
    ("ann ACCEPT 1 2", "OK waiting"),
    ("cy COUNTER 2 2 wall:5-6 FOR spare:6 3600", "OK 2 3"),
    ("ann ACCEPT 2 3", "OK"),
  ])
  expect holders(desk.send("ann BLOCK spare")) == "ann ann ann ann bo cy ann ann ann"
}

test "the link in README.md goes as it's shown" {
  var desk = Desk {}
  desk.prepare(["ann LIST wall:3-4", "ann LIST spare:1-9", "bo LIST wall:1-2", "cy LIST wall:5-6"])
  with_bo = "OFFER 1 1 ann spare:1-2 FOR bo wall:1-2 {in_an_hour} AGREED"
  with_cy = "OFFER 2 2 cy wall:5-6 FOR ann spare:3-5 {in_an_hour} LINKED"
  expect_replies(line => desk.send(line), [
    (wall_link, "OK 1,2"),
    ("bo ACCEPT 1 1", "OK waiting"),
    ("cy COUNTER 2 1 wall:5-6 FOR spare:3-5 3600", "OK 2 2"),
    ("ann SHOWLINK 1", "OK 2\n{with_bo}\n{with_cy}"),
    ("ann ACCEPT 2 2", "OK"),
    ("ann FOLLOW 4", "OK 6\nEVENT 5 ENDED 1 settled\nEVENT 6 ENDED 2 settled"),
  ])
}

test "agreeing reserves no slab" {
  var desk = Desk.with_wall()
  expect_replies(line => desk.send(line), [
    ("ann LINK bo spare:6 FOR jade:1 AND cy spare:7 FOR ruby:1 3600", "OK 1,2"),
    ("bo ACCEPT 1 1", "OK waiting"),
    ("di OFFER bo opal:1 FOR jade:1 3600", "OK 3 1"),
    ("bo ACCEPT 3 1", "OK"),
    ("cy ACCEPT 2 1", "ERR withdrawn"),
  ])
  expect desk.last_events("ann", 2) == ["ENDED 1 slab_traded", "ENDED 2 link_broken"]
}

test "a link that settles ends the offers for any of its slabs in one order, after its own" {
  var desk = Desk.with_wall()
  desk.prepare(["di OFFER ann opal:1 FOR spare:3 60", "di OFFER ann opal:1 FOR spare:1 60"])
  desk.prepare(["ann LINK di spare:9 FOR opal:1 AND cy spare:8 FOR wall:6 60", wall_link])
  desk.prepare(["cy ACCEPT 6 1", "bo ACCEPT 5 1"])
  expect desk.last_events("ann", 6) == [
    "ENDED 5 settled",
    "ENDED 6 settled",
    "ENDED 1 slab_traded",
    "ENDED 2 slab_traded",
    "ENDED 3 link_broken",
    "ENDED 4 slab_traded",
  ]
}

test "a link doesn't settle once an agreed offer's deadline has passed, recorded or not" {
  var desk = Desk.with_wall()
  desk.prepare([wall_link, "ann COUNTER 1 1 spare:1 FOR wall:1 60", "bo ACCEPT 1 2"])
  var in_time = copy desk
  in_time.now += 59_999ms
  expect in_time.send("cy ACCEPT 2 1") == "OK"

  desk.now += 60s
  expect desk.send("cy ACCEPT 2 1") == "ERR withdrawn"
  desk.now -= 1ms
  expect desk.send("cy ACCEPT 2 1") == "ERR withdrawn"
  expect desk.send("bo ACCEPT 1 2") == "ERR expired"
}

test "the stock limit goes by the maker's net change over the whole link" {
  var desk = Desk {}
  desk.fill("ann", 99_996)
  desk.prepare(["ann LIST z:1-4", "bo LIST jade:1-3", "cy LIST ruby:1"])
  expect_replies(line => desk.send(line), [
    ("ann LINK bo z:1 FOR jade:1-3 AND cy z:2-3 FOR ruby:1 3600", "OK 1,2"),
    ("bo ACCEPT 1 1", "OK waiting"),
    ("cy ACCEPT 2 1", "ERR link_blocked"),
    ("cy COUNTER 2 1 ruby:1 FOR z:2-4 3600", "OK 2 2"),
    ("ann ACCEPT 2 2", "OK"),
    ("ann LIST z:5", "ERR too_many_slabs"),
    ("ann DELIST ruby:1", "OK"),
    ("ann LIST z:5", "OK"),
  ])
}

test "another workshop's stock limit blocks a link, whoever accepts last" {
  var desk = Desk.stocked()
  desk.fill("bo", 99_991)
  (first, last) = each(("bo ACCEPT 1 1", "cy ACCEPT 2 1"), ("cy ACCEPT 2 1", "bo ACCEPT 1 1"))
  expect_replies(line => desk.send(line), [
    ("ann LINK bo onyx:1-2 FOR jade:1 AND cy onyx:3 FOR tufa:1-2 60", "OK 1,2"),
    (first, "OK waiting"),
    (last, "ERR link_blocked"),
    ("bo DELIST jade:9", "OK"),
    (last, "OK"),
  ])
}
