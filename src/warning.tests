import random
import ./desk { Desk }
import ./model { Model }
import ./reading { offer_numbers }

// Returns the numbers of the offers that a workshop is warned of.
fn warned(edit desk: Desk, who: Str, arguments: Str) -> Text {
  offer_numbers(desk.send("{who} CONFLICTS {arguments}")).join(" ")
}

test "each party is warned of its own offers that share a slab, by their latest terms" {
  var desk = Desk.stocked()
  desk.prepare([
    "ann OFFER bo onyx:2-3 FOR jade:2-3 60",
    "cy OFFER ann tufa:1 FOR onyx:9,onyx:3-4 60",
    "cy OFFER bo tufa:1 FOR jade:1-2 60",
    "bo OFFER ann jade:3 FOR onyx:2 60",
    "ann OFFER bo onyx:1,onyx:4 FOR jade:1,jade:4 60",
  ])
  expect (warned(edit desk, "ann", "1"), warned(edit desk, "bo", "1")) == ("2 4", "3 4")
  expect desk.send("bo CONFLICTS 1 3")
    == "OK 1\nOFFER 4 1 bo jade:3 FOR ann onyx:2 UNTIL 1970-01-01T00:01:00.000Z"

  desk.prepare(["bo COUNTER 1 1 jade:9 FOR onyx:4 60"])
  expect (warned(edit desk, "ann", "1"), warned(edit desk, "bo", "1")) == ("2 5", "5")
}

test "an offer that has ended has no conflicts, and someone else's is refused" {
  var desk = Desk.stocked()
  desk.prepare(["ann OFFER bo onyx:1 FOR jade:1 60", "ann OFFER cy onyx:1 FOR tufa:1 60"])
  expect desk.send("cy CONFLICTS {each(0, 1, 3)}") == "ERR no_such_offer"
  desk.prepare(["bo WITHDRAW 1"])
  expect desk.send("ann CONFLICTS {each(1, 2)}") == "OK 0"
  expect desk.send("cy CONFLICTS 1") == "ERR no_such_offer"
}

test "bad arguments are refused" {
  var desk = Desk.stocked()
  arguments = each("", "x", "-1", "1 x", "1 -1", "1 2 3", "99999999999999999999")
  expect desk.send("ann CONFLICTS {arguments}") == "ERR malformed"
}

test "a link's maker is warned of all of a link that would break, on whichever page" {
  var desk = Desk.stocked()
  desk.prepare([
    "ann LINK bo onyx:1 FOR jade:1 AND cy onyx:2 FOR tufa:1 AND di onyx:3 FOR opal:1 60",
    "ann OFFER di onyx:3 FOR opal:9 60",
    "ann OFFER bo onyx:1-2 FOR jade:9 60",
  ])

  // Offer 3 would end without losing its slab, so offer 4 would stay open.
  expect warned(edit desk, "ann", "5") == "1 2 3"
  expect warned(edit desk, "ann", "5 2") == "3"
  expect warned(edit desk, "ann", "5 3") == ""
}

test "a link's maker is warned of what all of its swaps would end, though not of the link itself" {
  var desk = Desk.stocked()
  desk.prepare([
    "ann LINK bo onyx:1 FOR jade:1 AND cy onyx:2 FOR tufa:1 60",
    "di OFFER ann opal:1 FOR onyx:2 60",
    "ann LINK bo onyx:8 FOR jade:1 AND di onyx:9 FOR opal:2 60",
  ])
  if each(false, true) { desk.prepare(["cy COUNTER 2 1 tufa:1 FOR onyx:1-2 60"]) }
  expect warned(edit desk, "ann", each("1", "2")) == "3 4 5"
}

test "a workshop isn't warned of what only the rest of someone else's link would end" {
  var desk = Desk.stocked()
  desk.prepare([
    "ann LINK bo onyx:1 FOR jade:1 AND cy onyx:2 FOR tufa:1 60",
    "bo OFFER ann jade:8 FOR onyx:2 60",
    "bo OFFER ann jade:9 FOR onyx:1 60",
  ])
  expect (warned(edit desk, "ann", "1"), warned(edit desk, "bo", "1")) == ("3 4", "4")
  expect (warned(edit desk, "ann", "3"), warned(edit desk, "bo", "3")) == ("1 2", "")
  expect (warned(edit desk, "ann", "4"), warned(edit desk, "bo", "4")) == ("1 2", "1")
}

test "each page of a partial warning says so, until the expiry of the other's link is recorded" {
  var desk = Desk.stocked()
  for (to, lot) in [("ann", "onyx:9"), ("cy", "tufa:9"), ("di", "opal:9")] {
    for _ in 0..40 { desk.prepare(["bo OFFER {to} jade:9 FOR {lot} 60"]) }
  }

  desk.prepare(["ann LINK bo onyx:1 FOR jade:1 AND cy onyx:2 FOR tufa:1 1"])
  desk.now += 1s
  for mark in [" partial", ""] {
    for (after, count) in [(0, 100), (101, 19), (200, 0)] {
      expect desk.send("bo CONFLICTS 1 {after}").lines()[0] == "OK {count}{mark}"
    }

    desk.record_expiries()
  }
}

test "a protected run or the stock limit doesn't change the warning" {
  var desk = Desk.stocked()
  desk.prepare(["bo OFFER ann jade:1-2 FOR onyx:1 60", "ann OFFER cy onyx:1 FOR tufa:1 60"])
  if each(false, true) { desk.fill("ann", 99_991) } else { desk.prepare(["ann PROTECT onyx:1-2"]) }
  expect desk.send("ann ACCEPT 1 1").starts_with("ERR ")
  expect warned(edit desk, "ann", "1") == "2"
}

test "an overdue offer counts until its expiry is recorded, which asking doesn't do" {
  var desk = Desk.stocked()
  desk.prepare(["ann OFFER bo onyx:1 FOR jade:1 1", "ann OFFER cy onyx:1 FOR tufa:1 60"])
  desk.now += 1s
  expect (warned(edit desk, "ann", "1"), warned(edit desk, "ann", "2")) == ("2", "1")
  expect desk.send("ann FOLLOW 2") == "OK 2"

  desk.record_expiries()
  expect (warned(edit desk, "ann", "1"), warned(edit desk, "ann", "2")) == ("", "")
}

test "the warnings in README.md are as they're shown" {
  var desk = Desk { workshops: ["ann", "bo", "cy", "di"] }
  desk.prepare(["ann LIST spare:1-9", "bo LIST wall:1-2", "cy LIST wall:5-6", "di LIST opal:1"])
  desk.prepare([
    "ann LINK bo spare:1-2 FOR wall:1-2 AND cy spare:3-4 FOR wall:5-6 3600",
    "di OFFER ann opal:1 FOR spare:4 3600",
  ])
  expect (warned(edit desk, "ann", "3"), warned(edit desk, "ann", "1")) == ("1 2", "3")
}

// Checks a party's warning against what the settlement then did. Returns how many offers it named.
fn expect_true_warning(edit before: Desk, edit after: Desk, who: Str, id: Str) -> Int {
  warning = offer_numbers(before.send("{who} CONFLICTS {id}"))
  ended = offer_numbers(before.send("{who} OFFERS")).filter(other => {
    shown = after.send("{who} SHOW {other}")
    shown.contains("\nENDED ") and not shown.ends_with(" settled")
  })

  expect warning.all(other => ended.has(other))
  for missed in ended.filter(other => not warning.has(other)) {
    expect before.send("{who} CONFLICTS {id}").lines()[0].ends_with(" partial")
    expect is_linked_but_not_maker(edit before, who, id)
      or is_linked_but_not_maker(edit before, who, missed)
  }

  warning.size
}

// Goes by the replies, so that it shares no mistake with is_in_others_link.
fn is_linked_but_not_maker(edit desk: Desk, who: Str, id: Str) -> Bool {
  not desk.send("{who} SHOW {id}").ends_with("Z")
    and desk.send("{who} SHOWLINK {id}") == "ERR no_such_offer"
}

test "in random trading a warning comes true, and only a partial one misses anything" {
  set_time_limit(120s)
  var warned_count = 0
  for seed in 0..60 {
    var rng = random.new(u64(seed)), model = Model.with_links()
    var desk = Desk { workshops: model.parties }
    for _ in 0..400 {
      step = model.step(edit rng)
      var before = copy desk
      reply = desk.send("{step.who} {step.request}")
      if step.request.words().list()[..] is ["ACCEPT", id, _] and reply == "OK" {
        for who in model.parties.filter(it => offer_numbers(before.send("{it} OFFERS")).has(id)) {
          warned_count += expect_true_warning(edit before, edit desk, who, id)
        }
      }
    }
  }

  expect warned_count > 500  // Fewer would mean that the requests no longer reach the hard part.
}
