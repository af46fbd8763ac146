// Starting without a workshop, which ends its negotiations if REMOVED confirms that.
import server/scenarios { move_clock, power_loss, send_sigterm, set_disk_fault, start, wait }
import ../main
import ../reading { expect_replies, without_deadlines }
import ../wall { three_way_link }
import ./harness {
  events_after, everyone, only, refused_start, restart_with, send, sign_in, with_server,
}
import ./openings { link_two_spares, list_wall_stock, nothing_swapped, offer_one_slab_twice }

with scenarios

// ## What a removal ends

test "a workshop that's removed keeps its slabs, but nobody can trade with it" {
  with_server(() => {
    offer_one_slab_twice()
    restart_with(["bo"])
    expect send("removed HELLO ann-0123456789abcdef").starts_with("ERR bad_token ")
    expect send("bo OFFER ann onyx:2 FOR onyx:1 60").starts_with("ERR no_such_workshop ")
    expect send("bo ACCEPT 1 1").starts_with("ERR withdrawn ")
    expect send("bo BLOCK onyx") == nothing_swapped
  })
}

test "a new token ends nothing, and a removal ends a workshop's negotiations once and for good" {
  with_server(() => {
    expect_replies(send, [
      ("ann LIST onyx:1-4", "OK"),
      ("ann PROTECT onyx:3-4", "OK"),
      ("bo LIST jade:1-4", "OK"),
      ("cy LIST ruby:1-2", "OK"),
      ("ann OFFER bo onyx:1 FOR jade:1 3600", "OK 1 1"),
      ("bo OFFER cy jade:1 FOR ruby:1 3600", "OK 2 1"),
      ("bo OFFER ann jade:2 FOR onyx:2 3600", "OK 3 1"),
    ])

    start([only(everyone).replace("ann-0123456789abcdef", "ann-fedcba9876543210")])
    sign_in("later", "bo")
    expect send("later OFFERS").starts_with("OK 3\n")
    expect send("later FOLLOW 3") == "OK 3"

    restart_with(["bo", "cy"])
    expect send("bo FOLLOW 3")
      == "OK 5\nEVENT 4 ENDED 1 workshop_removed\nEVENT 5 ENDED 3 workshop_removed"
    for request in ["ACCEPT 1 1", "COUNTER 3 1 jade:2 FOR onyx:1 60", "WITHDRAW 3"] {
      expect send("bo {request}").starts_with("ERR withdrawn ")
    }

    expect send("bo SHOW 3").ends_with("\nENDED 3 workshop_removed")
    expect without_deadlines(send("bo OFFERS")).lines()
      == ["OK 1", "OFFER 2 1 bo jade:1 FOR cy ruby:1"]
    expect send("cy FOLLOW 1") == "OK 1"
    expect send("cy ACCEPT 2 1") == "OK\nEVENT 2 ENDED 2 settled"

    restart_with(["bo", "cy"])
    restart_with(["ann", "bo", "cy"])
    expect send("ann FOLLOW 2")
      == "OK 4\nEVENT 3 ENDED 1 workshop_removed\nEVENT 4 ENDED 3 workshop_removed"
    expect send("ann OFFERS") == "OK 0"
    expect send("ann STOCK ann") == """
      OK 4
      SLAB onyx:1 ann
      SLAB onyx:2 ann
      SLAB onyx:3 ann protected onyx:3-4
      SLAB onyx:4 ann protected onyx:3-4
      """

    expect send("ann OFFER bo onyx:1 FOR jade:2 2").starts_with("OK 4 1\n")
    power_loss()
    wait(3s)
    restart_with(["bo", "cy"])
    expect send("bo SHOW 4").ends_with("\nENDED 4 expired")
  })
}

// A negotiation, and how the coming restart should end it.
data Deal { id: Int, writer: Text, reader: Text, revision: Int, ending: Text? }

// Opens one with slabs of its own. `lifetime` is for one that the restart should end.
fn open_deal(id: Int, opener: Str, other: Str, revision: Int, lifetime: Int, kept: [Text]) -> Deal {
  is_kept = kept.has(opener) and kept.has(other)
  seconds = if is_kept { 86_400 } else { lifetime }
  expect send("{opener} LIST {opener}:{id}") == "OK" and send("{other} LIST {other}:{id}") == "OK"
  expect send("{opener} OFFER {other} {opener}:{id} FOR {other}:{id} {seconds}") == "OK {id} 1"
  if revision == 2 {
    expect send("{other} COUNTER {id} 1 {other}:{id} FOR {opener}:{id} {seconds}") == "OK {id} 2"
  }

  (writer, reader) = if revision == 1 { (opener, other) } else { (other, opener) }
  ending: Text = if seconds < 3_600 { "expired" } else { "workshop_removed" }
  Deal { id, writer, reader, revision, ending: if is_kept { none } else { ending } }
}

// Expects that the restart gave a workshop just the endings that it should have, in order.
fn expect_endings(workshop: Str, deals: [Deal]) {
  own = deals.filter(deal => workshop == deal.writer or workshop == deal.reader)
  seen = own.sum(deal => deal.revision)
  endings = own.filter_map(deal => deal.ending.map(ending => "ENDED {deal.id} {ending}"))
  expect events_after(workshop, seen) == endings
}

fn try_to_settle(deals: [Deal], members: [Text]) {
  for deal in deals.filter(it => members.has(it.reader)) {
    reply = match deal.ending {
      none => "OK"
      some("expired") => "ERR expired "
      some(_) => "ERR withdrawn "
    }

    expect send("{deal.reader} ACCEPT {deal.id} {deal.revision}").starts_with(reply)
    holder = if deal.ending is none { deal.writer } else { deal.reader }
    expect send("{deal.reader} BLOCK {deal.reader}")
      .lines()
      .has("SLAB {deal.reader}:{deal.id} {holder}")
  }
}

test "whoever is removed, just their negotiations end, and only the others can be settled" {
  with_server(() => {
    traders: List<Text> = ["ann", "bo", "cy"]
    kept = traders.filter(_ => each(true, false))
    var deals = List<Deal>()
    for (revision, lifetime) in [(1, 86_400), (2, 600), (2, 86_400), (1, 600)] {
      for opener in traders {
        for other in traders.filter(it => it != opener) {
          deals.push(open_deal(deals.size + 1, opener, other, revision, lifetime, kept))
        }
      }
    }

    power_loss()
    move_clock(1h)
    restart_with(kept)
    for workshop in kept { expect_endings(workshop, deals) }

    // Those that are put back find the same, and nothing has reopened.
    if each(false, true) {
      restart_with(traders)
      for workshop in traders { expect_endings(workshop, deals) }
      try_to_settle(deals, traders)
    } else {
      try_to_settle(deals, kept)
    }
  })
}

test "a link breaks when one of its workshops is removed" {
  with_server(() => {
    list_wall_stock()
    expect send("{three_way_link} 3600") == "OK 1,2,3"
    restart_with(["ann", "bo", "di"])
    expect events_after("ann", 3)
      == ["ENDED 1 link_broken", "ENDED 2 workshop_removed", "ENDED 3 link_broken"]
  })
}

test "an agreed offer that's overdue at a removal ends as expired, and no longer affects warnings" {
  with_server(() => {
    link_two_spares()
    expect_replies(send, [
      ("bo OFFER ann jade:1 FOR spare:2 3600", "OK 3 1"),
      ("ann COUNTER 1 1 spare:1 FOR wall:1 2", "OK 1 2"),
      ("bo ACCEPT 1 2", "OK waiting"),
      ("bo CONFLICTS 3", "OK 0 partial"),
    ])

    scenarios.kill()
    wait(3s)
    restart_with(["ann", "bo", "di"])
    expect events_after("ann", 5) == ["ENDED 1 expired", "ENDED 2 workshop_removed"]
    expect_replies(send, [
      ("bo SHOW 1", "OK 2\nOFFER 1 2 ann spare:1 FOR bo wall:1 LINKED\nENDED 1 expired"),
      ("bo CONFLICTS 3", "OK 0"),
      ("ann ACCEPT 3 1", "OK"),
    ])
  })
}

test "links end whole, in order and for the right reasons, across the changes of a removal" {
  with_server(() => {
    offer_one_slab_twice()
    expect send("ann LIST onyx:4") == "OK" and send("bo LIST onyx:5") == "OK"

    // Offer 2 comes first, so the first change's hundredth ending is half of a link.
    for _ in 0..49 {
      expect send("ann LINK bo onyx:1 FOR onyx:2 AND cy onyx:4 FOR onyx:3 60").starts_with("OK")
    }

    expect send("bo LINK ann onyx:2 FOR onyx:1 AND cy onyx:5 FOR onyx:3 60") == "OK 101,102"
    expect send("bo LINK ann onyx:2 FOR onyx:1 AND cy onyx:5 FOR onyx:3 60") == "OK 103,104"
    restart_with(["ann", "bo"])
    in_her_links = List.filled_by(98, i => {
      "ENDED {i + 3} {if i % 2 == 0 { "link_broken" } else { "workshop_removed" }}"
    })

    in_bos_links: List<Text> = ["ENDED 101 link_broken", "ENDED 103 link_broken"]
    expect events_after("ann", 102)
      == [Text("ENDED 2 workshop_removed")] + in_her_links + in_bos_links
    expect send("bo SHOWLINK 101").ends_with("\nENDED 102 workshop_removed")
    expect send("bo OFFERS").starts_with("OK 1\nOFFER 1 ")
  })
}

test "a removed workshop's slabs are freed by putting it back under a new token, to delist them" {
  with_server(() => {
    link_two_spares()
    expect send("cy PROTECT wall:5-6") == "OK"
    restart_with(["ann", "bo"])
    expect_replies(send, [("ann LIST wall:5", "ERR already_listed")])

    start(["{only(["ann", "bo"])},cy:operator-0123456789abcdef", "REMOVED="])
    expect send("operator HELLO operator-0123456789abcdef") == "OK cy"
    expect send("operator DELIST wall:5-6") == "OK"

    start([only(["ann", "bo"])])
    sign_in("later", "ann")
    expect send("later LIST wall:5") == "OK"
  })
}

// ## Confirming it

test "a slip in WORKSHOPS ends nothing, and the operator is told who is missing" {
  with_server(() => {
    link_two_spares()
    send_sigterm()
    for (members, removed, missing) in [
      (only(["anne", "bo", "cy", "di"]), "", "ann"),
      (only(["anne", "bo", "di"]), "cy", "ann"),
      (only(everyone).replace(",", ";"), "", "bo cy"),
    ] {
      words = refused_start(members, removed)
      expect everyone.filter(name => words.has(name)).join(" ") == missing and words.has("REMOVED")
    }

    restart_with(everyone)
    expect send("ann OFFERS").starts_with("OK 2\n") and send("ann FOLLOW 2") == "OK 2"
  })
}

test "a removal needs confirming only while the workshop has an open negotiation" {
  with_server(() => {
    link_two_spares()
    start([only(["ann", "bo", "cy"])])
    expect events_after("ann", 2).is_empty()

    send_sigterm()
    _ = refused_start(only(everyone), "cy")
    _ = refused_start(only(["ann", "bo", "di"]), "Cy")
    for removed in ["cy,zed", ""] {
      start([only(["ann", "bo", "di"]), "REMOVED={removed}"])
      expect events_after("ann", 2) == ["ENDED 1 link_broken", "ENDED 2 workshop_removed"]
    }
  })
}

test "a removal needs confirming when WORKSHOPS is JSON too" {
  with_server(() => {
    link_two_spares()
    send_sigterm()
    names_by_token =
      `{"ann-0123456789abcdef":"ann","bo-0123456789abcdef":"bo","di-0123456789abcdef":"di"}`
    expect refused_start("WORKSHOPS='{names_by_token}'", "").has("cy")

    start(["WORKSHOPS={names_by_token}", "REMOVED=cy"])
    expect events_after("ann", 2) == ["ENDED 1 link_broken", "ENDED 2 workshop_removed"]
  })
}

test "whoever is left out, a start ends nothing unless each with a negotiation is confirmed" {
  with_server(() => {
    for workshop in everyone { expect send("{workshop} LIST {workshop}:1-2") == "OK" }

    // Each workshop has one role: Ann has only written terms, and Bo has only been sent them. Cy's
    // one open offer is overdue, and Di's has ended.
    expect_replies(send, [
      ("ann OFFER bo ann:1 FOR bo:1 86400", "OK 1 1"),
      ("ann OFFER cy ann:1 FOR cy:1 600", "OK 2 1"),
      ("ann OFFER di ann:1 FOR di:1 86400", "OK 3 1"),
      ("di WITHDRAW 3", "OK"),
    ])
    power_loss()
    move_clock(1h)

    kept = everyone.filter(_ => each(true, false))
    confirmed = everyone.filter(name => not kept.has(name) and each(true, false))
    unconfirmed =
      everyone.filter(name => name != "di" and not kept.has(name) and not confirmed.has(name))
    if unconfirmed.is_empty() {
      start([only(kept), "REMOVED={confirmed.join(",")}"])
      restart_with(everyone)
      is_kept = kept.has("ann") and kept.has("bo")
      expect events_after("bo", 1).join("") == if is_kept { "" } else { "ENDED 1 workshop_removed" }
      expect events_after("cy", 1) == ["ENDED 2 expired"]
    } else {
      words = refused_start(only(kept), confirmed.join(","))
      expect everyone.filter(name => words.has(name)) == unconfirmed

      move_clock(-1h)  // so that only the refused start could have ended Cy's offer
      restart_with(everyone)
      expect events_after("ann", 4).is_empty()
    }
  })
}

fn has_data() -> Bool {
  scenarios.main_host().edit_disk(disk => disk.files.any((path, _) => path.starts_with("data/")))
}

test "a bad REMOVED is refused before the data is opened, and isn't shown" {
  scenarios.run(main.main, autostart: false, () => {
    bad = each("Cy", " cy", "", "cy;di", "c".repeat(33), "cy:cy-0123456789abcdef", "bo")
    removed = each("{bad},zed", "zed,{bad}")
    expect refused_start(only(["ann", "bo"]), removed).has("REMOVED")
    expect not has_data()

    start([only(["ann", "bo"]), "REMOVED=zed,zed", "--listen", "127.0.0.1:8090"])
    expect has_data()
  })
}

// ## Saving it

test "the server serves nobody if it can't save that a removed workshop's offers have ended" {
  with_server(() => {
    offer_one_slab_twice()
    send_sigterm()
    is_full = each(true, false)  // With failing syncs, the store doesn't even open.
    set_disk_fault(if is_full { :full } else { :error })
    ran = scenarios.run_command("{only(["bo", "cy"])} REMOVED=ann --listen 127.0.0.1:8090")
    expect (ran.exit_code, ran.stdout) == (1, "")
    if is_full {
      expect ran.stderr.contains("can't end the offers of removed workshops")
    }

    set_disk_fault(:ok)
    restart_with(["bo", "cy"])
    expect send("bo FOLLOW 1") == "OK 2\nEVENT 2 ENDED 1 workshop_removed"
  })
}

// This runs many times, with a crash, a power loss, a full disk or a failed sync at each write.
test "whatever fails at startup, each of a removed workshop's offers ends once" {
  with_server(() => {
    offer_one_slab_twice()
    send_sigterm()
    simulate(() => start([only(["bo", "cy"]), "REMOVED=ann"]))
    sign_in("later", "bo")
    expect send("later ACCEPT 1 1").starts_with("ERR withdrawn ")

    power_loss()
    restart_with(["ann", "bo", "cy"])
    expect send("ann FOLLOW 2")
      == "OK 4\nEVENT 3 ENDED 1 workshop_removed\nEVENT 4 ENDED 2 workshop_removed"
  })
}

test "a second server on the same data exits with 3, and removes nobody" {
  with_server(() => {
    link_two_spares()
    second = scenarios.start_command("{only(["ann", "bo"])} REMOVED=cy --listen 127.0.0.1:8091")
    expect second.wait_for_exit(1m) == 3
    expect send("ann OFFERS").starts_with("OK 2\n") and send("ann FOLLOW 2") == "OK 2"
  })
}
