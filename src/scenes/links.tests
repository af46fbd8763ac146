// Linked offers, through restarts, races and failures.
import server/scenarios { power_loss, wait }
import ../reading { expect_replies, holders }
import ../wall { three_way_link, wall_as_listed, wall_link, wall_settled }
import ./harness {
  events_after, everyone, race, restart_with, send, send_at_once, send_with_faults, sign_in,
  with_server,
}
import ./openings { link_two_spares, list_wall_stock }

with scenarios

test "an agreed offer waits, and ends with its link when the other is withdrawn" {
  with_server(() => {
    list_wall_stock()
    with_bo = "OFFER 1 1 ann spare:1-2 FOR bo wall:1-2"
    with_cy = "OFFER 2 1 ann spare:3-4 FOR cy wall:5-6"
    expect_replies(send, [
      (wall_link, "OK 1,2"),
      ("bo ACCEPT 1 1", "OK waiting"),
      ("bo ACCEPT 1 1", "OK waiting"),
      ("bo SHOW 2", "ERR no_such_offer"),
      ("bo SHOWLINK 1", "ERR no_such_offer"),
      ("ann SHOWLINK 2", "OK 2\n{with_bo} AGREED\n{with_cy} LINKED"),
    ])
    expect events_after("bo", 0) == ["{with_bo} LINKED", "{with_bo} AGREED"]
    expect holders(send("ann BLOCK wall")) == wall_as_listed

    expect_replies(send, [("cy WITHDRAW 2", "OK"), ("bo ACCEPT 1 1", "ERR withdrawn")])
    expect events_after("ann", 3) == ["ENDED 1 link_broken", "ENDED 2 withdrawn cy"]
    expect events_after("bo", 2) == ["ENDED 1 link_broken"]
    expect holders(send("ann BLOCK wall")) == wall_as_listed

    // The same terms can be linked again, and Bo hasn't agreed to those.
    expect_replies(send, [(wall_link, "OK 3,4"), ("cy ACCEPT 4 1", "OK waiting")])
  })
}

test "a link that's refused uses no number" {
  with_server(() => {
    list_wall_stock()
    first_part = "ann LINK bo spare:1 FOR jade:1"
    expect_replies(send, [
      ("{first_part} 60", "ERR malformed"),
      ("{first_part} AND bo spare:2 FOR jade:2 60", "ERR malformed"),
      ("{first_part} AND cy spare:1 FOR ruby:1 60", "ERR repeated_slab"),
      ("{first_part} AND cy spare:2 FOR opal:1 60", "ERR not_held"),
      (wall_link, "OK 1,2"),
    ])
  })
}

test "a link is countered and agreed, and settles after a power failure" {
  with_server(() => {
    list_wall_stock()
    expect_replies(send, [
      (wall_link, "OK 1,2"),
      ("di OFFER bo opal:1 FOR wall:1 3600", "OK 3 1"),
      ("bo ACCEPT 1 1", "OK waiting"),
      ("bo COUNTER 1 1 wall:1-2 FOR spare:1-3 3600", "OK 1 2"),
      ("cy ACCEPT 2 1", "OK waiting"),
      ("ann ACCEPT 1 2", "ERR repeated_slab"),
      ("ann COUNTER 1 2 spare:1-2,spare:5 FOR wall:1-2 3600", "OK 1 3"),
    ])

    power_loss()
    restart_with(everyone)
    expect_replies(send, [
      ("cy PROTECT wall:5-7", "OK"),
      ("bo ACCEPT 1 3", "ERR link_blocked"),
      ("cy UNPROTECT wall:5-7", "OK"),
      ("bo ACCEPT 1 3", "OK"),
    ])
    expect holders(send("ann BLOCK wall")) == wall_settled
    expect holders(send("ann BLOCK spare")) == "bo bo cy cy bo ann ann ann ann"
    expect events_after("ann", 6) == ["ENDED 1 settled", "ENDED 2 settled"]
    expect events_after("bo", 5) == ["ENDED 1 settled", "ENDED 3 slab_traded"]
    expect send("{three_way_link} 3600") == "OK 4,5,6"
  })
}

test "a link breaks when another swap takes a slab of an offer that was agreed" {
  with_server(() => {
    list_wall_stock()
    expect_replies(send, [
      ("ann LINK bo spare:6 FOR jade:1 AND cy spare:7 FOR ruby:1 3600", "OK 1,2"),
      ("bo ACCEPT 1 1", "OK waiting"),
      ("di OFFER bo opal:1 FOR jade:1 3600", "OK 3 1"),
      ("bo ACCEPT 3 1", "OK"),
      ("cy ACCEPT 2 1", "ERR withdrawn"),
    ])
    expect events_after("ann", 3) == ["ENDED 1 slab_traded", "ENDED 2 link_broken"]
  })
}

test "a link breaks at its earliest deadline" {
  with_server(() => {
    list_wall_stock()
    expect_replies(send, [
      ("{three_way_link} 2", "OK 1,2,3"),
      ("bo COUNTER 1 1 jade:2 FOR spare:9 3600", "OK 1 2"),
    ])
    wait(3s)
    expect events_after("ann", 4) == ["ENDED 1 link_broken", "ENDED 2 expired", "ENDED 3 expired"]
  })
}

// ## Races and failures

test "when a link's offers are accepted at once, one waits and the other settles both" {
  with_server(() => {
    list_wall_stock()
    expect send(wall_link) == "OK 1,2"
    replies = send_at_once(["bo ACCEPT 1 1", "cy ACCEPT 2 1"])
    expect replies.sorted() == ["OK", "OK waiting"]
    expect holders(send("ann BLOCK wall")) == wall_settled
    expect events_after("ann", 3) == ["ENDED 1 settled", "ENDED 2 settled"]
  })
}

test "a link's last acceptance and anything that would stop it don't both succeed" {
  with_server(() => {
    list_wall_stock()
    expect_replies(send, [
      (wall_link, "OK 1,2"),
      ("bo ACCEPT 1 1", "OK waiting"),
      ("di OFFER bo opal:1 FOR wall:1 3600", "OK 3 1"),
    ])
    (rival, wall_if_first, open_count) = each(
      ("bo WITHDRAW 1", wall_as_listed, "OK 0"),
      ("bo DELIST wall:1", "bo ann ann cy cy cy", "OK 0"),
      ("bo ACCEPT 3 1", "di bo ann ann cy cy cy", "OK 0"),
      ("bo COUNTER 1 1 wall:1 FOR spare:1 60", wall_as_listed, "OK 2"),
    )
    replies = send_at_once(["cy ACCEPT 2 1", rival])
    has_settled = replies[0] == "OK"
    expect replies[1].starts_with(if has_settled { "ERR " } else { "OK" })
    expect holders(send("ann BLOCK wall")) == if has_settled { wall_settled } else { wall_if_first }
    expect send("ann OFFERS").cut('\n').0 == if has_settled { "OK 0" } else { open_count }
  })
}

test "of two links that want one slab and are completed at once, just one settles" {
  with_server(() => {
    list_wall_stock()
    expect_replies(send, [
      (wall_link, "OK 1,2"),
      ("di LINK bo opal:1 FOR wall:1 AND ann opal:2 FOR spare:9 3600", "OK 3,4"),
      ("bo ACCEPT 1 1", "OK waiting"),
      ("bo ACCEPT 3 1", "OK waiting"),
    ])
    won = race(["cy ACCEPT 2 1", "ann ACCEPT 4 1"])
    expect won[0] != won[1]
    expect (holders(send("ann BLOCK wall")), holders(send("ann BLOCK opal")))
      == if won[0] { (wall_settled, "di di") } else { ("di bo ann ann cy cy cy", "bo ann") }
    expect send("ann OFFERS") == "OK 0"
  })
}

test "whatever fails, a link settles or breaks whole or not at all, and a confirmed one is kept" {
  with_server(() => {
    for (workshop, run) in [("ann", "wall:3-4"), ("bo", "wall:1-2"), ("cy", "wall:5-7")] {
      expect send("{workshop} LIST {run}") == "OK"
    }

    expect_replies(send, [
      ("ann LINK bo wall:3 FOR wall:1 AND cy wall:4 FOR wall:5 86400", "OK 1,2"),
      ("bo ACCEPT 1 1", "OK waiting"),
    ])
    (request, endings, wall) = each(
      ("ACCEPT 2 1", "ENDED 1 settled, ENDED 2 settled", "ann bo bo cy ann cy cy"),
      ("WITHDRAW 2", "ENDED 1 link_broken, ENDED 2 withdrawn cy", wall_as_listed),
    )
    reply = send_with_faults("cy {request}")

    power_loss()
    restart_with(["ann", "bo", "cy"])
    events = events_after("ann", 3).join(", ")
    if events == "" {
      expect reply != "OK" and holders(send("ann BLOCK wall")) == wall_as_listed
      expect send("cy {request}") == "OK"
    } else {
      expect events == endings and not reply.starts_with("ERR unavailable ")
    }

    expect (holders(send("ann BLOCK wall")), send("ann OFFERS")) == (wall, "OK 0")
  })
}

// ## Counteroffers that want the same slabs

fn both_counter_for_both_spares() {
  link_two_spares()
  expect_replies(send, [
    ("bo COUNTER 1 1 wall:1-2 FOR spare:1-2 3600", "OK 1 2"),
    ("cy COUNTER 2 1 wall:5-6 FOR spare:1-2 3600", "OK 2 2"),
  ])
}

test "a link's maker can answer two counteroffers for the same slabs with her first terms" {
  with_server(() => {
    both_counter_for_both_spares()
    expect_replies(send, [
      ("ann COUNTER 1 2 spare:1 FOR wall:1-2 3600", "OK 1 3"),
      ("ann ACCEPT 2 2", "ERR repeated_slab"),
      ("ann COUNTER 2 2 spare:2 FOR wall:5-6 3600", "OK 2 3"),
      ("bo ACCEPT 1 3", "OK waiting"),
      ("cy ACCEPT 2 3", "OK"),
    ])
    expect (holders(send("ann BLOCK spare")), holders(send("ann BLOCK wall")))
      == ("bo cy", "ann ann ann ann")
  })
}

test "she can accept either of them, and the other only once that agreement is canceled" {
  with_server(() => {
    both_counter_for_both_spares()
    expect_replies(send, [
      ("ann ACCEPT 1 2", "OK waiting"),
      ("ann ACCEPT 1 2", "OK waiting"),
      ("ann ACCEPT 2 2", "ERR repeated_slab"),
      ("ann COUNTER 2 2 spare:2 FOR wall:5-6 3600", "ERR repeated_slab"),
      ("bo COUNTER 1 2 wall:1-2 FOR spare:1 3600", "OK 1 3"),
      ("ann ACCEPT 2 2", "OK waiting"),
      ("ann ACCEPT 1 3", "ERR repeated_slab"),
    ])
    expect (holders(send("ann BLOCK spare")), holders(send("ann BLOCK wall")))
      == ("ann ann", "bo bo cy cy")
  })
}

test "if she answers both at once, just one of them binds her" {
  with_server(() => {
    both_counter_for_both_spares()
    sign_in("other", "ann")
    answer = each("ACCEPT 2 2", "COUNTER 2 2 spare:2 FOR wall:5-6 3600")
    won = race(["ann ACCEPT 1 2", "other {answer}"])
    expect won[0] != won[1]
  })
}
