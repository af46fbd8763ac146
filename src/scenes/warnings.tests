// CONFLICTS, on the real server. Its finer rules are tested in src/warning.tests.
import server/scenarios { set_disk_fault, write_bytes }
import ../reading { expect_replies }
import ../wall { wall_link }
import ./harness { events_after, everyone, restart_with, send, send_at_once, with_server }
import ./openings { link_two_spares, list_wall_stock, offer_one_slab_twice }

with scenarios

test "a workshop is warned of what a swap would end, by the latest terms" {
  with_server(() => {
    list_wall_stock()
    from_cy = "OFFER 2 1 cy ruby:1 FOR ann spare:2-3"
    to_bo = "OFFER 4 1 ann spare:4 FOR bo jade:1-2"
    expect_replies(send, [
      ("ann OFFER bo spare:1-2 FOR jade:1 3600", "OK 1 1"),
      ("cy OFFER ann ruby:1 FOR spare:2-3 3600", "OK 2 1"),
      ("ann OFFER di spare:3 FOR opal:1 3600", "OK 3 1"),
      ("ann OFFER bo spare:4 FOR jade:1-2 3600", "OK 4 1"),
      ("ann CONFLICTS 1", "OK 2\n{from_cy}\n{to_bo}"),
      ("ann CONFLICTS 1 2", "OK 1\n{to_bo}"),
      ("ann CONFLICTS 3", "OK 1\n{from_cy}"),
      ("ann CONFLICTS 99", "ERR no_such_offer"),
      ("ann CONFLICTS", "ERR malformed"),
      ("ann CONFLICTS x", "ERR malformed"),
      ("ann CONFLICTS 1 2 3", "ERR malformed"),
      ("cy COUNTER 2 1 ruby:1 FOR spare:5 3600", "OK 2 2"),
      ("ann CONFLICTS 3", "OK 0"),
      ("ann PROTECT spare:1-3", "OK"),
      ("ann CONFLICTS 1", "OK 1\n{to_bo}"),
      ("ann UNPROTECT spare:1-3", "OK"),
      ("bo ACCEPT 1 1", "OK"),
    ])
    expect events_after("ann", 5) == ["ENDED 1 settled", "ENDED 4 slab_traded"]
    expect_replies(send, [("ann CONFLICTS 1", "OK 0"), ("ann CONFLICTS 4", "OK 0")])
  })
}

test "a link's maker is warned of what would break it and of what it would end" {
  with_server(() => {
    list_wall_stock()
    with_bo = "OFFER 3 1 ann spare:3 FOR bo wall:1-2 AGREED"
    with_cy = "OFFER 4 1 ann spare:5-6 FOR cy wall:5-6 LINKED"
    expect_replies(send, [
      ("cy OFFER ann ruby:1 FOR spare:2-3 3600", "OK 1 1"),
      ("cy COUNTER 1 1 ruby:1 FOR spare:5 3600", "OK 1 2"),
      ("ann OFFER di spare:3 FOR opal:1 3600", "OK 2 1"),
      ("ann LINK bo spare:3 FOR wall:1-2 AND cy spare:5-6 FOR wall:5-6 3600", "OK 3,4"),
      ("bo ACCEPT 3 1", "OK waiting"),
      ("ann CONFLICTS 2", "OK 2\n{with_bo}\n{with_cy}"),
    ])

    restart_with(everyone)
    rivals = "OK 2\nOFFER 1 2 cy ruby:1 FOR ann spare:5\nOFFER 2 1 ann spare:3 FOR di opal:1"
    expect_replies(send, [
      ("ann CONFLICTS 3", rivals),
      ("ann CONFLICTS 4", rivals),
      ("cy ACCEPT 4 1", "OK"),
    ])
    expect events_after("ann", 6)
      == ["ENDED 3 settled", "ENDED 4 settled", "ENDED 1 slab_traded", "ENDED 2 slab_traded"]
  })
}

test "a warning is listed 100 offers at a time" {
  with_server(() => {
    list_wall_stock()
    var lines = List<Text>()
    for (to, lot) in [("bo", "jade:2"), ("cy", "ruby:1"), ("di", "opal:1")] {
      for _ in 0..40 {
        id = lines.size + 1
        expect send("ann OFFER {to} spare:9 FOR {lot} 3600") == "OK {id} 1"
        lines.push("OFFER {id} 1 ann spare:9 FOR {to} {lot}")
      }
    }

    expect_replies(send, [
      ("ann CONFLICTS 1", "OK 100\n{lines[1..101].join("\n")}"),
      ("ann CONFLICTS 1 101", "OK 19\n{lines[101..].join("\n")}"),
    ])
  })
}

test "a warning says that it's partial while the asker has another offer and is in someone's link" {
  with_server(() => {
    link_two_spares()
    with_bo = "OFFER 1 1 ann spare:1 FOR bo wall:1-2 LINKED"
    with_cy = "OFFER 2 1 ann spare:2 FOR cy wall:5-6 LINKED"
    for_cys_spare = "OFFER 3 1 bo jade:1 FOR ann spare:2"
    expect_replies(send, [
      ("bo CONFLICTS 1", "OK 0"),
      ("bo OFFER ann jade:1 FOR spare:2 3600", "OK 3 1"),
      ("bo CONFLICTS 3", "OK 0 partial"),
      ("bo CONFLICTS 1", "OK 0 partial"),
      ("ann CONFLICTS 3", "OK 2\n{with_bo}\n{with_cy}"),
      ("bo OFFER ann jade:1 FOR spare:1 3600", "OK 4 1"),
      ("bo CONFLICTS 4", "OK 2 partial\n{with_bo}\n{for_cys_spare}"),
      ("bo CONFLICTS 4 3", "OK 0 partial"),
      ("cy WITHDRAW 2", "OK"),
      ("bo CONFLICTS 4", "OK 1\n{for_cys_spare}"),
      ("bo CONFLICTS 1", "OK 0"),
    ])
  })
}

test "asking for a warning adds no event, and uses neither the pace nor the disk's room" {
  with_server(() => {
    offer_one_slab_twice()
    answers = write_bytes("ann", "CONFLICTS 1\n".repeat(1_100), 10s).bytes().utf8_lossy()
    expect answers.count("OK 1\nOFFER 2 ") == 1_100
    expect events_after("ann", 2).is_empty()
    expect send("ann OFFER bo onyx:1 FOR onyx:2 60") == "OK 3 1"

    set_disk_fault(:full)
    expect send("bo ACCEPT 1 1").starts_with("ERR unavailable ")
    expect send("ann CONFLICTS 1").starts_with("OK 2\n")
  })
}

test "a warning that's asked for during a swap is from before it or after it" {
  with_server(() => {
    list_wall_stock()
    expect_replies(send, [
      (wall_link, "OK 1,2"),
      ("ann OFFER di spare:1 FOR opal:1 3600", "OK 3 1"),
    ])
    before = send("ann CONFLICTS 3")
    replies = send_at_once(["cy WITHDRAW 2", "di ACCEPT 3 1", "ann CONFLICTS 3"])
    expect before.starts_with("OK 2\n") and replies[1] == "OK"
    expect replies[2] == before or replies[2] == "OK 0"
  })
}
