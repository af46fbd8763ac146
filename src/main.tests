// These tests run the real main on a simulated network, disk and clock.
import server/scenarios { close, power_loss, set_disk_fault, start, wait, write_bytes }
import ./reading { expect_replies }
import ./wall { wall_link }
import ./scenes/harness {
  events_after, everyone, receive, restart_with, send, send_at_once, send_with_faults, sign_in,
  with_server,
}
import ./scenes/openings {
  link_two_spares, list_wall_stock, nothing_swapped, offer_one_slab_twice, swapped_with_bo,
}

with scenarios

test "listed slabs are seen by every workshop, and survive a power failure" {
  with_server(() => {
    expect send("ann LIST onyx:1-2") == "OK"
    expect send("bo LIST onyx:2-3").starts_with("ERR already_listed ")
    expect send("bo LIST onyx:10") == "OK"

    power_loss()
    start([])
    sign_in("later", "cy")
    expect send("later BLOCK onyx") == "OK 3\nSLAB onyx:1 ann\nSLAB onyx:2 ann\nSLAB onyx:10 bo"
  })
}

test "a swap that can't be saved is neither seen nor announced" {
  with_server(() => {
    offer_one_slab_twice()
    expect send("cy FOLLOW 1") == "OK 1"
    set_disk_fault(:full)
    expect send("bo ACCEPT 1 1").starts_with("ERR unavailable ")
    expect send("cy BLOCK onyx") == nothing_swapped

    set_disk_fault(:ok)
    expect send("bo ACCEPT 1 1") == "OK"
    expect receive("cy") == "EVENT 2 ENDED 2 slab_traded"
  })
}

test "whatever fails, a swap happens whole or not at all, and a confirmed one is kept" {
  with_server(() => {
    offer_one_slab_twice()
    reply = send_with_faults("bo ACCEPT 1 1")

    power_loss()
    start([])
    sign_in("later", "ann")
    block = send("later BLOCK onyx")
    open_count = send("later OFFERS").cut('\n').0
    events = send("later FOLLOW 2")
    if block == swapped_with_bo {
      expect open_count == "OK 0" and not reply.starts_with("ERR unavailable ")
      expect events == "OK 4\nEVENT 3 ENDED 1 settled\nEVENT 4 ENDED 2 slab_traded"
    } else {
      expect block == nothing_swapped and reply != "OK"
      expect open_count == "OK 2" and events == "OK 2"
    }
  })
}

// ## Warnings

const offer_2 = "OFFER 2 1 cy ruby:1 FOR ann spare:2-3"
const offer_4 = "OFFER 4 1 ann spare:4 FOR bo jade:1-2"

fn ask_about_ordinary_offers() {
  expect_replies(send, [
    ("ann OFFER bo spare:1-2 FOR jade:1 3600", "OK 1 1"),
    ("cy OFFER ann ruby:1 FOR spare:2-3 3600", "OK 2 1"),
    ("ann OFFER di spare:3 FOR opal:1 3600", "OK 3 1"),
    ("ann OFFER bo spare:4 FOR jade:1-2 3600", "OK 4 1"),
    ("ann CONFLICTS 1", "OK 2\n{offer_2}\n{offer_4}"),
    ("ann CONFLICTS 1 2", "OK 1\n{offer_4}"),
    ("ann CONFLICTS 3", "OK 1\n{offer_2}"),
    ("ann CONFLICTS 99", "ERR no_such_offer"),
    ("ann CONFLICTS", "ERR malformed"),
    ("ann CONFLICTS x", "ERR malformed"),
    ("ann CONFLICTS 1 2 3", "ERR malformed"),
    ("cy COUNTER 2 1 ruby:1 FOR spare:5 3600", "OK 2 2"),
    ("ann CONFLICTS 3", "OK 0"),
    ("ann PROTECT spare:1-3", "OK"),
    ("ann CONFLICTS 1", "OK 1\n{offer_4}"),
    ("ann UNPROTECT spare:1-3", "OK"),
    ("bo ACCEPT 1 1", "OK"),
  ])
  sign_in("follower", "ann")
  expect send("follower FOLLOW 5") == "OK 7\nEVENT 6 ENDED 1 settled\nEVENT 7 ENDED 4 slab_traded"
  expect_replies(send, [("ann CONFLICTS 1", "OK 0"), ("ann CONFLICTS 4", "OK 0")])
}

fn ask_about_a_link() {
  with_bo = "OFFER 5 1 ann spare:3 FOR bo wall:1-2 AGREED"
  with_cy = "OFFER 6 1 ann spare:5-6 FOR cy wall:5-6 LINKED"
  expect_replies(send, [
    ("ann LINK bo spare:3 FOR wall:1-2 AND cy spare:5-6 FOR wall:5-6 3600", "OK 5,6"),
    ("bo ACCEPT 5 1", "OK waiting"),
    ("ann CONFLICTS 3", "OK 2\n{with_bo}\n{with_cy}"),
  ])

  restart_with(everyone)
  rivals = "OK 2\nOFFER 2 2 cy ruby:1 FOR ann spare:5\nOFFER 3 1 ann spare:3 FOR di opal:1"
  expect_replies(send, [
    ("ann CONFLICTS 5", rivals),
    ("ann CONFLICTS 6", rivals),
    ("cy ACCEPT 6 1", "OK"),
  ])
  expect events_after("ann", 10)
    == ["ENDED 5 settled", "ENDED 6 settled", "ENDED 2 slab_traded", "ENDED 3 slab_traded"]
}

fn ask_for_two_pages() {
  var lines = List<Text>()
  for (to, lot) in [("bo", "jade:2"), ("cy", "ruby:1"), ("di", "opal:1")] {
    for _ in 0..40 {
      id = 7 + lines.size
      expect send("ann OFFER {to} spare:9 FOR {lot} 3600") == "OK {id} 1"
      lines.push("OFFER {id} 1 ann spare:9 FOR {to} {lot}")
    }
  }

  expect_replies(send, [
    ("ann CONFLICTS 7", "OK 100\n{lines[1..101].join("\n")}"),
    ("ann CONFLICTS 7 107", "OK 19\n{lines[101..].join("\n")}"),
  ])
}

test "a workshop is warned of what swaps and links would end, a page at a time" {
  with_server(() => {
    for (workshop, runs) in [
      ("ann", "spare:1-9"),
      ("bo", "wall:1-2 jade:1-4"),
      ("cy", "wall:5-6 ruby:1-4"),
      ("di", "opal:1-4"),
    ] {
      for run in runs.words() { expect send("{workshop} LIST {run}") == "OK" }
    }

    ask_about_ordinary_offers()
    ask_about_a_link()
    ask_for_two_pages()
  })
}

test "a warning says that it's partial while the asker has another offer and is in someone's link" {
  with_server(() => {
    link_two_spares()
    with_bo = "OFFER 1 1 ann spare:1 FOR bo wall:1-2 LINKED"
    with_cy = "OFFER 2 1 ann spare:2 FOR cy wall:5-6 LINKED"
    for_cys_spare = "OFFER 3 1 bo jade:1 FOR ann spare:2"
    expect_replies(send, [
      ("bo CONFLICTS 1", "OK 0"),
      ("bo OFFER ann jade:1 FOR spare:2 3600", "OK 3 1"),
      ("bo CONFLICTS 3", "OK 0 partial"),
      ("bo CONFLICTS 1", "OK 0 partial"),
      ("ann CONFLICTS 3", "OK 2\n{with_bo}\n{with_cy}"),
      ("bo OFFER ann jade:1 FOR spare:1 3600", "OK 4 1"),
      ("bo CONFLICTS 4", "OK 2 partial\n{with_bo}\n{for_cys_spare}"),
      ("bo CONFLICTS 4 3", "OK 0 partial"),
      ("cy WITHDRAW 2", "OK"),
      ("bo CONFLICTS 4", "OK 1\n{for_cys_spare}"),
      ("bo CONFLICTS 1", "OK 0"),
    ])
  })
}

test "asking for a warning adds no event, and uses neither the pace nor the disk's room" {
  with_server(() => {
    offer_one_slab_twice()
    answers = write_bytes("ann", "CONFLICTS 1\n".repeat(1_100), 10s).bytes().utf8_lossy()
    expect answers.count("OK 1\nOFFER 2 ") == 1_100
    expect events_after("ann", 2).is_empty()
    expect send("ann OFFER bo onyx:1 FOR onyx:2 60") == "OK 3 1"

    set_disk_fault(:full)
    expect send("bo ACCEPT 1 1").starts_with("ERR unavailable ")
    expect send("ann CONFLICTS 1").starts_with("OK 2\n")
  })
}

test "a warning that's asked for during a swap is from before it or after it" {
  with_server(() => {
    list_wall_stock()
    expect_replies(send, [
      (wall_link, "OK 1,2"),
      ("ann OFFER di spare:1 FOR opal:1 3600", "OK 3 1"),
    ])
    before = send("ann CONFLICTS 3")
    replies = send_at_once(["cy WITHDRAW 2", "di ACCEPT 3 1", "ann CONFLICTS 3"])
    expect before.starts_with("OK 2\n") and replies[1] == "OK"
    expect replies[2] == before or replies[2] == "OK 0"
  })
}

// ## A change that may have been saved

// That many more writes and syncs work, and then the disk fails every change, even a truncation.
fn break_disk(after: Int = 1) {
  failures = [after] + List.filled(10_000, 0)
  scenarios.main_host().edit_disk(disk => { disk.failing_changes = failures })
}

fn mend_disk() {
  scenarios.main_host().edit_disk(disk => { disk.failing_changes = [] })
}

const offer_3 = "OFFER 3 1 ann spare:1 FOR bo jade:1"

fn offer_a_linked_spare() {
  link_two_spares()
  expect send("ann OFFER bo spare:1 FOR jade:1 3600") == "OK 3 1"
}

fn accept_unsurely() {
  break_disk()
  expect_replies(send, [("bo ACCEPT 3 1", "ERR unsure")])
}

test "after ERR unsure, nobody is shown that there was no swap, since a restart may bring it" {
  with_server(() => {
    offer_a_linked_spare()
    accept_unsurely()
    expect_replies(send, [
      ("bo SHOW 3", "ERR unavailable"),
      ("bo FOLLOW 0", "ERR unavailable"),
      ("ann STOCK ann", "ERR unavailable"),
    ])

    scenarios.kill()
    mend_disk()
    restart_with(everyone)
    expect_replies(send, [
      ("bo SHOW 3", "OK 2\n{offer_3}\nENDED 3 settled"),
      ("ann STOCK ann", "OK 2\nSLAB jade:1 ann\nSLAB spare:2 ann"),
    ])
    expect events_after("bo", 2) == ["ENDED 3 settled", "ENDED 1 slab_traded"]
  })
}

test "once another change is saved, listings are answered, and a restart agrees with them" {
  with_server(() => {
    offer_a_linked_spare()
    accept_unsurely()
    mend_disk()
    wait(5s)
    expect_replies(send, [("cy LIST ruby:1", "OK"), ("bo SHOW 3", "OK 1\n{offer_3}")])

    scenarios.kill()
    restart_with(everyone)
    expect_replies(send, [("bo SHOW 3", "OK 1\n{offer_3}")])
  })
}

test "a disk that's just full stops no reading" {
  with_server(() => {
    offer_a_linked_spare()
    set_disk_fault(:full)
    expect_replies(send, [("bo ACCEPT 3 1", "ERR unavailable"), ("bo SHOW 3", "OK 1\n{offer_3}")])
  })
}

const readings: List<(Text, Text)> = [
  ("di", "WORKSHOPS"),
  ("di", "BLOCK spare"),
  ("di", "STOCK bo"),
  ("cy", "OFFERS"),
  ("ann", "OFFERS"),
  ("bo", "SHOW 3"),
  ("ann", "SHOWLINK 1"),
  ("ann", "CONFLICTS 3"),
  ("bo", "FOLLOW 0"),
  ("bo", "FOLLOW 4"),
]

// Returns the answer to each kind of reading, or none if it's unavailable.
fn look() -> List<Text?> {
  readings.map(((workshop, request)) => {
    sign_in("look", workshop)
    reply = send("look {request}")
    close("look")
    if reply.starts_with("ERR unavailable ") { none } else { some(reply) }
  })
}

test "whatever is unsure, and however the disk goes on, a restart agrees with all that was shown" {
  set_time_limit(120s)
  with_server(() => {
    offer_a_linked_spare()
    expect send("bo ACCEPT 1 1") == "OK waiting"
    change = each(
      "bo LIST opal:1",
      "bo PROTECT jade:3-4",
      "ann DELIST spare:2",
      "cy OFFER bo wall:5 FOR jade:2 3600",
      "bo COUNTER 3 1 jade:2 FOR spare:1 3600",
      "cy ACCEPT 2 1",
      "bo WITHDRAW 3",
    )

    // If just its syncs fail, the change can still come back when the power does.
    can_truncate = each(false, true)
    if can_truncate {
      scenarios.main_host().edit_disk(disk => { disk.false_sync_failures = 1 })
      set_disk_fault(:error)
    } else {
      break_disk()
    }

    expect_replies(send, [(change, "ERR unsure")])
    wait(each(0s, 20s))

    // A refusal, or a repeat that has nothing to save, would be an answer too.
    for request in ["PROTECT spare:2", "WITHDRAW 4", "ACCEPT 1 1"] {
      expect_replies(send, [("bo {request}", "ERR unavailable")])
    }

    expect look().all(answer => answer is none)

    if each(false, true) {
      mend_disk()
      set_disk_fault(:ok)
      wait(each(0s, 20s))
    }

    shown = look()
    if each(false, true) { power_loss() } else { scenarios.kill() }
    mend_disk()
    set_disk_fault(:ok)
    start([])
    restarted = look()
    for i, answer in restarted {
      expect answer is not none and (shown[i] is none or shown[i] == answer)
    }

    power_loss()
    start([])
    expect look() == restarted
  })
}

test "any saved change lets reading go on, even on a full disk, until the next ERR unsure" {
  with_server(() => {
    offer_a_linked_spare()
    expect send("cy OFFER bo wall:5 FOR jade:2 60") == "OK 4 1"
    accept_unsurely()
    mend_disk()
    wait(5s)
    if each(false, true) { expect send("cy LIST ruby:1") == "OK" } else { wait(2m) }

    set_disk_fault(:full)
    expect_replies(send, [("bo ACCEPT 3 1", "ERR unavailable")])
    expect look().all(answer => answer is not none)

    set_disk_fault(:ok)
    wait(5s)
    accept_unsurely()
    expect look().all(answer => answer is none)
  })
}

test "a follower goes on following through ERR unsure, and a refused FOLLOW starts nothing" {
  with_server(() => {
    offer_a_linked_spare()
    expect send("ann FOLLOW 3") == "OK 3"
    accept_unsurely()
    expect_replies(send, [("ann FOLLOW 0", "ERR unavailable"), ("cy FOLLOW 0", "ERR unavailable")])

    mend_disk()
    wait(5s)
    expect send("bo WITHDRAW 1") == "OK"
    expect receive("ann") == "EVENT 4 ENDED 1 withdrawn bo\nEVENT 5 ENDED 2 link_broken"
    expect receive("cy") == ""
  })
}

test "a change that's saved alongside an unsure one doesn't let reading go on" {
  with_server(() => {
    offer_a_linked_spare()
    break_disk(after: each(1..=4))
    replies = send_at_once([
      "bo ACCEPT 3 1",
      "cy LIST ruby:1",
      "di LIST opal:1",
      "ann OFFERS",
    ])
    is_unsure = replies.any(reply => reply.starts_with("ERR unsure "))
    expect look().all(answer => (answer is none) == is_unsure)
  })
}
