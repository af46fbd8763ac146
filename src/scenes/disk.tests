// What is kept, and what is shown, when the power or the disk fails.
import server/scenarios { close, power_loss, set_disk_fault, start, wait }
import ../reading { expect_replies }
import ./harness {
  events_after, everyone, receive, restart_with, send, send_at_once, send_with_faults, sign_in,
  with_server,
}
import ./openings { link_two_spares, nothing_swapped, offer_one_slab_twice, swapped_with_bo }

with scenarios

// Ann offers Bo, as offer 3, a slab that's also in her link.
fn offer_a_linked_spare() {
  link_two_spares()
  expect send("ann OFFER bo spare:1 FOR jade:1 3600") == "OK 3 1"
}

const spare_for_jade = "OFFER 3 1 ann spare:1 FOR bo jade:1"

test "listed slabs are seen by every workshop, and survive a power failure" {
  with_server(() => {
    expect send("ann LIST onyx:1-2") == "OK"
    expect send("bo LIST onyx:2-3").starts_with("ERR already_listed ")
    expect send("bo LIST onyx:10") == "OK"

    power_loss()
    start([])
    sign_in("later", "cy")
    expect send("later BLOCK onyx") == "OK 3\nSLAB onyx:1 ann\nSLAB onyx:2 ann\nSLAB onyx:10 bo"
  })
}

test "a swap that can't be saved is neither seen nor announced" {
  with_server(() => {
    offer_one_slab_twice()
    expect send("cy FOLLOW 1") == "OK 1"
    set_disk_fault(:full)
    expect send("bo ACCEPT 1 1").starts_with("ERR unavailable ")
    expect send("cy BLOCK onyx") == nothing_swapped

    set_disk_fault(:ok)
    expect send("bo ACCEPT 1 1") == "OK"
    expect receive("cy") == "EVENT 2 ENDED 2 slab_traded"
  })
}

test "a disk that's just full stops no reading" {
  with_server(() => {
    offer_a_linked_spare()
    set_disk_fault(:full)
    expect_replies(send, [
      ("bo ACCEPT 3 1", "ERR unavailable"),
      ("bo SHOW 3", "OK 1\n{spare_for_jade}"),
    ])
  })
}

test "whatever fails, a swap happens whole or not at all, and a confirmed one is kept" {
  with_server(() => {
    offer_one_slab_twice()
    reply = send_with_faults("bo ACCEPT 1 1")

    power_loss()
    start([])
    sign_in("later", "ann")
    block = send("later BLOCK onyx")
    open_count = send("later OFFERS").cut('\n').0
    events = send("later FOLLOW 2")
    if block == swapped_with_bo {
      expect open_count == "OK 0" and not reply.starts_with("ERR unavailable ")
      expect events == "OK 4\nEVENT 3 ENDED 1 settled\nEVENT 4 ENDED 2 slab_traded"
    } else {
      expect block == nothing_swapped and reply != "OK"
      expect open_count == "OK 2" and events == "OK 2"
    }
  })
}

// ## A change that may have been saved

// That many more writes and syncs work, and then the disk fails every change, even a truncation.
fn break_disk(after: Int = 1) {
  failures = [after] + List.filled(10_000, 0)
  scenarios.main_host().edit_disk(disk => { disk.failing_changes = failures })
}

fn mend_disk() {
  scenarios.main_host().edit_disk(disk => { disk.failing_changes = [] })
}

// Breaks the disk, so that this change may or may not be saved.
fn send_unsurely(line: Str) {
  break_disk()
  expect_replies(send, [(line, "ERR unsure")])
}

test "a failed change, an unsure one and a reading that has to wait each have their own words" {
  with_server(() => {
    link_two_spares()
    break_disk()
    expect send("bo ACCEPT 1 1")
      == "ERR unsure this may have been saved, so check before you send it again"

    sign_in("later", "di")
    in_doubt = "ERR unavailable a change may or may not have been saved, so ask again later"
    expect_replies(send, [
      ("later SHOW x", "ERR malformed"),
      ("later SHOW 99", in_doubt),
      ("later FOLLOW 99", in_doubt),
      ("later LIST opal:1", "ERR unavailable nothing was changed, so try again later"),
    ])
  })
}

test "after ERR unsure, nobody is shown that there was no swap, since a restart may bring it" {
  with_server(() => {
    offer_a_linked_spare()
    send_unsurely("bo ACCEPT 3 1")
    expect_replies(send, [
      ("bo SHOW 3", "ERR unavailable"),
      ("bo FOLLOW 0", "ERR unavailable"),
      ("ann STOCK ann", "ERR unavailable"),
    ])

    scenarios.kill()
    mend_disk()
    restart_with(everyone)
    expect_replies(send, [
      ("bo SHOW 3", "OK 2\n{spare_for_jade}\nENDED 3 settled"),
      ("ann STOCK ann", "OK 2\nSLAB jade:1 ann\nSLAB spare:2 ann"),
    ])
    expect events_after("bo", 2) == ["ENDED 3 settled", "ENDED 1 slab_traded"]
  })
}

test "once another change is saved, listings are answered, and a restart agrees with them" {
  with_server(() => {
    offer_a_linked_spare()
    send_unsurely("bo ACCEPT 3 1")
    mend_disk()
    wait(5s)
    expect_replies(send, [("cy LIST ruby:1", "OK"), ("bo SHOW 3", "OK 1\n{spare_for_jade}")])

    scenarios.kill()
    restart_with(everyone)
    expect_replies(send, [("bo SHOW 3", "OK 1\n{spare_for_jade}")])
  })
}

// Each kind of reading, on the exchange that offer_a_linked_spare sets up.
const readings: List<(Text, Text)> = [
  ("di", "WORKSHOPS"),
  ("di", "BLOCK spare"),
  ("di", "STOCK bo"),
  ("cy", "OFFERS"),
  ("ann", "OFFERS"),
  ("bo", "SHOW 3"),
  ("ann", "SHOWLINK 1"),
  ("ann", "CONFLICTS 3"),
  ("bo", "FOLLOW 0"),
  ("bo", "FOLLOW 4"),
]

// Returns the answer to each kind of reading, or none if it's unavailable.
fn look() -> List<Text?> {
  readings.map(((workshop, request)) => {
    sign_in("look", workshop)
    reply = send("look {request}")
    close("look")
    if reply.starts_with("ERR unavailable ") { none } else { some(reply) }
  })
}

test "whatever is unsure, and however the disk goes on, a restart agrees with all that was shown" {
  set_time_limit(120s)
  with_server(() => {
    offer_a_linked_spare()
    expect send("bo ACCEPT 1 1") == "OK waiting"
    change = each(
      "bo LIST opal:1",
      "bo PROTECT jade:3-4",
      "ann DELIST spare:2",
      "cy OFFER bo wall:5 FOR jade:2 3600",
      "bo COUNTER 3 1 jade:2 FOR spare:1 3600",
      "cy ACCEPT 2 1",
      "bo WITHDRAW 3",
    )

    // If just its syncs fail, the change can still come back when the power does.
    can_truncate = each(false, true)
    if can_truncate {
      scenarios.main_host().edit_disk(disk => { disk.false_sync_failures = 1 })
      set_disk_fault(:error)
    } else {
      break_disk()
    }

    expect_replies(send, [(change, "ERR unsure")])
    wait(each(0s, 20s))

    // A refusal, or a repeat that has nothing to save, would be an answer too.
    for request in ["PROTECT spare:2", "WITHDRAW 4", "ACCEPT 1 1"] {
      expect_replies(send, [("bo {request}", "ERR unavailable")])
    }

    expect look().all(answer => answer is none)

    if each(false, true) {
      mend_disk()
      set_disk_fault(:ok)
      wait(each(0s, 20s))
    }

    shown = look()
    if each(false, true) { power_loss() } else { scenarios.kill() }
    mend_disk()
    set_disk_fault(:ok)
    start([])
    restarted = look()
    for i, answer in restarted {
      expect answer is not none and (shown[i] is none or shown[i] == answer)
    }

    power_loss()
    start([])
    expect look() == restarted
  })
}

test "any saved change lets reading go on, even on a full disk, until the next ERR unsure" {
  with_server(() => {
    offer_a_linked_spare()
    expect send("cy OFFER bo wall:5 FOR jade:2 60") == "OK 4 1"
    send_unsurely("bo ACCEPT 3 1")
    mend_disk()
    wait(5s)
    if each(false, true) { expect send("cy LIST ruby:1") == "OK" } else { wait(2m) }

    set_disk_fault(:full)
    expect_replies(send, [("bo ACCEPT 3 1", "ERR unavailable")])
    expect look().all(answer => answer is not none)

    set_disk_fault(:ok)
    wait(5s)
    send_unsurely("bo ACCEPT 3 1")
    expect look().all(answer => answer is none)
  })
}

test "a follower goes on following through ERR unsure, and a refused FOLLOW starts nothing" {
  with_server(() => {
    offer_a_linked_spare()
    expect send("ann FOLLOW 3") == "OK 3"
    send_unsurely("bo ACCEPT 3 1")
    expect_replies(send, [("ann FOLLOW 0", "ERR unavailable"), ("cy FOLLOW 0", "ERR unavailable")])

    mend_disk()
    wait(5s)
    expect send("bo WITHDRAW 1") == "OK"
    expect receive("ann") == "EVENT 4 ENDED 1 withdrawn bo\nEVENT 5 ENDED 2 link_broken"
    expect receive("cy") == ""
  })
}

test "a change that's saved alongside an unsure one doesn't let reading go on" {
  with_server(() => {
    offer_a_linked_spare()
    break_disk(after: each(1..=4))
    replies = send_at_once([
      "bo ACCEPT 3 1",
      "cy LIST ruby:1",
      "di LIST opal:1",
      "ann OFFERS",
    ])
    is_unsure = replies.any(reply => reply.starts_with("ERR unsure "))
    expect look().all(answer => (answer is none) == is_unsure)
  })
}
