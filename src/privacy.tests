// Runs two exchanges side by side, and expects that Cy can't tell them apart. In the real one, Ann
// and Bo negotiate at random. In the decoy, all that Cy isn't meant to learn of that is different:
// who opened each negotiation, its terms, its deadline, its counteroffers, and how and whether it
// ended. Only the stock and the count of offers are kept the same.
import random
import ./desk { Desk }
import ./model { Model, Step }

type Worlds { real: Desk = Desk {}, decoy: Desk = Desk {} }

fn Worlds.expect_same(edit self, line: Str) {
  expect (line, @real.send(line)) == (line, @decoy.send(line))
}

// Returns the words of an offer's latest terms, if it's between Ann and Bo.
fn hidden_terms(edit desk: Desk, id: Str) -> List<Text>? {
  shown = desk.send("ann SHOW {id}")
  words = (try shown.lines().get(1)).words().map(word => Text(word))
  if words.has("ann") and words.has("bo") { words } else { none }
}

// Has the decoy swap the same slabs, but with the writer and the acceptor the other way round.
fn Worlds.settle_decoy(edit self, terms: [Text]) {
  [_, id, _, writer, offered, _, acceptor, wanted, ..] = terms else panic("it's an OFFER line")
  @decoy.prepare(["{acceptor} COUNTER {id} 1 {wanted} FOR {offered} 1", "{writer} ACCEPT {id} 2"])
}

// Returns whether the step settled a swap between Ann and Bo.
fn Worlds.take_step(edit self, step: Step) -> Bool {
  line = "{step.who} {step.request}"
  if step.who == "cy" {
    @expect_same(line)
    return false
  }

  reply = @real.send(line)
  words = step.request.words().list()

  // This is the one refusal that may save something.
  if reply == "ERR expired" and hidden_terms(edit @real, words[1]) is none {
    expect @decoy.send(line) == reply
  }

  if reply.starts_with("ERR") { return false }
  match words[..] {
    ["OFFER", "ann" | "bo", ..] => @decoy.prepare(["ann OFFER bo spare:1 FOR spare:2 86400"])
    ["COUNTER" | "WITHDRAW", id, ..] if hidden_terms(edit @real, id) is not none => {}
    ["ACCEPT", id, _] if hidden_terms(edit @real, id) is some(terms) => {
      @settle_decoy(terms)
      return true
    }
    else => @decoy.prepare([line])
  }

  false
}

// Has Cy ask about an offer, and try each command on it. Those run on copies, so that Cy's own
// offers stay open.
fn Worlds.probe_offer(edit self, id: Int) {
  @expect_same("cy SHOW {id}")
  @expect_same("cy CONFLICTS {id}")
  for request in [
    "WITHDRAW {id}",
    "ACCEPT {id} 1",
    "ACCEPT {id} 2",
    "COUNTER {id} 1 spare:3 FOR spare:1 60",
    "COUNTER {id} 2 spare:3 FOR spare:2 60",
  ] {
    var scratch = copy self
    scratch.expect_same("cy {request}")
  }
}

// Returns how many swaps Ann and Bo settled with each other.
fn trade_in_two_worlds(seed: u64) -> Int {
  var rng = random.new(seed), model = Model(), worlds = Worlds {}, swap_count = 0
  for line in ["ann LIST spare:1", "bo LIST spare:2", "cy LIST spare:3"] {
    worlds.expect_same(line)
  }

  for _ in 0..400 {
    if rng.below(10) == 0 {
      model.record_expiries()
      worlds.real.record_expiries()
      worlds.decoy.record_expiries()
    }

    if worlds.take_step(model.step(edit rng)) { swap_count += 1 }
    for query in ["OFFERS", "FOLLOW 0", "WORKSHOPS", "BLOCK onyx", "STOCK ann", "STOCK bo"] {
      worlds.expect_same("cy {query}")
    }

    worlds.probe_offer(max(model.offer_count() - rng.below(4), 0))
    model.second += 1
    worlds.real.now += 1s
    worlds.decoy.now += 1s
  }

  swap_count
}

test "nothing that a workshop is sent depends on what two others negotiate" {
  set_time_limit(120s)
  var swap_count = 0
  for seed in 0..100 { swap_count += trade_in_two_worlds(u64(seed)) }

  expect swap_count > 50  // Fewer would mean that the requests no longer reach the hard part.
}

test "but a workshop can tell from its offers' numbers how many others were opened" {
  var desk = Desk {}
  desk.prepare(["ann LIST onyx:1", "bo LIST onyx:2", "cy LIST onyx:3"])
  desk.prepare(["ann OFFER bo onyx:1 FOR onyx:2 60", "bo OFFER ann onyx:2 FOR onyx:1 60"])
  expect desk.send("cy OFFER ann onyx:3 FOR onyx:1 60") == "OK 3 1"
}

test "a workshop isn't sent the offers or events of one whose name begins with its own" {
  var desk = Desk { workshops: ["ann", "ann-2", "anna", "bo"] }
  other = each("ann-2", "anna")
  desk.prepare(["{other} LIST onyx:1", "bo LIST onyx:2", "{other} OFFER bo onyx:1 FOR onyx:2 60"])
  desk.prepare(["ann LIST onyx:3", "ann OFFER bo onyx:3 FOR onyx:2 60", "ann WITHDRAW 2"])
  expect desk.send("ann OFFERS") == "OK 0"
  expect desk.send("ann FOLLOW 1") == "OK 2\nEVENT 2 ENDED 2 withdrawn ann"
}

// Cy makes a trial offer, and asks whether it and offer 2 would end each other. Returns the replies
// without the trial's number, which counts the link's offers.
fn warnings_of_trial(take desk: Desk, offer: Str) -> List<Text> {
  reply = desk.send("cy OFFER {offer} 60")
  ["OK", id, _] = reply.words().list()[..] else panic("the trial offer is sound")
  replies: List<Text> = [desk.send("cy CONFLICTS {id}"), desk.send("cy CONFLICTS 2")]
  replies.map(it => it.replace("OFFER {id} ", "OFFER trial "))
}

// Ann links offer 2, to Cy, with others. Returns all that Cy is sent as those are negotiated and
// end.
fn seen_of_link(link: Str, haggling: [Text], ending: Str) -> List<Text> {
  var desk = Desk.stocked(), seen = List<Text>()
  desk.prepare(["ann LINK {link} 60"])
  for line in haggling { desk.prepare([line]) }
  desk.prepare(["cy COUNTER 2 1 tufa:1 FOR onyx:2 600", "ann COUNTER 2 2 onyx:2 FOR tufa:2 600"])
  for (holder, block) in [("ann", "onyx"), ("bo", "jade"), ("di", "opal")] {
    for slab in 1..=9 {
      seen.append(warnings_of_trial(copy desk, "{holder} tufa:9 FOR {block}:{slab}"))
    }
  }

  for has_ended in [false, true] {
    match (has_ended, ending) {
      (false, _) => {}
      (true, "expiry") => {
        desk.now += 60s
        desk.record_expiries()
      }
      (true, "removal") => {
        desk.start_without("bo")
        desk.start_without("di")
      }
      else => desk.prepare([ending])
    }

    // Cy tries for each of Ann's slabs, on copies, to find out which are in the other offers.
    for slab in 1..=9 {
      var scratch = copy desk
      seen.push(scratch.send("cy COUNTER 2 3 tufa:1 FOR onyx:{slab} 60"))
    }

    for request in ["ACCEPT 2 3", "OFFERS", "FOLLOW 0"] { seen.push(desk.send("cy {request}")) }
    for id in 0..=4 {
      for verb in ["SHOW", "SHOWLINK", "CONFLICTS"] { seen.push(desk.send("cy {verb} {id}")) }
    }
  }

  seen
}

test "a workshop in a link isn't told the terms, workshops or endings of its other offers" {
  with_cy = "cy onyx:2 FOR tufa:1"
  (link, haggling) = each(
    ("di onyx:3-5 FOR opal:1 AND {with_cy}", List<Text>()),
    ("bo onyx:9 FOR jade:4 AND {with_cy}", ["bo COUNTER 1 1 jade:1 FOR onyx:7-9 30"]),
    ("di onyx:9 FOR opal:4 AND {with_cy} AND bo onyx:8 FOR jade:2", ["bo ACCEPT 3 1"]),
  )
  ending = each("ann WITHDRAW 1", "ann DELIST onyx:3-9", "expiry", "removal")
  expect seen_of_link(link, haggling, ending)
    == seen_of_link("bo onyx:1 FOR jade:1 AND {with_cy}", [], "bo WITHDRAW 1")
}
