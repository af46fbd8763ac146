// A plain model of the spec, which calls none of the exchange's code. It also draws random
// requests.
import random

const few_slabs: List<Piece> = [
  ("jade", 1),
  ("jade", 2),
  ("jade", 3),
  ("onyx", 1),
  ("onyx", 2),
  ("onyx", 3),
  ("onyx", 4),
  ("onyx", 5),
]

type Piece = (Text, Int)

// A workshop gives one run, and perhaps a loose slab as well.
data Gift { from: Text, run: List<Piece>, loose: List<Piece> }

data Deal {
  first: Gift,
  second: Gift,
  revision: Int,
  deadline: Int,
  ending: Text? = none,
  link: Bundle? = none,
  is_waiting: Bool = false,
}

data Bundle { maker: Text, deals: List<Int> }

// A request, and its reply. That's none if it should be refused.
pub data Step { who: Text, request: Text, reply: Text? }

pub type Model {
  pub readonly parties: List<Text> = ["ann", "bo", "cy"],
  slabs: List<Piece> = few_slabs,
  draws_links: Bool = false,
  holders: Map<Piece, Text> = Map(),
  protected: List<List<Piece>> = [],
  deals: List<Deal> = [],
  feeds: Map<Text, List<Text>> = Map(),
  pub second: Int = 0,
  pub readonly swap_count: Int = 0,
  pub readonly settled_link_count: Int = 0,
}

pub fn Model.new() -> Model { Model {} }

// This one has enough workshops and slabs for links of three.
pub fn Model.with_links() -> Model {
  slabs = few_slabs + List.filled_by(12, i => (Text("tufa"), i + 1))
  Model { parties: ["ann", "bo", "cy", "di"], slabs, draws_links: true }
}

pub fn Model.offer_count(self) -> Int { @deals.size }

fn is_run(pieces: [Piece]) -> Bool {
  in_order = pieces.sorted()
  in_order == List.filled_by(pieces.size, i => (in_order[0].0, in_order[0].1 + i))
}

fn Gift.pieces(self) -> List<Piece> { @run + @loose }
fn Deal.pieces(self) -> List<Piece> { @first.pieces() + @second.pieces() }
fn Deal.is_open(self) -> Bool { @ending is none }
fn Deal.is_with(self, who: Str) -> Bool { who == @first.from or who == @second.from }

fn Model.holds(self, who: Str, pieces: [Piece]) -> Bool {
  pieces.all(piece => @holders.get(piece) == who)
}

fn Model.can_give(self, gift: Gift) -> Bool {
  pieces = gift.pieces()
  is_run(gift.run)
    and Set.of(pieces).size == pieces.size
    and @holds(gift.from, pieces)
    and @protected.all(run => run.all(it => pieces.has(it)) or not run.any(it => pieces.has(it)))
}

fn Model.can_swap(self, deal: Deal) -> Bool {
  deal.first.from != deal.second.from and @can_give(deal.first) and @can_give(deal.second)
}

fn Model.is_live(self, at: Int, who: Str) -> Bool {
  @deals[at].is_open()
    and @deals[at].is_with(who)
    and @together(at).all(i => @second < @deals[i].deadline)
}

// The deals that settle along with this one, itself among them.
fn Model.together(self, at: Int) -> List<Int> { @deals[at].link?.deals else [at] }

fn Model.is_makers_repeat(self, at: Int, who: Str, deal: Deal) -> Bool {
  binding = @together(at).filter(i => @deals[i].first.from == who or @deals[i].is_waiting)
  @deals[at].link?.maker == who
    and binding.any(i => i != at and @deals[i].pieces().any(it => deal.pieces().has(it)))
}

fn Model.record(edit self, at: Int, deal: Deal) {
  if at == @deals.size { @deals.push(deal) } else { @deals[at] = deal }
  news = deal.lines(at).last() else panic("a deal has a line for its terms")
  for party in [deal.first.from, deal.second.from] {
    edit feed = @feeds.get_or_insert(party, [])
    feed.push("EVENT {feed.size + 1} {news}")
  }
}

fn Model.end(edit self, at: Int, ending: Str) {
  @record(at, Deal { ..@deals[at], ending, is_waiting: false })
}

// Takes one step, given each deal's own reason to end in it.
fn Model.end_each(edit self, reason: fn(Int, Deal) -> Text?) {
  before = copy @deals
  reasons = List.filled_by(before.size, at => reason(at, before[at]))
  for at, deal in before {
    if deal.is_open() and @together(at).any(i => reasons[i] is not none) {
      @end(at, reasons[at] else if deal.deadline <= @second { "expired" } else { "link_broken" })
    }
  }
}

fn only_if(is_so: Bool, reason: Str) -> Text? {
  if is_so { reason } else { none }
}

fn Model.end_deals_for(edit self, pieces: [Piece], ending: Str) {
  @end_each((_, deal) => only_if(deal.pieces().any(it => pieces.has(it)), ending))
}

fn Model.record_expiry(edit self, at: Int) {
  if not @deals[at].is_open() { return }
  (together, now) = (@together(at), @second)
  @end_each((i, deal) => only_if(together.has(i) and deal.deadline <= now, "expired"))
}

pub fn Model.record_expiries(edit self) {
  for at in 0..@deals.size { @record_expiry(at) }
}

pub fn Model.start_without(edit self, removed: Str) {
  now = @second
  @end_each((_, deal) => {
    only_if(
      deal.is_with(removed),
      if deal.deadline <= now { "expired" } else { "workshop_removed" },
    )
  })
}

// A party that's too late with a well-formed answer has the expiry recorded there and then.
fn Model.take_answer(edit self, at: Int, who: Str) {
  if @deals[at].is_with(who) { @record_expiry(at) }
}

// Takes an acceptance that has passed its own deal's checks. Returns the reply, unless it's
// refused.
fn Model.accept(edit self, at: Int) -> Text? {
  together = @together(at)
  if together.any(i => i != at and not @deals[i].is_waiting) {
    if not @deals[at].is_waiting { @record(at, Deal { ..@deals[at], is_waiting: true }) }
    return "OK waiting"
  }

  if not together.all(i => @can_swap(@deals[i])) { return none }
  traded = together.flat_map(i => @deals[i].pieces())
  expect Set.of(traded).size == traded.size
  for i in together {
    deal = @deals[i]
    for piece in deal.first.pieces() { @holders[piece] = deal.second.from }
    for piece in deal.second.pieces() { @holders[piece] = deal.first.from }
    @end(i, "settled")
  }

  @end_deals_for(traded, "slab_traded")
  @swap_count += 1
  if together.size > 1 { @settled_link_count += 1 }
  "OK"
}

// ## What a workshop should be sent, as README.md has it

fn as_range(run: [Piece]) -> Text {
  (block, first) = run[0]
  if run.size == 1 { "{block}:{first}" } else { "{block}:{first}-{first + run.size - 1}" }
}

fn Gift.lots(self) -> List<List<Piece>> { [@run, @loose].filter(it => not it.is_empty()) }
fn Gift.as_side(self) -> Text { "{@from} {@lots().map(as_range).join(",")}" }

fn Deal.lines(self, at: Int) -> List<Text> {
  until = "1970-01-01T00:{(@deadline / 60).zero_pad(2)}:{(@deadline % 60).zero_pad(2)}.000Z"
  var terms = "OFFER {at + 1} {@revision} {@first.as_side()} FOR {@second.as_side()} UNTIL {until}"
  if @link is not none {
    terms.add(if @is_waiting { " AGREED" } else { " LINKED" })
  }

  if @ending is some(ending) { [terms, "ENDED {at + 1} {ending}"] } else { [terms] }
}

fn listing(lines: [Text], mark: Str = "") -> Text {
  "OK {lines.size}{mark}{lines.map(line => "\n{line}").join("")}"
}

pub fn Model.stock(self, who: Str) -> Text {
  held = @slabs.filter(piece => @holds(who, [piece]))
  listing(held.map(piece => {
    mark = @protected.first_where(run => run.has(piece)).map(run => " protected {as_range(run)}")
    "SLAB {as_range([piece])} {who}{mark else ""}"
  }))
}

pub fn Model.offers(self, who: Str) -> Text {
  var lines = List<Text>()
  for at, deal in @deals {
    if deal.is_open() and deal.is_with(who) { lines.append(deal.lines(at)) }
  }

  listing(lines)
}

pub fn Model.show(self, who: Str, id: Int) -> Text {
  if @deals.get(id - 1) is some(deal) and deal.is_with(who) { return listing(deal.lines(id - 1)) }
  "ERR no_such_offer"
}

pub fn Model.show_link(self, who: Str, id: Int) -> Text {
  if @deals.get(id - 1)?.link is some(link) and link.maker == who {
    return listing(link.deals.flat_map(at => @deals[at].lines(at)))
  }

  "ERR no_such_offer"
}

// Tries the swaps on a copy, in which the deals that the asker can't see name no slab.
pub fn Model.conflicts(self, who: Str, id: Int, after: Int) -> Text {
  if @deals.get(id - 1) is not some(asked) or not asked.is_with(who) { return "ERR no_such_offer" }
  if not @deals[id - 1].is_open() { return "OK 0" }

  together = @together(id - 1)
  traded = together.filter(i => @deals[i].is_with(who)).flat_map(i => @deals[i].pieces())
  var trial = Model { deals: @deals }
  for i in together { trial.end(i, "settled") }
  trial.end_each((_, deal) => {
    only_if(deal.is_with(who) and deal.pieces().any(it => traded.has(it)), "slab_traded")
  })

  var lines = List<Text>()
  for at, deal in @deals {
    would_end = deal.is_open() and not trial.deals[at].is_open()
    if would_end and deal.is_with(who) and not together.has(at) and at + 1 > after {
      lines.append(deal.lines(at))
    }
  }

  own = @deals.filter(deal => deal.is_open() and deal.is_with(who))
  is_partial = own.size >= 2 and own.any(deal => deal.link is some(link) and link.maker != who)
  listing(lines.first_items(100), if is_partial { " partial" } else { "" })
}

pub fn Model.event_count(self, who: Str) -> Int { @feeds.get(who)?.size else 0 }

pub fn Model.follow(self, who: Str, seen: Int) -> Text {
  feed = @feeds.get(who) else return "OK 0"
  "OK {feed.size}{feed[seen..].map(line => "\n{line}").join("")}"
}

// ## Random requests

fn pick<T: Copy + Owned>(edit rng: random.Rng, items: [T]) -> T { items[rng.below(items.size)] }

// It's usually made of slabs that the workshop holds, so that many requests succeed.
fn Model.draw_gift(self, edit rng: random.Rng, from: Str) -> Gift {
  held = @slabs.filter(piece => @holds(from, [piece]))
  pool = if held.is_empty() or rng.below(10) == 0 { @slabs } else { held }
  start = rng.below(pool.size)
  loose: List<Piece> = if rng.below(5) == 0 { [pick(edit rng, pool)] } else { [] }

  // A link needs several gifts that are all good, and these are more often so if they're short.
  longest = if @draws_links and rng.below(3) > 0 { 1 } else { 3 }
  Gift { from, run: pool[start..].first_items(1 + rng.below(longest)), loose }
}

fn spell(run: [Piece]) -> Text { run.map(((block, number)) => "{block}:{number}").join("+") }

fn Gift.words(self) -> Text { @lots().map(spell).join(",") }

pub fn Step.new(who: Str, request: Str, is_allowed: Bool, reply: Str = "OK") -> Step {
  Step { who, request, reply: if is_allowed { reply } else { none } }
}

// Draws a request, and carries it out in the model.
pub fn Model.step(edit self, edit rng: random.Rng) -> Step {
  who = pick(edit rng, @parties)
  match rng.below(10) {
    0..=1 => @change_stock(edit rng, who)
    2..=3 if @draws_links => @link(edit rng, who)
    4..=6 if @draw_unagreed(edit rng) is some(at) =>
      @answer_deal(edit rng, at, @deals[at].second.from)
    7..=9 if not @deals.is_empty() => @answer(edit rng, who)
    else => @offer(edit rng, who)
  }
}

fn Model.change_stock(edit self, edit rng: random.Rng, who: Str) -> Step {
  verb = pick(edit rng, [Text("LIST"), "LIST", "DELIST", "PROTECT", "UNPROTECT"])
  run = @draw_gift(edit rng, if verb == "LIST" { "nobody" } else { who }).run
  is_allowed = is_run(run) and match verb {
    "LIST" => not run.any(it => @holders.has(it))
    "DELIST" => @can_give(Gift { from: who, run, loose: [] })
    "PROTECT" => @holds(who, run) and not @protected.any(other => other.any(it => run.has(it)))
    else => @holds(who, run) and @protected.has(run)
  }

  if is_allowed {
    @protected.retain(other => not other.any(it => run.has(it)))
    if verb == "PROTECT" { @protected.push(run) }
    if verb == "LIST" {
      for piece in run { @holders[piece] = who }
    }

    if verb == "DELIST" {
      @holders.retain((piece, _) => not run.has(piece))
      @end_deals_for(run, "slab_delisted")
    }
  }

  Step(who, "{verb} {spell(run)}", is_allowed)
}

fn Model.draw_deal(self, edit rng: random.Rng, who: Str, to: Str, revision: Int) -> (Deal, Text) {
  (first, second) = (@draw_gift(edit rng, who), @draw_gift(edit rng, to))
  seconds = 1 + rng.below(40)
  deal = Deal { first, second, revision, deadline: @second + seconds }
  (deal, "{first.words()} FOR {second.words()} {seconds}")
}

fn Model.offer(edit self, edit rng: random.Rng, who: Str) -> Step {
  to = pick(edit rng, @parties)
  (deal, words) = @draw_deal(edit rng, who, to, 1)
  if @can_swap(deal) { @record(@deals.size, deal) }
  Step(who, "OFFER {to} {words}", @can_swap(deal), "OK {@deals.size} 1")
}

fn Model.draw_parts(self, edit rng: random.Rng, who: Str, deadline: Int) -> List<Deal> {
  var others = @parties.filter(it => it != who)
  rng.shuffle(edit others)
  var parts = List<Deal>()
  for to in others[..2 + rng.below(2)] {
    (first, second) = (@draw_gift(edit rng, who), @draw_gift(edit rng, to))
    parts.push(Deal { first, second, revision: 1, deadline })
  }

  parts
}

fn Model.can_link(self, parts: [Deal]) -> Bool {
  named = parts.flat_map(part => part.pieces())
  parts.all(part => @can_swap(part)) and Set.of(named).size == named.size
}

fn Model.link(edit self, edit rng: random.Rng, who: Str) -> Step {
  seconds = 1 + rng.below(80)

  // Most that are drawn would be refused, so draw a few.
  var parts = @draw_parts(edit rng, who, @second + seconds)
  while not @can_link(parts) and rng.below(15) > 0 {
    parts = @draw_parts(edit rng, who, @second + seconds)
  }

  link = Bundle { maker: who, deals: List.filled_by(parts.size, i => @deals.size + i) }
  is_allowed = @can_link(parts)
  if is_allowed {
    for part in parts { @record(@deals.size, Deal { ..part, link }) }
  }

  words = parts.map(part => "{part.second.from} {part.first.words()} FOR {part.second.words()}")
  numbers = link.deals.map(at => "{at + 1}").join(",")
  Step(who, "LINK {words.join(" AND ")} {seconds}", is_allowed, "OK {numbers}")
}

// Picks a linked deal that waits for its answer. Few links would settle if that were left to
// chance.
fn Model.draw_unagreed(self, edit rng: random.Rng) -> Int? {
  unagreed = List.filled_by(@deals.size, i => i).filter(i => {
    @deals[i].is_open() and @deals[i].link is not none and not @deals[i].is_waiting
  })

  if unagreed.is_empty() { none } else { pick(edit rng, unagreed) }
}

fn Model.answer(edit self, edit rng: random.Rng, who: Str) -> Step {
  every_deal = List.filled_by(@deals.size, i => i)
  live = every_deal.filter(i => @is_live(i, who))
  at = pick(edit rng, if live.is_empty() or rng.below(5) == 0 { every_deal } else { live })
  @answer_deal(edit rng, at, who)
}

fn Model.answer_deal(edit self, edit rng: random.Rng, at: Int, who: Str) -> Step {
  deal = @deals[at]
  seen = deal.revision + pick(edit rng, [0, 0, 0, 0, -1, 1])
  is_live = @is_live(at, who)
  match rng.below(6) {
    0 => {
      @take_answer(at, who)
      if is_live { @end_each((i, _) => only_if(i == at, "withdrawn {who}")) }
      Step(who, "WITHDRAW {at + 1}", is_live)
    }
    1 | 2 => {
      to = if who == deal.first.from { deal.second.from } else { deal.first.from }
      (next, words) = @draw_deal(edit rng, who, to, seen + 1)
      if is_run(next.first.run) and is_run(next.second.run) { @take_answer(at, who) }
      is_allowed = is_live
        and seen == deal.revision
        and @can_swap(next)
        and not @is_makers_repeat(at, who, next)
      if is_allowed { @record(at, Deal { ..next, link: deal.link }) }
      Step(who, "COUNTER {at + 1} {seen} {words}", is_allowed, "OK {at + 1} {seen + 1}")
    }
    else => {
      @take_answer(at, who)
      is_allowed = is_live
        and seen == deal.revision
        and who == deal.second.from
        and @can_swap(deal)
        and not @is_makers_repeat(at, who, deal)
      reply = if is_allowed { @accept(at) } else { none }
      Step { who, request: "ACCEPT {at + 1} {seen}", reply }
    }
  }
}
