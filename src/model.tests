// A plain model of the spec, which calls none of the exchange's code. It also draws random
// requests.
import random

pub const parties: List<Text> = ["ann", "bo", "cy"]

const all_slabs: List<Piece> = [
  ("jade", 1),
  ("jade", 2),
  ("jade", 3),
  ("onyx", 1),
  ("onyx", 2),
  ("onyx", 3),
  ("onyx", 4),
  ("onyx", 5),
]

type Piece = (Text, Int)

// A workshop gives one run, and perhaps a loose slab as well.
data Gift { from: Text, run: List<Piece>, loose: List<Piece> }
data Deal { first: Gift, second: Gift, revision: Int, deadline: Int, ending: Text? = none }

// A request, and its reply. That's none if it should be refused.
pub data Step { who: Text, request: Text, reply: Text? }

pub type Model {
  holders: Map<Piece, Text> = Map(),
  protected: List<List<Piece>> = [],
  deals: List<Deal> = [],
  feeds: Map<Text, List<Text>> = Map(),
  pub second: Int = 0,
  pub readonly swap_count: Int = 0,
}

pub fn Model.new() -> Model { Model {} }

pub fn Model.offer_count(self) -> Int { @deals.size }

fn is_run(pieces: [Piece]) -> Bool {
  in_order = pieces.sorted()
  in_order == List.filled_by(pieces.size, i => (in_order[0].0, in_order[0].1 + i))
}

fn Gift.pieces(self) -> List<Piece> { @run + @loose }
fn Deal.pieces(self) -> List<Piece> { @first.pieces() + @second.pieces() }
fn Deal.is_open(self) -> Bool { @ending is none }
fn Deal.is_with(self, who: Str) -> Bool { who == @first.from or who == @second.from }

fn Model.holds(self, who: Str, pieces: [Piece]) -> Bool {
  pieces.all(piece => @holders.get(piece) == who)
}

fn Model.can_give(self, gift: Gift) -> Bool {
  pieces = gift.pieces()
  is_run(gift.run)
    and Set.of(pieces).size == pieces.size
    and @holds(gift.from, pieces)
    and @protected.all(run => run.all(it => pieces.has(it)) or not run.any(it => pieces.has(it)))
}

fn Model.can_swap(self, deal: Deal) -> Bool {
  deal.first.from != deal.second.from and @can_give(deal.first) and @can_give(deal.second)
}

fn Model.is_live(self, at: Int, who: Str) -> Bool {
  @deals[at].is_open() and @deals[at].is_with(who) and @second < @deals[at].deadline
}

fn Model.record(edit self, at: Int, deal: Deal) {
  if at == @deals.size { @deals.push(deal) } else { @deals[at] = deal }
  news = deal.lines(at).last() else panic("a deal has a line for its terms")
  for party in [deal.first.from, deal.second.from] {
    edit feed = @feeds.get_or_insert(party, [])
    feed.push("EVENT {feed.size + 1} {news}")
  }
}

fn Model.end(edit self, at: Int, ending: Str) { @record(at, Deal { ..@deals[at], ending }) }

fn Model.end_deals_for(edit self, pieces: [Piece], ending: Str) {
  for at, deal in copy @deals {
    if deal.is_open() and deal.pieces().any(it => pieces.has(it)) { @end(at, ending) }
  }
}

fn Model.record_expiry(edit self, at: Int) {
  if @deals[at].is_open() and @deals[at].deadline <= @second { @end(at, "expired") }
}

pub fn Model.record_expiries(edit self) {
  for at in 0..@deals.size { @record_expiry(at) }
}

pub fn Model.start_without(edit self, removed: Str) {
  for at, deal in copy @deals {
    if deal.is_open() and deal.is_with(removed) {
      @end(at, if deal.deadline <= @second { "expired" } else { "workshop_removed" })
    }
  }
}

// A party that's too late with a well-formed answer has the expiry recorded there and then.
fn Model.take_answer(edit self, at: Int, who: Str) {
  if @deals[at].is_with(who) { @record_expiry(at) }
}

fn Model.settle(edit self, at: Int) {
  deal = @deals[at]
  for piece in deal.first.pieces() { @holders[piece] = deal.second.from }
  for piece in deal.second.pieces() { @holders[piece] = deal.first.from }
  @end(at, "settled")
  @end_deals_for(deal.pieces(), "slab_traded")
  @swap_count += 1
}

// ## What a workshop should be sent, as README.md has it

fn as_range(run: [Piece]) -> Text {
  (block, first) = run[0]
  if run.size == 1 { "{block}:{first}" } else { "{block}:{first}-{first + run.size - 1}" }
}

fn Gift.lots(self) -> List<List<Piece>> { [@run, @loose].filter(it => not it.is_empty()) }
fn Gift.as_side(self) -> Text { "{@from} {@lots().map(as_range).join(",")}" }

fn Deal.lines(self, at: Int) -> List<Text> {
  until = "1970-01-01T00:{(@deadline / 60).zero_pad(2)}:{(@deadline % 60).zero_pad(2)}.000Z"
  terms = "OFFER {at + 1} {@revision} {@first.as_side()} FOR {@second.as_side()} UNTIL {until}"
  if @ending is some(ending) { [terms, "ENDED {at + 1} {ending}"] } else { [terms] }
}

fn listing(lines: [Text]) -> Text { "OK {lines.size}{lines.map(line => "\n{line}").join("")}" }

pub fn Model.stock(self, who: Str) -> Text {
  held = all_slabs.filter(piece => @holds(who, [piece]))
  listing(held.map(piece => {
    mark = @protected.first_where(run => run.has(piece)).map(run => " protected {as_range(run)}")
    "SLAB {as_range([piece])} {who}{mark else ""}"
  }))
}

pub fn Model.offers(self, who: Str) -> Text {
  var lines = List<Text>()
  for at, deal in @deals {
    if deal.is_open() and deal.is_with(who) { lines.append(deal.lines(at)) }
  }

  listing(lines)
}

pub fn Model.show(self, who: Str, id: Int) -> Text {
  if @deals.get(id - 1) is some(deal) and deal.is_with(who) { return listing(deal.lines(id - 1)) }
  "ERR no_such_offer"
}

pub fn Model.event_count(self, who: Str) -> Int { @feeds.get(who)?.size else 0 }

pub fn Model.follow(self, who: Str, seen: Int) -> Text {
  feed = @feeds.get(who) else return "OK 0"
  "OK {feed.size}{feed[seen..].map(line => "\n{line}").join("")}"
}

// ## Random requests

fn pick<T: Copy + Owned>(edit rng: random.Rng, items: [T]) -> T { items[rng.below(items.size)] }

// It's usually made of slabs that the workshop holds, so that many requests succeed.
fn Model.draw_gift(self, edit rng: random.Rng, from: Str) -> Gift {
  held = all_slabs.filter(piece => @holds(from, [piece]))
  pool = if held.is_empty() or rng.below(10) == 0 { all_slabs } else { held }
  start = rng.below(pool.size)
  loose: List<Piece> = if rng.below(5) == 0 { [pick(edit rng, pool)] } else { [] }
  Gift { from, run: pool[start..].first_items(1 + rng.below(3)), loose }
}

fn spell(run: [Piece]) -> Text { run.map(((block, number)) => "{block}:{number}").join("+") }

fn Gift.words(self) -> Text { @lots().map(spell).join(",") }

pub fn Step.new(who: Str, request: Str, is_allowed: Bool, reply: Str = "OK") -> Step {
  Step { who, request, reply: if is_allowed { reply } else { none } }
}

// Draws a request, and carries it out in the model.
pub fn Model.step(edit self, edit rng: random.Rng) -> Step {
  who = pick(edit rng, parties)
  match rng.below(10) {
    0..=1 => @change_stock(edit rng, who)
    7..=9 if not @deals.is_empty() => @answer(edit rng, who)
    else => @offer(edit rng, who)
  }
}

fn Model.change_stock(edit self, edit rng: random.Rng, who: Str) -> Step {
  verb = pick(edit rng, [Text("LIST"), "LIST", "DELIST", "PROTECT", "UNPROTECT"])
  run = @draw_gift(edit rng, if verb == "LIST" { "nobody" } else { who }).run
  is_allowed = is_run(run) and match verb {
    "LIST" => not run.any(it => @holders.has(it))
    "DELIST" => @can_give(Gift { from: who, run, loose: [] })
    "PROTECT" => @holds(who, run) and not @protected.any(other => other.any(it => run.has(it)))
    else => @holds(who, run) and @protected.has(run)
  }

  if is_allowed {
    @protected.retain(other => not other.any(it => run.has(it)))
    if verb == "PROTECT" { @protected.push(run) }
    if verb == "LIST" {
      for piece in run { @holders[piece] = who }
    }

    if verb == "DELIST" {
      @holders.retain((piece, _) => not run.has(piece))
      @end_deals_for(run, "slab_delisted")
    }
  }

  Step(who, "{verb} {spell(run)}", is_allowed)
}

fn Model.draw_deal(self, edit rng: random.Rng, who: Str, to: Str, revision: Int) -> (Deal, Text) {
  (first, second) = (@draw_gift(edit rng, who), @draw_gift(edit rng, to))
  seconds = 1 + rng.below(40)
  deal = Deal { first, second, revision, deadline: @second + seconds }
  (deal, "{first.words()} FOR {second.words()} {seconds}")
}

fn Model.offer(edit self, edit rng: random.Rng, who: Str) -> Step {
  to = pick(edit rng, parties)
  (deal, words) = @draw_deal(edit rng, who, to, 1)
  if @can_swap(deal) { @record(@deals.size, deal) }
  Step(who, "OFFER {to} {words}", @can_swap(deal), "OK {@deals.size} 1")
}

fn Model.answer(edit self, edit rng: random.Rng, who: Str) -> Step {
  every_deal = List.filled_by(@deals.size, i => i)
  live = every_deal.filter(i => @is_live(i, who))
  at = pick(edit rng, if live.is_empty() or rng.below(5) == 0 { every_deal } else { live })
  deal = @deals[at]
  seen = deal.revision + pick(edit rng, [0, 0, 0, 0, -1, 1])
  is_live = @is_live(at, who)
  match rng.below(6) {
    0 => {
      @take_answer(at, who)
      if is_live { @end(at, "withdrawn {who}") }
      Step(who, "WITHDRAW {at + 1}", is_live)
    }
    1 | 2 => {
      to = if who == deal.first.from { deal.second.from } else { deal.first.from }
      (next, words) = @draw_deal(edit rng, who, to, seen + 1)
      if is_run(next.first.run) and is_run(next.second.run) { @take_answer(at, who) }
      is_allowed = is_live and seen == deal.revision and @can_swap(next)
      if is_allowed { @record(at, next) }
      Step(who, "COUNTER {at + 1} {seen} {words}", is_allowed, "OK {at + 1} {seen + 1}")
    }
    else => {
      @take_answer(at, who)
      is_allowed = is_live and seen == deal.revision and who == deal.second.from and @can_swap(deal)
      if is_allowed { @settle(at) }
      Step(who, "ACCEPT {at + 1} {seen}", is_allowed)
    }
  }
}
