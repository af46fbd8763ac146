// Compares the exchange with a plain model of the spec, which calls none of its code.
import random
import ./desk { Desk }

const parties: List<Text> = ["ann", "bo", "cy"]

const all_slabs: List<Piece> = [
  ("jade", 1),
  ("jade", 2),
  ("jade", 3),
  ("onyx", 1),
  ("onyx", 2),
  ("onyx", 3),
  ("onyx", 4),
  ("onyx", 5),
]

type Piece = (Text, Int)

// A workshop gives one run, and perhaps a loose slab as well.
data Gift { from: Text, run: List<Piece>, loose: List<Piece> }
data Deal { first: Gift, second: Gift, revision: Int, deadline: Int, is_open: Bool = true }

type Model {
  holders: Map<Piece, Text> = Map(),
  protected: List<List<Piece>> = [],
  deals: List<Deal> = [],
  event_counts: Map<Text, Int> = Map(),
  second: Int = 0,
  swap_count: Int = 0,
}

fn is_run(pieces: [Piece]) -> Bool {
  in_order = pieces.sorted()
  in_order == List.filled_by(pieces.size, i => (in_order[0].0, in_order[0].1 + i))
}

fn Gift.pieces(self) -> List<Piece> { @run + @loose }
fn Deal.pieces(self) -> List<Piece> { @first.pieces() + @second.pieces() }
fn Deal.is_with(self, who: Str) -> Bool { who == @first.from or who == @second.from }

fn Model.holds(self, who: Str, pieces: [Piece]) -> Bool {
  pieces.all(piece => @holders.get(piece) == who)
}

fn Model.can_give(self, gift: Gift) -> Bool {
  pieces = gift.pieces()
  is_run(gift.run)
    and Set.of(pieces).size == pieces.size
    and @holds(gift.from, pieces)
    and @protected.all(run => run.all(it => pieces.has(it)) or not run.any(it => pieces.has(it)))
}

fn Model.can_swap(self, deal: Deal) -> Bool {
  deal.first.from != deal.second.from and @can_give(deal.first) and @can_give(deal.second)
}

fn Model.is_live(self, at: Int, who: Str) -> Bool {
  @deals[at].is_open and @deals[at].is_with(who) and @second < @deals[at].deadline
}

fn Model.record(edit self, at: Int, deal: Deal) {
  if at == @deals.size { @deals.push(deal) } else { @deals[at] = deal }
  for party in [deal.first.from, deal.second.from] { @event_counts.increment(party) }
}

fn Model.end_deals_for(edit self, pieces: [Piece]) {
  for at, deal in copy @deals {
    if deal.is_open and deal.pieces().any(it => pieces.has(it)) {
      @record(at, Deal { ..deal, is_open: false })
    }
  }
}

fn Model.settle(edit self, deal: Deal) {
  for piece in deal.first.pieces() { @holders[piece] = deal.second.from }
  for piece in deal.second.pieces() { @holders[piece] = deal.first.from }
  @end_deals_for(deal.pieces())
  @swap_count += 1
}

// ## Random requests

fn pick<T: Copy + Owned>(edit rng: random.Rng, items: [T]) -> T { items[rng.below(items.size)] }

// It's usually made of slabs that the workshop holds, so that many requests succeed.
fn Model.draw_gift(self, edit rng: random.Rng, from: Str) -> Gift {
  held = all_slabs.filter(piece => @holds(from, [piece]))
  pool = if held.is_empty() or rng.below(10) == 0 { all_slabs } else { held }
  start = rng.below(pool.size)
  loose: List<Piece> = if rng.below(5) == 0 { [pick(edit rng, pool)] } else { [] }
  Gift { from, run: pool[start..].first_items(1 + rng.below(3)), loose }
}

fn spell(run: [Piece]) -> Text { run.map(((block, number)) => "{block}:{number}").join("+") }

fn Gift.words(self) -> Text {
  [@run, @loose].filter(it => not it.is_empty()).map(spell).join(",")
}

// Each of these takes a step in the model, and returns the request and whether it should succeed.
fn Model.change_stock(edit self, edit rng: random.Rng, who: Str) -> (Text, Bool) {
  verb = pick(edit rng, [Text("LIST"), "LIST", "DELIST", "PROTECT", "UNPROTECT"])
  run = @draw_gift(edit rng, if verb == "LIST" { "nobody" } else { who }).run
  is_allowed = is_run(run) and match verb {
    "LIST" => not run.any(it => @holders.has(it))
    "DELIST" => @can_give(Gift { from: who, run, loose: [] })
    "PROTECT" => @holds(who, run) and not @protected.any(other => other.any(it => run.has(it)))
    else => @holds(who, run) and @protected.has(run)
  }

  if is_allowed {
    @protected.retain(other => not other.any(it => run.has(it)))
    if verb == "PROTECT" { @protected.push(run) }
    if verb == "LIST" {
      for piece in run { @holders[piece] = who }
    }

    if verb == "DELIST" {
      @holders.retain((piece, _) => not run.has(piece))
      @end_deals_for(run)
    }
  }

  ("{verb} {spell(run)}", is_allowed)
}

fn Model.draw_deal(self, edit rng: random.Rng, who: Str, to: Str, revision: Int) -> (Deal, Text) {
  (first, second) = (@draw_gift(edit rng, who), @draw_gift(edit rng, to))
  seconds = 1 + rng.below(40)
  deal = Deal { first, second, revision, deadline: @second + seconds }
  (deal, "{first.words()} FOR {second.words()} {seconds}")
}

fn Model.offer(edit self, edit rng: random.Rng, who: Str) -> (Text, Bool) {
  to = pick(edit rng, parties)
  (deal, words) = @draw_deal(edit rng, who, to, 1)
  if @can_swap(deal) { @record(@deals.size, deal) }
  ("OFFER {to} {words}", @can_swap(deal))
}

fn Model.answer(edit self, edit rng: random.Rng, who: Str) -> (Text, Bool) {
  every_deal = List.filled_by(@deals.size, i => i)
  live = every_deal.filter(i => @is_live(i, who))
  at = pick(edit rng, if live.is_empty() or rng.below(5) == 0 { every_deal } else { live })
  deal = @deals[at]
  seen = deal.revision + pick(edit rng, [0, 0, 0, 0, -1, 1])
  is_live = @is_live(at, who)
  match rng.below(6) {
    0 => {
      if is_live { @record(at, Deal { ..deal, is_open: false }) }
      ("WITHDRAW {at + 1}", is_live)
    }
    1 | 2 => {
      to = if who == deal.first.from { deal.second.from } else { deal.first.from }
      (next, words) = @draw_deal(edit rng, who, to, seen + 1)
      is_allowed = is_live and seen == deal.revision and @can_swap(next)
      if is_allowed { @record(at, next) }
      ("COUNTER {at + 1} {seen} {words}", is_allowed)
    }
    else => {
      is_allowed = is_live and seen == deal.revision and who == deal.second.from and @can_swap(deal)
      if is_allowed { @settle(deal) }
      ("ACCEPT {at + 1} {seen}", is_allowed)
    }
  }
}

// ## Comparing

// Returns one of the words from each line of a listing.
fn column(listing: Str, at: Int) -> List<Text> {
  listing.lines()[1..].map(line => Text(line.words().list()[at]))
}

fn expect_same_view(edit desk: Desk, model: Model, who: Str) {
  held = all_slabs.filter(piece => model.holds(who, [piece]))
  expect column(desk.send("{who} STOCK {who}"), 1) == held.map(piece => spell([piece]))

  var open = List<Text>()
  for at, deal in model.deals {
    if deal.is_open and deal.is_with(who) { open.push("{at + 1}") }
  }

  expect column(desk.send("{who} OFFERS"), 1) == open
  expect desk.state.book.feed.latest(Workshop(who)) == (model.event_counts.get(who) else 0)
}

// Returns how many swaps were settled.
fn trade_at_random(seed: u64) -> Int {
  var rng = random.new(seed), desk = Desk {}, model = Model {}
  for _ in 0..400 {
    who = pick(edit rng, parties)
    (request, is_allowed) = match rng.below(10) {
      0..=1 => model.change_stock(edit rng, who)
      7..=9 if not model.deals.is_empty() => model.answer(edit rng, who)
      else => model.offer(edit rng, who)
    }

    expect (request, desk.send("{who} {request}").starts_with("OK")) == (request, is_allowed)
    if is_allowed {
      for party in parties { expect_same_view(edit desk, model, party) }
    }

    model.second += 1
    desk.now += 1s
  }

  model.swap_count
}

test "the exchange agrees with a plain model" {
  var swap_count = 0
  for seed in 0..200 { swap_count += trade_at_random(u64(seed)) }

  expect swap_count > 500  // Fewer would mean that the requests no longer reach the hard part.
}
