// Compares the exchange with a plain model of the spec.
import random
import ./desk { Desk }
import ./model { Model, Step }

// Compares a workshop's stock, its open offers and its events after `seen`.
fn expect_same_view(edit desk: Desk, model: Model, who: Str, seen: Int) {
  expect desk.send("{who} STOCK {who}") == model.stock(who)
  expect desk.send("{who} OFFERS") == model.offers(who)
  expect desk.send("{who} FOLLOW {seen}") == model.follow(who, seen)
}

fn expect_same_history(edit desk: Desk, model: Model, who: Str) {
  expect desk.send("{who} FOLLOW 0") == model.follow(who, 0)
  for id in 0..=model.offer_count() + 1 {
    expect desk.send("{who} SHOW {id}") == model.show(who, id)
    expect desk.send("{who} SHOWLINK {id}") == model.show_link(who, id)
  }
}

// Has a workshop ask about one of the latest offers, which are the likeliest to be open.
fn expect_same_warning(edit desk: Desk, model: Model, edit rng: random.Rng) {
  who = model.parties[rng.below(model.parties.size)]
  id = max(model.offer_count() - rng.below(6), 0)
  after = if rng.below(3) == 0 { max(model.offer_count() - rng.below(6), 0) } else { 0 }
  expect desk.send("{who} CONFLICTS {id} {after}") == model.conflicts(who, id, after)
}

// Returns the model as it ends up.
fn trade_at_random(seed: u64, take model: Model) -> Model {
  parties = copy model.parties
  var rng = random.new(seed), desk = Desk { workshops: parties }, questions = random.new(~seed)
  for _ in 0..400 {
    seen = parties.map(who => model.event_count(who))

    // Expiries are recorded late, so that some requests meet an offer that's over but still open.
    if rng.below(10) == 0 {
      model.record_expiries()
      desk.record_expiries()
    }

    // A workshop is removed, and put back before the next request.
    if rng.below(50) == 0 {
      removed = parties[rng.below(parties.size)]
      model.start_without(removed)
      desk.start_without(removed)
    }

    step = model.step(edit rng)
    reply = desk.send("{step.who} {step.request}")
    expect Step(step.who, step.request, reply.starts_with("OK"), reply) == step
    if step.reply is not none {
      for i, who in parties { expect_same_view(edit desk, model, who, seen[i]) }
    }

    expect_same_warning(edit desk, model, edit questions)
    model.second += 1
    desk.now += 1s
  }

  for who in parties { expect_same_history(edit desk, model, who) }
  model
}

test "the exchange agrees with a plain model" {
  var swap_count = 0
  for seed in 0..200 { swap_count += trade_at_random(u64(seed), Model()).swap_count }

  expect swap_count > 500  // Fewer would mean that the requests no longer reach the hard part.
}

test "it agrees when there are links too" {
  set_time_limit(120s)
  var link_count = 0
  for seed in 0..100 {
    link_count += trade_at_random(u64(seed), Model.with_links()).settled_link_count
  }

  expect link_count > 150  // Fewer would mean that the requests no longer reach the hard part.
}

// `stet test --for` keeps giving this one new seeds.
test "it agrees for any seed" (seed: u64) { _ = trade_at_random(seed, Model()) }

test "it agrees for any seed, with links" (seed: u64) {
  _ = trade_at_random(seed, Model.with_links())
}
