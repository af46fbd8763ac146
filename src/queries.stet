// The requests that only read.
import ./names { Block, Workshop }
import ./protocol { Query }
import ./refusal { Refusal }
import ./replies
import ./slabs { SlabId }
import ./state { State }
import ./stock { Stock }
import ./warning

const slabs_per_page = 1_000
pub const offers_per_page = 100

// Returns the reply. `workshops` are those that have a token.
pub fn run(state: State, workshops: [Text], caller: Workshop, query: Query) -> Text {
  match query {
    :workshops => replies.workshops(workshops.sorted())
    :stock(holder, after) => list_held(state.stock, holder, after)
    :block(block) => list_block(state.stock, block)
    :offers(after) => replies.offers(state.book.list_open(caller, after, offers_per_page))
    :show(id) => replies.shown([state.book.find(caller, id) else fail Refusal.no_such_offer])
    :show_link(id) =>
      replies.shown(state.book.find_link(caller, id) else fail Refusal.no_such_offer)
    :conflicts(id, after) => {
      if state.book.find(caller, id) is none { fail Refusal.no_such_offer }
      page = warning.list(state.book, caller, id, after, offers_per_page)
      replies.warning(page, is_partial: warning.is_partial(state.book, caller, id))
    }
  }
}

// These two are given just the stock, so they can't reveal a negotiation.
fn list_held(stock: Stock, holder: Workshop, after: SlabId?) -> Text {
  held = stock.slabs.all_with_key(it => it.holder, holder)
  replies.slabs(held.after(after).limit(slabs_per_page).to_list())
}

fn list_block(stock: Stock, block: Block) -> Text {
  replies.slabs(stock.slabs.all().under(block).to_list())
}
