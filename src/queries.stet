// The requests that only read.
import ./names { Workshop }
import ./protocol { Query }
import ./replies
import ./state { State }

const slabs_per_page = 1_000
const offers_per_page = 100

// Returns the reply. `workshops` are those that have a token.
pub fn run(state: State, workshops: [Text], caller: Workshop, query: Query) -> Text {
  match query {
    :workshops => replies.workshops(workshops.sorted())
    :stock(holder, after) => {
      held = state.stock.slabs.all_with_key(it => it.holder, holder)
      replies.slabs(held.after(after).limit(slabs_per_page).to_list())
    }
    :block(block) => replies.slabs(state.stock.slabs.all().under(block).to_list())
    :offers(after) => {
      open = state.book.open.all_with_key(it => it.party, caller)
      replies.offers(open.after(after).limit(offers_per_page).to_list())
    }
    :show(id) => {
      if state.book.find_ended(caller, id) is some(ended) { return replies.ended_offer(id, ended) }
      replies.offers([(id, state.book.find_open(caller, id))])
    }
  }
}
