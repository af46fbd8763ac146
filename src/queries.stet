// The requests that only read.
import ./protocol { Query }
import ./replies
import ./state { State }

// Returns the reply.
pub fn run(state: State, query: Query) -> Text {
  match query {
    :block(block) => replies.slabs(state.stock.slabs.all().under(block).to_list())
  }
}
