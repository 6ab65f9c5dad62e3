// The replies to the requests that only look something up.
import codec
import ./protocol { Query }
import ./state { State }

pub fn answer(state: State, query: Query) -> Text {
  match query {
    :layout => "OK {state.layout}\n"
    :brick(brick) => {
      arrival = state.arrival(brick) else return "NONE\n"
      "OK {arrival.version} {codec.hex(arrival.checksum)}\n"
    }
    :delivery(id) => {
      delivery = state.delivery(id)
      "OK {delivery.brick} {if delivery.is_stale { "stale" } else { "current" }}\n"
    }
  }
}
