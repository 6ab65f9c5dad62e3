// The replies to the requests that only look something up.
import codec
import ./protocol { Query }
import ./state { State }

const stale_page_size = 1_000

pub fn answer(state: State, query: Query) -> Text {
  match query {
    :layout => "OK {state.layout}\n"
    :brick(brick) => {
      arrival = state.arrival(brick) else return "NONE\n"
      if state.withdrawals.is_withdrawn(brick) { return "WITHDRAWN {arrival.version}\n" }
      "OK {arrival.version} {codec.hex(arrival.checksum)}\n"
    }
    :delivery(id) => {
      delivery = state.delivery(id)
      "OK {delivery.brick} {if delivery.is_stale { "stale" } else { "current" }}\n"
    }
    :stale(after) => {
      page = state.deliveries.stale_page(after, stale_page_size)
      listing(page.map(entry => "{entry.position} {entry.id} {entry.brick}"))
    }
    :withdrawal(name) => "OK {state.withdrawal(name)}\n"
    :status => {
      withdrawn = state.withdrawals.withdrawn_count()
      "OK bricks={state.layout.brick_count()} arrived={state.arrivals.size() - withdrawn} "
        + "unfinished={state.work.size()} deliveries={state.deliveries.by_id.size()} "
        + "stale={state.deliveries.stale_log.size()} withdrawn={withdrawn}\n"
    }
  }
}

pub fn listing(lines: [Text]) -> Text {
  var reply = "OK {lines.size}\n"
  for line in lines { reply.add("{line}\n") }

  reply
}
