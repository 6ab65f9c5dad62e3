// Takes back the offer of a brick that NEXT has leased, but couldn't send.
import tasks
import server/rules
import ./deliveries { DeliveryId }
import ./state { database }

// Without a pause, a brick that can never be read would fail every waiting caller in turn.
const pause = 10s

const retry_interval = 1s

pub data Lease { id: DeliveryId, ends: Moment }

// A brick that's leased, but hasn't been sent. Whatever stops the sending drops this.
pub unique type Offer { lease: Lease } cleanup take_back(lease)

pub fn Offer.new(lease: Lease) -> Offer { Offer { lease } }

pub fn Offer.mark_sent(take self) { @cancel_cleanup() }

// The leases that couldn't be cut short, oldest first. They wait in memory until the disk works.
pub shared port Backlog = Leases { add, all, forget_oldest }

pub type Leases { items: List<Lease> = [] }

pub fn Leases.new() -> Leases { Leases {} }

fn Leases.add(edit self, lease: Lease) { @items.push(lease) }

fn Leases.all(self) -> List<Lease> { @items }

fn Leases.forget_oldest(edit self, count: Size) { @items.remove_range(0, count) }

fn take_back(lease: Lease) {
  // The pause starts now, as the change may wait for a slow disk. Leases are in whole milliseconds.
  sooner = Clock.now().round_down(1ms) + pause
  database.change(
    rules.no_caller(),
    (state, _) => state.cut_lease_short(lease.id, lease.ends, sooner),
  ) catch failure {
    Backlog.add(lease)
    Log.line(
      "delivery {lease.id} wasn't sent, and stays leased until the store can save: {failure}"
    )
  }
}

// Runs until it's canceled, and then tries once more, since a shutdown loses the backlog.
pub fn keep_retrying() {
  while tasks.sleep(retry_interval) is :woke { retry() }

  as_cleanup(retry)
}

// It's one change, so however many leases there are, they wait for only one sync.
fn retry() {
  leases = Backlog.all()
  if leases.is_empty() { return }

  tasks.isolated(() => database.change(rules.no_caller(), (state, tx) => {
    for lease in leases { state.cut_lease_short(lease.id, lease.ends, tx.now) }
  })) catch _ {
    return  // The store logs its own troubles.
  }

  Backlog.forget_oldest(leases.size)
}
