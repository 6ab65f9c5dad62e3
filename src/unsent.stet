// Takes back the offer of a brick that NEXT has leased but couldn't send, by cutting its lease
// short. If the store can't save that, the offer is retried in the background until it can.
import tasks
import server/rules
import ./deliveries { DeliveryId }
import ./state { database }

// Without a pause, a brick that can never be read would fail every waiting caller in turn.
const pause = 10s

const retry_interval = 1s

// What NEXT has granted to one caller. The lease's end tells it from a later caller's offer of the
// same delivery.
pub data Offer { id: DeliveryId, lease_ends: Moment }

// ## Sending

// An offer that's on its way. Whatever stops the sending drops this, which takes the offer back.
pub unique type Sending { offer: Offer } cleanup take_back(offer)

pub fn Sending.new(offer: Offer) -> Sending { Sending { offer } }

pub fn Sending.mark_sent(take self) { @cancel_cleanup() }

fn take_back(offer: Offer) {
  // The pause starts now, as the change may wait for a slow disk. Leases are in whole milliseconds.
  sooner = Clock.now().round_down(1ms) + pause
  database.change(
    rules.no_caller(),
    (state, _) => state.cut_lease_short(offer.id, offer.lease_ends, sooner),
  ) catch failure {
    Retries.add(offer)
    Log.line(
      "delivery {offer.id} wasn't sent, and stays leased until the store can save: {failure}"
    )
  }
}

// ## Retrying

// The offers that couldn't be taken back, oldest first. They wait in memory until the disk works.
pub type RetryQueue { offers: List<Offer> = [] }

// Every connection shares one queue through this port.
pub shared port Retries = RetryQueue { add, all, forget_oldest }

pub fn RetryQueue.new() -> RetryQueue { RetryQueue {} }

fn RetryQueue.add(edit self, offer: Offer) { @offers.push(offer) }

fn RetryQueue.all(self) -> List<Offer> { @offers }

fn RetryQueue.forget_oldest(edit self, count: Size) { @offers.remove_range(0, count) }

// Runs until it's canceled, and then tries once more, since a shutdown loses the queue.
pub fn keep_retrying() {
  while tasks.sleep(retry_interval) is :woke { retry() }

  as_cleanup(retry)
}

// Unlike `take_back`, this adds no pause. A brick is due back within 10 seconds of the disk's
// recovery, and some of those have gone by before a retry can succeed.
fn retry() {
  offers = Retries.all()
  if offers.is_empty() { return }

  // It's one change, so however many offers there are, they wait for only one sync.
  tasks.isolated(() => database.change(rules.no_caller(), (state, tx) => {
    for offer in offers { state.cut_lease_short(offer.id, offer.lease_ends, tx.now) }
  })) catch _ {
    return  // The store logs its own troubles.
  }

  Retries.forget_oldest(offers.size)
}
