// What's true of every state that the server can save. `State.rules` has every change prove it.
part of state

pub spec fn State.is_valid(self) -> Bool {
  @arrivals_have_samples() and @deliveries_are_ready() and @work_is_ready()
}

pub proof fn new_state_is_valid() { claim State {}.is_valid() }

// Whether the brick is in the volume, and every brick that it has a sample of has arrived.
spec fn State.can_deliver(self, brick: Brick) -> Bool {
  @layout.has(brick) and @has_every_source(brick)
}

spec fn State.arrivals_have_samples(self) -> Bool {
  every brick: Brick {
    if @arrivals.row(brick) is not none { @samples.has(@layout, brick) }
  }
}

spec fn State.deliveries_are_ready(self) -> Bool {
  every id: Int {
    if @deliveries.by_id.row(id) is some(delivery) { @can_deliver(delivery.brick) }
  }
}

spec fn State.work_is_ready(self) -> Bool {
  every brick: Brick {
    if @work.has(brick) { @can_deliver(brick) }
  }
}
