// What's true of every state that the server can save, and of every change to one. `State.rules`
// has each change prove all of it, whichever request makes it.
part of state

// ## Every state

pub spec fn State.is_valid(self) -> Bool {
  @arrivals_have_samples()
    and @deliveries.is_valid()
    and @deliveries_are_ready()
    and @work_is_ready()
    and @ready_bricks_are_remembered()
}

pub proof fn new_state_is_valid() { claim State {}.is_valid() }

// Whether the brick is in the volume, and every brick that it has a sample of has arrived.
spec fn State.can_deliver(self, brick: Brick) -> Bool {
  @layout.has(brick) and @has_every_source(brick)
}

spec fn State.arrivals_have_samples(self) -> Bool {
  every brick: Brick {
    if @arrivals.row(brick) is not none { @samples.has(@layout, brick) }
  }
}

spec fn State.deliveries_are_ready(self) -> Bool {
  every id: Int {
    if @deliveries.by_id.row(id) is some(delivery) { @can_deliver(delivery.brick) }
  }
}

spec fn State.work_is_ready(self) -> Bool {
  every brick: Brick {
    if @work.has(brick) { @can_deliver(brick) }
  }
}

// The only way out of the queue is to be finished, which takes a current delivery.
spec fn State.ready_bricks_are_remembered(self) -> Bool {
  every brick: Brick {
    if @can_deliver(brick) { @work.has(brick) or @deliveries.has_current(brick) }
  }
}

// Each byte of a padded brick is the one that was uploaded for the same place in the volume.
pub proof fn served_bytes_were_uploaded(
  state: State,
  padded: Brick,
  served: [u8],
  source: Brick,
  uploaded: [u8],
  at: Triple,
  byte: Int,
) {
  spec layout = state.layout

  require state.is_exact(padded, served), layout.padded_region(padded).has(at)
  require layout.has(source), layout.region(source).has(at), 0 <= byte < layout.sample_bytes
  require state.samples.matches(layout, source, layout.region(source), uploaded)

  claim served.get(sample_offset(layout, layout.padded_region(padded), at) + byte) is some(value)
    and uploaded.get(sample_offset(layout, layout.region(source), at) + byte) == value

  matching_byte(state.samples, layout, source, layout.padded_region(padded), served, at, byte)
  matching_byte(state.samples, layout, source, layout.region(source), uploaded, at, byte)
}

// ## Every change

spec fn State.has_new_version(self, before: State, brick: Brick) -> Bool {
  @arrivals.row(brick) != before.arrivals.row(brick)
}

// Whether the change replaced a brick that the padded brick has a sample of.
spec fn State.replaces_source_of(self, before: State, padded: Brick) -> Bool {
  any source: Brick {
    @layout.uses(padded, source)
      and before.arrivals.row(source) is not none
      and @has_new_version(before, source)
  }
}

// Whether the padded brick is ready, and the change brought it samples that nobody has analyzed.
spec fn State.has_new_work(self, before: State, padded: Brick) -> Bool {
  @can_deliver(padded) and any source: Brick {
    @layout.uses(padded, source) and @has_new_version(before, source)
  }
}

// New samples put a brick on offer at once, even if it was leased or done. Nothing else adds a
// brick to the queue, and only one with a current delivery can leave it.
spec fn State.queues_precisely(self, before: State) -> Bool {
  every brick: Brick {
    if @has_new_work(before, brick) {
      @work.is_released(brick)
    } else if before.work.has(brick) {
      @work.has(brick) or before.deliveries.has_current(brick)
    } else {
      not @work.has(brick)
    }
  }
}

spec fn State.samples_change_only_by_upload(self, before: State) -> Bool {
  every brick: Brick {
    @has_new_version(before, brick) or @samples.same_at(before.samples, brick)
  }
}

// A delivery begins as current, and goes stale exactly when a brick that it used is replaced.
spec fn State.marks_precisely(self, before: State) -> Bool {
  every id: Int {
    match before.deliveries.by_id.row(id) {
      some(was) => {
        is_stale = was.is_stale or @replaces_source_of(before, was.brick)
        @deliveries.by_id.row(id) == Delivery { ..was, is_stale }
      }
      none => not @deliveries.is_stale(id)
    }
  }
}

// The harm that marking is there to prevent: nobody is told that a delivery is current once the
// samples that they were sent are no longer the volume's. Every change meets these requirements.
pub proof fn current_deliveries_still_hold(before: State, after: State, id: Int, sent: [u8]) {
  require before.is_valid()
  require before.arrivals.count_in(:all) == 0 or after.layout == before.layout
  require after.samples_change_only_by_upload(before), after.marks_precisely(before)
  claim if before.deliveries.by_id.row(id) is some(was) and before.is_exact(was.brick, sent) {
    after.deliveries.by_id.row(id) is some(now)
      and (now.is_stale or after.is_exact(now.brick, sent))
  }

  if before.deliveries.by_id.row(id) is some(was) {
    prove before.layout.uses(was.brick, was.brick)
    prove after.layout == before.layout
    if not after.replaces_source_of(before, was.brick) {
      prove every source: Brick {
        if before.layout.uses(was.brick, source) { after.samples.same_at(before.samples, source) }
      }
    }
  }
}
