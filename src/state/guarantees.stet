// What's true of every state that the server can save, and of every change to one. `State.rules`
// has each change prove all of it, whichever request makes it.
part of state

// ## Every state

pub spec fn State.is_valid(self) -> Bool {
  @arrivals_have_samples()
    and @remembered_bricks_have_arrived()
    and @deliveries.is_valid()
    and @withdrawals.is_valid()
    and @withdrawn_bricks_have_arrived()
    and @deliveries_have_their_sources()
    and @work_is_ready()
    and @ready_bricks_are_queued_or_delivered()
}

pub proof fn new_state_is_valid() { claim State {}.is_valid() }

spec fn State.arrivals_have_samples(self) -> Bool {
  every brick: Brick {
    if @arrivals.row(brick) is not none { @samples.has(@layout, brick) }
  }
}

spec fn State.remembered_bricks_have_arrived(self) -> Bool {
  every brick: Brick, checksum: Checksum {
    if @has_had(brick, checksum) { @arrivals.row(brick) is not none }
  }
}

spec fn State.withdrawn_bricks_have_arrived(self) -> Bool {
  every brick: Brick {
    if @withdrawals.is_withdrawn(brick) { @arrivals.row(brick) is not none }
  }
}

// Every brick that a delivery used has arrived, and only a stale one's can be withdrawn.
spec fn State.deliveries_have_their_sources(self) -> Bool {
  every id: Int {
    if @deliveries.by_id.row(id) is some(delivery) {
      @layout.has(delivery.brick) and every source: Brick {
        if @layout.uses(delivery.brick, source) {
          @arrivals.row(source) is not none
            and (delivery.is_stale or not @withdrawals.is_withdrawn(source))
        }
      }
    }
  }
}

spec fn State.work_is_ready(self) -> Bool {
  every brick: Brick {
    if @work.has(brick) { @is_ready(brick) }
  }
}

// A ready brick only leaves the queue by being finished, which takes a current delivery.
spec fn State.ready_bricks_are_queued_or_delivered(self) -> Bool {
  every brick: Brick {
    if @is_ready(brick) { @work.has(brick) or @deliveries.has_current(brick) }
  }
}

// Each byte of a padded brick is the one that was uploaded for the same place in the volume.
pub proof fn served_bytes_were_uploaded(
  state: State,
  padded: Brick,
  served: [u8],
  source: Brick,
  uploaded: [u8],
  at: Triple,
  byte: Int,
) {
  spec layout = state.layout

  require state.is_exact(padded, served), layout.padded_region(padded).has(at)
  require layout.has(source), layout.region(source).has(at), 0 <= byte < layout.sample_bytes
  require state.samples.matches(layout, source, layout.region(source), uploaded)

  claim served.get(sample_offset(layout, layout.padded_region(padded), at) + byte) is some(value)
    and uploaded.get(sample_offset(layout, layout.region(source), at) + byte) == value

  matching_byte(state.samples, layout, source, layout.padded_region(padded), served, at, byte)
  matching_byte(state.samples, layout, source, layout.region(source), uploaded, at, byte)
}

// The harm that a withdrawal is there to prevent: no sample of a current delivery lies in a brick
// that any withdrawal holds.
pub proof fn current_deliveries_have_no_held_sample(
  state: State,
  id: Int,
  name: Text,
  held: Brick,
  at: Triple,
) {
  require state.is_valid(), state.withdrawals.has_hold(name, held)
  require state.layout.has(held), state.layout.region(held).has(at)
  claim if state.deliveries.by_id.row(id) is some(Delivery { brick, is_stale: false }) {
    state.layout.has(brick) and not state.layout.padded_region(brick).has(at)
  }
}

// ## Every change

spec fn State.has_new_version(self, before: State, brick: Brick) -> Bool {
  @arrivals.row(brick) != before.arrivals.row(brick)
}

// Whether the change replaced a brick that the padded brick has a sample of.
spec fn State.replaces_source_of(self, before: State, padded: Brick) -> Bool {
  any source: Brick {
    @layout.uses(padded, source)
      and before.arrivals.row(source) is not none
      and @has_new_version(before, source)
  }
}

// Whether the change withdrew a brick that the padded brick has a sample of.
spec fn State.withdraws_source_of(self, before: State, padded: Brick) -> Bool {
  any source: Brick {
    @layout.uses(padded, source)
      and @withdrawals.is_withdrawn(source)
      and not before.withdrawals.is_withdrawn(source)
  }
}

// Whether the padded brick is ready, and the change brought it new samples or withdrawn ones back.
spec fn State.has_new_work(self, before: State, padded: Brick) -> Bool {
  @is_ready(padded) and any source: Brick {
    @layout.uses(padded, source)
      and (@has_new_version(before, source) or before.withdrawals.is_withdrawn(source))
  }
}

// New or restored samples put a brick on offer at once, even if it was leased or done. Nothing else
// adds a brick to the queue. One leaves it if it loses a source, or else only with a current
// delivery.
spec fn State.queues_precisely(self, before: State) -> Bool {
  every brick: Brick {
    if @has_new_work(before, brick) {
      @work.is_released(brick)
    } else if before.work.has(brick) and not @withdraws_source_of(before, brick) {
      @work.has(brick) or before.deliveries.has_current(brick)
    } else {
      not @work.has(brick)
    }
  }
}

// Whether the change ended one of this withdrawal's holds without new images for that brick.
spec fn State.lifts(self, before: State, name: Text) -> Bool {
  any brick: Brick {
    before.withdrawals.has_hold(name, brick)
      and not @withdrawals.has_hold(name, brick)
      and not @has_new_version(before, brick)
  }
}

// A withdrawal gets all of its holds in the change that makes it, so no retry can add one. New
// images end every hold on their brick. Otherwise a hold only ends along with all the rest of its
// withdrawal's, in a change that ends no other's.
spec fn State.holds_precisely(self, before: State) -> Bool {
  begin_together = every name: Text, brick: Brick {
    if @has_new_version(before, brick) {
      not @withdrawals.has_hold(name, brick)
    } else if before.withdrawals.by_name.row(name) is none
        and @withdrawals.by_name.row(name) is some(made) {
      @withdrawals.has_hold(name, brick)
        == (made.corners.has(brick) and @arrivals.row(brick) is not none)
    } else if @withdrawals.has_hold(name, brick) {
      before.withdrawals.has_hold(name, brick)
    }
  }

  end_together = every lifted: Text, name: Text, brick: Brick {
    if @lifts(before, lifted) {
      @withdrawals.has_hold(name, brick)
        == (before.withdrawals.has_hold(name, brick) and name != lifted)
    }
  }

  begin_together and end_together
}

spec fn State.samples_change_only_by_upload(self, before: State) -> Bool {
  every brick: Brick {
    @has_new_version(before, brick) or @samples.same_at(before.samples, brick)
  }
}

// A brick's checksum is remembered for good once it's stored, and no other is ever added.
spec fn State.remembers_precisely(self, before: State) -> Bool {
  every brick: Brick, checksum: Checksum {
    @has_had(brick, checksum)
      == (before.has_had(brick, checksum) or @arrivals.row(brick)?.checksum == checksum)
  }
}

// A delivery begins as current, and goes stale exactly when a brick that it used is replaced or
// withdrawn.
spec fn State.marks_precisely(self, before: State) -> Bool {
  every id: Int {
    match before.deliveries.by_id.row(id) {
      some(was) => {
        is_stale = was.is_stale
          or @replaces_source_of(before, was.brick)
          or @withdraws_source_of(before, was.brick)
        @deliveries.by_id.row(id) == Delivery { ..was, is_stale }
      }
      none => not @deliveries.is_stale(id)
    }
  }
}

// The harm that marking is there to prevent: nobody is told that a delivery is current once the
// samples that they were sent are no longer the volume's. Every change meets these requirements.
pub proof fn current_deliveries_still_hold(before: State, after: State, id: Int, sent: [u8]) {
  require before.is_valid()
  require before.arrivals.count_in(:all) == 0 or after.layout == before.layout
  require after.samples_change_only_by_upload(before), after.marks_precisely(before)
  claim if before.deliveries.by_id.row(id) is some(was) and before.is_exact(was.brick, sent) {
    after.deliveries.by_id.row(id) is some(now)
      and (now.is_stale or after.is_exact(now.brick, sent))
  }

  if before.deliveries.by_id.row(id) is some(was) {
    prove before.layout.uses(was.brick, was.brick)
    prove after.layout == before.layout
    if not after.replaces_source_of(before, was.brick) {
      prove every source: Brick {
        if before.layout.uses(was.brick, source) { after.samples.same_at(before.samples, source) }
      }
    }
  }
}
