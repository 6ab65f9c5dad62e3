// Which padded bricks can be served.
part of state

// Whether the brick has arrived, and isn't withdrawn.
fn State.is_usable(self, brick: Brick) -> Bool {
  claim result == (@arrivals.row(brick) is not none and not @withdrawals.is_withdrawn(brick))

  @arrivals.has(brick) and not @withdrawals.is_withdrawn(brick)
}

// Whether every brick that the padded brick has a sample of is usable.
spec fn State.has_every_source(self, padded: Brick) -> Bool {
  every source: Brick {
    if @layout.uses(padded, source) { @is_usable(source) }
  }
}

fn State.is_ready(self, brick: Brick) -> Bool {
  require @layout.has(brick)
  claim result == @has_every_source(brick)

  @layout.neighborhood(brick).bricks().all(source => @is_usable(source))
}

// Offers each of these padded bricks that's ready.
fn State.release_ready(edit self, users: [Brick]) {
  claim identical(self, State { ..old self, work: @work })
  claim every padded: Brick {
    if users.has(padded) and @can_deliver(padded) {
      @work.is_released(padded)
    } else {
      @work.same_at(old @work, padded)
    }
  }

  for done, padded in users {
    invariant every other: Brick {
      if users[..done].has(other) and @can_deliver(other) {
        @work.is_released(other)
      } else {
        @work.same_at(old @work, other)
      }
    }

    if @is_ready(padded) { @work.release(padded) }
  }
}
