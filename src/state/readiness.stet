// Which padded bricks can be served. A brick is *usable* if it has arrived and isn't withdrawn. A
// padded brick is *ready* if all of its *sources*, the bricks that it has a sample of, are usable.
part of state

fn State.is_usable(self, brick: Brick) -> Bool {
  claim result == (@arrivals.row(brick) is not none and not @withdrawals.is_withdrawn(brick))

  @arrivals.has(brick) and not @withdrawals.is_withdrawn(brick)
}

// This is what claims mean by ready. The code finds out by `has_usable_neighborhood`.
spec fn State.is_ready(self, padded: Brick) -> Bool {
  @layout.has(padded) and every source: Brick {
    if @layout.uses(padded, source) { @is_usable(source) }
  }
}

fn State.has_usable_neighborhood(self, brick: Brick) -> Bool {
  require @layout.has(brick)
  claim result == @is_ready(brick)

  @layout.neighborhood(brick).bricks().all(source => @is_usable(source))
}

// Offers each of these padded bricks that's ready.
fn State.release_ready(edit self, users: [Brick]) {
  claim identical(self, State { ..old self, work: @work })
  claim every padded: Brick {
    if users.has(padded) and @is_ready(padded) {
      @work.is_released(padded)
    } else {
      @work.same_at(old @work, padded)
    }
  }

  for done, padded in users {
    invariant every other: Brick {
      if users[..done].has(other) and @is_ready(other) {
        @work.is_released(other)
      } else {
        @work.same_at(old @work, other)
      }
    }

    if @has_usable_neighborhood(padded) { @work.release(padded) }
  }
}
