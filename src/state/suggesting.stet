// Which missing bricks to ask for. src/suggest.stet does the ranking.
part of state

spec fn State.is_missing(self, brick: Brick) -> Bool {
  @layout.has(brick) and not @is_usable(brick)
}

// Whether every other brick that the padded brick has a sample of is usable.
spec fn State.waits_only_for(self, padded: Brick, brick: Brick) -> Bool {
  every source: Brick {
    if @layout.uses(padded, source) { source == brick or @is_usable(source) }
  }
}

// How many padded bricks would become ready if this missing brick arrived.
spec fn State.unlocked_by(self, brick: Brick) -> Int {
  if not @layout.has(brick) { return 0 }
  @layout.neighborhood(brick).bricks().count(padded => @waits_only_for(padded, brick))
}

// This goes through the whole grid, so it takes seconds on the largest.
pub fn State.suggestions(self, count: suggest.Count) -> List<Suggestion> {
  claim result.size <= count and result.all_distinct(it => it.brick)
  claim every later in 0..result.size {
    every i in 0..later { result[i].unlocks >= result[later].unlocks }
  }

  claim every it in result {
    if @is_valid() {
      @is_missing(it.brick) and it.unlocks == @unlocked_by(it.brick)
    }
  }

  // A missing brick is only left out of a full list, in which each one unlocks at least as much.
  claim every brick: Brick {
    if @is_valid() and @is_missing(brick) {
      suggest.has_or_outranks(result, count, brick, @unlocked_by(brick))
    }
  }

  usable = @usable_flags()
  prove every brick: Brick {
    if @is_valid() and @is_missing(brick) {
      suggest.unlocked_by(@layout, usable, brick) == @unlocked_by(brick)
    }
  } by {
    count_same(
      @layout.neighborhood(brick).bricks(),
      padded => suggest.waits_only_for(@layout, usable, padded, brick),
      padded => @waits_only_for(padded, brick),
    )
  }

  suggest.best(@layout, usable, count)
}

// Returns whether each brick is usable, in the order of `Layout.index_of`.
fn State.usable_flags(self) -> List<Bool> {
  claim result.size == @layout.brick_count()
  claim every brick: Brick {
    if @is_valid() {
      suggest.is_missing(@layout, result, brick) == @is_missing(brick)
    }
  }

  prove every brick: Brick {
    if @layout.has(brick) { 0 <= @layout.index_of(brick) < @layout.brick_count() }
  } by {
    brick_is_numbered(@layout, brick)
  }

  var usable = List.filled(@layout.brick_count(), false)
  for row in @arrivals.all() {
    invariant every brick: Brick {
      if @is_valid() and @layout.has(brick) {
        usable.get(@layout.index_of(brick))
          == (@is_usable(brick) and _rest.rows_left().get(brick) is none)
      }
    }

    arrived = row.key()
    prove every brick: Brick {
      if @layout.has(brick) and @layout.has(arrived) and brick != arrived {
        @layout.index_of(brick) != @layout.index_of(arrived)
      }
    }

    usable[@layout.index_of(arrived)] = not @withdrawals.is_withdrawn(arrived)
  }

  usable
}
