// Ranks the missing bricks by how much work each would unlock. The ranking is worked out afresh
// from the bricks that have arrived, so there are no running totals to keep in step. Here a
// withdrawn brick counts as one that hasn't arrived.
import ./geometry { Brick }
import ./layout { Layout, brick_is_numbered }

pub type Count = Int where 1 <= it <= 10_000

pub data Suggestion {
  brick: Brick,
  // How many padded bricks are waiting for this one alone.
  unlocks: Size,
  // The fewest bricks that any padded brick which needs this one is waiting for.
  fewest_missing: Int,
}

// Whether the brick is in the volume, and hasn't arrived.
pub spec fn is_missing(layout: Layout, has_arrived: [Bool], brick: Brick) -> Bool {
  layout.has(brick) and has_arrived.get(layout.index_of(brick)) == false
}

// Whether the padded brick would be ready if this brick arrived.
pub spec fn waits_only_for(
  layout: Layout,
  has_arrived: [Bool],
  padded: Brick,
  brick: Brick,
) -> Bool {
  every source: Brick {
    if layout.uses(padded, source) and is_missing(layout, has_arrived, source) { source == brick }
  }
}

// How many of the padded bricks that use this brick are waiting for no other.
pub spec fn unlocked_by(layout: Layout, has_arrived: [Bool], brick: Brick) -> Int {
  if not layout.has(brick) { return 0 }
  layout.neighborhood(brick)
    .bricks()
    .count(padded => waits_only_for(layout, has_arrived, padded, brick))
}

// Whether the list is full, and everything in it unlocks at least this much.
pub spec fn outranks(list: [Suggestion], count: Count, unlocks: Int) -> Bool {
  list.size == count and every it in list { it.unlocks >= unlocks }
}

pub spec fn has_or_outranks(list: [Suggestion], count: Count, brick: Brick, unlocks: Int) -> Bool {
  outranks(list, count, unlocks) or any it in list { it.brick == brick }
}

spec fn counts_are_right(layout: Layout, has_arrived: [Bool], missing_counts: [u8]) -> Bool {
  every padded: Brick, brick: Brick {
    if layout.uses(padded, brick) and is_missing(layout, has_arrived, brick) {
      (missing_counts.get(layout.index_of(padded)) == 1)
        == waits_only_for(layout, has_arrived, padded, brick)
    }
  }
}

// At the start no single brick unlocks anything. `fewest_missing` then steers the uploads toward
// whichever padded brick is closest to being ready.
fn comes_before(a: Suggestion, b: Suggestion) -> Bool {
  (-a.unlocks, a.fewest_missing, a.brick) < (-b.unlocks, b.fewest_missing, b.brick)
}

fn comes_after(a: Suggestion, b: Suggestion) -> Bool { comes_before(b, a) }

// Returns the best missing bricks, best first. `has_arrived` is indexed by `Layout.index_of`.
pub fn best(layout: Layout, has_arrived: [Bool], count: Count) -> List<Suggestion> {
  require has_arrived.size == layout.brick_count()
  claim result.size <= count and result.all_distinct(it => it.brick)
  claim every it in result {
    is_missing(layout, has_arrived, it.brick)
      and it.unlocks == unlocked_by(layout, has_arrived, it.brick)
  }

  claim every later in 0..result.size {
    every i in 0..later { result[i].unlocks >= result[later].unlocks }
  }

  claim every brick: Brick {
    if is_missing(layout, has_arrived, brick) {
      has_or_outranks(result, count, brick, unlocked_by(layout, has_arrived, brick))
    }
  }

  missing_counts = count_missing(layout, has_arrived)
  var kept = Heap<Suggestion>()
  for index, is_here in has_arrived {
    invariant is_heap(kept.items(), comes_after)
    invariant kept.size <= count and kept.items().all_distinct(it => it.brick)
    invariant every it in kept.items() {
      layout.index_of(it.brick) < index
        and is_missing(layout, has_arrived, it.brick)
        and it.unlocks == unlocked_by(layout, has_arrived, it.brick)
    }

    invariant every brick: Brick {
      if is_missing(layout, has_arrived, brick) and layout.index_of(brick) < index {
        has_or_outranks(kept.items(), count, brick, unlocked_by(layout, has_arrived, brick))
      }
    }

    proof brick_is_numbered(layout, layout.brick_at(index))
    if is_here { continue }
    keep_best(edit kept, count, rate(layout, missing_counts, layout.brick_at(index)))
  }

  var suggestions = kept.into_list()
  suggestions.sort_with(comes_before)
  suggestions
}

// The worst of those kept is on top, ready to be dropped.
fn keep_best(edit kept: Heap<Suggestion>, count: Count, candidate: Suggestion) {
  proved require is_heap(kept.items(), comes_after)
  proved require kept.size <= count and (kept.items() + [candidate]).all_distinct(it => it.brick)
  claim is_heap(kept.items(), comes_after)
  claim kept.size <= count and kept.items().all_distinct(it => it.brick)
  claim every it in kept.items() { it == candidate or (old kept).items().has(it) }
  claim has_or_outranks(kept.items(), count, candidate.brick, candidate.unlocks)
  claim every it in (old kept).items() {
    has_or_outranks(kept.items(), count, it.brick, it.unlocks)
  }

  claim every unlocks: Int {
    if outranks((old kept).items(), count, unlocks) { outranks(kept.items(), count, unlocks) }
  }

  spec all = kept.items() + [candidate]
  kept.push(candidate, comes_after)
  spec pushed = kept.items()
  proof permutation_distinct(pushed, all, it => it.brick)
  if kept.size <= count { return }

  kept.pop(comes_after)
  spec dropped = pushed[0]
  proof permutation_distinct(kept.items() + [dropped], pushed, it => it.brick)

  // Only the worst was dropped, so all that are left outrank it.
  prove every it in kept.items() { it.unlocks >= dropped.unlocks and it != dropped }
  prove every it in all { it == dropped or kept.items().has(it) }
}

// Returns how many bricks each padded brick is waiting for.
fn count_missing(layout: Layout, has_arrived: [Bool]) -> List<u8> {
  require has_arrived.size == layout.brick_count()
  claim counts_are_right(layout, has_arrived, result)

  counts = List.filled_by(
    has_arrived.size,
    index => missing_sources(layout, has_arrived, layout.brick_at(index)),
  )
  prove every padded: Brick {
    if layout.has(padded) {
      0 <= layout.index_of(padded) < counts.size
        and layout.brick_at(layout.index_of(padded)) == padded
    }
  }

  counts
}

fn missing_sources(layout: Layout, has_arrived: [Bool], padded: Brick) -> u8 {
  require layout.has(padded)
  claim every brick: Brick {
    if layout.uses(padded, brick) and is_missing(layout, has_arrived, brick) {
      (result == 1) == waits_only_for(layout, has_arrived, padded, brick)
    }
  }

  sources = layout.neighborhood(padded).bricks()
  count = sources.count(source => not has_arrived[layout.index_of(source)])
  prove count == sources.count(source => is_missing(layout, has_arrived, source))
  proof counts_one(sources, source => is_missing(layout, has_arrived, source))
  u8(count)
}

proof fn counts_one(bricks: [Brick], test: fn(Brick) -> Bool) {
  require bricks.all_distinct(brick => brick)
  claim every brick in bricks {
    if test(brick) {
      (bricks.count(test) == 1) == every other in bricks { other == brick or not test(other) }
    }
  }
}

fn rate(layout: Layout, missing_counts: [u8], brick: Brick) -> Suggestion {
  claim result.brick == brick
  claim every has_arrived: List<Bool> {
    if counts_are_right(layout, has_arrived, missing_counts)
        and is_missing(layout, has_arrived, brick) {
      result.unlocks == unlocked_by(layout, has_arrived, brick)
    }
  }

  users = layout.neighborhood(brick).bricks()
  counts = users.map(padded => missing_counts[layout.index_of(padded)])
  fewest_missing = counts.min() else panic("a brick is in its own neighborhood")
  unlocks = counts.count(missing => missing == 1)
  prove every has_arrived: List<Bool> {
    if counts_are_right(layout, has_arrived, missing_counts)
        and is_missing(layout, has_arrived, brick) {
      unlocks == users.count(padded => waits_only_for(layout, has_arrived, padded, brick))
    }
  } by {
    count_same(
      users,
      padded => missing_counts.get(layout.index_of(padded)) == 1,
      padded => waits_only_for(layout, has_arrived, padded, brick),
    )
  }

  Suggestion { brick, unlocks, fewest_missing }
}
