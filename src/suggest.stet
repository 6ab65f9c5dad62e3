// Ranks the missing bricks by how much work each would unlock. The ranking is worked out afresh
// each time, so there are no running totals to keep in step. `usable` has a flag for each brick, in
// the order of `Layout.index_of`, which is false if the brick hasn't arrived or is withdrawn.
import ./geometry { Brick }
import ./layout { Layout, brick_is_numbered }

pub type Count = Int where 1 <= it <= 10_000

pub data Suggestion {
  brick: Brick,
  // How many padded bricks are waiting for this one alone.
  unlocks: Size,
  // The fewest bricks that any padded brick which needs this one is waiting for.
  fewest_missing: Int,
}

// Whether the brick is in the volume, and isn't usable.
pub spec fn is_missing(layout: Layout, usable: [Bool], brick: Brick) -> Bool {
  layout.has(brick) and usable.get(layout.index_of(brick)) == false
}

// Whether the padded brick would be ready if this brick were usable.
pub spec fn waits_only_for(layout: Layout, usable: [Bool], padded: Brick, brick: Brick) -> Bool {
  every source: Brick {
    if layout.uses(padded, source) and is_missing(layout, usable, source) { source == brick }
  }
}

// How many of the padded bricks that use this brick are waiting for no other.
pub spec fn unlocked_by(layout: Layout, usable: [Bool], brick: Brick) -> Int {
  if not layout.has(brick) { return 0 }
  layout.neighborhood(brick).bricks().count(padded => waits_only_for(layout, usable, padded, brick))
}

// Whether the list is full, and everything in it unlocks at least this much.
pub spec fn outranks(list: [Suggestion], count: Count, unlocks: Int) -> Bool {
  list.size == count and every it in list { it.unlocks >= unlocks }
}

pub spec fn has_or_outranks(list: [Suggestion], count: Count, brick: Brick, unlocks: Int) -> Bool {
  outranks(list, count, unlocks) or any it in list { it.brick == brick }
}

spec fn counts_are_right(layout: Layout, usable: [Bool], missing_counts: [u8]) -> Bool {
  every padded: Brick, brick: Brick {
    if layout.uses(padded, brick) and is_missing(layout, usable, brick) {
      (missing_counts.get(layout.index_of(padded)) == 1)
        == waits_only_for(layout, usable, padded, brick)
    }
  }
}

// At the start no single brick unlocks anything. `fewest_missing` then steers the uploads toward
// whichever padded brick is closest to being ready.
fn comes_before(a: Suggestion, b: Suggestion) -> Bool {
  (-a.unlocks, a.fewest_missing, a.brick) < (-b.unlocks, b.fewest_missing, b.brick)
}

fn comes_after(a: Suggestion, b: Suggestion) -> Bool { comes_before(b, a) }

// Returns the best missing bricks, best first.
pub fn best(layout: Layout, usable: [Bool], count: Count) -> List<Suggestion> {
  require usable.size == layout.brick_count()
  claim result.size <= count and result.all_distinct(it => it.brick)
  claim every it in result {
    is_missing(layout, usable, it.brick) and it.unlocks == unlocked_by(layout, usable, it.brick)
  }

  claim every later in 0..result.size {
    every i in 0..later { result[i].unlocks >= result[later].unlocks }
  }

  claim every brick: Brick {
    if is_missing(layout, usable, brick) {
      has_or_outranks(result, count, brick, unlocked_by(layout, usable, brick))
    }
  }

  missing_counts = count_missing(layout, usable)
  var kept = Heap<Suggestion>()
  for index, is_usable in usable {
    invariant is_heap(kept.items(), comes_after)
    invariant kept.size <= count and kept.items().all_distinct(it => it.brick)
    invariant every it in kept.items() {
      layout.index_of(it.brick) < index
        and is_missing(layout, usable, it.brick)
        and it.unlocks == unlocked_by(layout, usable, it.brick)
    }

    invariant every brick: Brick {
      if is_missing(layout, usable, brick) and layout.index_of(brick) < index {
        has_or_outranks(kept.items(), count, brick, unlocked_by(layout, usable, brick))
      }
    }

    proof brick_is_numbered(layout, layout.brick_at(index))
    if is_usable { continue }
    keep_best(edit kept, count, rate(layout, missing_counts, layout.brick_at(index)))
  }

  var suggestions = kept.into_list()
  suggestions.sort_with(comes_before)
  suggestions
}

// The worst of those kept is on top, ready to be dropped.
fn keep_best(edit kept: Heap<Suggestion>, count: Count, candidate: Suggestion) {
  proved require is_heap(kept.items(), comes_after)
  proved require kept.size <= count and (kept.items() + [candidate]).all_distinct(it => it.brick)
  claim is_heap(kept.items(), comes_after)
  claim kept.size <= count and kept.items().all_distinct(it => it.brick)
  claim every it in kept.items() { it == candidate or (old kept).items().has(it) }
  claim has_or_outranks(kept.items(), count, candidate.brick, candidate.unlocks)
  claim every it in (old kept).items() {
    has_or_outranks(kept.items(), count, it.brick, it.unlocks)
  }

  claim every unlocks: Int {
    if outranks((old kept).items(), count, unlocks) { outranks(kept.items(), count, unlocks) }
  }

  spec all = kept.items() + [candidate]
  kept.push(candidate, comes_after)
  spec pushed = kept.items()
  proof permutation_distinct(pushed, all, it => it.brick)
  if kept.size <= count { return }

  kept.pop(comes_after)
  spec dropped = pushed[0]
  proof permutation_distinct(kept.items() + [dropped], pushed, it => it.brick)

  // Only the worst was dropped, so all that are left outrank it.
  prove every it in kept.items() { it.unlocks >= dropped.unlocks and it != dropped }
  prove every it in all { it == dropped or kept.items().has(it) }
}

// Returns how many bricks each padded brick is waiting for.
fn count_missing(layout: Layout, usable: [Bool]) -> List<u8> {
  require usable.size == layout.brick_count()
  claim counts_are_right(layout, usable, result)

  counts =
    List.filled_by(usable.size, index => missing_sources(layout, usable, layout.brick_at(index)))
  prove every padded: Brick {
    if layout.has(padded) {
      0 <= layout.index_of(padded) < counts.size
        and layout.brick_at(layout.index_of(padded)) == padded
    }
  }

  counts
}

fn missing_sources(layout: Layout, usable: [Bool], padded: Brick) -> u8 {
  require layout.has(padded)
  claim every brick: Brick {
    if layout.uses(padded, brick) and is_missing(layout, usable, brick) {
      (result == 1) == waits_only_for(layout, usable, padded, brick)
    }
  }

  sources = layout.neighborhood(padded).bricks()
  count = sources.count(source => not usable[layout.index_of(source)])
  prove count == sources.count(source => is_missing(layout, usable, source))
  proof counts_one(sources, source => is_missing(layout, usable, source))
  u8(count)
}

proof fn counts_one(bricks: [Brick], test: fn(Brick) -> Bool) {
  require bricks.all_distinct(brick => brick)
  claim every brick in bricks {
    if test(brick) {
      (bricks.count(test) == 1) == every other in bricks { other == brick or not test(other) }
    }
  }
}

fn rate(layout: Layout, missing_counts: [u8], brick: Brick) -> Suggestion {
  claim result.brick == brick
  claim every usable: List<Bool> {
    if counts_are_right(layout, usable, missing_counts) and is_missing(layout, usable, brick) {
      result.unlocks == unlocked_by(layout, usable, brick)
    }
  }

  users = layout.neighborhood(brick).bricks()
  counts = users.map(padded => missing_counts[layout.index_of(padded)])
  fewest_missing = counts.min() else panic("a brick is in its own neighborhood")
  unlocks = counts.count(missing => missing == 1)
  prove every usable: List<Bool> {
    if counts_are_right(layout, usable, missing_counts) and is_missing(layout, usable, brick) {
      unlocks == users.count(padded => waits_only_for(layout, usable, padded, brick))
    }
  } by {
    count_same(
      users,
      padded => missing_counts.get(layout.index_of(padded)) == 1,
      padded => waits_only_for(layout, usable, padded, brick),
    )
  }

  Suggestion { brick, unlocks, fewest_missing }
}
