// Ranks the missing bricks by how much work each would unlock. The ranking is worked out afresh
// from the bricks that have arrived, so there are no running totals to keep in step.
import ./geometry { Brick }
import ./layout { Layout }

pub type Count = Int where 1 <= it <= 10_000

pub data Suggestion {
  brick: Brick,
  // How many padded bricks are waiting for this one alone.
  unlocks: Int,
  // The fewest bricks that any padded brick which needs this one is waiting for.
  fewest_missing: Int,
}

// At the start no single brick unlocks anything. `fewest_missing` then steers the uploads toward
// whichever padded brick is closest to being ready.
fn comes_before(a: Suggestion, b: Suggestion) -> Bool {
  (-a.unlocks, a.fewest_missing, a.brick) < (-b.unlocks, b.fewest_missing, b.brick)
}

// Returns the best missing bricks, best first. `has_arrived` is indexed by `Layout.index_of`.
pub fn best(layout: Layout, has_arrived: [Bool], count: Count) -> List<Suggestion> {
  require has_arrived.size == layout.brick_count()

  missing_counts = List.filled_by(has_arrived.size, index => {
    neighborhood = layout.neighborhood(layout.brick_at(index))
    u8(neighborhood.bricks().count(source => not has_arrived[layout.index_of(source)]))
  })

  // The worst of those kept is on top, ready to be dropped.
  var kept = Heap<Suggestion>()
  for index, is_here in has_arrived {
    if is_here { continue }
    kept.push(rate(layout, missing_counts, layout.brick_at(index)), (a, b) => comes_before(b, a))
    if kept.size > count { kept.pop((a, b) => comes_before(b, a)) }
  }

  var suggestions = kept.into_list()
  suggestions.sort_with(comes_before)
  suggestions
}

fn rate(layout: Layout, missing_counts: [u8], brick: Brick) -> Suggestion {
  counts =
    layout.neighborhood(brick).bricks().map(padded => missing_counts[layout.index_of(padded)])
  fewest_missing = counts.min() else panic("a brick is in its own neighborhood")
  Suggestion { brick, unlocks: counts.count(missing => missing == 1), fewest_missing }
}
