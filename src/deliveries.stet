// The record of which padded bricks have been served, and which of those have gone stale.
import server/store
import ./geometry { Brick }

// Deliveries are numbered from 1.
pub type DeliveryId = Int where it >= 1

// A padded brick as it was at one time. Everyone who is served the same samples shares a delivery,
// so a brick has at most one that's current, however often it's fetched.
pub data Delivery { brick: Brick, is_stale: Bool = false }

// A place in the stale list. Its first entry is at 1, so all of them come after 0.
pub type Position = Int where it >= 0

pub data StaleEntry { position: Position, id: DeliveryId, brick: Brick }

data DeliveryIndexes { current: store.Index<Brick> }

DeliveryIndexes is store.Indexes<Int, Delivery> {
  fn add_keys(edit self, _id: Int, delivery: Delivery) {
    if not delivery.is_stale { @current.add_unique(delivery.brick) }
  }
}

pub type Deliveries {
  pub readonly by_id: store.Table<Int, Delivery, store.InMemory, DeliveryIndexes> = store.Table(),
  // The stale deliveries in the order that they went stale, at positions numbered from 1.
  pub readonly stale_log: store.Table<Int, DeliveryId> = store.Table(),
}

pub Deliveries is store.Tables

pub fn Deliveries.new() -> Deliveries { Deliveries {} }

pub spec fn Deliveries.is_valid(self) -> Bool {
  @is_numbered_from_one() and @has_one_current_per_brick() and @lists_each_stale_once()
}

spec fn Deliveries.is_numbered_from_one(self) -> Bool {
  every n: Int {
    (@by_id.row(n) is not none) == (1 <= n <= @by_id.count_in(:all))
      and (@stale_log.row(n) is not none) == (1 <= n <= @stale_log.count_in(:all))
  }
}

spec fn Deliveries.has_one_current_per_brick(self) -> Bool {
  every a: Int, b: Int {
    if @is_current(a) and @by_id.row(a) == @by_id.row(b) { a == b }
  }
}

spec fn Deliveries.lists_each_stale_once(self) -> Bool {
  lists_only_stale = every position: Int {
    if @stale_log.row(position) is some(id) { @is_stale(id) }
  }

  lists_every_stale = every id: Int {
    if @is_stale(id) {
      any position: Int { @stale_log.row(position) is some(listed) and listed == id }
    }
  }

  has_no_repeats = every a: Int, b: Int {
    if @stale_log.row(a) is not none and @stale_log.row(a) == @stale_log.row(b) { a == b }
  }

  lists_only_stale and lists_every_stale and has_no_repeats
}

pub spec fn Deliveries.is_current(self, id: Int) -> Bool {
  @by_id.row(id) is some(delivery) and not delivery.is_stale
}

pub spec fn Deliveries.is_stale(self, id: Int) -> Bool {
  @by_id.row(id) is some(delivery) and delivery.is_stale
}

pub spec fn Deliveries.has_current(self, brick: Brick) -> Bool {
  any id: Int { @by_id.row(id) == Delivery { brick, is_stale: false } }
}

// Whether the stale list has all that it had before, at the same positions.
pub spec fn Deliveries.keeps_stale_list(self, before: Deliveries) -> Bool {
  every position: Int {
    if before.stale_log.row(position) is some(id) { @stale_log.row(position) == id }
  }
}

// Whether nothing has changed since `before`, except that there may be a new delivery with this id.
pub spec fn Deliveries.adds_at_most(self, before: Deliveries, id: Int) -> Bool {
  identical(self, before)
    or (before.by_id.row(id) is none
      and @by_id.differs_only_at(before.by_id, id)
      and identical(@stale_log, before.stale_log))
}

pub fn Deliveries.current(self, brick: Brick) -> DeliveryId? {
  claim match result {
    some(id) => @by_id.row(id) == Delivery { brick, is_stale: false }
    none => not @has_current(brick)
  }

  (id, _) = try @by_id.find(it => it.current, brick)
  id
}

// Returns the brick's current delivery, and makes one if it has none.
pub fn Deliveries.record(edit self, brick: Brick) -> DeliveryId {
  claim @by_id.row(result) == Delivery { brick, is_stale: false }
  claim @adds_at_most(old self, result)
  claim if (old self).is_valid() { @is_valid() }

  if @current(brick) is some(current) { return current }
  id = @by_id.size() + 1
  @by_id.insert(id, Delivery { brick })
  id
}

// Marks every delivery of these bricks as stale, and lists them in this order.
pub fn Deliveries.mark_stale(edit self, bricks: [Brick]) {
  claim every id: Int {
    match (old @by_id).row(id) {
      some(was) => @by_id.row(id)
        == Delivery { ..was, is_stale: was.is_stale or bricks.has(was.brick) }
      none => @by_id.row(id) is none
    }
  }

  claim @keeps_stale_list(old self)
  claim if (old self).is_valid() { @is_valid() }

  for done, brick in bricks {
    invariant if (old self).is_valid() { @is_valid() }
    invariant every id: Int {
      match (old @by_id).row(id) {
        some(was) => {
          @by_id.row(id)
            == Delivery { ..was, is_stale: was.is_stale or bricks[..done].has(was.brick) }
        }
        none => @by_id.row(id) is none
      }
    }

    id = @current(brick) else continue
    @by_id.put(id, Delivery { brick, is_stale: true })
    @stale_log.insert(@stale_log.size() + 1, id)
  }
}

// Returns the first `limit` entries of the stale list that come after the position `after`.
pub fn Deliveries.stale_page(self, after: Position, limit: Size) -> List<StaleEntry> {
  claim result.size == limit or @stale_log.count_in(:all) <= after + result.size
  claim result.size <= limit
  claim every i, entry in result {
    entry.position == after + 1 + i
      and @stale_log.row(entry.position) == entry.id
      and @by_id.row(entry.id)?.brick == entry.brick
  }

  claim if @is_valid() { stale_entry_is_missing never called }

  count = (@stale_log.size() - after).clamp(0, limit)
  List.filled_by(count, i => {
    position = after + 1 + i
    id = @stale_log.get(position) else stale_entry_is_missing()
    delivery = @by_id.get(id) else stale_entry_is_missing()
    StaleEntry { position, id, brick: delivery.brick }
  })
}

fn stale_entry_is_missing() -> never { panic("each position in the stale list has a delivery") }
