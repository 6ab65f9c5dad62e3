// The ready bricks that nobody has finished analyzing, and who may be offered them.
import server/store
import ./geometry { Brick }

// A brick that has been handed out is leased, and isn't offered again until its lease ends.
data Work { lease_ends: Moment? = none }

data WorkIndexes { offered_at: store.Index<Moment> }

WorkIndexes is store.Indexes<Brick, Work> {
  fn add_keys(edit self, _brick: Brick, work: Work) {
    @offered_at.add(work.lease_ends else Moment.epoch())
  }
}

pub type WorkQueue { bricks: store.Table<Brick, Work, store.InMemory, WorkIndexes> = store.Table() }

pub WorkQueue is store.Tables

pub fn WorkQueue.new() -> WorkQueue { WorkQueue {} }

pub spec fn WorkQueue.has(self, brick: Brick) -> Bool { @bricks.row(brick) is not none }

pub fn WorkQueue.lease_ends(self, brick: Brick) -> Moment? { @bricks.get(brick)?.lease_ends }

pub spec fn WorkQueue.is_released(self, brick: Brick) -> Bool {
  @has(brick) and @lease_ends(brick) is none
}

pub spec fn WorkQueue.is_on_offer(self, brick: Brick, now: Moment) -> Bool {
  @has(brick) and (@lease_ends(brick) is not some(end) or end <= now)
}

pub spec fn WorkQueue.differs_only_at(self, before: WorkQueue, brick: Brick) -> Bool {
  @bricks.differs_only_at(before.bricks, brick)
}

pub spec fn WorkQueue.same_at(self, before: WorkQueue, brick: Brick) -> Bool {
  @bricks.row(brick) == before.bricks.row(brick)
}

pub fn WorkQueue.size(self) -> Size { @bricks.size() }

// Offers the brick at once, even if it's leased.
pub fn WorkQueue.release(edit self, brick: Brick) { @bricks.put(brick, Work {}) }

pub fn WorkQueue.next(self, now: Moment) -> Brick? {
  claim if result is some(brick) { @is_on_offer(brick, now) }
  claim every brick: Brick {
    if @is_on_offer(brick, now) and now >= Moment.epoch() { result is not none }
  }

  @bricks.all_by(it => it.offered_at).through(now).limit(1).keys().first()
}

pub fn WorkQueue.lease(edit self, brick: Brick, until: Moment) {
  @bricks.put(brick, Work { lease_ends: until })
}

pub fn WorkQueue.finish(edit self, brick: Brick) { @bricks.remove(brick) }

// Takes bricks that are no longer ready out of the queue, which ends any leases on them.
pub fn WorkQueue.withhold(edit self, bricks: [Brick]) {
  claim every brick: Brick {
    if bricks.has(brick) { not @has(brick) } else { @same_at(old self, brick) }
  }

  for brick in bricks { @bricks.remove(brick) }
}
