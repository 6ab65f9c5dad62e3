// The stored data, and the changes that can be made to it.
part guarantees

import server/saved_state
import server/store
import ./deliveries { Deliveries, Delivery, DeliveryId }
import ./geometry { Brick, Corners, Triple }
import ./layout { Layout, brick_is_numbered }
import ./rejection { Rejection }
import ./samples { Samples, matching_byte, sample_offset }
import ./suggest { Suggestion }
import ./upload { Checksum, Upload }
import ./withdrawals { Name, Progress, Withdrawals }
import ./work { WorkQueue }

// A brick's first version is 1, and each reimaging adds 1.
pub type Version = Int where it >= 1

// An upload gives its version, or leaves that to the server.
pub type Numbering = given(Version) | auto

// What's known of a brick that has arrived.
pub data Arrival { version: Version, checksum: Checksum }

// A row whose key says everything.
data Mark {}

pub type State {
  pub readonly layout: Layout = Layout {},
  pub readonly arrivals: store.Table<Brick, Arrival> = store.Table(),
  // The checksums of each brick's earlier versions, by which a late retry is known.
  replaced: store.Table<(Brick, Checksum), Mark> = store.Table(),
  samples: Samples = Samples(),
  pub readonly deliveries: Deliveries = Deliveries(),
  pub readonly work: WorkQueue = WorkQueue(),
  pub readonly withdrawals: Withdrawals = Withdrawals(),
}

pub State is store.Tables

pub const database = saved_state.Database<State>.new()

pub fn State.new() -> State { State {} }

pub State is saved_state.Stored {
  // This runs after every change, and nothing is saved if a rule is broken.
  fn rules(before: State, after: State, edit tx: saved_state.Tx) {
    layout_is_fixed = before.arrivals.size() == 0 or after.layout == before.layout
    kept_layout =
      tx.keeps_rule("the layout never changes once a brick has arrived", layout_is_fixed)
    proved require kept_layout

    versions_rise = after.arrivals.all_changes(before.arrivals, (_, was, now) => {
      now is some(arrival) and arrival.version - 1 == (was?.version else 0)
    })

    kept_versions =
      tx.keeps_rule("a brick is only ever replaced by its next version", versions_rise)
    proved require kept_versions

    stale_is_final = after.deliveries.by_id.all_changes(before.deliveries.by_id, (_, was, now) => {
      was is not some(delivery) or now == Delivery { ..delivery, is_stale: true }
    })

    kept_deliveries = tx.keeps_rule("a delivery only ever changes by going stale", stale_is_final)
    proved require kept_deliveries

    names_are_final = after.withdrawals.by_name.all_old_rows(before.withdrawals.by_name, _ => false)
    kept_names = tx.keeps_rule("a withdrawal is never changed or forgotten", names_are_final)
    proved require kept_names

    // These cost nothing at run time. `stet prove` shows that no change can break them.
    if not tx.skips_proof {
      proved require if before.is_valid() { after.is_valid() }
      proved require after.samples_change_only_by_upload(before)
      proved require after.remembers_precisely(before)
      proved require after.marks_precisely(before)
      proved require after.deliveries.keeps_stale_list(before.deliveries)
      proved require after.queues_precisely(before)
      proved require if before.is_valid() { after.holds_precisely(before) }
    }
  }
}

// Returns false, and changes nothing, if bricks have already arrived for another layout.
pub fn State.set_layout(edit self, layout: Layout) -> Bool {
  claim result == (@arrivals.count_in(:all) == 0 or old @layout == layout)
  claim identical(self, State { ..old self, layout: if result { layout } else { old @layout } })
  claim if (old self).is_valid() { @is_valid() }

  if @arrivals.size() == 0 { @layout = layout }
  @layout == layout
}

// ## Bricks

// Stores a brick, or replaces it with its next version. A repeat of the current version changes
// nothing and an older one is refused, so a retry is safe however late it comes.
pub fn State.accept(edit self, upload: Upload, numbering: Numbering) {
  spec stored_version = (old @arrivals).row(upload.brick)?.version else 0
  spec was_withdrawn = (old @withdrawals).is_withdrawn(upload.brick)
  spec had_samples = (old self).has_had(upload.brick, upload.checksum)
  spec version = match numbering {
    :given(number) => Int(number)
    :auto if stored_version == 0 or (was_withdrawn and not had_samples) => stored_version + 1
    :auto => stored_version
  }

  spec is_repeat = (old @arrivals).row(upload.brick)
    == Arrival { version, checksum: upload.checksum }
  spec is_replacement = stored_version > 0 and version == stored_version + 1

  claim succeeds == ((is_repeat and not was_withdrawn) or version == stored_version + 1)
  claim if is_repeat or fails { identical(self, old self) }
  claim if succeeds {
    @arrivals.row(upload.brick) == Arrival { version, checksum: upload.checksum }
  }

  claim @arrivals.differs_only_at(old @arrivals, upload.brick) and @layout == old @layout

  // What's stored is what was uploaded, and no other brick's samples change.
  claim if succeeds and not is_repeat {
    @layout.has(upload.brick)
      and @samples.matches(@layout, upload.brick, @layout.region(upload.brick), upload.samples)
  }

  claim @samples.differs_only_at(old @samples, upload.brick)

  // A new version ends every hold on the brick, and no other.
  spec is_new = version == stored_version + 1
  claim identical(@withdrawals.by_name, old @withdrawals.by_name)
  claim every name: Text, other: Brick {
    @withdrawals.has_hold(name, other)
      == ((old @withdrawals).has_hold(name, other) and not (is_new and other == upload.brick))
  }

  claim every other: Brick {
    @withdrawals.is_withdrawn(other)
      == ((old @withdrawals).is_withdrawn(other) and not (is_new and other == upload.brick))
  }

  // A replacement marks precisely the deliveries that used the brick's samples.
  claim every id: Int {
    if (old @deliveries).by_id.row(id) is some(was) {
      is_marked = is_replacement and @layout.uses(was.brick, upload.brick)
      @deliveries.by_id.row(id) == Delivery { ..was, is_stale: was.is_stale or is_marked }
    }
  }

  // It offers precisely the ready bricks that have new samples, and ends nobody else's lease.
  claim every padded: Brick {
    if succeeds and not is_repeat and @layout.uses(padded, upload.brick) and @can_deliver(padded) {
      @work.is_released(padded)
    } else {
      @work.same_at(old @work, padded)
    }
  }

  // With `auto`, the first new images of a missing or withdrawn brick win, and no others can
  // replace them. It makes no delivery stale, and a retry of stored samples never changes anything.
  spec is_auto = numbering is :auto
  spec was_usable = (old self).is_usable(upload.brick)
  claim if is_auto and not was_usable and not had_samples { succeeds and @is_usable(upload.brick) }
  claim if is_auto and was_usable { identical(self, old self) }
  claim if is_auto and had_samples and (old self).is_valid() { identical(self, old self) }
  claim every id: Int {
    if is_auto and (old self).is_valid() and (old @deliveries).is_current(id) {
      @deliveries.is_current(id)
    }
  }

  claim @remembers_precisely(old self)
  claim if (old self).is_valid() { @is_valid() }

  brick = upload.brick
  arrival = Arrival { version: @version_of(upload, numbering), checksum: upload.checksum }
  stored = @arrivals.get(brick)
  if stored == arrival {
    if @withdrawals.is_withdrawn(brick) { fail Rejection.withdrawn }
    return
  }

  if arrival.version - 1 != (stored?.version else 0) { fail Rejection.conflict }

  @arrivals.put(brick, arrival)
  @samples.write(@layout, brick, upload.samples)
  @withdrawals.end_holds(brick)

  users = @layout.neighborhood(brick).bricks()
  if stored is some(earlier) {
    @replaced.put((brick, earlier.checksum), Mark {})
    @deliveries.mark_stale(users)
  }

  // Any of these that's ready has either just become so, or has new samples to analyze.
  @release_ready(users)
}

// Samples that a withdrawn brick has had before may be a late retry, so they get no new version.
fn State.version_of(self, upload: Upload, numbering: Numbering) -> Version {
  if numbering is :given(version) { return version }

  brick = upload.brick
  stored = @arrivals.get(brick) else return 1
  is_reimaging = @withdrawals.is_withdrawn(brick) and not @has_had(brick, upload.checksum)
  if is_reimaging { stored.version + 1 } else { stored.version }
}

// Whether any version of the brick, including its present one, had samples with this checksum.
fn State.has_had(self, brick: Brick, checksum: Checksum) -> Bool {
  @arrivals.get(brick)?.checksum == checksum or @replaced.has((brick, checksum))
}

// Offers each of these padded bricks that's ready.
fn State.release_ready(edit self, users: [Brick]) {
  claim identical(self, State { ..old self, work: @work })
  claim every padded: Brick {
    if users.has(padded) and @can_deliver(padded) {
      @work.is_released(padded)
    } else {
      @work.same_at(old @work, padded)
    }
  }

  for done, padded in users {
    invariant every other: Brick {
      if users[..done].has(other) and @can_deliver(other) {
        @work.is_released(other)
      } else {
        @work.same_at(old @work, other)
      }
    }

    if @is_ready(padded) { @work.release(padded) }
  }
}

pub fn State.arrival(self, brick: Brick) -> Arrival? {
  if not @layout.has(brick) { fail Rejection.outside }
  @arrivals.get(brick)
}

// Whether the brick has arrived, and isn't withdrawn.
fn State.is_usable(self, brick: Brick) -> Bool {
  claim result == (@arrivals.row(brick) is not none and not @withdrawals.is_withdrawn(brick))

  @arrivals.has(brick) and not @withdrawals.is_withdrawn(brick)
}

// Whether every brick that the padded brick has a sample of is usable.
spec fn State.has_every_source(self, padded: Brick) -> Bool {
  every source: Brick {
    if @layout.uses(padded, source) { @is_usable(source) }
  }
}

fn State.is_ready(self, brick: Brick) -> Bool {
  require @layout.has(brick)
  claim result == @has_every_source(brick)

  @layout.neighborhood(brick).bricks().all(source => @is_usable(source))
}

// ## Withdrawals

// Holds back the bricks in the box that have arrived. A repeat changes nothing, so however late it
// comes, it can't withdraw new images.
pub fn State.withdraw(edit self, name: Name, corners: Corners) -> Progress {
  spec earlier = (old @withdrawals).by_name.row(name)
  spec is_allowed = (old @layout).has(corners.first)
    and (old @layout).has(corners.last)
    and corners.brick_count() <= 20_000

  claim succeeds == (is_allowed and (earlier is none or earlier?.corners == corners))
  claim if fails or earlier is not none { identical(self, old self) }
  claim if succeeds { @withdrawals.by_name.row(name)?.corners == corners }
  claim @withdrawals.by_name.differs_only_at(old @withdrawals.by_name, name)
  claim identical(self, State {
    ..old self,
    deliveries: @deliveries,
    work: @work,
    withdrawals: @withdrawals,
  })

  // A new withdrawal holds just the bricks in its box that have arrived.
  spec is_new = is_allowed and earlier is none
  claim every holder: Text, brick: Brick {
    @withdrawals.has_hold(holder, brick)
      == ((old @withdrawals).has_hold(holder, brick)
        or (is_new and holder == name and corners.has(brick) and @arrivals.row(brick) is not none))
  }

  claim every brick: Brick {
    @withdrawals.is_withdrawn(brick)
      == ((old @withdrawals).is_withdrawn(brick)
        or (is_new and corners.has(brick) and @arrivals.row(brick) is not none))
  }

  // It marks the deliveries that used those, and ends the leases on them, and no others.
  claim @marks_precisely(old self) and @deliveries.keeps_stale_list(old @deliveries)
  claim every padded: Brick {
    if @withdraws_source_of(old self, padded) {
      not @work.has(padded)
    } else {
      @work.same_at(old @work, padded)
    }
  }

  claim if (old self).is_valid() { @is_valid() }

  if not @layout.has(corners.last) { fail Rejection.outside }
  if corners.brick_count() > withdrawals.max_box_bricks { fail Rejection.size }
  if @withdrawals.progress(name) is some(progress) {
    if progress.corners != corners { fail Rejection.conflict }
    return progress
  }

  covered = @layout.block(corners).bricks().filter(brick => @arrivals.has(brick))
  users = @layout.users_of(@withdrawals.add(name, corners, covered))
  @deliveries.mark_stale(users)
  @work.withhold(users)
  @withdrawal(name)
}

// Lifts the holds that the withdrawal still has. After that it has none, so a repeat does nothing.
pub fn State.restore(edit self, name: Name) -> Progress {
  claim succeeds == (@withdrawals.by_name.row(name) is not none)
  claim identical(@withdrawals.by_name, old @withdrawals.by_name)
  claim identical(self, State { ..old self, work: @work, withdrawals: @withdrawals })

  // It ends all of this withdrawal's holds, and no other's.
  claim every holder: Text, brick: Brick {
    @withdrawals.has_hold(holder, brick)
      == ((old @withdrawals).has_hold(holder, brick) and holder != name)
  }

  claim every brick: Brick {
    if @withdrawals.is_withdrawn(brick) { (old @withdrawals).is_withdrawn(brick) }
  }

  // It offers precisely the bricks that become ready, and ends nobody else's lease.
  claim every padded: Brick {
    if @can_deliver(padded) and not (old self).can_deliver(padded) {
      @work.is_released(padded)
    } else {
      @work.same_at(old @work, padded)
    }
  }

  claim if (old self).is_valid() { @is_valid() }

  returned = @withdrawals.lift(name)
  @release_ready(@layout.users_of(returned))
  @withdrawal(name)
}

pub fn State.withdrawal(self, name: Name) -> Progress {
  @withdrawals.progress(name) else fail Rejection.unknown
}

// ## Suggestions

spec fn State.is_missing(self, brick: Brick) -> Bool {
  @layout.has(brick) and not @is_usable(brick)
}

// Whether every other brick that the padded brick has a sample of is usable.
spec fn State.waits_only_for(self, padded: Brick, brick: Brick) -> Bool {
  every source: Brick {
    if @layout.uses(padded, source) { source == brick or @is_usable(source) }
  }
}

// How many padded bricks would become ready if this missing brick arrived.
spec fn State.unlocked_by(self, brick: Brick) -> Int {
  if not @layout.has(brick) { return 0 }
  @layout.neighborhood(brick).bricks().count(padded => @waits_only_for(padded, brick))
}

// This goes through the whole grid, so it takes seconds on the largest.
pub fn State.suggestions(self, count: suggest.Count) -> List<Suggestion> {
  claim result.size <= count and result.all_distinct(it => it.brick)
  claim every later in 0..result.size {
    every i in 0..later { result[i].unlocks >= result[later].unlocks }
  }

  claim every it in result {
    if @is_valid() {
      @is_missing(it.brick) and it.unlocks == @unlocked_by(it.brick)
    }
  }

  // A missing brick is only left out of a full list, in which each one unlocks at least as much.
  claim every brick: Brick {
    if @is_valid() and @is_missing(brick) {
      suggest.has_or_outranks(result, count, brick, @unlocked_by(brick))
    }
  }

  has_arrived = @arrival_flags()
  prove every brick: Brick {
    if @is_valid() and @is_missing(brick) {
      suggest.unlocked_by(@layout, has_arrived, brick) == @unlocked_by(brick)
    }
  } by {
    count_same(
      @layout.neighborhood(brick).bricks(),
      padded => suggest.waits_only_for(@layout, has_arrived, padded, brick),
      padded => @waits_only_for(padded, brick),
    )
  }

  suggest.best(@layout, has_arrived, count)
}

// Returns whether each brick is usable, in the order of `Layout.index_of`.
fn State.arrival_flags(self) -> List<Bool> {
  claim result.size == @layout.brick_count()
  claim every brick: Brick {
    if @is_valid() {
      suggest.is_missing(@layout, result, brick) == @is_missing(brick)
    }
  }

  prove every brick: Brick {
    if @layout.has(brick) { 0 <= @layout.index_of(brick) < @layout.brick_count() }
  } by {
    brick_is_numbered(@layout, brick)
  }

  var has_arrived = List.filled(@layout.brick_count(), false)
  for row in @arrivals.all() {
    invariant every brick: Brick {
      if @is_valid() and @layout.has(brick) {
        has_arrived.get(@layout.index_of(brick))
          == (@is_usable(brick) and _rest.rows_left().get(brick) is none)
      }
    }

    arrived = row.key()
    prove every brick: Brick {
      if @layout.has(brick) and @layout.has(arrived) and brick != arrived {
        @layout.index_of(brick) != @layout.index_of(arrived)
      }
    }

    has_arrived[@layout.index_of(arrived)] = not @withdrawals.is_withdrawn(arrived)
  }

  has_arrived
}

// ## Deliveries

pub fn State.deliver(edit self, brick: Brick) -> DeliveryId {
  // A brick is never delivered early, and never held back.
  claim succeeds == (@layout.has(brick) and (old self).has_every_source(brick))
  claim if succeeds {
    @deliveries.by_id.row(result) == Delivery { brick, is_stale: false }
  }

  // All that it may change is to add that delivery.
  claim if fails { identical(self, old self) }
  claim identical(self, State { ..old self, deliveries: @deliveries })
  claim if succeeds { @deliveries.adds_at_most(old @deliveries, result) }
  claim if (old self).is_valid() { @is_valid() }

  if not @layout.has(brick) { fail Rejection.outside }
  if not @is_ready(brick) { fail Rejection.waiting }
  @deliveries.record(brick)
}

pub fn State.delivery(self, id: DeliveryId) -> Delivery {
  @deliveries.by_id.get(id) else fail Rejection.unknown
}

// Whether these are the padded brick's samples, each as it's stored for the brick that owns it.
spec fn State.is_exact(self, brick: Brick, bytes: [u8]) -> Bool {
  if not @layout.has(brick) { return false }
  region = @layout.padded_region(brick)
  bytes.size == @layout.byte_count(region) and every source: Brick {
    if @layout.uses(brick, source) { @samples.matches(@layout, source, region, bytes) }
  }
}

// Returns none if the delivery has gone stale, since its samples are then gone.
pub fn State.delivered_samples(self, id: DeliveryId) -> List<u8>? {
  claim succeeds == (@deliveries.by_id.row(id) is not none)
  claim if succeeds and @deliveries.by_id.row(id) is some(Delivery { brick, is_stale }) {
    match result {
      none => is_stale
      some(bytes) => not is_stale and @is_exact(brick, bytes)
    }
  }

  // It never looks for samples that aren't there.
  claim if @is_valid() { samples.plane_is_missing never called }

  delivery = @delivery(id)
  if delivery.is_stale { return none }
  @samples.read_padded(@layout, delivery.brick)
}

// ## Analysis

// Delivers a ready brick that nobody has finished or is working on, if there is one.
pub fn State.deliver_next(edit self, now: Moment, lease: Duration) -> DeliveryId? {
  // It gives a current delivery of a brick that's ready and on offer, and leases just that brick.
  claim if succeeds and result is some(id) {
    @deliveries.by_id.row(id) is some(Delivery { brick, is_stale: false })
      and @layout.has(brick)
      and @has_every_source(brick)
      and (old @work).is_on_offer(brick, now)
      and @work.lease_ends(brick) == now + lease
      and @work.differs_only_at(old @work, brick)
      and @deliveries.adds_at_most(old @deliveries, id)
  }

  // It only comes back empty-handed if nothing is on offer, and has then changed nothing.
  claim every brick: Brick {
    if succeeds and (old @work).is_on_offer(brick, now) and now >= Moment.epoch() {
      result is not none
    }
  }

  claim if succeeds and result is none { identical(self, old self) }
  claim identical(self, State { ..old self, deliveries: @deliveries, work: @work })
  claim if (old self).is_valid() { succeeds and @is_valid() }

  brick = try @work.next(now)
  @work.lease(brick, now + lease)
  @deliver(brick)
}

// Brings forward the end of a lease that `deliver_next` gave, unless its brick has since been
// finished, reimaged or leased again.
pub fn State.cut_lease_short(edit self, id: DeliveryId, ends: Moment, sooner: Moment) {
  claim identical(self, State { ..old self, work: @work })
  claim every brick: Brick {
    if @deliveries.by_id.row(id) == Delivery { brick, is_stale: false }
        and (old @work).lease_ends(brick) == ends {
      @work.lease_ends(brick) == min(ends, sooner)
    } else {
      @work.same_at(old @work, brick)
    }
  }

  claim if (old self).is_valid() { @is_valid() }

  Delivery { brick, is_stale } = @delivery(id)
  if not is_stale and @work.lease_ends(brick) == ends and sooner < ends {
    @work.lease(brick, sooner)
  }
}

// Records that a delivery has been analyzed. Work on old samples doesn't count.
pub fn State.finish(edit self, id: DeliveryId) {
  claim succeeds == @deliveries.is_current(id)

  // All that it may change is to take that delivery's brick out of the queue.
  claim if fails { identical(self, old self) }
  claim identical(self, State { ..old self, work: @work })
  claim if succeeds and @deliveries.by_id.row(id) is some(Delivery { brick, .. }) {
    not @work.has(brick) and @work.differs_only_at(old @work, brick)
  }

  claim if (old self).is_valid() { @is_valid() }

  delivery = @delivery(id)
  if delivery.is_stale { fail Rejection.stale }
  @work.finish(delivery.brick)
}
