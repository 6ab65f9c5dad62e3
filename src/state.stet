// The stored data, and the rules that every change keeps. The changes are in the parts, by topic.
part state/uploading, state/withdrawing, state/delivering, state/leasing
part state/readiness, state/suggesting, state/guarantees

import server/saved_state
import server/store
import ./deliveries { Deliveries, Delivery, DeliveryId }
import ./geometry { Brick, Corners, Triple }
import ./layout { Layout, brick_is_numbered }
import ./mark { Mark }
import ./rejection { Rejection }
import ./samples { Samples, matching_byte, sample_offset }
import ./suggest { Suggestion }
import ./upload { Checksum, Upload }
import ./withdrawals { Name, Progress, Withdrawals }
import ./work { WorkQueue }

// A brick's first version is 1, and each reimaging adds 1.
pub type Version = Int where it >= 1

// An upload gives its version, or leaves that to the server.
pub type Numbering = given(Version) | auto

// What's known of a brick that has arrived.
pub data Arrival { version: Version, checksum: Checksum }

pub type State {
  pub readonly layout: Layout = Layout {},
  pub readonly arrivals: store.Table<Brick, Arrival> = store.Table(),
  // The checksums of each brick's earlier versions, by which a late retry is known.
  replaced: store.Table<(Brick, Checksum), Mark> = store.Table(),
  samples: Samples = Samples(),
  pub readonly deliveries: Deliveries = Deliveries(),
  pub readonly work: WorkQueue = WorkQueue(),
  pub readonly withdrawals: Withdrawals = Withdrawals(),
}

pub State is store.Tables

pub const database = saved_state.Database<State>.new()

pub fn State.new() -> State { State {} }

pub State is saved_state.Stored {
  // This runs after every change, and nothing is saved if a rule is broken.
  fn rules(before: State, after: State, edit tx: saved_state.Tx) {
    layout_is_fixed = before.arrivals.size() == 0 or after.layout == before.layout
    kept_layout =
      tx.keeps_rule("the layout never changes once a brick has arrived", layout_is_fixed)
    proved require kept_layout

    versions_rise = after.arrivals.all_changes(before.arrivals, (_, was, now) => {
      now is some(arrival) and arrival.version - 1 == (was?.version else 0)
    })

    kept_versions =
      tx.keeps_rule("a brick is only ever replaced by its next version", versions_rise)
    proved require kept_versions

    stale_is_final = after.deliveries.by_id.all_changes(before.deliveries.by_id, (_, was, now) => {
      was is not some(delivery) or now == Delivery { ..delivery, is_stale: true }
    })

    kept_deliveries = tx.keeps_rule("a delivery only ever changes by going stale", stale_is_final)
    proved require kept_deliveries

    names_are_final = after.withdrawals.by_name.all_old_rows(before.withdrawals.by_name, _ => false)
    kept_names = tx.keeps_rule("a withdrawal is never changed or forgotten", names_are_final)
    proved require kept_names

    // These cost nothing at run time. `stet prove` shows that no change can break them.
    if not tx.skips_proof {
      proved require if before.is_valid() { after.is_valid() }
      proved require after.samples_change_only_by_upload(before)
      proved require after.remembers_precisely(before)
      proved require after.marks_precisely(before)
      proved require after.deliveries.keeps_stale_list(before.deliveries)
      proved require after.queues_precisely(before)
      proved require if before.is_valid() { after.holds_precisely(before) }
    }
  }
}

// Returns false, and changes nothing, if bricks have already arrived for another layout.
pub fn State.set_layout(edit self, layout: Layout) -> Bool {
  claim result == (@arrivals.count_in(:all) == 0 or old @layout == layout)
  claim identical(self, State { ..old self, layout: if result { layout } else { old @layout } })
  claim if (old self).is_valid() { @is_valid() }

  if @arrivals.size() == 0 { @layout = layout }
  @layout == layout
}
