// The stored data, and the changes that can be made to it.
import server/saved_state
import server/store
import ./geometry { Brick }
import ./layout { Layout }
import ./rejection { Rejection }
import ./samples { Samples }
import ./upload { Checksum, Upload }

// What's known of a brick that has arrived.
pub data Arrival { checksum: Checksum }

pub type State {
  pub readonly layout: Layout = Layout {},
  pub readonly arrivals: store.Table<Brick, Arrival> = store.Table(),
  samples: Samples = Samples(),
}

pub State is store.Tables

pub const database = saved_state.Database<State>.new()

pub State is saved_state.Stored {
  // This runs after every change, and nothing is saved if a rule is broken.
  fn rules(before: State, after: State, edit tx: saved_state.Tx) {
    layout_is_fixed = before.arrivals.size() == 0 or after.layout == before.layout
    tx.guard_rule("the layout never changes once a brick has arrived", layout_is_fixed)
  }
}

// Returns false, and changes nothing, if bricks have already arrived for another layout.
pub fn State.set_layout(edit self, layout: Layout) -> Bool {
  if @arrivals.size() == 0 { @layout = layout }
  @layout == layout
}

// Stores a brick. Sending the same one again changes nothing, so a client can safely retry.
pub fn State.accept(edit self, upload: Upload) {
  arrival = Arrival { checksum: upload.checksum }
  if @arrivals.get(upload.brick) is some(stored) {
    if stored == arrival { return }
    fail Rejection.conflict
  }

  @arrivals.put(upload.brick, arrival)
  @samples.write(@layout, upload.brick, upload.samples)
}

pub fn State.is_ready(self, brick: Brick) -> Bool {
  require @layout.has(brick)

  // A brick is ready exactly when every brick that its padded form has a sample of has arrived.
  claim result == every source: Brick {
    if @layout.uses(brick, source) { @arrivals.row(source) is not none }
  }

  @layout.neighborhood(brick).bricks().all(source => @arrivals.has(source))
}

pub fn State.padded_samples(self, brick: Brick) -> List<u8> {
  if not @layout.has(brick) { fail Rejection.outside }
  if not @is_ready(brick) { fail Rejection.waiting }
  @samples.read_padded(@layout, brick)
}
