// These tests break each rule in `State.rules` on purpose, which no request does.
import sha256
import ./upload

const origin = Brick { x: 0, y: 0, z: 0 }

fn State.image(edit self, version: Version) {
  @accept(upload.verify(@layout, origin, "a", sha256.sha256("a")), :given(version))
}

// Returns whether the rules allow this edit, to a volume whose one brick has been delivered,
// withdrawn and then replaced.
fn is_allowed(make_edit: fn(edit State) fails Rejection) -> Bool {
  var before = State()
  before.image(1)
  _ = before.deliver(origin)
  _ = before.withdraw("fold", Corners { first: origin, last: origin })
  before.image(2)

  var after = copy before, tx = saved_state.fake_tx("", Moment.epoch())
  make_edit(edit after)
  saved_state.run_rules(before, after, edit tx)
  tx.broken_rule is none
}

test "the layout can't change under a brick" {
  expect not is_allowed(state => { state.layout = Layout { sample_bytes: 2 } })
}

test "a brick can't be removed, overwritten in place or taken back a version" {
  expect is_allowed(state => state.image(3))
  expect not is_allowed(state => state.arrivals.remove(origin))
  expect not is_allowed(state => {
    state.arrivals.put(origin, Arrival { version: each(1, 2, 4), checksum: [0; 32] })
  })
}

test "a stale delivery can't be forgotten or made current" {
  expect is_allowed(state => { _ = state.deliver(origin) })
  expect not is_allowed(state => { state.deliveries = Deliveries() })
  expect not is_allowed(state => {
    state.deliveries = Deliveries()
    _ = state.deliver(origin)
  })
}

test "a withdrawal's name can't be freed" {
  expect is_allowed(state => { _ = state.restore("fold") })
  expect not is_allowed(state => { state.withdrawals = Withdrawals() })
}
