import sha256
import ./geometry { Brick }
import ./upload

test "a long stale list comes in pages" {
  var state = State()
  brick = Brick { x: 0, y: 0, z: 0 }
  for version in 1..=1_002 {
    state.accept(upload.verify(state.layout, brick, "a", sha256.sha256("a")), :given(version))
    expect state.deliver(brick) == version
  }

  first_page = answer(state, :stale(0))
  expect first_page.starts_with("OK 1000\n1 1 0,0,0\n")
  expect first_page.ends_with("\n1000 1000 0,0,0\n")
  expect answer(state, :stale(1_000)) == "OK 1\n1001 1001 0,0,0\n"
}
