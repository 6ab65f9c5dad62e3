import ./geometry { Coordinate, Triple }

fn grid(x: Coordinate, y: Coordinate, z: Coordinate, border: Coordinate = 1) -> Layout {
  brick = Triple { x: 1, y: 1, z: 1 }
  Layout(Triple { x, y, z }, brick, Triple { x: border, y: border, z: border }, 1)
}

// In the picture, a usable brick is a `#`.
fn ranking(layout: Layout, picture: Str, count: Count) -> List<Text> {
  best(layout, picture.bytes.map(mark => mark == '#'), count).map(it => "{it.brick} {it.unlocks}")
}

test "a hole in the middle comes before one in a corner" {
  picture = ".####" + "#####" + "###.#" + "#####"
  expect ranking(grid(5, 4, 1), picture, 9) == ["3,2,0 9", "0,0,0 4"]
  expect ranking(grid(5, 4, 1), picture, 1) == ["3,2,0 9"]
}

test "when nothing would be unlocked, the brick that gets closest comes first" {
  expect ranking(grid(4, 4, 1), "...." + "...." + "...." + "..##", 2) == ["2,2,0 0", "3,2,0 0"]
}

test "with no border each brick unlocks itself, and a full volume needs nothing" {
  expect ranking(grid(3, 1, 1, border: 0), ".#.", 9) == ["0,0,0 1", "2,0,0 1"]
  expect ranking(grid(3, 1, 1), "###", 9) == []
}

test "following the suggestions from an empty volume unlocks work with the eighth brick" {
  layout = grid(5, 5, 5)
  var usable = List.filled(125, false), unlocked = List<Int>()
  while best(layout, usable, 1).first() is some(suggestion) {
    usable[layout.index_of(suggestion.brick)] = true
    unlocked.push(suggestion.unlocks)
  }

  expect unlocked[..8] == [0, 0, 0, 0, 0, 0, 0, 1]
  expect unlocked.size == 125 and unlocked.sum() == 125
}
