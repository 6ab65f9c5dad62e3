fn cube(side: Coordinate) -> Triple { Triple { x: side, y: side, z: side } }

test "the last brick along an axis ends with the volume" {
  layout = Layout(Triple { x: 10, y: 8, z: 1 }, cube(4), cube(1), 2)
  expect layout.brick_count() == 6
  expect layout.byte_count(layout.region(Brick { x: 0, y: 0, z: 0 })) == 4 * 4 * 1 * 2
  expect layout.region(Brick { x: 2, y: 1, z: 0 }).x == Span { start: 8, end: 10 }
  expect not layout.has(Brick { x: 3, y: 0, z: 0 })
  expect not layout.has(Brick { x: 0, y: 2, z: 0 })
  expect not layout.has(Brick { x: 0, y: 0, z: 1 })
}

test "a layout is refused just past each limit" {
  expect Layout(cube(0), cube(4), cube(1), 1) fails :empty_volume
  expect Layout(cube(9), cube(each(0, 257)), cube(0), 1) fails :brick_side
  expect Layout(cube(9), cube(4), cube(5), 1) fails :wide_border

  expect Layout(Triple { x: 256, y: 256, z: 64 }, cube(1), cube(1), 1).brick_count() == max_bricks
  expect Layout(Triple { x: 257, y: 256, z: 64 }, cube(1), cube(1), 1) fails :too_many_bricks
  expect Layout(cube(1 << 20), cube(1), cube(1), 1) fails :too_many_bricks

  expect Layout(cube(999), cube(256), cube(33), 2).largest_padded_bytes() == 322 * 322 * 322 * 2
  expect Layout(cube(999), cube(256), cube(34), 2) fails :padded_brick_too_large
  expect Layout(cube(999), cube(256), cube(0), 3) fails :brick_too_large
}

test "a brick needs 27 bricks in the middle, 8 in a corner, and none along an axis with no border" {
  layout = Layout(cube(12), cube(4), cube(1), 1)
  middle = Brick { x: 1, y: 1, z: 1 }
  expect layout.neighborhood(middle).bricks().size == 27
  expect layout.neighborhood(Brick { x: 2, y: 0, z: 2 }).bricks().size == 8
  expect Layout(cube(12), cube(4), cube(0), 1).neighborhood(middle).bricks() == [middle]

  flat = Layout(cube(12), cube(4), Triple { x: 0, y: 4, z: 0 }, 1)
  expect flat.neighborhood(middle).bricks().map(brick => "{brick}") == ["1,0,1", "1,1,1", "1,2,1"]
}

test "a border is cut off at the edges of the volume" {
  axis = Axis { volume: 9, brick: 4, border: 3 }
  expect axis.padded_span(0) == Span { start: 0, end: 7 }
  expect axis.padded_span(1) == Span { start: 1, end: 9 }
  expect axis.padded_span(2) == Span { start: 5, end: 9 }
}

test "on every small axis, a brick's neighbors are the owners of its padded samples" {
  for volume in 1..=12 {
    for brick in 1..=5 {
      for border in 0..=brick {
        axis = Axis { volume, brick, border }
        for index in 0..axis.brick_count() {
          padded = axis.padded_span(index)
          expect axis.neighbors(index)
            == Span { start: padded.start / brick, end: (padded.end - 1) / brick + 1 }
        }
      }
    }
  }
}
