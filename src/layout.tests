fn cube(side: Coordinate) -> Triple { Triple { x: side, y: side, z: side } }

test "the last brick along an axis ends with the volume" {
  layout = Layout(Triple { x: 10, y: 8, z: 1 }, cube(4), cube(1), 2)
  expect layout.brick_count() == 6
  expect layout.byte_count(layout.region(Brick { x: 0, y: 0, z: 0 })) == 4 * 4 * 1 * 2
  expect layout.region(Brick { x: 2, y: 1, z: 0 }).x == Span { start: 8, end: 10 }
  expect not layout.has(Brick { x: 3, y: 0, z: 0 })
  expect not layout.has(Brick { x: 0, y: 2, z: 0 })
  expect not layout.has(Brick { x: 0, y: 0, z: 1 })
}

test "a layout is refused just past each limit" {
  expect Layout(cube(0), cube(4), cube(1), 1) fails :empty_volume
  expect Layout(cube(9), cube(each(0, 257)), cube(0), 1) fails :brick_side
  expect Layout(cube(9), cube(4), cube(5), 1) fails :wide_border

  expect Layout(Triple { x: 256, y: 256, z: 64 }, cube(1), cube(1), 1).brick_count() == max_bricks
  expect Layout(Triple { x: 257, y: 256, z: 64 }, cube(1), cube(1), 1) fails :too_many_bricks
  expect Layout(cube(1 << 20), cube(1), cube(1), 1) fails :too_many_bricks

  expect Layout(cube(999), cube(256), cube(33), 2).largest_padded_bytes() == 322 * 322 * 322 * 2
  expect Layout(cube(999), cube(256), cube(34), 2) fails :padded_brick_too_large
  expect Layout(cube(999), cube(256), cube(0), 3) fails :brick_too_large
}
