// Copies between the flat byte lists that hold one plane of a region.
import ./geometry { Coordinate }

// A column is one byte wide, so a sample of several bytes takes several columns.
pub type Column = Int where 0 <= it <= 8 * geometry.max_coordinate

// The right and bottom edges aren't included. Its bytes are stored a row at a time.
pub data Rectangle { left: Column, right: Column, top: Coordinate, bottom: Coordinate }
  where left <= right and top <= bottom

pub fn Rectangle.size(self) -> Int { (@bottom - @top) * (@right - @left) }

fn Rectangle.offset(self, column: Column, row: Coordinate) -> Int {
  (row - @top) * (@right - @left) + (column - @left)
}

// Copies the bytes that the two rectangles share, and leaves the rest of the target alone.
pub fn copy_overlap(edit target: [u8], to: Rectangle, source: [u8], from: Rectangle) {
  require target.size == to.size(), source.size == from.size()

  left = max(to.left, from.left)
  width = min(to.right, from.right) - left
  if width <= 0 { return }

  for row in max(to.top, from.top)..min(to.bottom, from.bottom) {
    write_at = to.offset(left, row)
    read_at = from.offset(left, row)
    target[write_at..write_at + width].copy_from(source[read_at..read_at + width])
  }
}

test "only the overlap is copied" {
  to = Rectangle { left: 1, right: 4, top: 1, bottom: 3 }
  var target = copy "......".bytes
  copy_overlap(edit target, to, "abcdef", Rectangle { left: 0, right: 3, top: 0, bottom: 2 })
  expect target == "ef...."
  copy_overlap(edit target, to, "ghij", Rectangle { left: 3, right: 5, top: 2, bottom: 4 })
  expect target == "ef...g"
  copy_overlap(edit target, to, "kl", Rectangle { left: 5, right: 6, top: 1, bottom: 3 })
  expect target == "ef...g"
}
