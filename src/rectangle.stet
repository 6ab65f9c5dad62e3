// Copies between the flat byte lists that hold one plane of a region.
import ./geometry { Coordinate }

// A column is one byte wide, so a sample of several bytes takes several columns.
pub type Column = Int where 0 <= it <= 8 * geometry.max_coordinate

// The right and bottom edges aren't included. Its bytes are stored a row at a time.
pub data Rectangle { left: Column, right: Column, top: Coordinate, bottom: Coordinate }
  where left <= right and top <= bottom

pub fn Rectangle.size(self) -> Int { (@bottom - @top) * (@right - @left) }

pub spec fn Rectangle.has(self, column: Int, row: Int) -> Bool {
  @left <= column < @right and @top <= row < @bottom
}

// Where a byte is stored.
pub spec fn Rectangle.position(self, column: Int, row: Int) -> Int {
  (row - @top) * (@right - @left) + (column - @left)
}

pub proof fn position_fits(rectangle: Rectangle, column: Int, row: Int) {
  require rectangle.has(column, row)
  claim 0 <= rectangle.position(column, row) < rectangle.size()
}

fn Rectangle.offset(self, column: Column, row: Coordinate) -> Int {
  claim result == @position(column, row)

  (row - @top) * (@right - @left) + (column - @left)
}

pub spec fn Rectangle.overlaps(self, other: Rectangle) -> Bool {
  max(@left, other.left) < min(@right, other.right)
    and max(@top, other.top) < min(@bottom, other.bottom)
}

// Whether two lists fill their rectangles, and have the same bytes wherever those overlap.
pub spec fn agree(a: [u8], a_area: Rectangle, b: [u8], b_area: Rectangle) -> Bool {
  a.size == a_area.size() and b.size == b_area.size() and every column: Int, row: Int {
    if a_area.has(column, row) and b_area.has(column, row) {
      a.get(a_area.position(column, row)) == b.get(b_area.position(column, row))
    }
  }
}

// Copies the bytes that the two rectangles share, and leaves the rest of the target alone.
pub fn copy_overlap(edit target: [u8], to: Rectangle, source: [u8], from: Rectangle) {
  require target.size == to.size(), source.size == from.size()
  claim every column: Int, row: Int {
    if to.has(column, row) {
      at = to.position(column, row)
      target[at]
        == if from.has(column, row) { source[from.position(column, row)] } else { (old target)[at] }
    }
  }

  claim agree(target, to, source, from)
  claim every other: [u8], area: Rectangle {
    if not area.overlaps(from) and agree(old target, to, other, area) {
      agree(target, to, other, area)
    }
  }

  left = max(to.left, from.left)
  width = min(to.right, from.right) - left
  if width <= 0 { return }

  for row in max(to.top, from.top)..min(to.bottom, from.bottom) {
    invariant every c: Int, r: Int {
      if to.has(c, r) {
        at = to.position(c, r)
        target[at]
          == if from.has(c, r) and r < row { source[from.position(c, r)] } else { (old target)[at] }
      }
    }

    write_at = to.offset(left, row)
    read_at = from.offset(left, row)
    target[write_at..write_at + width].copy_from(source[read_at..read_at + width])
  }
}

test "only the overlap is copied" {
  to = Rectangle { left: 1, right: 4, top: 1, bottom: 3 }
  var target = copy "......".bytes
  copy_overlap(edit target, to, "abcdef", Rectangle { left: 0, right: 3, top: 0, bottom: 2 })
  expect target == "ef...."
  copy_overlap(edit target, to, "ghij", Rectangle { left: 3, right: 5, top: 2, bottom: 4 })
  expect target == "ef...g"
  copy_overlap(edit target, to, "kl", Rectangle { left: 5, right: 6, top: 1, bottom: 3 })
  expect target == "ef...g"
}
