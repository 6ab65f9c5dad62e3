// Positions and boxes, in samples or in bricks.
import server/store

pub const max_coordinate = 1 << 20
pub type Coordinate = Int where 0 <= it <= max_coordinate

// Three numbers, written as `x,y,z`.
pub data Triple { x: Coordinate, y: Coordinate, z: Coordinate }

pub Triple is Shown {
  fn text(self) -> Text { "{@x},{@y},{@z}" }
}

pub Triple is FromText {
  misfit = "must be X,Y,Z, with no number over 1048576"

  fn read(text: Str) -> Triple? {
    [x, y, z] = text.split(',').list() else return none
    Triple { x: try parse_coordinate(x), y: try parse_coordinate(y), z: try parse_coordinate(z) }
  }
}

fn parse_coordinate(text: Str) -> Coordinate? { Coordinate.of(try text.parse_digits(10)) }

// A brick's position in the grid of bricks. Bricks sort as samples do, by z, then y, then x.
pub data Brick { z: Coordinate, y: Coordinate, x: Coordinate }

pub Brick is Ordered, store.Row

pub Brick is Shown {
  fn text(self) -> Text { "{@x},{@y},{@z}" }
}

// Whether it's further along any axis than the other brick.
pub fn Brick.is_beyond(self, other: Brick) -> Bool { @x > other.x or @y > other.y or @z > other.z }

// The coordinates from `start` up to `end`, which isn't included.
pub data Span { start: Coordinate, end: Coordinate } where start <= end

pub fn Span.size(self) -> Coordinate { @end - @start }

pub fn Span.has(self, at: Int) -> Bool { @start <= at < @end }

// A box of samples.
pub data Region { x: Span, y: Span, z: Span }

pub spec fn Region.has(self, at: Triple) -> Bool { @x.has(at.x) and @y.has(at.y) and @z.has(at.z) }

// Its first sample's position, and then its size.
pub Region is Shown {
  fn text(self) -> Text {
    "{@x.start},{@y.start},{@z.start} {@x.size()},{@y.size()},{@z.size()}"
  }
}

// A box of bricks.
pub data Block { x: Span, y: Span, z: Span }

pub fn Block.has(self, brick: Brick) -> Bool {
  @x.has(brick.x) and @y.has(brick.y) and @z.has(brick.z)
}

pub fn Block.bricks(self) -> List<Brick> {
  claim every brick: Brick { result.has(brick) == @has(brick) }
  claim result.all_distinct(brick => brick)

  var bricks = List<Brick>()
  for z in @z.start..@z.end {
    for y in @y.start..@y.end {
      for x in @x.start..@x.end {
        invariant every brick: Brick {
          bricks.has(brick) == (@has(brick) and (brick.z, brick.y, brick.x) < (z, y, x))
        }

        invariant bricks.all_distinct(brick => brick)

        bricks.push(Brick { x, y, z })
      }
    }
  }

  bricks
}

// A box of bricks as a caller gives it, with both corners included. It may reach past the grid.
pub data Corners { first: Brick, last: Brick } where not first.is_beyond(last)

pub spec fn Corners.has(self, brick: Brick) -> Bool {
  @first.x <= brick.x <= @last.x
    and @first.y <= brick.y <= @last.y
    and @first.z <= brick.z <= @last.z
}

pub fn Corners.brick_count(self) -> Int {
  (@last.x - @first.x + 1) * (@last.y - @first.y + 1) * (@last.z - @first.z + 1)
}
