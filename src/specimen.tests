// A whole volume in one list, which says plainly what the server should serve. It's written from
// the spec, and calls none of the server's code.
import random

// Each of these is along x, y and z.
pub type Point = [Int; 3]

pub data Specimen { size: Point, brick: Point, border: Point, sample_bytes: Int, bytes: List<u8> }

pub fn Specimen.new(size: Point, brick: Point, border: Point, sample_bytes: Int) -> Specimen {
  var rng = random.new(1)
  bytes = List.filled_by(size[0] * size[1] * size[2] * sample_bytes, _ => u8(rng.below(256)))
  Specimen { size, brick, border, sample_bytes, bytes }
}

fn along_each_axis(f: fn(Int) -> Int) -> Point { [f(0), f(1), f(2)] }

// Lists the points below `size`, with x changing fastest.
fn points_below(size: Point) -> List<Point> {
  List.filled_by(size[0] * size[1] * size[2], i => {
    [i % size[0], i / size[0] % size[1], i / size[0] / size[1]]
  })
}

pub fn Specimen.bricks(self) -> List<Point> {
  points_below(along_each_axis(axis => @size[axis].ceil_div(@brick[axis])))
}

// The samples that are in a brick or within `border` of it.
fn Specimen.points_near(self, brick: Point, border: Point) -> List<Point> {
  points_below(@size).filter(point => [0, 1, 2].all(axis => {
    -border[axis] <= point[axis] - brick[axis] * @brick[axis] < @brick[axis] + border[axis]
  }))
}

fn Specimen.offset(self, point: Point) -> Int {
  ((point[2] * @size[1] + point[1]) * @size[0] + point[0]) * @sample_bytes
}

fn Specimen.bytes_at(self, points: [Point]) -> List<u8> {
  points.flat_map(point => copy @bytes[@offset(point)..@offset(point) + @sample_bytes])
}

pub fn Specimen.brick_bytes(self, brick: Point) -> List<u8> {
  @bytes_at(@points_near(brick, [0, 0, 0]))
}

pub fn Specimen.padded_bytes(self, brick: Point) -> List<u8> {
  @bytes_at(@points_near(brick, @border))
}

// The bricks that own the samples of a padded brick.
pub fn Specimen.sources(self, brick: Point) -> Set<Point> {
  points = @points_near(brick, @border)
  Set.of(points.map(point => along_each_axis(axis => point[axis] / @brick[axis])))
}

// The first sample of a padded brick, and its size.
pub fn Specimen.padded_box(self, brick: Point) -> (Point, Point) {
  points = @points_near(brick, @border)
  (points[0], along_each_axis(axis => points[points.size - 1][axis] - points[0][axis] + 1))
}

// Changes every byte of one brick.
pub fn Specimen.reimage(edit self, brick: Point) {
  for point in @points_near(brick, [0, 0, 0]) {
    start = @offset(point)
    for at in start..start + @sample_bytes { @bytes[at] = @bytes[at] +% 1 }
  }
}
