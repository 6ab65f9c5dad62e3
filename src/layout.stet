// How the volume is cut into bricks.
import server/store
import ./geometry { Block, Brick, Coordinate, Corners, Region, Span, Triple }
import ./rectangle { Rectangle }

// The spec gives no limits, so these are generous sizes of our own.
const max_brick_side = 256
const max_sample_bytes = 8
const max_bricks = 1 << 22
pub const max_brick_bytes = 32 << 20
const max_padded_bytes = 64 << 20

pub type SampleBytes = Int where 1 <= it <= max_sample_bytes
type VolumeSide = Int where 1 <= it <= geometry.max_coordinate
type BrickSide = Int where 1 <= it <= max_brick_side
type Border = Int where 0 <= it <= max_brick_side

// The sizes along one axis, in samples. The last brick is shorter if the volume ends inside it.
pub data Axis { volume: VolumeSide = 1, brick: BrickSide = 1, border: Border = 0 }
  where border <= brick

fn Axis.of_sizes(volume: Int, brick: Int, border: Int) -> Axis {
  volume_side = VolumeSide.of(volume) else fail InvalidLayout.empty_volume
  brick_side = BrickSide.of(brick) else fail InvalidLayout.brick_side
  if not (0 <= border <= brick_side) { fail InvalidLayout.wide_border }
  Axis { volume: volume_side, brick: brick_side, border }
}

pub fn Axis.brick_count(self) -> Coordinate { @volume.ceil_div(@brick) }

fn Axis.has(self, index: Coordinate) -> Bool { index * @brick < @volume }

fn Axis.span(self, index: Coordinate) -> Span {
  require @has(index)
  claim every at: Coordinate { result.has(at) == (at < @volume and at / @brick == index) }

  Span { start: index * @brick, end: min(index * @brick + @brick, @volume) }
}

// Whether the sample is in the volume, and in the brick or its border.
spec fn Axis.is_near(self, index: Int, at: Int) -> Bool {
  0 <= at < @volume and -@border <= at - index * @brick < @brick + @border
}

fn Axis.padded_span(self, index: Coordinate) -> Span {
  require @has(index)
  claim every at: Int { result.has(at) == @is_near(index, at) }

  own = @span(index)
  Span { start: max(own.start - @border, 0), end: min(own.end + @border, @volume) }
}

// The indexes of the bricks that the padded span reaches into, including its own.
fn Axis.neighbors(self, index: Coordinate) -> Span {
  require @has(index)
  claim every other: Coordinate { result.has(other) == @uses(index, other) }

  reach = if @border > 0 { 1 } else { 0 }
  Span { start: max(index - reach, 0), end: min(index + reach + 1, @brick_count()) }
}

// Whether brick `index` with its border has any sample of brick `other`. The shared samples are
// worked out from the sizes alone, so that this doesn't depend on the code that it judges.
spec fn Axis.uses(self, index: Int, other: Int) -> Bool {
  first_shared = max(index * @brick - @border, other * @brick)
  end_of_shared = min(min((index + 1) * @brick + @border, (other + 1) * @brick), @volume)
  first_shared < end_of_shared
}

// The most samples that a padded brick can have along this axis.
fn Axis.max_padded_side(self) -> Int { min(@brick + 2 * @border, @volume) }

pub data Layout {
  x: Axis = Axis {},
  y: Axis = Axis {},
  z: Axis = Axis {},
  sample_bytes: SampleBytes = 1,
}

pub Layout is store.Row

pub Layout is Shown {
  fn text(self) -> Text {
    "volume={@x.volume},{@y.volume},{@z.volume} brick={@x.brick},{@y.brick},{@z.brick} "
      + "border={@x.border},{@y.border},{@z.border} sample-bytes={@sample_bytes}"
  }
}

pub table InvalidLayout  | message: Literal {
  empty_volume           | "the volume needs at least one sample along each axis"
  brick_side             | "each side of a brick must be from 1 to 256 samples"
  wide_border            | "the border can't be wider than a brick"
  too_many_bricks        | "the volume can't have more than 4194304 bricks"
  brick_too_large        | "a brick can't be over 32 MiB"
  padded_brick_too_large | "a brick with its border can't be over 64 MiB"
}

pub fn Layout.new(
  volume: Triple,
  brick: Triple,
  border: Triple,
  sample_bytes: SampleBytes,
) -> Layout {
  x = Axis.of_sizes(volume.x, brick.x, border.x)
  y = Axis.of_sizes(volume.y, brick.y, border.y)
  z = Axis.of_sizes(volume.z, brick.z, border.z)
  layout = Layout { x, y, z, sample_bytes }
  if layout.brick_count() > max_bricks { fail InvalidLayout.too_many_bricks }
  if x.brick * y.brick * z.brick * sample_bytes > max_brick_bytes {
    fail InvalidLayout.brick_too_large
  }

  if layout.largest_padded_bytes() > max_padded_bytes { fail InvalidLayout.padded_brick_too_large }
  layout
}

pub fn Layout.brick_count(self) -> Int { @x.brick_count() * @y.brick_count() * @z.brick_count() }

// No padded brick of this layout is larger than this.
fn Layout.largest_padded_bytes(self) -> Int {
  @x.max_padded_side() * @y.max_padded_side() * @z.max_padded_side() * @sample_bytes
}

pub fn Layout.has(self, brick: Brick) -> Bool {
  @x.has(brick.x) and @y.has(brick.y) and @z.has(brick.z)
}

// Numbers the bricks from 0, in the order that they sort in.
pub fn Layout.index_of(self, brick: Brick) -> Int {
  (brick.z * @y.brick_count() + brick.y) * @x.brick_count() + brick.x
}

pub fn Layout.brick_at(self, index: Size) -> Brick {
  require index < @brick_count()
  claim @has(result) and @index_of(result) == index

  row = index / @x.brick_count()
  Brick { x: index % @x.brick_count(), y: row % @y.brick_count(), z: row / @y.brick_count() }
}

// Each brick of the volume has a number, and no other brick has that one.
pub proof fn brick_is_numbered(layout: Layout, brick: Brick) {
  require layout.has(brick)
  claim 0 <= layout.index_of(brick) < layout.brick_count()
  claim every other: Brick {
    if layout.has(other) and layout.index_of(other) == layout.index_of(brick) { other == brick }
  }
}

// The samples that belong to the brick itself.
pub fn Layout.region(self, brick: Brick) -> Region {
  require @has(brick)

  Region { x: @x.span(brick.x), y: @y.span(brick.y), z: @z.span(brick.z) }
}

// The brick with its border, cut off at the edges of the volume.
pub fn Layout.padded_region(self, brick: Brick) -> Region {
  require @has(brick)
  claim every at: Triple {
    result.has(at)
      == (@x.is_near(brick.x, at.x) and @y.is_near(brick.y, at.y) and @z.is_near(brick.z, at.z))
  }

  Region { x: @x.padded_span(brick.x), y: @y.padded_span(brick.y), z: @z.padded_span(brick.z) }
}

// Whether the padded brick has any sample of `source`.
pub spec fn Layout.uses(self, padded: Brick, source: Brick) -> Bool {
  @has(padded)
    and @x.uses(padded.x, source.x)
    and @y.uses(padded.y, source.y)
    and @z.uses(padded.z, source.z)
}

// The brick and the neighbors that it touches. Touching is mutual, so these are both the bricks
// that it needs for its border and the padded bricks that need it.
pub fn Layout.neighborhood(self, brick: Brick) -> Block {
  require @has(brick)
  claim every other: Brick { result.has(other) == @uses(brick, other) }
  claim every other: Brick { result.has(other) == @uses(other, brick) }
  claim every other: Brick {
    if result.has(other) { @has(other) }
  }

  Block { x: @x.neighbors(brick.x), y: @y.neighbors(brick.y), z: @z.neighbors(brick.z) }
}

// The padded bricks that have a sample of any of these bricks, in order of z, y and x.
pub fn Layout.users_of(self, sources: [Brick]) -> List<Brick> {
  claim every padded: Brick {
    result.has(padded) == any source in sources { @uses(padded, source) }
  }

  var users = Set<Brick>()
  for done, source in sources {
    invariant every padded: Brick {
      users.has(padded) == any earlier in sources[..done] { @uses(padded, earlier) }
    }

    users.extend(@neighborhood(source).bricks())
  }

  users.keys().sorted()
}

pub fn Layout.block(self, corners: Corners) -> Block {
  require @has(corners.last)
  claim every brick: Brick { result.has(brick) == corners.has(brick) }

  Corners { first, last } = corners
  Block {
    x: Span { start: first.x, end: last.x + 1 },
    y: Span { start: first.y, end: last.y + 1 },
    z: Span { start: first.z, end: last.z + 1 },
  }
}

// No sample of a padded brick is left out: the brick that owns it is one that the padded brick
// uses.
pub proof fn padded_samples_have_sources(layout: Layout, brick: Brick, at: Triple) {
  require layout.has(brick), layout.padded_region(brick).has(at)

  spec owner = Brick {
    x: at.x / layout.x.brick,
    y: at.y / layout.y.brick,
    z: at.z / layout.z.brick,
  }

  claim layout.uses(brick, owner) and layout.has(owner) and layout.region(owner).has(at)
}

// The bytes of any one z-plane of the region.
pub fn Layout.plane(self, region: Region) -> Rectangle {
  Rectangle {
    left: region.x.start * @sample_bytes,
    right: region.x.end * @sample_bytes,
    top: region.y.start,
    bottom: region.y.end,
  }
}

pub proof fn planes_are_apart(layout: Layout, a: Brick, b: Brick) {
  require layout.has(a), layout.has(b), a.x != b.x or a.y != b.y
  claim not layout.plane(layout.region(a)).overlaps(layout.plane(layout.region(b)))
}

pub fn Layout.byte_count(self, region: Region) -> Int { region.z.size() * @plane(region).size() }
