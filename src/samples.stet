// The volume's samples, which stay on disk, and the assembly of padded bricks from them.
import server/store
import ./geometry { Brick, Coordinate, Region, Triple }
import ./layout { Layout, planes_are_apart }
import ./rectangle { Rectangle }

data Plane { bytes: List<u8> }

// Each z-plane of a brick is a row of its own. That keeps rows small, and a border needs only a few
// planes of the bricks above and below.
pub type Samples { planes: store.Table<(Brick, Coordinate), Plane, store.OnDisk> = store.Table() }

pub Samples is store.Tables

pub fn Samples.new() -> Samples { Samples {} }

// Whether every plane of the brick is stored, and is of the right size.
pub spec fn Samples.has(self, layout: Layout, brick: Brick) -> Bool {
  layout.has(brick) and every z: Coordinate {
    if layout.region(brick).z.has(z) {
      @planes.row((brick, z)) is some(plane)
        and plane.bytes.size == layout.plane(layout.region(brick)).size()
    }
  }
}

// Whether `bytes`, as the samples of `region`, has what's stored for `source` wherever they
// overlap.
pub spec fn Samples.matches(
  self,
  layout: Layout,
  source: Brick,
  region: Region,
  bytes: [u8],
) -> Bool {
  layout.has(source) and every z: Coordinate {
    if region.z.has(z) and layout.region(source).z.has(z) {
      size = layout.plane(region).size()
      start = (z - region.z.start) * size
      0 <= start
        and start + size <= bytes.size
        and @plane_matches(layout, source, z, layout.plane(region), bytes[start..start + size])
    }
  }
}

spec fn Samples.plane_matches(
  self,
  layout: Layout,
  source: Brick,
  z: Coordinate,
  area: Rectangle,
  bytes: [u8],
) -> Bool {
  layout.has(source)
    and @planes.row((source, z)) is some(plane)
    and rectangle.agree(bytes, area, plane.bytes, layout.plane(layout.region(source)))
}

// Where a sample's first byte is, as README.md has it: x changes fastest, then y, then z.
pub spec fn sample_offset(layout: Layout, region: Region, at: Triple) -> Int {
  row = (at.z - region.z.start) * (region.y.end - region.y.start) + (at.y - region.y.start)
  (row * (region.x.end - region.x.start) + (at.x - region.x.start)) * layout.sample_bytes
}

// The stored byte for a sample of this brick, counting from the sample's first.
pub spec fn Samples.byte(self, layout: Layout, brick: Brick, at: Triple, byte: Int) -> u8? {
  if not layout.has(brick) { return none }
  plane = try @planes.row((brick, at.z))
  plane.bytes.get(
    layout.plane(layout.region(brick)).position(at.x * layout.sample_bytes + byte, at.y)
  )
}

// This says what `matches` means for one byte, without the code's rectangles and planes.
pub proof fn matching_byte(
  samples: Samples,
  layout: Layout,
  source: Brick,
  region: Region,
  bytes: [u8],
  at: Triple,
  byte: Int,
) {
  require samples.matches(layout, source, region, bytes)
  require region.has(at), layout.region(source).has(at), 0 <= byte < layout.sample_bytes
  claim bytes.get(sample_offset(layout, region, at) + byte) is some(value)
    and samples.byte(layout, source, at, byte) == value

  spec area = layout.plane(region)
  spec column = at.x * layout.sample_bytes + byte
  prove area.has(column, at.y) and layout.plane(layout.region(source)).has(column, at.y)
  rectangle.position_fits(area, column, at.y)
}

pub spec fn Samples.same_at(self, before: Samples, brick: Brick) -> Bool {
  every z: Coordinate {
    identical(@planes.row((brick, z)), before.planes.row((brick, z)))
  }
}

pub spec fn Samples.differs_only_at(self, before: Samples, brick: Brick) -> Bool {
  every other: Brick { other == brick or @same_at(before, other) }
}

pub fn Samples.write(edit self, layout: Layout, brick: Brick, bytes: [u8]) {
  require layout.has(brick), bytes.size == layout.byte_count(layout.region(brick))
  claim @matches(layout, brick, layout.region(brick), bytes)
  claim @has(layout, brick)
  claim @differs_only_at(old self, brick)

  region = layout.region(brick)
  plane_size = layout.plane(region).size()
  for z in region.z.start..region.z.end {
    invariant every done: Coordinate {
      if region.z.start <= done < z {
        at = (done - region.z.start) * plane_size
        0 <= at
          and at + plane_size <= bytes.size
          and @planes.row((brick, done)) is some(plane)
          and plane.bytes == bytes[at..at + plane_size]
      }
    }

    start = (z - region.z.start) * plane_size
    @planes.put((brick, z), Plane { bytes: copy bytes[start..start + plane_size] })
  }
}

// Every brick in the neighborhood has to have been written.
pub fn Samples.read_padded(self, layout: Layout, brick: Brick) -> List<u8> {
  require layout.has(brick)
  claim result.size == layout.byte_count(layout.padded_region(brick))
  claim every source: Brick {
    if layout.uses(brick, source) {
      @matches(layout, source, layout.padded_region(brick), result)
    }
  }

  region = layout.padded_region(brick)
  spec area = layout.plane(region)
  var bytes = List<u8>()
  bytes.reserve(layout.byte_count(region))
  for z in region.z.start..region.z.end {
    invariant bytes.size == (z - region.z.start) * area.size()
    invariant every source: Brick, done: Coordinate {
      if layout.uses(brick, source)
          and layout.has(source)
          and region.z.start <= done < z
          and layout.region(source).z.has(done) {
        at = (done - region.z.start) * area.size()
        0 <= at
          and at + area.size() <= bytes.size
          and @plane_matches(layout, source, done, area, bytes[at..at + area.size()])
      }
    }

    bytes.extend(@read_padded_plane(layout, brick, z))
  }

  bytes
}

fn Samples.read_padded_plane(self, layout: Layout, brick: Brick, z: Coordinate) -> List<u8> {
  require layout.has(brick)
  claim result.size == layout.plane(layout.padded_region(brick)).size()
  claim every source: Brick {
    if layout.uses(brick, source) and layout.has(source) and layout.region(source).z.has(z) {
      @plane_matches(layout, source, z, layout.plane(layout.padded_region(brick)), result)
    }
  }

  target = layout.plane(layout.padded_region(brick))
  neighborhood = layout.neighborhood(brick)
  layer = z / layout.z.brick
  var bytes = List.filled(target.size(), u8(0))
  for y in neighborhood.y.start..neighborhood.y.end {
    invariant every done: Brick {
      if layout.has(done)
          and done.z == layer
          and neighborhood.x.has(done.x)
          and neighborhood.y.start <= done.y < y {
        @plane_matches(layout, done, z, target, bytes)
      }
    }

    for x in neighborhood.x.start..neighborhood.x.end {
      invariant every done: Brick {
        if layout.has(done)
            and done.z == layer
            and neighborhood.x.has(done.x)
            and neighborhood.y.start <= done.y
            and (done.y, done.x) < (y, x) {
          @plane_matches(layout, done, z, target, bytes)
        }
      }

      source = Brick { x, y, z: layer }
      plane = @planes.get((source, z)) else plane_is_missing()

      // No other brick of this layer has these bytes, so the earlier copies are left alone.
      prove every other: Brick {
        if layout.has(source) and layout.has(other) and (other.x != x or other.y != y) {
          not layout.plane(layout.region(other)).overlaps(layout.plane(layout.region(source)))
        }
      } by {
        planes_are_apart(layout, other, source)
      }

      rectangle.copy_overlap(edit bytes, target, plane.bytes, layout.plane(layout.region(source)))
    }
  }

  bytes
}

// This has a name so that `State.delivered_samples` can claim that it's never reached.
pub fn plane_is_missing() -> never { panic("every neighbor has been written") }
