// The volume's samples, which stay on disk, and the assembly of padded bricks from them.
import server/store
import ./geometry { Brick, Coordinate }
import ./layout { Layout }
import ./rectangle

data Plane { bytes: List<u8> }

// Each z-plane of a brick is a row of its own. That keeps rows small, and a border needs only a few
// planes of the bricks above and below.
pub type Samples { planes: store.Table<(Brick, Coordinate), Plane, store.OnDisk> = store.Table() }

pub Samples is store.Tables

pub fn Samples.new() -> Samples { Samples {} }

pub fn Samples.write(edit self, layout: Layout, brick: Brick, bytes: [u8]) {
  require layout.has(brick), bytes.size == layout.byte_count(layout.region(brick))

  region = layout.region(brick)
  plane_size = layout.plane(region).size()
  for z in region.z.start..region.z.end {
    start = (z - region.z.start) * plane_size
    @planes.put((brick, z), Plane { bytes: copy bytes[start..start + plane_size] })
  }
}

// Every brick in the neighborhood has to have been written.
pub fn Samples.read_padded(self, layout: Layout, brick: Brick) -> List<u8> {
  require layout.has(brick)

  region = layout.padded_region(brick)
  var bytes = List<u8>()
  bytes.reserve(layout.byte_count(region))
  for z in region.z.start..region.z.end { bytes.extend(@read_padded_plane(layout, brick, z)) }

  bytes
}

fn Samples.read_padded_plane(self, layout: Layout, brick: Brick, z: Coordinate) -> List<u8> {
  target = layout.plane(layout.padded_region(brick))
  neighborhood = layout.neighborhood(brick)
  var bytes = List.filled(target.size(), u8(0))
  for y in neighborhood.y.start..neighborhood.y.end {
    for x in neighborhood.x.start..neighborhood.x.end {
      source = Brick { x, y, z: z / layout.z.brick }
      plane = @planes.get((source, z)) else panic("every neighbor has been written")
      rectangle.copy_overlap(edit bytes, target, plane.bytes, layout.plane(layout.region(source)))
    }
  }

  bytes
}
