// Parses the line that begins each request. README.md describes the protocol.
import codec
import ./geometry { Brick, Triple }
import ./layout
import ./upload { Checksum }

type BodySize = Int where 0 <= it <= layout.max_brick_bytes

// The line is followed by `size` bytes of samples.
pub data UploadHeader { brick: Brick, size: BodySize, checksum: Checksum }

pub type Request = upload(UploadHeader) | fetch(Brick) | layout

pub fn parse(line: [u8]) -> Request? {
  match (try line.utf8()).words().list() {
    ["UPLOAD", brick, size, checksum] => :upload(UploadHeader {
      brick: try parse_brick(brick),
      size: try BodySize.of(try size.parse_digits(10)),
      checksum: try parse_checksum(checksum),
    })
    ["FETCH", brick] => :fetch(try parse_brick(brick))
    ["LAYOUT"] => :layout
    else => none
  }
}

fn parse_brick(text: Str) -> Brick? {
  Triple { x, y, z } = try Triple.read(text)
  Brick { x, y, z }
}

fn parse_checksum(text: Str) -> Checksum? {
  bytes = try codec.from_hex(text)
  var checksum = [u8(0); 32]
  if bytes.size != checksum.size { return none }
  checksum.copy_from(bytes)
  checksum
}
