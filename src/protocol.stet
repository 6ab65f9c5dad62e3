// Parses the line that begins each request. README.md describes the protocol.
import codec
import ./deliveries { DeliveryId, Position }
import ./geometry { Brick, Corners, Triple }
import ./layout
import ./state { Numbering, Version }
import ./suggest
import ./upload { Checksum }
import ./withdrawals { Name }

type BodySize = Int where 0 <= it <= layout.max_brick_bytes
type WaitSeconds = Int where 0 <= it <= 24 * 60 * 60
type LeaseSeconds = Int where 1 <= it <= 7 * 24 * 60 * 60

// The line is followed by `size` bytes of samples.
pub data UploadHeader { brick: Brick, numbering: Numbering, size: BodySize, checksum: Checksum }

pub type Request =
  | upload(UploadHeader)
  | fetch(Brick)
  | next(wait: Duration, lease: Duration)
  | done(DeliveryId)
  | suggest(suggest.Count)
  | withdraw(Name, Corners)
  | restore(Name)
  | query(Query)

// A request that only looks something up.
pub type Query =
  | layout
  | brick(Brick)
  | delivery(DeliveryId)
  | stale(after: Position)
  | withdrawal(Name)
  | status

pub fn parse(line: [u8]) -> Request? {
  match (try line.utf8()).words().list() {
    ["UPLOAD", brick, version, size, checksum] => :upload(UploadHeader {
      brick: try parse_brick(brick),
      numbering: try parse_numbering(version),
      size: try BodySize.of(try parse_number(size)),
      checksum: try parse_checksum(checksum),
    })
    ["FETCH", brick] => :fetch(try parse_brick(brick))
    ["NEXT", wait, lease] => :next(
      Duration.from_seconds(try WaitSeconds.of(try parse_number(wait))),
      Duration.from_seconds(try LeaseSeconds.of(try parse_number(lease))),
    )
    ["DONE", id] => :done(try parse_id(id))
    ["SUGGEST", count] => :suggest(try suggest.Count.of(try parse_number(count)))
    ["WITHDRAW", name, first, last] => :withdraw(try Name.of(name), try parse_corners(first, last))
    ["RESTORE", name] => :restore(try Name.of(name))
    ["LAYOUT"] => :query(:layout)
    ["BRICK", brick] => :query(:brick(try parse_brick(brick)))
    ["DELIVERY", id] => :query(:delivery(try parse_id(id)))
    ["STALE", after] => :query(:stale(try Position.of(try parse_number(after))))
    ["WITHDRAWAL", name] => :query(:withdrawal(try Name.of(name)))
    ["STATUS"] => :query(:status)
    else => none
  }
}

fn parse_number(text: Str) -> Int? { Int.of(try text.parse_digits(10)) }

fn parse_numbering(text: Str) -> Numbering? {
  if text == "auto" { :auto } else { :given(try Version.of(try parse_number(text))) }
}

fn parse_id(text: Str) -> DeliveryId? { DeliveryId.of(try parse_number(text)) }

fn parse_brick(text: Str) -> Brick? {
  Triple { x, y, z } = try Triple.read(text)
  Brick { x, y, z }
}

fn parse_corners(first_text: Str, last_text: Str) -> Corners? {
  first = try parse_brick(first_text)
  last = try parse_brick(last_text)
  if first.is_beyond(last) { return none }
  Corners { first, last }
}

fn parse_checksum(text: Str) -> Checksum? {
  bytes = try codec.from_hex(text)
  var checksum = [u8(0); 32]
  if bytes.size != checksum.size { return none }
  checksum.copy_from(bytes)
  checksum
}
