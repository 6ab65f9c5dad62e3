// The check that a brick has to pass before it's stored.
import sha256
import ./geometry { Brick }
import ./layout { Layout }
import ./rejection { Rejection }

// A SHA-256 hash.
pub type Checksum = [u8; 32]

// Only `verify` can make one, so unchecked samples can't reach the store.
pub check Upload { pub brick: Brick, pub samples: [u8], pub checksum: Checksum }

pub fn verify(layout: Layout, brick: Brick, samples: [u8], checksum: Checksum) -> Upload {
  // An upload is accepted exactly when it's a whole, undamaged brick of this volume.
  claim succeeds
    == (layout.has(brick)
      and samples.size == layout.byte_count(layout.region(brick))
      and sha256.sha256(samples) == checksum)
  claim if succeeds {
    result.brick == brick and result.samples == samples and result.checksum == checksum
  }

  if not layout.has(brick) { fail Rejection.outside }
  if samples.size != layout.byte_count(layout.region(brick)) { fail Rejection.size }
  if sha256.sha256(samples) != checksum { fail Rejection.checksum }
  Upload { brick, samples, checksum }
}
