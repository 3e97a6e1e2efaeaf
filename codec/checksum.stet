// The checksums of a checkpoint. Each covers some bytes and the checksum before them, and so all of
// the checkpoint so far. That catches a frame that's lost, repeated or from another save.
//
// A CRC alone can't do that job. Bytes that end in their own CRC all leave the same one, so it
// can't tell apart two states that hold checkpoints, say, and nor can any checksum that's linear.

import crc
import xxh

// The format's version, which only decides the checksums. Version 1 is still read.
pub type Version = u8 where 1 <= it <= 2

pub const latest: Version = 2

// What the format says that the checksum after these bytes is, if the one before them is `so_far`.
// The first follows 0.
pub spec fn expected(version: u8, so_far: u64, bytes: [u8]) -> u64 {
  opaque

  if version == 1 { return crc.crc64_of(so_far, bytes) }
  xxh.xxh64_spec((xxh.xxh64_spec(bytes, 0) ^ crc.crc64_of(0, bytes)).le_bytes(), so_far)
}

pub fn after(version: Version, so_far: u64, bytes: [u8]) -> u64 {
  claim result == expected(version, so_far, bytes)

  if version == 1 { crc.crc64(so_far, bytes) } else { chained(so_far, digest(bytes)) }
}

// Sums up some bytes by themselves, so that any core can. The CRC-64 (xz's) costs little beside
// XXH64, and notices the changes that cancel out in one of that hash's lanes.
pub fn digest(bytes: [u8]) -> u64 { xxh.xxh64(bytes) ^ crc.crc64(0, bytes) }

// With either argument fixed, this gives a different result for each value of the other. So once
// two saves' checksums differ, no bytes that they go on to share can make them agree again.
pub fn chained(so_far: u64, next_digest: u64) -> u64 {
  xxh.xxh64(next_digest.le_bytes(), seed: so_far)
}
