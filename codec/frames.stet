// The outer layer of a checkpoint, which detects damage before anything else reads the bytes.
//
// A checkpoint is the seven bytes "MAGMACP", a version byte, and then frames:
//
//   8 bytes   the size of the payload
//   8 bytes   a checksum
//   payload
//   8 bytes   a checksum
//
// Numbers are little-endian. Each checksum is the CRC-64 (xz's) of all the sizes and payloads so
// far, so it also catches a frame that's lost, repeated or from another checkpoint. It mustn't
// cover the earlier checksums, since a CRC that's followed by itself forgets all that came before.
//
// The size has a checksum of its own, so that a damaged one is never used to wait for more input.

import crc
import streams
import ./refusal { Refusal }

const magic = "MAGMACP"
const version: u8 = 1

const checksum_size = 8
const head_size = 8 + checksum_size

pub type Writer { checksum: u64 }

// Sends the bytes that begin a checkpoint.
pub fn Writer.start<E>(add: fn([u8]) fails E) -> Writer fails E {
  add(concat([magic, [version]]))
  Writer { checksum: 0 }
}

pub fn Writer.put<E>(edit self, payload: [u8], add: fn([u8]) fails E) fails E {
  @put_checked(u64(payload.size).le_bytes(), add)
  @put_checked(payload, add)
}

fn Writer.put_checked<E>(edit self, bytes: [u8], add: fn([u8]) fails E) fails E {
  @checksum = crc.crc64(@checksum, bytes)
  add(bytes)
  add(@checksum.le_bytes())
}

pub unique type Reader { input: streams.Buffer, checksum: u64 }

// Reads the bytes that begin a checkpoint.
pub fn Reader.start<E>(source: fn() -> List<u8>? fails E) -> Reader fails E | Refusal {
  var input = streams.Buffer.new()
  _ = input.fill(magic.size + 1, source)
  if not magic.bytes.starts_with(input.buffered().first_items(magic.size)) {
    fail Refusal.not_a_checkpoint
  }

  found = input.buffered().get(magic.size) else fail Refusal.cut_short
  if found != version { fail Refusal.unknown_version(found) }
  input.skip(magic.size + 1)
  Reader { input, checksum: 0 }
}

// Where the next frame begins.
pub fn Reader.offset(self) -> Size { @input.position() }

// Returns the next frame's payload, once it has passed its checksum.
pub fn Reader.next<E>(edit self, source: fn() -> List<u8>? fails E) -> edit [u8] fails E | Refusal {
  offset = @offset()
  _ = @input.fill(head_size, source)
  @checksum = verify(@input.buffered(), 8, @checksum, offset)
  stated_size = @input.read(head_size).load_le64(0)

  // No input is as long as a size that doesn't fit.
  size = Size.of(stated_size) else fail Refusal.cut_short
  _ = @input.fill(size + checksum_size, source)
  @checksum = verify(@input.buffered(), size, @checksum, offset)
  @input.read(size + checksum_size)[..size]
}

// Fails unless the input ends here.
pub fn Reader.finish<E>(edit self, source: fn() -> List<u8>? fails E) fails E | Refusal {
  if @input.fill(1, source) > 0 { fail Refusal.trailing_bytes(@offset()) }
}

// Checks the first `size` bytes against the checksum that follows them, and returns that checksum.
fn verify(bytes: [u8], size: Size, so_far: u64, frame_offset: Size) -> u64 fails Refusal {
  claim succeeds
    == (bytes.size >= size + checksum_size
      and bytes.load_le64(size) == crc.crc64(so_far, bytes[..size]))
  claim if succeeds { result == crc.crc64(so_far, bytes[..size]) }

  stored = bytes.le64(size) else fail Refusal.cut_short
  if crc.crc64(so_far, bytes[..size]) != stored { fail Refusal.bad_checksum(frame_offset) }
  stored
}
