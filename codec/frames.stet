// The outer layer of a checkpoint, which detects damage before anything else reads the bytes.
//
// A checkpoint is the seven bytes "MAGMACP", a version byte, and then frames:
//
//   8 bytes   the size of the payload
//   8 bytes   a checksum
//   payload
//   8 bytes   a checksum
//
// Numbers are little-endian. Each checksum is the CRC-64 (xz's) of all the sizes and payloads so
// far, so it also catches a frame that's lost, repeated or from another checkpoint. It mustn't
// cover the earlier checksums, since a CRC that's followed by itself forgets all that came before.
//
// The size has a checksum of its own, so that a damaged one is never used to wait for more input.

import crc
import ./checksum
import ./input { Input }
import ./refusal { Refusal }
import ./room

const magic = "MAGMACP"
const version: u8 = 1

const checksum_size = 8
const head_size = 8 + checksum_size

// `checksum` is the CRC-64 of these bytes alone, so that the core that made them can work it out.
pub data Payload { bytes: [u8], checksum: u64 }

pub fn Payload.of(bytes: [u8]) -> Payload { Payload { bytes, checksum: crc.crc64(0, bytes) } }

pub type Writer { checksum: u64 }

// Sends the bytes that begin a checkpoint.
pub fn Writer.start<E>(add: fn([u8]) fails E) -> Writer fails E {
  add(concat([magic, [version]]))
  Writer { checksum: 0 }
}

pub fn Writer.put<E>(edit self, payload: Payload, add: fn([u8]) fails E) fails E {
  (head, tail) = @wrap(payload)
  add(head)
  add(payload.bytes)
  add(tail)
}

// Returns the bytes that go before and after the next payload.
fn Writer.wrap(edit self, payload: Payload) -> ([u8; head_size], [u8; checksum_size]) {
  var head = [u8(0); head_size]
  head.store_le64(0, u64(payload.bytes.size))
  @checksum = crc.crc64(@checksum, head[..8])
  head.store_le64(8, @checksum)
  @checksum = checksum.joined(@checksum, payload.checksum, payload.bytes.size)
  (head, @checksum.le_bytes())
}

// Writes a checkpoint to memory, on several cores. The first `size` of the bytes are in use.
pub type Builder { writer: Writer, bytes: List<u8>, size: Size } where size <= bytes.size

// It's quickest if the whole checkpoint takes about `expected_size` bytes.
pub fn Builder.new(expected_size: Size) -> Builder {
  var start = List<u8>(), bytes = room.zeros(expected_size, spare: expected_size / 4)
  writer = Writer.start(more => start.extend(more))
  bytes.grow_to(start.size, 0)
  bytes[..start.size].copy_from(start)
  Builder { writer, bytes, size: start.size }
}

pub fn Builder.put(edit self, payloads: [Payload]) {
  wrappings = payloads.map(payload => @writer.wrap(payload))
  start = @size

  // Each piece has its offset from the start.
  var pieces = List<(Size, [u8])>()
  for k, payload in payloads {
    for piece in [wrappings[k].0[..], payload.bytes, wrappings[k].1[..]] {
      end = @size + piece.size
      pieces.push((@size - start, piece))
      @bytes.grow_to(end, 0)
      @size = end
    }
  }

  // With equal parts, each core mostly gets the block that's in its own cache.
  part_size = (@size - start) / max(payloads.size, 1) + 1
  @bytes[start..@size].parallel_chunks(part_size, (offset, edit part) => {
    for (piece_offset, piece) in pieces {
      at = piece_offset - offset
      (first, end) = (max(at, 0), min(at + piece.size, part.size))
      if first < end { part[first..end].copy_from(piece[first - at..end - at]) }
    }
  })
}

pub fn Builder.finish(take self) -> List<u8> {
  var bytes = take @bytes
  bytes.truncate(@size)
  bytes
}

pub unique type Reader {
  input: Input,
  // Where the next frame begins.
  pub readonly offset: Size,
  // The last checksum in the input before that.
  checksum: u64 = 0,
}

// A frame that has arrived, and whose size has passed its checksum. `so_far` is that checksum.
pub type Frame { pub readonly offset: Size, size: Size, so_far: u64 }

// Reads the bytes that begin a checkpoint. It's either all in `whole`, or all to come from
// `source`.
pub fn Reader.start<E>(source: fn() -> List<u8>? fails E, whole: [u8] = []) -> Reader
    fails E | Refusal {
  var input = Input.of(whole)
  _ = input.fill(magic.size + 1, source)
  first = input.lend(0, min(input.size, magic.size + 1), bytes => bytes.list())
  if not magic.bytes.starts_with(first.first_items(magic.size)) { fail Refusal.not_a_checkpoint }
  found = first.get(magic.size) else fail Refusal.cut_short
  if found != version { fail Refusal.unknown_version(found) }
  Reader { input, offset: magic.size + 1 }
}

// Moves past the next frame, and leaves its payload for `open` to check. Several can be found
// before any is opened. If one of them is damaged, so may the later ones seem to be.
pub fn Reader.find<E>(edit self, source: fn() -> List<u8>? fails E) -> Frame fails E | Refusal {
  offset = @offset
  if not @input.fill(offset + head_size, source) { fail Refusal.cut_short }
  (stated_size, so_far) = @input.lend(offset, head_size, head => {
    (head.load_le64(0), verify(head, 8, @checksum, offset))
  })

  // No input is as long as a size that doesn't fit.
  size = Size.of(stated_size) else fail Refusal.cut_short
  end = offset + head_size + size + checksum_size
  if not @input.fill(end, source) { fail Refusal.cut_short }
  @checksum = @input.lend(end - checksum_size, checksum_size, bytes => bytes.load_le64(0))
  @offset = end
  Frame { offset, size, so_far }
}

// Lends a frame's payload, once it has passed its checksum.
pub inline fn Reader.open<R: Owned>(self, frame: Frame, use: fn([u8]) -> R) -> R fails Refusal {
  @input.lend(frame.offset + head_size, frame.size + checksum_size, bytes => {
    _ = verify(bytes, frame.size, frame.so_far, frame.offset)
    use(bytes[..frame.size])
  })
}

// Lets go of the frames that have been found, which can't be opened after this.
pub fn Reader.release(edit self) { @input.release(@offset) }

// Returns the next frame's payload, once it has passed its checksum.
pub fn Reader.next<E>(edit self, source: fn() -> List<u8>? fails E) -> List<u8> fails E | Refusal {
  frame = @find(source)
  payload = @open(frame, bytes => bytes.list())
  @release()
  payload
}

// Fails unless the input ends here.
pub fn Reader.finish<E>(edit self, source: fn() -> List<u8>? fails E) fails E | Refusal {
  if @input.fill(@offset + 1, source) { fail Refusal.trailing_bytes(@offset) }
}

// Checks the first `size` bytes against the checksum that follows them, and returns that checksum.
fn verify(bytes: [u8], size: Size, so_far: u64, frame_offset: Size) -> u64 fails Refusal {
  claim succeeds
    == (bytes.size >= size + checksum_size
      and bytes.load_le64(size) == crc.crc64(so_far, bytes[..size]))
  claim if succeeds { result == crc.crc64(so_far, bytes[..size]) }

  stored = bytes.le64(size) else fail Refusal.cut_short
  if crc.crc64(so_far, bytes[..size]) != stored { fail Refusal.bad_checksum(frame_offset) }
  stored
}
