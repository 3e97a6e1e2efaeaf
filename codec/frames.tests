import crc
import xxh
import /tests/helpers/sources { trickle }

type ChunkSize = Int where 1 <= it <= 50

fn framed(payloads: [List<u8>]) -> List<u8> {
  var out = List<u8>()
  var writer = Writer.start(bytes => out.extend(bytes))
  for payload in payloads { writer.put(Payload.of(payload), bytes => out.extend(bytes)) }
  out
}

fn unframed(input: [u8], count: Size, chunk_size: ChunkSize = 50) -> List<List<u8>> {
  var at: Size = 0, payloads = List<List<u8>>()
  var reader = Reader.start(() => trickle(input, edit at, chunk_size))
  for _ in 0..count {
    payloads.push(reader.next(() => trickle(input, edit at, chunk_size)))
  }

  reader.finish(() => trickle(input, edit at, chunk_size))
  payloads
}

// Each frame of this takes 26 bytes, so they begin at 8, 34 and 60.
fn three_frames(first: u8 = 1) -> List<u8> { framed([[first, 2], [3, 4], [5, 6]]) }

test "the format, worked by hand" {
  size = u64(2).le_bytes()
  first = xxh.xxh64((xxh.xxh64(size) ^ crc.crc64(0, size)).le_bytes(), 0)
  second = xxh.xxh64((xxh.xxh64([7, 9]) ^ crc.crc64(0, [7, 9])).le_bytes(), first)
  expect framed([[7, 9]])
    == concat(["MAGMACP", [2], size, first.le_bytes(), [7, 9], second.le_bytes()])
}

test "version 1, worked by hand" {
  size = u64(2).le_bytes()
  bytes = concat([
    "MAGMACP",
    [1],
    size,
    crc.crc64(0, size).le_bytes(),
    [7, 9],
    crc.crc64(0, concat([size, [7, 9]])).le_bytes(),
  ])
  expect unframed(bytes, 1) == [[7, 9]]
}

test "frames come back, however they arrive" (payloads: List<List<u8>>, chunk_size: ChunkSize) {
  expect unframed(framed(payloads), payloads.size, chunk_size) == payloads
}

test "input that's cut short anywhere is refused" {
  bytes = three_frames()
  for size in 0..bytes.size { expect unframed(bytes[..size], 3) fails Refusal.cut_short }
}

test "any flipped bit is refused, and blamed on its frame" {
  for at in 0..three_frames().size {
    for bit in 0..8 {
      var bytes = three_frames()
      bytes[at] ^= u8(1) << bit
      expected: Refusal = match at {
        0..=6 => :not_a_checkpoint
        7 => :unknown_version(bytes[7])
        else => :bad_checksum(at - (at - 8) % 26)
      }

      refusal: Refusal? = {
        _ = unframed(bytes, 3)
        none
      } catch e {
        some(e)
      }

      expect refusal == expected
    }
  }
}

test "a frame that's lost, repeated or from another checkpoint is refused" {
  bytes = three_frames()
  expect unframed(concat([bytes[..34], bytes[60..]]), 2) fails Refusal.bad_checksum(34)
  expect unframed(concat([bytes[..60], bytes[34..]]), 4) fails Refusal.bad_checksum(60)
  expect unframed(concat([three_frames(9)[..34], bytes[34..]]), 3) fails Refusal.bad_checksum(34)
}

test "bytes after the last frame are refused" {
  expect unframed(three_frames() + [0], 3) fails Refusal.trailing_bytes(86)
}

test "a huge size with a good checksum only finds the input's end" {
  size = each(u64(1) << 56, u64.max_value()).le_bytes()
  version: Version = each(1, 2)
  bytes = concat([magic, [version], size, checksum.after(version, 0, size).le_bytes(), "more"])
  expect unframed(bytes, 1) fails Refusal.cut_short
}
