// Takes checkpoints apart and makes them by hand, without any of the package's code.

import crc
import leb128

// Where each frame begins, and where the last one ends.
pub fn frame_offsets(bytes: [u8]) -> List<Size> {
  var offsets: List<Size> = [8]
  while offsets[offsets.size - 1] < bytes.size {
    at = offsets[offsets.size - 1]
    offsets.push(at + Int(bytes.load_le64(at)) + 24)
  }

  offsets
}

pub fn payloads_of(bytes: [u8]) -> List<List<u8>> {
  offsets = frame_offsets(bytes)
  List.filled_by(offsets.size - 1, k => copy bytes[offsets[k] + 16..offsets[k + 1] - 8])
}

// Frames any payloads with version 1's checksums, so that they reach the code behind those.
pub fn forged(payloads: [List<u8>]) -> List<u8> {
  var out = concat(["MAGMACP", [1]]), checksum = u64(0)
  for payload in payloads {
    for part in [copy u64(payload.size).le_bytes()[..], payload] {
      checksum = crc.crc64(checksum, part)
      out.extend(part)
      out.extend(checksum.le_bytes())
    }
  }

  out
}

// The same grids and state, as the releases that wrote format version 1 saved them.
pub fn as_version_1(bytes: [u8]) -> List<u8> { forged(payloads_of(bytes)) }

// The payload of a header that has no state, and one grid named T.
pub fn header_payload(bits: u8, sides: [Int]) -> List<u8> {
  var payload: List<u8> = [bits, 0, 1, 'T']
  for side in sides { leb128.put(edit payload, u64(side)) }
  payload
}

// The payloads of blocks whose misses are all zero, which fit a block of any size.
pub fn zero_blocks(count: Size) -> List<List<u8>> { List.filled(count, [64]) }
