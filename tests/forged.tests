// Files that pass their checksums, and were made to do harm.

import magma { Grid, Refusal, Request, Shape, pack, read_with, select_packed, unpack }
import streams
import ./helpers/forging { forged, header_payload, payloads_of, zero_blocks }

const singles_v1: [u8] = embed "golden/singles-v1.magma"

// Whatever the bytes, they give grids of the sizes in their header, or a refusal that's about their
// meaning. A forged header can also promise more blocks than there are, or fewer.
fn check_forgery(payloads: [List<u8>]) {
  var checkpoint = unpack<u32>(forged(payloads)) catch refusal {
    expect refusal is :malformed(_) | :wrong_precision(_) | :cut_short | :trailing_bytes(_)
    return
  }

  for grid in copy checkpoint.header.grids {
    expect checkpoint.take_grid(grid.name, grid.shape).size == grid.shape.size()
  }
}

test "no flipped bit behind a good checksum can crash the reader" {
  var payloads = payloads_of(singles_v1)
  expect forged(payloads) == singles_v1
  for frame in 0..payloads.size {
    for bit in 0..8 * payloads[frame].size {
      payloads[frame][bit / 8] ^= u8(1) << (bit % 8)
      check_forgery(payloads)
      payloads[frame][bit / 8] ^= u8(1) << (bit % 8)
    }
  }
}

test "nor can other edits" (edits: List<(Bool, u16, u8)>) {
  var payloads = payloads_of(singles_v1)
  for (is_header, at, byte) in edits {
    edit payload = payloads[if is_header { 0 } else { 1 }]
    payload[Int(at) % payload.size] = byte
    check_forgery(payloads)
  }
}

test "nor can edits to a block that's long enough for the vector code" (edits: List<(u16, u8)>) {
  shape = Shape { nx: 20, ny: 10, nz: 7 }
  values = List.filled_by(shape.size(), i => (u32(i) *% 0x9e37_79b9) >> (i / 50))
  original = payloads_of(pack([Grid { name: "T", shape, values }]))
  for (at, byte) in edits {
    // Half of them go in the code's table and lanes.
    var payloads = copy original
    payloads[1][Int(at / 2) % (if at % 2 == 0 { 46 } else { original[1].size })] = byte
    check_forgery(payloads)
  }
}

test "nor can any shape, over blocks that fit them all" (sides: [u16; 3], shifts: [u8; 3]) {
  drawn = List.filled_by(3, k => Int(sides[k] >> (shifts[k] % 16)))
  check_forgery([header_payload(32, drawn)] + zero_blocks(9))
}

test "a frame that makes no sense is refused, with its offset" {
  expect unpack<u32>(forged([[7]])) fails :malformed(8)
  expect unpack<u32>(forged([header_payload(32, [1, 1, 1]), [99]])) fails :malformed(39)

  // This block is fine for a double, but has bits that a single doesn't.
  var payloads =
    payloads_of(pack([Grid { name: "T", shape: Shape { nx: 1, ny: 1, nz: 1 }, values: [u64(1)] }]))
  payloads[0][0] = 32
  expect unpack<u32>(forged(payloads)) fails :malformed(39)
}

test "a header that promises a vast grid doesn't get the memory for it" {
  bytes = forged([header_payload(64, [1 << 26, 1 << 26, 4])] + zero_blocks(1))
  expect unpack<F64>(bytes) fails :cut_short

  var at: Size = 0, values = [1.0; 3]
  expect read_with<F64>(
    () => streams.next_from(bytes, edit at),
    (_, get) => get(edit values),
  ) fails Refusal.cut_short
  expect values == [0.0; 3]
}

test "a vast grid that's cut short is refused, even if all of it was requested" {
  bytes = forged([header_payload(64, [1 << 26, 1 << 26, 16])] + zero_blocks(9))
  vast = Request { name: "T", shape: Shape { nx: 1 << 26, ny: 1 << 26, nz: 16 }, value_type: :f64 }
  expect select_packed(bytes, [vast]) fails :cut_short

  // These come to more than an Int can count.
  expect select_packed(bytes, List.filled(200, vast)) fails :too_large(_)
}

test "listing decodes no block" {
  listing = magma.list_packed(forged([header_payload(32, [1, 1, 1]), [99]]))
  expect listing.grids.map(grid => grid.stored_size) == [25]
}
