import random

fn plain_packed(fields: [u64], sizes: [FieldSize]) -> List<u8> {
  var out = List<u8>(), position = 0
  for i, size in sizes {
    for bit in 0..Int(size) {
      if position % 8 == 0 { out.push(0) }
      out[position / 8] |= u8((fields[i] >> bit) & 1) << (position % 8)
      position += 1
    }
  }

  out
}

fn unpacked(packed: [u8], sizes: [FieldSize]) -> List<u64>? {
  var fields = List.filled(sizes.size, u64(7))
  is_whole = unpack(packed, sizes, edit fields, (i, word) => {
    (word >> (63 - sizes[i])) - (u64(1) << sizes[i])
  })

  if is_whole { fields } else { none }
}

fn check_against_plain(sizes: [FieldSize], seed: u64) {
  var rng = random.new(seed), out: List<u8> = [9, 9, 9]
  fields = sizes.map(size => rng.next() & ((u64(1) << size) - 1))
  packed = plain_packed(fields, sizes)
  pack(fields, sizes, edit out)
  expect out == concat([[9, 9, 9], packed])
  expect unpacked(packed, sizes) == fields
  expect unpacked(packed + [0], sizes) is none
  expect packed.is_empty() or unpacked(packed[1..], sizes) is none
}

test "any fields match the plain version, and come back" (sizes: List<FieldSize>, seed: u64) {
  check_against_plain(sizes, seed)
}

test "so do fields of one size, wherever their groups and words end" {
  size = u8(each(0, 1, 8, 31, 32, 56, 62, 63))
  for count in [0, 1, 7, 8, 9, 63, 64, 65, 71, 128, 135] {
    check_against_plain(List<FieldSize>.filled(count, size), u64(count))
  }
}

test "so do stretches of empty, short and long fields" (seed: u64) {
  var rng = random.new(seed), sizes = List<FieldSize>()
  for _ in 0..6 {
    (least, most) = [(0, 0), (0, 2), (0, 63), (61, 63)][rng.below(4)]
    for _ in 0..rng.below(100) { sizes.push(u8(least + rng.below(most - least + 1))) }
  }

  check_against_plain(sizes, seed)
}
