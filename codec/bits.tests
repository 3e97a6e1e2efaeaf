import random

fn plain_packed(fields: [u64], sizes: [FieldSize]) -> List<u8> {
  var out = List<u8>(), position = 0
  for i, size in sizes {
    for bit in 0..Int(size) {
      if position % 8 == 0 { out.push(0) }
      out[position / 8] |= u8((fields[i] >> bit) & 1) << (position % 8)
      position += 1
    }
  }

  out
}

// This and `unpacked` start three bytes in, and take the fields in portions.
fn packed(fields: [u64], sizes: [FieldSize], portion: Size) -> List<u8> {
  var out = List.filled(40, u8(9)), position: Size = 24
  for first in 0..sizes.size by portion {
    var some_fields = copy fields[first..].first_items(portion)
    var some_sizes = copy sizes[first..].first_items(portion)
    some_fields.grow_to(some_fields.size.round_up(run_size), 0)
    some_sizes.grow_to(some_fields.size, 0)
    position = pack(some_fields, some_sizes, edit out, position)
  }

  copy out[..position.ceil_div(8)]
}

fn unpacked(bytes: [u8], sizes: [FieldSize], portion: Size) -> List<u64> {
  var fields = List.filled(sizes.size, u64(7)), position: Size = 24
  for first in 0..sizes.size by portion {
    part = sizes[first..].first_items(portion)
    position = unpack(bytes, position, part, edit fields[first..first + part.size], (i, word) => {
      (word >> (63 - part[i])) - (u64(1) << part[i])
    })
  }

  expect position == 24 + sizes.sum(size => Int(size))
  fields
}

fn check_against_plain(sizes: [FieldSize], seed: u64) {
  var rng = random.new(seed)
  fields = sizes.map(size => rng.next() & ((u64(1) << size) - 1))
  expected = concat([[9, 9, 9], plain_packed(fields, sizes)])
  for portion in [70, max_fields] {
    expect packed(fields, sizes, portion) == expected
    expect unpacked(expected, sizes, portion) == fields
  }
}

test "any fields match the plain version, and come back" (sizes: List<FieldSize>, seed: u64) {
  check_against_plain(sizes, seed)
}

test "so do fields of one size, wherever their groups and words end" {
  size = u8(each(0, 1, 8, 31, 32, 56, 62, 63))
  for count in [0, 1, 7, 8, 9, 63, 64, 65, 71, 128, 135] {
    check_against_plain(List<FieldSize>.filled(count, size), u64(count))
  }
}

test "so do stretches of empty, short and long fields" (seed: u64) {
  var rng = random.new(seed), sizes = List<FieldSize>()
  for _ in 0..6 {
    (least, most) = [(0, 0), (0, 2), (0, 63), (61, 63)][rng.below(4)]
    for _ in 0..rng.below(100) { sizes.push(u8(least + rng.below(most - least + 1))) }
  }

  check_against_plain(sizes, seed)
}
