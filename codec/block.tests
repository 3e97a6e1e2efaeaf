import random

fn encoded(misses: [u64]) -> List<u8> {
  var encoder = Encoder.new()
  encode_next(edit encoder, misses, max_misses)
}

fn encode_next(
  edit encoder: Encoder,
  misses: [u64],
  portion: Size,
  min_shift: Shift = 0,
) -> List<u8> {
  encoder.begin(misses.size, min_shift)
  var done: Size = 0
  while done < misses.size {
    expect not encoder.is_finished()
    encoder.add(min(portion, misses.size - done), (edit room) => {
      room.copy_from(misses[done..done + room.size])
      done += room.size
    })
  }

  expect encoder.is_finished()
  copy encoder.block()
}

fn decoded(input: [u8], count: Size, min_shift: Shift = 0) -> List<u64>? {
  var misses = List.filled(count, u64(7))
  if decode(input, min_shift, edit misses) { misses } else { none }
}

// A round trip would still pass if both directions shared a mistake, so this follows the format one
// bit at a time.
fn plain_encoded(misses: [u64]) -> List<u8> {
  if misses.all(miss => miss == 0) { return [64] }
  var shift = 0
  while misses.all(miss => (miss >> shift) & 1 == 0) { shift += 1 }

  var lengths = List<Symbol>(), bits = List<u8>()
  for miss in misses {
    shifted = i128(Int.wrap(miss)) / (i128(1) << shift)
    var code = if shifted < 0 { -2 * shifted - 1 } else { 2 * shifted }, length = u8(0)
    while code > 0 {
      if code > 1 { bits.push(u8(code % 2)) }
      code /= 2
      length += 1
    }

    lengths.push(length)
  }

  var out: List<u8> = [u8(shift)]
  huffman.encode(lengths, edit out)
  for i, bit in bits {
    if i % 8 == 0 { out.push(0) }
    out[out.size - 1] |= bit << (i % 8)
  }

  out
}

fn check_round_trip(misses: [u64]) {
  bytes = encoded(misses)
  expect bytes == plain_encoded(misses)
  expect decoded(bytes, misses.size) == misses
}

test "the format, worked by hand" {
  // Shifted by 2, the misses are 3, -1 and 2, whose codes are 110, 1 and 100 in binary.
  var expected: List<u8> = [2]
  huffman.encode([3, 1, 3], edit expected)
  expect encoded([12, u64.wrap(-4), 8]) == expected + [0b00_10]
  expect encoded([0, 0, 0]) == [64] and decoded([64], 3) == [0, 0, 0]
}

test "any misses match the plain version, and come back" (misses: List<u64>) {
  check_round_trip(misses)
}

test "misses of mixed lengths come back, at any shift" (seed: u64, shift: Shift) {
  var rng = random.new(seed)
  check_round_trip(List.filled_by(200, _ => {
    u64.wrap(Int.wrap(rng.next()) >> rng.below(64)) <<% shift
  }))
}

test "the longest miss comes back from every position in a word" {
  before = u64(1) << each(0..64)
  check_round_trip([before, 1 << 63, (1 << 63) - 1, u64.max_value()])
}

test "a full block of noise grows by less than one part in a thousand" {
  var rng = random.new(1)
  misses = List.filled_by(max_misses, _ => rng.next())
  bytes = encoded(misses)
  expect bytes.size < 8 * max_misses * 1001 / 1000
  expect decoded(bytes, max_misses) == misses
}

test "a block of the wrong size is refused" {
  bytes = encoded([1000, 1 << 40, 5])
  for size in 0..bytes.size { expect decoded(bytes[..size], 3) is none }
  expect decoded(bytes + [0], 3) is none
  expect decoded([64, 0], 3) is none
}

test "a shift that's too large or too small is refused" {
  var bytes = encoded([1 << 31])
  expect decoded(bytes, 1, min_shift: 31) == [1 << 31]
  expect decoded(bytes, 1, min_shift: 32) is none
  bytes[0] = 65
  expect decoded(bytes, 1) is none
}

test "one encoder matches the plain version, however late each block's shift is settled" {
  var rng = random.new(1), encoder = Encoder.new()
  portion = each(1, 1000, 5000)
  for (size, first_odd) in [(3100, 0), (3000, 1500), (70, 70), (2048, 2047), (2100, 2100), (1, 0)] {
    misses = List.filled_by(size, i => {
      if i == first_odd { 1 << 8 } else { (rng.next() >> rng.below(64)) <<% 11 }
    })

    bytes = encode_next(edit encoder, misses, portion, min_shift: 8)
    expect bytes == plain_encoded(misses) and decoded(bytes, size) == misses
    expect encode_next(edit encoder, List.filled(size, 0), portion, min_shift: 8) == [64]
  }
}
