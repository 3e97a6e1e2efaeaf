// Packs fields of up to 63 bits end to end, lowest bit first, and reads them back.
//
// Where a field goes depends on all those before it, so a plain loop takes them one at a time. This
// first lays them all out, by a running sum of their sizes, and then moves eight at a time.

import masks
import cpu/simd512
import ./lanes { Lanes }

pub const max_fields = 1 << 14

pub type FieldSize = u8 where it < 64

// Where the fields fall in a stream of 64-bit words.
type Layout {
  // How far to rotate each field, which follows from its place in its word.
  turns: [FieldSize; max_fields] = [0; max_fields],
  // A bit for each field, which is set if the field reaches the end of its word.
  word_ends: [u8; max_fields / 8] = [0; max_fields / 8],
}

// Adds the fields to `out`, padded with zeros to a whole byte. Each has to fit in its size.
//
// A field that's rotated by its offset has its bits in their places, in this word and the next. The
// fields don't overlap, so a word is the XOR of its parts. This stores a running XOR of all the
// parts at the end of each word, and then takes the differences.
pub simd fn pack(fields: [u64], sizes: [FieldSize], edit out: List<u8>) {
  require fields.size == sizes.size <= max_fields

  simd512.enable()
  var layout = Layout {}
  size = layout.fill(sizes, (end, size) => (end -% size) & 63).ceil_div(8)
  start = out.size
  out.grow_by(size + 64, 0)
  edit words = out[start..]

  var at: Size = 0, sums: Lanes = [0; 8]
  for group in 0..fields.size / 8 {
    row = lanes.of(k => fields[8 * group + k])
    offsets = lanes.of(k => layout.turns[8 * group + k])
    rotated = lanes.of(k => row[k].rotate_left(Int(offsets[k])))
    sums = lanes.running(rotated, sums, (a, b) => a ^ b)
    at_word_end = lanes.of(k => sums[k] ^ rotated[k] ^ (row[k] <<% Int(offsets[k])))
    ends = layout.word_ends[group]
    store(edit words, at, picked(at_word_end, set_bits[ends]))
    at += 8 * ends.count_ones()
  }

  var sum = sums[7]
  for i in fields.size / 8 * 8..fields.size {
    offset = layout.turns[i]
    words.store_le64(at, sum ^ (fields[i] <<% offset))
    sum ^= fields[i].rotate_left(offset)
    if offset + sizes[i] >= 64 { at += 8 }
  }

  words.store_le64(at, sum)
  take_differences(edit words)
  out.truncate(start + size)
}

// Reads fields of the given sizes into `out`, unless they don't end in the last byte of `packed`.
// `finish` gets an index, and a word whose top bit is set and has that field just below it. The
// word's lower bits come from the earlier fields.
pub inline fn unpack(
  packed: [u8],
  sizes: [FieldSize],
  edit out: [u64],
  finish: fn(Size, u64) -> u64,
) -> Bool {
  require out.size == sizes.size <= max_fields

  var layout = Layout {}
  if layout.fill(sizes, (end, _) => 63 - end).ceil_div(8) != packed.size { return false }

  // A field's bits are in the word where it ends and the one before, which is where `at` points.
  var at = -8, group: Size = 0, edge = [u8(0); 2 * reach]
  while group < out.size / 8 {
    // A group reads whole vectors, so at either end of the input it reads from a padded copy.
    is_inside = 0 <= at <= packed.size - reach
    if not is_inside { copy_padded(packed, at, edit edge) }
    window = if is_inside { packed[at..] } else { edge[..] }
    var used: Size = 0
    while group < out.size / 8 and used + reach <= window.size {
      ends = layout.word_ends[group]

      // A row has only eight words to pick from, so they're counted from the first field's.
      first = used + 8 * Int(ends & 1)
      low = picked(load(window, first), bits_up_to[ends & 0xfe])
      high = picked(load(window, first + 8), bits_up_to[ends & 0xfe])
      for k in 0..8 {
        i = 8 * group + k
        out[i] = finish(i, joined(low[k], high[k], layout.turns[i]))
      }

      used += 8 * ends.count_ones()
      group += 1
    }

    at += used
  }

  if out.size % 8 != 0 {
    copy_padded(packed, at, edit edge)
    for k in 0..out.size % 8 {
      (i, word) = (8 * group + k, Int(bits_up_to[layout.word_ends[group]][k]))
      out[i] =
        finish(i, joined(edge.load_le64(8 * word), edge.load_le64(8 * word + 8), layout.turns[i]))
    }
  }

  true
}

// How many bytes a group of eight fields may read.
const reach = 80

// Shifts a pair of words up by `turn` bits, and returns the high one with its top bit set.
inline fn joined(low: u64, high: u64, turn: FieldSize) -> u64 {
  mask = u64.max_value() >> turn
  ((high & mask) | (low & ~mask)).rotate_left(turn) | (1 << 63)
}

// Copies the bytes from `at` on, with zeros for those that are outside `bytes`.
fn copy_padded(bytes: [u8], at: Int, edit out: [u8]) {
  out.fill(0)
  (first, end) = (max(at, 0), min(at + out.size, bytes.size))
  if first < end { out[first - at..end - at].copy_from(bytes[first..end]) }
}

// Lays out the fields, and returns their total size. `turn_of` gets the offset of a field's end in
// its word, and its size. Only remainders by 64 matter, so the sums are left to wrap in their
// bytes.
inline fn Layout.fill(
  edit self,
  sizes: [FieldSize],
  turn_of: fn(FieldSize, u8) -> FieldSize,
) -> Int {
  require sizes.size <= max_fields

  var words = 0, before = [u8(0); 64], last: [FieldSize; 64] = [0; 64]
  last[..sizes.size % 64].copy_from(sizes.last_items(sizes.size % 64))
  for run in 0..sizes.size.ceil_div(64) {
    source = if run < sizes.size / 64 { sizes[64 * run..64 * run + 64] } else { last[..] }
    var row = [u8(0); 64], ends = [u8(0); 64]
    for k in 0..64 { row[k] = source[k] }
    sums = running_sums(row)
    for k in 0..64 { ends[k] = (sums[k] +% before[63]) & 63 }
    for k in 0..64 { @turns[64 * run + k] = turn_of(ends[k], row[k]) }
    word_ends = masks.bitmask_x64(k => ends[k] < row[k])
    @word_ends.store_le64(8 * run, word_ends)
    words += word_ends.count_ones()
    for k in 0..64 { before[k] = ends[k] }
  }

  64 * words + before[63]
}

inline fn running_sums(row: [u8; 64]) -> [u8; 64] {
  eights = plus_moved_up(plus_moved_up(plus_moved_up(row, 1), 2), 4)
  plus_moved_up(plus_moved_up(plus_moved_up(eights, 8), 16), 32)
}

inline fn plus_moved_up(row: [u8; 64], count: Size) -> [u8; 64] {
  var sums = [u8(0); 64]
  for k in 0..64 {
    sums[k] = row[k] +% (if k >= count { row[k - count] } else { 0 })
  }

  sums
}

// XORs each word with the one before it, as far as there are whole rows.
inline fn take_differences(edit words: [u8]) {
  var last: Lanes = [0; 8]
  for at in 0..words.size - 63 by 64 {
    sums = load(words, at)
    before = lanes.moved_up(sums, 1, last)
    store(edit words, at, lanes.of(k => sums[k] ^ before[k]))
    last = sums
  }
}

inline fn load(bytes: [u8], at: Size) -> Lanes {
  require at + 64 <= bytes.size

  lanes.of(k => bytes.load_le64(at + 8 * k))
}

inline fn store(edit bytes: [u8], at: Size, row: Lanes) {
  require at + 64 <= bytes.size

  for k in 0..8 { bytes.store_le64(at + 8 * k, row[k]) }
}

inline fn picked(row: Lanes, choices: Lanes) -> Lanes { lanes.of(k => row[Int(choices[k] & 7)]) }

// For each byte, the positions of its set bits, and how many are set up to each position.
const set_bits = List.filled_by(256, byte => lanes.of(k => set_bit(u8(byte), k)))

const bits_up_to =
  List.filled_by(256, byte => lanes.of(k => u64((u8(byte) <<% (7 - k)).count_ones())))

fn set_bit(byte: u8, skipped: Size) -> u64 {
  var rest = u64(byte)
  for _ in 0..skipped { rest = masks.clear_first_set_bit(rest) }
  u64(rest.trailing_zeros() % 8)
}
