// Packs fields of up to 63 bits end to end, lowest bit first, and reads them back.
//
// Where a field goes depends on all those before it, so a plain loop takes them one at a time. This
// first lays them all out, by a running sum of their sizes, and then moves eight at a time.

import masks
import cpu/simd512
import cursor/low_bits
import ./lanes { Lanes }

// The most fields in one call. That many words fit in the fastest cache, with room to spare.
pub const max_fields = 1024

// Fields are laid out in runs of this many.
pub const run_size = 64

pub type FieldSize = u8 where it < 64

// Where the fields fall in a stream of 64-bit words.
type Layout {
  // How far to rotate each field, which follows from its place in its word.
  turns: [FieldSize; max_fields] = [0; max_fields],
  // A bit for each field, which is set if the field reaches the end of its word.
  word_ends: [u8; max_fields / 8] = [0; max_fields / 8],
}

// Writes fields from the bit `position` of `out` on, and returns where they end. Each has to fit in
// its size. The list grows if it has to, and past the last field's word it's left with scraps.
//
// A field that's rotated by its offset has its bits in their places, in this word and the next. The
// fields don't overlap, so a word is the XOR of its parts. This stores a running XOR of all the
// parts at the end of each word, and then takes the differences.
pub simd fn pack(fields: [u64], sizes: [FieldSize], edit out: List<u8>, position: Size) -> Size {
  require fields.size == sizes.size <= max_fields, sizes.size % run_size == 0

  simd512.enable()
  var layout = Layout {}
  end = layout.fill(sizes, position, (end, size) => (end -% size) & 63)
  out.grow_to(position / 64 * 8 + 8 * fields.size + run_reach, 0)
  edit words = out[position / 64 * 8..]

  var at: Size = 0, sums: Lanes = [words.load_le64(0) & ~(u64.max_value() <<% (position % 64)); 8]
  for first in 0..fields.size by run_size {
    edit room = words[at..at + run_reach]
    var filled: Size = 0
    for group in 0..8 {
      i = first + 8 * group
      row = lanes.of(k => fields[i + k])
      offsets = lanes.of(k => layout.turns[i + k])
      rotated = lanes.of(k => row[k].rotate_left(Int(offsets[k])))
      sums = lanes.running(rotated, sums, (a, b) => a ^ b)
      at_word_end = lanes.of(k => sums[k] ^ rotated[k] ^ (row[k] <<% Int(offsets[k])))
      ends = layout.word_ends[first / 8 + group]
      store(edit room, 8 * filled, picked(at_word_end, set_bits[ends]))
      filled += ends.count_ones()
    }

    at += 8 * filled
  }

  words.store_le64(at, sums[7])
  take_differences(edit words[..at + 64])
  Size.of(end) else panic("a block's bits can be counted")
}

// Reads fields from the bit `position` of `packed` on, and returns where they end. Bits past its
// end count as zeros. `finish` gets an index, and a word whose top bit is set and has that field
// just below it. The word's lower bits mean nothing.
pub inline fn unpack(
  packed: [u8],
  position: Size,
  sizes: [FieldSize],
  edit out: [u64],
  finish: fn(Size, u64) -> u64,
) -> Size {
  require out.size == sizes.size <= max_fields

  var layout = Layout {}
  whole = sizes.size / run_size * run_size
  var end = layout.fill(sizes[..whole], position, (end, _) => 63 - end)

  // A field's bits are in the word where it ends and the one before, which is where `at` points.
  var at = position / 64 * 8 - 8, edge = [u8(0); run_reach]
  for first in 0..whole by run_size {
    // A run reads whole vectors, so at either end of the input it reads from a padded copy.
    is_inside = 0 <= at <= packed.size - run_reach
    if not is_inside { copy_padded(packed, at, edit edge) }
    window = if is_inside { packed[at..at + run_reach] } else { edge[..] }
    var used: Size = 0
    for group in 0..8 {
      i = first + 8 * group

      // A row has only eight words to pick from, so they're counted from the first field's.
      ends = layout.word_ends[first / 8 + group]
      from = 8 * (used + Int(ends & 1))
      low = picked(load(window, from), later_ends[ends])
      high = picked(load(window, from + 8), later_ends[ends])
      for k in 0..8 {
        out[i + k] = finish(i + k, joined(low[k], high[k], layout.turns[i + k]))
      }

      used += ends.count_ones()
    }

    at += 8 * used
  }

  for i in whole..sizes.size {
    word = low_bits.peek_at(packed, end) | (low_bits.peek_at(packed, end + 32) <<% 32)
    out[i] = finish(i, (word <<% (63 - sizes[i])) | (1 << 63))
    end += sizes[i]
  }

  end
}

// How many bytes a run may touch.
const run_reach = 8 * (run_size + 2)

// Shifts a pair of words up by `turn` bits, and returns the high one with its top bit set.
inline fn joined(low: u64, high: u64, turn: FieldSize) -> u64 {
  mask = u64.max_value() >> turn
  ((high & mask) | (low & ~mask)).rotate_left(turn) | (1 << 63)
}

// Copies the bytes from `at` on, with zeros for those that are outside `bytes`.
fn copy_padded(bytes: [u8], at: Int, edit out: [u8]) {
  require -8 <= at <= 1 << 57

  out.fill(0)
  (first, end) = (max(at, 0), min(at + out.size, bytes.size))
  if first < end { out[first - at..end - at].copy_from(bytes[first..end]) }
}

// Lays out whole runs of fields from the bit `position` on, and returns where they end. `turn_of`
// gets the offset of a field's end in its word, and its size. Only remainders by 64 matter, so the
// sums are left to wrap in their bytes.
inline fn Layout.fill(
  edit self,
  sizes: [FieldSize],
  position: Size,
  turn_of: fn(FieldSize, u8) -> FieldSize,
) -> Int {
  require sizes.size <= max_fields, sizes.size % run_size == 0
  claim 0 <= result <= position + 64 * sizes.size + 63

  var words = position / 64, before = [u8(position % 64); 64]
  for first in 0..sizes.size by run_size {
    var row = [u8(0); 64], ends = [u8(0); 64]
    for k in 0..64 { row[k] = sizes[first + k] }
    sums = running_sums(row)
    for k in 0..64 { ends[k] = (sums[k] +% before[63]) & 63 }
    for k in 0..64 { @turns[first + k] = turn_of(ends[k], row[k]) }
    word_ends = masks.bitmask_x64(k => ends[k] < row[k])
    @word_ends.store_le64(first / 8, word_ends)
    words += word_ends.count_ones()
    for k in 0..64 { before[k] = ends[k] }
  }

  64 * words + before[63]
}

inline fn running_sums(row: [u8; 64]) -> [u8; 64] {
  eights = plus_moved_up(plus_moved_up(plus_moved_up(row, 1), 2), 4)
  plus_moved_up(plus_moved_up(plus_moved_up(eights, 8), 16), 32)
}

inline fn plus_moved_up(row: [u8; 64], count: Size) -> [u8; 64] {
  var sums = [u8(0); 64]
  for k in 0..64 {
    sums[k] = row[k] +% (if k >= count { row[k - count] } else { 0 })
  }

  sums
}

// XORs each word with the one before it, as far as there are whole rows.
inline fn take_differences(edit words: [u8]) {
  var last: Lanes = [0; 8]
  for at in 0..words.size - 63 by 64 {
    sums = load(words, at)
    before = lanes.moved_up(sums, 1, last)
    store(edit words, at, lanes.of(k => sums[k] ^ before[k]))
    last = sums
  }
}

inline fn load(bytes: [u8], at: Size) -> Lanes {
  require at + 64 <= bytes.size

  lanes.of(k => bytes.load_le64(at + 8 * k))
}

inline fn store(edit bytes: [u8], at: Size, row: Lanes) {
  require at + 64 <= bytes.size

  for k in 0..8 { bytes.store_le64(at + 8 * k, row[k]) }
}

inline fn picked(row: Lanes, choices: Lanes) -> Lanes { lanes.of(k => row[Int(choices[k] & 7)]) }

// For each byte, the positions of its set bits, and how many after the lowest are set up to each.
const set_bits = List.filled_by(256, byte => lanes.of(k => set_bit(u8(byte), k)))

const later_ends =
  List.filled_by(256, byte => lanes.of(k => u64((u8(byte & 0xfe) <<% (7 - k)).count_ones())))

fn set_bit(byte: u8, skipped: Size) -> u64 {
  var rest = u64(byte)
  for _ in 0..skipped { rest = masks.clear_first_set_bit(rest) }
  u64(rest.trailing_zeros() % 8)
}
