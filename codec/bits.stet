// Packs fields of up to 63 bits end to end, lowest bit first, and reads them back.
//
// Where a field goes depends on all those before it, so a plain loop takes them one at a time. This
// first lays them all out, by a running sum of their sizes, and then moves eight at a time.

part proofs/bits

import masks
import cpu/simd512
import cursor/low_bits
import ./lanes { Lanes }

// The most fields in one call. That many words fit in the fastest cache, with room to spare.
pub const max_fields = 1024

// Fields are laid out in runs of this many.
pub const run_size = 64

pub type FieldSize = u8 where it < 64

// The bit at which the field `i` begins, if the first one begins at `start`.
pub spec fn offset(sizes: [u8], start: Int, i: Int) -> Int {
  opaque

  claim result >= start

  if 0 < i <= sizes.size { offset(sizes, start, i - 1) + sizes[i - 1] } else { start }
}

// The bytes have the lowest `size` bits of the field, from the bit `at` on.
pub spec fn has_field(bytes: [u8], at: Int, size: Int, field: u64) -> Bool {
  opaque

  low_bits.word_matches(field, bytes, at, 0, size)
}

pub spec fn fits(field: u64, size: Int) -> Bool { field & ~low_bits.low_mask(size) == 0 }

// They have the same bits before the bit `end`.
pub spec fn start_alike(a: [u8], b: [u8], end: Int) -> Bool {
  every at in 0..end { low_bits.bit_at(a, at) == low_bits.bit_at(b, at) }
}

// The 63 bits before `end`, under a top bit that's set.
pub spec fn word_before(bytes: [u8], end: Int) -> u64 {
  opaque

  low_bits.word_at(bytes, end - 63) | (1 << 63)
}

// Where the fields fall in a stream of 64-bit words.
type Layout {
  // How far to rotate each field, which follows from its place in its word.
  turns: [FieldSize; max_fields] = [0; max_fields],
  // A bit for each field, which is set if the field reaches the end of its word.
  word_ends: [u8; max_fields / 8] = [0; max_fields / 8],
}

// Writes fields from the bit `position` of `out` on, and returns where they end. Each has to fit in
// its size. The list grows if it has to, and past the last field's word it's left with scraps.
//
// A field that's rotated by its offset has its bits in their places, in this word and the next. The
// fields don't overlap, so a word is the XOR of its parts. This stores a running XOR of all the
// parts at the end of each word, and then takes the differences.
pub simd fn pack(fields: [u64], sizes: [FieldSize], edit out: List<u8>, position: Size) -> Size {
  require fields.size == sizes.size <= max_fields, sizes.size % run_size == 0
  proved require position <= 1 << 52 and every i in 0..fields.size { fits(fields[i], sizes[i]) }
  claim result == offset(sizes, position, sizes.size) and result <= position + 63 * sizes.size
  claim result <= 8 * out.size and out.size >= old out.size and start_alike(out, old out, position)
  claim every i in 0..fields.size {
    has_field(out, offset(sizes, position, i), sizes[i], fields[i])
  }

  simd512.enable()
  var layout = Layout {}
  end = layout.fill(sizes, sizes.size, position, (end, size) => (end -% size) & 63)
  proof offsets_grow(sizes, position)

  start = position / 64 * 8
  out.grow_to(start + 8 * fields.size + run_reach, 0)
  spec grown = out
  kept = out.load_le64(start) & ~(u64.max_value() <<% (position % 64))
  spec stream = Stream { fields, sizes, start: position, kept }
  fill_words(fields, layout, kept, edit out[start..], proof_only(stream))
  proof words_have_fields(stream, grown, out)
  end
}

// Writes the words that the fields fall in. `kept` is what the first already has.
inline fn fill_words(
  fields: [u64],
  layout: Layout,
  kept: u64,
  edit words: [u8],
  stream: ProofOnly<Stream>,
) {
  require fields.size <= max_fields, fields.size % 8 == 0, words.size >= 8 * fields.size + run_reach
  proved require stream.is_valid()
    and stream.fields == fields
    and stream.kept == kept
    and stream.has_layout(layout)
  claim stream.fills(words)

  var filled: Size = 0, sums: Lanes = [kept; 8]
  for group in 0..fields.size / 8 {
    invariant filled <= 8 * group and filled == stream.word_of(8 * group)
    invariant sums[7] == stream.sum_before(8 * group) and stream.has_sums(words, 8 * group)

    i = 8 * group
    row = lanes.of(k => fields[i + k])
    offsets = lanes.of(k => layout.turns[i + k])
    rotated = lanes.of(k => row[k].rotate_left(Int(offsets[k])))
    sums = lanes.running_xors(rotated, sums)
    proof sums_run_on(stream, i, sums)
    at_word_end = lanes.of(k => sums[k] ^ rotated[k] ^ (row[k] <<% Int(offsets[k])))
    ends = layout.word_ends[group]
    spec before = words
    store(edit words, 8 * filled, picked(at_word_end, set_bits[ends]))
    proof row_counts(stream.sizes, stream.start, i, ends)
    proof row_stores_sums(stream, i, ends, at_word_end, before, words)
    filled += ends.count_ones()
  }

  spec all_but_last = words
  words.store_le64(8 * filled, sums[7])
  prove every w in 0..filled { word(words, w) == word(all_but_last, w) }
  spec summed = words
  take_differences(edit words, filled / 8 + 1)
  proof differences_fill(stream, all_but_last, summed, words)
}

// Reads fields from the bit `position` of `packed` on, and returns where they end. Bits past its
// end count as zeros. `finish` gets an index, and a word whose top bit is set and has that field
// just below it. The word's lower bits mean nothing.
pub inline fn unpack(
  packed: [u8],
  position: Size,
  sizes: [FieldSize],
  edit out: [u64],
  finish: fn(Size, u64) -> u64,
) -> Size {
  require out.size == sizes.size <= max_fields
  proved require position <= 1 << 48
  claim result == offset(sizes, position, sizes.size) and result <= position + 63 * sizes.size
  claim every i in 0..out.size {
    out[i] == finish(i, word_before(packed, offset(sizes, position, i + 1)))
  }

  var layout = Layout {}
  whole = sizes.size / run_size * run_size
  var end = layout.fill(sizes, whole, position, (end, _) => 63 - end)

  // A field's bits are in the word where it ends and the one before, which is where `at` points.
  var at = position / 64 * 8 - 8, edge = [u8(0); run_reach]
  for run in 0..whole / run_size {
    // A run reads whole vectors, so at either end of the input it reads from a padded copy.
    is_inside = 0 <= at <= packed.size - run_reach
    if not is_inside { copy_padded(packed, at, edit edge) }
    window = if is_inside { packed[at..at + run_reach] } else { edge[..] }
    proof window_has_words(window, packed, at)
    var used: Size = 0
    for group in 0..8 {
      invariant at + 8 * used == offset(sizes, position, run * run_size + 8 * group) / 64 * 8 - 8
      invariant every j in 0..run * run_size + 8 * group {
        out[j] == finish(j, word_before(packed, offset(sizes, position, j + 1)))
      }

      i = run * run_size + 8 * group
      ends = layout.word_ends[8 * run + group]
      words = read_row(window, used, ends, layout.turns[i..i + 8])
      proof row_counts(sizes, position, i, ends)
      prove every k in 0..8 {
        words[k] == word_before(packed, offset(sizes, position, i + k + 1))
      } by {
        joined_is_before(packed, offset(sizes, position, i + k + 1))
      }

      lanes.put(lanes.of(k => finish(i + k, words[k])), edit out[i..i + 8])
      used += ends.count_ones()
    }

    at += 8 * used
  }

  for i in whole..sizes.size {
    invariant end == offset(sizes, position, i)
    invariant every j in 0..i {
      out[j] == finish(j, word_before(packed, offset(sizes, position, j + 1)))
    }

    end += sizes[i]
    out[i] =
      finish(i, joined(word_in(packed, end / 64 - 1), word_in(packed, end / 64), u8(63 - end % 64)))
  }

  end
}

// Joins the two words of each of eight fields. The first field begins in the word after `used`.
inline fn read_row(window: [u8], used: Size, ends: u8, turns: [FieldSize]) -> Lanes {
  require 8 * used + 80 <= window.size, turns.size == 8
  claim every k in 0..8 {
    at = 8 * (used + count_below(ends, k + 1))
    result[k] == joined(window.load_le64(at), window.load_le64(at + 8), turns[k])
  }

  // A row has only eight words to pick from, so they're counted from the first field's.
  from = 8 * (used + Int(ends & 1))
  proof tables_are_right(ends)
  low = picked(load(window, from), later_ends[ends])
  high = picked(load(window, from + 8), later_ends[ends])
  lanes.of(k => joined(low[k], high[k], turns[k]))
}

// One of the words of `bytes`, with zeros for what's outside them.
inline fn word_in(bytes: [u8], index: Int) -> u64 {
  require index <= 1 << 56
  claim result == low_bits.word_at(bytes, 64 * index)

  proof if index < 0 { low_bits.matching_word_is_unique(0, bytes, 64 * index) }
  if index < 0 { 0 } else { low_bits.peek_at(bytes, 64 * index) }
}

// How many bytes a run may touch.
const run_reach = 8 * (run_size + 2)

// Shifts a pair of words up by `turn` bits, and returns the high one with its top bit set.
inline fn joined(low: u64, high: u64, turn: FieldSize) -> u64 {
  mask = u64.max_value() >> turn
  ((high & mask) | (low & ~mask)).rotate_left(turn) | (1 << 63)
}

// Copies the bytes from `at` on, with zeros for those that are outside `bytes`.
fn copy_padded(bytes: [u8], at: Int, edit out: [u8]) {
  require -8 <= at <= 1 << 57
  claim is_window(out, bytes, at)

  out.fill(0)
  (first, end) = (max(at, 0), min(at + out.size, bytes.size))
  if first < end { out[first - at..end - at].copy_from(bytes[first..end]) }
}

// Lays out the first `count` fields from the bit `position` on, and returns where they end.
// `turn_of` gets the offset of a field's end in its word, and its size. Only remainders by 64
// matter, so the sums are left to wrap in their bytes.
inline fn Layout.fill(
  edit self,
  sizes: [FieldSize],
  count: Size,
  position: Size,
  turn_of: fn(FieldSize, u8) -> FieldSize,
) -> Int {
  require count <= sizes.size <= max_fields, count % run_size == 0
  claim result == offset(sizes, position, count) and 0 <= result <= position + 64 * count + 63
  claim every i in 0..count {
    @turns[i] == turn_of(u8(offset(sizes, position, i + 1) % 64), sizes[i])
  }

  claim every row in 0..count / 8 { marks_ends(@word_ends[row], sizes, position, 8 * row) }

  var words = position / 64, before = [u8(position % 64); 64]
  for run in 0..count / run_size {
    invariant words <= position / 64 + run * run_size and before[63] < 64
    invariant 64 * words + before[63] == offset(sizes, position, run * run_size)

    first = run * run_size
    var row = [u8(0); 64], ends = [u8(0); 64]
    for k in 0..64 { row[k] = sizes[first + k] }

    sums = running_sums(row)
    proof run_offsets(sizes, position, first, row)
    for k in 0..64 {
      invariant every j in 0..k { ends[j] == offset(sizes, position, first + j + 1) % 64 }

      ends[k] = (sums[k] +% before[63]) & 63
    }

    for k in 0..64 { @turns[first + k] = turn_of(ends[k], row[k]) }

    word_ends = masks.bitmask_x64(k => ends[k] < row[k])
    prove every k in 0..64 {
      has_bit(word_ends, k) == ends_word(sizes, position, first + k)
    } by {
      unfold offset(sizes, position, first + k + 1)
    }

    @word_ends.store_le64(8 * run, word_ends)
    proof run_counts(sizes, position, first, word_ends)
    prove every k in 0..8 { @word_ends[8 * run + k] == u8.wrap(word_ends >> (8 * k)) }
    words += word_ends.count_ones()
    before = ends
  }

  64 * words + before[63]
}

inline fn running_sums(row: [u8; 64]) -> [u8; 64] {
  claim every k in 0..64 { result[k] == offset(row, 0, k + 1) % 256 }

  twos = plus_moved_up(row, 1)
  fours = plus_moved_up(twos, 2)
  eights = plus_moved_up(fours, 4)
  sixteens = plus_moved_up(eights, 8)
  halves = plus_moved_up(sixteens, 16)
  all = plus_moved_up(halves, 32)

  // Each step doubles how many sizes a lane has summed.
  proof {
    sums_double(row, row, twos, 1)
    sums_double(row, twos, fours, 2)
    sums_double(row, fours, eights, 4)
    sums_double(row, eights, sixteens, 8)
    sums_double(row, sixteens, halves, 16)
    sums_double(row, halves, all, 32)
  }

  all
}

inline fn plus_moved_up(row: [u8; 64], count: Size) -> [u8; 64] {
  claim every k in 0..64 {
    result[k] == row[k] +% (if k >= count { row[k - count] } else { 0 })
  }

  var sums = [u8(0); 64]
  for k in 0..64 {
    sums[k] = row[k] +% (if k >= count { row[k - count] } else { 0 })
  }

  sums
}

// XORs each word of the first rows with the one before it.
inline fn take_differences(edit words: [u8], rows: Size) {
  require 64 * rows <= words.size
  claim every w in 0..8 * rows {
    word(words, w) == word(old words, w) ^ word(old words, w - 1)
  }

  var last: Lanes = [0; 8]
  for row in 0..rows {
    invariant last[7] == word(old words, 8 * row - 1)
    invariant every w in 0..8 * row {
      word(words, w) == word(old words, w) ^ word(old words, w - 1)
    }

    invariant every w in 8 * row..8 * rows { word(words, w) == word(old words, w) }

    sums = load(words, 64 * row)
    prove every k in 0..8 { sums[k] == word(words, 8 * row + k) }
    before = lanes.moved_up(sums, 1, last)
    store(edit words, 64 * row, lanes.of(k => sums[k] ^ before[k]))
    last = sums
  }
}

inline fn load(bytes: [u8], at: Size) -> Lanes {
  require at + 64 <= bytes.size

  lanes.of(k => bytes.load_le64(at + 8 * k))
}

inline fn store(edit bytes: [u8], at: Size, row: Lanes) {
  require at + 64 <= bytes.size
  proved require at % 8 == 0
  claim every w: Int {
    word(bytes, w) == if 0 <= w - at / 8 < 8 { row[w - at / 8] } else { word(old bytes, w) }
  }

  for k in 0..8 {
    invariant every w: Int {
      word(bytes, w) == if 0 <= w - at / 8 < k { row[w - at / 8] } else { word(old bytes, w) }
    }

    bytes.store_le64(at + 8 * k, row[k])
  }
}

inline fn picked(row: Lanes, choices: Lanes) -> Lanes { lanes.of(k => row[Int(choices[k] & 7)]) }

// For each byte, the positions of its set bits, and how many after the lowest are set up to each.
const set_bits = List.filled_by(256, byte => lanes.of(k => set_bit(u8(byte), k)))

const later_ends =
  List.filled_by(256, byte => lanes.of(k => u64((u8(byte & 0xfe) <<% (7 - k)).count_ones())))

fn set_bit(byte: u8, skipped: Size) -> u64 {
  var rest = u64(byte)
  for _ in 0..skipped { rest = masks.clear_first_set_bit(rest) }
  u64(rest.trailing_zeros() % 8)
}
