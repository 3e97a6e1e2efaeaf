// Why fields that are moved eight at a time end up where a plain loop would put them.

part of bits

// Where the fields fall.

proof fn offsets_grow(sizes: [FieldSize], start: Int) {
  claim every j in 0..sizes.size + 1 {
    offset(sizes, start, j) <= start + 63 * j
      and every i in 0..j { offset(sizes, start, i) <= offset(sizes, start, j) }
  }
}

// The field reaches the end of the word that it begins in.
spec fn ends_word(sizes: [u8], start: Int, i: Int) -> Bool {
  offset(sizes, start, i + 1) / 64 > offset(sizes, start, i) / 64
}

// The byte has a bit for each of the eight fields from `first` on that does.
spec fn marks_ends(ends: u8, sizes: [u8], start: Int, first: Int) -> Bool {
  opaque

  every k in 0..8 { has_bit(u64(ends), k) == ends_word(sizes, start, first + k) }
}

// How many of a word's lowest bits are set.
spec fn count_below(word: u64, count: Int) -> Int {
  claim 0 <= result <= max(count, 0)

  if count <= 0 { 0 } else { count_below(word, count - 1) + Int(has_bit(word, count - 1)) }
}

proof fn bits_count_words(sizes: [FieldSize], start: Int, first: Int, ends: u64, count: Int) {
  require start >= 0, first >= 0, count >= 0, first + count <= sizes.size
  require every k in 0..count { has_bit(ends, k) == ends_word(sizes, start, first + k) }
  claim count_below(ends, count)
    == offset(sizes, start, first + count) / 64 - offset(sizes, start, first) / 64

  if count > 0 { bits_count_words(sizes, start, first, ends, count - 1) }
}

proof fn ones_below(word: u64, count: Int) {
  require 0 <= count <= 64
  claim count_below(word, count) == (word & low_bits.low_mask(count)).count_ones()

  if count > 0 {
    ones_below(word, count - 1)
    prove (word & low_bits.low_mask(count)).count_ones()
      == (word & low_bits.low_mask(count - 1)).count_ones() + Int(has_bit(word, count - 1))
  }
}

proof fn row_counts(sizes: [FieldSize], start: Int, first: Int, ends: u8) {
  require start >= 0, 0 <= first <= sizes.size - 8, marks_ends(ends, sizes, start, first)
  claim every k in 0..9 {
    count_below(ends, k) == offset(sizes, start, first + k) / 64 - offset(sizes, start, first) / 64
  }

  claim ends.count_ones() == count_below(ends, 8)
}

proof fn run_counts(sizes: [FieldSize], start: Int, first: Int, ends: u64) {
  require start >= 0, 0 <= first <= sizes.size - 64
  require every k in 0..64 { has_bit(ends, k) == ends_word(sizes, start, first + k) }
  claim ends.count_ones()
      == offset(sizes, start, first + 64) / 64 - offset(sizes, start, first) / 64 by {
    bits_count_words(sizes, start, first, ends, 64)
  }

  claim every row in 0..8 {
    marks_ends(u8.wrap(ends >> (8 * row)), sizes, start, first + 8 * row)
  }
}

// A part of the sizes has the same offsets, from where it begins.
pub proof fn run_offsets(sizes: [u8], start: Int, first: Int, part: [u8]) {
  require 0 <= first <= sizes.size - part.size,
    every k in 0..part.size { part[k] == sizes[first + k] }
  claim every k in 0..part.size + 1 {
    offset(sizes, start, first + k) == offset(sizes, start, first) + offset(part, 0, k)
  }
}

// Each lane has the sum of up to `width` sizes, which end with its own.
spec fn are_sums(sizes: [u8; 64], sums: [u8; 64], width: Int) -> Bool {
  every k in 0..64 {
    sums[k] == (offset(sizes, 0, k + 1) - offset(sizes, 0, k + 1 - width)).floor_mod(256)
  }
}

proof fn sums_double(sizes: [u8; 64], sums: [u8; 64], doubled: [u8; 64], width: Int) {
  require width > 0, are_sums(sizes, sums, width)
  require every k in 0..64 {
    doubled[k] == sums[k] +% (if k >= width { sums[k - width] } else { 0 })
  }

  claim are_sums(sizes, doubled, 2 * width)
}

// The tables.

proof fn tables_are_right(ends: u8) {
  claim every k in 0..8 {
    later_ends[ends][k] < 8 and Int(later_ends[ends][k]) + Int(ends & 1) == count_below(ends, k + 1)
  } by {
    ones_below(ends, k + 1)
  }
}

proof fn set_bits_are_right(ends: u8) {
  claim every k in 0..8 {
    if has_bit(u64(ends), k) {
      count_below(ends, k) < 8 and set_bits[ends][count_below(ends, k)] == k
    }
  } by {
    ones_below(ends, k)
  }
}

// Reading.

pub proof fn same_bits(a: u64, b: u64) {
  require every k in 0..64 { has_bit(a, k) == has_bit(b, k) }
  claim a == b by bits
}

spec fn is_window(window: [u8], bytes: [u8], at: Int) -> Bool {
  every i in 0..window.size {
    window[i] == if 0 <= at + i < bytes.size { bytes[at + i] } else { 0 }
  }
}

proof fn window_has_words(window: [u8], bytes: [u8], at: Int) {
  require is_window(window, bytes, at)
  claim every i in 0..window.size - 7 {
    window.load_le64(i) == low_bits.word_at(bytes, 8 * (at + i))
  } by {
    low_bits.load_matches(window, i)
    prove every k in 0..64 {
      low_bits.bit_at(window, 8 * i + k) == low_bits.bit_at(bytes, 8 * (at + i) + k)
    }

    low_bits.matching_word_is_unique(window.load_le64(i), bytes, 8 * (at + i))
  }
}

proof fn joined_bit(low: u64, high: u64, turn: FieldSize, k: Int) {
  require 0 <= k < 64
  claim has_bit(joined(low, high, turn), k)
    == (k == 63
      or if k < turn { has_bit(low, k + 64 - turn) } else { has_bit(high, k - turn) }) by bits
}

proof fn joined_is_before(bytes: [u8], end: Int) {
  spec low = low_bits.word_at(bytes, 64 * (end / 64 - 1))
  spec high = low_bits.word_at(bytes, 64 * (end / 64))

  require end >= 0

  claim joined(low, high, u8(63 - end % 64)) == word_before(bytes, end)

  low_bits.word_at_matches(bytes, 64 * (end / 64 - 1))
  low_bits.word_at_matches(bytes, 64 * (end / 64))
  low_bits.word_at_matches(bytes, end - 63)
  prove every k in 0..64 {
    has_bit(joined(low, high, u8(63 - end % 64)), k) == has_bit(word_before(bytes, end), k)
  } by {
    joined_bit(low, high, u8(63 - end % 64), k)
    prove has_bit(word_before(bytes, end), k)
      == (k == 63 or has_bit(low_bits.word_at(bytes, end - 63), k))
  }
}

// Writing.

spec fn word(bytes: [u8], index: Int) -> u64 {
  if 0 <= 8 * index <= bytes.size - 8 { bytes.load_le64(8 * index) } else { 0 }
}

// One call's fields. `kept` has the bits of their first word from before `start`.
spec data Stream { fields: List<u64>, sizes: List<FieldSize>, start: Int, kept: u64 }

spec fn Stream.is_valid(self) -> Bool {
  @start >= 0
    and fits(@kept, @start % 64)
    and @fields.size == @sizes.size
    and every i in 0..@fields.size { fits(@fields[i], @sizes[i]) }
}

spec fn Stream.field(self, i: Int) -> u64 {
  if 0 <= i < @fields.size { @fields[i] } else { 0 }
}

// The word that a field begins in, counted from the first one's, and its place there.
spec fn Stream.word_of(self, i: Int) -> Int { offset(@sizes, @start, i) / 64 - @start / 64 }

spec fn Stream.turn(self, i: Int) -> Int { offset(@sizes, @start, i).floor_mod(64) }

spec fn Stream.has_layout(self, layout: Layout) -> Bool {
  @sizes.size <= max_fields
    and (every i in 0..@sizes.size { layout.turns[i] == @turn(i) })
    and every row in 0..@sizes.size / 8 {
      marks_ends(layout.word_ends[row], @sizes, @start, 8 * row)
    }
}

// The word that a plain loop would be filling before the field `i`.
spec fn Stream.partial(self, i: Int) -> u64 {
  opaque

  if i <= 0 { return @kept }
  if ends_word(@sizes, @start, i - 1) {
    spill(@field(i - 1), @turn(i - 1))
  } else {
    @partial(i - 1) | (@field(i - 1) <<% @turn(i - 1))
  }
}

// The bits of a field that don't fit in its first word.
spec fn spill(field: u64, turn: Int) -> u64 {
  if 0 < turn < 64 { field >> (64 - turn) } else { 0 }
}

// The running XOR before the field `i`, and with as much of that field as is in its first word.
spec fn Stream.sum_before(self, i: Int) -> u64 {
  opaque

  if i <= 0 { @kept } else { @sum_before(i - 1) ^ @field(i - 1).rotate_left(@turn(i - 1)) }
}

spec fn Stream.sum_at_end(self, i: Int) -> u64 { @sum_before(i) ^ (@field(i) <<% @turn(i)) }

// Each word that the first `count` fields have ended has that XOR.
spec fn Stream.has_sums(self, words: [u8], count: Int) -> Bool {
  every i in 0..count {
    if ends_word(@sizes, @start, i) { word(words, @word_of(i)) == @sum_at_end(i) }
  }
}

// The words are those that a plain loop would write.
spec fn Stream.fills(self, words: [u8]) -> Bool {
  word(words, @word_of(@fields.size)) == @partial(@fields.size) and every i in 0..@fields.size {
    if ends_word(@sizes, @start, i) {
      word(words, @word_of(i)) == @partial(i) | (@field(i) <<% @turn(i))
    }
  }
}

proof fn sums_run_on(stream: Stream, first: Int, sums: Lanes) {
  require first >= 0,
    sums[0] == stream.sum_before(first) ^ stream.field(first).rotate_left(stream.turn(first))
  require every k in 1..8 {
    sums[k] == sums[k - 1] ^ stream.field(first + k).rotate_left(stream.turn(first + k))
  }

  claim every k in 0..8 { sums[k] == stream.sum_before(first + k + 1) }

  claim every k in 0..8 {
    sums[k] ^ stream.field(first + k).rotate_left(stream.turn(first + k))
      == stream.sum_before(first + k)
  } by {
    unfold stream.sum_before(first + k + 1)
  }
}

proof fn row_stores_sums(
  stream: Stream,
  first: Int,
  ends: u8,
  sums: Lanes,
  before: [u8],
  after: [u8],
) {
  spec at = stream.word_of(first)

  require stream.is_valid(), 0 <= first <= stream.sizes.size - 8, stream.has_sums(before, first)
  require marks_ends(ends, stream.sizes, stream.start, first)
  require every k in 0..8 { sums[k] == stream.sum_at_end(first + k) }
  require every w in 0..at { word(after, w) == word(before, w) }
  require every k in 0..8 { word(after, at + k) == sums[Int(set_bits[ends][k] & 7)] }

  claim stream.has_sums(after, first + 8)

  offsets_grow(stream.sizes, stream.start)
  row_counts(stream.sizes, stream.start, first, ends)
  set_bits_are_right(ends)
}

// What one field does to a word that has nothing from its place on.
proof fn field_in_word(partial: u64, field: u64, turn: Int, size: Int) {
  require 0 <= turn < 64, 0 <= size < 64, fits(partial, turn), fits(field, size)
  claim field.rotate_left(turn) == (field <<% turn) ^ spill(field, turn) by { cases turn }
  claim partial | (field <<% turn) == partial ^ (field <<% turn)
  claim (partial | (field <<% turn)) & low_bits.low_mask(turn) == partial
  claim if turn + size < 64 {
    spill(field, turn) == 0 and fits(partial | (field <<% turn), turn + size)
  }

  claim if turn + size >= 64 { fits(spill(field, turn), turn + size - 64) }
}

proof fn next_field(stream: Stream, i: Int) {
  spec end = stream.turn(i) + stream.sizes[i]

  require stream.is_valid(), 0 <= i < stream.sizes.size

  claim ends_word(stream.sizes, stream.start, i) == (end >= 64)
  claim stream.turn(i + 1) == if end >= 64 { end - 64 } else { end }
  claim stream.word_of(i + 1) == stream.word_of(i) + Int(end >= 64)
}

proof fn partial_fits(stream: Stream, i: Int) {
  require stream.is_valid(), 0 <= i <= stream.sizes.size
  claim fits(stream.partial(i), stream.turn(i))

  if i > 0 {
    partial_fits(stream, i - 1)
    field_in_word(
      stream.partial(i - 1),
      stream.field(i - 1),
      stream.turn(i - 1),
      stream.sizes[i - 1],
    )
  }
}

proof fn xor_regroups(a: u64, b: u64, c: u64, d: u64) {
  claim (a ^ b) ^ a == b and ((a ^ b) ^ c) ^ a == b ^ c and (a ^ b) ^ c == a ^ (b ^ c) by bits
  claim (a ^ b) ^ (c ^ d) == ((a ^ b) ^ c) ^ d and c ^ 0 == c by bits
}

// The running XOR is that of the last word that was stored and the one that's being filled.
proof fn sum_has_partial(stream: Stream, words: [u8], i: Int) {
  require stream.is_valid(), 0 <= i <= stream.sizes.size, stream.has_sums(words, stream.sizes.size)
  claim stream.sum_before(i) == word(words, stream.word_of(i) - 1) ^ stream.partial(i)

  if i > 0 {
    sum_has_partial(stream, words, i - 1)
    (field, turn) = (stream.field(i - 1), stream.turn(i - 1))
    xor_regroups(
      word(words, stream.word_of(i - 1) - 1),
      stream.partial(i - 1),
      field <<% turn,
      spill(field, turn),
    )
    partial_fits(stream, i - 1)
    field_in_word(
      stream.partial(i - 1),
      stream.field(i - 1),
      stream.turn(i - 1),
      stream.sizes[i - 1],
    )
  }
}

proof fn differences_fill(stream: Stream, all_but_last: [u8], summed: [u8], words: [u8]) {
  spec count = stream.sizes.size
  spec last = stream.word_of(count)

  require stream.is_valid(),
    stream.has_sums(all_but_last, count),
    word(summed, last) == stream.sum_before(count)
  require every w in 0..last { word(summed, w) == word(all_but_last, w) }
  require every w in 0..last + 1 { word(words, w) == word(summed, w) ^ word(summed, w - 1) }

  claim stream.fills(words)

  offsets_grow(stream.sizes, stream.start)

  sum_has_partial(stream, summed, count)
  xor_regroups(word(summed, last - 1), stream.partial(count), 0, 0)
  prove every i in 0..count {
    if ends_word(stream.sizes, stream.start, i) {
      word(words, stream.word_of(i)) == stream.partial(i) | (stream.field(i) <<% stream.turn(i))
    }
  } by {
    xor_regroups(
      word(summed, stream.word_of(i) - 1),
      stream.partial(i),
      stream.field(i) <<% stream.turn(i),
      0,
    )
    partial_fits(stream, i)
    field_in_word(stream.partial(i), stream.field(i), stream.turn(i), stream.sizes[i])
  }
}

// Later fields leave a word's lower bits alone.
proof fn partial_stays(stream: Stream, words: [u8], i: Int) {
  require stream.is_valid(), stream.fills(words), 0 <= i <= stream.sizes.size
  claim word(words, stream.word_of(i)) & low_bits.low_mask(stream.turn(i)) == stream.partial(i)
  decreases stream.sizes.size - i

  partial_fits(stream, i)
  if i < stream.sizes.size {
    partial_stays(stream, words, i + 1)
    field_in_word(stream.partial(i), stream.field(i), stream.turn(i), stream.sizes[i])
    if not ends_word(stream.sizes, stream.start, i) {
      masks_nest(word(words, stream.word_of(i)), stream.turn(i), stream.turn(i + 1))
    }
  }
}

proof fn masks_nest(word: u64, less: Int, more: Int) {
  require 0 <= less <= more < 64
  claim word & low_bits.low_mask(more) & low_bits.low_mask(less)
    == word & low_bits.low_mask(less) by bits
}

pub proof fn masked_bit(word: u64, size: Int, k: Int) {
  require 0 <= size <= 64, 0 <= k < 64
  claim has_bit(word & low_bits.low_mask(size), k) == (k < size and has_bit(word, k)) by bits
}

proof fn placed_bit(partial: u64, field: u64, turn: Int, k: Int) {
  require 0 <= turn < 64, 0 <= k < 64, fits(partial, turn)
  claim has_bit(field, k)
    == if turn + k < 64 {
      has_bit(partial | (field <<% turn), turn + k)
    } else {
      has_bit(spill(field, turn), turn + k - 64)
    }
}

proof fn word_has_bits(bytes: [u8], first: Int, index: Int) {
  require first >= 0, index >= 0, 8 * (first + index + 1) <= bytes.size
  claim low_bits.word_matches(word(bytes[8 * first..], index), bytes, 64 * (first + index), 0, 64)
}

proof fn field_is_there(stream: Stream, bytes: [u8], i: Int) {
  spec first = stream.start / 64
  spec words = bytes[8 * first..]

  require stream.is_valid(),
    0 <= i < stream.sizes.size,
    8 * (first + stream.sizes.size + 2) <= bytes.size
  require stream.fills(words)

  claim has_field(bytes, offset(stream.sizes, stream.start, i), stream.sizes[i], stream.fields[i])

  (at, turn, field) = (offset(stream.sizes, stream.start, i), stream.turn(i), stream.fields[i])
  offsets_grow(stream.sizes, stream.start)
  next_field(stream, i)
  partial_fits(stream, i)
  partial_stays(stream, words, i + 1)
  unfold stream.partial(i + 1)
  word_has_bits(bytes, first, stream.word_of(i))
  word_has_bits(bytes, first, stream.word_of(i + 1))
  prove every k in 0..Int(stream.sizes[i]) {
    Int(has_bit(field, k)) == low_bits.bit_at(bytes, at + k)
  } by {
    placed_bit(stream.partial(i), field, turn, k)
    masked_bit(word(words, stream.word_of(i + 1)), stream.turn(i + 1), (turn + k) % 64)
  }
}

proof fn words_have_fields(stream: Stream, before: [u8], bytes: [u8]) {
  spec first = stream.start / 64

  require stream.is_valid(),
    8 * (first + stream.sizes.size + 2) <= bytes.size,
    before.size == bytes.size
  require stream.fills(bytes[8 * first..]), bytes[..8 * first] == before[..8 * first]
  require stream.kept == before.load_le64(8 * first) & low_bits.low_mask(stream.start % 64)

  claim every i in 0..stream.sizes.size {
    has_field(bytes, offset(stream.sizes, stream.start, i), stream.sizes[i], stream.fields[i])
  } by {
    field_is_there(stream, bytes, i)
  }

  claim start_alike(bytes, before, stream.start) by {
    partial_stays(stream, bytes[8 * first..], 0)
    unfold stream.partial(0)
    word_has_bits(bytes, first, 0)
    low_bits.load_matches(before, 8 * first)
  }
}
