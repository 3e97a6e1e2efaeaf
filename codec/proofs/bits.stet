// Why fields that are moved eight at a time end up where a plain loop would put them.

part of bits

// Where the fields fall.

proof fn offsets_grow(sizes: [FieldSize], start: Int) {
  claim every j in 0..sizes.size + 1 {
    offset(sizes, start, j) <= start + 63 * j
      and every i in 0..j { offset(sizes, start, i) <= offset(sizes, start, j) }
  }
}

// The field reaches the end of the word that it begins in.
spec fn ends_word(sizes: [u8], start: Int, i: Int) -> Bool {
  offset(sizes, start, i + 1) / 64 > offset(sizes, start, i) / 64
}

// The byte has a bit for each of the eight fields from `first` on that does.
spec fn marks_ends(ends: u8, sizes: [u8], start: Int, first: Int) -> Bool {
  opaque

  every k in 0..8 { has_bit(u64(ends), k) == ends_word(sizes, start, first + k) }
}

// How many of a word's lowest bits are set.
spec fn count_below(word: u64, count: Int) -> Int {
  claim 0 <= result <= max(count, 0)

  if count <= 0 { 0 } else { count_below(word, count - 1) + Int(has_bit(word, count - 1)) }
}

proof fn bits_count_words(sizes: [FieldSize], start: Int, first: Int, ends: u64, count: Int) {
  require start >= 0, first >= 0, count >= 0, first + count <= sizes.size
  require every k in 0..count { has_bit(ends, k) == ends_word(sizes, start, first + k) }
  claim count_below(ends, count)
    == offset(sizes, start, first + count) / 64 - offset(sizes, start, first) / 64

  if count > 0 {
    bits_count_words(sizes, start, first, ends, count - 1)
    unfold offset(sizes, start, first + count)
  }
}

proof fn ones_below(word: u64, count: Int) {
  require 0 <= count <= 64
  claim count_below(word, count) == (word & low_bits.low_mask(count)).count_ones()

  if count > 0 {
    ones_below(word, count - 1)
    prove (word & low_bits.low_mask(count)).count_ones()
        == (word & low_bits.low_mask(count - 1)).count_ones() + Int(has_bit(word, count - 1)) by {
      cases count
    }
  }
}

proof fn row_counts(sizes: [FieldSize], start: Int, first: Int, ends: u8) {
  require start >= 0, 0 <= first <= sizes.size - 8, marks_ends(ends, sizes, start, first)
  claim every k in 0..9 {
    count_below(ends, k) == offset(sizes, start, first + k) / 64 - offset(sizes, start, first) / 64
  } by {
    bits_count_words(sizes, start, first, ends, k)
  }

  claim ends.count_ones() == count_below(ends, 8) by { ones_below(ends, 8) }
}

proof fn run_counts(sizes: [FieldSize], start: Int, first: Int, ends: u64) {
  require start >= 0, 0 <= first <= sizes.size - 64
  require every k in 0..64 { has_bit(ends, k) == ends_word(sizes, start, first + k) }
  claim ends.count_ones()
      == offset(sizes, start, first + 64) / 64 - offset(sizes, start, first) / 64 by {
    bits_count_words(sizes, start, first, ends, 64)
    ones_below(ends, 64)
  }

  claim every row in 0..8 {
    marks_ends(u8.wrap(ends >> (8 * row)), sizes, start, first + 8 * row)
  } by {
    prove every k in 0..8 {
      has_bit(u64(u8.wrap(ends >> (8 * row))), k) == has_bit(ends, 8 * row + k)
    }
  }
}

// A part of the sizes has the same offsets, from where it begins.
pub proof fn run_offsets(sizes: [u8], start: Int, first: Int, part: [u8]) {
  require 0 <= first <= sizes.size - part.size,
    every k in 0..part.size { part[k] == sizes[first + k] }
  claim every k in 0..part.size + 1 {
    offset(sizes, start, first + k) == offset(sizes, start, first) + offset(part, 0, k)
  }
}

// Each lane has the sum of up to `width` sizes, which end with its own.
spec fn are_sums(sizes: [u8; 64], sums: [u8; 64], width: Int) -> Bool {
  every k in 0..64 {
    sums[k] == (offset(sizes, 0, k + 1) - offset(sizes, 0, k + 1 - width)).floor_mod(256)
  }
}

proof fn sums_double(sizes: [u8; 64], sums: [u8; 64], doubled: [u8; 64], width: Int) {
  require width > 0, are_sums(sizes, sums, width)
  require every k in 0..64 {
    doubled[k] == sums[k] +% (if k >= width { sums[k - width] } else { 0 })
  }

  claim are_sums(sizes, doubled, 2 * width)
}

// The tables.

proof fn tables_are_right(ends: u8) {
  claim every k in 0..8 {
    later_ends[ends][k] < 8 and Int(later_ends[ends][k]) + Int(ends & 1) == count_below(ends, k + 1)
  } by {
    cases k
    ones_below(ends, k + 1)
  }
}

// Reading.

pub proof fn same_bits(a: u64, b: u64) {
  require every k in 0..64 { has_bit(a, k) == has_bit(b, k) }
  claim a == b by bits
}

spec fn is_window(window: [u8], bytes: [u8], at: Int) -> Bool {
  every i in 0..window.size {
    window[i] == if 0 <= at + i < bytes.size { bytes[at + i] } else { 0 }
  }
}

proof fn window_has_words(window: [u8], bytes: [u8], at: Int) {
  require is_window(window, bytes, at)
  claim every i in 0..window.size - 7 {
    window.load_le64(i) == low_bits.word_at(bytes, 8 * (at + i))
  } by {
    low_bits.load_matches(window, i)
    prove every k in 0..64 {
      low_bits.bit_at(window, 8 * i + k) == low_bits.bit_at(bytes, 8 * (at + i) + k)
    }

    low_bits.matching_word_is_unique(window.load_le64(i), bytes, 8 * (at + i))
  }
}

proof fn joined_bit(low: u64, high: u64, turn: FieldSize, k: Int) {
  require 0 <= k < 64
  claim has_bit(joined(low, high, turn), k)
    == (k == 63
      or if k < turn { has_bit(low, k + 64 - turn) } else { has_bit(high, k - turn) }) by bits
}

proof fn joined_is_before(bytes: [u8], end: Int) {
  spec low = low_bits.word_at(bytes, 64 * (end / 64 - 1))
  spec high = low_bits.word_at(bytes, 64 * (end / 64))

  require end >= 0

  claim joined(low, high, u8(63 - end % 64)) == word_before(bytes, end)

  low_bits.word_at_matches(bytes, 64 * (end / 64 - 1))
  low_bits.word_at_matches(bytes, 64 * (end / 64))
  low_bits.word_at_matches(bytes, end - 63)
  prove every k in 0..64 {
    has_bit(joined(low, high, u8(63 - end % 64)), k) == has_bit(word_before(bytes, end), k)
  } by {
    joined_bit(low, high, u8(63 - end % 64), k)
    prove has_bit(word_before(bytes, end), k)
      == (k == 63 or has_bit(low_bits.word_at(bytes, end - 63), k))
  }

  same_bits(joined(low, high, u8(63 - end % 64)), word_before(bytes, end))
}
