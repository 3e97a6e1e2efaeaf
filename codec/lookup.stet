// A table that decodes several Huffman codes at a time.

part proofs/lookup

import cpu/simd512
import ./code_sizes { CodeSizes, Symbol, max_code_size }
import ./prefix_code { Code, first_of, pattern_count, size_of }

// The most symbols in an entry, which is one for each byte of a word.
pub const max_count = 8

type Count = u8 where it <= max_count

// This has a table for the patterns of each width, with that of n bits at index 2^n. Rows are
// written whole, so there's room for one more at the end.
const capacity = (2 << max_code_size) + 8

// For each pattern of bits, the whole codes that it starts with: their symbols, with the first one
// lowest, how many they are, and their total size. Bytes past the count mean nothing.
pub type Lookup {
  symbols: [u64; capacity] = [0; capacity],
  counts: [Count; capacity] = [0; capacity],
  sizes: [u8; capacity] = [0; capacity],
}
  claim every word in @symbols { are_symbols(word) }

pub spec fn are_symbols(word: u64) -> Bool {
  every k in 0..8 { (word >> (8 * k)) & 0xff <= 64 }
}

// Every lookup decodes something.
pub spec fn Lookup.is_filled(self) -> Bool {
  every at in 1 << max_code_size..2 << max_code_size { @counts[at] >= 1 }
}

pub data Entry { symbols: u64, count: Count, size: u8 }

// The pattern starts with the codes of the entry's symbols from the `k`th on, which take `size`
// bits.
pub spec fn starts_with(
  pattern: Int,
  code: CodeSizes,
  symbols: u64,
  k: Int,
  count: Int,
  size: Int,
) -> Bool {
  opaque

  decreases count - k

  if not (0 <= k < min(count, max_count)) { return size == 0 }
  symbol = Int(u8.wrap(symbols >> (8 * k)))
  own = size_of(code, symbol)
  0 < own <= size
    and first_of(code, symbol) <= pattern < first_of(code, symbol) + (1 << (max_code_size - own))
    and starts_with((pattern << own) % pattern_count, code, symbols, k + 1, count, size - own)
}

// The entry `index` of the table for patterns of `width` bits is right.
pub spec fn Lookup.is_right(self, code: CodeSizes, width: Int, index: Int) -> Bool {
  0 <= width <= max_code_size
    and 0 <= index < 1 << width
    and is_entry(@entry((1 << width) + index), code, width, index)
}

pub spec fn Lookup.entry(self, at: Int) -> Entry {
  require 0 <= at < capacity

  Entry { symbols: @symbols[at], count: @counts[at], size: @sizes[at] }
}

pub spec fn is_entry(entry: Entry, code: CodeSizes, width: Int, index: Int) -> Bool {
  opaque

  0 <= entry.size <= width <= max_code_size
    and starts_with(
      index << (max_code_size - width),
      code,
      entry.symbols,
      0,
      entry.count,
      entry.size,
    )
}

// So are all the entries for this width.
pub spec fn Lookup.has_table(self, code: CodeSizes, width: Int) -> Bool {
  0 <= width <= max_code_size and every index in 0..1 << width { @is_right(code, width, index) }
}

pub spec fn Lookup.is_blank_from(self, start: Int) -> Bool {
  every at in max(start, 0)..capacity { @counts[at] == 0 and @sizes[at] == 0 }
}

pub fn Lookup.new() -> Lookup {
  claim result.is_blank_from(0)

  Lookup {}
}

// Decodes at least one code from the top bits of a word, where the first bit is the highest.
pub inline fn Lookup.get(self, word: u64) -> Entry {
  claim are_symbols(result.symbols) and if @is_filled() { result.count >= 1 }
  claim result == @entry(pattern_count + Int(word >> (64 - max_code_size)))

  at = (1 << max_code_size) + Int(word >> (64 - max_code_size))
  Entry { symbols: @symbols[at], count: @counts[at], size: @sizes[at] }
}

// Sets up a new table.
//
// With the first bit highest, the patterns that start with one code are next to each other, and are
// in the order of the codes. They're a copy of a narrower table, with that code put in front.
pub simd fn Lookup.fill(edit self, code: Code) {
  proved require @is_blank_from(0)
  claim @is_filled() and @has_table(code.sizes, max_code_size)

  simd512.enable()
  proof blank_table(self, code.sizes, 0)
  for width in 1..max_code_size {
    // The narrower tables are right, even any that's left blank.
    invariant @is_blank_from(1 << width) and every w in 0..width { @has_table(code.sizes, w) }

    // No code leaves room for a wider table than this after it.
    if width <= max_code_size - code.sizes[code.in_order[0]] { @fill_width(code, width) }
  }

  @fill_width(code, max_code_size)
}

inline fn Lookup.fill_width(edit self, code: Code, width: Size) {
  require 1 <= width <= max_code_size
  proved require @is_blank_from(1 << width) and every w in 0..width { @has_table(code.sizes, w) }
  claim if width == max_code_size { @is_filled() }
  claim @is_blank_from(2 << width) and every w in 0..width + 1 { @has_table(code.sizes, w) }

  var at = 1 << width
  for k, symbol in code.in_order {
    spec next = if k < code.in_order.size { code.firsts[code.in_order[k]] } else { pattern_count }

    invariant 1 << width <= at <= 2 << width
      and (at - (1 << width)) << (max_code_size - width) == next
    invariant @is_blank_from(at + 8) and @has_entries_of(old self, 1 << width)
    invariant every j in 1 << width..at {
      @counts[j] >= 1 and is_entry(@entry(j), code.sizes, width, j - (1 << width))
    }

    size = code.sizes[symbol]
    if size > width { break }
    patterns = 1 << (width - size)
    prove patterns << (max_code_size - width) == prefix_code.span(size)

    prove at + patterns <= 2 << width and 2 * patterns <= 1 << width
    spec before = self
    @copy_table(patterns, at, symbol, size)
    prove every j in at..at + patterns {
      is_entry(@entry(j), code.sizes, width, j - (1 << width))
    } by {
      code_in_front(code, symbol, width, at - (1 << width), j - at, before.entry(patterns + j - at))
    }

    at += patterns
  }

  // The other patterns don't hold a whole code, but the last row may have run over into them.
  @counts[at..at + 8].fill(0)
  @sizes[at..at + 8].fill(0)
  prove every index in 0..1 << width { @is_right(code.sizes, width, index) } by {
    if index + (1 << width) >= at {
      blank_entry(@entry(index + (1 << width)), code.sizes, width, index)
    }
  }
}

// Copies the table that has this many patterns to `to`, with one more code in front.
inline fn Lookup.copy_table(edit self, patterns: Size, to: Size, symbol: Symbol, size: u8) {
  require 2 * patterns <= to, to + patterns + 8 <= capacity
  proved require @is_blank_from(to + 8)
  claim @has_entries_of(old self, to) and @is_blank_from(to + patterns + 8)
  claim every at in to..to + patterns {
    @entry(at) == in_front(symbol, size, (old self).entry(patterns + at - to))
  }

  for row in 0..patterns.ceil_div(8) {
    invariant @has_entries_of(old self, to) and @is_blank_from(to + patterns + 8)
    invariant every at in to..to + min(8 * row, patterns) {
      @entry(at) == in_front(symbol, size, (old self).entry(patterns + at - to))
    }

    @copy_row(patterns + 8 * row, to + 8 * row, symbol, size)
  }
}

// Copies eight entries with one more code in front of each. If one is full, the new code is alone.
inline fn Lookup.copy_row(edit self, from: Size, to: Size, symbol: Symbol, size: u8) {
  require from + 8 <= capacity, to + 8 <= capacity
  claim every at in 0..capacity {
    @entry(at)
      == if to <= at < to + 8 {
        in_front(symbol, size, (old self).entry(from + at - to))
      } else {
        (old self).entry(at)
      }
  }

  var symbols = [u64(0); 8], counts: [Count; 8] = [0; 8], sizes = [u8(0); 8]
  for k in 0..8 { symbols[k] = (@symbols[from + k] <<% 8) | symbol }
  for k in 0..8 {
    counts[k] = if @counts[from + k] < max_count { @counts[from + k] + 1 } else { 1 }
  }

  for k in 0..8 {
    sizes[k] = if @counts[from + k] < max_count { @sizes[from + k] +% size } else { size }
  }

  prove every k in 0..8 { are_symbols(symbols[k]) } by {
    symbol_in_front(@symbols[from + k], symbol)
  }

  @symbols[to..to + 8].copy_from(symbols)
  @counts[to..to + 8].copy_from(counts)
  @sizes[to..to + 8].copy_from(sizes)
}
