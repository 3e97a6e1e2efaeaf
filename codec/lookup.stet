// A table that decodes several Huffman codes at a time.

import cpu/simd512
import ./code_sizes { Symbol, max_code_size }
import ./prefix_code { Code }

// The most symbols in an entry, which is one for each byte of a word.
pub const max_count = 8

type Count = u8 where it <= max_count

// This has a table for the patterns of each width, with that of n bits at index 2^n. Rows are
// written whole, so there's room for one more at the end.
const capacity = (2 << max_code_size) + 8

// For each pattern of bits, the whole codes that it starts with: their symbols, with the first one
// lowest, how many they are, and their total size. Bytes past the count mean nothing.
pub type Lookup {
  symbols: [u64; capacity] = [0; capacity],
  counts: [Count; capacity] = [0; capacity],
  sizes: [u8; capacity] = [0; capacity],
}
  claim every word in @symbols { are_symbols(word) }

pub spec fn are_symbols(word: u64) -> Bool {
  every k in 0..8 { (word >> (8 * k)) & 0xff <= 64 }
}

// Every lookup decodes something.
pub spec fn Lookup.is_filled(self) -> Bool {
  every at in 1 << max_code_size..2 << max_code_size { @counts[at] >= 1 }
}

pub data Entry { symbols: u64, count: Count, size: u8 }

pub fn Lookup.new() -> Lookup { Lookup {} }

// Decodes at least one code from the top bits of a word, where the first bit is the highest.
pub inline fn Lookup.get(self, word: u64) -> Entry {
  claim are_symbols(result.symbols) and if @is_filled() { result.count >= 1 }

  at = (1 << max_code_size) + Int(word >> (64 - max_code_size))
  Entry { symbols: @symbols[at], count: @counts[at], size: @sizes[at] }
}

// Sets up a new table.
//
// With the first bit highest, the patterns that start with one code are next to each other, and are
// in the order of the codes. They're a copy of a narrower table, with that code put in front.
pub simd fn Lookup.fill(edit self, code: Code) {
  claim @is_filled()

  simd512.enable()
  for width in 1..max_code_size {
    if width <= max_code_size - code.sizes[code.in_order[0]] { @fill_width(code, width) }
  }

  @fill_width(code, max_code_size)
}

inline fn Lookup.fill_width(edit self, code: Code, width: Size) {
  require 1 <= width <= max_code_size
  claim if width == max_code_size { @is_filled() }

  var at = 1 << width
  for k, symbol in code.in_order {
    spec next = if k < code.in_order.size {
      code.firsts[code.in_order[k]]
    } else {
      1 << max_code_size
    }

    invariant 1 << width <= at <= 2 << width
      and (at - (1 << width)) << (max_code_size - width) == next
    invariant every j in 1 << width..at { @counts[j] >= 1 }

    size = code.sizes[symbol]
    if size > width { break }
    patterns = 1 << (width - size)
    prove patterns << (max_code_size - width) == prefix_code.span(size) by { cases width }
    prove (at + patterns - (1 << width)) << (max_code_size - width)
        == next + prefix_code.span(size) by {
      cases width
    }

    prove at + patterns <= 2 << width by { cases width }
    for row in 0..patterns.ceil_div(8) {
      invariant every j in 1 << width..at + 8 * row { @counts[j] >= 1 }

      @copy_row(patterns + 8 * row, at + 8 * row, symbol, size)
    }

    at += patterns
  }

  // The other patterns don't hold a whole code, but the last row may have run over into them.
  for k in 0..8 { @counts[at + k] = 0 }
  for k in 0..8 { @sizes[at + k] = 0 }
}

// Copies eight entries with one more code in front of each. If one is full, the new code is alone.
inline fn Lookup.copy_row(edit self, from: Size, to: Size, symbol: Symbol, size: u8) {
  require from + 8 <= capacity, to + 8 <= capacity
  claim @counts[..to] == old @counts[..to] and every k in to..to + 8 { @counts[k] >= 1 }

  var symbols = [u64(0); 8], counts: [Count; 8] = [0; 8], sizes = [u8(0); 8]
  for k in 0..8 { symbols[k] = (@symbols[from + k] <<% 8) | symbol }
  for k in 0..8 {
    counts[k] = if @counts[from + k] < max_count { @counts[from + k] + 1 } else { 1 }
  }

  for k in 0..8 {
    sizes[k] = if @counts[from + k] < max_count { @sizes[from + k] +% size } else { size }
  }

  for k in 0..8 { @symbols[to + k] = symbols[k] }
  for k in 0..8 { @counts[to + k] = counts[k] }
  for k in 0..8 { @sizes[to + k] = sizes[k] }
}
