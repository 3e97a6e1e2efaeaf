// A table that decodes several Huffman codes at a time.

import cpu/simd512
import ./code_sizes { CodeSizes, Symbol, max_code_size, symbol_count }

// The most symbols in an entry, which is one for each byte of a word.
pub const max_count = 8

type Count = u8 where it <= max_count

// This has a table for the patterns of each width, with that of n bits at index 2^n. Rows are
// written whole, so there's room for one more at the end.
const capacity = (2 << max_code_size) + 8

// For each pattern of bits, the whole codes that it starts with: their symbols, with the first one
// lowest, how many they are, and their total size. Bytes past the count mean nothing.
pub type Lookup {
  symbols: [u64; capacity] = [0; capacity],
  counts: [Count; capacity] = [0; capacity],
  sizes: [u8; capacity] = [0; capacity],
}

pub data Entry { symbols: u64, count: Count, size: u8 }

pub fn Lookup.new() -> Lookup { Lookup {} }

// Decodes at least one code from the top bits of a word, where the first bit is the highest.
pub inline fn Lookup.get(self, word: u64) -> Entry {
  at = (1 << max_code_size) + Int(word >> (64 - max_code_size))
  Entry { symbols: @symbols[at], count: @counts[at], size: @sizes[at] }
}

// Sets up a new table. Returns false unless the sizes are those of a complete code.
//
// With the first bit highest, the patterns that start with one code are next to each other, and are
// in the order of the codes. They're a copy of a narrower table, with that code put in front.
pub simd fn Lookup.fill(edit self, sizes: CodeSizes) -> Bool {
  simd512.enable()
  covered = sizes.sum(size => if size == 0 { 0 } else { 1 << (max_code_size - size) })
  if covered != 1 << max_code_size { return false }

  var keys = [u32(0); symbol_count]
  for symbol, size in sizes { keys[symbol] = size }
  by_size = code_sizes.sorted_by(keys)
  in_order = by_size[sizes.count(size => size == 0)..]
  for width in 1..=max_code_size {
    if max_code_size - sizes[in_order[0]] < width < max_code_size { continue }
    var at = 1 << width
    for symbol in in_order {
      size = sizes[symbol]
      if size > width { break }
      patterns = 1 << (width - size)
      if at + patterns > 2 << width { panic("a complete code has a pattern for each of its codes") }
      for done in 0..patterns by 8 { @copy_row(patterns + done, at + done, symbol, size) }
      at += patterns
    }

    // The other patterns don't hold a whole code, but the last row may have run over into them.
    for k in 0..8 { @counts[at + k] = 0 }
    for k in 0..8 { @sizes[at + k] = 0 }
  }

  true
}

// Copies eight entries with one more code in front of each. If one is full, the new code is alone.
inline fn Lookup.copy_row(edit self, from: Size, to: Size, symbol: Symbol, size: u8) {
  require from + 8 <= capacity, to + 8 <= capacity

  var symbols = [u64(0); 8], counts: [Count; 8] = [0; 8], sizes = [u8(0); 8]
  for k in 0..8 { symbols[k] = (@symbols[from + k] <<% 8) | symbol }
  for k in 0..8 {
    counts[k] = if @counts[from + k] < max_count { @counts[from + k] + 1 } else { 1 }
  }

  for k in 0..8 {
    sizes[k] = if @counts[from + k] < max_count { @sizes[from + k] +% size } else { size }
  }

  for k in 0..8 { @symbols[to + k] = symbols[k] }
  for k in 0..8 { @counts[to + k] = counts[k] }
  for k in 0..8 { @sizes[to + k] = sizes[k] }
}
