// The canonical code that has given sizes. The writer and the reader both work from this.
//
// Shorter codes come first, and codes of one size are in the order of their symbols. A pattern is
// as many bits as the longest code has, with the first one highest. So the patterns that start with
// one code are next to each other.

part proofs/prefix_code

import cursor/low_bits
import ./code_sizes { CodeSizes, Symbol, max_code_size, symbol_count }

pub const pattern_count = 1 << max_code_size

type Pattern = u16 where it < pattern_count

pub type Code {
  pub readonly sizes: CodeSizes,
  // The first pattern that starts with each symbol's code.
  pub readonly firsts: [Pattern; symbol_count] = [0; symbol_count],
  // The symbols that have codes, in the order of those.
  pub readonly in_order: List<Symbol> = [],
}
  // Every pattern starts with some code.
  claim are_end_to_end(@sizes, @firsts, @in_order, pattern_count) and @in_order.size > 0
  claim every symbol in @in_order { 0 < @sizes[@in_order[0]] <= @sizes[symbol] }
  // None starts with two.
  claim are_apart(@sizes, @firsts, max_code_size + 1, 0, pattern_count)
  // The sizes alone decide the codes.
  claim every symbol in 0..symbol_count {
    if @sizes[symbol] > 0 { @firsts[symbol] == first_of(@sizes, symbol) }
  }

// How many patterns start with a code of this size.
pub inline fn span(size: u8) -> Size {
  require size <= max_code_size

  1 << (max_code_size - size)
}

// How many patterns start with the codes that come before one of this size for this symbol would.
pub spec fn patterns_before(sizes: CodeSizes, size: Int, symbol: Int) -> Int {
  opaque

  claim result >= 0
  decreases (max(size, 0), max(symbol, 0))

  if size < 1 { return 0 }
  if symbol <= 0 { return patterns_before(sizes, size - 1, symbol_count) }
  patterns_before(sizes, size, symbol - 1)
    + if symbol <= symbol_count and sizes[symbol - 1] == size { span(sizes[symbol - 1]) } else { 0 }
}

pub spec fn is_complete(sizes: CodeSizes) -> Bool {
  patterns_before(sizes, max_code_size + 1, 0) == pattern_count
}

pub spec fn size_of(sizes: CodeSizes, symbol: Int) -> Int {
  if 0 <= symbol < symbol_count { sizes[symbol] } else { 0 }
}

pub spec fn first_of(sizes: CodeSizes, symbol: Int) -> Int {
  patterns_before(sizes, size_of(sizes, symbol), symbol)
}

// The bytes have the first `count` bits of the pattern, from the bit `at` on.
pub spec fn has_pattern(bytes: [u8], at: Int, count: Int, pattern: Int) -> Bool {
  opaque

  0 <= pattern < pattern_count and 0 <= count <= max_code_size and every k in 0..count {
    low_bits.bit_at(bytes, at + k) == Int(has_bit(u64(pattern), max_code_size - 1 - k))
  }
}

// They have the symbol's code there.
pub spec fn has_code(bytes: [u8], at: Int, sizes: CodeSizes, symbol: Int) -> Bool {
  size_of(sizes, symbol) > 0
    and has_pattern(bytes, at, size_of(sizes, symbol), first_of(sizes, symbol))
}

// How many bits the codes of the first `count` symbols take.
pub spec fn bits_for(sizes: CodeSizes, symbols: [u8], count: Int) -> Int {
  opaque

  claim 0 <= result <= max_code_size * max(count, 0)

  if count <= 0 { return 0 }
  bits_for(sizes, symbols, count - 1)
    + if count <= symbols.size { size_of(sizes, symbols[count - 1]) } else { 0 }
}

// The bytes begin with the codes of the first `count` symbols.
pub spec fn spells(bytes: [u8], sizes: CodeSizes, symbols: [u8], count: Int) -> Bool {
  count <= symbols.size and every i in 0..count {
    has_code(bytes, bits_for(sizes, symbols, i), sizes, symbols[i])
  }
}

// Returns none unless the sizes are those of a complete code.
pub fn Code.of(sizes: CodeSizes) -> Code? {
  claim if result is some(code) { code.sizes == sizes }
  claim (result is not none) == is_complete(sizes)

  var firsts: [Pattern; symbol_count] = [0; symbol_count], in_order = List<Symbol>(), at: Size = 0
  in_order.reserve(symbol_count)
  for size in 1..max_code_size + 1 {
    invariant at <= pattern_count and at % (1 << (max_code_size + 1 - size)) == 0
    invariant are_end_to_end(sizes, firsts, in_order, at) and are_apart(sizes, firsts, size, 0, at)
    invariant every placed in in_order { 0 < sizes[in_order[0]] <= sizes[placed] < size }
    invariant at == patterns_before(sizes, size, 0)
    invariant every s in 0..symbol_count {
      if 0 < sizes[s] < size { firsts[s] == first_of(sizes, s) }
    }

    for symbol in 0..symbol_count {
      invariant at <= pattern_count and at % span(u8(size)) == 0
      invariant are_apart(sizes, firsts, size, symbol, at)
      invariant every placed in in_order {
        0 < sizes[in_order[0]] <= sizes[placed] and is_before(sizes, placed, size, symbol)
      }

      invariant at == patterns_before(sizes, size, symbol)
      invariant every s in 0..symbol_count {
        if is_before(sizes, s, size, symbol) { firsts[s] == first_of(sizes, s) }
      }

      proof patterns_grow(sizes, size, symbol + 1)
      if sizes[symbol] != size { continue }
      if at + span(u8(size)) > pattern_count { return none }
      firsts[symbol] = u16(at)
      in_order.push(u8(symbol))
      at += span(u8(size))
    }
  }

  if at == pattern_count { Code { sizes, firsts, in_order } } else { none }
}

// These symbols' patterns follow each other with no gaps, from 0 to `end`.
pub spec fn are_end_to_end(sizes: CodeSizes, firsts: [u16], symbols: [Symbol], end: Int) -> Bool {
  firsts.size == symbol_count
    and (if symbols.is_empty() { end } else { firsts[symbols[0]] }) == 0
    and every k, symbol in symbols {
      firsts[symbol] + span(sizes[symbol])
        == if k + 1 < symbols.size { firsts[symbols[k + 1]] } else { end }
    }
}

// The symbol `a` has a code, which comes before one of this size for the symbol `b` would.
pub spec fn is_before(sizes: CodeSizes, a: Int, size: Int, b: Int) -> Bool {
  0 <= a < symbol_count and (0 < sizes[a] < size or sizes[a] == size and a < b)
}

// Of the codes before that one, each has its own patterns, and they're all below `end`.
pub spec fn are_apart(sizes: CodeSizes, firsts: [u16], size: Int, symbol: Int, end: Int) -> Bool {
  firsts.size == symbol_count and every a in 0..symbol_count {
    if is_before(sizes, a, size, symbol) {
      firsts[a] % span(sizes[a]) == 0
        and firsts[a] + span(sizes[a]) <= end
        and every b in 0..symbol_count {
          if is_before(sizes, b, sizes[a], a) { firsts[b] + span(sizes[b]) <= firsts[a] }
        }
    }
  }
}
