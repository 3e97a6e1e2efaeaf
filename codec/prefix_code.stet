// The canonical code that has given sizes. The writer and the reader both work from this.
//
// Shorter codes come first, and codes of one size are in the order of their symbols. A pattern is
// as many bits as the longest code has, with the first one highest. So the patterns that start with
// one code are next to each other.

import ./code_sizes { CodeSizes, Symbol, max_code_size, symbol_count }

pub const pattern_count = 1 << max_code_size

type Pattern = u16 where it < pattern_count

pub type Code {
  pub readonly sizes: CodeSizes,
  // The first pattern that starts with each symbol's code.
  pub readonly firsts: [Pattern; symbol_count] = [0; symbol_count],
  // The symbols that have codes, in the order of those.
  pub readonly in_order: List<Symbol> = [],
}
  // Every pattern starts with some code.
  claim are_end_to_end(@sizes, @firsts, @in_order, pattern_count) and @in_order.size > 0
  claim every symbol in @in_order { 0 < @sizes[@in_order[0]] <= @sizes[symbol] }
  // None starts with two.
  claim are_apart(@sizes, @firsts, max_code_size + 1, 0, pattern_count)

// How many patterns start with a code of this size.
pub inline fn span(size: u8) -> Size {
  require size <= max_code_size

  1 << (max_code_size - size)
}

pub spec fn Code.starts(self, pattern: Int, symbol: Int) -> Bool {
  0 <= symbol < symbol_count
    and @sizes[symbol] > 0
    and @firsts[symbol] <= pattern < @firsts[symbol] + span(@sizes[symbol])
}

// Returns none unless the sizes are those of a complete code.
pub fn Code.of(sizes: CodeSizes) -> Code? {
  claim if result is some(code) { code.sizes == sizes }

  var firsts: [Pattern; symbol_count] = [0; symbol_count], in_order = List<Symbol>(), at: Size = 0
  in_order.reserve(symbol_count)
  for size in 1..max_code_size + 1 {
    invariant at <= pattern_count and at % (1 << (max_code_size + 1 - size)) == 0
    invariant are_end_to_end(sizes, firsts, in_order, at) and are_apart(sizes, firsts, size, 0, at)
    invariant every placed in in_order { 0 < sizes[in_order[0]] <= sizes[placed] < size }

    for symbol in 0..symbol_count {
      invariant at <= pattern_count and at % span(u8(size)) == 0
      invariant are_end_to_end(sizes, firsts, in_order, at)
      invariant are_apart(sizes, firsts, size, symbol, at)
      invariant every placed in in_order {
        0 < sizes[in_order[0]] <= sizes[placed] and is_before(sizes, placed, size, symbol)
      }

      if sizes[symbol] != size { continue }
      if at + span(u8(size)) > pattern_count { return none }
      firsts[symbol] = u16(at)
      in_order.push(u8(symbol))
      at += span(u8(size))
    }
  }

  if at == pattern_count { Code { sizes, firsts, in_order } } else { none }
}

// These symbols' patterns follow each other with no gaps, from 0 to `end`.
pub spec fn are_end_to_end(sizes: CodeSizes, firsts: [u16], symbols: [Symbol], end: Int) -> Bool {
  firsts.size == symbol_count
    and (if symbols.is_empty() { end } else { firsts[symbols[0]] }) == 0
    and every k, symbol in symbols {
      firsts[symbol] + span(sizes[symbol])
        == if k + 1 < symbols.size { firsts[symbols[k + 1]] } else { end }
    }
}

// The symbol `a` has a code, which comes before one of this size for the symbol `b` would.
pub spec fn is_before(sizes: CodeSizes, a: Int, size: Int, b: Int) -> Bool {
  0 <= a < symbol_count and (0 < sizes[a] < size or sizes[a] == size and a < b)
}

// Of the codes before that one, each has its own patterns, and they're all below `end`.
pub spec fn are_apart(sizes: CodeSizes, firsts: [u16], size: Int, symbol: Int, end: Int) -> Bool {
  firsts.size == symbol_count and every a in 0..symbol_count {
    if is_before(sizes, a, size, symbol) {
      firsts[a] % span(sizes[a]) == 0
        and firsts[a] + span(sizes[a]) <= end
        and every b in 0..symbol_count {
          if is_before(sizes, b, sizes[a], a) { firsts[b] + span(sizes[b]) <= firsts[a] }
        }
    }
  }
}
