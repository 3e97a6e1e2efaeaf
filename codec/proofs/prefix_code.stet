// Why some bits can only be read as one symbol.

part of prefix_code

proof fn patterns_grow(sizes: CodeSizes, size: Int, symbol: Int) {
  require 1 <= size <= max_code_size, 0 <= symbol <= symbol_count
  claim patterns_before(sizes, size, symbol) <= patterns_before(sizes, max_code_size + 1, 0)
  decreases (max_code_size - size, symbol_count - symbol)

  if symbol < symbol_count {
    patterns_grow(sizes, size, symbol + 1)
  } else {
    if size < max_code_size { patterns_grow(sizes, size + 1, 0) }
  }
}

// The patterns that start with a code are those whose first bits are its own.
proof fn same_start(first: u64, pattern: u64, size: Int) {
  require 1 <= size <= max_code_size, first < pattern_count, pattern < pattern_count
  require first % (1 << (max_code_size - size)) == 0
  claim (first <= pattern < first + (1 << (max_code_size - size))) == every k in 0..11 {
    k >= size or has_bit(first, 10 - k) == has_bit(pattern, 10 - k)
  }
}

pub proof fn has_a_code(code: Code, symbol: Int) {
  require size_of(code.sizes, symbol) > 0
  claim first_of(code.sizes, symbol) == code.firsts[symbol]
  claim first_of(code.sizes, symbol) % span(code.sizes[symbol]) == 0
  claim first_of(code.sizes, symbol) + span(code.sizes[symbol]) <= pattern_count
}

// Bytes that have a pattern have the code that it starts with, and then the rest of it.
pub proof fn pattern_has_code(
  code: Code,
  bytes: [u8],
  at: Int,
  count: Int,
  pattern: Int,
  symbol: Int,
) {
  spec size = size_of(code.sizes, symbol)
  spec first = first_of(code.sizes, symbol)

  require has_pattern(bytes, at, count, pattern), 0 < size <= count
  require first <= pattern < first + (1 << (max_code_size - size))

  claim has_code(bytes, at, code.sizes, symbol)
  claim has_pattern(bytes, at + size, count - size, (pattern << size) % pattern_count)

  same_start(u64(first), u64(pattern), size)
  prove every k in 0..count - size {
    low_bits.bit_at(bytes, at + size + k)
      == Int(has_bit(u64((pattern << size) % pattern_count), 10 - k))
  } by {
    shifted_bit(u64(pattern), size, k)
  }
}

proof fn shifted_bit(pattern: u64, size: Int, k: Int) {
  require pattern < pattern_count, size > 0, k >= 0, size + k < max_code_size
  claim has_bit(u64((Int(pattern) << size) % pattern_count), 10 - k)
    == has_bit(pattern, 10 - (size + k))
}

// No code starts with another.
pub proof fn one_code(code: Code, bytes: [u8], at: Int, a: Int, b: Int) {
  require has_code(bytes, at, code.sizes, a), has_code(bytes, at, code.sizes, b)
  claim a == b

  same_start(code.firsts[a], code.firsts[b], code.sizes[a])
  same_start(code.firsts[b], code.firsts[a], code.sizes[b])
}

pub proof fn bits_grow(sizes: CodeSizes, symbols: [u8], less: Int, more: Int) {
  require 0 <= less <= more
  claim 0
    <= bits_for(sizes, symbols, more) - bits_for(sizes, symbols, less)
    <= max_code_size * (more - less)

  if less < more { bits_grow(sizes, symbols, less, more - 1) }
}

// Only the bytes that the codes are in matter.
pub proof fn spelling_stays(a: [u8], b: [u8], sizes: CodeSizes, symbols: [u8], count: Int) {
  require spells(a, sizes, symbols, count)
  require every at in 0..bits_for(sizes, symbols, count) {
    low_bits.bit_at(a, at) == low_bits.bit_at(b, at)
  }

  claim spells(b, sizes, symbols, count)
}
