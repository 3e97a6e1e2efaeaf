// Why each entry has the symbols whose codes its pattern starts with.

part of lookup

spec fn Lookup.has_entries_of(self, other: Lookup, end: Int) -> Bool {
  every at in 0..min(end, capacity) { @entry(at) == other.entry(at) }
}

spec fn in_front(symbol: u8, size: u8, entry: Entry) -> Entry {
  Entry {
    symbols: (entry.symbols <<% 8) | symbol,
    count: if entry.count < max_count { entry.count + 1 } else { 1 },
    size: if entry.count < max_count { entry.size +% size } else { size },
  }
}

proof fn symbol_in_front(symbols: u64, symbol: Symbol) {
  require are_symbols(symbols)
  claim are_symbols((symbols <<% 8) | symbol) by bits
}

proof fn blank_entry(entry: Entry, code: CodeSizes, width: Int, index: Int) {
  require entry.count == 0, entry.size == 0, 0 <= width <= max_code_size
  claim is_entry(entry, code, width, index)
}

proof fn blank_table(table: Lookup, code: CodeSizes, width: Int) {
  require 0 <= width <= max_code_size, table.is_blank_from(1 << width)
  claim table.has_table(code, width)
}

proof fn symbols_move_up(
  pattern: Int,
  code: CodeSizes,
  symbols: u64,
  symbol: u8,
  k: Int,
  count: Int,
  size: Int,
) {
  require k >= 0, count < max_count, starts_with(pattern, code, symbols, k, count, size)
  claim starts_with(pattern, code, (symbols <<% 8) | symbol, k + 1, count + 1, size)
  decreases count - k

  if k < count {
    prove u8.wrap(((symbols <<% 8) | symbol) >> (8 * (k + 1))) == u8.wrap(symbols >> (8 * k))

    own = size_of(code, Int(u8.wrap(symbols >> (8 * k))))
    symbols_move_up(
      (pattern << own) % pattern_count,
      code,
      symbols,
      symbol,
      k + 1,
      count,
      size - own,
    )
  }
}

proof fn pattern_parts(first: Int, index: Int, width: Int, size: Int) {
  spec start = first << (max_code_size - width)
  spec pattern = (first + index) << (max_code_size - width)

  require 0 < size <= width <= max_code_size, first >= 0, 0 <= index < 1 << (width - size)
  require start % (1 << (max_code_size - size)) == 0

  claim start <= pattern < start + (1 << (max_code_size - size))
  claim (pattern << size) % pattern_count == index << (max_code_size - (width - size))
}

// `first` is the first of the table's patterns that start with the symbol's code.
proof fn code_in_front(
  code: Code,
  symbol: Symbol,
  width: Int,
  first: Int,
  index: Int,
  entry: Entry,
) {
  spec size = code.sizes[symbol]

  require 0 < size <= width <= max_code_size, first >= 0, 0 <= index < 1 << (width - size)
  require first << (max_code_size - width) == code.firsts[symbol]
  require is_entry(entry, code.sizes, width - size, index)

  claim is_entry(in_front(symbol, size, entry), code.sizes, width, first + index)

  (longer, rest) = (in_front(symbol, size, entry), index << (max_code_size - (width - size)))
  prefix_code.has_a_code(code, symbol)
  pattern_parts(first, index, width, size)
  prove u8.wrap(longer.symbols) == symbol
  if entry.count < max_count {
    symbols_move_up(rest, code.sizes, entry.symbols, symbol, 0, entry.count, entry.size)
  }
}

// If some bytes spell `symbols`, an entry whose pattern they have from the code `i` on has those.
pub proof fn entry_reads(
  code: Code,
  bytes: [u8],
  symbols: [u8],
  i: Int,
  pattern: Int,
  known: Int,
  entry: Entry,
  k: Int,
  size: Int,
) {
  spec at = prefix_code.bits_for(code.sizes, symbols, i)

  require prefix_code.spells(bytes, code.sizes, symbols, symbols.size), 0 <= i <= symbols.size
  require 0 <= k <= entry.count, size <= known, prefix_code.has_pattern(bytes, at, known, pattern)
  require starts_with(pattern, code.sizes, entry.symbols, k, entry.count, size)

  claim every j in i..min(i + entry.count - k, symbols.size) {
    symbols[j] == u8.wrap(entry.symbols >> (8 * (k + j - i)))
  }

  claim if i + entry.count - k <= symbols.size {
    prefix_code.bits_for(code.sizes, symbols, i + entry.count - k) == at + size
  }

  decreases entry.count - k

  if k < entry.count and i < symbols.size {
    symbol = Int(u8.wrap(entry.symbols >> (8 * k)))
    own = size_of(code.sizes, symbol)
    prefix_code.pattern_has_code(code, bytes, at, known, pattern, symbol)
    prefix_code.one_code(code, bytes, at, symbol, symbols[i])
    entry_reads(
      code,
      bytes,
      symbols,
      i + 1,
      (pattern << own) % pattern_count,
      known - own,
      entry,
      k + 1,
      size - own,
    )
  }
}
