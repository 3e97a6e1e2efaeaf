// Huffman coding for the lengths of misses, which are the symbols 0 to 64.
//
// The symbols are written as a table and then their codes. The table has four bits for each symbol,
// which are the size of its code, or 0 if it has none. The codes are canonical, as DEFLATE's are,
// and are packed as it packs them. Both parts are padded with zeros to a whole byte.

import cursor/low_bits

pub type Symbol = u8 where it <= 64

const symbol_count = 65
const table_size = (symbol_count + 1) / 2

// This keeps the decoder's table in the fastest cache, and fits five codes in one load or store.
const max_code_size = 11
const codes_per_word = 5

type CodeSize = u8 where it <= max_code_size
type CodeSizes = [CodeSize; symbol_count]

// The most bytes that `encode` adds for this many symbols.
pub fn max_encoded_size(count: Size) -> Int { table_size + (count * max_code_size).ceil_div(8) }

// Adds the symbols to `out`, in the best code for them.
pub simd fn encode(symbols: [Symbol], edit out: List<u8>) {
  sizes = best_sizes(count_each(symbols))
  codes = canonical_codes(sizes)
  for pair in sizes.chunks(2) {
    out.push(pair[0] | if pair.size == 2 { pair[1] << 4 } else { 0 })
  }

  var at = out.size, word = u64(0), pending = 0
  out.grow_by(max_encoded_size(symbols.size) + 8, 0)
  for group in symbols.chunks(codes_per_word) {
    for symbol in group {
      low_bits.add_bits(edit word, edit pending, codes[symbol], sizes[symbol])
    }

    low_bits.flush_bytes(edit out, edit at, edit word, edit pending)
  }

  out.truncate(at + pending.ceil_div(8))
}

// Fills `symbols` from the start of `input`, and returns the rest of it. Returns none if the table
// isn't a complete code, or the input runs out.
pub simd fn decode(input: [u8], edit symbols: [Symbol]) -> [u8]? {
  lookup = try lookup_table(try read_sizes(input))
  packed = input[table_size..]
  var position = 0
  for start in 0..symbols.size by codes_per_word {
    var word = low_bits.peek_at(packed, position)
    for i in start..min(start + codes_per_word, symbols.size) {
      entry = lookup[Int(word & ((1 << max_code_size) - 1))]
      symbols[i] = entry.symbol
      word >>= entry.size
      position += entry.size
    }
  }

  packed.slice(position.ceil_div(8), packed.size)
}

fn count_each(symbols: [Symbol]) -> [Int; symbol_count] {
  var counts = [0; symbol_count]
  for symbol in symbols { counts[symbol] += 1 }
  counts
}

// A symbol, or a package of two lighter items.
data Item { weight: Int, is_symbol: Bool }

// Returns the code sizes that take the fewest bits in all, by the package-merge algorithm of
// Larmore and Hirschberg.
fn best_sizes(counts: [Int; symbol_count]) -> CodeSizes {
  // A complete code needs two symbols, even if they aren't both used.
  by_count = List.filled_by(symbol_count, symbol => symbol).sorted_by(symbol => counts[symbol])
  coded = by_count.last_items(max(2, counts.count(count => count > 0)))
  leaves = coded.map(symbol => Item { weight: counts[symbol], is_symbol: true })

  var levels: List<List<Item>> = [leaves]
  for level in 1..max_code_size { levels.push(merge_with_packages(leaves, levels[level - 1])) }

  // A symbol's code has a bit for each level in which it's chosen.
  var sizes: CodeSizes = [0; symbol_count], chosen = 2 * coded.size - 2
  for level in reverse levels {
    chosen_symbols = level[..chosen].count(item => item.is_symbol)
    for symbol in coded[..chosen_symbols] { sizes[symbol] += 1 }
    chosen = 2 * (chosen - chosen_symbols)
  }

  sizes
}

// Pairs up the items of `below`, and merges those packages with the leaves, lightest first.
fn merge_with_packages(leaves: [Item], below: [Item]) -> List<Item> {
  var merged = List<Item>(), next: Size = 0
  merged.reserve(leaves.size + below.size / 2)
  for pair in 0..below.size / 2 {
    weight = below[2 * pair].weight + below[2 * pair + 1].weight
    while next < leaves.size and leaves[next].weight <= weight {
      merged.push(leaves[next])
      next += 1
    }

    merged.push(Item { weight, is_symbol: false })
  }

  merged.extend(leaves[next..])
  merged
}

// Shorter codes come first, and codes of one size are in the order of their symbols. Each is
// returned with its first bit lowest.
fn canonical_codes(sizes: CodeSizes) -> [u64; symbol_count] {
  var codes = [u64(0); symbol_count], next = u64(0)
  for size in 1..=max_code_size {
    for symbol in 0..symbol_count {
      if sizes[symbol] != size { continue }
      codes[symbol] = next.reverse_bits() >> (64 - size)
      next += 1
    }

    next *= 2
  }

  codes
}

fn read_sizes(input: [u8]) -> CodeSizes? {
  packed = try input.slice(0, table_size)
  var sizes: CodeSizes = [0; symbol_count]
  for symbol in 0..symbol_count {
    sizes[symbol] = try CodeSize.of((packed[symbol / 2] >> (symbol % 2 * 4)) & 15)
  }

  sizes
}

data Entry { size: CodeSize, symbol: Symbol }

// Gives the code that each pattern of bits starts with. Returns none unless there's exactly one.
fn lookup_table(sizes: CodeSizes) -> [Entry; 1 << max_code_size]? {
  covered = sizes.sum(size => if size == 0 { 0 } else { 1 << (max_code_size - size) })
  if covered != 1 << max_code_size { return none }

  var lookup = [Entry { size: 0, symbol: 0 }; 1 << max_code_size]
  for symbol, code in canonical_codes(sizes) {
    size = sizes[symbol]
    if size == 0 { continue }
    for pattern in Int(code)..lookup.size by 1 << size {
      lookup[pattern] = Entry { size, symbol: u8(symbol) }
    }
  }

  lookup
}
