// Huffman coding for the lengths of misses, which are the symbols 0 to 64.
//
//   33 bytes  four bits for each symbol, which are the size of its code, or 0 if it has none
//   12 bytes  the bits at which the last three lanes begin, as little-endian 32-bit numbers
//   the rest  the codes, padded with zeros to a whole byte
//
// The codes are canonical, as DEFLATE's are, and are packed as it packs them. A code can't be read
// until the one before it has been, so the decoder works on four stretches of them at once, called
// lanes. The first three have five codes for each full twenty, and the last has the rest.

import cursor/low_bits

pub type Symbol = u8 where it <= 64

const symbol_count = 65
const table_size = (symbol_count + 1) / 2

// This keeps the decoder's table in the fastest cache, and fits five codes in one load or store.
const max_code_size = 11
const codes_per_word = 5

const lanes = 4
const head_size = table_size + 4 * (lanes - 1)

// The positions of the lanes have to fit in 32 bits.
const max_symbols = 1 << 28

type CodeSize = u8 where it <= max_code_size
type CodeSizes = [CodeSize; symbol_count]

// The most bytes that `encode` adds for this many symbols.
fn max_encoded_size(count: Size) -> Int { head_size + (count * max_code_size).ceil_div(8) }

// Adds the symbols to `out`, in the best code for them.
pub simd fn encode(symbols: [Symbol], edit out: List<u8>) {
  require symbols.size <= max_symbols

  sizes = best_sizes(count_each(symbols))
  codes = canonical_codes(sizes)
  start = out.size
  out.grow_by(max_encoded_size(symbols.size) + 8, 0)
  for symbol, size in sizes { out[start + symbol / 2] |= size << (symbol % 2 * 4) }

  var at = start + head_size, word = u64(0), pending = 0
  length = lane_length(symbols.size)
  for first in 0..=symbols.size by codes_per_word {
    invariant 8 * (at - start - head_size) + pending <= first * max_code_size

    for lane in 1..lanes {
      if first == lane * length {
        out.store_le32(
          start + table_size + 4 * (lane - 1),
          u32(8 * (at - start - head_size) + pending),
        )
      }
    }

    for symbol in symbols[first..].first_items(codes_per_word) {
      low_bits.add_bits(edit word, edit pending, codes[symbol], sizes[symbol])
    }

    low_bits.flush_bytes(edit out, edit at, edit word, edit pending)
  }

  out.truncate(at + pending.ceil_div(8))
}

// Fills `symbols` from the start of `input`, and returns the rest of it. Returns none if the table
// isn't a complete code, a lane doesn't end where the next begins, or the input runs out.
pub simd fn decode(input: [u8], edit symbols: [Symbol]) -> [u8]? {
  require symbols.size <= max_symbols

  if input.size < head_size { return none }
  lookup = try lookup_table(try read_sizes(input))
  packed = input[head_size..]
  var starts = [0; lanes]
  for lane in 1..lanes { starts[lane] = input.load_le32(table_size + 4 * (lane - 1)) }

  var positions = copy starts
  length = lane_length(symbols.size)
  for first in 0..length by codes_per_word {
    for lane in 0..lanes {
      at = lane * length + first
      read_codes(lookup, packed, edit positions[lane], edit symbols[at..at + codes_per_word])
    }
  }

  if positions[..lanes - 1] != starts[1..] { return none }
  var position = positions[lanes - 1]
  for at in lanes * length..symbols.size {
    read_codes(lookup, packed, edit position, edit symbols[at..at + 1])
  }

  packed.slice(position.ceil_div(8), packed.size)
}

// How many codes each of the first three lanes has.
fn lane_length(count: Size) -> Size { count / (lanes * codes_per_word) * codes_per_word }

inline fn read_codes(lookup: Lookup, packed: [u8], edit position: Int, edit symbols: [Symbol]) {
  require symbols.size <= codes_per_word

  var word = low_bits.peek_at(packed, position)
  for edit symbol in symbols {
    entry = lookup[Int(word & ((1 << max_code_size) - 1))]
    symbol = entry.symbol
    word >>= entry.size
    position += entry.size
  }
}

// Neighbors are often equal, so each lane has its own counters, which needn't wait for the others.
fn count_each(symbols: [Symbol]) -> [Int; symbol_count] {
  var partial = [[0; symbol_count]; lanes]
  for group in 0..symbols.size / lanes {
    for lane in 0..lanes { partial[lane][symbols[group * lanes + lane]] += 1 }
  }

  var counts = [0; symbol_count]
  for symbol in symbols.last_items(symbols.size % lanes) { counts[symbol] += 1 }
  for lane in 0..lanes {
    for symbol in 0..symbol_count { counts[symbol] += partial[lane][symbol] }
  }

  counts
}

// A symbol, or a package of two lighter items.
data Item { weight: Int, is_symbol: Bool }

// Returns the code sizes that take the fewest bits in all, by the package-merge algorithm of
// Larmore and Hirschberg.
fn best_sizes(counts: [Int; symbol_count]) -> CodeSizes {
  // A complete code needs two symbols, even if they aren't both used.
  by_count = List.filled_by(symbol_count, symbol => symbol).sorted_by(symbol => counts[symbol])
  coded = by_count.last_items(max(2, counts.count(count => count > 0)))
  leaves = coded.map(symbol => Item { weight: counts[symbol], is_symbol: true })

  var levels: List<List<Item>> = [leaves]
  for level in 1..max_code_size { levels.push(merge_with_packages(leaves, levels[level - 1])) }

  // A symbol's code has a bit for each level in which it's chosen.
  var sizes: CodeSizes = [0; symbol_count], chosen = 2 * coded.size - 2
  for level in reverse levels {
    if chosen > level.size {
      panic("codes of the largest size have room for every symbol")
    }

    chosen_symbols = level[..chosen].count(item => item.is_symbol)
    if chosen_symbols > coded.size { panic("a level has each symbol once") }
    for symbol in coded[..chosen_symbols] {
      sizes[symbol] = CodeSize.of(sizes[symbol] + 1) else panic("there's a level for each size")
    }

    chosen = 2 * (chosen - chosen_symbols)
  }

  sizes
}

// Pairs up the items of `below`, and merges those packages with the leaves, lightest first.
fn merge_with_packages(leaves: [Item], below: [Item]) -> List<Item> {
  var merged = List<Item>(), next: Size = 0
  merged.reserve(leaves.size + below.size / 2)
  for pair in 0..below.size / 2 {
    weight = below[2 * pair].weight.checked_add(below[2 * pair + 1].weight)
      else panic("a package counts each symbol at most once for each level")
    while next < leaves.size and leaves[next].weight <= weight {
      merged.push(leaves[next])
      next += 1
    }

    merged.push(Item { weight, is_symbol: false })
  }

  merged.extend(leaves[next..])
  merged
}

// Shorter codes come first, and codes of one size are in the order of their symbols. Each is
// returned with its first bit lowest.
fn canonical_codes(sizes: CodeSizes) -> [u16; symbol_count] {
  var codes = [u16(0); symbol_count], next = u64(0)
  for size in 1..=max_code_size {
    for symbol in 0..symbol_count {
      if sizes[symbol] != size { continue }
      codes[symbol] = u16(next.reverse_bits() >> (64 - size))
      next += 1
    }

    next *= 2
  }

  codes
}

fn read_sizes(input: [u8]) -> CodeSizes? {
  packed = try input.slice(0, table_size)
  var sizes: CodeSizes = [0; symbol_count]
  for symbol in 0..symbol_count {
    sizes[symbol] = try CodeSize.of((packed[symbol / 2] >> (symbol % 2 * 4)) & 15)
  }

  sizes
}

data Entry { size: CodeSize, symbol: Symbol }
type Lookup = [Entry; 1 << max_code_size]

// Gives the code that each pattern of bits starts with. Returns none unless there's exactly one.
fn lookup_table(sizes: CodeSizes) -> Lookup? {
  covered = sizes.sum(size => if size == 0 { 0 } else { 1 << (max_code_size - size) })
  if covered != 1 << max_code_size { return none }

  var lookup = [Entry { size: 0, symbol: 0 }; 1 << max_code_size]
  for symbol, code in canonical_codes(sizes) {
    size = sizes[symbol]
    if size == 0 { continue }
    for pattern in Int(code)..lookup.size by 1 << size {
      lookup[pattern] = Entry { size, symbol: u8(symbol) }
    }
  }

  lookup
}
