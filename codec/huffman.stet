// Huffman coding for the lengths of misses, which are the symbols 0 to 64.
//
//   33 bytes  four bits for each symbol, which are the size of its code, or 0 if it has none
//   12 bytes  the bits at which the last three lanes begin, as little-endian 32-bit numbers
//   the rest  the codes, padded with zeros to a whole byte
//
// The codes are canonical, as DEFLATE's are, and are packed as it packs them. A code can't be read
// until the one before it has been, so the decoder works on four stretches of them at once, called
// lanes. The first three have five codes for each full twenty, and the last has the rest.

import cpu/simd512
import cursor/low_bits
import ./bits { FieldSize }
import ./code_sizes { CodeSize, CodeSizes, Symbol, max_code_size, max_symbols, symbol_count }

const table_size = (symbol_count + 1) / 2

const codes_per_word = 5

const lanes = 4
const head_size = table_size + 4 * (lanes - 1)

// Adds the symbols to `out`, in the best code for them.
pub simd fn encode(symbols: [Symbol], edit out: List<u8>) {
  require symbols.size <= max_symbols

  simd512.enable()
  sizes = code_sizes.best(code_sizes.count_each(symbols))
  codes = canonical_codes(sizes)
  var table_bytes = [u8(0); table_size]
  for symbol, size in sizes { table_bytes[symbol / 2] |= size << (symbol % 2 * 4) }
  out.extend(table_bytes)

  // Four codes make one field.
  var fields = List.filled(symbols.size.ceil_div(4), u64(0))
  var field_sizes = List<FieldSize>.filled(fields.size, 0)
  join_codes(symbols, codes, sizes, edit fields, edit field_sizes)

  for lane in 1..lanes {
    first = lane * lane_length(symbols.size)
    var start = 0
    for size in field_sizes[..first / 4] { start += size }
    for symbol in symbols[first / 4 * 4..first] { start += sizes[symbol] }
    out.put_le32(u32(start))
  }

  bits.pack(fields, field_sizes, edit out)
}

// Joins the codes of each four symbols. The fields have to begin as zeros.
inline fn join_codes(
  symbols: [Symbol],
  codes: [u16; symbol_count],
  sizes: CodeSizes,
  edit fields: [u64],
  edit field_sizes: [FieldSize],
) {
  require fields.size == field_sizes.size == symbols.size.ceil_div(4)

  // A vector looks up bytes in a table of 64, so the last symbol is kept apart.
  var low_table = [u8(0); 64], high_table = [u8(0); 64], size_table = [u8(0); 64]
  for k in 0..64 {
    (low_table[k], high_table[k], size_table[k]) = (u8.wrap(codes[k]), u8(codes[k] >> 8), sizes[k])
  }

  (last_low, last_high, last_size) = (u8.wrap(codes[64]), u8(codes[64] >> 8), sizes[64])

  for run in 0..symbols.size / 64 {
    var row = [u8(0); 64], low = [u8(0); 64], high = [u8(0); 64], size = [u8(0); 64]
    for k in 0..64 { row[k] = symbols[64 * run + k] }
    for k in 0..64 {
      low[k] = if row[k] == 64 { last_low } else { low_table[Int(row[k] & 63)] }
    }

    for k in 0..64 {
      high[k] = if row[k] == 64 { last_high } else { high_table[Int(row[k] & 63)] }
    }

    for k in 0..64 {
      size[k] = if row[k] == 64 { last_size } else { size_table[Int(row[k] & 63)] }
    }

    var evens = [u16(0); 32], odds = [u16(0); 32]
    for k in 0..32 {
      evens[k] = (low.load_le16(2 * k) & 0xff) | (high.load_le16(2 * k) <<% 8)
    }

    for k in 0..32 {
      odds[k] = (low.load_le16(2 * k) >> 8) | (high.load_le16(2 * k) & 0xff00)
    }

    var fronts = [u32(0); 16]
    var backs = [u32(0); 16]
    var front_sizes = [u32(0); 16]
    var totals = [u32(0); 16]
    for k in 0..16 {
      four = size.load_le32(4 * k)
      fronts[k] = u32(evens[2 * k]) | (u32(odds[2 * k]) <<% Int(four & 15))
      backs[k] = u32(evens[2 * k + 1]) | (u32(odds[2 * k + 1]) <<% Int((four >> 16) & 15))
      twos = four +% (four >> 8)
      front_sizes[k] = twos & 31
      totals[k] = twos +% (twos >> 16)
    }

    for k in 0..16 {
      fields[16 * run + k] = u64(fronts[k]) | (u64(backs[k]) <<% Int(front_sizes[k]))
    }

    for k in 0..16 { field_sizes[16 * run + k] = u8(totals[k] & 63) }
  }

  for i in symbols.size / 64 * 64..symbols.size {
    fields[i / 4] |= u64(codes[symbols[i]]) <<% field_sizes[i / 4]
    field_sizes[i / 4] += sizes[symbols[i]]
  }
}

// Fills `symbols` from the start of `input`, and returns the rest of it. Returns none if the table
// isn't a complete code, a lane doesn't end where the next begins, or the input runs out.
pub simd fn decode(input: [u8], edit symbols: [Symbol]) -> [u8]? {
  require symbols.size <= max_symbols

  if input.size < head_size { return none }
  lookup = try lookup_table(try read_sizes(input))
  packed = input[head_size..]
  var starts = [0; lanes]
  for lane in 1..lanes { starts[lane] = input.load_le32(table_size + 4 * (lane - 1)) }

  var positions = copy starts
  length = lane_length(symbols.size)
  for first in 0..length by codes_per_word {
    for lane in 0..lanes {
      at = lane * length + first
      read_codes(lookup, packed, edit positions[lane], edit symbols[at..at + codes_per_word])
    }
  }

  if positions[..lanes - 1] != starts[1..] { return none }
  var position = positions[lanes - 1]
  for at in lanes * length..symbols.size {
    read_codes(lookup, packed, edit position, edit symbols[at..at + 1])
  }

  packed.slice(position.ceil_div(8), packed.size)
}

// How many codes each of the first three lanes has.
fn lane_length(count: Size) -> Size { count / (lanes * codes_per_word) * codes_per_word }

inline fn read_codes(lookup: Lookup, packed: [u8], edit position: Int, edit symbols: [Symbol]) {
  require symbols.size <= codes_per_word

  var word = low_bits.peek_at(packed, position)
  for edit symbol in symbols {
    entry = lookup[Int(word & ((1 << max_code_size) - 1))]
    symbol = entry.symbol
    word >>= entry.size
    position += entry.size
  }
}

// Shorter codes come first, and codes of one size are in the order of their symbols. Each is
// returned with its first bit lowest.
fn canonical_codes(sizes: CodeSizes) -> [u16; symbol_count] {
  var counts = [0; max_code_size + 1], next = [0; max_code_size + 1]
  for size in sizes {
    if size > 0 { counts[size] += 1 }
  }

  for size in 1..=max_code_size { next[size] = 2 * (next[size - 1] + counts[size - 1]) }
  var codes = [u16(0); symbol_count]
  for symbol, size in sizes {
    if size == 0 { continue }
    codes[symbol] = u16.wrap(next[size]).reverse_bits() >> (16 - size)
    next[size] += 1
  }

  codes
}

fn read_sizes(input: [u8]) -> CodeSizes? {
  packed = try input.slice(0, table_size)
  var sizes: CodeSizes = [0; symbol_count]
  for symbol in 0..symbol_count {
    sizes[symbol] = try CodeSize.of((packed[symbol / 2] >> (symbol % 2 * 4)) & 15)
  }

  sizes
}

data Entry { size: CodeSize, symbol: Symbol }
type Lookup = [Entry; 1 << max_code_size]

// Gives the code that each pattern of bits starts with. Returns none unless there's exactly one.
fn lookup_table(sizes: CodeSizes) -> Lookup? {
  covered = sizes.sum(size => if size == 0 { 0 } else { 1 << (max_code_size - size) })
  if covered != 1 << max_code_size { return none }

  var lookup = [Entry { size: 0, symbol: 0 }; 1 << max_code_size]
  for symbol, code in canonical_codes(sizes) {
    size = sizes[symbol]
    if size == 0 { continue }
    for pattern in Int(code)..lookup.size by 1 << size {
      lookup[pattern] = Entry { size, symbol: u8(symbol) }
    }
  }

  lookup
}
