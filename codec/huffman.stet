// Huffman coding for the lengths of misses, which are the symbols 0 to 64.
//
//   33 bytes  four bits for each symbol, which are the size of its code, or 0 if it has none
//   12 bytes  the bits at which the last three lanes begin, as little-endian 32-bit numbers
//   the rest  the codes, padded with zeros to a whole byte
//
// The codes are canonical, as DEFLATE's are, and are packed as it packs them. A code can't be read
// until the one before it has been, so the decoder works on four stretches of them at once, called
// lanes. The first three have five codes for each full twenty, and the last has the rest.

part proofs/huffman

import cpu/simd512
import cursor/low_bits
import ./bits { FieldSize }
import ./code_sizes { CodeSize, CodeSizes, Symbol, max_code_size, max_symbols, symbol_count }
import ./lookup { Lookup }
import ./prefix_code { Code, bits_for, spells }

const table_size = (symbol_count + 1) / 2

// Five of the longest codes fit in one load, wherever in a byte they begin.
const codes_per_word = 5

const lanes = 4
const head_size = table_size + 4 * (lanes - 1)

// The sizes in the table that these bytes begin with.
pub spec fn sizes_in(bytes: [u8]) -> CodeSizes {
  opaque

  claim every symbol in 0..symbol_count {
    result[symbol] == min(size_in(bytes, symbol), max_code_size)
  }

  var sizes: CodeSizes = [0; symbol_count]
  for symbol in 0..symbol_count {
    invariant every s in 0..symbol { sizes[s] == min(size_in(bytes, s), max_code_size) }

    sizes[symbol] = min(size_in(bytes, symbol), max_code_size)
  }

  sizes
}

pub spec fn size_in(bytes: [u8], symbol: Int) -> u8 {
  if 0 <= symbol < 2 * bytes.size { (bytes[symbol / 2] >> (symbol % 2 * 4)) & 15 } else { 0 }
}

// The first `size` of the bytes are these symbols, in the format above.
pub spec fn is_encoding(bytes: [u8], size: Int, symbols: [u8]) -> Bool {
  opaque

  sizes = sizes_in(bytes)
  symbols.size <= max_symbols
    and size == head_size + bits_for(sizes, symbols, symbols.size).ceil_div(8)
    and size <= bytes.size
    and (every symbol in 0..symbol_count { size_in(bytes, symbol) <= max_code_size })
    and prefix_code.is_complete(sizes)
    and (every lane in 1..lanes {
      bytes.load_le32(table_size + 4 * (lane - 1))
        == bits_for(sizes, symbols, lane * lane_length(symbols.size))
    })
    and spells(bytes[head_size..], sizes, symbols, symbols.size)
}

// The most bytes that `encode` adds for this many symbols.
pub fn max_encoded_size(count: Size) -> Int { head_size + (count * max_code_size).ceil_div(8) }

// Adds the symbols to `out`, in the best code for them.
pub simd fn encode(symbols: [Symbol], edit out: List<u8>) {
  require symbols.size <= max_symbols

  simd512.enable()
  sizes = code_sizes.best(code_sizes.count_each(symbols))
  codes = codes_of(Code.of(sizes) else panic("the best code is complete"))
  var table_bytes = [u8(0); table_size]
  for symbol, size in sizes { table_bytes[symbol / 2] |= size << (symbol % 2 * 4) }
  out.extend(table_bytes)

  // The head is filled in as each lane begins.
  starts_at = out.size
  start = 8 * (starts_at + 4 * (lanes - 1))
  out.grow_to(start / 8, 0)

  // Four codes make one field.
  var fields = [u64(0); bits.max_fields]
  var field_sizes: [FieldSize; bits.max_fields] = [0; bits.max_fields]
  var position: Size = start
  for first in 0..symbols.size by 4 * bits.max_fields {
    part = symbols[first..].first_items(4 * bits.max_fields)
    count = part.size.ceil_div(4).round_up(bits.run_size)
    join_codes(part, codes, sizes, edit fields[..count], edit field_sizes[..count])
    for lane in 1..lanes {
      at = lane * lane_length(symbols.size) - first
      if 0 <= at < part.size {
        var offset = position - start
        for size in field_sizes[..at / 4] { offset += size }
        for symbol in part[at / 4 * 4..at] { offset += sizes[symbol] }
        out.store_le32(
          starts_at + 4 * (lane - 1),
          u32.of(offset) else panic("a lane begins within 2^32 bits"),
        )
      }
    }

    position = bits.pack(fields[..count], field_sizes[..count], edit out, position)
  }

  out.truncate(position.ceil_div(8))
}

// Joins the codes of each four symbols. Any more fields are left empty.
inline fn join_codes(
  symbols: [Symbol],
  codes: [u16; symbol_count],
  sizes: CodeSizes,
  edit fields: [u64],
  edit field_sizes: [FieldSize],
) {
  require fields.size == field_sizes.size >= symbols.size.ceil_div(4)

  // A vector looks up bytes in a table of 64, so the last symbol is kept apart.
  var low_table = [u8(0); 64], high_table = [u8(0); 64], size_table = [u8(0); 64]
  for k in 0..64 {
    (low_table[k], high_table[k], size_table[k]) = (u8.wrap(codes[k]), u8(codes[k] >> 8), sizes[k])
  }

  (last_low, last_high, last_size) = (u8.wrap(codes[64]), u8(codes[64] >> 8), sizes[64])

  for run in 0..symbols.size / 64 {
    var row = [u8(0); 64], low = [u8(0); 64], high = [u8(0); 64], size = [u8(0); 64]
    for k in 0..64 { row[k] = symbols[64 * run + k] }
    for k in 0..64 {
      low[k] = if row[k] == 64 { last_low } else { low_table[Int(row[k] & 63)] }
    }

    for k in 0..64 {
      high[k] = if row[k] == 64 { last_high } else { high_table[Int(row[k] & 63)] }
    }

    for k in 0..64 {
      size[k] = if row[k] == 64 { last_size } else { size_table[Int(row[k] & 63)] }
    }

    // These are the whole codes, of the symbols at even and at odd places.
    var evens = [u16(0); 32], odds = [u16(0); 32]
    for k in 0..32 {
      evens[k] = (low.load_le16(2 * k) & 0xff) | (high.load_le16(2 * k) <<% 8)
    }

    for k in 0..32 {
      odds[k] = (low.load_le16(2 * k) >> 8) | (high.load_le16(2 * k) & 0xff00)
    }

    // Each pair of codes is joined, and then each two pairs. Four sizes add up within one byte.
    var fronts = [u32(0); 16]
    var backs = [u32(0); 16]
    var front_sizes = [u32(0); 16]
    var totals = [u32(0); 16]
    for k in 0..16 {
      four = size.load_le32(4 * k)
      fronts[k] = u32(evens[2 * k]) | (u32(odds[2 * k]) <<% Int(four & 15))
      backs[k] = u32(evens[2 * k + 1]) | (u32(odds[2 * k + 1]) <<% Int((four >> 16) & 15))
      twos = four +% (four >> 8)
      front_sizes[k] = twos & 31
      totals[k] = twos +% (twos >> 16)
    }

    for k in 0..16 {
      fields[16 * run + k] = u64(fronts[k]) | (u64(backs[k]) <<% Int(front_sizes[k]))
    }

    for k in 0..16 { field_sizes[16 * run + k] = u8(totals[k] & 63) }
  }

  fields[symbols.size / 64 * 16..].fill(0)
  field_sizes[symbols.size / 64 * 16..].fill(0)
  for i in symbols.size / 64 * 64..symbols.size {
    fields[i / 4] |= u64(codes[symbols[i]]) <<% field_sizes[i / 4]
    field_sizes[i / 4] += sizes[symbols[i]]
  }
}

pub spec fn are_symbols(bytes: [u8]) -> Bool {
  every byte in bytes { byte < symbol_count }
}

// Fills `symbols` from the start of `input`, and returns the rest of it. Returns none if the table
// isn't a complete code, a lane doesn't end where the next begins, or the input runs out.
pub fn decode(input: [u8], edit symbols: [u8]) -> [u8]? {
  require symbols.size <= max_symbols
  claim if are_symbols(old symbols) { are_symbols(symbols) }
  claim never panics
  claim every size: Size, original: List<u8> {
    if is_encoding(input, size, original) and original.size == symbols.size {
      result is some(rest) and rest == input[size..] and symbols == original
    }
  }

  if input.size < head_size { return none }
  sizes = try read_sizes(input)
  code = try Code.of(sizes)
  var decoder = Lookup.new()
  decoder.fill(code)

  starts: [Size; lanes] = [
    0,
    input.load_le32(table_size),
    input.load_le32(table_size + 4),
    input.load_le32(table_size + 8),
  ]
  packed = input[head_size..]
  last_lane_size = symbols.size - (lanes - 1) * lane_length(symbols.size)
  reach = packed.first_items((starts[lanes - 1] + last_lane_size * max_code_size).ceil_div(8))
  stream = bits_reversed(reach)
  prove every size: Size, original: List<u8> {
    if is_encoding(input, size, original) and original.size == symbols.size {
      can_read(decoder, code, stream, original)
        and are_starts(starts, code, original)
        and size == head_size + bits_for(sizes, original, original.size).ceil_div(8) <= input.size
    }
  } by {
    unfold is_encoding(input, size, original)
    prefix_code.bits_grow(sizes, original, 3 * lane_length(original.size), original.size)
    stream_spells(packed, reach.size, stream, sizes, original)
  }

  ends = try read_lanes(decoder, code, stream, starts, edit symbols)
  if ends[0] != starts[1] or ends[1] != starts[2] or ends[2] != starts[3] { return none }
  packed.slice(ends[lanes - 1].ceil_div(8), packed.size)
}

// The lookup wants each code's first bit highest. The zeros at the end let any byte begin a word.
simd fn bits_reversed(bytes: [u8]) -> List<u8> {
  claim result.size == bytes.size + 8
    and every i, byte in bytes { result[i] == byte.reverse_bits() }

  var reversed = List.filled(bytes.size + 8, u8(0))
  for i, byte in bytes { reversed[i] = byte.reverse_bits() }
  reversed
}

// The most symbols that one word can give.
const word_reach = codes_per_word * lookup.max_count

// Returns the bits at which the lanes end, or none if one runs out of the stream.
simd fn read_lanes(
  decoder: Lookup,
  code: Code,
  stream: [u8],
  starts: [Size; lanes],
  edit symbols: [u8],
) -> [Size; lanes]? {
  proved require decoder.is_filled()
  claim if are_symbols(old symbols) { are_symbols(symbols) }
  claim every original: List<u8> {
    if can_read(decoder, code, stream, original)
        and are_starts(starts, code, original)
        and original.size == symbols.size {
      result is some(ends)
        and ends[0] == starts[1]
        and ends[1] == starts[2]
        and ends[2] == starts[3]
        and ends[3] == bits_for(code.sizes, original, original.size)
        and symbols == original
    }
  }

  length = lane_length(symbols.size)
  var a = Lane { position: starts[0], at: 0, end: length }
  var b = Lane { position: starts[1], at: length, end: 2 * length }
  var c = Lane { position: starts[2], at: 2 * length, end: 3 * length }
  var d = Lane { position: starts[3], at: 3 * length, end: symbols.size }

  // The lanes go side by side until one is near its end, and then each finishes by itself.
  while a.has_word(stream) and b.has_word(stream) and c.has_word(stream) and d.has_word(stream) {
    invariant if are_symbols(old symbols) { are_symbols(symbols) }
    invariant a.at <= length <= b.at <= 2 * length <= c.at <= 3 * length <= d.at <= symbols.size
    invariant every original: List<u8> {
      if can_read(decoder, code, stream, original)
          and are_starts(starts, code, original)
          and original.size == symbols.size {
        a.has_read(0, code, symbols, original)
          and b.has_read(length, code, symbols, original)
          and c.has_read(2 * length, code, symbols, original)
          and d.has_read(3 * length, code, symbols, original)
      }
    }

    decreases a.end - a.at

    a.read_word(decoder, code, stream, edit symbols)
    b.read_word(decoder, code, stream, edit symbols)
    c.read_word(decoder, code, stream, edit symbols)
    d.read_word(decoder, code, stream, edit symbols)
  }

  a_end = try a.finish(decoder, code, stream, edit symbols)
  b_end = try b.finish(decoder, code, stream, edit symbols)
  c_end = try c.finish(decoder, code, stream, edit symbols)
  d_end = try d.finish(decoder, code, stream, edit symbols)
  [a_end, b_end, c_end, d_end]
}

// The bit of the lane's next code, and the symbols that it has yet to fill.
data Lane { position: Size, at: Size, end: Size }

inline fn Lane.has_word(self, stream: [u8]) -> Bool {
  @at + word_reach <= @end and (@position >> 3) + 8 <= stream.size
}

// Reads codes from one word, and may overwrite the rest of its reach.
inline fn Lane.read_word(
  edit self,
  decoder: Lookup,
  _code: Code,
  stream: [u8],
  edit symbols: [u8],
) {
  require @has_word(stream), @end <= symbols.size
  claim old @at <= @at <= @end and if decoder.is_filled() { @at > old @at }
  claim if are_symbols(old symbols) { are_symbols(symbols) }
  claim (old self).leaves_others(symbols, old symbols)
  claim every original: List<u8> {
    if can_read(decoder, _code, stream, original)
        and (old self).has_read(old @at, _code, old symbols, original) {
      @has_read(old @at, _code, symbols, original)
    }
  }

  // The lowest bit isn't needed, so it's set to mark how far the word has been shifted.
  var word = word_at(stream, @position) | 1
  spec whole = word
  spec var used = 0
  for n in 0..codes_per_word {
    invariant old @at <= @at <= old @at + n * lookup.max_count and used >= 0
    invariant if decoder.is_filled() { @at >= old @at + n }
    invariant if are_symbols(old symbols) { are_symbols(symbols) }
    invariant (old self).leaves_others(symbols, old symbols)
    invariant every original: List<u8> {
      if can_read(decoder, _code, stream, original)
          and (old self).has_read(old @at, _code, old symbols, original) {
        used <= n * max_code_size
          and word == whole <<% used
          and @position + used == bits_for(_code.sizes, original, @at)
          and every j in old @at..@at { symbols[j] == original[j] }
      }
    }

    entry = decoder.get(word)
    prove every original: List<u8> {
      if can_read(decoder, _code, stream, original)
          and (old self).has_read(old @at, _code, old symbols, original) {
        entry.size <= max_code_size
          and word <<% (entry.size & 63) == whole <<% (used + entry.size)
          and @position + used + entry.size == bits_for(_code.sizes, original, @at + entry.count)
          and every j in @at..@at + entry.count {
            original[j] == u8.wrap(entry.symbols >> (8 * (j - @at)))
          }
      }
    } by {
      word_has_pattern(stream, @position, used)
      lookup_reads(decoder, _code, stream, original, @at, word)
      shifts_add(whole, used, entry.size)
    }

    symbols.store_le64(@at, entry.symbols)
    prove every j in @at..@at + 8 { symbols[j] == u8.wrap(entry.symbols >> (8 * (j - @at))) }
    @at += entry.count
    word <<%= entry.size & 63
    spec used += entry.size
  }

  proof if used < 64 { mark_moves(word_at(stream, @position), used) }
  @position += word.trailing_zeros()
}

// Reads the rest of the lane, and returns the bit at which it ends.
inline fn Lane.finish(
  self,
  decoder: Lookup,
  code: Code,
  stream: [u8],
  edit symbols: [u8],
) -> Size? {
  require @at <= @end <= symbols.size
  proved require decoder.is_filled()
  claim if are_symbols(old symbols) { are_symbols(symbols) }
  claim @leaves_others(symbols, old symbols)
  claim every original: List<u8> {
    if can_read(decoder, code, stream, original) and @has_read(@at, code, old symbols, original) {
      result is some(end)
        and end == bits_for(code.sizes, original, @end)
        and every j in @at..@end { symbols[j] == original[j] }
    }
  }

  var lane = copy self
  while lane.at < lane.end {
    invariant @at <= lane.at <= lane.end == @end and @leaves_others(symbols, old symbols)
    invariant if are_symbols(old symbols) { are_symbols(symbols) }
    invariant every original: List<u8> {
      if can_read(decoder, code, stream, original) and @has_read(@at, code, old symbols, original) {
        lane.has_read(@at, code, symbols, original)
      }
    }

    decreases lane.end - lane.at

    if lane.has_word(stream) {
      lane.read_word(decoder, code, stream, edit symbols)
    } else if not lane.read_one(decoder, code, stream, edit symbols) {
      return none
    }
  }

  lane.position
}

// Returns false if the stream has run out.
inline fn Lane.read_one(
  edit self,
  decoder: Lookup,
  code: Code,
  stream: [u8],
  edit symbols: [u8],
) -> Bool {
  require @at < @end <= symbols.size
  claim if result { @at == old @at + 1 }
  claim if are_symbols(old symbols) { are_symbols(symbols) }
  claim (old self).leaves_others(symbols, old symbols)
  claim every original: List<u8> {
    if can_read(decoder, code, stream, original)
        and (old self).has_read(old @at, code, old symbols, original) {
      result and @has_read(old @at, code, symbols, original)
    }
  }

  prove every original: List<u8> {
    if can_read(decoder, code, stream, original) and @has_read(@at, code, symbols, original) {
      (@position >> 3) + 8 <= stream.size
    }
  } by {
    prefix_code.bits_grow(code.sizes, original, @at, original.size)
  }

  if (@position >> 3) + 8 > stream.size { return false }
  word = word_at(stream, @position) | 1
  symbol = u8.wrap(decoder.get(word).symbols)
  prove every original: List<u8> {
    if can_read(decoder, code, stream, original) and @has_read(@at, code, symbols, original) {
      symbol == original[@at]
        and bits_for(code.sizes, original, @at + 1) == @position + code.sizes[symbol]
    }
  } by {
    word_has_pattern(stream, @position, 0)
    lookup_reads(decoder, code, stream, original, @at, word)
    unfold bits_for(code.sizes, original, @at + 1)
  }

  symbols[@at] = symbol
  @position += code.sizes[symbol]
  @at += 1
  true
}

// At least 57 bits of the stream, with the one at `position` highest.
inline fn word_at(stream: [u8], position: Size) -> u64 {
  require (position >> 3) + 8 <= stream.size

  stream.load_be64(position >> 3) <<% (position & 7)
}

// How many codes each of the first three lanes has.
pub fn lane_length(count: Size) -> Size { count / (lanes * codes_per_word) * codes_per_word }

// Each symbol's code, with its first bit lowest.
fn codes_of(code: Code) -> [u16; symbol_count] {
  var codes = [u16(0); symbol_count]
  for symbol in 0..symbol_count {
    codes[symbol] = code.firsts[symbol].reverse_bits() >> (16 - max_code_size)
  }

  codes
}

fn read_sizes(input: [u8]) -> CodeSizes? {
  require input.size >= table_size
  claim (result is not none)
    == every symbol in 0..symbol_count { size_in(input, symbol) <= max_code_size }
  claim if result is some(sizes) { sizes == sizes_in(input) }

  var sizes: CodeSizes = [0; symbol_count]
  for symbol in 0..symbol_count {
    invariant every s in 0..symbol { sizes[s] == size_in(input, s) }

    prove size_in(input, symbol) == (input[symbol / 2] >> (symbol % 2 * 4)) & 15
    sizes[symbol] = try CodeSize.of((input[symbol / 2] >> (symbol % 2 * 4)) & 15)
  }

  sizes
}
