// Huffman coding for the lengths of misses, which are the symbols 0 to 64.
//
//   33 bytes  four bits for each symbol, which are the size of its code, or 0 if it has none
//   12 bytes  the bits at which the last three lanes begin, as little-endian 32-bit numbers
//   the rest  the codes, padded with zeros to a whole byte
//
// The codes are canonical, as DEFLATE's are, and are packed as it packs them. A code can't be read
// until the one before it has been, so the decoder works on four stretches of them at once, called
// lanes. The first three have five codes for each full twenty, and the last has the rest.

part proofs/huffman

import cpu/simd512
import cursor/low_bits
import ./bits { FieldSize }
import ./code_sizes { CodeSize, CodeSizes, Symbol, max_code_size, max_symbols, symbol_count }
import ./lookup { Lookup }
import ./prefix_code { Code, bits_for, spells }

const table_size = (symbol_count + 1) / 2

// Five of the longest codes fit in one load, wherever in a byte they begin.
const codes_per_word = 5

const lanes = 4
const head_size = table_size + 4 * (lanes - 1)

// The sizes in the table that these bytes begin with.
pub spec fn sizes_in(bytes: [u8]) -> CodeSizes {
  opaque

  claim every symbol in 0..symbol_count {
    result[symbol] == min(size_in(bytes, symbol), max_code_size)
  }

  var sizes: CodeSizes = [0; symbol_count]
  for symbol in 0..symbol_count {
    invariant every s in 0..symbol { sizes[s] == min(size_in(bytes, s), max_code_size) }

    sizes[symbol] = min(size_in(bytes, symbol), max_code_size)
  }

  sizes
}

pub spec fn size_in(bytes: [u8], symbol: Int) -> u8 {
  if 0 <= symbol < 2 * bytes.size { (bytes[symbol / 2] >> (symbol % 2 * 4)) & 15 } else { 0 }
}

// The first `size` of the bytes are these symbols, in the format above.
pub spec fn is_encoding(bytes: [u8], size: Int, symbols: [u8]) -> Bool {
  opaque

  sizes = sizes_in(bytes)
  symbols.size <= max_symbols
    and size == head_size + bits_for(sizes, symbols, symbols.size).ceil_div(8)
    and size <= bytes.size
    and (every symbol in 0..symbol_count { size_in(bytes, symbol) <= max_code_size })
    and prefix_code.is_complete(sizes)
    and (every lane in 1..lanes {
      bytes.load_le32(table_size + 4 * (lane - 1))
        == bits_for(sizes, symbols, lane * lane_length(symbols.size))
    })
    and spells(bytes[head_size..], sizes, symbols, symbols.size)
}

// The most bytes that `encode` adds for this many symbols.
pub fn max_encoded_size(count: Size) -> Int { head_size + (count * max_code_size).ceil_div(8) }

// Adds the symbols to `out`, in the best code for them.
pub fn encode(symbols: [Symbol], edit out: List<u8>) {
  require symbols.size <= max_symbols
  claim (old out).is_prefix_of(out) and out.size - old out.size <= max_encoded_size(symbols.size)
  claim is_encoding(out[old out.size..], out.size - old out.size, symbols)

  code = best_code(symbols)
  var starts = [u32(0); lanes]
  packed = pack_codes(symbols, code, edit starts)
  head = head_for(code.sizes, starts)
  out.extend(head)
  out.extend(packed)
  proof parts_make_encoding(out[old out.size..], head, packed, code, symbols)
}

// Choosing the sizes isn't proved, so this checks that they'll do.
fn best_code(symbols: [Symbol]) -> Code {
  require symbols.size <= max_symbols
  claim prefix_code.is_complete(result.sizes) and have_codes(symbols, result)

  counts = code_sizes.count_each(symbols)
  sizes = code_sizes.best(counts)
  if any symbol in 0..symbol_count { counts[symbol] > 0 and sizes[symbol] == 0 } {
    panic("each symbol that's used gets a code")
  }

  Code.of(sizes) else panic("the best code is complete")
}

fn head_for(sizes: CodeSizes, starts: [u32; lanes]) -> [u8; head_size] {
  claim every symbol in 0..symbol_count { size_in(result, symbol) == sizes[symbol] }
  claim every lane in 1..lanes {
    result.load_le32(table_size + 4 * (lane - 1)) == starts[lane]
  }

  var head = [u8(0); head_size]
  for at in 0..table_size {
    head[at] = sizes[2 * at] + 16 * (sizes.get(2 * at + 1) else 0)
  }

  for lane in 1..lanes { head.store_le32(table_size + 4 * (lane - 1), starts[lane]) }
  head
}

// Returns the symbols' codes, and notes the bit at which each lane begins.
simd fn pack_codes(symbols: [Symbol], code: Code, edit starts: [u32; lanes]) -> List<u8> {
  require symbols.size <= max_symbols
  proved require have_codes(symbols, code) and every start in starts { start == 0 }
  claim result.size == bits_for(code.sizes, symbols, symbols.size).ceil_div(8)
  claim spells(result, code.sizes, symbols, symbols.size)
  claim every lane in 1..lanes {
    starts[lane] == bits_for(code.sizes, symbols, lane * lane_length(symbols.size))
  }

  simd512.enable()
  codes = codes_of(code)

  // Four codes make one field.
  var fields = [u64(0); bits.max_fields]
  var field_sizes: [FieldSize; bits.max_fields] = [0; bits.max_fields]
  var packed = List<u8>(), position: Size = 0, first: Size = 0
  while first < symbols.size {
    invariant first <= symbols.size
      and position == bits_for(code.sizes, symbols, first) <= 8 * packed.size

    // The codes so far are in place, and so are the starts of their lanes.
    invariant spells(packed, code.sizes, symbols, first)
    invariant every lane in 1..lanes {
      at = lane * lane_length(symbols.size)
      if at < first or at == 0 { starts[lane] == bits_for(code.sizes, symbols, at) }
    }

    decreases symbols.size - first

    part = symbols[first..].first_items(4 * bits.max_fields)
    count = part.size.ceil_div(4).round_up(bits.run_size)
    join_codes(part, codes, code.sizes, edit fields[..count], edit field_sizes[..count])
    proof fields_fit(part, code, codes, fields[..count], field_sizes[..count], position)
    proof part_bits(code.sizes, symbols, first, part)
    for lane in 1..lanes {
      at = lane * lane_length(symbols.size) - first
      if 0 <= at < part.size {
        starts[lane] = u32(position + bits_before(at, part, code.sizes, field_sizes[..count]))
      }
    }

    position = bits.pack(fields[..count], field_sizes[..count], edit packed, position)
    proof fields_spell(
      packed,
      symbols,
      first,
      part,
      code,
      codes,
      fields[..count],
      field_sizes[..count],
    )
    first += part.size
  }

  spec with_scraps = packed
  packed.truncate(position.ceil_div(8))
  proof prefix_code.spelling_stays(with_scraps, packed, code.sizes, symbols, symbols.size)
  packed
}

// How many bits the codes of the first `count` symbols take.
inline fn bits_before(
  count: Size,
  symbols: [Symbol],
  sizes: CodeSizes,
  field_sizes: [FieldSize],
) -> Size {
  require count <= symbols.size <= max_symbols, count / 4 <= field_sizes.size
  proved require are_field_sizes(field_sizes, symbols, sizes, symbols.size)
  claim result == bits_for(sizes, symbols, count)

  var total: Size = 0
  for field in 0..count / 4 {
    invariant total <= 64 * field and total == bits_for(sizes, symbols, 4 * field)

    total += field_sizes[field]
  }

  for i in count / 4 * 4..count {
    invariant total <= 16 * i and total == bits_for(sizes, symbols, i)

    total += sizes[symbols[i]]
  }

  total
}

// Joins the codes of each four symbols. Any more fields are left empty.
inline fn join_codes(
  symbols: [Symbol],
  codes: [u16; symbol_count],
  sizes: CodeSizes,
  edit fields: [u64],
  edit field_sizes: [FieldSize],
) {
  require fields.size == field_sizes.size >= symbols.size.ceil_div(4)
  proved require every code in codes { code < prefix_code.pattern_count }
  claim are_fields(fields, symbols, codes, sizes, symbols.size)
  claim are_field_sizes(field_sizes, symbols, sizes, symbols.size)

  var low = [u8(0); symbol_count], high = [u8(0); symbol_count]
  for k in 0..symbol_count { (low[k], high[k]) = (u8.wrap(codes[k]), u8(codes[k] >> 8)) }
  (low_table, high_table, size_table) = (Table.of(low), Table.of(high), Table.of(sizes))
  whole = symbols.size / 64 * 64
  for run in 0..whole / 64 {
    invariant are_fields(fields[..16 * run], symbols, codes, sizes, whole)
    invariant are_field_sizes(field_sizes[..16 * run], symbols, sizes, whole)

    row = symbols[64 * run..64 * run + 64]
    (joined, joined_sizes) =
      join_row(low_table.look_up(row), high_table.look_up(row), size_table.look_up(row))
    prove every k in 0..16 {
      joined[k] == joined_codes(symbols, codes, sizes, 64 * run + 4 * k, 64 * run + 4 * k + 4)
        and joined_sizes[k] == bits_between(sizes, symbols, 64 * run + 4 * k, 64 * run + 4 * k + 4)
    } by {
      four_codes(symbols, codes, sizes, 64 * run + 4 * k)
    }

    fields[16 * run..16 * run + 16].copy_from(joined)
    field_sizes[16 * run..16 * run + 16].copy_from(joined_sizes)
  }

  fields[whole / 4..].fill(0)
  field_sizes[whole / 4..].fill(0)
  for i in whole..symbols.size {
    invariant are_fields(fields, symbols, codes, sizes, i)
      and are_field_sizes(field_sizes, symbols, sizes, i)

    fields[i / 4] |= u64(codes[symbols[i]]) <<% field_sizes[i / 4]
    field_sizes[i / 4] += sizes[symbols[i]]
  }
}

// A byte for each symbol. A vector looks up bytes in a table of 64, so the last is kept apart.
data Table { bytes: [u8; 64], last: u8 }

inline fn Table.of(bytes: [u8]) -> Table {
  require bytes.size == symbol_count
  claim result.last == bytes[64] and every k in 0..64 { result.bytes[k] == bytes[k] }

  var first = [u8(0); 64]
  for k in 0..64 { first[k] = bytes[k] }
  Table { bytes: first, last: bytes[64] }
}

inline fn Table.look_up(self, symbols: [Symbol]) -> [u8; 64] {
  require symbols.size == 64
  claim every k in 0..64 {
    result[k] == if symbols[k] == 64 { @last } else { @bytes[symbols[k]] }
  }

  var row = [u8(0); 64], found = [u8(0); 64]
  for k in 0..64 { row[k] = symbols[k] }
  for k in 0..64 {
    found[k] = if row[k] == 64 { @last } else { @bytes[Int(row[k] & 63)] }
  }

  found
}

// Makes sixteen fields and their sizes, from the two bytes and the size of each of 64 codes.
inline fn join_row(low: [u8; 64], high: [u8; 64], size: [u8; 64]) -> ([u64; 16], [FieldSize; 16]) {
  proved require every k in 0..64 { high[k] < 8 and size[k] <= max_code_size }
  claim every k in 0..16 {
    result.0[k] == four_joined(
      u16(low[4 * k]) + 256 * u16(high[4 * k]),
      u16(low[4 * k + 1]) + 256 * u16(high[4 * k + 1]),
      u16(low[4 * k + 2]) + 256 * u16(high[4 * k + 2]),
      u16(low[4 * k + 3]) + 256 * u16(high[4 * k + 3]),
      size[4 * k],
      size[4 * k + 1],
      size[4 * k + 2],
    ) and result.1[k] == size[4 * k] + size[4 * k + 1] + size[4 * k + 2] + size[4 * k + 3]
  }

  // These are the whole codes, of the symbols at even and at odd places.
  var evens = [u16(0); 32], odds = [u16(0); 32]
  for k in 0..32 {
    invariant every j in 0..k { evens[j] == u16(low[2 * j]) + 256 * u16(high[2 * j]) }

    evens[k] = (low.load_le16(2 * k) & 0xff) | (high.load_le16(2 * k) <<% 8)
  }

  for k in 0..32 {
    invariant every j in 0..k { odds[j] == u16(low[2 * j + 1]) + 256 * u16(high[2 * j + 1]) }

    odds[k] = (low.load_le16(2 * k) >> 8) | (high.load_le16(2 * k) & 0xff00)
  }

  // Each pair of codes is joined, and then each two pairs. Four sizes add up within one byte.
  var fronts = [u32(0); 16]
  var backs = [u32(0); 16]
  var front_sizes = [u32(0); 16]
  var totals = [u32(0); 16]
  for k in 0..16 {
    invariant every j in 0..k {
      fronts[j] == u32(evens[2 * j]) | (u32(odds[2 * j]) <<% size[4 * j])
        and backs[j] == u32(evens[2 * j + 1]) | (u32(odds[2 * j + 1]) <<% size[4 * j + 2])
        and front_sizes[j] == size[4 * j] + size[4 * j + 1]
        and totals[j] & 63 == size[4 * j] + size[4 * j + 1] + size[4 * j + 2] + size[4 * j + 3]
    }

    four = size.load_le32(4 * k)
    fronts[k] = u32(evens[2 * k]) | (u32(odds[2 * k]) <<% Int(four & 15))
    backs[k] = u32(evens[2 * k + 1]) | (u32(odds[2 * k + 1]) <<% Int((four >> 16) & 15))
    twos = four +% (four >> 8)
    front_sizes[k] = twos & 31
    totals[k] = twos +% (twos >> 16)
  }

  var fields = [u64(0); 16], field_sizes: [FieldSize; 16] = [0; 16]
  for k in 0..16 {
    invariant every j in 0..k {
      fields[j] == four_joined(
        evens[2 * j],
        odds[2 * j],
        evens[2 * j + 1],
        odds[2 * j + 1],
        size[4 * j],
        size[4 * j + 1],
        size[4 * j + 2],
      )
    }

    proof pairs_join(
      evens[2 * k],
      odds[2 * k],
      evens[2 * k + 1],
      odds[2 * k + 1],
      size[4 * k],
      size[4 * k + 1],
      size[4 * k + 2],
    )
    fields[k] = u64(fronts[k]) | (u64(backs[k]) <<% Int(front_sizes[k] & 31))
  }

  for k in 0..16 { field_sizes[k] = u8(totals[k] & 63) }
  (fields, field_sizes)
}

pub spec fn are_symbols(bytes: [u8]) -> Bool {
  every byte in bytes { byte < symbol_count }
}

// Fills `symbols` from the start of `input`, and returns the rest of it. Returns none if the table
// isn't a complete code, a lane doesn't end where the next begins, or the input runs out.
pub fn decode(input: [u8], edit symbols: [u8]) -> [u8]? {
  require symbols.size <= max_symbols
  claim if are_symbols(old symbols) { are_symbols(symbols) }
  claim never panics
  claim every size: Size, original: List<u8> {
    if is_encoding(input, size, original) and original.size == symbols.size {
      result is some(rest) and rest == input[size..] and symbols == original
    }
  }

  if input.size < head_size { return none }
  sizes = try read_sizes(input)
  code = try Code.of(sizes)
  var decoder = Lookup.new()
  decoder.fill(code)

  starts: [Size; lanes] = [
    0,
    input.load_le32(table_size),
    input.load_le32(table_size + 4),
    input.load_le32(table_size + 8),
  ]
  packed = input[head_size..]
  last_lane_size = symbols.size - (lanes - 1) * lane_length(symbols.size)
  reach = packed.first_items((starts[lanes - 1] + last_lane_size * max_code_size).ceil_div(8))
  stream = bits_reversed(reach)
  prove every size: Size, original: List<u8> {
    if is_encoding(input, size, original) and original.size == symbols.size {
      can_read(decoder, code, stream, original)
        and are_starts(starts, code, original)
        and size == head_size + bits_for(sizes, original, original.size).ceil_div(8) <= input.size
    }
  } by {
    prefix_code.bits_grow(sizes, original, 3 * lane_length(original.size), original.size)
    stream_spells(packed, reach.size, stream, sizes, original)
  }

  ends = try read_lanes(decoder, code, stream, starts, edit symbols)
  if ends[0] != starts[1] or ends[1] != starts[2] or ends[2] != starts[3] { return none }
  packed.slice(ends[lanes - 1].ceil_div(8), packed.size)
}

// The lookup wants each code's first bit highest. The zeros at the end let any byte begin a word.
simd fn bits_reversed(bytes: [u8]) -> List<u8> {
  claim result.size == bytes.size + 8
    and every i, byte in bytes { result[i] == byte.reverse_bits() }

  var reversed = List.filled(bytes.size + 8, u8(0))
  for i, byte in bytes { reversed[i] = byte.reverse_bits() }
  reversed
}

// The most symbols that one word can give.
const word_reach = codes_per_word * lookup.max_count

// Returns the bits at which the lanes end, or none if one runs out of the stream.
simd fn read_lanes(
  decoder: Lookup,
  code: Code,
  stream: [u8],
  starts: [Size; lanes],
  edit symbols: [u8],
) -> [Size; lanes]? {
  proved require decoder.is_filled()
  claim if are_symbols(old symbols) { are_symbols(symbols) }
  claim every original: List<u8> {
    if can_read(decoder, code, stream, original)
        and are_starts(starts, code, original)
        and original.size == symbols.size {
      result is some(ends)
        and ends[0] == starts[1]
        and ends[1] == starts[2]
        and ends[2] == starts[3]
        and ends[3] == bits_for(code.sizes, original, original.size)
        and symbols == original
    }
  }

  length = lane_length(symbols.size)
  var a = Lane { position: starts[0], at: 0, end: length }
  var b = Lane { position: starts[1], at: length, end: 2 * length }
  var c = Lane { position: starts[2], at: 2 * length, end: 3 * length }
  var d = Lane { position: starts[3], at: 3 * length, end: symbols.size }

  // The lanes go side by side until one is near its end, and then each finishes by itself.
  while a.has_word(stream) and b.has_word(stream) and c.has_word(stream) and d.has_word(stream) {
    invariant if are_symbols(old symbols) { are_symbols(symbols) }
    invariant every original: List<u8> {
      if can_read(decoder, code, stream, original)
          and are_starts(starts, code, original)
          and original.size == symbols.size {
        a.has_read(0, code, symbols, original)
          and b.has_read(length, code, symbols, original)
          and c.has_read(2 * length, code, symbols, original)
          and d.has_read(3 * length, code, symbols, original)
      }
    }

    decreases a.end - a.at

    a.read_word(decoder, code, stream, edit symbols)
    b.read_word(decoder, code, stream, edit symbols)
    c.read_word(decoder, code, stream, edit symbols)
    d.read_word(decoder, code, stream, edit symbols)
  }

  a_end = try a.finish(decoder, code, stream, edit symbols)
  b_end = try b.finish(decoder, code, stream, edit symbols)
  c_end = try c.finish(decoder, code, stream, edit symbols)
  d_end = try d.finish(decoder, code, stream, edit symbols)
  [a_end, b_end, c_end, d_end]
}

// The bit of the lane's next code, and the symbols that it has yet to fill.
data Lane { position: Size, at: Size, end: Size }

inline fn Lane.has_word(self, stream: [u8]) -> Bool {
  @at + word_reach <= @end and (@position >> 3) + 8 <= stream.size
}

// Reads codes from one word, and may overwrite the rest of its reach.
inline fn Lane.read_word(
  edit self,
  decoder: Lookup,
  _code: Code,
  stream: [u8],
  edit symbols: [u8],
) {
  require @has_word(stream), @end <= symbols.size
  claim old @at <= @at <= @end and if decoder.is_filled() { @at > old @at }
  claim if are_symbols(old symbols) { are_symbols(symbols) }
  claim (old self).leaves_others(symbols, old symbols)
  claim every original: List<u8> {
    if can_read(decoder, _code, stream, original)
        and (old self).has_read(old @at, _code, old symbols, original) {
      @has_read(old @at, _code, symbols, original)
    }
  }

  // The lowest bit isn't needed, so it's set to mark how far the word has been shifted.
  var word = word_at(stream, @position) | 1
  spec whole = word
  spec var used = 0
  for n in 0..codes_per_word {
    invariant old @at <= @at <= old @at + n * lookup.max_count and used >= 0
    invariant if decoder.is_filled() { @at >= old @at + n }
    invariant if are_symbols(old symbols) { are_symbols(symbols) }
    invariant every original: List<u8> {
      if can_read(decoder, _code, stream, original)
          and (old self).has_read(old @at, _code, old symbols, original) {
        used <= n * max_code_size
          and word == whole <<% used
          and @position + used == bits_for(_code.sizes, original, @at)
          and every j in old @at..@at { symbols[j] == original[j] }
      }
    }

    entry = decoder.get(word)
    prove every original: List<u8> {
      if can_read(decoder, _code, stream, original)
          and (old self).has_read(old @at, _code, old symbols, original) {
        entry.size <= max_code_size
          and word <<% (entry.size & 63) == whole <<% (used + entry.size)
          and @position + used + entry.size == bits_for(_code.sizes, original, @at + entry.count)
          and every j in @at..@at + entry.count {
            original[j] == u8.wrap(entry.symbols >> (8 * (j - @at)))
          }
      }
    } by {
      word_has_pattern(stream, @position, used)
      lookup_reads(decoder, _code, stream, original, @at, word)
      shifts_add(whole, used, entry.size)
    }

    symbols.store_le64(@at, entry.symbols)
    prove every j in @at..@at + 8 { symbols[j] == u8.wrap(entry.symbols >> (8 * (j - @at))) }
    @at += entry.count
    word <<%= entry.size & 63
    spec used += entry.size
  }

  proof if used < 64 { mark_moves(word_at(stream, @position), used) }
  @position += word.trailing_zeros()
}

// Reads the rest of the lane, and returns the bit at which it ends.
inline fn Lane.finish(
  self,
  decoder: Lookup,
  code: Code,
  stream: [u8],
  edit symbols: [u8],
) -> Size? {
  require @at <= @end <= symbols.size
  proved require decoder.is_filled()
  claim if are_symbols(old symbols) { are_symbols(symbols) }
  claim @leaves_others(symbols, old symbols)
  claim every original: List<u8> {
    if can_read(decoder, code, stream, original) and @has_read(@at, code, old symbols, original) {
      result is some(end)
        and end == bits_for(code.sizes, original, @end)
        and every j in @at..@end { symbols[j] == original[j] }
    }
  }

  var lane = copy self
  while lane.at < lane.end {
    invariant @at <= lane.at <= lane.end == @end and @leaves_others(symbols, old symbols)
    invariant if are_symbols(old symbols) { are_symbols(symbols) }
    invariant every original: List<u8> {
      if can_read(decoder, code, stream, original) and @has_read(@at, code, old symbols, original) {
        lane.has_read(@at, code, symbols, original)
      }
    }

    decreases lane.end - lane.at

    if lane.has_word(stream) {
      lane.read_word(decoder, code, stream, edit symbols)
    } else if not lane.read_one(decoder, code, stream, edit symbols) {
      return none
    }
  }

  lane.position
}

// Returns false if the stream has run out.
inline fn Lane.read_one(
  edit self,
  decoder: Lookup,
  code: Code,
  stream: [u8],
  edit symbols: [u8],
) -> Bool {
  require @at < @end <= symbols.size
  claim if result { @at == old @at + 1 }
  claim if are_symbols(old symbols) { are_symbols(symbols) }
  claim (old self).leaves_others(symbols, old symbols)
  claim every original: List<u8> {
    if can_read(decoder, code, stream, original)
        and (old self).has_read(old @at, code, old symbols, original) {
      result and @has_read(old @at, code, symbols, original)
    }
  }

  if (@position >> 3) + 8 > stream.size { return false }
  word = word_at(stream, @position) | 1
  symbol = u8.wrap(decoder.get(word).symbols)
  prove every original: List<u8> {
    if can_read(decoder, code, stream, original) and @has_read(@at, code, symbols, original) {
      symbol == original[@at]
        and bits_for(code.sizes, original, @at + 1) == @position + code.sizes[symbol]
    }
  } by {
    word_has_pattern(stream, @position, 0)
    lookup_reads(decoder, code, stream, original, @at, word)
  }

  symbols[@at] = symbol
  @position += code.sizes[symbol]
  @at += 1
  true
}

// At least 57 bits of the stream, with the one at `position` highest.
inline fn word_at(stream: [u8], position: Size) -> u64 {
  require (position >> 3) + 8 <= stream.size

  stream.load_be64(position >> 3) <<% (position & 7)
}

// How many codes each of the first three lanes has.
pub fn lane_length(count: Size) -> Size { count / (lanes * codes_per_word) * codes_per_word }

// Each symbol's code, with its first bit lowest.
fn codes_of(code: Code) -> [u16; symbol_count] {
  claim are_codes(result, code)

  var codes = [u16(0); symbol_count]
  for symbol in 0..symbol_count {
    codes[symbol] = code.firsts[symbol].reverse_bits() >> (16 - max_code_size)
  }

  codes
}

fn read_sizes(input: [u8]) -> CodeSizes? {
  require input.size >= table_size
  claim (result is not none)
    == every symbol in 0..symbol_count { size_in(input, symbol) <= max_code_size }
  claim if result is some(sizes) { sizes == sizes_in(input) }

  var sizes: CodeSizes = [0; symbol_count]
  for symbol in 0..symbol_count {
    sizes[symbol] = try CodeSize.of((input[symbol / 2] >> (symbol % 2 * 4)) & 15)
  }

  sizes
}
