// Why the lanes read back the symbols that were written.

part of huffman

// Writing.

spec fn have_codes(symbols: [Symbol], code: Code) -> Bool {
  every symbol in symbols { code.sizes[symbol] > 0 }
}

spec fn are_codes(codes: [u16; symbol_count], code: Code) -> Bool {
  every symbol in 0..symbol_count {
    codes[symbol] == code.firsts[symbol].reverse_bits() >> 5
      and codes[symbol] < prefix_code.pattern_count
  }
}

spec fn bits_between(sizes: CodeSizes, symbols: [u8], start: Int, end: Int) -> Int {
  bits_for(sizes, symbols, end) - bits_for(sizes, symbols, start)
}

// The codes of the symbols from `start` to `end`, one after another.
spec fn joined_codes(
  symbols: [Symbol],
  codes: [u16; symbol_count],
  sizes: CodeSizes,
  start: Int,
  end: Int,
) -> u64 {
  opaque

  decreases end - start

  if not (0 <= start < end <= symbols.size) { return 0 }
  appended(
    joined_codes(symbols, codes, sizes, start, end - 1),
    bits_between(sizes, symbols, start, end - 1),
    codes[symbols[end - 1]],
  )
}

spec fn appended(field: u64, size: Int, code: u16) -> u64 {
  if 0 <= size < 64 { field | (u64(code) <<% size) } else { field }
}

spec fn four_joined(a: u16, b: u16, c: u16, d: u16, a_size: Int, b_size: Int, c_size: Int) -> u64 {
  opaque

  appended(appended(appended(a, a_size, b), a_size + b_size, c), a_size + b_size + c_size, d)
}

// Each field has four of the first `count` symbols' codes, or what's left of them.
spec fn are_fields(
  fields: [u64],
  symbols: [Symbol],
  codes: [u16; symbol_count],
  sizes: CodeSizes,
  count: Int,
) -> Bool {
  every f in 0..fields.size {
    fields[f]
      == if 4 * f < count {
        joined_codes(symbols, codes, sizes, 4 * f, min(4 * f + 4, count))
      } else {
        0
      }
  }
}

spec fn are_field_sizes(
  field_sizes: [u8],
  symbols: [Symbol],
  sizes: CodeSizes,
  count: Int,
) -> Bool {
  every f in 0..field_sizes.size {
    field_sizes[f] == bits_between(sizes, symbols, min(4 * f, count), min(4 * f + 4, count))
  }
}

proof fn pairs_join(a: u16, b: u16, c: u16, d: u16, a_size: u8, b_size: u8, c_size: u8) {
  require a < 2048, b < 2048, c < 2048, d < 2048, a_size <= 11, b_size <= 11, c_size <= 11
  claim u64(u32(a) | (u32(b) <<% a_size))
      | (u64(u32(c) | (u32(d) <<% c_size)) <<% (a_size + b_size))
    == four_joined(a, b, c, d, a_size, b_size, c_size)
}

proof fn four_codes(symbols: [Symbol], codes: [u16; symbol_count], sizes: CodeSizes, i: Int) {
  require 0 <= i <= symbols.size - 4
  claim joined_codes(symbols, codes, sizes, i, i + 4) == four_joined(
    codes[symbols[i]],
    codes[symbols[i + 1]],
    codes[symbols[i + 2]],
    codes[symbols[i + 3]],
    sizes[symbols[i]],
    sizes[symbols[i + 1]],
    sizes[symbols[i + 2]],
  )
  claim bits_between(sizes, symbols, i, i + 4)
    == sizes[symbols[i]] + sizes[symbols[i + 1]] + sizes[symbols[i + 2]] + sizes[symbols[i + 3]]
}

// A code with its first bit lowest fits its size, and has the first bits of its pattern.
proof fn reversed_code(first: u16, size: Int) {
  spec word = u64(first.reverse_bits() >> 5)

  require 1 <= size <= max_code_size,
    first < prefix_code.pattern_count,
    first % (1 << (max_code_size - size)) == 0

  claim bits.fits(word, size)
  claim every k in 0..11 { has_bit(word, k) == has_bit(first, 10 - k) } by bits
}

proof fn append_bits(field: u64, size: Int, code: u16, code_size: Int, k: Int) {
  require 0 <= size <= 44,
    0 <= code_size <= 11,
    bits.fits(field, size),
    bits.fits(code, code_size),
    0 <= k < 64
  claim bits.fits(appended(field, size, code), size + code_size) by { cases size }
  claim has_bit(appended(field, size, code), k)
    == if k < size { has_bit(field, k) } else { has_bit(code, k - size) }
}

proof fn joined_fits(
  symbols: [Symbol],
  code: Code,
  codes: [u16; symbol_count],
  start: Int,
  end: Int,
) {
  require have_codes(symbols, code),
    are_codes(codes, code),
    0 <= start <= end <= min(start + 4, symbols.size)
  claim bits.fits(
    joined_codes(symbols, codes, code.sizes, start, end),
    bits_between(code.sizes, symbols, start, end),
  )
  decreases end - start

  if start < end {
    symbol = symbols[end - 1]
    joined_fits(symbols, code, codes, start, end - 1)
    reversed_code(code.firsts[symbol], code.sizes[symbol])
    append_bits(
      joined_codes(symbols, codes, code.sizes, start, end - 1),
      bits_between(code.sizes, symbols, start, end - 1),
      codes[symbol],
      code.sizes[symbol],
      0,
    )
  }
}

// Bytes that have a field have each of its codes.
proof fn field_has_codes(
  bytes: [u8],
  at: Int,
  symbols: [Symbol],
  code: Code,
  codes: [u16; symbol_count],
  start: Int,
  end: Int,
) {
  spec field = joined_codes(symbols, codes, code.sizes, start, end)

  require have_codes(symbols, code),
    are_codes(codes, code),
    0 <= start <= end <= min(start + 4, symbols.size)
  require bits.has_field(bytes, at, bits_between(code.sizes, symbols, start, end), field)

  claim every i in start..end {
    prefix_code.has_code(
      bytes,
      at + bits_between(code.sizes, symbols, start, i),
      code.sizes,
      symbols[i],
    )
  }

  decreases end - start

  if start < end {
    symbol = symbols[end - 1]
    (front, size) = (
      joined_codes(symbols, codes, code.sizes, start, end - 1),
      bits_between(code.sizes, symbols, start, end - 1),
    )
    unfold joined_codes(symbols, codes, code.sizes, start, end)
    unfold bits_for(code.sizes, symbols, end)
    unfold bits.has_field(bytes, at, bits_between(code.sizes, symbols, start, end), field)
    joined_fits(symbols, code, codes, start, end - 1)
    prefix_code.bits_grow(code.sizes, symbols, start, end - 1)
    reversed_code(code.firsts[symbol], code.sizes[symbol])

    prove every k in 0..Int(code.sizes[symbol]) {
      low_bits.bit_at(bytes, at + size + k) == Int(has_bit(code.firsts[symbol], 10 - k))
    } by {
      append_bits(front, size, codes[symbol], code.sizes[symbol], size + k)
    }

    field_has_codes(bytes, at, symbols, code, codes, start, end - 1)
  }
}

proof fn fields_fit(
  symbols: [Symbol],
  code: Code,
  codes: [u16; symbol_count],
  fields: [u64],
  field_sizes: [FieldSize],
  start: Int,
) {
  require have_codes(symbols, code), are_codes(codes, code), fields.size == field_sizes.size
  require are_fields(fields, symbols, codes, code.sizes, symbols.size)
  require are_field_sizes(field_sizes, symbols, code.sizes, symbols.size)
  claim every f in 0..fields.size { bits.fits(fields[f], field_sizes[f]) } by {
    if 4 * f < symbols.size {
      joined_fits(symbols, code, codes, 4 * f, min(4 * f + 4, symbols.size))
    }
  }

  claim every f in 0..fields.size + 1 {
    bits.offset(field_sizes, start, f)
      == start + bits_for(code.sizes, symbols, min(4 * f, symbols.size))
  }
}

proof fn part_bits(sizes: CodeSizes, symbols: [Symbol], first: Int, part: [Symbol]) {
  require 0 <= first <= symbols.size - part.size,
    every i in 0..part.size { part[i] == symbols[first + i] }
  claim every i in 0..part.size + 1 {
    bits_for(sizes, symbols, first + i)
      == bits_for(sizes, symbols, first) + bits_for(sizes, part, i)
  }
}

proof fn fields_spell(
  bytes: [u8],
  symbols: [Symbol],
  first: Int,
  part: [Symbol],
  code: Code,
  codes: [u16; symbol_count],
  fields: [u64],
  field_sizes: [FieldSize],
) {
  spec start = bits_for(code.sizes, symbols, first)

  require 0 <= first <= symbols.size - part.size,
    every i in 0..part.size { part[i] == symbols[first + i] }
  require have_codes(part, code),
    are_codes(codes, code),
    fields.size == field_sizes.size,
    part.size <= 4 * fields.size
  require are_fields(fields, part, codes, code.sizes, part.size),
    are_field_sizes(field_sizes, part, code.sizes, part.size)
  require spells(bytes, code.sizes, symbols, first)
  require every f in 0..fields.size {
    bits.has_field(bytes, bits.offset(field_sizes, start, f), field_sizes[f], fields[f])
  }

  claim spells(bytes, code.sizes, symbols, first + part.size)

  fields_fit(part, code, codes, fields, field_sizes, start)
  part_bits(code.sizes, symbols, first, part)
  prove every i in first..first + part.size {
    prefix_code.has_code(bytes, bits_for(code.sizes, symbols, i), code.sizes, symbols[i])
  } by {
    f = (i - first) / 4
    field_has_codes(
      bytes,
      bits.offset(field_sizes, start, f),
      part,
      code,
      codes,
      4 * f,
      min(4 * f + 4, part.size),
    )
  }
}

proof fn parts_make_encoding(
  bytes: [u8],
  head: [u8; head_size],
  packed: [u8],
  code: Code,
  symbols: [u8],
) {
  require bytes == head + packed, symbols.size <= max_symbols, prefix_code.is_complete(code.sizes)
  require every symbol in 0..symbol_count { size_in(head, symbol) == code.sizes[symbol] }
  require every lane in 1..lanes {
    head.load_le32(table_size + 4 * (lane - 1))
      == bits_for(code.sizes, symbols, lane * lane_length(symbols.size))
  }

  require spells(packed, code.sizes, symbols, symbols.size),
    packed.size == bits_for(code.sizes, symbols, symbols.size).ceil_div(8)
  claim is_encoding(bytes, bytes.size, symbols)

  prove every symbol in 0..symbol_count { size_in(bytes, symbol) == code.sizes[symbol] }
}

// What follows an encoding doesn't matter.
pub proof fn encoding_stays(bytes: [u8], longer: [u8], symbols: [u8]) {
  require is_encoding(bytes, bytes.size, symbols), bytes.is_prefix_of(longer)
  claim is_encoding(longer, bytes.size, symbols)

  unfold is_encoding(bytes, bytes.size, symbols)
  prefix_code.spelling_stays(
    bytes[head_size..],
    longer[head_size..],
    sizes_in(bytes),
    symbols,
    symbols.size,
  )
}

// Reading.

// The bytes that `bits_reversed` made this stream from.
spec fn mirrored(stream: [u8]) -> [u8] {
  opaque

  claim result.size == stream.size and every i, byte in stream { result[i] == byte.reverse_bits() }

  stream.map(byte => byte.reverse_bits())
}

// The stream spells these symbols, and the table is that of their code.
spec fn can_read(decoder: Lookup, code: Code, stream: [u8], original: [u8]) -> Bool {
  opaque

  decoder.is_filled()
    and decoder.has_table(code.sizes, max_code_size)
    and spells(mirrored(stream), code.sizes, original, original.size)
    and bits_for(code.sizes, original, original.size) <= 8 * (stream.size - 8)
}

spec fn are_starts(starts: [Size; lanes], code: Code, original: [u8]) -> Bool {
  original.size <= max_symbols
    and starts[0] == bits_for(code.sizes, original, 0)
    and starts[1] == bits_for(code.sizes, original, lane_length(original.size))
    and starts[2] == bits_for(code.sizes, original, 2 * lane_length(original.size))
    and starts[3] == bits_for(code.sizes, original, 3 * lane_length(original.size))
}

// It has read the original symbols from `start` on, and is at the code of the next.
spec fn Lane.has_read(self, start: Int, code: Code, symbols: [u8], original: [u8]) -> Bool {
  0 <= start <= @at <= @end <= symbols.size == original.size
    and @position == bits_for(code.sizes, original, @at)
    and every j in start..@at { symbols[j] == original[j] }
}

// They only differ where this lane had symbols to fill.
spec fn Lane.leaves_others(self, symbols: [u8], before: [u8]) -> Bool {
  symbols.size == before.size
    and every j in 0..symbols.size { @at <= j < @end or symbols[j] == before[j] }
}

proof fn stream_spells(packed: [u8], size: Int, stream: [u8], sizes: CodeSizes, original: [u8]) {
  require spells(packed, sizes, original, original.size),
    bits_for(sizes, original, original.size) <= 8 * size
  require 0 <= size <= packed.size,
    size <= stream.size,
    every i in 0..size { stream[i] == packed[i].reverse_bits() }
  claim spells(mirrored(stream), sizes, original, original.size)

  prove every i in 0..size { mirrored(stream)[i] == packed[i] }

  prefix_code.spelling_stays(packed, mirrored(stream), sizes, original, original.size)
}

proof fn shifts_add(word: u64, first: Int, second: u8) {
  require first >= 0, first + second < 64
  claim (word <<% first) <<% (second & 63) == word <<% (first + second)
}

proof fn mark_moves(word: u64, places: Int) {
  require 0 <= places < 64
  claim ((word | 1) <<% places).trailing_zeros() == places
}

proof fn loaded_bit(stream: [u8], at: Int, k: Int) {
  require 0 <= at <= stream.size - 8, 0 <= k < 64
  claim Int(has_bit(stream.load_be64(at), 63 - k)) == low_bits.bit_at(mirrored(stream), 8 * at + k)

  byte = stream[at + k / 8]
  prove u8.wrap(stream.load_be64(at) >> (56 - k / 8 * 8)) == byte
  high_bit(stream.load_be64(at), k)
}

proof fn high_bit(word: u64, k: Int) {
  require 0 <= k < 64
  claim Int(has_bit(word, 63 - k))
    == Int(u8.wrap(word >> (56 - k / 8 * 8)).reverse_bits() >> (k % 8)) % 2
}

proof fn top_bit(word: u64, first: Int, used: Int, k: Int) {
  require 0 <= first < 8, 0 <= used <= 44, 0 <= k < max_code_size
  claim has_bit((((word <<% first) | 1) <<% used) >> 53, 10 - k)
    == has_bit(word, 63 - (first + used + k))
}

// A word still begins with the stream's next pattern once four codes have been shifted out of it.
proof fn word_has_pattern(stream: [u8], position: Size, used: Int) {
  spec word = ((stream.load_be64(position >> 3) <<% (position & 7)) | 1) <<% used

  require (position >> 3) + 8 <= stream.size, 0 <= used <= 44

  claim prefix_code.has_pattern(mirrored(stream), position + used, max_code_size, Int(word >> 53))

  prove every k in 0..max_code_size {
    low_bits.bit_at(mirrored(stream), position + used + k) == Int(has_bit(word >> 53, 10 - k))
  } by {
    top_bit(stream.load_be64(position >> 3), position & 7, used, k)
    loaded_bit(stream, position >> 3, (position & 7) + used + k)
  }
}

proof fn lookup_reads(
  decoder: Lookup,
  code: Code,
  stream: [u8],
  original: [u8],
  i: Int,
  word: u64,
) {
  spec entry = decoder.entry(prefix_code.pattern_count + Int(word >> 53))
  spec at = bits_for(code.sizes, original, i)

  require can_read(decoder, code, stream, original), 0 <= i <= original.size
  require prefix_code.has_pattern(mirrored(stream), at, max_code_size, Int(word >> 53))

  claim entry.size <= max_code_size and entry.count >= 1
  claim every j in i..min(i + entry.count, original.size) {
    original[j] == u8.wrap(entry.symbols >> (8 * (j - i)))
  }

  claim if i + entry.count <= original.size {
    bits_for(code.sizes, original, i + entry.count) == at + entry.size
  }

  lookup.entry_reads(
    code,
    mirrored(stream),
    original,
    i,
    Int(word >> 53),
    max_code_size,
    entry,
    0,
    entry.size,
  )
}
