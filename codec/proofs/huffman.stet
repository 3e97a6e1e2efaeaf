// Why the lanes read back the symbols that were written.

part of huffman

// Reading.

// The bytes that `bits_reversed` made this stream from.
spec fn mirrored(stream: [u8]) -> [u8] {
  opaque

  claim result.size == stream.size and every i, byte in stream { result[i] == byte.reverse_bits() }

  stream.map(byte => byte.reverse_bits())
}

// The stream spells these symbols, and the table is that of their code.
spec fn can_read(decoder: Lookup, code: Code, stream: [u8], original: [u8]) -> Bool {
  opaque

  decoder.is_filled()
    and decoder.has_table(code.sizes, max_code_size)
    and spells(mirrored(stream), code.sizes, original, original.size)
    and bits_for(code.sizes, original, original.size) <= 8 * (stream.size - 8)
}

spec fn are_starts(starts: [Size; lanes], code: Code, original: [u8]) -> Bool {
  original.size <= max_symbols
    and starts[0] == bits_for(code.sizes, original, 0)
    and starts[1] == bits_for(code.sizes, original, lane_length(original.size))
    and starts[2] == bits_for(code.sizes, original, 2 * lane_length(original.size))
    and starts[3] == bits_for(code.sizes, original, 3 * lane_length(original.size))
}

// It has read the original symbols from `start` on, and is at the code of the next.
spec fn Lane.has_read(self, start: Int, code: Code, symbols: [u8], original: [u8]) -> Bool {
  0 <= start <= @at <= @end <= symbols.size == original.size
    and @position == bits_for(code.sizes, original, @at)
    and every j in start..@at { symbols[j] == original[j] }
}

// They only differ where this lane had symbols to fill.
spec fn Lane.leaves_others(self, symbols: [u8], before: [u8]) -> Bool {
  symbols.size == before.size
    and every j in 0..symbols.size { @at <= j < @end or symbols[j] == before[j] }
}

proof fn stream_spells(packed: [u8], size: Int, stream: [u8], sizes: CodeSizes, original: [u8]) {
  require spells(packed, sizes, original, original.size),
    bits_for(sizes, original, original.size) <= 8 * size
  require 0 <= size <= packed.size,
    size <= stream.size,
    every i in 0..size { stream[i] == packed[i].reverse_bits() }
  claim spells(mirrored(stream), sizes, original, original.size)

  prove every i in 0..size { mirrored(stream)[i] == packed[i] } by { reversed_twice(packed[i]) }

  prefix_code.spelling_stays(packed, mirrored(stream), sizes, original, original.size)
}

proof fn reversed_twice(byte: u8) { claim byte.reverse_bits().reverse_bits() == byte by bits }

proof fn shifts_add(word: u64, first: Int, second: u8) {
  require first >= 0, first + second < 64
  claim (word <<% first) <<% (second & 63) == word <<% (first + second) by { cases first }
}

proof fn mark_moves(word: u64, places: Int) {
  require 0 <= places < 64
  claim ((word | 1) <<% places).trailing_zeros() == places by { cases places }
}

proof fn loaded_bit(stream: [u8], at: Int, k: Int) {
  require 0 <= at <= stream.size - 8, 0 <= k < 64
  claim Int(has_bit(stream.load_be64(at), 63 - k)) == low_bits.bit_at(mirrored(stream), 8 * at + k)

  byte = stream[at + k / 8]
  prove u8.wrap(stream.load_be64(at) >> (56 - k / 8 * 8)) == byte by { cases k / 8 }
  high_bit(stream.load_be64(at), k)
  prove (8 * at + k) / 8 == at + k / 8 and (8 * at + k) % 8 == k % 8
}

proof fn high_bit(word: u64, k: Int) {
  require 0 <= k < 64
  claim Int(has_bit(word, 63 - k))
      == Int(u8.wrap(word >> (56 - k / 8 * 8)).reverse_bits() >> (k % 8)) % 2 by {
    cases k
  }
}

proof fn top_bit(word: u64, first: Int, used: Int, k: Int) {
  require 0 <= first < 8, 0 <= used <= 44, 0 <= k < max_code_size
  claim has_bit((((word <<% first) | 1) <<% used) >> 53, 10 - k)
      == has_bit(word, 63 - (first + used + k)) by {
    cases first, k
  }
}

// A word still begins with the stream's next pattern once four codes have been shifted out of it.
proof fn word_has_pattern(stream: [u8], position: Size, used: Int) {
  spec word = ((stream.load_be64(position >> 3) <<% (position & 7)) | 1) <<% used

  require (position >> 3) + 8 <= stream.size, 0 <= used <= 44

  claim prefix_code.has_pattern(mirrored(stream), position + used, max_code_size, Int(word >> 53))

  prove every k in 0..max_code_size {
    low_bits.bit_at(mirrored(stream), position + used + k) == Int(has_bit(word >> 53, 10 - k))
  } by {
    top_bit(stream.load_be64(position >> 3), position & 7, used, k)
    loaded_bit(stream, position >> 3, (position & 7) + used + k)
  }
}

proof fn lookup_reads(
  decoder: Lookup,
  code: Code,
  stream: [u8],
  original: [u8],
  i: Int,
  word: u64,
) {
  spec entry = decoder.entry(prefix_code.pattern_count + Int(word >> 53))
  spec at = bits_for(code.sizes, original, i)

  require can_read(decoder, code, stream, original), 0 <= i <= original.size
  require prefix_code.has_pattern(mirrored(stream), at, max_code_size, Int(word >> 53))

  claim entry.size <= max_code_size and entry.count >= 1
  claim every j in i..min(i + entry.count, original.size) {
    original[j] == u8.wrap(entry.symbols >> (8 * (j - i)))
  }

  claim if i + entry.count <= original.size {
    bits_for(code.sizes, original, i + entry.count) == at + entry.size
  }

  unfold can_read(decoder, code, stream, original)
  prove decoder.is_right(code.sizes, max_code_size, Int(word >> 53))
  unfold lookup.is_entry(entry, code.sizes, max_code_size, Int(word >> 53))
  lookup.entry_reads(
    code,
    mirrored(stream),
    original,
    i,
    Int(word >> 53),
    max_code_size,
    entry,
    0,
    entry.size,
  )
}
