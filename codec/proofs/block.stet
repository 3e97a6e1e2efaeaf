// Why a block's lengths and bits give its misses back.

part of block

// One miss.

proof fn shift_keeps(miss: u64, used: u64) {
  require used != 0, miss & ~used == 0
  claim (miss >> used.trailing_zeros()) <<% used.trailing_zeros() == miss by bits
}

proof fn field_fits(miss: u64, shift: Shift) {
  claim bits.fits(field_of(to_code(miss, shift)), stored_size(length_of(miss, shift)))
  claim if miss == 0 { length_of(miss, shift) == 0 }
}

proof fn code_bit(code: u64, word: u64, k: Int) {
  spec length = code.bit_width()

  require 0 <= k < 64, has_bit(word, 63)
  require if k < length - 1 { has_bit(word, 64 - length + k) == has_bit(field_of(code), k) }

  claim has_bit(shifted_down(word, u64(64 - length)), k) == has_bit(code, k) by bits
}

proof fn miss_reads_back(bytes: [u8], at: Int, miss: u64, shift: Shift) {
  spec length = length_of(miss, shift)
  spec size = Int(stored_size(length))
  spec code = to_code(miss, shift)

  require (miss >> shift) <<% shift == miss, bits.has_field(bytes, at, size, field_of(code))

  claim miss_of(bits.word_before(bytes, at + size), 64 - length, shift) == miss

  word = bits.word_before(bytes, at + size)
  unfold bits.word_before(bytes, at + size)
  low_bits.word_at_matches(bytes, at + size - 63)
  prove every k in 0..64 {
    has_bit(word, k) == (k == 63 or has_bit(low_bits.word_at(bytes, at + size - 63), k))
  }

  prove every k in 0..64 {
    has_bit(shifted_down(word, 64 - length), k) == has_bit(code, k)
  } by {
    prove if k < size {
      Int(has_bit(word, 63 - size + k)) == low_bits.bit_at(bytes, at + k)
    }

    code_bit(code, word, k)
  }

  bits.same_bits(shifted_down(word, 64 - length), code)
}

// Several misses.

proof fn counts_are_offsets(
  misses: [u64],
  shift: Shift,
  first: Int,
  sizes: [FieldSize],
  start: Int,
) {
  require 0 <= first <= misses.size - sizes.size
  require every i in 0..sizes.size { sizes[i] == stored_size(length_of(misses[first + i], shift)) }
  claim every i in 0..sizes.size + 1 {
    bits.offset(sizes, start, i)
      == start + bit_count(misses[..first + i], shift) - bit_count(misses[..first], shift)
  }
}

// Only the bits that they're in matter.
proof fn bits_move(a: [u8], a_start: Int, b: [u8], b_start: Int, misses: [u64], shift: Shift) {
  require has_bits(a, a_start, misses, shift)
  require every k in 0..bit_count(misses, shift) {
    low_bits.bit_at(a, a_start + k) == low_bits.bit_at(b, b_start + k)
  }

  claim has_bits(b, b_start, misses, shift)

  prove every i, miss in misses {
    bits.has_field(
      b,
      b_start + bit_count(misses[..i], shift),
      stored_size(length_of(miss, shift)),
      field_of(to_code(miss, shift)),
    )
  } by {
    (at, size) = (bit_count(misses[..i], shift), stored_size(length_of(miss, shift)))
    prove every k in 0..Int(size) {
      low_bits.bit_at(a, a_start + (at + k)) == low_bits.bit_at(b, b_start + (at + k))
    }
  }
}

// Writing.

// These are the misses' lengths, and the bytes have their bits from `start` to `end`.
spec fn are_packed(
  misses: [u64],
  shift: Shift,
  lengths: [u8],
  bytes: [u8],
  start: Int,
  end: Int,
) -> Bool {
  lengths == lengths_of(misses, shift)
    and has_bits(bytes, start, misses, shift)
    and end == start + bit_count(misses, shift)
    and (misses.is_empty() or end <= 8 * bytes.size)
}

spec fn Encoder.has_packed(self, shift: Shift) -> Bool {
  @lengths.size <= @given.size
    and are_packed(@given[..@lengths.size], shift, @lengths, @bytes, 8 * gap_size(@size), @position)
}

spec fn Encoder.has_waiting(self) -> Bool {
  @given.size == @taken() and every i in 0..@waiting { @misses[i] == @given[@lengths.size + i] }
}

// It has each of the misses that it was given, and any that it has packed have the block's shift.
spec fn Encoder.is_packing(self) -> Bool {
  @has_waiting()
    and (every miss in @given { miss & ~@used_bits == 0 })
    and if @lengths.is_empty() {
      @position == 8 * gap_size(@size)
    } else {
      @used_bits.trailing_zeros() <= @min_shift and @has_packed(@min_shift)
    }
}

proof fn fields_are_bits(
  bytes: [u8],
  start: Int,
  padded: [u64],
  count: Int,
  shift: Shift,
  fields: [u64],
  sizes: [FieldSize],
) {
  require 0 <= count <= padded.size, padded.size == fields.size == sizes.size
  require every i in count..padded.size { padded[i] == 0 }
  require every i, miss in padded {
    fields[i] == field_of(to_code(miss, shift)) and sizes[i] == stored_size(length_of(miss, shift))
  }

  require every i in 0..fields.size {
    bits.has_field(bytes, bits.offset(sizes, start, i), sizes[i], fields[i])
  }

  claim has_bits(bytes, start, padded[..count], shift)
  claim bits.offset(sizes, start, sizes.size) == start + bit_count(padded[..count], shift)

  counts_are_offsets(padded, shift, 0, sizes, start)
  field_fits(0, shift)
}

proof fn packed_join(
  misses: [u64],
  shift: Shift,
  lengths: [u8],
  before: [u8],
  bytes: [u8],
  start: Int,
  middle: Int,
  end: Int,
  done: Int,
  count: Int,
) {
  require start >= 0,
    0 <= done < count <= min(misses.size, lengths.size),
    bits.start_alike(bytes, before, middle)
  require are_packed(misses[..done], shift, lengths[..done], before, start, middle)
  require are_packed(misses[done..count], shift, lengths[done..count], bytes, middle, end)
  claim are_packed(misses[..count], shift, lengths[..count], bytes, start, end)

  bits_move(before, start, bytes, start, misses[..done], shift)
  unfold has_bits(bytes, middle, misses[done..count], shift)
}

// `bytes` is `packed` with the head put at the end of its gap.
proof fn parts_make_block(
  misses: [u64],
  min_shift: Shift,
  head: [u8],
  lengths: [u8],
  packed: [u8],
  bytes: [u8],
  gap: Int,
  end: Int,
) {
  require 0 < head.size <= gap <= bytes.size, packed.size <= bytes.size, min_shift <= head[0] < 64
  require every miss in misses { (miss >> head[0]) <<% head[0] == miss }
  require are_packed(misses, Int(head[0]), lengths, packed, 8 * gap, end)
  require huffman.is_encoding(head[1..], head.size - 1, lengths)
  require bytes[gap - head.size..gap] == head, every i in gap..packed.size { bytes[i] == packed[i] }
  claim gap <= end.ceil_div(8) <= bytes.size
    and is_block(bytes[gap - head.size..end.ceil_div(8)], min_shift, misses)

  (whole, shift) = (bytes[gap - head.size..end.ceil_div(8)], Int(head[0]))
  rest = whole[1..][head.size - 1..]
  huffman.encoding_stays(head[1..], whole[1..], lengths)

  bits_move(packed, 8 * gap, rest, 0, misses, shift)
}

// Reading.

spec fn can_unpack(packed: [u8], lengths: [u8], shift: Shift, original: [u64]) -> Bool {
  lengths == lengths_of(original, shift)
    and has_bits(packed, 0, original, shift)
    and every miss in original { (miss >> shift) <<% shift == miss }
}

proof fn tile_reads_back(
  packed: [u8],
  lengths: [u8],
  shift: Shift,
  original: [u64],
  first: Int,
  sizes: [FieldSize],
) {
  spec start = bit_count(original[..first], shift)

  require can_unpack(packed, lengths, shift, original), 0 <= first <= original.size - sizes.size
  require every i in 0..sizes.size {
    sizes[i] == stored_size(length_of(original[first + i], shift))
  }

  claim bits.offset(sizes, start, sizes.size) == bit_count(original[..first + sizes.size], shift)
  claim every i in first..first + sizes.size {
    miss_of(
      bits.word_before(packed, bits.offset(sizes, start, i - first + 1)),
      64 - lengths[i],
      shift,
    ) == original[i]
  }

  counts_are_offsets(original, shift, first, sizes, start)
  prove every i in first..first + sizes.size {
    miss_of(
      bits.word_before(packed, bits.offset(sizes, start, i - first + 1)),
      64 - lengths[i],
      shift,
    ) == original[i]
  } by {
    miss_reads_back(packed, bit_count(original[..i], shift), original[i], shift)
  }
}
