// Packs a block of misses as their lengths and their significant bits.
//
//   1 byte    the shift: how many low bits are zero in every miss. If it's 64, nothing follows
//   lengths   the length in bits of each miss's code, as huffman.stet writes them
//   the rest  each code without its leading 1, lowest bit first, padded with zeros to a whole byte
//
// A miss is a signed number. Once it's shifted, the misses 0, -1, 1, -2, 2… have the codes 0, 1, 2,
// 3, 4… The shift saves the bits that a grid never uses, as when it holds whole numbers or F32s.

part proofs/block

import cpu/simd512
import cursor/low_bits
import ./bits { FieldSize }
import ./code_sizes { Symbol }
import ./huffman

// A larger block would spread its table over more misses, but follow the field's changes less well.
pub const max_misses = 1 << 14

pub type Shift = Int where 0 <= it < 64

const all_zero = 64

// Misses are packed this many at a time, while they're still in the fastest cache.
const tile_size = bits.max_fields

// The bytes are exactly a block of these misses, in the format above.
pub spec fn is_block(bytes: [u8], min_shift: Shift, misses: [u64]) -> Bool {
  opaque

  if bytes == [all_zero] {
    return every miss in misses { miss == 0 }
  }

  bytes.size > 0
    and min_shift <= bytes[0] < 64
    and any size in 0..bytes.size { are_parts(bytes[1..], size, Int(bytes[0]), misses) }
}

// The first `size` bytes have the misses' lengths, and the rest have their bits.
pub spec fn are_parts(bytes: [u8], size: Int, shift: Shift, misses: [u64]) -> Bool {
  0 <= size <= bytes.size
    and (every miss in misses { (miss >> shift) <<% shift == miss })
    and huffman.is_encoding(bytes, size, lengths_of(misses, shift))
    and has_bits(bytes[size..], 0, misses, shift)
    and bytes.size - size == bit_count(misses, shift).ceil_div(8)
}

pub spec fn length_of(miss: u64, shift: Shift) -> Symbol {
  opaque

  u8(to_code(miss, shift).bit_width())
}

pub spec fn lengths_of(misses: [u64], shift: Shift) -> [u8] {
  opaque

  claim result.size == misses.size
    and every i, miss in misses { result[i] == length_of(miss, shift) }

  misses.map(miss => length_of(miss, shift))
}

pub spec fn bit_count(misses: [u64], shift: Shift) -> Int {
  claim 0 <= result <= 63 * misses.size

  misses.sum(miss => Int(stored_size(length_of(miss, shift))))
}

// The bytes have the misses' significant bits, from the bit `start` on.
pub spec fn has_bits(bytes: [u8], start: Int, misses: [u64], shift: Shift) -> Bool {
  opaque

  every i, miss in misses {
    bits.has_field(
      bytes,
      start + bit_count(misses[..i], shift),
      stored_size(length_of(miss, shift)),
      field_of(to_code(miss, shift)),
    )
  }
}

// Takes the misses of one block after another, in portions of any size.
pub type Encoder {
  // The block's shift is no less than this.
  pub readonly min_shift: Shift = 0,
  pub readonly size: Size = 0,
  // The misses that the block has had so far.
  pub readonly given: ProofOnly<List<u64>> = proof_only([]),
  // The first `waiting` of these haven't been packed. That can't start until the shift is known,
  // which is at once if the values use all their digits, and otherwise at the end of the block.
  misses: List<u64> = [],
  waiting: Size = 0,
  used_bits: u64 = 0,
  // The lengths of the misses before those.
  lengths: List<Symbol> = [],
  // The significant bits go after a gap, and end at the bit `position`. What comes before them in
  // the block is written last, from `start` to the end of the gap.
  bytes: List<u8> = [],
  position: Size = 0,
  start: Size = 0,
} where lengths.size + waiting <= size <= max_misses and waiting <= misses.size

pub fn Encoder.new() -> Encoder { Encoder {} }

// Once it's finished, it has a block of the misses that it was given.
pub spec fn Encoder.is_valid(self) -> Bool {
  @given.size == @taken()
    and if @is_finished() {
      @start <= @position.ceil_div(8) <= @bytes.size
        and is_block(@bytes[@start..@position.ceil_div(8)], @min_shift, @given)
    } else {
      @taken() < @size and @is_packing()
    }
}

// Begins a block of `size` misses, whose lowest `min_shift` bits are all zero.
pub fn Encoder.begin(edit self, size: Size, min_shift: Shift = 0) {
  require size <= max_misses
  claim @size == size and @min_shift == min_shift and @given.is_empty() and @is_valid()

  (@size, @min_shift, @waiting, @used_bits) = (size, min_shift, 0, 0)
  @given = proof_only([])
  @lengths.clear()
  @position = 8 * gap_size(size)
  if size == 0 { @finish() }
}

// How many of the block's misses it has been given.
pub spec fn Encoder.taken(self) -> Int { @lengths.size + @waiting }

pub fn Encoder.is_finished(self) -> Bool { @lengths.size == @size }

// The bytes of a block that's finished.
pub fn Encoder.block(self) -> [u8] {
  proved require @is_valid() and @is_finished()
  claim is_block(result, @min_shift, @given)

  @bytes[@start..@position.ceil_div(8)]
}

// Takes some of the block's next `most` misses, which `fill` has to write.
pub inline fn Encoder.add(edit self, most: Size, fill: fn(edit [u64])) {
  proved require @is_valid() and 0 < most <= @size - @taken()

  end = @waiting + min(most, tile_size - @waiting % tile_size)
  @misses.grow_to(end, 0)
  fill(edit @misses[@waiting..end])
  @accept(end)
}

// Takes the misses that have been written after the waiting ones, up to `end`.
fn Encoder.accept(edit self, end: Size) {
  proved require @is_valid() and @waiting < end <= @misses.size and @lengths.size + end <= @size
  claim @is_valid() and @given == old @given + old @misses[@waiting..end]

  @given = proof_only(@given + @misses[@waiting..end])
  added = any_bits(@misses[@waiting..end])
  prove every miss in @given { miss & ~(@used_bits | added) == 0 }

  @used_bits |= added
  @waiting = end
  if @lengths.size + end == @size {
    @finish()
  } else if end % tile_size == 0 and @used_bits.trailing_zeros() <= @min_shift {
    @pack_waiting(@min_shift)
  }
}

simd fn any_bits(words: [u64]) -> u64 {
  claim every word in words { word & ~result == 0 }

  simd512.enable()
  var all = u64(0)
  for word in words { all |= word }

  all
}

simd fn Encoder.pack_waiting(edit self, shift: Shift) {
  proved require @has_waiting() and @has_packed(shift)
  claim @lengths.size == (old self).taken() and @waiting == 0 and @has_packed(shift)

  simd512.enable()
  (packed, padded) = (@lengths.size, @waiting.round_up(bits.run_size))
  @lengths.grow_by(padded, 0)
  @misses.grow_to(padded, 0)
  spec start = 8 * gap_size(@size)
  var sizes: [FieldSize; tile_size] = [0; tile_size]
  for tile in 0..@waiting.ceil_div(tile_size) {
    spec done = min(tile * tile_size, @waiting)

    invariant are_packed(
      @given[..packed + done],
      shift,
      @lengths[..packed + done],
      @bytes,
      start,
      @position,
    )
    invariant every i in done..@waiting { @misses[i] == @given[packed + i] }

    first = tile * tile_size
    (count, end) = (min(@waiting - first, tile_size), min(padded, first + tile_size))
    spec (before, position, lengths) = (@bytes, @position, @lengths)
    @position = pack_tile(
      count,
      shift,
      edit @misses[first..end],
      edit @lengths[packed + first..packed + end],
      edit sizes[..end - first],
      edit @bytes,
      @position,
    )
    proof packed_join(
      @given,
      shift,
      @lengths,
      before,
      @bytes,
      start,
      position,
      @position,
      packed + first,
      packed + first + count,
    )
  }

  @lengths.truncate(packed + @waiting)
  @waiting = 0
}

// Packs the first `count` misses from the bit `position` on, and returns where they end. It uses
// their room for their fields.
inline fn pack_tile(
  count: Size,
  shift: Shift,
  edit misses: [u64],
  edit lengths: [Symbol],
  edit sizes: [FieldSize],
  edit bytes: List<u8>,
  position: Size,
) -> Size {
  require count <= misses.size <= tile_size, misses.size == lengths.size == sizes.size
  require misses.size % bits.run_size == 0
  proved require position <= 1 << 52
  claim are_packed((old misses)[..count], shift, lengths[..count], bytes, position, result)
  claim bits.start_alike(bytes, old bytes, position)

  // Misses of zero fill up the last run, and take no bits.
  misses[count..].fill(0)
  spec padded = misses
  for i in 0..misses.size {
    invariant every j in 0..i {
      lengths[j] == length_of(padded[j], shift) and misses[j] == field_of(to_code(padded[j], shift))
    }

    code = to_code(misses[i], shift)
    lengths[i] = u8(code.bit_width())
    misses[i] = field_of(code)
  }

  for i in 0..sizes.size { sizes[i] = stored_size(lengths[i]) }
  prove every i in 0..misses.size { bits.fits(misses[i], sizes[i]) } by {
    field_fits(padded[i], shift)
  }

  end = bits.pack(misses, sizes, edit bytes, position)
  proof fields_are_bits(bytes, position, padded, count, shift, misses, sizes)
  end
}

fn Encoder.finish(edit self) {
  proved require @is_packing() and @taken() == @size
  claim @is_finished() and @is_valid()

  var head: List<u8> = [u8(@used_bits.trailing_zeros())]
  if Shift.of(@used_bits.trailing_zeros()) is some(shift) {
    if shift < @min_shift { panic("a single's word has nothing in its low half") }
    prove every miss in @given { (miss >> shift) <<% shift == miss } by {
      shift_keeps(miss, @used_bits)
    }

    @pack_waiting(shift)
    huffman.encode(@lengths, edit head)
  }

  spec packed = self
  gap = gap_size(@size)
  @start = gap - head.size
  @waiting = 0
  @lengths.grow_to(@size, 0)
  @bytes.grow_to(gap, 0)
  @bytes[@start..gap].copy_from(head)
  proof if @used_bits != 0 {
    parts_make_block(@given, @min_shift, head, packed.lengths, packed.bytes, @bytes, gap, @position)
  }
}

fn gap_size(count: Size) -> Size {
  require count <= max_misses
  claim 1 + huffman.max_encoded_size(count) <= result <= 1 << 15

  (1 + huffman.max_encoded_size(count)).round_up(64)
}

// Fills `misses` from a block. Returns false unless `input` is exactly a block of that many misses,
// with a shift of at least `min_shift`.
pub fn decode(input: [u8], min_shift: Shift, edit misses: [u64]) -> Bool {
  require misses.size <= max_misses
  claim never panics
  claim terminates
  claim every original: List<u64> {
    if is_block(input, min_shift, original) and original.size == misses.size {
      result and misses == original
    }
  }

  stated = input.first() else return false
  if stated == all_zero {
    misses.fill(0)
    return input.size == 1
  }

  shift = Shift.of(stated) else return false
  if shift < min_shift { return false }
  decode_parts(input[1..], shift, edit misses)
}

fn decode_parts(input: [u8], shift: Shift, edit misses: [u64]) -> Bool {
  require misses.size <= max_misses
  claim never panics
  claim every size: Size, original: List<u64> {
    if are_parts(input, size, shift, original) and original.size == misses.size {
      result and misses == original
    }
  }

  var lengths = [u8(0); max_misses]
  packed = huffman.decode(input, edit lengths[..misses.size]) else return false
  unpack_misses(packed, lengths[..misses.size], shift, edit misses).ceil_div(8) == packed.size
}

// Returns the bit at which they end.
simd fn unpack_misses(packed: [u8], lengths: [u8], shift: Shift, edit misses: [u64]) -> Size {
  require lengths.size == misses.size <= max_misses
  proved require huffman.are_symbols(lengths)
  claim never panics
  claim every original: List<u64> {
    if can_unpack(packed, lengths, shift, original) {
      result == bit_count(original, shift) and misses == original
    }
  }

  simd512.enable()
  var sizes: [FieldSize; tile_size] = [0; tile_size], zeros = [u8(0); tile_size], position: Size = 0
  for tile in 0..misses.size.ceil_div(tile_size) {
    spec done = min(tile * tile_size, misses.size)

    invariant position <= 63 * done
    invariant every original: List<u64> {
      if can_unpack(packed, lengths, shift, original) {
        position == bit_count(original[..done], shift)
          and every i in 0..done { misses[i] == original[i] }
      }
    }

    first = tile * tile_size
    count = min(misses.size - first, tile_size)
    for i in 0..count {
      invariant every j in 0..i {
        sizes[j] == stored_size(lengths[first + j]) and zeros[j] == 64 - lengths[first + j]
      }

      length: Symbol = lengths[first + i]
      (sizes[i], zeros[i]) = (stored_size(length), 64 - length)
    }

    position = bits.unpack(
      packed,
      position,
      sizes[..count],
      edit misses[first..first + count],
      (i, word) => miss_of(word, zeros[i], shift),
    )

    prove every original: List<u64> {
      if can_unpack(packed, lengths, shift, original) {
        position == bit_count(original[..first + count], shift)
          and every i in first..first + count { misses[i] == original[i] }
      }
    } by {
      tile_reads_back(packed, lengths, shift, original, first, sizes[..count])
    }
  }

  position
}

// The word has the code at its top, with that many bits below it.
inline fn miss_of(word: u64, below: u8, shift: Shift) -> u64 {
  from_code(shifted_down(word, below), shift)
}

// A code without its leading 1.
inline fn field_of(code: u64) -> u64 {
  code & shifted_down((1 << 63) - 1, u64(code.leading_zeros()))
}

inline fn to_code(miss: u64, shift: Shift) -> u64 {
  claim if ((miss >> shift) <<% shift) == miss { from_code(result, shift) == miss } by bits

  signed = Int.wrap(miss) >> shift
  (u64.wrap(signed) <<% 1) ^ u64.wrap(signed >> 63)
}

inline fn from_code(code: u64, shift: Shift) -> u64 {
  (if code & 1 == 0 { code >> 1 } else { ~(code >> 1) }) <<% shift
}

// A code's leading 1 isn't stored.
inline fn stored_size(length: Symbol) -> FieldSize { length.saturating_sub(1) }

inline fn shifted_down(word: u64, places: u64) -> u64 {
  if places < 64 { word >> Int(places) } else { 0 }
}
