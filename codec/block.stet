// Packs a block of misses as their lengths and their significant bits.
//
//   1 byte    the shift: how many low bits are zero in every miss. If it's 64, nothing follows
//   lengths   the length in bits of each miss's code, as huffman.stet writes them
//   the rest  each code without its leading 1, lowest bit first, padded with zeros to a whole byte
//
// A miss is a signed number. Once it's shifted, the misses 0, -1, 1, -2, 2… have the codes 0, 1, 2,
// 3, 4… The shift saves the bits that a grid never uses, as when it holds whole numbers or F32s.

import cpu/simd512
import ./bits { FieldSize }
import ./code_sizes { Symbol }
import ./huffman

// A larger block would spread its table over more misses, but follow the field's changes less well.
pub const max_misses = 1 << 14

pub type Shift = Int where 0 <= it < 64

const all_zero = 64

// Misses are packed this many at a time, while they're still in the fastest cache.
const tile_size = bits.max_fields

// Takes the misses of one block after another, in portions of any size.
pub type Encoder {
  // No block's shift is less than this.
  min_shift: Shift,
  pub readonly size: Size = 0,
  // The first `waiting` of these haven't been packed. That can't start until the shift is known,
  // which is at once if the values use all their digits, and otherwise at the end of the block.
  misses: List<u64> = [],
  waiting: Size = 0,
  used_bits: u64 = 0,
  // The lengths of the misses before those.
  lengths: List<Symbol> = [],
  // The significant bits go after a gap, and end at the bit `position`. What comes before them in
  // the block is written last, from `start` to the end of the gap.
  bytes: List<u8> = [],
  position: Size = 0,
  start: Size = 0,
} where lengths.size + waiting <= size <= max_misses and waiting <= misses.size

pub fn Encoder.new(min_shift: Shift) -> Encoder { Encoder { min_shift } }

// Begins a block of `size` misses.
pub fn Encoder.begin(edit self, size: Size) {
  require size <= max_misses
  claim @size == size and @taken() == 0 and @is_finished() == (size == 0)

  (@size, @waiting, @used_bits) = (size, 0, 0)
  @lengths.clear()
  @position = 8 * gap_size(size)
  if size == 0 { @finish() }
}

// How many of the block's misses it has been given.
pub spec fn Encoder.taken(self) -> Int { @lengths.size + @waiting }

pub fn Encoder.is_finished(self) -> Bool { @lengths.size == @size }

// The bytes of a block that's finished.
pub fn Encoder.block(self) -> [u8] {
  @bytes.slice(@start, @position.ceil_div(8)) else panic("only a finished block is sent")
}

// Takes some of the block's next `most` misses, which `fill` has to write.
pub inline fn Encoder.add(edit self, most: Size, fill: fn(edit [u64])) {
  end = @waiting + min(most, tile_size - @waiting % tile_size)
  @misses.grow_to(end, 0)
  fill(edit @misses[@waiting..end])
  @accept(end)
}

// Takes the misses that have been written after the waiting ones, up to `end`.
fn Encoder.accept(edit self, end: Size) {
  proved require @waiting <= end <= @misses.size and @lengths.size + end <= @size
  claim @taken() == old @lengths.size + end and @is_finished() == (@taken() == @size)

  @used_bits |= any_bits(@misses[@waiting..end])
  @waiting = end
  if @lengths.size + end == @size {
    @finish()
  } else if end % tile_size == 0 and @used_bits.trailing_zeros() <= @min_shift {
    @pack_waiting(@min_shift)
  }
}

simd fn any_bits(words: [u64]) -> u64 {
  simd512.enable()
  var all = u64(0)
  for word in words { all |= word }
  all
}

simd fn Encoder.pack_waiting(edit self, shift: Shift) {
  claim @lengths.size == (old self).taken() and @waiting == 0

  simd512.enable()

  // Misses of zero fill up the last run, and take no bits.
  (packed, padded) = (@lengths.size, @waiting.round_up(bits.run_size))
  @lengths.grow_by(padded, 0)
  @misses.grow_to(padded, 0)
  @misses[@waiting..padded].fill(0)
  var sizes: [FieldSize; tile_size] = [0; tile_size]
  for first in 0..padded by tile_size {
    count = min(padded - first, tile_size)
    edit fields = @misses[first..first + count]
    edit lengths = @lengths[packed + first..packed + first + count]
    for i in 0..count {
      code = to_code(fields[i], shift)
      lengths[i] = u8(code.bit_width())
      fields[i] = code & shifted_down((1 << 63) - 1, u64(code.leading_zeros()))
    }

    for i in 0..count { sizes[i] = stored_size(lengths[i]) }
    @position = bits.pack(fields, sizes[..count], edit @bytes, @position)
  }

  @lengths.truncate(packed + @waiting)
  @waiting = 0
}

fn Encoder.finish(edit self) {
  claim @is_finished()

  var head: List<u8> = [u8(@used_bits.trailing_zeros())]
  if Shift.of(@used_bits.trailing_zeros()) is some(shift) {
    if shift < @min_shift { panic("a single's word has nothing in its low half") }
    @pack_waiting(shift)
    huffman.encode(@lengths, edit head)
  }

  gap = gap_size(@size)
  @start = Size.of(gap - head.size) else panic("the gap has room for the longest codes")
  @waiting = 0
  @lengths.grow_to(@size, 0)
  @bytes.grow_to(gap, 0)
  @bytes[@start..gap].copy_from(head)
}

fn gap_size(count: Size) -> Size {
  require count <= max_misses

  (1 + huffman.max_encoded_size(count)).round_up(64)
}

// Fills `misses` from a block. Returns false unless `input` is exactly a block of that many misses,
// with a shift of at least `min_shift`.
pub simd fn decode(input: [u8], min_shift: Shift, edit misses: [u64]) -> Bool {
  require misses.size <= max_misses
  claim never panics
  claim terminates

  simd512.enable()
  stated = input.first() else return false
  if stated == all_zero {
    misses.fill(0)
    return input.size == 1
  }

  shift = Shift.of(stated) else return false
  if shift < min_shift { return false }

  var lengths = [u8(0); max_misses]
  packed = huffman.decode(input[1..], edit lengths[..misses.size]) else return false
  unpack_misses(packed, lengths[..misses.size], shift, edit misses).ceil_div(8) == packed.size
}

// Returns the bit at which they end.
simd fn unpack_misses(packed: [u8], lengths: [u8], shift: Shift, edit misses: [u64]) -> Size {
  require lengths.size == misses.size <= max_misses
  proved require huffman.are_symbols(lengths)
  claim never panics

  simd512.enable()
  var sizes: [FieldSize; tile_size] = [0; tile_size], zeros = [u8(0); tile_size], position: Size = 0
  for first in 0..misses.size by tile_size {
    invariant position <= 63 * first

    count = min(misses.size - first, tile_size)
    for i in 0..count {
      length: Symbol = lengths[first + i]
      (sizes[i], zeros[i]) = (stored_size(length), 64 - length)
    }

    position = bits.unpack(
      packed,
      position,
      sizes[..count],
      edit misses[first..first + count],
      (i, word) => from_code(shifted_down(word, zeros[i]), shift),
    )
  }

  position
}

inline fn to_code(miss: u64, shift: Shift) -> u64 {
  claim if ((miss >> shift) <<% shift) == miss { from_code(result, shift) == miss } by bits

  signed = Int.wrap(miss) >> shift
  (u64.wrap(signed) <<% 1) ^ u64.wrap(signed >> 63)
}

inline fn from_code(code: u64, shift: Shift) -> u64 {
  (if code & 1 == 0 { code >> 1 } else { ~(code >> 1) }) <<% shift
}

// A code's leading 1 isn't stored.
inline fn stored_size(length: Symbol) -> FieldSize { length.saturating_sub(1) }

inline fn shifted_down(word: u64, places: u64) -> u64 {
  if places < 64 { word >> Int(places) } else { 0 }
}
