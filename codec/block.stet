// Packs a block of misses as their lengths and their significant bits.
//
//   1 byte    the shift: how many low bits are zero in every miss. If it's 64, nothing follows
//   lengths   the length in bits of each miss's code, as huffman.stet writes them
//   the rest  each code without its leading 1, lowest bit first, padded with zeros to a whole byte
//
// A miss is a signed number. Once it's shifted, the misses 0, -1, 1, -2, 2… have the codes 0, 1, 2,
// 3, 4… The shift saves the bits that a grid never uses, as when it holds whole numbers or F32s.

import cpu/simd512
import ./bits { FieldSize }
import ./code_sizes { Symbol }
import ./huffman

// A larger block would spread its table over more misses, but follow the field's changes less well.
pub const max_misses = 1 << 14

pub type Shift = Int where 0 <= it < 64

const all_zero = 64

// Adds the block to `out`. It uses `misses` as scratch space.
pub simd fn encode(edit misses: [u64], edit out: List<u8>) {
  require misses.size <= max_misses

  simd512.enable()
  var used_bits = u64(0)
  for miss in misses { used_bits |= miss }
  shift = Shift.of(used_bits.trailing_zeros()) else {
    out.push(all_zero)
    return
  }

  var lengths: [Symbol; max_misses] = [0; max_misses]
  for i in 0..misses.size {
    code = to_code(misses[i], shift)
    lengths[i] = u8(code.bit_width())
    misses[i] = code & shifted_down((1 << 63) - 1, u64(code.leading_zeros()))
  }

  var sizes: [FieldSize; max_misses] = [0; max_misses]
  for i in 0..misses.size { sizes[i] = stored_size(lengths[i]) }
  out.push(u8(shift))
  huffman.encode(lengths[..misses.size], edit out)
  bits.pack(misses, sizes[..misses.size], edit out)
}

// Fills `misses` from a block. Returns false unless `input` is exactly a block of that many misses,
// with a shift of at least `min_shift`.
pub simd fn decode(input: [u8], min_shift: Shift, edit misses: [u64]) -> Bool {
  require misses.size <= max_misses

  simd512.enable()
  first = input.first() else return false
  if first == all_zero {
    misses.fill(0)
    return input.size == 1
  }

  shift = Shift.of(first) else return false
  if shift < min_shift { return false }

  var lengths = [u8(0); max_misses]
  packed = huffman.decode(input[1..], edit lengths[..misses.size]) else return false
  var sizes: [FieldSize; max_misses] = [0; max_misses], zeros = [u8(0); max_misses]
  for i in 0..misses.size {
    length = Symbol.of(lengths[i]) else panic("only symbols have codes")
    (sizes[i], zeros[i]) = (stored_size(length), 64 - length)
  }

  bits.unpack(packed, sizes[..misses.size], edit misses, (i, word) => {
    from_code(shifted_down(word, zeros[i]), shift)
  })
}

inline fn to_code(miss: u64, shift: Shift) -> u64 {
  claim if ((miss >> shift) <<% shift) == miss { from_code(result, shift) == miss } by bits

  signed = Int.wrap(miss) >> shift
  (u64.wrap(signed) <<% 1) ^ u64.wrap(signed >> 63)
}

inline fn from_code(code: u64, shift: Shift) -> u64 {
  (if code & 1 == 0 { code >> 1 } else { ~(code >> 1) }) <<% shift
}

// A code's leading 1 isn't stored.
inline fn stored_size(length: Symbol) -> FieldSize { length.saturating_sub(1) }

inline fn shifted_down(word: u64, places: u64) -> u64 {
  if places < 64 { word >> Int(places) } else { 0 }
}
