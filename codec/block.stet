// Packs a block of misses as their lengths and their significant bits.
//
//   1 byte    the shift: how many low bits are zero in every miss. If it's 64, nothing follows
//   lengths   the length in bits of each miss's code, as huffman.stet writes them
//   the rest  each code without its leading 1, lowest bit first, padded with zeros to a whole byte
//
// A miss is a signed number. Once it's shifted, the misses 0, -1, 1, -2, 2… have the codes 0, 1, 2,
// 3, 4… The shift saves the bits that a grid never uses, as when it holds whole numbers or F32s.

import cursor/low_bits
import ./huffman { Symbol }

// A larger block would spread its table over more misses, but follow the field's changes less well.
pub const max_misses = 1 << 14

pub type Shift = Int where 0 <= it < 64

const all_zero = 64

// Adds the block to `out`. It uses `misses` as scratch space.
pub simd fn encode(edit misses: [u64], edit out: List<u8>) {
  require misses.size <= max_misses

  var used_bits = u64(0)
  for miss in misses { used_bits |= miss }
  shift = Shift.of(used_bits.trailing_zeros()) else {
    out.push(all_zero)
    return
  }

  var lengths: [Symbol; max_misses] = [0; max_misses]
  for i in 0..misses.size {
    code = to_code(misses[i], shift)
    lengths[i] = u8(code.bit_width())
    misses[i] = code
  }

  out.push(u8(shift))
  huffman.encode(lengths[..misses.size], edit out)
  put_significant_bits(misses, lengths[..misses.size], edit out)
}

// Fills `misses` from a block. Returns false unless `input` is exactly a block of that many misses,
// with a shift of at least `min_shift`.
pub simd fn decode(input: [u8], min_shift: Shift, edit misses: [u64]) -> Bool {
  require misses.size <= max_misses

  first = input.first() else return false
  if first == all_zero {
    misses.fill(0)
    return input.size == 1
  }

  shift = Shift.of(first) else return false
  if shift < min_shift { return false }

  var lengths: [Symbol; max_misses] = [0; max_misses]
  packed = huffman.decode(input[1..], edit lengths[..misses.size]) else return false
  var position = 0
  for i in 0..misses.size {
    bits = low_bits.peek_at(packed, position) | (low_bits.peek_at(packed, position + 32) <<% 32)
    form = forms[lengths[i]]
    misses[i] = from_code((bits & form.mask) | form.leading_one, shift)
    position += form.stored_bits
  }

  position.ceil_div(8) == packed.size
}

inline fn to_code(miss: u64, shift: Shift) -> u64 {
  claim if ((miss >> shift) <<% shift) == miss { from_code(result, shift) == miss } by bits

  signed = Int.wrap(miss) >> shift
  (u64.wrap(signed) <<% 1) ^ u64.wrap(signed >> 63)
}

inline fn from_code(code: u64, shift: Shift) -> u64 {
  ((code >> 1) ^ (u64(0) -% (code & 1))) <<% shift
}

// What a code of one length looks like. The mask covers the bits that are stored.
data Form { leading_one: u64, mask: u64, stored_bits: Shift }

const forms = List.filled_by(65, length => form_of(u8(length)))

fn form_of(length: Symbol) -> Form {
  if length == 0 { return Form { leading_one: 0, mask: 0, stored_bits: 0 } }
  leading_one = u64(1) << (length - 1)
  Form { leading_one, mask: leading_one - 1, stored_bits: length - 1 }
}

// Whether a word fills up is as good as random, so this stores one each time and doesn't branch.
inline fn put_significant_bits(codes: [u64], lengths: [Symbol], edit out: List<u8>) {
  require codes.size == lengths.size

  var at = out.size, word = u64(0), pending: Shift = 0
  out.grow_by(codes.size * 8 + 8, 0)
  for i in 0..codes.size {
    form = forms[lengths[i]]
    bits = codes[i] & form.mask
    word |= bits <<% pending
    out.store_le64(at, word)
    total = pending + form.stored_bits
    words_filled = total >> 6
    word = (word & (u64(words_filled) -% 1)) | ((bits >> 1) >> (63 - pending))
    at += 8 * words_filled
    pending = total & 63
  }

  out.store_le64(at, word)
  out.truncate(at + pending.ceil_div(8))
}
