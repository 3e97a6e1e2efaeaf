// The types that a grid's values can have.

// Single and double are IEEE 754's 32-bit and 64-bit floats. `spare_bits` is how many bits of a
// 64-bit word they leave unused.
pub table Precision | bits: u8 | spare_bits: u8 {
  single            | 32       | 32
  double            | 64       | 0
}

pub fn Precision.other(self) -> Precision {
  match self {
    :single => :double
    :double => :single
  }
}

// A float, or the bit pattern of one. Stet's F64 and F32 have only one NaN each, so a grid whose
// NaNs have signs or payloads has to be held as u64s or u32s.
//
// The codec works on 64-bit words. A single's bits go in the top half, where they wrap as they
// would by themselves, and a block doesn't store the zeros below them.
//
// `from_word` is only given the words that a checkpoint holds, so a type needn't allow any others.
pub trait Sample: Plain {
  const precision: Precision
  pure to_word(self) -> u64
  pure from_word(word: u64) -> Self
}

F64 is Sample {
  precision = :double
  fn to_word(self) -> u64 { @bits() }
  fn from_word(word: u64) -> F64 { F64.from_bits(word) }
}

u64 is Sample {
  precision = :double
  fn to_word(self) -> u64 { self }
  fn from_word(word: u64) -> u64 { word }
}

F32 is Sample {
  precision = :single
  fn to_word(self) -> u64 { u64(@bits()) << 32 }
  fn from_word(word: u64) -> F32 { F32.from_bits(u32(word >> 32)) }
}

u32 is Sample {
  precision = :single
  fn to_word(self) -> u64 { u64(self) << 32 }
  fn from_word(word: u64) -> u32 { u32(word >> 32) }
}

// A value of this type can have exactly these bits.
pub spec fn holds<T: Sample>(word: u64) -> Bool { T.from_word(word).to_word() == word }

// The value is exactly the one whose word was saved. At the saved width it has those bits, and at
// the other, the double of the two is the single widened.
pub spec fn is_saved_as<T: Sample>(value: T, saved: Precision, word: u64) -> Bool {
  match (saved, T.precision) {
    (:single, :double) => widens_to(word, value.to_word())
    (:double, :single) => widens_to(value.to_word(), word)
    else => value.to_word() == word
  }
}

spec fn widens_to(single: u64, double: u64) -> Bool {
  holds<F32>(single) and F64(F32.from_word(single)).bits() == double
}

// The saved word keeps its bits on the way to this type and back.
pub spec fn can_become<T: Sample>(saved: Precision, word: u64) -> Bool {
  match (saved, T.precision) {
    (:single, :double) => F32(F64(F32.from_word(word))).to_word() == word
    (:double, :single) => F64(F32(F64.from_word(word))).to_word() == word
    else => holds<T>(word)
  }
}

// The word of the nearest float of another width.
pub inline fn at_width(word: u64, from: Precision, to: Precision) -> u64 {
  match (from, to) {
    (:single, :double) => F64(F32.from_word(word)).to_word()
    (:double, :single) => F32(F64.from_word(word)).to_word()
    else => word
  }
}

// Returns false if any of the values couldn't hold exactly the bits of its word.
pub inline fn from_words<T: Sample>(words: [u64], edit values: [T]) -> Bool {
  require words.size == values.size
  claim result == every i in 0..words.size { values[i].to_word() == words[i] }
  claim result == every word in words { holds<T>(word) }

  var is_changed = false
  for i in 0..words.size {
    values[i] = T.from_word(words[i])
    is_changed |= values[i].to_word() != words[i]
  }

  not is_changed
}
