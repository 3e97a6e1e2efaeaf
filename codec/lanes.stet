// Rows of eight words, which a `simd fn` keeps in one vector or in a few.

pub type Lanes = [u64; 8]

pub inline fn of(word_at: fn(Size) -> u64) -> Lanes {
  var row: Lanes = [0; 8]
  for k in 0..8 { row[k] = word_at(k) }
  row
}

pub inline fn put(row: Lanes, edit words: [u64]) {
  require words.size == 8
  claim every k in 0..8 { words[k] == row[k] }

  for k in 0..8 { words[k] = row[k] }
}

// Moves each word up by some lanes, and the last words of `before` into the gap.
pub inline fn moved_up(row: Lanes, count: Size, before: Lanes = [0; 8]) -> Lanes {
  require count <= 8

  of(k => if k >= count { row[k - count] } else { before[8 + k - count] })
}

// Combines each word with all those before it, including the last of `before`.
inline fn running(row: Lanes, before: Lanes, combine: fn(u64, u64) -> u64) -> Lanes {
  by_1 = moved_up(row, 1)
  twos = of(k => combine(row[k], by_1[k]))
  by_2 = moved_up(twos, 2)
  fours = of(k => combine(twos[k], by_2[k]))
  by_4 = moved_up(fours, 4)
  of(k => combine(combine(fours[k], by_4[k]), before[7]))
}

pub inline fn running_sums(row: Lanes, before: Lanes) -> Lanes {
  claim result[0] == before[7] +% row[0]
    and every k in 1..8 { result[k] == result[k - 1] +% row[k] }

  running(row, before, (a, b) => a +% b)
}

pub inline fn running_xors(row: Lanes, before: Lanes) -> Lanes {
  claim result[0] == before[7] ^ row[0] and every k in 1..8 { result[k] == result[k - 1] ^ row[k] }

  running(row, before, (a, b) => a ^ b)
}
