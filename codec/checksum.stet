// Joins CRC-64s (xz's) that were worked out apart. `Crc64.combine` gives the same answers, but
// takes several times as long, and the other cores would be waiting for it.
//
// A CRC is a polynomial over bits, and each later byte multiplies it by x^8. The highest bit of a
// word is x^0.

const polynomial: u64 = 0xc96c_5795_d787_0f42

// x^8, x^16, x^32 and so on, for each bit of a size.
const powers = squares_of(1 << 55)

// Returns the checksum of two strings of bytes end to end, from the checksum of each.
pub fn joined(first: u64, second: u64, second_size: Size) -> u64 {
  var moved = first
  for bit, power in powers.first_items(second_size.bit_width()) {
    if (second_size >> bit) & 1 == 1 { moved = product(moved, power) }
  }

  moved ^ second
}

fn squares_of(first: u64) -> [u64; 57] {
  var squares = [first; 57]
  for i in 1..squares.size { squares[i] = product(squares[i - 1], squares[i - 1]) }
  squares
}

fn product(a: u64, b: u64) -> u64 {
  var sum = u64(0), term = b
  for bit in reverse 0..64 {
    sum ^= term & (0 -% ((a >> bit) & 1))
    term = (term >> 1) ^ (polynomial & (0 -% (term & 1)))
  }

  sum
}
