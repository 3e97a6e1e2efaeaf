import random

fn encoded(symbols: [Symbol]) -> List<u8> {
  var out = List<u8>()
  encode(symbols, edit out)
  out
}

fn decoded(input: [u8], count: Size) -> List<u8>? {
  var symbols = List.filled(count, u8(0))
  rest = try decode(input, edit symbols)
  expect rest.is_empty()
  symbols
}

// A table that begins with these bytes, and then lanes that are all empty.
fn head_of(start: [u8]) -> List<u8> { concat([start, List.filled(head_size - start.size, u8(0))]) }

test "the format, worked by hand" {
  // The symbol 2 has the code 0, and the symbols 0 and 3 have 10 and 11.
  expect encoded([2, 0, 2, 3, 2, 2, 2]) == head_of([0x02, 0x21]) + [0b00_11_0_01_0, 0]
}

test "decoding undoes encoding" (symbols: List<Symbol>) {
  bytes = encoded(symbols)
  expect decoded(bytes, symbols.size) == symbols
  expect bytes.size <= max_encoded_size(symbols.size)
}

test "the lanes, worked by hand" {
  // The symbol 0 has the code 0, and 1 and 2 have 10 and 11. The last lane has the two extra codes.
  symbols: List<Symbol> = [0, 0, 0, 0, 0, 1, 1, 1, 1, 2, 0, 0, 0, 0, 2, 0, 0, 0, 0, 0, 0, 1]
  var bytes = encoded(symbols)
  expect bytes[table_size..head_size] == [5, 0, 0, 0, 15, 0, 0, 0, 21, 0, 0, 0]
  expect bytes[head_size..] == [0b101_00000, 0b0_11_01_01_0, 0b000_11_000, 0b01_000]
  expect decoded(bytes, symbols.size) == symbols

  bytes[each(table_size..head_size)] ^= 1
  expect decoded(bytes, symbols.size) is none
}

test "every count comes back, wherever its lanes end" {
  symbols = List<Symbol>.filled_by(each(0..=61), i => u8(i * i % 11))
  expect decoded(encoded(symbols), symbols.size) == symbols
  for symbol, count in code_sizes.count_each(symbols) {
    expect count == symbols.count(s => s == symbol)
  }
}

test "any symbol can be the only one, or one of them all" {
  symbol = u8(each(0..symbol_count))
  alone = List<Symbol>.filled(9, symbol)
  expect decoded(encoded(alone), 9) == alone
  all = alone + List<Symbol>.filled_by(symbol_count, i => u8(i))
  expect decoded(encoded(all), all.size) == all
}

test "counts that double would make long codes, which are held to the limit" {
  var symbols = List<Symbol>()
  for symbol in 0..15 { symbols.grow_by(1 << symbol, u8(symbol)) }
  expect code_sizes.best(code_sizes.count_each(symbols)).max() == max_code_size
  expect decoded(encoded(symbols), symbols.size) == symbols
}

test "a table that isn't a complete code is refused" {
  expect decoded(head_of([0x11]) + [0], 1) == [0]
  expect decoded(head_of(each([], [0x01], [0x21], [0x11, 0x01], [0x11, 0x0c])) + [0], 1) is none
}

test "input that runs out is refused" {
  bytes = encoded([2, 0, 2, 3, 2, 2, 2])
  for size in 0..bytes.size { expect decoded(bytes[..size], 7) is none }
}

// The format, one bit at a time.
fn plain_encoded(symbols: [Symbol]) -> List<u8> {
  sizes = code_sizes.best(code_sizes.count_each(symbols))
  var codes = [0; symbol_count], next = 0
  for size in 1..=max_code_size {
    for symbol in 0..symbol_count {
      if sizes[symbol] == size { (codes[symbol], next) = (next, next + 1) }
    }

    next *= 2
  }

  var out = List.filled(table_size, u8(0)), stream = List<u8>()
  for symbol, size in sizes { out[symbol / 2] |= size << (symbol % 2 * 4) }
  for lane in 1..4 {
    out.put_le32(u32(symbols[..symbols.size / 20 * 5 * lane].sum(symbol => Int(sizes[symbol]))))
  }

  for symbol in symbols {
    for bit in reverse 0..Int(sizes[symbol]) { stream.push(u8((codes[symbol] >> bit) & 1)) }
  }

  for i, bit in stream {
    if i % 8 == 0 { out.push(0) }
    out[out.size - 1] |= bit << (i % 8)
  }

  out
}

// Stretches that are constant, skewed or even, so that the lanes go at different speeds.
fn varied_symbols(seed: u64) -> List<Symbol> {
  var rng = random.new(seed), symbols = List<Symbol>()
  for _ in 0..1 + rng.below(5) {
    (top, kind) = (64 - rng.below(2) * rng.below(65), rng.below(3))
    for _ in 0..rng.below(1200) {
      drop = [0, rng.next().trailing_zeros(), rng.below(65)][kind]
      symbols.push(u8((top - drop).floor_mod(65)))
    }
  }

  symbols
}

test "long runs of symbols match the plain version, and come back" (seed: u64) {
  symbols = varied_symbols(seed)
  bytes = encoded(symbols)
  expect bytes == plain_encoded(symbols)
  expect decoded(bytes, symbols.size) == symbols
}

test "a damaged stream is refused, or gives symbols that have codes" (
  seed: u64,
  at: u16,
  byte: u8,
) {
  symbols = varied_symbols(seed)
  var bytes = encoded(symbols), found = List.filled(symbols.size, u8(0))
  bytes[table_size + Int(at) % (bytes.size - table_size)] = byte
  sizes = read_sizes(bytes) else panic("the table wasn't touched")
  if decode(bytes, edit found) is some(rest) {
    expect found.all(symbol => sizes[symbol] > 0)
    expect found.sum(symbol => Int(sizes[symbol])).ceil_div(8) == bytes.size - head_size - rest.size
  }
}
