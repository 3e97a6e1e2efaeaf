fn encoded(symbols: [Symbol]) -> List<u8> {
  var out = List<u8>()
  encode(symbols, edit out)
  out
}

fn decoded(input: [u8], count: Size) -> List<Symbol>? {
  var symbols = List<Symbol>.filled(count, 0)
  rest = try decode(input, edit symbols)
  expect rest.is_empty()
  symbols
}

// A table that begins with these bytes, and then lanes that are all empty.
fn head_of(start: [u8]) -> List<u8> { concat([start, List.filled(head_size - start.size, u8(0))]) }

test "the format, worked by hand" {
  // The symbol 2 has the code 0, and the symbols 0 and 3 have 10 and 11.
  expect encoded([2, 0, 2, 3, 2, 2, 2]) == head_of([0x02, 0x21]) + [0b00_11_0_01_0, 0]
}

test "decoding undoes encoding" (symbols: List<Symbol>) {
  bytes = encoded(symbols)
  expect decoded(bytes, symbols.size) == symbols
  expect bytes.size <= max_encoded_size(symbols.size)
}

test "the lanes, worked by hand" {
  // The symbol 0 has the code 0, and 1 and 2 have 10 and 11. The last lane has the two extra codes.
  symbols: List<Symbol> = [0, 0, 0, 0, 0, 1, 1, 1, 1, 2, 0, 0, 0, 0, 2, 0, 0, 0, 0, 0, 0, 1]
  var bytes = encoded(symbols)
  expect bytes[table_size..head_size] == [5, 0, 0, 0, 15, 0, 0, 0, 21, 0, 0, 0]
  expect bytes[head_size..] == [0b101_00000, 0b0_11_01_01_0, 0b000_11_000, 0b01_000]
  expect decoded(bytes, symbols.size) == symbols

  bytes[each(table_size..head_size)] ^= 1
  expect decoded(bytes, symbols.size) is none
}

test "every count comes back, wherever its lanes end" {
  symbols = List<Symbol>.filled_by(each(0..=61), i => u8(i * i % 11))
  expect decoded(encoded(symbols), symbols.size) == symbols
  for symbol, count in count_each(symbols) { expect count == symbols.count(s => s == symbol) }
}

test "any symbol can be the only one, or one of them all" {
  symbol = u8(each(0..symbol_count))
  alone = List<Symbol>.filled(9, symbol)
  expect decoded(encoded(alone), 9) == alone
  all = alone + List<Symbol>.filled_by(symbol_count, i => u8(i))
  expect decoded(encoded(all), all.size) == all
}

test "counts that double would make long codes, which are held to the limit" {
  var symbols = List<Symbol>()
  for symbol in 0..15 { symbols.grow_by(1 << symbol, u8(symbol)) }
  expect best_sizes(count_each(symbols)).max() == max_code_size
  expect decoded(encoded(symbols), symbols.size) == symbols
}

// Huffman's own algorithm: each merge of the two lightest adds a bit to all of their symbols.
fn plain_total_bits(counts: [Int]) -> Int {
  var weights = counts.filter(count => count > 0), total = 0
  while weights.size > 1 {
    weights.sort()
    merged = weights.remove(0) + weights.remove(0)
    weights.push(merged)
    total += merged
  }

  total
}

// Twelve symbols can't need a code that's over the limit.
test "the code is as short as Huffman's" (weights: [u8; 12]) {
  var counts = [0; symbol_count]
  for i, weight in weights { counts[i * 5] = Int(weight) + 1 }
  var total = 0
  for symbol, size in best_sizes(counts) { total += counts[symbol] * size }
  expect total == plain_total_bits(counts)
}

test "a table that isn't a complete code is refused" {
  expect decoded(head_of([0x11]) + [0], 1) == [0]
  expect decoded(head_of(each([], [0x01], [0x21], [0x11, 0x01], [0x11, 0x0c])) + [0], 1) is none
}

test "input that runs out is refused" {
  bytes = encoded([2, 0, 2, 3, 2, 2, 2])
  for size in 0..bytes.size { expect decoded(bytes[..size], 7) is none }
}
