import random

// A symbol, or a package of two lighter items.
data Item { weight: Int, is_symbol: Bool }

// The package-merge algorithm, with a list for each level. Where several codes are equally short,
// this one decides a checkpoint's bytes.
fn plain_best(counts: Counts) -> CodeSizes {
  // A complete code needs two symbols, even if they aren't both used.
  by_count = List.filled_by(symbol_count, symbol => symbol).sorted_by(symbol => counts[symbol])
  coded = by_count.last_items(max(2, counts.count(count => count > 0)))
  leaves = coded.map(symbol => Item { weight: counts[symbol], is_symbol: true })

  var levels: List<List<Item>> = [leaves]
  for level in 1..max_code_size { levels.push(merge_with_packages(leaves, levels[level - 1])) }

  // A symbol's code has a bit for each level in which it's chosen.
  var sizes: CodeSizes = [0; symbol_count], chosen = 2 * coded.size - 2
  for level in reverse levels {
    chosen_symbols = level[..chosen].count(item => item.is_symbol)
    for symbol in coded[..chosen_symbols] { sizes[symbol] += 1 }
    chosen = 2 * (chosen - chosen_symbols)
  }

  sizes
}

// Pairs up the items of `below`, and merges those packages with the leaves, lightest first.
fn merge_with_packages(leaves: [Item], below: [Item]) -> List<Item> {
  var merged = List<Item>(), next: Size = 0
  for pair in 0..below.size / 2 {
    weight = below[2 * pair].weight + below[2 * pair + 1].weight
    while next < leaves.size and leaves[next].weight <= weight {
      merged.push(leaves[next])
      next += 1
    }

    merged.push(Item { weight, is_symbol: false })
  }

  merged.extend(leaves[next..])
  merged
}

test "the sizes are the plain version's, even with ties and codes at the limit" (seed: u64) {
  var rng = random.new(seed), counts: Counts = [0; symbol_count]
  (draws, range) = (rng.below(300), 1 + rng.below(17))
  for _ in 0..draws {
    counts[rng.below(symbol_count)] = u32(1 + rng.below(1 << rng.below(range)))
  }

  expect best(counts) == plain_best(counts)
}

test "so they are for any counts" (counts: Counts) { expect best(counts) == plain_best(counts) }

// Huffman's own algorithm: each merge of the two lightest adds a bit to all of their symbols.
fn plain_total_bits(counts: [Int]) -> Int {
  var weights = counts.filter(count => count > 0), total = 0
  while weights.size > 1 {
    weights.sort()
    merged = weights.remove(0) + weights.remove(0)
    weights.push(merged)
    total += merged
  }

  total
}

// Twelve symbols can't need a code that's over the limit.
test "the code is as short as Huffman's" (weights: [u8; 12]) {
  var counts = [u32(0); symbol_count]
  for i, weight in weights { counts[i * 5] = u32(weight) + 1 }
  var total = 0
  for symbol, size in best(counts) { total += Int(counts[symbol]) * size }
  expect total == plain_total_bits(counts.map(Int))
}

test "every symbol is counted, in and after the whole stretches" (seed: u64) {
  var rng = random.new(seed)
  symbols = List<Symbol>.filled_by(rng.below(5000), i => u8(64 - rng.below(1 + i / 40 % 65)))
  for symbol, count in count_each(symbols) { expect count == symbols.count(s => s == symbol) }
}
