// Chooses how many bits the Huffman code for each symbol has.

import masks
import cpu/simd512

// A symbol is the length of a miss.
pub type Symbol = u8 where it <= 64

pub const symbol_count = 65
pub const max_symbols = 1 << 16

// This keeps the decoder's table in the fastest cache, and fits five codes in one load.
pub const max_code_size = 11

pub type CodeSize = u8 where it <= max_code_size
pub type CodeSizes = [CodeSize; symbol_count]

pub type Counts = [u32; symbol_count]

// A block's lengths are close together, so a pass in vectors for each of them is quicker than one
// plain pass for them all.
pub simd fn count_each(symbols: [Symbol]) -> Counts {
  require symbols.size <= max_symbols
  claim every symbol in symbols { result[symbol] > 0 }

  simd512.enable()
  var counts: Counts = [0; symbol_count]
  whole = symbols.size / 256 * 256
  for part in 0..whole.ceil_div(2048) {
    invariant every i in 0..min(2048 * part, whole) { counts[symbols[i]] > 0 }

    count_stretch(symbols[2048 * part..min(2048 * part + 2048, whole)], edit counts)
  }

  for i in whole..symbols.size { add_to(edit counts[symbols[i]], 1) }

  counts
}

inline fn count_stretch(stretch: [Symbol], edit counts: Counts) {
  require stretch.size <= 2048, stretch.size % 256 == 0
  claim every symbol in 0..symbol_count { counts[symbol] >= old counts[symbol] }
  claim every symbol in stretch { counts[symbol] > 0 }

  var least: Symbol = 64, most: Symbol = 0
  for i, symbol in stretch {
    invariant every j in 0..i { least <= stretch[j] <= most }

    (least, most) = (min(least, symbol), max(most, symbol))
  }

  for symbol in least..most + 1 { add_to(edit counts[symbol], count_of(stretch, symbol)) }
}

inline fn count_of(stretch: [Symbol], symbol: u8) -> Size {
  require stretch.size <= 2048, stretch.size % 256 == 0
  claim result > 0 or every other in stretch { other != symbol }

  var count: Size = 0
  for group in 0..stretch.size / 256 {
    invariant count <= 256 * group
      and (count > 0 or every i in 0..256 * group { stretch[i] != symbol })

    for row in 0..4 {
      invariant count <= 256 * group + 64 * row
      invariant count > 0 or every i in 0..256 * group + 64 * row { stretch[i] != symbol }

      at = 256 * group + 64 * row
      found = masks.bitmask_x64(k => stretch[at + k] == symbol)
      count += found.count_ones()
    }
  }

  count
}

inline fn add_to(edit total: u32, count: Int) {
  total = u32.of(i128(total) + count) else panic("no count is more than max_symbols")
}

// A level has each symbol once, and at most as many packages.
const level_size = 2 * symbol_count

// This is heavier than any item, and ends a list of weights.
const end_mark = 1 << 50

// Returns the code sizes that take the fewest bits in all, by the package-merge algorithm of
// Larmore and Hirschberg.
pub simd fn best(counts: Counts) -> CodeSizes {
  simd512.enable()

  // A complete code needs two symbols, even if they aren't both used.
  coded = max(2, counts.count(count => count > 0))
  by_count = sorted_by(counts)
  symbols = by_count[symbol_count - coded..]
  var leaves = [end_mark; level_size]
  for i, symbol in symbols { leaves[i] = counts[symbol] }

  // Each level merges the leaves with pairs of the items of the level below, lightest first.
  // `leaves_in[level][n]` is how many of its first n items are leaves.
  var items = copy leaves, size = coded, leaves_in = [[u8(0); level_size + 1]; max_code_size]
  for n in 0..=coded { leaves_in[0][n] = u8(n) }
  for level in 1..max_code_size {
    var packages = [end_mark; level_size]
    for pair in 0..size / 2 { packages[pair] = items[2 * pair] + items[2 * pair + 1] }
    size = coded + size / 2

    var leaf = 0
    for n in 0..size {
      (leaf_weight, package_weight) = (leaves[leaf], packages[n - leaf])
      items[n] = min(leaf_weight, package_weight)
      leaf += Int(leaf_weight <= package_weight)
      leaves_in[level][n + 1] = u8(leaf)
    }
  }

  // A symbol's code has a bit for each level in which it's chosen.
  var by_rank = [u8(0); symbol_count], chosen = 2 * coded - 2
  for level in reverse 0..max_code_size {
    chosen_leaves =
      leaves_in[level].get(chosen) else panic("a level has room for all that's chosen")
    for rank in 0..symbol_count { by_rank[rank] += u8(rank < chosen_leaves) }
    chosen = 2 * (chosen - chosen_leaves)
  }

  var sizes: CodeSizes = [0; symbol_count]
  for rank, symbol in symbols { sizes[symbol] = by_rank[rank] }
  sizes
}

// Sorts the symbols by a number for each, and keeps those with equal numbers in their order. A
// symbol's place is how many go before it, which vectors count without a branch.
pub inline fn sorted_by(numbers: [u32; symbol_count]) -> [Symbol; symbol_count] {
  var keys = [u32(0); 64], sorted: [Symbol; symbol_count] = [0; symbol_count]
  for symbol in 0..64 { keys[symbol] = numbers[symbol] }
  for symbol, number in numbers {
    lower = masks.bitmask_x64(k => keys[k] < number)
    equal = masks.bitmask_x64(k => keys[k] == number)
    earlier = if symbol < 64 { (u64(1) << symbol) - 1 } else { u64.max_value() }
    sorted[(lower | (equal & earlier)).count_ones() + Int(numbers[64] < number)] = u8(symbol)
  }

  sorted
}
