import random
import ./code_sizes { Counts, symbol_count }

// Returns the symbol whose code starts the pattern, if a whole code does.
fn plain_first(sizes: CodeSizes, pattern: Int, width: Int) -> Int? {
  var code = 0
  for size in 1..=width {
    for symbol in 0..symbol_count {
      if sizes[symbol] != size { continue }
      if code == pattern >> (width - size) { return symbol }
      code += 1
    }

    code *= 2
  }

  none
}

test "each entry has at least one code, and only those that its pattern starts with" {
  var rng = random.new(u64(each(0..6))), counts: Counts = [0; symbol_count]
  for _ in 0..1 << rng.below(8) { counts[rng.below(symbol_count)] = u32(1) << rng.below(14) }
  sizes = code_sizes.best(counts)
  var lookup = Lookup.new()
  lookup.fill(Code.of(sizes) else panic("the best code is complete"))
  for pattern in 0..1 << max_code_size {
    entry = lookup.get(u64(pattern) << (64 - max_code_size))
    var width = max_code_size
    for symbol in entry.symbols.le_bytes()[..entry.count] {
      expect plain_first(sizes, pattern % (1 << width), width) == Int(symbol)
      width -= sizes[symbol]
    }

    expect entry.count >= 1 and entry.size == max_code_size - width
  }
}
