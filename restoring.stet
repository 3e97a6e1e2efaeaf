// What the calls that restore whole checkpoints share, whatever their widths.

part of magma

// A checkpoint's grids by name. V is the type of one grid's values.
type HeldGrids<V: Owned> = Map<Text, HeldGrid<V>>

// Its values are none once they've been taken.
data HeldGrid<V: Owned> { shape: Shape, values: V? }

// Returns the grid of this name, unless it has been taken or has another shape.
fn untaken_grid<V: Owned>(grids: HeldGrids<V>, name: Str, expected: Shape) -> edit HeldGrid<V>
    fails Refusal {
  edit grid = grids.get(name) else fail Refusal.no_such_grid(name)
  if grid.values is none { fail Refusal.no_such_grid(name) }
  if grid.shape != expected { fail Refusal.wrong_shape(name, grid.shape) }
  grid
}

// Restores each of the header's grids by calling `next_grid`, and then checks the checkpoint's end.
inline fn read_grids<G: AnyGridInfo, V: Owned, E>(
  edit reader: Reader,
  listed: [G],
  source: fn() -> List<u8>? fails E,
  max_values: Size,
  next_grid: fn(edit Reader, G, fn() -> List<u8>? fails E) -> V fails E | Refusal,
) -> HeldGrids<V> fails E | Refusal {
  proved require reader.is_between_grids()
  claim if succeeds and old reader.input.input.whole is some(bytes) {
    frames.sound_end(bytes, 1 + sweep.block_count(old reader.contents.grids)) == bytes.size
  }

  check_limit(listed.map(grid => grid.grid_shape().size()), max_values)
  var grids = HeldGrids<V>()
  for grid in listed {
    // Each call reads one whole grid, and leaves the reader in the same checkpoint.
    invariant reader.is_between_grids() and reader.input.input.whole == old reader.input.input.whole
    invariant reader.contents == old reader.contents

    values = next_grid(edit reader, grid, source)
    grids[grid.grid_name()] = HeldGrid { shape: grid.grid_shape(), values }
  }

  reader.finish(source)
  grids
}

// Fails if these counts of values come to more than `max_values`.
fn check_limit(counts: [Size], max_values: Size) fails Refusal {
  claim succeeds == (counts.sum() <= max_values)

  var allowed = max_values
  for count in counts {
    allowed = Size.of(allowed - count) else fail Refusal.too_large(max_values)
  }
}
