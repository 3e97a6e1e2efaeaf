// What the calls that restore whole checkpoints share, whatever their widths.

part of magma

// A checkpoint's grids by name. V is the type of one grid's values.
type HeldGrids<V: Owned> = Map<Text, HeldGrid<V>>

// Its values are none once they've been taken.
data HeldGrid<V: Owned> { shape: Shape, values: V? }

// Returns the grid of this name, unless it has been taken or has another shape.
fn untaken_grid<V: Owned>(grids: HeldGrids<V>, name: Str, expected: Shape) -> edit HeldGrid<V>
    fails Refusal {
  edit grid = grids.get(name) else fail Refusal.no_such_grid(name)
  if grid.values is none { fail Refusal.no_such_grid(name) }
  if grid.shape != expected { fail Refusal.wrong_shape(name, grid.shape) }
  grid
}
