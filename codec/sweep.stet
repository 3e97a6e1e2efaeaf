// Goes through a checkpoint's grids a block at a time, in the same way for writing and reading.

import ./block
import ./header { Header }
import ./lorenzo { Predictor }
import ./shape { Shape }

pub type Sweep {
  // The grids that haven't been started, with the next one last.
  waiting: List<Shape>,
  left_in_grid: Size = 0,
  pub predictor: Predictor = Predictor.new(Shape { nx: 0, ny: 0, nz: 0 }),
}

pub fn Sweep.new(header: Header) -> Sweep {
  Sweep { waiting: header.grids.map(grid => grid.shape).reversed() }
}

// Moves on to the next block, and returns how many values it has, or none if there are no more.
// Every block is full, except perhaps for a grid's last.
pub fn Sweep.next_block(edit self) -> Size? {
  claim if result is some(count) { 1 <= count <= block.max_misses }

  while @left_in_grid == 0 {
    shape = try @waiting.pop()
    @left_in_grid = shape.size()
    @predictor = Predictor.new(shape)
  }

  count = min(@left_in_grid, block.max_misses)
  @left_in_grid -= count
  count
}
