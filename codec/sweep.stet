// Goes through a checkpoint's grids, in the same way for writing and reading. Each is cut into
// blocks, which are full, except perhaps for its last.

import ./block
import ./header { Header }
import ./lorenzo { Scan }
import ./sample { Sample }
import ./shape { Shape }

pub type Sweep<T: Sample> {
  // The grids that have values and haven't been started, with the next one last.
  waiting: List<Shape>,
  pub scan: Scan = Scan.finished(),
  // The last plane's worth of values from this grid's earlier portions.
  pub saved: List<T> = [],
}

pub fn Sweep.new<T: Sample>(header: Header) -> Sweep<T> {
  Sweep {
    waiting: header.grids.map(grid => grid.shape).filter(shape => shape.size() > 0).reversed(),
  }
}

// Starts the next grid if this one has ended, and returns how many values are left in it. Returns
// none if there are no more grids.
pub fn Sweep.resume<T: Sample>(edit self) -> Size? {
  if @scan.values_left() == 0 {
    @scan = Scan.new(try @waiting.pop())
    @saved.clear()
  }

  @scan.values_left()
}

// Cuts what comes next into at most `most` blocks or parts of blocks, which stop at the position
// `end`. Returns where each begins, and where the last ends.
pub fn Sweep.next_batch(self, end: Size, most: Size) -> List<Size> {
  var bounds: List<Size> = [@scan.position], position = @scan.position
  while position < end and bounds.size <= most {
    position = min(end, (position / block.max_misses + 1) * block.max_misses)
    bounds.push(position)
  }

  bounds
}

// Calls `visit` once for each block that hasn't been started.
pub fn Sweep.each_later_block<T: Sample, E>(self, visit: fn() fails E) fails E {
  for _ in @scan.position.ceil_div(block.max_misses)..@scan.shape.size()
      .ceil_div(block.max_misses) {
    visit()
  }

  for shape in @waiting {
    for _ in 0..shape.size().ceil_div(block.max_misses) { visit() }
  }
}
