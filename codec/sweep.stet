// Goes through a checkpoint's grids, in the same way for writing and reading. Each is cut into
// blocks, which are full, except perhaps for its last.

import ./block
import ./header { MixedGridInfo }
import ./lorenzo { Extents, Plane, Scan }
import ./sample { Precision }
import ./shape { Shape }

pub type Sweep {
  // The grids that have values and haven't been started, with the next one last.
  pub readonly waiting: List<Waiting>,
  pub scan: Scan = Scan.finished(),
  // The last plane's worth of values from this grid's earlier portions, at the grid's width.
  pub saved: Plane = :doubles([]),
}

pub data Waiting { extents: Extents, precision: Precision }

// How many blocks a checkpoint with these grids has.
pub spec fn block_count(grids: [MixedGridInfo]) -> Int {
  grids.sum(grid => grid.shape.size().ceil_div(block.max_misses))
}

// How many of those haven't been started.
pub spec fn Sweep.blocks_left(self) -> Int {
  blocks_in(@scan.extents.grid)
    - blocks_in(@scan.position)
    + @waiting.sum(grid => blocks_in(grid.extents.grid))
}

pub fn Sweep.new(grids: [MixedGridInfo]) -> Sweep {
  claim result.blocks_left() == block_count(grids) and result.scan.values_left() == 0

  waiting = grids.filter_map(grid => Waiting {
    extents: try Extents.of(grid.shape),
    precision: grid.precision,
  })

  Sweep { waiting: waiting.reversed() }
}

// Starts the next grid if this one has ended, and returns how many values are left in it. Returns
// none if there are no more grids.
pub fn Sweep.resume(edit self) -> Size? {
  claim if result is some(left) { left == @scan.values_left() > 0 }
  claim @blocks_left() == (old self).blocks_left()
  claim if old @scan.values_left() == 0 and result is not none {
    @scan.position == 0 and @saved.size() == 0 and every grid: List<u64> { @scan.follows(grid) }
  } else {
    identical(self, old self)
  }

  if @scan.values_left() == 0 {
    grid = try @waiting.pop()
    @scan = Scan.new(grid.extents)
    @saved.clear(grid.precision)
  }

  @scan.values_left()
}

// Starts the header's next grid, which has this shape, and returns its size. Returns none if it's
// empty, since it then has no blocks to go through.
pub inline fn Sweep.start_grid(edit self, shape: Shape) -> Size? {
  if shape.size() == 0 { none } else { @resume() }
}

// Whether the next `count` values are all in grids of this width, as far as there are any grids.
pub fn Sweep.has_width(self, count: Size, precision: Precision) -> Bool {
  if min(count, @scan.values_left()) > 0 and @saved.precision() != precision { return false }
  var beyond = count - @scan.values_left()
  for grid in reverse @waiting {
    if beyond <= 0 { break }
    if grid.precision != precision { return false }
    beyond -= grid.extents.grid
  }

  true
}

pub spec fn Sweep.is_saved(self) -> Bool { @scan.extents.are_saved(@scan.position, @saved.size()) }

// Whether the scan has begun a block and not ended it.
pub spec fn is_in_block(scan: Scan) -> Bool {
  scan.position % block.max_misses != 0 and scan.values_left() > 0
}

// How many values are in the block that has this position.
pub spec fn block_size(extents: Extents, position: Int) -> Int {
  min(extents.grid - position / block.max_misses * block.max_misses, block.max_misses)
}

// The misses of a grid's block that begins at this position.
pub spec fn misses_from(position: Int, extents: Extents, grid: [u64]) -> [u64] {
  opaque

  claim result.size == max(min(extents.grid - position, block.max_misses), 0)
  claim lorenzo.are_misses(result, extents, grid, position)

  range_list(0, max(min(extents.grid - position, block.max_misses), 0))
    .map(i => lorenzo.miss_at(extents, grid, position + i))
}

// Blocks that are worked on together. The first and the last may be only partly in it.
pub type Batch { pub readonly start: Size, pub readonly end: Size } where start < end

// Returns what comes next, up to the position `end`, in no more than `most` blocks.
pub fn Sweep.next_batch(self, end: Size, most: Size) -> Batch {
  require @scan.position < end, 1 <= most <= 64
  claim result.start == @scan.position and result.end <= end
  claim result.end == end or result.end % block.max_misses == 0

  start = @scan.position
  Batch { start, end: min(end, (start / block.max_misses + most) * block.max_misses) }
}

// How many blocks it has.
pub fn Batch.size(self) -> Size { blocks_in(@end) - @start / block.max_misses }

// The position at which its `k`th block begins, or at which it ends, if `k` is its size.
pub fn Batch.bound(self, k: Size) -> Size {
  require k <= @size()

  ((@start / block.max_misses + k) * block.max_misses).clamp(@start, @end)
}

// How many blocks haven't been started, in each grid that's left.
pub fn Sweep.later_blocks(self) -> List<Size> {
  claim result.sum() == @blocks_left()

  var counts = @waiting.map(grid => blocks_in(grid.extents.grid))
  counts.push(blocks_in(@scan.extents.grid) - blocks_in(@scan.position))
  counts
}

pub fn blocks_in(values: Size) -> Size { values.ceil_div(block.max_misses) }
