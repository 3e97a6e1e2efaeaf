// The words that the reader's claims are in.

part of reader

spec fn has_passed(input: frames.Reader, progress: Sweep, contents: MixedHeader) -> Bool {
  input.passed_to == input.offset
    and input.passed == 1 + block_count(contents.grids) - progress.blocks_left()
}

spec fn keeps_block(jobs: [Job], scan: Scan) -> Bool {
  if is_in_block(scan) {
    jobs.size > 0 and jobs[0].misses.size == block_size(scan.extents, scan.position)
  }
}

spec fn keeps_misses(jobs: [Job], scan: Scan, grid: [u64]) -> Bool {
  if is_in_block(scan) {
    jobs.size > 0
      and are_misses(
        jobs[0].misses,
        scan.extents,
        grid,
        scan.position / block.max_misses * block.max_misses,
      )
  }
}

// After its first `earlier` frames, the file has a sound one for each block of this grid.
spec fn has_grid(
  file: [u8],
  earlier: Int,
  precision: Precision,
  extents: Extents,
  grid: [u64],
) -> Bool {
  opaque

  every k in 0..blocks_in(extents.grid) {
    frames.payload_of(file, earlier + k) is some(payload)
      and block.is_block(
        payload,
        precision.spare_bits,
        misses_from(k * block.max_misses, extents, grid),
      )
  }
}

proof fn found_have_blocks(
  input: frames.Reader,
  found: [Frame],
  file: [u8],
  precision: Precision,
  extents: Extents,
  grid: [u64],
  blocks: Int,
) {
  require input.input.arrived.is_prefix_of(file),
    has_grid(file, input.passed - blocks, precision, extents, grid)
  require frames.are_in_a_row(found, input.passed_to, input.offset),
    every frame in found { input.holds(frame) }
  require 0 <= blocks <= blocks_in(extents.grid) - found.size
  claim have_blocks(found, input.input.arrived, precision, extents, grid, blocks * block.max_misses)

  prove every k, frame in found {
    has_misses(
      frame,
      input.input.arrived,
      precision.spare_bits,
      misses_from((blocks + k) * block.max_misses, extents, grid),
    )
  } by {
    frames.found_are_next(input, found, file, k)
  }
}

spec fn Reader.is_restoring<T: Sample>(self, grid: [u64], start: Int, values: [T]) -> Bool {
  has_restored(@sweep, grid, start, values) and keeps_misses(@jobs, @sweep.scan, grid)
}

// It has all that it needs to restore this grid's next portion.
spec fn Reader.can_go_on(self, grid: [u64]) -> Bool {
  @sweep.scan.follows(grid)
    and @sweep.saved.is_of(@sweep.scan.extents, grid, @sweep.scan.position)
    and keeps_misses(@jobs, @sweep.scan, grid)
}

// What has arrived is the start of this file, which has this grid after its first `earlier` frames.
spec fn Reader.is_reading(
  self,
  file: [u8],
  earlier: Int,
  precision: Precision,
  grid: [u64],
) -> Bool {
  @input.input.arrived.is_prefix_of(file)
    and has_grid(file, earlier, precision, @sweep.scan.extents, grid)
}

// It has only gone further in the same grid of the same input.
spec fn Reader.goes_on_from(self, before: Reader) -> Bool {
  @sweep.scan.extents == before.sweep.scan.extents
    and @input.input.whole == before.input.input.whole
    and before.input.input.arrived.is_prefix_of(@input.input.arrived)
}

// Its frames and its block under way are in step with the scan.
spec fn Reader.is_in_step(self, earlier: Int) -> Bool {
  keeps_block(@jobs, @sweep.scan)
    and @input.passed_to == @input.offset
    and @input.passed - earlier == blocks_in(@sweep.scan.position)
}
