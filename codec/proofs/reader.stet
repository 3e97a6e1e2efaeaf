// The words that the reader's claims are in.

part of reader

spec fn has_passed(input: frames.Reader, progress: Sweep, contents: MixedHeader) -> Bool {
  input.passed_to == input.offset
    and input.passed == 1 + block_count(contents.grids) - progress.blocks_left()
}

spec fn keeps_block(jobs: [Job], scan: Scan) -> Bool {
  if is_in_block(scan) {
    jobs.size > 0 and jobs[0].misses.size == block_size(scan.extents, scan.position)
  }
}

spec fn keeps_misses(jobs: [Job], scan: Scan, grid: [u64]) -> Bool {
  if is_in_block(scan) {
    jobs.size > 0
      and are_misses(
        jobs[0].misses,
        scan.extents,
        grid,
        scan.position / block.max_misses * block.max_misses,
      )
  }
}

// After its first `earlier` frames, the file has a sound one for each block of this grid.
spec fn has_grid(
  file: [u8],
  earlier: Int,
  precision: Precision,
  extents: Extents,
  grid: [u64],
) -> Bool {
  opaque

  every k in 0..blocks_in(extents.grid) {
    frames.payload_of(file, earlier + k) is some(payload)
      and block.is_block(
        payload,
        precision.spare_bits,
        misses_from(k * block.max_misses, extents, grid),
      )
  }
}

proof fn found_have_blocks(
  input: frames.Reader,
  found: [Frame],
  file: [u8],
  precision: Precision,
  extents: Extents,
  grid: [u64],
  blocks: Int,
) {
  require input.input.arrived.is_prefix_of(file),
    has_grid(file, input.passed - blocks, precision, extents, grid)
  require frames.are_in_a_row(found, input.passed_to, input.offset),
    every frame in found { input.holds(frame) }
  require 0 <= blocks <= blocks_in(extents.grid) - found.size
  claim have_blocks(found, input.input.arrived, precision, extents, grid, blocks * block.max_misses)

  prove every k, frame in found {
    has_misses(
      frame,
      input.input.arrived,
      precision.spare_bits,
      misses_from((blocks + k) * block.max_misses, extents, grid),
    )
  } by {
    frames.found_are_next(input, found, file, k)
  }
}

spec fn Reader.is_restoring<T: Sample>(self, grid: [u64], start: Int, values: [T]) -> Bool {
  has_restored(@sweep, grid, start, values) and keeps_misses(@jobs, @sweep.scan, grid)
}

// It has all that it needs to restore this grid's next portion.
spec fn Reader.can_go_on(self, grid: [u64]) -> Bool {
  @sweep.scan.follows(grid)
    and @sweep.saved.is_of(@sweep.scan.extents, grid, @sweep.scan.position)
    and keeps_misses(@jobs, @sweep.scan, grid)
}

// What has arrived is the start of this file, which has this grid after its first `earlier` frames.
spec fn Reader.is_reading<T: Sample>(self, file: [u8], earlier: Int, grid: [u64]) -> Bool {
  @input.input.arrived.is_prefix_of(file)
    and has_grid(file, earlier, T.precision, @sweep.scan.extents, grid)
}

// It has only gone further in the same grid of the same input.
spec fn Reader.goes_on_from(self, before: Reader) -> Bool {
  @sweep.scan.extents == before.sweep.scan.extents
    and @input.input.whole == before.input.input.whole
    and before.input.input.arrived.is_prefix_of(@input.input.arrived)
}

// Its frames and its block under way are in step with the scan.
spec fn Reader.is_in_step(self, earlier: Int) -> Bool {
  keeps_block(@jobs, @sweep.scan)
    and @input.passed_to == @input.offset
    and @input.passed - earlier == blocks_in(@sweep.scan.position)
}

// These values are the grid's from `start` on, and the sweep is among them or at their end.
spec fn is_among<T: Sample>(sweep: Sweep, start: Int, values: [T]) -> Bool {
  start <= sweep.scan.position <= start + values.size <= sweep.scan.extents.grid
    and sweep.scan.extents.are_saved(start, sweep.saved.size())
}

// The values from the position `end` on are as they were.
spec fn are_untouched<T: Sample>(values: [T], before: [T], start: Int, end: Int) -> Bool {
  values.size == before.size
    and every i in max(end - start, 0)..values.size { identical(values[i], before[i]) }
}

// The sweep is at the start of a block, and the values reach into the last of `count` blocks.
spec fn needs_blocks<T: Sample>(sweep: Sweep, count: Int, start: Int, values: [T]) -> Bool {
  is_among(sweep, start, values)
    and sweep.scan.position % block.max_misses == 0
    and sweep.scan.position + max(count - 1, 0) * block.max_misses < start + values.size
}

// The job has the whole block at `position`, and its sums if it's to be restored beside others.
spec fn Job.has_block(self, extents: Extents, position: Int, is_shared: Bool) -> Bool {
  @misses.size == min(extents.grid - position, block.max_misses)
    and if is_shared { @stretch.size == @misses.size }
}

// The frames are sound, and have this grid's blocks from the position `first` on.
spec fn have_blocks(
  found: [Frame],
  bytes: [u8],
  precision: Precision,
  extents: Extents,
  grid: [u64],
  first: Int,
) -> Bool {
  every k, frame in found {
    has_misses(
      frame,
      bytes,
      precision.spare_bits,
      misses_from(first + k * block.max_misses, extents, grid),
    )
  }
}

spec fn has_misses(frame: Frame, bytes: [u8], min_shift: block.Shift, misses: [u64]) -> Bool {
  frames.is_sound(bytes, frame.offset, frame.end())
    and block.is_block(frame.payload(bytes), min_shift, misses)
}

// It has this grid's misses from `position` on, and their sums if it's to be restored beside
// others.
spec fn Job.is_of(self, extents: Extents, grid: [u64], position: Int, is_shared: Bool) -> Bool {
  @refusal is none
    and are_misses(@misses, extents, grid, position)
    and if is_shared { @stretch.is_of(extents, grid, position) }
}

spec fn Job.refuses_damage(self, input: frames.Reader, frame: Frame) -> Bool {
  @refusal is not none or frames.is_sound(input.input.arrived, frame.offset, frame.end())
}

// The sweep has restored this grid so far, and `values` has what it has passed since `start`.
spec fn has_restored<T: Sample>(progress: Sweep, grid: [u64], start: Int, values: [T]) -> Bool {
  progress.scan.follows(grid)
    and progress.saved.is_of(progress.scan.extents, grid, start)
    and 0 <= progress.scan.position - start <= values.size
    and are_words(values[..progress.scan.position - start], grid, start)
}

// The jobs have this grid's blocks from the position `first` on, and their sums.
spec fn are_blocks_of(jobs: [Job], extents: Extents, grid: [u64], first: Int) -> Bool {
  every k, job in jobs { job.is_of(extents, grid, first + k * block.max_misses, true) }
}

// The jobs have the scan's next blocks, of which none is in the plane before another.
spec fn can_share(jobs: [Job], scan: Scan) -> Bool {
  0 < jobs.size * block.max_misses <= scan.extents.plane
    and scan.extents.row < scan.extents.grid
    and every k, job in jobs {
      job.has_block(scan.extents, scan.position + k * block.max_misses, true)
    }
}
