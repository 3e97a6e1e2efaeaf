// The words that the decoder's claims are in.

part of decoder

// These values are the grid's from `start` on, and the sweep is among them or at their end.
pub spec fn is_among<T: Sample>(sweep: Sweep, start: Int, values: [T]) -> Bool {
  start <= sweep.scan.position <= start + values.size <= sweep.scan.extents.grid
    and sweep.scan.extents.are_saved(start, sweep.saved.size())
}

// The values from the position `end` on are as they were.
pub spec fn are_untouched<T: Sample>(values: [T], before: [T], start: Int, end: Int) -> Bool {
  values.size == before.size
    and every i in max(end - start, 0)..values.size { identical(values[i], before[i]) }
}

// The sweep is at the start of a block, and the values reach into the last of `count` blocks.
pub spec fn needs_blocks<T: Sample>(sweep: Sweep, count: Int, start: Int, values: [T]) -> Bool {
  is_among(sweep, start, values)
    and sweep.scan.position % block.max_misses == 0
    and sweep.scan.position + max(count - 1, 0) * block.max_misses < start + values.size
}

// The job has the whole block at `position`, and its sums if it's to be restored beside others.
spec fn Job.has_block(self, extents: Extents, position: Int, is_shared: Bool) -> Bool {
  @misses.size == min(extents.grid - position, block.max_misses)
    and if is_shared { @stretch.size == @misses.size }
}

// The frames are sound, and have this grid's blocks from the position `first` on.
pub spec fn have_blocks(
  found: [Frame],
  bytes: [u8],
  precision: Precision,
  extents: Extents,
  grid: [u64],
  first: Int,
) -> Bool {
  every k, frame in found {
    has_misses(
      frame,
      bytes,
      precision.spare_bits,
      misses_from(first + k * block.max_misses, extents, grid),
    )
  }
}

pub spec fn has_misses(frame: Frame, bytes: [u8], min_shift: block.Shift, misses: [u64]) -> Bool {
  frames.is_sound(bytes, frame.offset, frame.end())
    and block.is_block(frame.payload(bytes), min_shift, misses)
}

// It has this grid's misses from `position` on, and their sums if it's to be restored beside
// others.
spec fn Job.is_of(self, extents: Extents, grid: [u64], position: Int, is_shared: Bool) -> Bool {
  @refusal is none
    and are_misses(@misses, extents, grid, position)
    and if is_shared { @stretch.is_of(extents, grid, position) }
}

spec fn Job.refuses_damage(self, input: frames.Reader, frame: Frame) -> Bool {
  @refusal is not none or frames.is_sound(input.input.arrived, frame.offset, frame.end())
}

// The sweep has restored this grid so far, and `values` has what it has passed since `start`.
pub spec fn has_restored<T: Sample>(progress: Sweep, grid: [u64], start: Int, values: [T]) -> Bool {
  progress.scan.follows(grid)
    and progress.saved.is_of(progress.scan.extents, grid, start)
    and 0 <= progress.scan.position - start <= values.size
    and are_words(values[..progress.scan.position - start], grid, start)
}

// The jobs have this grid's blocks from the position `first` on, and their sums.
spec fn are_blocks_of(jobs: [Job], extents: Extents, grid: [u64], first: Int) -> Bool {
  every k, job in jobs { job.is_of(extents, grid, first + k * block.max_misses, true) }
}

// The jobs have the scan's next blocks, of which none is in the plane before another.
spec fn can_share(jobs: [Job], scan: Scan) -> Bool {
  0 < jobs.size * block.max_misses <= scan.extents.plane
    and scan.extents.row < scan.extents.grid
    and every k, job in jobs {
      job.has_block(scan.extents, scan.position + k * block.max_misses, true)
    }
}
