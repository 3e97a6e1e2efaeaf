// The words that the writer's claims are in.

part of writer

spec fn keeps_block(jobs: [Job], scan: Scan) -> Bool {
  if is_in_block(scan) { jobs.size > 0 and jobs[0].is_at(scan.extents, scan.position) }
}

// It has its block's misses from before `position`, and room for the rest.
spec fn Job.is_at(self, extents: Extents, position: Int) -> Bool {
  @encoder.is_valid()
    and @encoder.size == block_size(extents, position)
    and @encoder.taken() == position % block.max_misses
}

// It's finished if its block ends at `end`, and otherwise it can go on from there.
spec fn Job.has_reached(self, extents: Extents, end: Int) -> Bool {
  if end % block.max_misses == 0 or end == extents.grid {
    @encoder.is_valid() and @encoder.is_finished()
  } else {
    not @encoder.is_finished() and @is_at(extents, end)
  }
}

// The misses that it has been given are this grid's, in the block that has `position`.
spec fn Job.is_of(self, extents: Extents, grid: [u64], position: Int) -> Bool {
  are_misses(@encoder.given, extents, grid, position / block.max_misses * block.max_misses)
}

// It can go on with this grid from where the scan is.
spec fn Job.follows<T: Sample>(self, scan: Scan, past: Past<T>, grid: [u64]) -> Bool {
  scan.follows(grid)
    and past.is_of(scan.extents, grid)
    and if is_in_block(scan) { @is_of(scan.extents, grid, scan.position) }
}
