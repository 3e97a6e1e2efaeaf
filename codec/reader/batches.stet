// Reads a grid's blocks a few at a time, and passes them to the decoder.

part of reader

// How many blocks are decoded at once. Each takes up to 400 KB, and it's little use to have more of
// them than a plane does.
fn batch_size(extents: Extents) -> Size { (extents.plane / block.max_misses).clamp(4, 8) }

// Fills what's left of `values`, which are the grid's from the position `start` on. It reads no
// block that they don't need, and a failure comes only after the values from before it.
fn Reader.restore<T: Sample, E>(
  edit self,
  start: Size,
  edit values: [T],
  source: fn() -> List<u8>? fails E,
) fails E | Refusal {
  // How many frames come before this grid's.
  spec earlier = old @input.passed - blocks_in(old @sweep.scan.position)

  proved require @has_failed and is_among(@sweep, start, values) and @is_in_step(earlier)
  proved require @sweep.scan.position < start + values.size
  claim @goes_on_from(old self)
  claim if succeeds {
    @sweep.scan.position == start + values.size and @is_in_step(earlier)
  }

  // Even if it fails, no value is handed over from a block that hasn't passed its checksums.
  claim are_untouched(values, old values, start, (@input.passed - earlier) * block.max_misses)

  // What it hands over without a failure has the grid's own bits, so no NaN was changed.
  claim every file: List<u8>, grid: List<u64> {
    if succeeds
        and @is_reading(file, earlier, T.precision, grid)
        and (old self).is_restoring(grid, start, old values) {
      @is_restoring(grid, start, values)
    }
  }

  (end, taken) = (start + values.size, @sweep.scan.position % block.max_misses)

  // An earlier call may have left a block under way.
  if taken > 0 {
    restore_alone(edit @sweep, @jobs[0].misses[taken..], start, edit values)
  }

  while @sweep.scan.position < end {
    invariant @goes_on_from(old self)
      and @is_in_step(earlier)
      and start <= @sweep.scan.position <= end
    invariant @sweep.scan.position == end or @sweep.scan.position % block.max_misses == 0
    invariant are_untouched(values, old values, start, @sweep.scan.position)

    decreases end - @sweep.scan.position

    @read_batch(start, edit values, source)
  }
}

// Reads as many of the next blocks as are decoded at once, and restores their values.
fn Reader.read_batch<T: Sample, E>(
  edit self,
  start: Size,
  edit values: [T],
  source: fn() -> List<u8>? fails E,
) fails E | Refusal {
  spec earlier = old @input.passed - blocks_in(old @sweep.scan.position)

  proved require @has_failed and needs_blocks(@sweep, 1, start, values) and @is_in_step(earlier)
  claim @goes_on_from(old self) and @input.passed >= old @input.passed
  claim if succeeds {
    @is_in_step(earlier)
      and @sweep.scan.position > old @sweep.scan.position
      and @sweep.scan.position
        == min((@input.passed - earlier) * block.max_misses, start + values.size)
  }

  claim are_untouched(values, old values, start, (@input.passed - earlier) * block.max_misses)
  claim every file: List<u8>, grid: List<u64> {
    if succeeds
        and @is_reading(file, earlier, T.precision, grid)
        and (old self).is_restoring(grid, start, old values) {
      @is_restoring(grid, start, values)
    }
  }

  count = @sweep.next_batch(start + values.size, batch_size(@sweep.scan.extents)).size()
  var found = List<Frame>()
  @input.find_several(count, edit found, source) catch failure {
    @restore_batch(found, start, edit values)
    fail failure
  }

  prove every file: List<u8>, grid: List<u64> {
    if @is_reading(file, earlier, T.precision, grid) {
      have_blocks(
        found, @input.input.arrived, T.precision, @sweep.scan.extents, grid, @sweep.scan.position,
      )
    }
  } by {
    found_have_blocks(
      @input,
      found,
      file,
      T.precision,
      @sweep.scan.extents,
      grid,
      @input.passed - earlier,
    )
  }

  @restore_batch(found, start, edit values)
  @input.release()
}

// Decodes the next blocks, and then turns their misses into values.
fn Reader.restore_batch<T: Sample>(edit self, found: [Frame], start: Size, edit values: [T])
    fails Refusal {
  proved require @has_failed and needs_blocks(@sweep, found.size, start, values)
  proved require every frame in found { @input.holds(frame) }
  proved require frames.are_in_a_row(found, @input.passed_to, @input.offset)
  claim if succeeds {
    @input.passed == old @input.passed + found.size and @input.passed_to == @input.offset
  }

  claim @input.passed >= old @input.passed
  claim are_untouched(
    values,
    old values,
    start,
    old @sweep.scan.position + (@input.passed - old @input.passed) * block.max_misses,
  )
  claim @sweep.scan.extents == old @sweep.scan.extents
  claim if succeeds {
    @sweep.scan.position
        == min(old @sweep.scan.position + found.size * block.max_misses, start + values.size)
      and keeps_block(@jobs, @sweep.scan)
  }

  // A grid's blocks give back its values bit for bit, unless their type can't hold those bits, as
  // a float can't a NaN's payload. Then the call fails, and it fails for no other reason.
  claim every grid: List<u64> {
    position = old @sweep.scan.position
    if has_restored(old @sweep, grid, start, old values)
        and have_blocks(
          found, @input.input.arrived, T.precision, @sweep.scan.extents, grid, position,
        ) {
      succeeds == can_hold<T>(
        grid,
        position,
        min(position + found.size * block.max_misses, start + values.size),
      ) and if succeeds { @is_restoring(grid, start, values) }
    }
  }

  (extents, first) = (copy @sweep.scan.extents, @sweep.scan.position)
  at_once = decoder.most_together(extents)
  is_shared = at_once > 1 and found.size > 1
  @jobs.grow_to(found.size, Job.new())
  decode_each(edit @jobs[..found.size], @input, found, extents, first, T.precision, is_shared)

  sound = @jobs[..found.size].find_where(job => job.refusal is not none) else found.size
  for k, frame in found[..sound] {
    invariant @input.passed == old @input.passed + k
    invariant @input.passed_to == if k < found.size { found[k].offset } else { @input.offset }

    @input.pass(frame)
  }

  var done: Size = 0
  while done < sound {
    invariant done <= sound and @sweep.scan.extents == extents
    invariant @sweep.scan.position == min(first + done * block.max_misses, start + values.size)
    invariant every grid: List<u64> {
      if has_restored(old @sweep, grid, start, old values)
          and have_blocks(found, @input.input.arrived, T.precision, extents, grid, first) {
        can_hold<T>(grid, first, @sweep.scan.position) and has_restored(@sweep, grid, start, values)
      }
    }

    decreases sound - done

    jobs = @jobs[done..min(done + at_once, sound)]
    if jobs.size == 1 {
      restore_alone(edit @sweep, jobs[0].misses, start, edit values)
    } else {
      restore_together(edit @sweep, jobs, start, edit values)
    }

    done += jobs.size
  }

  if sound < found.size and @jobs[sound].refusal is some(refusal) { fail copy refusal }
  if sound > 1 and @sweep.scan.position % block.max_misses != 0 { @jobs.swap(0, sound - 1) }
}
