// Turns a checkpoint back into values.

part proofs/reader

import ./block
import ./decoder {
  Job, are_untouched, decode_each, has_misses, has_restored, have_blocks, is_among, needs_blocks,
  restore_alone, restore_together,
}
import ./frames { Frame }
import ./header { MixedHeader }
import ./lorenzo { Extents, Scan, are_misses, are_words, can_hold }
import ./refusal { Misuse, Refusal }
import ./requesting { Answer, WouldRound }
import ./room { earned_room }
import ./sample { Precision, Sample }
import ./sweep { Sweep, block_count, block_size, blocks_in, is_in_block, misses_from }
import ./typed { Restored, ValueType }

pub unique type Reader {
  pub readonly input: frames.Reader,
  sweep: Sweep,
  pub readonly contents: ProofOnly<MixedHeader>,
  // The first has the block that's under way.
  jobs: List<Job> = [],
  // A call that failed has lost its place in the sweep, so nothing can follow it.
  pub readonly has_failed: Bool = false,
}
  // The sweep is in step with the grid.
  claim @has_failed or @sweep.is_saved() and keeps_block(@jobs, @sweep.scan)
  // The header and each block that has been started have passed their checksums.
  claim @has_failed or has_passed(@input, @sweep, @contents)

// All of each grid that has been started has been read.
pub spec fn Reader.is_between_grids(self) -> Bool {
  not @has_failed and @sweep.scan.values_left() == 0
}

// How many blocks are decoded at once. Each takes up to 400 KB, and it's little use to have more of
// them than a plane does.
fn batch_size(extents: Extents) -> Size { (extents.plane / block.max_misses).clamp(4, 8) }

// The checkpoint is either all in `whole`, or all to come from `source`. If there's an `only`
// width, all of the checkpoint has to have it.
pub fn Reader.start<E>(
  source: fn() -> List<u8>? fails E,
  whole: [u8]? = none,
  only: Precision? = none,
) -> (Reader, MixedHeader) fails E | Refusal {
  claim if succeeds {
    result.0.is_between_grids() and result.0.contents == result.1
  }

  claim if succeeds { result.0.input.input.whole == whole }

  var input = frames.Reader.start(source, whole)
  offset = input.offset
  (contents, common) = header.decode(input.next(source)) else fail Refusal.malformed(offset)
  if only is some(wanted) and common != wanted { fail Refusal.wrong_precision(wanted.other()) }
  (Reader { input, sweep: Sweep.new(contents.grids), contents: proof_only(contents) }, contents)
}

// Fills `values` with the next ones of the sweep.
pub fn Reader.get<T: Sample, E>(edit self, edit values: [T], source: fn() -> List<u8>? fails E)
    fails E | Refusal | Misuse {
  if @has_failed { fail Misuse.earlier_call_failed }
  @has_failed = true
  var done: Size = 0
  while done < values.size {
    decreases values.size - done

    left = @sweep.resume() else fail Misuse.too_many_values
    end = min(values.size, done + left)
    @get_in_grid(edit values[done..end], source)
    done = end
  }

  @has_failed = false
}

// Fills `values` from the grid that's under way, and keeps what its next portion will look back at.
fn Reader.get_in_grid<T: Sample, E>(edit self, edit values: [T], source: fn() -> List<u8>? fails E)
    fails E | Refusal {
  spec start = old @sweep.scan.position
  spec earlier = old @input.passed - blocks_in(start)

  proved require @has_failed and @sweep.is_saved() and @is_in_step(earlier)
  proved require 0 < values.size <= @sweep.scan.values_left()
  claim @goes_on_from(old self) and @sweep.saved.precision() == (old @sweep.saved).precision()
  claim if succeeds {
    @sweep.scan.position == start + values.size and @sweep.is_saved() and @is_in_step(earlier)
  }

  claim every file: List<u8>, grid: List<u64> {
    if succeeds
        and @sweep.saved.is_wide_enough(values)
        and @is_reading<T>(file, earlier, grid)
        and (old self).can_go_on(grid) {
      are_words(values, grid, start) and @can_go_on(grid)
    }
  }

  @restore(@sweep.scan.position, edit values, source)
  @sweep.scan.save_plane(values, edit @sweep.saved)
}

// Like `get`, where the grids needn't all have these values' width.
pub fn Reader.get_mixed<T: Sample, E>(
  edit self,
  edit values: [T],
  source: fn() -> List<u8>? fails E,
) fails E | Refusal | Misuse {
  if not @has_failed and not @sweep.has_width(values.size, T.precision) {
    @has_failed = true
    fail Refusal.wrong_precision(T.precision.other())
  }

  @get(edit values, source)
}

// Returns the whole of the next grid that has any values, or an empty list if there's none.
pub fn Reader.next_grid<T: Sample, E>(edit self, source: fn() -> List<u8>? fails E) -> List<T>
    fails E | Refusal {
  proved require @is_between_grids()
  claim if succeeds { @is_between_grids() }
  claim if succeeds and not old @sweep.waiting.is_empty() {
    result.size == @sweep.scan.extents.grid
  }

  claim @input.input.whole == old @input.input.whole

  // If the input goes on with a grid's blocks, it returns that grid bit for bit, or it fails.
  claim every file: List<u8>, grid: List<u64> {
    if succeeds and @is_reading<T>(file, old @input.passed, grid) { are_words(result, grid, 0) }
  }

  size = @sweep.resume() else return []
  @has_failed = true

  // New room is filled with the first value, since a caller's type needn't allow any that it didn't
  // save.
  word = match T.precision {
    :single => @first_word<u32, E>(source)
    :double => @first_word<u64, E>(source)
  }

  first = T.from_word(word)
  if first.to_word() != word { fail Refusal.nan_would_change }
  var values: List<T> = [first]
  while values.size < size {
    invariant @has_failed and @sweep.scan.extents.grid == size and @sweep.saved.size() == 0
    invariant @sweep.scan.position == values.size and keeps_block(@jobs, @sweep.scan)
    invariant @input.passed == old @input.passed + blocks_in(values.size)
    invariant every file: List<u8>, grid: List<u64> {
      if @is_reading<T>(file, old @input.passed, grid) { @is_restoring(grid, 0, values) }
    }

    decreases size - values.size

    // The list grows in place. If it were copied to a new one, the allocator might keep the old.
    room = earned_room(size, values.size)
    values.reserve_exact(room - values.size)
    values.grow_to(room, first)
    @restore(0, edit values[..], source)
  }

  @has_failed = false
  values
}

// Restores the first value of a grid that has just been started. B is the type of its bit patterns.
inline fn Reader.first_word<B: Sample, E>(edit self, source: fn() -> List<u8>? fails E) -> u64
    fails E | Refusal {
  var patterns = [B.from_word(0)]
  @restore(0, edit patterns, source)
  patterns[0].to_word()
}

// Returns the whole of the next grid, which has `size` values, as a type that has its width.
pub fn Reader.next_grid_as<E>(
  edit self,
  wanted: ValueType,
  size: Size,
  source: fn() -> List<u8>? fails E,
) -> Restored fails E | Refusal {
  proved require @is_between_grids()
  claim if succeeds { @is_between_grids() }
  claim @input.input.whole == old @input.input.whole

  match wanted {
    :f64 => :f64(if size == 0 { [] } else { @next_grid<F64, E>(source) })
    :f32 => :f32(if size == 0 { [] } else { @next_grid<F32, E>(source) })
    :u64 => :u64(if size == 0 { [] } else { @next_grid<u64, E>(source) })
    :u32 => :u32(if size == 0 { [] } else { @next_grid<u32, E>(source) })
  }
}

// Fills in answers from the next grid that has any values, and only checks the blocks after the
// last that they need. B is the type of the grid's bit patterns.
pub fn Reader.select_from_grid<B: Sample, E>(
  edit self,
  edit answers: [Answer],
  source: fn() -> List<u8>? fails E,
) fails E | Refusal | WouldRound {
  proved require @is_between_grids() and every answer in answers { answer.has_reached(0) }
  claim if succeeds { @is_between_grids() }
  claim @input.input.whole == old @input.input.whole

  // Each answer gets all of its range. If the input goes on with a grid's blocks, those values are
  // exactly that grid's, and at its own width bit for bit, whatever the other answers are.
  claim if succeeds {
    every k, answer in answers {
      answer.start == old answers[k].start
        and answer.end == old answers[k].end
        and answer.has_reached(answer.end)
    }
  }

  claim every file: List<u8>, grid: List<u64> {
    if succeeds and @is_reading<B>(file, old @input.passed, grid) {
      every answer in answers { answer.is_of(B.precision, grid) }
    }
  }

  size = @sweep.resume() else out_of_step()
  needed = requesting.values_needed(answers)
  if needed > size or @sweep.saved.precision() != B.precision { out_of_step() }
  @has_failed = true
  var buffer =
    List.filled(min(needed, batch_size(@sweep.scan.extents) * block.max_misses), B.from_word(0))
  while @sweep.scan.position < needed {
    invariant @has_failed and @sweep.scan.extents.grid == size and @sweep.is_saved()
    invariant @sweep.saved.precision() == B.precision
    invariant @is_in_step(old @input.passed) and has_passed(@input, @sweep, @contents)

    // Every answer keeps up with the sweep.
    invariant every k, answer in answers {
      answer.start == old answers[k].start
        and answer.end == old answers[k].end
        and answer.has_reached(@sweep.scan.position)
    }

    invariant every file: List<u8>, grid: List<u64> {
      if @is_reading<B>(file, old @input.passed, grid) {
        @can_go_on(grid) and every answer in answers { answer.is_of(B.precision, grid) }
      }
    }

    decreases needed - @sweep.scan.position

    start = @sweep.scan.position
    edit patterns = buffer.first_items(needed - start)
    @get_in_grid(edit patterns, source)
    requesting.offer_to_all(edit answers, start, patterns)
  }

  @skip_rest_of_grid(source)
  @has_failed = false
}

pub fn out_of_step() -> never {
  panic("the requests were checked against this grid's header")
}

// Checks the next grid that has any values, and decodes none of them. Returns how many bytes its
// frames take.
pub fn Reader.skip_grid<E>(edit self, source: fn() -> List<u8>? fails E) -> Size fails E | Refusal {
  proved require @is_between_grids()
  claim if succeeds {
    @is_between_grids() and result == @input.offset - old @input.offset
  }

  claim @input.input.whole == old @input.input.whole

  start = @input.offset
  _ = @sweep.resume()
  @has_failed = true
  @skip_rest_of_grid(source)
  @has_failed = false
  @input.offset - start
}

fn Reader.skip_rest_of_grid<E>(edit self, source: fn() -> List<u8>? fails E) fails E | Refusal {
  proved require @has_failed and has_passed(@input, @sweep, @contents)
  claim if succeeds {
    @sweep.scan.values_left() == 0 and has_passed(@input, @sweep, @contents)
  }

  claim @goes_on_from(old self) and @input.offset >= old @input.offset

  @input.skip(blocks_in(@sweep.scan.extents.grid) - blocks_in(@sweep.scan.position), source)
  @sweep.scan.jump_to_end()
}

// Checks the frames that weren't asked for, and that nothing follows them.
pub fn Reader.finish<E>(edit self, source: fn() -> List<u8>? fails E) fails E | Refusal {
  proved require not @has_failed
  claim @input.input.whole == old @input.input.whole

  // The input is exactly the header and all of its grids' blocks, and each passed its checksums.
  claim if succeeds {
    frames.sound_end(@input.input.arrived, 1 + block_count(@contents.grids)) == @input.input.size
  }

  // Nothing can follow this.
  @has_failed = true
  counts = @sweep.later_blocks()
  for grid, count in counts {
    invariant @input.passed == old @input.passed + counts[..grid].sum()

    @input.skip(count, source)
  }

  @input.finish(source)
}

// Fills what's left of `values`, which are the grid's from the position `start` on. It reads no
// block that they don't need, and a failure comes only after the values from before it.
fn Reader.restore<T: Sample, E>(
  edit self,
  start: Size,
  edit values: [T],
  source: fn() -> List<u8>? fails E,
) fails E | Refusal {
  // How many frames come before this grid's.
  spec earlier = old @input.passed - blocks_in(old @sweep.scan.position)

  proved require @has_failed and is_among(@sweep, start, values) and @is_in_step(earlier)
  proved require @sweep.scan.position < start + values.size
  claim @goes_on_from(old self)
  claim if succeeds {
    @sweep.scan.position == start + values.size and @is_in_step(earlier)
  }

  // Even if it fails, no value is handed over from a block that hasn't passed its checksums.
  claim are_untouched(values, old values, start, (@input.passed - earlier) * block.max_misses)

  // What it hands over without a failure has the grid's own bits, so no NaN was changed.
  claim every file: List<u8>, grid: List<u64> {
    if succeeds
        and @is_reading<T>(file, earlier, grid)
        and (old self).is_restoring(grid, start, old values) {
      @is_restoring(grid, start, values)
    }
  }

  (end, taken) = (start + values.size, @sweep.scan.position % block.max_misses)

  // An earlier call may have left a block under way.
  if taken > 0 {
    restore_alone(edit @sweep, @jobs[0].misses[taken..], start, edit values)
  }

  while @sweep.scan.position < end {
    invariant @goes_on_from(old self)
      and @is_in_step(earlier)
      and start <= @sweep.scan.position <= end
    invariant @sweep.scan.position == end or @sweep.scan.position % block.max_misses == 0
    invariant are_untouched(values, old values, start, @sweep.scan.position)

    decreases end - @sweep.scan.position

    @read_batch(start, edit values, source)
  }
}

// Reads as many of the next blocks as are decoded at once, and restores their values.
fn Reader.read_batch<T: Sample, E>(
  edit self,
  start: Size,
  edit values: [T],
  source: fn() -> List<u8>? fails E,
) fails E | Refusal {
  spec earlier = old @input.passed - blocks_in(old @sweep.scan.position)

  proved require @has_failed and needs_blocks(@sweep, 1, start, values) and @is_in_step(earlier)
  claim @goes_on_from(old self) and @input.passed >= old @input.passed
  claim if succeeds {
    @is_in_step(earlier)
      and @sweep.scan.position > old @sweep.scan.position
      and @sweep.scan.position
        == min((@input.passed - earlier) * block.max_misses, start + values.size)
  }

  claim are_untouched(values, old values, start, (@input.passed - earlier) * block.max_misses)
  claim every file: List<u8>, grid: List<u64> {
    if succeeds
        and @is_reading<T>(file, earlier, grid)
        and (old self).is_restoring(grid, start, old values) {
      @is_restoring(grid, start, values)
    }
  }

  count = @sweep.next_batch(start + values.size, batch_size(@sweep.scan.extents)).size()
  var found = List<Frame>()
  @input.find_several(count, edit found, source) catch failure {
    @restore_batch(found, start, edit values)
    fail failure
  }

  prove every file: List<u8>, grid: List<u64> {
    if @is_reading<T>(file, earlier, grid) {
      have_blocks(
        found, @input.input.arrived, T.precision, @sweep.scan.extents, grid, @sweep.scan.position,
      )
    }
  } by {
    found_have_blocks(
      @input,
      found,
      file,
      T.precision,
      @sweep.scan.extents,
      grid,
      @input.passed - earlier,
    )
  }

  @restore_batch(found, start, edit values)
  @input.release()
}

// Decodes the next blocks, and then turns their misses into values.
fn Reader.restore_batch<T: Sample>(edit self, found: [Frame], start: Size, edit values: [T])
    fails Refusal {
  proved require @has_failed and needs_blocks(@sweep, found.size, start, values)
  proved require every frame in found { @input.holds(frame) }
  proved require frames.are_in_a_row(found, @input.passed_to, @input.offset)
  claim if succeeds {
    @input.passed == old @input.passed + found.size and @input.passed_to == @input.offset
  }

  claim @input.passed >= old @input.passed
  claim are_untouched(
    values,
    old values,
    start,
    old @sweep.scan.position + (@input.passed - old @input.passed) * block.max_misses,
  )
  claim @sweep.scan.extents == old @sweep.scan.extents
  claim if succeeds {
    @sweep.scan.position
        == min(old @sweep.scan.position + found.size * block.max_misses, start + values.size)
      and keeps_block(@jobs, @sweep.scan)
  }

  // A grid's blocks give back its values bit for bit, unless their type can't hold those bits, as
  // a float can't a NaN's payload. Then the call fails, and it fails for no other reason.
  claim every grid: List<u64> {
    position = old @sweep.scan.position
    if has_restored(old @sweep, grid, start, old values)
        and have_blocks(
          found, @input.input.arrived, T.precision, @sweep.scan.extents, grid, position,
        ) {
      succeeds == can_hold<T>(
        grid,
        position,
        min(position + found.size * block.max_misses, start + values.size),
      ) and if succeeds { @is_restoring(grid, start, values) }
    }
  }

  (extents, first) = (copy @sweep.scan.extents, @sweep.scan.position)
  at_once = decoder.most_together(extents)
  is_shared = at_once > 1 and found.size > 1
  @jobs.grow_to(found.size, Job.new())
  decode_each(edit @jobs[..found.size], @input, found, extents, first, T.precision, is_shared)

  sound = @jobs[..found.size].find_where(job => job.refusal is not none) else found.size
  for k, frame in found[..sound] {
    invariant @input.passed == old @input.passed + k
    invariant @input.passed_to == if k < found.size { found[k].offset } else { @input.offset }

    @input.pass(frame)
  }

  var done: Size = 0
  while done < sound {
    invariant done <= sound and @sweep.scan.extents == extents
    invariant @sweep.scan.position == min(first + done * block.max_misses, start + values.size)
    invariant every grid: List<u64> {
      if has_restored(old @sweep, grid, start, old values)
          and have_blocks(found, @input.input.arrived, T.precision, extents, grid, first) {
        can_hold<T>(grid, first, @sweep.scan.position) and has_restored(@sweep, grid, start, values)
      }
    }

    decreases sound - done

    jobs = @jobs[done..min(done + at_once, sound)]
    if jobs.size == 1 {
      restore_alone(edit @sweep, jobs[0].misses, start, edit values)
    } else {
      restore_together(edit @sweep, jobs, start, edit values)
    }

    done += jobs.size
  }

  if sound < found.size and @jobs[sound].refusal is some(refusal) { fail copy refusal }
  if sound > 1 and @sweep.scan.position % block.max_misses != 0 { @jobs.swap(0, sound - 1) }
}
