// Turns a checkpoint back into values. This file starts and finishes one, and hands out its values
// in portions. The parts in reader/ have the other ways to go through it, and the batches of blocks
// that they all read.

part reader/batches, reader/selecting, reader/whole_grids, proofs/reader

import ./answering { Answer, WouldRound }
import ./block
import ./decoder {
  Job, are_untouched, decode_each, has_misses, has_restored, have_blocks, is_among, needs_blocks,
  restore_alone, restore_together,
}
import ./frames { Frame }
import ./header { MixedGridInfo, MixedHeader }
import ./lorenzo { Extents, Scan, are_misses, are_words, can_hold }
import ./refusal { Misuse, Refusal, WidthRefusal }
import ./room { earned_room }
import ./sample { Precision, Sample }
import ./shape { Shape }
import ./sweep { Sweep, block_count, block_size, blocks_in, is_in_block, misses_from }
import ./typed { Restored, ValueType }

pub unique type Reader {
  pub readonly input: frames.Reader,
  sweep: Sweep,
  pub readonly contents: ProofOnly<MixedHeader>,
  // The first has the block that's under way. They're kept for every grid (see room.stet).
  jobs: List<Job> = [],
  // A call that failed has lost its place in the sweep, so nothing can follow it.
  pub readonly has_failed: Bool = false,
}
  // The sweep is in step with the grid.
  claim @has_failed or @sweep.is_saved() and keeps_block(@jobs, @sweep.scan)
  // The header and each block that has been started have passed their checksums.
  claim @has_failed or has_passed(@input, @sweep, @contents)

// All of each grid that has been started has been read.
pub spec fn Reader.is_between_grids(self) -> Bool {
  not @has_failed and @sweep.scan.values_left() == 0
}

// The checkpoint is either all in `whole`, or all to come from `source`. If there's an `only`
// width, all of the checkpoint has to have it.
pub fn Reader.start<E>(
  source: fn() -> List<u8>? fails E,
  whole: [u8]? = none,
  only: Precision? = none,
) -> (Reader, MixedHeader) fails E | Refusal {
  claim if succeeds {
    result.0.is_between_grids() and result.0.contents == result.1
  }

  claim if succeeds { result.0.input.input.whole == whole }

  var input = frames.Reader.start(source, whole)
  offset = input.offset
  (contents, common) = header.decode(input.next(source)) else fail Refusal.malformed(offset)
  if only is some(wanted) and common != wanted { fail Refusal.wrong_precision(wanted.other()) }
  (Reader { input, sweep: Sweep.new(contents.grids), contents: proof_only(contents) }, contents)
}

// Fills `values` with the next ones of the sweep.
pub fn Reader.get<T: Sample, E>(edit self, edit values: [T], source: fn() -> List<u8>? fails E)
    fails E | Refusal | Misuse {
  if @has_failed { fail Misuse.earlier_call_failed }
  @has_failed = true
  var done: Size = 0
  while done < values.size {
    decreases values.size - done

    left = @sweep.resume() else fail Misuse.too_many_values
    end = min(values.size, done + left)
    @get_in_grid(edit values[done..end], source)
    done = end
  }

  @has_failed = false
}

// Fills `values` from the grid that's under way, and keeps what its next portion will look back at.
fn Reader.get_in_grid<T: Sample, E>(edit self, edit values: [T], source: fn() -> List<u8>? fails E)
    fails E | Refusal {
  spec start = old @sweep.scan.position
  spec earlier = old @input.passed - blocks_in(start)

  proved require @has_failed and @sweep.is_saved() and @is_in_step(earlier)
  proved require 0 < values.size <= @sweep.scan.values_left()
  claim @goes_on_from(old self) and @sweep.saved.precision() == (old @sweep.saved).precision()
  claim if succeeds {
    @sweep.scan.position == start + values.size and @sweep.is_saved() and @is_in_step(earlier)
  }

  claim every file: List<u8>, grid: List<u64> {
    if succeeds
        and @sweep.saved.is_wide_enough(values)
        and @is_reading(file, earlier, T.precision, grid)
        and (old self).can_go_on(grid) {
      are_words(values, grid, start) and @can_go_on(grid)
    }
  }

  @restore(@sweep.scan.position, edit values, source)
  @sweep.scan.save_plane(values, edit @sweep.saved)
}

// Like `get`, where the grids needn't all have these values' width.
pub fn Reader.get_mixed<T: Sample, E>(
  edit self,
  edit values: [T],
  source: fn() -> List<u8>? fails E,
) fails E | Refusal | Misuse {
  if not @has_failed and not @sweep.has_width(values.size, T.precision) {
    @has_failed = true
    fail Refusal.wrong_precision(T.precision.other())
  }

  @get(edit values, source)
}

// Checks the frames that weren't asked for, and that nothing follows them.
pub fn Reader.finish<E>(edit self, source: fn() -> List<u8>? fails E) fails E | Refusal {
  proved require not @has_failed
  claim @input.input.whole == old @input.input.whole

  // The input is exactly the header and all of its grids' blocks, and each passed its checksums.
  claim if succeeds {
    frames.sound_end(@input.input.arrived, 1 + block_count(@contents.grids)) == @input.input.size
  }

  // Nothing can follow this.
  @has_failed = true
  counts = @sweep.later_blocks()
  for grid, count in counts {
    invariant @input.passed == old @input.passed + counts[..grid].sum()

    @input.skip(count, source)
  }

  @input.finish(source)
}
