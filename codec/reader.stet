// Turns a checkpoint back into values.

import ./block
import ./frames
import ./header { Header }
import ./refusal { Misuse, Refusal }
import ./sample { Sample }
import ./sweep { Sweep }

pub unique type Reader<T: Sample> {
  input: frames.Reader,
  sweep: Sweep,
  // The current block, of which `taken` words have been handed out.
  words: List<u64> = [],
  taken: Size = 0,
  // A call that failed has lost its place in the sweep, so nothing can follow it.
  has_failed: Bool = false,
} where taken <= words.size <= block.max_misses

pub fn Reader.start<T: Sample, E>(source: fn() -> List<u8>? fails E) -> (Reader<T>, Header)
    fails E | Refusal {
  var input = frames.Reader.start(source)
  offset = input.offset()
  (contents, precision) = header.decode(input.next(source)) else fail Refusal.malformed(offset)
  if precision != T.precision { fail Refusal.wrong_precision(precision) }
  (Reader { input, sweep: Sweep.new(contents) }, contents)
}

// Fills `values` with the next ones of the sweep.
pub fn Reader.get<T: Sample, E>(edit self, edit values: [T], source: fn() -> List<u8>? fails E)
    fails E | Refusal | Misuse {
  if @has_failed { fail Misuse.earlier_call_failed }
  @has_failed = true
  var done: Size = 0
  while done < values.size {
    if @taken == @words.size { @read_block(source) }
    count = min(values.size - done, @words.size - @taken)
    is_exact = sample.from_words(@words[@taken..@taken + count], edit values[done..done + count])
    if not is_exact { fail Refusal.nan_would_change }
    @taken += count
    done += count
  }

  @has_failed = false
}

// Checks the frames that weren't asked for, and that nothing follows them.
pub fn Reader.finish<T: Sample, E>(edit self, source: fn() -> List<u8>? fails E)
    fails E | Refusal | Misuse {
  if @has_failed { fail Misuse.earlier_call_failed }
  while @sweep.next_block() is not none { _ = @input.next(source) }
  @input.finish(source)
}

fn Reader.read_block<T: Sample, E>(edit self, source: fn() -> List<u8>? fails E)
    fails E | Refusal | Misuse {
  claim if succeeds { @taken < @words.size }

  count = @sweep.next_block() else fail Misuse.too_many_values
  @taken = 0
  @words.truncate(count)
  @words.grow_to(count, 0)
  offset = @input.offset()
  if not block.decode(@input.next(source), T.precision.spare_bits, edit @words[..]) {
    fail Refusal.malformed(offset)
  }

  @sweep.predictor.to_values(edit @words[..])
}
