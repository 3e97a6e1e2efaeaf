// Turns values into a checkpoint: a frame for the header, and then a frame for each block.

import ./block
import ./frames
import ./header { Header }
import ./refusal { Misuse }
import ./sample { Sample }
import ./sweep { Sweep }

pub type Writer<T: Sample> {
  output: frames.Writer,
  sweep: Sweep,
  // The current block, of which `filled` words have been given.
  words: List<u64> = [],
  filled: Size = 0,
  payload: List<u8> = [],
  // A call that failed may have sent part of a block, so nothing can follow it.
  has_failed: Bool = false,
} where filled <= words.size <= block.max_misses

pub fn Writer.start<T: Sample, E>(contents: Header, add: fn([u8]) fails E) -> Writer<T>
    fails E | Misuse {
  if contents.repeated_name() is some(name) { fail Misuse.repeated_name(name) }
  var output = frames.Writer.start(add)
  output.put(header.encode(contents, T.precision), add)
  Writer { output, sweep: Sweep.new(contents) }
}

// Takes the next values of the sweep, and sends each block that they complete.
pub fn Writer.put<T: Sample, E>(edit self, values: [T], add: fn([u8]) fails E) fails E | Misuse {
  if @has_failed { fail Misuse.earlier_call_failed }
  @has_failed = true
  var done: Size = 0
  while done < values.size {
    if @filled == @words.size { @begin_block() }
    count = min(values.size - done, @words.size - @filled)
    sample.to_words(values[done..done + count], edit @words[@filled..@filled + count])
    @filled += count
    done += count
    if @filled == @words.size { @send_block(add) }
  }

  @has_failed = false
}

// Fails unless the whole checkpoint has been sent.
pub fn Writer.finish(edit self) fails Misuse {
  if @has_failed { fail Misuse.earlier_call_failed }
  if @filled < @words.size or @sweep.next_block() is not none { fail Misuse.too_few_values }
}

fn Writer.begin_block(edit self) fails Misuse {
  claim if succeeds { @filled < @words.size }

  count = @sweep.next_block() else fail Misuse.too_many_values
  @filled = 0
  @words.truncate(count)
  @words.grow_to(count, 0)
}

fn Writer.send_block<T: Sample, E>(edit self, add: fn([u8]) fails E) fails E {
  @sweep.predictor.to_misses(edit @words[..])
  @payload.clear()
  block.encode(edit @words[..], edit @payload)
  @output.put(@payload, add)
}
