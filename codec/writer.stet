// Turns values into a checkpoint: a frame for the header, and then a frame for each block.

import ./block
import ./frames
import ./header { Header }
import ./lorenzo { Past }
import ./refusal { Misuse }
import ./sample { Sample }
import ./sweep { Sweep }

pub type Writer<T: Sample> {
  output: frames.Writer,
  sweep: Sweep<T>,
  // The misses of the current block.
  misses: List<u64> = [],
  payload: List<u8> = [],
  // A call that failed may have sent part of a block, so nothing can follow it.
  has_failed: Bool = false,
}

pub fn Writer.start<T: Sample, E>(contents: Header, add: fn([u8]) fails E) -> Writer<T>
    fails E | Misuse {
  if contents.repeated_name() is some(name) { fail Misuse.repeated_name(name) }
  var output = frames.Writer.start(add)
  output.put(header.encode(contents, T.precision), add)
  Writer { output, sweep: Sweep.new(contents) }
}

// Takes the next values of the sweep, and sends each block that they complete.
pub fn Writer.put<T: Sample, E>(edit self, values: [T], add: fn([u8]) fails E) fails E | Misuse {
  if @has_failed { fail Misuse.earlier_call_failed }
  @has_failed = true
  var done: Size = 0
  while done < values.size {
    left = @sweep.resume() else fail Misuse.too_many_values
    portion = values[done..].first_items(left)
    @put_in_grid(portion, add)
    done += portion.size
  }

  @has_failed = false
}

// Fails unless the whole checkpoint has been sent.
pub fn Writer.finish(edit self) fails Misuse {
  if @has_failed { fail Misuse.earlier_call_failed }
  if @sweep.resume() is not none { fail Misuse.too_few_values }
}

fn Writer.put_in_grid<T: Sample, E>(edit self, values: [T], add: fn([u8]) fails E) fails E {
  start = @sweep.scan.position
  while @sweep.scan.position < start + values.size {
    (filled, size) = @sweep.place_in_block()
    end = min(size, filled + start + values.size - @sweep.scan.position)
    @misses.grow_to(size, 0)
    @sweep.scan.to_misses(
      Past { start, recent: values, saved: @sweep.saved },
      edit @misses[filled..end],
    )
    if end == size {
      @payload.clear()
      block.encode(edit @misses[..size], edit @payload)
      @output.put(@payload, add)
    }
  }

  lorenzo.save_plane(@sweep.scan.shape, start, values, edit @sweep.saved)
}
