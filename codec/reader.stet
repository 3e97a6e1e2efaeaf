// Turns a checkpoint back into values.

import ./block
import ./frames
import ./header { Header }
import ./lorenzo { Past }
import ./refusal { Misuse, Refusal }
import ./sample { Sample }
import ./sweep { Sweep }

pub unique type Reader<T: Sample> {
  input: frames.Reader,
  sweep: Sweep<T>,
  // The misses of the current block.
  misses: List<u64> = [],
  // A call that failed has lost its place in the sweep, so nothing can follow it.
  has_failed: Bool = false,
}

pub fn Reader.start<T: Sample, E>(source: fn() -> List<u8>? fails E) -> (Reader<T>, Header)
    fails E | Refusal {
  var input = frames.Reader.start(source)
  offset = input.offset()
  (contents, precision) = header.decode(input.next(source)) else fail Refusal.malformed(offset)
  if precision != T.precision { fail Refusal.wrong_precision(precision) }
  (Reader { input, sweep: Sweep.new(contents) }, contents)
}

// Fills `values` with the next ones of the sweep.
pub fn Reader.get<T: Sample, E>(edit self, edit values: [T], source: fn() -> List<u8>? fails E)
    fails E | Refusal | Misuse {
  if @has_failed { fail Misuse.earlier_call_failed }
  @has_failed = true
  var done: Size = 0
  while done < values.size {
    left = @sweep.resume() else fail Misuse.too_many_values
    end = min(values.size, done + left)
    start = @sweep.scan.position
    @restore(start, edit values[done..end], source)
    lorenzo.save_plane(@sweep.scan.shape, start, values[done..end], edit @sweep.saved)
    done = end
  }

  @has_failed = false
}

// Checks the frames that weren't asked for, and that nothing follows them.
pub fn Reader.finish<T: Sample, E>(edit self, source: fn() -> List<u8>? fails E)
    fails E | Refusal | Misuse {
  if @has_failed { fail Misuse.earlier_call_failed }
  @sweep.each_later_block(() => { _ = @input.next(source) })
  @input.finish(source)
}

// Fills what's left of `values`, which are the grid's from the position `start` on.
fn Reader.restore<T: Sample, E>(
  edit self,
  start: Size,
  edit values: [T],
  source: fn() -> List<u8>? fails E,
) fails E | Refusal {
  while @sweep.scan.position < start + values.size {
    (taken, size) = @sweep.place_in_block()
    if taken == 0 {
      @misses.grow_to(size, 0)
      offset = @input.offset()
      if not block.decode(@input.next(source), T.precision.spare_bits, edit @misses[..size]) {
        fail Refusal.malformed(offset)
      }
    }

    done = @sweep.scan.position - start
    count = min(min(size - taken, values.size - done), @sweep.scan.shape.plane_size())
    is_exact = values.edit_split(done, (edit recent, edit rest) => {
      past = Past { start, recent, saved: @sweep.saved }
      @sweep.scan.to_values(past, @misses[taken..taken + count], edit rest[..count])
    })

    if not is_exact { fail Refusal.nan_would_change }
  }
}
