// Turns a checkpoint back into values.

import parallel
import ./block
import ./frames { Frame }
import ./header { Header }
import ./lorenzo { Extents, Past, Scan, Stretch }
import ./refusal { Misuse, Refusal }
import ./room
import ./sample { Sample }
import ./sweep { Sweep }

pub unique type Reader<T: Sample> {
  input: frames.Reader,
  sweep: Sweep<T>,
  // The first has the block that's under way.
  jobs: List<Job> = [],
  // A call that failed has lost its place in the sweep, so nothing can follow it.
  has_failed: Bool = false,
}

// One core's block.
type Job { misses: List<u64> = [], stretch: Stretch = Stretch.new(), refusal: Refusal? = none }

// How many blocks are decoded at once. Each takes up to 400 KB, and it's little use to have more of
// them than a plane does.
fn batch_size(extents: Extents) -> Size { (extents.plane / block.max_misses).clamp(4, 8) }

// A row that's longer than this takes too long to sum up and skip.
const max_shared_row = block.max_misses / 4

// The checkpoint is either all in `whole`, or all to come from `source`.
pub fn Reader.start<T: Sample, E>(
  source: fn() -> List<u8>? fails E,
  whole: [u8]? = none,
) -> (Reader<T>, Header) fails E | Refusal {
  var input = frames.Reader.start(source, whole)
  offset = input.offset
  (contents, precision) = header.decode(input.next(source)) else fail Refusal.malformed(offset)
  if precision != T.precision { fail Refusal.wrong_precision(precision) }
  (Reader { input, sweep: Sweep.new(contents) }, contents)
}

// Fills `values` with the next ones of the sweep.
pub fn Reader.get<T: Sample, E>(edit self, edit values: [T], source: fn() -> List<u8>? fails E)
    fails E | Refusal | Misuse {
  if @has_failed { fail Misuse.earlier_call_failed }
  @has_failed = true
  var done: Size = 0
  while done < values.size {
    left = @sweep.resume() else fail Misuse.too_many_values
    end = min(values.size, done + left)
    start = @sweep.scan.position
    @restore(start, edit values[done..end], source)
    @sweep.scan.save_plane(values[done..end], edit @sweep.saved)
    done = end
  }

  @has_failed = false
}

// Returns the whole of the next grid that has any values, or an empty list if there's none.
pub fn Reader.next_grid<T: Sample, E>(edit self, source: fn() -> List<u8>? fails E) -> List<T>
    fails E | Refusal {
  size = @sweep.resume() else return []

  var values = List<T>()
  while values.size < size {
    room.grow(edit values, earned_room(size, values.size), T.from_word(0), T.precision.bits / 8)
    @restore(0, edit values[..], source)
  }

  values
}

// How many values a grid has room for before any have arrived.
const first_room = 4 * block.max_misses

// How many of a grid's values to make room for, once some have arrived. The steps are counted back
// from its size, so that no more than a third of the grid is ever moved.
fn earned_room(size: Size, arrived: Size) -> Size {
  require arrived < size
  claim arrived < result <= size

  // A header can't claim memory by itself, and nor can bytes that aren't this grid's.
  claim result <= max(4 * arrived, 65_536)

  var earned = size
  while earned > max(4 * arrived, first_room) {
    decreases earned

    earned = earned.ceil_div(4)
  }

  earned
}

// Checks the frames that weren't asked for, and that nothing follows them.
pub fn Reader.finish<T: Sample, E>(edit self, source: fn() -> List<u8>? fails E)
    fails E | Refusal | Misuse {
  if @has_failed { fail Misuse.earlier_call_failed }
  @sweep.each_later_block(() => { _ = @input.next(source) })
  @input.finish(source)
}

// Fills what's left of `values`, which are the grid's from the position `start` on. It reads no
// block that they don't need, and a failure comes only after the values from before it.
fn Reader.restore<T: Sample, E>(
  edit self,
  start: Size,
  edit values: [T],
  source: fn() -> List<u8>? fails E,
) fails E | Refusal {
  // An earlier call may have left a block under way.
  taken = @sweep.scan.position % block.max_misses
  if taken > 0 {
    if @jobs.is_empty() or @jobs[0].misses.size < taken {
      panic("a block that's under way is kept")
    }

    restore_alone(edit @sweep, @jobs[0].misses[taken..], start, edit values)
  }

  while @sweep.scan.position < start + values.size {
    var found = List<Frame>()
    for _ in 0..@sweep.next_batch(start + values.size, batch_size(@sweep.scan.extents)).size() {
      invariant every frame in found { @input.holds(frame) }

      spec before = @input.input.arrived
      frame = @input.find(source) catch failure {
        proof frames.found_stay(before, @input.input.arrived, found)
        @restore_batch(found, start, edit values)
        fail failure
      }

      proof frames.found_stay(before, @input.input.arrived, found)
      found.push(frame)
    }

    @restore_batch(found, start, edit values)
    @input.release()
  }
}

// Decodes the next blocks, and then turns their misses into values.
fn Reader.restore_batch<T: Sample>(edit self, found: [Frame], start: Size, edit values: [T])
    fails Refusal {
  proved require every frame in found { @input.holds(frame) }

  (extents, first) = (copy @sweep.scan.extents, @sweep.scan.position)

  // Blocks can only be restored side by side if none is in the plane before another.
  at_once = if extents.row > max_shared_row { 1 } else { max(extents.plane / block.max_misses, 1) }
  @jobs.grow_to(found.size, Job {})
  @jobs[..found.size].parallel_each((k, edit job) => {
    position = first + k * block.max_misses
    if position >= extents.grid { panic("a batch stays in its grid") }
    job.decode(
      @input,
      found[k],
      min(extents.grid - position, block.max_misses),
      T.precision.spare_bits,
    )
    if at_once > 1 and found.size > 1 { job.stretch.sum_up(extents, position, job.misses) }
  })

  sound = @jobs[..found.size].find_where(job => job.refusal is not none) else found.size
  for jobs in @jobs[..sound].chunks(at_once) {
    if jobs.size == 1 {
      restore_alone(edit @sweep, jobs[0].misses, start, edit values)
    } else {
      restore_together(edit @sweep, jobs, start, edit values)
    }
  }

  if sound < found.size and @jobs[sound].refusal is some(refusal) { fail copy refusal }
  if sound > 1 and @sweep.scan.position % block.max_misses != 0 { @jobs.swap(0, sound - 1) }
}

fn Job.decode(edit self, input: frames.Reader, frame: Frame, count: Size, min_shift: block.Shift) {
  require count <= block.max_misses
  proved require input.holds(frame)

  @misses.truncate(count)
  @misses.grow_to(count, 0)
  @refusal = {
    is_block = input.open(frame, payload => block.decode(payload, min_shift, edit @misses[..]))
    if is_block { none } else { some(Refusal.malformed(frame.offset)) }
  } catch refusal {
    some(refusal)
  }
}

// How many of `values` the scan has passed, if they begin at the position `start`.
fn filled<T: Sample>(scan: Scan, start: Size, values: [T]) -> Size {
  claim result <= values.size

  if not (start <= scan.position <= start + values.size) { panic("the scan is among the values") }
  scan.position - start
}

// Turns the next misses into values, as far as there's room for them.
fn restore_alone<T: Sample>(edit sweep: Sweep<T>, misses: [u64], start: Size, edit values: [T])
    fails Refusal {
  for plane in misses.chunks(sweep.scan.extents.plane) {
    done = filled(sweep.scan, start, values)
    run = plane.first_items(values.size - done)
    is_exact = values.edit_split(done, (edit recent, edit rest) => {
      sweep.scan.to_values(Past { start, recent, saved: sweep.saved }, run, edit rest[..run.size])
    })

    if not is_exact { fail Refusal.nan_would_change }
    if done + run.size == values.size { return }
  }
}

// Does that for several blocks at once. Each core's scan skips the blocks before its own.
fn restore_together<T: Sample>(edit sweep: Sweep<T>, jobs: [Job], start: Size, edit values: [T])
    fails Refusal {
  var scans = List<Scan?>.filled(jobs.size, none)
  values.edit_split(filled(sweep.scan, start, values), (edit recent, edit rest) => {
    if (jobs.size - 1) * block.max_misses >= rest.size { panic("each block is needed") }
    past = Past { start, recent, saved: sweep.saved }
    parallel.each_index(jobs.size, k => {
      var scan = copy sweep.scan
      for earlier in jobs[..k] { scan.skip(earlier.stretch) }
      edit part = rest.chunk_up_to(k, block.max_misses)
      misses = jobs[k].misses.slice(0, part.size) else panic("only a grid's last block is short")
      if scan.to_values(past, misses, edit part) { scans[k] = scan }
    })
  })

  for scan in take scans { sweep.scan = scan else fail Refusal.nan_would_change }
}
