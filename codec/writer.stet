// Turns values into a checkpoint: a frame for the header, and then a frame for each block.

import ./block
import ./frames
import ./header { Header }
import ./lorenzo { Past, Scan }
import ./refusal { Misuse }
import ./sample { Sample }
import ./sweep { Sweep }

pub type Writer<T: Sample> {
  output: frames.Writer,
  sweep: Sweep<T>,
  // The first has the block that's under way.
  jobs: List<Job> = [],
  // A call that failed may have sent part of a block, so nothing can follow it.
  has_failed: Bool = false,
}

// One core's block, and its scan as it left it.
type Job { scan: Scan = Scan.finished(), misses: List<u64> = [], payload: List<u8> = [] }

pub fn Writer.start<T: Sample, E>(contents: Header, add: fn([u8]) fails E) -> Writer<T>
    fails E | Misuse {
  if contents.repeated_name() is some(name) { fail Misuse.repeated_name(name) }
  var output = frames.Writer.start(add)
  output.put(header.encode(contents, T.precision), add)
  Writer { output, sweep: Sweep.new(contents) }
}

// Takes the next values of the sweep, and sends each block that they complete.
pub fn Writer.put<T: Sample, E>(edit self, values: [T], add: fn([u8]) fails E) fails E | Misuse {
  if @has_failed { fail Misuse.earlier_call_failed }
  @has_failed = true
  var done: Size = 0
  while done < values.size {
    left = @sweep.resume() else fail Misuse.too_many_values
    portion = values[done..].first_items(left)
    @put_in_grid(portion, add)
    done += portion.size
  }

  @has_failed = false
}

// Fails unless the whole checkpoint has been sent.
pub fn Writer.finish(edit self) fails Misuse {
  if @has_failed { fail Misuse.earlier_call_failed }
  if @sweep.resume() is not none { fail Misuse.too_few_values }
}

fn Writer.put_in_grid<T: Sample, E>(edit self, values: [T], add: fn([u8]) fails E) fails E {
  start = @sweep.scan.position
  while @sweep.scan.position < start + values.size {
    bounds = @sweep.next_batch(start + values.size)
    @jobs.grow_to(bounds.size - 1, Job {})
    past = Past { start, recent: values, saved: @sweep.saved }
    finished = encode_batch(edit @sweep.scan, past, bounds, edit @jobs[..bounds.size - 1])
    for job in @jobs[..finished] { @output.put(job.payload, add) }
    if 0 < finished < bounds.size - 1 { @jobs.swap(0, finished) }
  }

  lorenzo.save_plane(@sweep.scan.shape, start, values, edit @sweep.saved)
}

// Gives each job the misses between two bounds. Returns how many jobs have all of their block, and
// so have encoded it.
fn encode_batch<T: Sample>(
  edit scan: Scan,
  past: Past<T>,
  bounds: [Size],
  edit jobs: [Job],
) -> Size {
  require bounds.size == jobs.size + 1 >= 2

  end = bounds[jobs.size]
  finished = jobs.size - Int(end % block.max_misses != 0 and end < scan.shape.size())

  // With very long rows, it would take a job longer to find its place than to do its own block.
  is_shared = jobs.size > 1 and scan.memory() <= block.max_misses
  if not is_shared {
    for k, edit job in jobs { predict(edit scan, past, bounds[k + 1], edit job.misses) }
  }

  if finished == 0 { return 0 }
  jobs.parallel_each((k, edit job) => {
    if is_shared {
      job.scan = scan.ahead(bounds[k], past, edit job.misses)
      predict(edit job.scan, past, bounds[k + 1], edit job.misses)
    }

    if k < finished {
      job.payload.clear()
      block.encode(edit job.misses[..], edit job.payload)
    }
  })

  if is_shared { swap(edit scan, edit jobs[jobs.size - 1].scan) }
  finished
}

// Leaves `misses` with those of the scan's block, as far as the position `end`.
fn predict<T: Sample>(edit scan: Scan, past: Past<T>, end: Size, edit misses: List<u64>) {
  filled = scan.position % block.max_misses
  size = filled + end - scan.position
  misses.truncate(size)
  misses.grow_to(size, 0)
  scan.to_misses(past, edit misses[filled..])
}
