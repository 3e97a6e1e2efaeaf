// Turns values into a checkpoint, which has a frame for its header, and then one for each block.

part proofs/writer

import ./block { Encoder }
import ./checksum
import ./frames { Payload }
import ./header { MixedGridInfo }
import ./lorenzo { Extents, Past, Scan, are_misses }
import ./refusal { GridMisuse, Misuse }
import ./sample { Precision, Sample }
import ./sweep { Batch, Sweep, block_size, is_in_block }
import ./typed { Values }

// How many blocks are encoded at once. More would keep the cores a little busier, but each takes
// about 130 KB.
const batch_size = 8

pub type Writer {
  output: frames.Writer,
  sweep: Sweep,
  // The first has the block that's under way. They're kept for every grid (see room.stet).
  jobs: List<Job> = [],
  // A call that failed may have sent part of a block, so nothing can follow it.
  has_failed: Bool = false,
}
  // The sweep is in step with the grid.
  claim @has_failed or @sweep.is_saved() and keeps_block(@jobs, @sweep.scan)

// One core's block, and its digest once it's finished.
type Job { encoder: Encoder = Encoder.new(), digest: u64 = 0 }

// Sends the start of a checkpoint and its header, unless two of the grids share a name.
pub fn Writer.start<E>(
  grids: [MixedGridInfo],
  state: [u8],
  width_if_empty: Precision,
  add: fn([u8]) fails E,
) -> Writer fails E | Misuse {
  if header.repeated_name(grids) is some(name) { fail Misuse.repeated_name(name) }
  var output = frames.Writer.start(add)
  output.put(Payload.of(header.encode(grids, state, width_if_empty)), add)
  Writer { output, sweep: Sweep.new(grids) }
}

// Takes the next values of the sweep, and sends the blocks that they complete, a few at a time.
pub fn Writer.put<T: Sample, E>(edit self, values: [T], add: fn([u8]) fails E) fails E | Misuse {
  if @has_failed { fail Misuse.earlier_call_failed }
  @has_failed = true
  var done: Size = 0
  while done < values.size {
    decreases values.size - done

    left = @sweep.resume() else fail Misuse.too_many_values
    portion = values[done..].first_items(left)
    @put_in_grid(portion, add)
    done += portion.size
  }

  @has_failed = false
}

// Like `put`, where the grids needn't all have these values' width.
pub fn Writer.put_mixed<E>(edit self, portion: Values, add: fn([u8]) fails E)
    fails E | Misuse | GridMisuse {
  match portion {
    :f64(values) => @put_checked(values, add)
    :f32(values) => @put_checked(values, add)
    :u64(values) => @put_checked(values, add)
    :u32(values) => @put_checked(values, add)
  }
}

fn Writer.put_checked<T: Sample, E>(edit self, values: [T], add: fn([u8]) fails E)
    fails E | Misuse | GridMisuse {
  if not @has_failed and not @sweep.has_width(values.size, T.precision) {
    @has_failed = true
    fail GridMisuse.wrong_width(T.precision.other())
  }

  @put(values, add)
}

// Fails unless the whole checkpoint has been sent.
pub fn Writer.finish(edit self) fails Misuse {
  if @has_failed { fail Misuse.earlier_call_failed }
  if @sweep.resume() is not none { fail Misuse.too_few_values }
}

fn Writer.put_in_grid<T: Sample, E>(edit self, values: [T], add: fn([u8]) fails E) fails E {
  proved require @has_failed and @sweep.is_saved() and keeps_block(@jobs, @sweep.scan)
  proved require 0 < values.size <= @sweep.scan.values_left()
  claim if succeeds { @sweep.is_saved() and keeps_block(@jobs, @sweep.scan) }
  claim if succeeds {
    @sweep.scan.position == old @sweep.scan.position + values.size
  }

  start = @sweep.scan.position
  while @sweep.scan.position < start + values.size {
    spec position = @sweep.scan.position
    spec saved_at = if position == start + values.size { position } else { start }

    invariant @sweep.scan.extents == old @sweep.scan.extents
    invariant start <= position <= start + values.size and keeps_block(@jobs, @sweep.scan)
    invariant @sweep.scan.extents.are_saved(saved_at, @sweep.saved.size())
    decreases start + values.size - position

    batch = @sweep.next_batch(start + values.size, batch_size)
    while @jobs.size < batch.size() { @jobs.push(Job {}) }
    past = Past { start, recent: values, saved: @sweep.saved }
    finished = encode_batch(edit @sweep.scan, past, batch, edit @jobs[..batch.size()])

    // This comes before the sink is called, since the other cores go to sleep during that.
    if @sweep.scan.position == start + values.size {
      @sweep.scan.save_plane(values, edit @sweep.saved)
    }

    for job in @jobs[..finished] {
      @output.put(Payload { bytes: job.encoder.block(), digest: job.digest }, add)
    }

    if 0 < finished < batch.size() { @jobs.swap(0, finished) }
  }
}

// Gives each job the misses of one of the blocks. Returns how many jobs have all of their block,
// and so have encoded it.
fn encode_batch<T: Sample>(edit scan: Scan, past: Past<T>, batch: Batch, edit jobs: [Job]) -> Size {
  spec extents = old scan.extents

  require jobs.size == batch.size()
  proved require batch.start == scan.position and past.has(extents, batch.start, batch.end)
  proved require keeps_block(jobs, scan)
  claim scan.extents == extents and scan.position == batch.end
  claim result == jobs.size - Int(is_in_block(scan))
  claim every k, job in jobs { job.has_reached(extents, batch.bound(k + 1)) }

  // However the cores share the work, each encoder has been given its block of the grid's misses.
  claim every grid: List<u64> {
    if (old jobs)[0].follows(old scan, past, grid) {
      scan.follows(grid) and every k, job in jobs { job.is_of(extents, grid, batch.bound(k)) }
    }
  }

  // With very long rows, it would take a job longer to find its place than to do its own block.
  if jobs.size == 1 or scan.memory() > block.max_misses {
    for k in 0..jobs.size {
      invariant scan.extents == extents and scan.position == batch.bound(k)
      invariant if k == 0 { keeps_block(jobs, scan) }
      invariant every j in 0..k { jobs[j].has_reached(extents, batch.bound(j + 1)) }
      invariant every grid: List<u64> {
        if (old jobs)[0].follows(old scan, past, grid) {
          scan.follows(grid)
            and (if k == 0 { jobs[0].follows(scan, past, grid) })
            and every j in 0..k { jobs[j].is_of(extents, grid, batch.bound(j)) }
        }
      }

      jobs[k].encode_to(batch.bound(k + 1), edit scan, past)
    }
  } else {
    jobs.parallel_each((k, edit job) => {
      invariant every j in 0..k { jobs[j].has_reached(extents, batch.bound(j + 1)) }
      invariant every grid: List<u64> {
        if (old jobs)[0].follows(scan, past, grid) {
          (if k == 0 { jobs[0].follows(scan, past, grid) })
            and every j in 0..k { jobs[j].is_of(extents, grid, batch.bound(j)) }
        }
      }

      var own = scan.ahead(batch.bound(k), past)
      job.encode_to(batch.bound(k + 1), edit own, past)
    })

    scan = scan.ahead(batch.end, past)
  }

  jobs.size - Int(not jobs[jobs.size - 1].encoder.is_finished())
}

// Gives the encoder the misses of the scan's block, as far as the position `end`.
fn Job.encode_to<T: Sample>(edit self, end: Size, edit scan: Scan, past: Past<T>) {
  spec block_start = old scan.position / block.max_misses * block.max_misses

  proved require scan.position < end <= block_start + block.max_misses
  proved require past.has(scan.extents, scan.position, end)
  proved require if is_in_block(scan) { @is_at(scan.extents, scan.position) }
  claim scan.extents == old scan.extents and scan.position == end
  claim @has_reached(scan.extents, end)
  claim every grid: List<u64> {
    if (old self).follows(old scan, past, grid) {
      scan.follows(grid) and @is_of(scan.extents, grid, old scan.position)
    }
  }

  if scan.position % block.max_misses == 0 {
    @encoder.begin(min(scan.values_left(), block.max_misses), T.precision.spare_bits)
  }

  while scan.position < end {
    invariant @encoder.taken() == scan.position - block_start

    decreases end - scan.position

    @encoder.add(end - scan.position, (edit misses) => scan.to_misses(past, edit misses))
  }

  if @encoder.is_finished() { @digest = checksum.digest(@encoder.block()) }
}
