// Turns a few of a grid's blocks into values, with a block on each core.

part proofs/decoder

import parallel
import ./block
import ./frames { Frame }
import ./lorenzo { Extents, Past, Scan, Stretch, are_misses, are_words, can_hold }
import ./refusal { Refusal }
import ./sample { Precision, Sample }
import ./sweep { Sweep, misses_from }

// One core's block.
pub type Job {
  pub readonly misses: List<u64> = [],
  stretch: Stretch = Stretch.new(),
  pub readonly refusal: Refusal? = none,
}

pub fn Job.new() -> Job { Job {} }

// A row that's longer than this takes too long to sum up and skip.
const max_shared_row = block.max_misses / 4

// How many blocks can be restored side by side. None of them can be in the plane before another.
pub fn most_together(extents: Extents) -> Size {
  if extents.row > max_shared_row { 1 } else { max(extents.plane / block.max_misses, 1) }
}

// Gives each job a frame, whose blocks are the grid's from the position `first` on.
pub fn decode_each(
  edit jobs: [Job],
  input: frames.Reader,
  found: [Frame],
  extents: Extents,
  first: Size,
  precision: Precision,
  is_shared: Bool,
) {
  proved require jobs.size == found.size and every frame in found { input.holds(frame) }
  proved require first + (jobs.size - 1) * block.max_misses < extents.grid
  claim every k, job in jobs {
    job.has_block(extents, first + k * block.max_misses, is_shared)
  }

  claim never panics
  claim terminates
  claim every k, job in jobs { job.refuses_damage(input, found[k]) }
  claim every grid: List<u64> {
    if have_blocks(found, input.input.arrived, precision, extents, grid, first) {
      every k, job in jobs {
        job.is_of(extents, grid, first + k * block.max_misses, is_shared)
      }
    }
  }

  jobs.parallel_each((k, edit job) => {
    invariant every j in 0..k {
      jobs[j].has_block(extents, first + j * block.max_misses, is_shared)
    }

    invariant every j in 0..k { jobs[j].refuses_damage(input, found[j]) }
    invariant every grid: List<u64> {
      if have_blocks(found, input.input.arrived, precision, extents, grid, first) {
        every j in 0..k {
          jobs[j].is_of(extents, grid, first + j * block.max_misses, is_shared)
        }
      }
    }

    position = first + k * block.max_misses
    count = min(extents.grid - position, block.max_misses)
    job.decode(input, found[k], count, precision.spare_bits)
    if is_shared { job.stretch.sum_up(extents, position, job.misses) }
  })
}

fn Job.decode(edit self, input: frames.Reader, frame: Frame, count: Size, min_shift: block.Shift) {
  require count <= block.max_misses
  proved require input.holds(frame)
  claim @misses.size == count and @refuses_damage(input, frame)
  claim every original: List<u64> {
    if has_misses(frame, input.input.arrived, min_shift, original) and original.size == count {
      @refusal is none and @misses == original
    }
  }

  claim never panics
  claim terminates

  @misses.truncate(count)
  @misses.grow_to(count, 0)
  @refusal = {
    is_block = input.open(frame, payload => block.decode(payload, min_shift, edit @misses[..]))
    if is_block { none } else { some(Refusal.malformed(frame.offset)) }
  } catch refusal {
    some(refusal)
  }
}

// Turns the next misses into values, as far as there's room for them.
pub fn restore_alone<T: Sample>(edit sweep: Sweep, misses: [u64], start: Size, edit values: [T])
    fails Refusal {
  spec end = min(old sweep.scan.position + misses.size, start + old values.size)

  proved require is_among(sweep, start, values)
  claim are_untouched(values, old values, start, old sweep.scan.position + misses.size)
  claim sweep.scan.extents == old sweep.scan.extents
  claim if succeeds { sweep.scan.position == end }
  claim every grid: List<u64> {
    if has_restored(old sweep, grid, start, old values)
        and are_misses(misses, sweep.scan.extents, grid, old sweep.scan.position) {
      succeeds == can_hold<T>(grid, old sweep.scan.position, end)
        and if succeeds { has_restored(sweep, grid, start, values) }
    }
  }

  first = sweep.scan.position - start
  needed = misses.first_items(values.size - first)
  var done: Size = 0
  while done < needed.size {
    invariant done <= needed.size and sweep.scan.position == start + first + done
    invariant every grid: List<u64> {
      if has_restored(old sweep, grid, start, old values)
          and are_misses(misses, sweep.scan.extents, grid, old sweep.scan.position) {
        can_hold<T>(grid, old sweep.scan.position, sweep.scan.position)
          and has_restored(sweep, grid, start, values)
      }
    }

    decreases needed.size - done

    run = needed[done..].first_items(sweep.scan.extents.plane)
    is_exact = values.edit_split(first + done, (edit recent, edit rest) => {
      sweep.scan.to_values(Past { start, recent, saved: sweep.saved }, run, edit rest[..run.size])
    })

    if not is_exact { fail Refusal.nan_would_change }
    done += run.size
  }
}

// Does that for several blocks at once.
pub fn restore_together<T: Sample>(edit sweep: Sweep, jobs: [Job], start: Size, edit values: [T])
    fails Refusal {
  spec extents = old sweep.scan.extents
  spec first = old sweep.scan.position
  spec end = min(first + jobs.size * block.max_misses, start + old values.size)

  proved require needs_blocks(sweep, jobs.size, start, values) and can_share(jobs, sweep.scan)
  claim are_untouched(values, old values, start, end)
  claim sweep.scan.extents == extents
  claim if succeeds { sweep.scan.position == end }
  claim every grid: List<u64> {
    if has_restored(old sweep, grid, start, old values)
        and are_blocks_of(jobs, extents, grid, first) {
      succeeds == can_hold<T>(grid, first, end)
        and if succeeds { has_restored(sweep, grid, start, values) }
    }
  }

  after = values.edit_split(sweep.scan.position - start, (edit recent, edit rest) => {
    past = Past { start, recent, saved: sweep.saved }
    restore_parts(sweep.scan, past, jobs, edit rest.first_items(jobs.size * block.max_misses))
  })

  sweep.scan = after else fail Refusal.nan_would_change
}

// Restores a block on each core, and returns the scan as the last leaves it. Returns none if a
// value couldn't hold its bits.
fn restore_parts<T: Sample>(scan: Scan, past: Past<T>, jobs: [Job], edit values: [T]) -> Scan? {
  spec extents = scan.extents
  spec first = scan.position

  proved require can_share(jobs, scan) and past.reaches(extents, first, first + values.size)
  proved require (jobs.size - 1) * block.max_misses < values.size <= jobs.size * block.max_misses
  claim if result is some(after) {
    after.extents == extents and after.position == first + values.size
  }

  claim every grid: List<u64> {
    if scan.follows(grid)
        and past.is_of(extents, grid)
        and are_blocks_of(jobs, extents, grid, first) {
      (result is not none) == can_hold<T>(grid, first, first + values.size)
        and if result is some(after) { after.follows(grid) and are_words(values, grid, first) }
    }
  }

  // This core frees the scans, so it makes them too (see room.stet).
  var copies = List.filled_by(jobs.size, _ => roomy_copy(scan))
  var scans = List<Scan?>.filled(jobs.size, none)
  parallel.each_index(jobs.size, k => {
    spec done = min(k * block.max_misses, values.size)

    invariant every j in k..jobs.size { identical(copies[j], scan) }
    invariant if k > 0 and scans[k - 1] is some(after) {
      after.extents == extents and after.position == first + done
    }

    invariant every grid: List<u64> {
      if scan.follows(grid)
          and past.is_of(extents, grid)
          and are_blocks_of(jobs, extents, grid, first) {
        (every j in 0..k { scans[j] is not none }) == can_hold<T>(grid, first, first + done)
          and (if can_hold<T>(grid, first, first + done) { are_words(values[..done], grid, first) })
          and if k > 0 and scans[k - 1] is some(after) { after.follows(grid) }
      }
    }

    // It's moved out of the list, where it would share a cache line with another core's.
    own = replace(edit copies[k], Scan.finished())
    scans[k] = restore_part(own, past, jobs, k, edit values.chunk_up_to(k, block.max_misses))
  })

  if scans.any(after => after is none) { return none }
  scans.remove(jobs.size - 1)
}

fn roomy_copy(scan: Scan) -> Scan {
  claim identical(result, scan)

  var own = copy scan
  own.reserve_row()
  own
}

// Restores one job's block, with a scan that skips the blocks before it.
fn restore_part<T: Sample>(
  take scan: Scan,
  past: Past<T>,
  jobs: [Job],
  k: Size,
  edit values: [T],
) -> Scan? {
  spec extents = old scan.extents
  spec start = old scan.position
  spec first = start + k * block.max_misses

  proved require can_share(jobs, scan) and k < jobs.size and values.size <= block.max_misses
  proved require past.reaches(extents, start, first + values.size)
  claim if result is some(after) {
    after.extents == extents and after.position == first + values.size
  }

  claim every grid: List<u64> {
    if (old scan).follows(grid)
        and past.is_of(extents, grid)
        and are_blocks_of(jobs, extents, grid, start) {
      (result is not none) == can_hold<T>(grid, first, first + values.size)
        and if result is some(after) { after.follows(grid) and are_words(values, grid, first) }
    }
  }

  for j in 0..k {
    invariant scan.extents == extents and scan.position == start + j * block.max_misses
    invariant every grid: List<u64> {
      if (old scan).follows(grid) and are_blocks_of(jobs, extents, grid, start) {
        scan.follows(grid)
      }
    }

    scan.skip(jobs[j].stretch)
  }

  if scan.to_values(past, jobs[k].misses[..values.size], edit values) { scan } else { none }
}
