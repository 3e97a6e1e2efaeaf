// The Lorenzo predictor, which turns values into misses and back as it sweeps a grid.
//
// The guess for a value comes from the seven visited corners of its cube: the three that are one
// step back are added, the three that are two steps back are subtracted, and the far one is added.
// A corner outside the grid counts as zero, so a face gets the two-dimensional predictor, and an
// edge gets the previous value.
//
// The arithmetic is on the floats' bit patterns, as integers that wrap. Nothing is ever rounded, so
// it's the same on every machine, and NaNs and infinities need no special cases.
//
// That also lets the sum be regrouped. A value minus its guess is the same as a difference along z,
// then along x, then along y. That's three subtractions in place of seven, and it only has to look
// back at one plane, and remember one row and one value. The plane is usually the caller's own.

import cpu/simd512
import ./block
import ./lanes { Lanes }
import ./room
import ./sample { Sample }
import ./shape { Shape }

// The values that a scan looks back at. `recent` is the grid's from the position `start` on, and
// `saved` is the plane's worth before that, each at its index in its plane.
pub data Past<T: Sample> { start: Size, recent: [T], saved: [T] }

// It has all that's a plane before the positions from `first` to `end`.
pub spec fn Past.reaches<T: Sample>(self, extents: Extents, first: Int, end: Int) -> Bool {
  @start <= first <= end <= extents.grid
    and end - extents.plane <= @start + @recent.size
    and extents.are_saved(@start, @saved.size)
}

// It has the values at those positions too.
pub spec fn Past.has<T: Sample>(self, extents: Extents, first: Int, end: Int) -> Bool {
  @reaches(extents, first, end) and end <= @start + @recent.size
}

// How many values a row, a plane and the whole grid have.
pub data Extents { row: Size, plane: Size, grid: Size } where 1 <= row <= plane <= grid

// That many values are all that the grid looks back at from `position` on.
pub spec fn Extents.are_saved(self, position: Int, count: Int) -> Bool {
  @plane == @grid or position == @grid or count == min(position, @plane)
}

// Returns none for an empty grid. An axis of one point has nothing to predict from, so it's left
// out, which saves its memory and its time.
pub fn Extents.of(shape: Shape) -> Extents? {
  claim (result is none) == (shape.size() == 0)
  claim if result is some(extents) { extents.grid == shape.size() }

  (nx, plane_size, grid) = (shape.nx, shape.plane_size(), shape.size())
  if grid == 0 { return none }
  row = if nx > 1 { nx } else if plane_size > 1 { plane_size } else { grid }
  Extents { row, plane: if plane_size > row { plane_size } else { grid }, grid }
}

// A place in the sweep of one grid. It takes the values in order, in portions of any size.
pub type Scan {
  pub readonly extents: Extents,
  pub readonly position: Size = 0,
  // Where that is in its plane, and in its row.
  at: Size = 0,
  x: Size = 0,
  // The difference along z of the last value.
  left: u64 = 0,
  // For each column, the last difference along z and x in this plane. It grows as values arrive, so
  // that a shape that was read from a file can't claim memory by itself.
  row: List<u64> = [],
} where x < extents.row and at < extents.plane and at <= position <= extents.grid
  claim @at == @position % @extents.plane and @x == @position % @extents.row

pub fn Scan.new(extents: Extents) -> Scan { Scan { extents } }

// A scan with nothing left, to stand for the one before the first grid.
pub fn Scan.finished() -> Scan {
  Scan { extents: Extents { row: 1, plane: 1, grid: 1 }, position: 1 }
}

pub fn Scan.values_left(self) -> Size { @extents.grid - @position }

fn Scan.is_one_row(self) -> Bool { @extents.row == @extents.grid }

// Works out the misses of the next values, which have to be among the recent ones. A miss is the
// value minus its guess.
pub simd fn Scan.to_misses<T: Sample>(edit self, past: Past<T>, edit misses: [u64]) {
  proved require past.has(@extents, @position, @position + misses.size)
  claim @position == old @position + misses.size

  simd512.enable()
  values = past.recent[@position - past.start..][..misses.size]
  @each_run(misses.size, past, (first, below, edit row, edit left) => {
    end = first + row.size
    if below.is_empty() {
      subtract_guesses(
        i => values[first..end][i].to_word(),
        edit row,
        edit left,
        edit misses[first..end],
      )
    } else {
      subtract_guesses(
        i => values[first..end][i].to_word() -% below[i].to_word(),
        edit row,
        edit left,
        edit misses[first..end],
      )
    }
  })
}

// How many of the last values decide the state of a scan that's working out misses.
pub fn Scan.memory(self) -> Size {
  if @is_one_row() { 1 } else { @extents.row + 1 }
}

// Returns the scan as `to_misses` would leave it at a later position, without going through more
// than its memory's worth of values.
pub fn Scan.ahead<T: Sample>(self, position: Size, past: Past<T>) -> Scan {
  proved require past.has(@extents, @position, position)
  claim result.extents == @extents and result.position == position

  var scan = if position - @position > @memory() {
    @blank_at(position - @memory())
  } else {
    copy self
  }

  var unused = [u64(0); 128]
  while scan.position < position {
    invariant scan.extents == @extents and @position <= scan.position <= position
    decreases position - scan.position

    scan.to_misses(past, edit unused.first_items(position - scan.position))
  }

  scan
}

fn Scan.blank_at(self, position: Int) -> Scan {
  proved require 0 <= position <= @extents.grid
  claim result.extents == @extents and result.position == position

  Scan { extents: @extents, position, at: position % @extents.plane, x: position % @extents.row }
}

// Undoes `to_misses`. The past has to reach to a plane before the last of these values. Returns
// false if any of them couldn't hold exactly its bits.
pub simd fn Scan.to_values<T: Sample>(
  edit self,
  past: Past<T>,
  misses: [u64],
  edit values: [T],
) -> Bool {
  require misses.size == values.size
  proved require past.reaches(@extents, @position, @position + misses.size)
  claim @position == old @position + misses.size

  simd512.enable()
  var is_exact = true
  @each_run(misses.size, past, (first, below, edit row, edit left) => {
    end = first + row.size
    is_exact &= if below.is_empty() {
      add_guesses(misses[first..end], _ => 0, edit row, edit left, edit values[first..end])
    } else {
      add_guesses(
        misses[first..end],
        i => below[i].to_word(),
        edit row,
        edit left,
        edit values[first..end],
      )
    }
  })

  is_exact
}

// What some misses do to a scan's row: they add `sums` to it, after clearing it if a plane begins
// among them. That lets a scan skip them, so that each core can start at its own block.
pub type Stretch { pub readonly size: Size = 0, starts_plane: Bool = false, sums: List<u64> = [] }

pub fn Stretch.new() -> Stretch { Stretch {} }

// Sums up the misses that a grid has from `position` on.
pub simd fn Stretch.sum_up(edit self, extents: Extents, position: Size, misses: [u64]) {
  claim @size == misses.size

  simd512.enable()
  in_last_plane = (position + misses.size - 1) % extents.plane + 1
  (@size, @starts_plane) = (misses.size, in_last_plane <= misses.size)
  @sums.clear()
  @sums.grow_to(extents.row, 0)
  var done = max(misses.size - in_last_plane, 0)
  var x = (position + done) % extents.row
  while done < misses.size {
    decreases misses.size - done

    count = min(misses.size - done, extents.row - x)
    add_each(misses[done..done + count], edit @sums[x..x + count])
    (done, x) = (done + count, 0)
  }
}

// Leaves the scan as `to_values` would after the stretch, which has to be the next.
pub simd fn Scan.skip(edit self, stretch: Stretch) {
  proved require stretch.size <= @values_left()
  claim @extents == old @extents and @position == old @position + stretch.size

  var row = @row.take()
  if stretch.starts_plane { row.clear() }
  row.grow_to(stretch.sums.size, 0)
  add_each(stretch.sums, edit row[..stretch.sums.size])
  self = @blank_at(@position + stretch.size)
  for word in row.first_items(@x) { @left +%= word }
  @row = row
}

inline fn add_each(words: [u64], edit sums: [u64]) {
  require words.size == sums.size

  for i in 0..words.size { sums[i] +%= words[i] }
}

// Moves past `count` values, a run at a time, with no run longer than its row. `step` gets the
// index of the run's first value, the values a plane before it or nothing, and the scan's state.
inline fn Scan.each_run<T: Sample>(
  edit self,
  count: Size,
  past: Past<T>,
  step: fn(Size, [T], edit [u64], edit u64),
) {
  proved require past.reaches(@extents, @position, @position + count)

  (row_size, plane_size, is_one_row) = (@extents.row, @extents.plane, @is_one_row())
  var done: Size = 0
  while done < count {
    invariant done <= count and @position == old @position + done
    decreases count - done

    since_start = @position - past.start
    var size = min(count - done, min(row_size - @x, plane_size - @at))
    if since_start < plane_size { size = min(size, plane_size - since_start) }
    below = if @position < plane_size {
      past.saved[..0]
    } else if since_start < plane_size {
      past.saved[@at..@at + size]
    } else {
      past.recent[since_start - plane_size..since_start - plane_size + size]
    }

    // A grid of one row doesn't have to remember it.
    column = if is_one_row { 0 } else { @x }
    if is_one_row { @row.clear() } else if @at == 0 { @row.fill(0) }
    @row.grow_to(column + size, 0)
    if @x == 0 { @left = 0 }
    step(done, below, edit @row[column..column + size], edit @left)

    done += size
    @position += size
    @at = if @at + size == plane_size { 0 } else { @at + size }
    @x = if @x + size == row_size { 0 } else { @x + size }
  }
}

inline fn subtract_guesses(
  along_z: fn(Size) -> u64,
  edit row: [u64],
  edit left: u64,
  edit misses: [u64],
) {
  require row.size == misses.size

  var before: Lanes = [left; 8]
  for i in 0..row.size - 7 by 8 {
    words = lanes.of(k => along_z(i + k))
    lefts = lanes.moved_up(words, 1, before)
    along_x = lanes.of(k => words[k] -% lefts[k])
    along_y = lanes.of(k => along_x[k] -% row[i + k])
    for k in 0..8 { row[i + k] = along_x[k] }
    for k in 0..8 { misses[i + k] = along_y[k] }
    before = words
  }

  left = before[7]
  for i in row.size / 8 * 8..row.size {
    word = along_z(i)
    misses[i] = word -% left -% row[i]
    row[i] = word -% left
    left = word
  }
}

inline fn add_guesses<T: Sample>(
  misses: [u64],
  below: fn(Size) -> u64,
  edit row: [u64],
  edit left: u64,
  edit values: [T],
) -> Bool {
  require row.size == misses.size == values.size

  var along_z: Lanes = [left; 8], is_exact = true
  for group in 0..row.size / 8 {
    i = 8 * group
    along_x = lanes.of(k => row[i + k] +% misses[i + k])
    for k in 0..8 { row[i + k] = along_x[k] }
    along_z = lanes.running(along_x, along_z, (a, b) => a +% b)
    if not sample.from_words(lanes.of(k => along_z[k] +% below(i + k)), edit values[i..i + 8]) {
      return false
    }
  }

  left = along_z[7]
  for i in row.size / 8 * 8..row.size {
    row[i] +%= misses[i]
    left +%= row[i]
    is_exact &= sample.from_words([left +% below(i)], edit values[i..i + 1])
  }

  is_exact
}

// Keeps what the rest of the grid will look back at, given the `recent` values, which the scan has
// just passed. Like the row, `saved` grows as values arrive.
pub fn Scan.save_plane<T: Sample>(self, recent: [T], edit saved: List<T>) {
  proved require @extents.are_saved(@position - recent.size, saved.size)
  claim @extents.are_saved(@position, saved.size)

  plane_size = @extents.plane
  if plane_size == @extents.grid or @values_left() == 0 { return }
  kept = min(@position, plane_size)
  saved.grow_to(kept, T.from_word(0))
  last = recent.last_items(kept)
  in_this_plane = last.last_items(@at)
  in_plane_before = last[..last.size - in_this_plane.size]

  // It goes by blocks, as the scans do, so that each core tends to copy what's in its own cache.
  room.copy_on_cores(in_this_plane, edit saved[@at - in_this_plane.size..@at], block.max_misses)
  room.copy_on_cores(in_plane_before, edit saved.last_items(in_plane_before.size), block.max_misses)
}
