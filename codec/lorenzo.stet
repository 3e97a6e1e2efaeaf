// The Lorenzo predictor, which turns values into misses and back as it sweeps a grid.
//
// The guess for a value comes from the seven visited corners of its cube: the three that are one
// step back are added, the three that are two steps back are subtracted, and the far one is added.
// A corner outside the grid counts as zero, so a face gets the two-dimensional predictor, and an
// edge gets the previous value.
//
// The arithmetic is on the floats' bit patterns, as integers that wrap. Nothing is ever rounded, so
// it's the same on every machine, and NaNs and infinities need no special cases.
//
// That also lets the sum be regrouped. A value minus its guess is the same as a difference along z,
// then along x, then along y. That's three subtractions in place of seven, and it only has to look
// back at one plane, and remember one row and one value. The plane is usually the caller's own.

part proofs/lorenzo

import cpu/simd512
import ./block
import ./lanes { Lanes }
import ./sample { Precision, Sample }
import ./shape { Shape }

// What the predictor means, for a whole grid of words.
pub spec fn word_at(grid: [u64], i: Int) -> u64 {
  if 0 <= i < grid.size { grid[i] } else { 0 }
}

pub spec fn along_z(extents: Extents, grid: [u64], i: Int) -> u64 {
  opaque

  word_at(grid, i) -% word_at(grid, i - extents.plane)
}

pub spec fn along_x(extents: Extents, grid: [u64], i: Int) -> u64 {
  opaque

  along_z(extents, grid, i) -% if i % extents.row > 0 { along_z(extents, grid, i - 1) } else { 0 }
}

pub spec fn miss_at(extents: Extents, grid: [u64], i: Int) -> u64 {
  opaque

  along_x(extents, grid, i)
    -% if i % extents.plane >= extents.row { along_x(extents, grid, i - extents.row) } else { 0 }
}

// These are the grid's misses from the position `start` on.
pub spec fn are_misses(misses: [u64], extents: Extents, grid: [u64], start: Int) -> Bool {
  every i in 0..misses.size { misses[i] == miss_at(extents, grid, start + i) }
}

// These values have the bits of its words from there on.
pub spec fn are_words<T: Sample>(values: [T], grid: [u64], start: Int) -> Bool {
  every i in 0..values.size { values[i].to_word() == word_at(grid, start + i) }
}

// Values of this type can have the bits of its words from `start` to `end`.
pub spec fn can_hold<T: Sample>(grid: [u64], start: Int, end: Int) -> Bool {
  every i in start..end { sample.holds<T>(word_at(grid, i)) }
}

// A plane's worth of a grid's values, each at its index in its plane. They're kept as bit patterns,
// since a portion of floats may have to look back at a NaN that no float can hold.
pub type Plane = singles(List<u32>) | doubles(List<u64>)

pub spec fn Plane.size(self) -> Int {
  match self {
    :singles(patterns) => patterns.size
    :doubles(patterns) => patterns.size
  }
}

pub fn Plane.precision(self) -> Precision {
  match self {
    :singles(_) => :single
    :doubles(_) => :double
  }
}

// Its patterns have room for all of these values' bits.
pub spec fn Plane.is_wide_enough<T: Sample>(self, values: [T]) -> Bool {
  @precision() == :double or every value in values { sample.holds<u32>(value.to_word()) }
}

// Empties it for another grid, and keeps its memory if that has the same width.
pub fn Plane.clear(edit self, precision: Precision) {
  claim @size() == 0 and @precision() == precision

  match edit self {
    :singles(patterns) if precision == :single => patterns.clear()
    :doubles(patterns) if precision == :double => patterns.clear()
    :singles(_) => self = :doubles([])
    :doubles(_) => self = :singles([])
  }
}

// It's the grid's plane's worth before `end`, unless none is needed.
pub spec fn Plane.is_of(self, extents: Extents, grid: [u64], end: Int) -> Bool {
  match self {
    :singles(patterns) => are_last_plane(patterns, extents, grid, end)
    :doubles(patterns) => are_last_plane(patterns, extents, grid, end)
  }
}

spec fn are_last_plane<T: Sample>(saved: [T], extents: Extents, grid: [u64], end: Int) -> Bool {
  extents.plane == extents.grid
    or end == extents.grid
    or every i in max(end - extents.plane, 0)..end {
      i % extents.plane < saved.size and saved[i % extents.plane].to_word() == word_at(grid, i)
    }
}

// The values that a scan looks back at. `recent` is the grid's from the position `start` on, and
// `saved` is the plane's worth before that.
pub data Past<T: Sample> { start: Size, recent: [T], saved: read Plane }

// It has all that's a plane before the positions from `first` to `end`.
pub spec fn Past.reaches<T: Sample>(self, extents: Extents, first: Int, end: Int) -> Bool {
  @start <= first <= end <= extents.grid
    and end - extents.plane <= @start + @recent.size
    and extents.are_saved(@start, @saved.size())
}

// It has the values at those positions too.
pub spec fn Past.has<T: Sample>(self, extents: Extents, first: Int, end: Int) -> Bool {
  @reaches(extents, first, end) and end <= @start + @recent.size
}

pub spec fn Past.is_of<T: Sample>(self, extents: Extents, grid: [u64]) -> Bool {
  are_words(@recent, grid, @start) and @saved.is_of(extents, grid, @start)
}

// The values a plane before the scan's next `size`, if they're among the recent ones.
inline fn Past.recent_below<T: Sample>(self, scan: Scan, size: Size) -> [T] {
  from self
  proved require @reaches(scan.extents, scan.position, scan.position + size)
  proved require scan.position - @start >= scan.extents.plane
  claim result.size == size
  claim every grid: List<u64> {
    if @is_of(scan.extents, grid) { are_words(result, grid, scan.position - scan.extents.plane) }
  }

  @recent[scan.position - @start - scan.extents.plane..][..size]
}

// The same, if they're in the saved plane. There are none in the grid's first plane.
inline fn Scan.saved_below<B: Sample>(self, saved: [B], size: Size) -> [B] {
  from saved
  proved require @fits(size) and (@position < @extents.plane or @at + size <= saved.size)
  claim result.size == if @position < @extents.plane { 0 } else { size }
  claim every grid: List<u64>, start: Size {
    if start <= @position
        and @position + size <= start + @extents.plane
        and are_last_plane(saved, @extents, grid, start) {
      are_words(result, grid, @position - @extents.plane)
    }
  }

  if @position < @extents.plane { saved[..0] } else { saved[@at..@at + size] }
}

// How many values a row, a plane and the whole grid have.
pub type Extents { pub readonly row: Size, pub readonly plane: Size, pub readonly grid: Size }
  where 1 <= row <= plane <= grid
  claim @plane % @row == 0

// That many values are all that the grid looks back at from `position` on.
pub spec fn Extents.are_saved(self, position: Int, count: Int) -> Bool {
  @plane == @grid or position == @grid or count == min(position, @plane)
}

// Returns none for an empty grid. An axis of one point has nothing to predict from, so it's left
// out, which saves its memory and its time.
pub fn Extents.of(shape: Shape) -> Extents? {
  claim (result is none) == (shape.size() == 0)
  claim if result is some(extents) { extents.grid == shape.size() }

  (nx, plane_size, grid) = (shape.nx, shape.plane_size(), shape.size())
  if grid == 0 { return none }
  row = if nx > 1 { nx } else if plane_size > 1 { plane_size } else { grid }
  Extents { row, plane: if plane_size > row { plane_size } else { grid }, grid }
}

// A place in the sweep of one grid. It takes the values in order, in portions of any size.
pub type Scan {
  pub readonly extents: Extents,
  pub readonly position: Size = 0,
  // Where that is in its plane, and in its row.
  at: Size = 0,
  x: Size = 0,
  // The difference along z of the last value.
  left: u64 = 0,
  // For each column, the last difference along z and x in this plane. It grows as values arrive, so
  // that a shape that was read from a file can't claim memory by itself.
  row: List<u64> = [],
  // Those two say nothing about the values up to this position, which `ahead` has jumped over.
  blank_to: ProofOnly<Int> = proof_only(-1 << 57),
} where x < extents.row and at < extents.plane and at <= position <= extents.grid
  claim @at == @position % @extents.plane and @x == @position % @extents.row

// The last position before `end` that's in this column.
spec fn last_in(column: Int, end: Int, x: Int, row_size: Int) -> Int {
  end - x + column - if column < x { 0 } else { row_size }
}

// Its state is what this grid's values would leave, apart from any that it has jumped over.
pub spec fn Scan.remembers(self, grid: [u64]) -> Bool {
  opaque

  (if @x > 0 and @position > @blank_to { @left == along_z(@extents, grid, @position - 1) })
    and if @at > 0 and not @is_one_row() { @has_row(grid) }
}

spec fn Scan.has_row(self, grid: [u64]) -> Bool {
  every column in 0..@extents.row {
    last = last_in(column, @position, @x, @extents.row)
    if last > @blank_to {
      word_at(@row, column)
        == if last >= @position - @at { along_x(@extents, grid, last) } else { 0 }
    }
  }
}

// Its state is all as this grid's values would leave it.
pub spec fn Scan.follows(self, grid: [u64]) -> Bool { @is_warm() and @remembers(grid) }

pub spec fn Scan.is_warm(self) -> Bool { @position - @memory() >= @blank_to }

pub fn Scan.new(extents: Extents) -> Scan {
  claim result.extents == extents and result.position == 0
  claim every grid: List<u64> { result.follows(grid) }

  Scan { extents }
}

// A scan with nothing left, to stand for the one before the first grid.
pub fn Scan.finished() -> Scan {
  Scan { extents: Extents { row: 1, plane: 1, grid: 1 }, position: 1 }
}

pub fn Scan.values_left(self) -> Size { @extents.grid - @position }

fn Scan.is_one_row(self) -> Bool { @extents.row == @extents.grid }

// Works out the misses of the next values, which have to be among the recent ones. A miss is the
// value minus its guess.
pub simd fn Scan.to_misses<T: Sample>(edit self, past: Past<T>, edit misses: [u64]) {
  proved require past.has(@extents, @position, @position + misses.size)
  claim @position == old @position + misses.size
  claim every grid: List<u64> {
    if (old self).remembers(grid) and past.is_of(@extents, grid) {
      @remembers(grid)
        and if (old self).is_warm() { are_misses(misses, @extents, grid, old @position) }
    }
  }

  simd512.enable()
  var done: Size = 0
  while done < misses.size {
    decreases misses.size - done

    size = @run_size(misses.size - done, past.start)
    values = past.recent[@position - past.start..][..size]
    edit run = misses[done..done + size]
    if @position - past.start >= @extents.plane {
      @run_to_misses(values, past.recent_below(self, size), edit run)
    } else {
      match past.saved {
        :singles(saved) => @run_to_misses(values, @saved_below(saved, size), edit run)
        :doubles(saved) => @run_to_misses(values, @saved_below(saved, size), edit run)
      }
    }

    done += size
  }
}

inline fn Scan.run_to_misses<T: Sample, B: Sample>(
  edit self,
  values: [T],
  below: [B],
  edit misses: [u64],
) {
  require values.size == misses.size, below.is_empty() or below.size == misses.size
  proved require @fits(misses.size) and below.is_empty() == (@position < @extents.plane)
  claim @position == old @position + misses.size
  claim every grid: List<u64> {
    if (old self).remembers(grid)
        and are_words(values, grid, old @position)
        and are_words(below, grid, old @position - @extents.plane) {
      @remembers(grid)
        and if (old self).is_warm() { are_misses(misses, @extents, grid, old @position) }
    }
  }

  column = @begin_run(misses.size)
  spec begun = self
  edit row = @row[column..column + misses.size]
  if below.is_empty() {
    subtract_guesses(i => values[i].to_word(), edit row, edit @left, edit misses)
  } else {
    subtract_guesses(
      i => values[i].to_word() -% below[i].to_word(),
      edit row,
      edit @left,
      edit misses,
    )
  }

  spec differences = range_list(0, misses.size)
    .map(i => values[i].to_word() -% if below.is_empty() { 0 } else { below[i].to_word() })
  @end_run(misses.size)
  prove is_step(begun, differences, misses, self)
  prove every grid: List<u64> {
    if (old self).remembers(grid)
        and are_words(values, grid, old @position)
        and are_words(below, grid, old @position - @extents.plane) {
      @remembers(grid)
        and if (old self).is_warm() { are_misses(misses, @extents, grid, old @position) }
    }
  } by {
    prove every i in 0..misses.size { differences[i] == along_z(@extents, grid, old @position + i) }
    step_follows(begun, differences, misses, self, grid)
  }
}

// How many of the last values decide the state of a scan that's working out misses.
pub fn Scan.memory(self) -> Size {
  if @is_one_row() { 1 } else { @extents.row + 1 }
}

// Returns the scan as `to_misses` would leave it at a later position, without going through more
// than its memory's worth of values.
pub fn Scan.ahead<T: Sample>(self, position: Size, past: Past<T>) -> Scan {
  proved require past.has(@extents, @position, position)
  claim result.extents == @extents and result.position == position
  claim every grid: List<u64> {
    if @follows(grid) and past.is_of(@extents, grid) { result.follows(grid) }
  }

  var scan = if position - @position > @memory() {
    @blank_at(position - @memory())
  } else {
    copy self
  }

  scan.reserve_row()
  var unused = [u64(0); 128]
  while scan.position < position {
    invariant every grid: List<u64> {
      if @follows(grid) and past.is_of(@extents, grid) { scan.remembers(grid) }
    }

    decreases position - scan.position

    scan.to_misses(past, edit unused.first_items(position - scan.position))
  }

  scan
}

// Makes room for all of the row that it has to remember, so that the row needn't grow by steps, or
// on another core (see room.stet).
pub inline fn Scan.reserve_row(edit self) {
  claim identical(self, old self)

  if not @is_one_row() { @row.reserve_exact(max(@extents.row - @row.size, 0)) }
}

// Gives up the rest of the grid.
pub fn Scan.jump_to_end(edit self) {
  claim @extents == old @extents and @position == @extents.grid

  self = @blank_at(@extents.grid)
}

fn Scan.blank_at(self, position: Int) -> Scan {
  proved require 0 <= position <= @extents.grid
  claim result.extents == @extents and result.position == result.blank_to == position
  claim every grid: List<u64> { result.remembers(grid) }

  Scan {
    extents: @extents,
    position,
    at: position % @extents.plane,
    x: position % @extents.row,
    blank_to: proof_only(position),
  }
}

// Undoes `to_misses`. The past has to reach to a plane before the last of these values. Returns
// false if any of them couldn't hold exactly its bits.
pub simd fn Scan.to_values<T: Sample>(
  edit self,
  past: Past<T>,
  misses: [u64],
  edit values: [T],
) -> Bool {
  require misses.size == values.size
  proved require past.reaches(@extents, @position, @position + misses.size)
  claim if result { @position == old @position + misses.size }
  claim every grid: List<u64> {
    if (old self).follows(grid)
        and past.is_of(@extents, grid)
        and are_misses(misses, @extents, grid, old @position) {
      result == can_hold<T>(grid, old @position, old @position + misses.size)
        and if result { @follows(grid) and are_words(values, grid, old @position) }
    }
  }

  simd512.enable()
  var done: Size = 0
  while done < misses.size {
    invariant done <= misses.size and @position == old @position + done
    invariant every grid: List<u64> {
      if (old self).follows(grid)
          and past.is_of(@extents, grid)
          and are_misses(misses, @extents, grid, old @position) {
        can_hold<T>(grid, old @position, @position)
          and @follows(grid)
          and are_words(values[..done], grid, old @position)
      }
    }

    decreases misses.size - done

    size = @run_size(misses.size - done, past.start)
    run = misses[done..done + size]
    edit room = values[done..done + size]
    is_exact = if @position - past.start >= @extents.plane {
      @run_to_values(run, past.recent_below(self, size), edit room)
    } else {
      match past.saved {
        :singles(saved) => @run_to_values(run, @saved_below(saved, size), edit room)
        :doubles(saved) => @run_to_values(run, @saved_below(saved, size), edit room)
      }
    }

    if not is_exact { return false }
    done += size
  }

  true
}

inline fn Scan.run_to_values<T: Sample, B: Sample>(
  edit self,
  misses: [u64],
  below: [B],
  edit values: [T],
) -> Bool {
  require values.size == misses.size, below.is_empty() or below.size == misses.size
  proved require @fits(misses.size) and below.is_empty() == (@position < @extents.plane)
  claim @position == old @position + misses.size
  claim every grid: List<u64> {
    if (old self).follows(grid)
        and are_misses(misses, @extents, grid, old @position)
        and are_words(below, grid, old @position - @extents.plane) {
      result == can_hold<T>(grid, old @position, @position)
        and if result { @follows(grid) and are_words(values, grid, old @position) }
    }
  }

  column = @begin_run(misses.size)
  spec begun = self
  edit row = @row[column..column + misses.size]
  is_exact = if below.is_empty() {
    add_guesses(misses, _ => 0, edit row, edit @left, edit values)
  } else {
    add_guesses(misses, i => below[i].to_word(), edit row, edit @left, edit values)
  }

  @end_run(misses.size)
  spec differences = range_list(0, misses.size)
    .map(i => summed(begun.left, begun.row[column..column + misses.size], misses, i + 1))
  spec words = range_list(0, misses.size)
    .map(i => differences[i] +% if below.is_empty() { 0 } else { below[i].to_word() })
  prove is_exact == every i in 0..misses.size { sample.holds<T>(words[i]) }
  prove if is_exact { is_step(begun, differences, misses, self) }
  prove every grid: List<u64> {
    if (old self).follows(grid)
        and are_misses(misses, @extents, grid, old @position)
        and are_words(below, grid, old @position - @extents.plane) {
      is_exact == can_hold<T>(grid, old @position, @position)
        and if is_exact { @follows(grid) and are_words(values, grid, old @position) }
    }
  } by {
    sums_undo(begun, misses, grid)
    prove every i in 0..misses.size { differences[i] == along_z(@extents, grid, old @position + i) }
    prove every i in 0..misses.size { words[i] == word_at(grid, old @position + i) }
    if is_exact { step_follows(begun, differences, misses, self, grid) }
  }

  is_exact
}

// What some misses do to a scan's row: they add `sums` to it, after clearing it if a plane begins
// among them. That lets a scan skip them, so that each core can start at its own block.
pub type Stretch { pub readonly size: Size = 0, starts_plane: Bool = false, sums: List<u64> = [] }

pub fn Stretch.new() -> Stretch { Stretch {} }

// What the row has for a column at the position `end`, in the plane that begins at `plane_start`.
spec fn row_at(extents: Extents, grid: [u64], column: Int, end: Int, plane_start: Int) -> u64 {
  last = last_in(column, end, end % extents.row, extents.row)
  if last >= plane_start { along_x(extents, grid, last) } else { 0 }
}

// These sums take the row from the position `start` to `end`.
spec fn are_sums(
  sums: [u64],
  extents: Extents,
  grid: [u64],
  start: Int,
  end: Int,
  plane_start: Int,
) -> Bool {
  sums.size == extents.row and every column in 0..sums.size {
    sums[column]
      == row_at(extents, grid, column, end, plane_start)
        -% row_at(extents, grid, column, start, plane_start)
  }
}

// It sums up this grid's misses from `start` on.
pub spec fn Stretch.is_of(self, extents: Extents, grid: [u64], start: Int) -> Bool {
  opaque

  end = start + @size
  plane_start = end - 1 - (end - 1) % extents.plane
  @size > 0
    and @starts_plane == (plane_start >= start)
    and are_sums(@sums, extents, grid, start, end, plane_start)
}

// Sums up the misses that a grid has from `position` on.
pub simd fn Stretch.sum_up(edit self, extents: Extents, position: Size, misses: [u64]) {
  proved require misses.size > 0
  claim @size == misses.size
  claim every grid: List<u64> {
    if are_misses(misses, extents, grid, position) { @is_of(extents, grid, position) }
  }

  simd512.enable()
  in_last_plane = (position + misses.size - 1) % extents.plane + 1
  (@size, @starts_plane) = (misses.size, in_last_plane <= misses.size)
  @sums.clear()
  @sums.grow_to(extents.row, 0)
  spec plane_start = position + misses.size - in_last_plane
  var done = max(misses.size - in_last_plane, 0)
  var x = (position + done) % extents.row
  while done < misses.size {
    invariant 0 <= done <= misses.size
      and position + done >= plane_start
      and x == (position + done) % extents.row
    invariant every grid: List<u64> {
      if are_misses(misses, extents, grid, position) {
        are_sums(@sums, extents, grid, position, position + done, plane_start)
      }
    }

    decreases misses.size - done

    count = min(misses.size - done, extents.row - x)
    spec before = @sums
    add_each(misses[done..done + count], edit @sums[x..x + count])
    prove every grid: List<u64> {
      if are_misses(misses, extents, grid, position) {
        are_sums(@sums, extents, grid, position, position + done + count, plane_start)
      }
    } by {
      misses_move_row(extents, grid, position + done, count, plane_start)
    }

    (done, x) = (done + count, if x + count == extents.row { 0 } else { x + count })
  }
}

// Leaves the scan as `to_values` would after the stretch, which has to be the next.
pub simd fn Scan.skip(edit self, stretch: Stretch) {
  proved require stretch.size <= @values_left() and @extents.row < @extents.grid
  claim @extents == old @extents and @position == old @position + stretch.size
  claim every grid: List<u64> {
    if (old self).follows(grid) and stretch.is_of(@extents, grid, old @position) { @follows(grid) }
  }

  if stretch.starts_plane { @row.clear() }
  @row.grow_to(stretch.sums.size, 0)
  add_each(stretch.sums, edit @row[..stretch.sums.size])
  @position += stretch.size
  (@at, @x) = (@position % @extents.plane, @position % @extents.row)
  @left = total(@row.first_items(@x))
  prove every grid: List<u64> {
    if (old self).follows(grid) and stretch.is_of(@extents, grid, old @position) { @follows(grid) }
  } by {
    skip_follows(old self, stretch, self, grid)
  }
}

inline fn total(words: [u64]) -> u64 {
  claim result == summed(0, words, [], words.size)

  var sum = u64(0)
  for word in words { sum +%= word }

  sum
}

inline fn add_each(words: [u64], edit sums: [u64]) {
  require words.size == sums.size
  claim every i in 0..sums.size { sums[i] == old sums[i] +% words[i] }

  for i in 0..words.size { sums[i] +%= words[i] }
}

// A scan goes a run at a time. A run stays in its row.
spec fn Scan.fits(self, size: Int) -> Bool {
  0 < size <= @values_left() and @x + size <= @extents.row and @at + size <= @extents.plane
}

// And the values a plane before it are all from before `start`, or all from after it.
spec fn Scan.is_run(self, size: Int, start: Int) -> Bool {
  @fits(size) and not (@position < start + @extents.plane < @position + size)
}

inline fn Scan.run_size(self, most: Size, start: Size) -> Size {
  proved require 0 < most <= @values_left()
  claim result <= most and @is_run(result, start)

  size = min(most, min(@extents.row - @x, @extents.plane - @at))
  if @position < start + @extents.plane {
    min(size, start + @extents.plane - @position)
  } else {
    size
  }
}

// Where a run's part of the row is. A grid of one row doesn't have to remember it.
inline fn Scan.column(self) -> Size {
  if @is_one_row() { 0 } else { @x }
}

// Clears what's outside the grid, and returns the column.
inline fn Scan.begin_run(edit self, size: Size) -> Size {
  proved require @fits(size)
  claim result == @column() and result + size <= @row.size
  claim every grid: List<u64> {
    if (old self).remembers(grid) { @is_ready(grid) }
  }

  column = @column()
  if @is_one_row() { @row.clear() } else if @at == 0 { @row.fill(0) }
  @row.grow_to(column + size, 0)
  if @x == 0 { @left = 0 }
  column
}

inline fn Scan.end_run(edit self, size: Size) {
  proved require @fits(size)

  proof same_plane(@position, @extents.plane, size)
  @position += size
  @at = if @at + size == @extents.plane { 0 } else { @at + size }
  @x = if @x + size == @extents.row { 0 } else { @x + size }
}

// `difference` gives the run's differences along z.
inline fn subtract_guesses(
  difference: fn(Size) -> u64,
  edit row: [u64],
  edit left: u64,
  edit misses: [u64],
) {
  require row.size == misses.size
  claim left == if row.is_empty() { old left } else { difference(row.size - 1) }
  claim every i in 0..row.size {
    row[i] == difference(i) -% (if i == 0 { old left } else { difference(i - 1) })
      and misses[i] == row[i] -% old row[i]
  }

  var before: Lanes = [left; 8]
  for group in 0..row.size / 8 {
    invariant before[7] == if group == 0 { left } else { difference(8 * group - 1) }
    invariant every j in 8 * group..row.size { row[j] == old row[j] }
    invariant every j in 0..8 * group {
      row[j] == difference(j) -% (if j == 0 { old left } else { difference(j - 1) })
        and misses[j] == row[j] -% old row[j]
    }

    i = 8 * group
    words = lanes.of(k => difference(i + k))
    lefts = lanes.moved_up(words, 1, before)
    across = lanes.of(k => words[k] -% lefts[k])
    down = lanes.of(k => across[k] -% row[i + k])
    lanes.put(across, edit row[i..i + 8])
    lanes.put(down, edit misses[i..i + 8])
    before = words
  }

  left = before[7]
  for i in row.size / 8 * 8..row.size {
    invariant left == if i == 0 { old left } else { difference(i - 1) }
    invariant every j in i..row.size { row[j] == old row[j] }
    invariant every j in 0..i {
      row[j] == difference(j) -% (if j == 0 { old left } else { difference(j - 1) })
        and misses[j] == row[j] -% old row[j]
    }

    word = difference(i)
    misses[i] = word -% left -% row[i]
    row[i] = word -% left
    left = word
  }
}

// The difference along z after `count` misses of a run.
spec fn summed(left: u64, row: [u64], misses: [u64], count: Int) -> u64 {
  opaque

  if count <= 0 { return left }
  summed(left, row, misses, count - 1) +% (word_at(row, count - 1) +% word_at(misses, count - 1))
}

inline fn add_guesses<T: Sample>(
  misses: [u64],
  below: fn(Size) -> u64,
  edit row: [u64],
  edit left: u64,
  edit values: [T],
) -> Bool {
  require row.size == misses.size == values.size
  claim result == every j in 0..row.size {
    sample.holds<T>(summed(old left, old row, misses, j + 1) +% below(j))
  }

  claim if result {
    left == summed(old left, old row, misses, row.size) and every j in 0..row.size {
      row[j] == old row[j] +% misses[j]
        and values[j].to_word() == summed(old left, old row, misses, j + 1) +% below(j)
    }
  }

  var sums: Lanes = [left; 8]
  for group in 0..row.size / 8 {
    invariant sums[7] == summed(old left, old row, misses, 8 * group)
    invariant every j in 8 * group..row.size { row[j] == old row[j] }
    invariant every j in 0..8 * group {
      word = summed(old left, old row, misses, j + 1) +% below(j)
      row[j] == old row[j] +% misses[j] and values[j].to_word() == word and sample.holds<T>(word)
    }

    i = 8 * group
    across = lanes.of(k => row[i + k] +% misses[i + k])
    lanes.put(across, edit row[i..i + 8])
    sums = lanes.running_sums(across, sums)
    proof sums_run_on(old left, old row, misses, i, across, sums)
    words = lanes.of(k => sums[k] +% below(i + k))
    prove every j in i..i + 8 {
      words[j - i] == summed(old left, old row, misses, j + 1) +% below(j)
    }

    if not sample.from_words(words, edit values[i..i + 8]) { return false }
  }

  left = sums[7]
  for i in row.size / 8 * 8..row.size {
    invariant left == summed(old left, old row, misses, i)
    invariant every j in i..row.size { row[j] == old row[j] }
    invariant every j in 0..i {
      word = summed(old left, old row, misses, j + 1) +% below(j)
      row[j] == old row[j] +% misses[j] and values[j].to_word() == word and sample.holds<T>(word)
    }

    row[i] +%= misses[i]
    left +%= row[i]
    prove left == summed(old left, old row, misses, i + 1) by {
      unfold summed(old left, old row, misses, i + 1)
    }

    if not sample.from_words([left +% below(i)], edit values[i..i + 1]) { return false }
  }

  true
}

// Keeps what the rest of the grid will look back at, given the `recent` values, which the scan has
// just passed. Like the row, `saved` grows as values arrive.
pub fn Scan.save_plane<T: Sample>(self, recent: [T], edit saved: Plane) {
  proved require @extents.are_saved(@position - recent.size, saved.size())
  claim @extents.are_saved(@position, saved.size())
  claim saved.precision() == (old saved).precision()
  claim every grid: List<u64> {
    if saved.is_wide_enough(recent)
        and are_words(recent, grid, @position - recent.size)
        and (old saved).is_of(@extents, grid, @position - recent.size) {
      saved.is_of(@extents, grid, @position)
    }
  }

  match edit saved {
    :singles(patterns) => @save_patterns(recent, edit patterns)
    :doubles(patterns) => @save_patterns(recent, edit patterns)
  }
}

fn Scan.save_patterns<T: Sample, B: Sample>(self, recent: [T], edit saved: List<B>) {
  proved require @extents.are_saved(@position - recent.size, saved.size)
  claim @extents.are_saved(@position, saved.size)
  claim every grid: List<u64> {
    if (every value in recent { sample.holds<B>(value.to_word()) })
        and are_words(recent, grid, @position - recent.size)
        and are_last_plane(old saved, @extents, grid, @position - recent.size) {
      are_last_plane(saved, @extents, grid, @position)
    }
  }

  plane_size = @extents.plane
  if plane_size == @extents.grid or @values_left() == 0 { return }
  kept = min(@position, plane_size)
  saved.grow_to(kept, B.from_word(0))
  last = recent.last_items(kept)
  in_this_plane = last.last_items(@at)
  in_plane_before = last[..last.size - in_this_plane.size]
  copy_on_cores(in_this_plane, edit saved[@at - in_this_plane.size..@at])
  copy_on_cores(in_plane_before, edit saved.last_items(in_plane_before.size))
  proof last_plane(@position, plane_size)
}

// It goes by blocks, as the scans do, so that each core tends to copy what's in its own cache.
fn copy_on_cores<T: Sample, B: Sample>(values: [T], edit patterns: [B]) {
  require values.size == patterns.size
  claim every i in 0..values.size { identical(patterns[i], B.from_word(values[i].to_word())) }

  if values.size <= block.max_misses { return copy_bits(values, edit patterns) }
  patterns.parallel_chunks(
    block.max_misses,
    (start, edit part) => copy_bits(values[start..start + part.size], edit part),
  )
}

simd fn copy_bits<T: Sample, B: Sample>(values: [T], edit patterns: [B]) {
  require values.size == patterns.size
  claim every i in 0..values.size { identical(patterns[i], B.from_word(values[i].to_word())) }

  simd512.enable()
  for i in 0..values.size { patterns[i] = B.from_word(values[i].to_word()) }
}
