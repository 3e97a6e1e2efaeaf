// Why a scan's row and last difference give the misses of the whole grid.

part of lorenzo

// Positions that stay in one row, or in one plane, have consecutive indexes in it.
proof fn same_plane(position: Int, size: Int, count: Int) {
  require position >= 0, count >= 0, size > 0, position % size + count <= size
  claim every i in position..position + count { i % size == position % size + i - position }
  claim (position + count) % size
    == if position % size + count == size { 0 } else { position % size + count }
  claim if position >= size {
    every i in position - size..position - size + count {
      i % size == position % size + i + size - position
    }
  }
}

// The indexes of the plane's worth of positions before `end`.
proof fn last_plane(end: Int, size: Int) {
  require end >= 0, size > 0
  claim every i in max(end - size, 0)..end {
    i % size == end % size - (end - i) + if end - i > end % size { size } else { 0 }
  }
}

// As `begin_run` leaves a scan that remembers this grid.
spec fn Scan.is_ready(self, grid: [u64]) -> Bool {
  opaque

  (if @x == 0 {
    @left == 0
  } else {
    @position <= @blank_to or @left == along_z(@extents, grid, @position - 1)
  })
    and if @is_one_row() {
      every word in @row { word == 0 }
    } else {
      @has_row(grid)
    }
}

// A run with these differences along z has these misses, and takes one scan to the other.
spec fn is_step(before: Scan, differences: [u64], misses: [u64], after: Scan) -> Bool {
  (size, column) = (misses.size, before.column())
  before.fits(size)
    and differences.size == size
    and after.extents == before.extents
    and after.blank_to == before.blank_to
    and after.position == before.position + size
    and column + size <= before.row.size == after.row.size
    and after.left == differences[size - 1]
    and (every i in 0..size {
      after.row[column + i]
          == differences[i] -% (if i == 0 { before.left } else { differences[i - 1] })
        and misses[i] == after.row[column + i] -% before.row[column + i]
    })
    and every c in 0..before.row.size {
      column <= c < column + size or after.row[c] == before.row[c]
    }
}

proof fn step_follows(before: Scan, differences: [u64], misses: [u64], after: Scan, grid: [u64]) {
  spec extents = before.extents
  spec start = before.position

  require is_step(before, differences, misses, after), before.is_ready(grid)
  require every i in 0..misses.size { differences[i] == along_z(extents, grid, start + i) }

  claim after.remembers(grid)
  claim if before.is_warm() { are_misses(misses, extents, grid, start) }

  same_plane(start, extents.plane, misses.size)
  same_plane(start, extents.row, misses.size)
  prove every i in 0..misses.size {
    if start + i > before.blank_to {
      after.row[before.column() + i] == along_x(extents, grid, start + i)
    }
  }

  prove if before.is_warm() {
    every i in 0..misses.size { misses[i] == miss_at(extents, grid, start + i) }
  }

  prove if after.at > 0 and not after.is_one_row() { after.has_row(grid) }
}

proof fn sums_run_on(left: u64, row: [u64], misses: [u64], first: Int, across: Lanes, sums: Lanes) {
  require 0 <= first <= min(row.size, misses.size) - 8,
    every k in 0..8 { across[k] == row[first + k] +% misses[first + k] }
  require sums[0] == summed(left, row, misses, first) +% across[0]
  require every k in 1..8 { sums[k] == sums[k - 1] +% across[k] }
  claim every k in 0..8 { sums[k] == summed(left, row, misses, first + k + 1) }
}

// Adding up a run's misses gives back its differences along z.
proof fn sums_undo(scan: Scan, misses: [u64], grid: [u64]) {
  spec (extents, start, column) = (scan.extents, scan.position, scan.column())

  require scan.fits(misses.size), column + misses.size <= scan.row.size
  require scan.is_ready(grid), scan.is_warm(), are_misses(misses, extents, grid, start)

  claim every i in 0..misses.size {
    summed(scan.left, scan.row[column..column + misses.size], misses, i + 1)
      == along_z(extents, grid, start + i)
  }

  same_plane(start, extents.row, misses.size)
  prove every i in 0..misses.size {
    scan.row[column + i] +% misses[i] == along_x(extents, grid, start + i)
  }
}

// A miss is what its position adds to its column of the row.
proof fn misses_move_row(extents: Extents, grid: [u64], start: Int, count: Int, plane_start: Int) {
  spec x = start % extents.row

  require start >= 0, start >= plane_start, count > 0, x + count <= extents.row
  require every i in start..start + count { i % extents.plane == i - plane_start }

  claim every column in 0..extents.row {
    row_at(extents, grid, column, start + count, plane_start)
      == row_at(extents, grid, column, start, plane_start)
        +% if x <= column < x + count { miss_at(extents, grid, start + column - x) } else { 0 }
  }
}

// A plane has whole rows.
proof fn row_in_plane(extents: Extents, position: Int) {
  require position >= 0
  claim position % extents.row <= position % extents.plane
}

// The differences along x in a row add up to the last difference along z.
proof fn row_adds_up(extents: Extents, grid: [u64], start: Int, row: [u64], count: Int) {
  require start >= 0, start % extents.row == 0, 0 <= count <= row.size <= extents.row
  require every column in 0..row.size { row[column] == along_x(extents, grid, start + column) }
  claim summed(0, row, [], count)
    == if count == 0 { 0 } else { along_z(extents, grid, start + count - 1) }

  if count > 0 { row_adds_up(extents, grid, start, row, count - 1) }
}

proof fn skip_follows(before: Scan, stretch: Stretch, after: Scan, grid: [u64]) {
  spec extents = before.extents

  require before.follows(grid),
    stretch.is_of(extents, grid, before.position),
    extents.row < extents.grid
  require after.extents == extents, after.blank_to == before.blank_to
  require after.position == before.position + stretch.size, stretch.sums.size <= after.row.size
  require every column in 0..stretch.sums.size {
    after.row[column]
      == (if stretch.starts_plane { 0 } else { word_at(before.row, column) })
        +% stretch.sums[column]
  }

  require after.left
    == summed(0, after.row.first_items(after.x), [], after.row.first_items(after.x).size)

  claim after.follows(grid)

  end = after.position
  plane_start = end - 1 - (end - 1) % extents.plane
  same_plane(end - 1, extents.plane, 1)
  prove every column in 0..extents.row {
    after.row[column] == row_at(extents, grid, column, end, plane_start)
  }

  row_in_plane(extents, end)
  if after.x > 0 {
    row_adds_up(extents, grid, end - after.x, after.row.first_items(after.x), after.x)
  }
}
