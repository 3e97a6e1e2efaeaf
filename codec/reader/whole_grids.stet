// Restores a whole grid, into a list that grows as its values arrive.

part of reader

// Returns the whole of the next grid that has any values, or an empty list if there's none.
pub fn Reader.next_grid<T: Sample, E>(edit self, source: fn() -> List<u8>? fails E) -> List<T>
    fails E | Refusal {
  proved require @is_between_grids()
  claim if succeeds { @is_between_grids() }
  claim if succeeds and not old @sweep.waiting.is_empty() {
    result.size == @sweep.scan.extents.grid
  }

  claim @input.input.whole == old @input.input.whole

  // If the input goes on with a grid's blocks, it returns that grid bit for bit, or it fails.
  claim every file: List<u8>, grid: List<u64> {
    if succeeds and @is_reading<T>(file, old @input.passed, grid) { are_words(result, grid, 0) }
  }

  size = @sweep.resume() else return []
  @has_failed = true

  // New room is filled with the first value, since a caller's type needn't allow any that it didn't
  // save.
  word = match T.precision {
    :single => @first_word<u32, E>(source)
    :double => @first_word<u64, E>(source)
  }

  first = T.from_word(word)
  if first.to_word() != word { fail Refusal.nan_would_change }
  var values: List<T> = [first]
  while values.size < size {
    invariant @has_failed and @sweep.scan.extents.grid == size and @sweep.saved.size() == 0
    invariant @sweep.scan.position == values.size and keeps_block(@jobs, @sweep.scan)
    invariant @input.passed == old @input.passed + blocks_in(values.size)
    invariant every file: List<u8>, grid: List<u64> {
      if @is_reading<T>(file, old @input.passed, grid) { @is_restoring(grid, 0, values) }
    }

    decreases size - values.size

    // The list grows in place. If it were copied to a new one, the allocator might keep the old.
    room = earned_room(size, values.size)
    values.reserve_exact(room - values.size)
    values.grow_to(room, first)
    @restore(0, edit values[..], source)
  }

  @has_failed = false
  values
}

// Restores the first value of a grid that has just been started. B is the type of its bit patterns.
inline fn Reader.first_word<B: Sample, E>(edit self, source: fn() -> List<u8>? fails E) -> u64
    fails E | Refusal {
  var patterns = [B.from_word(0)]
  @restore(0, edit patterns, source)
  patterns[0].to_word()
}

// Returns the whole of the next grid, which has `size` values, as a type that has its width.
pub fn Reader.next_grid_as<E>(
  edit self,
  wanted: ValueType,
  size: Size,
  source: fn() -> List<u8>? fails E,
) -> Restored fails E | Refusal {
  proved require @is_between_grids()
  claim if succeeds { @is_between_grids() }
  claim @input.input.whole == old @input.input.whole

  match wanted {
    :f64 => :f64(if size == 0 { [] } else { @next_grid<F64, E>(source) })
    :f32 => :f32(if size == 0 { [] } else { @next_grid<F32, E>(source) })
    :u64 => :u64(if size == 0 { [] } else { @next_grid<u64, E>(source) })
    :u32 => :u32(if size == 0 { [] } else { @next_grid<u32, E>(source) })
  }
}
