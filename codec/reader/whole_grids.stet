// Restores a whole grid, into a list that grows as its values arrive.

part of reader

// Returns the whole of the header's next grid, which has this shape.
pub fn Reader.next_grid<T: Sample, E>(
  edit self,
  shape: Shape,
  source: fn() -> List<u8>? fails E,
) -> List<T> fails E | Refusal {
  proved require @is_between_grids()
  claim if succeeds { @is_between_grids() }
  claim if succeeds and not old @sweep.waiting.is_empty() {
    result.size == if shape.size() == 0 { 0 } else { @sweep.scan.extents.grid }
  }

  claim @input.input.whole == old @input.input.whole

  // If the input goes on with a grid's blocks, it returns that grid bit for bit, or it fails.
  claim every file: List<u8>, grid: List<u64> {
    if succeeds and @is_reading(file, old @input.passed, T.precision, grid) {
      are_words(result, grid, 0)
    }
  }

  size = @sweep.start_grid(shape) else return []
  @has_failed = true
  first = @first_value<T, E>(source)
  var values: List<T> = [first]
  while values.size < size {
    invariant @has_failed and @sweep.scan.extents.grid == size and @sweep.saved.size() == 0
    invariant @sweep.scan.position == values.size and keeps_block(@jobs, @sweep.scan)
    invariant @input.passed == old @input.passed + blocks_in(values.size)
    invariant every file: List<u8>, grid: List<u64> {
      if @is_reading(file, old @input.passed, T.precision, grid) { @is_restoring(grid, 0, values) }
    }

    decreases size - values.size

    room = earned_room(size, values.size)
    values.reserve_exact(room - values.size)
    values.grow_to(room, first)
    @restore(0, edit values[..], source)
  }

  @has_failed = false
  values
}

// Restores the first value of a grid that has just been started. A list's new room has to be filled
// with some value, and a caller's type needn't allow any that wasn't saved. So this one is restored
// as a bit pattern, and the room for the others is filled with it.
inline fn Reader.first_value<T: Sample, E>(edit self, source: fn() -> List<u8>? fails E) -> T
    fails E | Refusal {
  word = match T.precision {
    :single => @first_word<u32, E>(source)
    :double => @first_word<u64, E>(source)
  }

  value = T.from_word(word)
  if value.to_word() != word { fail Refusal.nan_would_change }
  value
}

inline fn Reader.first_word<B: Sample, E>(edit self, source: fn() -> List<u8>? fails E) -> u64
    fails E | Refusal {
  var patterns = [B.from_word(0)]
  @restore(0, edit patterns, source)
  patterns[0].to_word()
}

// Like `next_grid`, for a type that's chosen as the program runs. It has to have the grid's width.
pub fn Reader.next_grid_as<E>(
  edit self,
  shape: Shape,
  wanted: ValueType,
  source: fn() -> List<u8>? fails E,
) -> Restored fails E | Refusal {
  proved require @is_between_grids()
  claim if succeeds { @is_between_grids() }
  claim @input.input.whole == old @input.input.whole

  match wanted {
    :f64 => :f64(@next_grid<F64, E>(shape, source))
    :f32 => :f32(@next_grid<F32, E>(shape, source))
    :u64 => :u64(@next_grid<u64, E>(shape, source))
    :u32 => :u32(@next_grid<u32, E>(shape, source))
  }
}
