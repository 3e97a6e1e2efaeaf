// What a caller can ask a checkpoint for, and the answers as they're filled in.

import ./header { MixedGridInfo }
import ./lorenzo { are_words, can_hold }
import ./reader { earned_room }
import ./refusal { GridMisuse, Refusal, WidthRefusal }
import ./sample { Sample }
import ./shape { Shape }
import ./typed { Restored, ValueType }

// `shape` is what the whole grid is expected to have. With no `planes`, it asks for all of them.
pub data Request { name: Text, shape: Shape, value_type: ValueType, planes: Planes? = none }

// The planes from z = `start` up to z = `end`, which is left out. They're counted from zero.
pub data Planes { start: Int, end: Int }

// Fails unless the request fits `found`, which is the checkpoint's grid of that name.
pub fn check_fit(request: Request, found: MixedGridInfo?) fails Refusal | WidthRefusal {
  claim succeeds
    == (found is some(grid)
      and grid.shape == request.shape
      and grid.precision == request.value_type.precision)

  grid = found else fail Refusal.no_such_grid(request.name)
  if grid.shape != request.shape { fail Refusal.wrong_shape(request.name, grid.shape) }
  if grid.precision != request.value_type.precision {
    fail WidthRefusal { name: request.name, found: grid.precision }
  }
}

// The answer to the request at `index`, which is its grid's values from the position `start` to
// `end`. `values` has those that have arrived.
pub type Answer {
  pub readonly index: Size,
  pub readonly start: Size,
  pub readonly end: Size,
  pub values: Restored,
} where start <= end

pub fn Answer.new(index: Size, request: Request) -> Answer fails GridMisuse {
  planes = request.planes else Planes { start: 0, end: request.shape.nz }
  if not (0 <= planes.start <= planes.end <= request.shape.nz) {
    fail GridMisuse.bad_planes(request.name)
  }

  plane_size = request.shape.plane_size()
  Answer {
    index,
    start: planes.start * plane_size,
    end: planes.end * plane_size,
    values: Restored.empty(request.value_type),
  }
}

// How many of a grid's values have to be decoded for these answers.
pub fn values_needed(answers: [Answer]) -> Size {
  var needed: Size = 0
  for answer in answers {
    if answer.start < answer.end { needed = max(needed, answer.end) }
  }

  needed
}

// Takes its share of the grid's next bit patterns, which begin at `position`.
pub fn Answer.offer<B: Sample>(edit self, position: Size, patterns: [B]) fails Refusal {
  (first, end) = (max(@start, position), min(@end, position + patterns.size))
  if first >= end { return }
  (share, size) = (patterns[first - position..end - position], @end - @start)
  match edit @values {
    :f64(values) => append(share, size, edit values)
    :f32(values) => append(share, size, edit values)
    :u64(values) => append(share, size, edit values)
    :u32(values) => append(share, size, edit values)
  }
}

// An answer gets room as if this many of its values had arrived. Its size is the caller's own, and
// when many answers grow side by side, the allocator keeps much of what they outgrow.
const advance = 1 << 22

// Adds values with these bits to a list that will have `size` in the end.
fn append<B: Sample, T: Sample>(patterns: [B], size: Size, edit values: List<T>) fails Refusal {
  proved require patterns.size > 0 and values.size + patterns.size <= size

  (start, end) = (values.size, values.size + patterns.size)
  room = earned_room(size, min(max(end, advance), size) - 1)
  values.reserve_exact(room - start)
  values.grow_to(end, T.from_word(0))
  if not convert(patterns, edit values[start..]) { fail Refusal.nan_would_change }
}

// Returns false if any of the values couldn't hold exactly the bits of its pattern.
simd fn convert<B: Sample, T: Sample>(patterns: [B], edit values: [T]) -> Bool {
  require patterns.size == values.size

  var is_changed = false
  for i in 0..patterns.size {
    values[i] = T.from_word(patterns[i].to_word())
    is_changed |= values[i].to_word() != patterns[i].to_word()
  }

  not is_changed
}
