// Fills in the answers to requests, as their grid's values are decoded.

import ./lorenzo { are_words, word_at }
import ./refusal { Refusal }
import ./room { earned_room }
import ./sample { Precision, Sample, can_become, is_saved_as }
import ./typed { Restored, ValueType }

// An answer of singles has met a double that none of them equals.
pub data WouldRound {}

// The answer to the request at `index`, which is its grid's values from the position `start` to
// `end`. `values` has those that have arrived.
pub type Answer {
  pub readonly index: Size,
  pub readonly start: Size,
  pub readonly end: Size,
  pub values: Restored,
} where start <= end

// It has all of its values from before this position of its grid.
pub spec fn Answer.has_reached(self, position: Int) -> Bool {
  @values.size() == max(min(position, @end) - @start, 0)
}

// Those that it has are exactly this grid's, whose words have the `saved` width.
pub spec fn Answer.is_of(self, saved: Precision, grid: [u64]) -> Bool {
  match @values {
    :f64(values) => are_values(values, saved, grid, @start)
    :f32(values) => are_values(values, saved, grid, @start)
    :u64(values) => are_values(values, saved, grid, @start)
    :u32(values) => are_values(values, saved, grid, @start)
  }
}

// Its type can hold the grid's values from `first` to `end`.
spec fn Answer.can_hold(self, saved: Precision, grid: [u64], first: Int, end: Int) -> Bool {
  match @values {
    :f64(_) => can_hold<F64>(saved, grid, first, end)
    :f32(_) => can_hold<F32>(saved, grid, first, end)
    :u64(_) => can_hold<u64>(saved, grid, first, end)
    :u32(_) => can_hold<u32>(saved, grid, first, end)
  }
}

// Like lorenzo's `are_words` and `can_hold`, for a type that needn't have the grid's width.
spec fn are_values<T: Sample>(values: [T], saved: Precision, grid: [u64], start: Int) -> Bool {
  every i in 0..values.size { is_saved_as(values[i], saved, word_at(grid, start + i)) }
}

spec fn can_hold<T: Sample>(saved: Precision, grid: [u64], start: Int, end: Int) -> Bool {
  every i in start..end { can_become<T>(saved, word_at(grid, i)) }
}

pub fn Answer.new(index: Size, start: Size, end: Size, wanted: ValueType) -> Answer {
  require start <= end
  claim result.start == start and result.end == end and result.has_reached(0)

  Answer { index, start, end, values: Restored.empty(wanted) }
}

// How many of a grid's values have to be decoded for these answers.
pub fn values_needed(answers: [Answer]) -> Size {
  claim every answer in answers { answer.start == answer.end or answer.end <= result }
  claim result == 0 or any answer in answers { answer.start < answer.end == result }

  var needed: Size = 0
  for answer in answers {
    if answer.start < answer.end { needed = max(needed, answer.end) }
  }

  needed
}

// Gives each answer its share of the grid's next bit patterns, which begin at `position`.
pub fn offer_to_all<B: Sample>(edit answers: [Answer], position: Size, patterns: [B])
    fails Refusal | WouldRound {
  proved require every answer in answers { answer.has_reached(position) }
  claim if succeeds {
    every k, answer in answers {
      answer.start == old answers[k].start
        and answer.end == old answers[k].end
        and answer.has_reached(position + patterns.size)
    }
  }

  claim every grid: List<u64> {
    if succeeds and are_words(patterns, grid, position) {
      every k, answer in answers {
        if (old answers)[k].is_of(B.precision, grid) { answer.is_of(B.precision, grid) }
      }
    }
  }

  for edit answer in answers { answer.offer(position, patterns) }
}

fn Answer.offer<B: Sample>(edit self, position: Size, patterns: [B]) fails Refusal | WouldRound {
  proved require @has_reached(position)
  claim @start == old @start and @end == old @end
  claim if succeeds { @has_reached(position + patterns.size) }

  // It fails just when a value in its own range would change.
  claim every grid: List<u64> {
    if (old self).is_of(B.precision, grid) and are_words(patterns, grid, position) {
      succeeds == (old self).can_hold(
        B.precision,
        grid,
        max(@start, position),
        min(@end, position + patterns.size),
      ) and if succeeds { @is_of(B.precision, grid) }
    }
  }

  (first, end) = (max(@start, position), min(@end, position + patterns.size))
  if first >= end { return }
  (share, size) = (patterns[first - position..end - position], @end - @start)
  match edit @values {
    :f64(values) => append(share, size, edit values)
    :f32(values) => append(share, size, edit values)
    :u64(values) => append(share, size, edit values)
    :u32(values) => append(share, size, edit values)
  }
}

// An answer gets room as if this many of its values had arrived. Its size is the caller's own, and
// when many answers grow side by side, the allocator keeps much of what they outgrow.
const advance = 1 << 22

// Adds the values of these bit patterns to a list that will have `size` in the end.
fn append<B: Sample, T: Sample>(patterns: [B], size: Size, edit values: List<T>)
    fails Refusal | WouldRound {
  proved require patterns.size > 0 and values.size + patterns.size <= size
  claim values.size == old values.size + patterns.size

  // At the grid's own width, nothing is refused for rounding.
  claim if B.precision == T.precision { succeeds or fails Refusal }
  claim every grid: List<u64>, first: Size {
    if are_values(old values, B.precision, grid, first)
        and are_words(patterns, grid, first + old values.size) {
      succeeds == can_hold<T>(B.precision, grid, first + old values.size, first + values.size)
        and if succeeds { are_values(values, B.precision, grid, first) }
    }
  }

  (start, end) = (values.size, values.size + patterns.size)
  room = earned_room(size, min(max(end, advance), size) - 1)
  values.reserve_exact(room - start)
  values.grow_to(end, T.from_word(0))
  if convert(patterns, edit values[start..]) { return }

  // The first value that changed decides, so it doesn't matter where the portions end.
  changed = patterns.first_where(pattern => not converts_back(value_of<B, T>(pattern), pattern))
  if changed is some(pattern) and not value_of<B, F64>(pattern).is_nan() { fail WouldRound {} }
  fail Refusal.nan_would_change
}

// Returns false if any of the values wouldn't convert back to exactly the bits of its pattern.
simd fn convert<B: Sample, T: Sample>(patterns: [B], edit values: [T]) -> Bool {
  require patterns.size == values.size
  claim if result {
    every i in 0..values.size { is_saved_as(values[i], B.precision, patterns[i].to_word()) }
  }

  claim if B.precision == T.precision {
    result == every i in 0..values.size { values[i].to_word() == patterns[i].to_word() }
  }

  claim result == every pattern in patterns { can_become<T>(B.precision, pattern.to_word()) }

  var is_changed = false
  for i in 0..patterns.size {
    values[i] = value_of<B, T>(patterns[i])
    is_changed |= not converts_back(values[i], patterns[i])
  }

  not is_changed
}

inline fn value_of<B: Sample, T: Sample>(pattern: B) -> T {
  T.from_word(sample.at_width(pattern.to_word(), B.precision, T.precision))
}

inline fn converts_back<B: Sample, T: Sample>(value: T, pattern: B) -> Bool {
  sample.at_width(value.to_word(), T.precision, B.precision) == pattern.to_word()
}
