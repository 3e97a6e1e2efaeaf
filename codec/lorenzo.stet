// The Lorenzo predictor, which turns values into misses and back as it sweeps a grid.
//
// The guess for a value comes from the seven visited corners of its cube: the three that are one
// step back are added, the three that are two steps back are subtracted, and the far one is added.
// A corner outside the grid counts as zero, so a face gets the two-dimensional predictor, and an
// edge gets the previous value.
//
// The arithmetic is on the floats' bit patterns, as integers that wrap. Nothing is ever rounded, so
// it's the same on every machine, and NaNs and infinities need no special cases.
//
// That also lets the sum be regrouped. A value minus its guess is the same as a difference along z,
// then along y, then along x. That's three subtractions in place of seven, and it only has to
// remember one plane, one row and one value.

import ./shape { Shape }

// One sweep of one grid. It takes the values in order, in portions of any size.
pub type Predictor { first: FirstAxis, others: List<Axis> }

pub fn Predictor.new(shape: Shape) -> Predictor {
  // An axis of one point has nothing to predict from. Leaving it out saves its memory and its time.
  var first = FirstAxis { length: 1 }, others = List<Axis>()
  for (stride, length) in [(1, shape.nx), (shape.nx, shape.ny), (shape.plane_size(), shape.nz)] {
    if length <= 1 or stride == 0 { continue }
    if stride == 1 { first = FirstAxis { length } } else { others.push(Axis { stride, length }) }
  }

  Predictor { first, others }
}

// Replaces each of the grid's next values with its miss, which is the value minus its guess.
pub fn Predictor.to_misses(edit self, edit words: [u64]) {
  for edit axis in @others { axis.sweep(edit words, subtract_layer) }
  @first.subtract(edit words)
}

// Undoes `to_misses`.
pub fn Predictor.to_values(edit self, edit words: [u64]) {
  @first.add(edit words)
  for edit axis in @others { axis.sweep(edit words, add_layer) }
}

// The axis whose neighbors are next to each other in the sweep, which is usually x.
type FirstAxis { length: Size, at: Size = 0, previous: u64 = 0 } where at < length

fn FirstAxis.subtract(edit self, edit words: [u64]) {
  @sweep(edit words, (word, previous) => (word -% previous, word))
}

fn FirstAxis.add(edit self, edit words: [u64]) {
  @sweep(edit words, (word, previous) => (word +% previous, word +% previous))
}

// `step` takes a word and the previous value, and returns their replacements.
inline fn FirstAxis.sweep(edit self, edit words: [u64], step: fn(u64, u64) -> (u64, u64)) {
  var done: Size = 0
  while done < words.size {
    count = min(words.size - done, @length - @at)
    var previous = if @at == 0 { 0 } else { @previous }
    for edit word in words[done..done + count] { (word, previous) = step(word, previous) }
    @previous = previous
    @at = if @at + count == @length { 0 } else { @at + count }
    done += count
  }
}

// An axis whose neighbors are `stride` apart. It cuts the sweep into layers of that many values,
// which are rows for y and planes for z, and starts afresh after `length` of them.
type Axis {
  stride: Size,
  length: Size,
  layer: Size = 0,
  at: Size = 0,
  // The last `stride` values. It grows as they arrive, so that a shape that was read from a file
  // can't claim memory by itself.
  behind: List<u64> = [],
} where at < stride and layer < length and behind.size == if layer == 0 { at } else { stride }

// Calls `step` with each run of words and the values one layer behind them. The first layer has
// zeros behind it, so its words stay as they are.
inline fn Axis.sweep(edit self, edit words: [u64], step: fn(edit [u64], edit [u64])) {
  var done: Size = 0
  while done < words.size {
    count = min(words.size - done, @stride - @at)
    if @layer == 0 {
      @behind.extend(words[done..done + count])
    } else {
      step(edit words[done..done + count], edit @behind[@at..@at + count])
    }

    done += count
    if @at + count < @stride {
      @at += count
    } else if @layer + 1 < @length {
      (@layer, @at) = (@layer + 1, 0)
    } else {
      (@layer, @at) = (0, 0)
      @behind.clear()
    }
  }
}

simd fn subtract_layer(edit words: [u64], edit behind: [u64]) {
  require words.size == behind.size

  for i in 0..words.size { (words[i], behind[i]) = (words[i] -% behind[i], words[i]) }
}

simd fn add_layer(edit words: [u64], edit behind: [u64]) {
  require words.size == behind.size

  for i in 0..words.size {
    words[i] +%= behind[i]
    behind[i] = words[i]
  }
}
