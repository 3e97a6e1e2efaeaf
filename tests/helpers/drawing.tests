// Draws shapes, and checkpoints of both widths and many blocks.

import magma { MixedGridInfo, MixedHeader, Planes, Precision, Sample, Selection, Shape, ValueType }
import random { Rng }

// Its rows have up to a block of values, and its planes up to about three. It has two planes, and
// up to `more_values` beyond those.
pub fn draw_large_shape(edit rng: Rng, more_values: Size) -> Shape {
  nx = 1 + rng.below(1 << rng.below(15))
  ny = 1 + rng.below(1 + ((50_000 / nx) >> rng.below(3)))
  Shape { nx, ny, nz: 2 + rng.below(1 + more_values / (nx * ny)) }
}

// Half of these are tiny or empty.
pub fn draw_shape(edit rng: Rng) -> Shape {
  if rng.chance(0.5) {
    return Shape { nx: rng.below(4), ny: rng.below(4), nz: rng.below(5) }
  }

  draw_large_shape(edit rng, 100_000)
}

pub fn draw_planes(edit rng: Rng, shape: Shape) -> Planes {
  (a, b) = (rng.below(shape.nz + 1), rng.below(shape.nz + 1))
  Planes { start: min(a, b), end: max(a, b) }
}

// A grid's values are held as the codec's words, so that one model serves every type.
pub data Field { info: MixedGridInfo, words: List<u64> }

// It's a noisy wave, with a NaN in one place that no float can hold.
fn draw_field(edit rng: Rng, name: Str) -> Field {
  precision: Precision = if rng.chance(0.5) { :single } else { :double }
  info = MixedGridInfo { name, shape: draw_shape(edit rng), precision }
  var words = List.filled_by(info.shape.size(), i => {
    value = F64(i % 1800) / 900.0 - 1.0 + rng.float() / 1e4
    if precision == :single { F32(value).to_word() } else { value.to_word() }
  })

  if words.size > 0 { words[rng.below(words.size)] = 0xffff_ffff << 32 }
  Field { info, words }
}

pub fn draw_fields(edit rng: Rng) -> List<Field> {
  List.filled_by(1 + rng.below(4), i => draw_field(edit rng, "{i}"))
}

pub fn has_nan(words: [u64]) -> Bool { words.has(0xffff_ffff << 32) }

pub fn type_of(field: Field, is_float: Bool) -> ValueType {
  match field.info.precision {
    :single => if is_float { :f32 } else { :u32 }
    :double => if is_float { :f64 } else { :u64 }
  }
}

// Cuts the field into portions, each with a type that can hold it.
pub fn each_portion<E>(edit rng: Rng, field: Field, visit: fn([u64], ValueType) fails E) fails E {
  var rest = field.words[..]
  while not rest.is_empty() {
    words = rest.first_items(1 + rng.below(1 + (field.words.size >> rng.below(6))))
    visit(words, type_of(field, rng.chance(0.5) and not has_nan(words)))
    rest = rest[words.size..]
  }
}

pub fn saved_in_portions(edit rng: Rng, fields: [Field]) -> List<u8> {
  var out = List<u8>()
  magma.write_mixed_with(
    MixedHeader { grids: fields.map(field => field.info) },
    bytes => out.extend(bytes),
    put => for field in fields {
      each_portion(edit rng, field, (words, value_type) => match value_type {
        :f64 => put(:f64(words.map(F64.from_word)))
        :f32 => put(:f32(words.map(F32.from_word)))
        :u64 => put(:u64(words))
        :u32 => put(:u32(words.map(u32.from_word)))
      })
    },
  )

  out
}

// Takes an answer as the codec's words.
pub fn answer_words(edit selection: Selection, index: Size, value_type: ValueType) -> List<u64> {
  match value_type {
    :f64 => selection.take_answer<F64>(index).map(value => value.to_word())
    :f32 => selection.take_answer<F32>(index).map(value => value.to_word())
    :u64 => selection.take_answer<u64>(index)
    :u32 => selection.take_answer<u32>(index).map(value => value.to_word())
  }
}
