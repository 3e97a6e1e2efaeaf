// Drawn checkpoints of both widths and many blocks, against the values that went into them.

import magma {
  FlexibleRequest, Grid, MixedGrid, MixedGridInfo, MixedHeader, Planes, Portions, Request, Sample,
  Selection, Shape, ValueType, Values, WidthRefusal,
}
import random { Rng }
import streams
import ./helpers/forging { forged, payloads_of }

// A grid's values are held as the codec's words, so that one model serves every type.
data Field { info: MixedGridInfo, words: List<u64> }

fn draw_shape(edit rng: Rng) -> Shape {
  if rng.chance(0.5) {
    return Shape { nx: rng.below(4), ny: rng.below(4), nz: rng.below(5) }
  }

  nx = 1 + rng.below(1 << rng.below(15))
  ny = 1 + rng.below(1 + ((50_000 / nx) >> rng.below(3)))
  Shape { nx, ny, nz: 2 + rng.below(1 + 100_000 / (nx * ny)) }
}

// It's a noisy wave, with a NaN in one place that no float can hold.
fn draw_field(edit rng: Rng, name: Str) -> Field {
  precision: magma.Precision = if rng.chance(0.5) { :single } else { :double }
  info = MixedGridInfo { name, shape: draw_shape(edit rng), precision }
  var words = List.filled_by(info.shape.size(), i => {
    value = F64(i % 1800) / 900.0 - 1.0 + rng.float() / 1e4
    if precision == :single { F32(value).to_word() } else { value.to_word() }
  })

  if words.size > 0 { words[rng.below(words.size)] = 0xffff_ffff << 32 }
  Field { info, words }
}

fn draw_fields(edit rng: Rng) -> List<Field> {
  List.filled_by(1 + rng.below(4), i => draw_field(edit rng, "{i}"))
}

fn has_nan(words: [u64]) -> Bool { words.has(0xffff_ffff << 32) }

fn type_of(field: Field, is_float: Bool) -> ValueType {
  match field.info.precision {
    :single => if is_float { :f32 } else { :u32 }
    :double => if is_float { :f64 } else { :u64 }
  }
}

// Cuts the field into portions, each with a type that can hold it.
fn each_portion<E>(edit rng: Rng, field: Field, visit: fn([u64], ValueType) fails E) fails E {
  var rest = field.words[..]
  while not rest.is_empty() {
    words = rest.first_items(1 + rng.below(1 + (field.words.size >> rng.below(6))))
    visit(words, type_of(field, rng.chance(0.5) and not has_nan(words)))
    rest = rest[words.size..]
  }
}

fn saved_in_portions(edit rng: Rng, fields: [Field]) -> List<u8> {
  var out = List<u8>()
  magma.write_mixed_with(
    MixedHeader { grids: fields.map(field => field.info) },
    bytes => out.extend(bytes),
    put => for field in fields {
      each_portion(edit rng, field, (words, value_type) => match value_type {
        :f64 => put(:f64(words.map(F64.from_word)))
        :f32 => put(:f32(words.map(F32.from_word)))
        :u64 => put(:u64(words))
        :u32 => put(:u32(words.map(u32.from_word)))
      })
    },
  )

  out
}

// The blocks that the field has in a checkpoint of its own.
fn blocks_alone(field: Field) -> List<List<u8>> {
  (name, shape) = (field.info.name, field.info.shape)
  bytes = match field.info.precision {
    :single => magma.pack([Grid { name, shape, values: field.words.map(u32.from_word) }])
    :double => magma.pack([Grid { name, shape, values: field.words }])
  }

  copy payloads_of(bytes)[1..]
}

test "each grid has the blocks that it would have alone, and is listed with their size" (
  seed: u64,
) {
  set_time_limit(120s)
  var rng = random.new(seed)
  fields = draw_fields(edit rng)
  bytes = saved_in_portions(edit rng, fields)
  blocks = fields.map(blocks_alone)
  expect payloads_of(bytes)[1..] == blocks.flat_map(own => own)
  expect magma.list_packed(bytes).grids.map(grid => grid.stored_size)
    == blocks.map(own => own.sum(block => block.size + 24))
}

fn next_words<T: Sample>(
  edit portions: Portions,
  count: Size,
  source: fn() -> List<u8>?,
) -> List<u64> {
  var values = List.filled(count, T.from_word(0))
  portions.get(edit values, source)
  values.map(value => value.to_word())
}

test "the grids come back whole, and in portions of any sizes and types" (seed: u64) {
  set_time_limit(120s)
  var rng = random.new(seed), at: Size = 0
  fields = draw_fields(edit rng)
  bytes = saved_in_portions(edit rng, fields)
  var checkpoint = magma.unpack_mixed(bytes, _ => :bits)
  for Field { info, words } in fields {
    expect words == match info.precision {
      :single => checkpoint.take_grid<u32>(info.name, info.shape).map(value => value.to_word())
      :double => checkpoint.take_grid<u64>(info.name, info.shape)
    }
  }

  magma.read_mixed_with(
    () => streams.next_from(bytes, edit at),
    (_, edit portions, source) => for field in fields {
      each_portion(edit rng, field, (words, value_type) => {
        expect words == match value_type {
          :f64 => next_words<F64>(edit portions, words.size, source)
          :f32 => next_words<F32>(edit portions, words.size, source)
          :u64 => next_words<u64>(edit portions, words.size, source)
          :u32 => next_words<u32>(edit portions, words.size, source)
        }
      })
    },
  )
}

fn answer_words(edit selection: Selection, index: Size, value_type: ValueType) -> List<u64> {
  match value_type {
    :f64 => selection.take_answer<F64>(index).map(value => value.to_word())
    :f32 => selection.take_answer<F32>(index).map(value => value.to_word())
    :u64 => selection.take_answer<u64>(index)
    :u32 => selection.take_answer<u32>(index).map(value => value.to_word())
  }
}

test "the planes asked for have the bits that were saved, whatever else is asked for" (seed: u64) {
  set_time_limit(120s)
  var rng = random.new(seed), requests = List<Request>(), expected = List<[u64]>()
  fields = draw_fields(edit rng)
  bytes = saved_in_portions(edit rng, fields)
  for _ in 0..rng.below(7) {
    field = fields[rng.below(fields.size)]
    (name, shape) = (field.info.name, field.info.shape)
    (a, b) = (rng.below(shape.nz + 1), rng.below(shape.nz + 1))
    planes = Planes { start: min(a, b), end: max(a, b) }
    words = field.words[planes.start * shape.nx * shape.ny..planes.end * shape.nx * shape.ny]
    is_float = rng.chance(0.6)
    request = Request { name, shape, value_type: type_of(field, is_float), planes }
    if is_float and has_nan(words) {
      expect magma.select_packed(bytes, requests + [request]) fails :nan_would_change
    } else {
      requests.push(request)
      expected.push(words)
    }
  }

  var at: Size = 0
  limit = expected.sum(words => words.size)
  var selection = magma.select(() => streams.next_from(bytes, edit at), requests, limit)
  for index, request in requests {
    expect answer_words(edit selection, index, request.value_type) == expected[index]
  }
}

// IEEE 754's widening, by integers alone. The only NaN that it's for is the standard one.
fn widened(single: u32) -> u64 {
  (sign, exponent, fraction) =
    (u64(single >> 31) << 63, u64(single >> 23) & 0xff, u64(single) & 0x7f_ffff)
  if exponent == 0xff { return sign | (0x7ff << 52) | (fraction << 29) }
  if exponent > 0 { return sign | ((exponent + 896) << 52) | (fraction << 29) }
  if fraction == 0 { return sign }

  // A subnormal single is a normal double, whose leading one isn't stored.
  top = 63 - fraction.leading_zeros()
  sign | (u64(874 + top) << 52) | ((fraction ^ (1 << top)) << (52 - top))
}

// Any single that a float can hold, with plenty of zeros, subnormals, infinities and NaNs.
fn draw_single(edit rng: Rng) -> u32 {
  bits = u32(rng.below(1 << 32))
  single = match rng.below(8) {
    0 => (bits & 0x8000_0000) | ((bits & 0x7f_ffff) >> rng.below(24))
    1 => (bits & 0x8000_0000) | 0x7f80_0000
    else => bits
  }

  if (single & 0x7fff_ffff) > 0x7f80_0000 { 0x7fc0_0000 } else { single }
}

test "a field gives the same answers whichever width it was saved at, and is never rounded" (
  seed: u64,
) {
  set_time_limit(120s)
  var rng = random.new(seed), requests = List<FlexibleRequest>(), expected = List<[u64]>()
  shape = draw_shape(edit rng)
  singles = List.filled_by(shape.size(), _ => draw_single(edit rng))
  (narrow, wide) = (singles.map(single => single.to_word()), singles.map(widened))

  // One value of this grid is a number with a bit that no single has.
  var precise = copy wide
  odd = rng.below(max(precise.size, 1))
  if precise.size > 0 {
    precise[odd] = (precise[odd] & ~(1 << 62)) | (1 << rng.below(29))
  }

  bytes = magma.pack_mixed([
    MixedGrid { name: "wide", shape, values: :u64(wide) },
    MixedGrid { name: "narrow", shape, values: :u32(singles) },
    MixedGrid { name: "precise", shape, values: :u64(precise) },
  ])
  for _ in 0..1 + rng.below(8) {
    name = ["wide", "narrow", "precise"][rng.below(3)]
    (a, b) = (rng.below(shape.nz + 1), rng.below(shape.nz + 1))
    planes = Planes { start: min(a, b), end: max(a, b) }
    (start, end) = (planes.start * shape.plane_size(), planes.end * shape.plane_size())
    value_type: ValueType = if rng.chance(0.5) { :f32 } else { :f64 }
    request = FlexibleRequest { name, shape, value_type, planes, either_width: true }
    if name == "precise" and value_type == :f32 and start <= odd < end {
      expect magma.select_flexible_packed(bytes, requests + [request]) fails WidthRefusal {
        name: "precise",
        found: :double,
      }
    } else {
      words = if value_type == :f32 {
        narrow[..]
      } else if name == "precise" {
        precise[..]
      } else {
        wide[..]
      }

      requests.push(request)
      expected.push(words[start..end])
    }
  }

  var at: Size = 0
  limit = expected.sum(words => words.size)
  var selection = magma.select_flexible(() => streams.next_from(bytes, edit at), requests, limit)
  for index, request in requests {
    expect answer_words(edit selection, index, request.value_type) == expected[index]
  }
}
