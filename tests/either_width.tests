// Checkpoints from before and after a field changed its width.

import magma {
  FlexibleRequest, Grid, MixedGrid, Planes, Request, Sample, Selection, Shape, ValueType,
  WidthRefusal,
}
import random { Rng }
import streams
import ./helpers/drawing { answer_words, draw_planes, draw_shape }
import ./helpers/samples { melt_shape, old_zeros, spare_shape, zeros_shape }
import ./helpers/sources { trickle }

const porosity_shape = Shape { nx: 2, ny: 1, nz: 2 }

const melt: List<F64> = [0.0, 0.25, 0.5, 0.75, 1.0, -0.0]
const porosity: List<u32> = [0x3dcc_cccd, 0x3fc0_0000, 0xff80_0000, 0x8000_0000]

fn step_9() -> List<u8> {
  magma.pack_mixed(
    [
      MixedGrid { name: "melt", shape: melt_shape, values: :f64(melt) },
      MixedGrid { name: "porosity", shape: porosity_shape, values: :u32(porosity) },
      MixedGrid { name: "spare", shape: spare_shape, values: :f32([]) },
    ],
    "step 9",
  )
}

const single_melt = FlexibleRequest {
  name: "melt",
  shape: melt_shape,
  value_type: :f32,
  either_width: true,
}

const double_melt = FlexibleRequest { ..single_melt, value_type: :f64 }

fn melt_alone<T: Sample>(values: [T]) -> List<u8> {
  magma.pack([Grid { name: "melt", shape: melt_shape, values }])
}

fn in_planes(request: FlexibleRequest, start: Int, end: Int) -> FlexibleRequest {
  FlexibleRequest { ..request, planes: Planes { start, end } }
}

// Selects from memory, or in one pass over a source.
fn select(
  is_in_memory: Bool,
  bytes: [u8],
  requests: [FlexibleRequest],
  max_values: Size = 99,
) -> Selection {
  if is_in_memory {
    return magma.select_flexible_packed(bytes, requests, max_values)
  }

  var at: Size = 0
  magma.select_flexible(() => trickle(bytes, edit at), requests, max_values)
}

fn single_bits(edit selection: Selection, index: Size) -> List<u32> {
  selection.take_answer<F32>(index).map(value => value.bits())
}

fn double_bits(edit selection: Selection, index: Size) -> List<u64> {
  selection.take_answer<F64>(index).map(value => value.bits())
}

test "one request gets the same singles from before and after the field changed its width" {
  is_in_memory = each(true, false)
  expected: List<u32> = [0, 0x3e80_0000, 0x3f00_0000, 0x3f40_0000, 0x3f80_0000, 0x8000_0000]
  var before = select(is_in_memory, step_9(), [single_melt])
  expect single_bits(edit before, 0) == expected
  expect before.header.grids.map(grid => grid.precision) == [:double, :single, :single]

  var after = select(is_in_memory, melt_alone(melt.map(F32)), [single_melt])
  expect single_bits(edit after, 0) == expected
  expect after.header.grids[0].precision == :single
}

test "singles are widened, and an empty grid gives no values" {
  var selection = select(each(true, false), step_9(), [
    FlexibleRequest { ..double_melt, name: "porosity", shape: porosity_shape },
    FlexibleRequest { ..double_melt, name: "spare", shape: spare_shape },
  ])
  expect double_bits(edit selection, 0)
    == [0x3fb9_9999_a000_0000, 0x3ff8_0000_0000_0000, 0xfff0_0000_0000_0000, 0x8000_0000_0000_0000]
  expect double_bits(edit selection, 1).is_empty()
}

test "an old checkpoint's doubles can be requested as singles" {
  zeros = FlexibleRequest { ..single_melt, name: "zeros", shape: zeros_shape }
  var selection = select(each(true, false), old_zeros, [in_planes(zeros, 1, 2)], 16_384)
  expect single_bits(edit selection, 0) == List.filled(16_384, u32(0))
  expect selection.header.grids[0].precision == :double
}

test "overlapping requests each have their own width, and the limit counts their values" {
  is_in_memory = each(true, false)
  requests = [
    in_planes(single_melt, 1, 3),
    in_planes(FlexibleRequest { name: "melt", shape: melt_shape, value_type: :f64 }, 0, 2),
    in_planes(FlexibleRequest { name: "melt", shape: melt_shape, value_type: :u64 }, 2, 3),
  ]
  var selection = select(is_in_memory, step_9(), requests, max_values: 10)
  expect single_bits(edit selection, 0) == [F32(0.5), 0.75, 1.0, -0.0].map(value => value.bits())
  expect double_bits(edit selection, 1) == [0.0, 0.25, 0.5, 0.75].map(value => value.bits())
  expect selection.take_answer<u64>(2) == [0x3ff0_0000_0000_0000, 0x8000_0000_0000_0000]
  expect select(is_in_memory, step_9(), requests, max_values: 9) fails :too_large(9)
}

test "a request that doesn't accept either width is refused, even after one that does" {
  strict = FlexibleRequest { name: "melt", shape: melt_shape, value_type: :f32 }
  requests = List.filled(each(0, 1), single_melt) + [strict]
  expect select(each(true, false), step_9(), requests) fails WidthRefusal {
    name: "melt",
    found: :double,
  }

  plain = Request { name: "melt", shape: melt_shape, value_type: :f32 }
  expect magma.select_packed(step_9(), [plain]) fails WidthRefusal { name: "melt", found: :double }
}

test "bit patterns need the grid's own width, whatever the request says" {
  is_in_memory = each(true, false)
  narrow = FlexibleRequest { ..single_melt, value_type: :u32 }
  expect select(is_in_memory, step_9(), [narrow]) fails WidthRefusal {
    name: "melt",
    found: :double,
  }

  wide = FlexibleRequest {
    ..single_melt,
    name: "porosity",
    shape: porosity_shape,
    value_type: :u64,
  }

  expect select(is_in_memory, step_9(), [wide]) fails WidthRefusal {
    name: "porosity",
    found: :single,
  }

  var selection = select(is_in_memory, step_9(), [FlexibleRequest { ..wide, value_type: :u32 }])
  expect selection.take_answer<u32>(0) == porosity
}

test "another shape, a missing grid and a bad range are refused as for any request" {
  is_in_memory = each(true, false)
  turned = FlexibleRequest { ..single_melt, shape: Shape { nx: 3, ny: 1, nz: 2 } }
  expect select(is_in_memory, step_9(), [turned]) fails :wrong_shape("melt", Shape {
    nx: 2,
    ny: 1,
    nz: 3,
  })

  viscosity = FlexibleRequest { ..single_melt, name: "viscosity" }
  expect select(is_in_memory, step_9(), [single_melt, viscosity]) fails :no_such_grid("viscosity")
  expect select(is_in_memory, step_9(), [in_planes(single_melt, 2, 4)]) fails :bad_planes("melt")
}

test "a double that no single equals is refused, but only in planes that are requested as singles" {
  is_in_memory = each(true, false)
  (largest, smallest) = (F64(F32.max_value()), F64(F32.from_bits(1)))
  odd = each(
    0.1,
    1.0 + F64.epsilon(),
    16_777_217.0,
    largest.nextafter(1e300),
    -1e300,
    smallest / 2.0,
    1.5 * smallest,
    5e-324,
  )
  bytes = melt_alone([largest, -smallest, 0.5, odd, F64.infinity(), F64.nan()])
  expect select(is_in_memory, bytes, [single_melt]) fails WidthRefusal {
    name: "melt",
    found: :double,
  }

  var selection = select(is_in_memory, bytes, [
    in_planes(single_melt, 0, 1),
    in_planes(double_melt, 1, 2),
    in_planes(single_melt, 2, 3),
  ])
  expect single_bits(edit selection, 0) == [0x7f7f_ffff, 0x8000_0001]
  expect double_bits(edit selection, 1) == [F64(0.5).bits(), odd.bits()]
  expect single_bits(edit selection, 2) == [0x7f80_0000, 0x7fc0_0000]
}

test "a value that would be rounded is refused, and can be requested at 64 bits" {
  is_in_memory = each(true, false)
  shape = Shape { nx: 2, ny: 1, nz: 1 }
  bytes = magma.pack<F64>([Grid { name: "melt", shape, values: [0.5, 0.1] }])
  expect select(is_in_memory, bytes, [
    FlexibleRequest { ..single_melt, shape },
  ]) fails WidthRefusal { name: "melt", found: :double }

  var selection = select(is_in_memory, bytes, [FlexibleRequest { ..double_melt, shape }])
  expect selection.take_answer<F64>(0) == [0.5, 0.1]
}

test "a NaN with a sign or a payload is refused at either width, but only in the planes requested" {
  bytes = if each(true, false) {
    melt_alone<u32>([0x7fc0_0000, 0, 0, 0, 0, each(0x7fc0_0001, 0x7f80_0001, 0xffc0_0000)])
  } else {
    nan: u64 = each(0x7ff8_0000_2000_0000, 0x7ff0_0000_0000_0001, 0xfff8_0000_0000_0000)
    melt_alone<u64>([0x7ff8_0000_0000_0000, 0, 0, 0, 0, nan])
  }

  expect select(true, bytes, [each(single_melt, double_melt)]) fails :nan_would_change
  var selection = select(true, bytes, [in_planes(single_melt, 0, 1), in_planes(double_melt, 0, 1)])
  expect single_bits(edit selection, 0) == [0x7fc0_0000, 0]
  expect double_bits(edit selection, 1) == [0x7ff8_0000_0000_0000, 0]
}

test "the first value that would change decides the refusal" {
  (tenth, nan) = (F64(0.1).bits(), u64(0xfff8_0000_0000_0000))
  expect select(true, melt_alone<u64>([0, tenth, nan, 0, 0, 0]), [single_melt]) fails WidthRefusal {
    ..,
  }

  expect select(true, melt_alone<u64>([0, nan, tenth, 0, 0, 0]), [
    single_melt,
  ]) fails :nan_would_change
}

// IEEE 754's widening, by integers alone. The only NaN that it's for is the standard one.
fn widened(single: u32) -> u64 {
  (sign, exponent, fraction) =
    (u64(single >> 31) << 63, u64(single >> 23) & 0xff, u64(single) & 0x7f_ffff)
  if exponent == 0xff { return sign | (0x7ff << 52) | (fraction << 29) }
  if exponent > 0 { return sign | ((exponent + 896) << 52) | (fraction << 29) }
  if fraction == 0 { return sign }

  // A subnormal single is a normal double, whose leading one isn't stored.
  top = 63 - fraction.leading_zeros()
  sign | (u64(874 + top) << 52) | ((fraction ^ (1 << top)) << (52 - top))
}

// Any single that a float can hold, with plenty of zeros, subnormals, infinities and NaNs.
fn draw_single(edit rng: Rng) -> u32 {
  bits = u32(rng.below(1 << 32))
  single = match rng.below(8) {
    0 => (bits & 0x8000_0000) | ((bits & 0x7f_ffff) >> rng.below(24))
    1 => (bits & 0x8000_0000) | 0x7f80_0000
    else => bits
  }

  if (single & 0x7fff_ffff) > 0x7f80_0000 { 0x7fc0_0000 } else { single }
}

test "a field gives the same answers whichever width it was saved at, and is never rounded" (
  seed: u64,
) {
  set_time_limit(120s)
  var rng = random.new(seed), requests = List<FlexibleRequest>(), expected = List<[u64]>()
  shape = draw_shape(edit rng)
  singles = List.filled_by(shape.size(), _ => draw_single(edit rng))
  (narrow, wide) = (singles.map(single => single.to_word()), singles.map(widened))

  // One value of this grid is a number with a bit that no single has.
  var precise = copy wide
  odd = rng.below(max(precise.size, 1))
  if precise.size > 0 {
    precise[odd] = (precise[odd] & ~(1 << 62)) | (1 << rng.below(29))
  }

  bytes = magma.pack_mixed([
    MixedGrid { name: "wide", shape, values: :u64(wide) },
    MixedGrid { name: "narrow", shape, values: :u32(singles) },
    MixedGrid { name: "precise", shape, values: :u64(precise) },
  ])
  for _ in 0..1 + rng.below(8) {
    name = ["wide", "narrow", "precise"][rng.below(3)]
    planes = draw_planes(edit rng, shape)
    (start, end) = (planes.start * shape.plane_size(), planes.end * shape.plane_size())
    value_type: ValueType = if rng.chance(0.5) { :f32 } else { :f64 }
    request = FlexibleRequest { name, shape, value_type, planes, either_width: true }
    if name == "precise" and value_type == :f32 and start <= odd < end {
      expect magma.select_flexible_packed(bytes, requests + [request]) fails WidthRefusal {
        name: "precise",
        found: :double,
      }
    } else {
      words = if value_type == :f32 {
        narrow[..]
      } else if name == "precise" {
        precise[..]
      } else {
        wide[..]
      }

      requests.push(request)
      expected.push(words[start..end])
    }
  }

  var at: Size = 0
  limit = expected.sum(words => words.size)
  var selection = magma.select_flexible(() => streams.next_from(bytes, edit at), requests, limit)
  for index, request in requests {
    expect answer_words(edit selection, index, request.value_type) == expected[index]
  }
}
