import magma { Planes, Request, Shape, ValueType, WidthRefusal, select, select_packed }
import random
import streams
import ./helpers/drawing {
  answer_words, draw_fields, draw_planes, has_nan, saved_in_portions, type_of,
}
import ./helpers/forging { forged, payloads_of }
import ./helpers/samples {
  melt_shape, old_zeros, pressure_shape, spare_shape, step_7, step_7_header, temperature_shape,
  zeros_shape,
}
import ./helpers/sources { trickle }

const all_pressure = Request { name: "pressure", shape: pressure_shape, value_type: :f64 }
const viscosity = Request { name: "viscosity", shape: pressure_shape, value_type: :f64 }

fn temperature_planes(start: Int, end: Int) -> Request {
  Request {
    name: "temperature",
    shape: temperature_shape,
    value_type: :f64,
    planes: Planes { start, end },
  }
}

fn melt_planes(start: Int, end: Int, value_type: ValueType) -> Request {
  Request { name: "melt", shape: melt_shape, value_type, planes: Planes { start, end } }
}

fn four_requests() -> List<Request> {
  [all_pressure, temperature_planes(1, 3), temperature_planes(0, 2), temperature_planes(3, 3)]
}

test "requests may come in any order and overlap, from memory or from a source" {
  bytes = step_7()
  var at: Size = 0
  var selection = if each(true, false) {
    select_packed(bytes, four_requests())
  } else {
    select(() => trickle(bytes, edit at), four_requests())
  }

  expect selection.header == step_7_header
  expect selection.take_answer<F64>(0) == [100.0, 200.0]
  expect selection.take_answer<F64>(1) == [5.0, 6.0, 7.0, 8.0, 9.0, 10.0, 11.0, 12.0]
  expect selection.take_answer<F64>(2) == [1.0, 2.0, 3.0, 4.0, 5.0, 6.0, 7.0, 8.0]
  expect selection.take_answer<F64>(3).is_empty()
}

test "max_values counts only the values requested, summed over the requests" {
  _ = select_packed(step_7(), four_requests(), max_values: 18)
  expect select_packed(step_7(), four_requests(), max_values: 17) fails :too_large(17)
  _ = select_packed(step_7(), [temperature_planes(2, 3)], max_values: 4)
  _ = select_packed(step_7(), [], max_values: 0)
}

test "a NaN pattern is only refused in planes that are requested as floats" {
  floats = melt_planes(1, 3, :f32)
  expected = [F32(-0.0), 0.5, F32.infinity(), 1.0].map(value => value.bits())
  var alone = select_packed(step_7(), [floats])
  expect alone.take_answer<F32>(0).map(value => value.bits()) == expected

  var both = select_packed(step_7(), [floats, melt_planes(0, 1, :u32)])
  expect both.take_answer<F32>(0).map(value => value.bits()) == expected
  expect both.take_answer<u32>(1) == [0x7fc0_0001, 0xff80_0001]
  expect select_packed(step_7(), [melt_planes(0, 2, :f32)]) fails :nan_would_change
}

test "the first request that doesn't fit is refused, for its name, else its shape, else its width" {
  wide_melt = Request { name: "melt", shape: melt_shape, value_type: :f64 }
  expect select_packed(step_7(), [wide_melt, viscosity]) fails WidthRefusal {
    name: "melt",
    found: :single,
  }

  expect select_packed(step_7(), [viscosity, wide_melt]) fails :no_such_grid("viscosity")

  shape = Shape { nx: 3, ny: 2, nz: 2 }
  for planes in [none, some(Planes { start: 1, end: 1 })] {
    request = Request { name: "temperature", shape, value_type: :f32, planes }
    expect select_packed(step_7(), [request]) fails :wrong_shape("temperature", Shape {
      nx: 2,
      ny: 2,
      nz: 3,
    })
  }
}

test "that comes before any value is decoded" {
  expect select_packed(step_7(), [melt_planes(0, 1, :f32), viscosity]) fails :no_such_grid(
    "viscosity"
  )
}

test "an empty grid gives no values, but only at its own width" {
  spare = Request {
    name: "spare",
    shape: spare_shape,
    value_type: :u32,
    planes: Planes { start: 1, end: 4 },
  }

  var selection = select_packed(step_7(), [spare, all_pressure])
  expect selection.take_answer<u32>(0).is_empty()
  expect selection.take_answer<F64>(1) == [100.0, 200.0]
  expect select_packed(step_7(), [Request { ..spare, value_type: :u64 }]) fails WidthRefusal {
    name: "spare",
    found: :single,
  }
}

test "a range that runs backwards or outside the shape is a misuse, before anything is read" {
  (start, end) = each((2, 4), (2, 1), (4, 4), (-1, 1), (0, Int.max_value()))
  var calls = 0
  expect select(
    () => {
      calls += 1
      none
    },
    [viscosity, temperature_planes(start, end)],
  ) fails :bad_planes("temperature")
  expect calls == 0
}

test "an answer is taken once, as the type that was requested" {
  var selection = select_packed(step_7(), [all_pressure])
  expect selection.take_answer<F64>(1) fails :no_such_answer(1)
  expect selection.take_answer<u64>(0) fails :no_such_answer(0)
  expect selection.take_answer<F64>(0) == [100.0, 200.0]
  expect selection.take_answer<F64>(0) fails :no_such_answer(0)
}

test "an old checkpoint can be selected from" {
  planes = Planes { start: 1, end: 2 }
  var selection = select_packed(old_zeros, [
    Request { name: "zeros", shape: zeros_shape, value_type: :f64, planes },
  ])
  expect selection.take_answer<F64>(0).map(value => value.bits()) == List.filled(16_384, u64(0))
}

test "blocks that no request needs aren't decoded" {
  // Each plane is a block, and the second makes no sense.
  var payloads = payloads_of(old_zeros)
  payloads[2] = [99]
  bytes = forged(payloads)
  whole = Request { name: "zeros", shape: zeros_shape, value_type: :u64 }
  expect select_packed(bytes, [whole]) fails :malformed(_)

  first = Request { ..whole, planes: Planes { start: 0, end: 1 } }
  empty = Request { ..whole, planes: Planes { start: 2, end: 2 } }
  var selection = select_packed(bytes, [first, empty])
  expect selection.take_answer<u64>(0) == List.filled(16_384, u64(0))
}

test "nor are grids that nobody requested, before or after one that was" {
  var payloads = payloads_of(step_7())
  (payloads[1], payloads[3]) = ([99], [99])
  var selection =
    select_packed(forged(payloads), [melt_planes(0, 3, :u32), temperature_planes(1, 1)])
  expect selection.take_answer<u32>(0) == samples.melt
}

test "the planes asked for have the bits that were saved, whatever else is asked for" (seed: u64) {
  set_time_limit(120s)
  var rng = random.new(seed), requests = List<Request>(), expected = List<[u64]>()
  fields = draw_fields(edit rng)
  bytes = saved_in_portions(edit rng, fields)
  for _ in 0..rng.below(7) {
    field = fields[rng.below(fields.size)]
    (name, shape) = (field.info.name, field.info.shape)
    planes = draw_planes(edit rng, shape)
    words = field.words[planes.start * shape.nx * shape.ny..planes.end * shape.nx * shape.ny]
    is_float = rng.chance(0.6)
    request = Request { name, shape, value_type: type_of(field, is_float), planes }
    if is_float and has_nan(words) {
      expect magma.select_packed(bytes, requests + [request]) fails :nan_would_change
    } else {
      requests.push(request)
      expected.push(words)
    }
  }

  var at: Size = 0
  limit = expected.sum(words => words.size)
  var selection = magma.select(() => streams.next_from(bytes, edit at), requests, limit)
  for index, request in requests {
    expect answer_words(edit selection, index, request.value_type) == expected[index]
  }
}
