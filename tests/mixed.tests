// Saving and restoring checkpoints of both widths.

import magma {
  Grid, GridMisuse, Misuse, MixedGrid, MixedGridInfo, MixedHeader, Portions, Refusal, Sample,
  WidthRefusal, read_mixed_with, unpack_mixed, write_mixed_with,
}
import random
import streams
import ./helpers/drawing { Field, draw_fields, each_portion, saved_in_portions }
import ./helpers/samples {
  melt, melt_shape, one_point, pressure, pressure_shape, spare_shape, step_3, step_7, step_7_header,
  temperature, temperature_shape, two_points,
}

test "saving whole, and one value at a time, gives the same bytes" {
  var out = List<u8>()
  write_mixed_with(
    step_7_header,
    bytes => out.extend(bytes),
    put => {
      for value in temperature { put(:f64([value])) }
      for pattern in melt { put(:u32([pattern])) }
      for value in pressure { put(:f64([value])) }
    },
  )

  expect out == step_7()
}

test "one grid's portions can be floats and bit patterns, and an empty portion has no width" {
  var out = List<u8>()
  write_mixed_with(
    step_7_header,
    bytes => out.extend(bytes),
    put => {
      put(:f32([]))
      put(:f64(temperature[..5]))
      put(:u32([]))
      put(:u64(temperature[5..].map(value => value.bits())))
      put(:u32(melt[..2]))
      put(:f32([-0.0, 0.5, F32.infinity(), 1.0]))
      put(:f64(pressure))
      put(:f32([]))
    },
  )

  expect out == step_7()
}

test "a portion with any value at another width than its grid's is a misuse" {
  expect write_mixed_with(
    step_7_header,
    _ => {},
    put => put(:f64([1.0; 13])),
  ) fails GridMisuse.wrong_width(:single)

  before = each(0, 1, 11)
  expect write_mixed_with(
    step_7_header,
    _ => {},
    put => {
      put(:f64(temperature[..before]))
      put(:u32([1]))
    },
  ) fails GridMisuse.wrong_width(:double)
}

test "a save can't succeed by ignoring that misuse" {
  expect write_mixed_with(
    step_7_header,
    _ => {},
    put => {
      put(:f64(temperature))
      put(:f64(pressure)) catch _ {}
      put(:u32(melt)) catch _ {}
      put(:f64(pressure)) catch _ {}
    },
  ) fails Misuse.earlier_call_failed
}

test "a portion can run on over an empty grid of the other width" {
  contents = MixedHeader { grids: step_7_header.grids.filter(grid => grid.name != "melt") }
  var out = List<u8>()
  write_mixed_with(contents, bytes => out.extend(bytes), put => put(:f64(temperature + pressure)))

  // That grid still makes the checkpoint a mixed one.
  expect magma.unpack<F64>(out) fails :wrong_precision(:single)
}

test "mixed grids that contradict themselves aren't written at all" {
  grid = MixedGrid { name: "P", shape: pressure_shape, values: :f64(pressure) }
  short = MixedGrid { name: "m", shape: melt_shape, values: :u32(melt[1..]) }
  twin = MixedGrid { name: "P", shape: melt_shape, values: :u32(melt) }
  var sent = 0
  expect magma.write_mixed([grid, short], [], bytes => sent += bytes.size) fails :wrong_size("m")
  expect magma.write_mixed([grid, twin], [], bytes => sent += bytes.size) fails :repeated_name("P")
  expect sent == 0
}

test "a wrong size is found before a repeated name, at one width or at any" {
  expect magma.pack<F64>([
    Grid { name: "T", shape: one_point, values: [1.0] },
    Grid { name: "T", shape: two_points, values: [1.0] },
  ]) fails :wrong_size("T")
  expect magma.pack_mixed([
    MixedGrid { name: "T", shape: one_point, values: :f64([1.0]) },
    MixedGrid { name: "T", shape: two_points, values: :f64([1.0]) },
  ]) fails :wrong_size("T")
}

test "the wrong number of values is a misuse in portions of any widths" {
  grid = MixedGridInfo { name: "T", shape: two_points, precision: :single }
  contents = MixedHeader { grids: [grid] }
  values = [F32(1); 3]
  expect write_mixed_with(contents, _ => {}, put => put(:f32(values[..1]))) fails :too_few_values
  expect write_mixed_with(contents, _ => {}, put => put(:f32(values))) fails :too_many_values

  bytes = step_3()
  var at: Size = 0, room = [0.0; 4]
  expect read_mixed_with(
    () => streams.next_from(bytes, edit at),
    (_, edit portions, source) => portions.get(edit room, source),
  ) fails :too_many_values
}

test "no values at all give the same bytes as they do at one width" {
  expect magma.pack_mixed([]) == magma.pack<F64>([])
  expect magma.pack_mixed([MixedGrid { name: "spare", shape: spare_shape, values: :f32([]) }])
    == magma.pack<F32>([Grid { name: "spare", shape: spare_shape, values: [] }])
}

fn check_one_width_calls_refuse<T: magma.Sample>(bytes: [u8]) {
  var at: Size = 0, is_consumed = false
  expect magma.unpack<T>(bytes) fails :wrong_precision(_)
  expect magma.read<T>(() => streams.next_from(bytes, edit at)) fails :wrong_precision(_)
  at = 0
  expect magma.read_with<T>(
    () => streams.next_from(bytes, edit at),
    (_, _) => is_consumed = true,
  ) fails Refusal.wrong_precision(_)
  expect not is_consumed
}

test "the calls that read at one width refuse a mixed checkpoint, before they hand anything over" {
  check_one_width_calls_refuse<F64>(step_7())
  check_one_width_calls_refuse<F32>(step_7())
  check_one_width_calls_refuse<u64>(step_7())
  check_one_width_calls_refuse<u32>(step_7())
}

test "reading a mixed checkpoint at one width is refused for the other width" {
  expect magma.unpack<F64>(step_7()) fails :wrong_precision(:single)
  expect magma.unpack<F32>(step_7()) fails :wrong_precision(:double)
}

fn melt_as_bits(grid: magma.MixedGridInfo) -> magma.Form {
  if grid.name == "melt" { :bits } else { :floats }
}

test "one pass restores the state and every grid, from memory or from a source" {
  bytes = step_7()
  var at: Size = 0
  var checkpoint = if each(true, false) {
    unpack_mixed(bytes, melt_as_bits)
  } else {
    magma.read_mixed(() => streams.next_from(bytes, edit at), melt_as_bits)
  }

  expect checkpoint.header == step_7_header
  expect checkpoint.take_grid<F64>("pressure", pressure_shape) == pressure
  expect checkpoint.take_grid<u32>("melt", melt_shape) == melt
  expect checkpoint.take_grid<F32>("spare", spare_shape).is_empty()
  expect checkpoint.take_grid<F64>("temperature", temperature_shape) == temperature
}

test "restoring whole keeps to max_values, and never changes a NaN" {
  expect unpack_mixed(step_7(), _ => :bits, max_values: 20).header == step_7_header
  expect unpack_mixed(step_7(), _ => :bits, max_values: 19) fails :too_large(19)
  expect unpack_mixed(step_7(), _ => :floats) fails :nan_would_change
}

test "restoring from a source keeps to max_values, at one width or at any" {
  bytes = step_3()
  var at: [Size; 4] = [0; 4]
  _ = magma.read<F64>(() => streams.next_from(bytes, edit at[0]), 3)
  _ = magma.read_mixed(() => streams.next_from(bytes, edit at[1]), _ => :floats, 3)
  expect magma.read<F64>(() => streams.next_from(bytes, edit at[2]), 2) fails :too_large(2)
  expect magma.read_mixed(
    () => streams.next_from(bytes, edit at[3]),
    _ => :floats,
    2,
  ) fails :too_large(2)
}

test "a grid that has been taken is gone, whatever shape or width is asked for" {
  name = "température"
  var doubles = magma.unpack<F64>(step_3()), mixed = unpack_mixed(step_3(), _ => :floats)
  _ = doubles.take_grid(name, one_point)
  _ = mixed.take_grid<F64>(name, one_point)
  expect doubles.take_grid(name, two_points) fails :no_such_grid("température")
  expect mixed.take_grid<F64>(name, two_points) fails :no_such_grid("température")
  expect mixed.take_grid<F32>(name, two_points) fails :no_such_grid("température")
}

test "a grid is taken once, and asking for it wrongly doesn't lose it" {
  var checkpoint = unpack_mixed(step_7(), _ => :bits)
  expect checkpoint.take_grid<u32>("density", melt_shape) fails :no_such_grid("density")
  expect checkpoint.take_grid<u64>("melt", spare_shape) fails :wrong_shape("melt", _)
  expect checkpoint.take_grid<u64>("melt", melt_shape) fails WidthRefusal {
    name: "melt",
    found: :single,
  }

  expect checkpoint.take_grid<F32>("melt", melt_shape) fails :wrong_type("melt")
  expect checkpoint.take_grid<u32>("melt", melt_shape) == melt
  expect checkpoint.take_grid<u32>("melt", melt_shape) fails :no_such_grid("melt")
}

test "one pass restores them one value at a time" {
  bytes = step_7()
  var at: Size = 0, doubles = [0.0; 14], singles = [u32(0); 6]
  read_mixed_with(
    () => streams.next_from(bytes, edit at),
    (header, edit portions, source) => {
      expect header == step_7_header
      for i in 0..12 { portions.get(edit doubles[i..i + 1], source) }
      for i in 0..6 { portions.get(edit singles[i..i + 1], source) }
      for i in 12..14 { portions.get(edit doubles[i..i + 1], source) }
    },
  )

  expect doubles == temperature + pressure and singles == melt
}

test "floats can be restored after a portion of NaN patterns in the same grid" {
  bytes = step_7()
  var at: Size = 0, doubles = [0.0; 12], nans = [u32(0); 2], floats = [F32(0); 4]
  read_mixed_with(
    () => streams.next_from(bytes, edit at),
    (_, edit portions, source) => {
      portions.get(edit doubles, source)
      portions.get(edit nans, source)
      portions.get(edit doubles[..0], source)
      portions.get(edit floats, source)
    },
  )

  expect nans == melt[..2] and floats.map(value => value.bits()) == melt[2..]
}

test "a portion with any value at another width is refused, and that can't be ignored" {
  bytes = step_7()
  var at: Size = 0, values = [0.0; 13], refused: Refusal? = none
  before = each(0, 5, 12)
  expect read_mixed_with(
    () => streams.next_from(bytes, edit at),
    (_, edit portions, source) => {
      portions.get(edit values[..before], source)
      portions.get(edit values[before..], source) catch Refusal(refusal) { refused = refusal }
    },
  ) fails Misuse.earlier_call_failed

  expect refused == :wrong_precision(:single)
  expect values[before..].all(value => value == 0.0)
}

test "doubles that use all their digits can follow singles" {
  thirds = [1.0 / 3.0, 2.0 / 3.0]
  bytes = magma.pack_mixed([
    MixedGrid { name: "melt", shape: melt_shape, values: :u32(melt) },
    MixedGrid { name: "pressure", shape: pressure_shape, values: :f64(thirds) },
  ])

  var checkpoint = unpack_mixed(bytes, melt_as_bits)
  expect checkpoint.take_grid<F64>("pressure", pressure_shape) == thirds
}

fn next_words<T: Sample>(
  edit portions: Portions,
  count: Size,
  source: fn() -> List<u8>?,
) -> List<u64> {
  var values = List.filled(count, T.from_word(0))
  portions.get(edit values, source)
  values.map(value => value.to_word())
}

test "the grids come back whole, and in portions of any sizes and types" (seed: u64) {
  set_time_limit(120s)
  var rng = random.new(seed), at: Size = 0
  fields = draw_fields(edit rng)
  bytes = saved_in_portions(edit rng, fields)
  var checkpoint = magma.unpack_mixed(bytes, _ => :bits)
  for Field { info, words } in fields {
    expect words == match info.precision {
      :single => checkpoint.take_grid<u32>(info.name, info.shape).map(value => value.to_word())
      :double => checkpoint.take_grid<u64>(info.name, info.shape)
    }
  }

  magma.read_mixed_with(
    () => streams.next_from(bytes, edit at),
    (_, edit portions, source) => for field in fields {
      each_portion(edit rng, field, (words, value_type) => {
        expect words == match value_type {
          :f64 => next_words<F64>(edit portions, words.size, source)
          :f32 => next_words<F32>(edit portions, words.size, source)
          :u64 => next_words<u64>(edit portions, words.size, source)
          :u32 => next_words<u32>(edit portions, words.size, source)
        }
      })
    },
  )
}
