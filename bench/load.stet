// Times a simulation that saves a checkpoint and restores it, twenty times over. The rounds take
// turns among the package's three pairs of calls, and one round in four has 32-bit floats.

import io
import magma { Grid, GridInfo, Header, Sample, Shape }

const shape = Shape { nx: 256, ny: 256, nz: 160 }
const rounds = 20

type Way = file | memory | planes

// `is_restored` is tested after the clock has stopped.
data Report { size: Size, saving: Duration, restoring: Duration, is_restored: Bool }

data Fields<T> { temperature: List<T>, pressure: List<T> }

fn main() -> u8 {
  [file] = Env.args() else return io.report(2, "usage: load CHECKPOINT_FILE")
  path: Path = "{file}"
  doubles = Fields { temperature: field(temperature_at), pressure: field(pressure_at) }
  singles = Fields {
    temperature: doubles.temperature.map(x => F32(x)),
    pressure: doubles.pressure.map(x => F32(x)),
  }

  var total = 0s
  for round in 0..rounds {
    way = Way.all[round % Way.all.size]
    state = "step {round * 500}, after {round * 86_400} seconds, with the seed 1980"
    bits = if round % 4 == 3 { 32 } else { 64 }
    report = if bits == 32 {
      run(way, singles, state, path)
    } else {
      run(way, doubles, state, path)
    }

    if not report.is_restored { return io.report(1, "round {round} didn't come back") }
    total += report.saving + report.restoring
    Console.print(
      "F{bits} {way.name}: {report.size} bytes, "
        + "{report.saving.ms()} ms to save, {report.restoring.ms()} ms to restore"
    )
  }

  Console.print("{total.ms()} ms in all")
  0
}

// Each coordinate goes from 0 to 1, and z is the depth.
fn field(value_at: fn(F64, F64, F64) -> F64) -> List<F64> {
  List.filled_by(
    shape.size(),
    i => value_at(
      F64(i % shape.nx) / F64(shape.nx),
      F64(i / shape.nx % shape.ny) / F64(shape.ny),
      F64(i / shape.plane_size()) / F64(shape.nz),
    ),
  )
}

// 1 at the middle of the magma, and near 0 far from it.
fn body_at(x: F64, y: F64, z: F64) -> F64 {
  (-18.0 * ((x - 0.45).powi(2) + (y - 0.55).powi(2) + 1.7 * (z - 0.6).powi(2))).exp()
}

// In kelvins.
fn temperature_at(x: F64, y: F64, z: F64) -> F64 { 288.15 + 410.0 * z + 780.0 * body_at(x, y, z) }

// In pascals above the weight of the rock.
fn pressure_at(x: F64, y: F64, z: F64) -> F64 {
  2.1e7 * body_at(x, y, z) - 3.3e6 * (5.0 * x + 2.0 * z).sin() * (4.0 * y - z).cos()
}

fn run<T: Sample + Equal>(way: Way, fields: Fields<T>, state: Str, path: Path) -> Report {
  match way {
    :file => through_file(fields, state, path)
    :memory => in_memory(fields, state)
    :planes => by_planes(fields, state, path)
  }
}

fn grids_of<T: Sample>(fields: Fields<T>) -> List<Grid<T>> {
  [
    Grid { name: "temperature", shape, values: fields.temperature },
    Grid { name: "pressure", shape, values: fields.pressure },
  ]
}

fn holds<T: Sample + Equal>(
  take checkpoint: magma.Checkpoint<T>,
  fields: Fields<T>,
  state: Str,
) -> Bool {
  checkpoint.header.state == state.bytes
    and checkpoint.take_grid("temperature", shape) == fields.temperature
    and checkpoint.take_grid("pressure", shape) == fields.pressure
}

fn through_file<T: Sample + Equal>(fields: Fields<T>, state: Str, path: Path) -> Report {
  start = Clock.monotonic()
  io.save_with(path, add => magma.write(grids_of(fields), state, add))
  saved = Clock.monotonic()
  var file = io.reader(path)
  checkpoint = magma.read<T>(() => file.next())
  Report {
    size: file.position(),
    saving: saved - start,
    restoring: Clock.monotonic() - saved,
    is_restored: holds(checkpoint, fields, state),
  }
}

fn in_memory<T: Sample + Equal>(fields: Fields<T>, state: Str) -> Report {
  start = Clock.monotonic()
  packed = magma.pack(grids_of(fields), state)
  saved = Clock.monotonic()
  checkpoint = magma.unpack<T>(packed)
  Report {
    size: packed.size,
    saving: saved - start,
    restoring: Clock.monotonic() - saved,
    is_restored: holds(checkpoint, fields, state),
  }
}

fn by_planes<T: Sample + Equal>(fields: Fields<T>, state: Str, path: Path) -> Report {
  // The values aren't zeros, so that the memory is in use before the clock starts.
  var temperature = List.filled(shape.size(), fields.temperature[0])
  var pressure = List.filled(shape.size(), fields.temperature[0])
  var restored_state = List<u8>()
  header = Header {
    grids: [GridInfo { name: "temperature", shape }, GridInfo { name: "pressure", shape }],
    state: state.bytes,
  }

  start = Clock.monotonic()
  io.save_with(path, add => magma.write_with<T>(header, add, put => {
    for plane in fields.temperature.chunks(shape.plane_size()) { put(plane) }
    for plane in fields.pressure.chunks(shape.plane_size()) { put(plane) }
  }))

  saved = Clock.monotonic()
  var file = io.reader(path)
  magma.read_with<T>(
    () => file.next(),
    (contents, get) => {
      restored_state = contents.state
      for z in 0..shape.nz { get(edit temperature.chunk(z, shape.plane_size())) }
      for z in 0..shape.nz { get(edit pressure.chunk(z, shape.plane_size())) }
    },
  )

  Report {
    size: file.position(),
    saving: saved - start,
    restoring: Clock.monotonic() - saved,
    is_restored: restored_state == state.bytes
      and temperature == fields.temperature
      and pressure == fields.pressure,
  }
}
