// Prints the working memory in bytes, and the time in milliseconds, of one call on a checkpoint
// whose grids are 64-bit and 32-bit by turns. Like memory.stet, it leaves out what the call
// returns.

import io
import magma { FlexibleRequest, MixedGrid, MixedGridInfo, MixedHeader, Planes, Request, Shape }
import unix

// The first three save the file, and the others read it. `select` takes three numbers for each
// request: a grid, and the start and the end of its planes. `convert` does too, and asks for the
// width that the grid doesn't have, so it needs a file from `write_widened`.
type Call = write | write_with | write_widened | read | read_with | list | select | convert

data WrongValues {}

data Reading { peak: Int, time: MonotonicTime }

fn Reading.now() -> Reading {
  :ok(_, _, peak) = Process.resource_usage() else panic("a process can see its own usage")
  Reading { peak, time: Clock.monotonic() }
}

fn report_since(before: Reading, returned_bytes: Int = 0) {
  now = Reading.now()
  Console.print("{now.peak - before.peak - returned_bytes} {(now.time - before.time).ms()}")
}

fn main() -> u8 {
  args = Env.args()
  [name, file, ..] = args else return usage()
  call = Call.from_name("{name}") else return usage()
  numbers = args[2..].filter_map(arg => Size.of(try arg.to_int()))
  [count, nx, ny, nz, ..] = numbers else return usage()
  shape = Shape { nx, ny, nz }
  grids = List.filled_by(count, i => MixedGridInfo {
    name: "{i}",
    shape,
    precision: if i % 2 == 0 { :double } else { :single },
  })

  path: Path = "{file}"
  match call {
    :write => write(path, shape, grids)
    :write_with => write_with(path, shape, grids)
    :write_widened => write_widened(path, shape, grids)
    :read => read(path, grids)
    :read_with => read_with(path, shape, grids)
    :list => list(path, grids)
    :select => select(path, shape, grids, numbers[4..])
    :convert => convert(path, shape, grids, numbers[4..])
  }

  0
}

fn usage() -> u8 {
  io.report(2, "usage: mixed CALL FILE GRIDS NX NY NZ [GRID START END]...")
}

// Some planes of a hot body under a geothermal gradient. Each grid's is hotter than the last.
fn smooth(shape: Shape, grid: Int, planes: Planes) -> List<F64> {
  List.filled_by((planes.end - planes.start) * shape.plane_size(), i => {
    x = F64(i % shape.nx) / F64(shape.nx) - 0.45
    y = F64(i / shape.nx % shape.ny) / F64(shape.ny) - 0.55
    z = F64(planes.start + i / shape.plane_size()) / F64(shape.nz) - 0.6
    700.0 + 250.0 * z + F64(700 + grid) / (1.0 + 20.0 * (x * x + y * y + z * z))
  })
}

// Here all the grids have the first one's field.
fn write(path: Path, shape: Shape, grids: [MixedGridInfo]) {
  doubles = smooth(shape, 0, Planes { start: 0, end: shape.nz })
  write_whole(path, grids, doubles, doubles.map(F32))
}

// Here they all have that field as singles, which are widened for the 64-bit grids.
fn write_widened(path: Path, shape: Shape, grids: [MixedGridInfo]) {
  singles = smooth(shape, 0, Planes { start: 0, end: shape.nz }).map(F32)
  write_whole(path, grids, singles.map(F64), singles)
}

fn write_whole(path: Path, grids: [MixedGridInfo], doubles: [F64], singles: [F32]) {
  whole = grids.map(grid => MixedGrid {
    name: grid.name,
    shape: grid.shape,
    values: if grid.precision == :double { :f64(doubles) } else { :f32(singles) },
  })

  before = Reading.now()
  io.save_with(path, durable: false, add => magma.write_mixed(whole, [], add))
  report_since(before)
}

// This includes making each plane.
fn write_with(path: Path, shape: Shape, grids: [MixedGridInfo]) {
  before = Reading.now()
  io.save_with(
    path,
    durable: false,
    add => magma.write_mixed_with(MixedHeader { grids }, add, put => {
      for i, grid in grids {
        for z in 0..shape.nz {
          plane = smooth(shape, i, Planes { start: z, end: z + 1 })
          if grid.precision == :double { put(:f64(plane)) } else { put(:f32(plane.map(F32))) }
        }
      }
    }),
  )

  report_since(before)
}

fn read(path: Path, grids: [MixedGridInfo]) {
  var file = io.reader(path)
  before = Reading.now()
  var checkpoint = magma.read_mixed(() => file.next(), _ => :floats)
  _ = checkpoint.take_grid<F64>(grids[0].name, grids[0].shape)
  report_since(before, grids.sum(grid => grid.shape.size() * grid.precision.bits / 8))
}

fn read_with(path: Path, shape: Shape, grids: [MixedGridInfo]) {
  var file = io.reader(path)
  var doubles = List.filled(shape.plane_size(), 1.0)
  var singles = List.filled(shape.plane_size(), F32(1))
  before = Reading.now()
  magma.read_mixed_with(
    () => file.next(),
    (_, edit portions, source) => for grid in grids {
      for _ in 0..shape.nz {
        if grid.precision == :double {
          portions.get(edit doubles, source)
        } else {
          portions.get(edit singles, source)
        }
      }
    },
  )

  report_since(before)
}

fn list(path: Path, grids: [MixedGridInfo]) {
  var file = io.reader(path)
  before = Reading.now()
  listing = magma.list(() => file.next())
  report_since(before)
  if listing.grids.map(grid => grid.precision) != grids.map(grid => grid.precision) {
    fail WrongValues {}
  }
}

fn select(path: Path, shape: Shape, grids: [MixedGridInfo], numbers: [Size]) {
  wanted = numbers.chunks(3).map(three => (three[0], Planes { start: three[1], end: three[2] }))
  requests = wanted.map(((i, planes)) => Request {
    name: grids[i].name,
    shape,
    value_type: if grids[i].precision == :double { :f64 } else { :f32 },
    planes,
  })

  var file = io.reader(path)
  before = Reading.now()
  var selection = magma.select(() => file.next(), requests)
  bits = wanted.sum(((i, planes)) => (planes.end - planes.start) * grids[i].precision.bits)
  report_since(before, bits / 8 * shape.plane_size())

  for index, (i, planes) in wanted {
    expected = smooth(shape, i, planes)
    is_right = match grids[i].precision {
      :double => selection.take_answer<F64>(index) == expected
      :single => selection.take_answer<F32>(index) == expected.map(F32)
    }

    if not is_right { fail WrongValues {} }
  }
}

fn convert(path: Path, shape: Shape, grids: [MixedGridInfo], numbers: [Size]) {
  wanted = numbers.chunks(3).map(three => (three[0], Planes { start: three[1], end: three[2] }))
  requests = wanted.map(((i, planes)) => FlexibleRequest {
    name: grids[i].name,
    shape,
    value_type: if grids[i].precision == :double { :f32 } else { :f64 },
    planes,
    either_width: true,
  })

  var file = io.reader(path)
  before = Reading.now()
  var selection = magma.select_flexible(() => file.next(), requests)
  bits = wanted.sum(((i, planes)) => (planes.end - planes.start) * grids[i].precision.other().bits)
  report_since(before, bits / 8 * shape.plane_size())

  for index, (i, planes) in wanted {
    expected = smooth(shape, 0, planes).map(F32)
    is_right = match grids[i].precision {
      :double => selection.take_answer<F32>(index) == expected
      :single => selection.take_answer<F64>(index) == expected.map(F64)
    }

    if not is_right { fail WrongValues {} }
  }
}
