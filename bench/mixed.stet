// Measures one call on a checkpoint whose grids are 64-bit and 32-bit by turns.

import io
import magma {
  FlexibleRequest, MixedGrid, MixedGridInfo, MixedHeader, Planes, Request, Shape, ValueType,
}
import ./fields
import ./measuring { Arguments, Reading, report_since }

// The first three save the file, and the others read it. `select` takes three numbers for each
// request: a grid, and the start and the end of its planes. `convert` does too, and asks for the
// width that the grid doesn't have, so it needs a file from `write_widened`.
type Call = write | write_with | write_widened | read | read_with | list | select | convert

data WrongValues {}

fn main() -> u8 {
  Arguments { call: name, path, numbers } = Arguments.read() else return usage()
  call = Call.from_name(name) else return usage()
  [count, nx, ny, nz, ..] = numbers else return usage()
  shape = Shape { nx, ny, nz }
  grids = List.filled_by(count, i => MixedGridInfo {
    name: "{i}",
    shape,
    precision: if i % 2 == 0 { :double } else { :single },
  })

  match call {
    :write => write(path, shape, grids)
    :write_with => write_with(path, shape, grids)
    :write_widened => write_widened(path, shape, grids)
    :read => read(path, grids)
    :read_with => read_with(path, shape, grids)
    :list => list(path, grids)
    :select | :convert => select(path, shape, grids, numbers[4..], call == :convert)
  }

  0
}

fn usage() -> u8 {
  io.report(2, "usage: mixed CALL FILE GRIDS NX NY NZ [GRID START END]...")
}

// Some planes of a grid's field. Each grid's is hotter than the last.
fn smooth(shape: Shape, grid: Int, planes: Planes) -> List<F64> {
  (start, end) = (planes.start * shape.plane_size(), planes.end * shape.plane_size())
  List.filled_by(end - start, i => fields.smooth(shape, start + i, grid))
}

// Here all the grids have the first one's field.
fn write(path: Path, shape: Shape, grids: [MixedGridInfo]) {
  doubles = smooth(shape, 0, Planes { start: 0, end: shape.nz })
  write_whole(path, grids, doubles, doubles.map(F32))
}

// Here they all have that field as singles, which are widened for the 64-bit grids.
fn write_widened(path: Path, shape: Shape, grids: [MixedGridInfo]) {
  singles = smooth(shape, 0, Planes { start: 0, end: shape.nz }).map(F32)
  write_whole(path, grids, singles.map(F64), singles)
}

fn write_whole(path: Path, grids: [MixedGridInfo], doubles: [F64], singles: [F32]) {
  whole = grids.map(grid => MixedGrid {
    name: grid.name,
    shape: grid.shape,
    values: if grid.precision == :double { :f64(doubles) } else { :f32(singles) },
  })

  before = Reading.now()
  io.save_with(path, durable: false, add => magma.write_mixed(whole, [], add))
  report_since(before)
}

// This includes making each plane.
fn write_with(path: Path, shape: Shape, grids: [MixedGridInfo]) {
  before = Reading.now()
  io.save_with(
    path,
    durable: false,
    add => magma.write_mixed_with(MixedHeader { grids }, add, put => {
      for i, grid in grids {
        for z in 0..shape.nz {
          plane = smooth(shape, i, Planes { start: z, end: z + 1 })
          if grid.precision == :double { put(:f64(plane)) } else { put(:f32(plane.map(F32))) }
        }
      }
    }),
  )

  report_since(before)
}

fn read(path: Path, grids: [MixedGridInfo]) {
  var file = io.reader(path)
  before = Reading.now()
  var checkpoint = magma.read_mixed(() => file.next(), _ => :floats)
  _ = checkpoint.take_grid<F64>(grids[0].name, grids[0].shape)
  report_since(before, grids.sum(grid => grid.shape.size() * grid.precision.bits / 8))
}

fn read_with(path: Path, shape: Shape, grids: [MixedGridInfo]) {
  var file = io.reader(path)
  var doubles = List.filled(shape.plane_size(), 1.0)
  var singles = List.filled(shape.plane_size(), F32(1))
  before = Reading.now()
  magma.read_mixed_with(
    () => file.next(),
    (_, edit portions, source) => for grid in grids {
      for _ in 0..shape.nz {
        if grid.precision == :double {
          portions.get(edit doubles, source)
        } else {
          portions.get(edit singles, source)
        }
      }
    },
  )

  report_since(before)
}

fn list(path: Path, grids: [MixedGridInfo]) {
  var file = io.reader(path)
  before = Reading.now()
  listing = magma.list(() => file.next())
  report_since(before)
  if listing.grids.map(grid => grid.precision) != grids.map(grid => grid.precision) {
    fail WrongValues {}
  }
}

fn select(path: Path, shape: Shape, grids: [MixedGridInfo], numbers: [Size], is_converted: Bool) {
  wanted = numbers.chunks(3).map(three => (three[0], Planes { start: three[1], end: three[2] }))
  requests = wanted.map(((i, planes)) => {
    precision = if is_converted { grids[i].precision.other() } else { grids[i].precision }
    value_type: ValueType = if precision == :double { :f64 } else { :f32 }
    Request { name: grids[i].name, shape, value_type, planes }
  })

  flexible = requests.map(at_either_width)
  var file = io.reader(path)
  before = Reading.now()
  var selection = if is_converted {
    magma.select_flexible(() => file.next(), flexible)
  } else {
    magma.select(() => file.next(), requests)
  }

  var bits = 0
  for index, (_, planes) in wanted {
    bits += (planes.end - planes.start) * requests[index].value_type.precision.bits
  }

  report_since(before, bits / 8 * shape.plane_size())

  for index, (i, planes) in wanted {
    expected = if is_converted {
      smooth(shape, 0, planes).map(value => F64(F32(value)))
    } else {
      smooth(shape, i, planes)
    }

    is_right = match requests[index].value_type.precision {
      :double => selection.take_answer<F64>(index) == expected
      :single => selection.take_answer<F32>(index) == expected.map(F32)
    }

    if not is_right { fail WrongValues {} }
  }
}

fn at_either_width(request: Request) -> FlexibleRequest {
  Request { name, shape, value_type, planes } = request
  FlexibleRequest { name, shape, value_type, planes, either_width: true }
}
