// Measures one call on a checkpoint of one grid, whose field has noise and zeros.

import io
import magma { Grid, GridInfo, Header, Planes, Refusal, Request, Sample, Shape }
import splitmix
import ./measuring { Arguments, Reading, report_since }

// The first three save a field, and the next four read what one of those left in the file.
// `select` asks for the last plane. `write_cut` leaves the start of a grid of zeros, for
// `read_cut`.
type Call = write | pack | write_with | read | unpack | read_with | select | write_cut | read_cut

data NotRefused {}

// A field that repeats every `period` values. It has noise from `start` to `end`, and else zeros.
data Field { period: Size, start: Size, end: Size }

fn Field.word_at(self, i: Size) -> u64 {
  if @start <= i % @period < @end { splitmix.mix(u64(i)) } else { 0 }
}

fn main() -> u8 {
  Arguments { call: name, path, numbers } = Arguments.read() else return usage()
  call = Call.from_name(name) else return usage()
  [bits, nx, ny, nz, portion, period, start, end] = numbers else return usage()
  (shape, field) = (Shape { nx, ny, nz }, Field { period, start, end })
  match bits {
    32 => measure<F32>(call, shape, field, portion, path)
    64 => measure<F64>(call, shape, field, portion, path)
    else => return usage()
  }

  0
}

fn usage() -> u8 {
  io.report(2, "usage: memory CALL FILE BITS NX NY NZ PORTION PERIOD START END")
}

fn measure<T: Sample>(call: Call, shape: Shape, field: Field, portion: Size, path: Path) {
  match call {
    :write | :pack | :write_with => measure_saving<T>(call, shape, field, portion, path)
    :read | :unpack | :read_with => measure_restoring<T>(call, shape, portion, path)
    :select => measure_selecting(shape, T.precision, path)
    :write_cut => write_cut(shape, portion, path)
    :read_cut => measure_refusal(path)
  }
}

fn measure_saving<T: Sample>(call: Call, shape: Shape, field: Field, portion: Size, path: Path) {
  values = List.filled_by(shape.size(), i => T.from_word(field.word_at(i)))
  grids = [Grid { name: "T", shape, values }]
  before = Reading.now()
  if call == :pack {
    bytes = magma.pack(grids)
    report_since(before, bytes.size)
    io.save(path, bytes)
    return
  }

  io.save_with(path, durable: false, add => if call == :write {
    magma.write(grids, [], add)
  } else {
    header = Header { grids: [GridInfo { name: "T", shape }] }
    magma.write_with<T>(header, add, put => for part in values.chunks(portion) { put(part) })
  })

  report_since(before)
}

fn measure_restoring<T: Sample>(call: Call, shape: Shape, portion: Size, path: Path) {
  var file = io.reader(path)
  var values = List.filled(if call == :read_with { portion } else { 0 }, T.from_word(1 << 32))
  bytes = if call == :unpack { io.read(path) } else { List<u8>() }
  before = Reading.now()
  if call == :read_with {
    magma.read_with<T>(
      () => file.next(),
      (_, get) => {
        for at in 0..shape.size() by portion { get(edit values.first_items(shape.size() - at)) }
      },
    )

    return report_since(before)
  }

  _ = if call == :read { magma.read<T>(() => file.next()) } else { magma.unpack<T>(bytes) }
  report_since(before, shape.size() * T.precision.bits / 8)
}

fn measure_selecting(shape: Shape, precision: magma.Precision, path: Path) {
  request = Request {
    name: "T",
    shape,
    value_type: if precision == :single { :f32 } else { :f64 },
    planes: Planes { start: shape.nz - 1, end: shape.nz },
  }

  var file = io.reader(path)
  before = Reading.now()
  _ = magma.select(() => file.next(), [request])
  report_since(before, shape.plane_size() * precision.bits / 8)
}

// The large state makes the file as long as a whole checkpoint of such a grid could be.
fn write_cut(shape: Shape, count: Size, path: Path) {
  header = Header { grids: [GridInfo { name: "T", shape }], state: List.filled(900_000, u8(7)) }
  var bytes = List<u8>()
  before = Reading.now()
  magma.write_with<F64>(
    header,
    more => bytes.extend(more),
    put => put(List.filled(count, 0.0)),
  ) catch :too_few_values {}
  report_since(before, bytes.size)
  io.save(path, bytes)
}

fn measure_refusal(path: Path) {
  var file = io.reader(path)
  before = Reading.now()
  _ = magma.read<F64>(() => file.next()) catch Refusal(:cut_short | :bad_checksum(_)) {
    return report_since(before)
  }

  fail NotRefused {}
}
