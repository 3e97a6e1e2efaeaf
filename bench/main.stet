// Times the package on one large grid, and checks that its values come back.
//
// `whole` holds the grid in memory, and times packing and unpacking it. `stream` sends it to FILE
// and back a few values at a time, so the program's peak memory is the package's working memory.

import io
import magma { Grid, GridInfo, Header, Sample, Shape }
import splitmix
import ./fields { smooth }

const portion = 4096

data WrongValues {}

fn main() -> u8 {
  args = Env.args()
  [field, nx, ny, nz, ..] = args else return usage()
  shape = read_shape("{nx}", "{ny}", "{nz}") else return usage()
  file: Path? = match args[4..] {
    ["whole"] => none
    ["stream", path] => "{path}"
    else => return usage()
  }

  match field {
    "smooth64" => measure(shape, file, 8, i => smooth(shape, i))
    "smooth32" => measure(shape, file, 4, i => F32(smooth(shape, i)))
    "noise64" => measure(shape, file, 8, i => noise(i))
    "noise32" => measure(shape, file, 4, i => u32.wrap(noise(i)))
    else => return usage()
  }

  0
}

fn usage() -> u8 {
  io.report(2, "usage: bench smooth64|smooth32|noise64|noise32 NX NY NZ (whole | stream FILE)")
}

fn read_shape(nx: Str, ny: Str, nz: Str) -> Shape? {
  Shape.of(try read_side(nx), try read_side(ny), try read_side(nz))
}

fn read_side(text: Str) -> Size? { Size.of(try text.to_int()) }

fn noise(i: Int) -> u64 { splitmix.mix(u64(i)) }

fn measure<T: Sample + Equal>(shape: Shape, file: Path?, value_size: Int, value_at: fn(Int) -> T) {
  report = if file is some(path) { stream(shape, path, value_at) } else { whole(shape, value_at) }
  percent = 100.0 * F64(report.size) / F64(shape.size() * value_size)
  Console.print(
    "{percent.to_fixed(2)}% {report.packing.ms()} ms to pack, {report.unpacking.ms()} ms to unpack"
  )
}

data Report { size: Size, packing: Duration, unpacking: Duration }

fn whole<T: Sample + Equal>(shape: Shape, value_at: fn(Int) -> T) -> Report {
  values = List.filled_by(shape.size(), value_at)
  start = Clock.monotonic()
  packed = magma.pack([Grid { name: "field", shape, values }])
  middle = Clock.monotonic()
  var checkpoint = magma.unpack<T>(packed)
  end = Clock.monotonic()
  if checkpoint.take_grid("field", shape) != values { fail WrongValues {} }
  Report { size: packed.size, packing: middle - start, unpacking: end - middle }
}

// The times include making the values, and the disk.
fn stream<T: Sample + Equal>(shape: Shape, path: Path, value_at: fn(Int) -> T) -> Report {
  header = Header { grids: [GridInfo { name: "field", shape }] }
  start = Clock.monotonic()
  io.save_with(path, durable: false, add => magma.write_with<T>(header, add, put => {
    for at in 0..shape.size() by portion { put(portion_at(shape, at, value_at)) }
  }))

  middle = Clock.monotonic()
  var file = io.reader(path)
  magma.read_with<T>(
    () => file.next(),
    (_, get) => {
      var values = portion_at(shape, 0, value_at)
      for at in 0..shape.size() by portion {
        expected = portion_at(shape, at, value_at)
        get(edit values[..expected.size])
        if values[..expected.size] != expected { fail WrongValues {} }
      }
    },
  )

  Report { size: file.position(), packing: middle - start, unpacking: Clock.monotonic() - middle }
}

fn portion_at<T: Sample>(shape: Shape, at: Int, value_at: fn(Int) -> T) -> List<T> {
  List.filled_by(min(portion, shape.size() - at), i => value_at(at + i))
}
