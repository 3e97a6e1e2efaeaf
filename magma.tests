import random

const cube = Shape { nx: 2, ny: 2, nz: 2 }

fn packed<T: Sample>(dimensions: Shape, values: [T]) -> List<u8> {
  pack([Grid { name: "T", shape: dimensions, values }])
}

fn unpacked<T: Sample>(dimensions: Shape, bytes: [u8]) -> List<T> {
  var checkpoint = unpack<T>(bytes)
  checkpoint.take_grid("T", dimensions)
}

fn field(dimensions: Shape, value_at: fn(F64, F64, F64) -> F64) -> List<F64> {
  List.filled_by(dimensions.size(), i => {
    (x, y, z) = (i % dimensions.nx, i / dimensions.nx % dimensions.ny, i / dimensions.plane_size())
    value_at(F64(x), F64(y), F64(z))
  })
}

// A hot body under a geothermal gradient, in kelvins.
fn temperature_at(x: F64, y: F64, z: F64) -> F64 {
  600.0
    + 2.0 * z
    + 700.0 * (-((x - 9.0).powi(2) + (y - 14.0).powi(2) + (z - 20.0).powi(2)) / 900.0).exp()
}

fn two_grids() -> List<u8> {
  temperature = field(cube, temperature_at)
  pack(
    [
      Grid { name: "temperature", shape: cube, values: temperature },
      Grid { name: "pressure", shape: Shape { nx: 1, ny: 2, nz: 1 }, values: [1e8, 2e8] },
    ],
    state: "step 7",
  )
}

test "grids of different shapes come back by name, with the state" {
  var checkpoint = unpack<F64>(two_grids())
  expect checkpoint.header.state == "step 7".bytes
  expect checkpoint.header.grids.map(grid => grid.name) == ["temperature", "pressure"]
  expect checkpoint.take_grid("pressure", Shape { nx: 1, ny: 2, nz: 1 }) == [1e8, 2e8]
  expect checkpoint.take_grid("temperature", cube) == field(cube, temperature_at)
}

test "any bit patterns come back" (doubles: [u64; 24], singles: [u32; 24]) {
  dimensions = Shape { nx: 2, ny: 3, nz: 4 }
  expect unpacked<u64>(dimensions, packed(dimensions, doubles)) == doubles
  expect unpacked<u32>(dimensions, packed(dimensions, singles)) == singles
}

test "negative zeros, infinities and NaN come back as floats" {
  infinity = F64.infinity()
  doubles = [-0.0, 0.0, infinity, -infinity, F64.nan(), 5e-324, F64.min_value(), -1.5]
  expect unpacked<F64>(cube, packed(cube, doubles)).map(x => x.bits()) == doubles.map(x => x.bits())
  singles = doubles.map(x => F32(x))
  expect unpacked<F32>(cube, packed(cube, singles)).map(x => x.bits()) == singles.map(x => x.bits())
}

test "a NaN's sign and payload come back as bits, and are never dropped to make a float" {
  nan: u64 =
    each(0x7ff0_0000_0000_0001, 0x7ff8_dead_beef_0000, 0xfff8_0000_0000_0000, 0xffff_ffff_ffff_ffff)
  doubles = [1, 2, 3, nan, 5, 6, 7, 8]
  expect unpacked<u64>(cube, packed(cube, doubles)) == doubles
  expect unpack<F64>(packed(cube, doubles)) fails :nan_would_change

  singles: [u32; 8] = [1, 2, 3, 4, 5, 6, 7, each(0x7f80_0001, 0xffc0_0000)]
  expect unpacked<u32>(cube, packed(cube, singles)) == singles
  expect unpack<F32>(packed(cube, singles)) fails :nan_would_change
}

test "floats and their bits make the same checkpoint" {
  values = field(cube, temperature_at)
  expect packed(cube, values) == packed(cube, values.map(x => x.bits()))
  expect packed(cube, values.map(x => F32(x))) == packed(cube, values.map(x => F32(x).bits()))
}

test "a checkpoint can be empty, and so can a grid" {
  expect unpack<F64>(pack<F64>([])).header == Header { grids: [] }
  flat = Shape { nx: 1 << 28, ny: 1 << 28, nz: 0 }
  expect unpacked<F64>(flat, packed<F64>(flat, [])).is_empty()
}

test "a smooth field shrinks" {
  dimensions = Shape { nx: 32, ny: 32, nz: 32 }
  doubles = field(dimensions, temperature_at)
  singles = doubles.map(x => F32(x))
  expect unpacked<F64>(dimensions, packed(dimensions, doubles)) == doubles
  expect packed(dimensions, doubles).size < 8 * doubles.size * 70 / 100
  expect packed(dimensions, singles).size < 4 * singles.size * 40 / 100
  expect packed(dimensions, singles.map(x => F64(x))).size < 8 * singles.size * 20 / 100
}

test "noise grows by less than one part in five hundred" (seed: u64) {
  dimensions = Shape { nx: 32, ny: 32, nz: 32 }
  var rng = random.new(seed)
  doubles = List.filled_by(dimensions.size(), _ => rng.next())
  expect packed(dimensions, doubles).size < 8 * doubles.size * 501 / 500
  expect packed(dimensions, doubles.map(n => u32.wrap(n))).size < 4 * doubles.size * 501 / 500
}

test "a checkpoint that's cut short anywhere is refused" {
  bytes = two_grids()
  for size in 0..bytes.size { expect unpack<F64>(bytes[..size]) fails :cut_short }
}

test "a checkpoint with any bit flipped after its version fails its checksum" {
  var bytes = two_grids()
  for bit in 64..8 * bytes.size {
    bytes[bit / 8] ^= u8(1) << (bit % 8)
    expect unpack<F64>(bytes) fails :bad_checksum(_)
    bytes[bit / 8] ^= u8(1) << (bit % 8)
  }
}

test "asking for something that the checkpoint doesn't hold is refused" {
  expect unpack<F32>(two_grids()) fails :wrong_precision(:double)
  expect unpack<u64>(packed(cube, [u32(0); 8])) fails :wrong_precision(:single)

  var checkpoint = unpack<F64>(two_grids())
  expect checkpoint.take_grid("density", cube) fails :no_such_grid("density")
  expect checkpoint.take_grid("temperature", Shape { nx: 4, ny: 2, nz: 1 }) fails :wrong_shape(..)
  expect checkpoint.take_grid("temperature", cube).size == 8
  expect checkpoint.take_grid("temperature", cube) fails :no_such_grid("temperature")
}

test "max_values counts all the grids" {
  expect unpack<F64>(two_grids(), max_values: 10).header.grids.size == 2
  expect unpack<F64>(two_grids(), max_values: 9) fails :too_large(9)
}

test "grids that contradict themselves aren't written at all" {
  grid = Grid { name: "T", shape: cube, values: [1.0; 8] }
  short = Grid { name: "P", shape: cube, values: [1.0; 7] }
  var sent = 0
  expect write([grid, short], [], bytes => sent += bytes.size) fails :wrong_size("P")
  expect write([grid, grid], [], bytes => sent += bytes.size) fails :repeated_name("T")
  expect sent == 0
}

test "a source's own failure reaches the caller, even if it's one of this package's" {
  bytes = two_grids()
  var chunks: List<List<u8>> = [copy bytes[..bytes.size - 9]]
  expect read<F64>(
    () => some(chunks.pop() else fail Misuse.too_few_values)
  ) fails Misuse.too_few_values
}
