// A caller's own types of value, which don't allow every word.

import magma { Grid, Sample, Shape }
import random { Rng }
import splitmix
import streams
import ./helpers/drawing { draw_large_shape }

data Kelvins { value: F64 } where value > 0.0

Kelvins is Sample {
  precision = :double
  fn to_word(self) -> u64 { @value.to_word() }
  fn from_word(word: u64) -> Kelvins { Kelvins { value: F64.from_word(word) } }
}

data SingleKelvins { value: F32 } where value > 0.0

SingleKelvins is Sample {
  precision = :single
  fn to_word(self) -> u64 { @value.to_word() }
  fn from_word(word: u64) -> SingleKelvins { SingleKelvins { value: F32.from_word(word) } }
}

// Saves the values as a grid of each shape, and restores them in every way that takes their type.
fn check_comes_back<T: Sample + Equal>(shapes: [Shape], values: [T], portion: Size) {
  var grids = List<Grid<T>>()
  names = List.filled_by(shapes.size, i => "{i}")
  for i, shape in shapes {
    grids.push(Grid { name: names[i], shape, values: values[..shape.size()] })
  }

  bytes = magma.pack(grids)

  var at: Size = 0
  var from_memory = magma.unpack<T>(bytes)
  var from_source = magma.read<T>(() => streams.next_from(bytes, edit at))
  for grid in grids {
    expect from_memory.take_grid(grid.name, grid.shape) == grid.values
    expect from_source.take_grid(grid.name, grid.shape) == grid.values
  }

  at = 0
  magma.read_with<T>(
    () => streams.next_from(bytes, edit at),
    (_, get) => check_portions(grids, portion, get),
  )

  at = 0
  magma.read_mixed_with(
    () => streams.next_from(bytes, edit at),
    (_, edit portions, source) => check_portions(
      grids,
      portion,
      (edit room) => portions.get(edit room, source),
    ),
  )
}

fn check_portions<T: Sample + Equal, E>(grids: [Grid<T>], portion: Size, get: fn(edit [T]) fails E)
    fails E {
  for grid in grids {
    for expected in grid.values.chunks(portion) {
      var room = List.filled(expected.size, grid.values[0])
      get(edit room)
      expect room == expected
    }
  }
}

test "kelvins, which are all above zero, come back at either width" {
  shape = each(Shape { nx: 2, ny: 1, nz: 1 }, Shape { nx: 64, ny: 64, nz: 32 })
  values = List.filled_by(shape.size(), i => F64(900 + i))
  check_comes_back([shape], values.map(value => Kelvins { value }), shape.plane_size())
  check_comes_back(
    [shape],
    values.map(value => SingleKelvins { value: F32(value) }),
    shape.plane_size(),
  )
}

// Half of each value's bits follow from the other half. So these types allow almost no word that
// wasn't saved, whether it's a filler, a miss, a guess or a piece of a damaged block.
data Sealed { bits: u64 } where bits == sealed(bits >> 32, 32)
data SingleSealed { bits: u64 } where bits == sealed(bits >> 48, 16) <<% 32

fn sealed(half: u64, width: Int) -> u64 {
  (half <<% width) | (splitmix.mix(half +% 1) >> (64 - width))
}

Sealed is Sample {
  precision = :double
  fn to_word(self) -> u64 { @bits }
  fn from_word(word: u64) -> Sealed { Sealed { bits: word } }
}

SingleSealed is Sample {
  precision = :single
  fn to_word(self) -> u64 { @bits }
  fn from_word(word: u64) -> SingleSealed { SingleSealed { bits: word } }
}

// A checkpoint that's cut or flipped at this bit is refused, and the type never hears of it.
fn check_type_never_sees_damage<T: Sample>(shape: Shape, values: [T], place: Size) {
  var bytes = magma.pack([Grid { name: "T", shape, values: values[..shape.size()] }])
  at = place / 8 % bytes.size
  expect magma.unpack<T>(bytes[..at]) fails :cut_short
  bytes[at] ^= u8(1) << (place % 8)
  expect magma.unpack<T>(bytes) fails magma.Refusal(_)
}

// It has one to three planes, of any size from nothing up to a few blocks.
fn draw_shallow_shape(edit rng: Rng) -> Shape {
  Shape { nx, ny, .. } = draw_large_shape(edit rng, 0)
  Shape {
    nx: if rng.chance(0.15) { 0 } else { nx },
    ny: ny.ceil_div(1 << rng.below(6)),
    nz: 1 + rng.below(3),
  }
}

test "a type is only ever asked for values that were saved" (seed: u64) {
  set_time_limit(120s)
  var rng = random.new(seed)
  shapes = List.filled_by(1 + rng.below(3), _ => draw_shallow_shape(edit rng))
  halves = List.filled_by(shapes.map(shape => shape.size()).max() else 0, _ => rng.next() >> 32)
  (portion, place) = (100 + rng.below(1 << rng.below(18)), rng.below(1 << 30))
  if rng.chance(0.5) {
    values = halves.map(half => Sealed { bits: sealed(half, 32) })
    check_comes_back(shapes, values, portion)
    check_type_never_sees_damage(shapes[0], values, place)
  } else {
    values = halves.map(half => SingleSealed { bits: sealed(half >> 16, 16) <<% 32 })
    check_comes_back(shapes, values, portion)
    check_type_never_sees_damage(shapes[0], values, place)
  }
}
