import random

type Side = Int where 0 <= it <= 5
type Portion = Int where 1 <= it <= 40

// The predictor as SPEC.md words it, with the whole grid at hand.
fn plain_misses(shape: Shape, values: [u64]) -> List<u64> {
  var misses = List<u64>()
  for z in 0..shape.nz {
    for y in 0..shape.ny {
      for x in 0..shape.nx {
        var guess = u64(0)
        for (dx, dy, dz) in [(1, 0, 0), (0, 1, 0), (0, 0, 1), (1, 1, 1)] {
          guess +%= corner(shape, values, x - dx, y - dy, z - dz)
        }

        for (dx, dy, dz) in [(1, 1, 0), (1, 0, 1), (0, 1, 1)] {
          guess -%= corner(shape, values, x - dx, y - dy, z - dz)
        }

        misses.push(corner(shape, values, x, y, z) -% guess)
      }
    }
  }

  misses
}

fn corner(shape: Shape, values: [u64], x: Int, y: Int, z: Int) -> u64 {
  if x < 0 or y < 0 or z < 0 { 0 } else { values[x + shape.nx * (y + shape.ny * z)] }
}

fn scan_of(shape: Shape) -> Scan { Scan.new(Extents.of(shape) else panic("it has values")) }

fn misses_of(shape: Shape, values: [u64], portion: Size) -> List<u64> {
  var misses = List.filled(values.size, u64(0)), saved = Plane.doubles([]), scan = scan_of(shape)
  for start in 0..values.size by portion {
    recent = values[start..].first_items(portion)
    scan.to_misses(Past { start, recent, saved }, edit misses[start..start + recent.size])
    scan.save_plane(recent, edit saved)
  }

  misses
}

fn values_of(shape: Shape, misses: [u64], portion: Size) -> List<u64> {
  var values = List<u64>(), saved = Plane.doubles([]), scan = scan_of(shape)
  while values.size < misses.size {
    start = values.size
    for run in misses[start..].first_items(portion).chunks(scan.extents.plane) {
      var out = List.filled(run.size, u64(0))
      expect scan.to_values(Past { start, recent: values[start..], saved }, run, edit out)
      values.append(out)
    }

    scan.save_plane(values[start..], edit saved)
  }

  values
}

fn check_against_plain(shape: Shape, seed: u64, portion: Portion) {
  if shape.size() == 0 { return }  // The sweep passes over an empty grid.
  var rng = random.new(seed)
  values = List.filled_by(shape.size(), _ => rng.next())
  misses = misses_of(shape, values, portion)
  expect misses == plain_misses(shape, values)

  // The way back is cut in other places.
  expect values_of(shape, misses, portion + 1) == values
}

test "the misses are those of the seven corners, on every small shape" {
  check_against_plain(
    Shape { nx: each(0..=4), ny: each(0..=4), nz: each(0..=4) },
    1,
    each(1, 7, 40),
  )
}

test "the misses don't depend on the portions" (
  nx: Side,
  ny: Side,
  nz: Side,
  seed: u64,
  portion: Portion,
) {
  check_against_plain(Shape { nx: nx * 7, ny, nz }, seed, portion)
}

test "a linear field is guessed exactly, away from the three edges at the origin" {
  misses = misses_of(Shape { nx: 2, ny: 2, nz: 2 }, [10, 11, 12, 13, 14, 15, 16, 17], 8)
  expect misses == [10, 1, 2, 0, 4, 0, 0, 0]
}

test "the predictor remembers no more than a plane and a row" {
  shape = Shape { nx: each(1, 6), ny: each(1, 5), nz: 7 }
  values = List.filled(shape.size() - 1, u64(1))
  var scan = scan_of(shape), saved = Plane.doubles([]), misses = [u64(0)]
  for _ in values {
    scan.to_misses(Past { start: 0, recent: values, saved }, edit misses)
  }

  scan.save_plane(values, edit saved)
  expect saved is :doubles(patterns) and patterns.size + scan.row.size <= shape.plane_size() * 6 / 5
}

test "a scan that jumps ahead finds the same misses" (
  nx: Side,
  ny: Side,
  nz: Side,
  from: u8,
  to: u8,
) {
  shape = Shape { nx: 1 + nx * 2, ny: 1 + ny, nz: 1 + nz }
  var rng = random.new(1), scan = scan_of(shape)
  values = List.filled_by(shape.size(), _ => rng.next())
  saved = Plane.doubles([])
  past = Past { start: 0, recent: values, saved }
  var misses = List.filled(values.size, u64(0))
  scan.to_misses(past, edit misses[..Int(from) % values.size])
  position = scan.position + Int(to) % scan.values_left()
  scan = scan.ahead(position, past)
  scan.to_misses(past, edit misses[position..])
  expect misses[position..] == plain_misses(shape, values)[position..]
}

test "floats can look back at a plane of NaN patterns" {
  shape = Shape { nx: 2, ny: 2, nz: 2 }
  nans: [u32; 4] = [0x7fc0_0001, 0xff80_0001, 0xffff_ffff, 0x7f80_0002]
  floats: [F32; 4] = [0.5, -0.0, 3.0, 1e30]
  expected = plain_misses(shape, nans.map(x => x.to_word()) + floats.map(x => x.to_word()))
  var scan = scan_of(shape), saved = Plane.singles([]), misses = [u64(0); 4], back = [F32(0); 4]
  scan.to_misses(Past { start: 0, recent: nans, saved }, edit misses)
  scan.save_plane(nans, edit saved)

  var reading = copy scan
  scan.to_misses(Past { start: 4, recent: floats, saved }, edit misses)
  expect misses == expected[4..]
  expect reading.to_values(Past { start: 4, recent: floats[..0], saved }, misses, edit back)
  expect back.map(x => x.bits()) == floats.map(x => x.bits())
}
