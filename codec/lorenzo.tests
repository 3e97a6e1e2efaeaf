import random

type Side = Int where 0 <= it <= 5
type Portion = Int where 1 <= it <= 40

// The predictor as SPEC.md words it, with the whole grid at hand.
fn plain_misses(shape: Shape, values: [u64]) -> List<u64> {
  var misses = List<u64>()
  for z in 0..shape.nz {
    for y in 0..shape.ny {
      for x in 0..shape.nx {
        var guess = u64(0)
        for (dx, dy, dz) in [(1, 0, 0), (0, 1, 0), (0, 0, 1), (1, 1, 1)] {
          guess +%= corner(shape, values, x - dx, y - dy, z - dz)
        }

        for (dx, dy, dz) in [(1, 1, 0), (1, 0, 1), (0, 1, 1)] {
          guess -%= corner(shape, values, x - dx, y - dy, z - dz)
        }

        misses.push(corner(shape, values, x, y, z) -% guess)
      }
    }
  }

  misses
}

fn corner(shape: Shape, values: [u64], x: Int, y: Int, z: Int) -> u64 {
  if x < 0 or y < 0 or z < 0 { 0 } else { values[x + shape.nx * (y + shape.ny * z)] }
}

fn check_against_plain(shape: Shape, seed: u64, portion: Portion) {
  var rng = random.new(seed)
  values = List.filled_by(shape.size(), _ => rng.next())
  var words = copy values, forward = Predictor.new(shape), backward = Predictor.new(shape)
  for at in 0..words.size by portion {
    forward.to_misses(edit words[at..min(at + portion, values.size)])
  }

  expect words == plain_misses(shape, values)

  // The way back is cut in other places.
  for at in 0..words.size by portion + 1 {
    backward.to_values(edit words[at..min(at + portion + 1, values.size)])
  }

  expect words == values
}

test "the misses are those of the seven corners, on every small shape" {
  check_against_plain(
    Shape { nx: each(0..=4), ny: each(0..=4), nz: each(0..=4) },
    1,
    each(1, 7, 40),
  )
}

test "the misses don't depend on the portions" (
  nx: Side,
  ny: Side,
  nz: Side,
  seed: u64,
  portion: Portion,
) {
  check_against_plain(Shape { nx: nx * 3, ny, nz }, seed, portion)
}

test "a linear field is guessed exactly, away from the three edges at the origin" {
  var words: List<u64> = [10, 11, 12, 13, 14, 15, 16, 17]
  var predictor = Predictor.new(Shape { nx: 2, ny: 2, nz: 2 })
  predictor.to_misses(edit words)
  expect words == [10, 1, 2, 0, 4, 0, 0, 0]
}

test "the predictor remembers no more than a plane and a row" {
  shape = Shape { nx: each(1, 6), ny: each(1, 5), nz: 7 }
  var words = List.filled(shape.size() - 1, u64(1)), predictor = Predictor.new(shape)
  predictor.to_misses(edit words)
  expect predictor.others.sum(axis => axis.behind.size) <= shape.plane_size() * 6 / 5
}
