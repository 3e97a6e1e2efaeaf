// Pairs of saves that are drawn to be hard to tell apart, and every file that's made of both.

import crc
import magma { Grid, Shape, pack }
import random { Rng }
import ./helpers/forging { as_version_1, forged, payloads_of }
import ./helpers/samples { check_joins, small_checkpoint, with_own_crc }

// Changes the sixteen bytes from `at` on, differently for each step, and leaves the CRC-64 of
// anything that holds them as it was.
fn change_unseen(edit bytes: [u8], at: Size, step: Size) {
  change = u64(step).le_bytes()
  undoing = crc.crc64(0, change) ^ crc.crc64(0, [0; 8])
  for i, byte in concat([change, undoing.le_bytes()]) { bytes[at + i] ^= byte }
}

// A part of the state, which may depend on the parts `before` it.
fn draw_part(edit rng: Rng, step: Size, before: [u8]) -> List<u8> {
  text = "step {step}"
  match rng.below(8) {
    0 => copy "the same at every step".bytes
    1 => copy text.bytes
    2 => with_own_crc(text)
    3 => small_checkpoint(text)
    4 => as_version_1(small_checkpoint(text))
    5 => small_checkpoint(small_checkpoint(text))

    // The checksum that the package itself would put here, if the state ended.
    6 => copy small_checkpoint(before).last_items(8)
    else => {
      var noise = List.filled_by(24, _ => u8.wrap(rng.next()))
      change_unseen(edit noise, rng.below(9), step)
      noise
    }
  }
}

const shape = Shape { nx: 3, ny: 2, nz: 2 }

fn draw_values(edit rng: Rng, step: Size) -> List<u64> {
  noise = List.filled_by(shape.size(), _ => rng.next())
  match rng.below(3) {
    0 => noise
    1 => List.filled(shape.size(), F64(900 + step).bits())
    else => {
      // A block of noise ends in its misses' own bits, so any bytes there are some grid's.
      var payloads = payloads_of(pack([Grid { name: "T", shape, values: noise }]))
      at = payloads[1].size - 17 - rng.below(40)
      change_unseen(edit payloads[1], at, step)
      var checkpoint = magma.unpack<u64>(forged(payloads))
      checkpoint.take_grid("T", shape)
    }
  }
}

// Saves of one seed have the same layout, and differ by their step.
fn draw_save(seed: u64, step: Size) -> List<u8> {
  var rng = random.new(seed), state = List<u8>()
  for _ in 0..rng.below(4) { state.append(draw_part(edit rng, step, state)) }
  fields = List.filled_by(rng.below(4), i => ("{i}", draw_values(edit rng, step)))
  var grids = List<Grid<u64>>()
  for (name, values) in fields { grids.push(Grid { name, shape, values }) }
  pack(grids, state)
}

type Step = Int where 0 <= it <= 999

test "a file that starts as one save and goes on as another is one of the two, or is refused" (
  seed: u64,
  steps: (Step, Step),
  is_one_old: Bool,
) {
  set_time_limit(120s)
  (new_save, other) = (draw_save(seed, steps.0), draw_save(seed, steps.1))
  _ = magma.unpack<u64>(new_save)
  check_joins(new_save, if is_one_old { as_version_1(other) } else { other }, 1, [])
}
