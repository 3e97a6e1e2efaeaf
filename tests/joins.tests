// Files that start as one save and go on as another, as when a copy over the last one has stopped.

import codec
import crc
import magma { Grid, Refusal, Request, Shape, pack }
import random { Rng }
import sha256
import streams
import ./helpers/forging { as_version_1, forged, payloads_of }

fn small_checkpoint(text: [u8]) -> List<u8> { magma.pack<F64>([], text) }

fn with_own_crc(text: [u8]) -> List<u8> { concat([text, crc.crc64(0, text).le_bytes()]) }

// Expects restoring, listing and selecting to refuse the file.
fn check_every_call_refuses(file: [u8], requests: [Request]) {
  var at: Size = 0
  expect magma.unpack<u64>(file) fails Refusal(_)
  expect magma.read_with<u64>(() => streams.next_from(file, edit at), (_, _) => {}) fails Refusal(_)
  expect magma.list_packed(file) fails Refusal(_)
  expect magma.select_packed(file, requests) fails Refusal(_)
}

// Copies each save over the other, and stops after each multiple of `stride` bytes.
fn check_joins(one: [u8], other: [u8], stride: Size, requests: [Request]) {
  for (top, below) in [(one, other), (other, one)] {
    for join in 0..=top.size by stride {
      file = concat([top[..join], below[min(join, below.size)..]])
      if file != one and file != other { check_every_call_refuses(file, requests) }
    }
  }
}

const shape = Shape { nx: 64, ny: 64, nz: 32 }

fn density() -> List<F64> {
  List.filled_by(shape.size(), i => 2700.0 + (F64(i) / 1000.0).sin())
}

fn temperature(step: Int) -> List<F64> { List.filled(shape.size(), F64(900 + step)) }

fn save(step: Int, state: [u8]) -> List<u8> {
  (densities, temperatures) = (density(), temperature(step))
  grids = [
    Grid { name: "density", shape, values: densities },
    Grid { name: "temperature", shape, values: temperatures },
  ]
  pack(grids, state)
}

fn check_restores(bytes: [u8], step: Int, state: [u8]) {
  var checkpoint = magma.unpack<u64>(bytes)
  expect checkpoint.header.state == state
  expect checkpoint.take_grid("density", shape) == density().map(value => value.bits())
  expect checkpoint.take_grid("temperature", shape) == temperature(step).map(value => value.bits())
}

const all_temperatures = Request { name: "temperature", shape, value_type: :f64 }

type StateKind = checkpoint | old_checkpoint | own_crc

test "steps 121 and 131 each restore, and no join of them does" {
  set_time_limit(120s)
  kind = each(StateKind.all)
  states = ["step 121", "step 131"].map(text => match kind {
    :checkpoint => small_checkpoint(text)
    :old_checkpoint => as_version_1(small_checkpoint(text))
    :own_crc => with_own_crc(text)
  })

  (earlier, later) = (save(121, states[0]), save(131, states[1]))
  check_restores(earlier, 121, states[0])
  check_restores(later, 131, states[1])
  check_joins(earlier, later, 4096, [all_temperatures])
}

test "a join between two checkpoints in the state is refused" {
  earlier = save(121, small_checkpoint("step 121") + small_checkpoint("seed 121"))
  first = small_checkpoint("step 131")
  later = save(131, first + small_checkpoint("seed 131"))
  join = (later.find_bytes(first) else panic("the state is stored as it is")) + first.size
  check_every_call_refuses(concat([later[..join], earlier[join..]]), [all_temperatures])
}

test "old saves of both steps restore, and a join of an old save and a new one doesn't" {
  set_time_limit(120s)

  // These are the SHA-256s of the files that the last release of version 1 saved.
  (step, other_step, digest) = each(
    (121, 131, "b389a1e30cdaadbbc1caf0cb57d7cbb68220ae1a8cbbec023f5c95f8ce96cdd3"),
    (131, 121, "0cbbf3e058c5ba61d55da00e7cfdfa7995d1e06d97ac79cbc9690cd408bc3615"),
  )

  state = as_version_1(small_checkpoint("step {step}"))
  old_save = as_version_1(save(step, state))
  expect codec.hex(sha256.sha256(old_save)) == digest
  check_restores(old_save, step, state)

  new_save = save(other_step, small_checkpoint("step {other_step}"))
  check_joins(old_save, new_save, 4096, [all_temperatures])
}

// The rest are pairs of saves that are drawn to be hard to tell apart.

// Changes the sixteen bytes from `at` on, differently for each step, and leaves the CRC-64 of
// anything that holds them as it was.
fn change_unseen(edit bytes: [u8], at: Size, step: Size) {
  change = u64(step).le_bytes()
  undoing = crc.crc64(0, change) ^ crc.crc64(0, [0; 8])
  for i, byte in concat([change, undoing.le_bytes()]) { bytes[at + i] ^= byte }
}

// A part of the state, which may depend on the parts `before` it.
fn draw_part(edit rng: Rng, step: Size, before: [u8]) -> List<u8> {
  text = "step {step}"
  match rng.below(8) {
    0 => copy "the same at every step".bytes
    1 => copy text.bytes
    2 => with_own_crc(text)
    3 => small_checkpoint(text)
    4 => as_version_1(small_checkpoint(text))
    5 => small_checkpoint(small_checkpoint(text))

    // The checksum that the package itself would put here, if the state ended.
    6 => copy small_checkpoint(before).last_items(8)
    else => {
      var noise = List.filled_by(24, _ => u8.wrap(rng.next()))
      change_unseen(edit noise, rng.below(9), step)
      noise
    }
  }
}

const small_shape = Shape { nx: 3, ny: 2, nz: 2 }

fn draw_values(edit rng: Rng, step: Size) -> List<u64> {
  noise = List.filled_by(small_shape.size(), _ => rng.next())
  match rng.below(3) {
    0 => noise
    1 => List.filled(small_shape.size(), F64(900 + step).bits())
    else => {
      // A block of noise ends in its misses' own bits, so any bytes there are some grid's.
      var payloads = payloads_of(pack([Grid { name: "T", shape: small_shape, values: noise }]))
      at = payloads[1].size - 17 - rng.below(40)
      change_unseen(edit payloads[1], at, step)
      var checkpoint = magma.unpack<u64>(forged(payloads))
      checkpoint.take_grid("T", small_shape)
    }
  }
}

// Saves of one seed have the same layout, and differ by their step.
fn draw_save(seed: u64, step: Size) -> List<u8> {
  var rng = random.new(seed), state = List<u8>()
  for _ in 0..rng.below(4) { state.append(draw_part(edit rng, step, state)) }
  fields = List.filled_by(rng.below(4), i => ("{i}", draw_values(edit rng, step)))
  var grids = List<Grid<u64>>()
  for (name, values) in fields { grids.push(Grid { name, shape: small_shape, values }) }
  pack(grids, state)
}

type Step = Int where 0 <= it <= 999

test "a file that starts as one save and goes on as another is one of the two, or is refused" (
  seed: u64,
  steps: (Step, Step),
  is_one_old: Bool,
) {
  set_time_limit(120s)
  (new_save, other) = (draw_save(seed, steps.0), draw_save(seed, steps.1))
  _ = magma.unpack<u64>(new_save)
  check_joins(new_save, if is_one_old { as_version_1(other) } else { other }, 1, [])
}
