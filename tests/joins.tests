// Files that start as one save and go on as another, as when a copy over the last one has stopped.

import codec
import magma { Grid, Request, Shape, pack }
import sha256
import ./helpers/forging { as_version_1 }
import ./helpers/samples { check_joins, check_refused, small_checkpoint, with_own_crc }

const shape = Shape { nx: 64, ny: 64, nz: 32 }

fn density() -> List<F64> {
  List.filled_by(shape.size(), i => 2700.0 + (F64(i) / 1000.0).sin())
}

fn temperature(step: Int) -> List<F64> { List.filled(shape.size(), F64(900 + step)) }

fn save(step: Int, state: [u8]) -> List<u8> {
  (densities, temperatures) = (density(), temperature(step))
  grids = [
    Grid { name: "density", shape, values: densities },
    Grid { name: "temperature", shape, values: temperatures },
  ]
  pack(grids, state)
}

fn check_restores(bytes: [u8], step: Int, state: [u8]) {
  var checkpoint = magma.unpack<u64>(bytes)
  expect checkpoint.header.state == state
  expect checkpoint.take_grid("density", shape) == density().map(value => value.bits())
  expect checkpoint.take_grid("temperature", shape) == temperature(step).map(value => value.bits())
}

const all_temperatures = Request { name: "temperature", shape, value_type: :f64 }

type StateKind = checkpoint | old_checkpoint | own_crc

test "steps 121 and 131 each restore, and no join of them does" {
  set_time_limit(120s)
  kind = each(StateKind.all)
  states = ["step 121", "step 131"].map(text => match kind {
    :checkpoint => small_checkpoint(text)
    :old_checkpoint => as_version_1(small_checkpoint(text))
    :own_crc => with_own_crc(text)
  })

  (earlier, later) = (save(121, states[0]), save(131, states[1]))
  check_restores(earlier, 121, states[0])
  check_restores(later, 131, states[1])
  check_joins(earlier, later, 4096, [all_temperatures])
}

test "a join between two checkpoints in the state is refused" {
  earlier = save(121, small_checkpoint("step 121") + small_checkpoint("seed 121"))
  first = small_checkpoint("step 131")
  later = save(131, first + small_checkpoint("seed 131"))
  join = (later.find_bytes(first) else panic("the state is stored as it is")) + first.size
  check_refused(concat([later[..join], earlier[join..]]), [all_temperatures])
}

test "old saves of both steps restore, and a join of an old save and a new one doesn't" {
  set_time_limit(120s)

  // These are the SHA-256s of the files that the last release of version 1 saved.
  (step, other_step, digest) = each(
    (121, 131, "b389a1e30cdaadbbc1caf0cb57d7cbb68220ae1a8cbbec023f5c95f8ce96cdd3"),
    (131, 121, "0cbbf3e058c5ba61d55da00e7cfdfa7995d1e06d97ac79cbc9690cd408bc3615"),
  )

  state = as_version_1(small_checkpoint("step {step}"))
  old_save = as_version_1(save(step, state))
  expect codec.hex(sha256.sha256(old_save)) == digest
  check_restores(old_save, step, state)

  new_save = save(other_step, small_checkpoint("step {other_step}"))
  check_joins(old_save, new_save, 4096, [all_temperatures])
}
