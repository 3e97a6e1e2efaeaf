// The bytes that each version of the format has, and that they still restore.

import magma { Grid, MixedGrid, Shape, pack, pack_mixed, unpack }
import ./helpers/forging { as_version_1, payloads_of }
import ./helpers/samples

// Never regenerate these. If a change to the format breaks them, it needs a new version number, and
// a reader for the old one.
const doubles_v1: [u8] = embed "golden/doubles-v1.magma"
const singles_v1: [u8] = embed "golden/singles-v1.magma"
const mixed_v1: [u8] = embed "golden/mixed-v1.magma"
const doubles_v2: [u8] = embed "golden/doubles-v2.magma"
const singles_v2: [u8] = embed "golden/singles-v2.magma"
const mixed_v2: [u8] = embed "golden/mixed-v2.magma"

const two_blocks = Shape { nx: 30, ny: 28, nz: 20 }
const small = Shape { nx: 4, ny: 3, nz: 4 }

fn bowl() -> List<u64> {
  List.filled_by(
    two_blocks.size(),
    i => F64(900 + (i % 30) * (i / 30 % 28) * (i / 840) / 64).bits(),
  )
}

fn odd_patterns() -> List<u64> {
  List.filled_by(
    small.size(),
    i => (u64(i) *% 0x9e37_79b9_7f4a_7c15) | ((u64(i % 2) * 0x7ff) << 52),
  )
}

fn odd_singles() -> List<u32> { odd_patterns().map(n => u32(n >> 32)) }

test "checkpoints from every version still restore" {
  is_old = each(true, false)
  var doubles = unpack<u64>(if is_old { doubles_v1 } else { doubles_v2 })
  var singles = unpack<u32>(if is_old { singles_v1 } else { singles_v2 })
  var mixed = magma.unpack_mixed(if is_old { mixed_v1 } else { mixed_v2 }, _ => :bits)
  expect doubles.header.state == "step 7".bytes
  expect doubles.take_grid("bowl", two_blocks) == bowl()
  expect doubles.take_grid("odd", small) == odd_patterns()
  expect singles.take_grid("odd", small) == odd_singles()
  expect mixed.header == samples.step_7_header
  expect mixed.take_grid<u32>("melt", samples.melt_shape) == samples.melt
  expect mixed.take_grid<u64>("pressure", samples.pressure_shape).map(F64.from_bits)
    == samples.pressure
}

test "version 2 only has other checksums, and a number that an earlier release refuses" {
  for (first, second) in [
    (doubles_v1, doubles_v2),
    (singles_v1, singles_v2),
    (mixed_v1, mixed_v2),
  ] {
    expect as_version_1(second) == first and second.size == first.size and second[7] == 2
  }
}

test "a checkpoint that claims the other version fails its first checksum" {
  var new_save = samples.step_3(), old_save = copy samples.old_zeros
  expect (new_save[7], old_save[7]) == (2, 1)
  (new_save[7], old_save[7]) = (1, 2)
  expect unpack<F64>(new_save) fails :bad_checksum(8)
  expect magma.list_packed(old_save) fails :bad_checksum(8)
}

test "the same grids give the same bytes on every machine" {
  (smooth, odd, singles) = (bowl(), odd_patterns(), odd_singles())
  grids = [
    Grid { name: "bowl", shape: two_blocks, values: smooth },
    Grid { name: "odd", shape: small, values: odd },
  ]
  expect pack(grids, "step 7") == doubles_v2
  expect pack([Grid { name: "odd", shape: small, values: singles }]) == singles_v2
}

test "grids of a single width give those bytes through the calls for mixed widths too" {
  (smooth, odd, singles) = (bowl().map(F64.from_bits), odd_patterns(), odd_singles())
  grids = [
    MixedGrid { name: "bowl", shape: two_blocks, values: :f64(smooth) },
    MixedGrid { name: "odd", shape: small, values: :u64(odd) },
  ]
  expect pack_mixed(grids, "step 7") == doubles_v2
  expect pack_mixed([MixedGrid { name: "odd", shape: small, values: :u32(singles) }]) == singles_v2
}

test "a mixed checkpoint keeps its bytes, which an earlier release can't take for either width" {
  expect samples.step_7() == mixed_v2
  expect payloads_of(mixed_v2)[0][0] == 0
}
