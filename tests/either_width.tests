// Checkpoints from before and after a field changed its width.

import magma { MixedGrid, Refusal, Shape }

const melt_shape = Shape { nx: 2, ny: 1, nz: 3 }
const porosity_shape = Shape { nx: 2, ny: 1, nz: 2 }
const spare_shape = Shape { nx: 0, ny: 4, nz: 4 }

const melt: List<F64> = [0.0, 0.25, 0.5, 0.75, 1.0, -0.0]
const porosity: List<u32> = [0x3dcc_cccd, 0x3fc0_0000, 0xff80_0000, 0x8000_0000]

fn step_9() -> List<u8> {
  magma.pack_mixed(
    [
      MixedGrid { name: "melt", shape: melt_shape, values: :f64(melt) },
      MixedGrid { name: "porosity", shape: porosity_shape, values: :u32(porosity) },
      MixedGrid { name: "spare", shape: spare_shape, values: :f32([]) },
    ],
    "step 9",
  )
}

test "reading a mixed checkpoint at one width is refused, and the message points to read_mixed" {
  expect magma.unpack<F64>(step_9()) fails :wrong_precision(:single)
  expect magma.unpack<F32>(step_9()) fails :wrong_precision(:double)

  advice = "so read it as those, or with read_mixed if it has mixed widths"
  expect "{Refusal.wrong_precision(:single)}" == "the checkpoint holds 32-bit values, {advice}"
  expect "{Refusal.wrong_precision(:double)}" == "the checkpoint holds 64-bit values, {advice}"
}
