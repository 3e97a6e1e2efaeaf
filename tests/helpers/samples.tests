// Checkpoints that several files of tests share.

import magma { Grid, GridInfo, Header, MixedGrid, MixedGridInfo, MixedHeader, Shape }

pub const temperature_shape = Shape { nx: 2, ny: 2, nz: 3 }
pub const melt_shape = Shape { nx: 2, ny: 1, nz: 3 }
pub const spare_shape = Shape { nx: 0, ny: 4, nz: 4 }
pub const pressure_shape = Shape { nx: 1, ny: 1, nz: 2 }

pub const temperature: List<F64> = List.filled_by(12, i => F64(i + 1))

pub const melt: List<u32> = [
  0x7fc0_0001, 0xff80_0001, 0x8000_0000, 0x3f00_0000, 0x7f80_0000, 0x3f80_0000,
]

pub const pressure: List<F64> = [100.0, 200.0]

pub const step_7_header = MixedHeader {
  grids: [
    MixedGridInfo { name: "temperature", shape: temperature_shape, precision: :double },
    MixedGridInfo { name: "melt", shape: melt_shape, precision: :single },
    MixedGridInfo { name: "spare", shape: spare_shape, precision: :single },
    MixedGridInfo { name: "pressure", shape: pressure_shape, precision: :double },
  ],
  state: "step 7".bytes,
}

pub fn step_7() -> List<u8> {
  magma.pack_mixed(
    [
      MixedGrid { name: "temperature", shape: temperature_shape, values: :f64(temperature) },
      MixedGrid { name: "melt", shape: melt_shape, values: :u32(melt) },
      MixedGrid { name: "spare", shape: spare_shape, values: :f32([]) },
      MixedGrid { name: "pressure", shape: pressure_shape, values: :f64(pressure) },
    ],
    "step 7",
  )
}

pub const no_points = Shape { nx: 0, ny: 3, nz: 3 }
pub const one_point = Shape { nx: 1, ny: 1, nz: 1 }
pub const two_points = Shape { nx: 2, ny: 1, nz: 1 }

// It has empty grids before, between and after the two that have values.
pub fn step_3() -> List<u8> {
  magma.pack<F64>(
    [
      Grid { name: "a", shape: no_points, values: [] },
      Grid { name: "", shape: two_points, values: [1.5, -0.0] },
      Grid { name: "b", shape: no_points, values: [] },
      Grid { name: "c", shape: no_points, values: [] },
      Grid { name: "température", shape: one_point, values: [900.0] },
      Grid { name: "d", shape: no_points, values: [] },
    ],
    "step 3",
  )
}

// The release before mixed widths saved this, from one grid of positive zeros. Never regenerate it.
pub const old_zeros: [u8] = embed "../golden/zeros-v1.magma"
pub const zeros_shape = Shape { nx: 128, ny: 128, nz: 2 }

// Its grids are named by their positions.
pub fn header_of(shapes: [Shape]) -> Header {
  Header { grids: List.filled_by(shapes.size, i => GridInfo { name: "{i}", shape: shapes[i] }) }
}
