// A small checkpoint of both widths, which several files of tests share.

import magma { MixedGrid, MixedGridInfo, MixedHeader, Shape }

pub const temperature_shape = Shape { nx: 2, ny: 2, nz: 3 }
pub const melt_shape = Shape { nx: 2, ny: 1, nz: 3 }
pub const spare_shape = Shape { nx: 0, ny: 4, nz: 4 }
pub const pressure_shape = Shape { nx: 1, ny: 1, nz: 2 }

pub const temperature: List<F64> = List.filled_by(12, i => F64(i + 1))

pub const melt: List<u32> = [
  0x7fc0_0001, 0xff80_0001, 0x8000_0000, 0x3f00_0000, 0x7f80_0000, 0x3f80_0000,
]

pub const pressure: List<F64> = [100.0, 200.0]

pub const step_7_header = MixedHeader {
  grids: [
    MixedGridInfo { name: "temperature", shape: temperature_shape, precision: :double },
    MixedGridInfo { name: "melt", shape: melt_shape, precision: :single },
    MixedGridInfo { name: "spare", shape: spare_shape, precision: :single },
    MixedGridInfo { name: "pressure", shape: pressure_shape, precision: :double },
  ],
  state: "step 7".bytes,
}

pub fn step_7() -> List<u8> {
  magma.pack_mixed(
    [
      MixedGrid { name: "temperature", shape: temperature_shape, values: :f64(temperature) },
      MixedGrid { name: "melt", shape: melt_shape, values: :u32(melt) },
      MixedGrid { name: "spare", shape: spare_shape, values: :f32([]) },
      MixedGrid { name: "pressure", shape: pressure_shape, values: :f64(pressure) },
    ],
    "step 7",
  )
}
