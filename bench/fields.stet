// The smooth field that the benchmarks save.

import magma { Shape }

// The value at index `i` of a hot body under a geothermal gradient, in kelvins.
pub fn smooth(shape: Shape, i: Int, extra_heat: Int = 0) -> F64 {
  x = F64(i % shape.nx) / F64(shape.nx) - 0.45
  y = F64(i / shape.nx % shape.ny) / F64(shape.ny) - 0.55
  z = F64(i / shape.plane_size()) / F64(shape.nz) - 0.6
  700.0 + 250.0 * z + F64(700 + extra_heat) / (1.0 + 20.0 * (x * x + y * y + z * z))
}
