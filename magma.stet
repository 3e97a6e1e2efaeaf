// Lossless checkpoints of three-dimensional floating-point grids.

pub module
