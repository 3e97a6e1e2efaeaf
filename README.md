# magma

Lossless checkpoints of three-dimensional floating-point grids, as a Stet package. SPEC.md says what it's for.
