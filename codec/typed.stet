// Values whose type is only known as the program runs, for checkpoints that mix types.

import ./sample { Precision }

// Floats or bit patterns of either width. It borrows them, as in `:f32(melt)`.
pub type Values = f64([F64]) | f32([F32]) | u64([u64]) | u32([u32])

pub fn Values.size(self) -> Size {
  match self {
    :f64(values) => values.size
    :f32(values) => values.size
    :u64(values) => values.size
    :u32(values) => values.size
  }
}

pub fn Values.precision(self) -> Precision {
  match self {
    :f64(_) | :u64(_) => :double
    :f32(_) | :u32(_) => :single
  }
}
