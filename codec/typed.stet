// Values whose type is only known as the program runs, for checkpoints that mix types.

import ./sample { Precision, Sample }

pub table ValueType | precision: Precision {
  f64               | :double
  f32               | :single
  u64               | :double
  u32               | :single
}

// How to restore a grid, whichever width it has.
pub type Form = floats | bits

pub table value_type(form: Form, precision: Precision) -> ValueType {
  :floats | :double => :f64
  :floats | :single => :f32
  :bits   | :double => :u64
  :bits   | :single => :u32
}

// Floats or bit patterns of either width. It borrows them, as in `:f32(melt)`.
pub type Values = f64([F64]) | f32([F32]) | u64([u64]) | u32([u32])

pub fn Values.size(self) -> Size {
  match self {
    :f64(values) => values.size
    :f32(values) => values.size
    :u64(values) => values.size
    :u32(values) => values.size
  }
}

pub fn Values.precision(self) -> Precision {
  match self {
    :f64(_) | :u64(_) => :double
    :f32(_) | :u32(_) => :single
  }
}

// Values that have been restored, and that their caller hasn't taken yet.
pub type Restored = f64(List<F64>) | f32(List<F32>) | u64(List<u64>) | u32(List<u32>)

pub fn Restored.empty(wanted: ValueType) -> Restored {
  match wanted {
    :f64 => :f64([])
    :f32 => :f32([])
    :u64 => :u64([])
    :u32 => :u32([])
  }
}

pub fn Restored.precision(self) -> Precision {
  match self {
    :f64(_) | :u64(_) => :double
    :f32(_) | :u32(_) => :single
  }
}

pub spec fn Restored.size(self) -> Int {
  match self {
    :f64(values) => values.size
    :f32(values) => values.size
    :u64(values) => values.size
    :u32(values) => values.size
  }
}

// One of those four types.
pub trait Restorable: Sample {
  // Moves the values out and leaves none, if they have this type.
  take_restored(edit held: Restored?) -> List<Self>? uses nothing
}

F64 is Restorable {
  fn take_restored(edit held: Restored?) -> List<F64>? {
    if held is some(:f64(_)) and held.take() is some(:f64(values)) { values } else { none }
  }
}

F32 is Restorable {
  fn take_restored(edit held: Restored?) -> List<F32>? {
    if held is some(:f32(_)) and held.take() is some(:f32(values)) { values } else { none }
  }
}

u64 is Restorable {
  fn take_restored(edit held: Restored?) -> List<u64>? {
    if held is some(:u64(_)) and held.take() is some(:u64(values)) { values } else { none }
  }
}

u32 is Restorable {
  fn take_restored(edit held: Restored?) -> List<u32>? {
    if held is some(:u32(_)) and held.take() is some(:u32(values)) { values } else { none }
  }
}
