// The reasons why a checkpoint can't be written or restored.
//
// Callers match on every case of Refusal and Misuse, so a new case would stop their programs from
// compiling. The reasons that came with mixed widths have types of their own.

import ./sample { Precision }
import ./shape { Shape }

// The checkpoint can't be restored as asked. An offset is where the frame at fault begins.
pub type Refusal =
  | not_a_checkpoint
  | unknown_version(u8)
  | cut_short
  | bad_checksum(Size)
  | malformed(Size)
  | trailing_bytes(Size)
  | wrong_precision(Precision)
  | nan_would_change
  | too_large(Size)
  | no_such_grid(Text)
  | wrong_shape(Text, Shape)

Refusal is Shown {
  fn text(self) -> LogLine {
    match self {
      :not_a_checkpoint => "this isn't a magma checkpoint"
      :unknown_version(version) => "the checkpoint's format is version {version}, which is unknown"
      :cut_short => "the checkpoint is cut short"
      :bad_checksum(offset) => "the checkpoint fails its checksum in the frame at byte {offset}"
      :malformed(offset) => "the frame at byte {offset} passes its checksum, but makes no sense"
      :trailing_bytes(offset) => "there's more data after the checkpoint ends, at byte {offset}"
      :wrong_precision(found) => "the checkpoint holds {found.bits}-bit values, so read it as those, or with read_mixed if it has mixed widths"
      :nan_would_change => "the checkpoint has a NaN that a float can't hold, so read its bits"
      :too_large(limit) => "the checkpoint has more values than max_values, which is {limit}"
      :no_such_grid(name) => "the checkpoint has no grid named {name}"
      :wrong_shape(name, found) => "the checkpoint's grid {name} has another shape, {found}"
    }
  }
}

// The refusal of a grid that was asked for by name, at a width that it doesn't have.
pub data WidthRefusal { name: Text, found: Precision }

WidthRefusal is Shown {
  fn text(self) -> LogLine {
    match @found {
      :single => "the checkpoint's grid {@name} has 32-bit values"
      :double => "the checkpoint's grid {@name} has 64-bit values, and values are never rounded, but you can request 64 bits"
    }
  }
}

// The caller's calls don't fit the checkpoint's header.
pub type Misuse =
  | repeated_name(Text)
  | wrong_size(Text)
  | too_many_values
  | too_few_values
  | earlier_call_failed

Misuse is Shown {
  fn text(self) -> LogLine {
    match self {
      :repeated_name(name) => "two grids are named {name}"
      :wrong_size(name) => "the grid {name} doesn't have as many values as its shape says"
      :too_many_values => "there are more values than the checkpoint's grids have room for"
      :too_few_values => "there are too few values to fill the checkpoint's grids"
      :earlier_call_failed => "an earlier call failed, so the checkpoint can't go on"
    }
  }
}

// The caller's calls don't fit one of the grids.
pub type GridMisuse =
  | wrong_width(Precision)
  | wrong_type(Text)
  | bad_planes(Text)
  | no_such_answer(Size)

GridMisuse is Shown {
  fn text(self) -> LogLine {
    match self {
      :wrong_width(needed) => "a portion has values of the other width for a {needed.bits}-bit grid"
      :wrong_type(name) => "the grid {name} was restored as another type of value"
      :bad_planes(name) => "the planes requested of {name} run backwards, or outside its shape"
      :no_such_answer(index) => "request {index} has no answer of that type left to take"
    }
  }
}
