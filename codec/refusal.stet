// The reasons why a checkpoint can't be restored.

// An offset is where the frame at fault begins.
pub type Refusal =
  | not_a_checkpoint
  | unknown_version(u8)
  | cut_short
  | bad_checksum(Size)
  | trailing_bytes(Size)

Refusal is Shown {
  fn text(self) -> LogLine {
    match self {
      :not_a_checkpoint => "this isn't a magma checkpoint"
      :unknown_version(version) => "the checkpoint's format is version {version}, which is unknown"
      :cut_short => "the checkpoint is cut short"
      :bad_checksum(offset) => "the checkpoint fails its checksum in the frame at byte {offset}"
      :trailing_bytes(offset) => "there's more data after the checkpoint ends, at byte {offset}"
    }
  }
}
