// Why a frame stays sound as more of the input arrives.

part of frames

// Bytes that arrive later change none of those.
pub proof fn frame_stays(bytes: [u8], longer: [u8], start: Int, end: Int) {
  require bytes.is_prefix_of(longer), is_frame(bytes, start, end)
  claim is_frame(longer, start, end) and longer.load_le64(start + 8) == bytes.load_le64(start + 8)
  claim is_sound(longer, start, end) == is_sound(bytes, start, end)
}

proof fn frames_stay(bytes: [u8], longer: [u8], count: Int) {
  require bytes.is_prefix_of(longer), sound_end(bytes, count) is not none
  claim sound_end(longer, count) == sound_end(bytes, count)

  if count > 0 {
    frames_stay(bytes, longer, count - 1)
    frame_stays(bytes, longer, sound_end(bytes, count - 1) else 0, sound_end(bytes, count) else 0)
  }
}

proof fn found_stay(bytes: [u8], longer: [u8], found: [Frame]) {
  require bytes.is_prefix_of(longer), every frame in found { frame.is_in(bytes) }
  claim every frame in found { frame.is_in(longer) }
}

// The frames that have been found are the file's next, if the input is the start of that file.
pub proof fn found_are_next(reader: Reader, found: [Frame], file: [u8], k: Int) {
  require reader.input.arrived.is_prefix_of(file),
    are_in_a_row(found, reader.passed_to, reader.offset)
  require 0 <= k < found.size, every frame in found { reader.holds(frame) }
  require every j in 0..found.size { payload_of(file, reader.passed + j) is not none }
  claim sound_end(file, reader.passed + k + 1) == found[k].end()
  claim is_sound(reader.input.arrived, found[k].offset, found[k].end())
  claim payload_of(file, reader.passed + k) == found[k].payload(reader.input.arrived)

  if k > 0 {
    found_are_next(reader, found, file, k - 1)
  } else {
    frames_stay(reader.checked, file, reader.passed)
  }

  prove sound_end(file, reader.passed + k) == found[k].offset
  unfold found[k].is_in(reader.input.arrived)
  frame_stays(reader.input.arrived, file, found[k].offset, found[k].end())
}
