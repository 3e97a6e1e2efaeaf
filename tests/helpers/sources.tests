// A source for the calls that read a stream.

// Gives the next few of the bytes, from `at` on.
pub fn trickle(bytes: [u8], edit at: Size, chunk_size: Size = 7) -> List<u8>? {
  if at == bytes.size { return none }
  chunk = bytes[at..].first_items(chunk_size)
  at += chunk.size
  copy chunk
}
