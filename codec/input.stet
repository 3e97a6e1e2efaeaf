// The bytes of a checkpoint that's being read, kept where they arrived. Only one core can call the
// source, so it doesn't spend its time on copying them. Each core gathers its own frame.

// A smaller chunk is joined to the last one, if that's small too, so that there are never many.
const small_chunk = 4096

data Chunk { offset: Size, bytes: List<u8> }

spec fn Chunk.end(self) -> Int { @offset + @bytes.size }

pub type Input {
  // The bytes that were in memory from the start, or else those that a source has given.
  pub readonly whole: [u8]?,
  chunks: List<Chunk> = [],
  // How many bytes have arrived, and the first that's still held.
  pub readonly size: Size,
  pub readonly held_from: Size = 0,
  pub readonly arrived: ProofOnly<List<u8>>,
}
  claim @held_from <= @size == @arrived.size
  claim if @whole is some(bytes) {
    @arrived == bytes
  } else {
    are_pieces(@chunks, @arrived, @held_from)
  }

// The chunks are these bytes, in order, from `from` or earlier to their end.
spec fn are_pieces(chunks: [Chunk], bytes: [u8], from: Int) -> Bool {
  (every chunk in chunks {
    chunk.end() <= bytes.size and chunk.bytes == bytes[chunk.offset..chunk.end()]
  })
    and (every k in 0..chunks.size {
      chunks[k].end() == if k + 1 < chunks.size { chunks[k + 1].offset } else { bytes.size }
    })
    and if chunks.is_empty() { from == bytes.size } else { chunks[0].offset <= from }
}

// With none, the bytes are all to come from a source.
pub fn Input.of(whole: [u8]?) -> Input {
  claim result.whole == whole and result.held_from == 0

  bytes = whole else []
  Input { whole, size: bytes.size, arrived: proof_only(bytes) }
}

// Calls `source` until `size` bytes have arrived in all. Returns false if it ends first.
pub fn Input.fill<E>(edit self, size: Int, source: fn() -> List<u8>? fails E) -> Bool fails E {
  claim @size >= old @size and (old @arrived).is_prefix_of(@arrived)
  claim @whole == old @whole and @held_from == old @held_from
  claim if succeeds { result == (@size >= size) }

  if @whole is not none { return @size >= size }
  while @size < size { @push(source() else return false) }
  true
}

fn Input.push(edit self, take bytes: List<u8>) {
  proved require @whole is none
  claim @arrived == old @arrived + bytes

  offset = @size
  @size = Size.of(offset + bytes.size) else too_much_input()
  @arrived = proof_only(@arrived + bytes)
  if edit @chunks.last() is some(last) and max(last.bytes.size, bytes.size) < small_chunk {
    last.bytes.extend(bytes)
  } else {
    @chunks.push(Chunk { offset, bytes })
  }
}

pub fn too_much_input() -> never { panic("no input has 2^56 bytes") }

// Drops the chunks that end by `offset`.
pub fn Input.release(edit self, offset: Size) {
  proved require @held_from <= offset <= @size
  claim @held_from == offset

  dropped = @chunks.find_where(chunk => chunk.offset + chunk.bytes.size > offset) else @chunks.size
  @chunks.remove_range(0, dropped)
  @held_from = offset
}

// Lends bytes that have arrived and haven't been released, in one piece.
pub inline fn Input.lend<R: Owned, E>(
  self,
  start: Size,
  size: Size,
  use: fn([u8]) -> R fails E,
) -> R fails E {
  proved require @held_from <= start and start + size <= @size

  gathered = @gather(start, size)
  bytes = if @whole is some(whole) { whole[start..start + size] } else { gathered[..size] }
  use(bytes)
}

// Copies some bytes from the chunks, if they came from a source.
fn Input.gather(self, start: Size, size: Size) -> List<u8> {
  proved require @held_from <= start and start + size <= @size
  claim if @whole is none { result == @arrived[start..start + size] }

  var gathered = List<u8>()
  if @whole is not none { return gathered }
  gathered.reserve_exact(size)
  for k, chunk in @chunks {
    spec reached = if k < @chunks.size { @chunks[k].offset } else { @size }

    invariant gathered == @arrived[start..max(start, min(reached, start + size))]

    (first, end) =
      (max(start - chunk.offset, 0), min(start + size - chunk.offset, chunk.bytes.size))
    if first < end { gathered.extend(chunk.bytes[first..end]) }
  }

  gathered
}
