// The bytes of a checkpoint that's being read, kept where they arrived. Only one core can call the
// source, so it doesn't spend its time on copying them. Each core gathers its own frame.

// A smaller chunk is joined to the last one, if that's small too, so that there are never many.
const small_chunk = 4096

data Chunk { offset: Size, bytes: List<u8> }

pub type Input {
  // The bytes that were in memory from the start, or else those that a source has given.
  whole: [u8],
  chunks: List<Chunk> = [],
  // How many bytes have arrived.
  pub readonly size: Size,
}

pub fn Input.of(whole: [u8]) -> Input { Input { whole, size: whole.size } }

// Calls `source` until `size` bytes have arrived in all. Returns false if it ends first.
pub fn Input.fill<E>(edit self, size: Int, source: fn() -> List<u8>? fails E) -> Bool fails E {
  claim @size >= old @size
  claim if succeeds { result == (@size >= size) }

  while @size < size {
    bytes = source() else return false
    offset = @size
    @size = Size.of(offset + bytes.size) else panic("no input has 2^56 bytes")
    if edit @chunks.last() is some(last) and max(last.bytes.size, bytes.size) < small_chunk {
      last.bytes.extend(bytes)
    } else {
      @chunks.push(Chunk { offset, bytes })
    }
  }

  true
}

// Drops the chunks that end by `offset`.
pub fn Input.release(edit self, offset: Size) {
  @chunks.retain(chunk => chunk.offset + chunk.bytes.size > offset)
}

// Lends bytes that have arrived and haven't been released, in one piece.
pub inline fn Input.lend<R: Owned, E>(self, start: Int, size: Int, use: fn([u8]) -> R fails E) -> R
    fails E {
  require 0 <= start <= 1 << 57, 0 <= size <= 1 << 57

  gathered = @gather(start, size)
  bytes = @whole.slice(start, start + size) else gathered[..]
  if bytes.size != size { panic("only bytes that are held are asked for") }
  use(bytes)
}

// Copies what the chunks have of some bytes.
fn Input.gather(self, start: Int, size: Int) -> List<u8> {
  require 0 <= start <= 1 << 57, 0 <= size <= 1 << 57

  var gathered = List<u8>()
  if not @chunks.is_empty() { gathered.reserve_exact(size) }
  for chunk in @chunks {
    (first, end) =
      (max(start - chunk.offset, 0), min(start + size - chunk.offset, chunk.bytes.size))
    if first < end { gathered.extend(chunk.bytes[first..end]) }
  }

  gathered
}
