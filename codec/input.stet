// The bytes of a checkpoint that's being read, kept where they arrived. Only one core can call the
// source, so it doesn't spend its time on copying them. Each core gathers its own frame.

// A smaller chunk is joined to the last one, if that's small too, so that there are never many.
const small_chunk = 4096

data Chunk { offset: Size, bytes: List<u8> }

pub type Input {
  // The bytes that were in memory from the start, or else those that a source has given.
  whole: [u8],
  chunks: List<Chunk> = [],
  // How many bytes have arrived.
  pub readonly size: Size,
}

pub fn Input.of(whole: [u8]) -> Input { Input { whole, size: whole.size } }

// Calls `source` until `size` bytes have arrived in all. Returns false if it ends first.
pub fn Input.fill<E>(edit self, size: Int, source: fn() -> List<u8>? fails E) -> Bool fails E {
  while @size < size {
    bytes = source() else return false
    offset = @size
    @size += bytes.size
    if edit @chunks.last() is some(last) and max(last.bytes.size, bytes.size) < small_chunk {
      last.bytes.extend(bytes)
    } else {
      @chunks.push(Chunk { offset, bytes })
    }
  }

  true
}

// Drops the chunks that end by `offset`.
pub fn Input.release(edit self, offset: Size) {
  @chunks.retain(chunk => chunk.offset + chunk.bytes.size > offset)
}

// Lends bytes that have arrived and haven't been released, in one piece.
pub fn Input.lend<R: Owned, E>(self, start: Size, end: Size, use: fn([u8]) -> R fails E) -> R
    fails E {
  require start <= end <= @size

  var gathered = List<u8>()
  if end > @whole.size {
    gathered.reserve_exact(end - start)
    for chunk in @chunks {
      (first, last) = (max(start - chunk.offset, 0), min(end - chunk.offset, chunk.bytes.size))
      if first < last { gathered.extend(chunk.bytes[first..last]) }
    }
  }

  use(if end > @whole.size { gathered[..] } else { @whole[start..end] })
}
