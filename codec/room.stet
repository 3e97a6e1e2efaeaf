// Large lists that are about to be filled.

// The size of a huge page.
const page_bytes = 2 << 20

// Returns a list of zeros whose memory is ready. The system clears a page when it's first written,
// which takes longer than decoding its values, so this has all the cores share that work.
// After those come `spare` more zeros, which take no memory unless they're used.
pub fn zeros<T: Plain>(size: Size, zero: T, item_bytes: Size, spare: Size = 0) -> List<T> {
  require 1 <= item_bytes <= page_bytes

  var items = List.filled(size + spare, zero)
  if size > page_bytes / item_bytes {
    items[..size].parallel_chunks(
      page_bytes / item_bytes,
      (_, edit page) => page.last_items(1).fill(zero),
    )
  }

  items
}
