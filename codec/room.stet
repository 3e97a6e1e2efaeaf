// Large lists that are about to be filled.

// The size of a huge page.
const page_bytes = 2 << 20

// Adds zeros whose memory is ready, until the list has `size` items.
pub fn grow<T: Plain>(edit items: List<T>, size: Size, zero: T, item_bytes: Size) {
  require items.size <= size, 1 <= item_bytes <= page_bytes
  claim items.size == size
  claim identical(items[..old items.size], old items)
  claim never panics
  claim terminates

  (kept, page_size) = (items.size, page_bytes / item_bytes)
  var longer = List.filled(size, zero)
  copy_on_cores(items, edit longer[..kept], page_size)

  // The old list is freed before the rest of the new one takes any memory.
  items = longer
  touch(edit items[kept..], zero, page_size)
}

// Copies in parts of `part_size` items, which the cores share.
pub fn copy_on_cores<T: Plain>(items: [T], edit copies: [T], part_size: Size) {
  require items.size == copies.size, part_size >= 1
  claim identical(copies, items)

  if items.size <= part_size { return copies.copy_from(items) }
  copies.parallel_chunks(
    part_size,
    (start, edit part) => part.copy_from(items[start..start + part.size]),
  )
}

// The system clears a page when it's first written, which takes longer than decoding its values, so
// this has all the cores share that work.
fn touch<T: Plain>(edit items: [T], zero: T, page_size: Size) {
  require page_size >= 1

  if items.size > page_size {
    items.parallel_chunks(page_size, (_, edit page) => page.last_items(1).fill(zero))
  }
}
