// How the package keeps its memory small. There are three rules, and no claim covers the first two,
// so test/memory.py and test/mixed.py measure them.
//
// A core frees only what it allocated. Memory that one core allocates and another frees piles up in
// the allocator, batch after batch. So the writer's and the reader's jobs, whose buffers the other
// cores allocate, are kept from the first grid to the last. A scan that's made for another core is
// either made and dropped there, or made by the calling core with all the room that it will need.
//
// A list grows in place, and in few steps, since the allocator may keep each size that it outgrows.
//
// A file's word for a grid's size isn't trusted. Values earn their room as they arrive.

import ./block

// How many values a grid has room for before any have arrived.
const first_room = 4 * block.max_misses

// How many of a grid's values to make room for, once some have arrived. The steps are counted back
// from its size, so that little is moved even if the list can't grow in place.
pub fn earned_room(size: Size, arrived: Size) -> Size {
  require arrived < size
  claim arrived < result <= size

  // A header can't claim memory by itself, and nor can bytes that aren't this grid's.
  claim result <= max(4 * arrived, 65_536)

  var earned = size
  while earned > max(4 * arrived, first_room) {
    decreases earned

    earned = earned.ceil_div(4)
  }

  earned
}
