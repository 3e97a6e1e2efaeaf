// Decides how much room a list of restored values gets, since a file's word for its size can't be
// trusted.

import ./block

// How many values a grid has room for before any have arrived.
const first_room = 4 * block.max_misses

// How many of a grid's values to make room for, once some have arrived. The steps are counted back
// from its size, so that little is moved even if the list can't grow in place.
pub fn earned_room(size: Size, arrived: Size) -> Size {
  require arrived < size
  claim arrived < result <= size

  // A header can't claim memory by itself, and nor can bytes that aren't this grid's.
  claim result <= max(4 * arrived, 65_536)

  var earned = size
  while earned > max(4 * arrived, first_room) {
    decreases earned

    earned = earned.ceil_div(4)
  }

  earned
}
