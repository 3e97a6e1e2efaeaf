// The first frame of a checkpoint, which says what it holds.
//
//   1 byte    the bits in a value, 32 or 64
//   state     its size, and then its bytes
//   each grid the size of its name, the name in UTF-8, and then nx, ny and nz
//
// Sizes and dimensions are unsigned LEB128 numbers.

import cursor
import leb128
import ./sample { Precision }
import ./shape { Shape }

// `state` is whatever else the simulation needs in order to resume, such as its step and the state
// of its random numbers. It's stored as it is.
pub data Header { grids: List<GridInfo>, state: List<u8> = [] }

pub data GridInfo { name: Text, shape: Shape }

// Returns the first name that two grids share, if any.
pub fn Header.repeated_name(self) -> Text? {
  var seen = Set<Text>()
  for grid in @grids {
    if seen.has(grid.name) { return grid.name }
    seen.add(grid.name)
  }

  none
}

pub fn encode(header: Header, precision: Precision) -> List<u8> {
  var out: List<u8> = [precision.bits]
  cursor.put_length_prefixed(edit out, header.state)
  for grid in header.grids {
    cursor.put_length_prefixed(edit out, grid.name)
    for side in [grid.shape.nx, grid.shape.ny, grid.shape.nz] { leb128.put(edit out, u64(side)) }
  }

  out
}

// Returns none unless the bytes are exactly a header, whose grids have different names.
pub fn decode(bytes: [u8]) -> (Header, Precision)? {
  claim never panics
  claim terminates

  var input = cursor.new(bytes)
  read_fields(edit input) catch cursor.Error(_) { none }
}

fn read_fields(edit input: cursor.Cursor) -> (Header, Precision)? {
  bits = input.u8()
  precision = try Precision.all.first_where(precision => precision.bits == bits)
  var header = Header { grids: [], state: input.length_prefixed() }
  while not input.is_at_end() {
    name = try input.length_prefixed().utf8()
    shape = try Shape.of(input.varint_size(), input.varint_size(), input.varint_size())
    header.grids.push(GridInfo { name, shape })
  }

  if header.repeated_name() is not none { return none }
  (header, precision)
}
