// The first frame of a checkpoint, which says what it holds.
//
//   1 byte    the bits in a value, 32 or 64, or else 0 if there are grids of both widths
//   state     its size, and then its bytes
//   each grid the size of its name, the name in UTF-8, and then nx, ny and nz. If there are both
//             widths, a byte follows with the bits in this grid's values
//
// Sizes and dimensions are unsigned LEB128 numbers. Releases from before mixed widths refuse a
// first byte of 0.

import cursor
import leb128
import ./sample { Precision }
import ./shape { Shape }

// `state` is whatever else the simulation needs in order to resume, such as its step and the state
// of its random numbers. It's stored as it is.
pub data Header { grids: List<GridInfo>, state: List<u8> = [] }

pub data GridInfo { name: Text, shape: Shape }

// The same, for a checkpoint in which each grid has its own width.
pub data MixedHeader { grids: List<MixedGridInfo>, state: List<u8> = [] }

pub data MixedGridInfo { name: Text, shape: Shape, precision: Precision }

// What either kind of header says of a grid.
pub trait AnyGridInfo {
  grid_name(self) -> Str uses nothing
  grid_shape(self) -> Shape uses nothing
}

pub GridInfo is AnyGridInfo {
  fn grid_name(self) -> Str { @name }
  fn grid_shape(self) -> Shape { @shape }
}

pub MixedGridInfo is AnyGridInfo {
  fn grid_name(self) -> Str { @name }
  fn grid_shape(self) -> Shape { @shape }
}

const both_widths: u8 = 0

pub fn grids_at(header: Header, precision: Precision) -> List<MixedGridInfo> {
  header.grids.map(grid => MixedGridInfo { name: grid.name, shape: grid.shape, precision })
}

pub fn without_widths(take header: MixedHeader) -> Header {
  grids = header.grids.map(grid => GridInfo { name: grid.name, shape: grid.shape })
  Header { grids, state: take header.state }
}

// Returns the first name that two grids share, if any.
pub fn Header.repeated_name(self) -> Text? { repeated_name(@grids) }

pub fn repeated_name(grids: [any AnyGridInfo]) -> Text? {
  var seen = Set<Text>()
  for grid in grids {
    name = grid.grid_name()
    if seen.has(name) { return name }
    seen.add(name)
  }

  none
}

// A checkpoint of no grids still has a width, which is `width_if_empty`.
pub fn encode(grids: [MixedGridInfo], state: [u8], width_if_empty: Precision) -> List<u8> {
  common = if has_both_widths(grids) {
    none
  } else {
    some(grids.first()?.precision else width_if_empty)
  }

  var out: List<u8> = [common?.bits else both_widths]
  cursor.put_length_prefixed(edit out, state)
  for grid in grids {
    cursor.put_length_prefixed(edit out, grid.name)
    for side in [grid.shape.nx, grid.shape.ny, grid.shape.nz] { leb128.put(edit out, u64(side)) }
    if common is none { out.push(grid.precision.bits) }
  }

  out
}

fn has_both_widths(grids: [MixedGridInfo]) -> Bool {
  grids.any(grid => grid.precision != grids[0].precision)
}

// Returns none unless the bytes are exactly a header, whose grids have different names. It comes
// with the width of the whole checkpoint, unless that's mixed.
pub fn decode(bytes: [u8]) -> (MixedHeader, Precision?)? {
  claim never panics
  claim terminates

  var input = cursor.new(bytes)
  read_fields(edit input) catch cursor.Error(_) { none }
}

fn read_fields(edit input: cursor.Cursor) -> (MixedHeader, Precision?)? {
  bits = input.u8()
  common = if bits == both_widths { none } else { some(try precision_of(bits)) }
  var header = MixedHeader { grids: [], state: input.length_prefixed() }
  while not input.is_at_end() {
    name = try input.length_prefixed().utf8()
    shape = try Shape.of(input.varint_size(), input.varint_size(), input.varint_size())
    precision = common else try precision_of(input.u8())
    header.grids.push(MixedGridInfo { name, shape, precision })
  }

  if common is none and not has_both_widths(header.grids) { return none }
  if repeated_name(header.grids) is not none { return none }
  (header, common)
}

fn precision_of(bits: u8) -> Precision? {
  Precision.all.first_where(precision => precision.bits == bits)
}
