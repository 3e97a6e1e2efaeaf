// Says what a checkpoint holds.

part of magma

// The grids are in the order that they were saved in.
pub data Listing { grids: List<ListedGrid>, state: List<u8> }

// `stored_size` is the bytes of the grid's blocks, with their framing.
pub data ListedGrid { name: Text, shape: Shape, precision: Precision, stored_size: Size }

// Lists any checkpoint, or refuses it. It checks every checksum, to the end, and decodes no values.
pub fn list<E>(source: fn() -> List<u8>? fails E) -> Listing fails E | Refusal {
  list_all<E>(none, source)
}

// Like `list`, for a checkpoint that's in memory.
pub fn list_packed(bytes: [u8]) -> Listing fails Refusal { list_all(bytes, () => none) }

fn list_all<E>(whole: [u8]?, source: fn() -> List<u8>? fails E) -> Listing fails E | Refusal {
  var (reader, contents) = Reader.start(source, whole)
  var grids = List<ListedGrid>()
  for grid in contents.grids {
    stored_size = reader.skip_grid(grid.shape, source)
    grids.push(ListedGrid {
      name: grid.name,
      shape: grid.shape,
      precision: grid.precision,
      stored_size,
    })
  }

  reader.finish(source)
  Listing { grids, state: take contents.state }
}
