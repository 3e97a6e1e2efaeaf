// Checkpoints in which each grid has its own width.

part of magma

pub type MixedHeader = header.MixedHeader
pub type MixedGridInfo = header.MixedGridInfo
pub type Values = typed.Values

// A grid to save, which has the width of its values even if there are none.
pub data MixedGrid { name: Str, shape: Shape, values: Values }

// Like `write`, for grids of any types.
//
//     grids = [
//       MixedGrid { name: "temperature", shape, values: :f64(temperature) },
//       MixedGrid { name: "melt", shape, values: :f32(melt) },
//     ]
//     io.save_with(path, add => magma.write_mixed(grids, state, add))
pub fn write_mixed<E>(grids: [MixedGrid], state: [u8], add: fn([u8]) fails E)
    fails E | Misuse | GridMisuse {
  write_mixed_with<E>(
    mixed_header_of(grids, state),
    add,
    put => for grid in grids { put(grid.values) },
  )
}

fn mixed_header_of(grids: [MixedGrid], state: [u8]) -> MixedHeader fails Misuse {
  claim succeeds == every grid in grids { grid.values.size() == grid.shape.size() }

  if grids.first_where(grid => grid.values.size() != grid.shape.size()) is some(grid) {
    fail Misuse.wrong_size(grid.name)
  }

  listed = grids.map(grid => MixedGridInfo {
    name: grid.name,
    shape: grid.shape,
    precision: grid.values.precision(),
  })

  MixedHeader { grids: listed, state }
}

// Like `write_mixed`, but returns the checkpoint's bytes.
pub fn pack_mixed(grids: [MixedGrid], state: [u8] = []) -> List<u8> fails Misuse | GridMisuse {
  var bytes = List<u8>()
  write_mixed(grids, state, more => bytes.extend(more))
  bytes
}

// Like `write_with`, but each portion has its own type, as in `put(:f32(plane))`. It has to have
// the width of every grid that it has values for.
pub fn write_mixed_with<E>(
  contents: MixedHeader,
  add: fn([u8]) fails E,
  produce: fn(fn(Values) fails E | Misuse | GridMisuse) fails E | Misuse | GridMisuse,
) fails E | Misuse | GridMisuse {
  var blocks = Writer.new(contents.grids), output = frames.Writer.start(add)
  output.put(Payload.of(header.encode_mixed(contents)), add)
  produce(
    values => blocks.put_mixed(
      values,
      payloads => for payload in payloads { output.put(payload, add) },
    )
  )
  blocks.finish()
}
