// Checkpoints in which each grid has its own width.

part of magma

pub type MixedHeader = header.MixedHeader
pub type MixedGridInfo = header.MixedGridInfo
pub type Values = typed.Values
pub type Form = typed.Form
pub trait Restorable = typed.Restorable

// A grid to save, which has the width of its values even if there are none.
pub data MixedGrid { name: Str, shape: Shape, values: Values }

MixedGrid is WholeGrid {
  fn info(self) -> MixedGridInfo {
    MixedGridInfo { name: @name, shape: @shape, precision: @values.precision() }
  }

  fn count(self) -> Size { @values.size() }
}

// Like `write`, for grids of any types.
//
//     grids = [
//       MixedGrid { name: "temperature", shape, values: :f64(temperature) },
//       MixedGrid { name: "melt", shape, values: :f32(melt) },
//     ]
//     io.save_with(path, add => magma.write_mixed(grids, state, add))
pub fn write_mixed<E>(grids: [MixedGrid], state: [u8], add: fn([u8]) fails E)
    fails E | Misuse | GridMisuse {
  var writer = Writer.start(checked_infos(grids), state, :double, add)
  for grid in grids { writer.put_mixed(grid.values, add) }
  writer.finish()
}

// Like `write_mixed`, but returns the checkpoint's bytes.
pub fn pack_mixed(grids: [MixedGrid], state: [u8] = []) -> List<u8> fails Misuse | GridMisuse {
  var bytes = List<u8>()
  write_mixed(grids, state, more => bytes.extend(more))
  bytes
}

// Like `write_with`, but each portion has its own type, as in `put(:f32(plane))`. It has to have
// the width of every grid that it has values for.
pub fn write_mixed_with<E>(
  contents: MixedHeader,
  add: fn([u8]) fails E,
  produce: fn(fn(Values) fails E | Misuse | GridMisuse) fails E | Misuse | GridMisuse,
) fails E | Misuse | GridMisuse {
  var writer = Writer.start(contents.grids, contents.state, :double, add)
  produce(values => writer.put_mixed(values, add))
  writer.finish()
}

// A checkpoint of any widths that has been read to its end, and found whole.
pub type MixedCheckpoint { pub readonly header: MixedHeader, grids: HeldGrids<Restored> }

// Like `Checkpoint.take_grid`. The type has to have the grid's width, and the form that it was
// restored in.
pub fn MixedCheckpoint.take_grid<T: Restorable>(edit self, name: Str, expected: Shape) -> List<T>
    fails Refusal | WidthRefusal | GridMisuse {
  edit grid = untaken_grid(edit @grids, name, expected)
  if grid.values is some(values) and values.precision() != T.precision {
    fail WidthRefusal { name, found: values.precision() }
  }

  T.take_restored(edit grid.values) else fail GridMisuse.wrong_type(name)
}

// Like `read`, for a checkpoint of any widths. Each grid comes back at its own width, and `form_of`
// says whether as floats or as bit patterns.
//
//     var checkpoint = magma.read_mixed(() => file.next(), _ => :floats)
//     melt = checkpoint.take_grid<F32>("melt", shape)
pub fn read_mixed<E>(
  source: fn() -> List<u8>? fails E,
  form_of: fn(MixedGridInfo) -> Form,
  max_values: Size = system.default_decode_limit,
) -> MixedCheckpoint fails E | Refusal {
  read_all_mixed<E>(none, source, form_of, max_values)
}

// Like `read_mixed`, for a checkpoint that's in memory.
pub fn unpack_mixed(
  bytes: [u8],
  form_of: fn(MixedGridInfo) -> Form,
  max_values: Size = system.default_decode_limit,
) -> MixedCheckpoint fails Refusal {
  read_all_mixed(bytes, () => none, form_of, max_values)
}

fn read_all_mixed<E>(
  whole: [u8]?,
  source: fn() -> List<u8>? fails E,
  form_of: fn(MixedGridInfo) -> Form,
  max_values: Size,
) -> MixedCheckpoint fails E | Refusal {
  var (reader, contents) = Reader.start(source, whole)
  grids = read_grids(edit reader, contents.grids, source, max_values, (edit same, grid, more) => {
    same.next_grid_as(grid.shape, typed.value_type(form_of(grid), grid.precision), more)
  })

  MixedCheckpoint { header: contents, grids }
}

// The values of a checkpoint that `read_mixed_with` is reading.
pub unique type Portions { reader: Reader }

// Fills a slice of any size and type with the next values. It's refused unless every one of those
// has that type's width.
pub fn Portions.get<T: Sample, E>(edit self, edit values: [T], source: fn() -> List<u8>? fails E)
    fails E | Refusal | Misuse {
  @reader.get_mixed(edit values, source)
}

// Like `read_with`, for a checkpoint of any widths. One function couldn't fill slices of several
// types, so `consume` gets the portions instead, and the source to pass to each of their calls.
//
//     magma.read_mixed_with(() => file.next(), (header, edit portions, source) => {
//       if header.grids != expected { fail OtherGrids {} }
//       portions.get(edit temperature, source)
//       portions.get(edit melt, source)
//     })
//
// Don't resume from the values until this call has returned.
pub fn read_mixed_with<E>(
  source: fn() -> List<u8>? fails E,
  consume: fn(MixedHeader, edit Portions, fn() -> List<u8>? fails E) fails E | Refusal | Misuse,
) fails E | Refusal | Misuse {
  (reader, contents) = Reader.start(source)
  var portions = Portions { reader }
  consume(contents, edit portions, source)
  if portions.reader.has_failed { fail Misuse.earlier_call_failed }
  portions.reader.finish(source)
}
