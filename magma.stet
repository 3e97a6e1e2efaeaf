// Lossless checkpoints of three-dimensional floating-point grids.
//
// The values can be F64s or F32s, or their bit patterns as u64s or u32s. The package does no input
// or output of its own. It sends bytes to a sink, such as the one that `io.save_with` gives, and
// takes them from a source, such as `File.next_at`.
//
// The calls in this file are for checkpoints of one width, and those in its parts are for any.

pub module

// No index, shift or sum in the package may fail, whatever bytes it's given.
must only panic explicitly

part listing, mixed, restoring, selecting

import system
import ./codec/block
import ./codec/frames
import ./codec/header { AnyGridInfo }
import ./codec/reader { Reader }
import ./codec/refusal
import ./codec/requesting { AnyRequest, Pending }
import ./codec/sample
import ./codec/shape
import ./codec/sweep
import ./codec/typed { Restored }
import ./codec/writer { Writer }

pub type Shape = shape.Shape
pub type Header = header.Header
pub type GridInfo = header.GridInfo
pub trait Sample = sample.Sample
pub type Precision = sample.Precision
pub type Refusal = refusal.Refusal
pub type WidthRefusal = refusal.WidthRefusal
pub type Misuse = refusal.Misuse
pub type GridMisuse = refusal.GridMisuse

// A grid to save. It borrows its values, in which x varies fastest and z slowest.
pub data Grid<T: Sample> { name: Str, shape: Shape, values: [T] }

// A checkpoint that has been read to its end, and found whole.
pub type Checkpoint<T: Sample> { pub readonly header: Header, grids: HeldGrids<List<T>> }

// Moves a grid's values out of the checkpoint, so each grid can be taken once. The shape is the one
// that the caller expects, since the right number of values in the wrong shape would go unnoticed.
pub fn Checkpoint.take_grid(edit self, name: Str, expected: Shape) -> List<T> fails Refusal {
  untaken_grid(edit @grids, name, expected).values.take() else fail Refusal.no_such_grid(name)
}

// Writes a checkpoint of the grids. `state` is whatever else the simulation needs in order to
// resume, such as its step. If this fails, discard the bytes that it has sent.
//
//     io.save_with(path, add => magma.write(grids, state, add))
pub fn write<T: Sample, E>(grids: [Grid<T>], state: [u8], add: fn([u8]) fails E) fails E | Misuse {
  var writer = Writer.start(checked_infos(grids), state, T.precision, add)
  for grid in grids { writer.put(grid.values, add) }
  writer.finish()
}

// A grid of either kind that's saved whole. `count` is how many values it was given.
trait WholeGrid {
  info(self) -> MixedGridInfo uses nothing
  count(self) -> Size uses nothing
}

Grid<T> is WholeGrid {
  fn info(self) -> MixedGridInfo {
    MixedGridInfo { name: @name, shape: @shape, precision: T.precision }
  }

  fn count(self) -> Size { @values.size }
}

// What the header says of these grids, unless one has the wrong number of values.
fn checked_infos<G: WholeGrid>(grids: [G]) -> List<MixedGridInfo> fails Misuse {
  claim succeeds == every grid in grids { grid.count() == grid.info().shape.size() }

  grids.map(grid => {
    info = grid.info()
    if grid.count() != info.shape.size() { fail Misuse.wrong_size(info.name) }
    info
  })
}

// Reads a whole checkpoint, or refuses it. Constant grids shrink some 5,000 times, so for a file
// that you don't trust, set `max_values` to the most that all its grids together may have. That
// doesn't limit its header, so limit the file's size too.
//
//     var file = io.reader(path)
//     var checkpoint = magma.read<F64>(() => file.next())
pub fn read<T: Sample, E>(
  source: fn() -> List<u8>? fails E,
  max_values: Size = system.default_decode_limit,
) -> Checkpoint<T> fails E | Refusal {
  read_all<T, E>(none, source, max_values)
}

// The checkpoint is either all in `whole`, or all to come from `source`.
fn read_all<T: Sample, E>(
  whole: [u8]?,
  source: fn() -> List<u8>? fails E,
  max_values: Size,
) -> Checkpoint<T> fails E | Refusal {
  claim if succeeds and whole is some(bytes) { is_whole(bytes, result.header) }

  var (reader, listed) = Reader.start(source, whole, only: T.precision)
  contents = header.without_widths(listed)
  grids = read_grids(edit reader, contents.grids, source, max_values, (edit same, grid, more) => {
    same.next_grid<T, E>(grid.shape, more)
  })

  Checkpoint { header: contents, grids }
}

// Like `write`, but returns the checkpoint's bytes.
pub fn pack<T: Sample>(grids: [Grid<T>], state: [u8] = []) -> List<u8> fails Misuse {
  var bytes = List<u8>()
  write(grids, state, more => bytes.extend(more))
  bytes
}

// The bytes are exactly a frame for the header and one for each block, and all pass their
// checksums.
spec fn is_whole(bytes: [u8], contents: Header) -> Bool {
  frames.sound_end(
    bytes,
    1 + contents.grids.sum(grid => grid.shape.size().ceil_div(block.max_misses)),
  ) == bytes.size
}

// Like `read`, for a checkpoint that's in memory.
pub fn unpack<T: Sample>(
  bytes: [u8],
  max_values: Size = system.default_decode_limit,
) -> Checkpoint<T> fails Refusal {
  claim if succeeds { is_whole(bytes, result.header) }

  read_all<T>(bytes, () => none, max_values)
}

// Writes a checkpoint whose values are made as it goes. `produce` has to pass all the values of the
// header's grids, in order and in portions of any size, to the function that it's given.
//
//     magma.write_with<F64>(header, add, put => for z in 0..shape.nz { put(plane_at(z)) })
//
// If this fails, discard the bytes that it has sent.
pub fn write_with<T: Sample, E>(
  contents: Header,
  add: fn([u8]) fails E,
  produce: fn(fn([T]) fails E | Misuse) fails E | Misuse,
) fails E | Misuse {
  var writer =
    Writer.start(header.grids_at(contents, T.precision), contents.state, T.precision, add)
  produce(values => writer.put(values, add))
  writer.finish()
}

// Reads a checkpoint into memory that the caller provides. `consume` gets the header, and a
// function that fills a slice of any size with the next values. It may stop early, and the rest of
// the checkpoint is still checked for damage. It has to check the header itself, since the values
// of another grid, or of another shape, would fill its slices just as well.
//
//     magma.read_with<F64>(source, (header, get) => {
//       if header.grids != [GridInfo { name: "temperature", shape }] { fail OtherGrids {} }
//       get(edit temperature)
//     })
//
// Each value has passed a checksum by the time that it's handed over, but a later part can still be
// refused. So don't resume from the values until this call has returned.
pub fn read_with<T: Sample, E>(
  source: fn() -> List<u8>? fails E,
  consume: fn(Header, fn(edit [T]) fails E | Refusal | Misuse) fails E | Refusal | Misuse,
) fails E | Refusal | Misuse {
  var (reader, contents) = Reader.start(source, only: T.precision)
  consume(header.without_widths(contents), (edit values) => reader.get(edit values, source))
  if reader.has_failed { fail Misuse.earlier_call_failed }
  reader.finish(source)
}
