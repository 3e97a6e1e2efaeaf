// Lossless checkpoints of three-dimensional floating-point grids.
//
// The values can be F64s or F32s, or their bit patterns as u64s or u32s. The package does no input
// or output of its own. It sends bytes to a sink, such as the one that `io.save_with` gives, and
// takes them from a source, such as `File.next_at`.

pub module

import ./codec/header
import ./codec/reader { Reader }
import ./codec/refusal
import ./codec/sample
import ./codec/shape
import ./codec/writer { Writer }

pub type Shape = shape.Shape
pub type Header = header.Header
pub type GridInfo = header.GridInfo
pub trait Sample = sample.Sample
pub type Precision = sample.Precision
pub type Refusal = refusal.Refusal
pub type Misuse = refusal.Misuse

// Writes a checkpoint whose values are made as it goes. `produce` has to pass all the values of the
// header's grids, in order and in portions of any size, to the function that it's given.
//
//     magma.write_with<F64>(header, add, put => for z in 0..shape.nz { put(plane_at(z)) })
//
// If this fails, discard the bytes that it has sent.
pub fn write_with<T: Sample, E>(
  contents: Header,
  add: fn([u8]) fails E,
  produce: fn(fn([T]) fails E | Misuse) fails E | Misuse,
) fails E | Misuse {
  var writer = Writer<T>.start(contents, add)
  produce(values => writer.put(values, add))
  writer.finish()
}

// Reads a checkpoint into memory that the caller provides. `consume` gets the header, and a
// function that fills a slice of any size with the next values. It may stop early, and the rest of
// the checkpoint is still checked for damage.
//
//     magma.read_with<F64>(source, (header, get) => for z in 0..shape.nz { get(edit plane); use(plane) })
//
// Each value has passed a checksum by the time that it's handed over, but a later part can still be
// refused. So don't resume from the values until this call has returned.
pub fn read_with<T: Sample, E>(
  source: fn() -> List<u8>? fails E,
  consume: fn(Header, fn(edit [T]) fails E | Refusal | Misuse) fails E | Refusal | Misuse,
) fails E | Refusal | Misuse {
  var (reader, contents) = Reader<T>.start(source)
  consume(contents, (edit values) => reader.get(edit values, source))
  reader.finish(source)
}
