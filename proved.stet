// Claims about the package's calls, for each type of value. Nothing imports this.

import ./codec/block { Encoder }
import ./codec/input
import ./codec/lorenzo { Extents, along_x, along_z, miss_at, word_at }
import ./codec/reader { Reader }
import ./magma { FlexibleRequest, Form, Portions, Request, Sample, ValueType }

// No bytes crash `unpack`, or keep it busy for ever.
pub fn unpack_anything(bytes: [u8], max_values: Size) {
  claim never panics
  claim terminates

  _ = magma.unpack<F64>(bytes, max_values) catch _ {}
  _ = magma.unpack<F32>(bytes, max_values) catch _ {}
  _ = magma.unpack<u64>(bytes, max_values) catch _ {}
  _ = magma.unpack<u32>(bytes, max_values) catch _ {}
}

// What a source does at one call.
pub type Answer = bytes(List<u8>) | end | failure

data SourceFailed {}

// Nor do they crash `read` or `read_with`, however they arrive, whichever portions are asked for,
// and even if the caller carries on after a failure.
pub fn read_anything(answers: [Answer], max_values: Size, portions: [u32]) {
  claim never panics except [input.too_much_input]

  read_both_ways<F64>(answers, max_values, portions)
  read_both_ways<F32>(answers, max_values, portions)
  read_both_ways<u64>(answers, max_values, portions)
  read_both_ways<u32>(answers, max_values, portions)
}

fn read_both_ways<T: Sample>(answers: [Answer], max_values: Size, portions: [u32]) {
  read_whole<T>(copy answers, max_values) catch _ {}
  read_portions<T>(copy answers, portions) catch _ {}
}

// Neither call accepts a checkpoint unless `Reader.finish` has, which claims that it's whole and
// that every frame passed its checksums.
fn read_whole<T: Sample>(take answers: List<Answer>, max_values: Size) {
  claim if succeeds { Reader.finish returned _ }

  _ = magma.read<T>(() => next_answer(edit answers), max_values)
}

fn read_portions<T: Sample>(take answers: List<Answer>, portions: [u32]) {
  claim if succeeds { Reader.finish returned _ }

  magma.read_with<T>(
    () => next_answer(edit answers),
    (_, get) => for size in portions {
      var values = List.filled(size, T.from_word(0))
      get(edit values) catch _ {}
    },
  )
}

// The same goes for listing, selecting and reading at any widths.
pub fn unpack_any_widths(bytes: [u8], form: Form, requests: [Request], max_values: Size) {
  claim never panics except [reader.out_of_step]
  claim terminates

  list_packed(bytes) catch _ {}
  select_packed(bytes, requests, max_values) catch _ {}
  unpack_mixed(bytes, form, max_values) catch _ {}
}

pub fn read_any_widths(
  answers: [Answer],
  form: Form,
  requests: [Request],
  max_values: Size,
  portions: [(ValueType, u32)],
) {
  claim never panics except [input.too_much_input, reader.out_of_step]

  list(copy answers) catch _ {}
  select(copy answers, requests, max_values) catch _ {}
  read_mixed(copy answers, form, max_values) catch _ {}
  read_mixed_portions(copy answers, portions) catch _ {}
}

// And for requests that accept either width.
pub fn select_packed_at_either_width(bytes: [u8], requests: [FlexibleRequest], max_values: Size) {
  claim never panics except [reader.out_of_step]
  claim terminates
  claim if succeeds { Reader.finish returned _ }

  _ = magma.select_flexible_packed(bytes, requests, max_values)
}

pub fn select_at_either_width(
  take answers: List<Answer>,
  requests: [FlexibleRequest],
  max_values: Size,
) {
  claim never panics except [input.too_much_input, reader.out_of_step]
  claim if succeeds { Reader.finish returned _ }

  _ = magma.select_flexible(() => next_answer(edit answers), requests, max_values)
}

fn list_packed(bytes: [u8]) {
  claim if succeeds { Reader.finish returned _ }

  _ = magma.list_packed(bytes)
}

fn select_packed(bytes: [u8], requests: [Request], max_values: Size) {
  claim if succeeds { Reader.finish returned _ }

  _ = magma.select_packed(bytes, requests, max_values)
}

fn unpack_mixed(bytes: [u8], form: Form, max_values: Size) {
  claim if succeeds { Reader.finish returned _ }

  _ = magma.unpack_mixed(bytes, _ => form, max_values)
}

fn list(take answers: List<Answer>) {
  claim if succeeds { Reader.finish returned _ }

  _ = magma.list(() => next_answer(edit answers))
}

fn select(take answers: List<Answer>, requests: [Request], max_values: Size) {
  claim if succeeds { Reader.finish returned _ }

  _ = magma.select(() => next_answer(edit answers), requests, max_values)
}

fn read_mixed(take answers: List<Answer>, form: Form, max_values: Size) {
  claim if succeeds { Reader.finish returned _ }

  _ = magma.read_mixed(() => next_answer(edit answers), _ => form, max_values)
}

fn read_mixed_portions(take answers: List<Answer>, sizes: [(ValueType, u32)]) {
  claim if succeeds { Reader.finish returned _ }

  magma.read_mixed_with(
    () => next_answer(edit answers),
    (_, edit portions, source) => for (value_type, size) in sizes {
      match value_type {
        :f64 => get_portion<F64>(edit portions, size, source)
        :f32 => get_portion<F32>(edit portions, size, source)
        :u64 => get_portion<u64>(edit portions, size, source)
        :u32 => get_portion<u32>(edit portions, size, source)
      }
    },
  )
}

fn get_portion<T: Sample>(
  edit portions: Portions,
  size: u32,
  source: fn() -> List<u8>? fails SourceFailed,
) {
  var values = List.filled(size, T.from_word(0))
  portions.get(edit values, source) catch _ {}
}

fn next_answer(edit answers: List<Answer>) -> List<u8>? fails SourceFailed {
  match take try answers.pop() {
    :bytes(bytes) => bytes
    :end => none
    :failure => fail SourceFailed {}
  }
}

// The other claims are about 64-bit words. A value's word has all of its bits, and gives them back.
pub proof fn words_keep_bits(double: F64, single: F32, wide: u64, narrow: u32) {
  claim double.to_word() == double.bits()
    and F64.from_word(double.to_word()).bits() == double.bits()
  claim single.to_word() == u64(single.bits()) << 32
    and F32.from_word(single.to_word()).bits() == single.bits()
  claim wide.to_word() == wide and u64.from_word(wide.to_word()) == wide
  claim narrow.to_word() == u64(narrow) << 32 and u32.from_word(narrow.to_word()) == narrow
}

// Any misses come back from their block, through the Huffman code and the bit packer.
pub fn block_comes_back(misses: [u64]) -> Bool {
  require misses.size <= block.max_misses
  claim result

  var encoder = Encoder.new(), done: Size = 0
  encoder.begin(misses.size)
  while done < misses.size {
    invariant encoder.is_valid() and encoder.given == misses[..done]
    decreases misses.size - done

    encoder.add(misses.size - done, (edit room) => {
      room.copy_from(misses[done..done + room.size])
      done += room.size
    })
  }

  var back = List.filled(misses.size, u64(0))
  block.decode(encoder.block(), 0, edit back) and back == misses
}

// A corner of the cube at the position `i`, which is some steps back. It's zero outside the grid.
spec fn corner(extents: Extents, grid: [u64], i: Int, dx: Int, dy: Int, dz: Int) -> u64 {
  if i % extents.row < dx or i % extents.plane < dy * extents.row { return 0 }
  word_at(grid, i - dx - dy * extents.row - dz * extents.plane)
}

// The misses that the scans are proved to give are those of the seven corners, as SPEC.md has them.
pub proof fn miss_is_of_seven_corners(extents: Extents, grid: [u64], i: Size) {
  claim word_at(grid, i) -% miss_at(extents, grid, i)
    == corner(extents, grid, i, 1, 0, 0)
      +% corner(extents, grid, i, 0, 1, 0)
      +% corner(extents, grid, i, 0, 0, 1)
      -% corner(extents, grid, i, 1, 1, 0)
      -% corner(extents, grid, i, 1, 0, 1)
      -% corner(extents, grid, i, 0, 1, 1)
      +% corner(extents, grid, i, 1, 1, 1)

  prove if i >= extents.row { (i - extents.row) % extents.row == i % extents.row }
}
