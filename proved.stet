// Claims about the package's calls, for each type of value. Nothing imports this.
//
// Each call that reads a checkpoint has a function of its own name here, which makes that call on
// any input. They all claim that it doesn't panic, and that it accepts nothing unless
// `Reader.finish` has, which claims that the checkpoint is whole and passed all of its checksums.

import ./codec/block { Encoder }
import ./codec/input
import ./codec/lorenzo { Extents, along_x, along_z, miss_at, word_at }
import ./codec/reader { Reader }
import ./magma { FlexibleRequest, Form, Portions, Request, Sample, ValueType }

// The calls that read from memory also claim that no bytes keep them busy for ever.

pub fn unpack(bytes: [u8], value_type: ValueType, max_values: Size) {
  claim never panics
  claim terminates
  claim if succeeds { Reader.finish returned _ }

  match value_type {
    :f64 => _ = magma.unpack<F64>(bytes, max_values)
    :f32 => _ = magma.unpack<F32>(bytes, max_values)
    :u64 => _ = magma.unpack<u64>(bytes, max_values)
    :u32 => _ = magma.unpack<u32>(bytes, max_values)
  }
}

pub fn unpack_mixed(bytes: [u8], form: Form, max_values: Size) {
  claim never panics
  claim terminates
  claim if succeeds { Reader.finish returned _ }

  _ = magma.unpack_mixed(bytes, _ => form, max_values)
}

pub fn list_packed(bytes: [u8]) {
  claim never panics
  claim terminates
  claim if succeeds { Reader.finish returned _ }

  _ = magma.list_packed(bytes)
}

pub fn select_packed(bytes: [u8], requests: [Request], max_values: Size) {
  claim never panics except [reader.out_of_step]
  claim terminates
  claim if succeeds { Reader.finish returned _ }

  _ = magma.select_packed(bytes, requests, max_values)
}

pub fn select_flexible_packed(bytes: [u8], requests: [FlexibleRequest], max_values: Size) {
  claim never panics except [reader.out_of_step]
  claim terminates
  claim if succeeds { Reader.finish returned _ }

  _ = magma.select_flexible_packed(bytes, requests, max_values)
}

// The calls that read from a source get any list of replies from it, so the bytes arrive in any
// way.
pub type Reply = bytes(List<u8>) | end | failure

data SourceFailed {}

fn next_reply(edit replies: List<Reply>) -> List<u8>? fails SourceFailed {
  match take try replies.pop() {
    :bytes(bytes) => bytes
    :end => none
    :failure => fail SourceFailed {}
  }
}

pub fn read(take replies: List<Reply>, value_type: ValueType, max_values: Size) {
  claim never panics except [input.too_much_input]
  claim if succeeds { Reader.finish returned _ }

  match value_type {
    :f64 => _ = magma.read<F64>(() => next_reply(edit replies), max_values)
    :f32 => _ = magma.read<F32>(() => next_reply(edit replies), max_values)
    :u64 => _ = magma.read<u64>(() => next_reply(edit replies), max_values)
    :u32 => _ = magma.read<u32>(() => next_reply(edit replies), max_values)
  }
}

pub fn read_mixed(take replies: List<Reply>, form: Form, max_values: Size) {
  claim never panics except [input.too_much_input]
  claim if succeeds { Reader.finish returned _ }

  _ = magma.read_mixed(() => next_reply(edit replies), _ => form, max_values)
}

pub fn list(take replies: List<Reply>) {
  claim never panics except [input.too_much_input]
  claim if succeeds { Reader.finish returned _ }

  _ = magma.list(() => next_reply(edit replies))
}

pub fn select(take replies: List<Reply>, requests: [Request], max_values: Size) {
  claim never panics except [input.too_much_input, reader.out_of_step]
  claim if succeeds { Reader.finish returned _ }

  _ = magma.select(() => next_reply(edit replies), requests, max_values)
}

pub fn select_flexible(take replies: List<Reply>, requests: [FlexibleRequest], max_values: Size) {
  claim never panics except [input.too_much_input, reader.out_of_step]
  claim if succeeds { Reader.finish returned _ }

  _ = magma.select_flexible(() => next_reply(edit replies), requests, max_values)
}

// The calls that hand out portions are asked for any sizes, by a caller who carries on after a
// failure.

pub fn read_with(take replies: List<Reply>, value_type: ValueType, sizes: [u32]) {
  claim never panics except [input.too_much_input]
  claim if succeeds { Reader.finish returned _ }

  match value_type {
    :f64 => read_portions<F64>(replies, sizes)
    :f32 => read_portions<F32>(replies, sizes)
    :u64 => read_portions<u64>(replies, sizes)
    :u32 => read_portions<u32>(replies, sizes)
  }
}

fn read_portions<T: Sample>(take replies: List<Reply>, sizes: [u32]) {
  magma.read_with<T>(
    () => next_reply(edit replies),
    (_, get) => for size in sizes {
      var values = List.filled(size, T.from_word(0))
      get(edit values) catch _ {}
    },
  )
}

pub fn read_mixed_with(take replies: List<Reply>, sizes: [(ValueType, u32)]) {
  claim never panics except [input.too_much_input]
  claim if succeeds { Reader.finish returned _ }

  magma.read_mixed_with(
    () => next_reply(edit replies),
    (_, edit portions, source) => for (value_type, size) in sizes {
      match value_type {
        :f64 => get_portion<F64>(edit portions, size, source)
        :f32 => get_portion<F32>(edit portions, size, source)
        :u64 => get_portion<u64>(edit portions, size, source)
        :u32 => get_portion<u32>(edit portions, size, source)
      }
    },
  )
}

fn get_portion<T: Sample>(
  edit portions: Portions,
  size: u32,
  source: fn() -> List<u8>? fails SourceFailed,
) {
  var values = List.filled(size, T.from_word(0))
  portions.get(edit values, source) catch _ {}
}

// The other claims are about 64-bit words. A value's word has all of its bits, and gives them back.
pub proof fn words_keep_bits(double: F64, single: F32, wide: u64, narrow: u32) {
  claim double.to_word() == double.bits()
    and F64.from_word(double.to_word()).bits() == double.bits()
  claim single.to_word() == u64(single.bits()) << 32
    and F32.from_word(single.to_word()).bits() == single.bits()
  claim wide.to_word() == wide and u64.from_word(wide.to_word()) == wide
  claim narrow.to_word() == u64(narrow) << 32 and u32.from_word(narrow.to_word()) == narrow
}

// Any misses come back from their block, through the Huffman code and the bit packer.
pub fn block_comes_back(misses: [u64]) -> Bool {
  require misses.size <= block.max_misses
  claim result

  var encoder = Encoder.new(), done: Size = 0
  encoder.begin(misses.size)
  while done < misses.size {
    invariant encoder.is_valid() and encoder.given == misses[..done]
    decreases misses.size - done

    encoder.add(misses.size - done, (edit room) => {
      room.copy_from(misses[done..done + room.size])
      done += room.size
    })
  }

  var back = List.filled(misses.size, u64(0))
  block.decode(encoder.block(), 0, edit back) and back == misses
}

// A corner of the cube at the position `i`, which is some steps back. It's zero outside the grid.
spec fn corner(extents: Extents, grid: [u64], i: Int, dx: Int, dy: Int, dz: Int) -> u64 {
  if i % extents.row < dx or i % extents.plane < dy * extents.row { return 0 }
  word_at(grid, i - dx - dy * extents.row - dz * extents.plane)
}

// The misses that the scans are proved to give are those of the seven corners, as SPEC.md has them.
pub proof fn miss_is_of_seven_corners(extents: Extents, grid: [u64], i: Size) {
  claim word_at(grid, i) -% miss_at(extents, grid, i)
    == corner(extents, grid, i, 1, 0, 0)
      +% corner(extents, grid, i, 0, 1, 0)
      +% corner(extents, grid, i, 0, 0, 1)
      -% corner(extents, grid, i, 1, 1, 0)
      -% corner(extents, grid, i, 1, 0, 1)
      -% corner(extents, grid, i, 0, 1, 1)
      +% corner(extents, grid, i, 1, 1, 1)

  prove if i >= extents.row { (i - extents.row) % extents.row == i % extents.row }
}
