import magma { GridInfo, Header, Misuse, Refusal, Shape, read_with, write_with }
import random
import streams
import ./helpers/samples { header_of }

type Side = Int where 0 <= it <= 6
type Portion = Int where 1 <= it <= 50

data DiskFull {}
data OtherGrids {}

fn noise(count: Size, seed: u64 = 1) -> List<u64> {
  var rng = random.new(seed)
  List.filled_by(count, _ => rng.next())
}

fn streamed_out(contents: Header, values: [u64], portion: Size) -> List<u8> {
  var out = List<u8>()
  write_with<u64>(
    contents,
    bytes => out.extend(bytes),
    put => {
      for part in values.chunks(portion) { put(part) }
    },
  )

  out
}

fn streamed_in(bytes: [u8], count: Size, portion: Size) -> List<u64> {
  var values = List.filled(count, u64(0)), at: Size = 0
  read_with<u64>(
    () => streams.next_from(bytes, edit at),
    (_, get) => {
      for start in 0..count by portion { get(edit values[start..min(start + portion, count)]) }
    },
  )

  values
}

test "grids stream out and in, in any portions" (
  sides: [(Side, Side, Side); 3],
  seed: u64,
  out: Portion,
  back: Portion,
) {
  shapes = sides.map(((nx, ny, nz)) => Shape { nx, ny, nz })
  values = noise(shapes.sum(shape => shape.size()), seed)
  bytes = streamed_out(header_of(shapes), values, out)
  expect bytes == streamed_out(header_of(shapes), values, 1000)
  expect streamed_in(bytes, values.size, back) == values
}

test "grids that end at or near the end of a block" {
  shapes = each(
    [Shape { nx: 127, ny: 129, nz: 1 }, Shape { nx: 1, ny: 1, nz: 2 }],
    [Shape { nx: 32, ny: 32, nz: 16 }, Shape { nx: 5, ny: 29, nz: 113 }],
    [Shape { nx: 3, ny: 3, nz: 3 }, Shape { nx: 130, ny: 131, nz: 3 }],
  )

  values = noise(shapes.sum(shape => shape.size()))
  expect streamed_in(streamed_out(header_of(shapes), values, 999), values.size, 20_000) == values
}

test "the wrong number of values is a failure" {
  contents = header_of([Shape { nx: 2, ny: 1, nz: 1 }, Shape { nx: 2, ny: 1, nz: 1 }])
  for count in 0..4 {
    expect streamed_out(contents, noise(count), 1) fails Misuse.too_few_values
  }

  expect streamed_out(contents, noise(5), 9) fails Misuse.too_many_values
  expect streamed_in(streamed_out(contents, noise(4), 9), 5, 9) fails Misuse.too_many_values
}

test "a reader that stops early still learns of damage further on" {
  bytes = streamed_out(header_of([Shape { nx: 2, ny: 1, nz: 1 }; 2]), noise(4), 4)
  expect streamed_in(bytes, 1, 1) == noise(1)
  expect streamed_in(bytes[..bytes.size - 1], 1, 1) fails Refusal.cut_short
  expect streamed_in(bytes + [0], 1, 1) fails Refusal.trailing_bytes(_)
}

test "a write can't succeed by ignoring a failure of its sink" {
  var is_full = false, later: Misuse? = none
  expect write_with<u64>(
    header_of([Shape { nx: 1, ny: 1, nz: 1 }; 2]),
    bytes => if bytes == [64] { fail DiskFull {} },
    put => {
      put([0]) catch DiskFull(_) { is_full = true }
      put([5]) catch Misuse(misuse) { later = misuse }
    },
  ) fails Misuse.earlier_call_failed

  expect is_full and later == :earlier_call_failed
}

test "a read can't succeed by ignoring a refusal, and gets no value from the damaged part" {
  var bytes = streamed_out(header_of([Shape { nx: 1, ny: 1, nz: 1 }; 2]), [5, 6], 2)
  bytes[bytes.size - 9] ^= 1
  var values = [u64(0); 2], at: Size = 0, later: Misuse? = none
  expect read_with<u64>(
    () => streams.next_from(bytes, edit at),
    (_, get) => {
      get(edit values) catch Refusal(_) {}
      get(edit values) catch Misuse(misuse) { later = misuse }
    },
  ) fails Misuse.earlier_call_failed

  expect values == [5, 0] and later == :earlier_call_failed
}

test "a reader that checks the header can refuse other grids, before it gets any value" {
  shape = Shape { nx: 2, ny: 2, nz: 1 }
  bytes = streamed_out(header_of([Shape { nx: 3, ny: 2, nz: 1 }]), noise(6), 6)
  var values = [u64(0); 4], at: Size = 0
  expect read_with<u64>(
    () => streams.next_from(bytes, edit at),
    (header, get) => {
      if header.grids != [GridInfo { name: "0", shape }] { fail OtherGrids {} }
      get(edit values)
    },
  ) fails OtherGrids {}

  expect values == [0; 4]
}
