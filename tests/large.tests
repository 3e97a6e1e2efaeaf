// Grids of many blocks, which are shared among cores, against a plain version of the whole package.

import crc
import magma { Grid, Header, Refusal, Sample, Shape, pack, read_with, unpack, write_with }
import random
import streams
import xxh
import /codec/block
import /codec/header
import ./helpers/drawing { draw_large_shape }
import ./helpers/forging { frame_offsets }
import ./helpers/samples { header_of }

// The seven corners, as SPEC.md words them, and then one block after another.
fn plain_checkpoint<T: Sample>(contents: Header, values: [T]) -> List<u8> {
  listed = header.grids_at(contents, T.precision)
  var payloads: List<List<u8>> = [header.encode(listed, contents.state, T.precision)], start = 0
  for grid in contents.grids {
    Shape { nx, ny, nz } = grid.shape
    var misses = List<u64>()
    for i in 0..nx * ny * nz {
      (x, y, z) = (i % nx, i / nx % ny, i / nx / ny)
      var miss = u64(0)
      for dz in 0..=min(z, 1) {
        for dy in 0..=min(y, 1) {
          for dx in 0..=min(x, 1) {
            word = values[start + i - dx - nx * (dy + ny * dz)].to_word()
            miss = if (dx + dy + dz) % 2 == 0 { miss +% word } else { miss -% word }
          }
        }
      }

      misses.push(miss)
    }

    for part in misses.chunks(block.max_misses) {
      var encoder = block.Encoder.new()
      encoder.begin(part.size)
      for miss in part { encoder.add(1, (edit room) => room.fill(miss)) }
      payloads.push(copy encoder.block())
    }

    start += misses.size
  }

  var out = concat(["MAGMACP", [2]]), checksum = u64(0)
  for payload in payloads {
    for part in [copy u64(payload.size).le_bytes()[..], payload] {
      checksum = xxh.xxh64((xxh.xxh64(part) ^ crc.crc64(0, part)).le_bytes(), checksum)
      out.extend(part)
      out.extend(checksum.le_bytes())
    }
  }

  out
}

// A wave that crosses zero, with some noise on it, and a stretch of zeros now and then.
fn wave(count: Size) -> List<F64> {
  var rng = random.new(1)
  List.filled_by(count, i => if i / 35_000 % 4 == 2 {
    0.0
  } else {
    (F64(i) / 900.0).sin() + rng.float() / 1e4
  })
}

// The portions take their sizes in turn.
fn bounds_of(count: Size, portions: [Size]) -> List<Size> {
  var bounds: List<Size> = [0]
  while bounds[bounds.size - 1] < count {
    bounds.push(min(count, bounds[bounds.size - 1] + portions[bounds.size % portions.size]))
  }

  bounds
}

fn check_against_plain<T: Sample + Equal>(shapes: [Shape], values: [T], ways: [List<Size>]) {
  contents = header_of(shapes)
  expected = plain_checkpoint(contents, values)
  for portions in ways {
    bounds = bounds_of(values.size, portions)
    var out = List<u8>(), back = List.filled(values.size, values[1]), at: Size = 0
    write_with<T>(
      contents,
      bytes => out.extend(bytes),
      put => {
        for k in 1..bounds.size { put(values[bounds[k - 1]..bounds[k]]) }
      },
    )

    expect out == expected
    read_with<T>(
      () => streams.next_from(out, edit at),
      (_, get) => {
        for k in 1..bounds.size { get(edit back[bounds[k - 1]..bounds[k]]) }
      },
    )

    expect back == values
  }

  var checkpoint = unpack<T>(expected), start = 0, grids = List<Grid<T>>()
  for grid in contents.grids {
    part = values[start..start + grid.shape.size()]
    expect checkpoint.take_grid(grid.name, grid.shape) == part
    grids.push(Grid { name: grid.name, shape: grid.shape, values: part })
    start += part.size
  }

  expect pack(grids) == expected
}

test "large grids of every kind of shape match the plain version, in any portions" {
  set_time_limit(120s)
  (nx, ny, nz) = each(
    (256, 256, 2),  // The blocks line up with the rows and the planes.
    (201, 187, 4),  // They don't, and a plane is less than a batch.
    (301, 251, 3),
    (401, 350, 2),  // A plane is more than a batch.
    (30, 20, 150),  // A block has many planes.
    (3, 13_000, 3),
    (4000, 9, 3),    // A block has few rows.
    (17_000, 3, 2),  // A row has more than a block.
    (1, 300, 300),
    (1, 1, 90_000),
  )

  shape = Shape { nx, ny, nz }
  ways: List<List<Size>> = [[shape.size()], [max(shape.plane_size(), 300)], [1, 16_380, 50_001, 7]]
  check_against_plain([shape], wave(shape.size()), ways)
}

test "so do singles, in portions that run from one grid into the next" {
  set_time_limit(120s)
  shapes = [
    Shape { nx: 190, ny: 180, nz: 3 },
    Shape { nx: 0, ny: 5, nz: 5 },
    Shape { nx: 128, ny: 256, nz: 3 },
  ]
  values = wave(shapes.sum(shape => shape.size())).map(x => F32(x))
  check_against_plain(shapes, values, [[values.size], [70_000], [32_768, 5]])
}

test "so do generated shapes and portions" (seed: u64) {
  set_time_limit(120s)
  var rng = random.new(seed)
  shape = draw_large_shape(edit rng, 60_000)
  portions = List<Size>.filled_by(3, _ => 1 + rng.below(1 << (10 + rng.below(8))))
  check_against_plain([shape], wave(shape.size()), [portions])
}

const six_blocks = Shape { nx: 256, ny: 192, nz: 2 }

data BadDisk {}

// Reads into `back` from a source that fails at `limit`, and returns the refusal if there is one.
fn refusal_of<T: Sample>(bytes: [u8], limit: Size, edit back: [T]) -> Refusal? fails BadDisk {
  var at: Size = 0
  read_with<T>(
    () => if at == limit {
      fail BadDisk {}
    } else {
      streams.next_from(bytes.first_items(limit), edit at)
    },
    (_, get) => get(edit back),
  ) catch failure {
    match failure {
      Refusal(refusal) => return refusal
      BadDisk(_) => fail BadDisk {}
      magma.Misuse(_) => panic("it reads just the grid")
    }
  }

  none
}

test "the first fault in a batch is the one reported, and only the values before it come back" {
  set_time_limit(120s)
  values = wave(six_blocks.size())
  bytes = plain_checkpoint(header_of([six_blocks]), values)
  offsets = frame_offsets(bytes)
  for bad in 0..6 {
    (start, end, sound) = (offsets[bad + 1], offsets[bad + 2], bad * block.max_misses)
    expected = values[..sound] + List.filled(values.size - sound, 7.0)
    for at in [start, start + 8, start + 16, end - 1] {
      // The source goes on to fail as well, before the batch is full.
      var damaged = copy bytes, back = List.filled(values.size, 7.0)
      damaged[at] ^= 1
      expect refusal_of(damaged, end + 3, edit back) == Refusal.bad_checksum(start)
      expect back == expected
      expect unpack<F64>(damaged) fails Refusal.bad_checksum(_)
    }

    var cut = List.filled(values.size, 7.0), failed = List.filled(values.size, 7.0)
    expect refusal_of(bytes[..end - 1], end, edit cut) == Refusal.cut_short
    expect refusal_of(bytes, end - 1, edit failed) fails BadDisk {}
    expect cut == expected and failed == expected
  }
}

test "a NaN with a payload is refused as a float, in whichever block and lane" {
  var patterns = wave(six_blocks.size()).map(x => x.bits())
  patterns[each(0..6) * 16_387] = 0x7ff8_0000_0000_0001
  expect unpack<F64>(plain_checkpoint(header_of([six_blocks]), patterns)) fails :nan_would_change
}

test "so is one that's read in portions, even in a block that an earlier call began" {
  set_time_limit(120s)
  var patterns = wave(six_blocks.size()).map(x => x.bits())
  nan_at = each(0, 10_007, 16_383, 16_384, 60_001)
  patterns[nan_at] = 0xfff8_0000_0000_0000
  bytes = pack([Grid { name: "T", shape: six_blocks, values: patterns }])
  for portion in [10_000, 50_000] {
    var back = List.filled(portion, 0.0), at: Size = 0, handed_over = 0
    expect read_with<F64>(
      () => streams.next_from(bytes, edit at),
      (_, get) => for _ in 0..patterns.size by portion {
        get(edit back.first_items(patterns.size - handed_over))
        handed_over += portion
      },
    ) fails Refusal.nan_would_change

    expect handed_over == nan_at / portion * portion
  }
}

test "a large grid comes out the same when a few planes are unlike all the others" {
  set_time_limit(120s)
  shape = Shape { nx: 128, ny: 128, nz: 62 }
  is_layer_noisy = each(false, true)
  var rng = random.new(1)
  values = List.filled_by(shape.size(), i => {
    if (29 <= i / shape.plane_size() <= 30) == is_layer_noisy { rng.next() } else { 0 }
  })

  check_against_plain([shape], values, [])
}
