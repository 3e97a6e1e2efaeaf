// Grids of many blocks, which are shared among cores, against a plain version of the whole package.

import crc
import magma { GridInfo, Header, Sample, Shape, read_with, unpack, write_with }
import random
import streams
import /codec/block
import /codec/header

// The seven corners, as SPEC.md words them, and then one block after another.
fn plain_checkpoint<T: Sample>(contents: Header, values: [T]) -> List<u8> {
  var payloads: List<List<u8>> = [header.encode(contents, T.precision)], start = 0
  for grid in contents.grids {
    Shape { nx, ny, nz } = grid.shape
    var misses = List<u64>()
    for i in 0..nx * ny * nz {
      (x, y, z) = (i % nx, i / nx % ny, i / nx / ny)
      var miss = u64(0)
      for dz in 0..=min(z, 1) {
        for dy in 0..=min(y, 1) {
          for dx in 0..=min(x, 1) {
            word = values[start + i - dx - nx * (dy + ny * dz)].to_word()
            miss = if (dx + dy + dz) % 2 == 0 { miss +% word } else { miss -% word }
          }
        }
      }

      misses.push(miss)
    }

    for at in 0..misses.size by block.max_misses {
      var payload = List<u8>()
      block.encode(edit misses[at..min(at + block.max_misses, misses.size)], edit payload)
      payloads.push(payload)
    }

    start += misses.size
  }

  var out = concat(["MAGMACP", [1]]), checksum = u64(0)
  for payload in payloads {
    for part in [copy u64(payload.size).le_bytes()[..], payload] {
      checksum = crc.crc64(checksum, part)
      out.extend(part)
      out.extend(checksum.le_bytes())
    }
  }

  out
}

fn header_of(shapes: [Shape]) -> Header {
  Header { grids: List.filled_by(shapes.size, i => GridInfo { name: "{i}", shape: shapes[i] }) }
}

// A wave that crosses zero, with some noise on it, and a stretch of zeros now and then.
fn wave(count: Size) -> List<F64> {
  var rng = random.new(1)
  List.filled_by(count, i => if i / 35_000 % 4 == 2 {
    0.0
  } else {
    (F64(i) / 900.0).sin() + rng.float() / 1e4
  })
}

// The portions take their sizes in turn.
fn bounds_of(count: Size, portions: [Size]) -> List<Size> {
  var bounds: List<Size> = [0]
  while bounds[bounds.size - 1] < count {
    bounds.push(min(count, bounds[bounds.size - 1] + portions[bounds.size % portions.size]))
  }

  bounds
}

fn check_against_plain<T: Sample + Equal>(shapes: [Shape], values: [T], ways: [List<Size>]) {
  contents = header_of(shapes)
  expected = plain_checkpoint(contents, values)
  for portions in ways {
    bounds = bounds_of(values.size, portions)
    var out = List<u8>(), back = List.filled(values.size, values[1]), at: Size = 0
    write_with<T>(
      contents,
      bytes => out.extend(bytes),
      put => {
        for k in 1..bounds.size { put(values[bounds[k - 1]..bounds[k]]) }
      },
    )

    expect out == expected
    read_with<T>(
      () => streams.next_from(out, edit at),
      (_, get) => {
        for k in 1..bounds.size { get(edit back[bounds[k - 1]..bounds[k]]) }
      },
    )

    expect back == values
  }

  var checkpoint = unpack<T>(expected), start = 0
  for grid in contents.grids {
    expect checkpoint.take_grid(grid.name, grid.shape) == values[start..start + grid.shape.size()]
    start += grid.shape.size()
  }
}

test "large grids of every kind of shape match the plain version, in any portions" {
  set_time_limit(120s)
  (nx, ny, nz) = each(
    (256, 256, 2),  // The blocks line up with the rows and the planes.
    (201, 187, 4),  // They don't, and a plane is less than a batch.
    (301, 251, 3),
    (30, 20, 150),  // A block has many planes.
    (3, 13_000, 3),
    (4000, 9, 3),    // A block has few rows.
    (17_000, 3, 2),  // A row has more than a block.
    (1, 300, 300),
    (1, 1, 90_000),
  )

  shape = Shape { nx, ny, nz }
  ways: List<List<Size>> = [[shape.size()], [max(shape.plane_size(), 300)], [1, 16_380, 50_001, 7]]
  check_against_plain([shape], wave(shape.size()), ways)
}

test "so do singles, in portions that run from one grid into the next" {
  set_time_limit(120s)
  shapes = [
    Shape { nx: 190, ny: 180, nz: 3 },
    Shape { nx: 0, ny: 5, nz: 5 },
    Shape { nx: 128, ny: 256, nz: 3 },
  ]
  values = wave(shapes.sum(shape => shape.size())).map(x => F32(x))
  check_against_plain(shapes, values, [[values.size], [70_000], [32_768, 5]])
}
