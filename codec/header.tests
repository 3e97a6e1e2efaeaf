test "the format, worked by hand" {
  grid = MixedGridInfo { name: "T", shape: Shape { nx: 300, ny: 2, nz: 0 }, precision: :single }
  bytes = encode([grid], [9, 8], each(Precision.all))
  expect bytes == [32, 2, 9, 8, 1, 'T', 0xac, 0x02, 2, 0]
}

test "a header comes back, unless it repeats a name" (header: Header, precision: Precision) {
  names = Set.of(header.grids.map(grid => grid.name))
  listed = MixedHeader { grids: grids_at(header, precision), state: header.state }
  expected = if names.size == header.grids.size { some((listed, some(precision))) } else { none }
  expect decode(encode(listed.grids, listed.state, precision)) == expected
  expect without_widths(listed) == header
  expect (header.repeated_name() is none) == (names.size == header.grids.size)
}

test "the format of both widths, worked by hand" {
  shape = Shape { nx: 3, ny: 2, nz: 0 }
  header = MixedHeader {
    grids: [
      MixedGridInfo { name: "T", shape, precision: :double },
      MixedGridInfo { name: "m", shape, precision: :single },
    ],
    state: [9],
  }

  expect encode(header.grids, header.state, :double)
    == [0, 1, 9, 1, 'T', 3, 2, 0, 64, 1, 'm', 3, 2, 0, 32]
}

test "a header comes back with each grid's width" (header: MixedHeader) {
  names = Set.of(header.grids.map(grid => grid.name))
  expected = if names.size == header.grids.size { some(header) } else { none }
  expect decode(encode(header.grids, header.state, :double)).map(decoded => decoded.0) == expected
}

test "a header of both widths has to give each grid one, and to use both" {
  expect decode([0, 0, 1, 'T', 1, 1, 1, 64, 1, 'm', 1, 1, 1, 32]) is some((_, none))
  expect decode([0, 0, 1, 'T', 1, 1, 1, 64, 1, 'm', 1, 1, 1]) is none
  expect decode([0, 0, 1, 'T', 1, 1, 1, 64, 1, 'm', 1, 1, 1, each(0, 16, 64)]) is none
  expect decode([0, 0]) is none
}

test "bytes that aren't a header are refused" {
  expect decode([64, 0, 1, 'T', 1, 1, 1]) is not none
  expect decode([]) is none
  expect decode([16, 0]) is none
  expect decode([64, 5, 1]) is none
  expect decode([64, 0, 1, 'T', 1, 1]) is none
  expect decode([64, 0, 1, 0xff, 1, 1, 1]) is none
  expect decode([64, 0, 1, 'T', 1, 1, 1, 1, 'T', 2, 2, 2]) is none
}

test "a shape with too many values to count is refused" {
  var bytes: List<u8> = [64, 0, 0]
  for _ in 0..3 { leb128.put(edit bytes, 1 << 30) }
  expect decode(bytes) is none
}
