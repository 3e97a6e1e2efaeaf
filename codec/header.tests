test "the format, worked by hand" {
  grid = GridInfo { name: "T", shape: Shape { nx: 300, ny: 2, nz: 0 } }
  bytes = encode(Header { grids: [grid], state: [9, 8] }, :single)
  expect bytes == [32, 2, 9, 8, 1, 'T', 0xac, 0x02, 2, 0]
}

test "a header comes back, unless it repeats a name" (header: Header, precision: Precision) {
  names = Set.of(header.grids.map(grid => grid.name))
  expected = if names.size == header.grids.size { some((header, precision)) } else { none }
  expect decode(encode(header, precision)) == expected
}

test "bytes that aren't a header are refused" {
  expect decode([64, 0, 1, 'T', 1, 1, 1]) is not none
  expect decode([]) is none
  expect decode([16, 0]) is none
  expect decode([64, 5, 1]) is none
  expect decode([64, 0, 1, 'T', 1, 1]) is none
  expect decode([64, 0, 1, 0xff, 1, 1, 1]) is none
  expect decode([64, 0, 1, 'T', 1, 1, 1, 1, 'T', 2, 2, 2]) is none
}

test "a shape with too many values to count is refused" {
  var bytes: List<u8> = [64, 0, 0]
  for _ in 0..3 { leb128.put(edit bytes, 1 << 30) }
  expect decode(bytes) is none
}
