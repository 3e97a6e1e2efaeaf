test "a shape counts its values" {
  shape = Shape { nx: 2, ny: 3, nz: 5 }
  expect shape.plane_size() == 6 and shape.size() == 30
  expect "{shape}" == "2 x 3 x 5"
}

test "there's no shape with too many values to count" {
  expect Shape.of(1 << 20, 1 << 20, 1 << 16)?.size() == 1 << 56
  expect Shape.of(1 << 20, 1 << 20, 1 << 17) is none
  expect Shape.of(1 << 32, 1 << 32, 1) is none
  expect Shape.of(1 << 32, 1 << 32, 0) is none
}
