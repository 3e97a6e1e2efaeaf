test "room for a whole grid has to be earned" {
  (size, bytes) = (1000 * block.max_misses, 1000 * frames.least_frame_size)
  expect deserves_room(size, size / 100, bytes) and deserves_room(size, size / 2, bytes)
  expect not deserves_room(size, 0, 1 << 50) and not deserves_room(size, size / 200, 1 << 50)
  expect not deserves_room(size, size / 2, bytes - 1)
  expect not deserves_room(size, size / 2 + 1, bytes)
}
