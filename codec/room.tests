test "a grid's room grows fourfold, as its values arrive" {
  var rooms: List<Size> = [0]
  for step in 0..4 { rooms.push(earned_room(4_000_000, rooms[step])) }
  expect rooms == [0, 62_500, 250_000, 1_000_000, 4_000_000]
  expect earned_room(9, 0) == 9
}

test "400 blocks of a vast grid don't earn the room for all of it" {
  expect earned_room(1024 * 1024 * 512, 400 * block.max_misses) == 512 * block.max_misses
}
