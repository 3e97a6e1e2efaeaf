// The dimensions of a grid.

// A grid's values are in sweep order: x varies fastest, so the point (x, y, z) is at index
// x + nx * (y + ny * z). A row has nx values, and a plane has ny rows.
pub data Shape { nx: Size, ny: Size, nz: Size } where is_countable(nx, ny, nz)

Shape is Shown {
  fn text(self) -> Text { "{@nx} x {@ny} x {@nz}" }
}

// Returns none if a plane or the whole grid would have more values than a Size can count.
pub fn Shape.of(nx: Size, ny: Size, nz: Size) -> Shape? {
  if is_countable(nx, ny, nz) { Shape { nx, ny, nz } } else { none }
}

// How many values a plane has.
pub fn Shape.plane_size(self) -> Size { @nx * @ny }

// How many values the grid has.
pub fn Shape.size(self) -> Size { @plane_size() * @nz }

fn is_countable(nx: Size, ny: Size, nz: Size) -> Bool {
  product(nx, ny) is some(plane_size) and product(plane_size, nz) is not none
}

fn product(a: Size, b: Size) -> Size? { Size.of(try a.checked_mul(b)) }
