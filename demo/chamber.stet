// A made-up magma chamber. Heat and pressure spread through a block of rock, and pulses of fresh
// magma arrive at random places below its middle.

import bytes { Bytes }
import io
import magma { Grid, Shape }
import random

// All that isn't in the grids. Without the random numbers, a restored run would get other pulses.
data Progress { step: Size, rng: random.Rng }
Progress is Bytes

pub type Chamber {
  shape: Shape,
  pub readonly temperature: List<F64>,  // In kelvins.
  pub readonly pressure: List<F64>,     // In megapascals.
  progress: Progress,
}

data ForeignState {}

ForeignState is Shown {
  fn text(self) -> LogLine { "the checkpoint is from another simulation" }
}

// Starts with rock that gets hotter and more compressed with depth, which is z.
pub fn Chamber.new(shape: Shape) -> Chamber {
  depths = List.filled_by(shape.size(), i => F64(i / shape.plane_size()) / F64(shape.nz))
  Chamber {
    shape,
    temperature: depths.map(depth => 550.0 + 250.0 * depth),
    pressure: depths.map(depth => 130.0 + 120.0 * depth),
    progress: Progress { step: 0, rng: random.new(1980) },
  }
}

pub fn Chamber.step(self) -> Size { @progress.step }

pub fn Chamber.advance(edit self) {
  if @progress.rng.chance(0.3) { @inject() }
  @temperature = diffused(@shape, @temperature, 0.05)
  @pressure = diffused(@shape, @pressure, 0.15)
  @progress.step += 1
}

// Replaces the file in one go, so a crash leaves either the old checkpoint or the new one.
pub fn Chamber.save(self, path: Path) {
  grids = [
    Grid { name: "temperature", shape: @shape, values: @temperature },
    Grid { name: "pressure", shape: @shape, values: @pressure },
  ]

  io.save_with(path, add => magma.write(grids, bytes.encode(@progress), add))
}

// Returns none if there's no checkpoint yet. A damaged one is a failure.
pub fn Chamber.restore(shape: Shape, path: Path) -> Chamber? {
  var file = io.reader(path) catch io.Error { reason: :missing, .. } { return none }
  var checkpoint = magma.read<F64>(() => file.next())
  Chamber {
    shape,
    temperature: checkpoint.take_grid("temperature", shape),
    pressure: checkpoint.take_grid("pressure", shape),
    progress: bytes.try_decode<Progress>(checkpoint.header.state) else fail ForeignState {},
  }
}

fn Chamber.inject(edit self) {
  Shape { nx, ny, nz } = @shape
  (source_x, source_y) = (0.4 + 0.2 * @progress.rng.float(), 0.4 + 0.2 * @progress.rng.float())
  for i in 0..@shape.size() {
    x = F64(i % nx) / F64(nx) - source_x
    y = F64(i / nx % ny) / F64(ny) - source_y
    z = F64(i / nx / ny) / F64(nz) - 0.6
    share = 0.1 * (-30.0 * (x * x + y * y + z * z)).exp()
    @temperature[i] += share * (1450.0 - @temperature[i])
    @pressure[i] += share * 40.0
  }
}

// One step of diffusion. The faces keep their values.
fn diffused(shape: Shape, field: [F64], rate: F64) -> List<F64> {
  var next = copy field
  for z in 1..shape.nz - 1 {
    for y in 1..shape.ny - 1 {
      for x in 1..shape.nx - 1 {
        i = x + shape.nx * (y + shape.ny * z)
        for stride in [1, shape.nx, shape.plane_size()] {
          next[i] += rate * (field[i - stride] - 2.0 * field[i] + field[i + stride])
        }
      }
    }
  }

  next
}

// Runs up to `last_step`, from the checkpoint at `path` if there is one, and saves as it goes.
pub fn run(shape: Shape, path: Path, last_step: Size, steps_per_save: Size) -> Chamber {
  require steps_per_save > 0

  var chamber = Chamber.restore(shape, path) else Chamber.new(shape)
  while chamber.step() < last_step {
    chamber.advance()
    if chamber.step() % steps_per_save == 0 or chamber.step() == last_step { chamber.save(path) }
  }

  chamber
}
