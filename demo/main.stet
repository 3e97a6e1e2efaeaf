// Runs a made-up magma chamber up to a step, and keeps a checkpoint in a file. Stop it or kill it
// whenever you like. The next run carries on, and ends with the same bits.

import io
import magma { Shape }
import ./chamber

const shape = Shape { nx: 48, ny: 48, nz: 32 }
const steps_per_save = 50

fn main() -> u8 {
  [path, step] = Env.args() else return usage()
  last_step = Size.of(step.to_int() else return usage()) else return usage()
  ended = chamber.run(shape, "{path}", last_step, steps_per_save)
  hottest = ended.temperature.max() else panic("the grid isn't empty")
  Console.print("step {ended.step()}: the hottest rock is at {hottest} K")
  0
}

fn usage() -> u8 { io.report(2, "usage: demo CHECKPOINT_FILE LAST_STEP") }
