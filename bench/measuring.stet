// How memory.stet and mixed.stet read their arguments, and measure one call. A program's peak
// memory never falls, so each call needs a run of its own.

import unix

// The command line has a call's name, a checkpoint's file, and then numbers.
pub data Arguments { call: Text, path: Path, numbers: List<Size> }

pub fn Arguments.read() -> Arguments? {
  args = Env.args()
  [call, file, ..] = args else return none
  numbers = args[2..].filter_map(arg => Size.of(try arg.to_int()))
  Arguments { call: "{call}", path: "{file}", numbers }
}

pub type Reading { peak: Int, time: MonotonicTime }

pub fn Reading.now() -> Reading {
  :ok(_, _, peak) = Process.resource_usage() else panic("a process can see its own usage")
  Reading { peak, time: Clock.monotonic() }
}

// Prints a call's working memory in bytes, and its time in milliseconds. That memory is how far it
// has raised the peak, less what it returned.
pub fn report_since(before: Reading, returned_bytes: Int = 0) {
  now = Reading.now()
  Console.print("{now.peak - before.peak - returned_bytes} {(now.time - before.time).ms()}")
}
