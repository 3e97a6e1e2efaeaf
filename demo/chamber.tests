import sim
import system { FakeDisk }

with Fs, Disk, FileInfo, FileControl = FakeDisk.new()

const small = Shape { nx: 6, ny: 5, nz: 4 }
const last_step = 12

fn left_running(steps: Size) -> Chamber {
  var chamber = Chamber.new(small)
  for _ in 0..steps { chamber.advance() }
  chamber
}

fn expect_same_bits(a: Chamber, b: Chamber) {
  expect a.temperature.map(x => x.bits()) == b.temperature.map(x => x.bits())
  expect a.pressure.map(x => x.bits()) == b.pressure.map(x => x.bits())
  expect bytes.encode(a.progress) == bytes.encode(b.progress)
}

test "a run that's stopped at any step and restored finishes identical to one left running" {
  stop = each(1..last_step)
  _ = run(small, "chamber", stop, 5)
  expect_same_bits(Chamber.restore(small, "chamber") else panic("it saved"), left_running(stop))
  expect_same_bits(run(small, "chamber", last_step, 5), left_running(last_step))
}

test "so does a run that crashes, loses power or meets a failing disk" {
  simulate(() => sim.with_crashes(() => {
    _ = run(small, "chamber", last_step, 4) catch io.Error(_) {}
  }))

  Disk.restart(Sim.below(9))
  expect_same_bits(run(small, "chamber", last_step, 4), left_running(last_step))
}

test "a damaged checkpoint stops the run, and isn't replaced by a fresh start" {
  _ = run(small, "chamber", 3, 5)
  cut = copy io.read("chamber")[..500]
  io.save("chamber", cut)
  expect run(small, "chamber", last_step, 5) fails magma.Refusal.cut_short
  expect io.read("chamber") == cut
}
