# magma

This Stet package saves checkpoints of a simulation's three-dimensional grids of floating-point numbers, such as temperature and pressure. After a crash, the simulation restarts from its last checkpoint with exactly the bits that it had, and so it finishes just as if it had never stopped. Smooth fields shrink, and twenty million values are saved or restored in well under a second. A checkpoint that's cut short or fails a checksum is refused, and so is a file that starts as one save and goes on as another.

## Save a checkpoint and restart from it
Add the package with `stet add PATH_TO_THIS_FOLDER volcano/magma`. The first time, that takes several minutes, since it checks some of the proofs. The package opens no files itself, so it needs no permissions. The programs below need `may edit run.magma` in the limits of their own package.stet.

A checkpoint holds any number of *grids*, each with its own name and shape. It also holds a *state*, which is any bytes that you need in order to resume, such as the step. This program saves at step 120, restarts from that file, and compares the result with a run that never stopped.

```stet
import io
import volcano/magma { Grid, Shape }

// The point (x, y, z) is at index x + nx * (y + ny * z). A plane is all the points with one z.
const shape = Shape { nx: 64, ny: 64, nz: 32 }

data Simulation { step: Int, temperature: List<F64> }
data MissingStep {}

fn Simulation.run_to(edit self, last_step: Int) {
  while @step < last_step {
    for edit kelvins in @temperature { kelvins *= 0.999 }
    @step += 1
  }
}

// io.save_with replaces the file in one go, so a crash leaves the old checkpoint or the new one.
fn save(simulation: Simulation) {
  grids = [Grid { name: "temperature", shape, values: simulation.temperature }]
  io.save_with("run.magma", add => magma.write(grids, "{simulation.step}", add))
}

fn restart() -> Simulation {
  var file = io.reader("run.magma")
  var checkpoint = magma.read<F64>(() => file.next())
  step = checkpoint.header.state.to_int() else fail MissingStep {}
  Simulation { step, temperature: checkpoint.take_grid("temperature", shape) }
}

fn main() {
  temperature = List.filled_by(shape.size(), i => 900.0 + 7.5 * F64(i / shape.plane_size()))
  var original = Simulation { step: 0, temperature }
  original.run_to(120)
  save(original)
  original.run_to(400)

  var restarted = restart()
  Console.print("restarted at step {restarted.step}")
  restarted.run_to(400)
  Console.print("the same at step 400: {restarted == original}")
}
```

It prints:

```text
restarted at step 120
the same at step 400: true
```

`write` sends the checkpoint's bytes to a *sink*, which is a function that takes each chunk of them. `read` gets them from a *source*, which is a function that returns the next chunk, or none at the end. There are two other pairs of calls, and all three make and read the same checkpoints.

| Calls | What they do |
|-|-|
| `write`, `read` | They send whole grids to a sink, and restore them from a source. `read` returns everything or nothing. |
| `pack`, `unpack` | They do the same, with the checkpoint's bytes in memory. |
| `write_with`, `read_with` | They pass the values a *portion* at a time. Use them to restore into memory that you already have, or for a grid that's never in memory whole, as bench/main.stet does. |

A checkpoint that can't be restored fails with a `Refusal`, and calls that contradict the grids' shapes fail with a `Misuse`. codec/refusal.stet lists the reasons. A small file can unpack to more memory than you have, so pass `max_values` when you read one that you don't trust.

### Types of value
The values can be `F64` or `F32`, or their bit patterns as `u64` or `u32`. A grid's *width* is 64 bits or 32. **To keep a NaN's sign and payload, use the bit patterns,** since Stet's floats have only one NaN. Reading any other NaN as a float is refused.

They can also have a type of your own that's a `Sample`, such as kelvins that are always above zero. Restoring only asks your type for values that the checkpoint holds, once they've passed their checksums. **If a file really holds a value that your type rejects, that's your type's business:** a `where` that fails stops the program. To check such a file first, read it as floats or bit patterns. `read` and `unpack` restore every grid as your type, even those that you don't take.

### The demo
The demo is a made-up magma chamber, which saves every 50 steps. If you stop it or kill it, the next run carries on.

    stet build demo/main.stet -o tmp/demo
    tmp/demo tmp/stopped.magma 120
    tmp/demo tmp/stopped.magma 400
    tmp/demo tmp/straight.magma 400
    cmp tmp/stopped.magma tmp/straight.magma && echo identical

## Mix widths, and restore only some planes
Each grid can have its own width. Here one checkpoint has 64-bit temperature and 32-bit melt fraction. The program lists its grids, and then *selects* two planes of the melt and all of the temperature.

```stet
import io
import volcano/magma { MixedGrid, Planes, Request, Shape }

fn main() {
  shape = Shape { nx: 64, ny: 64, nz: 32 }
  plane_size = shape.plane_size()
  temperature = List.filled_by(shape.size(), i => 900.0 + 7.5 * F64(i / plane_size))
  melt = temperature.map(kelvins => F32((kelvins - 900.0) / 400.0))

  // The grids are borrowed, and not copied.
  grids = [
    MixedGrid { name: "temperature", shape, values: :f64(temperature) },
    MixedGrid { name: "melt", shape, values: :f32(melt) },
  ]
  io.save_with("run.magma", add => magma.write_mixed(grids, "step 120", add))

  var file = io.reader("run.magma")
  for grid in magma.list(() => file.next()).grids {
    Console.print("{grid.name}: {grid.shape}, {grid.precision.bits}-bit")
  }

  // The end of a range is left out. A request with no planes gets the whole grid.
  requests = [
    Request { name: "melt", shape, value_type: :f32, planes: Planes { start: 20, end: 22 } },
    Request { name: "temperature", shape, value_type: :f64 },
  ]
  file = io.reader("run.magma")
  var selection = magma.select(() => file.next(), requests)
  slab = selection.take_answer<F32>(0)
  restored = selection.take_answer<F64>(1)
  is_same = slab == melt[20 * plane_size..22 * plane_size] and restored == temperature
  Console.print("{selection.header.state.utf8_lossy()}: {is_same}")
}
```

It prints:

```text
temperature: 64 x 64 x 32, 64-bit
melt: 64 x 64 x 32, 32-bit
step 120: true
```

| With a sink or a source | In memory | What they do |
|-|-|-|
| `write_mixed` | `pack_mixed` | They save whole grids, each as `:f64`, `:f32`, `:u64` or `:u32`. |
| `read_mixed` | `unpack_mixed` | They restore every grid at its own width, as floats or as bit patterns. |
| `write_mixed_with`, `read_mixed_with` | The same, with a list's `extend` and `streams.next_from` | They pass the values a portion at a time, each with its own type. |
| `list` | `list_packed` | They give the state, and each grid's name, shape, width and stored size. |
| `select` | `select_packed` | They answer any number of requests in one pass, or none of them. |

mixed.stet, listing.stet and selecting.stet describe each call. These calls take checkpoints of one width too, including old ones, and they all check every checksum to the end. `read`, `unpack` and `read_with` refuse a mixed checkpoint.

Asking for a grid by name at the wrong width fails with a `WidthRefusal`. Saving a portion at the wrong width, requesting a bad range of planes, or taking values as another type than they were restored as fails with a `GridMisuse`.

## Take a grid at either width
A `FlexibleRequest` is like a `Request`, but one for floats can say `either_width: true`. Its answer then has the width that you requested, whichever the grid was saved at. Pass these to `select_flexible`, or in memory to `select_flexible_packed`. Here one restart reads checkpoints from before and after the melt went from 64 bits to 32.

```stet
import io
import volcano/magma { FlexibleRequest, Grid, Shape }

const shape = Shape { nx: 64, ny: 64, nz: 32 }

fn restart() -> List<F32> {
  requests = [FlexibleRequest { name: "melt", shape, value_type: :f32, either_width: true }]
  var file = io.reader("run.magma")
  var selection = magma.select_flexible(() => file.next(), requests)
  Console.print("saved as {selection.header.grids[0].precision.bits}-bit")
  selection.take_answer<F32>(0)
}

fn main() {
  melt = List.filled_by(shape.size(), i => F32(i / shape.plane_size()) / 40.0)
  widened = melt.map(F64)
  wide = Grid { name: "melt", shape, values: widened }
  io.save_with("run.magma", add => magma.write([wide], "step 120", add))
  before = restart()

  narrow = Grid { name: "melt", shape, values: melt }
  io.save_with("run.magma", add => magma.write([narrow], "step 130", add))
  after = restart()
  Console.print("the same: {before == melt and after == melt}")
}
```

It prints:

```text
saved as 64-bit
saved as 32-bit
the same: true
```

**Nothing is rounded.** Any 32-bit number can be requested as a 64-bit float, and any that was widened can be requested back. But a 64-bit value may be too precise for 32 bits, as 0.1 is, or too large or too small. If the planes that you request as `:f32` have such a value, the selection fails with a `WidthRefusal`. To round those, request `:f64` and convert them yourself. A NaN with a sign or a payload is refused as a float of either width. A request for bit patterns, or one without `either_width`, needs the grid's own width.

## How it works
The package sweeps a grid in order, and guesses each value from the seven corners of its cube that it has already visited. That's the Lorenzo predictor, and a corner outside the grid counts as zero. A *miss* is a value minus its guess. The arithmetic is on the floats' bits, as integers that wrap, so nothing is rounded and every machine agrees.

In a smooth field the misses are small, so only the length of each and its significant bits are stored. They're packed into *blocks* of up to 16,384 misses, which the cores can work on side by side. A checkpoint starts with a *header*, which has the state and lists the grids, and their blocks follow. The header and each block are stored in a *frame*, which adds a size and two checksums.

Each layer is described at the top of its file in codec/, and AGENTS.md has a map of those.

### Versions and checksums
Saves have format version 2, which earlier releases refuse as an unknown version. Version 1 still restores, and differs only in its checksums.

A *join* is a file that starts as one save and goes on as another, as when a copy over an older checkpoint is interrupted. If either save has version 2, the join is refused. **A join of two version 1 saves may pass,** since their CRCs can't tell some states apart, such as those that hold a checkpoint or end in their own CRC-64. To protect an old checkpoint, restore it and save it again.

The checksums have 64 bits, and find accidents. They don't stop someone who alters a checkpoint on purpose, or who works out two saves that will pass when joined.

## Speed and size
These are the times for twenty million values (272 x 272 x 272), in memory, on a busy Xeon with AVX-512. With only AVX2 they're up to twice as long.

| Field | Size | Pack, 4 cores | Unpack, 4 cores | Pack, 1 core | Unpack, 1 core |
|-|-:|-:|-:|-:|-:|
| Smooth F64 | 51% | 55 ms | 75 ms | 95 ms | 130 ms |
| Smooth F32 | 12% | 25 ms | 40 ms | 60 ms | 80 ms |
| 64-bit noise | 100.06% | 90 ms | 80 ms | 115 ms | 125 ms |

You can measure your own machine with these commands. bench/load.stet also times twenty rounds of saving and restoring, in all three ways.

    stet build bench/main.stet -o tmp/bench
    tmp/bench smooth64 272 272 272 whole

Some 20 to 40 ms of each time for 64-bit values goes to clearing new memory on one core, so `read_with` into grids that you already have is quicker. Through a file, the disk's time is added, since the cores wait while the sink or the source is called.

The package uses up to eight cores, or as many as `STET_CORES` allows, and the bytes are the same on any number. The cores share the blocks of one call, so **pass whole grids or large planes.** Small portions stay on one core, and a single value costs some 50 ns. Restoring gains less from the cores if a plane has under 32,768 values or a row has over 4,096, and writing gains nothing if rows are a block long.

Selecting has to decode a grid from its start to the last plane requested, so to restore everything, `read_mixed` is quicker. In a file of eight grids of 256 x 256 x 160, with 503 MB of values, selecting the seventh's planes 150 up to 152 takes 0.1 s and 3.3 MB. Requesting the other width takes about the same. Listing that file takes 0.07 s and 0.4 MB (bench/mixed.stet).

## Memory
This is what the package takes besides your own grids.

| For | It takes |
|-|-|
| The cores' buffers and rows, however large the planes are and however many | 2 to 5 MB, or up to 8 MB to restore rows of a few thousand values |
| A very long row | Eight bytes more for each of its values |
| A grid that you pass in portions | One plane more |
| Selecting | One plane, and up to 1 MB more |
| The header, which is held whole | Up to three times the size of the state, and some 200 bytes for each grid |
| Each list that it returns | Up to 4 MB beyond its values, since memory comes in huge pages |
| The list that `pack` returns | Spare room of up to its own size again, which is never touched |

Restoring doesn't take a header's word for a grid's size. It starts with room for at most 65,536 values, and makes four times as much each time that it has been filled with values that passed their checksums. Once an answer's first values have passed theirs, selecting makes room for up to 16 million, and then grows it in the same way.

## What's proved, and what's only tested
What's *proved* holds for every input, with any of the package's four types of value. The proofs suppose that memory doesn't run out, and that work on several cores has a plain loop's result. What's *checked on every call* isn't proved, but a slip would stop the call and not give a wrong answer. What's *only tested* has been tried on chosen and randomly drawn inputs.

In short, each step from values to blocks and back is proved, but the round trip of a whole checkpoint is only tested. It's proved that no file crashes the reader, and that nothing is accepted unless it passes its checksums. Which damage those checksums notice is only tested.

### Values come back
The proofs are about the vector code that ships. They stop at a few blocks when writing, and at one grid or one portion of it when reading.

**Proved:**
- None of a value's bits are lost on the way into the predictor, or out of it.
- Each guess is that of the seven corners, wherever the work is cut or shared among the cores. The misses give back the grid's bits.
- Any misses that are packed into a block unpack unchanged.
- Reading a grid from its blocks gives it back bit for bit or fails, so a NaN is never quietly changed. Decoding undamaged blocks fails only if your type can't hold one of their values.
- Selecting from those blocks gives each request all of its planes or fails, whatever else is requested. At the grid's own width, they're bit for bit.
- Copying decoded values into an answer fails exactly when one in the requested planes wouldn't keep its bits on the way to the requested type and back.
- A request fits a grid of its shape exactly when it has the grid's width, or is for floats and accepts either.

**Checked on every call:**
- At the other width, each value is converted back and compared. It's proved that a value which passes hasn't been rounded, so the 64-bit value is exactly the 32-bit one widened.
- Writing has five deliberate panics. Four are in choosing the Huffman code for a block's lengths: that the code is complete, that each length in use has a code, and two on its counts. The other is that a 32-bit value's word has nothing in its low half.

**Only tested:**
- A whole checkpoint that you saved is accepted, and each grid comes back under its own name. The tests use generated and special bit patterns, and compare checkpoints of many blocks with a plain version, in many shapes and portions.
- Those tests are all that covers the header, the rows and planes that a shape gives, the order in which blocks and grids are sent and returned, carrying a grid from one call to the next, and writing the frames and their checksums.
- Mixed checkpoints and selections work as a whole, and each request is paired with its own grid, `either_width` and answer. The tests also cover the refusal of a portion at the wrong width, the order of a selection's refusals, which blocks it decodes, and what a listing says.
- Every 32-bit number can be requested at either width, which is compared with widening by integers. A value that would change is refused for the right reason, which is its width or that it's a NaN.
- A type of your own comes back in every way of restoring that takes it, and is asked for no value that wasn't saved.
- Saved checkpoints of both versions still restore, and the same grids still give version 2's bytes. One core and several write the same bytes, with AVX-512 and without (test/cores.py).
- The demo finishes identical when it's stopped at any step, and through simulated crashes, power cuts and disk failures.
- The examples above print what's shown (test/readme.py). Another program can add the package and run them (slow/as_dependency.py, which has to be run by hand).

### Damage is refused
**Proved:**
- A call that restores, lists or selects only succeeds if the bytes that it has read are exactly a frame for the header and one for each block, and all pass their checksums.
- Even when reading a portion of a grid fails, no value is handed over from a block that hasn't passed its checksums, or from a later one.

**Only tested:**
- Each call reads to the end of its input, and so finds any bytes after the checkpoint.
- A portion that runs over several grids is split among them rightly.
- Sample checkpoints are refused when they're cut at any byte or have any one bit flipped. So are samples with a frame that's lost, repeated or from another checkpoint.
- Drawn pairs of saves are refused when they're joined at any byte, if at least one has version 2. Their states hold checkpoints and checksums, and their states and grids differ in ways that no CRC-64 sees.
- If several blocks are read at once, the first fault is the one that's reported.

### No file crashes the reader
**Proved:**
- No bytes make restoring, listing or selecting panic, however they arrive and whatever portions you ask for (proved.stet). The exceptions are the one check below, and 2^56 bytes of input.
- The calls that read from memory always end. Those that read from a source keep asking it for as long as it gives empty chunks.
- No index, shift or sum in the package can fail, in writing or in reading.
- The rule for a grid's room never gives more than 65,536 values, or four times as many as have arrived.

**Checked on every call:**
- Selecting panics unless the grid that it has reached has the width that the header gave, and all of the planes requested.

**Only tested:**
- Restoring uses that rule for its room, so that refusing a vast grid that's cut short takes little memory.
- Each call keeps to `max_values`, and writing always ends.

### Time, size and memory
**Only tested:**
- Twenty million values keep to limits on time and size (test/full_size.py), and each block's Huffman code is the shortest one.
- Each call keeps to its working memory, on whole grids and on planes of several sizes, with drawn shapes and fields. That memory doesn't grow with a grid's depth (test/memory.py).
- So do listing, selecting at either width, and the calls for mixed widths, and their memory doesn't grow with the number of grids, apart from the header (test/mixed.py).
