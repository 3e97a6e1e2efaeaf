# magma

Lossless checkpoints of three-dimensional floating-point grids, as a Stet package. A simulation saves its grids, and after a crash it restarts from them bit for bit. Each value is guessed from the seven visited corners of its cube (the Lorenzo predictor), and only the length of the miss and its significant bits are stored. A checkpoint that's cut short or fails its checksum is refused, and so is a file that starts as one save and goes on as another.

## Use it
Add the package with `stet add PATH_TO_THIS_FOLDER volcano/magma`. The first time, that takes several minutes, since it checks some of the proofs. It opens no files itself, so it needs no permissions. The program below needs `may edit run.magma` in the limits of its own package.stet.

```stet
import io
import volcano/magma { Grid, Shape }

fn main() {
  // The point (x, y, z) is at index x + nx * (y + ny * z).
  shape = Shape { nx: 64, ny: 64, nz: 32 }
  temperature = List.filled_by(shape.size(), i => 900.0 + 7.5 * F64(i / shape.plane_size()))
  pressure = List.filled(shape.size(), 2.0e8)

  // The state is any bytes that you need in order to resume, such as the step.
  // io.save_with replaces the file in one go, so a crash leaves the old checkpoint or the new one.
  grids = [
    Grid { name: "temperature", shape, values: temperature },
    Grid { name: "pressure", shape, values: pressure },
  ]
  io.save_with("run.magma", add => magma.write(grids, "step 120", add))

  var file = io.reader("run.magma")
  var checkpoint = magma.read<F64>(() => file.next())
  restored = checkpoint.take_grid("temperature", shape)
  Console.print("{checkpoint.header.state.utf8_lossy()}: {restored == temperature}")
}
```

It prints:

```text
step 120: true
```

| Calls | What they do |
|-|-|
| `write`, `read` | Send whole grids to a sink, and restore them from a source. `read` returns everything or nothing. |
| `pack`, `unpack` | The same, with the checkpoint's bytes in memory. |
| `write_with`, `read_with` | Pass the values a portion at a time, to restore into memory that you already have, or for a grid that's never in memory whole. bench/main.stet uses them. |

The values can be `F64` or `F32`, or their bit patterns as `u64` or `u32`. **To keep a NaN's sign and payload, use the bit patterns,** since Stet's floats have only one NaN. Reading any other NaN as a float is refused. A checkpoint that can't be restored fails with a `Refusal`, and calls that contradict the grids' shapes with a `Misuse` (codec/refusal.stet).

They can also have a type of your own that's a `Sample`, such as kelvins that are always above zero. Restoring only asks your type for values that the checkpoint holds, once they've passed their checksums. **If a file really holds a value that your type rejects, that's your type's business:** a `where` that fails stops the program. To check such a file first, read it as floats or bit patterns. `read` and `unpack` restore every grid as your type, even those that you don't take.

## Mix widths, and restore only some planes
Each grid can have its own width. Here one checkpoint has 64-bit temperature and 32-bit melt fraction, and two planes of the melt are read back.

```stet
import io
import volcano/magma { MixedGrid, Planes, Request, Shape }

fn main() {
  shape = Shape { nx: 64, ny: 64, nz: 32 }
  plane_size = shape.plane_size()
  temperature = List.filled_by(shape.size(), i => 900.0 + 7.5 * F64(i / plane_size))
  melt = temperature.map(kelvins => F32((kelvins - 900.0) / 400.0))

  // The grids are borrowed, and not copied.
  grids = [
    MixedGrid { name: "temperature", shape, values: :f64(temperature) },
    MixedGrid { name: "melt", shape, values: :f32(melt) },
  ]
  io.save_with("run.magma", add => magma.write_mixed(grids, "step 120", add))

  var file = io.reader("run.magma")
  for grid in magma.list(() => file.next()).grids {
    Console.print("{grid.name}: {grid.shape}, {grid.precision.bits}-bit")
  }

  // The end of a range is left out. A request with no planes gets the whole grid.
  requests = [
    Request { name: "melt", shape, value_type: :f32, planes: Planes { start: 20, end: 22 } },
    Request { name: "temperature", shape, value_type: :f64 },
  ]
  file = io.reader("run.magma")
  var selection = magma.select(() => file.next(), requests)
  slab = selection.take_answer<F32>(0)
  restored = selection.take_answer<F64>(1)
  is_same = slab == melt[20 * plane_size..22 * plane_size] and restored == temperature
  Console.print("{selection.header.state.utf8_lossy()}: {is_same}")
}
```

It prints:

```text
temperature: 64 x 64 x 32, 64-bit
melt: 64 x 64 x 32, 32-bit
step 120: true
```

| Streamed | In memory | What they do |
|-|-|-|
| `write_mixed` | `pack_mixed` | Save whole grids, each as `:f64`, `:f32`, `:u64` or `:u32`. |
| `read_mixed` | `unpack_mixed` | Restore every grid at its own width, as floats or as bit patterns. |
| `write_mixed_with`, `read_mixed_with` | The same, with a list's `extend` and `streams.next_from` | Pass the values a portion at a time, each with its own type. |
| `list` | `list_packed` | Give the state, and each grid's name, shape, width and stored size. |
| `select` | `select_packed` | Answer any number of requests in one pass, or none of them. |

mixed.stet, listing.stet and selecting.stet describe each call. They take checkpoints of one width too, including old ones, and all check every checksum to the end. `read`, `unpack` and `read_with` refuse a mixed checkpoint. Asking for a grid by name at the wrong width fails with a `WidthRefusal`. Saving a portion at the wrong width, requesting a bad range of planes, or taking values as another type than they were restored as fails with a `GridMisuse`.

## Take a grid at either width
A `FlexibleRequest` is like a `Request`, but one for floats can say `either_width: true`. Its answer then has the width that you requested, whichever the grid was saved at. Pass these to `select_flexible`, or in memory to `select_flexible_packed`. Here one restart reads checkpoints from before and after the melt went from 64 bits to 32.

```stet
import io
import volcano/magma { FlexibleRequest, Grid, Shape }

const shape = Shape { nx: 64, ny: 64, nz: 32 }

fn restart() -> List<F32> {
  requests = [FlexibleRequest { name: "melt", shape, value_type: :f32, either_width: true }]
  var file = io.reader("run.magma")
  var selection = magma.select_flexible(() => file.next(), requests)
  Console.print("saved as {selection.header.grids[0].precision.bits}-bit")
  selection.take_answer<F32>(0)
}

fn main() {
  melt = List.filled_by(shape.size(), i => F32(i / shape.plane_size()) / 40.0)
  widened = melt.map(F64)
  wide = Grid { name: "melt", shape, values: widened }
  io.save_with("run.magma", add => magma.write([wide], "step 120", add))
  before = restart()

  narrow = Grid { name: "melt", shape, values: melt }
  io.save_with("run.magma", add => magma.write([narrow], "step 130", add))
  after = restart()
  Console.print("the same: {before == melt and after == melt}")
}
```

It prints:

```text
saved as 64-bit
saved as 32-bit
the same: true
```

**Nothing is rounded.** Any 32-bit number can be requested as a 64-bit float, and any that was widened can be requested back. But if the planes that you request as `:f32` have a value that no 32-bit float equals, such as the 64-bit 0.1, the selection fails with a `WidthRefusal`. To round those, request `:f64` and convert them yourself. A NaN with a sign or a payload is refused as a float of either width. A request for bit patterns, or one without `either_width`, needs the grid's own width.

## The demo
A made-up magma chamber, which saves every 50 steps. Stop it or kill it, and the next run carries on.

    stet build demo/main.stet -o tmp/demo
    tmp/demo tmp/stopped.magma 120
    tmp/demo tmp/stopped.magma 400
    tmp/demo tmp/straight.magma 400
    cmp tmp/stopped.magma tmp/straight.magma && echo identical

## Speed and size
Twenty million values (272 x 272 x 272), in memory, on a busy Xeon with AVX-512:

| Field | Size | Pack, 4 cores | Unpack, 4 cores | Pack, 1 core | Unpack, 1 core |
|-|-:|-:|-:|-:|-:|
| Smooth F64 | 51% | 55 ms | 75 ms | 95 ms | 130 ms |
| Smooth F32 | 12% | 25 ms | 40 ms | 60 ms | 80 ms |
| 64-bit noise | 100.06% | 90 ms | 80 ms | 115 ms | 125 ms |

    stet build bench/main.stet -o tmp/bench
    tmp/bench smooth64 272 272 272 whole

Some 20 to 40 ms of each time for doubles goes to clearing new memory on one core, so `read_with` into grids that you already have is quicker. With only AVX2 it takes up to twice as long. Through a file, the disk's time is added to that, since the cores wait while the sink or the source is called. bench/load.stet times twenty rounds of saving and restoring, in all three ways.

The package uses up to eight cores, or as many as `STET_CORES` allows, and the bytes are the same on any number. They share the blocks of one call, each of 16,384 values, so **pass whole grids or large planes.** Small portions stay on one core, and a single value costs some 50 ns. Restoring gains less from the cores if a plane has under 32,768 values or a row has over 4,096, and writing gains nothing if rows are a block long.

Besides your own grids, the package takes 2 to 5 MB for its cores' buffers and rows, however large the planes are and however many, and up to 8 MB to restore rows of a few thousand values. Each list that it returns may add up to 4 MB, since memory comes in huge pages. If you pass a grid in portions, it also keeps one plane of it. A very long row adds eight bytes for each of its values. The list that `pack` returns has spare room, up to its own size again, which is never touched. The header is held whole, which takes up to three times the size of the state, and some 200 bytes for each grid.

Selecting has to decode a grid from its start to the last plane requested, and keeps one plane and up to 1 MB more as it goes. In a file of eight grids of 256 x 256 x 160, with 503 MB of values, selecting the seventh's planes 150 up to 152 takes 0.1 s and 3.3 MB. Listing it takes 0.07 s and 0.4 MB (bench/mixed.stet). Requesting the other width takes about the same time and memory. To restore everything, `read_mixed` is quicker than `select`.

## The format
The prediction is wrapping integer arithmetic on the floats' bits, so nothing is rounded and every machine agrees. A corner outside the grid counts as zero. Each layer is described at the top of its file in codec/: frames.stet and checksum.stet, header.stet, lorenzo.stet (the predictor), block.stet (16,384 misses) and huffman.stet (their lengths) and bits.stet (the bit packer). writer.stet and reader.stet share the blocks among the cores. The lemmas are in codec/proofs/, and `stet doc FILE --code` prints a file without its proofs.

Saves have format version 2, which earlier releases refuse as an unknown version. Version 1 still restores, and differs only in its checksums. **A join of two version 1 saves may pass,** since their CRCs can't tell some states apart, such as those that hold a checkpoint or end in their own CRC-64. If either save has version 2, the join is refused. To protect an old checkpoint, restore it and save it again.

## What's proved
These hold for the package's four types of value. They suppose that memory doesn't run out, and that work on several cores has a plain loop's result. A *miss* is a value minus its guess, a *block* holds up to 16,384 misses, and a *frame* is the header or a block with its size and two checksums.

**Values come back.** This is proved a step at a time, on the vector code that ships. The proofs stop at a few blocks when writing, and at one grid or one portion of it when reading. So it's only tested that a whole checkpoint that you saved is accepted, and that each grid comes back under its own name.
- None of a value's bits are lost on the way into the predictor, or out of it.
- Each guess is that of the seven corners, wherever the work is cut or shared among the cores. The misses give back the grid's bits.
- Any misses that are packed into a block unpack unchanged.
- Reading a grid from its blocks gives it back bit for bit or fails, so a NaN is never quietly changed. Decoding undamaged blocks fails only if your type can't hold one of their values.
- Selecting from those blocks gives each request all of its planes or fails, whatever else is requested. At the grid's own width, they're bit for bit.
- At the other width, nothing is rounded: the 64-bit value is exactly the 32-bit one widened. That's checked on every value, by converting it back. That every 32-bit number passes the check is only tested.
- Copying decoded values into an answer fails exactly when one in the requested planes wouldn't keep its bits on the way to the requested type and back.
- A request fits a grid of its shape exactly when it has the grid's width, or is for floats and accepts either. Pairing each request with its grid, its `either_width` and its answer is only tested.

**A checkpoint that's cut short or fails a checksum is refused.**
- A call that restores, lists or selects only succeeds if the bytes that it has read are exactly a frame for the header and one for each block, and all pass their checksums. That it reads to the end of its input, and so finds any bytes after the checkpoint, is only tested.
- Even when reading a portion fails, no value is handed over from a block that hasn't passed its checksums, or from a later one. Splitting your slice among the grids is only tested.
- A header alone can't reserve much memory for a grid. Restoring makes room for at most 65,536 values, or four times as many as have arrived. That rule is proved, but using it, and the memory that a refusal really takes, are only tested. Selecting makes room sooner, for up to 16 million values in each answer.

Which damage the checksums notice is only tested, and that includes a file that's made of two saves.

**No file crashes the reader.**
- No bytes make restoring, listing or selecting panic, however they arrive and whatever portions you ask for (proved.stet). The exceptions are selecting's one check below, and 2^56 bytes of input. A small file can still unpack to more memory than you have, unless you pass `max_values`.
- The calls that read from memory always end. Those that read from a source keep asking it for as long as it gives empty chunks.
- No index, shift or sum in the package can fail, in writing or in reading.

## What's checked as it runs
Writing has five deliberate panics, which are checked on every call and not proved. Choosing a block's Huffman code has four: that the code is complete, that each length in use has a code, and two on its counts. So a slip there would stop a save, and not spoil it. The other is that a single's word has nothing in its low half.

Selecting has one such check: that the grid it has reached has the width that the header gave, and all of the planes requested.

## What's only tested
- The whole round trip, on generated and special bit patterns, with whole checkpoints of many blocks compared with a plain version, in many shapes and portions. That's all that covers the header, the rows and planes that a shape gives, the order in which blocks and grids are sent and returned, carrying a grid from one call to the next, and writing the frames and their checksums.
- A type of your own comes back in every way of restoring that takes it, and is asked for no value that wasn't saved.
- Mixed checkpoints and selections as a whole, on drawn grids, portions and requests. The refusal of a portion at the wrong width, the order of a selection's refusals, which blocks it decodes, and what a listing says are only tested too.
- Requests at either width as a whole, on drawn fields and ranges, against widening by integers. So is whether a value that would change is refused for the width or as a NaN.
- That writing ends, that the Huffman code is the shortest one, and that `max_values` is kept to.
- The demo finishes identical when it's stopped at any step, and through simulated crashes, power cuts and disk failures.
- Sample checkpoints are refused when they're cut at any byte or have any one bit flipped. So are samples with a frame that's lost, repeated or from another checkpoint.
- Drawn pairs of saves are refused when they're joined at any byte, if at least one has version 2. Their states hold checkpoints and checksums, and their states and grids differ in ways that no CRC-64 sees.
- Saved checkpoints of both versions still restore, and the same grids still give version 2's bytes.
- If several blocks are read at once, the first fault is the one that's reported.
- Time and size on twenty million values (test/full_size.py). The working memory of each call, on whole grids and on planes of several sizes, with drawn shapes and fields, and of refusing a vast grid that's cut short, and that it doesn't grow with a grid's depth (test/memory.py). The same for listing, selecting at either width, mixed widths, and many grids (test/mixed.py).
- One core and several write the same bytes, with AVX-512 and without (test/cores.py).
- The examples above run (test/readme.py), and another program can add the package and run them (slow/as_dependency.py, which has to be run by hand).

The checksums have 64 bits, and find accidents. They don't stop someone who alters a checkpoint on purpose, or who works out two saves that will pass when joined.
