# magma

Lossless checkpoints of three-dimensional floating-point grids, as a Stet package. A simulation saves its grids, and after a crash it restarts from them bit for bit. Each value is guessed from the seven visited corners of its cube (the Lorenzo predictor), and only the length of the miss and its significant bits are stored. A checkpoint that's cut short or fails its checksum is refused.

## Use it
Add the package with `stet add PATH_TO_THIS_FOLDER volcano/magma`. It opens no files itself, so it needs no permissions. The program below needs `may edit run.magma` in the limits of its own package.stet.

```stet
import io
import volcano/magma { Grid, Shape }

fn main() {
  // The point (x, y, z) is at index x + nx * (y + ny * z).
  shape = Shape { nx: 64, ny: 64, nz: 32 }
  temperature = List.filled_by(shape.size(), i => 900.0 + 7.5 * F64(i / shape.plane_size()))
  pressure = List.filled(shape.size(), 2.0e8)

  // The state is any bytes that you need in order to resume, such as the step.
  // io.save_with replaces the file in one go, so a crash leaves the old checkpoint or the new one.
  grids = [
    Grid { name: "temperature", shape, values: temperature },
    Grid { name: "pressure", shape, values: pressure },
  ]
  io.save_with("run.magma", add => magma.write(grids, "step 120", add))

  var file = io.reader("run.magma")
  var checkpoint = magma.read<F64>(() => file.next())
  restored = checkpoint.take_grid("temperature", shape)
  Console.print("{checkpoint.header.state.utf8_lossy()}: {restored == temperature}")
}
```

| Calls | What they do |
|-|-|
| `write`, `read` | Send whole grids to a sink, and restore them from a source. `read` returns everything or nothing. |
| `pack`, `unpack` | The same, with the checkpoint's bytes in memory. |
| `write_with`, `read_with` | Pass the values a portion at a time, to restore into memory that you already have, or for a grid that's never in memory whole. bench/main.stet uses them. |

The values can be `F64` or `F32`, or their bit patterns as `u64` or `u32`. **To keep a NaN's sign and payload, use the bit patterns,** since Stet's floats have only one NaN. Reading any other NaN as a float is refused. A checkpoint that can't be restored fails with a `Refusal`, and calls that contradict the grids' shapes with a `Misuse` (codec/refusal.stet).

## The demo
A made-up magma chamber, which saves every 50 steps. Stop it or kill it, and the next run carries on.

    stet build demo/main.stet -o tmp/demo
    tmp/demo tmp/stopped.magma 120
    tmp/demo tmp/stopped.magma 400
    tmp/demo tmp/straight.magma 400
    cmp tmp/stopped.magma tmp/straight.magma && echo identical

## Speed and size
Twenty million values (272 x 272 x 272), in memory, on a busy Xeon with AVX-512:

| Field | Size | Pack, 4 cores | Unpack, 4 cores | Pack, 1 core | Unpack, 1 core |
|-|-:|-:|-:|-:|-:|
| Smooth F64 | 51% | 35 ms | 45 ms | 95 ms | 110 ms |
| Smooth F32 | 12% | 25 ms | 30 ms | 50 ms | 60 ms |
| 64-bit noise | 100.06% | 45 ms | 45 ms | 125 ms | 120 ms |

    stet build bench/main.stet -o tmp/bench
    tmp/bench smooth64 272 272 272 whole

With only AVX2 it takes up to twice as long. Through a file, the disk's time is added to that, since the cores wait while the sink or the source is called. bench/load.stet times twenty rounds of saving and restoring, in all three ways.

The package uses up to eight cores, or as many as `STET_CORES` allows, and the bytes are the same on any number. They share the blocks of one call, each of 16,384 values, so **pass whole grids or large planes.** Small portions stay on one core, and a single value costs some 50 ns. Restoring gains less from the cores if a plane has under 32,768 values or a row has over 4,096, and writing gains nothing if rows are a block long.

Besides your own grids, the package takes 2 to 4 MB for its cores' buffers and rows, however large the planes are, and up to 8 MB to restore rows of a few thousand values. If you pass a grid in portions, it also keeps one plane of it. A very long row adds eight bytes for each of its values. The list that `pack` returns has spare room, usually a quarter of its size, which is never touched.

## The format
The prediction is wrapping integer arithmetic on the floats' bits, so nothing is rounded and every machine agrees. A corner outside the grid counts as zero. Each layer is described at the top of its file in codec/: frames.stet (checksums), header.stet, lorenzo.stet (the predictor), block.stet (16,384 misses) and huffman.stet (their lengths). writer.stet and reader.stet share the blocks among the cores.

## What's proved
- No index, shift or sum in the package can fail, whatever bytes it reads. But it has 25 deliberate panics, for conditions that are believed impossible. Those are checked on every call, and not proved: that a Huffman code and its table fit their room, that only bytes which have arrived are read, and that the scans, tiles and batches stay in step with the grid.
- The checksum test passes exactly when the bytes and their checksum are all there, and their CRC-64 matches. That every frame goes through it is only tested.
- The number that's stored for a miss gives that miss back, provided that the low bits which its block leaves out are zero.
- When restored bits become values, the conversion reports success exactly when every value holds all of its bits, so it can't quietly change a NaN. That a failed conversion always becomes a refusal is only tested.

## What's only tested
- The whole round trip, on generated and special bit patterns. The predictor, the bit packer and the Huffman code are compared with plain versions, and so are whole checkpoints of many blocks, in many shapes and portions.
- The demo finishes identical when it's stopped at any step, and through simulated crashes, power cuts and disk failures.
- Sample checkpoints are refused when they're cut at any byte or have any one bit flipped. Lost, repeated and spliced frames are refused too, and forged ones with good checksums don't crash the reader.
- Saved checkpoints of format version 1 still restore, and the same grids still give those bytes.
- If several blocks are read at once, the first fault is the one that's reported, and no value from it or after it is handed over.
- Time and size on twenty million values (test/full_size.py), the working memory of each call on whole grids and on planes of several sizes (test/memory.py), and that one core and several write the same bytes (test/cores.py).

The checksum finds accidents. It doesn't stop someone who alters a checkpoint on purpose.
