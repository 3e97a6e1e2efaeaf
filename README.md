# magma

Lossless checkpoints of three-dimensional floating-point grids, as a Stet package. A simulation saves its grids, and after a crash it restarts from them bit for bit. Each value is guessed from the seven visited corners of its cube (the Lorenzo predictor), and only the length of the miss and its significant bits are stored. A checkpoint that's cut short or fails its checksum is refused.

## Use it
Add the package with `stet add PATH_TO_THIS_FOLDER volcano/magma`. It opens no files itself, so it needs no permissions. The program below needs `may edit run.magma` in the limits of its own package.stet.

```stet
import io
import volcano/magma { Grid, Shape }

fn main() {
  // The point (x, y, z) is at index x + nx * (y + ny * z).
  shape = Shape { nx: 64, ny: 64, nz: 32 }
  temperature = List.filled_by(shape.size(), i => 900.0 + 7.5 * F64(i / shape.plane_size()))
  pressure = List.filled(shape.size(), 2.0e8)

  // The state is any bytes that you need in order to resume, such as the step.
  // io.save_with replaces the file in one go, so a crash leaves the old checkpoint or the new one.
  grids = [
    Grid { name: "temperature", shape, values: temperature },
    Grid { name: "pressure", shape, values: pressure },
  ]
  io.save_with("run.magma", add => magma.write(grids, "step 120", add))

  var file = io.reader("run.magma")
  var checkpoint = magma.read<F64>(() => file.next())
  restored = checkpoint.take_grid("temperature", shape)
  Console.print("{checkpoint.header.state.utf8_lossy()}: {restored == temperature}")
}
```

| Calls | What they do |
|-|-|
| `write`, `read` | Send whole grids to a sink, and restore them from a source. `read` returns everything or nothing. |
| `pack`, `unpack` | The same, with the checkpoint's bytes in memory. |
| `write_with`, `read_with` | Pass the values a portion at a time, to restore into memory that you already have, or for a grid that's never in memory whole. bench/main.stet uses them. |

The values can be `F64` or `F32`, or their bit patterns as `u64` or `u32`. **To keep a NaN's sign and payload, use the bit patterns,** since Stet's floats have only one NaN. Reading any other NaN as a float is refused. A checkpoint that can't be restored fails with a `Refusal`, and calls that contradict the grids' shapes with a `Misuse` (codec/refusal.stet).

## The demo
A made-up magma chamber, which saves every 50 steps. Stop it or kill it, and the next run carries on.

    stet build demo/main.stet -o tmp/demo
    tmp/demo tmp/stopped.magma 120
    tmp/demo tmp/stopped.magma 400
    tmp/demo tmp/straight.magma 400
    cmp tmp/stopped.magma tmp/straight.magma && echo identical

## Speed and size
Twenty million values (272 x 272 x 272), in memory, on one core of a recent Xeon:

| Field | Size | Pack | Unpack |
|-|-:|-:|-:|
| Smooth F64 | 51% | 0.2 s | 0.2 s |
| Smooth F32 | 12% | 0.15 s | 0.15 s |
| 64-bit noise | 100.06% | 0.2 s | 0.2 s |

    stet build bench/main.stet -o tmp/bench
    tmp/bench smooth64 272 272 272 whole

Besides your own grids, the package keeps one plane and one row at eight bytes a value, and under a megabyte of buffers. That's one plane of an F64 grid, or two of an F32 grid.

## The format
The prediction is wrapping integer arithmetic on the floats' bits, so nothing is rounded and every machine agrees. A corner outside the grid counts as zero. Each layer is described at the top of its file in codec/: frames.stet (checksums), header.stet, lorenzo.stet (the predictor), block.stet (16,384 misses) and huffman.stet (their lengths).

## What's proved
- No index, shift or sum in the package can fail, whatever bytes it reads. Five deliberate panics remain, for conditions that are believed impossible and are checked as it runs: four in choosing a Huffman code when writing, and one on `read`'s own bookkeeping.
- The checksum test passes exactly when the bytes and their checksum are all there, and their CRC-64 matches. That every frame goes through it is only tested.
- The number that's stored for a miss gives that miss back, provided that the low bits which its block leaves out are zero.
- When restored bits become values, the conversion reports success exactly when every value holds all of its bits, so it can't quietly change a NaN.

## What's only tested
- The whole round trip, on generated and special bit patterns. The predictor and the bit packer are compared with plain versions.
- The demo finishes identical when it's stopped at any step, and through simulated crashes, power cuts and disk failures.
- Sample checkpoints are refused when they're cut at any byte or have any one bit flipped. Lost, repeated and spliced frames are refused too, and forged ones with good checksums don't crash the reader.
- Saved checkpoints of format version 1 still restore, and the same grids still give those bytes.
- Time, memory and size on twenty million values (test/full_size.py).

The checksum finds accidents. It doesn't stop someone who alters a checkpoint on purpose.
