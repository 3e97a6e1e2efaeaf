# Reviews

## 2027-01-07, at 8e7d789
I found one bug.

### A file made of two saves is accepted, if the state holds a checkpoint or ends in its own CRC-64
**Input.** Save steps 121 and 131 with `write`. Each has two `F64` grids of 64 x 64 x 32, in this order:
- density, the same in both: `2700.0 + (F64(i) * 0.001).sin()`
- temperature: `900.0 + F64(step)` everywhere

The state is a small checkpoint of its own, `magma.pack<F32>([], "step {step}")`. Then do either of these:
- Start to `read` the file of step 121, and after the source's first chunk, `cp` the file of step 131 over it.
- Put the first 4,096 bytes of step 131 over the file of step 121, as an interrupted copy in place would.

**Right answer.** A refusal, since nobody saved that checkpoint, and a restart from it won't finish like a run that was left going (rule 2). README.md says that spliced frames are refused, and codec/frames.stet that a frame from another checkpoint is caught. With the plain state "step 121", both are refused with `bad_checksum`.

**What it did.** It succeeded, with one step's state and the other's temperature: "step 121" with 1031 in the first case, and "step 131" with 1021 in the second. `unpack`, `list` and `select` accept the second file too. Of the 118 joins at multiples of 4,096 bytes, 117 gave that wrong answer. So they did when the state was a packed grid of one value, or the text followed by `crc.crc64(0, text).le_bytes()`.

It's narrow. In each case the two states had the same length, and the join came before the first value that differed. Replacing a file with `io.save_with`, as README.md does, doesn't make such a join.

### For the owner to decide
- **Should a request round?** This is NOTES.md's open question. Melt saved as the 64-bit 0.1, 1e300 or 1e-300 is refused as `:f32` with `either_width`. So a run that computed a field in 64 bits and then moved it to 32 can't restart with its `:f32` request, though the ticket's "Must hold 1" has no exception. The refusal is also the very one that a plain request gets, "the checkpoint's grid melt has 64-bit values". It doesn't tell someone who has accepted either width that a value would change, or to request `:f64`.
- **Should `max_values` have a default?** Without it, a file of 763 KB, a 32-bit grid of 1000 x 1000 x 500 zeros, made `read` take 2 GB. At that rate some 10 MB would use up most machines' memory, though rule 5 says that no file crashes the reader.

### What else I tried, and found right
- 3,500 drawn mixed checkpoints in built programs, on three and four cores, with AVX-512 and without. They had sides at the edges of vectors, rows and blocks, empty grids, odd names, noise, skewed misses, subnormals and NaNs. Each was saved and read whole and in drawn portions, from sources with tiny and empty chunks, and then cut, flipped, partly zeroed or extended.
- 4,300 answers from those, at both widths and with overlapping ranges, and the refusals, against widening by integers. Also the largest and smallest 32-bit numbers, and doubles just beyond them.
- A separate decoder in Python, with the seven corners written out, on 1.9 million values.
- Empty grids with vast sides, NaNs that were computed, and sixteen callers on parallel cores.
- Time and memory on flat, thin and long grids of twenty million values or more, one value at a time, a million tiny grids, and a state of 200 MB. The slowest was five million requests on one grid, which took 11 s and 1.2 GB.

## 2027-01-07, at dbd7b33
I found two small bugs, and neither loses data. The code hasn't changed since the review above, so its bug and its questions stand.

### `read` and `unpack` panic on a sound checkpoint, if the caller's own `Sample` type has no zero
**Input.** With this type, `pack` a 2 x 1 x 1 grid of 900 and 901, and give the bytes to `unpack<Kelvins>` or `read<Kelvins>`.

```stet
data Kelvins { value: F64 } where value > 0.0

Kelvins is Sample {
  precision = :double
  fn to_word(self) -> u64 { @value.bits() }
  fn from_word(word: u64) -> Kelvins { Kelvins { value: F64.from_bits(word) } }
}
```

**Right answer.** 900 and 901, by rule 1. Both convert to words and back, and the type keeps to the limits that NOTES.md puts on a caller's own `Sample`. Neither those nor the trait say that it has to take a word that was never saved.

**What it did.** Saving succeeded, and restoring stopped the program with "not a valid Kelvins" and exit code 101. `read_with<Kelvins>` and `unpack<F64>` restore the same bytes correctly.

### On several cores, the memory to restore or select long rows grows with the grid's depth
**Input.** Save one `F64` grid of noise, with planes of 4096 x 32, and restore it a plane at a time with `read_with`, on four cores. With bench/memory.stet built as `memory`:

```
memory write FILE 64 4096 32 1400 0 1 0 1
memory read_with FILE 64 4096 32 1400 131072 1 0 1
```

**Right answer.** At most about 9 MB, at any depth. README.md allows "up to 8 MB to restore rows of a few thousand values" and one plane, which here is 1 MB. NOTES.md calls those buffers fixed, and rule 10 holds for selecting "however deep my planes lie".

**What it did.** It took about 11 MB. These are millions of bytes, with five runs of each on four cores, on an idle machine:

| Planes | 4096 x 32 | The same on one core | 512 x 256, which is as large |
|-|-|-|-|
| 16 | 5.9 to 6.4 | 4.2 | 4.7 to 5.0 |
| 256 | 8.7 to 9.6 | 4.3 | 5.0 to 5.1 |
| 1,400 | 10.7 to 11.1 | 4.5 | 4.8 to 5.1 |

`select` of one plane of a 4096 x 32 x 4096 grid took 5.7 MB for plane 1, 8.6 for plane 255 and 9.7 for the last. Restoring planes of 4000 x 40 and 2048 x 128 grew in the same way. The growth is slow, up to about 1 MB each time that the depth doubles, but I didn't see it level off.

It can also fail the gate by chance. With four busy loops beside it, test/memory.py failed two runs of six, both in `read_with` on the 4096 x 64 x 70 grid.

### What else I tried, and found right
- Other targets: 300 drawn mixed checkpoints in WebAssembly and 92 in JavaScript gave the same bytes, answers and refusals as a native build. JavaScript is very slow.
- Rule 4: 800 drawn checkpoints from each of four earlier versions (adb8f7f, ca47827, 9091a32 and 79b7bcf) have the same bytes as today's, and restore both ways.
- 24,000 forged files with good checksums. None caused a panic, and `unpack`, `select` and `read_with` agreed on them.
- A grid of 4.3 billion values, written, read, listed and selected, and a state of over 4 GiB.
- Deadlines and cancellation during a save or a read, and 600 calls in one process with failures among them.
- Speed with too many cores, pinned cores and a busy machine, and rule 12's speed against the version before it. Memory on 30 drawn large planes, and shrinking on smooth fields that change sign.
- The demo, killed again and again, four at once on one file, through a link and a pipe, with an empty or doubled file, and under a limit on file size.
- slow/as_dependency.py, which passed, in 13 minutes on a busy machine.

I didn't try a `stet release` build, an ARM machine, or a caller in C or Python.
