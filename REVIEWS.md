# Reviews

## 2027-01-07, at 8e7d789
I found one bug.

### A file made of two saves is accepted, if the state holds a checkpoint or ends in its own CRC-64
**Input.** Save steps 121 and 131 with `write`. Each has two `F64` grids of 64 x 64 x 32, in this order:
- density, the same in both: `2700.0 + (F64(i) * 0.001).sin()`
- temperature: `900.0 + F64(step)` everywhere

The state is a small checkpoint of its own, `magma.pack<F32>([], "step {step}")`. Then do either of these:
- Start to `read` the file of step 121, and after the source's first chunk, `cp` the file of step 131 over it.
- Put the first 4,096 bytes of step 131 over the file of step 121, as an interrupted copy in place would.

**Right answer.** A refusal, since nobody saved that checkpoint, and a restart from it won't finish like a run that was left going (rule 2). README.md says that spliced frames are refused, and codec/frames.stet that a frame from another checkpoint is caught. With the plain state "step 121", both are refused with `bad_checksum`.

**What it did.** It succeeded, with one step's state and the other's temperature: "step 121" with 1031 in the first case, and "step 131" with 1021 in the second. `unpack`, `list` and `select` accept the second file too. Of the 118 joins at multiples of 4,096 bytes, 117 gave that wrong answer. So they did when the state was a packed grid of one value, or the text followed by `crc.crc64(0, text).le_bytes()`.

It's narrow. In each case the two states had the same length, and the join came before the first value that differed. Replacing a file with `io.save_with`, as README.md does, doesn't make such a join.

### For the owner to decide
- **Should a request round?** This is NOTES.md's open question. Melt saved as the 64-bit 0.1, 1e300 or 1e-300 is refused as `:f32` with `either_width`. So a run that computed a field in 64 bits and then moved it to 32 can't restart with its `:f32` request, though the ticket's "Must hold 1" has no exception. The refusal is also the very one that a plain request gets, "the checkpoint's grid melt has 64-bit values". It doesn't tell someone who has accepted either width that a value would change, or to request `:f64`.
- **Should `max_values` have a default?** Without it, a file of 763 KB, a 32-bit grid of 1000 x 1000 x 500 zeros, made `read` take 2 GB. At that rate some 10 MB would use up most machines' memory, though rule 5 says that no file crashes the reader.

### What else I tried, and found right
- 3,500 drawn mixed checkpoints in built programs, on three and four cores, with AVX-512 and without. They had sides at the edges of vectors, rows and blocks, empty grids, odd names, noise, skewed misses, subnormals and NaNs. Each was saved and read whole and in drawn portions, from sources with tiny and empty chunks, and then cut, flipped, partly zeroed or extended.
- 4,300 answers from those, at both widths and with overlapping ranges, and the refusals, against widening by integers. Also the largest and smallest 32-bit numbers, and doubles just beyond them.
- A separate decoder in Python, with the seven corners written out, on 1.9 million values.
- Empty grids with vast sides, NaNs that were computed, and sixteen callers on parallel cores.
- Time and memory on flat, thin and long grids of twenty million values or more, one value at a time, a million tiny grids, and a state of 200 MB. The slowest was five million requests on one grid, which took 11 s and 1.2 GB.
