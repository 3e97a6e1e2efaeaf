# Notes

## Open questions
- **Not-a-number patterns and Stet's floats.** SPEC.md wants every NaN pattern back, but an F64 or an F32 in Stet has only one NaN: the language drops the sign and the payload. So the package also takes grids as bit patterns (u64 or u32), and that's how a caller keeps NaN patterns. Reading such a NaN as a float is refused, since it would change.
- **Two planes, when planes are small.** SPEC.md asks for about two planes of working memory. The package keeps at most one, but its cores' buffers take 2 to 5 MB whatever the plane's size. For planes of 256 x 256 F64s, that's four to ten planes in all. Restoring rows of a few thousand values takes up to 8 MB. I took the rule to be about how memory grows, since the tuning ticket puts time first. Smaller batches, in writer.stet and reader.stet, would trade speed for that memory.
- **Should `read_with` be told which grids to expect?** It hands over the header, and leaves the caller to check it. One who doesn't can fill a temperature from a pressure, or from a grid of another shape, and the call succeeds. It could take the expected grids and refuse others, as `take_grid` does, but that would change its callers.
- **Should a header have a limit?** `max_values` only counts values, so a sound file of 20 MB that lists two million empty grids takes 340 MB to read, whatever that limit is. SPEC.md doesn't speak of hostile files. A `max_header_bytes` would bound it.

## Rules that must always hold
1. Every value comes back with the bits it went in with, even a negative zero, an infinity or a NaN pattern.
2. A simulation that is stopped and restored finishes identical to one left running.
3. A checkpoint that is cut short or fails its checksum is refused, and I'm never handed a value from the damaged part.
4. A checkpoint that I saved on one machine restores on any other, and with any later version of the package.
5. No file, however mangled, crashes the program that reads it.
6. Twenty million values pack or unpack in a few seconds, in about two planes of working memory.
7. A smooth field shrinks, and pure noise grows only slightly.

## Other rules
- A checkpoint holds any number of grids, each with its own name and shape. They're all 32-bit or all 64-bit, and reading them at the other width is refused.
- Floats and their bit patterns make the same checkpoint, so either can read what the other wrote.
- Two grids can't share a name. A grid may be empty, and so may a checkpoint.
- `take_grid` gives each grid once, and refuses if its shape isn't the one that the caller expects.
- Bytes after the end of a checkpoint are refused.
- A source has to end with none. An empty chunk isn't an end, so the reader asks again, for as long as it gets those.
- `read_with` may hand over values from the sound part of a checkpoint before it meets the damage and fails. It checks to the end even if the caller stops reading early.
- Once a call inside `write_with` or `read_with` has failed, the whole call fails, even if the caller catches that failure.
- There's no limit on how much a checkpoint may unpack to, unless the caller passes `max_values`.
- `read` and `unpack` don't take a header's word for a grid's size. They start with room for at most 65,536 of its values, and make four times as much each time that it has been filled with values that passed their checksums.
- A caller's own `Sample` type can't use ports in its conversions, which run on other cores. If it's a single, the low half of its word has to be zero, or writing it panics.
- A block costs about 70 bytes, and each grid starts a new one, so a grid of a few values grows.
