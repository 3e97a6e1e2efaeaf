# Notes

## Rules that must always hold
1. Every value comes back with the bits it went in with, even a negative zero, an infinity or a NaN pattern.
2. A simulation that is stopped and restored finishes identical to one left running.
3. A checkpoint that is cut short or fails its checksum is refused, and I'm never handed a value from the damaged part.
4. A checkpoint that I saved on one machine restores on any other, and with any later version of the package.
5. No file, however mangled, crashes the program that reads it. My own type of value is only asked for values that the file holds, and what it does with one that it rejects is its own business.
6. Twenty million values pack or unpack in a few seconds, in about two planes of working memory.
7. A smooth field shrinks, and pure noise grows only slightly.
8. The planes I ask for come back with exactly the bits I saved, whatever else the checkpoint holds and whatever else I ask for. If I accept the other width, they're exactly the same values, which convert back to those bits.
9. Listing and selecting refuse a checkpoint that's cut short, fails a checksum or has bytes after its end, even in a part I didn't ask for.
10. Besides its answers, the header and the fixed buffers, selecting takes about two planes of memory, however large the checkpoint is and however deep my planes lie.
11. One restart, with the same requests, works on my checkpoints from before and after a field changed its width, so long as the width that I request can hold its values.
12. A request that doesn't accept either width gets the answer or the refusal that it always did, and as fast.
13. Programs that use the package go on compiling. So the existing kinds of failure get no new cases, and nor do the other public variants, and a record that callers can take apart gets no new fields.
14. A restart gets the state and the grids of one single save, or a refusal. Only a join of two saves in format version 1 is let off, since those all have to restore.

## Other rules
- A checkpoint holds any number of grids, each with its own name, shape and width, even if it's empty.
- The same grids and state give the same bytes, on any machine and however they're saved.
- `read`, `unpack` and `read_with` refuse a checkpoint that has any grid of the other width, before they hand over a value. That refusal's message names the other width, and also points to `read_mixed`.
- A portion with any value at another width than its grid's is a misuse when saving, and is refused when restoring. None of it is used. One grid's portions can be floats and bit patterns by turns.
- A mixed save of no grids at all makes a 64-bit checkpoint.
- Floats and their bit patterns make the same checkpoint, so either can read what the other wrote.
- Two grids can't share a name. A grid may be empty, and so may a checkpoint.
- `take_grid` gives each grid once, and refuses if its shape isn't the one that the caller expects.
- Bytes after the end of a checkpoint are refused.
- A source has to end with none. An empty chunk isn't an end, so the reader asks again, for as long as it gets those.
- `read_with` leaves checking the header to its caller.
- `read_with` may hand over values from the sound part of a checkpoint before it meets the damage and fails. It checks to the end even if the caller stops reading early.
- Once a call inside `write_with`, `read_with` or their mixed versions has failed, the whole call fails, even if the caller catches that failure.
- There's no limit on how much a checkpoint may unpack to, unless the caller passes `max_values`. It has no default, since a large sound checkpoint has to restore. A header has no limit at all.
- `read` and `unpack` don't take a header's word for a grid's size. They start with room for at most 65,536 of its values, and make four times as much each time that it has been filled with values that passed their checksums.
- A caller's own `Sample` type can't use ports in its conversions, which run on other cores. If it's a single, the low half of its word has to be zero, or writing it panics. Mixed saves, `read_mixed` and selections only take the package's four types.
- A block costs about 70 bytes, and each grid starts a new one, so a grid of a few values grows.
- The cores' fixed buffers don't count toward the two planes of memory. They don't grow with a grid's depth, or with the number of grids.
- A grid's stored size is the bytes of its blocks, with their framing. Listing decodes no values.
- Requests may come in any order, mix types, repeat a grid and overlap. The caller gets every answer or none.
- A range of planes that runs backwards, starts below zero or goes past the expected shape is a misuse, before anything is read. An empty range gives no values, but its request is still checked.
- Before any value is decoded, the first request that doesn't fit is refused by its grid's name: for a missing grid, else another shape, else another width. A request for floats that accepts either width fits both, and one for bit patterns only ever fits the grid's own.
- A `WidthRefusal` of a 64-bit grid says that values are never rounded, and points to requesting 64 bits, whether or not the request accepts either width.
- A NaN pattern that a float can't hold only refuses a selection if it's in planes that were requested as floats. That holds at either width, and the one NaN that a float can hold becomes the other width's.
- A request never rounds. A 64-bit value that no 32-bit float equals, because it's too precise, too large or too small, only refuses a selection if it's in planes that were requested as 32-bit floats. If an answer meets both that and such a NaN, the first of them decides the refusal.
- A selection's `max_values` counts the values requested, summed over the requests. It's checked once they've all been found to fit.
- Grids that nobody requested, and blocks after a grid's last requested plane, are checksummed but not decoded.
- `take_answer` gives each answer once, and only as the type that was requested.
- Once an answer's first values have passed their checksums, it reserves room for up to 16 million, and then grows as a grid does in `read`.
