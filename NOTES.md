# Notes

## Rules that must always hold
1. Every value comes back with the bits it went in with, even a negative zero, an infinity or a NaN pattern. So do the planes that I select, whatever else the checkpoint holds and whatever else I ask for. If I accept the other width, they're exactly the same values, which convert back to those bits.
2. A simulation that is stopped and restored finishes identical to one left running.
3. A checkpoint that is cut short, fails a checksum or has bytes after its end is refused by restoring, listing and selecting, even if the fault is in a part that I didn't ask for. I'm never handed a value from the damaged part.
4. A restart gets the state and the grids of one single save, or a refusal. Only a join of two saves in format version 1 is let off, since those all have to restore.
5. A checkpoint that I saved on one machine restores on any other, and with any later version of the package.
6. One restart, with the same requests, works on my checkpoints from before and after a field changed its width, so long as the width that I request can hold its values.
7. No file, however mangled, crashes the program that reads it. My own type of value is only asked for values that the file holds, and what it does with one that it rejects is its own business.
8. Twenty million values pack or unpack in a few seconds. Packing, unpacking and selecting take about two planes of memory, however large the checkpoint is and however deep my planes lie. That leaves out what they return, the header and the cores' buffers, which don't grow with a grid's depth or with the number of grids.
9. A smooth field shrinks, and pure noise grows only slightly.
10. Programs that use the package go on compiling. So the existing kinds of failure get no new cases, and nor do the other public variants, and a record that callers can take apart gets no new fields.

## Other rules

### Saving
- A checkpoint holds any number of grids, and two can't share a name. It may have none, and a mixed save of none makes a 64-bit checkpoint. A grid may be empty, and still has its shape and its width.
- The same grids and state give the same bytes, however they're saved. That includes floats and their bit patterns, so either can read what the other wrote.
- A block costs about 70 bytes, and each grid starts a new one, so a grid of a few values grows.

### Restoring
- `read`, `unpack` and `read_with` refuse a checkpoint that has any grid of the other width, before they hand over a value. The message names that width, and points to `read_mixed`.
- `take_grid` gives each grid once, and refuses if its shape isn't the one that the caller expects.
- A source has to end with none. An empty chunk isn't an end.
- `max_values` has no default, since a large sound checkpoint has to restore. A header has no limit at all.

### Passing values in portions
- A portion with any value at another width than its grid's is a misuse when saving, and is refused when restoring. None of it is used. One grid's portions can be floats and bit patterns by turns.
- `read_with` leaves checking the header to its caller. It may hand over values from the sound part of a checkpoint before it meets the damage and fails, and it checks to the end even if the caller stops reading early.
- Once a call inside `write_with`, `read_with` or their mixed versions has failed, the whole call fails, even if the caller catches that failure.

### Listing and selecting
- A grid's stored size is the bytes of its blocks, with their framing.
- Listing checks every checksum and decodes no values. Selecting does the same for grids that nobody requested, and for the blocks after a grid's last requested plane.
- Requests may come in any order, mix types, repeat a grid and overlap. `take_answer` gives each answer once, and only as the type that was requested.
- A range of planes that runs backwards, starts below zero or goes past the expected shape is a misuse, before anything is read. An empty range gives no values, but its request is still checked.
- Before any value is decoded, the first request that doesn't fit is refused by its grid's name: for a missing grid, else another shape, else another width. Once they all fit, `max_values` is checked against the values requested, summed over the requests.
- A NaN that a float can't hold only refuses a selection if it's in planes that were requested as floats, of either width. The one NaN that a float can hold becomes the other width's. If an answer meets both such a NaN and a value that would be rounded, the first of them decides the refusal.
- A `WidthRefusal` of a 64-bit grid says that values are never rounded, and points to requesting 64 bits, whether or not the request accepts either width.

### A caller's own type
- A `Sample` type can't use ports in its conversions, which run on other cores. If it's a single, the low half of its word has to be zero, or writing it panics. Mixed saves, `read_mixed` and selections only take the package's four types.
