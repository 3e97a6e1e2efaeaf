// The outer layer of a checkpoint, which detects damage before anything else reads the bytes.
//
// A checkpoint is the seven bytes "MAGMACP", a version byte, and then frames:
//
//   8 bytes   the size of the payload
//   8 bytes   a checksum
//   payload
//   8 bytes   a checksum
//
// Numbers are little-endian. Each checksum covers all the sizes and payloads so far, in the way
// that checksum.stet gives for that version.
//
// The size has a checksum of its own, so that a damaged one is never used to wait for more input.

part proofs/frames

import ./checksum { Version }
import ./input { Input }
import ./refusal { Refusal }

const magic = "MAGMACP"

const checksum_size = 8
const head_size = 8 + checksum_size

// The core that made the bytes can work out their digest too.
pub data Payload { bytes: [u8], digest: u64 }

pub fn Payload.of(bytes: [u8]) -> Payload { Payload { bytes, digest: checksum.digest(bytes) } }

pub type Writer { checksum: u64 }

// Sends the bytes that begin a checkpoint.
pub fn Writer.start<E>(add: fn([u8]) fails E) -> Writer fails E {
  add(concat([magic, [checksum.latest]]))
  Writer { checksum: 0 }
}

pub fn Writer.put<E>(edit self, payload: Payload, add: fn([u8]) fails E) fails E {
  var head = [u8(0); head_size]
  head.store_le64(0, u64(payload.bytes.size))
  @checksum = checksum.after(checksum.latest, @checksum, head[..8])
  head.store_le64(8, @checksum)
  @checksum = checksum.chained(@checksum, payload.digest)
  add(head)
  add(payload.bytes)
  add(@checksum.le_bytes())
}

// The checksum that ends just before `offset`, where a frame begins.
spec fn checksum_before(bytes: [u8], offset: Int) -> u64 {
  if 8 < offset <= bytes.size { bytes.load_le64(offset - 8) } else { 0 }
}

// The checksum at `end` is there, and follows from `so_far` and the bytes since `start`.
spec fn checks_out(bytes: [u8], start: Int, end: Int, so_far: u64) -> Bool {
  0 <= start <= end <= bytes.size - 8
    and bytes.load_le64(end) == checksum.expected(bytes[magic.size], so_far, bytes[start..end])
}

// A whole frame goes from `start` to `end`, and its size has passed its checksum.
pub spec fn is_frame(bytes: [u8], start: Int, end: Int) -> Bool {
  checks_out(bytes, start, start + 8, checksum_before(bytes, start))
    and end == start + 24 + Int(bytes.load_le64(start))
    and end <= bytes.size
}

// So has its payload.
pub spec fn is_sound(bytes: [u8], start: Int, end: Int) -> Bool {
  opaque

  is_frame(bytes, start, end) and checks_out(bytes, start + 16, end - 8, bytes.load_le64(start + 8))
}

// Where the first `count` frames end, if they're all sound.
pub spec fn sound_end(bytes: [u8], count: Int) -> Int? {
  opaque

  claim if result is some(end) { end >= 8 + 24 * count }

  if count <= 0 { return 8 }
  start = try sound_end(bytes, count - 1)
  if not (0 <= start <= bytes.size - 8) { return none }
  end = start + 24 + Int(bytes.load_le64(start))
  if is_sound(bytes, start, end) { end } else { none }
}

// The payload of the frame `index`, if it's sound and so are all those before it.
pub spec fn payload_of(bytes: [u8], index: Int) -> [u8]? {
  opaque

  (start, end) = (try sound_end(bytes, index), try sound_end(bytes, index + 1))
  if 0 <= start and start + 24 <= end <= bytes.size { bytes[start + 16..end - 8] } else { none }
}

pub unique type Reader {
  pub readonly input: Input,
  version: Version,
  // Where the next frame begins.
  pub readonly offset: Size,
  // The last checksum in the input before that.
  checksum: u64 = 0,
  // How many frames have been found sound, with none left out, where they end, and the input then.
  pub readonly passed: ProofOnly<Size> = proof_only(0),
  pub readonly passed_to: ProofOnly<Size> = proof_only(8),
  pub readonly checked: ProofOnly<List<u8>> = proof_only([]),
}
  claim @checked.is_prefix_of(@input.arrived) and sound_end(@checked, @passed) == @passed_to
  claim @input.held_from <= @offset and 8 <= @offset <= @input.size
  claim @version == @input.arrived[magic.size]
    and @checksum == checksum_before(@input.arrived, @offset)

// A frame that has arrived, and whose size has passed its checksum. `so_far` is that checksum.
pub type Frame { pub readonly offset: Size, pub readonly size: Size, pub readonly so_far: u64 }
  where offset + head_size + size + checksum_size <= 1 << 56

pub spec fn Frame.end(self) -> Int { @offset + head_size + @size + checksum_size }

pub spec fn Frame.payload(self, bytes: [u8]) -> [u8] {
  if @end() <= bytes.size { bytes[@offset + head_size..@offset + head_size + @size] } else { [] }
}

pub spec fn Frame.is_in(self, bytes: [u8]) -> Bool {
  opaque

  is_frame(bytes, @offset, @end()) and @so_far == bytes.load_le64(@offset + 8)
}

// The frame was found in this input, and hasn't been released.
pub spec fn Reader.holds(self, frame: Frame) -> Bool {
  @input.held_from <= frame.offset and frame.is_in(@input.arrived)
}

// Reads the bytes that begin a checkpoint. It's either all in `whole`, or all to come from
// `source`.
pub fn Reader.start<E>(source: fn() -> List<u8>? fails E, whole: [u8]? = none) -> Reader
    fails E | Refusal {
  claim if succeeds {
    result.offset == result.passed_to == 8 and result.passed == 0 and result.input.whole == whole
  }

  var input = Input.of(whole)
  _ = input.fill(magic.size + 1, source)
  first = input.lend(0, min(input.size, magic.size + 1), bytes => bytes.list())
  if not magic.bytes.starts_with(first.first_items(magic.size)) { fail Refusal.not_a_checkpoint }
  found = first.get(magic.size) else fail Refusal.cut_short
  version = Version.of(found) else fail Refusal.unknown_version(found)
  Reader { input, version, offset: magic.size + 1 }
}

// Moves past the next frame, and leaves its payload for `open` to check. Several can be found
// before any is opened. If one of them is damaged, so may the later ones seem to be.
pub fn Reader.find<E>(edit self, source: fn() -> List<u8>? fails E) -> Frame fails E | Refusal {
  claim (old @input.arrived).is_prefix_of(@input.arrived)
  claim @input.whole == old @input.whole and @input.held_from == old @input.held_from
  claim if fails { @offset == old @offset }
  claim if succeeds {
    result.offset == old @offset and result.end() == @offset and @holds(result)
  }

  offset = @offset
  if not @input.fill(offset + head_size, source) { fail Refusal.cut_short }
  (stated_size, so_far) = @input.lend(offset, head_size, head => {
    (head.load_le64(0), verify(@version, head, 8, @checksum, offset))
  })

  // No input is as long as a size that doesn't fit.
  size = Size.of(stated_size) else fail Refusal.cut_short
  end = offset + head_size + size + checksum_size
  if not @input.fill(end, source) { fail Refusal.cut_short }
  @checksum = @input.lend(end - checksum_size, checksum_size, bytes => bytes.load_le64(0))
  @offset = end
  Frame { offset, size, so_far }
}

// Finds `count` frames. If it fails, `found` has those from before that.
pub fn Reader.find_several<E>(
  edit self,
  count: Size,
  edit found: List<Frame>,
  source: fn() -> List<u8>? fails E,
) fails E | Refusal {
  proved require found.is_empty()
  claim (old @input.arrived).is_prefix_of(@input.arrived) and @input.whole == old @input.whole
  claim found.size <= count and if succeeds { found.size == count }
  claim are_in_a_row(found, old @offset, @offset) and every frame in found { @holds(frame) }

  for k in 0..count {
    invariant found.size == k and are_in_a_row(found, old @offset, @offset)

    spec before = @input.arrived
    frame = @find(source) catch failure {
      proof found_stay(before, @input.arrived, found)
      fail failure
    }

    proof found_stay(before, @input.arrived, found)
    found.push(frame)
  }
}

// Lends a frame's payload, once it has passed its checksum.
pub inline fn Reader.open<R: Owned>(self, frame: Frame, use: fn([u8]) -> R) -> R fails Refusal {
  proved require @holds(frame)
  claim succeeds == is_sound(@input.arrived, frame.offset, frame.end())

  @input.lend(frame.offset + head_size, frame.size + checksum_size, bytes => {
    _ = verify(@version, bytes, frame.size, frame.so_far, frame.offset)
    use(bytes[..frame.size])
  })
}

// Each of these frames begins where the last one ends, and they go from `start` to `end`.
pub spec fn are_in_a_row(found: [Frame], start: Int, end: Int) -> Bool {
  (if found.is_empty() { end } else { found[0].offset }) == start and every k, frame in found {
    frame.end() == if k + 1 < found.size { found[k + 1].offset } else { end }
  }
}

// Notes, for the proofs, that the next frame has been found sound.
pub fn Reader.pass(edit self, frame: Frame) {
  proved require frame.offset == @passed_to and is_sound(@input.arrived, frame.offset, frame.end())
  claim @passed == old @passed + 1 and @passed_to == frame.end() and @checked == @input.arrived

  proof frames_stay(@checked, @input.arrived, @passed)
  @checked = proof_only(@input.arrived)
  @passed = proof_only(@passed + 1)
  @passed_to = proof_only(frame.end())
}

// Lets go of the frames that have been found, which can't be opened after this.
pub fn Reader.release(edit self) {
  claim @input.arrived == old @input.arrived and @input.whole == old @input.whole

  @input.release(@offset)
}

// Returns the next frame's payload, once it has passed its checksum.
pub fn Reader.next<E>(edit self, source: fn() -> List<u8>? fails E) -> List<u8> fails E | Refusal {
  proved require @passed_to == @offset
  claim @input.whole == old @input.whole
  claim if succeeds { @passed == old @passed + 1 and @passed_to == @offset }

  frame = @find(source)
  payload = @open(frame, bytes => bytes.list())
  @pass(frame)
  @release()
  payload
}

// Moves past `count` frames, each once it has passed its checksums.
pub fn Reader.skip<E>(edit self, count: Size, source: fn() -> List<u8>? fails E) fails E | Refusal {
  proved require @passed_to == @offset
  claim @input.whole == old @input.whole and @offset >= old @offset
  claim (old @input.arrived).is_prefix_of(@input.arrived)
  claim if succeeds { @passed == old @passed + count and @passed_to == @offset }

  for k in 0..count {
    invariant @passed == old @passed + k and @passed_to == @offset

    frame = @find(source)
    @open(frame, _ => {})
    @pass(frame)
    @release()
  }
}

// Fails unless the input ends here.
pub fn Reader.finish<E>(edit self, source: fn() -> List<u8>? fails E) fails E | Refusal {
  proved require @passed_to == @offset
  claim @input.whole == old @input.whole
  claim if succeeds { sound_end(@input.arrived, @passed) == @input.size }

  if @input.fill(@offset + 1, source) { fail Refusal.trailing_bytes(@offset) }
}

// Checks the first `size` bytes against the checksum that follows them, and returns that checksum.
fn verify(version: Version, bytes: [u8], size: Size, so_far: u64, frame_offset: Size) -> u64
    fails Refusal {
  claim succeeds
    == (bytes.size >= size + checksum_size
      and bytes.load_le64(size) == checksum.expected(version, so_far, bytes[..size]))
  claim if succeeds { result == checksum.expected(version, so_far, bytes[..size]) }

  stored = bytes.le64(size) else fail Refusal.cut_short
  if checksum.after(version, so_far, bytes[..size]) != stored {
    fail Refusal.bad_checksum(frame_offset)
  }

  stored
}
