// Claims about the package's calls, for each type of value. Nothing imports this.

import ./codec/input
import ./magma { Misuse, Refusal, Sample }

// No bytes crash `unpack`, or keep it busy for ever.
pub fn unpack_anything(bytes: [u8], max_values: Size) {
  claim never panics

  _ = magma.unpack<F64>(bytes, max_values) catch _ {}
  _ = magma.unpack<F32>(bytes, max_values) catch _ {}
  _ = magma.unpack<u64>(bytes, max_values) catch _ {}
  _ = magma.unpack<u32>(bytes, max_values) catch _ {}
}

// What a source does at one call.
pub type Answer = bytes(List<u8>) | end | failure

data SourceFailed {}

// Nor do they crash `read` or `read_with`, however they arrive, whichever portions are asked for,
// and even if the caller carries on after a failure.
pub fn read_anything(answers: [Answer], max_values: Size, portions: [u32]) {
  claim never panics except [input.too_much_input]

  read_both_ways<F64>(answers, max_values, portions)
  read_both_ways<F32>(answers, max_values, portions)
  read_both_ways<u64>(answers, max_values, portions)
  read_both_ways<u32>(answers, max_values, portions)
}

fn read_both_ways<T: Sample>(answers: [Answer], max_values: Size, portions: [u32]) {
  var first = copy answers, second = copy answers
  _ = magma.read<T>(() => next_answer(edit first), max_values) catch _ {}
  magma.read_with<T>(
    () => next_answer(edit second),
    (_, get) => for size in portions {
      var values = List.filled(size, T.from_word(0))
      get(edit values) catch _ {}
    },
  ) catch _ {}
}

fn next_answer(edit answers: List<Answer>) -> List<u8>? fails SourceFailed {
  match take try answers.pop() {
    :bytes(bytes) => bytes
    :end => none
    :failure => fail SourceFailed {}
  }
}
