// Empty grids among others, empty checkpoints, and empty chunks from a source.

import magma { Checkpoint, Request, Selection, Shape }
import ./helpers/samples { no_points, one_point, step_3, two_points }

// Each grid's name, shape and bit patterns.
const step_3_grids: List<(Text, Shape, List<u64>)> = [
  ("a", no_points, []),
  ("", two_points, [F64(1.5).bits(), 1 << 63]),
  ("b", no_points, []),
  ("c", no_points, []),
  ("température", one_point, [F64(900).bits()]),
  ("d", no_points, []),
]

fn check_step_3_grids(take checkpoint: Checkpoint<F64>) {
  expect checkpoint.header.state == "step 3".bytes
  for (name, shape, patterns) in step_3_grids {
    expect checkpoint.take_grid(name, shape).map(value => value.bits()) == patterns
  }
}

const requests: List<Request> = [
  Request { name: "d", shape: no_points, value_type: :f64 },
  Request { name: "température", shape: one_point, value_type: :f64 },
]

fn check_step_3_answers(take selection: Selection) {
  expect selection.take_answer<F64>(0).is_empty()
  expect selection.take_answer<F64>(1) == [900.0]
}

test "empty grids take no blocks, and don't move the others" {
  bytes = step_3()
  expect bytes.size == 228
  expect magma.list_packed(bytes).grids.map(grid => grid.stored_size) == [0, 74, 0, 0, 74, 0]

  check_step_3_grids(magma.unpack<F64>(bytes))
  var mixed = magma.unpack_mixed(bytes, _ => :floats)
  for (name, shape, patterns) in step_3_grids {
    expect mixed.take_grid<F64>(name, shape).map(value => value.bits()) == patterns
  }

  check_step_3_answers(magma.select_packed(bytes, requests))
}

// Each byte comes by itself, with an empty chunk before it. So does the end.
fn stuttered(bytes: [u8]) -> Deque<List<u8>> {
  var chunks = Deque<List<u8>>()
  for byte in bytes {
    chunks.push_back([])
    chunks.push_back([byte])
  }

  chunks.push_back([])
  chunks
}

test "an empty chunk isn't the end of a source" {
  bytes = step_3()
  var chunks = stuttered(bytes)
  checkpoint = magma.read<F64>(() => chunks.pop_front())
  expect checkpoint.header == magma.unpack<F64>(bytes).header
  check_step_3_grids(checkpoint)

  chunks = stuttered(bytes)
  expect magma.list(() => chunks.pop_front()) == magma.list_packed(bytes)

  chunks = stuttered(bytes)
  check_step_3_answers(magma.select(() => chunks.pop_front(), requests))

  chunks = stuttered(bytes + [0])
  expect magma.list(() => chunks.pop_front()) fails :trailing_bytes(228)
}

test "a checkpoint of no grids still has a width" {
  bytes = magma.pack<F32>([])
  expect bytes.size == 34 and bytes != magma.pack_mixed([])
  expect magma.unpack<F32>(bytes).header.grids.is_empty()
  expect magma.unpack_mixed(bytes, _ => :floats).header.grids.is_empty()
  expect magma.list_packed(bytes).grids.is_empty()
  expect magma.unpack<F64>(bytes) fails :wrong_precision(:single)
}
