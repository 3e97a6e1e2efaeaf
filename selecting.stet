// Restores only the planes that are asked for.

part of magma

pub type Request = requesting.Request
pub type FlexibleRequest = requesting.FlexibleRequest
pub type Planes = requesting.Planes
pub type ValueType = typed.ValueType

// The answers to all of a caller's requests, from a checkpoint that was found whole.
pub type Selection { pub readonly header: MixedHeader, answers: Map<Size, Restored?> }

// Moves out the answer to the request at `index`, so each can be taken once. The type has to be the
// one that was requested.
pub fn Selection.take_answer<T: Restorable>(edit self, index: Size) -> List<T> fails GridMisuse {
  edit held = @answers.get(index) else fail GridMisuse.no_such_answer(index)
  T.take_restored(edit held) else fail GridMisuse.no_such_answer(index)
}

// Answers every request in one pass over any checkpoint, or none of them. They may come in any
// order, and overlap. `max_values` is the most that their answers together may have.
//
//     slab = Request { name: "melt", shape, value_type: :f32, planes: Planes { start: 8, end: 10 } }
//     var selection = magma.select(() => file.next(), [slab])
//     melt = selection.take_answer<F32>(0)
pub fn select<E>(
  source: fn() -> List<u8>? fails E,
  requests: [Request],
  max_values: Size = system.default_decode_limit,
) -> Selection fails E | Refusal | WidthRefusal | GridMisuse {
  select_all<E>(none, source, requests, Set(), max_values)
}

// Like `select`, for a checkpoint that's in memory.
pub fn select_packed(
  bytes: [u8],
  requests: [Request],
  max_values: Size = system.default_decode_limit,
) -> Selection fails Refusal | WidthRefusal | GridMisuse {
  select_all(bytes, () => none, requests, Set(), max_values)
}

// Like `select`, but each request for floats can accept a grid that was saved at either width. The
// header still gives the saved widths. Nothing is rounded, so if planes that are requested as F32s
// have a value that only an F64 can hold, it fails with a WidthRefusal.
//
//     request = FlexibleRequest { name: "melt", shape, value_type: :f32, either_width: true }
//     var selection = magma.select_flexible(() => file.next(), [request])
//     melt = selection.take_answer<F32>(0)
pub fn select_flexible<E>(
  source: fn() -> List<u8>? fails E,
  requests: [FlexibleRequest],
  max_values: Size = system.default_decode_limit,
) -> Selection fails E | Refusal | WidthRefusal | GridMisuse {
  (plain, flexible) = requesting.split(requests)
  select_all<E>(none, source, plain, flexible, max_values)
}

// Like `select_flexible`, for a checkpoint that's in memory.
pub fn select_flexible_packed(
  bytes: [u8],
  requests: [FlexibleRequest],
  max_values: Size = system.default_decode_limit,
) -> Selection fails Refusal | WidthRefusal | GridMisuse {
  (plain, flexible) = requesting.split(requests)
  select_all(bytes, () => none, plain, flexible, max_values)
}

// `flexible` has the indexes of the requests that accept either width.
fn select_all<E>(
  whole: [u8]?,
  source: fn() -> List<u8>? fails E,
  requests: [Request],
  flexible: Set<Size>,
  max_values: Size,
) -> Selection fails E | Refusal | WidthRefusal | GridMisuse {
  var by_grid = Map<Text, List<Answer>>(), counts = List<Size>()
  for index, request in requests {
    invariant every _, listed in by_grid {
      every answer in listed { answer.has_reached(0) }
    }

    answer = requesting.empty_answer(index, request)
    counts.push(answer.end - answer.start)
    by_grid.get_or_insert(request.name, []).push(answer)
  }

  var (reader, contents) = Reader.start(source, whole)
  found = Map.of(contents.grids.filter(grid => by_grid.has(grid.name)), grid => (grid.name, grid))
  for index, request in requests {
    requesting.check_fit(request, flexible.has(index), found.get(request.name))
  }

  check_limit(counts, max_values)

  var answers = Map<Size, Restored?>()
  for grid in contents.grids {
    invariant reader.is_between_grids() and reader.input.input.whole == whole
    invariant every _, listed in by_grid {
      every answer in listed { answer.has_reached(0) }
    }

    var wanted = by_grid.swap_remove(grid.name) else []
    reader.select_from_grid(grid, edit wanted, source)
    for answer in take wanted { answers[answer.index] = take answer.values }
  }

  reader.finish(source)
  Selection { header: contents, answers }
}
