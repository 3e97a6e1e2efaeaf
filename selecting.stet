// Restores only the planes that are asked for.

part of magma

pub type Request = requesting.Request
pub type FlexibleRequest = requesting.FlexibleRequest
pub type Planes = requesting.Planes
pub type ValueType = typed.ValueType

// The answers to all of a caller's requests, from a checkpoint that was found whole.
pub type Selection { pub readonly header: MixedHeader, answers: Map<Size, Restored?> }

// Moves out the answer to the request at `index`, so each can be taken once. The type has to be the
// one that was requested.
pub fn Selection.take_answer<T: Restorable>(edit self, index: Size) -> List<T> fails GridMisuse {
  edit held = @answers.get(index) else fail GridMisuse.no_such_answer(index)
  T.take_restored(edit held) else fail GridMisuse.no_such_answer(index)
}

// Answers every request in one pass over any checkpoint, or none of them. They may come in any
// order, and overlap. `max_values` is the most that their answers together may have.
//
//     slab = Request { name: "melt", shape, value_type: :f32, planes: Planes { start: 8, end: 10 } }
//     var selection = magma.select(() => file.next(), [slab])
//     melt = selection.take_answer<F32>(0)
pub fn select<E>(
  source: fn() -> List<u8>? fails E,
  requests: [Request],
  max_values: Size = system.default_decode_limit,
) -> Selection fails E | Refusal | WidthRefusal | GridMisuse {
  select_all<Request, E>(none, source, requests, max_values)
}

// Like `select`, for a checkpoint that's in memory.
pub fn select_packed(
  bytes: [u8],
  requests: [Request],
  max_values: Size = system.default_decode_limit,
) -> Selection fails Refusal | WidthRefusal | GridMisuse {
  select_all(bytes, () => none, requests, max_values)
}

// Like `select`, but each request for floats can accept a grid that was saved at either width. The
// header still gives the saved widths. Nothing is rounded, so if planes that are requested as F32s
// have a value that only an F64 can hold, it fails with a WidthRefusal.
//
//     request = FlexibleRequest { name: "melt", shape, value_type: :f32, either_width: true }
//     var selection = magma.select_flexible(() => file.next(), [request])
//     melt = selection.take_answer<F32>(0)
pub fn select_flexible<E>(
  source: fn() -> List<u8>? fails E,
  requests: [FlexibleRequest],
  max_values: Size = system.default_decode_limit,
) -> Selection fails E | Refusal | WidthRefusal | GridMisuse {
  select_all<FlexibleRequest, E>(none, source, requests, max_values)
}

// Like `select_flexible`, for a checkpoint that's in memory.
pub fn select_flexible_packed(
  bytes: [u8],
  requests: [FlexibleRequest],
  max_values: Size = system.default_decode_limit,
) -> Selection fails Refusal | WidthRefusal | GridMisuse {
  select_all(bytes, () => none, requests, max_values)
}

fn select_all<R: AnyRequest, E>(
  whole: [u8]?,
  source: fn() -> List<u8>? fails E,
  requests: [R],
  max_values: Size,
) -> Selection fails E | Refusal | WidthRefusal | GridMisuse {
  var pending = Pending.of(requests)
  var (reader, contents) = Reader.start(source, whole)
  pending.check_fits(requests, contents.grids)
  check_limit(pending.counts, max_values)

  var answers = Map<Size, Restored?>()
  answers.reserve(requests.size)
  for grid in contents.grids {
    // Each grid is read to its end, however few of its planes are wanted.
    invariant reader.is_between_grids() and reader.input.input.whole == whole

    var wanted = pending.take_for(grid.name)
    reader.select_from_grid(grid, edit wanted, source)
    for answer in take wanted { answers[answer.index] = take answer.values }
  }

  reader.finish(source)
  Selection { header: contents, answers }
}
