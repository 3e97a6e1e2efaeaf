// What a caller can ask a checkpoint for, and whether that fits it.

import ./answering { Answer }
import ./header { MixedGridInfo }
import ./refusal { GridMisuse, Refusal, WidthRefusal }
import ./shape { Shape }
import ./typed { ValueType }

// `shape` is what the whole grid is expected to have. With no `planes`, it asks for all of them.
pub data Request { name: Text, shape: Shape, value_type: ValueType, planes: Planes? = none }

// The same, but a request for floats can accept a grid that was saved at `either_width`. Its values
// are converted, and never rounded. This isn't a field of Request, since a new one would stop a
// caller's pattern from compiling.
pub data FlexibleRequest {
  name: Text,
  shape: Shape,
  value_type: ValueType,
  planes: Planes? = none,
  either_width: Bool = false,
}

// The planes from z = `start` up to z = `end`, which is left out. They're counted from zero.
pub data Planes { start: Int, end: Int }

// The package only works on flexible requests. It converts a plain one as it comes to it, so that
// it never holds a second list of them.
pub trait AnyRequest { as_flexible(self) -> FlexibleRequest uses nothing }

pub Request is AnyRequest {
  fn as_flexible(self) -> FlexibleRequest {
    FlexibleRequest { name: @name, shape: @shape, value_type: @value_type, planes: @planes }
  }
}

pub FlexibleRequest is AnyRequest {
  fn as_flexible(self) -> FlexibleRequest { self }
}

// The answers that are waiting for their grids.
pub type Pending {
  by_grid: Map<Text, List<Answer>> = Map(),
  // How many values each request is for.
  pub readonly counts: List<Size> = [],
}
  claim every _, answers in @by_grid {
    every answer in answers { answer.has_reached(0) }
  }

// Fails at the first request that has a bad range of planes.
pub fn Pending.of(requests: [any AnyRequest]) -> Pending fails GridMisuse {
  var pending = Pending {}
  for index, request in requests { pending.add(index, request.as_flexible()) }
  pending
}

fn Pending.add(edit self, index: Size, request: FlexibleRequest) fails GridMisuse {
  answer = empty_answer(index, request)
  @counts.push(answer.end - answer.start)
  @by_grid.get_or_insert(request.name, []).push(answer)
}

// Fails at the first of its requests that doesn't fit these grids.
pub fn Pending.check_fits(self, requests: [any AnyRequest], grids: [MixedGridInfo])
    fails Refusal | WidthRefusal {
  found = Map.of(grids.filter(grid => @by_grid.has(grid.name)), grid => (grid.name, grid))
  for given in requests {
    request = given.as_flexible()
    check_fit(request, found.get(request.name))
  }
}

// Moves out the answers that are waiting for this grid.
pub fn Pending.take_for(edit self, name: Str) -> List<Answer> {
  claim every answer in result { answer.has_reached(0) }

  @by_grid.swap_remove(name) else []
}

// Fails unless the request fits `found`, which is the checkpoint's grid of that name.
fn check_fit(request: FlexibleRequest, found: MixedGridInfo?) fails Refusal | WidthRefusal {
  claim succeeds
    == (found is some(grid)
      and grid.shape == request.shape
      and (grid.precision == request.value_type.precision
        or request.either_width and request.value_type is :f64 | :f32))

  grid = found else fail Refusal.no_such_grid(request.name)
  if grid.shape != request.shape { fail Refusal.wrong_shape(request.name, grid.shape) }
  takes_either = request.either_width and request.value_type is :f64 | :f32
  if grid.precision != request.value_type.precision and not takes_either {
    fail WidthRefusal { name: request.name, found: grid.precision }
  }
}

// Returns an answer that has none of its values yet.
fn empty_answer(index: Size, request: FlexibleRequest) -> Answer fails GridMisuse {
  spec first = request.planes?.start else 0
  spec last = request.planes?.end else request.shape.nz

  claim succeeds == (0 <= first <= last <= request.shape.nz)
  claim if succeeds {
    result.start == first * request.shape.plane_size()
      and result.end == last * request.shape.plane_size() <= request.shape.size()
      and result.has_reached(0)
  }

  planes = request.planes else Planes { start: 0, end: request.shape.nz }
  if not (0 <= planes.start <= planes.end <= request.shape.nz) {
    fail GridMisuse.bad_planes(request.name)
  }

  plane_size = request.shape.plane_size()
  Answer.new(index, planes.start * plane_size, planes.end * plane_size, request.value_type)
}
