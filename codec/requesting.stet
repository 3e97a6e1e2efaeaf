// What a caller can ask a checkpoint for, and whether that fits it.

import ./answering { Answer }
import ./header { MixedGridInfo }
import ./refusal { GridMisuse, Refusal, WidthRefusal }
import ./shape { Shape }
import ./typed { ValueType }

// `shape` is what the whole grid is expected to have. With no `planes`, it asks for all of them.
pub data Request { name: Text, shape: Shape, value_type: ValueType, planes: Planes? = none }

// The same, but a request for floats can accept a grid that was saved at `either_width`. Its values
// are converted, and never rounded. This isn't a field of Request, since a new one would stop a
// caller's pattern from compiling.
pub data FlexibleRequest {
  name: Text,
  shape: Shape,
  value_type: ValueType,
  planes: Planes? = none,
  either_width: Bool = false,
}

// Returns the plain requests, and the indexes of those that accept either width.
pub fn split(requests: [FlexibleRequest]) -> (List<Request>, Set<Size>) {
  var plain = List<Request>(), flexible = Set<Size>()
  for index, FlexibleRequest { name, shape, value_type, planes, either_width } in requests {
    plain.push(Request { name, shape, value_type, planes })
    if either_width { flexible.add(index) }
  }

  (plain, flexible)
}

// The planes from z = `start` up to z = `end`, which is left out. They're counted from zero.
pub data Planes { start: Int, end: Int }

// Fails unless the request fits `found`, which is the checkpoint's grid of that name.
pub fn check_fit(request: Request, either_width: Bool, found: MixedGridInfo?)
    fails Refusal | WidthRefusal {
  claim succeeds
    == (found is some(grid)
      and grid.shape == request.shape
      and (grid.precision == request.value_type.precision
        or either_width and request.value_type is :f64 | :f32))

  grid = found else fail Refusal.no_such_grid(request.name)
  if grid.shape != request.shape { fail Refusal.wrong_shape(request.name, grid.shape) }
  takes_either = either_width and request.value_type is :f64 | :f32
  if grid.precision != request.value_type.precision and not takes_either {
    fail WidthRefusal { name: request.name, found: grid.precision }
  }
}

// Returns an answer that has none of its values yet.
pub fn empty_answer(index: Size, request: Request) -> Answer fails GridMisuse {
  spec first = request.planes?.start else 0
  spec last = request.planes?.end else request.shape.nz

  claim succeeds == (0 <= first <= last <= request.shape.nz)
  claim if succeeds {
    result.start == first * request.shape.plane_size()
      and result.end == last * request.shape.plane_size() <= request.shape.size()
      and result.has_reached(0)
  }

  planes = request.planes else Planes { start: 0, end: request.shape.nz }
  if not (0 <= planes.start <= planes.end <= request.shape.nz) {
    fail GridMisuse.bad_planes(request.name)
  }

  plane_size = request.shape.plane_size()
  Answer.new(index, planes.start * plane_size, planes.end * plane_size, request.value_type)
}
