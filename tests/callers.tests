// Code that a program written for an earlier release could have. It has to go on compiling, so
// these types can't get new cases, fields or members, and these calls can't get new failures.

import magma {
  Grid, GridInfo, GridMisuse, Header, Misuse, Planes, Refusal, Request, Sample, Selection, Shape,
  WidthRefusal,
}
import streams

fn is_damage(refusal: Refusal) -> Bool {
  match refusal {
    :cut_short | :bad_checksum(_) | :malformed(_) | :trailing_bytes(_) => true
    :not_a_checkpoint | :unknown_version(_) | :wrong_precision(_) | :nan_would_change => false
    :too_large(_) | :no_such_grid(_) | :wrong_shape(_, _) => false
  }
}

fn is_about_one_grid(misuse: Misuse) -> Bool {
  match misuse {
    :repeated_name(_) | :wrong_size(_) => true
    :too_many_values | :too_few_values | :earlier_call_failed => false
  }
}

expect is_damage(:cut_short) and is_about_one_grid(:wrong_size("T"))

data Rock { code: u32 }

Rock is Sample {
  precision = :single
  fn to_word(self) -> u64 { u64(@code) << 32 }
  fn from_word(word: u64) -> Rock { Rock { code: u32(word >> 32) } }
}

fn round_trip(contents: Header, rocks: [Rock]) -> List<Rock> fails Refusal | Misuse {
  Header { grids, state } = contents
  GridInfo { name, shape } = grids[0]
  var out = List<u8>()
  magma.write_with<Rock>(
    contents,
    bytes => out.extend(bytes),
    put => for rock in rocks { put([rock]) },
  )
  expect out == magma.pack([Grid { name, shape, values: rocks }], state)
  var checkpoint = magma.unpack<Rock>(out)
  checkpoint.take_grid(name, shape)
}

test "a caller's own type of value is saved in portions, and comes back" (codes: [u32; 12]) {
  contents = Header { grids: [GridInfo { name: "rock", shape: Shape { nx: 2, ny: 2, nz: 3 } }] }
  rocks = codes.map(code => Rock { code })
  expect contents.repeated_name() is none
  expect round_trip(contents, rocks) == rocks
}

fn is_about_a_request(misuse: GridMisuse) -> Bool {
  match misuse {
    :bad_planes(_) | :no_such_answer(_) => true
    :wrong_width(_) | :wrong_type(_) => false
  }
}

expect is_about_a_request(:bad_planes("T"))

// A pattern with no `..` has to list every field.
fn bytes_requested(request: Request) -> Int {
  Request { name: _, shape, value_type, planes } = request
  Planes { start, end } = (planes else Planes { start: 0, end: shape.nz })
  (end - start) * shape.plane_size() * match value_type {
    :f64 | :u64 => 8
    :f32 | :u32 => 4
  }
}

fn select_or_nothing(bytes: [u8], requests: [Request]) -> Selection
    fails Refusal | WidthRefusal | GridMisuse {
  magma.select_packed(bytes, requests) catch WidthRefusal { name: _, found: _ } {
    var at: Size = 0
    magma.select<Refusal>(() => streams.next_from(bytes, edit at), [])
  }
}

test "a caller takes a request apart, and lists the ways that selecting fails" {
  shape = Shape { nx: 1, ny: 1, nz: 2 }
  request = Request { name: "T", shape, value_type: :f32 }
  expect bytes_requested(request) == 8

  bytes = magma.pack<F64>([Grid { name: "T", shape, values: [1.0, 2.0] }])
  var selection = select_or_nothing(bytes, [request])
  expect selection.take_answer<F32>(0) fails :no_such_answer(0)
}
