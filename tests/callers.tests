// Code that a program from before mixed widths could have. It has to go on compiling, so these
// types can't get new cases, fields or members, and these calls can't get new failures.

import magma { Grid, GridInfo, Header, Misuse, Refusal, Sample, Shape }

fn is_damage(refusal: Refusal) -> Bool {
  match refusal {
    :cut_short | :bad_checksum(_) | :malformed(_) | :trailing_bytes(_) => true
    :not_a_checkpoint | :unknown_version(_) | :wrong_precision(_) | :nan_would_change => false
    :too_large(_) | :no_such_grid(_) | :wrong_shape(_, _) => false
  }
}

fn is_about_one_grid(misuse: Misuse) -> Bool {
  match misuse {
    :repeated_name(_) | :wrong_size(_) => true
    :too_many_values | :too_few_values | :earlier_call_failed => false
  }
}

expect is_damage(:cut_short) and is_about_one_grid(:wrong_size("T"))

data Rock { code: u32 }

Rock is Sample {
  precision = :single
  fn to_word(self) -> u64 { u64(@code) << 32 }
  fn from_word(word: u64) -> Rock { Rock { code: u32(word >> 32) } }
}

fn round_trip(contents: Header, rocks: [Rock]) -> List<Rock> fails Refusal | Misuse {
  Header { grids, state } = contents
  GridInfo { name, shape } = grids[0]
  var out = List<u8>()
  magma.write_with<Rock>(
    contents,
    bytes => out.extend(bytes),
    put => for rock in rocks { put([rock]) },
  )
  expect out == magma.pack([Grid { name, shape, values: rocks }], state)
  var checkpoint = magma.unpack<Rock>(out)
  checkpoint.take_grid(name, shape)
}

test "a caller's own type of value is saved in portions, and comes back" (codes: [u32; 12]) {
  contents = Header { grids: [GridInfo { name: "rock", shape: Shape { nx: 2, ny: 2, nz: 3 } }] }
  rocks = codes.map(code => Rock { code })
  expect contents.repeated_name() is none
  expect round_trip(contents, rocks) == rocks
}
