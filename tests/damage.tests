// A checkpoint of both widths that's cut, flipped or extended, in each call that takes one.

import magma {
  GridMisuse, Misuse, Planes, Refusal, Request, WidthRefusal, list, list_packed, read_mixed_with,
  select, select_packed, unpack_mixed,
}
import ./helpers/forging { as_version_1 }
import ./helpers/samples { step_7, temperature_shape }
import ./helpers/sources { trickle }

// Expects `use` to accept `step_7` in either version, but not with any cut, any flipped bit or a
// byte after its end.
fn check_refuses_every_cut_and_flip(use: fn([u8]) fails Refusal) {
  var bytes = if each(true, false) { step_7() } else { as_version_1(step_7()) }
  use(bytes)
  expect use(bytes + [0]) fails :trailing_bytes(_)
  for size in 0..bytes.size { expect use(bytes[..size]) fails :cut_short }
  for bit in 0..8 * bytes.size {
    bytes[bit / 8] ^= u8(1) << (bit % 8)
    match bit / 8 {
      0..=6 => { expect use(bytes) fails :not_a_checkpoint }
      7 => { expect use(bytes) fails :unknown_version(_) }
      else => { expect use(bytes) fails :bad_checksum(_) }
    }

    bytes[bit / 8] ^= u8(1) << (bit % 8)
  }
}

test "restoring a mixed checkpoint refuses any damage, even after the last portion" {
  check_refuses_every_cut_and_flip(bytes => { _ = unpack_mixed(bytes, _ => :bits) })
  check_refuses_every_cut_and_flip(bytes => {
    var at: Size = 0, first = [0.0]
    read_mixed_with(
      () => trickle(bytes, edit at),
      (_, edit portions, source) => portions.get(edit first, source),
    ) catch Misuse(_) {
      panic("the first grid has that value")
    }
  })
}

test "listing refuses any damage" {
  check_refuses_every_cut_and_flip(bytes => { _ = list_packed(bytes) })
  check_refuses_every_cut_and_flip(bytes => {
    var at: Size = 0
    _ = list(() => trickle(bytes, edit at))
  })
}

test "selecting refuses any damage, even in a part that wasn't asked for" {
  planes = Planes { start: 0, end: 1 }
  first = Request { name: "temperature", shape: temperature_shape, value_type: :f64, planes }
  requests = List.filled(each(0, 1), first)
  is_in_memory = each(true, false)
  check_refuses_every_cut_and_flip(bytes => {
    var at: Size = 0
    _ = (if is_in_memory {
      select_packed(bytes, requests)
    } else {
      select(() => trickle(bytes, edit at), requests)
    }) catch WidthRefusal(_) | GridMisuse(_) {
      panic("the requests fit")
    }
  })
}
