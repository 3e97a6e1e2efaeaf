import magma { Grid, ListedGrid, Listing, Sample, list, list_packed }
import random
import ./helpers/drawing { Field, draw_fields, saved_in_portions }
import ./helpers/forging { payloads_of }
import ./helpers/samples { old_zeros, step_7, step_7_header, zeros_shape }
import ./helpers/sources { trickle }

test "a listing has the state, and each grid in saved order" {
  bytes = step_7()
  listing = list_packed(bytes)
  expect listing.state == "step 7".bytes
  expect listing.grids.map(grid => grid.name) == ["temperature", "melt", "spare", "pressure"]
  expect listing.grids.map(grid => grid.shape) == step_7_header.grids.map(grid => grid.shape)
  expect listing.grids.map(grid => grid.precision.bits) == [64, 32, 32, 64]

  var at: Size = 0
  expect list(() => trickle(bytes, edit at)) == listing
}

test "a grid's stored size is that of its frames" {
  bytes = step_7()
  frames = payloads_of(bytes).map(payload => payload.size + 24)
  expect list_packed(bytes).grids.map(grid => grid.stored_size)
    == [frames[1], frames[2], 0, frames[3]]
}

test "an old checkpoint can be listed" {
  zeros = ListedGrid { name: "zeros", shape: zeros_shape, precision: :double, stored_size: 50 }
  expect old_zeros.size == 95
  expect list_packed(old_zeros) == Listing { grids: [zeros], state: [] }
}

// The blocks that the field has in a checkpoint of its own.
fn blocks_alone(field: Field) -> List<List<u8>> {
  (name, shape) = (field.info.name, field.info.shape)
  bytes = match field.info.precision {
    :single => magma.pack([Grid { name, shape, values: field.words.map(u32.from_word) }])
    :double => magma.pack([Grid { name, shape, values: field.words }])
  }

  copy payloads_of(bytes)[1..]
}

test "each grid has the blocks that it would have alone, and is listed with their size" (
  seed: u64,
) {
  set_time_limit(120s)
  var rng = random.new(seed)
  fields = draw_fields(edit rng)
  bytes = saved_in_portions(edit rng, fields)
  blocks = fields.map(blocks_alone)
  expect payloads_of(bytes)[1..] == blocks.flat_map(own => own)
  expect magma.list_packed(bytes).grids.map(grid => grid.stored_size)
    == blocks.map(own => own.sum(block => block.size + 24))
}
