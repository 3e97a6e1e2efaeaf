// Decodes as much of a grid as its answers need, and only checks the rest.

part of reader

// Fills in answers from the header's next grid, which `info` describes. It only checks the blocks
// after the last that they need.
pub fn Reader.select_from_grid<E>(
  edit self,
  info: MixedGridInfo,
  edit answers: [Answer],
  source: fn() -> List<u8>? fails E,
) fails E | Refusal | WidthRefusal {
  proved require @is_between_grids() and every answer in answers { answer.has_reached(0) }
  claim if succeeds { @is_between_grids() }
  claim @input.input.whole == old @input.input.whole

  // Each answer gets all of its range. If the input goes on with a grid's blocks, those values are
  // exactly that grid's, and at its own width bit for bit, whatever the other answers are.
  claim if succeeds {
    every k, answer in answers {
      answer.start == old answers[k].start
        and answer.end == old answers[k].end
        and answer.has_reached(answer.end)
    }
  }

  claim every file: List<u8>, grid: List<u64> {
    if succeeds and @is_reading(file, old @input.passed, info.precision, grid) {
      every answer in answers { answer.is_of(info.precision, grid) }
    }
  }

  size = @sweep.start_grid(info.shape) else 0
  needed = answering.values_needed(answers)
  if size == 0 and needed == 0 { return }
  if needed > size or @sweep.saved.precision() != info.precision { out_of_step() }
  @has_failed = true
  if needed > 0 {
    match info.precision {
      :single => @fill_answers<u32, E>(needed, edit answers, source)
      :double => @fill_answers<u64, E>(needed, edit answers, source)
    } catch WouldRound(_) {
      fail WidthRefusal { name: info.name, found: info.precision }
    }
  }

  @skip_rest_of_grid(source)
  @has_failed = false
}

// Offers the answers the first `needed` values of a grid that has just been started. B is the type
// of its bit patterns.
fn Reader.fill_answers<B: Sample, E>(
  edit self,
  needed: Size,
  edit answers: [Answer],
  source: fn() -> List<u8>? fails E,
) fails E | Refusal | WouldRound {
  proved require @has_failed and @sweep.scan.position == 0 and needed <= @sweep.scan.extents.grid
  proved require @sweep.is_saved() and @sweep.saved.precision() == B.precision
  proved require has_passed(@input, @sweep, @contents)
  proved require every answer in answers { answer.has_reached(0) }
  claim @goes_on_from(old self)
  claim if succeeds {
    has_passed(@input, @sweep, @contents) and every k, answer in answers {
      answer.start == old answers[k].start
        and answer.end == old answers[k].end
        and answer.has_reached(needed)
    }
  }

  claim every file: List<u8>, grid: List<u64> {
    if succeeds
        and @is_reading(file, old @input.passed, B.precision, grid)
        and (old self).can_go_on(grid) {
      every answer in answers { answer.is_of(B.precision, grid) }
    }
  }

  var buffer =
    List.filled(min(needed, batch_size(@sweep.scan.extents) * block.max_misses), B.from_word(0))
  while @sweep.scan.position < needed {
    invariant @has_failed and @goes_on_from(old self) and @sweep.scan.position <= needed
    invariant @sweep.is_saved() and @sweep.saved.precision() == B.precision
    invariant @is_in_step(old @input.passed) and has_passed(@input, @sweep, @contents)

    // Every answer keeps up with the sweep.
    invariant every k, answer in answers {
      answer.start == old answers[k].start
        and answer.end == old answers[k].end
        and answer.has_reached(@sweep.scan.position)
    }

    invariant every file: List<u8>, grid: List<u64> {
      if @is_reading(file, old @input.passed, B.precision, grid) and (old self).can_go_on(grid) {
        @can_go_on(grid) and every answer in answers { answer.is_of(B.precision, grid) }
      }
    }

    decreases needed - @sweep.scan.position

    start = @sweep.scan.position
    edit patterns = buffer.first_items(needed - start)
    @get_in_grid(edit patterns, source)
    answering.offer_to_all(edit answers, start, patterns)
  }
}

pub fn out_of_step() -> never {
  panic("the requests were checked against this grid's header")
}

// Checks the header's next grid, which has this shape, and decodes none of it. Returns how many
// bytes its frames take.
pub fn Reader.skip_grid<E>(edit self, shape: Shape, source: fn() -> List<u8>? fails E) -> Size
    fails E | Refusal {
  proved require @is_between_grids()
  claim if succeeds {
    @is_between_grids() and result == @input.offset - old @input.offset
  }

  claim @input.input.whole == old @input.input.whole

  start = @input.offset
  _ = @sweep.start_grid(shape) else return 0
  @has_failed = true
  @skip_rest_of_grid(source)
  @has_failed = false
  @input.offset - start
}

fn Reader.skip_rest_of_grid<E>(edit self, source: fn() -> List<u8>? fails E) fails E | Refusal {
  proved require @has_failed and has_passed(@input, @sweep, @contents)
  claim if succeeds {
    @sweep.scan.values_left() == 0 and has_passed(@input, @sweep, @contents)
  }

  claim @goes_on_from(old self) and @input.offset >= old @input.offset

  @input.skip(blocks_in(@sweep.scan.extents.grid) - blocks_in(@sweep.scan.position), source)
  @sweep.scan.jump_to_end()
}
