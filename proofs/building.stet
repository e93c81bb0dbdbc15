// Why what's built from a plan has the right codes, and no other encoding of them is smaller.
part of encoding

// A piece that was planned as a run is what its first code and its first step stand for.
proof fn run_has_its_codes(codes: [u64], start: Int, sketch: Sketch) {
  spec width = sketch.width
  spec end = start + sketch.count

  require every code in codes { code <= stretch.max_code(width) },
    sketch.count > 1,
    plan.fits(codes, width, true, start, end),
    sketch.run is some(run)
      and run.first == codes[start]
      and run.step == plan.step_to(codes, width, start + 1)

  claim sketch.codes() == codes[start..end]
  claim sketch.bytes().size == plan.piece_size(codes, width, true, start, end)

  stretch.sketch_takes(sketch)
  if sketch.run is some(run) {
    prove every i in 0..sketch.count { sketch.codes()[i] == codes[start + i] } by {
      run_has_code(codes, width, start, run, sketch.count, i)
    }
  }
}

proof fn run_has_code(
  codes: [u64],
  width: Width,
  start: Int,
  run: Run,
  count: stretch.Count,
  i: Int,
) {
  require every code in codes { code <= stretch.max_code(width) },
    0 <= i < count,
    plan.fits(codes, width, true, start, start + count),
    run.first == codes[start],
    run.step == plan.step_to(codes, width, start + count - 1)

  claim stretch.run_codes(run, count, width)[i] == codes[start + i]
  decreases i

  if i == 0 {
    stretch.run_starts(run, count, width)
  } else {
    run_has_code(codes, width, start, run, count, i - 1)
    stretch.run_goes_on(run, count, width, i, codes[start + i])
  }
}

// A repeat or steps of one code are weighed as a literal, which is no larger.
spec fn pieces_of(sketches: [Sketch]) -> List<Piece> {
  last = sketches.last() else return []
  is_run = last.run is not none and last.count > 1
  pieces_of(sketches[..sketches.size - 1])
    + [if is_run { Piece.run(0, last.count) } else { Piece.literal(0, last.count) }]
}

// Any stretches that stand for some of the codes are a division that the plan has weighed, and take
// at least the bytes that it counted for them.
proof fn is_a_division(sketches: [Sketch], codes: [u64], width: Width) {
  require every code in codes { code <= stretch.max_code(width) },
    all_have_width(sketches, width),
    codes_of(sketches).is_prefix_of(codes)

  claim plan.divided_size(codes, width, pieces_of(sketches), codes_of(sketches).size) is some(size)
    and size <= bytes_of(sketches).size

  if sketches.last() is some(last) {
    before = sketches[..sketches.size - 1]
    is_a_division(before, codes, width)
    is_a_piece(codes, codes_of(before).size, last)
  }
}

proof fn all_codes_fit(sketches: [Sketch], width: Width) {
  require all_have_width(sketches, width)

  claim every code in codes_of(sketches) { code <= stretch.max_code(width) }

  if sketches.last() is some(last) {
    all_codes_fit(sketches[..sketches.size - 1], width)
    stretch.sketch_codes_fit(last)
  }
}

proof fn least_is_smallest(encoding: Encoding) {
  require encoding.body.size == plan.least(encoding.codes(), encoding.width, encoding.size)

  claim encoding.is_smallest()

  prove every other: Encoding {
    if other.width == encoding.width and other.codes() == encoding.codes() {
      encoding.saved().size <= other.saved().size
    }
  } by {
    all_codes_fit(other.sketches, other.width)
    is_a_division(other.sketches, other.codes(), other.width)
    plan.none_is_below_least(other.codes(), other.width, pieces_of(other.sketches), other.size)
  }
}

proof fn is_a_piece(codes: [u64], start: Int, sketch: Sketch) {
  spec width = sketch.width
  spec end = start + sketch.count

  require every code in codes { code <= stretch.max_code(width) },
    0 <= start,
    end <= codes.size,
    codes[start..end] == sketch.codes()

  claim plan.fits(codes, width, sketch.run is not none, start, end)
  claim plan.piece_size(codes, width, sketch.run is not none, start, end) <= sketch.bytes().size

  stretch.sketch_takes(sketch)
  if sketch.run is some(run) {
    prove every i in start + 1..end { plan.step_to(codes, width, i) == run.step } by {
      stretch.run_goes_on(run, sketch.count, width, i - start, codes[i])
    }
  }
}
