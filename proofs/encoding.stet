// Why an encoding's calls agree with its plain list of codes.
part of encoding

// The stretch that starts at this position and this offset, if one does.
spec fn sketch_at(sketches: [Sketch], start: Int, offset: Int) -> Sketch? {
  last = sketches.last() else return none
  before = sketches[..sketches.size - 1]
  if start == codes_of(before).size and offset == bytes_of(before).size { return last }
  sketch_at(before, start, offset)
}

// A stretch's bytes and codes are where it starts, and another follows it unless it's the last.
proof fn is_in_place(sketches: [Sketch], width: Width, start: Int, offset: Int, found: Sketch) {
  require sketch_at(sketches, start, offset) == some(found), all_have_width(sketches, width)

  spec end = start + found.count
  claim found.width == width
  claim appears_at(bytes_of(sketches), found.bytes(), offset)
  claim 0 <= start
    and end <= codes_of(sketches).size
    and codes_of(sketches)[start..end] == found.codes()
  claim if end < codes_of(sketches).size {
    sketch_at(sketches, end, offset + found.bytes().size) is not none
  } else {
    sketches.last() == some(found) and offset + found.bytes().size == bytes_of(sketches).size
  }

  before = sketches[..sketches.size - 1]
  if not (start == codes_of(before).size and offset == bytes_of(before).size) {
    is_in_place(before, width, start, offset, found)
  }
}

spec fn are_starts(marks: [Mark], sketches: [Sketch]) -> Bool {
  every mark in marks { sketch_at(sketches, mark.start, mark.offset) is not none }
}

proof fn last_is_replaced(marks: [Mark], sketches: [Sketch], last: Sketch, merged: Sketch) {
  require are_starts(marks, sketches), sketches.last() == some(last)

  spec before = sketches[..sketches.size - 1]
  claim are_starts(marks, before + [merged])
  claim codes_of(sketches) == codes_of(before) + last.codes()
  claim bytes_of(sketches) == bytes_of(before) + last.bytes()
  claim codes_of(before + [merged]) == codes_of(before) + merged.codes()
  claim bytes_of(before + [merged]) == bytes_of(before) + merged.bytes()
}

// A piece that was planned as a run is what its first code and its first step stand for.
proof fn run_has_its_codes(codes: [u64], start: Int, sketch: Sketch) {
  spec width = sketch.width
  spec end = start + sketch.count

  require every code in codes { code <= stretch.max_code(width) },
    sketch.count > 1,
    plan.fits(codes, width, true, start, end),
    sketch.run is some(run)
      and run.first == codes[start]
      and run.step == plan.step_to(codes, width, start + 1)

  claim sketch.codes() == codes[start..end]
  claim sketch.bytes().size == plan.piece_size(codes, width, true, start, end)

  stretch.sketch_takes(sketch)
  if sketch.run is some(run) {
    prove every i in 0..sketch.count { sketch.codes()[i] == codes[start + i] } by {
      run_has_code(codes, width, start, run, sketch.count, i)
    }
  }
}

proof fn run_has_code(
  codes: [u64],
  width: Width,
  start: Int,
  run: Run,
  count: stretch.Count,
  i: Int,
) {
  require every code in codes { code <= stretch.max_code(width) },
    0 <= i < count,
    plan.fits(codes, width, true, start, start + count),
    run.first == codes[start],
    run.step == plan.step_to(codes, width, start + count - 1)

  claim stretch.run_codes(run, count, width)[i] == codes[start + i]
  decreases i

  if i == 0 {
    stretch.run_starts(run, count, width)
  } else {
    run_has_code(codes, width, start, run, count, i - 1)
    stretch.run_goes_on(run, count, width, i, codes[start + i])
  }
}

// A repeat or steps of one code are weighed as a literal, which is no larger.
spec fn pieces_of(sketches: [Sketch]) -> List<Piece> {
  last = sketches.last() else return []
  is_run = last.run is not none and last.count > 1
  pieces_of(sketches[..sketches.size - 1])
    + [if is_run { Piece.run(0, last.count) } else { Piece.literal(0, last.count) }]
}

// Any stretches that stand for some of the codes are a division that the plan has weighed, and take
// at least the bytes that it counted for them.
proof fn is_a_division(sketches: [Sketch], codes: [u64], width: Width) {
  require every code in codes { code <= stretch.max_code(width) },
    all_have_width(sketches, width),
    codes_of(sketches).is_prefix_of(codes)

  claim plan.divided_size(codes, width, pieces_of(sketches), codes_of(sketches).size) is some(size)
    and size <= bytes_of(sketches).size

  if sketches.last() is some(last) {
    before = sketches[..sketches.size - 1]
    is_a_division(before, codes, width)
    is_a_piece(codes, codes_of(before).size, last)
  }
}

proof fn all_codes_fit(sketches: [Sketch], width: Width) {
  require all_have_width(sketches, width)

  claim every code in codes_of(sketches) { code <= stretch.max_code(width) }

  if sketches.last() is some(last) {
    all_codes_fit(sketches[..sketches.size - 1], width)
    stretch.sketch_codes_fit(last)
  }
}

proof fn least_is_smallest(encoding: Encoding) {
  require encoding.body.size == plan.least(encoding.codes(), encoding.width, encoding.size)

  claim encoding.is_smallest()

  prove every other: Encoding {
    if other.width == encoding.width and other.codes() == encoding.codes() {
      encoding.saved().size <= other.saved().size
    }
  } by {
    all_codes_fit(other.sketches, other.width)
    is_a_division(other.sketches, other.codes(), other.width)
    plan.none_is_below_least(other.codes(), other.width, pieces_of(other.sketches), other.size)
  }
}

proof fn is_a_piece(codes: [u64], start: Int, sketch: Sketch) {
  spec width = sketch.width
  spec end = start + sketch.count

  require every code in codes { code <= stretch.max_code(width) },
    0 <= start,
    end <= codes.size,
    codes[start..end] == sketch.codes()

  claim plan.fits(codes, width, sketch.run is not none, start, end)
  claim plan.piece_size(codes, width, sketch.run is not none, start, end) <= sketch.bytes().size

  stretch.sketch_takes(sketch)
  if sketch.run is some(run) {
    prove every i in start + 1..end { plan.step_to(codes, width, i) == run.step } by {
      stretch.run_goes_on(run, sketch.count, width, i - start, codes[i])
    }
  }
}

spec fn Encoding.body_offset(self) -> Int { 1 + leb128.encoding(@size).size }

// Whether the bytes begin with this encoding's width and size, or with as much as they have room
// for.
spec fn has_preamble(bytes: [u8], original: Encoding) -> Bool {
  if bytes.size == 0 { return true }
  bytes[0] == original.width
    and if bytes.size < original.body_offset() {
      leb128.end(bytes[1..], 0) == 0
    } else {
      leb128.first(bytes[1..]) == original.size
        and 1 + leb128.end(bytes[1..], 0) == original.body_offset()
    }
}

proof fn preamble_reads_back(bytes: [u8], original: Encoding) {
  require original.agrees_with(bytes, original.width)

  claim has_preamble(bytes, original)

  if 0 < bytes.size < original.body_offset() {
    stretch.cut_varint_has_no_end(bytes[1..], original.size)
  }
}

// Whether `loaded` is the first of the original's stretches, and `offset` is where they end.
spec fn is_first_part(bytes: [u8], offset: Int, loaded: [Sketch], original: Encoding) -> Bool {
  loaded.is_prefix_of(original.sketches)
    and offset == original.body_offset() + bytes_of(loaded).size
    and offset <= bytes.size
}

// The same, and also what loading will find at that offset.
spec fn is_loaded_up_to(bytes: [u8], offset: Size, loaded: [Sketch], original: Encoding) -> Bool {
  is_first_part(bytes, offset, loaded, original)
    and if codes_of(loaded).size < original.size {
      original.sketches.get(loaded.size) is some(next)
        and codes_of(loaded).size + next.count <= original.size
        and offset + next.bytes().size <= original.saved().size
        and if stretch.read(bytes, offset, original.width) is some((found, end_offset)) {
          found.sketch() == next and end_offset == offset + next.bytes().size
        } else {
          bytes.size < offset + next.bytes().size
        }
    } else {
      loaded == original.sketches and offset == original.saved().size
    }
}

proof fn loading_goes_on(bytes: [u8], offset: Size, loaded: [Sketch], original: Encoding) {
  require original.agrees_with(bytes, original.width),
    bytes.size <= 1 << 48,
    is_first_part(bytes, offset, loaded, original)

  claim is_loaded_up_to(bytes, offset, loaded, original)

  start = codes_of(loaded).size
  follows_prefix(loaded, original.sketches)
  if start < original.size {
    next = original.sketches[loaded.size]
    is_in_place(original.sketches, original.width, start, bytes_of(loaded).size, next)
    if offset + next.bytes().size <= bytes.size {
      stretch.reads_back(bytes, offset, next)
    } else {
      stretch.cut_is_not_read(bytes, offset, next)
    }
  }
}

proof fn follows_prefix(prefix: [Sketch], sketches: [Sketch]) {
  require prefix.is_prefix_of(sketches)

  claim if prefix.size < sketches.size {
    codes_of(prefix).size < codes_of(sketches).size
      and sketch_at(sketches, codes_of(prefix).size, bytes_of(prefix).size)
        == some(sketches[prefix.size])
  } else {
    prefix == sketches
  }

  decreases sketches.size

  if prefix.size < sketches.size { follows_prefix(prefix, sketches[..sketches.size - 1]) }
}

// Whether the first `done` of the parts end at this offset, and have these codes.
spec fn are_loaded(parts: [Encoding], done: Int, offset: Int, codes: [u64]) -> Bool {
  0 <= done <= parts.size
    and offset == all_saved(parts[..done]).size
    and codes == all_codes(parts[..done])
}

// Whether another part begins at this offset, and how it stands to the whole log.
spec fn has_next(parts: [Encoding], done: Int, bytes: [u8], offset: Size, width: Width) -> Bool {
  next = parts.get(done) else return false
  (through, whole) = (parts[..done + 1], parts[..parts.size - 1])
  offset <= bytes.size
    and next.agrees_with(bytes[offset..], width)
    and all_saved(through).size == offset + next.saved().size
    and all_codes(through) == all_codes(parts[..done]) + next.codes()
    and all_saved(through).size <= all_saved(parts).size
    and all_codes(through).size <= all_codes(parts).size
    and if done < whole.size {
      all_saved(through).size <= all_saved(whole).size
        and all_codes(through).size <= all_codes(whole).size
    } else {
      through == parts
    }
}

proof fn next_part_follows(parts: [Encoding], done: Int, bytes: [u8], offset: Size, width: Width) {
  require begin_with(parts, bytes, width),
    0 <= done <= parts.size,
    offset == all_saved(parts[..done]).size,
    offset < bytes.size

  claim has_next(parts, done, bytes, offset, width)

  if done < parts.size - 1 { parts_divide(parts[..parts.size - 1], done + 1) }
}

proof fn parts_divide(parts: [Encoding], at: Int) {
  require 0 <= at <= parts.size

  claim all_saved(parts) == all_saved(parts[..at]) + all_saved(parts[at..])
  claim all_codes(parts) == all_codes(parts[..at]) + all_codes(parts[at..])
}
