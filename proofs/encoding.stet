// Why an encoding's stretches are where its marks say, also once a join has replaced the last.
part of encoding

// The stretch that starts at this position and this offset, if one does.
spec fn sketch_at(sketches: [Sketch], start: Int, offset: Int) -> Sketch? {
  last = sketches.last() else return none
  before = sketches[..sketches.size - 1]
  if start == codes_of(before).size and offset == bytes_of(before).size { return last }
  sketch_at(before, start, offset)
}

// A stretch's bytes and codes are where it starts, and another follows it unless it's the last.
proof fn is_in_place(sketches: [Sketch], width: Width, start: Int, offset: Int, found: Sketch) {
  require sketch_at(sketches, start, offset) == some(found), all_have_width(sketches, width)

  spec end = start + found.count
  claim found.width == width
  claim appears_at(bytes_of(sketches), found.bytes(), offset)
  claim 0 <= start
    and end <= codes_of(sketches).size
    and codes_of(sketches)[start..end] == found.codes()
  claim if end < codes_of(sketches).size {
    sketch_at(sketches, end, offset + found.bytes().size) is not none
  } else {
    sketches.last() == some(found) and offset + found.bytes().size == bytes_of(sketches).size
  }

  before = sketches[..sketches.size - 1]
  if not (start == codes_of(before).size and offset == bytes_of(before).size) {
    is_in_place(before, width, start, offset, found)
  }
}

spec fn are_starts(marks: [Mark], sketches: [Sketch]) -> Bool {
  every mark in marks { sketch_at(sketches, mark.start, mark.offset) is not none }
}

proof fn last_is_replaced(marks: [Mark], sketches: [Sketch], last: Sketch, merged: Sketch) {
  require are_starts(marks, sketches), sketches.last() == some(last)

  spec before = sketches[..sketches.size - 1]
  claim are_starts(marks, before + [merged])
  claim codes_of(sketches) == codes_of(before) + last.codes()
  claim bytes_of(sketches) == bytes_of(before) + last.bytes()
  claim codes_of(before + [merged]) == codes_of(before) + merged.codes()
  claim bytes_of(before + [merged]) == bytes_of(before) + merged.bytes()
}
