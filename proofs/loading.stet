// Why loading gives back what was saved, and refuses the rest at the right byte. Here a part is
// always a whole saved encoding, which may have others after it.
part of encoding

// 1. One saved encoding loads a stretch at a time, and is refused if it's cut short.

spec fn Encoding.body_offset(self) -> Int { 1 + leb128.encoding(@size).size }

// Whether the bytes begin with this encoding's width and size, or with as much as they have room
// for.
spec fn has_preamble(bytes: [u8], original: Encoding) -> Bool {
  if bytes.size == 0 { return true }
  bytes[0] == original.width
    and if bytes.size < original.body_offset() {
      leb128.end(bytes[1..], 0) == 0
    } else {
      leb128.first(bytes[1..]) == original.size
        and 1 + leb128.end(bytes[1..], 0) == original.body_offset()
    }
}

proof fn preamble_reads_back(bytes: [u8], original: Encoding) {
  require original.agrees_with(bytes, original.width)

  claim has_preamble(bytes, original)

  if 0 < bytes.size < original.body_offset() {
    stretch.cut_varint_has_no_end(bytes[1..], original.size)
  }
}

// Whether `loaded` are the first of the original's stretches, and `offset` is where they end.
spec fn are_first_stretches(
  bytes: [u8],
  offset: Int,
  loaded: [Sketch],
  original: Encoding,
) -> Bool {
  loaded.is_prefix_of(original.sketches)
    and offset == original.body_offset() + bytes_of(loaded).size
    and offset <= bytes.size
}

// The same, and also what loading will find at that offset.
spec fn is_loaded_up_to(bytes: [u8], offset: Size, loaded: [Sketch], original: Encoding) -> Bool {
  are_first_stretches(bytes, offset, loaded, original)
    and if codes_of(loaded).size < original.size {
      original.sketches.get(loaded.size) is some(next)
        and codes_of(loaded).size + next.count <= original.size
        and offset + next.bytes().size <= original.saved().size
        and if stretch.read(bytes, offset, original.width) is some((found, end_offset)) {
          found.sketch() == next and end_offset == offset + next.bytes().size
        } else {
          bytes.size < offset + next.bytes().size
        }
    } else {
      loaded == original.sketches and offset == original.saved().size
    }
}

proof fn loading_goes_on(bytes: [u8], offset: Size, loaded: [Sketch], original: Encoding) {
  require original.agrees_with(bytes, original.width),
    bytes.size <= stretch.max_list_size,
    are_first_stretches(bytes, offset, loaded, original)

  claim is_loaded_up_to(bytes, offset, loaded, original)

  start = codes_of(loaded).size
  follows_prefix(loaded, original.sketches)
  if start < original.size {
    next = original.sketches[loaded.size]
    is_in_place(original.sketches, original.width, start, bytes_of(loaded).size, next)
    if offset + next.bytes().size <= bytes.size {
      stretch.reads_back(bytes, offset, next)
    } else {
      stretch.cut_is_not_read(bytes, offset, next)
    }
  }
}

proof fn follows_prefix(prefix: [Sketch], sketches: [Sketch]) {
  require prefix.is_prefix_of(sketches)

  claim if prefix.size < sketches.size {
    codes_of(prefix).size < codes_of(sketches).size
      and sketch_at(sketches, codes_of(prefix).size, bytes_of(prefix).size)
        == some(sketches[prefix.size])
  } else {
    prefix == sketches
  }

  decreases sketches.size

  if prefix.size < sketches.size { follows_prefix(prefix, sketches[..sketches.size - 1]) }
}

// 2. Saved parts load one after another.

// Whether the first `done` of the parts end at this offset, and have these codes.
spec fn are_loaded(parts: [Encoding], done: Int, offset: Int, codes: [u64]) -> Bool {
  0 <= done <= parts.size
    and offset == all_saved(parts[..done]).size
    and codes == all_codes(parts[..done])
}

// Whether another part begins at this offset, and how it stands to the whole log.
spec fn has_next(parts: [Encoding], done: Int, bytes: [u8], offset: Size, width: Width) -> Bool {
  next = parts.get(done) else return false
  (through, whole) = (parts[..done + 1], parts[..parts.size - 1])
  offset <= bytes.size
    and next.agrees_with(bytes[offset..], width)
    and all_saved(through).size == offset + next.saved().size
    and all_codes(through) == all_codes(parts[..done]) + next.codes()
    and all_saved(through).size <= all_saved(parts).size
    and all_codes(through).size <= all_codes(parts).size
    and if done < whole.size {
      all_saved(through).size <= all_saved(whole).size
        and all_codes(through).size <= all_codes(whole).size
    } else {
      through == parts
    }
}

proof fn next_part_follows(parts: [Encoding], done: Int, bytes: [u8], offset: Size, width: Width) {
  require begin_with(parts, bytes, width),
    0 <= done <= parts.size,
    offset == all_saved(parts[..done]).size,
    offset < bytes.size

  claim has_next(parts, done, bytes, offset, width)
}

// 3. Whatever the bytes are, a refusal of parts is at the end of the longest log that loads.

// Where stretches of exactly `count` codes end, if there are some at this offset.
spec fn stretches_end(bytes: [u8], offset: Size, width: Width, count: Int) -> Int? {
  require offset <= bytes.size <= stretch.max_list_size

  claim if result is some(end) { offset <= end <= bytes.size }
  decreases bytes.size - offset

  if count == 0 { return offset }
  (next, end) = stretch.read(bytes, offset, width) else return none
  if next.count > count { none } else { stretches_end(bytes, end, width, count - next.count) }
}

// The number of codes and of bytes in the part that the bytes begin with, if it's whole and has no
// more codes than there's room for.
spec fn first_part(bytes: [u8], width: Width, room: Int) -> (Int, Int)? {
  require bytes.size <= stretch.max_list_size

  claim if result is some((size, length)) { 0 <= size <= room and 0 < length <= bytes.size }

  if bytes.size == 0 or bytes[0] != width { return none }
  (size, size_length) = (leb128.first(bytes[1..]), leb128.end(bytes[1..], 0))
  if size_length == 0 or size > room { return none }
  length = stretches_end(bytes, 1 + size_length, width, size) else return none
  (size, length)
}

// The bytes that are taken by as many whole parts as there's room for.
pub spec fn sound_length(bytes: [u8], width: Width, room: Int) -> Int {
  require bytes.size <= stretch.max_list_size

  claim 0 <= result <= bytes.size
  decreases bytes.size

  (size, length) = first_part(bytes, width, room) else return 0
  length + sound_length(bytes[length..], width, room - size)
}

// Cutting the bytes makes no more of them sound, and no fewer unless it cuts into those that were.
pub proof fn cut_keeps_sound_parts(bytes: [u8], cut: Int, width: Width, room: Int) {
  require 0 <= cut <= bytes.size <= stretch.max_list_size

  claim if sound_length(bytes, width, room) <= cut {
    sound_length(bytes[..cut], width, room) == sound_length(bytes, width, room)
  }

  decreases bytes.size

  cut_keeps_first_part(bytes, cut, width, room)
  if first_part(bytes, width, room) is some((size, length)) and length <= cut {
    cut_keeps_sound_parts(bytes[length..], cut - length, width, room - size)
  }
}

proof fn cut_keeps_first_part(bytes: [u8], cut: Int, width: Width, room: Int) {
  require 0 <= cut <= bytes.size <= stretch.max_list_size

  spec whole = first_part(bytes, width, room)
  claim first_part(bytes[..cut], width, room)
    == if whole is some((_, length)) and length <= cut { whole } else { none }

  if cut > 0 {
    stretch.cut_keeps_varint(bytes, cut, 1)
    start = 1 + leb128.end(bytes[1..], 0)
    if start <= cut {
      cut_keeps_stretches(bytes, cut, start, width, leb128.first(bytes[1..]))
    }
  }
}

proof fn cut_keeps_stretches(bytes: [u8], cut: Int, offset: Size, width: Width, count: Int) {
  require offset <= cut <= bytes.size <= stretch.max_list_size

  spec whole = stretches_end(bytes, offset, width, count)
  claim stretches_end(bytes[..cut], offset, width, count)
    == if whole is some(end) and end <= cut { whole } else { none }

  decreases bytes.size - offset

  stretch.cut_keeps_stretch(bytes, cut, offset, width)
  if stretch.read(bytes, offset, width) is some((next, end)) and end <= cut {
    cut_keeps_stretches(bytes, cut, end, width, count - next.count)
  }
}
