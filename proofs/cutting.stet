// Why a refusal of parts is at the end of the longest log that loads, whatever the bytes are.
part of encoding

// Where stretches of exactly `count` codes end, if there are some at this offset.
spec fn stretches_end(bytes: [u8], offset: Size, width: Width, count: Int) -> Int? {
  require offset <= bytes.size <= 1 << 48

  claim if result is some(end) { offset <= end <= bytes.size }
  decreases bytes.size - offset

  if count == 0 { return offset }
  (next, end) = stretch.read(bytes, offset, width) else return none
  if next.count > count { none } else { stretches_end(bytes, end, width, count - next.count) }
}

// The number of codes and of bytes in the part that the bytes begin with, if it's whole and has no
// more codes than there's room for.
spec fn first_part(bytes: [u8], width: Width, room: Int) -> (Int, Int)? {
  require bytes.size <= 1 << 48

  claim if result is some((size, length)) { 0 <= size <= room and 0 < length <= bytes.size }

  if bytes.size == 0 or bytes[0] != width { return none }
  (size, size_length) = (leb128.first(bytes[1..]), leb128.end(bytes[1..], 0))
  if size_length == 0 or size > room { return none }
  length = stretches_end(bytes, 1 + size_length, width, size) else return none
  (size, length)
}

// The bytes that are taken by as many whole parts as there's room for.
pub spec fn sound_length(bytes: [u8], width: Width, room: Int) -> Int {
  require bytes.size <= 1 << 48

  claim 0 <= result <= bytes.size
  decreases bytes.size

  (size, length) = first_part(bytes, width, room) else return 0
  length + sound_length(bytes[length..], width, room - size)
}

// Cutting the bytes makes no more of them sound, and no fewer unless it cuts into those that were.
pub proof fn cut_keeps_sound_parts(bytes: [u8], cut: Int, width: Width, room: Int) {
  require 0 <= cut <= bytes.size <= 1 << 48

  claim if sound_length(bytes, width, room) <= cut {
    sound_length(bytes[..cut], width, room) == sound_length(bytes, width, room)
  }

  decreases bytes.size

  cut_keeps_first_part(bytes, cut, width, room)
  if first_part(bytes, width, room) is some((size, length)) and length <= cut {
    cut_keeps_sound_parts(bytes[length..], cut - length, width, room - size)
  }
}

proof fn cut_keeps_first_part(bytes: [u8], cut: Int, width: Width, room: Int) {
  require 0 <= cut <= bytes.size <= 1 << 48

  spec whole = first_part(bytes, width, room)
  claim first_part(bytes[..cut], width, room)
    == if whole is some((_, length)) and length <= cut { whole } else { none }

  if cut > 0 {
    stretch.cut_keeps_varint(bytes, cut, 1)
    start = 1 + leb128.end(bytes[1..], 0)
    if start <= cut {
      cut_keeps_stretches(bytes, cut, start, width, leb128.first(bytes[1..]))
    }
  }
}

proof fn cut_keeps_stretches(bytes: [u8], cut: Int, offset: Size, width: Width, count: Int) {
  require offset <= cut <= bytes.size <= 1 << 48

  spec whole = stretches_end(bytes, offset, width, count)
  claim stretches_end(bytes[..cut], offset, width, count)
    == if whole is some(end) and end <= cut { whole } else { none }

  decreases bytes.size - offset

  stretch.cut_keeps_stretch(bytes, cut, offset, width)
  if stretch.read(bytes, offset, width) is some((next, end)) and end <= cut {
    cut_keeps_stretches(bytes, cut, end, width, count - next.count)
  }
}
