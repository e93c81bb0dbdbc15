// Checks saved bytes and loads them, as one encoding or as several that were laid end to end.
part of encoding

pub spec fn Encoding.is_saved_as(self, bytes: [u8], width: Width) -> Bool {
  @width == width and @saved() == bytes
}

// Whether the bytes are what it's saved as, though they may stop short of its end or go on past it.
spec fn Encoding.agrees_with(self, bytes: [u8], width: Width) -> Bool {
  @width == width and (bytes.is_prefix_of(@saved()) or @saved().is_prefix_of(bytes))
}

pub spec fn all_codes(parts: [Encoding]) -> List<u64> { parts.flat_map(each => each.codes()) }

pub spec fn all_saved(parts: [Encoding]) -> List<u8> { parts.flat_map(each => each.saved()) }

// Whether these, saved end to end, begin with the bytes.
pub spec fn begin_with(parts: [Encoding], bytes: [u8], width: Width) -> Bool {
  (every each in parts { each.width == width }) and bytes.is_prefix_of(all_saved(parts))
}

pub spec fn are_saved_as(parts: [Encoding], bytes: [u8], width: Width) -> Bool {
  begin_with(parts, bytes, width) and bytes.size == all_saved(parts).size
}

// Whether the bytes end partway through the last of these.
pub spec fn are_cut_to(parts: [Encoding], bytes: [u8], width: Width) -> Bool {
  begin_with(parts, bytes, width)
    and parts.size > 0
    and all_saved(parts[..parts.size - 1]).size < bytes.size < all_saved(parts).size
}

// Checks every stretch and expands none, so its time and memory depend only on the input's size.
// Input that's larger than it need be is accepted, since slices and joins can be.
pub fn from_bytes(bytes: [u8], width: Width, max_values: Size) -> Encoding fails Refusal {
  claim if succeeds { result.size <= max_values and result.width == width }
  claim every original: Encoding {
    if original.is_saved_as(bytes, width) {
      if original.size <= max_values {
        succeeds and result.codes() == original.codes() and result.saved() == bytes
      } else {
        fails :over_limit(_)
      }
    }
  }

  claim never panics
  claim terminates

  (encoding, end) = load_first(bytes, width, max_values)
  if end < bytes.size { fail :damaged(end) }
  encoding
}

// Loads encodings that were saved end to end, and joins them in order.
pub fn from_parts(bytes: [u8], width: Width, max_values: Size) -> Encoding fails PartRefusal {
  claim if succeeds { result.size <= max_values and result.width == width }
  claim succeeds == (sound_length(bytes, width, max_values) == bytes.size)
  claim if fails refusal { refusal.offset() == sound_length(bytes, width, max_values) }
  claim every originals: List<Encoding> {
    if are_saved_as(originals, bytes, width) {
      if all_codes(originals).size <= max_values {
        succeeds and result.codes() == all_codes(originals)
      } else {
        fails :over_limit(_)
      }
    }
  }

  claim every originals: List<Encoding> {
    if are_cut_to(originals, bytes, width) {
      whole = originals[..originals.size - 1]
      fails
        and if all_codes(whole).size <= max_values and originals[whole.size].size <= max_values {
          fails :damaged(at) and at == all_saved(whole).size
        }
    }
  }

  claim never panics
  claim terminates

  var joined = Encoding { width }, offset: Size = 0
  spec var done = 0
  while offset < bytes.size {
    invariant sound_length(bytes, width, max_values)
      == offset + sound_length(bytes[offset..], width, max_values - joined.size)
    invariant every originals: List<Encoding> {
      if begin_with(originals, bytes, width) { are_loaded(originals, done, offset, joined.codes()) }
    }

    prove every originals: List<Encoding> {
      if begin_with(originals, bytes, width) { has_next(originals, done, bytes, offset, width) }
    } by {
      next_part_follows(originals, done, bytes, offset, width)
    }

    // A part gets the whole limit, and not what's left of it, to be refused as it would be alone.
    (next, length) = load_first(bytes[offset..], width, max_values) catch refusal {
      fail match refusal {
        :damaged(_) => PartRefusal.damaged(offset)
        :over_limit(e) =>
          :over_limit(PartOverLimit { offset, size: joined.size + e.size, max_values })
        :wrong_width(e) => :wrong_width(PartWrongWidth { offset, found: e.found, expected: width })
      }
    }

    size = joined.size + next.size
    if size > max_values { fail :over_limit(PartOverLimit { offset, size, max_values }) }
    joined.append(next)
    offset += length
    spec done += 1
  }

  joined
}

// Loads the encoding that the bytes begin with, and returns the offset of its end too.
fn load_first(bytes: [u8], width: Width, max_values: Size) -> (Encoding, Size) fails Refusal {
  claim if succeeds { result.0.size <= max_values and result.0.width == width }
  claim if succeeds { 0 < result.1 <= bytes.size }
  claim if first_part(bytes, width, max_values) is some((size, length)) {
    succeeds and result.0.size == size and result.1 == length
  } else {
    fails
  }

  claim every original: Encoding {
    if original.agrees_with(bytes, width) {
      if bytes.size < original.saved().size {
        fails and if original.size <= max_values { fails :damaged(_) }
      } else if original.size <= max_values {
        succeeds and result.0.sketches == original.sketches and result.1 == original.saved().size
      } else {
        fails :over_limit(_)
      }
    }
  }

  claim never panics
  claim terminates

  prove every original: Encoding {
    if original.agrees_with(bytes, width) { has_preamble(bytes, original) }
  } by {
    preamble_reads_back(bytes, original)
  }

  found = bytes.first() else fail :damaged(0)
  if found != width { fail :wrong_width(WrongWidth { found, expected: width }) }

  var body_offset = 1
  declared = leb128.read(bytes, edit body_offset) else fail :damaged(1)
  size = Size.of(declared) else fail :damaged(1)
  if size > max_values { fail :over_limit(OverLimit { size, max_values }) }

  var encoding = Encoding { width }, offset: Size = body_offset
  prove every original: Encoding {
    if original.agrees_with(bytes, width) { is_loaded_up_to(bytes, offset, [], original) }
  } by {
    loading_goes_on(bytes, offset, [], original)
  }

  while encoding.size < size {
    invariant stretches_end(bytes, offset, width, size - encoding.size)
      == stretches_end(bytes, body_offset, width, size)
    invariant every original: Encoding {
      if original.agrees_with(bytes, width) {
        is_loaded_up_to(bytes, offset, encoding.sketches, original)
      }
    }

    (next, end_offset) = stretch.read(bytes, offset, width) else fail :damaged(offset)
    if next.count > size - encoding.size { fail :damaged(offset) }
    encoding.push(next)
    offset = end_offset
    prove every original: Encoding {
      if original.agrees_with(bytes, width) {
        is_loaded_up_to(bytes, offset, encoding.sketches, original)
      }
    } by {
      loading_goes_on(bytes, offset, encoding.sketches, original)
    }
  }

  (encoding, offset)
}
