// The arithmetic behind stretch.stet's claims.
part of stretch

// The most items that a list can hold in a running program. A proof's lists have no limit, so a
// lemma has to require this one before it can pass a list to real code, such as `read`.
pub const max_list_size = 1 << 48

pub proof fn varint_takes(number: u64) {
  claim leb128.encoding(Int(number)).size == varint_size(number) by { unfold leb128.encoding 10 }
}

proof fn header_takes(count: Int, header: Int) {
  require count >= 1, (count - 1) * 4 <= header < count * 4

  claim leb128.encoding(header).size == header_bytes(count)
  decreases count

  if count > 32 { header_takes((count + 127) / 128, header / 128) }
}

proof fn early_mask_is_harmless(code: u64, x: u64, y: u64, width: Width) {
  claim (((code +% x) & max_code(width)) +% y) & max_code(width)
    == (code +% (x +% y)) & max_code(width) by bits
}

proof fn advances_add(code: u64, step: u64, a: Size, b: Size, width: Width) {
  require a + b <= max_count

  claim advance(advance(code, step, a, width), step, b, width) == advance(code, step, a + b, width)

  early_mask_is_harmless(code, step *% u64(a), step *% u64(b), width)
}

proof fn first_steps(code: u64, step: u64, next: u64, width: Width) {
  require code <= max_code(width), next <= max_code(width)

  claim advance(code, step, 0, width) == code by bits
  claim advance(code, step_between(code, next, width), 1, width) == next by bits
}

proof fn codes_fit(stretch: Stretch, i: Int) {
  require 0 <= i < stretch.count

  claim stretch.code_at(i) <= max_code(stretch.width)
}

proof fn slices_agree(whole: Stretch, sliced: Stretch, start: Int, i: Int) {
  require 0 <= start,
    0 <= i < sliced.count,
    start + sliced.count <= whole.count,
    sliced.width == whole.width,
    match whole.content {
      :run(run) => sliced.content is :run(rest)
        and rest.first == whole.code_at(start)
        and (sliced.count == 1 or rest.step == run.step)
      :literal(bytes) => sliced.content is :literal(rest)
        and rest == bytes[start * whole.width..(start + sliced.count) * whole.width]
    }

  claim sliced.code_at(i) == whole.code_at(start + i)

  width = whole.width
  if whole.content is :run(run) and sliced.content is :run(rest) {
    advances_add(run.first, run.step, start, i, width)
    first_steps(rest.first, rest.step, 0, width)
  }

  if whole.content is :literal(bytes) and sliced.content is :literal(rest) {
    loads_agree(rest[i * width..], bytes[(start + i) * width..], width)
  }
}

// A load reads past its code, but what it finds there makes no difference.
proof fn loads_agree(a: [u8], b: [u8], width: Width) {
  require width <= a.size <= max_list_size,
    width <= b.size <= max_list_size,
    every k in 0..width { a[k] == b[k] }

  claim load_code(a, width) == load_code(b, width)

  low_bytes_agree(a.load_le64_padded(), b.load_le64_padded(), width)
}

proof fn low_bytes_agree(x: u64, y: u64, width: Width) {
  require every k in 0..8 { k >= width or u8.wrap(x >> (8 * k)) == u8.wrap(y >> (8 * k)) }

  claim x & max_code(width) == y & max_code(width) by bits
}

proof fn steps_from_first(stretch: Stretch, step: u64, i: Int) {
  require stretch.can_step_by(step), 0 <= i < stretch.count

  claim stretch.code_at(i) == advance(stretch.code_at(0), step, i, stretch.width)

  first_steps(stretch.code_at(0), step, 0, stretch.width)
  if stretch.content is :run(run) { first_steps(run.first, run.step, 0, stretch.width) }
}

proof fn runs_merge(a: Stretch, b: Stretch, step: u64) {
  require a.width == b.width,
    a.count + b.count <= max_count,
    a.can_step_by(step),
    b.can_step_by(step),
    step == step_between(a.code_at(a.count - 1), b.code_at(0), a.width)

  claim every i in 0..a.count { advance(a.code_at(0), step, i, a.width) == a.code_at(i) }

  claim every i in 0..b.count {
    advance(a.code_at(0), step, a.count + i, a.width) == b.code_at(i)
  } by {
    steps_from_first(b, step, i)
    advances_add(a.code_at(0), step, a.count, i, a.width)
  }

  codes_fit(a, a.count - 1)
  advances_add(a.code_at(0), step, a.count - 1, 1, a.width)
}

proof fn word_is(bytes: [u8], number: u64, width: Width) {
  require bytes.size == width, every k in 0..width { bytes[k] == u8.wrap(number >> (8 * k)) }

  claim word(bytes) == number & max_code(width)
}

proof fn loads_word(bytes: [u8], width: Width) {
  require width <= bytes.size <= max_list_size

  claim load_code(bytes, width) == word(bytes[..width])

  word_is(bytes[..width], bytes.load_le64_padded(), width)
}

proof fn code_reads_back(code: u64, width: Width) {
  require code <= max_code(width)

  claim word(saved_code(code, width)) == code
}

proof fn loads_stored_code(stored: [u8], count: Int, width: Width, i: Int) {
  require 0 <= i < count, count * width <= stored.size <= max_list_size

  claim load_code(stored[i * width..], width) == stored_codes(stored, count, width)[i]
  decreases count

  if i < count - 1 {
    loads_stored_code(stored, count - 1, width, i)
  } else {
    loads_word(stored[i * width..], width)
  }
}

// Wherever a stretch's bytes are, `read` finds that stretch, and stops at their end.
pub proof fn reads_back(bytes: [u8], offset: Size, saved: Sketch) {
  require bytes.size <= max_list_size, appears_at(bytes, saved.bytes(), offset)

  claim read(bytes, offset, saved.width) is some((found, end))
    and found.sketch() == saved
    and end == offset + saved.bytes().size

  width = saved.width
  header = saved_header(saved.kind(), saved.count)
  at = offset + header.size
  if saved.run is some(run) {
    prove bytes[at..at + width][..width] == saved_code(run.first, width)
    loads_word(bytes[at..at + width], width)
    code_reads_back(run.first, width)
  }
}

// If the bytes end partway through a stretch, `read` finds none there.
pub proof fn cut_is_not_read(bytes: [u8], offset: Size, saved: Sketch) {
  require offset <= bytes.size <= max_list_size,
    bytes.size < offset + saved.bytes().size,
    bytes[offset..].is_prefix_of(saved.bytes())

  claim read(bytes, offset, saved.width) is none

  width = saved.width
  header = (saved.count - 1) * 4 + Int(saved.kind())
  at = offset + leb128.encoding(header).size
  if bytes.size < at {
    cut_varint_has_no_end(bytes[offset..], header)
  } else if saved.run is some(run) and at + width <= bytes.size {
    cut_varint_has_no_end(bytes[at + width..], Int(to_zigzag(run.step, width)))
  }
}

pub proof fn cut_varint_has_no_end(cut: [u8], number: Int) {
  require number >= 0,
    cut.is_prefix_of(leb128.encoding(number)),
    cut.size < leb128.encoding(number).size

  claim leb128.end(cut, 0) == 0 by { unfold leb128.end 11 }

  varint_goes_on(number)
}

// What `read` finds doesn't depend on the bytes after it.
pub proof fn cut_keeps_stretch(bytes: [u8], cut: Int, offset: Size, width: Width) {
  require offset <= cut <= bytes.size <= max_list_size

  claim if read(bytes, offset, width) is some((whole, end)) and end <= cut {
    read(bytes[..cut], offset, width) is some((found, found_end))
      and found.count == whole.count
      and found_end == end
  } else {
    read(bytes[..cut], offset, width) is none
  }

  cut_keeps_varint(bytes, cut, offset)
  step_offset = offset + leb128.end(bytes[offset..], 0) + width
  if step_offset <= cut { cut_keeps_varint(bytes, cut, step_offset) }
}

pub proof fn cut_keeps_varint(bytes: [u8], cut: Int, offset: Int) {
  require 0 <= offset <= cut <= bytes.size

  spec whole = bytes[offset..]
  spec kept = bytes[..cut][offset..]
  claim if offset + leb128.end(whole, 0) <= cut {
    leb128.end(kept, 0) == leb128.end(whole, 0) and leb128.first(kept) == leb128.first(whole)
  } else {
    leb128.end(kept, 0) == 0
  }

  varint_ends_alike(whole, kept, 0)
  varint_reads_alike(whole, kept, leb128.end(kept, 0))
}

proof fn varint_ends_alike(whole: [u8], kept: [u8], at: Int) {
  require kept.is_prefix_of(whole), 0 <= at <= 10

  spec end = leb128.end(whole, at)
  claim end == 0 or end > at
  claim leb128.end(kept, at) == if end <= kept.size { end } else { 0 }

  decreases 10 - at

  if at < 10 { varint_ends_alike(whole, kept, at + 1) }
}

proof fn varint_reads_alike(whole: [u8], kept: [u8], size: Int) {
  require kept.is_prefix_of(whole), 0 <= size <= kept.size

  claim leb128.value(kept, size) == leb128.value(whole, size)
  decreases size

  if size > 0 { varint_reads_alike(whole, kept, size - 1) }
}

// Each byte of a varint but its last says that another follows.
proof fn varint_goes_on(number: Int) {
  require number >= 0

  claim every i in 0..leb128.encoding(number).size - 1 { leb128.encoding(number)[i] >= 128 }
  decreases number

  if number >= 128 { varint_goes_on(number / 128) }
}

proof fn stored_codes_join(a: [u8], a_count: Int, b: [u8], b_count: Int, width: Width) {
  require 0 <= a_count, a.size == a_count * width, 0 <= b_count, b_count * width <= b.size

  claim stored_codes(a + b, a_count + b_count, width)
    == stored_codes(a, a_count, width) + stored_codes(b, b_count, width)
  decreases b_count

  if b_count > 0 { stored_codes_join(a, a_count, b, b_count - 1, width) }
}

pub proof fn literals_merge(a: Sketch, b: Sketch) {
  require a.run is none, b.run is none, a.width == b.width, a.count + b.count <= max_count

  claim a.merged_literal(b).codes() == a.codes() + b.codes()
  claim a.bytes() == saved_header(:literal, a.count) + a.stored
  claim a.merged_literal(b).bytes()
    == saved_header(:literal, a.count + b.count) + a.stored + b.stored

  stored_codes_join(a.stored, a.count, b.stored, b.count, a.width)
}

pub proof fn one_more_is_stored(stored: [u8], count: Int, code: u64, width: Width) {
  require 0 <= count, stored.size == count * width, code <= max_code(width)

  claim stored_codes(stored + saved_code(code, width), count + 1, width)
    == stored_codes(stored, count, width) + [code]

  code_reads_back(code, width)
}

pub proof fn sketch_takes(sketch: Sketch) {
  claim sketch.bytes().size
    == header_bytes(sketch.count) + match sketch.run {
      some(run) => run_payload_size(run.step, sketch.width)
      none => sketch.count * sketch.width
    }

  header_takes(sketch.count, (sketch.count - 1) * 4 + Int(sketch.kind()))
  if sketch.run is some(run) { varint_takes(to_zigzag(run.step, sketch.width)) }
}

pub proof fn sketch_codes_fit(sketch: Sketch) {
  claim every code in sketch.codes() { code <= max_code(sketch.width) }

  if sketch.run is none { stored_codes_fit(sketch.stored, sketch.count, sketch.width) }
}

proof fn stored_codes_fit(stored: [u8], count: Int, width: Width) {
  require 0 <= count, count * width <= stored.size

  claim every code in stored_codes(stored, count, width) { code <= max_code(width) }
  decreases count

  if count > 0 { stored_codes_fit(stored, count - 1, width) }
}

pub proof fn has_run_codes(stretch: Stretch) {
  claim if stretch.content is :run(run) {
    stretch.codes() == run_codes(run, stretch.count, stretch.width)
  }
}

// Adding a signed step and wrapping is the same as advancing by its low bits.
pub proof fn run_adds_step(run: Run, count: Count, width: Width, step: Int) {
  require run.first <= max_code(width), run.step == u64.wrap(step) & max_code(width)

  spec codes = run_codes(run, count, width)
  claim codes[0] == run.first
  claim every i in 1..count {
    codes[i] == (codes[i - 1] + step).floor_mod(1 << (8 * width))
  } by {
    advances_add(run.first, run.step, i - 1, 1, width)
    step_wraps(codes[i - 1], step, width)
  }

  claim if step == 0 {
    every code in codes { code == run.first }
  }

  run_starts(run, count, width)
}

proof fn step_wraps(code: u64, step: Int, width: Width) {
  claim advance(code, u64.wrap(step) & max_code(width), 1, width)
    == (code + step).floor_mod(1 << (8 * width))
}

pub proof fn run_starts(run: Run, count: Count, width: Width) {
  require run.first <= max_code(width)

  claim run_codes(run, count, width)[0] == run.first
}

// A run's next code is the only one that's a step away from the code before.
pub proof fn run_goes_on(run: Run, count: Count, width: Width, i: Int, next: u64) {
  require 0 < i < count, run.step <= max_code(width), next <= max_code(width)

  spec codes = run_codes(run, count, width)
  claim (next == codes[i]) == (step_between(codes[i - 1], next, width) == run.step)

  advances_add(run.first, run.step, i - 1, 1, width)
  one_step(codes[i - 1], run.step, next, width)
}

proof fn one_step(code: u64, step: u64, next: u64, width: Width) {
  require step <= max_code(width), next <= max_code(width)

  claim (next == advance(code, step, 1, width)) == (step_between(code, next, width) == step) by bits
}
