// One stretch of an encoding, and its bytes.
//
// A *code* is the unsigned integer, of `width` bytes, that stands for one of the user's values.
// A stretch is a header, which is the LEB128 varint of (count - 1) * 4 + kind, and then:
//
//   kind 0, repeat    the code
//   kind 1, steps     the first code, and then the step as a signed, zigzag varint
//   kind 2, literal   each of the codes
//
// Codes are little-endian. Steps wrap around at the width, so with one byte, 254, 255, 0, 1 is
// steady. That's what lets a signed number climb through zero in one stretch.

part sketch, proofs/counting, proofs/stretch

import leb128

// The most values that one encoding can stand for, which is the largest Size.
pub const max_count = 1 << 56

pub type Width = Int where 1 <= it <= 8
pub type Count = Int where 1 <= it <= max_count

// The order of these cases is part of the format.
pub type Kind = repeat | steps | literal

// A repeat is a run whose step is 0. A literal borrows its codes, as they're stored.
pub type Content = run(Run) | literal([u8])
pub data Run { first: u64, step: u64 }

pub data Stretch { width: Width, count: Count, content: Content }
  where match content {
    :run(run) => run.first <= max_code(width) and run.step <= max_code(width)
    :literal(bytes) => bytes.size == count * width
  }

pub fn max_code(width: Width) -> u64 { u64.max_value() >> (64 - 8 * width) }

// Both the code and its claims call it, so it has a claim of its own.
claim every width: Width { max_code(width) == (1 << (8 * width)) - 1 }

// The step that leads from one code to the next.
pub fn step_between(code: u64, next: u64, width: Width) -> u64 {
  claim result <= max_code(width)
  claim if next <= max_code(width) { advance(code, result, 1, width) == next } by bits

  (next -% code) & max_code(width)
}

fn advance(code: u64, step: u64, times: Size, width: Width) -> u64 {
  (code +% step *% u64(times)) & max_code(width)
}

pub fn Stretch.kind(self) -> Kind {
  match @content {
    :run(run) => if run.step == 0 { :repeat } else { :steps }
    :literal(_) => :literal
  }
}

pub fn Stretch.code_at(self, index: Int) -> u64 {
  require 0 <= index < @count

  claim result == @codes()[index] by { unfold @sketch().codes() }

  proof if @content is :literal(bytes) { loads_stored_code(bytes, @count, @width, index) }
  match @content {
    :run(run) => advance(run.first, run.step, index, @width)
    :literal(bytes) => load_code(bytes[index * @width..], @width)
  }
}

// Returns the codes in start..end, as one stretch. A lone code needs no step.
pub fn Stretch.slice(self, start: Int, end: Int) -> Stretch {
  require 0 <= start < end <= @count

  claim result.width == @width and result.count == end - start
  claim every i in 0..end - start { result.code_at(i) == @code_at(start + i) } by {
    slices_agree(self, result, start, i)
  }

  claim result.codes() == @codes()[start..end]

  content: Content = match @content {
    :run(run) =>
      :run(Run { first: @code_at(start), step: if end - start == 1 { 0 } else { run.step } })
    :literal(bytes) => :literal(bytes[start * @width..end * @width])
  }

  Stretch { width: @width, count: end - start, content }
}

// Returns one run for this stretch and the next, if the next carries on where this one stops.
pub fn Stretch.merged_run(self, next: Stretch) -> Stretch? {
  require next.width == @width, @count + next.count <= max_count

  claim if result is some(run) {
    run.width == @width
      and run.count == @count + next.count
      and (every i in 0..@count { run.code_at(i) == @code_at(i) })
      and every i in 0..next.count { run.code_at(@count + i) == next.code_at(i) }
  }

  claim if result is some(run) { run.codes() == @codes() + next.codes() } by {
    if result is some(run) {
      prove every i in 0..run.count { run.codes()[i] == (@codes() + next.codes())[i] } by {
        prove run.code_at(i) == if i < @count { @code_at(i) } else { next.code_at(i - @count) }
      }
    }
  }

  step = step_between(@code_at(@count - 1), next.code_at(0), @width)
  if not (@can_step_by(step) and next.can_step_by(step)) { return none }

  proof runs_merge(self, next, step)
  run = Run { first: @code_at(0), step }
  Stretch { width: @width, count: @count + next.count, content: :run(run) }
}

// Any two lone codes make a run, but a long step makes it larger than a literal.
pub fn Stretch.is_wasteful_pair(self) -> Bool {
  @count == 2 and @content is :run(run) and run_payload_size(run.step, @width) > 2 * @width
}

fn Stretch.can_step_by(self, step: u64) -> Bool {
  @count == 1 or (@content is :run(run) and run.step == step)
}

// Returns how many of the stretch's codes are `code`. A run takes constant time.
pub fn Stretch.occurrences(self, code: u64) -> Int {
  claim result == @codes().count_of(code)
  claim never panics

  prove every i in 0..@count { @codes()[i] <= max_code(@width) } by { codes_fit(self, i) }
  prove if @content is :run(run) { @codes() == run_codes(run, @count, @width) } by {
    unfold @sketch().codes()
  }

  if code > max_code(@width) { return 0 }
  match @content {
    :run(run) => occurrences_in_run(run, @count, @width, code)
    :literal(bytes) => {
      var found = 0
      for index in 0..@count {
        prove load_code(bytes[index * @width..], @width) == @codes()[index] by {
          loads_stored_code(bytes, @count, @width, index)
        }

        found += Int(load_code(bytes[index * @width..], @width) == code)
      }

      found
    }
  }
}

// Steps wrap around, so they can meet a code many times. This counts the indexes that solve
// index * step = code - first, modulo 2^bits.
fn occurrences_in_run(run: Run, count: Count, width: Width, code: u64) -> Int {
  require code <= max_code(width), run.step <= max_code(width)

  claim result == run_codes(run, count, width).count_of(code)
  claim never panics

  distance = step_between(run.first, code, width)
  if run.step == 0 {
    proof counts_repeats(run, count, width, code)
    return if distance == 0 { count } else { 0 }
  }

  // Every multiple of the step ends in as many zero bits as the step does. Without those the step
  // is odd, so there's one solution in each period of 2^(bits - zeros) indexes.
  zeros = run.step.trailing_zeros()
  proof step_splits(run.step, zeros, width)
  proof counts_steps(run, count, width, code, zeros, inverse(run.step >> zeros))
  proof mask_shifts((distance >> zeros) *% inverse(run.step >> zeros), zeros, width)
  if distance.trailing_zeros() < zeros { return 0 }
  first_index = ((distance >> zeros) *% inverse(run.step >> zeros)) & (max_code(width) >> zeros)
  if first_index >= u64(count) { return 0 }
  period_bits = 8 * width - zeros
  if period_bits == 64 { 1 } else { 1 + ((count - 1 - Int(first_index)) >> period_bits) }
}

// Returns the number that gives 1 when it's multiplied by `odd`, modulo 2^64. An odd number is its
// own inverse in the lowest three bits, and each round of Newton's method doubles that.
fn inverse(odd: u64) -> u64 {
  claim if odd & 1 == 1 { odd *% result == 1 }
  claim never panics

  var guess = odd
  spec var factor = u64(4)
  spec var rest = 0 -% (odd >> 1) *% (odd >> 1) -% (odd >> 1)
  proof if odd & 1 == 1 { first_error(odd) }
  for round in 0..5 {
    // The error is a multiple of `factor`, which wraps around to 0 in the last round.
    invariant if odd & 1 == 1 { 1 -% odd *% guess == factor *% rest }
    invariant factor == [u64(4), 1 << 4, 1 << 8, 1 << 16, 1 << 32, 0][round]

    proof if odd & 1 == 1 { error_is_squared(odd, guess, factor, rest) }
    guess = guess *% (2 -% odd *% guess)
    spec factor = factor *% factor
    spec rest = rest *% rest
  }

  guess
}

// The kind has the header's two lowest bits, so it never changes the header's size.
pub fn header_size(count: Count) -> Int {
  claim result == header_bytes(count)

  varint_size(u64(count - 1) * 4)
}

// The first byte of a header has room for a count of 32, and each further byte for 128 times more.
pub spec fn header_bytes(count: Int) -> Int {
  claim result >= 1
  decreases max(count, 0)

  if count <= 32 { 1 } else { 1 + header_bytes((count + 127) / 128) }
}

// The bytes that follow a run's header.
pub fn run_payload_size(step: u64, width: Width) -> Int {
  require step <= max_code(width)

  claim never panics

  if step == 0 { width } else { width + varint_size(to_zigzag(step, width)) }
}

pub fn Stretch.write(self, edit out: List<u8>) {
  claim out == old out + @sketch().bytes()

  // It takes the number of bytes that the choice of a division counts on.
  claim out.size - old out.size
    == header_bytes(@count) + match @content {
      :run(run) => run_payload_size(run.step, @width)
      :literal(_) => @count * @width
    }

  put_header(edit out, @kind(), @count)
  match @content {
    :run(run) => {
      put_code(edit out, run.first, @width)
      proof varint_takes(to_zigzag(run.step, @width))
      if run.step != 0 { leb128.put(edit out, to_zigzag(run.step, @width)) }
    }
    :literal(bytes) => out.extend(bytes)
  }
}

// Returns the stretch that starts at `offset` and the offset of its end, or none if the bytes there
// aren't a whole, valid stretch.
pub fn read(bytes: [u8], offset: Size, width: Width) -> (Stretch, Size)? {
  claim if result is some((stretch, end)) { offset < end <= bytes.size and stretch.width == width }

  var at: Int = offset
  header = try leb128.read(bytes, edit at)
  count = try Count.of(Int(header / 4) + 1)
  kind = try Kind.all.get(Int(header % 4))
  codes = try bytes.slice(at, at + if kind is :literal { count * width } else { width })
  at += codes.size

  content: Content = match kind {
    :repeat => :run(Run { first: load_code(codes, width), step: 0 })
    :steps => {
      zigzag = try leb128.read(bytes, edit at)
      if zigzag > max_code(width) { return none }
      :run(Run { first: load_code(codes, width), step: from_zigzag(zigzag, width) })
    }
    :literal => :literal(codes)
  }

  (Stretch { width, count, content }, at)
}

pub fn put_header(edit out: List<u8>, kind: Kind, count: Count) {
  claim out == old out + saved_header(kind, count)
  claim out.size == old out.size + header_bytes(count)

  header = u64(count - 1) * 4 + u64(Int(kind))
  proof header_takes(count, Int(header))
  leb128.put(edit out, header)
}

// Writing a whole word and then dropping the rest of it is faster than writing byte by byte.
pub fn put_code(edit out: List<u8>, code: u64, width: Width) {
  claim out == old out + saved_code(code, width)

  end = out.size + width
  out.put_le64(code)
  out.truncate(end)
}

fn load_code(bytes: [u8], width: Width) -> u64 { bytes.load_le64_padded() & max_code(width) }

pub fn varint_size(number: u64) -> Int { ((number | 1).bit_width() + 6) / 7 }

// Numbers the steps 0, -1, 1, -2, 2… as 0, 1, 2, 3, 4…, so that a small fall is as short as a small
// rise. A step in the upper half of the width's range is a fall.
fn to_zigzag(step: u64, width: Width) -> u64 {
  require step <= max_code(width)

  claim result <= max_code(width) and from_zigzag(result, width) == step

  if step <= max_code(width) / 2 { step * 2 } else { (max_code(width) - step) * 2 + 1 }
}

fn from_zigzag(zigzag: u64, width: Width) -> u64 {
  require zigzag <= max_code(width)

  if zigzag % 2 == 0 { zigzag / 2 } else { max_code(width) - zigzag / 2 }
}
