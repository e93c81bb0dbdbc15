// A sequence of codes, kept in its encoded form.
//
// Saved, it's one byte for the width, then the number of codes as a varint, and then the stretches.

part proofs/cutting, proofs/encoding

import leb128
import ./piece { Piece }
import ./plan
import ./refusals { OverLimit, PartOverLimit, PartRefusal, PartWrongWidth, Refusal, WrongWidth }
import ./stretch { Run, Sketch, Stretch, Width, max_count }

// A search reads up to this many headers, and in return the marks take only a byte per stretch.
const stretches_per_mark = 16

// Where a stretch starts, in codes and in bytes.
pub data Mark { start: Size, offset: Size }

// The body is the stretches, one after another, and `size` is the number of codes in them.
// `sketches` lists those stretches for proofs, and isn't stored.
pub type Encoding {
  pub readonly width: Width,
  pub readonly size: Size = 0,
  body: List<u8> = [],
  stretch_count: Size = 0,
  marks: List<Mark> = [],
  sketches: ProofOnly<List<Sketch>> = proof_only([]),
}
  claim all_have_width(@sketches, @width)
  claim @body == bytes_of(@sketches)
  claim @size == codes_of(@sketches).size
  claim @stretch_count == @sketches.size and @stretch_count <= @size
  claim @marks.size == (@stretch_count + stretches_per_mark - 1) / stretches_per_mark
  claim are_starts(@marks, @sketches)
  claim if @size == 0 { @marks.size == 0 } else { @marks.size > 0 and @marks[0].start == 0 }

// The plain list that an encoding stands for.
pub spec fn Encoding.codes(self) -> List<u64> {
  claim result.size == @size

  codes_of(@sketches)
}

// The bytes that it's saved as.
pub spec fn Encoding.saved(self) -> List<u8> { [u8(@width)] + leb128.encoding(@size) + @body }

pub spec fn Encoding.is_saved_as(self, bytes: [u8], width: Width) -> Bool {
  @width == width and @saved() == bytes
}

// Whether the bytes are what it's saved as, though they may stop short of its end or go on past it.
spec fn Encoding.agrees_with(self, bytes: [u8], width: Width) -> Bool {
  @width == width and (bytes.is_prefix_of(@saved()) or @saved().is_prefix_of(bytes))
}

pub spec fn Encoding.is_smallest(self) -> Bool {
  every other: Encoding {
    if other.width == @width and other.codes() == @codes() { @saved().size <= other.saved().size }
  }
}

pub spec fn all_codes(parts: [Encoding]) -> List<u64> { parts.flat_map(each => each.codes()) }

pub spec fn all_saved(parts: [Encoding]) -> List<u8> { parts.flat_map(each => each.saved()) }

// Whether these, saved end to end, begin with the bytes.
pub spec fn begin_with(parts: [Encoding], bytes: [u8], width: Width) -> Bool {
  (every each in parts { each.width == width }) and bytes.is_prefix_of(all_saved(parts))
}

pub spec fn are_saved_as(parts: [Encoding], bytes: [u8], width: Width) -> Bool {
  begin_with(parts, bytes, width) and bytes.size == all_saved(parts).size
}

// Whether the bytes end partway through the last of these.
pub spec fn are_cut_to(parts: [Encoding], bytes: [u8], width: Width) -> Bool {
  begin_with(parts, bytes, width)
    and parts.size > 0
    and all_saved(parts[..parts.size - 1]).size < bytes.size < all_saved(parts).size
}

spec fn codes_of(sketches: [Sketch]) -> List<u64> {
  last = sketches.last() else return []
  codes_of(sketches[..sketches.size - 1]) + last.codes()
}

spec fn bytes_of(sketches: [Sketch]) -> List<u8> {
  last = sketches.last() else return []
  bytes_of(sketches[..sketches.size - 1]) + last.bytes()
}

spec fn all_have_width(sketches: [Sketch], width: Width) -> Bool {
  every sketch in sketches { sketch.width == width }
}

pub fn Encoding.new(width: Width) -> Encoding { Encoding { width } }

// Returns the smallest encoding of the codes, each of which has to fit in the width.
pub fn encode(codes: [u64], width: Width) -> Encoding {
  proved require every code in codes { code <= stretch.max_code(width) }

  claim result.width == width
  claim result.codes() == codes
  claim result.is_smallest() by { least_is_smallest(result) }
  claim never panics
  claim terminates

  build(:listed(codes), width, plan.cheapest_division(codes, width))
}

// Returns the smallest encoding of the same codes. It reads a run's first two codes and a literal's
// every code, so its time depends only on the saved sizes.
pub fn Encoding.compacted(self) -> Encoding {
  claim result.width == @width
  claim result.codes() == @codes()
  claim result.is_smallest() by { least_is_smallest(result) }
  claim never panics
  claim terminates

  if @size == 0 { return Encoding { width: @width } }

  var planner = plan.Planner.new(@width, proof_only(@codes()))
  proof all_codes_fit(@sketches, @width)
  for located in @stretches(0, @size) {
    invariant planner.is_at(@codes(), @width, _rest.reached())
    decreases @size - _rest.reached()

    proof is_a_piece(@codes(), located.start, located.stretch.sketch())
    planner.add(located.stretch)
  }

  pieces = planner.cheapest_division()
  build(:encoded(Cursor { encoding: self, located: @locate(0) }), @width, pieces)
}

// Writes each of a plan's pieces as a stretch. It's inline so that the kind of source is settled
// when the program is built. Testing that at each code makes `pack` slower.
inline fn build(take source: Source, width: Width, pieces: [Piece]) -> Encoding {
  spec codes = old source.codes()

  proved require source.earliest() == 0, every code in codes { code <= stretch.max_code(width) }
  proved require plan.divided_size(codes, width, pieces, codes.size) is not none

  claim result.width == width
  claim result.codes() == codes
  claim plan.divided_size(codes, width, pieces, codes.size) == some(result.body.size)
  claim never panics
  claim terminates

  proof plan.prefix_is_divided(codes, width, pieces, codes.size, pieces.size)

  var rest = take source, built = Encoding { width }, literal = List<u8>()
  for done, piece in pieces {
    invariant built.width == width and built.size == plan.covered_by(pieces[..done])
    invariant built.size <= codes.size and built.codes() == codes[..built.size]
    invariant plan.divided_size(codes, width, pieces[..done], built.size) is some(size)
      and size == built.body.size
    invariant rest.codes() == codes and rest.earliest() <= built.size

    (start, count) = (built.size, piece.count())
    proof plan.next_piece_fits(codes, width, pieces, done)
    if piece.is_run() {
      first = rest.code_at(start)
      run = Run { first, step: stretch.step_between(first, rest.code_at(start + 1), width) }
      proof run_has_its_codes(codes, start, Sketch { width, count, run, stored: [] })
      built.push(Stretch { width, count, content: :run(run) })
    } else {
      literal.clear()
      for at in start..start + count {
        invariant literal.size == (at - start) * width
          and stretch.stored_codes(literal, at - start, width) == codes[start..at]
        invariant rest.codes() == codes and rest.earliest() <= at

        code = rest.code_at(at)
        proof stretch.one_more_is_stored(literal, at - start, code, width)
        stretch.put_code(edit literal, code, width)
      }

      spec sketch = Sketch { width, count, run: none, stored: literal }
      proof stretch.sketch_takes(sketch)
      prove sketch.codes() == codes[start..start + count] by { unfold sketch.codes() }
      built.push(Stretch { width, count, content: :literal(literal) })
    }
  }

  built
}

// Where `build` gets its codes, which it reads from front to back.
type Source = listed([u64]) | encoded(Cursor)

// `located` is the stretch that the last code came from, so that the next needs no search.
type Cursor { encoding: read Encoding, located: Located }
  claim @encoding.holds(@located)

spec fn Source.codes(self) -> List<u64> {
  match self {
    :listed(codes) => codes
    :encoded(cursor) => cursor.encoding.codes()
  }
}

// The first position that can still be read.
spec fn Source.earliest(self) -> Int {
  match self {
    :listed(_) => 0
    :encoded(cursor) => cursor.located.start
  }
}

inline fn Source.code_at(edit self, position: Int) -> u64 {
  proved require @earliest() <= position < @codes().size

  claim @codes() == old @codes() and @earliest() <= position
  claim result == @codes()[position]
  claim never panics
  claim terminates

  match edit self {
    :listed(codes) => codes[position]
    :encoded(cursor) => {
      cursor.located = cursor.encoding.locate_from(cursor.located, position)
      cursor.located.code_at(position)
    }
  }
}

// Checks every stretch and expands none, so its time and memory depend only on the input's size.
// Input that's larger than it need be is accepted, since slices and joins can be.
pub fn from_bytes(bytes: [u8], width: Width, max_values: Size) -> Encoding fails Refusal {
  claim if succeeds { result.size <= max_values and result.width == width }
  claim if fails :over_limit(e) { 0 <= e.size <= max_count }
  claim every original: Encoding {
    if original.is_saved_as(bytes, width) {
      if original.size <= max_values {
        succeeds and result.codes() == original.codes() and result.saved() == bytes
      } else {
        fails :over_limit(_)
      }
    }
  }

  claim never panics
  claim terminates

  (encoding, end) = load_first(bytes, width, max_values)
  if end < bytes.size { fail :damaged(end) }
  encoding
}

// Loads encodings that were saved end to end, and joins them in order.
pub fn from_parts(bytes: [u8], width: Width, max_values: Size) -> Encoding fails PartRefusal {
  claim if succeeds { result.size <= max_values and result.width == width }
  claim succeeds == (sound_length(bytes, width, max_values) == bytes.size)
  claim if fails refusal { refusal.offset() == sound_length(bytes, width, max_values) }
  claim every originals: List<Encoding> {
    if are_saved_as(originals, bytes, width) {
      if all_codes(originals).size <= max_values {
        succeeds and result.codes() == all_codes(originals)
      } else {
        fails :over_limit(_)
      }
    }
  }

  claim every originals: List<Encoding> {
    if are_cut_to(originals, bytes, width) {
      whole = originals[..originals.size - 1]
      fails
        and if all_codes(whole).size <= max_values and originals[whole.size].size <= max_values {
          fails :damaged(at) and at == all_saved(whole).size
        }
    }
  }

  claim never panics
  claim terminates

  var joined = Encoding { width }, offset: Size = 0
  spec var done = 0
  while offset < bytes.size {
    invariant sound_length(bytes, width, max_values)
      == offset + sound_length(bytes[offset..], width, max_values - joined.size)
    invariant every originals: List<Encoding> {
      if begin_with(originals, bytes, width) { are_loaded(originals, done, offset, joined.codes()) }
    }

    prove every originals: List<Encoding> {
      if begin_with(originals, bytes, width) { has_next(originals, done, bytes, offset, width) }
    } by {
      next_part_follows(originals, done, bytes, offset, width)
    }

    // A part gets the whole limit, and not what's left of it, to be refused as it would be alone.
    (next, length) = load_first(bytes[offset..], width, max_values) catch refusal {
      fail match refusal {
        :damaged(_) => PartRefusal.damaged(offset)
        :over_limit(e) =>
          :over_limit(PartOverLimit { offset, size: joined.size + e.size, max_values })
        :wrong_width(e) => :wrong_width(PartWrongWidth { offset, found: e.found, expected: width })
      }
    }

    size = joined.size + next.size
    if size > max_values { fail :over_limit(PartOverLimit { offset, size, max_values }) }
    joined.append(next)
    offset += length
    spec done += 1
  }

  joined
}

// Loads the encoding that the bytes begin with, and returns the offset of its end too.
fn load_first(bytes: [u8], width: Width, max_values: Size) -> (Encoding, Size) fails Refusal {
  claim if succeeds { result.0.size <= max_values and result.0.width == width }
  claim if succeeds { 0 < result.1 <= bytes.size }
  claim if fails :over_limit(e) { 0 <= e.size <= max_count }
  claim if first_part(bytes, width, max_values) is some((size, length)) {
    succeeds and result.0.size == size and result.1 == length
  } else {
    fails
  }

  claim every original: Encoding {
    if original.agrees_with(bytes, width) {
      if bytes.size < original.saved().size {
        fails and if original.size <= max_values { fails :damaged(_) }
      } else if original.size <= max_values {
        succeeds and result.0.sketches == original.sketches and result.1 == original.saved().size
      } else {
        fails :over_limit(_)
      }
    }
  }

  claim never panics
  claim terminates

  prove every original: Encoding {
    if original.agrees_with(bytes, width) { has_preamble(bytes, original) }
  } by {
    preamble_reads_back(bytes, original)
  }

  found = bytes.first() else fail :damaged(0)
  if found != width { fail :wrong_width(WrongWidth { found, expected: width }) }

  var body_offset = 1
  declared = leb128.read(bytes, edit body_offset) else fail :damaged(1)
  size = Size.of(declared) else fail :damaged(1)
  if size > max_values { fail :over_limit(OverLimit { size, max_values }) }

  var encoding = Encoding { width }, offset: Size = body_offset
  prove every original: Encoding {
    if original.agrees_with(bytes, width) { is_loaded_up_to(bytes, offset, [], original) }
  } by {
    loading_goes_on(bytes, offset, [], original)
  }

  while encoding.size < size {
    invariant stretches_end(bytes, offset, width, size - encoding.size)
      == stretches_end(bytes, body_offset, width, size)
    invariant every original: Encoding {
      if original.agrees_with(bytes, width) {
        is_loaded_up_to(bytes, offset, encoding.sketches, original)
      }
    }

    (next, end_offset) = stretch.read(bytes, offset, width) else fail :damaged(offset)
    if next.count > size - encoding.size { fail :damaged(offset) }
    encoding.push(next)
    offset = end_offset
    prove every original: Encoding {
      if original.agrees_with(bytes, width) {
        is_loaded_up_to(bytes, offset, encoding.sketches, original)
      }
    } by {
      loading_goes_on(bytes, offset, encoding.sketches, original)
    }
  }

  (encoding, offset)
}

pub fn Encoding.to_bytes(self) -> List<u8> {
  claim result == @saved()

  var bytes: List<u8> = [u8(@width)]
  leb128.put(edit bytes, u64(@size))
  bytes.extend(@body)
  bytes
}

pub fn Encoding.byte_size(self) -> Int {
  claim result == @saved().size

  proof stretch.varint_takes(u64(@size))
  1 + stretch.varint_size(u64(@size)) + @body.size
}

pub fn Encoding.occurrences(self, code: u64) -> Int {
  claim result == @codes().count_of(code)
  claim never panics
  claim terminates

  var found = 0
  for located in @stretches(0, @size) {
    invariant found == @codes()[.._rest.reached()].count_of(code)
    decreases @size - _rest.reached()

    prove @codes()[..located.end()] == @codes()[..located.start] + located.stretch.codes()
    found += located.stretch.occurrences(code)
  }

  found
}

// Copies the stretches that have the codes in start..end, and trims the first and the last.
pub fn Encoding.slice(self, start: Size, end: Size) -> Encoding {
  require start <= end <= @size

  claim result.width == @width
  claim result.codes() == @codes()[start..end]
  claim never panics
  claim terminates

  var sliced = Encoding { width: @width }
  for located in @stretches(start, end) {
    invariant _rest.reached() == end or start < min(@stretch_at(_rest.mark).end(), end)
    invariant sliced.codes() == @codes()[start..max(start, _rest.reached())]
    decreases end - _rest.reached()

    low = max(start, located.start)
    high = min(end, located.end())
    sliced.push(located.stretch.slice(low - located.start, high - located.start))
  }

  sliced
}

// Adds the other's codes at the end. The two stretches that meet become one if both are literals,
// or one carries on the other's run.
pub fn Encoding.append(edit self, other: Encoding) {
  require other.width == @width, @size + other.size <= max_count

  claim @codes() == (old self).codes() + other.codes() and @width == old @width
  claim never panics
  claim terminates

  for located in other.stretches(0, other.size) {
    invariant @codes() == (old self).codes() + other.codes()[.._rest.reached()]
    decreases other.size - _rest.reached()

    if not (located.start == 0 and @extend_last(located.stretch)) { @push(located.stretch) }
  }
}

// Makes `next` a part of the last stretch, or returns false if it can't be.
fn Encoding.extend_last(edit self, next: Stretch) -> Bool {
  require next.width == @width, @size + next.count <= max_count

  claim @codes() == if result { (old self).codes() + next.codes() } else { (old self).codes() }
  claim @width == old @width
  claim never panics

  if @size == 0 { return false }

  // Starting at the last mark, with no search, keeps many appends linear in their number.
  last = @locate_from(@stretch_at(@marks[@marks.size - 1]), @size - 1)
  offset = last.offset
  var rewritten = List<u8>()

  if last.stretch.merged_run(next) is some(run) and not run.is_wasteful_pair() {
    spec merged = run.sketch()
    proof last_is_replaced(@marks, @sketches, last.stretch.sketch(), merged)
    run.write(edit rewritten)
    @body.replace_range(offset, @body.size, rewritten)
    @sketches = proof_only(@sketches[..@sketches.size - 1] + [merged])
  } else if last.stretch.content is :literal(held) and next.content is :literal(more) {
    spec merged = last.stretch.sketch().merged_literal(next.sketch())
    proof stretch.literals_merge(last.stretch.sketch(), next.sketch())
    proof last_is_replaced(@marks, @sketches, last.stretch.sketch(), merged)

    // The literal's codes stay where they are, so that many small appends don't each copy them.
    codes_offset = last.end_offset - held.size
    stretch.put_header(edit rewritten, :literal, last.stretch.count + next.count)
    @body.replace_range(offset, codes_offset, rewritten)
    @body.extend(more)
    @sketches = proof_only(@sketches[..@sketches.size - 1] + [merged])
  } else {
    return false
  }

  @size += next.count
  true
}

// A stretch, and where it is: `start` counts codes, and `offset` and `end_offset` count bytes.
pub data Located { stretch: Stretch, start: Size, offset: Size, end_offset: Size }
  where start + stretch.count <= max_count

// The position just after the stretch's last code.
pub fn Located.end(self) -> Int { @start + @stretch.count }

pub fn Located.next_mark(self) -> Mark { Mark { start: @end(), offset: @end_offset } }

pub fn Located.code_at(self, position: Int) -> u64 {
  require @start <= position < @end()

  @stretch.code_at(position - @start)
}

pub spec fn Encoding.has_start(self, start: Int, offset: Int) -> Bool {
  sketch_at(@sketches, start, offset) is not none
}

// Whether this is one of the encoding's stretches, in its true place.
pub spec fn Encoding.holds(self, located: Located) -> Bool {
  sketch = located.stretch.sketch()
  end = located.start + sketch.count
  sketch_at(@sketches, located.start, located.offset) == some(sketch)
    and sketch.width == @width
    and end <= @size
    and sketch.codes() == @codes()[located.start..end]
    and located.end_offset == located.offset + sketch.bytes().size
    and if end < @size {
      @has_start(end, located.end_offset)
    } else {
      @sketches.last() == some(sketch) and located.end_offset == @body.size
    }
}

// Returns the stretch that has the code at this position.
pub fn Encoding.locate(self, position: Int) -> Located {
  require 0 <= position < @size

  claim @holds(result)
  claim result.start <= position < result.end()
  claim never panics
  claim terminates

  mark = @marks[@marks.partition_point(mark => mark.start <= position) - 1]
  @locate_from(@stretch_at(mark), position)
}

// The same, by going forward from a stretch that starts no later.
inline fn Encoding.locate_from(self, earlier: Located, position: Int) -> Located {
  proved require @holds(earlier), earlier.start <= position < @size

  claim @holds(result)
  claim result.start <= position < result.end()
  claim never panics
  claim terminates

  var located = earlier
  while located.end() <= position {
    decreases position - located.start

    located = @stretch_at(located.next_mark())
  }

  located
}

// Goes through each stretch that has any of the codes in start..end.
pub fn Encoding.stretches(self, start: Size, end: Size) -> Stretches {
  require start <= end <= @size

  claim identical(result.encoding, self) and result.end == end
  claim result.reached() <= start
  claim result.reached() == end or start < min(@stretch_at(result.mark).end(), end)

  mark = if start == end {
    Mark { start, offset: 0 }
  } else if start == 0 {
    @marks[0]
  } else {
    first = @locate(start)
    Mark { start: first.start, offset: first.offset }
  }

  Stretches { encoding: self, mark, end }
}

// `mark` is where the next stretch starts.
pub type Stretches {
  pub readonly encoding: read Encoding,
  pub readonly mark: Mark,
  pub readonly end: Size,
}
  claim @end <= @encoding.size
  claim if @mark.start < @end { @encoding.has_start(@mark.start, @mark.offset) }

// The position that the stretches so far have reached, or `end` if they've gone past it.
pub spec fn Stretches.reached(self) -> Int { min(@mark.start, @end) }

pub Stretches is Iterator {
  fn next(edit self) -> Located? {
    if @mark.start >= @end { return none }
    located = @encoding.stretch_at(@mark)
    @mark = located.next_mark()
    located
  }
}

pub fn Encoding.stretch_at(self, mark: Mark) -> Located {
  proved require @has_start(mark.start, mark.offset)

  claim @holds(result)
  claim result.start == mark.start
  claim never panics

  proof if sketch_at(@sketches, mark.start, mark.offset) is some(sketch) {
    is_in_place(@sketches, @width, mark.start, mark.offset, sketch)
    stretch.reads_back(@body, mark.offset, sketch)
  }

  (found, end_offset) =
    stretch.read(@body, mark.offset, @width) else panic("an encoding holds only valid stretches")

  Located { stretch: found, start: mark.start, offset: mark.offset, end_offset }
}

// Adds a stretch as it is.
pub fn Encoding.push(edit self, next: Stretch) {
  require next.width == @width, @size + next.count <= max_count

  claim @sketches == old @sketches + [next.sketch()]
  claim @codes() == (old self).codes() + next.codes()
  claim @size == old @size + next.count and @width == old @width
  claim never panics

  if @stretch_count % stretches_per_mark == 0 {
    @marks.push(Mark { start: @size, offset: @body.size })
  }

  @stretch_count += 1
  next.write(edit @body)
  @size += next.count
  @sketches = proof_only(@sketches + [next.sketch()])
}
