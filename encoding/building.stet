// Builds the smallest encoding of some codes, from a plan of how to divide them.
part of encoding

pub spec fn Encoding.is_smallest(self) -> Bool {
  every other: Encoding {
    if other.width == @width and other.codes() == @codes() { @saved().size <= other.saved().size }
  }
}

// Returns the smallest encoding of the codes, each of which has to fit in the width.
pub fn encode(codes: [u64], width: Width) -> Encoding {
  proved require every code in codes { code <= stretch.max_code(width) }

  claim result.width == width
  claim result.codes() == codes
  claim result.is_smallest() by { least_is_smallest(result) }
  claim never panics
  claim terminates

  build(:listed(codes), width, plan.cheapest_division(codes, width))
}

// Returns the smallest encoding of the same codes. It reads a run's first two codes and a literal's
// every code, so its time depends only on the saved sizes.
pub fn Encoding.compacted(self) -> Encoding {
  claim result.width == @width
  claim result.codes() == @codes()
  claim result.is_smallest() by { least_is_smallest(result) }
  claim never panics
  claim terminates

  if @size == 0 { return Encoding { width: @width } }

  var planner = plan.Planner.new(@width, proof_only(@codes()))
  proof all_codes_fit(@sketches, @width)
  for located in @stretches(0, @size) {
    invariant planner.is_at(@codes(), @width, _rest.reached())
    decreases @size - _rest.reached()

    proof is_a_piece(@codes(), located.start, located.stretch.sketch())
    planner.add(located.stretch)
  }

  pieces = planner.cheapest_division()
  build(:encoded(Cursor { encoding: self, located: @locate(0) }), @width, pieces)
}

// Writes each of a plan's pieces as a stretch. It's inline so that the kind of source is settled
// when the program is built. Testing that at each code makes `pack` slower.
inline fn build(take source: Source, width: Width, pieces: [Piece]) -> Encoding {
  spec codes = old source.codes()

  proved require source.earliest() == 0, every code in codes { code <= stretch.max_code(width) }
  proved require plan.divided_size(codes, width, pieces, codes.size) is not none

  claim result.width == width
  claim result.codes() == codes
  claim plan.divided_size(codes, width, pieces, codes.size) == some(result.body.size)
  claim never panics
  claim terminates

  proof plan.prefix_is_divided(codes, width, pieces, codes.size, pieces.size)

  var rest = take source, built = Encoding { width }, literal = List<u8>()
  for done, piece in pieces {
    invariant built.width == width and built.size == plan.covered_by(pieces[..done])
    invariant built.size <= codes.size and built.codes() == codes[..built.size]
    invariant plan.divided_size(codes, width, pieces[..done], built.size) is some(size)
      and size == built.body.size
    invariant rest.codes() == codes and rest.earliest() <= built.size

    (start, count) = (built.size, piece.count())
    proof plan.next_piece_fits(codes, width, pieces, done)
    if piece.is_run() {
      first = rest.code_at(start)
      run = Run { first, step: stretch.step_between(first, rest.code_at(start + 1), width) }
      proof run_has_its_codes(codes, start, Sketch { width, count, run, stored: [] })
      built.push(Stretch { width, count, content: :run(run) })
    } else {
      literal.clear()
      for at in start..start + count {
        invariant literal.size == (at - start) * width
          and stretch.stored_codes(literal, at - start, width) == codes[start..at]
        invariant rest.codes() == codes and rest.earliest() <= at

        code = rest.code_at(at)
        proof stretch.one_more_is_stored(literal, at - start, code, width)
        stretch.put_code(edit literal, code, width)
      }

      spec sketch = Sketch { width, count, run: none, stored: literal }
      proof stretch.sketch_takes(sketch)
      prove sketch.codes() == codes[start..start + count] by { unfold sketch.codes() }
      built.push(Stretch { width, count, content: :literal(literal) })
    }
  }

  built
}

// Where `build` gets its codes, which it reads from front to back.
type Source = listed([u64]) | encoded(Cursor)

// `located` is the stretch that the last code came from, so that the next needs no search.
type Cursor { encoding: read Encoding, located: Located }
  claim @encoding.holds(@located)

spec fn Source.codes(self) -> List<u64> {
  match self {
    :listed(codes) => codes
    :encoded(cursor) => cursor.encoding.codes()
  }
}

// The first position that can still be read.
spec fn Source.earliest(self) -> Int {
  match self {
    :listed(_) => 0
    :encoded(cursor) => cursor.located.start
  }
}

inline fn Source.code_at(edit self, position: Int) -> u64 {
  proved require @earliest() <= position < @codes().size

  claim @codes() == old @codes() and @earliest() <= position
  claim result == @codes()[position]
  claim never panics
  claim terminates

  match edit self {
    :listed(codes) => codes[position]
    :encoded(cursor) => {
      cursor.located = cursor.encoding.locate_from(cursor.located, position)
      cursor.located.code_at(position)
    }
  }
}
