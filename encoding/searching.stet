// Finds the stretch that has a position, goes through the stretches in order, and counts a code.
part of encoding

// A stretch, and where it is: `start` counts codes, and `offset` and `end_offset` count bytes.
pub data Located { stretch: Stretch, start: Size, offset: Size, end_offset: Size }
  where start + stretch.count <= max_count

// The position just after the stretch's last code.
pub fn Located.end(self) -> Int { @start + @stretch.count }

pub fn Located.next_mark(self) -> Mark { Mark { start: @end(), offset: @end_offset } }

pub fn Located.code_at(self, position: Int) -> u64 {
  require @start <= position < @end()

  @stretch.code_at(position - @start)
}

pub spec fn Encoding.has_start(self, start: Int, offset: Int) -> Bool {
  sketch_at(@sketches, start, offset) is not none
}

// Whether this is one of the encoding's stretches, in its true place.
pub spec fn Encoding.holds(self, located: Located) -> Bool {
  sketch = located.stretch.sketch()
  end = located.start + sketch.count
  sketch_at(@sketches, located.start, located.offset) == some(sketch)
    and sketch.width == @width
    and end <= @size
    and sketch.codes() == @codes()[located.start..end]
    and located.end_offset == located.offset + sketch.bytes().size
    and if end < @size {
      @has_start(end, located.end_offset)
    } else {
      @sketches.last() == some(sketch) and located.end_offset == @body.size
    }
}

// Returns the stretch that has the code at this position.
pub fn Encoding.locate(self, position: Int) -> Located {
  require 0 <= position < @size

  claim @holds(result)
  claim result.start <= position < result.end()
  claim never panics
  claim terminates

  mark = @marks[@marks.partition_point(mark => mark.start <= position) - 1]
  @locate_from(@stretch_at(mark), position)
}

// The same, by going forward from a stretch that starts no later.
inline fn Encoding.locate_from(self, earlier: Located, position: Int) -> Located {
  proved require @holds(earlier), earlier.start <= position < @size

  claim @holds(result)
  claim result.start <= position < result.end()
  claim never panics
  claim terminates

  var located = earlier
  while located.end() <= position {
    decreases position - located.start

    located = @stretch_at(located.next_mark())
  }

  located
}

// Goes through each stretch that has any of the codes in start..end.
pub fn Encoding.stretches(self, start: Size, end: Size) -> Stretches {
  require start <= end <= @size

  claim identical(result.encoding, self) and result.end == end
  claim result.reached() <= start
  claim result.reached() == end or start < min(@stretch_at(result.mark).end(), end)

  mark = if start == end {
    Mark { start, offset: 0 }
  } else if start == 0 {
    @marks[0]
  } else {
    first = @locate(start)
    Mark { start: first.start, offset: first.offset }
  }

  Stretches { encoding: self, mark, end }
}

// `mark` is where the next stretch starts.
pub type Stretches {
  pub readonly encoding: read Encoding,
  pub readonly mark: Mark,
  pub readonly end: Size,
}
  claim @end <= @encoding.size
  claim if @mark.start < @end { @encoding.has_start(@mark.start, @mark.offset) }

// The position that the stretches so far have reached, or `end` if they've gone past it.
pub spec fn Stretches.reached(self) -> Int { min(@mark.start, @end) }

pub Stretches is Iterator {
  fn next(edit self) -> Located? {
    if @mark.start >= @end { return none }
    located = @encoding.stretch_at(@mark)
    @mark = located.next_mark()
    located
  }
}

pub fn Encoding.stretch_at(self, mark: Mark) -> Located {
  proved require @has_start(mark.start, mark.offset)

  claim @holds(result)
  claim result.start == mark.start
  claim never panics

  proof if sketch_at(@sketches, mark.start, mark.offset) is some(sketch) {
    is_in_place(@sketches, @width, mark.start, mark.offset, sketch)
    stretch.reads_back(@body, mark.offset, sketch)
  }

  (found, end_offset) =
    stretch.read(@body, mark.offset, @width) else panic("an encoding holds only valid stretches")

  Located { stretch: found, start: mark.start, offset: mark.offset, end_offset }
}

pub fn Encoding.occurrences(self, code: u64) -> Int {
  claim result == @codes().count_of(code)
  claim never panics
  claim terminates

  var found = 0
  for located in @stretches(0, @size) {
    invariant found == @codes()[.._rest.reached()].count_of(code)
    decreases @size - _rest.reached()

    prove @codes()[..located.end()] == @codes()[..located.start] + located.stretch.codes()
    found += located.stretch.occurrences(code)
  }

  found
}
