// Chooses the division of a list of codes that takes the fewest bytes.
//
// The cheapest division of a prefix is the cheapest division of a shorter prefix, and then one more
// stretch. Trying every start for that stretch would take quadratic time, but only a handful of
// starts can ever win (see Starts and Search), so this takes linear time.

part proofs/plan, proofs/runs, proofs/tracing

import ./piece { Piece }
import ./stretch {
  Count, Stretch, Width, header_bytes, header_size, run_payload_size, step_between,
}

// The bytes that the pieces take, or none unless they're a division of codes[..end].
pub spec fn divided_size(codes: [u64], width: Width, pieces: [Piece], end: Int) -> Int? {
  last = pieces.last() else return if end == 0 { some(0) } else { none }
  start = end - last.count()
  if not fits(codes, width, last.is_run(), start, end) { return none }
  before = try divided_size(codes, width, pieces[..pieces.size - 1], start)
  before + piece_size(codes, width, last.is_run(), start, end)
}

// Any codes can be a literal, but those of a run all have to be one step apart.
pub spec fn fits(codes: [u64], width: Width, is_run: Bool, start: Int, end: Int) -> Bool {
  0 <= start < end <= codes.size
    and (not is_run
      or every i in start + 1..end { step_to(codes, width, i) == step_to(codes, width, end - 1) })
}

pub spec fn piece_size(codes: [u64], width: Width, is_run: Bool, start: Int, end: Int) -> Int {
  count = end - start
  payload = if is_run and count > 1 {
    run_payload_size(step_to(codes, width, end - 1), width)
  } else {
    count * width
  }

  header_bytes(count) + payload
}

pub spec fn step_to(codes: [u64], width: Width, i: Int) -> u64 {
  if 0 < i < codes.size { step_between(codes[i - 1], codes[i], width) } else { 0 }
}

// Of two divisions of the same size, this prefers the one that ends in a run, which is quicker to
// count in. It returns a lone code as a literal, which is the same size as a repeat of one.
pub fn cheapest_division(codes: [u64], width: Width) -> List<Piece> {
  // It's a division of the codes, and no other is smaller.
  claim divided_size(codes, width, result, codes.size) == some(least(codes, width, codes.size))
  claim every other: List<Piece> {
    if divided_size(codes, width, other, codes.size) is some(other_size) {
      divided_size(codes, width, result, codes.size) is some(size) and size <= other_size
    }
  } by {
    none_is_below_least(codes, width, other, codes.size)
  }

  claim never panics
  claim terminates

  var last_pieces = List.filled(codes.size, Piece.literal(0, 1))
  var search = Search { width, codes: proof_only(codes) }
  for at, code in codes {
    // The search has seen just the codes before this one.
    invariant search.is_right() and search.at == at

    // Each entry so far ends a cheapest division of its prefix.
    invariant every i in 0..at { ends_best(codes, width, last_pieces[i], i + 1) }

    last_pieces[at] = search.add(code)
  }

  proof traced_is_least(codes, width, :table(last_pieces), codes.size)
  trace_back(:table(last_pieces), codes.size)
}

// The last piece of the cheapest division of each prefix, noted in one of two ways to save memory.
//
// A table has a Piece for each code. That suits a plain list, but a run of a trillion codes would
// never fit. Turns note only where the last piece's start or kind changes, so a run needs just a
// few. But that can change at every code, and a Turn takes 16 bytes where a Piece takes 8, so
// `pack` could need twice the room for turns as it does for a table.
type LastPieces = table([Piece]) | turns([Turn])

// The cheapest divisions of the first `end` codes, and of more up to the next turn, all end in a
// piece that has the same start and kind. `last` is that piece at `end`.
type Turn { end: Size, last: Piece }
  claim @last.count() <= @end

fn Turn.piece_to(self, end: Size) -> Piece {
  proved require @end <= end

  @last.longer_by(end - @end)
}

// Returns the cheapest division of the first `size` codes, by following its pieces from the last.
// It's inline so that the way they were noted is settled when the program is built.
inline fn trace_back(last_pieces: LastPieces, size: Size) -> List<Piece> {
  proved require every end in 1..size + 1 {
    last_pieces.at(end) is some(last) and last.count() <= end
  }

  claim result == traced(last_pieces, size)
  claim never panics
  claim terminates

  var rest = last_pieces, pieces = List<Piece>(), end: Int = size
  while end > 0 {
    invariant traced(last_pieces, size) == traced(last_pieces, end) + pieces.reversed()
    invariant end <= size
      and every earlier in 1..end + 1 { rest.at(earlier) == last_pieces.at(earlier) }
    decreases end

    piece = rest.go_back_to(end)
    pieces.push(piece)
    end -= piece.count()
  }

  pieces.reverse()
  pieces
}

// Returns the last piece of the first `end` codes. It drops any later turns, so that the next call
// needn't pass them again.
inline fn LastPieces.go_back_to(edit self, end: Size) -> Piece {
  proved require @at(end) is not none

  claim some(result) == (old self).at(end)
  claim every earlier in 1..end + 1 { @at(earlier) == (old self).at(earlier) }
  claim never panics
  claim terminates

  match edit self {
    :table(pieces) => pieces[end - 1]
    :turns(turns) => {
      spec all = turns
      while turns[turns.size - 1].end > end {
        invariant every earlier in 1..end + 1 {
          piece_by_turns(turns, earlier) == piece_by_turns(all, earlier)
        }

        decreases turns.size

        turns = turns[..turns.size - 1]
      }

      turns[turns.size - 1].piece_to(end)
    }
  }
}

// Finds the same division as `cheapest_division` for codes that come in stretches, without
// expanding their runs.
pub type Planner { search: Search, turns: List<Turn> = [] }

// Whether it has planned the first `at` of these codes.
pub spec fn Planner.is_at(self, codes: [u64], width: Width, at: Int) -> Bool {
  @codes() == codes and @width() == width and @at() == at and @is_right()
}

pub spec fn Planner.codes(self) -> List<u64> { @search.codes }
pub spec fn Planner.width(self) -> Width { @search.width }
pub spec fn Planner.at(self) -> Int { @search.at }

pub spec fn Planner.is_right(self) -> Bool {
  @search.is_right() and turns_are_best(@codes(), @width(), @turns, @at())
}

pub fn Planner.new(width: Width, codes: ProofOnly<List<u64>>) -> Planner {
  proved require codes.size <= stretch.max_count

  claim result.is_at(codes, width, 0)

  Planner { search: Search { width, codes } }
}

// A run takes constant time. A literal grows with each code, so within a few the run is cheaper.
pub fn Planner.add(edit self, next: Stretch) {
  proved require @is_right()
  proved require fits(@codes(), @width(), next.content is :run(_), @at(), @at() + next.count)
  proved require @codes()[@at()..@at() + next.count] == next.codes()

  claim @is_at(old @codes(), old @width(), old @at() + next.count)
  claim never panics
  claim terminates

  spec codes = @codes()
  spec width = @width()
  spec start = @at()
  for index in 0..next.count {
    invariant @is_at(codes, width, start + index)

    last = @search.add(next.code_at(index))
    if not (@turns.last() is some(turn) and turn.piece_to(@search.at) == last) {
      @turns.push(Turn { end: @search.at, last })
    }

    prove turns_are_best(codes, width, @turns, @search.at)

    // From its third code on, the search has this run's step and has settled where to start it.
    if 2 <= index < next.count - 1 and next.content is :run(_) and last.is_run() {
      @search.pass_over(next.count - 1 - index, next.code_at(next.count - 1))
      return
    }
  }
}

pub fn Planner.cheapest_division(self) -> List<Piece> {
  proved require @is_right()

  claim divided_size(@codes(), @width(), result, @at()) == some(least(@codes(), @width(), @at()))
  claim never panics
  claim terminates

  proof traced_is_least(@codes(), @width(), :turns(@turns), @at())
  trace_back(:turns(@turns), @search.at)
}

// What the search has to remember of the codes so far, which is the same however many there are.
type Search {
  width: Width,
  at: Size = 0,
  last_code: u64 = 0,

  // The sizes of the cheapest divisions of the first `at` codes, and of all but the last of those.
  size: Int = 0,
  earlier_size: Int = 0,
  literals: Starts = Starts {},

  // The run that the last two codes are in: its step, its bytes after the header, and its best
  // start. That's its first code, or its second if the stretch before can take the first for free.
  // Any later start costs at least as much more as it could save on the header.
  step: u64 = 0,
  payload_size: Int = 0,
  run: Start = Start { at: 0, cost: 0 },

  // For proofs: all of the codes, including those still to come, and where that run's first one is.
  codes: ProofOnly<List<u64>>,
  steady_from: ProofOnly<Int> = proof_only(0),
}

// Takes the next code, and returns the last piece of the cheapest division that ends with it.
inline fn Search.add(edit self, code: u64) -> Piece {
  proved require @is_right(), @codes.get(@at) == code

  claim @is_right() and @at == old @at + 1 and @codes == old @codes and @width == old @width
  claim ends_best(@codes, @width, result, @at)
  claim if result.is_run() { result.count() == @at - @run.at }
  claim never panics
  claim terminates

  spec codes = @codes
  at = @at
  end = at + 1

  // Taking off the bytes of the codes before each start makes the starts comparable.
  @literals.add(at, @size - at * @width)
  literal = @literals.cheapest(end)
  var best_size = literal.cost + end * @width, last_piece = Piece.literal(literal.at, end)
  proof finds_best(@literals.kept, codes, @width, end, literal)

  if at > 0 {
    // Any two codes are a run. It can start further back only if the step hasn't changed.
    step = step_between(@last_code, code, @width)
    if at == 1 or step != @step {
      @step = step
      @payload_size = run_payload_size(step, @width)
      @run = Start { at: at - 1, cost: @earlier_size }
      @steady_from = proof_only(at - 1)
    } else if @earlier_size == @run.cost {
      proof if at > @steady_from + 2 { late_start_costs(codes, @width, @steady_from, at - 1, at) }
      @run.at = at - 1
    }

    prove @run.at == best_run_start(codes, @width, @steady_from, end)
    proof run_starts_best(codes, @width, @steady_from, end)
    run_size = @run_size(end)
    if run_size <= best_size {
      best_size = run_size
      last_piece = Piece.run(@run.at, end)
    }
  }

  proof is_least(codes, @width, last_piece.is_run(), end - last_piece.count(), end, best_size)
  @at = end
  @last_code = code
  @earlier_size = @size
  @size = best_size
  last_piece
}

// Takes `count` more codes of a run that's already the best last piece. It stays the best, since a
// code adds at most a byte to a run and at least a byte to a literal.
fn Search.pass_over(edit self, count: Count, last_code: u64) {
  proved require @is_right(), @codes.get(@at + count - 1) == last_code, @steady_from + 3 <= @at
  proved require fits(@codes, @width, true, @at - 2, @at + count)
  proved require is_best_last(@codes, @width, true, @run.at, @at)

  claim @is_right() and @at == old @at + count and @codes == old @codes and @width == old @width
  claim every later in old @at..@at + 1 { is_best_last(@codes, @width, true, old @run.at, later) }
  claim never panics
  claim terminates

  spec codes = @codes
  spec at = @at
  spec end = @at + count
  spec earlier_literals = @literals.kept
  prove every later in at..end + 1 { is_best_last(codes, @width, true, @run.at, later) } by {
    run_stays_best(codes, @width, @steady_from, at, later, end)
  }

  prove every earlier in at..end {
    literal_cost(codes, @width, end - 1) <= literal_cost(codes, @width, earlier)
  } by {
    run_is_cheap(codes, @width, @run.at, earlier, end - 1)
  }

  @at += count
  @last_code = last_code
  @earlier_size = @run_size(@at - 1)
  @size = @run_size(@at)

  // For the same reason, a literal gains nothing by starting at any earlier one of these codes.
  @literals.add(@at - 1, @earlier_size - (@at - 1) * @width)
  proof add_keeps_track(earlier_literals, @literals.kept, codes, @width, at, end - 1)
}

// The size of the cheapest division that ends in the current run, if that goes on to `end`.
fn Search.run_size(self, end: Int) -> Int { @run.cost + header_size(end - @run.at) + @payload_size }

// A place where a stretch could start, and the cost of starting there, apart from the header.
data Start { at: Size, cost: Int }

// The starts that could still be the cheapest for some end, from earliest to latest.
//
// A later start never has a larger header, so it makes any earlier one useless unless that one is
// cheaper. So the costs that are kept rise strictly. And none exceeds the first by more than one
// header and one run's payload, since a stretch from the first start reaches it. So there are never
// more than a few, however long the input is.
type Starts { kept: List<Start> = [] }
  claim every j in 0..@kept.size {
    every i in 0..j { @kept[i].cost < @kept[j].cost }
  }

fn Starts.add(edit self, at: Size, cost: Int) {
  claim is_added(old @kept, @kept, at, cost)

  while @kept.last() is some(last) and last.cost >= cost { @kept.pop() }

  @kept.push(Start { at, cost })
}

// Returns the best start for a stretch that ends at `end`, with its header added to its cost.
fn Starts.cheapest(self, end: Int) -> Start {
  proved require @kept.size > 0, end <= stretch.max_count
  proved require every start in @kept { start.at < end and start.cost <= 9 * start.at }

  claim never panics
  claim every start in @kept { result.cost <= start.cost + header_bytes(end - start.at) }
  claim any start in @kept {
    result.at == start.at and result.cost == start.cost + header_bytes(end - start.at)
  }

  var best = Start { at: @kept[0].at, cost: @kept[0].cost + header_size(end - @kept[0].at) }
  for i in 1..@kept.size {
    start = @kept[i]
    if start.cost + 1 >= best.cost { break }  // No header is shorter than a byte.
    cost = start.cost + header_size(end - start.at)
    if cost < best.cost { best = Start { at: start.at, cost } }
  }

  best
}
