// Why `cheapest_division` finds the smallest division. `least` is the plain, quadratic recurrence.
// No division is below it, a Search works it out, and tracing back gives a division of that size.
part of plan

// The size of the cheapest division of codes[..end].
pub spec fn least(codes: [u64], width: Width, end: Int) -> Int {
  // A code in a stretch of its own takes at most nine bytes.
  claim 0 <= result <= 9 * max(end, 0)
  decreases (max(end, 0), max(end, 0) + 1)

  if end <= 0 { 0 } else { least_up_to(codes, width, end - 1, end) }
}

// The same, among the divisions whose last piece starts no later than `start`.
spec fn least_up_to(codes: [u64], width: Width, start: Int, end: Int) -> Int {
  require 0 <= start < end
  claim 0 <= result and (start < end - 1 or result <= 9 * end)
  decreases (end, start)

  before = least(codes, width, start)
  literal = before + piece_size(codes, width, false, start, end)
  run = before + piece_size(codes, width, true, start, end)
  best = if fits(codes, width, true, start, end) { min(literal, run) } else { literal }
  if start == 0 { best } else { min(best, least_up_to(codes, width, start - 1, end)) }
}

spec fn size_with_last(codes: [u64], width: Width, is_run: Bool, start: Int, end: Int) -> Int {
  least(codes, width, start) + piece_size(codes, width, is_run, start, end)
}

proof fn least_is_below(
  codes: [u64],
  width: Width,
  is_run: Bool,
  start: Int,
  latest: Int,
  end: Int,
) {
  require fits(codes, width, is_run, start, end), start <= latest < end

  claim least_up_to(codes, width, latest, end) <= size_with_last(codes, width, is_run, start, end)

  if start < latest { least_is_below(codes, width, is_run, start, latest - 1, end) }
}

pub proof fn none_is_below_least(codes: [u64], width: Width, pieces: [Piece], end: Int) {
  claim if divided_size(codes, width, pieces, end) is some(size) {
    least(codes, width, end) <= size
  }

  if pieces.last() is some(last) and fits(codes, width, last.is_run(), end - last.count(), end) {
    none_is_below_least(codes, width, pieces[..pieces.size - 1], end - last.count())
    least_is_below(codes, width, last.is_run(), end - last.count(), end - 1, end)
  }
}

spec fn is_lower_bound(codes: [u64], width: Width, end: Int, size: Int) -> Bool {
  (every start in 0..end { size <= size_with_last(codes, width, false, start, end) })
    and every start in 0..end - 1 {
      if fits(codes, width, true, start, end) {
        size <= size_with_last(codes, width, true, start, end)
      }
    }
}

proof fn least_is_above(codes: [u64], width: Width, latest: Int, end: Int, size: Int) {
  require 0 <= latest < end, is_lower_bound(codes, width, end, size)

  claim size <= least_up_to(codes, width, latest, end)

  if latest > 0 { least_is_above(codes, width, latest - 1, end, size) }
}

// Whether some cheapest division of codes[..end] has start..end as its last piece.
spec fn is_best_last(codes: [u64], width: Width, is_run: Bool, start: Int, end: Int) -> Bool {
  fits(codes, width, is_run, start, end)
    and least(codes, width, end) == size_with_last(codes, width, is_run, start, end)
}

spec fn ends_best(codes: [u64], width: Width, last: Piece, end: Int) -> Bool {
  is_best_last(codes, width, last.is_run(), end - last.count(), end)
}

proof fn is_least(codes: [u64], width: Width, is_run: Bool, start: Int, end: Int, size: Int) {
  require fits(codes, width, is_run, start, end),
    size == size_with_last(codes, width, is_run, start, end),
    is_lower_bound(codes, width, end, size)

  claim size == least(codes, width, end) and is_best_last(codes, width, is_run, start, end)

  least_is_above(codes, width, end - 1, end, size)
  least_is_below(codes, width, is_run, start, end - 1, end)
}

// Whether `start` is the earliest place from which the codes up to `end` are one step apart.
spec fn steps_agree_from(codes: [u64], width: Width, start: Int, end: Int) -> Bool {
  (every i in start + 1..end { step_to(codes, width, i) == step_to(codes, width, end - 1) })
    and (start == 0 or step_to(codes, width, start) != step_to(codes, width, end - 1))
}

// Whether the search's fields are what their comments say, for the first `at` of its codes.
spec fn Search.is_right(self) -> Bool {
  @at <= @codes.size <= stretch.max_count
    and @size == least(@codes, @width, @at)
    and tracks(@literals.kept, @codes, @width, @at)
    and (@at == 0
      or (@earlier_size == least(@codes, @width, @at - 1) and @last_code == @codes[@at - 1]))
    and (@at <= 1 or @is_run_right())
}

spec fn Search.is_run_right(self) -> Bool {
  0 <= @steady_from <= @at - 2
    and steps_agree_from(@codes, @width, @steady_from, @at)
    and @step == step_to(@codes, @width, @at - 1)
    and @payload_size == run_payload_size(@step, @width)
    and @run.at == best_run_start(@codes, @width, @steady_from, @at)
    and @run.cost == least(@codes, @width, @run.at)
}

// Whether the kept starts speak for all of a literal's starts before `end`: each is one of them,
// with its true cost, and each of those is beaten or matched by one that's kept.
spec fn tracks(kept: [Start], codes: [u64], width: Width, end: Int) -> Bool {
  (every start in kept {
    start.at < end and start.cost == literal_cost(codes, width, start.at)
  }) and every at in 0..end { covers(kept, at, literal_cost(codes, width, at)) }
}

spec fn literal_cost(codes: [u64], width: Width, at: Int) -> Int {
  least(codes, width, at) - at * width
}

spec fn covers(kept: [Start], at: Int, cost: Int) -> Bool {
  any start in kept { start.at >= at and start.cost <= cost }
}

// What `Starts.add` does: it drops only starts that cost as much as the new one, or more.
spec fn is_added(before: [Start], after: [Start], at: Int, cost: Int) -> Bool {
  1 <= after.size <= before.size + 1
    and after[after.size - 1].at == at
    and after[after.size - 1].cost == cost
    and (every i in 0..after.size - 1 { after[i] == before[i] })
    and every i in after.size - 1..before.size { before[i].cost >= cost }
}

// Adding the start `at` also speaks for those from `end` on that were passed over.
proof fn add_keeps_track(
  before: [Start],
  after: [Start],
  codes: [u64],
  width: Width,
  end: Int,
  at: Int,
) {
  require 0 <= end <= at,
    tracks(before, codes, width, end),
    is_added(before, after, at, literal_cost(codes, width, at)),
    every passed in end..at {
      literal_cost(codes, width, at) <= literal_cost(codes, width, passed)
    }

  claim tracks(after, codes, width, at + 1)
}

proof fn finds_best(kept: [Start], codes: [u64], width: Width, end: Int, best: Start) {
  require tracks(kept, codes, width, end),
    every start in kept { best.cost <= start.cost + header_bytes(end - start.at) },
    any start in kept {
      best.at == start.at and best.cost == start.cost + header_bytes(end - start.at)
    }

  claim best.at < end
  claim best.cost == literal_cost(codes, width, best.at) + header_bytes(end - best.at)
  claim every at in 0..end {
    best.cost <= literal_cost(codes, width, at) + header_bytes(end - at)
  } by {
    prove every start in kept {
      if start.at >= at { header_bytes(end - start.at) <= header_bytes(end - at) }
    } by {
      headers_grow(end - start.at, end - at)
    }
  }
}

proof fn headers_grow(count: Int, larger: Int) {
  require count <= larger

  claim header_bytes(count) <= header_bytes(larger)
  decreases max(count, 0)

  if count > 32 { headers_grow((count + 127) / 128, (larger + 127) / 128) }
}

pub spec fn covered_by(pieces: [Piece]) -> Int { pieces.sum(piece => piece.count()) }

pub proof fn prefix_is_divided(codes: [u64], width: Width, pieces: [Piece], end: Int, done: Int) {
  require divided_size(codes, width, pieces, end) is not none, 0 <= done <= pieces.size

  claim end == covered_by(pieces)
  claim divided_size(codes, width, pieces[..done], covered_by(pieces[..done])) is not none
  decreases pieces.size

  if pieces.last() is some(last) {
    before = pieces[..pieces.size - 1]
    prefix_is_divided(codes, width, before, end - last.count(), min(done, before.size))
  }
}

pub proof fn next_piece_fits(codes: [u64], width: Width, pieces: [Piece], done: Int) {
  require divided_size(codes, width, pieces, codes.size) is not none, 0 <= done < pieces.size

  spec piece = pieces[done]
  spec start = covered_by(pieces[..done])
  spec end = start + piece.count()
  claim end == covered_by(pieces[..done + 1]) and fits(codes, width, piece.is_run(), start, end)
  claim divided_size(codes, width, pieces[..done], start) is some(size)
    and divided_size(codes, width, pieces[..done + 1], end) is some(larger)
    and larger == size + piece_size(codes, width, piece.is_run(), start, end)

  prefix_is_divided(codes, width, pieces, codes.size, done + 1)
}
