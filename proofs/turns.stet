// Why tracing back through a Planner's turns gives a cheapest division.
part of plan

spec fn Turn.start(self) -> Int { @end - @last.count() }

// Whether the turns give the last piece of a cheapest division of each prefix, up to `reach` codes.
spec fn turns_are_best(codes: [u64], width: Width, turns: [Turn], reach: Int) -> Bool {
  turn = turns.last() else return reach == 0
  turn.end <= reach
    and (every end in turn.end..reach + 1 {
      is_best_last(codes, width, turn.last.is_run(), turn.start(), end)
    })
    and turns_are_best(codes, width, turns[..turns.size - 1], turn.end - 1)
}

// The division of the first `end` codes that the turns describe.
spec fn traced_turns(turns: [Turn], end: Int) -> List<Piece> {
  turn = turns.last() else return []
  before = turns[..turns.size - 1]
  if not (turn.end <= end <= stretch.max_count) { return traced_turns(before, end) }
  traced_turns(before, turn.start()) + [turn.piece_to(end)]
}

proof fn traced_turns_are_least(codes: [u64], width: Width, turns: [Turn], reach: Int, end: Int) {
  require turns_are_best(codes, width, turns, reach), 0 <= end <= reach <= stretch.max_count

  claim divided_size(codes, width, traced_turns(turns, end), end) == some(least(codes, width, end))

  if turns.last() is some(turn) {
    start = if turn.end <= end { turn.start() } else { end }
    traced_turns_are_least(codes, width, turns[..turns.size - 1], turn.end - 1, start)
  }
}
