// Why tracing back through a Planner's turns gives a cheapest division.
part of plan

spec fn last_at(turn: Turn, end: Int) -> Int {
  if turn.last > 0 { turn.last + (end - turn.end) } else { turn.last - (end - turn.end) }
}

spec fn is_possible(turn: Turn) -> Bool {
  1 <= max(turn.last, -turn.last) <= turn.end and turn.last != 1
}

// Whether the turns give the last piece of a cheapest division of each prefix, up to `reach` codes.
spec fn turns_are_best(codes: [u64], width: Width, turns: [Turn], reach: Int) -> Bool {
  turn = turns.last() else return reach == 0
  is_possible(turn)
    and turn.end <= reach
    and (every end in turn.end..reach + 1 { is_best_last(codes, width, last_at(turn, end), end) })
    and turns_are_best(codes, width, turns[..turns.size - 1], turn.end - 1)
}

proof fn turns_fit(codes: [u64], width: Width, turns: [Turn], reach: Int) {
  require turns_are_best(codes, width, turns, reach)

  claim every turn in turns { is_possible(turn) }

  if turns.last() is some(turn) {
    turns_fit(codes, width, turns[..turns.size - 1], turn.end - 1)
  }
}

// The division of the first `end` codes that the turns describe.
spec fn traced_turns(turns: [Turn], end: Int) -> List<Piece> {
  turn = turns.last() else return []
  before = turns[..turns.size - 1]
  count = max(last_at(turn, end), -last_at(turn, end))
  if not (turn.end <= end and 1 <= count <= 1 << 56) { return traced_turns(before, end) }
  traced_turns(before, end - count) + [Piece { count, is_run: turn.last > 0 }]
}

proof fn traced_turns_are_least(codes: [u64], width: Width, turns: [Turn], reach: Int, end: Int) {
  require turns_are_best(codes, width, turns, reach), 0 <= end <= reach <= 1 << 56

  claim divided_size(codes, width, traced_turns(turns, end), end) == some(least(codes, width, end))
  claim every piece in traced_turns(turns, end) { not piece.is_run or piece.count > 1 }

  if turns.last() is some(turn) {
    start = if turn.end <= end { turn.end - max(turn.last, -turn.last) } else { end }
    traced_turns_are_least(codes, width, turns[..turns.size - 1], turn.end - 1, start)
  }
}
