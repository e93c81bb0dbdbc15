// Why tracing back through the last pieces gives a cheapest division.
part of plan

// The piece that's noted as the last of the first `end` codes.
spec fn LastPieces.at(self, end: Int) -> Piece? {
  match self {
    :table(pieces) => pieces.get(end - 1)
    :turns(turns) => piece_by_turns(turns, end)
  }
}

spec fn piece_by_turns(turns: [Turn], end: Int) -> Piece? {
  turn = turns.last() else return none
  if turn.end <= end <= stretch.max_count { return turn.piece_to(end) }
  piece_by_turns(turns[..turns.size - 1], end)
}

// Whether they give the last piece of a cheapest division of each prefix, up to `reach` codes.
spec fn LastPieces.are_best(self, codes: [u64], width: Width, reach: Int) -> Bool {
  every end in 1..reach + 1 {
    @at(end) is some(last) and ends_best(codes, width, last, end)
  }
}

// The same of turns, the last of which has been reached.
spec fn turns_are_best(codes: [u64], width: Width, turns: [Turn], reach: Int) -> Bool {
  (turns.last() is not some(turn) or turn.end <= reach)
    and LastPieces.turns(turns).are_best(codes, width, reach)
}

// The division of the first `end` codes that the last pieces describe.
spec fn traced(last_pieces: LastPieces, end: Int) -> List<Piece> {
  decreases max(end, 0)

  if end <= 0 { return [] }
  last = last_pieces.at(end) else return []
  traced(last_pieces, end - last.count()) + [last]
}

proof fn traced_is_least(codes: [u64], width: Width, last_pieces: LastPieces, end: Int) {
  require 0 <= end, last_pieces.are_best(codes, width, end)

  claim divided_size(codes, width, traced(last_pieces, end), end) == some(least(codes, width, end))
  decreases end

  if end > 0 and last_pieces.at(end) is some(last) {
    traced_is_least(codes, width, last_pieces, end - last.count())
  }
}
