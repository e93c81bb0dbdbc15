// One piece of a plan: the next few codes, which are to be written as a run or else as a literal.

import ./stretch { max_count }

// Planning makes a Piece for each code, so it has to be small and quick to make. A run's count is
// kept as it is and a literal's is negated, which takes 8 bytes where a count and a flag take 16.
// Its rules are proved, and not tested as it runs.
//
// There's no run of one. It would have no step, and a literal of one is just as small.
pub type Piece { signed_count: Int }
  claim -max_count <= @signed_count <= -1 or 2 <= @signed_count <= max_count

// A literal and a run of the codes in start..end. A piece keeps only how many those are.
pub fn Piece.literal(start: Size, end: Size) -> Piece {
  proved require end - start >= 1

  Piece { signed_count: start - end }
}

pub fn Piece.run(start: Size, end: Size) -> Piece {
  proved require end - start >= 2

  Piece { signed_count: end - start }
}

pub fn Piece.count(self) -> Int { @signed_count.abs() }

pub fn Piece.is_run(self) -> Bool { @signed_count > 0 }

// The same kind of piece, with `more` codes added.
pub fn Piece.longer_by(self, more: Size) -> Piece {
  proved require @count() + more <= max_count

  Piece { signed_count: @signed_count + if @is_run() { more } else { -more } }
}
