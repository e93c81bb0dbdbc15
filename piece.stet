// One piece of a plan: the next few codes, which are to be written as a run or else as a literal.

import ./stretch { max_count }

// Planning makes a Piece for each code, so it has to be small and quick to make. `extra` is the
// number of codes after the first, negated for a literal, which takes 8 bytes where a count and a
// flag take 9. Its rules are proved, and not tested as it runs.
//
// So there's no run of one, which would have no step and be no smaller than a literal. A lone code
// is 0, and a table of those needs no time to fill.
pub type Piece { extra: Int }
  claim -max_count < @extra < max_count

// A literal and a run of the codes in start..end. A piece keeps only how many those are.
pub fn Piece.literal(start: Size, end: Size) -> Piece {
  proved require end - start >= 1

  Piece { extra: start + 1 - end }
}

pub fn Piece.run(start: Size, end: Size) -> Piece {
  proved require end - start >= 2

  Piece { extra: end - start - 1 }
}

pub fn Piece.count(self) -> Int { 1 + @extra.abs() }

pub fn Piece.is_run(self) -> Bool { @extra > 0 }

// The same kind of piece, with `more` codes added.
pub fn Piece.longer_by(self, more: Size) -> Piece {
  proved require @count() + more <= max_count

  Piece { extra: @extra + if @is_run() { more } else { -more } }
}
