// Chooses the division of a list of codes that takes the fewest bytes.
//
// The cheapest division of a prefix is the cheapest division of a shorter prefix, and then one more
// stretch. Trying every start for that stretch would take quadratic time, but only a handful of
// starts can ever win (see Starts), so this takes linear time.

import ./stretch { Count, Width, header_size, run_payload_size, step_between }

// The next `count` codes, which are to be written as a run or else as a literal.
pub data Piece { count: Count, is_run: Bool }

// Of two divisions of the same size, this prefers the one that ends in a run, which is quicker to
// count in. It returns a lone code as a literal, which is the same size as a repeat of one.
pub fn cheapest_division(codes: [u64], width: Width) -> List<Piece> {
  // The last piece of the cheapest division of each prefix: its count, negated if it's a literal.
  var last_pieces = List.filled(codes.size, 0)
  var literals = Starts {}, runs = Starts {}
  var step = u64(0), payload_size: Int = width

  // The sizes of the cheapest divisions of codes[..at] and codes[..at - 1].
  var size = 0, earlier_size = 0

  for at, code in codes {
    end = at + 1

    // Taking off the bytes of the codes before each start makes the starts comparable.
    literals.add(at, size - at * width)
    literal = literals.cheapest(end)
    var best_size = literal.cost + end * width, last_piece = literal.at - end

    if at > 0 {
      // Any two codes are a run. It can start further back only if the step hasn't changed.
      next_step = step_between(codes[at - 1], code, width)
      if next_step != step {
        runs.clear()
        step = next_step
        payload_size = run_payload_size(step, width)
      }

      runs.add(at - 1, earlier_size)
      run = runs.cheapest(end)
      if run.cost + payload_size <= best_size {
        best_size = run.cost + payload_size
        last_piece = end - run.at
      }
    }

    last_pieces[at] = last_piece
    earlier_size = size
    size = best_size
  }

  trace_back(last_pieces)
}

fn trace_back(last_pieces: [Int]) -> List<Piece> {
  var pieces = List<Piece>(), end: Int = last_pieces.size
  while end > 0 {
    piece = Piece { count: last_pieces[end - 1].abs(), is_run: last_pieces[end - 1] > 0 }
    pieces.push(piece)
    end -= piece.count
  }

  pieces.reverse()
  pieces
}

// A place where a stretch could start, and the cost of starting there, apart from the header.
data Start { at: Size, cost: Int }

// The starts that could still be the cheapest for some end, from earliest to latest.
//
// A later start never has a larger header, so it makes any earlier one useless unless that one is
// cheaper. So the costs that are kept rise strictly. And none exceeds the first by more than one
// header and one run's payload, since a stretch from the first start reaches it. So there are never
// more than a few, however long the input is.
type Starts { kept: List<Start> = [] }

fn Starts.clear(edit self) { @kept.clear() }

fn Starts.add(edit self, at: Size, cost: Int) {
  while @kept.last() is some(last) and last.cost >= cost { @kept.pop() }
  @kept.push(Start { at, cost })
}

// Returns the best start for a stretch that ends at `end`, with its header added to its cost.
fn Starts.cheapest(self, end: Int) -> Start {
  var best = Start { at: 0, cost: Int.max_value() }
  for start in @kept {
    if start.cost + 1 >= best.cost { break }  // No header is shorter than a byte.
    cost = start.cost + header_size(end - start.at)
    if cost < best.cost { best = Start { at: start.at, cost } }
  }

  best
}
