import ./tests/model

// The size of the planned division by the model's account, having checked that it's a division.
fn planned_size(codes: [u64], width: Width) -> Int {
  var size = 0, start = 0
  for piece in cheapest_division(codes, width) {
    covered = codes[start..start + piece.count()]
    size += model.header_size(piece.count())
    if piece.is_run() {
      step = model.signed_step(covered[0], covered[1], width)
      for i in 1..covered.size {
        expect model.signed_step(covered[i - 1], covered[i], width) == step
      }

      size += width + if step == 0 { 0 } else { model.step_size(step) }
    } else {
      size += piece.count() * width
    }

    start += piece.count()
  }

  expect start == codes.size
  size
}

fn as_run(count: Count) -> Piece { Piece.run(0, count) }
fn as_literal(count: Count) -> Piece { Piece.literal(0, count) }

test "divisions worked by hand" {
  expect cheapest_division([], 1).is_empty()
  expect cheapest_division([9], 1) == [as_literal(1)]
  expect cheapest_division([7, 7, 7, 7, 1, 2, 3, 4, 5, 90, 14, 200], 1)
    == [as_run(4), as_run(5), as_literal(3)]
}

test "a short repeat interrupts a literal only if it pays for the two extra headers" {
  codes: List<u64> = [200, 10, 150, 5, 5, 220, 20, 160]
  expect cheapest_division(codes, 1) == [as_literal(8)]
  expect cheapest_division(codes.map(code => code << 16), 3)
    == [as_literal(3), as_run(2), as_literal(3)]
}

test "a run gives a code to its neighbor to keep a shorter header" {
  longest = each(32, 4096, 524_288)
  codes = List.filled(longest + 1, u64(7)) + List.filled_by(8, i => u64(8 + i))
  expect cheapest_division(codes, 1) == [as_run(longest), as_run(9)]
}

test "every short list of a few codes gets the smallest division" {
  width = each(1, 2)
  alphabet: List<u64> = [0, 1, 2, 255]
  for size in 0..=7 {
    for number in 0..1 << (2 * size) {
      codes = List.filled_by(size, i => alphabet[(number >> (2 * i)) & 3])
      expect planned_size(codes, width) == model.least_size(codes, width)
    }
  }
}

test "mixed spells get the smallest division" (seed: u32, width: Width) {
  codes = model.sample(seed, width, 12, 70)
  expect planned_size(codes, width) == model.least_size(codes, width)
}

test "literals near the longest that a two-byte header allows get the smallest division" {
  bytes = model.noise(each(4063, 4064, 4096)) + [5, 5, 5] + model.noise(30)
  codes = bytes.map(byte => u64(byte))
  expect planned_size(codes, 1) == model.least_size(codes, 1)
}
