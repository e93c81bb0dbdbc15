fn run_of(width: Width, count: Count, first: u64, step: u64) -> Stretch {
  Stretch { width, count, content: :run(Run { first, step }) }
}

fn written(stretch: Stretch) -> List<u8> {
  var bytes = List<u8>()
  stretch.write(edit bytes)
  bytes
}

fn codes_of(stretch: Stretch) -> List<u64> {
  List.filled_by(stretch.count, i => stretch.code_at(i))
}

test "the format, worked by hand" {
  expect written(run_of(1, 5, 7, 0)) == [0x10, 7]
  expect written(run_of(1, 33, 7, 0)) == [0x80, 0x01, 7]
  expect written(run_of(2, 3, 0x1234, 1)) == [0x09, 0x34, 0x12, 2]
  expect written(run_of(2, 3, 0x1234, 0xffff)) == [0x09, 0x34, 0x12, 1]

  codes: List<u8> = [1, 0, 0, 9, 0, 1]
  literal = Stretch { width: 3, count: 2, content: :literal(codes) }
  expect written(literal) == [0x06, 1, 0, 0, 9, 0, 1]
  expect codes_of(literal) == [1, 0x01_0009]
}

test "steps wrap around at the width" {
  expect codes_of(run_of(1, 4, 254, 1)) == [254, 255, 0, 1]
  expect codes_of(run_of(8, 3, 1, u64.max_value())) == [1, 0, u64.max_value()]
}

test "a run reads back, and has the size that was foretold" (
  width: Width,
  count: Count,
  first: u64,
  any_step: u64,
) {
  step = any_step & max_code(width)
  run = run_of(width, count, first & max_code(width), step)
  bytes = written(run)
  expect bytes.size == header_size(count) + run_payload_size(step, width)
  expect read(bytes, 0, width) == (run, bytes.size)
  for size in 0..bytes.size { expect read(bytes[..size], 0, width) is none }
}

test "a header grows by a byte for each seven bits of the count" {
  for size in 1..=8 {
    longest = 1 << (7 * size - 2)
    expect header_size(longest) == size and written(run_of(1, longest, 0, 0)).size == size + 1
    expect header_size(longest + 1) == size + 1
  }
}

test "an impossible stretch is refused" {
  expect read([0x03, 7], 0, 1) is none  // There's no kind 3.
  expect read([0x05, 7, 0x80, 0x02], 0, 1) is none  // The step is wider than a code.
  expect read([0x06, 7], 0, 1) is none  // The literal's second code is missing.
  expect read([0x80, 0x80, 0x80, 0x80, 0x80, 0x80, 0x80, 0x80, 0x04, 7], 0, 1) is none  // 2^56 + 1
}

test "counting agrees with stepping, for every one-byte step and code" {
  count = each(1, 2, 100, 256, 257, 700)
  for step in 0..256 {
    var expected = [0; 256]
    for index in 0..count { expected[(201 + index * step) % 256] += 1 }
    run = run_of(1, count, 201, u64(step))
    for code in 0..256 { expect run.occurrences(u64(code)) == expected[code] }
    expect run.occurrences(256 + 201) == 0
  }
}

test "counting agrees with stepping, at any width" (
  width: Width,
  first: u64,
  odd: u64,
  other: u64,
) {
  for zeros in 0..8 * width {
    run = run_of(width, 20, first & max_code(width), ((odd | 1) <<% zeros) & max_code(width))
    codes = codes_of(run)
    for code in codes + [other & max_code(width), codes[19] ^ 1] {
      expect run.occurrences(code) == codes.count(each => each == code)
    }
  }
}

test "a code is found at the very end of the longest run, and not just past it" {
  step: u64 = 0x9e37_79b9_7f4a_7c15
  run = run_of(8, max_count, 0, step)
  expect run.occurrences(step *% (max_count - 1)) == 1 and run.occurrences(step *% max_count) == 0
}
