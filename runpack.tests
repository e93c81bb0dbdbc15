import ./tests/model

type Status = idle | busy | down

Status is Packable {
  width = 1
  fn to_code(self) -> u64 { u64(Int(self)) }
  fn from_code(code: u64) -> Status? { Status.all.get(try Int.of(code)) }
}

// A code of any width, which stands for itself.
data Raw<n> { code: u64 }

Raw<n> is Packable {
  width = n
  fn to_code(self) -> u64 { @code }
  fn from_code(code: u64) -> Raw<n>? { Raw { code } }
}

fn round_trip<T: Packable>(values: [T]) -> List<T> { pack(values).unpack() }

test "the format, worked by hand" {
  values: List<u8> = [7, 7, 7, 7, 1, 2, 3, 4, 5, 90, 14, 200]
  expect pack(values).to_bytes() == [1, 12, 0x0c, 7, 0x11, 1, 2, 0x0a, 90, 14, 200]
  expect pack(List<u32>()).to_bytes() == [4, 0]
}

test "a counter that falls through zero is one stretch" {
  values = List.filled_by(1000, i => i16(1500 - 3 * i))
  expect pack(values).to_bytes() == [2, 0xe8, 0x07, 0x9d, 0x1f, 0xdc, 0x05, 5]
  expect round_trip(values) == values
}

test "flags and labels come back as they were" (flags: List<Bool>, statuses: List<Status>) {
  expect round_trip(flags) == flags and round_trip(statuses) == statuses
}

test "unsigned numbers come back as they were" (
  a: List<u8>,
  b: List<u16>,
  c: List<u32>,
  d: List<u64>,
) {
  expect round_trip(a) == a and round_trip(b) == b and round_trip(c) == c and round_trip(d) == d
}

test "signed numbers come back as they were" (
  a: List<i8>,
  b: List<i16>,
  c: List<i32>,
  d: List<Int>,
) {
  expect round_trip(a) == a and round_trip(b) == b and round_trip(c) == c and round_trip(d) == d
}

test "floats come back with the same bits" (singles: List<F32>, doubles: List<F64>) {
  expect round_trip(singles).map(x => x.bits()) == singles.map(x => x.bits())
  expect round_trip(doubles).map(x => x.bits()) == doubles.map(x => x.bits())
}

fn check_fresh_encoding<n>(seed: u32) {
  codes = model.sample(seed, n, 8, 50)
  values = codes.map(code => Raw<n> { code })
  packed = pack(values)
  expect packed.size() == values.size and packed.unpack() == values

  preamble_size = if values.size < 128 { 2 } else { 3 }
  expect packed.to_bytes().size == preamble_size + model.least_size(codes, n)
  expect packed.byte_size() == packed.to_bytes().size
}

test "at every width, a fresh encoding is exact and as small as can be" (seed: u32) {
  check_fresh_encoding<1>(seed)
  check_fresh_encoding<2>(seed)
  check_fresh_encoding<3>(seed)
  check_fresh_encoding<4>(seed)
  check_fresh_encoding<5>(seed)
  check_fresh_encoding<6>(seed)
  check_fresh_encoding<7>(seed)
  check_fresh_encoding<8>(seed)
}

test "a code that's too wide is refused, and not cut short" {
  expect pack([Raw<1> { code: 255 }, Raw<1> { code: 256 }]) fails CodeTooWide {
    position: 1,
    code: 256,
    width: 1,
  }
}
