// The codes of the built-in types, and of a user's own.

import runpack { Packable, UnknownCode, from_bytes, pack }
import ./samples { Status }

// Data that was saved earlier has to go on loading, so these bytes must never change.
fn check_saved<T: Packable + Equal>(values: [T], bytes: [u8]) {
  expect pack(values).to_bytes() == bytes
  expect from_bytes<T>(bytes, values.size).unpack() == values
}

test "the saved bytes of flags" {
  check_saved<Bool>([true, false, true], [1, 3, 0x0a, 1, 0, 1])
}

test "the saved bytes of unsigned numbers are little-endian" {
  check_saved<u8>([0xf1], [1, 1, 0x02, 0xf1])
  check_saved<u16>([0xf201], [2, 1, 0x02, 1, 0xf2])
  check_saved<u32>([0xf403_0201], [4, 1, 0x02, 1, 2, 3, 0xf4])
  check_saved<u64>([0xf807_0605_0403_0201], [8, 1, 0x02, 1, 2, 3, 4, 5, 6, 7, 0xf8])
}

test "the saved bytes of signed numbers are their two's complement" {
  check_saved<i8>([5], [1, 1, 0x02, 5])
  check_saved<i8>([-2], [1, 1, 0x02, 0xfe])
  check_saved<i16>([0x0201], [2, 1, 0x02, 1, 2])
  check_saved<i16>([-2], [2, 1, 0x02, 0xfe, 0xff])
  check_saved<i32>([0x0403_0201], [4, 1, 0x02, 1, 2, 3, 4])
  check_saved<i32>([-2], [4, 1, 0x02, 0xfe, 0xff, 0xff, 0xff])
  check_saved<Int>([0x0807_0605_0403_0201], [8, 1, 0x02, 1, 2, 3, 4, 5, 6, 7, 8])
  check_saved<Int>([-2], [8, 1, 0x02, 0xfe, 0xff, 0xff, 0xff, 0xff, 0xff, 0xff, 0xff])
}

test "the saved bytes of floats are their IEEE 754 bits" {
  check_saved<F32>([0.1], [4, 1, 0x02, 0xcd, 0xcc, 0xcc, 0x3d])
  check_saved<F32>([-2.5], [4, 1, 0x02, 0, 0, 0x20, 0xc0])
  check_saved<F64>([0.1], [8, 1, 0x02, 0x9a, 0x99, 0x99, 0x99, 0x99, 0x99, 0xb9, 0x3f])
  check_saved<F64>([-2.5], [8, 1, 0x02, 0, 0, 0, 0, 0, 0, 0x04, 0xc0])
}

fn round_trip<T: Packable>(values: [T]) -> List<T> { pack(values).unpack() }

test "flags and labels come back as they were" (flags: List<Bool>, statuses: List<Status>) {
  expect round_trip(flags) == flags and round_trip(statuses) == statuses
}

test "unsigned numbers come back as they were" (
  a: List<u8>,
  b: List<u16>,
  c: List<u32>,
  d: List<u64>,
) {
  expect round_trip(a) == a and round_trip(b) == b and round_trip(c) == c and round_trip(d) == d
}

test "signed numbers come back as they were" (
  a: List<i8>,
  b: List<i16>,
  c: List<i32>,
  d: List<Int>,
) {
  expect round_trip(a) == a and round_trip(b) == b and round_trip(c) == c and round_trip(d) == d
}

test "floats come back with the same bits" (singles: List<F32>, doubles: List<F64>) {
  expect round_trip(singles).map(x => x.bits()) == singles.map(x => x.bits())
  expect round_trip(doubles).map(x => x.bits()) == doubles.map(x => x.bits())
}

test "a flag's code is 0 or 1" {
  expect from_bytes<Bool>([1, 1, 0, 2], 1).unpack() fails UnknownCode { position: 0, code: 2 }
}

test "a NaN has one code, so that no NaN is read which count would miss" {
  singles = from_bytes<F32>(pack([u32(0x7fc0_0000), 0xffc0_0000]).to_bytes(), 2)
  expect singles.count(try singles.get(0)) == 1
  expect singles.unpack() fails UnknownCode { position: 1, code: 0xffc0_0000 }

  doubles = from_bytes<F64>(pack([u64(0x7ff8) << 48, 0x7ff8_0000_0000_0001]).to_bytes(), 2)
  expect doubles.count(try doubles.get(0)) == 1
  expect doubles.unpack() fails UnknownCode { position: 1, code: 0x7ff8_0000_0000_0001 }
}

test "a NaN that arithmetic made comes back, whatever its sign" {
  nan = F64.infinity() * each(0.0, -0.0)
  packed = pack([nan, -nan, F64.infinity(), -F64.infinity()])
  expect packed.unpack().count(x => x.is_nan()) == 2 and packed.count(nan) == 2
}
