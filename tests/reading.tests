import runpack { UnknownCode, from_bytes, pack }
import ./model
import ./samples { Status, long_counter }

test "get agrees with the plain list at every position" (seed: u32) {
  values = model.sample(seed, 2, 100, 8).map(code => u16(code))
  packed = pack(values)
  for position in -1..=values.size { expect packed.get(position) == values.get(position) }
}

test "a reader agrees with the plain list, however it skips" (seed: u32, skips: List<u8>) {
  values = model.sample(seed, 4, 100, 20).map(code => u32(code))
  packed = pack(values)
  expect packed.reader().list() == values

  var reader = packed.reader(), rest = values[..]
  for count in skips {
    expect reader.skip(count) == rest.first_items(count).size
    rest = rest[min(Int(count), rest.size)..]
    for _ in 0..2 {
      expect reader.next() == rest.first()
      rest = rest[min(1, rest.size)..]
    }

    expect reader.position == values.size - rest.size
  }
}

test "skipping leaves a long run unexpanded" {
  counter = long_counter()
  expect counter.get((1 << 49) + 5) == 15
  var reader = counter.reader()
  reader.skip((1 << 50) - 1)
  expect reader.next() == 0xffff_fffd and reader.next() is none and reader.skip(9) == 0
}

test "a reader can go on past a code that stands for no value" {
  packed = from_bytes<Status>([1, 2, 0x06, 9, 1], 2)
  expect packed.get(0) fails UnknownCode { position: 0, code: 9 }
  var reader = packed.reader()
  expect reader.next() fails UnknownCode { position: 0, code: 9 }
  expect reader.next() == :busy
}

test "count agrees with the plain list" (seed: u32, absent: u16) {
  values = model.sample(seed, 2, 20, 30).map(code => u16(code))
  packed = pack(values)
  for value in values + [absent] {
    expect packed.count(value) == values.count(each => each == value)
  }

  expect pack(List<u16>()).count(absent) == 0
}

test "count tells 0.0 from -0.0, and can count a NaN" {
  minus_zero = F64.from_bits(1 << 63)
  nan = F64.from_bits(0x7ff8 << 48)
  packed = pack([0.0, minus_zero, minus_zero, nan, nan, nan])
  expect packed.count(0.0) == 1 and packed.count(minus_zero) == 2 and packed.count(nan) == 3
}

test "counting leaves a long run unexpanded" {
  // The step is odd, so the counter meets every u32 once in each 2^32 values.
  expect long_counter().count(12_345) == 1 << 18
}
