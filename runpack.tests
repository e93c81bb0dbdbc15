import ./tests/model { noise }
import ./tests/raw { Raw, check_smallest, codes_in, packed_codes }

type Status = idle | busy | down

Status is Packable {
  width = 1
  fn to_code(self) -> u64 { u64(Int(self)) }
  fn from_code(code: u64) -> Status? { Status.all.get(try Int.of(code)) }
}

fn round_trip<T: Packable>(values: [T]) -> List<T> { pack(values).unpack() }

test "the format, worked by hand" {
  values: List<u8> = [7, 7, 7, 7, 1, 2, 3, 4, 5, 90, 14, 200]
  expect pack(values).to_bytes() == [1, 12, 0x0c, 7, 0x11, 1, 2, 0x0a, 90, 14, 200]
  expect pack(List<u32>()).to_bytes() == [4, 0]
}

test "a counter that falls through zero is one stretch" {
  values = List.filled_by(1000, i => i16(1500 - 3 * i))
  expect pack(values).to_bytes() == [2, 0xe8, 0x07, 0x9d, 0x1f, 0xdc, 0x05, 5]
  expect round_trip(values) == values
}

// Data that was saved earlier has to go on loading, so these bytes must never change.
fn check_saved<T: Packable + Equal>(values: [T], bytes: [u8]) {
  expect pack(values).to_bytes() == bytes
  expect from_bytes<T>(bytes, values.size).unpack() == values
}

test "the saved bytes of flags" {
  check_saved<Bool>([true, false, true], [1, 3, 0x0a, 1, 0, 1])
}

test "the saved bytes of unsigned numbers are little-endian" {
  check_saved<u8>([0xf1], [1, 1, 0x02, 0xf1])
  check_saved<u16>([0xf201], [2, 1, 0x02, 1, 0xf2])
  check_saved<u32>([0xf403_0201], [4, 1, 0x02, 1, 2, 3, 0xf4])
  check_saved<u64>([0xf807_0605_0403_0201], [8, 1, 0x02, 1, 2, 3, 4, 5, 6, 7, 0xf8])
}

test "the saved bytes of signed numbers are their two's complement" {
  check_saved<i8>([5], [1, 1, 0x02, 5])
  check_saved<i8>([-2], [1, 1, 0x02, 0xfe])
  check_saved<i16>([0x0201], [2, 1, 0x02, 1, 2])
  check_saved<i16>([-2], [2, 1, 0x02, 0xfe, 0xff])
  check_saved<i32>([0x0403_0201], [4, 1, 0x02, 1, 2, 3, 4])
  check_saved<i32>([-2], [4, 1, 0x02, 0xfe, 0xff, 0xff, 0xff])
  check_saved<Int>([0x0807_0605_0403_0201], [8, 1, 0x02, 1, 2, 3, 4, 5, 6, 7, 8])
  check_saved<Int>([-2], [8, 1, 0x02, 0xfe, 0xff, 0xff, 0xff, 0xff, 0xff, 0xff, 0xff])
}

test "the saved bytes of floats are their IEEE 754 bits" {
  check_saved<F32>([0.1], [4, 1, 0x02, 0xcd, 0xcc, 0xcc, 0x3d])
  check_saved<F32>([-2.5], [4, 1, 0x02, 0, 0, 0x20, 0xc0])
  check_saved<F64>([0.1], [8, 1, 0x02, 0x9a, 0x99, 0x99, 0x99, 0x99, 0x99, 0xb9, 0x3f])
  check_saved<F64>([-2.5], [8, 1, 0x02, 0, 0, 0, 0, 0, 0, 0x04, 0xc0])
}

test "flags and labels come back as they were" (flags: List<Bool>, statuses: List<Status>) {
  expect round_trip(flags) == flags and round_trip(statuses) == statuses
}

test "unsigned numbers come back as they were" (
  a: List<u8>,
  b: List<u16>,
  c: List<u32>,
  d: List<u64>,
) {
  expect round_trip(a) == a and round_trip(b) == b and round_trip(c) == c and round_trip(d) == d
}

test "signed numbers come back as they were" (
  a: List<i8>,
  b: List<i16>,
  c: List<i32>,
  d: List<Int>,
) {
  expect round_trip(a) == a and round_trip(b) == b and round_trip(c) == c and round_trip(d) == d
}

test "floats come back with the same bits" (singles: List<F32>, doubles: List<F64>) {
  expect round_trip(singles).map(x => x.bits()) == singles.map(x => x.bits())
  expect round_trip(doubles).map(x => x.bits()) == doubles.map(x => x.bits())
}

fn check_fresh_encoding<n>(seed: u32) {
  if n > 1 { check_fresh_encoding<n - 1>(seed) }

  codes = model.sample(seed, n, 8, 50)
  check_smallest(packed_codes<n>(codes), codes)
}

test "at every width, a fresh encoding is exact and as small as can be" (seed: u32) {
  check_fresh_encoding<8>(seed)
}

test "a long spell of any kind is one stretch, on both sides of each header size" {
  count = each(32, 4096, 524_288) + each(0, 1)
  overhead = model.saved_size(count, model.header_size(count))
  expect pack(List.filled(count, u32(7))).to_bytes().size == overhead + 4
  expect pack(List.filled_by(count, i => u32(3 * i))).to_bytes().size == overhead + 5
  expect pack(noise(count)).to_bytes().size == overhead + count
}

test "a code that's too wide is refused, and not cut short" {
  expect packed_codes<1>([255, 256]) fails CodeTooWide { position: 1, code: 256, width: 1 }
}

const sample_bytes: [u8] = [1, 12, 0x0c, 7, 0x11, 1, 2, 0x0a, 90, 14, 200]

test "what was saved loads again, if the limit allows that many values" (seed: u32) {
  values = raw.values<3>(model.sample(seed, 3, 40, 50))
  bytes = pack(values).to_bytes()
  loaded = from_bytes<Raw<3>>(bytes, values.size)
  expect loaded.unpack() == values and loaded.to_bytes() == bytes
  expect from_bytes<Raw<3>>(bytes, values.size - 1) fails :over_limit(_)
}

test "saved bytes load as any type of their width" {
  expect from_bytes<i16>(pack([u16(0xfffe)]).to_bytes(), 1).unpack() == [-2]
}

test "an empty sequence loads under a limit of 0" {
  expect from_bytes<Int>(pack(List<Int>()).to_bytes(), 0).unpack().is_empty()
}

test "a few bytes that stand for 2^56 values are refused, even if they understate their number" {
  repeat: List<u8> = [0xfc, 0xff, 0xff, 0xff, 0xff, 0xff, 0xff, 0xff, 0x03, 7]
  honest = concat([[1, 0x80, 0x80, 0x80, 0x80, 0x80, 0x80, 0x80, 0x80, 0x01], repeat])
  expect from_bytes<u8>(honest, 1000) fails :over_limit(OverLimit {
    size: 0x100_0000_0000_0000,
    max_values: 1000,
  })

  expect from_bytes<u8>(honest, 1 << 56).size() == 1 << 56
  expect from_bytes<u8>(concat([[1, 5], repeat]), 1000) fails :damaged(2)
}

test "input that's cut short anywhere is refused" {
  expect from_bytes<u8>(sample_bytes, 100).size() == 12
  for size in 0..sample_bytes.size {
    expect from_bytes<u8>(sample_bytes[..size], 100) fails :damaged(_)
  }
}

test "a refusal says what's wrong, and where" {
  expect from_bytes<u16>(sample_bytes, 100) fails :wrong_width(WrongWidth { found: 1, expected: 2 })
  expect from_bytes<u8>(concat([sample_bytes, [0, 7]]), 100) fails :damaged(11)
  expect from_bytes<u8>([1, 2, 0x00, 7, 0x03, 7], 100) fails :damaged(4)
  expect from_bytes<u8>(
    [1, 0xff, 0xff, 0xff, 0xff, 0xff, 0xff, 0xff, 0xff, 0xff, 1],
    100,
  ) fails :damaged(1)
  expect "{Refusal.over_limit(OverLimit { size: 12, max_values: 5 })}"
    == "there are 12 packed values, but max_values is 5"
}

test "padded varints and a step of 0 have only one meaning, so they're accepted" {
  expect from_bytes<u8>([1, 0x83, 0x00, 0x89, 0x00, 7, 0], 3).unpack() == [7, 7, 7]
}

test "a code that stands for no value is reported when it's read" {
  packed = from_bytes<Status>([1, 4, 0x0d, 0, 2], 4)
  expect packed.unpack() fails UnknownCode { position: 3, code: 3 }
}

test "with any one byte changed, input is refused or keeps to the limit" {
  var accepted = 0
  for at in 0..sample_bytes.size {
    for byte in 0..256 {
      var bytes = copy sample_bytes
      bytes[at] = u8(byte)
      packed = from_bytes<u8>(bytes, 12) catch _ { continue }
      expect packed.unpack().size == 12
      accepted += 1
    }
  }

  expect accepted >= 5 * 256  // Five of the bytes are codes, which can be anything.
}

fn check_against_decoder<n>(seed: u32, byte: u8) {
  if n > 1 { check_against_decoder<n - 1>(seed, byte) }

  saved = packed_codes<n>(model.sample(seed, n, 4, 5)).to_bytes()
  for bytes in model.damaged_copies(saved, byte, n) {
    loaded = some(from_bytes<Raw<n>>(bytes, 100)) catch _ { none }
    expect loaded.map(packed => codes_in(packed)) == model.decode(bytes, n, 100)
  }
}

test "at every width, damaged input is read or refused as the format says" (seed: u32, byte: u8) {
  check_against_decoder<8>(seed, byte)
}

test "get agrees with the plain list at every position" (seed: u32) {
  values = model.sample(seed, 2, 100, 8).map(code => u16(code))
  packed = pack(values)
  for position in -1..=values.size { expect packed.get(position) == values.get(position) }
}

test "a reader agrees with the plain list, however it skips" (seed: u32, skips: List<u8>) {
  values = model.sample(seed, 4, 100, 20).map(code => u32(code))
  packed = pack(values)
  expect packed.reader().list() == values

  var reader = packed.reader(), rest = values[..]
  for count in skips {
    expect reader.skip(count) == rest.first_items(count).size
    rest = rest[min(Int(count), rest.size)..]
    for _ in 0..2 {
      expect reader.next() == rest.first()
      rest = rest[min(1, rest.size)..]
    }

    expect reader.position == values.size - rest.size
  }
}

// The numbers 0, 3, 6… as u32s, which wrap around, for 2^50 values. Expanding it would never end.
fn long_counter() -> Packed<u32> {
  size: List<u8> = [0x80, 0x80, 0x80, 0x80, 0x80, 0x80, 0x80, 0x02]
  header: List<u8> = [0xfd, 0xff, 0xff, 0xff, 0xff, 0xff, 0xff, 0x07]
  from_bytes<u32>(concat([[4], size, header, [0, 0, 0, 0, 6]]), 1 << 50)
}

test "skipping leaves a long run unexpanded" {
  counter = long_counter()
  expect counter.get((1 << 49) + 5) == 15
  var reader = counter.reader()
  reader.skip((1 << 50) - 1)
  expect reader.next() == 0xffff_fffd and reader.next() is none and reader.skip(9) == 0
}

test "a reader can go on past a code that stands for no value" {
  packed = from_bytes<Status>([1, 2, 0x06, 9, 1], 2)
  expect packed.get(0) fails UnknownCode { position: 0, code: 9 }
  var reader = packed.reader()
  expect reader.next() fails UnknownCode { position: 0, code: 9 }
  expect reader.next() == :busy
}

test "count agrees with the plain list" (seed: u32, absent: u16) {
  values = model.sample(seed, 2, 20, 30).map(code => u16(code))
  packed = pack(values)
  for value in values + [absent] {
    expect packed.count(value) == values.count(each => each == value)
  }

  expect pack(List<u16>()).count(absent) == 0
}

test "count tells 0.0 from -0.0, and can count a NaN" {
  minus_zero = F64.from_bits(1 << 63)
  nan = F64.from_bits(0x7ff8 << 48)
  packed = pack([0.0, minus_zero, minus_zero, nan, nan, nan])
  expect packed.count(0.0) == 1 and packed.count(minus_zero) == 2 and packed.count(nan) == 3
}

test "counting leaves a long run unexpanded" {
  // The step is odd, so the counter meets every u32 once in each 2^32 values.
  expect long_counter().count(12_345) == 1 << 18
}

test "every slice agrees with the plain list's, and is no larger than the whole" (seed: u32) {
  values = raw.values<3>(model.sample(seed, 3, 6, 8))
  packed = pack(values)
  for start in -1..=values.size + 1 {
    for end in -1..=values.size + 1 {
      sliced = packed.slice(start, end)
      expect (sliced is none) == (values.slice(start, end) is none)
      if sliced is some(part) {
        expect part.unpack() == values[start..end] and part.byte_size() <= packed.byte_size()
        expect from_bytes<Raw<3>>(part.to_bytes(), end - start).unpack() == values[start..end]
      }
    }
  }
}

test "a lone value that's sliced from a run is a repeat, though packing makes it a literal" {
  packed = pack([u16(10), 20, 30])
  expect (try packed.slice(3, 3)).to_bytes() == [2, 0]
  expect (try packed.slice(1, 2)).to_bytes() == [2, 1, 0x00, 20, 0]
  expect pack([u16(20)]).to_bytes() == [2, 1, 0x02, 20, 0]
}

test "slicing leaves a long run unexpanded" {
  counter = long_counter()
  most = try counter.slice(2, (1 << 50) - 1)
  expect most.size() == (1 << 50) - 3 and most.byte_size() == counter.byte_size()
  expect (try most.slice(1 << 40, (1 << 40) + 3)).unpack() == [6, 9, 12]
}

test "a join agrees with the plain lists', and is no larger than the two apart" (a: u32, b: u32) {
  left = model.sample(a, 8, each(0, 1, 5), 6)
  right = model.sample(b, 8, each(0, 1, 5), 6)
  joined = pack(left).join(pack(right))
  expect joined.unpack() == left + right

  // Every one of these has a preamble of two bytes.
  expect joined.byte_size() <= pack(left).byte_size() + pack(right).byte_size() - 2
}

test "a join mends a cut through any kind of stretch" {
  whole = pack(
    List.filled(40, u8(7))
      + List.filled_by(40, i => u8(50 + i))
      + List.filled_by(40, i => u8(i % 2 * 200))
  )
  for cut in 0..=120 {
    joined = (try whole.slice(0, cut)).join(try whole.slice(cut, 120))
    expect joined.to_bytes() == whole.to_bytes()
  }
}

test "two literals are joined as one, on both sides of each header size" {
  cut = each(32, 4096, 524_288) + each(-3, 0, 1)
  values = noise(cut + 3)
  joined = pack(values[..cut]).join(pack(values[cut..]))
  expect joined.unpack() == values and joined.to_bytes() == pack(values).to_bytes()
}

test "a counter that's appended a value at a time stays one stretch" {
  var counter = pack(List<Int>())
  for n in 0..100 { counter.append(pack([1000 + 60 * n])) }
  expect counter.to_bytes() == pack(List.filled_by(100, n => 1000 + 60 * n)).to_bytes()
}

test "two lone values that are far apart are joined as a literal" {
  far: List<u64> = [0, 1 << 63]
  expect pack(far[..1]).join(pack(far[1..])).to_bytes() == pack(far).to_bytes()
}

test "joining leaves long runs unexpanded, up to the most that the format holds" {
  var counter = long_counter()
  for _ in 0..6 { counter = counter.join(counter) }
  expect counter.size() == max_size and counter.byte_size() == 24
  expect from_bytes<u32>(counter.to_bytes(), max_size).get(max_size - 1) == 0xffff_fffd
  expect counter.append(pack([u32(0)])) fails TooLong {}
  expect counter.size() == max_size
}

test "no call expands a long run of either kind that lies between other stretches" {
  step = each(0, 1, 6)
  var run = pack(List.filled_by(256, i => u8.wrap(8 + step * i)))
  for _ in 0..42 { run = run.join(run) }
  length = 1 << 50
  joined = pack(noise(5)).join(run).join(pack(noise(5)))
  whole = from_bytes<u8>(joined.to_bytes(), length + 10)
  expect whole.count(8) == length / 256 * step.gcd(256)
  expect whole.get(length + 4) == u8.wrap(8 - step)

  inner = try whole.slice(1, length + 9)
  var reader = inner.reader()
  expect reader.next() == 200 and reader.skip(length + 3) == length + 3
  expect (copy reader).list() == noise(4)
}

// If any of these calls stepped through the run, the test would reach its time limit.
fn check_long_run<n>(first: u64, step: u64) {
  if n > 1 { check_long_run<n - 1>(first, step) }

  mask = u64.max_value() >> (64 - 8 * n)
  length = 1 << 50
  bytes = model.saved_run(n, length, first & mask, step & mask)
  run = from_bytes<Raw<n>>(bytes, length)
  expect from_bytes<Raw<n>>(bytes, length - 1) fails :over_limit(_)

  // The run comes back to its first code after each 2^period_bits values.
  period_bits = max(8 * n - step.trailing_zeros(), 0)
  expect run.count(Raw<n> { code: first & mask }) == 1 << max(50 - period_bits, 0)

  last = Raw<n> { code: (first +% step *% u64(length - 1)) & mask }
  joined = (run.slice(1, length) else panic("the range is inside")).join(run)
  expect joined.get(length - 2) == last

  var reader = joined.reader()
  expect reader.next() == Raw<n> { code: (first +% step) & mask }
  reader.skip(2 * length - 3)
  expect reader.next() == last and reader.next() is none
}

test "at every width, no call expands a long run, whatever its step" (first: u64, any_step: u64) {
  step = each(u64(0), any_step, 0 -% any_step)
  check_long_run<8>(first, step)
}

type Edit = append(u32) | prepend(u32) | append_few(List<Status>) | trim(u8, u8) | double | reload

test "any series of slices, joins and reloads agrees with a plain list" (edits: List<Edit>) {
  var packed = pack(List<u8>()), plain = List<u8>()
  for change in edits {
    match change {
      :append(seed) => {
        more = model.sample(seed, 1, 20, 12).map(code => u8(code))
        packed.append(pack(more))
        plain.extend(more)
      }
      :prepend(seed) => {
        more = model.sample(seed, 1, 3, 40).map(code => u8(code))
        packed = pack(more).join(packed)
        plain = more + plain
      }
      :append_few(statuses) => for status in statuses {
        packed.append(pack([u8(Int(status))]))
        plain.push(u8(Int(status)))
      }
      :trim(front, back) => {
        start = min(Int(front), plain.size)
        end = max(start, plain.size - back)
        packed = try packed.slice(start, end)
        plain = copy plain[start..end]
      }
      :double => if plain.size < 1000 {
        packed = packed.join(packed)
        plain = plain + plain
      }
      :reload => packed = from_bytes<u8>(packed.to_bytes(), plain.size)
    }

    expect packed.size() == plain.size and packed.unpack() == plain
  }

  for position, value in plain { expect packed.get(position) == value }
  for value in [u8(0), 1, 2, 255] {
    expect packed.count(value) == plain.count(each => each == value)
  }
}

test "a flag's code is 0 or 1" {
  expect from_bytes<Bool>([1, 1, 0, 2], 1).unpack() fails UnknownCode { position: 0, code: 2 }
}

test "a NaN has one code, so that no NaN is read which count would miss" {
  singles = from_bytes<F32>(pack([u32(0x7fc0_0000), 0xffc0_0000]).to_bytes(), 2)
  expect singles.count(try singles.get(0)) == 1
  expect singles.unpack() fails UnknownCode { position: 1, code: 0xffc0_0000 }

  doubles = from_bytes<F64>(pack([u64(0x7ff8) << 48, 0x7ff8_0000_0000_0001]).to_bytes(), 2)
  expect doubles.count(try doubles.get(0)) == 1
  expect doubles.unpack() fails UnknownCode { position: 1, code: 0x7ff8_0000_0000_0001 }
}

test "a NaN that arithmetic made comes back, whatever its sign" {
  nan = F64.infinity() * each(0.0, -0.0)
  packed = pack([nan, -nan, F64.infinity(), -F64.infinity()])
  expect packed.unpack().count(x => x.is_nan()) == 2 and packed.count(nan) == 2
}

test "each failure explains itself" {
  expect "{CodeTooWide { position: 4, code: 256, width: 1 }}"
    == "value 4 has the code 256, which doesn't fit in 1 byte"
  expect "{UnknownCode { position: 4, code: 9 }}"
    == "value 4 has the code 9, which stands for nothing"
  expect "{TooLong {}}" == "a packed sequence can't have more than 2^56 values"
  expect "{NegativeCount { count: -1 }}" == "can't write -1 values, since a count can't be negative"
  expect "{Refusal.damaged(3)}" == "the packed values are damaged at byte 3"
  expect "{Refusal.wrong_width(WrongWidth { found: 1, expected: 2 })}"
    == "the packed values have a width of 1, and not 2"
}
