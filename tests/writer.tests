import runpack {
  CodeTooWide, NegativeCount, Packed, TooLong, UnknownCode, Writer, from_bytes, max_size, pack,
}
import ./model
import ./raw { Raw, check_smallest, codes_in }

test "two noisy readings and a million equal ones, written one at a time" {
  var writer = Writer<u32>.new()
  writer.push(3_000_000_000)
  writer.push(1_000_000_000)
  for _ in 0..1_000_000 { writer.push(7) }
  packed = writer.to_packed()
  expect writer.size() == 1_000_002 and packed.size() == 1_000_002
  expect packed.to_bytes().size == 21
  expect packed.count(7) == 1_000_000 and packed.get(1) == 1_000_000_000
}

test "taking a result changes neither the writer nor an earlier result" {
  var writer = Writer<u16>.new()
  var results: List<Packed<u16>> = [writer.to_packed()]
  for value in [u16(10), 20, 30, 30, 30] {
    writer.push(value)
    results.push(writer.to_packed())
  }

  expect results.map(packed => packed.to_bytes().size) == [2, 5, 6, 6, 9, 9]
  expect results[2].unpack() == [10, 20]
}

test "a code that's too wide is refused with its place in the log, and nothing is added" {
  var writer = Writer<Raw<1>>.new()
  writer.extend(raw.values<1>([1, 2]))
  expect writer.extend(raw.values<1>([3, 300, 4, 400])) fails CodeTooWide {
    position: 3,
    code: 300,
    width: 1,
  }

  expect writer.push(Raw { code: 256 }) fails CodeTooWide { position: 2, code: 256, width: 1 }
  expect writer.push_steps(Raw { code: 256 }, -1, 5) fails CodeTooWide { position: 2, .. }
  expect writer.push_repeats(Raw { code: 5 }, -1) fails NegativeCount { count: -1 }
  writer.push_repeats(Raw { code: 300 }, 0)
  writer.push(Raw { code: 9 })
  expect codes_in(writer.to_packed()) == [1, 2, 9]
}

test "a list with wide codes is refused in the same words as when it's packed" {
  values = raw.values<2>([65_535, 65_536, 70_000])
  message = "value 1 has the code 65536, which doesn't fit in 2 bytes"
  var writer = Writer<Raw<2>>.new()
  expect pack(values) fails e and "{e}" == message
  expect writer.extend(values) fails CodeTooWide(e) and "{e}" == message
  expect writer.size() == 0
}

fn check_saved_alike(values: [u8], bytes: [u8]) {
  var writer = Writer<u8>.new()
  for value in values { writer.push(value) }
  expect writer.to_packed().to_bytes() == bytes and pack(values).to_bytes() == bytes
}

test "writing and packing choose alike between divisions of the same size" {
  check_saved_alike([10, 20], [1, 2, 0x05, 10, 20])
  check_saved_alike([7, 7, 7, 7, 8, 9, 10], [1, 7, 0x0c, 7, 0x09, 8, 2])
}

const trillion = 1_000_000_000_000

test "two noisy readings and a trillion repeats" {
  var writer = Writer<u32>.new()
  writer.extend([3_000_000_000, 1_000_000_000])
  writer.push_repeats(7, trillion)
  packed = writer.to_packed()
  expect packed.to_bytes().size == 26 and packed.count(7) == trillion
}

test "the last of 33 repeats is cheaper as the first of a trillion steps" {
  var writer = Writer<u16>.new()
  writer.push_repeats(5, 33)
  writer.push_steps(6, 1, trillion)
  packed = writer.to_packed()
  expect packed.to_bytes().size == 19
  expect packed.get(32) == 5 and packed.get(33) == 6 and packed.get(65_563) == 0
}

fn steps<T: runpack.Packable>(first: T, step: Int, count: Int) -> Packed<T> {
  var writer = Writer<T>.new()
  writer.push_steps(first, step, count)
  writer.to_packed()
}

test "a step wraps at the width" {
  climb = steps<u8>(250, each(3, 259, -253), 5)
  expect climb.unpack() == [250, 253, 0, 3, 6] and climb.to_bytes().size == 5
  expect steps<u8>(1, -1, 4).unpack() == [1, 0, 255, 254]
  expect steps<u8>(9, Int.min_value(), 3).unpack() == [9, 9, 9]
  expect steps<Int>(1, Int.min_value(), 3).unpack() == [1, Int.min_value() + 1, 1]
  expect steps<Int>(1, Int.max_value(), 3).unpack() == [1, Int.min_value(), -1]
}

test "a code that stands for nothing is kept, and is reported when it's read" {
  flags = steps(false, 1, 3)
  var writer = Writer<Bool>.new()
  writer.append(flags)
  for packed in [flags, flags.compacted(), writer.to_packed()] {
    var reader = packed.reader()
    expect reader.next() == false and reader.next() == true
    expect reader.next() fails UnknownCode { position: 2, code: 2 }
  }
}

test "a loaded log is carried on" {
  size: List<u8> = [0x01, 0x86, 0xa0, 0x94, 0xa5, 0x8d, 0x1d]
  loose = size + [0x16, 7, 7, 7, 7, 7, 7, 0xfc, 0xff, 0xd0, 0x94, 0xb5, 0x74, 7]
  var writer = Writer<u8>.new()
  writer.append(from_bytes<u8>(loose, max_size))
  writer.push(7)
  packed = writer.to_packed()
  expect packed.size() == trillion + 7 and packed.to_bytes().size == 14
}

test "two billion timestamps with a late one between them" {
  var writer = Writer<u64>.new()
  writer.push_steps(1_800_000_000_000, 1000, 1_000_000_000)
  writer.push(2_800_000_000_003)
  writer.push_steps(2_800_000_001_000, 1000, 1_000_000_000)
  packed = writer.to_packed()
  expect packed.size() == 2_000_000_001 and packed.to_bytes().size == 45
}

test "a writer holds 2^56 values and no more" {
  var writer = Writer<u8>.new()
  writer.push_repeats(0, max_size - 1)
  expect writer.extend([0, 0]) fails TooLong {}
  expect writer.append(pack([u8(0), 0])) fails TooLong {}
  expect writer.push_steps(0, 1, each(2, Int.max_value())) fails TooLong {}
  writer.push(0)
  expect writer.push(0) fails TooLong {}

  writer.push_repeats(0, 0)
  writer.extend([])
  writer.append(pack(List<u8>()))
  packed = writer.to_packed()
  expect packed.size() == 1 << 56 and packed.to_bytes().size == 20
}

test "a call with several faults is refused for its count or its length" {
  var writer = Writer<Raw<1>>.new()
  writer.push_repeats(Raw { code: 0 }, max_size - 1)
  expect writer.push_repeats(Raw { code: 300 }, Int.min_value()) fails NegativeCount { .. }
  expect writer.push_repeats(Raw { code: 300 }, 2) fails TooLong {}
  expect writer.extend(raw.values<1>([0, 0, 300])) fails TooLong {}
  expect writer.extend(raw.values<1>([300])) fails CodeTooWide(e) and e.position == max_size - 1
}

test "every short list of a few codes is written exactly, and as small as can be" {
  alphabet: List<u64> = [0, 1, 2, 255]
  for size in 0..=6 {
    for number in 0..1 << (2 * size) {
      codes = List.filled_by(size, i => alphabet[(number >> (2 * i)) & 3])
      var writer = Writer<Raw<1>>.new()
      writer.extend(raw.values<1>(codes))
      expect writer.size() == codes.size
      check_smallest(writer.to_packed(), codes)
    }
  }
}

type Way = singly | listed | stepped | packed | in_halves

fn write<n>(edit writer: Writer<Raw<n>>, spell: model.Spell, way: Way) {
  (first, step) = (Raw<n> { code: spell.first }, Int.wrap(spell.step))
  match way {
    :singly => for code in model.codes_of([spell], n) { writer.push(Raw<n> { code }) }
    :listed => writer.extend(raw.values<n>(model.codes_of([spell], n)))
    :stepped => writer.push_steps(first, step, spell.count)
    :packed => writer.append(steps(first, step, spell.count))
    :in_halves => {
      half = spell.count / 2
      writer.push_steps(first, step, half)
      writer.push_steps(Raw<n> { code: spell.code_at(half, n) }, step, spell.count - half)
    }
  }
}

type Call = write(Way) | append_noise(u8) | append_own_result | refused
type Calls = List<Call> where it.size <= 8

fn check_calls<n>(seed: u32, calls: [Call]) {
  if n > 1 { check_calls<n - 1>(seed, calls) }

  spells = model.sample_spells(seed, n, calls.size, [6, 32])
  var writer = Writer<Raw<n>>.new(), codes = List<u64>()
  for index, call in calls {
    match call {
      :write(way) => {
        write<n>(edit writer, spells[index], way)
        codes.extend(model.codes_of([spells[index]], n))
      }
      :append_noise(noise_seed) => {
        noise = model.sample(noise_seed, n, 3, 12)
        writer.append(raw.packed_codes<n>(noise))
        codes.extend(noise)
      }
      :append_own_result => if codes.size < 60 {
        writer.append(writer.to_packed())
        codes = codes + codes
      }
      :refused => expect writer.push_steps(Raw<n> { code: 1 }, 1, max_size + 1) fails TooLong {}
    }

    expect writer.size() == codes.size
    check_smallest(writer.to_packed(), codes)
  }
}

test "at every width, any series of calls is written exactly, and as small as can be" (
  seed: u32,
  calls: Calls,
) {
  check_calls<8>(seed, calls)
}

// If any of these calls stepped through a run, the test would reach its time limit.
fn check_long_spells<n>(seed: u32) {
  if n > 1 { check_long_spells<n - 1>(seed) }

  spells = model.sample_spells(seed, n, 6, List.filled_by(7, i => 32 << (7 * i)))
  var writer = Writer<Raw<n>>.new(), joined = raw.packed_codes<n>([])
  for index, spell in spells {
    write<n>(edit writer, spell, [Way.stepped, :packed, :in_halves][index % 3])
    joined.append(steps(Raw<n> { code: spell.first }, Int.wrap(spell.step), spell.count))
  }

  least = model.least_size_of_spells(spells, n, 10)
  for packed in [writer.to_packed(), joined.compacted()] {
    var start = 0
    for spell in spells {
      for index in [0, spell.count / 2, spell.count - 1] {
        expect packed.get(start + index) == Raw<n> { code: spell.code_at(index, n) }
      }

      start += spell.count
    }

    expect packed.size() == start and packed.to_bytes().size == model.saved_size(start, least)
  }
}

test "at every width, runs of up to 2^47 values end up smallest, and aren't expanded" (seed: u32) {
  check_long_spells<8>(seed)
}
