import runpack { CodeTooWide, Packed, Writer }
import ./model
import ./raw { Raw, codes_in }

test "two noisy readings and a million equal ones, written one at a time" {
  var writer = Writer<u32>.new()
  writer.push(3_000_000_000)
  writer.push(1_000_000_000)
  for _ in 0..1_000_000 { writer.push(7) }
  packed = writer.to_packed()
  expect writer.size() == 1_000_002 and packed.size() == 1_000_002
  expect packed.to_bytes().size == 21
  expect packed.count(7) == 1_000_000 and packed.get(1) == 1_000_000_000
}

test "taking a result changes neither the writer nor an earlier result" {
  var writer = Writer<u16>.new()
  var results: List<Packed<u16>> = [writer.to_packed()]
  for value in [u16(10), 20, 30, 30, 30] {
    writer.push(value)
    results.push(writer.to_packed())
  }

  expect results.map(packed => packed.to_bytes().size) == [2, 5, 6, 6, 9, 9]
  expect results[2].unpack() == [10, 20]
}

test "a code that's too wide is refused with its place in the log, and nothing is added" {
  var writer = Writer<Raw<1>>.new()
  writer.extend(raw.values<1>([1, 2]))
  expect writer.extend(raw.values<1>([3, 300, 4, 400])) fails CodeTooWide {
    position: 3,
    code: 300,
    width: 1,
  }

  expect writer.push(Raw { code: 256 }) fails CodeTooWide { position: 2, code: 256, width: 1 }
  writer.push(Raw { code: 255 })
  expect codes_in(writer.to_packed()) == [1, 2, 255]
}

fn check_result<n>(writer: Writer<Raw<n>>, codes: [u64]) {
  packed = writer.to_packed()
  expect writer.size() == codes.size and codes_in(packed) == codes
  expect packed.to_bytes().size == model.saved_size(codes.size, model.least_size(codes, n))
}

test "every short list of a few codes is written exactly, and as small as can be" {
  alphabet: List<u64> = [0, 1, 2, 255]
  for size in 0..=6 {
    for number in 0..1 << (2 * size) {
      codes = List.filled_by(size, i => alphabet[(number >> (2 * i)) & 3])
      var writer = Writer<Raw<1>>.new()
      writer.extend(raw.values<1>(codes))
      check_result<1>(writer, codes)
    }
  }
}
