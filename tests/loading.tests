import runpack { OverLimit, Refusal, UnknownCode, WrongWidth, from_bytes, pack }
import ./model
import ./raw { Raw, codes_in, packed_codes }
import ./samples { Status }

const sample_bytes: [u8] = [1, 12, 0x0c, 7, 0x11, 1, 2, 0x0a, 90, 14, 200]

test "what was saved loads again, if the limit allows that many values" (seed: u32) {
  values = raw.values<3>(model.sample(seed, 3, 40, 50))
  bytes = pack(values).to_bytes()
  loaded = from_bytes<Raw<3>>(bytes, values.size)
  expect loaded.unpack() == values and loaded.to_bytes() == bytes
  expect from_bytes<Raw<3>>(bytes, values.size - 1) fails :over_limit(_)
}

test "saved bytes load as any type of their width" {
  expect from_bytes<i16>(pack([u16(0xfffe)]).to_bytes(), 1).unpack() == [-2]
}

test "an empty sequence loads under a limit of 0" {
  expect from_bytes<Int>(pack(List<Int>()).to_bytes(), 0).unpack().is_empty()
}

test "a few bytes that stand for 2^56 values are refused, even if they understate their number" {
  repeat: List<u8> = [0xfc, 0xff, 0xff, 0xff, 0xff, 0xff, 0xff, 0xff, 0x03, 7]
  honest = concat([[1, 0x80, 0x80, 0x80, 0x80, 0x80, 0x80, 0x80, 0x80, 0x01], repeat])
  expect from_bytes<u8>(honest, 1000) fails :over_limit(OverLimit {
    size: 0x100_0000_0000_0000,
    max_values: 1000,
  })

  expect from_bytes<u8>(honest, 1 << 56).size() == 1 << 56
  expect from_bytes<u8>(concat([[1, 5], repeat]), 1000) fails :damaged(2)
}

test "input that's cut short anywhere is refused" {
  expect from_bytes<u8>(sample_bytes, 100).size() == 12
  for size in 0..sample_bytes.size {
    expect from_bytes<u8>(sample_bytes[..size], 100) fails :damaged(_)
  }
}

test "a refusal says what's wrong, and where" {
  expect from_bytes<u16>(sample_bytes, 100) fails :wrong_width(WrongWidth { found: 1, expected: 2 })
  expect from_bytes<u8>(concat([sample_bytes, [0, 7]]), 100) fails :damaged(11)
  expect from_bytes<u8>([1, 2, 0x00, 7, 0x03, 7], 100) fails :damaged(4)
  expect from_bytes<u8>(
    [1, 0xff, 0xff, 0xff, 0xff, 0xff, 0xff, 0xff, 0xff, 0xff, 1],
    100,
  ) fails :damaged(1)
  expect "{Refusal.over_limit(OverLimit { size: 12, max_values: 5 })}"
    == "there are 12 packed values, but max_values is 5"
}

test "padded varints and a step of 0 have only one meaning, so they're accepted" {
  expect from_bytes<u8>([1, 0x83, 0x00, 0x89, 0x00, 7, 0], 3).unpack() == [7, 7, 7]
}

test "a code that stands for no value is reported when it's read" {
  packed = from_bytes<Status>([1, 4, 0x0d, 0, 2], 4)
  expect packed.unpack() fails UnknownCode { position: 3, code: 3 }
}

test "with any one byte changed, input is refused or keeps to the limit" {
  var accepted = 0
  for at in 0..sample_bytes.size {
    for byte in 0..256 {
      var bytes = copy sample_bytes
      bytes[at] = u8(byte)
      packed = from_bytes<u8>(bytes, 12) catch _ { continue }
      expect packed.unpack().size == 12
      accepted += 1
    }
  }

  expect accepted >= 5 * 256  // Five of the bytes are codes, which can be anything.
}

fn check_against_decoder<n>(seed: u32, byte: u8) {
  if n > 1 { check_against_decoder<n - 1>(seed, byte) }

  saved = packed_codes<n>(model.sample(seed, n, 4, 5)).to_bytes()
  for bytes in model.damaged_copies(saved, byte, n) {
    loaded = some(from_bytes<Raw<n>>(bytes, 100)) catch _ { none }
    expect loaded.map(packed => codes_in(packed)) == model.decode(bytes, n, 100)
  }
}

test "at every width, damaged input is read or refused as the format says" (seed: u32, byte: u8) {
  check_against_decoder<8>(seed, byte)
}
