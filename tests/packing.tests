import runpack { CodeTooWide, pack }
import ./model { noise }
import ./raw { check_smallest, packed_codes }

test "the format, worked by hand" {
  values: List<u8> = [7, 7, 7, 7, 1, 2, 3, 4, 5, 90, 14, 200]
  expect pack(values).to_bytes() == [1, 12, 0x0c, 7, 0x11, 1, 2, 0x0a, 90, 14, 200]
  expect pack(List<u32>()).to_bytes() == [4, 0]
}

test "a counter that falls through zero is one stretch" {
  values = List.filled_by(1000, i => i16(1500 - 3 * i))
  expect pack(values).to_bytes() == [2, 0xe8, 0x07, 0x9d, 0x1f, 0xdc, 0x05, 5]
  expect pack(values).unpack() == values
}

fn check_fresh_encoding<n>(seed: u32) {
  if n > 1 { check_fresh_encoding<n - 1>(seed) }

  codes = model.sample(seed, n, 8, 50)
  check_smallest(packed_codes<n>(codes), codes)
}

test "at every width, a fresh encoding is exact and as small as can be" (seed: u32) {
  check_fresh_encoding<8>(seed)
}

test "a long spell of any kind is one stretch, on both sides of each header size" {
  count = each(32, 4096, 524_288) + each(0, 1)
  overhead = model.saved_size(count, model.header_size(count))
  expect pack(List.filled(count, u32(7))).to_bytes().size == overhead + 4
  expect pack(List.filled_by(count, i => u32(3 * i))).to_bytes().size == overhead + 5
  expect pack(noise(count)).to_bytes().size == overhead + count
}

test "a code that's too wide is refused, and not cut short" {
  expect packed_codes<1>([255, 256]) fails CodeTooWide { position: 1, code: 256, width: 1 }
}
