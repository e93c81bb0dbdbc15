import runpack { Packed, from_bytes, max_size, pack }
import ./model { Spell }
import ./raw { Raw, check_smallest, packed_codes }

fn joined<n>(spells: [Spell]) -> Packed<Raw<n>> {
  var packed = packed_codes<n>([])
  for spell in spells {
    bytes = model.saved_run(n, spell.count, spell.first, spell.step)
    packed.append(from_bytes<Raw<n>>(bytes, max_size))
  }

  packed
}

test "a literal of sevens becomes a part of the trillion that follow it" {
  size: List<u8> = [0x01, 0x86, 0xa0, 0x94, 0xa5, 0x8d, 0x1d]
  loose = size + [0x16, 7, 7, 7, 7, 7, 7, 0xfc, 0xff, 0xd0, 0x94, 0xb5, 0x74, 7]
  expect from_bytes<u8>(loose, max_size).compacted().to_bytes()
    == size + [0x94, 0x80, 0xd1, 0x94, 0xb5, 0x74, 7]
}

test "values that were appended one at a time become as small as if they were packed at once" {
  var appended = pack([u32(3_000_000_000), 1_000_000_000])
  for _ in 0..1000 { appended.append(pack([u32(7)])) }
  expect appended.byte_size() == 4013
  expect appended.compacted().to_bytes() == pack(appended.unpack()).to_bytes()
}

test "a literal that climbs becomes steps, and lone repeats become a literal" {
  expect from_bytes<u8>([1, 5, 0x12, 1, 2, 3, 4, 5], 5).compacted().to_bytes() == [1, 5, 0x11, 1, 2]
  expect from_bytes<u8>([1, 3, 0x00, 9, 0x00, 200, 0x00, 5], 3).compacted().to_bytes()
    == [1, 3, 0x0a, 9, 200, 5]
}

test "a pair that's as small as a run or as a literal becomes a run" {
  expect from_bytes<u8>([1, 2, 0x06, 10, 20], 2).compacted().to_bytes() == [1, 2, 0x05, 10, 20]
}

test "an empty sequence stays empty" { expect pack(List<u16>()).compacted().to_bytes() == [2, 0] }

test "codes that stand for nothing are kept" {
  flags = from_bytes<Bool>([1, 4, 0x0e, 9, 9, 9, 9], 4)
  expect flags.compacted().to_bytes() == [1, 4, 0x0c, 9]
}

fn check_joined_and_sliced<n>(seed: u32, cut: u8) {
  if n > 1 { check_joined_and_sliced<n - 1>(seed, cut) }

  spells = model.sample_spells(seed, n, 8, [6, 32])
  noisy = model.sample(seed, n, 3, 12)
  codes = model.codes_of(spells, n) + noisy
  whole = joined<n>(spells).join(packed_codes<n>(noisy))
  check_smallest(whole.compacted(), codes)

  start = cut % codes.size
  sliced = whole.slice(start, codes.size) else panic("it's inside")
  check_smallest(sliced.compacted(), codes[start..])
}

test "at every width, a compacted join or slice is exact and as small as can be" (
  seed: u32,
  cut: u8,
) {
  check_joined_and_sliced<8>(seed, cut)
}

test "runs near the longest that a two-byte header allows compact as they pack" (seed: u32) {
  spells = model.sample_spells(seed, 1, 8, [32, 4096])
  expect joined<1>(spells).compacted().byte_size()
    == packed_codes<1>(model.codes_of(spells, 1)).byte_size()
}

test "a run gives a code to its neighbor to keep a shorter header, at every header size" {
  longest = 32 << (7 * each(0..8))
  repeats = Spell { first: 7, step: 0, count: longest + 1 }
  steps = Spell { first: 8, step: 1, count: 8 }
  expect joined<1>([repeats, steps]).compacted().byte_size()
    == model.saved_size(longest + 9, model.header_size(longest) + 1 + 3)

  rising = Spell { first: 255, step: 1, count: 8 }
  expect joined<1>([rising, repeats]).compacted().byte_size()
    == model.saved_size(longest + 9, 3 + model.header_size(longest) + 1)
}
