import runpack { from_bytes, pack }
import ./model
import ./raw { Raw }
import ./samples { long_counter }

test "every slice agrees with the plain list's, and is no larger than the whole" (seed: u32) {
  values = raw.values<3>(model.sample(seed, 3, 6, 8))
  packed = pack(values)
  for start in -1..=values.size + 1 {
    for end in -1..=values.size + 1 {
      sliced = packed.slice(start, end)
      expect (sliced is none) == (values.slice(start, end) is none)
      if sliced is some(part) {
        expect part.unpack() == values[start..end] and part.byte_size() <= packed.byte_size()
        expect from_bytes<Raw<3>>(part.to_bytes(), end - start).unpack() == values[start..end]
      }
    }
  }
}

test "a lone value that's sliced from a run is a repeat, though packing makes it a literal" {
  packed = pack([u16(10), 20, 30])
  expect (try packed.slice(3, 3)).to_bytes() == [2, 0]
  expect (try packed.slice(1, 2)).to_bytes() == [2, 1, 0x00, 20, 0]
  expect pack([u16(20)]).to_bytes() == [2, 1, 0x02, 20, 0]
}

test "slicing leaves a long run unexpanded" {
  counter = long_counter()
  most = try counter.slice(2, (1 << 50) - 1)
  expect most.size() == (1 << 50) - 3 and most.byte_size() == counter.byte_size()
  expect (try most.slice(1 << 40, (1 << 40) + 3)).unpack() == [6, 9, 12]
}
