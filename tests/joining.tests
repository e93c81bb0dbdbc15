import runpack { TooLong, from_bytes, max_size, pack }
import ./model { noise }
import ./samples { Status, long_counter }

test "a join agrees with the plain lists', and is no larger than the two apart" (a: u32, b: u32) {
  left = model.sample(a, 8, each(0, 1, 5), 6)
  right = model.sample(b, 8, each(0, 1, 5), 6)
  joined = pack(left).join(pack(right))
  expect joined.unpack() == left + right

  // Every one of these has a preamble of two bytes.
  expect joined.byte_size() <= pack(left).byte_size() + pack(right).byte_size() - 2
}

test "a join mends a cut through any kind of stretch" {
  whole = pack(
    List.filled(40, u8(7))
      + List.filled_by(40, i => u8(50 + i))
      + List.filled_by(40, i => u8(i % 2 * 200))
  )
  for cut in 0..=120 {
    joined = (try whole.slice(0, cut)).join(try whole.slice(cut, 120))
    expect joined.to_bytes() == whole.to_bytes()
  }
}

test "two literals are joined as one, on both sides of each header size" {
  cut = each(32, 4096, 524_288) + each(-3, 0, 1)
  values = noise(cut + 3)
  joined = pack(values[..cut]).join(pack(values[cut..]))
  expect joined.unpack() == values and joined.to_bytes() == pack(values).to_bytes()
}

test "a counter that's appended a value at a time stays one stretch" {
  var counter = pack(List<Int>())
  for n in 0..100 { counter.append(pack([1000 + 60 * n])) }
  expect counter.to_bytes() == pack(List.filled_by(100, n => 1000 + 60 * n)).to_bytes()
}

test "two lone values that are far apart are joined as a literal" {
  far: List<u64> = [0, 1 << 63]
  expect pack(far[..1]).join(pack(far[1..])).to_bytes() == pack(far).to_bytes()
}

test "joining leaves long runs unexpanded, up to the most that the format holds" {
  var counter = long_counter()
  for _ in 0..6 { counter = counter.join(counter) }
  expect counter.size() == max_size and counter.byte_size() == 24
  expect from_bytes<u32>(counter.to_bytes(), max_size).get(max_size - 1) == 0xffff_fffd
  expect counter.append(pack([u32(0)])) fails TooLong {}
  expect counter.size() == max_size
}

type Edit = append(u32) | prepend(u32) | append_few(List<Status>) | trim(u8, u8) | double | reload

test "any series of slices, joins and reloads agrees with a plain list" (edits: List<Edit>) {
  var packed = pack(List<u8>()), plain = List<u8>()
  for change in edits {
    match change {
      :append(seed) => {
        more = model.sample(seed, 1, 20, 12).map(code => u8(code))
        packed.append(pack(more))
        plain.extend(more)
      }
      :prepend(seed) => {
        more = model.sample(seed, 1, 3, 40).map(code => u8(code))
        packed = pack(more).join(packed)
        plain = more + plain
      }
      :append_few(statuses) => for status in statuses {
        packed.append(pack([u8(Int(status))]))
        plain.push(u8(Int(status)))
      }
      :trim(front, back) => {
        start = min(Int(front), plain.size)
        end = max(start, plain.size - back)
        packed = try packed.slice(start, end)
        plain = copy plain[start..end]
      }
      :double => if plain.size < 1000 {
        packed = packed.join(packed)
        plain = plain + plain
      }
      :reload => packed = from_bytes<u8>(packed.to_bytes(), plain.size)
    }

    expect packed.size() == plain.size and packed.unpack() == plain
  }

  for position, value in plain { expect packed.get(position) == value }
  for value in [u8(0), 1, 2, 255] {
    expect packed.count(value) == plain.count(each => each == value)
  }
}
