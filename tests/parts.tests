import codec
import runpack {
  Packable, Packed, PartOverLimit, PartRefusal, PartWrongWidth, UnknownCode, from_bytes, from_parts,
  max_size,
}
import ./model
import ./raw { Raw, codes_in, packed_codes }

const limit = 1_000_000

fn hex(text: Str) -> List<u8> {
  codec.from_hex(text.replace(" ", "")) else panic("the tests' bytes are in hex")
}

const sevens_then_steps = hex("02 05 10 07 00  02 03 09 0a 00 14")
const three_sevens = hex("01 03 08 07")
const hour_of_sevens = hex("04 90 1c bc 70 07 00 00 00")
const year = 31_622_400

fn refusal_of<T: Packable>(bytes: [u8], max_values: Size) -> PartRefusal {
  _ = from_parts<T>(bytes, max_values) catch refusal { return refusal }
  panic("the bytes are refused")
}

fn over_limit(offset: Size, size: Int, max_values: Size) -> PartRefusal {
  :over_limit(PartOverLimit { offset, size, max_values })
}

test "two parts load as one sequence, and from_bytes still refuses the second" {
  loaded = from_parts<u16>(sevens_then_steps, limit)
  expect loaded.unpack() == [7, 7, 7, 7, 7, 10, 20, 30]
  expect loaded.to_bytes() == hex("02 08 10 07 00 09 0a 00 14")
  expect from_bytes<u16>(sevens_then_steps, limit) fails :damaged(5)
}

test "a half-written part is damaged where it begins, and the bytes before it load" {
  expect from_parts<u16>(sevens_then_steps[..each(6..11)], limit) fails :damaged(5)
  expect from_parts<u16>(sevens_then_steps[..5], limit).unpack() == [7, 7, 7, 7, 7]
}

test "damage inside a part is reported where that part begins, and not where it's found" {
  damaged = hex("01 03 00 07 03 07")
  expect from_bytes<u8>(damaged, 9) fails :damaged(4)
  expect from_parts<u8>(damaged, 9) fails :damaged(0)
  expect from_parts<u8>(three_sevens + damaged, 9) fails :damaged(4)
}

test "a thousand parts that carry on one run are joined as that run" {
  loaded = from_parts<u8>(List.filled(1000, three_sevens).flatten(), limit)
  expect loaded.unpack() == List.filled(3000, u8(7))
  expect loaded.to_bytes() == hex("01 b8 17 dc 5d 07")
}

test "no bytes are an empty sequence, and an empty part may come anywhere" {
  expect from_parts<u8>([], each(0, limit)).to_bytes() == hex("01 00")
  expect from_parts<u8>(hex("01 00  01 03 08 07  01 00"), limit).unpack() == [7, 7, 7]
}

test "a part of another width is refused for its width" {
  expect from_parts<u16>(hex("02 05 10 07 00  01 03 08 07"), limit) fails :wrong_width(e)
    and e == PartWrongWidth { offset: 5, found: 1, expected: 2 }
  expect from_bytes<u16>(three_sevens, limit) fails e
    and "{e}" == "the packed values have a width of 1, and not 2"
}

test "zeros after a part are refused where they begin, and the part loads" {
  bytes = hour_of_sevens + List.filled(9, u8(0))
  expect refusal_of<u32>(bytes, limit)
    == :wrong_width(PartWrongWidth { offset: 9, found: 0, expected: 4 })
  expect from_parts<u32>(bytes[..9], limit).unpack() == List.filled(3600, u32(7))
}

test "a damaged count and a full log are both over the limit, where that part begins" {
  var damaged = List.filled(300, hour_of_sevens).flatten()
  damaged[11] = 0x9c
  expect refusal_of<u32>(damaged, year)
    == over_limit(offset: 9, size: 235_871_264, max_values: year)
  expect refusal_of<u32>(List.filled(8785, hour_of_sevens).flatten(), year)
    == over_limit(offset: 79_056, size: 31_626_000, max_values: year)
}

fn message_for<T: Packable>(bytes: [u8], max_values: Size) -> Text {
  "{refusal_of<T>(bytes, max_values)}"
}

test "each kind of refusal names the byte where its part begins" {
  expect message_for<u32>(hour_of_sevens + List.filled(9, u8(0)), limit)
    == "the packed values at byte 9 have a width of 0, and not 4"
  expect message_for<u32>(hour_of_sevens + hex("04 90 9c bc 70 07 00 00 00"), year)
    == "there are 235871264 packed values with the part at byte 9, but max_values is 31622400"
  expect message_for<u32>(hour_of_sevens + hour_of_sevens[..8], limit)
    == "the packed values are damaged at byte 9"
}

test "an unknown code is reported when it's read, with its position in the whole sequence" {
  flags = from_parts<Bool>(hex("01 03 08 01  01 01 02 02"), limit)
  expect flags.size() == 4
  var reader = flags.reader()
  for _ in 0..3 { expect reader.next() == true }
  expect reader.next() fails UnknownCode { position: 3, code: 2 }
}

test "a part that's over the limit is refused" {
  expect from_parts<u8>(three_sevens, 3).size() == 3
  expect refusal_of<u8>(three_sevens, 2) == over_limit(offset: 0, size: 3, max_values: 2)
}

test "parts that are each within the limit are refused if together they're over it" {
  bytes = concat([three_sevens, three_sevens, three_sevens])
  expect from_parts<u8>(bytes, 9).size() == 9
  expect refusal_of<u8>(bytes, 8) == over_limit(offset: 8, size: 9, max_values: 8)
  expect refusal_of<u8>(bytes, 5) == over_limit(offset: 4, size: 6, max_values: 5)
  expect refusal_of<u8>(bytes, 2) == over_limit(offset: 0, size: 3, max_values: 2)
}

test "a part is checked alone before it's counted, and the first that's refused decides" {
  half_written = concat([three_sevens, three_sevens[..3]])
  expect from_parts<u8>(half_written, 5) fails :damaged(4)
  expect from_parts<u8>(concat([three_sevens, half_written]), 5) fails :over_limit(_)

  // Alone, this part would be refused for its size before its damage was found.
  expect refusal_of<u8>(hex("01 03 08 07  01 06 14"), 5)
    == over_limit(offset: 4, size: 9, max_values: 5)

  expect from_parts<u8>(hex("01 03 0b 07  02 00"), limit) fails :damaged(0)
  expect from_parts<u8>(hex("02 00  01 03 0b 07"), limit) fails :wrong_width(_)
}

test "two parts of a trillion values are left unexpanded" {
  trillion = hex("01 80 a0 94 a5 8d 1d fc ff d0 94 b5 74 07")
  loaded = from_parts<u8>(trillion + trillion, max_size)
  expect loaded.size() == 2_000_000_000_000 and loaded.count(7) == 2_000_000_000_000
  expect loaded.to_bytes() == hex("01 80 c0 a8 ca 9a 3a fc ff a1 a9 ea e8 01 07")
}

test "parts with more values than the format holds are over every limit" {
  most = hex("01 80 80 80 80 80 80 80 80 01 fc ff ff ff ff ff ff ff 03 07")
  expect from_parts<u8>(most + hex("01 00"), max_size).to_bytes() == most
  expect from_parts<u8>(most + three_sevens, max_size) fails :over_limit(e)
    and e.size == max_size + 3
  expect from_parts<u8>(most + most, max_size) fails :over_limit(e) and e.size == 2 * max_size
  expect from_parts<u8>(three_sevens + most, 10) fails :over_limit(e) and e.size == max_size + 3
}

// Cuts the codes anywhere, so that parts are often empty or lone values, or carry on the one
// before.
fn cut_up<n>(codes: [u64], lengths: [u8]) -> List<Packed<Raw<n>>> {
  var parts = List<Packed<Raw<n>>>(), rest = codes
  for length in lengths {
    front = rest.first_items(if length < 128 { length % 3 } else { length % 40 })
    parts.push(packed_codes<n>(front))
    rest = rest[front.size..]
  }

  parts + [packed_codes<n>(rest)]
}

// Each cut loads the parts before it again. test/large.stet loads millions of parts.
type Lengths = List<u8> where it.size <= 40

fn check_parts<n>(seed: u32, lengths: [u8]) {
  if n > 1 { check_parts<n - 1>(seed, lengths) }

  codes = model.sample(seed, n, 8, 40)
  var file = List<u8>(), joined = packed_codes<n>([])
  for hour in cut_up<n>(codes, lengths) {
    start = file.size
    file.extend(hour.to_bytes())
    for end in start + 1..file.size {
      expect from_parts<Raw<n>>(file[..end], codes.size) fails :damaged(at) and at == start
    }

    joined = joined.join(hour)
    expect from_parts<Raw<n>>(file, joined.size()).to_bytes() == joined.to_bytes()
  }

  expect codes_in(from_parts<Raw<n>>(file, codes.size)) == codes
  expect from_parts<Raw<n>>(file, codes.size - 1) fails :over_limit(e) and e.size == codes.size
}

test "at every width, parts load as their join, and a cut inside one is refused" (
  seed: u32,
  lengths: Lengths,
) {
  check_parts<8>(seed, lengths)
}

type Outcome = loaded(List<u8>) | refused(PartRefusal)

// A slow model of `from_parts`, made of `from_bytes` and `join`. A part is the shortest input that
// `from_bytes` takes.
fn load_one_by_one<n>(bytes: [u8], max_values: Size) -> Packed<Raw<n>> fails PartRefusal {
  var joined = packed_codes<n>([]) catch _ { panic("no code is too wide") }
  var start = 0
  for end in 1..=bytes.size {
    alone = from_bytes<Raw<n>>(bytes[start..end], max_values) catch refusal {
      match refusal {
        :damaged(_) => if end < bytes.size { continue } else { fail :damaged(start) }
        :over_limit(e) => fail over_limit(start, joined.size() + e.size, max_values)
        :wrong_width(e) =>
          fail :wrong_width(PartWrongWidth { offset: start, found: e.found, expected: e.expected })
      }
    }

    size = joined.size() + alone.size()
    if size > max_values { fail over_limit(start, size, max_values) }
    joined = joined.join(alone) catch _ { panic("the two are within the limit") }
    start = end
  }

  joined
}

fn check_loading<n>(bytes: [u8], max_values: Size) {
  found = Outcome.loaded(from_parts<Raw<n>>(bytes, max_values).to_bytes()) catch e { :refused(e) }
  expected = Outcome.loaded(load_one_by_one<n>(bytes, max_values).to_bytes()) catch e {
    :refused(e)
  }

  expect found == expected
  if found is :refused(refusal) {
    at = longest_that_loads<n>(bytes, max_values)
    expect refusal.offset() == at
    expect "{refusal} ".replace(",", "").contains("at byte {at} ")
  }
}

// A cut anywhere else would lose sound parts, or leave a log that's still refused.
fn longest_that_loads<n>(bytes: [u8], max_values: Size) -> Int {
  for end in reverse 0..=bytes.size {
    _ = from_parts<Raw<n>>(bytes[..end], max_values) catch _ { continue }
    return end
  }

  panic("no bytes are an empty sequence")
}

fn check_damaged_parts<n>(seed: u32, byte: u8, max_values: Size) {
  saved =
    cut_up<n>(model.sample(seed, n, 4, 5), [byte % 3, 2, 125]).flat_map(hour => hour.to_bytes())
  for bytes in model.damaged_copies(saved, byte, n) { check_loading<n>(bytes, max_values) }
}

test "each part of damaged input is read or refused as it would be alone" (seed: u32, byte: u8) {
  max_values = each(6, 100)
  check_damaged_parts<1>(seed, byte, max_values)
  check_damaged_parts<3>(seed, byte, max_values)
  check_damaged_parts<8>(seed, byte, max_values)
}

test "parts that are larger than they need be load as their join too" {
  padded = hex("01 83 00 89 00 07 00")
  divided = hex("01 02 00 07 00 07")
  expect from_parts<u8>(padded + divided + padded, limit).to_bytes()
    == from_bytes<u8>(padded, 3)
      .join(from_bytes<u8>(divided, 2))
      .join(from_bytes<u8>(padded, 3))
      .to_bytes()
}
