import codec
import runpack { OverLimit, UnknownCode, WrongWidth, from_bytes, from_parts, max_size }

const limit = 1_000_000

fn hex(text: Str) -> List<u8> {
  codec.from_hex(text.replace(" ", "")) else panic("the tests' bytes are in hex")
}

const sevens_then_steps = hex("02 05 10 07 00  02 03 09 0a 00 14")
const three_sevens = hex("01 03 08 07")

test "two parts load as one sequence, and from_bytes still refuses the second" {
  loaded = from_parts<u16>(sevens_then_steps, limit)
  expect loaded.unpack() == [7, 7, 7, 7, 7, 10, 20, 30]
  expect loaded.to_bytes() == hex("02 08 10 07 00 09 0a 00 14")
  expect from_bytes<u16>(sevens_then_steps, limit) fails :damaged(5)
}

test "a half-written part is damaged where it begins, and the bytes before it load" {
  expect from_parts<u16>(sevens_then_steps[..each(6..11)], limit) fails :damaged(5)
  expect from_parts<u16>(sevens_then_steps[..5], limit).unpack() == [7, 7, 7, 7, 7]
}

test "a thousand parts that carry on one run are joined as that run" {
  loaded = from_parts<u8>(List.filled(1000, three_sevens).flatten(), limit)
  expect loaded.unpack() == List.filled(3000, u8(7))
  expect loaded.to_bytes() == hex("01 b8 17 dc 5d 07")
}

test "no bytes are an empty sequence, and an empty part may come anywhere" {
  expect from_parts<u8>([], each(0, limit)).to_bytes() == hex("01 00")
  expect from_parts<u8>(hex("01 00  01 03 08 07  01 00"), limit).unpack() == [7, 7, 7]
}

test "a part of another width is refused for its width" {
  expect from_parts<u16>(hex("02 05 10 07 00  01 03 08 07"), limit) fails :wrong_width(WrongWidth {
    found: 1,
    expected: 2,
  })
}

test "an unknown code is reported when it's read, with its position in the whole sequence" {
  flags = from_parts<Bool>(hex("01 03 08 01  01 01 02 02"), limit)
  expect flags.size() == 4
  var reader = flags.reader()
  for _ in 0..3 { expect reader.next() == true }
  expect reader.next() fails UnknownCode { position: 3, code: 2 }
}

test "a part that's over the limit is refused" {
  expect from_parts<u8>(three_sevens, 3).size() == 3
  expect from_parts<u8>(three_sevens, 2) fails :over_limit(OverLimit { size: 3, max_values: 2 })
}

test "parts that are each within the limit are refused if together they're over it" {
  bytes = concat([three_sevens, three_sevens, three_sevens])
  expect from_parts<u8>(bytes, 9).size() == 9
  expect from_parts<u8>(bytes, 8) fails :over_limit(OverLimit { size: 9, max_values: 8 })
  expect from_parts<u8>(bytes, 5) fails :over_limit(OverLimit { size: 6, max_values: 5 })
}

test "a part is checked alone before it's counted, and the first that's refused decides" {
  half_written = concat([three_sevens, three_sevens[..3]])
  expect from_parts<u8>(half_written, 5) fails :damaged(4)
  expect from_parts<u8>(concat([three_sevens, half_written]), 5) fails :over_limit(_)

  // Alone, this part would be refused for its size before its damage was found.
  expect from_parts<u8>(hex("01 03 08 07  01 06 14"), 5) fails :over_limit(OverLimit {
    size: 9,
    ..,
  })

  expect from_parts<u8>(hex("01 03 0b 07  02 00"), limit) fails :damaged(0)
  expect from_parts<u8>(hex("02 00  01 03 0b 07"), limit) fails :wrong_width(_)
}

test "two parts of a trillion values are left unexpanded" {
  trillion = hex("01 80 a0 94 a5 8d 1d fc ff d0 94 b5 74 07")
  loaded = from_parts<u8>(trillion + trillion, max_size)
  expect loaded.size() == 2_000_000_000_000 and loaded.count(7) == 2_000_000_000_000
  expect loaded.to_bytes() == hex("01 80 c0 a8 ca 9a 3a fc ff a1 a9 ea e8 01 07")
}

test "parts with more values than the format holds are over every limit" {
  most = hex("01 80 80 80 80 80 80 80 80 01 fc ff ff ff ff ff ff ff 03 07")
  expect from_parts<u8>(most + hex("01 00"), max_size).to_bytes() == most
  expect from_parts<u8>(most + three_sevens, max_size) fails :over_limit(e)
    and e.size == max_size + 3
  expect from_parts<u8>(most + most, max_size) fails :over_limit(e) and e.size == 2 * max_size
  expect from_parts<u8>(three_sevens + most, 10) fails :over_limit(e) and e.size == max_size + 3
}
