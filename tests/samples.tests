// What the tests of several calls share.

import runpack { Packable, Packed, from_bytes }

pub type Status = idle | busy | down

pub Status is Packable {
  width = 1
  fn to_code(self) -> u64 { u64(Int(self)) }
  fn from_code(code: u64) -> Status? { Status.all.get(try Int.of(code)) }
}

// The numbers 0, 3, 6… as u32s, which wrap around, for 2^50 values. Expanding it would never end.
pub fn long_counter() -> Packed<u32> {
  size: List<u8> = [0x80, 0x80, 0x80, 0x80, 0x80, 0x80, 0x80, 0x02]
  header: List<u8> = [0xfd, 0xff, 0xff, 0xff, 0xff, 0xff, 0xff, 0x07]
  from_bytes<u32>(concat([[4], size, header, [0, 0, 0, 0, 6]]), 1 << 50)
}
