import runpack { Packable, Packed, pack }

// A code of any width, which stands for itself.
pub data Raw<n> { code: u64 }

pub Raw<n> is Packable {
  width = n
  fn to_code(self) -> u64 { @code }
  fn from_code(code: u64) -> Raw<n>? { Raw { code } }
}

pub fn values<n>(codes: [u64]) -> List<Raw<n>> { codes.map(code => Raw<n> { code }) }

pub fn packed_codes<n>(codes: [u64]) -> Packed<Raw<n>> { pack(values<n>(codes)) }

pub fn codes_in<n>(packed: Packed<Raw<n>>) -> List<u64> { packed.unpack().map(raw => raw.code) }
