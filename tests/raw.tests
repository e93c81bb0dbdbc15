import runpack { Packable, Packed, pack }
import ./model

// A code of any width, which stands for itself. That width can't be a loop's variable, so a check
// that's for every width calls itself with `n - 1`, and its test starts it at 8.
pub data Raw<n> { code: u64 }

pub Raw<n> is Packable {
  width = n
  fn to_code(self) -> u64 { @code }
  fn from_code(code: u64) -> Raw<n>? { Raw { code } }
}

pub fn values<n>(codes: [u64]) -> List<Raw<n>> { codes.map(code => Raw<n> { code }) }

pub fn packed_codes<n>(codes: [u64]) -> Packed<Raw<n>> { pack(values<n>(codes)) }

pub fn codes_in<n>(packed: Packed<Raw<n>>) -> List<u64> { packed.unpack().map(raw => raw.code) }

// Checks that it has exactly these codes, in the fewest bytes that the model can find.
pub fn check_smallest<n>(packed: Packed<Raw<n>>, codes: [u64]) {
  expect packed.size() == codes.size and codes_in(packed) == codes
  least = model.saved_size(codes.size, model.least_size(codes, n))
  expect packed.to_bytes().size == least and packed.byte_size() == least
}
