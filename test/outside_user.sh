#!/bin/sh
# A user's release proves this package's `must not panic` again, for their own types. This checks
# that it passes even for types whose methods can panic, loop or use a port, which no claim covers.
set -eu

package=$PWD
scratch=$(mktemp -d)
trap 'rm -rf "$scratch"' EXIT
cd "$scratch"
stet new user tool empty
cd user
stet add "$package" local/runpack

cat > src/main.stet <<'END'
import local/runpack { Packable }

data Careless { n: Int }

Careless is Packable {
  width = 3
  fn to_code(self) -> u64 { u64(@n + 5) }

  fn from_code(code: u64) -> Careless? {
    var n = -5
    while u64(n + 5) != code { n += 1 }
    Careless { n }
  }
}

data Chatty { n: u8 }

Chatty is Packable {
  width = 1
  fn to_code(self) -> u64 { u64(@n) + u64(Random.below(1)) }

  fn from_code(code: u64) -> Chatty? {
    Log.line("read {code}")
    Chatty { n: try u8.of(code) }
  }
}

fn works<T: Packable + Equal + Copy>(values: [T]) -> Bool {
  packed = runpack.from_bytes<T>(runpack.pack(values).to_bytes(), max_values: 2)
  front = packed.slice(0, 1) else return false
  back = packed.slice(1, 2) else return false
  var reader = packed.reader()
  reader.skip(1)
  var writer = runpack.Writer<T>.new()
  writer.push(values[0])
  writer.append(back)
  writer.extend(values)
  writer.push_repeats(values[0], 1)
  writer.push_steps(values[1], 1, 1)
  reader.next() == packed.get(1)
    and writer.to_packed().compacted().unpack() == values + values + values
    and packed.count(values[0]) == 1
    and front.join(back).unpack() == values
    and runpack.from_parts<T>(front.to_bytes() + back.to_bytes(), 2).unpack() == values
}

fn main() {
  Console.print("{works<u16>([7, 9])}")
  Console.print("{works([Careless { n: 1 }, Careless { n: 2 }])}")
  Console.print("{works([Chatty { n: 1 }, Chatty { n: 2 }])}")
}
END

stet release
test "$(out/main | tr '\n' ' ')" = "true true true "
