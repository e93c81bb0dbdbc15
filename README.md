# runpack
A Stet package for sequences that hold still, climb steadily and sometimes turn noisy, such as status
flags, labels and counters. It divides the values into repeats, constant steps and literal stretches,
in the way that takes the fewest bytes. You can skip, count, slice and join the result without
expanding it.

Add it to your project with `stet add PATH_TO_THIS_FOLDER local/runpack`.

```stet
import local/runpack

fn main() {
  readings: List<u16> = [7, 7, 7, 7, 7, 10, 20, 30, 40, 50, 913, 2, 640]
  packed = runpack.pack(readings)
  Console.print("{packed.byte_size()} bytes, {packed.count(7)} sevens")  // 16 bytes, 5 sevens

  // A few bytes can stand for a huge sequence, so loading always takes a limit.
  loaded = runpack.from_bytes<u16>(packed.to_bytes(), max_values: 1_000_000)
  if loaded.slice(4, 7) is some(middle) {
    Console.print("{middle.join(middle).unpack()}")  // [7, 10, 20, 7, 10, 20]
  }
}
```

Bool, u8 to u64, i8 to i32, Int, F32 and F64 can be packed as they are. For a type of your own, say
how it maps to an unsigned integer of 1 to 8 bytes, which is called its code:

```stet
import local/runpack { Packable }

type Status = idle | running | fault

Status is Packable {
  width = 1
  fn to_code(self) -> u64 { u64(Int(self)) }
  fn from_code(code: u64) -> Status? { Status.all.get(try Int.of(code)) }
}
```

demo/main.stet is a whole program that does this.

## Calls
| Call | What it does | Its time grows with |
|-|-|-|
| `pack(values)` | Returns the smallest encoding. Fails if a code is wider than its type says. | the values |
| `from_bytes<T>(bytes, max_values)` | Loads one. Fails if it's damaged, has another width or is over the limit. | the bytes |
| `to_bytes()` | Saves it. | the bytes |
| `size()`, `byte_size()` | The number of values, and of saved bytes. | nothing |
| `unpack()` | Returns all the values as a list. | the values |
| `get(position)` | Returns one value, or none. | the log of the stretches |
| `reader()` | An iterator, which also has `skip(count)` and `position`. | a `get` after each skip |
| `count(value)` | How often a value occurs. | the bytes |
| `slice(start, end)` | A packed part, or none if the range isn't inside. | the slice's bytes |
| `join(other)` | Both sequences, packed. Fails beyond 2^56 values. | the bytes of both |
| `append(other)` | The same, in place. | the other's bytes |

A slice or a join keeps the stretches that it was given, and a join merges the two that meet if it
can. The result may be larger than `pack(it.unpack())`. A code that `from_code` refuses is reported
when that value is read, and not when it's loaded.

`pack` takes about 20 ns a value, and while it runs needs 16 bytes a value and as much for each
stretch, besides its result. A packed sequence needs its saved size, and a byte for each stretch.

## The format
One byte gives the width, and a varint (LEB128) the number of values. Each stretch then has a varint
header, `(count - 1) * 4 + kind`, which takes one byte for up to 32 values and two for up to 4096.

| Kind | After the header |
|-|-|
| 0, repeat | The code, little-endian |
| 1, steps | The first code, and the step as a zigzag varint. Steps wrap around at the width. |
| 2, literal | Each code |

There's no checksum, so a changed byte can give other values. Input that's cut short is refused.

## What's proved
- The division that `pack` chooses covers the values exactly, and no other division is smaller.
  Each stretch is written in the number of bytes that this choice counts on. The short loop that
  turns the division into stretches is only tested.
- `from_bytes` ends, and doesn't panic, on any bytes, short of running out of memory. What it returns
  has a `size()` within the limit. That it accepts what was saved, and that reading then gives just
  `size()` values, is only tested.
- Trimming one stretch, or merging two into a run, keeps each code as it was. Finding the stretches
  for a slice or a join, and merging two literals, is only tested.
- `get` and `slice` return none only for a position or a range that's outside the sequence. `append`
  fails only if the result would be too long, and then changes nothing.

## What's only tested
- Packing, saving, loading and unpacking give back the same values, at every width.
- A fresh encoding's bytes are as few as a separate, quadratic search finds.
- `get`, readers, `count`, `slice` and `join` agree with a plain list, also after any series of
  slices, joins and reloads. They leave a run of 2^50 values unexpanded.
- The times above, which test/large.stet measures on millions of values.
