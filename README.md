# runpack
A Stet package for sequences that hold still, climb steadily and sometimes turn noisy, such as status
flags, labels and counters. It divides the values into repeats, constant steps and literal stretches,
in the way that takes the fewest bytes. You can skip, count, slice and join the result without
expanding it.

Add it to your project with `stet add PATH_TO_THIS_FOLDER local/runpack`.

```stet
import local/runpack

fn main() {
  readings: List<u16> = [7, 7, 7, 7, 7, 10, 20, 30, 40, 50, 913, 2, 640]
  packed = runpack.pack(readings)
  Console.print("{packed.byte_size()} bytes, {packed.count(7)} sevens")  // 16 bytes, 5 sevens

  // A few bytes can stand for a huge sequence, so loading always takes a limit.
  loaded = runpack.from_bytes<u16>(packed.to_bytes(), max_values: 1_000_000)
  if loaded.slice(4, 7) is some(middle) {
    Console.print("{middle.join(middle).unpack()}")  // [7, 10, 20, 7, 10, 20]
  }
}
```

Bool, u8 to u64, i8 to i32, Int, F32 and F64 can be packed as they are. For a type of your own, say
how it maps to an unsigned integer of 1 to 8 bytes, which is called its code:

```stet
import local/runpack { Packable }

type Status = idle | running | fault

Status is Packable {
  width = 1
  fn to_code(self) -> u64 { u64(Int(self)) }
  fn from_code(code: u64) -> Status? { Status.all.get(try Int.of(code)) }
}
```

demo/main.stet is a whole program that does this.

## Calls
| Call | What it does | Its time grows with |
|-|-|-|
| `pack(values)` | Returns the smallest encoding. Fails if a code is wider than its type says. | the values |
| `from_bytes<T>(bytes, max_values)` | Loads one. Fails if it's damaged, has another width or is over the limit. | the bytes |
| `to_bytes()` | Saves it. | the bytes |
| `size()`, `byte_size()` | The number of values, and of saved bytes. | nothing |
| `unpack()` | Returns all the values as a list. | the values |
| `get(position)` | Returns one value, or none. | the log of the stretches |
| `reader()` | An iterator, which also has `skip(count)` and `position`. | a `get` after each skip |
| `count(value)` | How often a value occurs. | the bytes |
| `slice(start, end)` | A packed part, or none if the range isn't inside. | the slice's bytes |
| `join(other)` | Both sequences, packed. Fails beyond 2^56 values. | the bytes of both |
| `append(other)` | The same, in place. | the other's bytes |

A slice or a join keeps the stretches that it was given, and a join merges the two that meet if both
are literals or one carries on the other's run. The result may be far larger than
`pack(it.unpack())`, so append values in batches. Once a sequence ends in a literal of two or more
values, each that's packed and appended alone goes into that literal, even if they're all the same.

A code that `from_code` refuses is reported when that value is read, and not when it's loaded.

`pack` takes about 20 ns a value, and while it runs needs 16 bytes a value and as much for each
stretch, besides its result. A packed sequence needs its saved size, and a byte for each stretch.

## The format
One byte gives the width, and a varint (LEB128) the number of values. Each stretch then has a varint
header, `(count - 1) * 4 + kind`, which takes one byte for up to 32 values and two for up to 4096.

| Kind | After the header |
|-|-|
| 0, repeat | The code, little-endian |
| 1, steps | The first code, and the step as a zigzag varint. Steps wrap around at the width. |
| 2, literal | Each code |

There's no checksum, so a changed byte can give other values. Input that's cut short is refused.

## What's proved
These hold for every packed sequence, whether it came from `pack`, a slice, a join or hostile bytes.
The claims are in runpack.stet, and those about several calls are in proved.stet.

- **You get your values back.** `unpack` returns what was packed, also after saving and loading.
  What `to_bytes` wrote always loads, unless it's over the limit. `pack` fails only if a code is too
  wide.
- **A fresh encoding is the smallest.** No other series of repeats, steps and literals that stands
  for the same values is saved in fewer bytes than what `pack` returns.
- **Each call agrees with the plain list.** That covers `size`, `unpack`, `get`, a reader's `next`
  and `skip`, `count`, `slice`, `join` and `append`. `byte_size` is the size of the saved bytes.
- **They refuse nothing else.** Reading fails only at a code that `from_code` refuses. `get` and
  `slice` return none only outside the sequence. A join fails only beyond 2^56 values, and `append`
  then changes nothing.
- **The limit holds.** Whatever bytes `from_bytes` accepts, neither `unpack` nor a reader then
  produces more than `max_values` values.
- **No call panics or runs forever,** on any input.

Where the proofs stop:
- Getting a value back needs its code to fit the width, and `from_code` to undo `to_code`. That's
  proved for the built-in types. For your own it's up to you, and so is that those two methods
  return, and always give the same answer.
- `count` looks for a value's code. It agrees with what's read if `from_code` refuses every code
  that `to_code` never gives, which is proved for the built-in types. If yours reads such codes as
  a stand-in, such as `:other`, `count` misses those in bytes that another type or program wrote.
- Memory can still run out. `unpack` needs room for every value, so choose a limit that you can hold.
- `max_values` and `skip`'s count are Sizes, from 0 to `max_size`. An Int outside that range panics
  in your own code, as it's passed, so check one that comes from input with `Size.of`.
- They show that this version reads what it writes. That the format stays the same is only tested.

The package says `must not panic`, so `stet add` and your first release prove that again, which takes
some seconds. `stet add` still counts a `panic`, and a few guards and loops, which the claims rule out.

## What's only tested
- The exact saved bytes of each kind of stretch, and of each built-in type.
- Input that's cut short, has bytes left over or has another width is refused, and what the
  failures' messages say.
- Which other damaged bytes are refused, and what the rest stand for, against a separate decoder.
- Loading, refusing, `get`, skipping, counting, slicing and joining leave a run of 2^50 values
  unexpanded, at every width.
- A join merges the stretches that meet, as above, and is no larger than the two apart. A slice is
  no larger than the whole.
- The times above, which test/large.stet prints for millions of values. No test fails on them, and
  the memory figures were measured by hand.

The tests also compare each call with a plain list, and a fresh encoding's size with a separate,
quadratic search, in case a claim says the wrong thing.
