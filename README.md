# runpack
runpack is a Stet package for storing long sequences of fixed-width values in few bytes. It suits
values that hold still, climb steadily and sometimes turn noisy, such as status flags, labels and
counters. It divides them into *stretches*, in the way that takes the fewest bytes. A stretch is a
repeat of one value, a series of constant steps, or a literal that lists each value, and the first
two kinds are called *runs*. You can skip, count, slice and join the result without expanding it,
and write a log as it arrives.

It's proved that you get your values back, that packing finds the smallest division, and that no
call crashes or hangs on hostile bytes. The exact saved bytes, the messages and the example that
keeps a log on disk are only tested, and times and memory are only measured.
[What's proved](#whats-proved) and [What's only tested](#whats-only-tested) give the details.

## Packing a sequence
This program packs some readings, saves and loads them, and joins a slice to itself. Its comments
show what it prints.

```stet
import local/runpack

fn main() {
  readings: List<u16> = [7, 7, 7, 7, 7, 10, 20, 30, 40, 50, 913, 2, 640]
  packed = runpack.pack(readings)
  Console.print("{packed.byte_size()} bytes, {packed.count(7)} sevens")  // 16 bytes, 5 sevens

  // A few bytes can stand for a huge sequence, so loading always takes a limit.
  loaded = runpack.from_bytes<u16>(packed.to_bytes(), max_values: 1_000_000)
  if loaded.slice(4, 7) is some(middle) {
    Console.print("{middle.join(middle).unpack()}")  // [7, 10, 20, 7, 10, 20]
  }
}
```

To run it, make a project and add this package to it:

```sh
stet new readings tool empty
cd readings
stet add PATH_TO_THIS_FOLDER local/runpack
```

Then put the program in src/main.stet, and run `stet run src/main.stet`.

## Calls on a packed sequence
| Call | What it does | Its time grows with |
|-|-|-|
| `pack(values)` | It returns the smallest encoding, and fails if a code is wider than its type says. | the values |
| `from_bytes<T>(bytes, max_values)` | It loads one sequence, and fails if that's damaged, has another width or is over the limit. | the bytes |
| `from_parts<T>(bytes, max_values)` | It loads any number that were saved end to end, and joins them. It fails in the same ways, and says at which part. | the bytes |
| `to_bytes()` | It returns the bytes to save. | the bytes |
| `size()`, `byte_size()` | They return the number of values, and of saved bytes. | nothing |
| `unpack()` | It returns all the values as a list. | the values |
| `get(position)` | It returns one value, or none. | the log of the stretches |
| `reader()` | It returns an iterator, which also has `skip(count)` and `position`. | a `get` after each skip |
| `count(value)` | It returns how often a value occurs. | the bytes |
| `slice(start, end)` | It returns that range, still packed, or none if the range isn't inside. | the slice's bytes |
| `join(other)` | It returns both sequences, packed, and fails beyond 2^56 values. | the bytes of both |
| `append(other)` | It does the same, in place. | the other's bytes |
| `compacted()` | It returns the same codes in the fewest bytes, and never fails. | the bytes |

A *code* is the unsigned integer that stands for a value, and a type's *width* is the number of bytes
in its codes. `max_values` counts values and not bytes, and only loading takes such a limit.

A slice or a join keeps the stretches that it was given, and a join merges the two that meet if both
are literals or one carries on the other's run. The result may be far larger than
`pack(it.unpack())`, and `compacted()` makes it that small again. For values that arrive one at a
time, use a writer.

`pack` takes about 20 ns a value, and while it runs needs 16 bytes a value and 8 for each
stretch, besides its result. A packed sequence needs its saved size, and a byte for each stretch.

## Packing your own types
Bool, u8 to u64, i8 to i32, Int, F32 and F64 can be packed as they are. For a type of your own, say
how it maps to a code of 1 to 8 bytes:

```stet
import local/runpack { Packable }

type Status = idle | running | fault

Status is Packable {
  width = 1
  fn to_code(self) -> u64 { u64(Int(self)) }
  fn from_code(code: u64) -> Status? { Status.all.get(try Int.of(code)) }
}
```

A code that `from_code` refuses is reported when that value is read, and not when it's loaded.
demo/main.stet is a whole program that packs a type of its own.

## The format
One byte gives the width, and a varint (LEB128) the number of values. Each stretch then has a varint
header, `(count - 1) * 4 + kind`, which takes one byte for up to 32 values and two for up to 4096.

| Kind | After the header |
|-|-|
| 0, repeat | The code, little-endian |
| 1, steps | The first code, and the step as a zigzag varint. Steps wrap around at the width. |
| 2, literal | Each code |

There's no checksum, so a changed byte can give other values. Input that's cut short is refused.
The bytes record the width but not the type, so they load as any type of that width.

## A live log
A writer takes values as they arrive. You can take its result at any moment and go on writing. That
result saves in as many bytes as `pack` would give, however the values came.

```stet
import local/runpack { Writer }

fn main() {
  var log = Writer<u32>.new()
  log.extend([3_000_000_000, 1_000_000_000])
  for _ in 0..365 * 24 * 3600 { log.push(7) }
  saved = log.to_packed().to_bytes()
  Console.print("{log.size()} values in {saved.size} bytes")  // 31536002 values in 22 bytes

  // Later, load that log and carry on.
  var resumed = Writer<u32>.new()
  resumed.append(runpack.from_bytes<u32>(saved, max_values: runpack.max_size))
  resumed.push_repeats(7, count: 1_000_000_000_000)
  resumed.push_steps(100, step: -1, count: 50)
  Console.print("{resumed.to_packed().byte_size()} bytes")  // 33 bytes
}
```

| Call | What it does | Its time grows with |
|-|-|-|
| `Writer<T>.new()`, `size()` | They return an empty writer, and the number of values in one. | nothing |
| `push(value)` | It adds a value. | nothing, on average |
| `extend(values)` | It adds a list. | the values |
| `push_repeats(value, count)` | It adds a value that many times. | nothing, on average |
| `push_steps(first, step, count)` | It adds values whose codes go up by `step`, which is any Int, and wrap at the width. | nothing, on average |
| `append(packed)` | It adds a packed sequence's codes as they are, even unknown ones. | its bytes |
| `to_packed()` | It returns the smallest encoding of the values so far. | the result's bytes |

A call fails with `NegativeCount`, with `TooLong` if it would go past 2^56 values, or else with
`CodeTooWide`, which has the position that the value would have had in the log. It then adds
nothing, and the writer can go on. A count of zero is never refused.

A writer's memory grows with its result's saved size. These figures were measured on a year of
values, one a second, each added by `push`. The memory is the whole program's peak, which is 0.4 MB
with no values.

| The 31,536,000 values | Saved size | Each `push` | Memory while writing | `to_packed` | Memory during it |
|-|-:|-:|-:|-:|-:|
| Equal u32s, after two noisy ones | 22 bytes | 4 ns | 0.4 MB | under 0.1 ms | 0.5 MB |
| u32s in runs of about four | 39 MB | 11 ns | 57 MB | 1.2 s | 375 MB |
| Random u32s | 126 MB | 19 ns | 175 MB | 2 s | 605 MB |
| Random flags | 26 MB | 17 ns | 49 MB | 1.9 s | 492 MB |

`push_steps` takes about 20 ns for any count. `to_packed` divides the whole log each time, so on a
noisy one, call it when you save and not after each value, or save by the hour.

## Saving by the hour
Give each hour a writer of its own, and add its bytes to the end of one file. `from_parts` loads that
file as one sequence, which is the same as joining the parts in order.

```stet
import io
import local/runpack { Packed, Writer }

const path: Path = "pump.log"
const max_values = 366 * 24 * 3600

fn save_hour(edit log: io.Appender, hour: Writer<u32>) {
  log.add(hour.to_packed().to_bytes())
  log.sync()
}

// Saves the bytes in a new file that only this user can read, and returns its name.
fn set_aside(bytes: [u8]) -> Path {
  var number = 1
  while io.exists("{path}.aside.{number}") { number += 1 }
  name: Path = "{path}.aside.{number}"
  io.save_new_private(name, bytes)
  name
}

fn load_log(edit log: io.Appender) -> Packed<u32> {
  bytes = log.file.read_all()
  runpack.from_parts<u32>(bytes, max_values) catch refusal {
    // A full log looks just like a damaged count, so both are set aside whole.
    at = if refusal is :over_limit(_) { 0 } else { refusal.offset() }

    // The rest is saved before the log is cut, so that a kill in between loses nothing.
    name = set_aside(bytes[at..])
    io.print_error("{path}: {refusal}. Cutting at byte {at}, with the rest kept in {name}")
    log.cut_to(at)
    log.sync()
    runpack.from_parts<u32>(bytes[..at], max_values)
  }
}

fn main() {
  // This locks the log, so another copy waits here until this one has ended.
  var log = io.open_appender(path)
  Console.print("{load_log(edit log).size()} values so far")  // 0 values so far
  for reading in [u32(7), 7, 9] {
    var hour = Writer<u32>.new()
    for _ in 0..3600 { hour.push(reading) }
    save_hour(edit log, hour)
  }

  Console.print("{load_log(edit log).count(7)} sevens")  // 7200 sevens
}
```

- Each part is checked as `from_bytes` would check it alone, and the first that's refused refuses the
  whole input. The failure is a `PartRefusal`, whose kinds are `damaged`, `wrong_width` and
  `over_limit`. For each, `offset()` and the message give the byte where that part begins, and the
  bytes before it load under the same limit.
- **A file that's cut exactly between two parts just loads as a shorter log.** Nothing records how
  many parts there were. No bytes at all are an empty sequence, and an empty part may come anywhere.
- After a crash or a failed save, cut off any half-written part before you add another. Otherwise
  the new bytes may be read as the rest of it, and give wrong values.
- The limit is on all of the parts together. `over_limit` counts the values up to the end of the
  part that went over it.

This is how the example looks after its log:
- **Copies take turns.** A second one waits until the first has ended. Leave the log alone while one
  runs, since its next save fails if the file was moved or changed.
- **A part that's damaged or has another width is cut off,** with all that follows it.
- **A log that's refused as over its limit is set aside whole,** and the example says so and goes on
  with an empty log. That happens after 366 days, and also if a count is damaged, since the bytes
  can't tell the two apart. It loads the log at its end too, so the run that overfills it does this.
- **It never throws bytes away.** What it cuts off goes to the first free name of pump.log.aside.1,
  .2 and so on, and it says on standard error why it cut, at which byte and where the rest is. If it's
  killed while it recovers, the next run may set the same bytes aside again.
- **A kill while it sets bytes aside leaves a hidden, partly written file** beside the log, whose name
  begins like `.pump.log.aside.1`. Later runs don't use that file. Nor do they remove it, unless one
  sets bytes aside under that same name, as the next run will if nothing has changed. The log still
  has those bytes, so you can delete the hidden file when no copy is running.
- **What's set aside is private.** Those files have mode 600, and the log keeps the mode that it had.
- It makes those files beside the log, so if your package.stet has limits, they need `may edit .`.

A year of random u32s in 8,760 parts takes 126 MB, and loads in under 0.1 s with 130 MB more memory.
A small part takes about 0.1 µs. While a part is being joined, it needs room of its own too.

### Reading what was set aside
Load it with a higher limit. That gives all of a full log, and a damaged one's hours up to the
damage. Loading expands nothing, so `max_size` is safe, but check `size()` before you `unpack`.

```stet
import io
import local/runpack { max_size }

fn main() {
  bytes = io.read("pump.log.aside.1")
  log = runpack.from_parts<u32>(bytes, max_size) catch refusal {
    io.print_error("{refusal}")
    runpack.from_parts<u32>(bytes[..refusal.offset()], max_size)
  }

  Console.print("{log.size()} values, {log.count(7)} sevens")
}
```

What was cut off a log begins with the refused part. Sound hours after such a part load as
`bytes[start..]`, where `start` is the byte where one of them begins. Nothing marks that byte, so try
each in turn, and check that what loads looks like your readings.

## What's proved
The claims are in runpack.stet, and those about several calls are in proved.stet.

- **You get your values back.** `unpack` returns what was packed, also after saving and loading.
  What `to_bytes` wrote always loads, unless it's over the limit. `pack` fails only if a code is too
  wide.
- **Sequences that were saved end to end load as exactly their values,** in order, unless together
  they're over the limit.
- **Such a file is refused if it ends partway through a part.** If it was within the limit before
  the cut, the refusal is `damaged`, with the byte where that part begins.
- **Every refusal of parts says where to cut.** Whatever the bytes are and whatever the kind, those
  before `offset()` load under the same limit, and a cut at any later byte is still refused.
- **What `pack` returns is the smallest.** In this format, no other series of repeats, steps and
  literals saves the same values in fewer bytes.
- **A writer holds exactly what it accepted,** in order, and so does its result. It refuses calls
  exactly as "A live log" says, and a refused call changes nothing.
- **Compacting changes no code.**
- **A writer's result and a compacted sequence are the smallest too,** so a writer's result takes as
  many bytes as `pack` does for the same values.
- **Each call agrees with the plain list,** however the sequence was made or loaded. That covers
  `size`, `unpack`, `get`, a reader's `next` and `skip`, `count`, `slice`, `join` and `append`.
  `byte_size` is the size of the saved bytes.
- **Those calls refuse only what they must.** Reading fails only at a code that `from_code` refuses.
  `get` and `slice` return none only outside the sequence. A join fails only beyond 2^56 values, and
  `append` then changes nothing.
- **The limit holds.** Whatever bytes `from_bytes` accepts, neither `unpack` nor a reader then
  produces more than `max_values` values. Nor does `from_parts` ever return more than that.
- **No call panics or runs forever,** on any input, even hostile bytes.

The proofs stop at these points:
- Loading gives your values back only if the bytes are unchanged, and you load them as the type that
  you saved. A changed byte, another type of the same width, or a half-written part with zeros or
  more parts after it can load as wrong values, with no failure.
- The package never touches a disk. The example in "Saving by the hour", which writes and cuts a
  file, is only tested.
- Getting a value back needs its code to fit the width, and `from_code` to undo `to_code`. That's
  proved for the built-in types. For your own it's up to you, and so is that those two methods
  return, and always give the same answer.
- `count` looks for a value's code. It agrees with what's read if `from_code` refuses every code
  that `to_code` never gives, which is proved for the built-in types. If yours reads such codes as
  a stand-in, such as `:other`, `count` misses those in bytes that another type or program wrote.
- Memory can still run out. `unpack` needs room for every value, so choose a limit that you can hold.
- `max_values` and `skip`'s count are Sizes, from 0 to `max_size`. An Int outside that range panics
  in your own code, as it's passed, so check one that comes from input with `Size.of`.
- It's proved that this version reads what it writes. That the format stays the same is only tested.

The package says `must not panic`, so `stet add` and your first release prove that again, which takes
some seconds. `stet add` still counts a `panic`, and a few guards and loops, which the claims rule out.

## What's only tested
These are checked by tests, and not proved.

- Each kind of stretch, and each built-in type, is saved as exactly the bytes that it always was.
- `from_bytes` refuses input that's cut short, has bytes left over or has another width. Each
  failure's message has the words that it should.
- Other damaged bytes are refused, or stand for values, just as a separate decoder says.
- What `from_parts` returns saves as the same bytes as a join of the parts, with its long runs
  unexpanded. A part that's damaged in other ways than a cut, or has another width, is refused as it
  would be alone. `over_limit` has the right count, and each refusal's message names its `offset()`.
- The four programs on this page work as they're printed, and test/readme.sh and test/hourly.sh
  build and run them. demo/hourly also runs the one in "Saving by the hour" on a simulated machine,
  with drawn damage to its log, several copies at once, and kills, power cuts and disk errors during
  a recovery.
- Loading, refusing, `get`, skipping, counting, slicing and joining leave a run of 2^50 values
  unexpanded, at every width.
- Writing and compacting leave runs of 2^47 values unexpanded, at every width. A run that arrives a
  value at a time takes no room, and the stretches that a writer holds take at most four times its
  result's saved size.
- A join merges the stretches that meet, as above, and is no larger than the two apart. A slice is
  no larger than the whole.

test/large.stet prints the times above for millions of values, but no test fails on them. The memory
figures were measured by hand.

The tests also compare each call with a plain list, and the size of a fresh, written or compacted
encoding with a separate, quadratic search, in case a claim says the wrong thing.
