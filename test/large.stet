// Times each call on long sequences of several shapes, and checks its answer.
// It takes the number of values as an argument, or else uses five million.
import random
import runpack

fn timed<R: Owned, E>(label: Str, work: fn() -> R fails E) -> R fails E {
  start = Clock.monotonic()
  answer = work()
  Console.print("  {label.pad_end(24)}{(Clock.monotonic() - start).ms()} ms")
  answer
}

fn check(is_right: Bool) {
  if not is_right { panic("a packed answer differs from the plain one") }
}

fn measure(shape: Str, values: [u32]) {
  Console.print(shape)
  packed = timed("pack", () => runpack.pack(values))
  check(timed("unpack", () => packed.unpack()) == values)

  bytes = packed.to_bytes()
  check(
    timed("from_bytes", () => runpack.from_bytes<u32>(bytes, values.size)).size() == values.size
  )
  check(timed("read", () => packed.reader().list()) == values)

  middle = values.size / 2
  check(
    timed("count", () => packed.count(values[middle])) == values.count(v => v == values[middle])
  )

  rejoined = timed("slice twice and join", () => {
    front = packed.slice(0, middle) else panic("the range is inside")
    front.join(packed.slice(middle, values.size) else panic("the range is inside"))
  })

  check(rejoined.unpack() == values)

  timed("a million gets", () => {
    for i in 0..1_000_000 {
      position = i * 7919 % values.size
      check(packed.get(position) == values[position])
    }
  })

  timed("a million appends", () => {
    var grown = copy packed
    for i in 0..1_000_000 { grown.append(runpack.pack([values[i % values.size]])) }
    check(grown.size() == values.size + 1_000_000)
  })

  var writer = runpack.Writer<u32>.new()
  timed("write one at a time", () => for value in values { writer.push(value) })
  written = timed("to_packed", () => writer.to_packed())
  check(written.unpack() == values and written.byte_size() == bytes.size)

  compacted = timed("compacted", () => rejoined.compacted())
  check(compacted.unpack() == values and compacted.byte_size() == bytes.size)

  var carried_on = runpack.Writer<u32>.new()
  timed("append to a writer", () => carried_on.append(rejoined))
  check(carried_on.to_packed().byte_size() == bytes.size)

  measure_parts("load parts of 3,600", values, 3600)
  measure_parts("load parts of 1", values, 1)

  Console.print("  {4 * values.size} bytes were packed in {bytes.size}")
}

// If each part cost as much as those before it, millions of them would need hours.
fn measure_parts(label: Str, values: [u32], part_size: Int) {
  var file = List<u8>()
  for chunk in values.chunks(part_size) { file.extend(runpack.pack(chunk).to_bytes()) }
  check(timed(label, () => runpack.from_parts<u32>(file, values.size)).unpack() == values)
}

// Two noisy readings and then a year of equal ones, one a second. If taking a result went through
// the values, taking one each minute would need days.
fn measure_live_log() {
  Console.print("live log")
  var writer = runpack.Writer<u32>.new()
  writer.extend([3_000_000_000, 1_000_000_000])
  timed(
    "a year of readings",
    () => for _ in 0..365 * 24 * 60 {
      for _ in 0..60 { writer.push(7) }
      check(writer.to_packed().byte_size() <= 22)
    },
  )

  timed(
    "a million long runs",
    () => for i in 0..1_000_000 { writer.push_steps(u32(i), i, 10_000_000_000) },
  )

  check(timed("to_packed", () => writer.to_packed()).size() == writer.size())
}

fn main() -> u8 {
  size = if Env.args().first() is some(arg) { arg.to_int() else 0 } else { 5_000_000 }
  if size < 1 {
    Log.line("usage: large [NUMBER_OF_VALUES]")
    return 2
  }

  var rng = random.new(1)
  measure("counter", List.filled_by(size, i => u32.wrap(3 * i)))
  measure("noise", List.filled_by(size, _ => u32(rng.below(1 << 32))))

  var level = u32(0)
  measure("short runs", List.filled_by(size, _ => {
    if rng.below(4) == 0 { level = u32(rng.below(1 << 32)) }
    level
  }))

  measure_live_log()
  0
}
