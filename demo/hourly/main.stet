import io
import runpack { Packed, Writer }

const path: Path = "pump.log"
const max_values = 366 * 24 * 3600

fn save_hour(edit log: io.Appender, hour: Writer<u32>) {
  log.add(hour.to_packed().to_bytes())
  log.sync()
}

// Saves the bytes in a new file that only this user can read, and returns its name.
fn set_aside(bytes: [u8]) -> Path {
  var number = 1
  while io.exists("{path}.aside.{number}") { number += 1 }
  name: Path = "{path}.aside.{number}"
  io.save_new_private(name, bytes)
  name
}

fn load_log(edit log: io.Appender) -> Packed<u32> {
  bytes = log.file.read_all()
  runpack.from_parts<u32>(bytes, max_values) catch refusal {
    // A full log looks just like a damaged count, so both are set aside whole.
    at = if refusal is :over_limit(_) { 0 } else { refusal.offset() }

    // The rest is saved before the log is cut, so that a kill in between loses nothing.
    name = set_aside(bytes[at..])
    io.print_error("{path}: {refusal}. Cutting at byte {at}, with the rest kept in {name}")
    log.cut_to(at)
    log.sync()
    runpack.from_parts<u32>(bytes[..at], max_values)
  }
}

fn main() {
  // This locks the log, so another copy waits here until this one has ended.
  var log = io.open_appender(path)
  Console.print("{load_log(edit log).size()} values so far")  // 0 values so far
  for reading in [u32(7), 7, 9] {
    var hour = Writer<u32>.new()
    for _ in 0..3600 { hour.push(reading) }
    save_hour(edit log, hour)
  }

  Console.print("{load_log(edit log).count(7)} sevens")  // 7200 sevens
}
