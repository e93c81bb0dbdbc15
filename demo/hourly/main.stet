import io
import runpack { Packed, Writer }

const path: Path = "pump.log"
const max_values = 366 * 24 * 3600

fn save_hour(hour: Writer<u32>) {
  file = io.open_to_write(path)
  file.add(hour.to_packed().to_bytes())
  file.sync()
}

fn load_log() -> Packed<u32> {
  bytes = io.read(path) catch io.Error { reason: :missing, .. } { [] }
  runpack.from_parts<u32>(bytes, max_values) catch :damaged(at) {
    // This is usually a half-written hour. In case it's more, what's cut off is kept.
    io.save("pump.damaged", bytes[at..])
    io.save(path, bytes[..at])
    runpack.from_parts<u32>(bytes[..at], max_values)
  }
}

fn main() {
  Console.print("{load_log().size()} values so far")  // 0 values so far
  for reading in [u32(7), 7, 9] {
    var hour = Writer<u32>.new()
    for _ in 0..3600 { hour.push(reading) }
    save_hour(hour)
  }

  Console.print("{load_log().count(7)} sevens")  // 7200 sevens
}
