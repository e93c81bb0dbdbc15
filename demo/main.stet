// Packs a day of a pump's status, taken once a second, and answers questions about it while it's
// still packed. Then it carries that log on into the next day.
import runpack { Packable, Writer }

type Status = idle | running | fault

Status is Packable {
  width = 1
  fn to_code(self) -> u64 { u64(Int(self)) }
  fn from_code(code: u64) -> Status? { Status.all.get(try Int.of(code)) }
}

const hour = 3600

// The pump runs from six in the morning to six at night, and falters for a minute at noon.
fn status_at(second: Int) -> Status {
  if second < 6 * hour or second >= 18 * hour { return :idle }
  if 12 * hour <= second < 12 * hour + 60 and second * second % 7 < 2 { :fault } else { :running }
}

fn main() {
  day = runpack.pack(List.filled_by(24 * hour, status_at))
  Console.print("{day.size()} statuses take {day.byte_size()} bytes")
  Console.print("the pump was at fault for {day.count(:fault)} seconds")

  var reader = day.reader()
  reader.skip(12 * hour)
  if reader.next() is some(status) { Console.print("its status at noon was {status}") }

  night = day.slice(18 * hour, 24 * hour) else panic("a day has 24 hours")
  morning = day.slice(0, 6 * hour) else panic("a day has 24 hours")
  off_duty = night.join(morning)
  Console.print("the {off_duty.size()} seconds off duty take {off_duty.byte_size()} bytes")

  saved = day.to_bytes()
  loaded = runpack.from_bytes<Status>(saved, max_values: 24 * hour)
  Console.print("{loaded.unpack().size} statuses were loaded and unpacked")

  _ = runpack.from_bytes<Status>(saved, max_values: hour) catch refusal {
    Console.print("with room for an hour: {refusal}")
  }

  var log = Writer<Status>.new()
  log.append(loaded)
  log.push_repeats(:idle, 6 * hour)
  log.extend([:running, :fault, :running])
  for _ in 0..hour { log.push(:running) }
  Console.print("the next morning, {log.size()} statuses take {log.to_packed().byte_size()} bytes")
}
