import system { FakeLog, FakeStdout }

test "the demo prints its answers" {
  var stdout = FakeStdout.new()
  code = with Console = edit stdout, Log = FakeLog.new() { main() }
  expect code == 0
  expect stdout.out.utf8_lossy().lines() == [
    "86400 statuses take 54 bytes",
    "the pump was at fault for 25 seconds",
    "its status at noon was running",
    "the 43200 seconds off duty take 8 bytes",
    "86400 statuses were loaded and unpacked",
    "with room for an hour: there are 86400 packed values, but max_values is 3600",
    "the next morning, 111603 statuses take 60 bytes",
  ]
}
