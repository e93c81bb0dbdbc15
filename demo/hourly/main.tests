// These run README.md's example of saving by the hour, on a simulated machine.
import server/scenarios { CommandResult, read_file_bytes, run_command }

const readme: [u8] = embed "../../README.md"
const source: [u8] = embed "main.stet"

test "README.md prints this program, as a user would import the package" {
  as_printed = source.utf8_lossy().replace("import runpack", "import local/runpack")
  expect readme.contains("```stet\n{as_printed}```\n")
}

// What this many hours take in the log, if the example saved them.
fn hours(count: Int) -> List<u8> {
  List.filled_by(count, i => hour_of(if i % 3 == 2 { 9 } else { 7 })).flatten()
}

fn hour_of(reading: u8) -> List<u8> { [0x04, 0x90, 0x1c, 0xbc, 0x70, reading, 0, 0, 0] }

fn with_log(bytes: [u8], scene: fn()) {
  scenarios.run(main, autostart: false, files: [("pump.log", bytes)], scene)
}

fn log_bytes() -> List<u8> { read_file_bytes("pump.log") else panic("there's a log") }

test "each run adds three hours to the log" with scenarios {
  scenarios.run(main, autostart: false, () => {
    expect run_command("") == CommandResult { stdout: "0 values so far\n7200 sevens\n" }
    expect run_command("") == CommandResult { stdout: "10800 values so far\n14400 sevens\n" }
    expect log_bytes() == hours(6)
  })
}

test "a half-written hour is cut off before more are added" with scenarios {
  with_log(hours(4)[..each(28..36)], () => {
    expect run_command("").exit_code == 0
    expect log_bytes() == hours(6)
  })
}
