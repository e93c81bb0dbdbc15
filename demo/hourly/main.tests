// These run README.md's example of saving by the hour, on a simulated machine.
import file_details
import tasks
import server/scenarios {
  CommandResult, check_concurrent, main_host, power_loss, read_file_bytes, run_command, write_file,
}

const readme: [u8] = embed "../../README.md"
const source: [u8] = embed "main.stet"

test "README.md prints this program, as a user would import the package" {
  as_printed = source.utf8_lossy().replace("import runpack", "import local/runpack")
  expect readme.contains("```stet\n{as_printed}```\n")
}

// What this many hours take in the log, if the example saved them.
fn hours(count: Int) -> List<u8> {
  List.filled_by(count, i => hour_of(if i % 3 == 2 { 9 } else { 7 })).flatten()
}

fn hour_of(reading: u8) -> List<u8> { [0x04, 0x90, 0x1c, 0xbc, 0x70, reading, 0, 0, 0] }

// One part that's this many hours short of the limit.
fn nearly_a_year(hours_left: u8) -> List<u8> {
  var writer = Writer<u32>.new()
  writer.push_repeats(7, (366 * 24 - Int(hours_left)) * 3600)
  writer.to_packed().to_bytes()
}

type Mishap = cut(u8) | flipped(at: u8, bit: u8) | zeros(u8) | filled(u8)
type Mishaps = List<Mishap> where it.size <= 6

fn Mishap.applied_to(self, take log: List<u8>) -> List<u8> {
  match self {
    :cut(count) => log.truncate(max(log.size - count % 20, 0))
    :flipped(at, bit) => if not log.is_empty() { log[at % log.size] ^= 1 << (bit % 8) }
    :zeros(count) => log.grow_by(count % 20, 0)
    :filled(hours_left) => log.extend(nearly_a_year(hours_left % 20))
  }

  log
}

// A crash has left the last hour without its last byte.
const torn_hour = Mishap.cut(1)

// The second hour's stretch claims more values than an hour has, so that hour is damaged.
const damaged_stretch = Mishap.flipped(13, 0)

// The second hour's count runs on into the bytes after it, which takes the log over its limit.
const damaged_count = Mishap.flipped(11, 7)

fn with_log(bytes: [u8], scene: fn()) {
  scenarios.run(main, autostart: false, files: [("pump.log", bytes)], scene)
}

fn log_bytes() -> List<u8> { read_file_bytes("pump.log") else panic("there's a log") }

// Every file but the log, and the hidden one that an interrupted save can leave.
fn files_aside() -> Map<Text, List<u8>> {
  var files = main_host().edit_disk(disk => disk.files)
  files.retain((name, _) => name != "pump.log" and not name.starts_with("."))
  files
}

// Runs the example, and checks that it says where it cut the log and where it put the rest.
fn expect_cut(at: Int, why: Str) {
  (log, earlier) = (log_bytes(), files_aside())
  run = run_command("")
  expect run.exit_code == 0

  new_names = files_aside().keys().filter(name => not earlier.has(name))
  expect new_names.size == 1
  expect files_aside()[new_names[0]] == log[at..]
  expect run.stderr
    == "pump.log: {why}. Cutting at byte {at}, with the rest kept in ./{new_names[0]}\n"
  expect log_bytes() == log[..at] + hours(3)
}

test "each run adds three hours to the log" with scenarios {
  scenarios.run(main, autostart: false, () => {
    expect run_command("") == CommandResult { stdout: "0 values so far\n7200 sevens\n" }
    expect run_command("") == CommandResult { stdout: "10800 values so far\n14400 sevens\n" }
    expect log_bytes() == hours(6)
  })
}

test "a half-written hour is cut off before more are added" with scenarios {
  with_log(hours(4)[..each(28..36)], () => {
    expect run_command("").exit_code == 0
    expect log_bytes() == hours(6)
  })
}

test "each of two recoveries says what it cut, and the second keeps what the first set aside"
    with scenarios {
  with_log(damaged_stretch.applied_to(hours(300)), () => {
    expect_cut(9, "the packed values are damaged at byte 9")
    write_file("pump.log", torn_hour.applied_to(log_bytes()))
    expect_cut(27, "the packed values are damaged at byte 27")
    expect files_aside().values().map(bytes => bytes.size).sorted() == [8, 2691]
    expect log_bytes().size == 54
  })
}

test "what's cut off goes to the first free name" with scenarios {
  with_log(torn_hour.applied_to(hours(300)), () => {
    write_file("pump.log.aside.1", "first")
    write_file("pump.log.aside.3", "third")
    expect_cut(2691, "the packed values are damaged at byte 2691")
    expect files_aside()["pump.log.aside.1"] == "first".bytes
    expect files_aside()["pump.log.aside.2"] == hour_of(9)[..8]
    expect files_aside()["pump.log.aside.3"] == "third".bytes
    expect log_bytes().size == 2718
  })
}

// Whether those files are as they were, and all of that log is still there, in one piece or two.
fn is_all_kept(log: [u8], earlier: Map<Text, List<u8>>) -> Bool {
  files = files_aside()
  new_files = files.filter_map((name, bytes) => if earlier.has(name) { none } else { copy bytes })
  places = new_files + [log_bytes()]
  earlier.all((name, bytes) => files.get(name) == bytes) and (new_files + [[]]).any(rest => {
    log.strip_suffix(rest) is some(front) and places.any(place => place.starts_with(front))
  })
}

fn total_size() -> Int {
  log_bytes().size + files_aside().values().sum(bytes => bytes.size)
}

test "whatever happens to the log between runs, each saves, loses nothing and reports its cuts" (
  mishaps: Mishaps,
) with scenarios {
  with_log(
    hours(6),
    () => for mishap in mishaps {
      (log, earlier) = (mishap.applied_to(log_bytes()), files_aside())
      write_file("pump.log", log)
      size_before = total_size()
      run = run_command("")
      expect run.exit_code == 0 and total_size() == size_before + hours(3).size
      expect is_all_kept(log, earlier)
      expect files_aside().all((name, _) => earlier.has(name) or run.stderr.contains(name))
    },
  )
}

test "a kill, a power cut or a failing disk during a recovery loses nothing" with scenarios {
  with_log(torn_hour.applied_to(hours(4)), () => {
    expect run_command("").exit_code == 0

    mishap = each(damaged_stretch, damaged_count)
    (log, earlier) = (mishap.applied_to(log_bytes()), files_aside())
    write_file("pump.log", log)

    _ = simulate(() => run_command(""))
    expect is_all_kept(log, earlier)

    expect run_command("").exit_code == 0
    power_loss()
    expect is_all_kept(log, earlier) and log_bytes().ends_with(hours(3))
  })
}

// Of the other faults, one makes standard error fail, and then no program could say anything.
test "a run that's killed has already reported any cut that it made" with scenarios {
  log = damaged_stretch.applied_to(hours(6))
  with_log(log, () => {
    run = simulate(only: [:crash, :power_loss], () => run_command(""))
    expect log_bytes() == log or run.stderr.contains("Cutting at byte 9,")
  })
}

fn hidden_files() -> Map<Text, List<u8>> {
  var files = main_host().edit_disk(disk => disk.files)
  files.retain((name, _) => name.starts_with("."))
  files
}

test "a hidden file that a kill leaves stays, unless the next run sets the same bytes aside"
    with scenarios {
  is_mended_by_hand = each(true, false)
  with_log(torn_hour.applied_to(hours(4)), () => {
    _ = simulate(only: [:crash], () => run_command(""))
    left = hidden_files()
    if left.is_empty() { return }
    if is_mended_by_hand { write_file("pump.log", hours(3)) }
    expect run_command("").exit_code == 0 and log_bytes() == hours(6)
    if is_mended_by_hand {
      expect hidden_files() == left and files_aside().is_empty()
    } else {
      expect hidden_files().is_empty() and files_aside().values() == [hour_of(7)[..8]]
    }
  })
}

test "zeros after the log, as a crash can leave, are set aside" with scenarios {
  with_log(hours(300) + List.filled(9, u8(0)), () => {
    expect_cut(2700, "the packed values at byte 2700 have a width of 0, and not 4")
    expect log_bytes() == hours(303)
  })
}

test "a log with a damaged count is set aside whole" with scenarios {
  with_log(damaged_count.applied_to(hours(300)), () => {
    expect_cut(
      0,
      "there are 235871264 packed values with the part at byte 9, but max_values is 31622400",
    )
  })
}

test "a log that's filled exactly to its limit is kept" with scenarios {
  with_log(List.filled(8781, hour_of(7)).flatten(), () => {
    expect run_command("") == CommandResult { stdout: "31611600 values so far\n31618800 sevens\n" }
    expect files_aside().is_empty() and log_bytes().size == 79_056
  })
}

test "a full log is set aside whole, and loads under a higher limit" with scenarios {
  with_log(List.filled(8785, hour_of(7)).flatten(), () => {
    expect_cut(
      0,
      "there are 31626000 packed values with the part at byte 79056, but max_values is 31622400",
    )

    [kept] = files_aside().values() else panic("one file was set aside")
    expect kept.size == 79_065
    expect runpack.from_parts<u32>(kept, 31_626_000).count(7) == 31_626_000
  })
}

// No log, a sound one, one with a half-written hour and one that's over its limit.
fn with_each_log(scene: fn()) {
  match each(0..4) {
    0 => scenarios.run(main, autostart: false, scene)
    1 => with_log(hours(3), scene)
    2 => with_log(torn_hour.applied_to(hours(4)), scene)
    else => with_log(damaged_count.applied_to(hours(3)), scene)
  }
}

test "wherever one copy has got to, a second acts as if it ran before or after" with scenarios {
  with_each_log(() => check_concurrent("", ""))
}

test "in any order, three copies each save their hours, and only one recovers" with scenarios {
  with_log(torn_hour.applied_to(hours(4)), () => {
    runs = simulate(only: [], () => tasks.map_index(3, _ => run_command("")))
    expect runs.all(run => run.exit_code == 0)
    expect log_bytes() == hours(12)
    expect files_aside().values() == [hour_of(7)[..8]]
  })
}

fn mode_of(name: Str) -> Int {
  found = main_host()
    .run_function(() => file_details.metadata("./{name}", follow: false) catch _ { none })
  (found else panic("the file is there")).mode & 0o777
}

test "the log keeps its mode, and no file is more open, even one that a kill leaves"
    with scenarios {
  mode = each(0o600, 0o640)
  with_log(each(torn_hour, damaged_count).applied_to(hours(3)), () => {
    main_host().run_function(() => file_details.chmod("pump.log", mode) catch e { panic("{e}") })
    _ = simulate(only: [:crash], () => run_command(""))
    expect mode_of("pump.log") == mode
    for name in main_host().edit_disk(disk => disk.files.keys()) {
      expect mode_of(name) & ~mode == 0
    }
  })
}
