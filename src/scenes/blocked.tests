// Files that can't be moved, and a report that can't be replaced.
import file_details
import io
import server/scenarios { CommandResult, run_command, start_command, wait, write_file }
import ../main { with_lab }
import ./helpers {
  good_readings, has_plate, header, is_report_current, results, run_robot, send_readings,
  set_denied, work,
}

// ## One thing in the way

test "a file that can't be moved doesn't hold up a good one beside it" with scenarios {
  with_lab(() => {
    write_file("lab/samples/a.csv", header + "T3,C,40,30,1\n")
    scenarios.main_host().edit_disk(disk => disk.denied.push("lab/samples/a.csv"))
    expect run_command("run lab --once --max-wait 0s") == CommandResult {
      exit_code: 1,
      stderr: """
        samples/a.csv: can't be moved: access is denied
        samples/first.csv: accepted
        P00001: launched with 2 samples at 30 °C
        P00002: launched with 2 samples at 30 °C
        platefiller: all is done except for what's blocked

        """,
    }
  })
}

test "a folder in the report's place doesn't stop the worker" with scenarios {
  with_lab(() => {
    write_file("lab/report.csv/in-the-way", "x\n")
    ended = run_command("run lab --once --max-wait 0s")
    expect ended.exit_code == 1 and has_plate(2)

    process = start_command("run lab --max-wait 0s")
    wait(3s)
    write_file("lab/samples/second.csv", header + "T3,C,40,30,1\n")
    wait(5s)
    expect process.exit_code() is none and has_plate(3)
  })
}

test "a folder of its own that the worker can't write still stops it" with scenarios {
  with_lab(() => {
    process = start_command("run lab --max-wait 0s")
    wait(3s)
    folder = each("history", "accepted", "plates")
    file_details.chmod("lab/{folder}", 0o555)
    write_file("lab/samples/second.csv", header + "T3,C,40,30,1\n")
    expect process.wait_for_exit(10s) == 1 and not has_plate(3)

    file_details.chmod("lab/{folder}", 0o755)
    _ = work()
    expect run_robot() == ["P1 T1", "P1 T2", "P2 T1", "P2 T2", "P3 T3"]
  })
}

// ## Every mix

// What may be in the worker's way. A denied file can't even be looked at, and no file can be moved
// out of a folder that's read-only.
type FileBlock = nothing | denied_file | read_only_folder
type ReportBlock = nothing | denied | read_only | folder

fn set_file_block(how: FileBlock, folder: Str, name: Str, is_on: Bool) {
  match how {
    :nothing => {}
    :denied_file => set_denied("lab/{folder}/{name}", is_on)
    :read_only_folder => file_details.chmod("lab/{folder}", if is_on { 0o555 } else { 0o755 })
  }
}

fn set_report_block(how: ReportBlock, is_on: Bool) {
  match how {
    :nothing => {}
    :denied => set_denied("lab/report.csv", is_on)
    :read_only => file_details.chmod("lab/report.csv", if is_on { 0o444 } else { 0o644 })
    :folder => {
      io.remove("lab/report.csv")
      if is_on { io.make_folders("lab/report.csv") }
    }
  }
}

data Blocks { samples: FileBlock, readings: FileBlock, report: ReportBlock }

fn Blocks.set_files(self, is_on: Bool) {
  set_file_block(@samples, "samples", "a.csv", is_on)
  set_file_block(@readings, "readings", "P00001.csv", is_on)
}

// Sends two lists of samples and two plates' readings, with every mix of things in their way.
fn send_past_blocks() -> Blocks {
  blocks = Blocks {
    samples: each(FileBlock.all),
    readings: each(FileBlock.all),
    report: each(ReportBlock.all),
  }

  _ = work()
  write_file("lab/samples/a.csv", header + "T3,C,20,20,1\n")
  write_file("lab/samples/b.csv", header + "T4,D,20,40,1\n")
  for number in 1..=2 { send_readings(number, good_readings(number)) }

  blocks.set_files(true)
  set_report_block(blocks.report, true)
  blocks
}

// Each file is either logged once as blocked and counts for nothing, or has had its full effect.
fn Blocks.expect_the_rest_done(self, log: Str) {
  files = [
    ("samples/a.csv", @samples != :nothing),
    ("samples/b.csv", @samples == :read_only_folder),
    ("readings/P00001.csv", @readings != :nothing),
    ("readings/P00002.csv", @readings == :read_only_folder),
  ]
  for (file, is_blocked) in files {
    expect log.count(file) == 1
    expect log.contains("{file}: can't be moved: access is denied\n") == is_blocked
    expect scenarios.main_host().edit_disk(disk => disk.files.has("lab/{file}")) == is_blocked
  }

  rows = results()
  expect rows.has("C,20,testing,,,,1,0,1,0,0,0") == not files[0].1
  expect rows.has("D,40,testing,,,,1,0,1,0,0,0") == not files[1].1
  new_plates = files[..2].count(file => not file.1)
  expect rows.size == 2 + new_plates and has_plate(2 + new_plates)
  expect run_command("plates lab").stdout.count(",passed\n") == files[2..].count(file => not file.1)

  expect log.count("report.csv") == Int(@report != :nothing)
  if @report == :nothing {
    expect is_report_current()
  } else {
    reason = if @report == :folder { "it's a folder" } else { "access is denied" }
    expect log.contains("report.csv: can't be replaced: {reason}\n")
  }
}

const all_taken_in: List<Text> = [
  "A,30,done,50.0,50.0,50.0,2,2,0,0,0,8",
  "B,30,done,50.0,50.0,50.0,2,2,0,0,0,0",
  "C,20,testing,,,,1,0,1,0,0,0",
  "D,40,testing,,,,1,0,1,0,0,0",
]

test "whatever is blocked, a single pass does all the rest and then exits with 1" with scenarios {
  set_time_limit(120s)
  with_lab(() => {
    blocks = send_past_blocks()
    ended = run_command("run lab --once --max-wait 0s")
    is_clear = blocks == Blocks { samples: :nothing, readings: :nothing, report: :nothing }
    expect ended.exit_code == Int(not is_clear)
    blocks.expect_the_rest_done(ended.stderr)

    blocks.set_files(false)
    set_report_block(blocks.report, false)
    _ = work()
    expect results() == all_taken_in and is_report_current()
  })
}

test "whatever is blocked, a running worker does all the rest, and catches up when it can"
    with scenarios {
  set_time_limit(300s)
  with_lab(() => {
    blocks = send_past_blocks()

    // The plates fall due while the blocked files are being tried again.
    process = start_command("run lab --max-wait 25s --settle 10s")
    wait(80s)
    blocks.expect_the_rest_done(process.stderr())

    blocks.set_files(false)
    wait(50s)
    expect results() == all_taken_in

    // Nothing else is left to wake the worker.
    set_report_block(blocks.report, false)
    wait(1m)
    expect is_report_current() and process.exit_code() is none
    expect process.stderr().count("report.csv") == Int(blocks.report != :nothing)
  })
}
