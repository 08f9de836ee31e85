// Links and pipes where the worker saves its files.
import file_details
import io
import system
import server/scenarios { read_file, run_command, start_command, wait, write_file }
import ../main { with_lab }
import ./helpers { has_plate, header, is_report_current, work }

const kept_files: List<Text> = ["history/00000001.json", "accepted/first.csv", "plates/P00001.csv"]

fn kept_contents() -> List<Text?> { kept_files.map(file => read_file("lab/{file}")) }

fn in_lab(file: Str) -> Path {
  top: Path = "lab"
  top.inside(file) else panic("it's a relative path")
}

// Puts a pipe at the path, or a link to a file, a folder, nothing, itself or somewhere outside.
fn plant_something_at(file: Str) {
  io.remove(in_lab(file))
  targets = kept_files + ["history", "new.csv", copy file, "../outside.csv"]
  target =
    targets.get(each(0..=targets.size)) else return file_details.make_pipe(in_lab(file), 0o644)
  file_details.make_symlink(system.any_path("../".repeat(file.count("/")) + target), in_lab(file))
}

fn has_made_no_stray_file() -> Bool {
  not io.exists("lab/new.csv") and not io.exists("outside.csv")
}

test "a link in the report's place blocks the report, and the history stays whole" with scenarios {
  with_lab(() => {
    _ = work()
    entry = read_file("lab/history/00000001.json")
    io.remove("lab/report.csv")
    file_details.make_symlink("history/00000001.json", "lab/report.csv")
    ended = run_command("run lab --once")
    expect read_file("lab/history/00000001.json") == entry
    expect ended.exit_code == 1 and ended.stderr.starts_with("report.csv: can't be replaced: ")
  })
}

test "a named pipe in the report's place doesn't keep a plate from going" with scenarios {
  with_lab(() => {
    file_details.make_pipe("lab/report.csv", 0o644)
    process = start_command("run lab --max-wait 10s")
    wait(15s)
    expect process.exit_code() is none and has_plate(2)
  })
}

test "whatever is in the report's place, it's left alone, and all other work is done"
    with scenarios {
  set_time_limit(120s)
  with_lab(() => {
    _ = work()
    kept = kept_contents()
    plant_something_at("report.csv")
    planted = io.stat_no_follow("lab/report.csv")
    write_file("lab/samples/second.csv", header + "T3,C,40,30,1\n")
    ended = run_command("run lab --once --max-wait 0s")
    expect kept_contents() == kept and has_made_no_stray_file()
    expect ended.exit_code == 1 and ended.stderr.count("report.csv: can't be replaced: ") == 1
    expect io.stat_no_follow("lab/report.csv") == planted and has_plate(3)

    io.remove("lab/report.csv")
    expect work() == "" and is_report_current()
  })
}

test "a report that's another file's hard link is replaced, and that file stays" with scenarios {
  with_lab(() => {
    _ = work()
    kept = kept_contents()
    io.remove("lab/report.csv")
    file_details.make_hard_link(in_lab(each(kept_files)), "lab/report.csv")
    expect work() == "" and is_report_current() and kept_contents() == kept
  })
}

test "whatever is where the worker saves its other files, no file is written through it"
    with scenarios {
  set_time_limit(120s)
  with_lab(() => {
    process = start_command("run lab --max-wait 0s")
    wait(3s)
    kept = kept_contents()
    (file, stops_it) = each(
      ("rejected/bad.csv.reason.txt", false),
      ("plates/.staged-P00003", true),
      (".work/history_size", true),
    )
    plant_something_at(file)
    write_file("lab/samples/bad.csv", "nonsense")
    write_file("lab/samples/second.csv", header + "T3,C,40,30,1\n")
    wait(5s)
    expect kept_contents() == kept and has_made_no_stray_file()
    expect process.exit_code() == if stops_it { some(1) } else { none }

    if not stops_it {
      expect read_file("lab/rejected/2-bad.csv.reason.txt") == "there's no column tube\n"
    }
  })
}
