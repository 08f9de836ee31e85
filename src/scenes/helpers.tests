// What the scenes share. They all use the folder lab.
import server/scenarios { read_file, remove_file, run_command, write_file }
import ../fixtures { even_signals, failed_signals, good_signals, readings_file }
import ../old_histories { OldEntry, write_old_history }
import ../patterns { for_new_plate }
import ../plates
import ../readings { Signal }

// ## Sending files

pub const header = "tube,variant,volume_ul,temperature_c,repeats\n"
pub const plain_header = "tube,variant,volume_ul,temperature_c\n"
pub const correction_header = "tube,variant,volume_ul,temperature_c,correction\n"
pub const two_variants = header + "T1,A,200,30,2\nT2,B,40,30,2\n"

pub fn good_readings(plate: Int) -> Text { readings_file(good_signals(for_new_plate(plate))) }

pub fn failed_readings(plate: Int) -> Text { readings_file(failed_signals(for_new_plate(plate))) }

// The controls pass, and 0.9 is 80%.
pub fn readings_with(plate: Int, sample: Signal) -> Text {
  readings_file(even_signals(0.1, 1.1, sample, for_new_plate(plate)))
}

pub fn send_readings(plate: Int, contents: Str) {
  write_file("lab/readings/{plates.name(plate)}.csv", contents)
}

// What can be sent about P00001, and what its status is if that counts.
pub table Ending | file: Str           | status: Str {
  passed         | "P00001.csv"        | "passed"
  failed         | "p1.CSV"            | "failed: the references are too weak"
  turned         | "P00001.turned.csv" | "passed"
  lost           | "P00001.lost"       | "lost"
}

pub fn Ending.send(self) {
  write_file("lab/readings/{@file}", match self {
    :passed => good_readings(1)
    :failed => failed_readings(1)
    :turned => readings_file(good_signals(for_new_plate(1)).reversed())
    :lost => ""
  })
}

pub fn set_denied(path: Str, is_denied: Bool) {
  scenarios.main_host().edit_disk(disk => {
    if is_denied { disk.denied.push(path) } else { disk.denied.retain(other => other != path) }
  })
}

// ## Running the lab

// Gives the lab an old history with these entries, all of which are from this moment.
pub fn start_with_old_history(entries: [List<Text>]) {
  write_old_history("lab", entries.map(events => OldEntry { at: "{Clock.now()}", events }))
}

// Runs the worker over what's there, and returns its log.
pub fn work(options: Str = "--max-wait 0s") -> Text {
  ended = run_command("run lab --once {options}")
  expect ended.exit_code == 0
  ended.stderr
}

// Takes away the layouts, as a robot may, and returns a "plate tube" for each dose that it draws.
pub fn run_robot() -> List<Text> {
  var drawn = List<Text>()
  for number in 1..=9 {
    path = layout_path(number)
    layout = read_file(path) else continue
    remove_file(path)
    expect layout.lines().size == 97
    for tube in ["T1", "T2", "T3"] {
      if layout.contains(",{tube},") { drawn.push("P{number} {tube}") }
    }
  }

  drawn
}

// ## Seeing what it did

// The report's rows, without the header and the wells.
pub fn results() -> List<Text> {
  run_command("report lab").stdout.lines()[1..].map(line => copy line.cut_last(',').0)
}

pub fn is_report_current() -> Bool {
  read_file("lab/report.csv") == run_command("report lab").stdout
}

pub fn first_status() -> Text {
  run_command("plates lab").stdout.lines()[1].cut_last(',').1 else ""
}

pub fn layout_path(plate: Int) -> Text { "lab/plates/{plates.name(plate)}.csv" }

pub fn has_plate(number: Int) -> Bool { read_file(layout_path(number)) is not none }
