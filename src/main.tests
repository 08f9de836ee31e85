// These tests run the real main on a simulated machine.
import server/scenarios { CommandResult, read_file, remove_file, run_command, wait, write_file }
import ./fixtures { even_signals, failed_signals, good_signals, readings_file }

const header = "tube,variant,volume_ul,temperature_c,repeats\n"
const two_variants = header + "T1,A,200,30,2\nT2,B,40,30,2\n"

fn with_lab(scene: fn()) {
  scenarios.run(main, autostart: false, files: [("lab/samples/first.csv", two_variants)], scene)
}

// Runs the worker over what's there, and returns its log.
fn work(options: Str = "--max-wait 0s") -> Text {
  ended = run_command("run lab {options}")
  expect ended.exit_code == 0
  ended.stderr
}

// The report's rows, without the header and the wells.
fn results() -> List<Text> {
  run_command("report lab").stdout.lines()[1..].map(line => copy line.cut_last(',').0)
}

test "samples go to plates, a failed plate is run again, and the rest is reported" with scenarios {
  with_lab(() => {
    expect work() == """
      samples/first.csv: accepted
      P00001: launched with 2 samples at 30 °C
      P00002: launched with 2 samples at 30 °C

      """
    expect read_file("lab/plates/P00002.csv")?.contains(",sample,B,T2,20,30\n") == true
    expect read_file("lab/accepted/first.csv") == two_variants

    write_file("lab/readings/P00001.csv", readings_file(good_signals()))
    write_file("lab/readings/P00002.csv", readings_file(failed_signals()))
    expect work() == """
      readings/P00001.csv: passed
      readings/P00002.csv: failed: the references are too weak
      P00003: launched with 1 sample at 30 °C

      """

    write_file("lab/readings/P00003.csv", readings_file(even_signals(1, 3, 2.2)))
    _ = work()
    expect results()
      == ["A,30,done,55.0,50.0,60.0,2,2,0,0,1,7", "B,30,needs_sample,50.0,50.0,50.0,2,1,0,1,1,0"]
    expect read_file("lab/report.csv") == run_command("report lab").stdout
    expect run_command("plates lab").stdout.count(",passed\n") == 2
  })
}

test "a sample's wait goes on across restarts" with scenarios {
  with_lab(() => {
    _ = work("")
    wait(3h)
    expect work("") == ""
    wait(1h)
    expect work("").count("launched") == 2
  })
}

test "a layout that the robot has taken doesn't come back" with scenarios {
  with_lab(() => {
    _ = work()
    remove_file("lab/plates/P00001.csv")
    write_file("lab/samples/first.csv", two_variants)
    expect work() == "samples/first.csv: nothing new\n"
    expect read_file("lab/plates/P00001.csv") is none
  })
}

test "a lost plate is run again, and its late readings are rejected" with scenarios {
  with_lab(() => {
    _ = work()
    write_file("lab/readings/P00001.lost", "")
    expect work() == "readings/P00001.lost: lost\nP00003: launched with 1 sample at 30 °C\n"

    write_file("lab/readings/P00001.csv", readings_file(good_signals()))
    _ = work()
    expect read_file("lab/rejected/P00001.csv.reason.txt")
      == "plate P00001 was already read or declared lost\n"
  })
}

test "a bad file is rejected whole, and doesn't hold up the others" with scenarios {
  with_lab(() => {
    write_file("lab/samples/bad.csv", header + "T3,C,200,30,3\nT4,D,lots,30,3\n")
    _ = work("")
    expect read_file("lab/rejected/bad.csv.reason.txt")?.starts_with("line 3: volume_ul") == true
    expect results() == ["A,30,testing,,,,2,0,0,2,0,10", "B,30,testing,,,,2,0,0,2,0,2"]
  })
}

test "a missing lab, a damaged history and a wrong option are reported" with scenarios {
  with_lab(() => {
    expect run_command("report elsewhere") == CommandResult {
      exit_code: 1,
      stderr: "platefiller: elsewhere/history: no such file or folder\n",
    }

    expect run_command("run lab --settle 0s").exit_code == 2

    _ = work()
    remove_file("lab/history/00000001.json")
    expect run_command("run lab") == CommandResult {
      exit_code: 1,
      stderr: "platefiller: history/00000001.json is damaged: it's missing\n",
    }
  })
}
