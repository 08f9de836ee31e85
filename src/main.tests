// These tests run the real main on a simulated machine. Those on one subject, such as recalls or
// crashes, are in scenes/.
import tasks
import server/scenarios {
  CommandResult, read_file, remove_file, run_command, start_command, wait, write_file,
}
import ./fixtures { even_signals, readings_file }
import ./patterns { for_new_plate }
import ./scenes/helpers {
  failed_readings, good_readings, has_plate, header, is_report_current, results, send_readings,
  two_variants, work,
}

pub fn with_empty_lab(scene: fn()) { scenarios.run(main, autostart: false, scene) }

// The lab has a list waiting, which asks for two repeats each of A and B.
pub fn with_lab(scene: fn()) {
  scenarios.run(main, autostart: false, files: [("lab/samples/first.csv", two_variants)], scene)
}

test "samples go to plates, a failed plate is run again, and the rest is reported" with scenarios {
  with_lab(() => {
    expect work() == """
      samples/first.csv: accepted
      P00001: launched with 2 samples at 30 °C
      P00002: launched with 2 samples at 30 °C

      """
    expect read_file("lab/plates/P00002.csv")?.contains(",sample,B,T2,20,30\n") == true
    expect read_file("lab/accepted/first.csv") == two_variants

    write_file("lab/readings/P00001.csv", good_readings(1))
    write_file("lab/readings/P00002.csv", failed_readings(2))
    expect work() == """
      readings/P00001.csv: passed
      readings/P00002.csv: failed: the references are too weak
      P00003: launched with 1 sample at 30 °C

      """

    write_file("lab/readings/P00003.csv", readings_file(even_signals(1, 3, 2.2, for_new_plate(3))))
    _ = work()
    expect results()
      == ["A,30,done,55.0,50.0,60.0,2,2,0,0,1,7", "B,30,needs_sample,50.0,50.0,50.0,2,1,0,1,1,0"]
    expect is_report_current()
    expect run_command("plates lab").stdout.count(",passed\n") == 2
  })
}

test "researchers, the reader and someone checking can all act at once" with scenarios {
  set_time_limit(120s)
  with_lab(() => {
    _ = start_command("run lab --max-wait 1h")
    wait(3s)

    // Six researchers together bring the 78 variants that fill the first two plates.
    _ = tasks.all(
      () => tasks.each_index(6, who => {
        _ = tasks.sleep(700ms * who)
        rows = List.filled_by(13, i => "T{who}-{i},V{who}-{i},40,30,2\n").join("")
        write_file("lab/samples/{who}.csv", header + rows)
      }),
      () => tasks.each_index(2, i => {
        while not has_plate(i + 1) { _ = tasks.sleep(500ms) }
        send_readings(i + 1, good_readings(i + 1))
      }),
      () => for _ in 0..10 {
        // A file's samples are all in the report, or none of them.
        expect results().size % 13 == 2
        _ = tasks.sleep(1s)
      },
    )

    wait(10s)
    expect results().count(row => row.contains(",done,50.0,")) == 80 and not has_plate(3)
  })
}

test "a missing lab, a damaged history and a wrong option are reported" with scenarios {
  with_lab(() => {
    expect run_command("report elsewhere") == CommandResult {
      exit_code: 1,
      stderr: "platefiller: elsewhere/history: no such file or folder\n",
    }

    expect run_command("run lab --settle 0s").exit_code == 2

    _ = work()
    remove_file("lab/history/00000001.json")
    expect run_command("run lab") == CommandResult {
      exit_code: 1,
      stderr: "platefiller: history/00000001.json is damaged: it's missing\n",
    }
  })
}

test "a second worker on the same lab refuses to start" with scenarios {
  with_lab(() => {
    _ = start_command("run lab")
    wait(1s)
    expect run_command("run lab")
      == CommandResult { exit_code: 1, stderr: "platefiller: another worker is using this lab\n" }
  })
}

test "a single pass that's interrupted doesn't report success" with scenarios {
  with_lab(() => {
    process = start_command("run lab --once")
    wait(1s)
    process.signal(:term)
    expect process.wait_for_exit(1s) == 143
  })
}

test "a wait that isn't a duration is refused by its option's name" with scenarios {
  with_empty_lab(() => {
    ended = run_command("run lab --once --max-wait soon")
    expect ended.exit_code == 2 and ended.stdout == "" and ended.stderr.contains("--max-wait")
  })
}
