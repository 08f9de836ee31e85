// Recalls, and the files that come with them.
import io
import server/scenarios { run_command, start_command, wait, write_file }
import ../fixtures { even_signals, readings_file }
import ../main { with_empty_lab, with_lab }
import ../patterns { for_new_plate }
import ../plates
import ./helpers {
  Ending, first_status, good_readings, header, is_report_current, readings_with, results, run_robot,
  send_readings, set_denied, work,
}

// ## A plate that has ended

test "a recalled plate is running again, whatever the file holds, and isn't made again"
    with scenarios {
  with_lab(() => {
    _ = work()
    _ = run_robot()
    out = (results(), run_command("plates lab"))
    write_file("lab/readings/P00001.csv", good_readings(1))
    _ = work()

    contents = List.filled(each(1, 16_000_001), u8(0xff))
    scenarios.main_host().edit_disk(disk => disk.write_file("lab/readings/P00001.recall", contents))
    write_file("lab/readings/P00002.recall", "")
    write_file("lab/readings/P00009.recall", "")
    write_file("lab/samples/P00001.recall", "")
    expect work() == """
      samples/P00001.recall: rejected: there's no column tube
      readings/P00001.recall: recalled
      readings/P00009.recall: rejected: plate P00009 hasn't been launched
      readings/P00002.recall: nothing new

      """
    expect (results(), run_command("plates lab")) == out and run_robot().is_empty()
  })
}

test "a read plate's recall is taken before its other files, on one pass and by a running worker"
    with scenarios {
  with_lab(() => {
    _ = work()
    write_file("lab/readings/P00001.csv", good_readings(1))
    _ = work()
    process = if each(true, false) { some(start_command("run lab")) } else { none }
    wait(3s)

    better = even_signals(0.1, 1.1, 0.9, for_new_plate(1))
    (name, contents, outcome, row) = each(
      ("P00001.csv", good_readings(1), "passed", "50.0,50.0,50.0,2,1,1,0,0,8"),
      ("P00001.csv", readings_file(better), "passed", "80.0,80.0,80.0,2,1,1,0,0,8"),
      (
        "P00001.turned.csv",
        readings_file(better.reversed()),
        "passed",
        "80.0,80.0,80.0,2,1,1,0,0,8",
      ),
      ("P00001.lost", "", "lost", ",,,2,0,1,1,1,8"),
    )
    recall = each("P00001.recall", "p1.RECALL")
    write_file("lab/readings/{name}", contents)
    write_file("lab/readings/{recall}", "")
    wait(5s)
    log = if process is some(running) { running.stderr() } else { work("") }
    expect log == "readings/{recall}: recalled\nreadings/{name}: {outcome}\n"
    expect results()[0] == "A,30,testing,{row}" and is_report_current()
  })
}

test "whatever comes with the recalls of a plate that has ended, it replaces what was there"
    with scenarios {
  set_time_limit(120s)
  with_lab(() => {
    _ = work()
    each(Ending.all).send()
    _ = work()

    ending = each(Ending.all)
    ending.send()
    recalls: List<Str> = each(["P00001.recall"], ["P00001.recall", "p1.RECALL"])
    for name in recalls { write_file("lab/readings/{name}", "") }
    _ = work()
    expect first_status() == ending.status
  })
}

// ## A plate that's out

test "a recall takes back what's sent with it for a plate that's out, which can be sent again"
    with scenarios {
  with_empty_lab(() => {
    write_file("lab/samples/a.csv", header + "T1,A,100,30,1\nT2,B,100,40,1\nT3,C,100,50,1\n")
    _ = work()
    write_file("lab/readings/P00003.csv", good_readings(3))
    _ = work()

    write_file("lab/readings/P00001.csv", good_readings(1))
    write_file("lab/readings/P00002.lost", "")
    write_file("lab/readings/P00003.csv", readings_with(3, 0.9))
    for number in 1..=3 { write_file("lab/readings/{plates.name(number)}.recall", "") }
    expect work() == """
      readings/P00003.recall: recalled
      readings/P00001.csv: taken back by its recall
      readings/P00002.lost: taken back by its recall
      readings/P00003.csv: passed
      readings/P00001.recall: recalled
      readings/P00002.recall: recalled

      """
    expect results() == [
      "A,30,testing,,,,1,0,1,0,0,4",
      "B,40,testing,,,,1,0,1,0,0,4",
      "C,50,done,80.0,80.0,80.0,1,1,0,0,0,4",
    ]

    write_file("lab/readings/P00001.csv", good_readings(1))
    expect work() == "readings/P00001.csv: passed\n"
    expect results()[0] == "A,30,done,50.0,50.0,50.0,1,1,0,0,0,4"
  })
}

test "whatever comes with the recall of a plate that's out, the lab is left as it was"
    with scenarios {
  set_time_limit(120s)
  with_lab(() => {
    _ = work()
    before = (results(), run_command("plates lab"))
    process = if each(true, false) { some(start_command("run lab --max-wait 0s")) } else { none }
    wait(3s)

    sent = Ending.all.filter(_ => each(true, false))
    recalls: List<Str> = each(["P00001.recall"], ["P00001.recall", "p1.RECALL"])
    for ending in sent { ending.send() }
    for name in recalls { write_file("lab/readings/{name}", "") }
    wait(5s)
    log = if process is some(running) { running.stderr() } else { work() }
    expect (results(), run_command("plates lab")) == before and is_report_current()
    expect log.contains("P00001.recall: recalled\n") == not sent.is_empty()
    expect io.list_names("lab/accepted").size == 1 + sent.size + recalls.size

    again = sent.last() else return
    again.send()
    if process is none { _ = work() } else { wait(5s) }
    expect first_status() == again.status
  })
}

// ## Files that aren't ready together

test "a recall within --settle of its plate's file is in time, whenever the worker looks"
    with scenarios {
  set_time_limit(120s)
  with_lab(() => {
    _ = work()
    is_out = each(false, true)
    if not is_out { Ending.failed.send() }
    _ = start_command("run lab --settle 2s")
    wait(3s + 500ms * each(0..4))

    ending = each(Ending.passed, Ending.lost)
    ending.send()
    wait(each(100ms, 1s, 1990ms))

    // A slow copy takes longer to settle.
    for size in 0..each(1, 4) {
      write_file("lab/readings/P00001.recall", "x".repeat(size))
      wait(1s)
      expect not is_out or first_status() == "running"
    }

    wait(6s)
    expect first_status() == if is_out { "running" } else { ending.status }
    expect io.list_names("lab/rejected").is_empty() and io.list_names("lab/readings").is_empty()
  })
}

test "a single pass leaves a plate's files for the next, if its recall comes while it looks"
    with scenarios {
  with_lab(() => {
    _ = work()
    Ending.failed.send()
    _ = work("")
    Ending.passed.send()
    write_file("lab/readings/P00002.lost", "")
    process = start_command("run lab --once")
    wait(1s)
    write_file("lab/readings/P00001.recall", "")
    expect process.wait_for_exit(5s) == 0 and process.stderr() == "readings/P00002.lost: lost\n"
    expect work("") == "readings/P00001.recall: recalled\nreadings/P00001.csv: passed\n"
  })
}

test "40 plates' new readings are all taken, though each one's recall comes 0.1 s later"
    with scenarios {
  set_time_limit(120s)
  with_empty_lab(() => {
    write_file("lab/samples/a.csv", header + "T1,A,800,30,40\n")
    _ = work()
    for plate in 1..=40 { send_readings(plate, good_readings(plate)) }

    process = start_command("run lab")
    wait(5s)

    for plate in 1..=40 {
      send_readings(plate, readings_with(plate, 0.9))
      wait(100ms)
      write_file("lab/readings/{plates.name(plate)}.recall", "")
    }

    wait(10s)
    expect process.stderr().count("rejected") == 0
    expect results() == ["A,30,done,80.0,80.0,80.0,40,40,0,0,0,0"]
  })
}

test "a blocked recall doesn't hold up its plate's other files" with scenarios {
  with_lab(() => {
    _ = work()
    write_file("lab/readings/P00001.csv", good_readings(1))
    write_file("lab/readings/P00001.recall", "")
    set_denied("lab/readings/P00001.recall", true)
    ended = run_command("run lab --once")
    expect ended.exit_code == 1 and ended.stderr.contains("readings/P00001.csv: passed\n")

    set_denied("lab/readings/P00001.recall", false)
    expect work() == "readings/P00001.recall: recalled\n"
  })
}

test "blocked readings don't hold up their recall, which doesn't claim to have taken them back"
    with scenarios {
  with_lab(() => {
    _ = work()
    write_file("lab/readings/P00001.csv", good_readings(1))
    write_file("lab/readings/P00001.recall", "")
    set_denied("lab/readings/P00001.csv", true)
    ended = run_command("run lab --once")
    expect ended.exit_code == 1 and ended.stderr.contains("readings/P00001.recall: nothing new\n")

    set_denied("lab/readings/P00001.csv", false)
    expect work("") == "readings/P00001.csv: passed\n"
  })
}

test "readings that are still being written don't hold up their recall, and count once whole"
    with scenarios {
  with_lab(() => {
    _ = work()
    write_file("lab/readings/P00001.csv", "well,signal\n")
    write_file("lab/readings/P00001.recall", "")
    process = start_command("run lab --once")
    wait(1s)
    write_file("lab/readings/P00001.csv", good_readings(1))
    expect process.wait_for_exit(5s) == 0
    expect process.stderr() == "readings/P00001.recall: nothing new\n"
    expect work("") == "readings/P00001.csv: passed\n"
  })
}
