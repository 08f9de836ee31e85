// These tests run the real main on a simulated machine.
import file_details
import io
import sim
import system
import tasks
import server/scenarios {
  CommandResult, HostProcess, power_loss, read_file, remove_file, run_command, set_disk_fault,
  start_command, wait, write_file,
}
import ./events { Request }
import ./fixtures { even_signals, failed_signals, good_signals, pattern_in, readings_file }
import ./old_histories {
  OldEntry, entry_file, old_launch, old_launches_of_a, old_readout, old_request_for_a, old_signals,
  old_submission, write_old_history,
}
import ./patterns { for_new_plate }
import ./plates { Repeat }
import ./readings { Signal }
import ./scenes/helpers {
  Ending, correction_header, failed_readings, first_status, good_readings, has_plate, header,
  is_report_current, layout_path, plain_header, readings_with, results, run_robot, send_readings,
  two_variants, work,
}

pub fn with_empty_lab(scene: fn()) { scenarios.run(main, autostart: false, scene) }

// The lab has a list waiting, which asks for two repeats each of A and B.
pub fn with_lab(scene: fn()) {
  scenarios.run(main, autostart: false, files: [("lab/samples/first.csv", two_variants)], scene)
}

test "samples go to plates, a failed plate is run again, and the rest is reported" with scenarios {
  with_lab(() => {
    expect work() == """
      samples/first.csv: accepted
      P00001: launched with 2 samples at 30 °C
      P00002: launched with 2 samples at 30 °C

      """
    expect read_file("lab/plates/P00002.csv")?.contains(",sample,B,T2,20,30\n") == true
    expect read_file("lab/accepted/first.csv") == two_variants

    write_file("lab/readings/P00001.csv", good_readings(1))
    write_file("lab/readings/P00002.csv", failed_readings(2))
    expect work() == """
      readings/P00001.csv: passed
      readings/P00002.csv: failed: the references are too weak
      P00003: launched with 1 sample at 30 °C

      """

    write_file("lab/readings/P00003.csv", readings_file(even_signals(1, 3, 2.2, for_new_plate(3))))
    _ = work()
    expect results()
      == ["A,30,done,55.0,50.0,60.0,2,2,0,0,1,7", "B,30,needs_sample,50.0,50.0,50.0,2,1,0,1,1,0"]
    expect is_report_current()
    expect run_command("plates lab").stdout.count(",passed\n") == 2
  })
}

test "a later request for a tube doesn't take the doses of an earlier one" with scenarios {
  with_empty_lab(() => {
    write_file("lab/samples/a.csv", header + "T2,B,20,20,1\nT1,A,60,40,3\n")
    _ = work("--max-wait 1000h")
    write_file("lab/samples/b.csv", header + "T1,A,60,20,3\n")
    expect work().count("launched") == 4
    expect results() == [
      "A,20,needs_sample,,,,3,0,0,3,0,0",
      "A,40,testing,,,,3,0,3,0,0,0",
      "B,20,testing,,,,1,0,1,0,0,0",
    ]
  })
}

test "of two temperatures that are asked for together, the lower gets its doses first"
    with scenarios {
  with_empty_lab(() => {
    write_file("lab/samples/a.csv", header + "T1,A,80,40,3\nT1,A,80,20,3\n")
    _ = work("--max-wait 1000h")
    expect results() == ["A,20,testing,,,,3,0,0,3,0,4", "A,40,needs_sample,,,,3,0,0,3,0,4"]
    _ = work()
    expect results() == ["A,20,testing,,,,3,0,3,0,0,0", "A,40,needs_sample,,,,3,0,1,2,0,0"]
  })
}

test "a plate with dead references is run again, and one that's just strong enough counts"
    with scenarios {
  with_lab(() => {
    _ = work()
    write_file(
      "lab/readings/P00001.csv",
      readings_file(even_signals(0, 0.001, 0.6, for_new_plate(1))),
    )
    write_file(
      "lab/readings/P00002.csv",
      readings_file(even_signals(0, 0.01, 0.006, for_new_plate(2))),
    )
    expect work("") == """
      readings/P00001.csv: failed: the references are too weak
      readings/P00002.csv: passed

      """
    expect results()
      == ["A,30,testing,60.0,60.0,60.0,2,1,0,1,1,8", "B,30,needs_sample,60.0,60.0,60.0,2,1,0,1,1,0"]
  })
}

test "readings with the old pattern fail on a new plate, if no plate has that pattern"
    with scenarios {
  with_lab(() => {
    _ = work()
    write_file("lab/readings/P00002.csv", readings_file(even_signals(0, 0.01, 0.006)))
    expect work("") == "readings/P00002.csv: failed: the references are too weak\n"
  })
}

test "swapped and turned readings are rejected, and their plates go on waiting" with scenarios {
  with_lab(() => {
    _ = work()
    before = results()
    write_file("lab/readings/P00001.csv", good_readings(2))
    write_file("lab/readings/P00002.csv", readings_file(good_signals(for_new_plate(2)).reversed()))
    expect work() == """
      readings/P00001.csv: rejected: the controls fail here, but fit plate P00002
      readings/P00002.csv: rejected: the controls fail here, but fit plate P00002 turned round

      """
    expect read_file("lab/rejected/P00001.csv.reason.txt")
      == "the controls fail here, but fit plate P00002\n"
    expect results() == before

    for number in 1..=2 { send_readings(number, good_readings(number)) }

    expect work() == "readings/P00001.csv: passed\nreadings/P00002.csv: passed\n"
  })
}

test "a .turned.csv is turned back, and then treated as any readings are" with scenarios {
  with_lab(() => {
    _ = work()
    turned = readings_file(good_signals(for_new_plate(1)).reversed())
    write_file("lab/readings/P00001.turned.csv", turned)
    write_file("lab/readings/P00002.turned.csv", good_readings(2))
    expect work() == """
      readings/P00001.turned.csv: passed
      readings/P00002.turned.csv: rejected: the controls fail here, but fit plate P00002 turned round

      """

    write_file("lab/readings/P00001.csv", good_readings(1))
    write_file("lab/readings/P00002.turned.csv", turned)
    expect work() == """
      readings/P00001.csv: nothing new
      readings/P00002.turned.csv: rejected: the controls fail here, but fit plate P00001

      """
    expect results()[0] == "A,30,testing,50.0,50.0,50.0,2,1,1,0,0,8"
  })
}

test "a sample's wait goes on across restarts" with scenarios {
  with_lab(() => {
    _ = work("")
    wait(3h)
    expect work("") == ""
    wait(1h)
    expect work("").count("launched") == 2
  })
}

test "another request that draws on the older tube doesn't start a wait again" with scenarios {
  with_empty_lab(() => {
    write_file("lab/samples/a.csv", header + "T0,WT,20,30,1\n")
    _ = work("")
    wait(3h)
    others = List.filled_by(79, i => "U{i},V{i},20,40,1\n").join("")
    write_file("lab/samples/b.csv", header + "T1,WT,20,40,1\n" + others)
    expect work("") == "samples/b.csv: accepted\nP00001: launched with 80 samples at 40 °C\n"
    expect read_file("lab/plates/P00001.csv")?.contains(",WT,T0,") == true

    wait(59m)
    expect work("") == ""
    wait(1m)
    expect work("") == "P00002: launched with 1 sample at 30 °C\n"
  })
}

test "a layout that the robot has taken doesn't come back" with scenarios {
  with_lab(() => {
    _ = work()
    remove_file("lab/plates/P00001.csv")
    write_file("lab/samples/first.csv", two_variants)
    expect work() == "samples/first.csv: nothing new\n"
    expect read_file("lab/plates/P00001.csv") is none
  })
}

test "a lost plate is run again, and its late readings are rejected" with scenarios {
  with_lab(() => {
    _ = work()
    write_file("lab/readings/P00001.lost", "")
    expect work() == "readings/P00001.lost: lost\nP00003: launched with 1 sample at 30 °C\n"

    write_file("lab/readings/P00001.csv", good_readings(1))
    _ = work()
    expect read_file("lab/rejected/P00001.csv.reason.txt")
      == "plate P00001 was already read or declared lost\n"
  })
}

test "a read plate's recall is taken before its other files, on one pass and by a running worker"
    with scenarios {
  with_lab(() => {
    _ = work()
    write_file("lab/readings/P00001.csv", good_readings(1))
    _ = work()
    process = if each(true, false) { some(start_command("run lab")) } else { none }
    wait(3s)

    better = even_signals(0.1, 1.1, 0.9, for_new_plate(1))
    (name, contents, outcome, row) = each(
      ("P00001.csv", good_readings(1), "passed", "50.0,50.0,50.0,2,1,1,0,0,8"),
      ("P00001.csv", readings_file(better), "passed", "80.0,80.0,80.0,2,1,1,0,0,8"),
      (
        "P00001.turned.csv",
        readings_file(better.reversed()),
        "passed",
        "80.0,80.0,80.0,2,1,1,0,0,8",
      ),
      ("P00001.lost", "", "lost", ",,,2,0,1,1,1,8"),
    )
    recall = each("P00001.recall", "p1.RECALL")
    write_file("lab/readings/{name}", contents)
    write_file("lab/readings/{recall}", "")
    wait(5s)
    log = if process is some(running) { running.stderr() } else { work("") }
    expect log == "readings/{recall}: recalled\nreadings/{name}: {outcome}\n"
    expect results()[0] == "A,30,testing,{row}" and is_report_current()
  })
}

test "a recalled plate is running again, whatever the file holds, and isn't made again"
    with scenarios {
  with_lab(() => {
    _ = work()
    _ = run_robot()
    out = (results(), run_command("plates lab"))
    write_file("lab/readings/P00001.csv", good_readings(1))
    _ = work()

    contents = List.filled(each(1, 16_000_001), u8(0xff))
    scenarios.main_host().edit_disk(disk => disk.write_file("lab/readings/P00001.recall", contents))
    write_file("lab/readings/P00002.recall", "")
    write_file("lab/readings/P00009.recall", "")
    write_file("lab/samples/P00001.recall", "")
    expect work() == """
      samples/P00001.recall: rejected: there's no column tube
      readings/P00001.recall: recalled
      readings/P00009.recall: rejected: plate P00009 hasn't been launched
      readings/P00002.recall: nothing new

      """
    expect (results(), run_command("plates lab")) == out and run_robot().is_empty()
  })
}

test "a recall takes back what's sent with it for a plate that's out, which can be sent again"
    with scenarios {
  with_empty_lab(() => {
    write_file("lab/samples/a.csv", header + "T1,A,100,30,1\nT2,B,100,40,1\nT3,C,100,50,1\n")
    _ = work()
    write_file("lab/readings/P00003.csv", good_readings(3))
    _ = work()

    write_file("lab/readings/P00001.csv", good_readings(1))
    write_file("lab/readings/P00002.lost", "")
    write_file("lab/readings/P00003.csv", readings_with(3, 0.9))
    for number in 1..=3 { write_file("lab/readings/{plates.name(number)}.recall", "") }
    expect work() == """
      readings/P00003.recall: recalled
      readings/P00001.csv: taken back by its recall
      readings/P00002.lost: taken back by its recall
      readings/P00003.csv: passed
      readings/P00001.recall: recalled
      readings/P00002.recall: recalled

      """
    expect results() == [
      "A,30,testing,,,,1,0,1,0,0,4",
      "B,40,testing,,,,1,0,1,0,0,4",
      "C,50,done,80.0,80.0,80.0,1,1,0,0,0,4",
    ]

    write_file("lab/readings/P00001.csv", good_readings(1))
    expect work() == "readings/P00001.csv: passed\n"
    expect results()[0] == "A,30,done,50.0,50.0,50.0,1,1,0,0,0,4"
  })
}

test "whatever comes with the recall of a plate that's out, the lab is left as it was"
    with scenarios {
  set_time_limit(120s)
  with_lab(() => {
    _ = work()
    before = (results(), run_command("plates lab"))
    process = if each(true, false) { some(start_command("run lab --max-wait 0s")) } else { none }
    wait(3s)

    sent = Ending.all.filter(_ => each(true, false))
    recalls: List<Str> = each(["P00001.recall"], ["P00001.recall", "p1.RECALL"])
    for ending in sent { ending.send() }
    for name in recalls { write_file("lab/readings/{name}", "") }
    wait(5s)
    log = if process is some(running) { running.stderr() } else { work() }
    expect (results(), run_command("plates lab")) == before and is_report_current()
    expect log.contains("P00001.recall: recalled\n") == not sent.is_empty()
    expect io.list_names("lab/accepted").size == 1 + sent.size + recalls.size

    again = sent.last() else return
    again.send()
    if process is none { _ = work() } else { wait(5s) }
    expect first_status() == again.status
  })
}

test "whatever comes with the recalls of a plate that has ended, it replaces what was there"
    with scenarios {
  set_time_limit(120s)
  with_lab(() => {
    _ = work()
    each(Ending.all).send()
    _ = work()

    ending = each(Ending.all)
    ending.send()
    recalls: List<Str> = each(["P00001.recall"], ["P00001.recall", "p1.RECALL"])
    for name in recalls { write_file("lab/readings/{name}", "") }
    _ = work()
    expect first_status() == ending.status
  })
}

test "a recall within --settle of its plate's file is in time, whenever the worker looks"
    with scenarios {
  set_time_limit(120s)
  with_lab(() => {
    _ = work()
    is_out = each(false, true)
    if not is_out { Ending.failed.send() }
    _ = start_command("run lab --settle 2s")
    wait(3s + 500ms * each(0..4))

    ending = each(Ending.passed, Ending.lost)
    ending.send()
    wait(each(100ms, 1s, 1990ms))

    // A slow copy takes longer to settle.
    for size in 0..each(1, 4) {
      write_file("lab/readings/P00001.recall", "x".repeat(size))
      wait(1s)
      expect not is_out or first_status() == "running"
    }

    wait(6s)
    expect first_status() == if is_out { "running" } else { ending.status }
    expect io.list_names("lab/rejected").is_empty() and io.list_names("lab/readings").is_empty()
  })
}

test "a single pass leaves a plate's files for the next, if its recall comes while it looks"
    with scenarios {
  with_lab(() => {
    _ = work()
    Ending.failed.send()
    _ = work("")
    Ending.passed.send()
    write_file("lab/readings/P00002.lost", "")
    process = start_command("run lab --once")
    wait(1s)
    write_file("lab/readings/P00001.recall", "")
    expect process.wait_for_exit(5s) == 0 and process.stderr() == "readings/P00002.lost: lost\n"
    expect work("") == "readings/P00001.recall: recalled\nreadings/P00001.csv: passed\n"
  })
}

test "40 plates' new readings are all taken, though each one's recall comes 0.1 s later"
    with scenarios {
  set_time_limit(120s)
  with_empty_lab(() => {
    write_file("lab/samples/a.csv", header + "T1,A,800,30,40\n")
    _ = work()
    for plate in 1..=40 { send_readings(plate, good_readings(plate)) }

    process = start_command("run lab")
    wait(5s)

    for plate in 1..=40 {
      send_readings(plate, readings_with(plate, 0.9))
      wait(100ms)
      write_file("lab/readings/{plates.name(plate)}.recall", "")
    }

    wait(10s)
    expect process.stderr().count("rejected") == 0
    expect results() == ["A,30,done,80.0,80.0,80.0,40,40,0,0,0,0"]
  })
}

// Gives the lab an old history with these entries, all of which are from this moment.
fn start_with_old_history(entries: [List<Text>]) {
  write_old_history("lab", entries.map(events => OldEntry { at: "{Clock.now()}", events }))
}

test "an old history's plates can be recalled, and their retries still count" with scenarios {
  with_empty_lab(() => {
    start_with_old_history([
      [old_request_for_a(100, 3)],
      old_launches_of_a([20, 10, 42]),
      [old_readout(1, old_signals(20, 0.6))],
      [old_readout(2, old_signals(10, 0.7, reference: 0.1))],
      old_launches_of_a([67]),
      [old_readout(3, old_signals(53, 0.9))],
      [old_readout(4, old_signals(67, 0.8))],
    ])
    write_file("lab/readings/P00002.csv", readings_file(old_signals(10, 0.7)))
    write_file("lab/readings/P00002.recall", "")
    write_file("lab/readings/P00003.recall", "Read turned round.\n")
    expect work().count(": recalled\n") == 2
    expect run_command("report lab").stdout
      .ends_with("wells\nA,30,done,60.0,50.0,70.0,3,3,1,0,0,1,P00001:B9 P00004:F8 P00002:A11\n")

    is_raised = each(true, false)
    write_file("lab/readings/P00003.turned.csv", readings_file(old_signals(53, 0.9)))
    if is_raised {
      write_file("lab/samples/more.csv", header + "T1,A,100,30,4\n")
    }

    expect work().ends_with("readings/P00003.turned.csv: passed\n")
    row = "A,30,done,65.0,50.0,80.0,{3 + Int(is_raised)},4,0,0,0,1,"
    expect run_command("report lab").stdout
      .ends_with("wells\n{row}P00001:B9 P00004:F8 P00002:A11 P00003:D7\n")
  })
}

test "in an old history too, only a variant that had no sample waits from its new tube's arrival"
    with scenarios {
  with_empty_lab(() => {
    first = Request { tube: "T0", variant: "WT", volume: 20, temperature: 30, repeats: 1 }
    empty = Request { tube: "T5", variant: "V2", volume: 0, temperature: 50, repeats: 1 }
    later = [
      Request { ..first, tube: "T1", temperature: 40 },
      Request { ..empty, tube: "T6", volume: 20 },
    ]
    launch = old_launch(40, [Repeat { well: 20, variant: "WT", tube: "T0" }])
    write_old_history("lab", [
      OldEntry { at: "2000-01-01T08:00:00Z", events: [old_submission([first, empty])] },
      OldEntry { at: "2024-01-01T08:00:00Z", events: [old_submission(later)] },
      OldEntry { at: "2024-01-01T08:00:01Z", events: [launch] },
    ])
    expect work("--max-wait 150000h") == "P00002: launched with 1 sample at 30 °C\n"
    expect results() == [
      "V2,50,testing,,,,1,0,0,1,0,1",
      "WT,30,testing,,,,1,0,1,0,0,0",
      "WT,40,testing,,,,1,0,1,0,0,0",
    ]
  })
}

test "an old plate's readings are rejected on a new plate, and a recall gives back no dose"
    with scenarios {
  with_empty_lab(() => {
    start_with_old_history([
      [old_request_for_a(40, 2)],
      old_launches_of_a([20, 10]),
      [old_readout(1, old_signals(20, 0.6, reference: 0.1))],
      [old_readout(2, old_signals(10, 0.6))],
    ])
    for name in ["P00001.recall", "P00002.lost", "P00002.recall"] {
      write_file("lab/readings/{name}", "")
    }

    write_file("lab/samples/b.csv", header + "T2,B,20,40,1\n")
    expect work().ends_with("P00002.lost: lost\nP00003: launched with 1 sample at 40 °C\n")

    write_file("lab/readings/P00003.csv", readings_file(old_signals(20, 0.6)))
    expect work() == "readings/P00003.csv: rejected: the controls fail here, but fit plate P00002\n"
    write_file("lab/readings/P00009.recall", "")
    expect work() == "readings/P00009.recall: rejected: plate P00009 hasn't been launched\n"
    expect results() == ["A,30,needs_sample,,,,2,0,1,1,1,0", "B,40,testing,,,,1,0,1,0,0,0"]
  })
}

test "mistyped volumes are corrected, and a file with a wrong correction changes nothing"
    with scenarios {
  with_empty_lab(() => {
    write_file("lab/samples/a.csv", plain_header + "T1,V1,20,30\nT2,V2,2000,30\n")
    expect work().count("launched") == 3

    fix = correction_header + "T1,V1,200,30,yes\nt2,V2,200,30,YES\nT3,V3,20,30,no\n"
    write_file("lab/samples/fix.csv", fix)
    expect work() == """
      samples/fix.csv: accepted
      P00004: launched with 2 samples at 30 °C
      P00005: launched with 1 sample at 30 °C

      """
    corrected: List<Text> = [
      "V1,30,testing,,,,3,0,3,0,0,7",
      "V2,30,testing,,,,3,0,3,0,0,7",
      "V3,30,needs_sample,,,,3,0,1,2,0,0",
    ]
    expect results() == corrected and is_report_current()

    write_file("lab/samples/again.csv", fix)
    write_file("lab/samples/disagree.csv", correction_header + "T1,V1,400,30,yes\nT1,V1,200,40,\n")
    write_file("lab/samples/maybe.csv", correction_header + "T1,V1,200,40,maybe\n")
    write_file("lab/samples/stale.csv", plain_header + "T2,V2,2000,40\n")
    write_file("lab/samples/too-low.csv", correction_header + "T1,V1,59,30,yes\n")
    write_file(
      "lab/samples/unknown.csv",
      correction_header + "T3,V3,100,30,yes\nT9,V9,200,30,yes\n",
    )
    write_file("lab/samples/variant.csv", correction_header + "T1,V2,400,30,yes\n")
    expect work() == """
      samples/again.csv: nothing new
      samples/disagree.csv: rejected: tube T1 was already given as 400 µl of V1
      samples/maybe.csv: rejected: line 2: correction has to be yes, no or empty
      samples/stale.csv: rejected: tube T2 was already given as 200 µl of V2
      samples/too-low.csv: rejected: tube T1 can't be corrected to less than the 60 µl that was already booked from it
      samples/unknown.csv: rejected: tube T9 can't be corrected, since it hasn't been listed before
      samples/variant.csv: rejected: tube T1 was given as V1, and only its volume can be corrected

      """
    expect results() == corrected
  })
}

test "a correction takes its doses from the repeats that were queued last" with scenarios {
  with_empty_lab(() => {
    write_file("lab/samples/a.csv", plain_header + "T1,V1,800,40\nT1,V1,800,20\n")
    expect work("--max-wait 1000h") == "samples/a.csv: accepted\n"
    write_file(
      "lab/samples/fix.csv",
      "tube;variant;volume_ul;temperature_c;repeats;Correction\nT1;V1;80;10;1;\nT1;V1;80;40;;Yes\n",
    )
    expect work("--max-wait 1000h") == "samples/fix.csv: accepted\n"
    expect results() == [
      "V1,10,needs_sample,,,,1,0,0,1,0,4",
      "V1,20,testing,,,,3,0,0,3,0,4",
      "V1,40,needs_sample,,,,3,0,0,3,0,4",
    ]
  })
}

test "a running worker corrects an old history's tube, and launches what has waited"
    with scenarios {
  with_empty_lab(() => {
    start_with_old_history([[old_request_for_a(20, 2)], old_launches_of_a([20])])
    wait(5h)
    process = start_command("run lab")
    wait(3s)
    write_file("lab/samples/fix.csv", correction_header + "T1,A,200,30,yes\n")
    wait(5s)
    expect process.stderr()
      == "samples/fix.csv: accepted\nP00002: launched with 1 sample at 30 °C\n"

    // Like any row without `repeats`, it asked for a third, which has a wait of its own.
    expect results() == ["A,30,testing,,,,3,0,2,1,0,8"] and is_report_current()
  })
}

test "a bad file is rejected whole, and doesn't hold up the others" with scenarios {
  with_lab(() => {
    write_file("lab/samples/bad.csv", header + "T3,C,200,30,3\nT4,D,lots,30,3\n")
    _ = work("")
    expect read_file("lab/rejected/bad.csv.reason.txt")?.starts_with("line 3: volume_ul") == true
    expect results() == ["A,30,testing,,,,2,0,0,2,0,10", "B,30,testing,,,,2,0,0,2,0,2"]
  })
}

test "lists with quoted headings and Windows line endings are taken, and can correct a tube"
    with scenarios {
  with_empty_lab(() => {
    columns = `"tube","variant","volume_ul","temperature_c"`
    lists = [
      ("a", columns, `"T1","V1","20","30"`),
      ("b", "\u{feff}" + columns.replace(",", ";") + `;"repeats"`, `"T2";"V2";200;30;6`),
      ("c", "tube\tvariant\tvolume_ul\ttemperature_c\t\"Repeats\"", "T3\tV3\t100\t40\t1"),
      ("d", `"note (a, b; c)"|variant|volume_ul|temperature_c|"tube"`, "x|V4|60|20|T4"),
    ]
    for (name, headings, row) in lists {
      write_file("lab/samples/{name}.csv", "{headings}\r\n{row}\r\n")
    }

    _ = work("--max-wait 1000h")
    expect results() == [
      "V1,30,needs_sample,,,,3,0,0,3,0,1",
      "V2,30,testing,,,,6,0,0,6,0,10",
      "V3,40,testing,,,,1,0,0,1,0,5",
      "V4,20,testing,,,,3,0,0,3,0,3",
    ]

    fix = `"T1","V1",200,30,"yes"`
    write_file("lab/samples/fix.csv", "{columns},\"correction\"\r\n{fix}\r\n")
    expect work("--max-wait 1000h") == "samples/fix.csv: accepted\n"
    expect results()[0] == "V1,30,testing,,,,3,0,0,3,0,10"
  })
}

test "so are readings, with their columns in either order" with scenarios {
  with_empty_lab(() => {
    start_with_old_history([[old_request_for_a(100, 2)], old_launches_of_a([20, 10])])
    var english = "\"well\",\"signal\"\r\n", danish = "\u{feff}\"signal\";\"well\"\r\n"
    for line in readings_file(old_signals(20, 0.6)).lines()[1..] {
      english.add("\"{line.replace(",", "\",")}\r\n")
    }

    for line in readings_file(old_signals(10, 0.8)).lines()[1..] {
      (well, some(signal)) = line.cut(',') else panic("it has two cells")
      danish.add("\"{signal.replace(".", ",")}\";\"{well}\"\r\n")
    }

    write_file("lab/readings/P00001.csv", english)
    write_file("lab/readings/P00002.csv", danish)
    _ = work("--max-wait 1000h")
    expect run_command("report lab").stdout
      .ends_with("wells\nA,30,done,60.0,50.0,70.0,2,2,0,0,0,3,P00001:B9 P00002:A11\n")
  })
}

test "a stray quote rejects a list if it's in a heading that's read, and not in another"
    with scenarios {
  with_empty_lab(() => {
    lists = [
      ("a", "tube,variant,volume_ul,temperature_c,repeats\"\nT1,V1,200,30,6\n"),
      ("b", "tube,variant,volume_ul,\"repeats\" ,temperature_c\r\nT2,V2,200,6,30\r\n"),
      ("c", "tube;variant;volume_ul;temperature_c;Correction\"\nT3;V3;200;30;yes\n"),
      ("d", "tube;variant;5\" plate;volume_ul;temperature_c;\"repeats\"\r\nT4;V4;x;200;30;2\r\n"),
    ]
    for (name, list) in lists { write_file("lab/samples/{name}.csv", list) }
    expect work("--max-wait 1000h") == """
      samples/a.csv: rejected: line 1: the heading repeats has a stray quote
      samples/b.csv: rejected: line 1: the heading repeats has a stray quote
      samples/c.csv: rejected: line 1: the heading correction has a stray quote
      samples/d.csv: accepted

      """
    expect results() == ["V4,30,testing,,,,2,0,0,2,0,10"]
  })
}

test "a huge file is rejected unread, and doesn't hold up the others" with scenarios {
  with_lab(() => {
    path = "lab/{each("samples/big.csv", "readings/P00001.csv")}"
    scenarios.main_host().edit_disk(disk => disk.write_file(path, List.filled(16_000_001, u8(0))))
    expect work().contains(".csv: rejected: the file is larger than 16 MB\n")
    expect has_plate(2)
  })
}

test "a missing lab, a damaged history and a wrong option are reported" with scenarios {
  with_lab(() => {
    expect run_command("report elsewhere") == CommandResult {
      exit_code: 1,
      stderr: "platefiller: elsewhere/history: no such file or folder\n",
    }

    expect run_command("run lab --settle 0s").exit_code == 2

    _ = work()
    remove_file("lab/history/00000001.json")
    expect run_command("run lab") == CommandResult {
      exit_code: 1,
      stderr: "platefiller: history/00000001.json is damaged: it's missing\n",
    }
  })
}

test "a history that's restored from an older backup doesn't give a plate's number to another"
    with scenarios {
  with_lab(() => {
    _ = work()
    _ = run_robot()
    remove_file("lab/history/00000002.json")
    write_file("lab/samples/second.csv", header + "T3,C,40,30,1\n")
    expect run_command("run lab --once --max-wait 0s") == CommandResult {
      exit_code: 1,
      stderr: "platefiller: history/00000002.json is damaged: it's missing\n",
    }

    expect run_robot().is_empty()
  })
}

test "whichever entries are lost, nothing is launched or reported until they're back"
    with scenarios {
  with_lab(() => {
    _ = work()
    write_file("lab/readings/P00001.csv", good_readings(1))
    write_file("lab/samples/second.csv", header + "T3,C,40,30,1\n")
    _ = work("")
    _ = run_robot()
    report = run_command("report lab")

    mask = each(1..16)
    lost = [0, 1, 2, 3].filter(bit => (mask >> bit) % 2 == 1).map(bit => {
      file = "history/{entry_file(bit + 1)}"
      contents = read_file("lab/{file}") else panic("there are four entries")
      (file, contents)
    })

    for (file, _) in lost { remove_file("lab/{file}") }
    refusal = CommandResult {
      exit_code: 1,
      stderr: "platefiller: {lost[0].0} is damaged: it's missing\n",
    }

    expect run_command("run lab --once --max-wait 0s") == refusal and run_robot().is_empty()
    expect run_command("report lab") == refusal

    for (file, contents) in lost { write_file("lab/{file}", contents) }
    expect work("") == "" and run_command("report lab") == report
  })
}

test "a worker that only starts up still notes the history's size" with scenarios {
  with_lab(() => {
    _ = work()
    remove_file("lab/.work/history_size")
    expect work() == ""
    remove_file("lab/history/00000002.json")
    expect run_command("run lab --once").exit_code == 1
  })
}

test "a running worker launches partial plates on time, and stops at a signal" with scenarios {
  set_time_limit(120s)
  with_lab(() => {
    process = start_command("run lab --max-wait 150s")
    wait(145s)
    expect not has_plate(1)
    wait(10s)
    expect has_plate(2) and not has_plate(3)

    // The repeat of a lost plate starts a new wait.
    write_file("lab/readings/P00001.lost", "")
    wait(145s)
    expect not has_plate(3)
    wait(15s)
    expect has_plate(3) and is_report_current()

    process.signal(:term)
    expect process.wait_for_exit(1s) == 0
  })
}

test "a file that can't be moved doesn't hold up a good one beside it" with scenarios {
  with_lab(() => {
    write_file("lab/samples/a.csv", header + "T3,C,40,30,1\n")
    scenarios.main_host().edit_disk(disk => disk.denied.push("lab/samples/a.csv"))
    expect run_command("run lab --once --max-wait 0s") == CommandResult {
      exit_code: 1,
      stderr: """
        samples/a.csv: can't be moved: access is denied
        samples/first.csv: accepted
        P00001: launched with 2 samples at 30 °C
        P00002: launched with 2 samples at 30 °C
        platefiller: all is done except for what's blocked

        """,
    }
  })
}

test "a blocked recall doesn't hold up its plate's other files" with scenarios {
  with_lab(() => {
    _ = work()
    write_file("lab/readings/P00001.csv", good_readings(1))
    write_file("lab/readings/P00001.recall", "")
    set_denied("lab/readings/P00001.recall", true)
    ended = run_command("run lab --once")
    expect ended.exit_code == 1 and ended.stderr.contains("readings/P00001.csv: passed\n")

    set_denied("lab/readings/P00001.recall", false)
    expect work() == "readings/P00001.recall: recalled\n"
  })
}

test "blocked readings don't hold up their recall, which doesn't claim to have taken them back"
    with scenarios {
  with_lab(() => {
    _ = work()
    write_file("lab/readings/P00001.csv", good_readings(1))
    write_file("lab/readings/P00001.recall", "")
    set_denied("lab/readings/P00001.csv", true)
    ended = run_command("run lab --once")
    expect ended.exit_code == 1 and ended.stderr.contains("readings/P00001.recall: nothing new\n")

    set_denied("lab/readings/P00001.csv", false)
    expect work("") == "readings/P00001.csv: passed\n"
  })
}

test "nor do readings that are still being written, and they count once they're whole"
    with scenarios {
  with_lab(() => {
    _ = work()
    write_file("lab/readings/P00001.csv", "well,signal\n")
    write_file("lab/readings/P00001.recall", "")
    process = start_command("run lab --once")
    wait(1s)
    write_file("lab/readings/P00001.csv", good_readings(1))
    expect process.wait_for_exit(5s) == 0
    expect process.stderr() == "readings/P00001.recall: nothing new\n"
    expect work("") == "readings/P00001.csv: passed\n"
  })
}

test "a folder in the report's place doesn't stop the worker" with scenarios {
  with_lab(() => {
    write_file("lab/report.csv/in-the-way", "x\n")
    ended = run_command("run lab --once --max-wait 0s")
    expect ended.exit_code == 1 and has_plate(2)

    process = start_command("run lab --max-wait 0s")
    wait(3s)
    write_file("lab/samples/second.csv", header + "T3,C,40,30,1\n")
    wait(5s)
    expect process.exit_code() is none and has_plate(3)
  })
}

test "a link in the report's place blocks the report, and the history stays whole" with scenarios {
  with_lab(() => {
    _ = work()
    entry = read_file("lab/history/00000001.json")
    io.remove("lab/report.csv")
    file_details.make_symlink("history/00000001.json", "lab/report.csv")
    ended = run_command("run lab --once")
    expect read_file("lab/history/00000001.json") == entry
    expect ended.exit_code == 1 and ended.stderr.starts_with("report.csv: can't be replaced: ")
  })
}

test "a named pipe in the report's place doesn't keep a plate from going" with scenarios {
  with_lab(() => {
    file_details.make_pipe("lab/report.csv", 0o644)
    process = start_command("run lab --max-wait 10s")
    wait(15s)
    expect process.exit_code() is none and has_plate(2)
  })
}

const kept_files: List<Text> = ["history/00000001.json", "accepted/first.csv", "plates/P00001.csv"]

fn kept_contents() -> List<Text?> { kept_files.map(file => read_file("lab/{file}")) }

fn in_lab(file: Str) -> Path {
  top: Path = "lab"
  top.inside(file) else panic("it's a relative path")
}

// Puts a pipe at the path, or a link to a file, a folder, nothing, itself or somewhere outside.
fn plant_something_at(file: Str) {
  io.remove(in_lab(file))
  targets = kept_files + ["history", "new.csv", copy file, "../outside.csv"]
  target =
    targets.get(each(0..=targets.size)) else return file_details.make_pipe(in_lab(file), 0o644)
  file_details.make_symlink(system.any_path("../".repeat(file.count("/")) + target), in_lab(file))
}

fn has_made_no_stray_file() -> Bool {
  not io.exists("lab/new.csv") and not io.exists("outside.csv")
}

test "whatever is in the report's place, it's left alone, and all other work is done"
    with scenarios {
  set_time_limit(120s)
  with_lab(() => {
    _ = work()
    kept = kept_contents()
    plant_something_at("report.csv")
    planted = io.stat_no_follow("lab/report.csv")
    write_file("lab/samples/second.csv", header + "T3,C,40,30,1\n")
    ended = run_command("run lab --once --max-wait 0s")
    expect kept_contents() == kept and has_made_no_stray_file()
    expect ended.exit_code == 1 and ended.stderr.count("report.csv: can't be replaced: ") == 1
    expect io.stat_no_follow("lab/report.csv") == planted and has_plate(3)

    io.remove("lab/report.csv")
    expect work() == "" and is_report_current()
  })
}

test "a report that's another file's hard link is replaced, and that file stays" with scenarios {
  with_lab(() => {
    _ = work()
    kept = kept_contents()
    io.remove("lab/report.csv")
    file_details.make_hard_link(in_lab(each(kept_files)), "lab/report.csv")
    expect work() == "" and is_report_current() and kept_contents() == kept
  })
}

test "whatever is where the worker saves its other files, no file is written through it"
    with scenarios {
  set_time_limit(120s)
  with_lab(() => {
    process = start_command("run lab --max-wait 0s")
    wait(3s)
    kept = kept_contents()
    (file, stops_it) = each(
      ("rejected/bad.csv.reason.txt", false),
      ("plates/.staged-P00003", true),
      (".work/history_size", true),
    )
    plant_something_at(file)
    write_file("lab/samples/bad.csv", "nonsense")
    write_file("lab/samples/second.csv", header + "T3,C,40,30,1\n")
    wait(5s)
    expect kept_contents() == kept and has_made_no_stray_file()
    expect process.exit_code() == if stops_it { some(1) } else { none }

    if not stops_it {
      expect read_file("lab/rejected/2-bad.csv.reason.txt") == "there's no column tube\n"
    }
  })
}

// What may be in the worker's way. A denied file can't even be looked at, and no file can be moved
// out of a folder that's read-only.
type FileBlock = nothing | denied_file | read_only_folder

type ReportBlock = nothing | denied | read_only | folder

fn set_denied(path: Str, is_denied: Bool) {
  scenarios.main_host().edit_disk(disk => {
    if is_denied { disk.denied.push(path) } else { disk.denied.retain(other => other != path) }
  })
}

fn set_file_block(how: FileBlock, folder: Str, name: Str, is_on: Bool) {
  match how {
    :nothing => {}
    :denied_file => set_denied("lab/{folder}/{name}", is_on)
    :read_only_folder => file_details.chmod("lab/{folder}", if is_on { 0o555 } else { 0o755 })
  }
}

fn set_report_block(how: ReportBlock, is_on: Bool) {
  match how {
    :nothing => {}
    :denied => set_denied("lab/report.csv", is_on)
    :read_only => file_details.chmod("lab/report.csv", if is_on { 0o444 } else { 0o644 })
    :folder => {
      io.remove("lab/report.csv")
      if is_on { io.make_folders("lab/report.csv") }
    }
  }
}

data Blocks { samples: FileBlock, readings: FileBlock, report: ReportBlock }

fn Blocks.set_files(self, is_on: Bool) {
  set_file_block(@samples, "samples", "a.csv", is_on)
  set_file_block(@readings, "readings", "P00001.csv", is_on)
}

// Sends two lists of samples and two plates' readings, with every mix of things in their way.
fn send_past_blocks() -> Blocks {
  blocks = Blocks {
    samples: each(FileBlock.all),
    readings: each(FileBlock.all),
    report: each(ReportBlock.all),
  }

  _ = work()
  write_file("lab/samples/a.csv", header + "T3,C,20,20,1\n")
  write_file("lab/samples/b.csv", header + "T4,D,20,40,1\n")
  for number in 1..=2 { send_readings(number, good_readings(number)) }

  blocks.set_files(true)
  set_report_block(blocks.report, true)
  blocks
}

// Each file is either logged once as blocked and counts for nothing, or has had its full effect.
fn Blocks.expect_the_rest_done(self, log: Str) {
  files = [
    ("samples/a.csv", @samples != :nothing),
    ("samples/b.csv", @samples == :read_only_folder),
    ("readings/P00001.csv", @readings != :nothing),
    ("readings/P00002.csv", @readings == :read_only_folder),
  ]
  for (file, is_blocked) in files {
    expect log.count(file) == 1
    expect log.contains("{file}: can't be moved: access is denied\n") == is_blocked
    expect scenarios.main_host().edit_disk(disk => disk.files.has("lab/{file}")) == is_blocked
  }

  rows = results()
  expect rows.has("C,20,testing,,,,1,0,1,0,0,0") == not files[0].1
  expect rows.has("D,40,testing,,,,1,0,1,0,0,0") == not files[1].1
  new_plates = files[..2].count(file => not file.1)
  expect rows.size == 2 + new_plates and has_plate(2 + new_plates)
  expect run_command("plates lab").stdout.count(",passed\n") == files[2..].count(file => not file.1)

  expect log.count("report.csv") == Int(@report != :nothing)
  if @report == :nothing {
    expect is_report_current()
  } else {
    reason = if @report == :folder { "it's a folder" } else { "access is denied" }
    expect log.contains("report.csv: can't be replaced: {reason}\n")
  }
}

const all_taken_in: List<Text> = [
  "A,30,done,50.0,50.0,50.0,2,2,0,0,0,8",
  "B,30,done,50.0,50.0,50.0,2,2,0,0,0,0",
  "C,20,testing,,,,1,0,1,0,0,0",
  "D,40,testing,,,,1,0,1,0,0,0",
]

test "whatever is blocked, a single pass does all the rest and then exits with 1" with scenarios {
  set_time_limit(120s)
  with_lab(() => {
    blocks = send_past_blocks()
    ended = run_command("run lab --once --max-wait 0s")
    is_clear = blocks == Blocks { samples: :nothing, readings: :nothing, report: :nothing }
    expect ended.exit_code == Int(not is_clear)
    blocks.expect_the_rest_done(ended.stderr)

    blocks.set_files(false)
    set_report_block(blocks.report, false)
    _ = work()
    expect results() == all_taken_in and is_report_current()
  })
}

test "whatever is blocked, a running worker does all the rest, and catches up when it can"
    with scenarios {
  set_time_limit(300s)
  with_lab(() => {
    blocks = send_past_blocks()

    // The plates fall due while the blocked files are being tried again.
    process = start_command("run lab --max-wait 25s --settle 10s")
    wait(80s)
    blocks.expect_the_rest_done(process.stderr())

    blocks.set_files(false)
    wait(50s)
    expect results() == all_taken_in

    // Nothing else is left to wake the worker.
    set_report_block(blocks.report, false)
    wait(1m)
    expect is_report_current() and process.exit_code() is none
    expect process.stderr().count("report.csv") == Int(blocks.report != :nothing)
  })
}

test "a folder of its own that the worker can't write still stops it" with scenarios {
  with_lab(() => {
    process = start_command("run lab --max-wait 0s")
    wait(3s)
    folder = each("history", "accepted", "plates")
    file_details.chmod("lab/{folder}", 0o555)
    write_file("lab/samples/second.csv", header + "T3,C,40,30,1\n")
    expect process.wait_for_exit(10s) == 1 and not has_plate(3)

    file_details.chmod("lab/{folder}", 0o755)
    _ = work()
    expect run_robot() == ["P1 T1", "P1 T2", "P2 T1", "P2 T2", "P3 T3"]
  })
}

test "a second worker on the same lab refuses to start" with scenarios {
  with_lab(() => {
    _ = start_command("run lab")
    wait(1s)
    expect run_command("run lab")
      == CommandResult { exit_code: 1, stderr: "platefiller: another worker is using this lab\n" }
  })
}

test "a single pass that's interrupted doesn't report success" with scenarios {
  with_lab(() => {
    process = start_command("run lab --once")
    wait(1s)
    process.signal(:term)
    expect process.wait_for_exit(1s) == 143
  })
}

test "researchers, the reader and someone checking can all act at once" with scenarios {
  set_time_limit(120s)
  with_lab(() => {
    _ = start_command("run lab --max-wait 1h")
    wait(3s)

    // Six researchers together bring the 78 variants that fill the first two plates.
    _ = tasks.all(
      () => tasks.each_index(6, who => {
        _ = tasks.sleep(700ms * who)
        rows = List.filled_by(13, i => "T{who}-{i},V{who}-{i},40,30,2\n").join("")
        write_file("lab/samples/{who}.csv", header + rows)
      }),
      () => tasks.each_index(2, i => {
        while not has_plate(i + 1) { _ = tasks.sleep(500ms) }
        send_readings(i + 1, good_readings(i + 1))
      }),
      () => for _ in 0..10 {
        // A file's samples are all in the report, or none of them.
        expect results().size % 13 == 2
        _ = tasks.sleep(1s)
      },
    )

    wait(10s)
    expect results().count(row => row.contains(",done,50.0,")) == 80 and not has_plate(3)
  })
}

test "whatever fails, each file counts once and each plate is made once" with scenarios {
  set_time_limit(300s)
  with_lab(() => {
    _ = work()
    expect run_robot() == ["P1 T1", "P1 T2", "P2 T1", "P2 T2"]
    write_file("lab/readings/P00001.csv", good_readings(1))
    write_file("lab/readings/P00002.csv", failed_readings(2))
    write_file("lab/samples/second.csv", header + "T3,C,40,30,3\n")
    write_file("lab/samples/bad.csv", "nonsense")

    simulate(() => { _ = run_command("run lab --once --max-wait 0s") })
    early = run_robot()
    _ = work()
    expect (early + run_robot()).sorted() == ["P3 T1", "P3 T3", "P4 T3"]

    power_loss()
    expect results() == [
      "A,30,testing,50.0,50.0,50.0,2,1,1,0,1,7",
      "B,30,needs_sample,50.0,50.0,50.0,2,1,0,1,1,0",
      "C,30,needs_sample,,,,3,0,2,1,0,0",
    ]
    expect is_report_current()
    expect read_file("lab/accepted/second.csv") is not none
    expect read_file("lab/rejected/bad.csv") == "nonsense"
    expect read_file("lab/rejected/bad.csv.reason.txt") == "there's no column tube\n"
  })
}

test "whatever fails, a recall takes back the old readings and not those sent with it"
    with scenarios {
  set_time_limit(300s)
  with_lab(() => {
    _ = work()
    write_file("lab/readings/P00001.csv", good_readings(1))
    write_file("lab/readings/P00002.lost", "")
    _ = work("")
    _ = run_robot()
    write_file("lab/readings/P00001.csv", readings_with(1, 0.9))
    for number in 1..=2 { write_file("lab/readings/{plates.name(number)}.recall", "") }

    simulate(() => { _ = run_command("run lab --once --max-wait 0s") })
    _ = work()
    power_loss()
    expect results()
      == ["A,30,testing,80.0,80.0,80.0,2,1,1,0,0,8", "B,30,testing,80.0,80.0,80.0,2,1,1,0,0,0"]
    expect is_report_current() and run_robot().is_empty()
  })
}

test "whatever fails, what comes with the recall of a plate that's out is never in a result"
    with scenarios {
  set_time_limit(300s)
  with_lab(() => {
    _ = work()
    _ = run_robot()
    before = results()
    Ending.passed.send()
    Ending.lost.send()
    write_file("lab/readings/P00001.recall", "")

    simulate(() => { _ = run_command("run lab --once --max-wait 0s") })
    expect results() == before
    _ = work()
    power_loss()
    expect results() == before and run_robot().is_empty()
    for name in ["P00001.csv", "P00001.lost", "P00001.recall"] {
      expect read_file("lab/accepted/{name}") is not none
    }

    Ending.passed.send()
    expect work() == "readings/P00001.csv: passed\n"
  })
}

test "whatever fails, each correction counts once, and the last one stands" with scenarios {
  set_time_limit(300s)
  with_lab(() => {
    _ = work()
    _ = run_robot()
    write_file("lab/samples/a.csv", correction_header + "T1,A,60,30,yes\nT2,B,400,30,yes\n")
    write_file("lab/samples/b.csv", correction_header + "T2,B,100,30,yes\n")

    simulate(() => { _ = run_command("run lab --once --max-wait 0s") })
    early = run_robot()
    _ = work()
    expect early + run_robot() == ["P3 T1", "P3 T2"]

    power_loss()
    expect results() == ["A,30,testing,,,,3,0,3,0,0,0", "B,30,testing,,,,3,0,3,0,0,2"]
    expect is_report_current() and io.list_names("lab/rejected").is_empty()
  })
}

test "a worker whose disk fills up says so and exits, and loses nothing" with scenarios {
  with_lab(() => {
    process = start_command("run lab --max-wait 0s")
    wait(3s)
    write_file("lab/samples/second.csv", header + "T3,C,40,30,1\n")
    set_disk_fault(:full)
    expect process.wait_for_exit(10s) == 1 and process.stderr().contains("platefiller: ")

    set_disk_fault(:ok)
    _ = work()
    expect run_robot() == ["P1 T1", "P1 T2", "P2 T1", "P2 T2", "P3 T3"]
  })
}

// A lab at work: a worker that's started again whenever it dies, and a robot and a reader that take
// each plate as soon as it's released. The second plate's controls fail.
data Shift {
  worker: HostProcess,
  // The variants on each plate that the robot has made.
  made: Map<Int, List<Text>> = Map(),
}

fn start_worker() -> HostProcess { start_command("run lab --max-wait 2s --settle 1s") }

// With the controls of `good_signals`, these are 20%, 50% and 80%.
table signal_of(variant: Str) -> Signal {
  "A"  => 0.3
  "B"  => 0.6
  else => 0.9
}

fn Shift.make_plate(edit self, number: Int, layout: Str) {
  expect not @made.has(number) and layout.lines().size == 97
  pattern = pattern_in(layout)
  var signals = if number == 2 { failed_signals(pattern) } else { good_signals(pattern) }
  var variants = List<Text>()
  for well, line in layout.lines()[1..] {
    [_, "sample", variant, ..] = line.split(',').list() else continue
    signals[well] = signal_of(variant)
    variants.push(variant)
  }

  @made[number] = variants
  send_readings(number, readings_file(signals))
}

fn Shift.go_on(edit self, seconds: Int) {
  for _ in 0..seconds {
    if @worker.exit_code() is some(code) {
      expect code != 101  // It may be killed or give up on the disk, but it never panics.
      @worker = start_worker()
    }

    for number in 1..=12 {
      path = layout_path(number)
      layout = read_file(path) else continue
      remove_file(path)
      @make_plate(number, layout)
    }

    wait(1s)
  }
}

// The report's row for a variant that's done, going by what the robot really drew.
fn Shift.row(self, variant: Str, percent: Int, wanted: Int, doses: Int) -> Text {
  drawn = @made.count((_, variants) => variants.has(variant))
  spoiled = Int(@made[2].has(variant))
  expect drawn == wanted + spoiled
  activity = "{percent}.0"
  "{variant},30,done,{activity},{activity},{activity},{wanted},{wanted},0,0,{spoiled},{doses - drawn}"
}

// The faults go on for `seconds` after the last file is sent.
fn expect_no_loss_or_double(except: [sim.FaultKind], seconds: Int) {
  with_lab(() => {
    var shift = Shift { worker: start_worker() }
    more_of_b = header + "T2,B,40,30,2\nT4,B,20,30,2\n"
    new_variant = header + "T3,C,60,30,1\n"
    shift.go_on(2)
    expect read_file("lab/accepted/first.csv") == two_variants

    simulate(except: except, () => {
      write_file("lab/samples/first.csv", more_of_b)
      shift.go_on(3)
      write_file("lab/samples/second.csv", new_variant)
      write_file("lab/samples/bad.csv", "nonsense")
      shift.go_on(seconds)
    })

    shift.go_on(25)
    expect is_report_current()

    power_loss()
    expect results()
      == [shift.row("A", 20, 2, 10), shift.row("B", 50, 2, 3), shift.row("C", 80, 1, 3)]
    expect run_command("plates lab").stdout.lines().size == 1 + shift.made.size
    expect read_file("lab/accepted/first.csv") == two_variants
    expect read_file("lab/accepted/2-first.csv") == more_of_b
    expect read_file("lab/accepted/second.csv") == new_variant
    expect read_file("lab/rejected/bad.csv") == "nonsense"
    expect read_file("lab/rejected/bad.csv.reason.txt") == "there's no column tube\n"
    for number, _ in shift.made {
      expect read_file("lab/accepted/{plates.name(number)}.csv") is not none
    }
  })
}

// Stet gives each test only so much work, which is too little for all of this story's faults. So
// the first two share out the kinds. If one is ever reported as partly tested, split it again.
test "whatever crashes while files keep arriving, none is lost and no plate is made twice"
    with scenarios {
  set_time_limit(600s)
  expect_no_loss_or_double(except: [:error], seconds: 9)
}

test "however the disk fails while files keep arriving, none is lost and no plate is made twice"
    with scenarios {
  set_time_limit(600s)
  expect_no_loss_or_double(except: [:crash, :power_loss], seconds: 9)
}

test "nor when crashes and disk errors come together, as files keep arriving" with scenarios {
  set_time_limit(600s)
  expect_no_loss_or_double(except: [], seconds: 1)
}
