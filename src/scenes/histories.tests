// Histories that an older version wrote, or that have lost entries.
import server/scenarios { CommandResult, read_file, remove_file, run_command, write_file }
import ../events { Request }
import ../fixtures { readings_file }
import ../main { with_empty_lab, with_lab }
import ../old_histories {
  OldEntry, entry_file, old_launch, old_launches_of_a, old_readout, old_request_for_a, old_signals,
  old_submission, write_old_history,
}
import ../plates { Repeat }
import ./helpers { good_readings, header, results, run_robot, start_with_old_history, work }

// ## Old histories

test "an old history's plates can be recalled, and their retries still count" with scenarios {
  with_empty_lab(() => {
    start_with_old_history([
      [old_request_for_a(100, 3)],
      old_launches_of_a([20, 10, 42]),
      [old_readout(1, old_signals(20, 0.6))],
      [old_readout(2, old_signals(10, 0.7, reference: 0.1))],
      old_launches_of_a([67]),
      [old_readout(3, old_signals(53, 0.9))],
      [old_readout(4, old_signals(67, 0.8))],
    ])
    write_file("lab/readings/P00002.csv", readings_file(old_signals(10, 0.7)))
    write_file("lab/readings/P00002.recall", "")
    write_file("lab/readings/P00003.recall", "Read turned round.\n")
    expect work().count(": recalled\n") == 2
    expect run_command("report lab").stdout
      .ends_with("wells\nA,30,done,60.0,50.0,70.0,3,3,1,0,0,1,P00001:B9 P00004:F8 P00002:A11\n")

    is_raised = each(true, false)
    write_file("lab/readings/P00003.turned.csv", readings_file(old_signals(53, 0.9)))
    if is_raised {
      write_file("lab/samples/more.csv", header + "T1,A,100,30,4\n")
    }

    expect work().ends_with("readings/P00003.turned.csv: passed\n")
    row = "A,30,done,65.0,50.0,80.0,{3 + Int(is_raised)},4,0,0,0,1,"
    expect run_command("report lab").stdout
      .ends_with("wells\n{row}P00001:B9 P00004:F8 P00002:A11 P00003:D7\n")
  })
}

test "in an old history too, only a variant that had no sample waits from its new tube's arrival"
    with scenarios {
  with_empty_lab(() => {
    first = Request { tube: "T0", variant: "WT", volume: 20, temperature: 30, repeats: 1 }
    empty = Request { tube: "T5", variant: "V2", volume: 0, temperature: 50, repeats: 1 }
    later = [
      Request { ..first, tube: "T1", temperature: 40 },
      Request { ..empty, tube: "T6", volume: 20 },
    ]
    launch = old_launch(40, [Repeat { well: 20, variant: "WT", tube: "T0" }])
    write_old_history("lab", [
      OldEntry { at: "2000-01-01T08:00:00Z", events: [old_submission([first, empty])] },
      OldEntry { at: "2024-01-01T08:00:00Z", events: [old_submission(later)] },
      OldEntry { at: "2024-01-01T08:00:01Z", events: [launch] },
    ])
    expect work("--max-wait 150000h") == "P00002: launched with 1 sample at 30 °C\n"
    expect results() == [
      "V2,50,testing,,,,1,0,0,1,0,1",
      "WT,30,testing,,,,1,0,1,0,0,0",
      "WT,40,testing,,,,1,0,1,0,0,0",
    ]
  })
}

test "an old plate's readings are rejected on a new plate, and a recall gives back no dose"
    with scenarios {
  with_empty_lab(() => {
    start_with_old_history([
      [old_request_for_a(40, 2)],
      old_launches_of_a([20, 10]),
      [old_readout(1, old_signals(20, 0.6, reference: 0.1))],
      [old_readout(2, old_signals(10, 0.6))],
    ])
    for name in ["P00001.recall", "P00002.lost", "P00002.recall"] {
      write_file("lab/readings/{name}", "")
    }

    write_file("lab/samples/b.csv", header + "T2,B,20,40,1\n")
    expect work().ends_with("P00002.lost: lost\nP00003: launched with 1 sample at 40 °C\n")

    write_file("lab/readings/P00003.csv", readings_file(old_signals(20, 0.6)))
    expect work() == "readings/P00003.csv: rejected: the controls fail here, but fit plate P00002\n"
    write_file("lab/readings/P00009.recall", "")
    expect work() == "readings/P00009.recall: rejected: plate P00009 hasn't been launched\n"
    expect results() == ["A,30,needs_sample,,,,2,0,1,1,1,0", "B,40,testing,,,,1,0,1,0,0,0"]
  })
}

// ## Lost entries

test "a history that's restored from an older backup doesn't give a plate's number to another"
    with scenarios {
  with_lab(() => {
    _ = work()
    _ = run_robot()
    remove_file("lab/history/00000002.json")
    write_file("lab/samples/second.csv", header + "T3,C,40,30,1\n")
    expect run_command("run lab --once --max-wait 0s") == CommandResult {
      exit_code: 1,
      stderr: "platefiller: history/00000002.json is damaged: it's missing\n",
    }

    expect run_robot().is_empty()
  })
}

test "whichever entries are lost, nothing is launched or reported until they're back"
    with scenarios {
  with_lab(() => {
    _ = work()
    write_file("lab/readings/P00001.csv", good_readings(1))
    write_file("lab/samples/second.csv", header + "T3,C,40,30,1\n")
    _ = work("")
    _ = run_robot()
    report = run_command("report lab")

    mask = each(1..16)
    lost = [0, 1, 2, 3].filter(bit => (mask >> bit) % 2 == 1).map(bit => {
      file = "history/{entry_file(bit + 1)}"
      contents = read_file("lab/{file}") else panic("there are four entries")
      (file, contents)
    })

    for (file, _) in lost { remove_file("lab/{file}") }
    refusal = CommandResult {
      exit_code: 1,
      stderr: "platefiller: {lost[0].0} is damaged: it's missing\n",
    }

    expect run_command("run lab --once --max-wait 0s") == refusal and run_robot().is_empty()
    expect run_command("report lab") == refusal

    for (file, contents) in lost { write_file("lab/{file}", contents) }
    expect work("") == "" and run_command("report lab") == report
  })
}

test "a worker that only starts up still notes the history's size" with scenarios {
  with_lab(() => {
    _ = work()
    remove_file("lab/.work/history_size")
    expect work() == ""
    remove_file("lab/history/00000002.json")
    expect run_command("run lab --once").exit_code == 1
  })
}

test "a gap is refused even if the history's size was never noted" with scenarios {
  with_empty_lab(() => {
    start_with_old_history([[old_request_for_a(100, 4)], old_launches_of_a([20, 10, 43, 67])])
    remove_file("lab/history/00000001.json")
    expect run_command("run lab --once") == CommandResult {
      exit_code: 1,
      stderr: "platefiller: history/00000001.json is damaged: it's missing\n",
    }
  })
}
