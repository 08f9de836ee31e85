// Readings and losses.
import server/scenarios { read_file, run_command, write_file }
import ../events { Request }
import ../fixtures { even_signals, good_signals, readings_file }
import ../main { with_empty_lab, with_lab }
import ../old_histories {
  OldEntry, old_launch, old_launches_of_a, old_request_for_a, old_signals, old_submission,
  write_old_history,
}
import ../patterns { for_new_plate, original }
import ../plates { Repeat }
import ../readings { Signal, Signals }
import ./helpers { good_readings, results, send_readings, start_with_old_history, work }

test "a plate with dead references is run again, and one that's just strong enough counts"
    with scenarios {
  with_lab(() => {
    _ = work()
    write_file(
      "lab/readings/P00001.csv",
      readings_file(even_signals(0, 0.001, 0.6, for_new_plate(1))),
    )
    write_file(
      "lab/readings/P00002.csv",
      readings_file(even_signals(0, 0.01, 0.006, for_new_plate(2))),
    )
    expect work("") == """
      readings/P00001.csv: failed: the references are too weak
      readings/P00002.csv: passed

      """
    expect results()
      == ["A,30,testing,60.0,60.0,60.0,2,1,0,1,1,8", "B,30,needs_sample,60.0,60.0,60.0,2,1,0,1,1,0"]
  })
}

test "a lost plate is run again, and its late readings are rejected" with scenarios {
  with_lab(() => {
    _ = work()
    write_file("lab/readings/P00001.lost", "")
    expect work() == "readings/P00001.lost: lost\nP00003: launched with 1 sample at 30 °C\n"

    write_file("lab/readings/P00001.csv", good_readings(1))
    _ = work()
    expect read_file("lab/rejected/P00001.csv.reason.txt")
      == "plate P00001 was already read or declared lost\n"
  })
}

test "readings with quoted headings and Windows line endings are taken, in either column order"
    with scenarios {
  with_empty_lab(() => {
    start_with_old_history([[old_request_for_a(100, 2)], old_launches_of_a([20, 10])])
    var english = "\"well\",\"signal\"\r\n", danish = "\u{feff}\"signal\";\"well\"\r\n"
    for line in readings_file(old_signals(20, 0.6)).lines()[1..] {
      english.add("\"{line.replace(",", "\",")}\r\n")
    }

    for line in readings_file(old_signals(10, 0.8)).lines()[1..] {
      (well, some(signal)) = line.cut(',') else panic("it has two cells")
      danish.add("\"{signal.replace(".", ",")}\";\"{well}\"\r\n")
    }

    write_file("lab/readings/P00001.csv", english)
    write_file("lab/readings/P00002.csv", danish)
    _ = work("--max-wait 1000h")
    expect run_command("report lab").stdout
      .ends_with("wells\nA,30,done,60.0,50.0,70.0,2,2,0,0,0,3,P00001:B9 P00002:A11\n")
  })
}

test "readings with the old pattern fail on a new plate, if no plate has that pattern"
    with scenarios {
  with_lab(() => {
    _ = work()
    write_file("lab/readings/P00002.csv", readings_file(even_signals(0, 0.01, 0.006)))
    expect work("") == "readings/P00002.csv: failed: the references are too weak\n"
  })
}

test "swapped and turned readings are rejected, and their plates go on waiting" with scenarios {
  with_lab(() => {
    _ = work()
    before = results()
    write_file("lab/readings/P00001.csv", good_readings(2))
    write_file("lab/readings/P00002.csv", readings_file(good_signals(for_new_plate(2)).reversed()))
    expect work() == """
      readings/P00001.csv: rejected: the controls fail here, but fit plate P00002
      readings/P00002.csv: rejected: the controls fail here, but fit plate P00002 turned round

      """
    expect read_file("lab/rejected/P00001.csv.reason.txt")
      == "the controls fail here, but fit plate P00002\n"
    expect results() == before

    for number in 1..=2 { send_readings(number, good_readings(number)) }

    expect work() == "readings/P00001.csv: passed\nreadings/P00002.csv: passed\n"
  })
}

test "a .turned.csv is turned back, and then treated as any readings are" with scenarios {
  with_lab(() => {
    _ = work()
    turned = readings_file(good_signals(for_new_plate(1)).reversed())
    write_file("lab/readings/P00001.turned.csv", turned)
    write_file("lab/readings/P00002.turned.csv", good_readings(2))
    expect work() == """
      readings/P00001.turned.csv: passed
      readings/P00002.turned.csv: rejected: the controls fail here, but fit plate P00002 turned round

      """

    write_file("lab/readings/P00001.csv", good_readings(1))
    write_file("lab/readings/P00002.turned.csv", turned)
    expect work() == """
      readings/P00001.csv: nothing new
      readings/P00002.turned.csv: rejected: the controls fail here, but fit plate P00001

      """
    expect results()[0] == "A,30,testing,50.0,50.0,50.0,2,1,1,0,0,8"
  })
}

// An old plate's controls, with a standard deviation of 0.05. A window of 0.6 is a Z′ of 0.5.
fn uneven_signals(window: Signal) -> Signals {
  blanks: [Signal; 8] = [0.175, 0.025, 0.15, 0.05, 0.125, 0.075, 0.1, 0.1]
  var signals = even_signals(0.1, 0.1, 0.1)
  for row, blank in blanks {
    signals[original.blanks()[row]] = blank
    signals[original.references()[row]] = Signal(blank + window)
  }

  signals
}

test "plates that just pass, just fail, are lost or are cut short are listed and reported"
    with scenarios {
  with_empty_lab(() => {
    submission = old_submission([
      Request { tube: "T1", variant: "A", volume: 100, temperature: 30, repeats: 4 },
      Request { tube: "T2", variant: "B", volume: 40, temperature: 30, repeats: 1 },
      Request { tube: "T3", variant: "C", volume: 20, temperature: 30, repeats: 1 },
    ])
    first = old_launch(30, [
      Repeat { well: 10, variant: "B", tube: "T2" },
      Repeat { well: 20, variant: "A", tube: "T1" },
      Repeat { well: 40, variant: "C", tube: "T3" },
    ])
    write_old_history("lab", [
      OldEntry { at: "2000-01-01T08:00:00Z", events: [submission] },
      OldEntry {
        at: "2000-01-01T12:00:00Z",
        events: [first][..] + old_launches_of_a([10, 43, 67]),
      },
    ])

    // B reads OVER. A and C are at 50.25% and 50.35%, which both round to an even tenth.
    var passing = uneven_signals(0.6), noisy = uneven_signals(0.59), cut = uneven_signals(1)
    passing[10] = none
    passing[20] = 0.4015
    passing[40] = 0.4021
    noisy[10] = 0.4
    cut[67] = 0.6
    send_readings(1, readings_file(passing))
    send_readings(2, readings_file(noisy))
    write_file("lab/readings/P00003.lost", "")
    send_readings(4, readings_file(cut).trim_suffix("\n"))
    expect work("--max-wait 1000h").ends_with("so the file may have been cut short\n")

    expect run_command("plates lab").stdout == """
      plate,temperature_c,samples,launched,z_prime,status
      P00001,30,3,2000-01-01T12:00:00.000Z,0.500,passed
      P00002,30,1,2000-01-01T12:00:00.000Z,0.492,failed: the controls are too noisy
      P00003,30,1,2000-01-01T12:00:00.000Z,,lost
      P00004,30,1,2000-01-01T12:00:00.000Z,,running

      """
    expect run_command("report lab").stdout.lines()[1..] == [
      "A,30,needs_sample,50.2,50.2,50.2,4,1,1,2,2,1,P00001:B9",
      "B,30,testing,,,,1,0,0,1,1,1,",
      "C,30,done,50.4,50.4,50.4,1,1,0,0,0,0,P00001:D5",
    ]
  })
}
