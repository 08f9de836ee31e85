// When plates are launched.
import server/scenarios { read_file, remove_file, start_command, wait, write_file }
import ../main { with_empty_lab, with_lab }
import ./helpers { has_plate, header, is_report_current, results, two_variants, work }

test "a running worker launches partial plates on time, and stops at a signal" with scenarios {
  set_time_limit(120s)
  with_lab(() => {
    process = start_command("run lab --max-wait 150s")
    wait(145s)
    expect not has_plate(1)
    wait(10s)
    expect has_plate(2) and not has_plate(3)

    // The repeat of a lost plate starts a new wait.
    write_file("lab/readings/P00001.lost", "")
    wait(145s)
    expect not has_plate(3)
    wait(15s)
    expect has_plate(3) and is_report_current()

    process.signal(:term)
    expect process.wait_for_exit(1s) == 0
  })
}

test "a sample's wait goes on across restarts" with scenarios {
  with_lab(() => {
    _ = work("")
    wait(3h)
    expect work("") == ""
    wait(1h)
    expect work("").count("launched") == 2
  })
}

test "another request that draws on the older tube doesn't start a wait again" with scenarios {
  with_empty_lab(() => {
    write_file("lab/samples/a.csv", header + "T0,WT,20,30,1\n")
    _ = work("")
    wait(3h)
    others = List.filled_by(79, i => "U{i},V{i},20,40,1\n").join("")
    write_file("lab/samples/b.csv", header + "T1,WT,20,40,1\n" + others)
    expect work("") == "samples/b.csv: accepted\nP00001: launched with 80 samples at 40 °C\n"
    expect read_file("lab/plates/P00001.csv")?.contains(",WT,T0,") == true

    wait(59m)
    expect work("") == ""
    wait(1m)
    expect work("") == "P00002: launched with 1 sample at 30 °C\n"
  })
}

test "a layout that the robot has taken doesn't come back" with scenarios {
  with_lab(() => {
    _ = work()
    remove_file("lab/plates/P00001.csv")
    write_file("lab/samples/first.csv", two_variants)
    expect work() == "samples/first.csv: nothing new\n"
    expect read_file("lab/plates/P00001.csv") is none
  })
}

test "a full plate goes at once, and the last variant by name waits for the next" with scenarios {
  with_empty_lab(() => {
    numbers = List.filled_by(81, i => (i + 1).zero_pad(2))
    write_file(
      "lab/samples/a.csv",
      header + numbers.reversed().map(n => "T{n},V{n},20,30,1\n").join(""),
    )
    expect work("--max-wait 1000h")
      == "samples/a.csv: accepted\nP00001: launched with 80 samples at 30 °C\n"
    expect results()[..80] == numbers[..80].map(n => "V{n},30,testing,,,,1,0,1,0,0,0")
    expect results()[80..] == ["V81,30,testing,,,,1,0,0,1,0,1"]
  })
}
