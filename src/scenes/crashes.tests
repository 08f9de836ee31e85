// Kills, power cuts and disk errors.
import io
import sim
import server/scenarios {
  HostProcess, power_loss, read_file, remove_file, run_command, set_disk_fault, start_command, wait,
  write_file,
}
import ../fixtures { failed_signals, good_signals, pattern_in, readings_file }
import ../main { with_lab }
import ../plates
import ../readings { Signal }
import ./helpers {
  Ending, correction_header, failed_readings, good_readings, header, is_report_current, layout_path,
  readings_with, results, run_robot, send_readings, two_variants, work,
}

// ## A single pass

test "whatever fails, each file counts once and each plate is made once" with scenarios {
  set_time_limit(300s)
  with_lab(() => {
    _ = work()
    expect run_robot() == ["P1 T1", "P1 T2", "P2 T1", "P2 T2"]
    write_file("lab/readings/P00001.csv", good_readings(1))
    write_file("lab/readings/P00002.csv", failed_readings(2))
    write_file("lab/samples/second.csv", header + "T3,C,40,30,3\n")
    write_file("lab/samples/bad.csv", "nonsense")

    simulate(() => { _ = run_command("run lab --once --max-wait 0s") })
    early = run_robot()
    _ = work()
    expect (early + run_robot()).sorted() == ["P3 T1", "P3 T3", "P4 T3"]

    power_loss()
    expect results() == [
      "A,30,testing,50.0,50.0,50.0,2,1,1,0,1,7",
      "B,30,needs_sample,50.0,50.0,50.0,2,1,0,1,1,0",
      "C,30,needs_sample,,,,3,0,2,1,0,0",
    ]
    expect is_report_current()
    expect read_file("lab/accepted/second.csv") is not none
    expect read_file("lab/rejected/bad.csv") == "nonsense"
    expect read_file("lab/rejected/bad.csv.reason.txt") == "there's no column tube\n"
  })
}

test "whatever fails, a recall takes back the old readings and not those sent with it"
    with scenarios {
  set_time_limit(300s)
  with_lab(() => {
    _ = work()
    write_file("lab/readings/P00001.csv", good_readings(1))
    write_file("lab/readings/P00002.lost", "")
    _ = work("")
    _ = run_robot()
    write_file("lab/readings/P00001.csv", readings_with(1, 0.9))
    for number in 1..=2 { write_file("lab/readings/{plates.name(number)}.recall", "") }

    simulate(() => { _ = run_command("run lab --once --max-wait 0s") })
    _ = work()
    power_loss()
    expect results()
      == ["A,30,testing,80.0,80.0,80.0,2,1,1,0,0,8", "B,30,testing,80.0,80.0,80.0,2,1,1,0,0,0"]
    expect is_report_current() and run_robot().is_empty()
  })
}

test "whatever fails, what comes with the recall of a plate that's out is never in a result"
    with scenarios {
  set_time_limit(300s)
  with_lab(() => {
    _ = work()
    _ = run_robot()
    before = results()
    Ending.passed.send()
    Ending.lost.send()
    write_file("lab/readings/P00001.recall", "")

    simulate(() => { _ = run_command("run lab --once --max-wait 0s") })
    expect results() == before
    _ = work()
    power_loss()
    expect results() == before and run_robot().is_empty()
    for name in ["P00001.csv", "P00001.lost", "P00001.recall"] {
      expect read_file("lab/accepted/{name}") is not none
    }

    Ending.passed.send()
    expect work() == "readings/P00001.csv: passed\n"
  })
}

test "whatever fails, each correction counts once, and the last one stands" with scenarios {
  set_time_limit(300s)
  with_lab(() => {
    _ = work()
    _ = run_robot()
    write_file("lab/samples/a.csv", correction_header + "T1,A,60,30,yes\nT2,B,400,30,yes\n")
    write_file("lab/samples/b.csv", correction_header + "T2,B,100,30,yes\n")

    simulate(() => { _ = run_command("run lab --once --max-wait 0s") })
    early = run_robot()
    _ = work()
    expect early + run_robot() == ["P3 T1", "P3 T2"]

    power_loss()
    expect results() == ["A,30,testing,,,,3,0,3,0,0,0", "B,30,testing,,,,3,0,3,0,0,2"]
    expect is_report_current() and io.list_names("lab/rejected").is_empty()
  })
}

// ## A worker that keeps running

test "a worker whose disk fills up says so and exits, and loses nothing" with scenarios {
  with_lab(() => {
    process = start_command("run lab --max-wait 0s")
    wait(3s)
    write_file("lab/samples/second.csv", header + "T3,C,40,30,1\n")
    set_disk_fault(:full)
    expect process.wait_for_exit(10s) == 1 and process.stderr().contains("platefiller: ")

    set_disk_fault(:ok)
    _ = work()
    expect run_robot() == ["P1 T1", "P1 T2", "P2 T1", "P2 T2", "P3 T3"]
  })
}

// A lab at work: a worker that's started again whenever it dies, and a robot and a reader that take
// each plate as soon as it's released. The second plate's controls fail.
data Shift {
  worker: HostProcess,
  // The variants on each plate that the robot has made.
  made: Map<Int, List<Text>> = Map(),
}

fn start_worker() -> HostProcess { start_command("run lab --max-wait 2s --settle 1s") }

// With the controls of `good_signals`, these are 20%, 50% and 80%.
table signal_of(variant: Str) -> Signal {
  "A"  => 0.3
  "B"  => 0.6
  else => 0.9
}

fn Shift.make_plate(edit self, number: Int, layout: Str) {
  expect not @made.has(number) and layout.lines().size == 97
  pattern = pattern_in(layout)
  var signals = if number == 2 { failed_signals(pattern) } else { good_signals(pattern) }
  var variants = List<Text>()
  for well, line in layout.lines()[1..] {
    [_, "sample", variant, ..] = line.split(',').list() else continue
    signals[well] = signal_of(variant)
    variants.push(variant)
  }

  @made[number] = variants
  send_readings(number, readings_file(signals))
}

fn Shift.go_on(edit self, seconds: Int) {
  for _ in 0..seconds {
    if @worker.exit_code() is some(code) {
      expect code != 101  // It may be killed or give up on the disk, but it never panics.
      @worker = start_worker()
    }

    for number in 1..=12 {
      path = layout_path(number)
      layout = read_file(path) else continue
      remove_file(path)
      @make_plate(number, layout)
    }

    wait(1s)
  }
}

// The report's row for a variant that's done, going by what the robot really drew.
fn Shift.row(self, variant: Str, percent: Int, wanted: Int, doses: Int) -> Text {
  drawn = @made.count((_, variants) => variants.has(variant))
  spoiled = Int(@made[2].has(variant))
  expect drawn == wanted + spoiled
  activity = "{percent}.0"
  "{variant},30,done,{activity},{activity},{activity},{wanted},{wanted},0,0,{spoiled},{doses - drawn}"
}

// The faults go on for `seconds` after the last file is sent.
fn expect_no_loss_or_double(except: [sim.FaultKind], seconds: Int) {
  with_lab(() => {
    var shift = Shift { worker: start_worker() }
    more_of_b = header + "T2,B,40,30,2\nT4,B,20,30,2\n"
    new_variant = header + "T3,C,60,30,1\n"
    shift.go_on(2)
    expect read_file("lab/accepted/first.csv") == two_variants

    simulate(except: except, () => {
      write_file("lab/samples/first.csv", more_of_b)
      shift.go_on(3)
      write_file("lab/samples/second.csv", new_variant)
      write_file("lab/samples/bad.csv", "nonsense")
      shift.go_on(seconds)
    })

    shift.go_on(25)
    expect is_report_current()

    power_loss()
    expect results()
      == [shift.row("A", 20, 2, 10), shift.row("B", 50, 2, 3), shift.row("C", 80, 1, 3)]
    expect run_command("plates lab").stdout.lines().size == 1 + shift.made.size
    expect read_file("lab/accepted/first.csv") == two_variants
    expect read_file("lab/accepted/2-first.csv") == more_of_b
    expect read_file("lab/accepted/second.csv") == new_variant
    expect read_file("lab/rejected/bad.csv") == "nonsense"
    expect read_file("lab/rejected/bad.csv.reason.txt") == "there's no column tube\n"
    for number, _ in shift.made {
      expect read_file("lab/accepted/{plates.name(number)}.csv") is not none
    }
  })
}

// Stet gives each test only so much work, which is too little for all of this story's faults. So
// the first two share out the kinds. If one is ever reported as partly tested, split it again.
test "whatever crashes while files keep arriving, none is lost and no plate is made twice"
    with scenarios {
  set_time_limit(600s)
  expect_no_loss_or_double(except: [:error], seconds: 9)
}

test "however the disk fails while files keep arriving, none is lost and no plate is made twice"
    with scenarios {
  set_time_limit(600s)
  expect_no_loss_or_double(except: [:crash, :power_loss], seconds: 9)
}

test "nor when crashes and disk errors come together, as files keep arriving" with scenarios {
  set_time_limit(600s)
  expect_no_loss_or_double(except: [], seconds: 1)
}
