import system { FakeDisk, FakeLog }
import tasks

with Fs, Disk, FileInfo, FileControl = FakeDisk.new(), Log = FakeLog.new()

fn new_keeper() -> Keeper {
  io.make_folders("lab/history")
  Keeper.open("lab", 4h)
}

fn send(name: Str, variant: Str) {
  io.save(
    "lab/samples/{name}",
    "tube,variant,volume_ul,temperature_c\nT-{variant},{variant},60,30\n",
  )
}

fn Keeper.look(edit self) { @receive(Inbox("lab", :samples).watch_for(1s)) }

test "a file that's denied or locked is passed over, and taken in once it can be moved" {
  var keeper = new_keeper()
  send("a.csv", "A")
  send("b.csv", "B")
  reason: system.FsError = each(:denied, :busy)
  for _ in 0..3 {
    Fs.rename.answer_next(:failed(reason))
    keeper.look()
    expect keeper.has_blocked_work() and keeper.state.ledger.tubes.keys() == ["T-B"]
  }

  keeper.look()
  expect not keeper.has_blocked_work() and keeper.state.ledger.tubes.keys() == ["T-B", "T-A"]
  expect Log.lines == [
    "samples/a.csv: can't be moved: {reason}",
    "samples/b.csv: accepted",
    "samples/a.csv: accepted",
  ]
}

test "another blocked file of the same name is logged too" {
  var keeper = new_keeper()
  for variant in ["A", "B"] {
    send("a.csv", variant)
    Fs.rename.answer_next(:failed(:denied))
    keeper.look()
  }

  expect Log.lines.size == 2
}

test "a blocked file doesn't have the report written again at every try" {
  var keeper = new_keeper()
  keeper.update_report()
  written = io.stat("lab/report.csv")
  send("a.csv", "A")
  Fs.rename.answer_next(:failed(:denied))
  keeper.look()
  keeper.update_report()
  expect io.stat("lab/report.csv") == written
}

test "a locked report is logged once for each time that it's locked" {
  var keeper = new_keeper()
  for times, variant in ["A", "B"] {
    send("a.csv", variant)
    keeper.look()
    for _ in 0..3 {
      Disk.publish.answer_next(:failed(:busy))
      keeper.update_report()
    }

    expect keeper.has_blocked_work()
    expect Log.lines.count(line => line.starts_with("report.csv: ")) == times + 1
    keeper.update_report()
    expect not keeper.has_blocked_work()
    expect io.read_text("lab/report.csv") == sheets.report(keeper.state)
  }
}

test "other failures to move a file or to replace the report aren't passed over" {
  var keeper = new_keeper()
  send("a.csv", "A")
  reason: system.FsError = each(:full, :read_only, :other)
  Fs.rename.answer_next(:failed(reason))
  expect keeper.look() fails io.Error { .. }
  Disk.publish.answer_next(:failed(reason))
  expect keeper.update_report() fails io.Error { .. }
}

test "a recall that changes after it was seen keeps its plate's other files waiting with it" {
  var keeper = new_keeper()
  send("a.csv", "A")
  keeper.look()
  _ = tasks.sleep(4h)
  keeper.launch_due()

  for name in ["P00001.lost", "P00001.recall", "P00002.lost"] { io.save("lab/readings/{name}", "") }
  seen = Inbox("lab", :readings).watch_for(1s)
  io.save("lab/readings/P00001.recall", "It wasn't lost after all.")
  keeper.receive(seen)
  expect io.list_names("lab/readings") == ["P00001.lost", "P00001.recall"]

  keeper.receive(Inbox("lab", :readings).watch_for(1s))
  expect keeper.state.runs.map(run => copy run.outcome) == [:running, :lost, :running]
}
