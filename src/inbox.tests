import system { FakeDisk }

with Fs, Disk, FileInfo, FileControl = FakeDisk.new()

fn new_inbox() -> Inbox {
  inbox = Inbox("lab", :samples)
  inbox.create()
  inbox
}

fn drop(name: Str, contents: Str) { io.save("lab/samples/{name}", contents) }

fn deliver(inbox: Inbox, name: Str, contents: Str) {
  drop(name, contents)
  expect inbox.hold(inbox.watch_for(1s)[0])
}

test "only finished files arrive" {
  inbox = new_inbox()
  for name in ["done.csv", "growing.csv", ".hidden", "~$a.xlsx", "a.csv~", "a.tmp", "a.part"] {
    drop(name, "a")
  }

  io.make_folders("lab/samples/folder")
  (arrivals, _) = tasks.all(
    () => inbox.watch_for(2s),
    () => {
      _ = tasks.sleep(1s)
      drop("growing.csv", "ab")
      drop("late.csv", "a")
    },
  )
  expect arrivals.map(arrival => copy arrival.name) == ["done.csv"]
}

test "a file that changed or went after it was seen is left alone" {
  inbox = new_inbox()
  drop("a.csv", "a")
  seen = inbox.watch_for(1s)[0]
  if each(true, false) { drop("a.csv", "ab") } else { io.remove("lab/samples/a.csv") }
  expect not inbox.hold(seen) and inbox.held().is_empty()
}

test "a file isn't called blocked if it has moved, and only the sync failed" {
  inbox = new_inbox()
  drop("a.csv", "a")
  seen = inbox.watch_for(1s)[0]
  Disk.sync_yielding.answer_next(:done)
  Disk.sync_yielding.answer_next(each(:failed(:busy), :failed(:denied)))
  expect inbox.hold(seen) fails io.Error { reason: :other, .. }
  expect inbox.held() == ["a.csv"]
}

test "a held file isn't disturbed by a new one of its name" {
  inbox = new_inbox()
  deliver(inbox, "a.csv", "first")
  drop("a.csv", "second")
  expect inbox.held() == ["a.csv"] and inbox.read("a.csv") == "first".bytes
  inbox.accept("a.csv")
  expect io.read_text("lab/samples/a.csv") == "second"
}

test "files of the same name are all kept, each with its reason" {
  inbox = new_inbox()
  for text in ["first", "second"] {
    deliver(inbox, "a.csv", text)
    inbox.reject("a.csv", "{text} reason")
  }

  expect io.read_text("lab/rejected/a.csv") == "first"
  expect io.read_text("lab/rejected/2-a.csv") == "second"
  expect io.read_text("lab/rejected/2-a.csv.reason.txt") == "second reason\n"
}

test "a file with the longest name can be rejected" {
  inbox = new_inbox()
  name = "x".repeat(251) + ".csv"
  Fs.files["lab/.work/samples/{name}"] = []
  inbox.reject(name, "empty")
  expect io.list_names("lab/rejected").map(it => Int(it.size)) == [200, 211]
}

// Rejects whatever arrives, as the keeper would.
fn send_bad_file(inbox: Inbox, name: Str, contents: Str) {
  drop(name, contents)
  for arrival in inbox.watch_for(1s) {
    expect inbox.hold(arrival)
    inbox.reject(arrival.name, "bad")
  }
}

fn is_kept(contents: Str) -> Bool { Fs.files.any((_, bytes) => bytes == contents.bytes) }

test "a reason doesn't replace a file that someone sent" {
  inbox = new_inbox()
  send_bad_file(inbox, "a.csv.reason.txt", "the old reason, with my notes")
  send_bad_file(inbox, "a.csv", "mended, but still bad")
  expect is_kept("the old reason, with my notes")
}

test "no file is lost, even if its name is one that the worker makes" {
  inbox = new_inbox()
  names: List<Text> = ["a", "2-a", "a.reason.txt", "2-a.reason.txt", "a.reason.txt.reason.txt"]
  sent = [each(0..5), each(0..5), each(0..5)]
  for turn, which in sent {
    // A sender who uses a name again before it's taken has replaced their own file.
    if io.exists("lab/samples/{names[which]}") { return }
    send_bad_file(inbox, names[which], "file {turn}")
    for earlier in 0..=turn { expect is_kept("file {earlier}") }
  }
}
