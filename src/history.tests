import system { FakeDisk }
import ./events { Loss }
import ./fixtures { correction, even_signals, good_signals, readout, request, start, submitted }
import ./old_histories {
  OldEntry, old_launches_of_a, old_readout, old_request_for_a, write_old_history,
}
import ./patterns
import ./planner
import ./sheets

with Fs, Disk, FileInfo, FileControl = FakeDisk.new()

// Saves a submission, three plates, and then one's readings and another's loss.
fn save_some() -> Lab {
  io.make_folders("history")
  var (saved, state) = load(".")
  submission = submitted([request("A"), request("B")])
  _ = state.apply(submission, start)
  saved.append(start, [submission])
  saved.append(start + 1h, planner.launch_due(edit state, start + 1h, 1h))

  var signals = good_signals(state.ledger.plates[0].pattern)
  signals[state.ledger.plates[0].repeats[0].well] = none
  for event in [readout(1, signals), :lost(Loss { plate: 2 })] {
    _ = state.apply(event, start + 2h)
    saved.append(start + 2h, [event])
  }

  state
}

test "the history gives back the lab that was saved" {
  state = save_some()
  io.save("history/notes.txt", "Other files are left alone.")
  (saved, loaded) = load(".")
  expect saved.size == 4 and sheets.report(loaded) == sheets.report(state)
  expect sheets.plate_list(loaded) == sheets.plate_list(state)
  expect loaded.ledger.plates.map(it => it.pattern) == state.ledger.plates.map(it => it.pattern)
  expect planner.next_deadline(loaded, start, 4h) == start + 6h
}

test "a correction comes back from the history, and other requests are saved as they always were" {
  _ = save_some()
  var (saved, _) = load(".")
  saved.append(start + 3h, [submitted([correction("A", 100)])])
  expect load(".").1.doses_left("A") == 2
  expect not io.read_text("history/00000001.json").contains("correction")
}

test "a plate that an older version passed on weak references is run again" {
  state = save_some()
  var (saved, _) = load(".")
  saved.append(start + 3h, [
    readout(3, even_signals(0, 0.001, 0.6, state.ledger.plates[2].pattern)),
  ])
  loaded = load(".").1
  expect sheets.plate_list(loaded).ends_with(",,failed: the references are too weak\n")
  for key, assay in loaded.assays {
    expect assay.measurements == state.assays[key].measurements
    expect assay.queue == state.assays[key].queue + [start + 3h]
  }
}

test "a gap, a cut file or an event that breaks a rule stops the load" {
  _ = save_some()
  match each(0..3) {
    0 => io.remove("history/00000002.json")
    1 => io.save("history/00000002.json", io.read("history/00000002.json")[..40])
    else => {
      first = io.read_text("history/00000001.json")
      io.save("history/00000001.json", first.replace(`"volume":200`, `"volume":59`))
    }
  }

  expect load(".") fails Damaged { file: "history/00000002.json", .. }
}

test "a note of the size may be behind or missing, but not garbled" {
  _ = save_some()
  io.save(".work/history_size", "3\n")
  expect load(".").0.size == 4
  io.remove(".work/history_size")
  expect load(".").0.size == 4
  io.save(".work/history_size", each("", "-1", "four"))
  expect load(".") fails Damaged { file: ".work/history_size", .. }
}

test "an entry is never replaced" {
  io.make_folders("history")
  var (late, _) = load(".")
  _ = save_some()
  expect late.append(start, []) fails io.Error { reason: :exists, .. }
}

test "a plate in an old history has the pattern that all plates had" {
  events = [
    old_request_for_a(100, 3),
    old_launches_of_a([20])[0],
    old_readout(1, good_signals(patterns.original)),
  ]
  write_old_history(".", [OldEntry { at: "2027-01-08T17:53:40Z", events }])
  state = load(".").1
  expect state.ledger.plates[0].pattern == patterns.original
  expect sheets.report(state).ends_with("\nA,30,testing,50.0,50.0,50.0,3,1,0,2,0,4,P00001:B9\n")
}
