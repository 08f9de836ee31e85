import ./events { Request }
import ./fixtures { failed_signals, readout, request, start, submitted }

const wait = 4h

fn many(prefix: Str, count: Size) -> List<Request> {
  List.filled_by(count, i => request("{prefix}{i}"))
}

fn lab_with(requests: [Request]) -> Lab {
  var state = Lab.new()
  _ = state.apply(submitted(requests), start)
  state
}

// Returns the number of samples on each plate that's launched.
fn launch_at(edit state: Lab, elapsed: Duration) -> List<Int> {
  count = launch_due(edit state, start + elapsed, wait).size
  state.ledger.plates.last_items(count).map(plate => Int(plate.repeats.size))
}

test "a full plate goes at once, and a partial one at the end of the wait" {
  var full = lab_with(many("V", 80)), partial = lab_with(many("V", 79))
  expect launch_at(edit full, 0s) == [80, 80, 80]
  expect next_deadline(full, start, wait) is none

  expect launch_at(edit partial, wait - 1ms).is_empty()
  expect next_deadline(partial, start, wait) == start + wait
  expect launch_at(edit partial, wait) == [79, 79, 79]
}

test "300 repeats take four plates, and not six" {
  var state = lab_with(many("V", 100))
  expect launch_at(edit state, 0s) == [80, 80, 80] and launch_at(edit state, wait) == [60]
}

test "different temperatures don't fill a plate together" {
  var state = lab_with(many("V", 50) + many("W", 50).map(it => Request { ..it, temperature: 40 }))
  expect launch_at(edit state, 0s).is_empty()
  expect launch_at(edit state, wait) == [50, 50, 50, 50, 50, 50]
}

test "newer samples ride along on an overdue plate, and then keep their own deadline" {
  var state = lab_with([Request { ..request("OLD"), repeats: 1 }])
  _ = state.apply(submitted(many("V", 5)), start + 3h)
  expect launch_at(edit state, wait) == [6]
  expect next_deadline(state, start + wait, wait) == start + 3h + wait
}

test "an overdue repeat goes before a crowd of newer ones" {
  var state = lab_with([Request { ..request("OLD"), repeats: 1 }])
  _ = state.apply(submitted(many("V", 200)), start + wait)
  _ = launch_at(edit state, wait)
  expect state.ledger.plates[0].repeats.any(repeat => repeat.variant == "OLD")
}

test "a variant that runs out waits for another tube, and that starts a new wait" {
  var state = lab_with([Request { ..request("A"), volume: 59 }])
  expect launch_at(edit state, wait) == [1, 1]
  expect next_deadline(state, start + wait, wait) is none

  _ = state.apply(submitted([Request { ..request("A"), tube: "T2" }]), start + 24h)
  expect launch_at(edit state, 24h).is_empty() and launch_at(edit state, 24h + wait) == [1]
  expect state.ledger.plates[2].repeats[0].tube == "T2"
}

test "two temperatures share a variant's sample" {
  cold = Request { ..request("A"), volume: 80 }
  var state = lab_with([cold, Request { ..cold, temperature: 40 }])
  expect launch_at(edit state, wait) == [1, 1, 1, 1] and state.doses_left("A") == 0
}

test "a failed full plate is run again at once" {
  var state = lab_with(many("V", 80))
  _ = launch_at(edit state, 0s)
  _ = state.apply(readout(2, failed_signals()), start + 1h)
  expect launch_at(edit state, 1h) == [80]
}

test "a clock that's put back a year doesn't hold samples for a year" {
  var state = lab_with([request("A")])
  expect launch_at(edit state, 0s - 1m).is_empty() and launch_at(edit state, 0s - 8760h).size == 3
}
