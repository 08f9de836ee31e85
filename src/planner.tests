import ./assays { RepeatCount }
import ./events { Loss, Request }
import ./fixtures { correction, failed_signals, readout, recalled, request, start, submitted }
import ./ledger { Microliters }
import ./sheets

const wait = 4h

fn many(prefix: Str, count: Size) -> List<Request> {
  List.filled_by(count, i => request("{prefix}{i}"))
}

fn lab_with(requests: [Request]) -> Lab {
  var state = Lab.new()
  _ = state.apply(submitted(requests), start)
  state
}

// Returns the number of samples on each plate that's launched.
fn launch_at(edit state: Lab, elapsed: Duration) -> List<Int> {
  count = launch_due(edit state, start + elapsed, wait).size
  state.ledger.plates.last_items(count).map(plate => Int(plate.repeats.size))
}

test "a full plate goes at once, and a partial one at the end of the wait" {
  var full = lab_with(many("V", 80)), partial = lab_with(many("V", 79))
  expect launch_at(edit full, 0s) == [80, 80, 80]
  expect next_deadline(full, start, wait) is none

  expect launch_at(edit partial, wait - 1ms).is_empty()
  expect next_deadline(partial, start, wait) == start + wait
  expect launch_at(edit partial, wait) == [79, 79, 79]
}

test "300 repeats take four plates, and not six" {
  var state = lab_with(many("V", 100))
  expect launch_at(edit state, 0s) == [80, 80, 80] and launch_at(edit state, wait) == [60]
}

test "different temperatures don't fill a plate together" {
  var state = lab_with(many("V", 50) + many("W", 50).map(it => Request { ..it, temperature: 40 }))
  expect launch_at(edit state, 0s).is_empty()
  expect launch_at(edit state, wait) == [50, 50, 50, 50, 50, 50]
}

test "newer samples ride along on an overdue plate, and then keep their own deadline" {
  var state = lab_with([Request { ..request("OLD"), repeats: 1 }])
  _ = state.apply(submitted(many("V", 5)), start + 3h)
  expect launch_at(edit state, wait) == [6]
  expect next_deadline(state, start + wait, wait) == start + 3h + wait
}

test "an overdue repeat goes before a crowd of newer ones" {
  var state = lab_with([Request { ..request("OLD"), repeats: 1 }])
  _ = state.apply(submitted(many("V", 200)), start + wait)
  _ = launch_at(edit state, wait)
  expect state.ledger.plates[0].repeats.any(repeat => repeat.variant == "OLD")
}

test "a variant that runs out waits for another tube, and that starts a new wait" {
  var state = lab_with([Request { ..request("A"), volume: 59 }])
  expect launch_at(edit state, wait) == [1, 1]
  expect next_deadline(state, start + wait, wait) is none

  _ = state.apply(submitted([Request { ..request("A"), tube: "T2" }]), start + 24h)
  expect launch_at(edit state, 24h).is_empty() and launch_at(edit state, 24h + wait) == [1]
  expect state.ledger.plates[2].repeats[0].tube == "T2"
}

test "a corrected tube keeps its place among its variant's tubes, and its time of arrival" {
  var state = lab_with([Request { ..request("A"), volume: 2 }])
  _ = state.apply(submitted([Request { ..request("A"), tube: "T2" }]), start + 1h)
  expect next_deadline(state, start + 1h, wait) == start + 1h + wait

  _ = state.apply(submitted([correction("A", 40)]), start + 2h)
  expect next_deadline(state, start + 2h, wait) == start + wait
  expect launch_at(edit state, wait) == [1, 1] and launch_at(edit state, 1h + wait) == [1]
  expect state.ledger.plates.map(plate => copy plate.repeats[0].tube) == ["T-A", "T-A", "T2"]
}

test "two temperatures share a variant's sample" {
  cold = Request { ..request("A"), volume: 80 }
  var state = lab_with([cold, Request { ..cold, temperature: 40 }])
  expect launch_at(edit state, wait) == [1, 1, 1, 1] and state.doses_left("A") == 0
}

fn at(temperature: Temperature, repeats: RepeatCount, volume: Microliters) -> Event {
  submitted([Request { ..request("A"), temperature, repeats, volume }])
}

// The temperature of each plate that has been launched, lowest first.
fn temperatures(state: Lab) -> List<Int> {
  state.ledger.plates.map(plate => Int(plate.temperature)).sorted()
}

test "a repeat with no dose set aside doesn't fill a plate or set a deadline, until more comes" {
  var state = lab_with(many("V", 79).map(it => Request { ..it, repeats: 1 }))
  _ = state.apply(at(40, 1, 20), start + 1h)
  _ = state.apply(at(30, 1, 20), start + 2h)
  expect launch_at(edit state, 2h).is_empty()

  if each(true, false) {
    expect launch_at(edit state, wait) == [79] and launch_at(edit state, 1h + wait) == [1]
    expect temperatures(state) == [30, 40] and next_deadline(state, start + 5h, wait) is none
  } else {
    more = Request { ..request("A"), tube: "T2", repeats: 1 }
    _ = state.apply(submitted([more]), start + 3h)
    expect launch_at(edit state, 3h) == [80] and state.ledger.tubes["T-A"].left == 0
  }
}

test "a spoiled repeat gets its dose after those that were waiting" {
  var state = Lab.new()
  _ = state.apply(at(20, 1, 40), start)
  _ = launch_at(edit state, wait)
  _ = state.apply(at(40, 1, 40), start + 5h)
  _ = state.apply(:lost(Loss { plate: 1 }), start + 6h)
  _ = launch_at(edit state, 24h)
  expect temperatures(state) == [20, 40]
}

test "a recall calls off the last repeat queued, and its dose goes to the next in line" {
  var state = Lab.new()
  _ = state.apply(at(20, 1, 60), start)
  _ = launch_at(edit state, wait)
  _ = state.apply(:lost(Loss { plate: 1 }), start + 5h)
  _ = state.apply(at(20, 2, 60), start + 6h)
  _ = state.apply(at(40, 1, 60), start + 7h)
  expect sheets.report(state).contains("\nA,40,needs_sample,")

  _ = state.apply(recalled(1), start + 8h)
  expect next_deadline(state, start + 8h, wait) == start + 5h + wait
  _ = launch_at(edit state, 24h)
  expect temperatures(state) == [20, 20, 40]
}

// The three repeats have the same times in both cases, so those can't say which came last.
test "the last repeat to be asked for goes without, even if the clock was put back" {
  warm = [(at(40, 1, 40), 3h), (at(40, 2, 40), 1h)]
  cold = [(at(20, 1, 40), 2h)]
  is_cold_first = each(true, false)
  var state = Lab.new()
  for (event, elapsed) in if is_cold_first { cold[..] + warm } else { warm[..] + cold } {
    _ = state.apply(event, start + elapsed)
  }

  _ = launch_at(edit state, 24h)
  expect temperatures(state) == if is_cold_first { [20, 40] } else { [40, 40] }
}

test "an old history's plate stands, though it took an earlier repeat's dose" {
  var state = Lab.new()
  _ = state.apply(at(40, 2, 40), start)
  _ = state.apply(at(20, 2, 40), start + 1h)
  repeat = Repeat { well: 1, variant: "A", tube: "T-A" }
  launch = Launch { temperature: 20, pattern: patterns.original, repeats: [repeat] }
  expect state.apply(:launched(launch), start + 1h)
  _ = launch_at(edit state, 24h)
  expect temperatures(state) == [20, 40] and sheets.report(state).count("needs_sample") == 2
}

test "a repeat whose dose an old plate took waits from the arrival of its next one" {
  var state = Lab.new()
  _ = state.apply(at(40, 1, 20), start)
  _ = state.apply(at(20, 1, 20), start + 1h)
  repeat = Repeat { well: 1, variant: "A", tube: "T-A" }
  launch = Launch { temperature: 20, pattern: patterns.original, repeats: [repeat] }
  _ = state.apply(:launched(launch), start + 1h)
  more = Request { ..request("A"), tube: "T2", temperature: 40, repeats: 1 }
  _ = state.apply(submitted([more]), start + 2h)
  expect next_deadline(state, start + 2h, wait) == start + 2h + wait
}

test "a list that empties a tube and brings another starts no new wait, in either order" {
  var state = lab_with([request("A")])
  rows: List<Request> = [correction("A", 0), Request { ..request("A"), tube: "T2" }]
  _ = state.apply(submitted(each(copy rows, rows.reversed())), start + 3h)
  expect launch_at(edit state, wait) == [1, 1, 1]
}

test "a repeat that only got its dose with a new tube waits from that tube's arrival" {
  var state = lab_with([Request { ..request("A"), volume: 20 }])
  _ = state.apply(submitted([Request { ..request("A"), tube: "T2" }]), start + 3h)
  expect launch_at(edit state, wait) == [1] and launch_at(edit state, 3h + wait - 1ms).is_empty()
  expect launch_at(edit state, 3h + wait) == [1, 1]
}

test "a failed full plate is run again at once" {
  var state = lab_with(many("V", 80))
  _ = launch_at(edit state, 0s)
  _ = state.apply(readout(2, failed_signals()), start + 1h)
  expect launch_at(edit state, 1h) == [80]
}

test "a variant's repeats and its retry are spread over rows and columns" {
  var state = lab_with(many("V", each(10, 80)))
  _ = launch_at(edit state, wait)
  _ = state.apply(:lost(Loss { plate: 1 }), start + wait)
  _ = launch_at(edit state, 2 * wait)

  booked = state.ledger.plates.flat_map(plate => copy plate.repeats)
  for _, repeats in booked.group_by(repeat => copy repeat.variant) {
    expect Set.of(repeats.map(it => wells.row(it.well))).size == repeats.size == 4
    expect Set.of(repeats.map(it => wells.column(it.well))).size == 4
    if state.assays.size == 10 { expect repeats.count(it => wells.is_on_edge(it.well)) <= 1 }
  }
}

test "a clock that's put back a year doesn't hold samples for a year" {
  var state = lab_with([request("A")])
  expect launch_at(edit state, 0s - 1m).is_empty() and launch_at(edit state, 0s - 8760h).size == 3
}

test "however far the clock is put back, every repeat has gone within two waits" {
  first = Request { ..request("A"), volume: each(20, 200), repeats: each(1, 2) }
  var state = lab_with([first])
  later = Request { ..request("A"), tube: "T2", repeats: 2 }
  _ = state.apply(submitted([later]), start + 1h * each(0..4))

  put_back_to = 0s - 1h * each(0..10)
  for hours in 0..=8 { _ = launch_at(edit state, put_back_to + 1h * hours) }
  expect state.runs.size == 2
}
