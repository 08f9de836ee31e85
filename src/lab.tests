import ./events { Loss }
import ./fixtures {
  correction, failed_signals, good_signals, readout, recalled, request, start, submitted,
}
import ./patterns { Pattern, original }
import ./plates { Temperature }

fn launched(temperature: Temperature, variants: [Str], pattern: Pattern = original) -> Event {
  var repeats = List<Repeat>()
  for i, variant in variants {
    repeats.push(Repeat { well: 1 + i, variant, tube: "T-{variant}" })
  }

  :launched(Launch { temperature, pattern, repeats })
}

fn Lab.assay(self, variant: Str) -> Assay { @assays[AssayKey { variant, temperature: 30 }] }

// A is in well 1 of the plate, and B is in well 2.
fn lab_with_one_plate() -> Lab {
  var lab = Lab.new()
  expect lab.apply(submitted([request("A"), request("B")]), start)
  expect lab.apply(launched(30, ["A", "B"]), start)
  lab
}

test "a plate that passes gives measurements, and only its unread wells are queued again" {
  var lab = lab_with_one_plate(), signals = good_signals()
  signals[2] = none
  expect lab.apply(readout(1, signals), start + 1h)
  expect lab.assay("A").measurements == [Measurement { plate: 1, well: 1, activity: 50 }]
  expect lab.assay("A").queue == [start, start]
  expect lab.assay("B").measurements.is_empty()
  expect lab.assay("B").queue == [start, start, start + 1h]
}

test "a plate's readings are judged and scaled by its own pattern" (pattern: Pattern) {
  var lab = Lab.new()
  expect lab.apply(submitted([request("A")]), start)
  expect lab.apply(launched(30, ["A"], pattern), start)
  expect lab.apply(readout(1, good_signals(pattern)), start)
  expect lab.assay("A").measurements == [Measurement { plate: 1, well: 1, activity: 50 }]
}

test "all of a failed or lost plate is queued again, and its sample stays spent" {
  var lab = lab_with_one_plate()
  expect lab.apply(each(readout(1, failed_signals()), Event.lost(Loss { plate: 1 })), start)
  for variant in ["A", "B"] {
    expect lab.assay(variant).measurements.is_empty() and lab.assay(variant).queue.size == 3
    expect lab.doses_left(variant) == 9
  }
}

test "a plate is settled once" {
  var lab = lab_with_one_plate()
  expect lab.apply(readout(1, failed_signals()), start)
  expect not lab.apply(readout(1, failed_signals()), start)
  expect lab.apply(readout(1, good_signals()), start) fails :already_settled(1)
  expect lab.apply(:lost(Loss { plate: 1 }), start) fails :already_settled(1)
  expect lab.apply(readout(each(0, 2), good_signals()), start) fails :unknown_plate(_)
  expect lab.assay("A").queue.size == 3
}

test "readings that failed are nothing new, though a later plate fits them" {
  var lab = lab_with_one_plate()
  later = patterns.for_new_plate(2)
  expect lab.apply(readout(1, good_signals(later)), start) and lab.assay("A").spoiled == 1
  expect lab.apply(launched(30, ["A"], later), start)
  expect not lab.apply(readout(1, good_signals(later)), start)
  expect lab.apply(readout(1, good_signals(later.turned())), start) fails :already_settled(1)
}

test "a request that's sent again adds no sample and no repeats" {
  var lab = lab_with_one_plate()
  expect not lab.apply(submitted([request("A"), request("A")]), start)
  expect lab.doses_left("A") == 9 and lab.assay("A").queue.size == 2
}

test "a new tube adds sample, and a higher count or a new temperature adds repeats" {
  var lab = lab_with_one_plate()
  expect lab.apply(submitted([Request { ..request("A"), tube: "T2", volume: 39 }]), start)
  expect lab.doses_left("A") == 10 and lab.assay("A").queue.size == 2

  expect lab.apply(submitted([Request { ..request("A"), repeats: 5 }]), start)
  expect lab.apply(submitted([Request { ..request("A"), temperature: 40 }]), start)
  expect lab.doses_left("A") == 10 and lab.assay("A").queue.size == 4 and lab.assays.size == 3
}

test "a disagreement about a tube refuses the whole submission" {
  var lab = lab_with_one_plate()
  wrong = each(
    Request { ..request("A"), volume: 500 },
    Request { ..request("A"), variant: "B" },
    Request { ..request("C"), volume: 500 },
  )
  expect lab.apply(submitted([request("C"), wrong]), start) fails :tube_differs(_, _, 200)
  expect lab.doses_left("C") == 0 and lab.assays.size == 2
}

test "a correction replaces a tube's volume, up or down, and is nothing new the second time" {
  var lab = lab_with_one_plate()
  for (volume, doses) in [(2000, 99), (20, 0), (59, 1), (200, 9)] {
    fix = submitted([correction("A", volume)])
    expect lab.apply(fix, start + 1h)
    once = copy lab
    expect not lab.apply(fix, start + 2h) and lab == once
    expect lab.ledger.tubes["T-A"]
      == Tube { variant: "A", volume, left: volume - 20, arrived: start }
    expect lab.doses_left("A") == doses and lab.doses_left("B") == 9
    expect lab.doses_short(request("A").assay()) == max(2 - doses, 0)
  }
}

test "after a correction, an ordinary request has to give the corrected volume" {
  var lab = lab_with_one_plate()
  expect lab.apply(submitted([correction("A", 80)]), start)
  expect lab.apply(submitted([request("A")]), start) fails :tube_differs("T-A", "A", 80)
  expect not lab.apply(submitted([Request { ..request("A"), volume: 80 }]), start)
}

test "one correction among a tube's requests is enough, and all of their repeats count" {
  var lab = lab_with_one_plate()
  requests = [
    Request { ..correction("A", 80), repeats: 4 },
    Request { ..request("A"), volume: 80, temperature: 40 },
  ]
  expect lab.apply(submitted(each(copy requests[..], requests.reversed())), start)
  expect lab.doses_left("A") == 3 and lab.assay("A").wanted == 4 and lab.assays.size == 3
}

test "a correction that can't be made refuses the whole submission, and names its tube" {
  var lab = lab_with_one_plate()
  before = copy lab
  wrong: List<Request> = each(
    [correction("C", 200)],
    [request("C"), correction("C", 200)],
    [Request { ..correction("A", 200), variant: "B" }],
    [correction("A", 19)],
    [correction("A", 80), correction("A", 100)],
    [correction("A", 80), request("A")],
    [request("A"), correction("A", 80)],
    [Request { ..request("A"), variant: "B", volume: 80 }, correction("A", 80)],
    [Request { ..request("A"), volume: 80 }],
  )
  _ = lab.apply(submitted([correction("B", 40)][..] + wrong), start) catch e {
    expect e.message().starts_with("tube {wrong[0].tube} ") and lab == before
    return
  }

  panic("it was accepted")
}

test "a tube can't be corrected to less than was booked, whatever became of the plate" {
  var lab = lab_with_one_plate()
  endings = [Event.lost(Loss { plate: 1 }), recalled(1)]
  for event in endings.first_items(each(0..3)) { expect lab.apply(event, start) }
  expect lab.apply(submitted([correction("A", 19)]), start) fails :less_than_spent("T-A", 20)
  expect lab.apply(submitted([correction("A", 20)]), start)
  expect lab.apply(launched(30, ["A"]), start) fails :not_enough_sample
}

test "a plate that breaks a rule isn't launched" {
  var lab = Lab.new()
  requests = [Request { ..request("A"), repeats: 1 }, Request { ..request("B"), volume: 19 }]
  expect lab.apply(submitted(requests), start)
  expect lab.apply(launched(30, ["A", "A"]), start) fails :invalid_layout
  expect lab.apply(launched(40, ["A"]), start) fails :not_asked_for
  expect lab.apply(launched(30, ["A", "B"]), start) fails :not_enough_sample
  expect lab.apply(launched(30, ["A"]), start)
  expect lab.apply(launched(30, ["A"]), start) fails :not_asked_for
}

test "a recall puts a plate's wells back to running, however it ended, and its sample stays spent" {
  var lab = lab_with_one_plate(), half_read = good_signals()
  half_read[2] = none
  out = copy lab
  ending = each(readout(1, half_read), readout(1, failed_signals()), Event.lost(Loss { plate: 1 }))
  for _ in 0..2 {
    expect lab.apply(ending, start + 1h) and lab.apply(recalled(1), start + 2h)
    expect lab.runs == out.runs and lab.ledger.tubes == out.ledger.tubes
    for variant in ["A", "B"] {
      assay = lab.assay(variant)
      expect assay.measurements.is_empty() and assay.spoiled == 0 and assay.running == 1
      expect assay.queue == [start, start]
    }
  }
}

test "a plate that's out has nothing to recall, and one that wasn't launched is refused" {
  var lab = lab_with_one_plate()
  expect not lab.apply(recalled(1), start) and lab.assay("A").running == 1
  expect lab.apply(recalled(each(0, 2)), start) fails :unknown_plate(_)
}

test "a retry that was launched stays after a recall, and only what's lacking is queued" {
  var lab = Lab.new()
  asking = [1, 2, 3].map(repeats => submitted([Request { ..request("A"), repeats }]))
  for event in [
    asking[0],
    launched(30, ["A"]),
    :lost(Loss { plate: 1 }),
    launched(30, ["A"]),
    recalled(1),
  ] {
    expect lab.apply(event, start)
  }

  expect lab.assay("A").running == 2
  if each(true, false) {
    expect lab.apply(:lost(Loss { plate: 1 }), start) and lab.assay("A").queue.is_empty()
    expect lab.apply(:lost(Loss { plate: 2 }), start) and lab.assay("A").queue.size == 1
  } else {
    expect lab.apply(asking[1], start) and lab.assay("A").queue.is_empty()
    expect lab.apply(asking[2], start) and lab.assay("A").queue.size == 1
  }
}
