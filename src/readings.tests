import ./fixtures { even_signals, failed_signals, good_signals }

fn activity_of(blank: Signal, reference: Signal, sample: Signal) -> Percent? {
  Reading(even_signals(blank, reference, sample)).activity(1)
}

test "a sample is scaled between the blanks and the references" {
  expect activity_of(0.1, 1.1, 0.1) == 0 and activity_of(0.1, 1.1, 1.1) == 100
  expect activity_of(0.1, 1.1, 0.6) == 50 and activity_of(0.1, 1.1, 2.6) == 250
  expect activity_of(0.1, 1.1, 0.08) == -2 and activity_of(0, 3, 2) == 66.7
}

test "the reader's gain doesn't change an activity" {
  expect activity_of(1000, 11_000, 6000) == 50 and activity_of(0.0001, 0.0011, 0.0006) == 50
}

test "the most extreme signals can be scaled" {
  expect activity_of(-1_000_000_000, -999_999_999.999999, 1_000_000_000) == 200_000_000_000_000_000
  expect activity_of(-1_000_000_000, 1_000_000_000, 0) == 50
}

test "a well with no reading is spoiled by itself" {
  var signals = good_signals()
  signals[1] = none
  reading = Reading(signals)
  expect reading.fault() is none and reading.activity(1) is none and reading.activity(2) == 50
}

test "any control with no reading spoils the plate" {
  well = each(wells.all().filter(it => wells.role(it) != :sample))
  var signals = good_signals()
  signals[well] = none
  expect Reading(signals).fault() == :unread and Reading(signals).activity(1) is none
}

test "dead, swapped and faint references spoil the plate" {
  signals = each(
    failed_signals(),
    even_signals(0, 0, 0),
    even_signals(1.1, 0.1, 0.6),
    even_signals(-1, -1.5, 0),
    even_signals(0.1, 0.199999, 0.15),
  )
  expect Reading(signals).fault() == :weak and Reading(signals).activity(1) is none
  expect activity_of(0.1, 0.2, 0.15) == 50
}

// Moves half of one kind of control up and half down, which gives a deviation of by × √(8/7).
fn scattered(positions: [Well; 8], center: Signal, by: Signal) -> Reading {
  var signals = good_signals()
  for i, well in positions {
    signals[well] = if i % 2 == 0 { center + by } else { center - by }
  }

  Reading(signals)
}

test "scatter in either kind of control spoils the plate once Z′ is below 0.5" {
  (positions, center) = each((wells.blanks, Signal(0.1)), (wells.references, Signal(1.1)))
  passed = scattered(positions, center, 0.155)
  expect passed.z_prime()?.to_fixed(3) == "0.503" and passed.activity(1) == 50

  failed = scattered(positions, center, 0.157)
  expect failed.z_prime()?.to_fixed(3) == "0.496" and failed.fault() == :noisy
  expect failed.activity(1) is none
}
