import ./fixtures { failed_signals, good_signals }
import ./patterns { Pattern, for_new_plate, original }
import ./readings { Reading }
import ./wells

fn plates_with(layouts: [Pattern]) -> List<Plate> {
  layouts.map(pattern => Plate.of(30, pattern, []) else panic("the plate is valid"))
}

// Two plates of an old history, and then new ones up to P00200.
fn launched() -> List<Plate> {
  plates_with(List.filled_by(200, i => if i < 2 { original } else { for_new_plate(i + 1) }))
}

test "a new plate's readings are taken for no other of 64, nor turned round for any" {
  all = launched()
  own = each(3..86)
  signals = good_signals(all[own - 1].pattern)
  expect find(signals, all, own) is none
  expect find(readings.turned(signals), all, own) == Fit { plate: own, is_turned: true }
  for number in 1..own + 64 {
    expect number == own or find(signals, all, number)?.is_turned == false
    expect find(readings.turned(signals), all, number)?.is_turned == true
  }
}

test "the nearest plate is named, and then the lower" {
  (a, b) = (for_new_plate(1), for_new_plate(2))
  all = plates_with([a, b, b, b, a, b, a])
  expect [2, 3, 4, 6].map(number => find(good_signals(a), all, number)?.plate else 0)
    == [1, 1, 5, 5]
}

test "an old plate fits both ways, so it isn't said to be turned round" {
  expect find(good_signals(original), launched(), 9) == Fit { plate: 2, is_turned: false }
  expect find(readings.turned(good_signals(original)), launched(), 1) is none
}

test "readings fit no plate if they're weak, lack a control or have a pattern that's yet to come" {
  var unread = good_signals(for_new_plate(4))
  unread[95] = none
  signals = each(failed_signals(for_new_plate(4)), copy unread, good_signals(for_new_plate(6)))
  expect find(signals, launched()[..5], 3) is none
}

// Judges the signals on every plate, both ways round, where `find` only compares their patterns.
fn plain_fit(signals: Signals, all: [Plate], number: Int) -> Fit? {
  turned = wells.all().map(well => signals[(7 - well / 12) * 12 + 11 - well % 12])
  if Reading(signals, all[number - 1].pattern).fault() is none { return none }
  for distance in 0..all.size {
    for plate in [number - distance, number + distance] {
      pattern = all.get(plate - 1)?.pattern else continue
      if Reading(signals, pattern).fault() is none { return Fit { plate, is_turned: false } }
      if Reading(turned, pattern).fault() is none { return Fit { plate, is_turned: true } }
    }
  }

  none
}

type Choice = Int where 0 <= it < 5

test "the search agrees with trying every plate" (
  choices: [Choice; 7],
  shown: Choice,
  drift: [u8; 8],
) {
  (a, b) = (for_new_plate(1), for_new_plate(40))
  pool = [original, a, a.turned(), b, b.turned()]
  all = plates_with(choices.map(choice => pool[choice]))

  // The references drift by up to 0.765, so some of these are too noisy.
  var signals = good_signals(pool[shown])
  for row, well in pool[shown].references() {
    signals[well] = readings.Signal(readings.Millionths.units(1_100_000 - 3000 * Int(drift[row])))
  }

  for number in 1..=all.size {
    expect find(signals, all, number) == plain_fit(signals, all, number)
  }
}
