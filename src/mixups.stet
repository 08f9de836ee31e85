// Finds the plate that readings may belong to, if they don't fit the one that they were sent for.
import ./plates { Plate }
import ./readings { Signals }

// `is_turned` is set if the readings only fit that plate when they're turned round.
pub data Fit { plate: Int, is_turned: Bool }

pub spec fn passes_on(signals: Signals, plate: Plate) -> Bool {
  readings.passing_pattern(signals) == plate.pattern
}

pub spec fn fits(signals: Signals, plate: Plate) -> Bool {
  passes_on(signals, plate) or passes_on(readings.turned(signals), plate)
}

pub spec fn is_mixed_up(signals: Signals, launched: [Plate], number: Int) -> Bool {
  1 <= number <= launched.size
    and not passes_on(signals, launched[number - 1])
    and any plate in launched { fits(signals, plate) }
}

spec fn is_as_near(plate: Int, other: Int, number: Int) -> Bool {
  (plate - number).abs() < (other - number).abs()
    or ((plate - number).abs() == (other - number).abs() and plate <= other)
}

// Returns none if the signals pass on the plate with this number, or fit no plate at all.
pub fn find(signals: Signals, launched: [Plate], number: Int) -> Fit? {
  require 1 <= number <= launched.size
  claim (result is not none) == is_mixed_up(signals, launched, number)
  claim if result is some(fit) {
    1 <= fit.plate <= launched.size
      and fits(signals, launched[fit.plate - 1])
      and fit.is_turned == not passes_on(signals, launched[fit.plate - 1])
  }

  // It's the nearest in number that they fit, and then the lower.
  claim if result is some(fit) {
    every index, plate in launched {
      if fits(signals, plate) { is_as_near(fit.plate, index + 1, number) }
    }
  }

  straight = readings.passing_pattern(signals)
  if straight == launched[number - 1].pattern { return none }
  turned = readings.passing_pattern(readings.turned(signals))

  // Most plates that fail end here, so a long history isn't searched for each one as it's loaded.
  if straight is none and turned is none { return none }

  var nearest: Fit? = none
  for index, plate in launched {
    invariant every earlier in 0..index {
      if launched[earlier].pattern == straight or launched[earlier].pattern == turned {
        nearest is some(fit) and is_as_near(fit.plate, earlier + 1, number)
      }
    }

    invariant if nearest is some(fit) { fit.plate <= index }

    if plate.pattern != straight and plate.pattern != turned { continue }
    if nearest is some(fit) and (fit.plate - number).abs() <= (index + 1 - number).abs() {
      continue
    }

    nearest = Fit { plate: index + 1, is_turned: plate.pattern != straight }
  }

  nearest
}
