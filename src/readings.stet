// Judges a plate's controls, and scales its other wells by them.
import big { Integer }
import ./patterns { Pattern }
import ./wells { Well }

pub type Millionths = Decimal(6)

// What the reader measured in a well, as an absorbance or in a unit that gives larger numbers.
pub type Signal = Millionths where -1_000_000_000 <= it <= 1_000_000_000

// A plate's signals, by well. A well is none if the reader couldn't measure it.
pub type Signals = List<Signal?> where it.size == wells.per_plate

// The blanks' mean is 0 percent, and the references' mean is 100.
pub type Percent = Decimal(1)

const min_signal_to_background = 2

// The least distance from the blanks' mean up to the references'.
const min_window: Signal = 0.01

// Floats get Z′ right to about 1e-15, so they can be trusted this far from the limit.
const z_prime_margin = 1e-9

pub table Fault | message: Str {
  unread        | "a control has no reading"
  weak          | "the references are too weak"
  noisy         | "the controls are too noisy"
}

// The signals of the control wells, in millionths.
type Level = Int where -1_000_000_000_000_000 <= it <= 1_000_000_000_000_000
type Levels = List<Level> where it.size == wells.controls_of_each_kind
data Controls { blanks: Levels, references: Levels }

fn levels_at(signals: Signals, positions: [Well; 8]) -> Levels? {
  claim (result is not none) == every well in positions { signals[well] is not none }
  claim if result is some(levels) {
    levels.sum() == total(signals, positions)
      and every i in 0..8 { levels[i] == level(signals, positions[i]) }
  }

  var levels = List<Level>()
  for well in positions { levels.push((try signals[well]).units) }
  levels
}

fn Controls.of(signals: Signals, pattern: Pattern) -> Controls? {
  Controls {
    blanks: try levels_at(signals, pattern.blanks()),
    references: try levels_at(signals, pattern.references()),
  }
}

fn mean(levels: Levels) -> F64 { F64(levels.sum()) / F64(levels.size) }

fn standard_deviation(levels: Levels) -> F64 {
  center = mean(levels)
  var squares = 0.0
  for level in levels { squares += (F64(level) - center).powi(2) }
  (squares / F64(levels.size - 1)).sqrt()
}

// The usual measure of a screening plate (Zhang, Chung and Oldenburg, 1999). It's 1 if the controls
// have no scatter, and 0 if their bands of three standard deviations touch.
fn Controls.z_prime(self) -> F64 {
  scatter = standard_deviation(@blanks) + standard_deviation(@references)
  1.0 - 3.0 * scatter / (mean(@references) - mean(@blanks))
}

// Returns 56 times the variance, which is a whole number.
fn exact_variance(levels: Levels) -> Integer {
  var squares = Integer.from_int(0)
  for level in levels { squares = squares.add(Integer.from_int(level).pow(2)) }
  squares.mul_int(levels.size).sub(Integer.from_int(levels.sum()).pow(2))
}

// Returns whether Z′ is at least 0.5. The references have to be above the blanks.
fn Controls.is_quiet(self) -> Bool {
  excess = @z_prime() - 0.5
  if excess.abs() > z_prime_margin { return excess > 0.0 }

  // The means have to be six times the two deviations apart. With a window that's eight times
  // their distance, that's 288 (√a + √b)² <= 7 window², and one more squaring leaves no roots.
  a = exact_variance(@blanks).mul_int(288)
  b = exact_variance(@references).mul_int(288)
  rest = Integer.from_int(@references.sum() - @blanks.sum()).pow(2).mul_int(7).sub(a).sub(b)
  rest.sign() >= 0 and a.mul(b).mul_int(4).compare(rest.pow(2)) <= 0
}

fn Controls.fault(self) -> Fault? {
  is_apart = @references.all(reference => @blanks.all(blank => reference > blank))

  // Twice a negative blank is lower still, so it's no bar for the references.
  least = max(min_signal_to_background * @blanks.sum(), 0)
  if not is_apart or @references.sum() < least { return :weak }
  if @references.sum() - @blanks.sum() < min_window.units * @blanks.size { return :weak }
  if @is_quiet() { none } else { :noisy }
}

// The signals are private, so `activity` is the only way for one to reach a result.
pub type Reading { signals: Signals, pub readonly pattern: Pattern }

pub fn Reading.new(take signals: Signals, pattern: Pattern) -> Reading {
  Reading { signals, pattern }
}

Reading is Equal

spec fn level(signals: [Signal?], well: Int) -> Int {
  if signals.get(well) is some(some(signal)) { signal.units } else { 0 }
}

spec fn total(signals: [Signal?], positions: [Well; 8]) -> Int {
  positions.sum(well => level(signals, well))
}

spec fn has_controls(signals: Signals, pattern: Pattern) -> Bool {
  (every well in pattern.blanks() { signals[well] is not none })
    and (every well in pattern.references() { signals[well] is not none })
}

// The references are all above the blanks. Their mean is at least twice the blanks', is at least
// 0.01 above it, and isn't negative.
spec fn is_strong(signals: [Signal?], pattern: Pattern) -> Bool {
  total(signals, pattern.references()) >= 2 * total(signals, pattern.blanks())
    and total(signals, pattern.references()) >= total(signals, pattern.blanks()) + 8 * 10_000
    and total(signals, pattern.references()) >= 0
    and every blank in pattern.blanks() {
      every reference in pattern.references() { level(signals, blank) < level(signals, reference) }
    }
}

// Whether `activity` is 100 × (signal - blanks' mean) / (references' mean - blanks' mean), to the
// nearest tenth. The fraction is multiplied out, so that nothing is rounded here.
spec fn is_scaled(signals: [Signal?], pattern: Pattern, well: Well, activity: Percent) -> Bool {
  window = total(signals, pattern.references()) - total(signals, pattern.blanks())
  exact = 1000 * (8 * level(signals, well) - total(signals, pattern.blanks()))
  window > 0 and -window <= 2 * (activity.units * window - exact) <= window
}

// Returns why the controls failed, or none if they passed.
pub fn Reading.fault(self) -> Fault? {
  claim (result == :unread) == not has_controls(@signals, @pattern)
  claim (result == :weak)
    == (has_controls(@signals, @pattern) and not is_strong(@signals, @pattern))

  // No plate passes on a window that's smaller than its background, on either side of zero.
  claim if result is none {
    background = total(@signals, @pattern.blanks())
    total(@signals, @pattern.references()) - background >= background.abs()
  }

  // Nor does one whose references average less than 0.01 above its blanks.
  claim if result is none {
    total(@signals, @pattern.references()) - total(@signals, @pattern.blanks()) >= 8 * 10_000
  }

  controls = Controls.of(@signals, @pattern) else return :unread
  controls.fault()
}

// Returns none if the controls failed before Z′ was reached.
pub fn Reading.z_prime(self) -> F64? {
  controls = try Controls.of(@signals, @pattern)
  if controls.fault() == :weak { none } else { controls.z_prime() }
}

// Returns a well's activity, or none if that measurement is spoiled.
pub fn Reading.activity(self, well: Well) -> Percent? {
  claim never panics except ["deep recursion"]  // big only recurses on far longer numbers.
  claim (result is not none) == (@fault() is none and @signals[well] is not none)
  claim if result is some(activity) { is_scaled(@signals, @pattern, well, activity) }

  // Whatever the thresholds are, nothing is scaled by a missing, dead or swapped control.
  claim if result is not none {
    every blank in @pattern.blanks() {
      every reference in @pattern.references() {
        @signals[blank] is not none
          and @signals[reference] is not none
          and level(@signals, blank) < level(@signals, reference)
      }
    }
  }

  signal = try @signals[well]
  controls = try Controls.of(@signals, @pattern)
  if controls.fault() is not none { return none }

  // Working with totals in place of means keeps this exact until the one rounding.
  above_blank = signal.units * controls.blanks.size - controls.blanks.sum()
  window = controls.references.sum() - controls.blanks.sum()

  // Each reference is at least a unit above each blank, which keeps the quotient within an Int.
  prove every i in 0..8 { controls.references[i] > controls.blanks[i] }
  prove window >= 8  // That's a unit for each of the eight rows.
  prove -16_000_000_000_000_000 <= above_blank <= 16_000_000_000_000_000
  tenths =
    above_blank.mul_div(1000, window, :half_even) else panic("each reference is above each blank")
  Percent.units(tenths)
}

// The signals as they'd be if the plate were turned round, so that A1 is H12 and A2 is H11.
pub fn turned(signals: Signals) -> Signals {
  claim every well in 0..96 { result[well] == signals[95 - well] }

  signals.reversed()
}

// Returns the pattern that the signals pass on, if there is one. There can't be two, since each
// row's reference has to be its higher control.
pub fn passing_pattern(signals: Signals) -> Pattern? {
  claim if result is some(pattern) { Reading(signals, pattern).fault() is none }
  claim every pattern: Pattern {
    if Reading(signals, pattern).fault() returns fault { fault is not none or result == pattern }
  }

  left = try levels_at(signals, wells.left_controls)
  right = try levels_at(signals, wells.right_controls)
  shown = Pattern { is_reference_left: wells.by_row(row => left[row] > right[row]) }

  // So only this pattern has to be tried.
  prove every pattern: Pattern {
    if is_strong(signals, pattern) { pattern == shown }
  } by {
    strong_shows_pattern(signals, pattern)
  }

  if Reading(signals, shown).fault() is none { shown } else { none }
}

// Readings that pass on a new plate pass on no plate with another pattern, and on none at all once
// they're turned round.
pub proof fn pass_nowhere_else(signals: Signals, number: Int, pattern: Pattern, other: Int) {
  require Reading(signals, patterns.for_new_plate(number)).fault() is none
  claim pattern == patterns.for_new_plate(number) or Reading(signals, pattern).fault() is not none
  claim Reading(turned(signals), patterns.for_new_plate(other)).fault() is not none
  claim Reading(turned(signals), patterns.original).fault() is not none

  own = patterns.for_new_plate(number)
  patterns.new_plates_differ(number, other)
  strong_both_ways(signals, own, patterns.for_new_plate(other))
}

proof fn strong_shows_pattern(signals: Signals, pattern: Pattern) {
  claim if is_strong(signals, pattern) {
    every row in 0..8 {
      left = level(signals, wells.left_controls[row])
      right = level(signals, wells.right_controls[row])
      if pattern.is_reference_left[row] { left > right } else { left < right }
    }
  }
}

proof fn strong_both_ways(signals: Signals, pattern: Pattern, other: Pattern) {
  claim if is_strong(signals, pattern) and is_strong(turned(signals), other) {
    pattern == other.turned()
  }

  // Each way round, the signals show their pattern.
  strong_shows_pattern(signals, pattern)
  strong_shows_pattern(turned(signals), other)
}
