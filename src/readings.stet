// Judges a plate's controls, and scales its other wells by them.
import ./wells { Well }

pub type Millionths = Decimal(6)

// What the reader measured in a well, in whatever unit it uses.
pub type Signal = Millionths where -1_000_000_000 <= it <= 1_000_000_000

// A plate's signals, by well. A well is none if the reader couldn't measure it.
pub type Signals = List<Signal?> where it.size == wells.per_plate

// The blanks' mean is 0 percent, and the references' mean is 100.
pub type Percent = Decimal(1)

const min_signal_to_background = 2
const min_z_prime = 0.5

pub table Fault | message: Str {
  unread        | "a control has no reading"
  weak          | "the references are too weak"
  noisy         | "the controls are too noisy"
}

// The signals of the control wells, in millionths.
type Level = Int where -1_000_000_000_000_000 <= it <= 1_000_000_000_000_000
type Levels = List<Level> where it.size == wells.controls_of_each_kind
data Controls { blanks: Levels, references: Levels }

fn levels_at(signals: Signals, positions: [Well; 8]) -> Levels? {
  var levels = List<Level>()
  for well in positions { levels.push((try signals[well]).units) }
  levels
}

fn Controls.of(signals: Signals) -> Controls? {
  Controls {
    blanks: try levels_at(signals, wells.blanks),
    references: try levels_at(signals, wells.references),
  }
}

fn mean(levels: Levels) -> F64 { F64(levels.sum()) / F64(levels.size) }

fn standard_deviation(levels: Levels) -> F64 {
  center = mean(levels)
  var squares = 0.0
  for level in levels { squares += (F64(level) - center).powi(2) }
  (squares / F64(levels.size - 1)).sqrt()
}

// The usual measure of a screening plate (Zhang, Chung and Oldenburg, 1999). It's 1 if the controls
// have no scatter, and 0 if their bands of three standard deviations touch.
fn Controls.z_prime(self) -> F64 {
  scatter = standard_deviation(@blanks) + standard_deviation(@references)
  1.0 - 3.0 * scatter / (mean(@references) - mean(@blanks))
}

fn Controls.fault(self) -> Fault? {
  is_apart = @references.all(reference => @blanks.all(blank => reference > blank))
  if not is_apart or @references.sum() < min_signal_to_background * @blanks.sum() { return :weak }
  if @z_prime() >= min_z_prime { none } else { :noisy }
}

// The signals are private, so `activity` is the only way for one to reach a result.
pub type Reading { signals: Signals }

pub fn Reading.new(take signals: Signals) -> Reading { Reading { signals } }

Reading is Equal

// Returns why the controls failed, or none if they passed.
pub fn Reading.fault(self) -> Fault? {
  controls = Controls.of(@signals) else return :unread
  controls.fault()
}

// Returns none if the controls failed before Z′ was reached.
pub fn Reading.z_prime(self) -> F64? {
  controls = try Controls.of(@signals)
  if controls.fault() == :weak { none } else { controls.z_prime() }
}

spec fn level(signals: [Signal?], well: Int) -> Int {
  if signals.get(well) is some(some(signal)) { signal.units } else { 0 }
}

// Returns a well's activity, or none if that measurement is spoiled.
pub fn Reading.activity(self, well: Well) -> Percent? {
  claim (result is not none) == (@fault() is none and @signals[well] is not none)

  // Whatever the thresholds are, nothing is scaled by a missing, dead or swapped control.
  claim if result is not none {
    every blank in wells.blanks {
      every reference in wells.references {
        @signals[blank] is not none
          and @signals[reference] is not none
          and level(@signals, blank) < level(@signals, reference)
      }
    }
  }

  signal = try @signals[well]
  controls = try Controls.of(@signals)
  if controls.fault() is not none { return none }

  // Working with totals in place of means keeps this exact until the one rounding.
  above_blank = signal.units * controls.blanks.size - controls.blanks.sum()
  window = controls.references.sum() - controls.blanks.sum()
  tenths =
    above_blank.mul_div(1000, window, :half_even) else panic("each reference is above each blank")
  Percent.units(tenths)
}
