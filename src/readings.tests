import big { Integer }
import random
import ./fixtures { even_signals, failed_signals, good_signals }
import ./patterns { original }

fn activity_of(blank: Signal, reference: Signal, sample: Signal) -> Percent? {
  Reading(even_signals(blank, reference, sample), original).activity(1)
}

test "a sample is scaled between the blanks and the references" {
  expect activity_of(0.1, 1.1, 0.1) == 0 and activity_of(0.1, 1.1, 1.1) == 100
  expect activity_of(0.1, 1.1, 0.6) == 50 and activity_of(0.1, 1.1, 2.6) == 250
  expect activity_of(0.1, 1.1, 0.08) == -2 and activity_of(0, 3, 2) == 66.7
}

test "the reader's gain doesn't change an activity" {
  expect activity_of(1000, 11_000, 6000) == 50 and activity_of(0.001, 0.011, 0.006) == 50
  expect activity_of(0.0001, 0.0011, 0.0006) is none
}

test "the most extreme signals can be scaled" {
  expect activity_of(0, 0.01, 1_000_000_000) == 10_000_000_000_000
  expect activity_of(0, 0.01, -1_000_000_000) == -10_000_000_000_000
  expect activity_of(0, 0.000001, each(1_000_000_000, -1_000_000_000)) is none
  expect activity_of(-1_000_000_000, -999_999_999.999999, 1_000_000_000) is none
  expect activity_of(-1_000_000_000, 1_000_000_000, 0) == 50
}

test "a well with no reading is spoiled by itself" {
  var signals = good_signals()
  signals[1] = none
  reading = Reading(signals, original)
  expect reading.fault() is none and reading.activity(1) is none and reading.activity(2) == 50
}

test "any control with no reading spoils the plate" {
  well = each(wells.all().filter(it => wells.is_control(it)))
  var signals = good_signals()
  signals[well] = none
  expect Reading(signals, original).fault() == :unread
    and Reading(signals, original).activity(1) is none
}

test "dead, swapped and faint references spoil the plate" {
  signals = each(
    failed_signals(),
    even_signals(0, 0, 0),
    even_signals(1.1, 0.1, 0.6),
    even_signals(-1, -1.5, 0),
    even_signals(0.1, 0.199999, 0.15),
  )
  expect Reading(signals, original).fault() == :weak
    and Reading(signals, original).activity(1) is none
  expect activity_of(0.1, 0.2, 0.15) == 50
}

test "dead references spoil the plate when the reader's zero has drifted, too" {
  reading = Reading(even_signals(-0.05, -0.049, 0.6), original)
  expect reading.fault() == :weak and reading.activity(1) is none
  expect activity_of(-0.05, 0.95, 0.45) == 50
}

test "dead references spoil the plate when the blanks read zero, and 0.01 above them is enough" {
  reading = Reading(even_signals(0, 0.001, 0.6), original)
  expect reading.fault() == :weak and reading.z_prime() is none and reading.activity(1) is none
  expect activity_of(0, 0.01, 0.006) == 60
}

test "the limit of 0.01 is on the means, to the last millionth of any one control" {
  blank: Signal = each(-0.005, 0, 0.007)
  var signals = even_signals(blank, blank + 0.01, 0.6)
  signals[original.references()[0]] = blank + 0.009
  signals[original.references()[1]] = blank + 0.011
  expect Reading(signals, original).fault() is none

  if each(true, false) {
    signals[original.blanks()[each(0..8)]] = blank + 0.000001
  } else {
    signals[original.references()[each(2..8)]] = blank + 0.009999
  }

  expect Reading(signals, original).fault() == :weak
    and Reading(signals, original).z_prime() is none
}

// Moves half of one kind of control up and half down, which gives a deviation of by × √(8/7).
fn scattered(positions: [Well; 8], center: Signal, by: Signal) -> Reading {
  var signals = good_signals()
  for i, well in positions {
    signals[well] = if i % 2 == 0 { center + by } else { center - by }
  }

  Reading(signals, original)
}

test "scatter in either kind of control spoils the plate once Z′ is below 0.5" {
  (positions, center) = each((original.blanks(), Signal(0.1)), (original.references(), Signal(1.1)))
  passed = scattered(positions, center, 0.155)
  expect passed.z_prime()?.to_fixed(3) == "0.503" and passed.activity(1) == 50

  failed = scattered(positions, center, 0.157)
  expect failed.z_prime()?.to_fixed(3) == "0.496" and failed.fault() == :noisy
  expect failed.activity(1) is none
}

// What follows is a plain version of README.md's pass rule and scaling. It decides with
// whole numbers of any size, so it has no rounding error to allow for.
fn levels_of(signals: Signals, pattern: Pattern, role: patterns.Role) -> List<Int> {
  wells.all().filter(well => pattern.role(well) == role).filter_map(well => signals[well]?.units)
}

// Returns 56 times the variance of eight levels, which is the sum of their squared differences.
fn spread(levels: [Int]) -> Integer {
  var squares = Integer.from_int(0)
  for i, level in levels {
    for other in levels[..i] {
      squares = squares.add(Integer.from_int(level - other).pow(2))
    }
  }

  squares
}

// Z′ is at least 0.5 if the means are six times the two deviations apart. In totals that's
// √a + √b <= √c, which is squared twice to get rid of the roots.
fn is_quiet(blanks: [Int], references: [Int]) -> Bool {
  a = spread(blanks).mul_int(48 * 48)
  b = spread(references).mul_int(48 * 48)
  c = Integer.from_int(references.sum() - blanks.sum()).pow(2).mul_int(56)
  rest = c.sub(a).sub(b)
  rest.sign() >= 0 and a.mul(b).mul_int(4).compare(rest.pow(2)) <= 0
}

fn plain_z_prime(signals: Signals, pattern: Pattern) -> F64 {
  (blanks, references) =
    (levels_of(signals, pattern, :blank), levels_of(signals, pattern, :reference))
  deviations = [blanks, references].map(levels => {
    ((spread(levels).to_float() else panic("it's far below 1e308")) / 56.0).sqrt()
  })

  1.0 - 3.0 * (deviations[0] + deviations[1]) / (F64(references.sum() - blanks.sum()) / 8.0)
}

fn plain_fault(signals: Signals, pattern: Pattern) -> Fault? {
  blanks = levels_of(signals, pattern, :blank).sorted()
  references = levels_of(signals, pattern, :reference).sorted()
  if blanks.size < 8 or references.size < 8 { return :unread }
  if references[0] <= blanks[7] or references.sum() < 2 * blanks.sum() { return :weak }
  if references.sum() < 0 or (references.sum() - blanks.sum()) / 8 < 10_000 { return :weak }
  if is_quiet(blanks, references) { none } else { :noisy }
}

fn plain_activity(signals: Signals, pattern: Pattern, well: Well) -> Percent? {
  if plain_fault(signals, pattern) is not none { return none }
  signal = try signals[well]
  above = levels_of(signals, pattern, :blank).sum(blank => signal.units - blank)
  window = levels_of(signals, pattern, :reference).sum() - levels_of(signals, pattern, :blank).sum()
  tenths = Integer.from_int(above).mul_int(1000).div_rounded(Integer.from_int(window), :half_even)
  Percent.units(tenths?.to_int() else panic("the window isn't empty"))
}

// Every well reads differently, on a scale from a few millionths to hundreds of millions. Each kind
// of control has its own scatter, which is skewed so that its mean and its median differ.
fn uneven_signals(edit rng: random.Rng, pattern: Pattern) -> Signals {
  window = (1 + rng.below(9)) * 10.pow(1 + rng.below(13))
  blank = window * (rng.below(200) - 70) / 100
  blank_scatter = 1 + window * rng.below(60) / 100
  reference_scatter = 1 + window * rng.below(60) / 100

  var signals = List<Signal?>()
  for well in wells.all() {
    level = match pattern.role(well) {
      :blank => blank + rng.below(1 + rng.below(blank_scatter))
      :reference => blank + window - rng.below(1 + rng.below(reference_scatter))
      :sample => blank - window + rng.below(4 * window)
    }

    signals.push(if rng.below(150) == 0 { none } else { Signal(Millionths.units(level)) })
  }

  signals
}

fn expect_plain_answers(signals: Signals, pattern: Pattern) {
  reading = Reading(signals, pattern)
  expect reading.fault() == plain_fault(signals, pattern)
  if reading.z_prime() is some(shown) {
    expect (shown - plain_z_prime(signals, pattern)).abs() < 1e-9
  }

  for well in wells.all() {
    expect reading.activity(well) == plain_activity(signals, pattern, well)
  }
}

test "uneven plates are judged and scaled as the plain version does" (seed: u32, pattern: Pattern) {
  var rng = random.new(seed)
  expect_plain_answers(uneven_signals(edit rng, pattern), pattern)
}

test "so are plates with any signals at all" (drawn: [Signal; 96], pattern: Pattern) {
  expect_plain_answers(drawn.map(signal => some(signal)), pattern)
}

test "a thousand uneven plates get the plain verdict, and every verdict is common" {
  var rng = random.new(1), verdicts = List<Fault?>()
  for _ in 0..1000 {
    pattern = Pattern { is_reference_left: wells.by_row(_ => rng.below(2) == 0) }
    signals = uneven_signals(edit rng, pattern)
    verdicts.push(Reading(signals, pattern).fault())
    expect verdicts.last() == some(plain_fault(signals, pattern))
  }

  expect verdicts.count(it => it is none) >= 50
  for fault in Fault.all { expect verdicts.count(it => it == fault) >= 50 }
}

// The blanks' deviation is two steps, and the references' is two of theirs. So Z′ is exactly 0.5
// when the means are twelve of each apart.
fn expect_exact_limit(blank_step: Int, reference_step: Int) {
  limit = 12 * (blank_step + reference_step)
  for gap in [limit + 1, limit, limit - 1] {
    var signals = good_signals()
    for i, steps in [3, -3, 2, -2, 1, -1, 0, 0] {
      signals[original.blanks()[i]] = Signal(Millionths.units(steps * blank_step))
      signals[original.references()[i]] = Signal(Millionths.units(gap + steps * reference_step))
    }

    verdict: Fault? = if gap < 10_000 { :weak } else if gap >= limit { none } else { :noisy }
    expect plain_fault(signals, original) == verdict
      and Reading(signals, original).fault() == verdict
  }
}

test "a Z′ of exactly 0.5 passes, and a millionth less of window fails" (a: u32, b: u32) {
  expect_exact_limit(1 + Int(a), b)
  expect_exact_limit(1000 + Int(a), b)  // This one's window is never too small.
}

test "rounding doesn't move a plate across the limit" {
  expect_exact_limit(333_893_163, 0)  // Floats put this one just below 0.5.
  expect_exact_limit(37_000_000_000_001, 29_000_000_000_003)
}

test "a reference that reads like a blank spoils the plate, wherever it is" {
  var signals = good_signals()
  signals[original.references()[each(0..8)]] = 0.1
  expect Reading(signals, original).fault() == :weak
}

test "an activity that's halfway between two tenths goes to the even one" {
  expect activity_of(0, 1, 0.0005) == 0 and activity_of(0, 1, 0.0015) == 0.2
  expect activity_of(0, 1, -0.0015) == -0.2
}
