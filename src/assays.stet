// An assay is the test of one variant at one temperature. This follows its repeats.
import ./plates { Temperature }
import ./readings { Percent }
import ./wells { Well }

// A plate has only so many positions to spread an assay's repeats over.
pub type RepeatCount = Int where 1 <= it <= wells.for_samples

pub data AssayKey { variant: Text, temperature: Temperature }

// `plate` is the plate's number.
pub data Measurement { plate: Int, well: Well, activity: Percent }

pub type Assay {
  pub readonly wanted: Size = 0,
  // When each waiting repeat was queued, in the order that they were.
  pub readonly queue: List<Moment> = [],
  // The sample times, which `Lab` explains along with the queue. They're kept, and not worked out
  // from the tubes, since another plate or a correction may have emptied those since.
  pub readonly sample_since: List<Moment> = [],
  pub readonly running: Size = 0,
  pub readonly measurements: List<Measurement> = [],
  pub readonly spoiled: Size = 0,
  pub readonly used_wells: List<Well> = [],
}
  // No repeat is forgotten: each is waiting, on a plate or measured.
  claim @wanted <= @queue.size + @running + @measurements.size

  // Just those that are lacking wait. A recall can leave more measured or running than are wanted.
  claim @queue.size == max(@wanted - @measurements.size - @running, 0)

  // Only a repeat that's waiting has a dose set aside.
  claim @sample_since.size <= @queue.size

pub fn Assay.new() -> Assay { Assay {} }

// Raises the number of good repeats that are wanted. Asking for the same again adds none.
// Returns how many were queued.
pub fn Assay.want(edit self, repeats: RepeatCount, now: Moment) -> Size {
  claim @wanted == max(old @wanted, repeats)
  claim result <= repeats and @queue.size == old @queue.size + result

  if repeats <= @wanted { return 0 }
  lacking = max(repeats - @measurements.size - @running - @queue.size, 0)
  @queue.grow_by(lacking, now)
  @wanted = repeats
  lacking
}

pub spec fn Assay.is_same_but_for_times(self, other: Assay) -> Bool {
  @wanted == other.wanted
    and @queue == other.queue
    and @running == other.running
    and @measurements == other.measurements
    and @spoiled == other.spoiled
    and @used_wells == other.used_wells
}

// Whether no repeat's wait starts later than it did. The last `short` have no dose, and don't
// count.
pub spec fn Assay.keeps_waits(self, before: Assay, short: Int) -> Bool {
  every at in 0..min(before.sample_since.size, @queue.size - max(short, 0)) {
    @queue[at] == before.queue[at]
      and at < @sample_since.size
      and @sample_since[at] <= before.sample_since[at]
  }
}

// Whether the first waiting repeat has gone, and the others have the times that they had.
pub spec fn Assay.has_moved_up(self, before: Assay) -> Bool {
  before.queue.size > 0
    and @queue == before.queue[1..]
    and @sample_since == before.sample_since[min(1, before.sample_since.size)..]
}

// Sets a dose aside for each of the first `count` waiting repeats, and for no others. `arrivals` is
// when those doses came. A repeat that keeps a dose keeps its time, unless this one came earlier.
pub fn Assay.set_aside(edit self, count: Size, arrivals: [Moment], now: Moment) {
  proved require count <= @queue.size
  claim @is_same_but_for_times(old self) and @keeps_waits(old self, @queue.size - count)

  // No repeat that has a dose is said to get it later than now.
  claim @sample_since.size == count
    and every at in (old @sample_since).size..count { @sample_since[at] <= now }

  @sample_since = List.filled_by(count, at => min(@sample_since.get(at) else now, arrivals[at]))
}

// This, `measure` and `spoil` each state their condition twice. The `proved require` rejects a
// release if a caller could break it, but removes no guard. The plain `require` moves the guard
// from the body to the call, where it's checked before anything has changed.
pub fn Assay.start(edit self, well: Well) {
  require not @queue.is_empty()
  proved require not @queue.is_empty()

  _ = @queue.remove(0)
  if not @sample_since.is_empty() { _ = @sample_since.remove(0) }
  @running += 1
  @used_wells.push(well)
}

pub fn Assay.measure(edit self, measurement: Measurement) {
  require @running > 0
  proved require @running > 0

  @running -= 1
  @measurements.push(measurement)
}

// Returns whether the repeat is still needed, and was queued again. It starts a new wait, so that
// one bad well doesn't launch a plate all by itself.
pub fn Assay.spoil(edit self, now: Moment) -> Bool {
  require @running > 0
  proved require @running > 0

  @running -= 1
  @spoiled += 1
  is_needed = @measurements.size + @running < @wanted
  if is_needed { @queue.push(now) }
  is_needed
}

// Puts the repeat that ended on this plate back to running. Returns whether the last waiting repeat
// was called off, which happens if this one was spoiled.
pub fn Assay.recall(edit self, plate: Int) -> Bool {
  @running += 1
  if @measurements.find_where(each => each.plate == plate) is some(at) {
    _ = @measurements.remove(at)
    return false
  }

  @spoiled -= 1
  is_called_off = @queue.pop() is not none
  @sample_since.truncate(@queue.size)
  is_called_off
}

pub data Summary { median: Percent, lowest: Percent, highest: Percent }

// Whether `activity` could be at this position, from 0, if the measurements were put in order.
spec fn has_rank(measurements: [Measurement], activity: Percent, rank: Int) -> Bool {
  measurements.count(each => each.activity < activity) <= rank
    and rank < measurements.count(each => each.activity <= activity)
}

// Whether `mean` is halfway between the others, with a half rounded to the even tenth.
spec fn is_halfway(mean: Percent, low: Percent, high: Percent) -> Bool {
  error = 2 * mean.units - low.units - high.units
  error == 0 or (-1 <= error <= 1 and mean.units % 2 == 0)
}

// The result is the median, so that one stray repeat among three can't move it far.
pub fn Assay.summary(self) -> Summary? {
  claim (result is none) == @measurements.is_empty()

  // The result lies between two of the assay's own measurements.
  claim if result is some(summary) {
    summary.lowest <= summary.median <= summary.highest
      and @measurements.any(each => each.activity == summary.lowest)
      and @measurements.any(each => each.activity == summary.highest)
  }

  // The range leaves out no measurement.
  claim if result is some(summary) {
    every each in @measurements { summary.lowest <= each.activity <= summary.highest }
  }

  // The median is the middle measurement, or is halfway between the middle two.
  claim if result is some(summary) {
    any low in @measurements {
      any high in @measurements {
        has_rank(@measurements, low.activity, (@measurements.size - 1) / 2)
          and has_rank(@measurements, high.activity, @measurements.size / 2)
          and is_halfway(summary.median, low.activity, high.activity)
      }
    }
  }

  // So stray repeats can't carry the result past most of the others.
  claim if result is some(summary) {
    2 * @measurements.count(each => each.activity < summary.median) <= @measurements.size
      and 2 * @measurements.count(each => each.activity > summary.median) <= @measurements.size
  }

  if @measurements.is_empty() { return none }
  sorted = @measurements.map(each => each.activity).sorted()
  last = sorted.size - 1
  proof sorted_rank(@measurements, sorted, last / 2)
  proof sorted_rank(@measurements, sorted, sorted.size / 2)
  median = (sorted[last / 2] + sorted[sorted.size / 2]).div(2, :half_even)
  proof splits_in_half(@measurements, sorted[last / 2], median, sorted[sorted.size / 2])
  Summary { median, lowest: sorted[0], highest: sorted[last] }
}

proof fn sorted_rank(measurements: [Measurement], sorted: [Percent], rank: Int) {
  require is_permutation(sorted, measurements.map(each => each.activity)), 0 <= rank < sorted.size
  require every i in 0..sorted.size {
    every j in 0..i { sorted[j] <= sorted[i] }
  }

  claim has_rank(measurements, sorted[rank], rank)
  claim any each in measurements { each.activity == sorted[rank] }

  activity = sorted[rank]
  prove sorted[rank..].count(it => it < activity) == 0
  prove sorted[..rank + 1].count(it => it <= activity) == rank + 1
}

proof fn splits_in_half(measurements: [Measurement], low: Percent, median: Percent, high: Percent) {
  require has_rank(measurements, low, (measurements.size - 1) / 2), low <= median
  require has_rank(measurements, high, measurements.size / 2), median <= high
  claim 2 * measurements.count(each => each.activity < median) <= measurements.size
  claim 2 * measurements.count(each => each.activity > median) <= measurements.size
}
