// Each variant's waiting repeats, at all temperatures, in the order that they were queued. Its
// doses are set aside for those at the front. The order is kept, and not worked out from the times,
// since the clock may have been put back. `Lab` explains how this goes with each assay's queue.
import ./assays { AssayKey, RepeatCount }
import ./plates { Temperature }

// Repeats that were queued together, and are still waiting.
pub data Batch { temperature: Temperature, queued: Moment, repeats: RepeatCount }

pub type Waitlists { by_variant: Map<Text, List<Batch>> }

pub fn Waitlists.new() -> Waitlists { Waitlists { by_variant: Map() } }

pub fn Waitlists.of(self, variant: Str) -> [Batch] { @by_variant.get(variant) else return [] }

// The temperatures at which the variant has a repeat waiting.
pub fn Waitlists.temperatures(self, variant: Str) -> List<Temperature> {
  claim every temperature: Temperature {
    result.has(temperature) or waiting_at(@of(variant), temperature) == 0
  }

  var found = List<Temperature>()
  for batch in @of(variant) { found.push_unique(batch.temperature) }
  found
}

pub spec fn waiting_at(batches: [Batch], temperature: Temperature) -> Int {
  batches.sum(batch => if batch.temperature == temperature { batch.repeats } else { 0 })
}

pub spec fn Waitlists.waiting(self, key: AssayKey) -> Int {
  waiting_at(@of(key.variant), key.temperature)
}

// How many repeats at this temperature go without, if the doses are handed out from the front.
pub spec fn unserved_at(batches: [Batch], temperature: Temperature, doses: Int) -> Int {
  claim 0 <= result <= waiting_at(batches, temperature)
  claim doses > 0 or result == waiting_at(batches, temperature)

  first = batches.first() else return 0
  own = if first.temperature == temperature { first.repeats } else { 0 }
  max(own - max(doses, 0), 0) + unserved_at(batches[1..], temperature, doses - first.repeats)
}

// How many of the assay's waiting repeats go without, if its variant has this many doses.
pub fn Waitlists.unserved(self, key: AssayKey, doses: Int) -> Size {
  claim result == unserved_at(@of(key.variant), key.temperature, doses)

  batches = @of(key.variant)
  var left = doses, unserved = 0
  for at, batch in batches {
    invariant unserved + unserved_at(batches[at..], key.temperature, left)
      == unserved_at(batches, key.temperature, doses)

    if batch.temperature == key.temperature { unserved += max(batch.repeats - max(left, 0), 0) }
    left -= batch.repeats
  }

  unserved
}

// Adds repeats at the back, but ahead of any that were queued at this moment for a warmer plate.
pub fn Waitlists.join(edit self, key: AssayKey, repeats: RepeatCount, now: Moment) {
  claim every other: AssayKey {
    @waiting(other) == (old self).waiting(other) + if other == key { repeats } else { 0 }
  }

  claim every variant: Text {
    variant == key.variant or @of(variant) == (old self).of(variant)
  }

  // No repeat that was queued at another moment loses its place.
  claim every variant: Text {
    every at, batch in (old self).of(variant) {
      batch.queued == now or (old self).of(variant)[..at + 1].is_prefix_of(@of(variant))
    }
  }

  edit batches = @by_variant.get_or_insert(key.variant, [])
  ahead = batches.find_last_where(it => it.queued != now or it.temperature <= key.temperature)
  at = if ahead is some(last) { last + 1 } else { 0 }
  batches.insert(at, Batch { temperature: key.temperature, queued: now, repeats })
}

// Takes out the assay's first waiting repeat.
pub fn Waitlists.leave(edit self, key: AssayKey) {
  proved require @waiting(key) > 0
  claim every other: AssayKey {
    @waiting(other) == (old self).waiting(other) - Int(other == key)
  }

  claim every variant: Text {
    variant == key.variant or @of(variant) == (old self).of(variant)
  }

  claim has_left((old self).of(key.variant), @of(key.variant), key.temperature)

  edit batches = @by_variant[key.variant]
  at = batches.find_where(it => it.temperature == key.temperature) else panic("a repeat is waiting")
  take_one(edit batches, at)
}

// Takes out the assay's last waiting repeat. Its dose, if it had one, goes to the next in line.
pub fn Waitlists.call_off(edit self, key: AssayKey) {
  proved require @waiting(key) > 0
  claim every other: AssayKey {
    @waiting(other) == (old self).waiting(other) - Int(other == key)
  }

  claim every variant: Text {
    variant == key.variant or @of(variant) == (old self).of(variant)
  }

  edit batches = @by_variant[key.variant]
  at = batches.find_last_where(it => it.temperature == key.temperature)
    else panic("a repeat is waiting")
  take_one(edit batches, at)
}

fn take_one(edit batches: List<Batch>, at: Int) {
  if batches[at].repeats > 1 { batches[at].repeats -= 1 } else { _ = batches.remove(at) }
}

// Whether the first repeat at this temperature has gone, and the others are as they were.
pub spec fn has_left(before: [Batch], after: [Batch], temperature: Temperature) -> Bool {
  at = before.find_where(it => it.temperature == temperature) else return false
  if before[at].repeats == 1 { return after == before.without(at) }
  after == before.with_item_at(at, Batch { ..before[at], repeats: before[at].repeats - 1 })
}

// If a repeat leaves with a dose that was set aside for it, no other is better or worse off.
pub proof fn takes_own_dose(
  before: [Batch],
  after: [Batch],
  served: Temperature,
  other: Temperature,
  doses: Int,
) {
  require has_left(before, after, served)
  require unserved_at(before, served, doses) < waiting_at(before, served)
  claim unserved_at(after, other, doses - 1) == unserved_at(before, other, doses)

  if before[0].temperature != served {
    takes_own_dose(before[1..], after[1..], served, other, doses - before[0].repeats)
  }
}
