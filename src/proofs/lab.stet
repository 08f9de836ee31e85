// Lemmas for the lab's claims, and the spec functions that only its private functions, its loops
// and these lemmas use.
part of lab

// ## What a step leaves as it was

// Whether no assay wants less than before, and each new one is among the requests.
spec fn has_grown(
  before: Map<AssayKey, Assay>,
  after: Map<AssayKey, Assay>,
  requests: [Request],
) -> Bool {
  (every key, assay in before { after.get(key) is some(now) and now.wanted >= assay.wanted })
    and (every key, _ in after { before.has(key) or requests.any(it => it.assay() == key) })
}

// Whether the repeats that were waiting are as they were, though others may have joined them.
spec fn only_queued(before: Map<AssayKey, Assay>, after: Map<AssayKey, Assay>) -> Bool {
  every key, earlier in before {
    after.get(key) is some(later)
      and later.sample_since == earlier.sample_since
      and earlier.queue.is_prefix_of(later.queue)
  }
}

spec fn are_same_but_for(before: Waitlists, after: Waitlists, variants: [Text]) -> Bool {
  every variant: Text {
    variants.has(variant) or after.of(variant) == before.of(variant)
  }
}

// Whether the lab has the tubes and the requests that it had.
spec fn Lab.keeps_tubes_and_requests(self, before: Lab) -> Bool {
  keeps_tubes(before.ledger.tubes, @ledger.tubes, [])
    and @tubes_by_variant == before.tubes_by_variant
    and has_grown(before.assays, @assays, [])
}

// Whether the ledger, the requests and what became of all other plates are as they were.
spec fn Lab.has_only_changed_run(self, before: Lab, number: Int) -> Bool {
  @keeps_tubes_and_requests(before)
    and identical(@ledger, before.ledger)
    and every index, run in before.runs { index + 1 == number or @runs.get(index) == run }
}

// Whether all other variants have the tubes, the waiting repeats and the times that they had.
spec fn Lab.has_only_touched(self, before: Lab, variants: [Text]) -> Bool {
  are_same_but_for(before.waitlists, @waitlists, variants)
    and (every variant: Text {
      variants.has(variant)
        or @tubes_by_variant.get(variant) == before.tubes_by_variant.get(variant)
    })
    and (every id, tube in before.ledger.tubes {
      variants.has(tube.variant) or @ledger.tubes.get(id) == tube
    })
    and every key, assay in @assays {
      variants.has(key.variant)
        or (before.assays.get(key) is some(earlier) and assay.sample_since == earlier.sample_since)
    }
}

// ## What a plate does to its repeats' assays

// What the launch of a plate does to an assay, which has `well` on that plate.
spec fn has_started(before: Assay, after: Assay, well: Well?) -> Bool {
  if well is none { return after == before }
  after.running == before.running + 1
    and after.has_moved_up(before)
    and after.wanted == before.wanted
    and after.measurements == before.measurements
}

// What the end of a plate does to an assay, which had `its_well` on that plate.
spec fn has_ended(
  before: Assay,
  after: Assay,
  its_well: Well?,
  plate: Int,
  outcome: Outcome,
  now: Moment,
) -> Bool {
  well = its_well else return after == before
  if after.running != before.running - 1 or after.wanted != before.wanted { return false }
  if after.sample_since != before.sample_since { return false }
  if activity_in(outcome, well) is some(activity) {
    after.queue == before.queue
      and after.measurements.size == before.measurements.size + 1
      and before.measurements.is_prefix_of(after.measurements)
      and after.measurements.last() is some(newest)
      and newest.plate == plate
      and newest.well == well
      and newest.activity == activity
  } else {
    is_needed = after.measurements.size + after.running < after.wanted
    after.measurements == before.measurements
      and after.queue == if is_needed { before.queue + [now] } else { before.queue }
  }
}

// What the recall of a plate does to an assay, which has `well` on that plate.
spec fn was_recalled(before: Assay, after: Assay, well: Well?, plate: Int) -> Bool {
  if well is none { return after == before }
  if after.running != before.running + 1 or after.wanted != before.wanted { return false }
  if after.sample_since != before.sample_since[..min(before.sample_since.size, after.queue.size)] {
    return false
  }

  if not after.queue.is_prefix_of(before.queue) { return false }
  if before.measurements.find_where(each => each.plate == plate) is some(at) {
    after.measurements == before.measurements.without(at)
  } else {
    after.measurements == before.measurements
  }
}

// As `well_of`, for just the plate's first `count` repeats.
spec fn well_among(plate: Plate, count: Int, key: AssayKey) -> Well? {
  opaque
  if plate.temperature != key.temperature { return none }
  at = try plate.repeats.find_where(repeat => repeat.variant == key.variant)
  if at < count { plate.repeats[at].well } else { none }
}

// Each repeat of a plate belongs to an assay that none of the others does.
proof fn next_repeat(plate: Plate, at: Int) {
  require 0 <= at < plate.repeats.size
  claim every key: AssayKey {
    if key == assay_of(plate, plate.repeats[at]) {
      well_among(plate, at, key) is none
        and well_among(plate, at + 1, key) == plate.repeats[at].well
        and well_of(plate, key) == plate.repeats[at].well
    } else {
      well_among(plate, at + 1, key) == well_among(plate, at, key)
    }
  }
}

// Settling a plate ends one run of each assay that's on it, and of no other.
proof fn one_fewer_out(booked: [Plate], before: [Run], after: [Run], at: Int) {
  require booked.size == before.size == after.size, 0 <= at < booked.size
  require before[at].outcome is :running, after[at].outcome is not :running
  require every index in 0..booked.size { index == at or after[index] == before[index] }
  claim every key: AssayKey {
    plates_out(booked, before, key)
      == plates_out(booked, after, key) + Int(well_of(booked[at], key) is not none)
  } by {
    count_differs_at(
      range_list(0, booked.size),
      at,
      index => is_out(booked, before, key, index),
      index => is_out(booked, after, key, index),
    )
  }
}

// ## A launch takes no dose but its own

// Whether the plate's first `count` repeats have left their waitlists, and no others have.
spec fn have_left(before: Waitlists, after: Waitlists, plate: Plate, count: Int) -> Bool {
  every variant: Text {
    if well_among(plate, count, AssayKey { variant, temperature: plate.temperature }) is none {
      after.of(variant) == before.of(variant)
    } else {
      waitlists.has_left(before.of(variant), after.of(variant), plate.temperature)
    }
  }
}

// A plate takes one dose and one waiting repeat from each of its variants.
proof fn stays_as_short(before: Lab, after: Lab, plate: Plate, key: AssayKey) {
  require after.tubes_by_variant == before.tubes_by_variant
  require ledger.has_drawn(before.ledger.tubes, after.ledger.tubes, plate.repeats)
  require have_left(before.waitlists, after.waitlists, plate, plate.repeats.size)
  require every repeat in plate.repeats {
    has_dose(before.ledger.tubes, repeat.tube, repeat.variant)
      and before.has_dose_set_aside(assay_of(plate, repeat))
  }

  claim after.shortfall(key) == before.shortfall(key)

  variant = key.variant
  if plate.repeats.find_where(repeat => repeat.variant == variant) is some(at) {
    one_dose_fewer(before, after, plate, at)
    waitlists.takes_own_dose(
      before.waitlists.of(variant),
      after.waitlists.of(variant),
      plate.temperature,
      key.temperature,
      before.doses(variant),
    )
  } else {
    if before.tubes_by_variant.get(variant) is some(ids) {
      prove every id in ids { plate.repeats.count(repeat => repeat.tube == id) == 0 }
      sum_same(ids, id => doses_in(before.ledger.tubes, id), id => doses_in(after.ledger.tubes, id))
    }

    prove after.doses(variant) == before.doses(variant)
  }
}

proof fn one_dose_fewer(before: Lab, after: Lab, plate: Plate, at: Int) {
  require after.tubes_by_variant == before.tubes_by_variant, 0 <= at < plate.repeats.size
  require ledger.has_drawn(before.ledger.tubes, after.ledger.tubes, plate.repeats)
  require every repeat in plate.repeats {
    has_dose(before.ledger.tubes, repeat.tube, repeat.variant)
  }

  claim after.doses(plate.repeats[at].variant) == before.doses(plate.repeats[at].variant) - 1

  drawn = plate.repeats[at]
  ids = before.tubes_by_variant[drawn.variant]
  prove every id in ids {
    plate.repeats.count(repeat => repeat.tube == id) == Int(id == drawn.tube)
  } by {
    prove every i, repeat in plate.repeats { i == at or repeat.tube != id }
  }

  if ids.find_where(id => id == drawn.tube) is some(index) {
    sum_differs_at(
      ids,
      index,
      id => doses_in(before.ledger.tubes, id),
      id => doses_in(after.ledger.tubes, id),
    )
  }
}

proof fn all_stay_as_short(before: Lab, after: Lab, plate: Plate, launch: Launch) {
  require after.tubes_by_variant == before.tubes_by_variant
  require plate.repeats == launch.repeats, plate.temperature == launch.temperature
  require ledger.has_drawn(before.ledger.tubes, after.ledger.tubes, plate.repeats)
  require have_left(before.waitlists, after.waitlists, plate, plate.repeats.size)
  require every repeat in plate.repeats {
    has_dose(before.ledger.tubes, repeat.tube, repeat.variant)
  }

  claim if before.has_set_aside_for(launch) { after.is_as_short(before) }

  if before.has_set_aside_for(launch) {
    prove every key: AssayKey { after.shortfall(key) == before.shortfall(key) } by {
      stays_as_short(before, after, plate, key)
    }
  }
}

// ## Sample times

// As `all_sample_times_match_doses`, for all variants other than these.
spec fn Lab.other_sample_times_match_doses(self, variants: [Text]) -> Bool {
  every key, _ in @assays { variants.has(key.variant) or @sample_times_match_doses(key) }
}

proof fn other_sample_times_still_match(before: Lab, after: Lab, variants: [Text]) {
  require after.has_only_touched(before, variants)
  claim if before.all_sample_times_match_doses() { after.other_sample_times_match_doses(variants) }

  prove every key: AssayKey {
    variants.has(key.variant) or after.shortfall(key) == before.shortfall(key)
  } by {
    if not variants.has(key.variant) and before.tubes_by_variant.get(key.variant) is some(ids) {
      sum_same(ids, id => doses_in(before.ledger.tubes, id), id => doses_in(after.ledger.tubes, id))
    }
  }
}

// Whether each assay's sample times are as they were, or have been brought up to date.
spec fn sample_times_kept_or_updated(
  before: Map<AssayKey, Assay>,
  after: Lab,
  now: Moment,
) -> Bool {
  every key, later in after.assays {
    before.get(key) is some(earlier)
      and (later == earlier
        or (after.sample_times_match_doses(key) and every at, since in later.sample_since {
          since <= (earlier.sample_since.get(at) else now)
        }))
  }
}

// Whether nothing has changed but these variants' sample times.
spec fn Lab.only_sample_times_changed(self, before: Lab, variants: [Text]) -> Bool {
  identical(@ledger, before.ledger)
    and identical(@runs, before.runs)
    and identical(@tubes_by_variant, before.tubes_by_variant)
    and identical(@waitlists, before.waitlists)
    and (every key: AssayKey { @assays.has(key) == before.assays.has(key) })
    and every key, assay in @assays {
      assay.is_same_but_for_times(before.assays[key])
        and (variants.has(key.variant) or assay == before.assays[key])
    }
}
