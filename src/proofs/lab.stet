// Lemmas for the lab's claims.
part of lab

// As `well_of`, for just the plate's first `count` repeats.
spec fn well_among(plate: Plate, count: Int, key: AssayKey) -> Well? {
  opaque
  if plate.temperature != key.temperature { return none }
  at = try plate.repeats.find_where(repeat => repeat.variant == key.variant)
  if at < count { plate.repeats[at].well } else { none }
}

// Each repeat of a plate belongs to an assay that none of the others does.
proof fn next_repeat(plate: Plate, at: Int) {
  require 0 <= at < plate.repeats.size
  claim every key: AssayKey {
    if key == assay_of(plate, plate.repeats[at]) {
      well_among(plate, at, key) is none
        and well_among(plate, at + 1, key) == plate.repeats[at].well
        and well_of(plate, key) == plate.repeats[at].well
    } else {
      well_among(plate, at + 1, key) == well_among(plate, at, key)
    }
  }
}

// Settling a plate ends one run of each assay that's on it, and of no other.
proof fn one_fewer_out(booked: [Plate], before: [Run], after: [Run], at: Int) {
  require booked.size == before.size == after.size, 0 <= at < booked.size
  require before[at].outcome is :running, after[at].outcome is not :running
  require every index in 0..booked.size { index == at or after[index] == before[index] }
  claim every key: AssayKey {
    plates_out(booked, before, key)
      == plates_out(booked, after, key) + Int(well_of(booked[at], key) is not none)
  } by {
    count_differs_at(
      range_list(0, booked.size),
      at,
      index => is_out(booked, before, key, index),
      index => is_out(booked, after, key, index),
    )
  }
}
