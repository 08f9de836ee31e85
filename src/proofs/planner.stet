// What the planner's functions keep true of the line of candidates, and lemmas about it.
part of planner

// Whether any of these could share a plate of this temperature.
spec fn are_ready(state: Lab, candidates: [Candidate], temperature: Temperature) -> Bool {
  candidates.all_distinct(each => each.assay) and every each in candidates {
    each.assay.temperature == temperature
      and state.can_start(each.assay, each.tube)
      and state.has_dose_set_aside(each.assay)
      and state.next_has_sample_time(each.assay)
  }
}

// Whether each candidate's `is_overdue` is up to date.
spec fn know_if_overdue(
  state: Lab,
  candidates: [Candidate],
  now: Moment,
  max_wait: Duration,
) -> Bool {
  every each in candidates {
    each.is_overdue == has_had_its_wait(state, each.assay, each.tube, now, max_wait)
  }
}

spec fn is_line(
  state: Lab,
  line: [Candidate],
  temperature: Temperature,
  now: Moment,
  max_wait: Duration,
) -> Bool {
  is_heap(line, goes_before)
    and are_ready(state, line, temperature)
    and know_if_overdue(state, line, now, max_wait)
}

spec fn has_overdue(candidates: [Candidate], key: AssayKey) -> Bool {
  any each in candidates { each.assay == key and each.is_overdue }
}

// Whether every assay that's late at this temperature is in the line, marked as overdue.
spec fn has_all_late(
  state: Lab,
  line: [Candidate],
  temperature: Temperature,
  now: Moment,
  max_wait: Duration,
) -> Bool {
  every key: AssayKey {
    if key.temperature == temperature and is_late(state, key, now, max_wait) {
      has_overdue(line, key)
    }
  }
}

proof fn is_an_order(candidates: [Candidate]) {
  claim is_strict_weak_order(candidates, goes_before)
}

proof fn overdue_go_first(line: [Candidate]) {
  require is_heap(line, goes_before)
  claim every i in 0..line.size {
    if line[i].is_overdue { line[0].is_overdue }
  }
}

// A launch only takes sample away, so it can't make another assay late.
proof fn none_becomes_late(
  before: Lab,
  after: Lab,
  key: AssayKey,
  temperature: Temperature,
  now: Moment,
  max_wait: Duration,
) {
  require after.only_drew_on(before, temperature), after.assays.get(key) == before.assays.get(key)
  require after.is_as_short(before)
  claim if is_late(after, key, now, max_wait) { is_late(before, key, now, max_wait) }
}

// A launch changes nothing for the candidates whose variants aren't on the plate.
proof fn others_stay_ready(
  before: Lab,
  after: Lab,
  others: [Candidate],
  repeats: [Repeat],
  temperature: Temperature,
  now: Moment,
  max_wait: Duration,
) {
  require after.has_only_used(before, repeats), after.only_drew_on(before, temperature)
  require after.is_as_short(before)
  require every each in others {
    every repeat in repeats { repeat.variant != each.assay.variant }
  }

  require are_ready(before, others, temperature), know_if_overdue(before, others, now, max_wait)
  claim are_ready(after, others, temperature) and know_if_overdue(after, others, now, max_wait)

  prove every each in others {
    every id: Text {
      if ledger.has_dose(before.ledger.tubes, id, each.assay.variant)
          or ledger.has_dose(after.ledger.tubes, id, each.assay.variant) {
        after.ledger.tubes.get(id) == before.ledger.tubes.get(id)
      }
    }
  }
}
