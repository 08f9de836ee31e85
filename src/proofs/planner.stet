// What the planner's functions keep true of the line of candidates, and lemmas about it.
part of planner

// Whether any of these could share a plate of this temperature.
spec fn are_ready(state: Lab, candidates: [Candidate], temperature: Temperature) -> Bool {
  candidates.all_distinct(each => each.assay) and every each in candidates {
    each.assay.temperature == temperature and state.can_start(each.assay, each.tube)
  }
}

// Whether each candidate's `is_overdue` is up to date.
spec fn are_timed(state: Lab, candidates: [Candidate], now: Moment, max_wait: Duration) -> Bool {
  every each in candidates {
    each.is_overdue == has_had_its_wait(state, each.assay, each.tube, now, max_wait)
  }
}

spec fn is_line(
  state: Lab,
  line: [Candidate],
  temperature: Temperature,
  now: Moment,
  max_wait: Duration,
) -> Bool {
  is_heap(line, goes_before)
    and are_ready(state, line, temperature)
    and are_timed(state, line, now, max_wait)
}

spec fn has_overdue(candidates: [Candidate], key: AssayKey) -> Bool {
  any each in candidates { each.assay == key and each.is_overdue }
}

// Whether every assay that's late at this temperature is in the line, marked as overdue.
spec fn has_all_late(
  state: Lab,
  line: [Candidate],
  temperature: Temperature,
  now: Moment,
  max_wait: Duration,
) -> Bool {
  every key: AssayKey {
    if key.temperature == temperature and is_late(state, key, now, max_wait) {
      has_overdue(line, key)
    }
  }
}

proof fn is_an_order(candidates: [Candidate]) {
  claim is_strict_weak_order(candidates, goes_before)
}

proof fn overdue_go_first(line: [Candidate]) {
  require is_heap(line, goes_before)
  claim every i in 0..line.size {
    if line[i].is_overdue { line[0].is_overdue }
  }
}

// A launch only takes sample away, so it can't make another assay late.
proof fn none_becomes_late(
  before: Lab,
  after: Lab,
  key: AssayKey,
  temperature: Temperature,
  now: Moment,
  max_wait: Duration,
) {
  require after.only_drew_on(before, temperature), after.assays.get(key) == before.assays.get(key)
  claim if is_late(after, key, now, max_wait) { is_late(before, key, now, max_wait) }
}
