// Decides which plates to launch, and what goes on them. The lab checks each one, and a refusal
// would stop the worker at every start, so it's proved that there never is one.
part proofs/planner

import ./assays { AssayKey }
import ./events { Event, Launch }
import ./lab { Lab }
import ./ledger
import ./patterns
import ./placement
import ./plates { Repeat, Temperature }
import ./wells

// An assay's next repeat, which could go on a plate now.
data Candidate {
  assay: AssayKey,
  tube: Text,
  // When the repeat was queued or first had sample at hand, whichever was later.
  since: Moment,
  is_overdue: Bool,
  // How many of the assay's waiting repeats have a dose set aside.
  plates_needed: Size,
}

// A wait that starts far in the future means that the clock has been put back, and the sample
// shouldn't have to sit through that.
fn is_far_ahead(start: Moment, now: Moment, max_wait: Duration) -> Bool { start - now > max_wait }

// Whether the assay's next repeat has had its whole wait, if it's drawn from this tube.
spec fn has_had_its_wait(
  state: Lab,
  key: AssayKey,
  tube: Text,
  now: Moment,
  max_wait: Duration,
) -> Bool {
  assay = state.assays.get(key) else return false
  queued = assay.queue.first() else return false
  arrived = state.ledger.tubes.get(tube)?.arrived else return false
  sample_time = assay.sample_since.first() else return false
  (now - queued >= max_wait and (now - arrived >= max_wait or now - sample_time >= max_wait))
    or (any time in assay.queue { time - now > max_wait })
    or any id, other in state.ledger.tubes {
      ledger.has_dose(state.ledger.tubes, id, key.variant) and other.arrived - now > max_wait
    }
}

// Whether the assay's next repeat could have been launched throughout its wait, and wasn't.
spec fn is_late(state: Lab, key: AssayKey, now: Moment, max_wait: Duration) -> Bool {
  any time: Moment { now - time >= max_wait and state.has_waited_since(key, time) }
}

fn candidate(state: Lab, assay: AssayKey, now: Moment, max_wait: Duration) -> Candidate? {
  claim if result is some(next) { next.assay == assay and state.can_start(assay, next.tube) }
  claim result is none or (state.has_dose_set_aside(assay) and state.next_has_sample_time(assay))
  claim if result is some(next) {
    next.is_overdue == has_had_its_wait(state, assay, next.tube, now, max_wait)
  }

  claim every time: Moment {
    if state.has_waited_since(assay, time) { result is some(next) and next.since <= time }
  }

  claim if is_late(state, assay, now, max_wait) { result is some(next) and next.is_overdue }

  queue = state.assays[assay].queue
  queued = try queue.first()
  tubes = state.usable_tubes(assay.variant)
  tube = try tubes.first()
  plates_needed = queue.size - state.doses_short(assay)
  if plates_needed == 0 { return none }

  // The tube only came earlier than the sample time if the clock has been put back.
  sample_time = state.assays[assay].sample_since.first() else panic("its dose was set aside")
  since = max(queued, min(sample_time, state.ledger.tubes[tube].arrived))

  // A later repeat or tube counts too, since it has to wait for the ones before it.
  was_put_back = queue.any(time => is_far_ahead(time, now, max_wait))
    or tubes.any(id => is_far_ahead(state.ledger.tubes[id].arrived, now, max_wait))
  Candidate {
    assay,
    tube,
    since,
    is_overdue: now - since >= max_wait or was_put_back,
    plates_needed,
  }
}

// A variant can only take one well on each plate, so serving those with the most repeats first
// leaves the fewest plates to run half empty.
fn goes_before(a: Candidate, b: Candidate) -> Bool {
  (not a.is_overdue, -a.plates_needed, a.since, a.assay.variant[..])
    < (not b.is_overdue, -b.plates_needed, b.since, b.assay.variant[..])
}

// Takes a plate's worth from the front of the line, or all of it if there's less.
fn take_plateful(edit line: Heap<Candidate>) -> List<Candidate> {
  proved require is_heap(line.items(), goes_before)
  claim is_heap(line.items(), goes_before)
  claim old line.size == 0 or result[0] == (old line).items()[0]
  claim result.size == min(old line.size, wells.for_samples)
  claim is_permutation(line.items() + result, (old line).items())

  var chosen = List<Candidate>()
  while chosen.size < wells.for_samples and line.pop(goes_before) is some(next) {
    invariant if chosen.is_empty() {
      line.items() == (old line).items()
    } else {
      chosen[0] == (old line).items()[0]
    }

    chosen.push(next)
  }

  chosen
}

fn lay_out(state: Lab, chosen: [Candidate], temperature: Temperature) -> Launch {
  proved require chosen.size <= wells.for_samples and are_ready(state, chosen, temperature)
  claim state.can_launch(result)
    and state.has_set_aside_for(result)
    and state.has_sample_times_for(result)
  claim result.pattern == patterns.for_new_plate(state.runs.size + 1)
  claim result.temperature == temperature and result.repeats.size == chosen.size
  claim every i, repeat in result.repeats {
    repeat.variant == chosen[i].assay.variant and repeat.tube == chosen[i].tube
  }

  earlier = chosen.map(each => copy state.assays[each.assay].used_wells)
  positions = placement.choose_wells(earlier, seed: state.runs.size)
  repeats = List.filled_by(chosen.size, i => {
    Repeat { well: positions[i], variant: chosen[i].assay.variant, tube: chosen[i].tube }
  })

  Launch { temperature, pattern: patterns.for_new_plate(state.runs.size + 1), repeats }
}

fn book(edit state: Lab, take launch: Launch, now: Moment, max_wait: ProofOnly<Duration>) -> Event {
  // `apply` claims to accept every such plate, so the panic is never reached.
  proved require state.can_launch(launch)

  // No repeat goes on a plate unless a dose is set aside for it.
  proved require state.has_set_aside_for(launch) and state.has_sample_times_for(launch)

  // Each plate has the pattern for its number.
  proved require launch.pattern == patterns.for_new_plate(state.runs.size + 1)

  // A partial plate never goes early.
  proved require launch.repeats.size == wells.for_samples or any repeat in launch.repeats {
    key = AssayKey { variant: repeat.variant, temperature: launch.temperature }
    has_had_its_wait(state, key, repeat.tube, now, max_wait)
  }

  claim state.has_only_used(old state, old launch.repeats)
  claim state.only_drew_on(old state, old launch.temperature) and state.is_as_short(old state)

  event = Event.launched(launch)
  _ = state.apply(event, now) catch e { panic("a planned plate was refused: {e.message()}") }
  event
}

// Puts each of these assays back in line, if it has another repeat that could go.
fn rejoin(
  edit line: Heap<Candidate>,
  state: Lab,
  temperature: ProofOnly<Temperature>,
  served: [Candidate],
  now: Moment,
  max_wait: Duration,
) {
  proved require is_line(state, line.items(), temperature, now, max_wait)
  proved require (line.items() + served).all_distinct(each => each.assay)
  proved require every each in served { each.assay.temperature == temperature }
  claim is_line(state, line.items(), temperature, now, max_wait)
  claim every each in (old line).items() { line.items().has(each) }
  claim every each in served {
    if is_late(state, each.assay, now, max_wait) { has_overdue(line.items(), each.assay) }
  }

  for at, each in served {
    invariant every other in line.items() {
      every later in at..served.size { other.assay != served[later].assay }
    }

    invariant every done in served[..at] {
      if is_late(state, done.assay, now, max_wait) { has_overdue(line.items(), done.assay) }
    }

    if candidate(state, each.assay, now, max_wait) is some(next) {
      spec longer = line.items() + [next]
      proof is_an_order(longer)
      line.push(next, goes_before)
      proof permutation_distinct(line.items(), longer, it => it.assay)
    }
  }
}

// Launches the plate that's at the front of the line.
fn launch_next(
  edit state: Lab,
  edit line: Heap<Candidate>,
  temperature: Temperature,
  now: Moment,
  max_wait: Duration,
) -> Event {
  proved require line.size >= wells.for_samples or (line.size > 0 and line.items()[0].is_overdue)
  proved require is_line(state, line.items(), temperature, now, max_wait)
  proved require has_all_late(state, line.items(), temperature, now, max_wait)
  claim is_line(state, line.items(), temperature, now, max_wait)
  claim has_all_late(state, line.items(), temperature, now, max_wait)
  claim state.only_drew_on(old state, temperature) and state.is_as_short(old state)

  chosen = take_plateful(edit line)
  prove are_ready(state, line.items() + chosen, temperature)

  launch = lay_out(state, chosen, temperature)
  spec repeats = launch.repeats
  event = book(edit state, launch, now, proof_only(max_wait))
  proof others_stay_ready(old state, state, line.items(), repeats, temperature, now, max_wait)
  prove every key: AssayKey {
    if key.temperature == temperature and is_late(state, key, now, max_wait) {
      has_overdue(line.items(), key) or any each in chosen { each.assay == key }
    }
  } by {
    if key.temperature == temperature and not chosen.any(each => each.assay == key) {
      none_becomes_late(old state, state, key, temperature, now, max_wait)
    }
  }

  rejoin(edit line, state, proof_only(temperature), chosen, now, max_wait)
  event
}

// Launches the plates that are due at one temperature, given the assays that are waiting for it.
fn launch_compatible(
  edit state: Lab,
  temperature: Temperature,
  waiting: [AssayKey],
  now: Moment,
  max_wait: Duration,
) -> List<Event> {
  proved require waiting.all_distinct(key => key)
  proved require every key in waiting { key.temperature == temperature }
  proved require every key: AssayKey {
    if key.temperature == temperature and is_late(state, key, now, max_wait) { waiting.has(key) }
  }

  claim every key: AssayKey {
    if is_late(state, key, now, max_wait) {
      key.temperature != temperature and is_late(old state, key, now, max_wait)
    }
  }

  claim state.is_as_short(old state)

  var launched = List<Event>()
  candidates = waiting.filter_map(key => candidate(state, key, now, max_wait))
  proof is_an_order(candidates)
  var line = Heap.of(candidates, goes_before)
  while line.size >= wells.for_samples or line.peek()?.is_overdue == true {
    invariant is_line(state, line.items(), temperature, now, max_wait)
    invariant state.only_drew_on(old state, temperature) and state.is_as_short(old state)

    // So when the front of the line isn't overdue, no assay is late.
    invariant has_all_late(state, line.items(), temperature, now, max_wait)

    launched.push(launch_next(edit state, edit line, temperature, now, max_wait))
  }

  proof overdue_go_first(line.items())
  prove every key: AssayKey {
    if key.temperature != temperature and is_late(state, key, now, max_wait) {
      is_late(old state, key, now, max_wait)
    }
  } by {
    none_becomes_late(old state, state, key, temperature, now, max_wait)
  }

  launched
}

fn waiting_assays(state: Lab) -> List<AssayKey> {
  claim result.all_distinct(key => key)
  claim every key, assay in state.assays { assay.queue.is_empty() or result.has(key) }

  var waiting = List<AssayKey>()
  for key, assay in state.assays {
    invariant waiting.all_distinct(it => it) and every done in waiting { not _rest.has(done) }

    if not assay.queue.is_empty() { waiting.push(key) }
  }

  waiting
}

// Launches every plate that's full, and as many partial ones as the overdue repeats need. Returns
// the events, which have been applied.
pub fn launch_due(edit state: Lab, now: Moment, max_wait: Duration) -> List<Event> {
  // No repeat that has a dose set aside is left waiting beyond its time.
  claim every key: AssayKey { not is_late(state, key, now, max_wait) }

  // No repeat loses the dose that was set aside for it, and none that had no dose is launched.
  claim state.is_as_short(old state)

  var launched = List<Event>()
  waiting = waiting_assays(state)
  groups = waiting.group_by(key => key.temperature)
  for temperature, compatible in groups {
    invariant every key: AssayKey {
      if is_late(state, key, now, max_wait) { waiting.has(key) and _rest.has(key.temperature) }
    }

    launched.append(launch_compatible(edit state, temperature, compatible, now, max_wait))
  }

  launched
}

// Returns when the next repeat will have waited too long, if any has a dose set aside.
pub fn next_deadline(state: Lab, now: Moment, max_wait: Duration) -> Moment? {
  // The worker isn't told to sleep past the end of any repeat's wait.
  claim every key: AssayKey {
    every time: Moment {
      if state.has_waited_since(key, time) {
        result is some(deadline) and deadline <= time + max_wait
      }
    }
  }

  state.assays
    .filter_map((key, _) => candidate(state, key, now, max_wait)?.since)
    .min()
    .map(since => since + max_wait)
}
