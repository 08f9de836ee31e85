// Decides which plates to launch, and what goes on them. The lab checks each one, and a refusal
// would stop the worker at every start, so it's proved that there never is one.
import ./assays { AssayKey }
import ./events { Event, Launch }
import ./lab { Lab }
import ./placement
import ./plates { Repeat, Temperature }
import ./wells

// An assay's next repeat, which could go on a plate now.
data Candidate {
  assay: AssayKey,
  tube: Text,
  // When the repeat was queued or its tube arrived, whichever was later.
  since: Moment,
  is_overdue: Bool,
  // How many of the assay's waiting repeats there's sample for.
  plates_needed: Int,
}

// A wait that starts far in the future means that the clock has been put back, and the sample
// shouldn't have to sit through that.
fn is_overdue(since: Moment, now: Moment, max_wait: Duration) -> Bool {
  now - since >= max_wait or since - now > max_wait
}

fn candidate(state: Lab, assay: AssayKey, now: Moment, max_wait: Duration) -> Candidate? {
  claim if result is some(next) { next.assay == assay and state.can_start(assay, next.tube) }

  queue = state.assays[assay].queue
  queued = try queue.first()
  tubes = state.usable_tubes(assay.variant)
  tube = try tubes.first()
  since = max(queued, state.ledger.tubes[tube].arrived)
  Candidate {
    assay,
    tube,
    since,
    is_overdue: is_overdue(since, now, max_wait),
    plates_needed: min(queue.size, state.doses_left(assay.variant)),
  }
}

// A variant can only take one well on each plate, so serving those with the most repeats first
// leaves the fewest plates to run half empty.
fn goes_before(a: Candidate, b: Candidate) -> Bool {
  (not a.is_overdue, -a.plates_needed, a.since, a.assay.variant[..])
    < (not b.is_overdue, -b.plates_needed, b.since, b.assay.variant[..])
}

// Whether any of these could share a plate of this temperature.
spec fn are_ready(state: Lab, candidates: [Candidate], temperature: Temperature) -> Bool {
  candidates.all_distinct(each => each.assay) and every each in candidates {
    each.assay.temperature == temperature and state.can_start(each.assay, each.tube)
  }
}

// Takes a plate's worth from the front of the line, or all of it if there's less.
fn take_plateful(edit line: Heap<Candidate>) -> List<Candidate> {
  claim result.size == min(old line.size, wells.for_samples)
  claim is_permutation(line.items() + result, (old line).items())

  var chosen = List<Candidate>()
  while chosen.size < wells.for_samples and line.pop(goes_before) is some(next) {
    invariant is_permutation(line.items() + chosen, (old line).items())

    chosen.push(next)
  }

  chosen
}

fn lay_out(state: Lab, chosen: [Candidate], temperature: Temperature) -> Launch {
  proved require chosen.size <= wells.for_samples and are_ready(state, chosen, temperature)
  claim state.can_launch(result)
  claim every repeat in result.repeats { chosen.any(each => each.assay.variant == repeat.variant) }

  earlier = chosen.map(each => copy state.assays[each.assay].used_wells)
  positions = placement.choose_wells(earlier, seed: state.runs.size)
  repeats = List.filled_by(chosen.size, i => {
    Repeat { well: positions[i], variant: chosen[i].assay.variant, tube: chosen[i].tube }
  })

  Launch { temperature, repeats }
}

fn book(edit state: Lab, take launch: Launch, now: Moment) -> Event {
  // `apply` claims to accept every such plate, so the panic is never reached.
  proved require state.can_launch(launch)

  event = Event.launched(launch)
  _ = state.apply(event, now) catch e { panic("a planned plate was refused: {e.message()}") }
  event
}

// Launches the plates that are due at one temperature, given the assays that are waiting for it.
fn launch_compatible(
  edit state: Lab,
  temperature: Temperature,
  waiting: [AssayKey],
  now: Moment,
  max_wait: Duration,
) -> List<Event> {
  proved require waiting.all_distinct(key => key)
  proved require every key in waiting { key.temperature == temperature }

  var launched = List<Event>()
  var line = Heap.of(waiting.filter_map(key => candidate(state, key, now, max_wait)), goes_before)
  while line.size >= wells.for_samples or line.peek()?.is_overdue == true {
    invariant are_ready(state, line.items(), temperature)

    spec before = line.items()
    chosen = take_plateful(edit line)
    proof permutation_distinct(line.items() + chosen, before, each => each.assay)
    prove are_ready(state, line.items() + chosen, temperature)
    launched.push(book(edit state, lay_out(state, chosen, temperature), now))
    prove every a in line.items() {
      every b in chosen { a.assay != b.assay }
    }

    for at, each in chosen {
      invariant are_ready(state, line.items(), temperature)
      invariant every other in line.items() {
        every later in at..chosen.size { other.assay != chosen[later].assay }
      }

      if candidate(state, each.assay, now, max_wait) is some(next) {
        spec longer = line.items() + [next]
        line.push(next, goes_before)
        proof permutation_distinct(line.items(), longer, it => it.assay)
      }
    }
  }

  launched
}

fn waiting_assays(state: Lab) -> List<AssayKey> {
  claim result.all_distinct(key => key)

  var waiting = List<AssayKey>()
  for key, assay in state.assays {
    invariant waiting.all_distinct(it => it) and every done in waiting { not _rest.has(done) }

    if not assay.queue.is_empty() { waiting.push(key) }
  }

  waiting
}

// Launches every plate that's full, and as many partial ones as the overdue repeats need. Returns
// the events, which have been applied.
pub fn launch_due(edit state: Lab, now: Moment, max_wait: Duration) -> List<Event> {
  var launched = List<Event>()
  waiting = waiting_assays(state)
  for temperature, compatible in waiting.group_by(key => key.temperature) {
    launched.append(launch_compatible(edit state, temperature, compatible, now, max_wait))
  }

  launched
}

// Returns when the next repeat will have waited too long, if any that has sample is waiting.
pub fn next_deadline(state: Lab, now: Moment, max_wait: Duration) -> Moment? {
  state.assays
    .filter_map((key, _) => candidate(state, key, now, max_wait)?.since)
    .min()
    .map(since => since + max_wait)
}
