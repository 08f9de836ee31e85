// Decides which plates to launch, and what goes on them. The lab checks each one, so a mistake here
// can waste wells or time, but can't break a plate's rules or overdraw a tube.
import ./assays { AssayKey }
import ./events { Event, Launch }
import ./lab { Lab }
import ./placement
import ./plates { Repeat }
import ./wells

// An assay's next repeat, which could go on a plate now.
data Candidate {
  assay: AssayKey,
  tube: Text,
  // When the repeat was queued or its tube arrived, whichever was later.
  since: Moment,
  is_overdue: Bool,
  // How many of the assay's waiting repeats there's sample for.
  plates_needed: Int,
}

// A wait that starts far in the future means that the clock has been put back, and the sample
// shouldn't have to sit through that.
fn is_overdue(since: Moment, now: Moment, max_wait: Duration) -> Bool {
  now - since >= max_wait or since - now > max_wait
}

fn candidate(state: Lab, assay: AssayKey, now: Moment, max_wait: Duration) -> Candidate? {
  queue = state.assays[assay].queue
  queued = try queue.first()
  tubes = state.usable_tubes(assay.variant)
  tube = try tubes.first()
  since = max(queued, state.ledger.tubes[tube].arrived)
  Candidate {
    assay,
    tube,
    since,
    is_overdue: is_overdue(since, now, max_wait),
    plates_needed: min(queue.size, state.doses_left(assay.variant)),
  }
}

// A variant can only take one well on each plate, so serving those with the most repeats first
// leaves the fewest plates to run half empty.
fn goes_before(a: Candidate, b: Candidate) -> Bool {
  (not a.is_overdue, -a.plates_needed, a.since, a.assay.variant[..])
    < (not b.is_overdue, -b.plates_needed, b.since, b.assay.variant[..])
}

fn lay_out(state: Lab, chosen: [Candidate]) -> Launch {
  earlier = chosen.map(each => copy state.assays[each.assay].used_wells)
  var repeats = List<Repeat>()
  for i, well in placement.choose_wells(earlier, seed: state.runs.size) {
    repeats.push(Repeat { well, variant: chosen[i].assay.variant, tube: chosen[i].tube })
  }

  Launch { temperature: chosen[0].assay.temperature, repeats }
}

// Launches every plate that's full, and as many partial ones as the overdue repeats need. Returns
// the events, which have been applied.
pub fn launch_due(edit state: Lab, now: Moment, max_wait: Duration) -> List<Event> {
  var launched = List<Event>()
  waiting = state.assays.filter_map((key, assay) => if assay.queue.is_empty() { none } else { key })
  for _, compatible in waiting.group_by(key => key.temperature) {
    candidates = compatible.filter_map(key => candidate(state, key, now, max_wait))
    var line = Heap.of(candidates, goes_before)
    while line.size >= wells.for_samples or line.peek()?.is_overdue == true {
      var chosen = List<Candidate>()
      while chosen.size < wells.for_samples and line.pop(goes_before) is some(next) {
        chosen.push(next)
      }

      event = Event.launched(lay_out(state, chosen))
      _ = state.apply(event, now) catch e { panic("a planned plate was refused: {e.message()}") }
      launched.push(event)

      for each in chosen {
        if candidate(state, each.assay, now, max_wait) is some(next) {
          line.push(next, goes_before)
        }
      }
    }
  }

  launched
}

// Returns when the next repeat will have waited too long, if any that has sample is waiting.
pub fn next_deadline(state: Lab, now: Moment, max_wait: Duration) -> Moment? {
  state.assays
    .filter_map((key, _) => candidate(state, key, now, max_wait)?.since)
    .min()
    .map(since => since + max_wait)
}
