// The lab's state, and the one way to change it, which is to apply an event. This file has the
// claims that hold of every Lab and of every event, and the rest of the module is in its parts:
// - lab/submissions.stet takes in lists of samples.
// - lab/runs.stet launches plates, ends them and recalls them.
// - lab/doses.stet counts a variant's doses, and sets them aside.
// - lab/terms.stet has the spec functions that the claims of `Lab` and of its `pub` methods need,
//   or that other modules use. They say what's proved.
// - proofs/lab.stet has all the other spec functions, and the lemmas. They only help to prove it.
part lab/submissions, lab/runs, lab/doses, lab/terms, proofs/lab

import ./assays { Assay, AssayKey, Measurement }
import ./events { Event, Launch, Request }
import ./ledger { Ledger, Microliters, Tube, has_dose }
import ./mixups { Fit }
import ./plates { Plate, Repeat, Temperature }
import ./readings { Percent, Reading, Signals }
import ./waitlists { Waitlists }
import ./wells { Well }

pub type Outcome = running | read(Reading) | lost

pub data Run { launched: Moment, outcome: Outcome }

// A variant's doses are set aside for its waiting repeats. Three records follow those repeats, and
// the lab keeps them in step:
// - `Assay.queue` has when each of one assay's waiting repeats was queued, in that order.
// - `waitlists` has the same repeats by variant, with all of its temperatures in one line, which
//   the queues alone can't give. If the variant has n doses left, the first n in that line each
//   have one set aside. `lists_all` says that it has as many of an assay's repeats as its queue.
// - `Assay.sample_since` has the sample times: for each repeat with a dose set aside, since when it
//   has had sample at hand. Those repeats are the front of the queue, so the two lists match by
//   position. `sample_times_match_doses` says that it's as long as it should be.
//
// A repeat joins and leaves its queue and its waitlist together. When an event may have changed
// which repeats have doses, `set_doses_aside` brings the sample times up to date. A repeat's wait
// starts at the later of its time in the queue and its sample time.
pub type Lab {
  pub readonly ledger: Ledger,
  // How each of the ledger's plates has gone.
  pub readonly runs: List<Run>,
  pub readonly assays: Map<AssayKey, Assay>,
  // Each variant's tubes, oldest first.
  tubes_by_variant: Map<Text, List<Text>>,
  waitlists: Waitlists,
}
  claim @runs.size == @ledger.plates.size

  // The index of tubes lists each tube under its own variant, and nothing else.
  claim every variant, ids in @tubes_by_variant {
    every id in ids {
      @ledger.tubes.get(id) is some(tube) and tube.variant == variant
    }
  }
  claim every id, tube in @ledger.tubes {
    @tubes_by_variant.get(tube.variant) is some(ids) and ids.has(id)
  }

  // It lists none twice, so no dose is counted twice.
  claim every _, ids in @tubes_by_variant { ids.all_distinct(id => id) }

  // A variant's waitlist has each of its waiting repeats, and no others.
  claim lists_all(@waitlists, @assays)

  // Each repeat is on a plate whose temperature was asked for.
  claim every plate in @ledger.plates {
    every repeat in plate.repeats { @assays.has(assay_of(plate, repeat)) }
  }

  // A plate's readings are judged and scaled by the pattern that's in its layout.
  claim every index, run in @runs {
    if run.outcome is :read(reading) { reading.pattern == @ledger.plates[index].pattern }
  }

  // Every measurement in a result is from a plate whose controls passed.
  claim every _, assay in @assays {
    every measurement in assay.measurements { is_trusted(@runs, measurement) }
  }

  // Its well held that variant, on a plate of that temperature.
  claim every key, assay in @assays {
    every measurement in assay.measurements {
      1 <= measurement.plate <= @ledger.plates.size
        and well_of(@ledger.plates[measurement.plate - 1], key) == measurement.well
    }
  }

  // No well counts twice, since an assay's measurements are all from different plates.
  claim every _, assay in @assays { assay.measurements.all_distinct(each => each.plate) }

  // Every good reading on a plate that passed is in its assay's result.
  claim every key, assay in @assays {
    every index, plate in @ledger.plates {
      if well_of(plate, key) is some(well) and activity_in(@runs[index].outcome, well) is not none {
        assay.measurements.any(each => each.plate == index + 1)
      }
    }
  }

  // The repeats that an assay counts as running are those on plates that are still out.
  claim every key, assay in @assays { assay.running == plates_out(@ledger.plates, @runs, key) }

fn assay_of(plate: Plate, repeat: Repeat) -> AssayKey {
  AssayKey { variant: repeat.variant, temperature: plate.temperature }
}

pub type Refusal =
  | tube_differs(tube: Text, variant: Text, volume: Microliters)
  | unknown_tube(Text)
  | variant_differs(tube: Text, variant: Text)
  | less_than_spent(tube: Text, spent: Int)
  | invalid_layout
  | not_asked_for
  | not_enough_sample
  | unknown_plate(Int)
  | already_settled(Int)
  | mixed_up(Fit)

pub fn Refusal.message(self) -> Text {
  match self {
    :tube_differs(tube, variant, volume) =>
      "tube {tube} was already given as {volume} µl of {variant}"
    :unknown_tube(tube) => "tube {tube} can't be corrected, since it hasn't been listed before"
    :variant_differs(tube, variant) =>
      "tube {tube} was given as {variant}, and only its volume can be corrected"
    :less_than_spent(tube, spent) =>
      "tube {tube} can't be corrected to less than the {spent} µl that was already booked from it"
    :invalid_layout => "a plate uses a well or a variant twice, or displaces a control"
    :not_asked_for => "a plate has a repeat that isn't waiting at its temperature"
    :not_enough_sample => "a plate draws on a tube that doesn't have the sample"
    :unknown_plate(number) => "plate {plates.name(number)} hasn't been launched"
    :already_settled(number) => "plate {plates.name(number)} was already read or declared lost"
    :mixed_up(fit) => {
      way = if fit.is_turned { " turned round" } else { "" }
      "the controls fail here, but fit plate {plates.name(fit.plate)}{way}"
    }
  }
}

pub fn Lab.new() -> Lab {
  claim result.all_sample_times_match_doses()

  Lab {
    ledger: Ledger.new(),
    runs: [],
    assays: Map(),
    tubes_by_variant: Map(),
    waitlists: Waitlists.new(),
  }
}

// Returns false if the event says nothing new. So a file that's taken in twice, by mistake or after
// a crash, only counts once.
pub fn Lab.apply(edit self, event: Event, now: Moment) -> Bool {
  claim if fails { identical(self, old self) }

  // An event that isn't new changes nothing, so the history can leave it out.
  claim if succeeds and not result { identical(self, old self) }

  // A submission is refused only if it disagrees about a tube, or has a correction that can't be
  // made. Otherwise its tubes are recorded as they were given, and its repeats are wanted.
  claim if event is :submitted(submission) {
    succeeds == tubes_agree(old @ledger.tubes, submission.requests)
  }

  claim if succeeds and event is :submitted(submission) { @has_taken_all(submission.requests) }

  // So it's nothing new the second time, even if it has corrections.
  claim if event is :submitted(submission) and (old self).has_taken_all(submission.requests) {
    succeeds and not result
  }

  // It books nothing and gives back no dose, so what's left in a tube follows its volume.
  claim if event is :submitted(_) { @ledger.plates == old @ledger.plates }

  // Nothing else adds an assay, so a repeat can't go on a plate of another temperature.
  claim every key, _ in @assays {
    (old @assays).has(key)
      or (event is :submitted(submission) and submission.requests.any(it => it.assay() == key))
  }

  // No assay ever wants fewer good repeats than it did.
  claim every key, before in old @assays {
    @assays.get(key) is some(after) and after.wanted >= before.wanted
  }

  // No tube is relabeled, only a correction changes a volume, and no booking is taken back.
  claim if event is :submitted(submission) {
    keeps_tubes(old @ledger.tubes, @ledger.tubes, submission.requests)
  } else {
    keeps_tubes(old @ledger.tubes, @ledger.tubes, [])
  }

  claim keeps_order(old @tubes_by_variant, @tubes_by_variant)
  claim (old @ledger.plates).is_prefix_of(@ledger.plates)

  // A plate is refused only if it breaks a rule. Otherwise it's booked as it was laid out.
  claim if event is :launched(launch) { succeeds == (old self).can_launch(launch) }
  claim if succeeds and event is :launched(launch) { result and @has_booked(old self, launch) }

  // A launch leaves the variants that aren't on the plate as they were.
  claim if event is :launched(launch) { @has_only_used(old self, launch.repeats) }

  // Nor does it touch the repeats at other temperatures, unless it takes one's dose.
  claim if event is :launched(launch) and (old self).has_sample_times_for(launch) {
    @only_drew_on(old self, launch.temperature)
  }

  // The repeats behind those on the plate move up, each with its own wait.
  claim if succeeds and event is :launched(launch) and (old self).has_sample_times_for(launch) {
    @has_moved_up(old self, launch)
  }

  // A plate whose doses were set aside for it takes no other repeat's. One whose doses weren't is
  // still booked, since an old history may have it.
  claim if event is :launched(launch) and (old self).has_set_aside_for(launch) {
    @is_as_short(old self)
  }

  // Just the repeats that have a dose set aside have a sample time, so each one's wait begins as
  // soon as it gets a dose.
  claim if (old self).all_sample_times_match_doses() { @all_sample_times_match_doses() }
  claim adds_no_sample_time_after(old @assays, @assays, now)

  // A repeat that keeps its dose never starts its wait again, whatever is sent.
  claim event is :launched(_) or @keeps_waits(old self)

  // A plate that's out always takes its loss, and any readings but those that fit elsewhere.
  claim if event is :read(readout) and (old self).is_running(readout.plate) {
    fails == mixups.is_mixed_up(readout.signals, old @ledger.plates, readout.plate)
  }

  claim if succeeds and event is :read(readout) {
    reading = Reading(readout.signals, @ledger.plates[readout.plate - 1].pattern)
    @runs[readout.plate - 1].outcome == :read(reading)
  }

  claim if event is :lost(loss) and (old self).is_running(loss.plate) {
    succeeds and @runs[loss.plate - 1].outcome is :lost
  }

  // What became of a plate is final until it's recalled, so a failed one can't be made to pass.
  claim every index, run in old @runs {
    if run.outcome is not :running
        and not (event is :recalled(recall) and recall.plate == index + 1) {
      index < @runs.size and @runs[index] == run
    }
  }

  // Any plate that has been launched can be recalled, which changes nothing if it's out.
  claim if event is :recalled(recall) { succeeds == (1 <= recall.plate <= old @runs.size) }
  claim if succeeds and event is :recalled(recall) {
    @is_running(recall.plate) and result == not (old self).is_running(recall.plate)
  }

  // A recall leaves the plate's readings in no result, and gives back no dose.
  claim if succeeds and event is :recalled(recall) {
    every _, assay in @assays { assay.measurements.all(each => each.plate != recall.plate) }
  }

  claim if event is :recalled(_) { identical(@ledger, old @ledger) }

  // A plate that's out stays out until its own readings or its loss are sent.
  claim every index, run in old @runs {
    (index < @runs.size and @runs[index] == run)
      or run.outcome is not :running
      or (event is :read(readout) and readout.plate == index + 1)
      or (event is :lost(loss) and loss.plate == index + 1)
  }

  match event {
    :submitted(submission) => @submit(submission.requests, now)
    :launched(launch) => {
      @launch(launch, now)
      true
    }
    :read(readout) => @read(readout.plate, readout.signals, now)
    :lost(loss) => @settle(loss.plate, :lost, now)
    :recalled(recall) => @recall(recall.plate, now)
  }
}
