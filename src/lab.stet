// The lab's state, and the one way to change it, which is to apply an event.
part proofs/lab

import ./assays { Assay, AssayKey, Measurement }
import ./events { Event, Launch, Request }
import ./ledger { Ledger, Microliters, Tube, has_dose }
import ./mixups { Fit }
import ./plates { Plate, Repeat, Temperature }
import ./readings { Percent, Reading, Signals }
import ./waitlists { Waitlists }
import ./wells { Well }

pub type Outcome = running | read(Reading) | lost

pub data Run { launched: Moment, outcome: Outcome }

// A variant's doses are set aside for its waiting repeats. Three records follow those repeats, and
// the lab keeps them in step:
// - `Assay.queue` has when each of one assay's waiting repeats was queued, in that order.
// - `waitlists` has the same repeats by variant, with all of its temperatures in one line, which
//   the queues alone can't give. If the variant has n doses left, the first n in that line each
//   have one set aside. `lists_all` says that it has as many of an assay's repeats as its queue.
// - `Assay.sample_since` has the sample times: for each repeat with a dose set aside, since when it
//   has had sample at hand. Those repeats are the front of the queue, so the two lists match by
//   position. `sample_times_match_doses` says that it's as long as it should be.
//
// A repeat joins and leaves its queue and its waitlist together. When an event may have changed
// which repeats have doses, `set_doses_aside` brings the sample times up to date. A repeat's wait
// starts at the later of its time in the queue and its sample time.
pub type Lab {
  pub readonly ledger: Ledger,
  // How each of the ledger's plates has gone.
  pub readonly runs: List<Run>,
  pub readonly assays: Map<AssayKey, Assay>,
  // Each variant's tubes, oldest first.
  tubes_by_variant: Map<Text, List<Text>>,
  waitlists: Waitlists,
}
  claim @runs.size == @ledger.plates.size

  // The index of tubes lists each tube under its own variant, and nothing else.
  claim every variant, ids in @tubes_by_variant {
    every id in ids {
      @ledger.tubes.get(id) is some(tube) and tube.variant == variant
    }
  }
  claim every id, tube in @ledger.tubes {
    @tubes_by_variant.get(tube.variant) is some(ids) and ids.has(id)
  }

  // It lists none twice, so no dose is counted twice.
  claim every _, ids in @tubes_by_variant { ids.all_distinct(id => id) }

  // A variant's waitlist has each of its waiting repeats, and no others.
  claim lists_all(@waitlists, @assays)

  // Each repeat is on a plate whose temperature was asked for.
  claim every plate in @ledger.plates {
    every repeat in plate.repeats { @assays.has(assay_of(plate, repeat)) }
  }

  // A plate's readings are judged and scaled by the pattern that's in its layout.
  claim every index, run in @runs {
    if run.outcome is :read(reading) { reading.pattern == @ledger.plates[index].pattern }
  }

  // Every measurement in a result is from a plate whose controls passed.
  claim every _, assay in @assays {
    every measurement in assay.measurements { is_trusted(@runs, measurement) }
  }

  // Its well held that variant, on a plate of that temperature.
  claim every key, assay in @assays {
    every measurement in assay.measurements {
      1 <= measurement.plate <= @ledger.plates.size
        and well_of(@ledger.plates[measurement.plate - 1], key) == measurement.well
    }
  }

  // No well counts twice, since an assay's measurements are all from different plates.
  claim every _, assay in @assays { assay.measurements.all_distinct(each => each.plate) }

  // Every good reading on a plate that passed is in its assay's result.
  claim every key, assay in @assays {
    every index, plate in @ledger.plates {
      if well_of(plate, key) is some(well) and activity_in(@runs[index].outcome, well) is not none {
        assay.measurements.any(each => each.plate == index + 1)
      }
    }
  }

  // The repeats that an assay counts as running are those on plates that are still out.
  claim every key, assay in @assays { assay.running == plates_out(@ledger.plates, @runs, key) }

spec fn lists_all(listed: Waitlists, assays: Map<AssayKey, Assay>) -> Bool {
  every key: AssayKey { listed.waiting(key) == (assays.get(key)?.queue.size else 0) }
}

// The well in which a plate has a repeat of this assay, if it has one.
spec fn well_of(plate: Plate, key: AssayKey) -> Well? {
  if plate.temperature != key.temperature { return none }
  plate.repeats.first_where(repeat => repeat.variant == key.variant)?.well
}

spec fn activity_in(outcome: Outcome, well: Well) -> Percent? {
  if outcome is :read(reading) { reading.activity(well) } else { none }
}

spec fn is_out(booked: [Plate], runs: [Run], key: AssayKey, index: Int) -> Bool {
  0 <= index < min(booked.size, runs.size)
    and runs[index].outcome is :running
    and well_of(booked[index], key) is not none
}

spec fn plates_out(booked: [Plate], runs: [Run], key: AssayKey) -> Int {
  range_list(0, runs.size).count(index => is_out(booked, runs, key, index))
}

spec fn is_trusted(runs: [Run], measurement: Measurement) -> Bool {
  1 <= measurement.plate <= runs.size
    and runs[measurement.plate - 1].outcome is :read(reading)
    and reading.fault() is none
    and reading.activity(measurement.well) == measurement.activity
}

fn assay_of(plate: Plate, repeat: Repeat) -> AssayKey {
  AssayKey { variant: repeat.variant, temperature: plate.temperature }
}

pub type Refusal =
  | tube_differs(tube: Text, variant: Text, volume: Microliters)
  | unknown_tube(Text)
  | variant_differs(tube: Text, variant: Text)
  | less_than_spent(tube: Text, spent: Int)
  | invalid_layout
  | not_asked_for
  | not_enough_sample
  | unknown_plate(Int)
  | already_settled(Int)
  | mixed_up(Fit)

pub fn Refusal.message(self) -> Text {
  match self {
    :tube_differs(tube, variant, volume) =>
      "tube {tube} was already given as {volume} µl of {variant}"
    :unknown_tube(tube) => "tube {tube} can't be corrected, since it hasn't been listed before"
    :variant_differs(tube, variant) =>
      "tube {tube} was given as {variant}, and only its volume can be corrected"
    :less_than_spent(tube, spent) =>
      "tube {tube} can't be corrected to less than the {spent} µl that was already booked from it"
    :invalid_layout => "a plate uses a well or a variant twice, or displaces a control"
    :not_asked_for => "a plate has a repeat that isn't waiting at its temperature"
    :not_enough_sample => "a plate draws on a tube that doesn't have the sample"
    :unknown_plate(number) => "plate {plates.name(number)} hasn't been launched"
    :already_settled(number) => "plate {plates.name(number)} was already read or declared lost"
    :mixed_up(fit) => {
      way = if fit.is_turned { " turned round" } else { "" }
      "the controls fail here, but fit plate {plates.name(fit.plate)}{way}"
    }
  }
}

pub fn Lab.new() -> Lab {
  claim result.all_sample_times_match_doses()

  Lab {
    ledger: Ledger.new(),
    runs: [],
    assays: Map(),
    tubes_by_variant: Map(),
    waitlists: Waitlists.new(),
  }
}

// Returns the ids of a variant's tubes that still have a dose, oldest first.
pub fn Lab.usable_tubes(self, variant: Str) -> List<Text> {
  claim every id in result { has_dose(@ledger.tubes, id, variant) }
  claim every id, _ in @ledger.tubes {
    if has_dose(@ledger.tubes, id, variant) { result.has(id) }
  }

  claim every time: Moment {
    if @had_sample_by(variant, time) {
      result.size > 0 and @ledger.tubes[result[0]].arrived <= time
    }
  }

  ids = @tubes_by_variant.get(variant) else return []
  ids.filter(id => @ledger.tubes[id].left >= ledger.dose)
}

// Whether a tube that still has a dose had arrived by this time. The variant's earlier tubes have
// to have arrived by then too, which only makes a difference if the clock has been put back.
pub spec fn Lab.had_sample_by(self, variant: Str, time: Moment) -> Bool {
  ids = @tubes_by_variant.get(variant) else return false
  any i in 0..ids.size {
    has_dose(@ledger.tubes, ids[i], variant) and every j in 0..=i {
      @ledger.tubes.get(ids[j]) is some(tube) and tube.arrived <= time
    }
  }
}

// Whether the assay's next repeat has a dose set aside, and has been waiting, with sample at hand,
// since this time or before.
pub spec fn Lab.has_waited_since(self, key: AssayKey, time: Moment) -> Bool {
  @assays.get(key) is some(assay)
    and assay.queue.first() is some(queued)
    and queued <= time
    and (@had_sample_by(key.variant, time)
      or (assay.sample_since.first() is some(since) and since <= time))
    and @has_dose_set_aside(key)
}

// Whether the assays of other temperatures are as they were, and tubes have only lost sample.
pub spec fn Lab.only_drew_on(self, before: Lab, temperature: Temperature) -> Bool {
  (every key: AssayKey {
    key.temperature == temperature or @assays.get(key) == before.assays.get(key)
  })
    and @tubes_by_variant == before.tubes_by_variant
    and (every id: Text { @ledger.tubes.has(id) == before.ledger.tubes.has(id) })
    and every id, tube in @ledger.tubes {
      before.ledger.tubes.get(id) is some(earlier)
        and tube.variant == earlier.variant
        and tube.arrived == earlier.arrived
        and tube.left <= earlier.left
    }
}

pub fn Lab.doses_left(self, variant: Str) -> Int {
  claim result == @doses(variant)

  ids = @tubes_by_variant.get(variant) else return 0
  ids.sum(id => @ledger.tubes[id].left / ledger.dose)
}

spec fn Lab.doses(self, variant: Str) -> Int {
  ids = @tubes_by_variant.get(variant) else return 0
  ids.sum(id => doses_in(@ledger.tubes, id))
}

spec fn doses_in(tubes: Map<Text, Tube>, id: Text) -> Int {
  (tubes.get(id)?.left else 0) / ledger.dose
}

// How many of the assay's waiting repeats have no dose set aside.
pub fn Lab.doses_short(self, key: AssayKey) -> Size {
  claim result == @shortfall(key)

  @waitlists.unserved(key, @doses_left(key.variant))
}

pub spec fn Lab.shortfall(self, key: AssayKey) -> Int {
  opaque
  waitlists.unserved_at(@waitlists.of(key.variant), key.temperature, @doses(key.variant))
}

// Whether the assay's next repeat is among the first of its variant's, as far as the doses go.
pub spec fn Lab.has_dose_set_aside(self, key: AssayKey) -> Bool {
  @assays.get(key) is some(assay) and @shortfall(key) < assay.queue.size
}

pub spec fn Lab.has_set_aside_for(self, launch: Launch) -> Bool {
  every repeat in launch.repeats {
    @has_dose_set_aside(AssayKey { variant: repeat.variant, temperature: launch.temperature })
  }
}

// Whether the assay's next repeat has a sample time, as each one with a dose set aside does.
pub spec fn Lab.next_has_sample_time(self, key: AssayKey) -> Bool {
  @assays.get(key) is some(assay) and assay.sample_since.size > 0
}

// Whether each of the plate's repeats has a sample time, which shows that it has a dose set aside.
pub spec fn Lab.has_sample_times_for(self, launch: Launch) -> Bool {
  every repeat in launch.repeats {
    @next_has_sample_time(AssayKey { variant: repeat.variant, temperature: launch.temperature })
  }
}

// Whether each assay has as many waiting repeats without a dose as it had.
pub spec fn Lab.is_as_short(self, before: Lab) -> Bool {
  every key: AssayKey { @shortfall(key) == before.shortfall(key) }
}

// When each of the variant's first `count` doses arrived, in the order that they're drawn.
fn Lab.dose_arrivals(self, variant: Str, count: Size) -> List<Moment> {
  var arrivals = List<Moment>()
  for id in @tubes_by_variant[variant] {
    if arrivals.size >= count { break }
    tube = @ledger.tubes[id]
    arrivals.grow_by(min(tube.left / ledger.dose, count - arrivals.size), tube.arrived)
  }

  arrivals
}

// Tells the assays of these variants which of their waiting repeats now have a dose set aside.
fn Lab.set_doses_aside(edit self, variants: [Text], now: Moment) {
  claim @only_sample_times_changed(old self, variants) and @is_as_short(old self)
  claim sample_times_kept_or_updated(old @assays, self, now)
  claim every key, _ in @assays {
    not variants.has(key.variant) or @sample_times_match_doses(key)
  }

  for at, variant in variants {
    invariant @only_sample_times_changed(old self, variants) and @is_as_short(old self)
    invariant sample_times_kept_or_updated(old @assays, self, now)
    invariant every key, _ in @assays {
      not variants[..at].has(key.variant) or @sample_times_match_doses(key)
    }

    temperatures = @waitlists.temperatures(variant)
    for done, temperature in temperatures {
      invariant @only_sample_times_changed(old self, variants) and @is_as_short(old self)
      invariant sample_times_kept_or_updated(old @assays, self, now)
      invariant every key, _ in @assays {
        if variants[..at].has(key.variant)
            or (key.variant == variant and temperatures[..done].has(key.temperature)) {
          @sample_times_match_doses(key)
        }
      }

      @set_aside_for(AssayKey { variant, temperature }, now)
    }
  }
}

fn Lab.set_aside_for(edit self, key: AssayKey, now: Moment) {
  claim @only_sample_times_changed(old self, [key.variant])
    and @is_as_short(old self)
    and @sample_times_match_doses(key)
  claim sample_times_kept_or_updated(old @assays, self, now)
  claim every other: AssayKey {
    other == key or @assays.get(other) == (old @assays).get(other)
  }

  count = @assays[key].queue.size - @doses_short(key)
  arrivals = @dose_arrivals(key.variant, count)
  @assays[key].set_aside(count, arrivals, now)
}

spec fn Lab.all_sample_times_match_doses(self) -> Bool {
  every key, _ in @assays { @sample_times_match_doses(key) }
}

// As `all_sample_times_match_doses`, for all variants other than these.
spec fn Lab.other_sample_times_match_doses(self, variants: [Text]) -> Bool {
  every key, _ in @assays { variants.has(key.variant) or @sample_times_match_doses(key) }
}

// Whether the assay has a sample time for each repeat with a dose set aside, and for no other.
spec fn Lab.sample_times_match_doses(self, key: AssayKey) -> Bool {
  @assays.get(key) is some(assay) and assay.sample_since.size == assay.queue.size - @shortfall(key)
}

// Whether each sample time that has been added is `now` or earlier.
spec fn adds_no_sample_time_after(
  before: Map<AssayKey, Assay>,
  after: Map<AssayKey, Assay>,
  now: Moment,
) -> Bool {
  every key, assay in after {
    every at, since in assay.sample_since {
      since <= now or at < (before.get(key)?.sample_since.size else 0)
    }
  }
}

// Whether no waiting repeat that still has a dose set aside has a later start to its wait.
spec fn Lab.keeps_waits(self, before: Lab) -> Bool {
  every key, earlier in before.assays {
    @assays.get(key) is some(later) and later.keeps_waits(earlier, @shortfall(key))
  }
}

spec fn Lab.has_moved_up(self, before: Lab, launch: Launch) -> Bool {
  every repeat in launch.repeats {
    key = AssayKey { variant: repeat.variant, temperature: launch.temperature }
    before.assays.get(key) is some(earlier)
      and @assays.get(key) is some(later)
      and later.has_moved_up(earlier)
  }
}

spec fn Lab.has_taken(self, request: Request) -> Bool {
  is_recorded(@ledger.tubes, request)
    and @assays.get(request.assay()) is some(assay)
    and assay.wanted >= request.repeats
}

spec fn Lab.has_taken_all(self, requests: [Request]) -> Bool {
  every request in requests { @has_taken(request) }
}

spec fn is_recorded(tubes: Map<Text, Tube>, request: Request) -> Bool {
  tubes.get(request.tube) is some(tube)
    and tube.variant == request.variant
    and tube.volume == request.volume
}

spec fn corrects(requests: [Request], id: Text) -> Bool {
  requests.any(it => it.is_correction and it.tube == id)
}

// Whether each tube is still the same one, with the same volume unless a request corrects it.
spec fn keeps_tubes(before: Map<Text, Tube>, after: Map<Text, Tube>, requests: [Request]) -> Bool {
  every id, tube in before {
    after.get(id) is some(later)
      and later.variant == tube.variant
      and later.arrived == tube.arrived
      and (later.volume == tube.volume or corrects(requests, id))
  }
}

// Whether each variant's tubes are in the order that they were, with any new ones after them.
spec fn keeps_order(before: Map<Text, List<Text>>, after: Map<Text, List<Text>>) -> Bool {
  every variant, ids in before {
    after.get(variant) is some(later) and ids.is_prefix_of(later)
  }
}

spec fn Lab.is_running(self, number: Int) -> Bool {
  1 <= number <= @runs.size and @runs[number - 1].outcome is :running
}

// Whether a repeat of the assay is waiting, and the tube has a dose of its variant.
pub spec fn Lab.can_start(self, key: AssayKey, tube: Text) -> Bool {
  @assays.get(key) is some(assay)
    and assay.queue.size > 0
    and has_dose(@ledger.tubes, tube, key.variant)
}

pub spec fn Lab.can_launch(self, launch: Launch) -> Bool {
  plates.is_layout(launch.repeats) and every repeat in launch.repeats {
    @can_start(AssayKey { variant: repeat.variant, temperature: launch.temperature }, repeat.tube)
  }
}

spec fn Lab.has_booked(self, before: Lab, launch: Launch) -> Bool {
  @runs.size == before.runs.size + 1
    and @is_running(@runs.size)
    and @ledger.plates.last() is some(plate)
    and plate.temperature == launch.temperature
    and plate.pattern == launch.pattern
    and plate.repeats == launch.repeats
}

// Whether the assays and the tubes of all other variants are as they were.
pub spec fn Lab.has_only_used(self, before: Lab, repeats: [Repeat]) -> Bool {
  (every key: AssayKey {
    repeats.any(repeat => repeat.variant == key.variant)
      or @assays.get(key) == before.assays.get(key)
  })
    and (every id, tube in before.ledger.tubes {
      repeats.any(repeat => repeat.variant == tube.variant) or @ledger.tubes.get(id) == tube
    })
}

// Returns false if the event says nothing new. So a file that's taken in twice, by mistake or after
// a crash, only counts once.
pub fn Lab.apply(edit self, event: Event, now: Moment) -> Bool {
  claim if fails { identical(self, old self) }

  // An event that isn't new changes nothing, so the history can leave it out.
  claim if succeeds and not result { identical(self, old self) }

  // A submission is refused only if it disagrees about a tube, or has a correction that can't be
  // made. Otherwise its tubes are recorded as they were given, and its repeats are wanted.
  claim if event is :submitted(submission) {
    succeeds == tubes_agree(old @ledger.tubes, submission.requests)
  }

  claim if succeeds and event is :submitted(submission) { @has_taken_all(submission.requests) }

  // So it's nothing new the second time, even if it has corrections.
  claim if event is :submitted(submission) and (old self).has_taken_all(submission.requests) {
    succeeds and not result
  }

  // It books nothing and gives back no dose, so what's left in a tube follows its volume.
  claim if event is :submitted(_) { @ledger.plates == old @ledger.plates }

  // Nothing else adds an assay, so a repeat can't go on a plate of another temperature.
  claim every key, _ in @assays {
    (old @assays).has(key)
      or (event is :submitted(submission) and submission.requests.any(it => it.assay() == key))
  }

  // No assay ever wants fewer good repeats than it did.
  claim every key, before in old @assays {
    @assays.get(key) is some(after) and after.wanted >= before.wanted
  }

  // No tube is relabeled, only a correction changes a volume, and no booking is taken back.
  claim if event is :submitted(submission) {
    keeps_tubes(old @ledger.tubes, @ledger.tubes, submission.requests)
  } else {
    keeps_tubes(old @ledger.tubes, @ledger.tubes, [])
  }

  claim keeps_order(old @tubes_by_variant, @tubes_by_variant)
  claim (old @ledger.plates).is_prefix_of(@ledger.plates)

  // A plate is refused only if it breaks a rule. Otherwise it's booked as it was laid out.
  claim if event is :launched(launch) { succeeds == (old self).can_launch(launch) }
  claim if succeeds and event is :launched(launch) { result and @has_booked(old self, launch) }

  // A launch leaves the variants that aren't on the plate as they were.
  claim if event is :launched(launch) { @has_only_used(old self, launch.repeats) }

  // Nor does it touch the repeats at other temperatures, unless it takes one's dose.
  claim if event is :launched(launch) and (old self).has_sample_times_for(launch) {
    @only_drew_on(old self, launch.temperature)
  }

  // The repeats behind those on the plate move up, each with its own wait.
  claim if succeeds and event is :launched(launch) and (old self).has_sample_times_for(launch) {
    @has_moved_up(old self, launch)
  }

  // A plate whose doses were set aside for it takes no other repeat's. One whose doses weren't is
  // still booked, since an old history may have it.
  claim if event is :launched(launch) and (old self).has_set_aside_for(launch) {
    @is_as_short(old self)
  }

  // Just the repeats that have a dose set aside have a sample time, so each one's wait begins as
  // soon as it gets a dose.
  claim if (old self).all_sample_times_match_doses() { @all_sample_times_match_doses() }
  claim adds_no_sample_time_after(old @assays, @assays, now)

  // A repeat that keeps its dose never starts its wait again, whatever is sent.
  claim event is :launched(_) or @keeps_waits(old self)

  // A plate that's out always takes its loss, and any readings but those that fit elsewhere.
  claim if event is :read(readout) and (old self).is_running(readout.plate) {
    fails == mixups.is_mixed_up(readout.signals, old @ledger.plates, readout.plate)
  }

  claim if succeeds and event is :read(readout) {
    reading = Reading(readout.signals, @ledger.plates[readout.plate - 1].pattern)
    @runs[readout.plate - 1].outcome == :read(reading)
  }

  claim if event is :lost(loss) and (old self).is_running(loss.plate) {
    succeeds and @runs[loss.plate - 1].outcome is :lost
  }

  // What became of a plate is final until it's recalled, so a failed one can't be made to pass.
  claim every index, run in old @runs {
    if run.outcome is not :running
        and not (event is :recalled(recall) and recall.plate == index + 1) {
      index < @runs.size and @runs[index] == run
    }
  }

  // Any plate that has been launched can be recalled, which changes nothing if it's out.
  claim if event is :recalled(recall) { succeeds == (1 <= recall.plate <= old @runs.size) }
  claim if succeeds and event is :recalled(recall) {
    @is_running(recall.plate) and result == not (old self).is_running(recall.plate)
  }

  // A recall leaves the plate's readings in no result, and gives back no dose.
  claim if succeeds and event is :recalled(recall) {
    every _, assay in @assays { assay.measurements.all(each => each.plate != recall.plate) }
  }

  claim if event is :recalled(_) { identical(@ledger, old @ledger) }

  // A plate that's out stays out until its own readings or its loss are sent.
  claim every index, run in old @runs {
    (index < @runs.size and @runs[index] == run)
      or run.outcome is not :running
      or (event is :read(readout) and readout.plate == index + 1)
      or (event is :lost(loss) and loss.plate == index + 1)
  }

  match event {
    :submitted(submission) => @submit(submission.requests, now)
    :launched(launch) => {
      @launch(launch, now)
      true
    }
    :read(readout) => @read(readout.plate, readout.signals, now)
    :lost(loss) => @settle(loss.plate, :lost, now)
    :recalled(recall) => @recall(recall.plate, now)
  }
}

spec fn tubes_agree(tubes: Map<Text, Tube>, requests: [Request]) -> Bool {
  every request in requests {
    agrees_with_record(tubes, request, requests) and every other in requests {
      other.tube != request.tube
        or (other.variant == request.variant and other.volume == request.volume)
    }
  }
}

spec fn agrees_with_record(tubes: Map<Text, Tube>, request: Request, requests: [Request]) -> Bool {
  if request.is_correction { return can_correct(tubes, request) }
  not tubes.has(request.tube) or is_recorded(tubes, request) or corrects(requests, request.tube)
}

spec fn can_correct(tubes: Map<Text, Tube>, request: Request) -> Bool {
  tubes.get(request.tube) is some(tube)
    and tube.variant == request.variant
    and request.volume >= tube.volume - tube.left
}

// Returns the ids of the tubes that the requests correct, or fails if one of them can't be.
fn Lab.check_corrections(self, requests: [Request]) -> Set<Text> {
  claim succeeds == every request in requests {
    not request.is_correction or can_correct(@ledger.tubes, request)
  }

  claim if succeeds {
    every id: Text { result.has(id) == corrects(requests, id) }
  }

  var corrected = Set<Text>()
  for at, request in requests {
    invariant every id: Text { corrected.has(id) == corrects(requests[..at], id) }

    if not request.is_correction { continue }
    tube = @ledger.tubes.get(request.tube) else fail Refusal.unknown_tube(request.tube)
    if tube.variant != request.variant { fail Refusal.variant_differs(request.tube, tube.variant) }

    // Any less would leave repeats booked without enough sample.
    if request.volume < tube.spent() { fail Refusal.less_than_spent(request.tube, tube.spent()) }
    corrected.add(request.tube)
  }

  corrected
}

// Fails if a request disagrees about a tube with the ledger, or with an earlier request. A tube
// that's being corrected is like a new one, whose first request sets what the others have to say.
fn Lab.check_tubes(self, requests: [Request]) {
  claim succeeds == tubes_agree(@ledger.tubes, requests)

  corrected = @check_corrections(requests)
  var first_given = Map<Text, (Text, Microliters)>()
  for at, request in requests {
    invariant every id, (variant, volume) in first_given {
      requests.any(it => it.tube == id and it.variant == variant and it.volume == volume)
    }

    invariant every earlier in requests[..at] {
      if @ledger.tubes.has(earlier.tube) and not corrected.has(earlier.tube) {
        is_recorded(@ledger.tubes, earlier)
      } else {
        first_given.get(earlier.tube) is some((variant, volume))
          and variant == earlier.variant
          and volume == earlier.volume
      }
    }

    (variant, volume) = if @ledger.tubes.get(request.tube) is some(tube)
        and not corrected.has(request.tube) {
      (copy tube.variant, tube.volume)
    } else {
      copy first_given.get_or_insert(request.tube, (copy request.variant, request.volume))
    }

    if variant != request.variant or volume != request.volume {
      fail Refusal.tube_differs(request.tube, variant, volume)
    }
  }
}

fn Lab.submit(edit self, requests: [Request], now: Moment) -> Bool {
  claim if fails { identical(self, old self) }
  claim if succeeds { @has_taken_all(requests) }
  claim if (old self).has_taken_all(requests) { succeeds and not result }
  claim has_grown(old @assays, @assays, requests)
  claim succeeds == tubes_agree(old @ledger.tubes, requests)
  claim if succeeds and not result { identical(self, old self) }
  claim keeps_tubes(old @ledger.tubes, @ledger.tubes, requests)
  claim keeps_order(old @tubes_by_variant, @tubes_by_variant)
  claim @ledger.plates == old @ledger.plates and identical(@runs, old @runs)
  claim @keeps_waits(old self)
  claim if (old self).all_sample_times_match_doses() { @all_sample_times_match_doses() }
  claim adds_no_sample_time_after(old @assays, @assays, now)

  @check_tubes(requests)
  variants = Set.of(requests.map(it => copy it.variant)).keys()
  var is_new = false
  for at, request in requests {
    invariant tubes_agree(@ledger.tubes, requests)
    invariant every earlier in requests[..at] { @has_taken(earlier) }
    invariant is_new or identical(self, old self)
    invariant not (is_new and (old self).has_taken_all(requests))
    invariant keeps_tubes(old @ledger.tubes, @ledger.tubes, requests)
    invariant keeps_order(old @tubes_by_variant, @tubes_by_variant)
    invariant @ledger.plates == old @ledger.plates
    invariant has_grown(old @assays, @assays, requests) and only_queued(old @assays, @assays)
    invariant @has_only_touched(old self, variants)
    invariant every key, assay in @assays {
      (old @assays).has(key) or assay.sample_since.is_empty()
    }

    if @add_request(request, now) { is_new = true }
  }

  // This comes last, so that a repeat keeps its dose if one row takes it and another gives it back.
  proof other_sample_times_still_match(old self, self, variants)
  if is_new { @set_doses_aside(variants, now) }

  is_new
}

// Whether no assay wants less than before, and each new one is among the requests.
spec fn has_grown(
  before: Map<AssayKey, Assay>,
  after: Map<AssayKey, Assay>,
  requests: [Request],
) -> Bool {
  (every key, assay in before { after.get(key) is some(now) and now.wanted >= assay.wanted })
    and (every key, _ in after { before.has(key) or requests.any(it => it.assay() == key) })
}

// The request has been checked, so it only gives a tube another volume if that's being corrected.
fn Lab.add_request(edit self, request: Request, now: Moment) -> Bool {
  proved require not @ledger.tubes.has(request.tube) or can_correct(@ledger.tubes, request)

  is_new_tube = @ledger.add_tube(request.tube, request.variant, request.volume, now)
  if is_new_tube {
    @tubes_by_variant.get_or_insert(request.variant, []).push(request.tube)
  }

  is_corrected = not is_new_tube and @ledger.correct(request.tube, request.volume)
  edit assay = @assays.get_or_insert(request.assay(), Assay.new())
  is_raised = request.repeats > assay.wanted
  queued = assay.want(request.repeats, now)
  if queued > 0 { @waitlists.join(request.assay(), queued, now) }
  is_new_tube or is_corrected or is_raised
}

fn Lab.launch(edit self, launch: Launch, now: Moment) {
  claim if fails { identical(self, old self) }
  claim succeeds == (old self).can_launch(launch)
  claim if succeeds { @has_booked(old self, launch) }
  claim @has_only_used(old self, launch.repeats)
  claim if (old self).has_sample_times_for(launch) { @only_drew_on(old self, launch.temperature) }
  claim if succeeds and (old self).has_sample_times_for(launch) { @has_moved_up(old self, launch) }
  claim @keeps_tubes_and_requests(old self) and (old @runs).is_prefix_of(@runs)
  claim if (old self).all_sample_times_match_doses() { @all_sample_times_match_doses() }
  claim adds_no_sample_time_after(old @assays, @assays, now)
  claim (old @ledger.plates).is_prefix_of(@ledger.plates)
  claim if (old self).has_set_aside_for(launch) { @is_as_short(old self) }

  plate =
    Plate.of(launch.temperature, launch.pattern, launch.repeats) else fail Refusal.invalid_layout
  is_asked_for = plate.repeats.all(repeat => {
    @assays.get(assay_of(plate, repeat)) is some(assay) and not assay.queue.is_empty()
  })

  if not is_asked_for { fail Refusal.not_asked_for }
  if not @ledger.book(plate) { fail Refusal.not_enough_sample }

  // A plate in an old history may take a dose that was set aside for another repeat.
  had_doses_set_aside =
    plate.repeats.all(repeat => @assays[assay_of(plate, repeat)].sample_since.size > 0)

  @runs.push(Run { launched: now, outcome: :running })
  start_repeats(edit @assays, edit @waitlists, plate)
  proof all_stay_as_short(old self, self, plate, launch)
  if had_doses_set_aside { return }

  variants = plate.repeats.map(it => copy it.variant)
  proof other_sample_times_still_match(old self, self, variants)
  @set_doses_aside(variants, now)
}

fn start_repeats(edit assays: Map<AssayKey, Assay>, edit listed: Waitlists, plate: Plate) {
  proved require lists_all(listed, assays)
  proved require every key, assay in assays { well_of(plate, key) is none or assay.queue.size > 0 }
  claim every key: AssayKey { assays.has(key) == (old assays).has(key) }
  claim every key, assay in assays { has_started((old assays)[key], assay, well_of(plate, key)) }
  claim lists_all(listed, assays) and have_left(old listed, listed, plate, plate.repeats.size)

  for at, repeat in plate.repeats {
    invariant lists_all(listed, assays) and have_left(old listed, listed, plate, at)
    invariant every key: AssayKey { assays.has(key) == (old assays).has(key) }
    invariant every key, assay in assays {
      has_started((old assays)[key], assay, well_among(plate, at, key))
    }

    proof next_repeat(plate, at)
    assays[assay_of(plate, repeat)].start(repeat.well)
    listed.leave(assay_of(plate, repeat))
  }
}

// What the launch of a plate does to an assay, which has `well` on that plate.
spec fn has_started(before: Assay, after: Assay, well: Well?) -> Bool {
  if well is none { return after == before }
  after.running == before.running + 1
    and after.has_moved_up(before)
    and after.wanted == before.wanted
    and after.measurements == before.measurements
}

fn Lab.check_launched(self, number: Int) {
  if not 1 <= number <= @runs.size { fail Refusal.unknown_plate(number) }
}

fn Lab.read(edit self, number: Int, signals: Signals, now: Moment) -> Bool {
  @check_launched(number)
  if @runs[number - 1].outcome is :running
      and mixups.find(signals, @ledger.plates, number) is some(fit) {
    fail Refusal.mixed_up(fit)
  }

  @settle(number, :read(Reading(signals, @ledger.plates[number - 1].pattern)), now)
}

// Ends a plate's run. Each of its repeats is measured, or else queued again if it's needed.
fn Lab.settle(edit self, number: Int, outcome: Outcome, now: Moment) -> Bool {
  proved require if outcome is :read(reading) {
    @ledger.plates.get(number - 1)?.pattern == reading.pattern
  }

  claim if fails or not result { identical(self, old self) }
  claim if (old self).is_running(number) { succeeds }
  claim if succeeds {
    1 <= number <= @runs.size and @runs[number - 1].outcome == outcome
  }

  claim if not (old self).is_running(number) { identical(self, old self) }
  claim @has_only_changed_run(old self, number) and @keeps_waits(old self)
  claim if (old self).all_sample_times_match_doses() { @all_sample_times_match_doses() }
  claim adds_no_sample_time_after(old @assays, @assays, now)

  @check_launched(number)
  if @runs[number - 1].outcome == outcome { return false }
  if @runs[number - 1].outcome is not :running { fail Refusal.already_settled(number) }

  @runs[number - 1].outcome = outcome
  proof one_fewer_out(@ledger.plates, old @runs, @runs, number - 1)
  requeued =
    end_repeats(edit @assays, edit @waitlists, @ledger.plates[number - 1], number, outcome, now)
  prove only_queued(old @assays, @assays)
  proof other_sample_times_still_match(old self, self, requeued)
  @set_doses_aside(requeued, now)
  true
}

// Returns the variants whose repeats were queued again.
fn end_repeats(
  edit assays: Map<AssayKey, Assay>,
  edit listed: Waitlists,
  plate: Plate,
  number: Int,
  outcome: Outcome,
  now: Moment,
) -> List<Text> {
  proved require lists_all(listed, assays)
  proved require every key, assay in assays { well_of(plate, key) is none or assay.running > 0 }
  claim every key: AssayKey { assays.has(key) == (old assays).has(key) }
  claim every key, assay in assays {
    has_ended((old assays)[key], assay, well_of(plate, key), number, outcome, now)
  }

  claim lists_all(listed, assays) and are_same_but_for(old listed, listed, result)

  var requeued = List<Text>()
  for at, repeat in plate.repeats {
    invariant lists_all(listed, assays) and are_same_but_for(old listed, listed, requeued)
    invariant every key: AssayKey { assays.has(key) == (old assays).has(key) }
    invariant every key, assay in assays {
      has_ended((old assays)[key], assay, well_among(plate, at, key), number, outcome, now)
    }

    proof next_repeat(plate, at)
    edit assay = assays[assay_of(plate, repeat)]
    if outcome is :read(reading) and reading.activity(repeat.well) is some(activity) {
      assay.measure(Measurement { plate: number, well: repeat.well, activity })
    } else if assay.spoil(now) {
      listed.join(assay_of(plate, repeat), 1, now)
      requeued.push(repeat.variant)
    }
  }

  requeued
}

// What the end of a plate does to an assay, which had `its_well` on that plate.
spec fn has_ended(
  before: Assay,
  after: Assay,
  its_well: Well?,
  plate: Int,
  outcome: Outcome,
  now: Moment,
) -> Bool {
  well = its_well else return after == before
  if after.running != before.running - 1 or after.wanted != before.wanted { return false }
  if after.sample_since != before.sample_since { return false }
  if activity_in(outcome, well) is some(activity) {
    after.queue == before.queue
      and after.measurements.size == before.measurements.size + 1
      and before.measurements.is_prefix_of(after.measurements)
      and after.measurements.last() is some(newest)
      and newest.plate == plate
      and newest.well == well
      and newest.activity == activity
  } else {
    is_needed = after.measurements.size + after.running < after.wanted
    after.measurements == before.measurements
      and after.queue == if is_needed { before.queue + [now] } else { before.queue }
  }
}

// Takes back a plate's readings or its loss, so that it's out again.
fn Lab.recall(edit self, number: Int, now: Moment) -> Bool {
  claim if fails or not result { identical(self, old self) }
  claim succeeds == (1 <= number <= old @runs.size)
  claim if succeeds {
    @is_running(number) and result == not (old self).is_running(number)
  }

  claim @has_only_changed_run(old self, number) and @keeps_waits(old self)
  claim if (old self).all_sample_times_match_doses() { @all_sample_times_match_doses() }
  claim adds_no_sample_time_after(old @assays, @assays, now)

  @check_launched(number)
  if @runs[number - 1].outcome is :running { return false }

  @runs[number - 1].outcome = :running
  proof one_fewer_out(@ledger.plates, @runs, old @runs, number - 1)
  recall_repeats(edit @assays, edit @waitlists, @ledger.plates[number - 1], number)
  variants = @ledger.plates[number - 1].repeats.map(it => copy it.variant)
  proof other_sample_times_still_match(old self, self, variants)
  @set_doses_aside(variants, now)
  true
}

fn recall_repeats(
  edit assays: Map<AssayKey, Assay>,
  edit listed: Waitlists,
  plate: Plate,
  number: Int,
) {
  proved require lists_all(listed, assays)
  claim every key: AssayKey { assays.has(key) == (old assays).has(key) }
  claim every key, assay in assays {
    was_recalled((old assays)[key], assay, well_of(plate, key), number)
  }

  claim lists_all(listed, assays)
  claim are_same_but_for(old listed, listed, plate.repeats.map(it => it.variant))

  for at, repeat in plate.repeats {
    invariant lists_all(listed, assays)
    invariant are_same_but_for(old listed, listed, plate.repeats.map(it => it.variant))
    invariant every key: AssayKey { assays.has(key) == (old assays).has(key) }
    invariant every key, assay in assays {
      was_recalled((old assays)[key], assay, well_among(plate, at, key), number)
    }

    proof next_repeat(plate, at)
    if assays[assay_of(plate, repeat)].recall(number) { listed.call_off(assay_of(plate, repeat)) }
  }
}

// What the recall of a plate does to an assay, which has `well` on that plate.
spec fn was_recalled(before: Assay, after: Assay, well: Well?, plate: Int) -> Bool {
  if well is none { return after == before }
  if after.running != before.running + 1 or after.wanted != before.wanted { return false }
  if after.sample_since != before.sample_since[..min(before.sample_since.size, after.queue.size)] {
    return false
  }

  if not after.queue.is_prefix_of(before.queue) { return false }
  if before.measurements.find_where(each => each.plate == plate) is some(at) {
    after.measurements == before.measurements.without(at)
  } else {
    after.measurements == before.measurements
  }
}
