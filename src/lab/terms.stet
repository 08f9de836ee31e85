// The terms of the lab's public claims. They're never built, and say what the code has to do.
part of lab

// ## Plates and results

// The well in which a plate has a repeat of this assay, if it has one.
spec fn well_of(plate: Plate, key: AssayKey) -> Well? {
  if plate.temperature != key.temperature { return none }
  plate.repeats.first_where(repeat => repeat.variant == key.variant)?.well
}

spec fn activity_in(outcome: Outcome, well: Well) -> Percent? {
  if outcome is :read(reading) { reading.activity(well) } else { none }
}

spec fn is_trusted(runs: [Run], measurement: Measurement) -> Bool {
  1 <= measurement.plate <= runs.size
    and runs[measurement.plate - 1].outcome is :read(reading)
    and reading.fault() is none
    and reading.activity(measurement.well) == measurement.activity
}

spec fn is_out(booked: [Plate], runs: [Run], key: AssayKey, index: Int) -> Bool {
  0 <= index < min(booked.size, runs.size)
    and runs[index].outcome is :running
    and well_of(booked[index], key) is not none
}

spec fn plates_out(booked: [Plate], runs: [Run], key: AssayKey) -> Int {
  range_list(0, runs.size).count(index => is_out(booked, runs, key, index))
}

spec fn Lab.is_running(self, number: Int) -> Bool {
  1 <= number <= @runs.size and @runs[number - 1].outcome is :running
}

// ## Tubes and lists of samples

spec fn is_recorded(tubes: Map<Text, Tube>, request: Request) -> Bool {
  tubes.get(request.tube) is some(tube)
    and tube.variant == request.variant
    and tube.volume == request.volume
}

spec fn corrects(requests: [Request], id: Text) -> Bool {
  requests.any(it => it.is_correction and it.tube == id)
}

spec fn can_correct(tubes: Map<Text, Tube>, request: Request) -> Bool {
  tubes.get(request.tube) is some(tube)
    and tube.variant == request.variant
    and request.volume >= tube.volume - tube.left
}

spec fn agrees_with_record(tubes: Map<Text, Tube>, request: Request, requests: [Request]) -> Bool {
  if request.is_correction { return can_correct(tubes, request) }
  not tubes.has(request.tube) or is_recorded(tubes, request) or corrects(requests, request.tube)
}

spec fn tubes_agree(tubes: Map<Text, Tube>, requests: [Request]) -> Bool {
  every request in requests {
    agrees_with_record(tubes, request, requests) and every other in requests {
      other.tube != request.tube
        or (other.variant == request.variant and other.volume == request.volume)
    }
  }
}

spec fn Lab.has_taken(self, request: Request) -> Bool {
  is_recorded(@ledger.tubes, request)
    and @assays.get(request.assay()) is some(assay)
    and assay.wanted >= request.repeats
}

spec fn Lab.has_taken_all(self, requests: [Request]) -> Bool {
  every request in requests { @has_taken(request) }
}

// Whether each tube is still the same one, with the same volume unless a request corrects it.
spec fn keeps_tubes(before: Map<Text, Tube>, after: Map<Text, Tube>, requests: [Request]) -> Bool {
  every id, tube in before {
    after.get(id) is some(later)
      and later.variant == tube.variant
      and later.arrived == tube.arrived
      and (later.volume == tube.volume or corrects(requests, id))
  }
}

// Whether each variant's tubes are in the order that they were, with any new ones after them.
spec fn keeps_order(before: Map<Text, List<Text>>, after: Map<Text, List<Text>>) -> Bool {
  every variant, ids in before {
    after.get(variant) is some(later) and ids.is_prefix_of(later)
  }
}

// ## Doses

spec fn lists_all(listed: Waitlists, assays: Map<AssayKey, Assay>) -> Bool {
  every key: AssayKey { listed.waiting(key) == (assays.get(key)?.queue.size else 0) }
}

spec fn doses_in(tubes: Map<Text, Tube>, id: Text) -> Int {
  (tubes.get(id)?.left else 0) / ledger.dose
}

spec fn Lab.doses(self, variant: Str) -> Int {
  ids = @tubes_by_variant.get(variant) else return 0
  ids.sum(id => doses_in(@ledger.tubes, id))
}

pub spec fn Lab.shortfall(self, key: AssayKey) -> Int {
  opaque
  waitlists.unserved_at(@waitlists.of(key.variant), key.temperature, @doses(key.variant))
}

// Whether the assay's next repeat is among the first of its variant's, as far as the doses go.
pub spec fn Lab.has_dose_set_aside(self, key: AssayKey) -> Bool {
  @assays.get(key) is some(assay) and @shortfall(key) < assay.queue.size
}

pub spec fn Lab.has_set_aside_for(self, launch: Launch) -> Bool {
  every repeat in launch.repeats {
    @has_dose_set_aside(AssayKey { variant: repeat.variant, temperature: launch.temperature })
  }
}

// Whether each assay has as many waiting repeats without a dose as it had.
pub spec fn Lab.is_as_short(self, before: Lab) -> Bool {
  every key: AssayKey { @shortfall(key) == before.shortfall(key) }
}

// ## Sample times and waits

// Whether the assay has a sample time for each repeat with a dose set aside, and for no other.
spec fn Lab.sample_times_match_doses(self, key: AssayKey) -> Bool {
  @assays.get(key) is some(assay) and assay.sample_since.size == assay.queue.size - @shortfall(key)
}

spec fn Lab.all_sample_times_match_doses(self) -> Bool {
  every key, _ in @assays { @sample_times_match_doses(key) }
}

// Whether the assay's next repeat has a sample time, as each one with a dose set aside does.
pub spec fn Lab.next_has_sample_time(self, key: AssayKey) -> Bool {
  @assays.get(key) is some(assay) and assay.sample_since.size > 0
}

// Whether each of the plate's repeats has a sample time, which shows that it has a dose set aside.
pub spec fn Lab.has_sample_times_for(self, launch: Launch) -> Bool {
  every repeat in launch.repeats {
    @next_has_sample_time(AssayKey { variant: repeat.variant, temperature: launch.temperature })
  }
}

// Whether each sample time that has been added is `now` or earlier.
spec fn adds_no_sample_time_after(
  before: Map<AssayKey, Assay>,
  after: Map<AssayKey, Assay>,
  now: Moment,
) -> Bool {
  every key, assay in after {
    every at, since in assay.sample_since {
      since <= now or at < (before.get(key)?.sample_since.size else 0)
    }
  }
}

// Whether a tube that still has a dose had arrived by this time. The variant's earlier tubes have
// to have arrived by then too, which only makes a difference if the clock has been put back.
pub spec fn Lab.had_sample_by(self, variant: Str, time: Moment) -> Bool {
  ids = @tubes_by_variant.get(variant) else return false
  any i in 0..ids.size {
    has_dose(@ledger.tubes, ids[i], variant) and every j in 0..=i {
      @ledger.tubes.get(ids[j]) is some(tube) and tube.arrived <= time
    }
  }
}

// Whether the assay's next repeat has a dose set aside, and has been waiting, with sample at hand,
// since this time or before.
pub spec fn Lab.has_waited_since(self, key: AssayKey, time: Moment) -> Bool {
  @assays.get(key) is some(assay)
    and assay.queue.first() is some(queued)
    and queued <= time
    and (@had_sample_by(key.variant, time)
      or (assay.sample_since.first() is some(since) and since <= time))
    and @has_dose_set_aside(key)
}

// Whether no waiting repeat that still has a dose set aside has a later start to its wait.
spec fn Lab.keeps_waits(self, before: Lab) -> Bool {
  every key, earlier in before.assays {
    @assays.get(key) is some(later) and later.keeps_waits(earlier, @shortfall(key))
  }
}

// ## Launches

// Whether a repeat of the assay is waiting, and the tube has a dose of its variant.
pub spec fn Lab.can_start(self, key: AssayKey, tube: Text) -> Bool {
  @assays.get(key) is some(assay)
    and assay.queue.size > 0
    and has_dose(@ledger.tubes, tube, key.variant)
}

pub spec fn Lab.can_launch(self, launch: Launch) -> Bool {
  plates.is_layout(launch.repeats) and every repeat in launch.repeats {
    @can_start(AssayKey { variant: repeat.variant, temperature: launch.temperature }, repeat.tube)
  }
}

spec fn Lab.has_booked(self, before: Lab, launch: Launch) -> Bool {
  @runs.size == before.runs.size + 1
    and @is_running(@runs.size)
    and @ledger.plates.last() is some(plate)
    and plate.temperature == launch.temperature
    and plate.pattern == launch.pattern
    and plate.repeats == launch.repeats
}

// Whether the assays and the tubes of all other variants are as they were.
pub spec fn Lab.has_only_used(self, before: Lab, repeats: [Repeat]) -> Bool {
  (every key: AssayKey {
    repeats.any(repeat => repeat.variant == key.variant)
      or @assays.get(key) == before.assays.get(key)
  })
    and (every id, tube in before.ledger.tubes {
      repeats.any(repeat => repeat.variant == tube.variant) or @ledger.tubes.get(id) == tube
    })
}

// Whether the assays of other temperatures are as they were, and tubes have only lost sample.
pub spec fn Lab.only_drew_on(self, before: Lab, temperature: Temperature) -> Bool {
  (every key: AssayKey {
    key.temperature == temperature or @assays.get(key) == before.assays.get(key)
  })
    and @tubes_by_variant == before.tubes_by_variant
    and (every id: Text { @ledger.tubes.has(id) == before.ledger.tubes.has(id) })
    and every id, tube in @ledger.tubes {
      before.ledger.tubes.get(id) is some(earlier)
        and tube.variant == earlier.variant
        and tube.arrived == earlier.arrived
        and tube.left <= earlier.left
    }
}

spec fn Lab.has_moved_up(self, before: Lab, launch: Launch) -> Bool {
  every repeat in launch.repeats {
    key = AssayKey { variant: repeat.variant, temperature: launch.temperature }
    before.assays.get(key) is some(earlier)
      and @assays.get(key) is some(later)
      and later.has_moved_up(earlier)
  }
}
