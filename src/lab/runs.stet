// A plate's run: its launch, its end by readings or a loss, and its recall.
part of lab

fn Lab.launch(edit self, launch: Launch, now: Moment) {
  claim if fails { identical(self, old self) }
  claim succeeds == (old self).can_launch(launch)
  claim if succeeds { @has_booked(old self, launch) }
  claim @has_only_used(old self, launch.repeats)
  claim if (old self).has_sample_times_for(launch) { @only_drew_on(old self, launch.temperature) }
  claim if succeeds and (old self).has_sample_times_for(launch) { @has_moved_up(old self, launch) }
  claim @keeps_tubes_and_requests(old self) and (old @runs).is_prefix_of(@runs)
  claim if (old self).all_sample_times_match_doses() { @all_sample_times_match_doses() }
  claim adds_no_sample_time_after(old @assays, @assays, now)
  claim (old @ledger.plates).is_prefix_of(@ledger.plates)
  claim if (old self).has_set_aside_for(launch) { @is_as_short(old self) }

  plate =
    Plate.of(launch.temperature, launch.pattern, launch.repeats) else fail Refusal.invalid_layout
  is_asked_for = plate.repeats.all(repeat => {
    @assays.get(assay_of(plate, repeat)) is some(assay) and not assay.queue.is_empty()
  })

  if not is_asked_for { fail Refusal.not_asked_for }
  if not @ledger.book(plate) { fail Refusal.not_enough_sample }

  // A plate in an old history may take a dose that was set aside for another repeat.
  had_doses_set_aside =
    plate.repeats.all(repeat => @assays[assay_of(plate, repeat)].sample_since.size > 0)

  @runs.push(Run { launched: now, outcome: :running })
  start_repeats(edit @assays, edit @waitlists, plate)
  proof all_stay_as_short(old self, self, plate, launch)
  if had_doses_set_aside { return }

  variants = plate.repeats.map(it => copy it.variant)
  proof other_sample_times_still_match(old self, self, variants)
  @set_doses_aside(variants, now)
}

fn start_repeats(edit assays: Map<AssayKey, Assay>, edit listed: Waitlists, plate: Plate) {
  proved require lists_all(listed, assays)
  proved require every key, assay in assays { well_of(plate, key) is none or assay.queue.size > 0 }
  claim every key: AssayKey { assays.has(key) == (old assays).has(key) }
  claim every key, assay in assays { has_started((old assays)[key], assay, well_of(plate, key)) }
  claim lists_all(listed, assays) and have_left(old listed, listed, plate, plate.repeats.size)

  for at, repeat in plate.repeats {
    invariant lists_all(listed, assays) and have_left(old listed, listed, plate, at)
    invariant every key: AssayKey { assays.has(key) == (old assays).has(key) }
    invariant every key, assay in assays {
      has_started((old assays)[key], assay, well_among(plate, at, key))
    }

    proof next_repeat(plate, at)
    assays[assay_of(plate, repeat)].start(repeat.well)
    listed.leave(assay_of(plate, repeat))
  }
}

fn Lab.check_launched(self, number: Int) {
  if not 1 <= number <= @runs.size { fail Refusal.unknown_plate(number) }
}

fn Lab.read(edit self, number: Int, signals: Signals, now: Moment) -> Bool {
  @check_launched(number)
  if @runs[number - 1].outcome is :running
      and mixups.find(signals, @ledger.plates, number) is some(fit) {
    fail Refusal.mixed_up(fit)
  }

  @settle(number, :read(Reading(signals, @ledger.plates[number - 1].pattern)), now)
}

// Ends a plate's run. Each of its repeats is measured, or else queued again if it's needed.
fn Lab.settle(edit self, number: Int, outcome: Outcome, now: Moment) -> Bool {
  proved require if outcome is :read(reading) {
    @ledger.plates.get(number - 1)?.pattern == reading.pattern
  }

  claim if fails or not result { identical(self, old self) }
  claim if (old self).is_running(number) { succeeds }
  claim if succeeds {
    1 <= number <= @runs.size and @runs[number - 1].outcome == outcome
  }

  claim if not (old self).is_running(number) { identical(self, old self) }
  claim @has_only_changed_run(old self, number) and @keeps_waits(old self)
  claim if (old self).all_sample_times_match_doses() { @all_sample_times_match_doses() }
  claim adds_no_sample_time_after(old @assays, @assays, now)

  @check_launched(number)
  if @runs[number - 1].outcome == outcome { return false }
  if @runs[number - 1].outcome is not :running { fail Refusal.already_settled(number) }

  @runs[number - 1].outcome = outcome
  proof one_fewer_out(@ledger.plates, old @runs, @runs, number - 1)
  requeued =
    end_repeats(edit @assays, edit @waitlists, @ledger.plates[number - 1], number, outcome, now)
  prove only_queued(old @assays, @assays)
  proof other_sample_times_still_match(old self, self, requeued)
  @set_doses_aside(requeued, now)
  true
}

// Returns the variants whose repeats were queued again.
fn end_repeats(
  edit assays: Map<AssayKey, Assay>,
  edit listed: Waitlists,
  plate: Plate,
  number: Int,
  outcome: Outcome,
  now: Moment,
) -> List<Text> {
  proved require lists_all(listed, assays)
  proved require every key, assay in assays { well_of(plate, key) is none or assay.running > 0 }
  claim every key: AssayKey { assays.has(key) == (old assays).has(key) }
  claim every key, assay in assays {
    has_ended((old assays)[key], assay, well_of(plate, key), number, outcome, now)
  }

  claim lists_all(listed, assays) and are_same_but_for(old listed, listed, result)

  var requeued = List<Text>()
  for at, repeat in plate.repeats {
    invariant lists_all(listed, assays) and are_same_but_for(old listed, listed, requeued)
    invariant every key: AssayKey { assays.has(key) == (old assays).has(key) }
    invariant every key, assay in assays {
      has_ended((old assays)[key], assay, well_among(plate, at, key), number, outcome, now)
    }

    proof next_repeat(plate, at)
    edit assay = assays[assay_of(plate, repeat)]
    if outcome is :read(reading) and reading.activity(repeat.well) is some(activity) {
      assay.measure(Measurement { plate: number, well: repeat.well, activity })
    } else if assay.spoil(now) {
      listed.join(assay_of(plate, repeat), 1, now)
      requeued.push(repeat.variant)
    }
  }

  requeued
}

// Takes back a plate's readings or its loss, so that it's out again.
fn Lab.recall(edit self, number: Int, now: Moment) -> Bool {
  claim if fails or not result { identical(self, old self) }
  claim succeeds == (1 <= number <= old @runs.size)
  claim if succeeds {
    @is_running(number) and result == not (old self).is_running(number)
  }

  claim @has_only_changed_run(old self, number) and @keeps_waits(old self)
  claim if (old self).all_sample_times_match_doses() { @all_sample_times_match_doses() }
  claim adds_no_sample_time_after(old @assays, @assays, now)

  @check_launched(number)
  if @runs[number - 1].outcome is :running { return false }

  @runs[number - 1].outcome = :running
  proof one_fewer_out(@ledger.plates, @runs, old @runs, number - 1)
  recall_repeats(edit @assays, edit @waitlists, @ledger.plates[number - 1], number)
  variants = @ledger.plates[number - 1].repeats.map(it => copy it.variant)
  proof other_sample_times_still_match(old self, self, variants)
  @set_doses_aside(variants, now)
  true
}

fn recall_repeats(
  edit assays: Map<AssayKey, Assay>,
  edit listed: Waitlists,
  plate: Plate,
  number: Int,
) {
  proved require lists_all(listed, assays)
  claim every key: AssayKey { assays.has(key) == (old assays).has(key) }
  claim every key, assay in assays {
    was_recalled((old assays)[key], assay, well_of(plate, key), number)
  }

  claim lists_all(listed, assays)
  claim are_same_but_for(old listed, listed, plate.repeats.map(it => it.variant))

  for at, repeat in plate.repeats {
    invariant lists_all(listed, assays)
    invariant are_same_but_for(old listed, listed, plate.repeats.map(it => it.variant))
    invariant every key: AssayKey { assays.has(key) == (old assays).has(key) }
    invariant every key, assay in assays {
      was_recalled((old assays)[key], assay, well_among(plate, at, key), number)
    }

    proof next_repeat(plate, at)
    if assays[assay_of(plate, repeat)].recall(number) { listed.call_off(assay_of(plate, repeat)) }
  }
}
