// Runs the whole lab through random weeks, beside a slow, plain model that's kept from the rules in
// README.md and NOTES.md. The model learns what's on a plate from its layout, as the robot does.
import random
import ./assays { AssayKey, Measurement, RepeatCount }
import ./events { Event, Loss, Request }
import ./fixtures {
  correction, even_signals, failed_signals, pattern_in, readout, recalled, request, start,
  submitted,
}
import ./lab { Lab }
import ./ledger { Microliters }
import ./patterns { Pattern }
import ./planner { launch_due, next_deadline }
import ./plates { Temperature }
import ./readings { Millionths, Percent, Signal }
import ./sheets
import ./wells { Well }

const wait = 4h

type Small = Int where 0 <= it <= 2
type Return = good | some_wells_unread | controls_failed | lost

// How much a correction leaves in its tube.
table Correction | left: Int {
  too_little     | -1
  nothing        | 0
  one_dose       | 39
  plenty         | 100
}

type Step =
  | submit(variant: Small, tube: Small, is_warm: Bool, extra_repeats: Small)
  | crowd(Small, is_warm: Bool)
  | pass_hours(Small)
  | put_clock_back(Small)
  | finish(Small, Return)
  | recall(Small)
  | correct(variant: Small, tube: Small, to: Correction, is_warm: Bool)

data Stock { id: Text, volume: Microliters, left: Int, arrived: Moment }
data Dose { well: Well, assay: AssayKey, tube: Text }
data Turn { assay: AssayKey, tube: Text, since: Moment, is_overdue: Bool, repeats: Int }

data Waiter {
  temperature: Int,
  queued: Moment,
  // How often the clock had been put back when it was queued.
  put_backs: Int,
  // Since when it has had a dose set aside, without a break.
  has_dose_since: Moment? = none,
  // The earliest that its tube has been said to arrive in that time.
  sample_since: Moment? = none,
}

data Tally {
  wanted: Int = 0,
  queue: List<Moment> = [],
  good: List<Measurement> = [],
  spoiled: List<Int> = [],  // the plates
}

data Model {
  now: Moment = start,
  put_backs: Int = 0,
  tubes: Map<Text, List<Stock>> = Map(),     // by variant
  waiters: Map<Text, List<Waiter>> = Map(),  // by variant
  tallies: Map<AssayKey, Tally> = Map(),
  patterns: List<Pattern> = [],  // by plate
  out: List<(Int, List<Dose>)> = [],
  ended: List<(Int, List<Dose>)> = [],
  // The events that the keeper would have saved.
  history: List<(Moment, Event)> = [],
}

fn Model.doses_left(self, variant: Str) -> Int { @tubes[variant].sum(tube => tube.left / 20) }

fn Model.running(self, assay: AssayKey) -> Int {
  @out.sum(((_, doses)) => doses.count(dose => dose.assay == assay))
}

fn Model.enqueue(edit self, assay: AssayKey) {
  @tallies[assay].queue.push(@now)
  edit waiters = @waiters.get_or_insert(assay.variant, [])
  waiters.push(Waiter { temperature: assay.temperature, queued: @now, put_backs: @put_backs })
  for at in reverse 1..waiters.size {
    if waiters[at - 1].queued != @now or waiters[at - 1].temperature <= assay.temperature { break }
    waiters.swap(at - 1, at)
  }
}

// Queues repeats, or calls off the last ones, until just those that are lacking wait.
fn Model.balance(edit self, assay: AssayKey) {
  lacking = max(@tallies[assay].wanted - @tallies[assay].good.size - @running(assay), 0)
  while @tallies[assay].queue.size < lacking { @enqueue(assay) }
  while @tallies[assay].queue.size > lacking {
    _ = @tallies[assay].queue.pop()
    edit waiters = @waiters[assay.variant]
    at = waiters.find_last_where(it => it.temperature == assay.temperature) else panic("it waits")
    _ = waiters.remove(at)
  }
}

fn Model.set_aside(self, assay: AssayKey) -> Int {
  served = @waiters[assay.variant].first_items(@doses_left(assay.variant))
  served.count(it => it.temperature == assay.temperature)
}

// However a repeat was chosen, it has to leave a dose for each one that was queued before it.
fn Model.dequeue(edit self, assay: AssayKey) {
  _ = @tallies[assay].queue.remove(0)
  doses = @doses_left(assay.variant)
  edit waiters = @waiters[assay.variant]
  at = waiters.find_where(it => it.temperature == assay.temperature) else panic("it's waiting")
  served = waiters.remove(at)
  earlier = waiters.count(it => {
    it.put_backs == served.put_backs
      and (it.queued, it.temperature) < (served.queued, served.temperature)
  })

  expect doses - 1 >= earlier
}

fn Model.turn(self, assay: AssayKey) -> Turn? {
  queue = @tallies[assay].queue
  tube = try @tubes[assay.variant].first_where(it => it.left >= 20)
  next = try @waiters[assay.variant].first_where(it => it.temperature == assay.temperature)
  since = max(next.queued, min(try next.sample_since, tube.arrived))
  starts = queue + @tubes[assay.variant].filter(it => it.left >= 20).map(it => it.arrived)
  is_overdue = since + wait <= @now or starts.any(it => @now + wait < it)
  Turn { assay, tube: tube.id, since, is_overdue, repeats: @set_aside(assay) }
}

// Returns the repeats of the plate that's due at this temperature, or none at all if it's too soon.
fn Model.due(self, temperature: Int) -> List<Turn> {
  var turns =
    @tallies.keys().filter(it => it.temperature == temperature).filter_map(it => @turn(it))
  turns.sort_by(it => it.assay.variant[..])
  turns.sort_by(it => it.since)
  turns.sort_by(it => -it.repeats)
  turns = turns.filter(it => it.is_overdue) + turns.filter(it => not it.is_overdue)
  if turns.size < 80 and not turns.any(it => it.is_overdue) { return [] }
  copy turns.first_items(80)
}

fn read_layout(layout: Str) -> List<Dose> {
  expect layout.count(",blank,,,20,") == 8 and layout.count(",reference,,,20,") == 8
  layout.lines()[1..].filter_map(line => {
    [name, "sample", variant, tube, volume, degrees] = line.split(',').list() else return none
    temperature = Temperature(degrees.to_int() else panic("it's a number"))
    expect volume == "20"
    Dose {
      well: wells.parse(name) else panic("it's a well"),
      assay: AssayKey { variant, temperature },
      tube,
    }
  })
}

fn Model.book(edit self, layout: Str) {
  pattern = pattern_in(layout)
  expect not @patterns.last_items(63).has(pattern)
  @patterns.push(pattern)

  doses = read_layout(layout)
  expect Set.of(doses.map(it => copy it.assay.variant)).size == doses.size > 0
  expected = @due(doses[0].assay.temperature).map(it => (copy it.tube, it.assay.temperature))
  expect doses.map(it => (copy it.tube, it.assay.temperature)).sorted() == expected.sorted()

  for dose in doses {
    @dequeue(dose.assay)
    edit tube =
      @tubes[dose.assay.variant].first_where(it => it.id == dose.tube) else panic("it's due")
    tube.left -= 20
  }

  @out.push((@patterns.size, doses))
}

// A repeat's tube is the one that it would get if no other temperature drew on them.
fn Model.note_doses(edit self, variant: Str) {
  arrivals = @tubes[variant].flat_map(tube => List.filled(tube.left / 20, tube.arrived))
  var ahead = Map<Int, Int>()  // by temperature
  for at, edit waiter in @waiters[variant] {
    if at < arrivals.size {
      arrived = arrivals[ahead.get(waiter.temperature) else 0]
      waiter.has_dose_since = waiter.has_dose_since else @now
      waiter.sample_since = min(waiter.sample_since else @now, arrived)
      ahead.increment(waiter.temperature)
    } else {
      waiter = Waiter { ..waiter, has_dose_since: none, sample_since: none }
    }
  }
}

// This knows nothing of tubes, or of when a wait is said to start.
fn Model.expect_none_kept_waiting(self, state: Lab) {
  deadline = next_deadline(state, @now, wait)
  for _, waiters in @waiters {
    for waiter in waiters {
      since = waiter.has_dose_since else continue
      expect deadline is some(time) and @now < time <= since + wait
    }
  }
}

fn Model.launch(edit self, edit state: Lab) {
  // If the clock was put back, a newer tube can seem to have waited longer. So using up an older
  // one can end a wait at another temperature, which the worker finds when it next looks.
  loop {
    launched = launch_due(edit state, @now, wait)
    for event in launched {
      @book(sheets.layout(state.ledger.plates[@patterns.size]))
      @history.push((@now, event))
    }

    if launched.is_empty() or @put_backs == 0 { break }
  }

  expect state.runs.size == @patterns.size and @due(30).is_empty() and @due(40).is_empty()
}

fn Model.apply(edit self, edit state: Lab, event: Event) {
  if state.apply(event, @now) { @history.push((@now, event)) }
}

fn Model.submit(edit self, edit state: Lab, requests: [Request]) {
  entries = @history.size
  @apply(edit state, submitted(requests))
  for asked in requests {
    edit tubes = @tubes.get_or_insert(asked.variant, [])
    if not tubes.any(it => it.id == asked.tube) {
      tubes.push(Stock { id: asked.tube, volume: asked.volume, left: asked.volume, arrived: @now })
    }

    edit tally = @tallies.get_or_insert(asked.assay(), Tally {})
    tally.wanted = max(tally.wanted, asked.repeats)
    @balance(asked.assay())
  }

  if @history.size == entries { return }
  for asked in requests { @note_doses(asked.variant) }
}

fn Model.stock(self, variant: Str, id: Str) -> Stock? {
  copy try (try @tubes.get(variant)).first_where(it => it.id == id)
}

fn Model.correct(edit self, edit state: Lab, asked: Request, to: Correction) {
  stock = @stock(asked.variant, asked.tube) else {
    expect state.apply(submitted([asked]), @now) fails :unknown_tube(_)
    return
  }

  volume = Microliters.of(stock.volume - stock.left + to.left) else return
  fix = Request { ..asked, volume }
  if to.left < 0 {
    expect state.apply(submitted([fix]), @now) fails :less_than_spent(_, _)
    return
  }

  edit tube = @tubes[asked.variant].first_where(it => it.id == asked.tube) else panic("it's known")
  tube = Stock { ..stock, volume, left: to.left }
  @submit(edit state, [fix])
  expect not state.apply(submitted([fix]), @now)
}

fn Model.finish(edit self, edit state: Lab, skip: Small, how: Return) {
  if @out.is_empty() { return }
  (plate, doses) = @out.remove(skip % @out.size)
  @ended.push((plate, copy doses))

  // No two wells of any plates have the same activity, and a tenth of a percent is 0.01 of signal.
  blank = Signal(Millionths.units(plate % 7 * 100_000))
  var signals = if how is :controls_failed {
    failed_signals(@patterns[plate - 1])
  } else {
    even_signals(blank, blank + 10, 0, @patterns[plate - 1])
  }

  for dose in doses {
    tenths = plate * 37 % 1009 * 100 + dose.well
    is_read = not (how is :some_wells_unread and dose.well % 3 == 0)
    signals[dose.well] = if is_read {
      Signal(blank + Millionths.units(tenths * 10_000))
    } else {
      none
    }

    edit tally = @tallies[dose.assay]
    if is_read and how is :good | :some_wells_unread {
      tally.good.push(Measurement { plate, well: dose.well, activity: Percent.units(tenths) })
    } else {
      tally.spoiled.push(plate)
    }

    waiting = tally.queue.size
    @balance(dose.assay)
    if @tallies[dose.assay].queue.size > waiting { @note_doses(dose.assay.variant) }
  }

  @apply(edit state, if how is :lost { :lost(Loss { plate }) } else { readout(plate, signals) })
}

// The plate goes to the front of those that are out, so that it often ends again soon.
fn Model.recall(edit self, edit state: Lab, skip: Small) {
  if @ended.is_empty() { return }
  (plate, doses) = @ended.remove(@ended.size - 1 - skip % @ended.size)
  @out.insert(0, (plate, copy doses))
  for dose in doses {
    @tallies[dose.assay].good.retain(it => it.plate != plate)
    @tallies[dose.assay].spoiled.retain(it => it != plate)
    @balance(dose.assay)
    @note_doses(dose.assay.variant)
  }

  @apply(edit state, recalled(plate))
}

fn Model.check(self, state: Lab) {
  for _, tubes in @tubes {
    for tube in tubes { expect state.ledger.tubes[tube.id].left == tube.left >= 0 }
  }

  expect state.assays.size == @tallies.size
  for key, tally in @tallies {
    assay = state.assays[key]
    expect assay.measurements == tally.good and assay.queue == tally.queue
    expect assay.spoiled == tally.spoiled.size and assay.running == @running(key)
    expect state.doses_short(key) == tally.queue.size - @set_aside(key)
    own = @waiters[key.variant].filter(it => it.temperature == key.temperature)
    expect assay.sample_since == own.filter_map(it => it.sample_since)
  }

  deadline = next_deadline(state, @now, wait)
  expect deadline == @tallies.keys().filter_map(key => @turn(key).map(it => it.since + wait)).min()
  if @put_backs == 0 and deadline is some(time) { expect @now < time <= @now + wait }
  if @put_backs == 0 { @expect_none_kept_waiting(state) }
}

fn Model.report_row(self, key: AssayKey) -> Text {
  tally = @tallies[key]
  doses = @doses_left(key.variant)
  status = if tally.good.size >= tally.wanted {
    "done"
  } else if @set_aside(key) < tally.queue.size {
    "needs_sample"
  } else {
    "testing"
  }

  // Dropping the lowest and the highest, again and again, leaves the middle one or two.
  sorted = tally.good.map(it => it.activity).sorted()
  var middle = sorted[..]
  while middle.size > 2 { middle = middle[1..middle.size - 1] }
  result = if middle.is_empty() {
    ",,"
  } else {
    median = (middle[0] + middle[middle.size - 1]).div(2, :half_even)
    "{median},{sorted[0]},{sorted[sorted.size - 1]}"
  }

  counts =
    "{tally.wanted},{tally.good.size},{@running(key)},{tally.queue.size},{tally.spoiled.size}"
  used = tally.good.map(it => "P{it.plate.zero_pad(5)}:{wells.name(it.well)}").join(" ")
  "{key.variant},{key.temperature},{status},{result},{counts},{doses},{used}"
}

// The first crowd fills a plate with one more variant, and the others compete for its wells.
fn crowd(which: Small) -> List<Request> {
  List.filled_by([79, 30, 55][which], i => {
    asked = request("C{which}-{i}")
    if which == 0 { return Request { ..asked, repeats: 1 } }
    Request { ..asked, repeats: 1 + i % 4, volume: 30 + i % 5 * 20 }
  })
}

fn Model.take(edit self, edit state: Lab, step: Step) {
  match step {
    :submit(variant, tube, is_warm, extra_repeats) => {
      asked = Request {
        tube: "T{variant}-{tube}",
        variant: "V{variant}",
        volume: @stock("V{variant}", "T{variant}-{tube}")?.volume else [19, 40, 110][tube],
        temperature: if is_warm { 40 } else { 30 },
        repeats: 1 + extra_repeats,
      }

      @submit(edit state, [asked])
    }
    :crowd(which, is_warm) => {
      temperature: Temperature = if is_warm { 40 } else { 30 }
      @submit(edit state, crowd(which).map(it => Request { ..it, temperature }))
    }
    :pass_hours(hours) => @now += 2h * hours
    :put_clock_back(how_far) => {
      @now -= [1h, 4h, 9h][how_far]
      @put_backs += 1
    }
    :finish(skip, how) => @finish(edit state, skip, how)
    :recall(skip) => @recall(edit state, skip)
    :correct(variant, tube, to, is_warm) => {
      asked = Request {
        ..correction("V{variant}", 200),
        tube: "T{variant}-{tube}",
        temperature: if is_warm { 40 } else { 30 },
        repeats: 1,
      }

      @correct(edit state, asked, to)
    }
  }

  @launch(edit state)
  @check(state)
}

fn expect_as_modeled(steps: [Step]) {
  var state = Lab.new(), model = Model {}
  for step in steps { model.take(edit state, step) }
  forecast = sheets.report(state)

  // Once every wait is over, no repeat that has sample is left.
  model.now += if model.put_backs > 0 { 2 * wait } else { wait }
  model.launch(edit state)
  model.check(state)
  expect model.tallies.all((key, it) => it.queue.is_empty() or model.doses_left(key.variant) == 0)

  // The report had warned of just those rows that have a repeat left.
  for key, tally in model.tallies {
    was_warned = forecast.contains("\n{key.variant},{key.temperature},needs_sample,")
    expect was_warned == (tally.queue.size > 0)
  }

  keys = model.tallies.keys().sorted_by(key => (key.variant[..], key.temperature))
  report = sheets.report(state)
  expect report.lines()[1..].map(line => copy line) == keys.map(key => model.report_row(key))

  var replayed = Lab.new()
  for (time, event) in model.history { _ = replayed.apply(event, time) }
  expect sheets.report(replayed) == report and replayed.assays == state.assays
}

test "the lab agrees with plain bookkeeping, and leaves no repeat waiting" (steps: List<Step>) {
  set_time_limit(120s)
  expect_as_modeled(steps.filter(step => step is not :put_clock_back(_)))
}

test "the lab agrees with plain bookkeeping when the clock is put back" (steps: List<Step>) {
  set_time_limit(120s)
  expect_as_modeled(steps)
}

test "a clock that's put back ends the wait of a repeat that isn't first in its queue" {
  expect_as_modeled([
    :submit(0, 1, false, 0),
    :pass_hours(1),
    :submit(0, 0, false, 1),
    :put_clock_back(1),
    :put_clock_back(0),
  ])
}

// Generated lists are mostly short, so few of them get as far as a second tube or a third result.
test "the lab agrees with plain bookkeeping throughout long campaigns" {
  var rng = random.new(each(0..8)), steps = List<Step>()
  (has_recalls, has_corrections) = each((false, false), (true, false), (true, true))
  for _ in 0..100 {
    (a, b, c) = (Small(rng.below(3)), Small(rng.below(3)), Small(rng.below(3)))
    steps.push(match rng.below(12) {
      0..=3 => :submit(a, b, rng.below(2) == 0, c)
      4 => :crowd(a, b == 0)
      5 | 6 => :pass_hours(a)
      7 | 8 => :finish(a, :good)
      else => :finish(a, Return.all[rng.below(4)])
    })

    if has_recalls and rng.below(5) == 0 { steps.push(:recall(b)) }
    if has_corrections and rng.below(3) == 0 {
      steps.push(:correct(c, b, Correction.all[rng.below(4)], a == 0))
    }
  }

  expect_as_modeled(steps)
}

// Small tubes of one variant keep coming, and it often rides along on another's overdue plate.
test "no repeat waits longer than its time, whatever happens to its variant's tubes" {
  var rng = random.new(each(0..200)), state = Lab.new(), model = Model {}
  for turn in 0..40 {
    temperature: Temperature = if rng.below(2) == 0 { 30 } else { 40 }
    wanted = model.tallies.get(AssayKey { variant: "A", temperature })?.wanted else 0
    repeats: RepeatCount = max(wanted + rng.below(2), 1)
    asked = Request {
      tube: "T{turn}",
      variant: "A",
      volume: 20 * rng.below(3),
      temperature,
      repeats,
    }

    match rng.below(10) {
      0..=2 => model.submit(edit state, [asked])
      3 => model.submit(edit state, [Request { ..request("B{turn}"), temperature, repeats: 1 }])
      4 => model.finish(edit state, 0, :lost)
      5 => model.recall(edit state, 0)
      6 => {
        tubes = model.tubes.get("A") else continue
        fix = Request { ..asked, tube: tubes[rng.below(tubes.size)].id, is_correction: true }
        model.correct(edit state, fix, Correction.all[rng.below(4)])
      }
      else => model.now += 1h + 30m * rng.below(3)
    }

    model.launch(edit state)
    model.check(state)
  }
}
