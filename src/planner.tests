import random
import ./assays { Measurement, RepeatCount }
import ./events { Loss, Request }
import ./fixtures {
  correction, even_signals, failed_signals, pattern_in, readout, recalled, request, start,
  submitted,
}
import ./ledger { Microliters }
import ./patterns { Pattern }
import ./readings { Millionths, Percent, Signal }
import ./sheets
import ./wells { Well }

const wait = 4h

fn many(prefix: Str, count: Size) -> List<Request> {
  List.filled_by(count, i => request("{prefix}{i}"))
}

fn lab_with(requests: [Request]) -> Lab {
  var state = Lab.new()
  _ = state.apply(submitted(requests), start)
  state
}

// Returns the number of samples on each plate that's launched.
fn launch_at(edit state: Lab, elapsed: Duration) -> List<Int> {
  count = launch_due(edit state, start + elapsed, wait).size
  state.ledger.plates.last_items(count).map(plate => Int(plate.repeats.size))
}

test "a full plate goes at once, and a partial one at the end of the wait" {
  var full = lab_with(many("V", 80)), partial = lab_with(many("V", 79))
  expect launch_at(edit full, 0s) == [80, 80, 80]
  expect next_deadline(full, start, wait) is none

  expect launch_at(edit partial, wait - 1ms).is_empty()
  expect next_deadline(partial, start, wait) == start + wait
  expect launch_at(edit partial, wait) == [79, 79, 79]
}

test "300 repeats take four plates, and not six" {
  var state = lab_with(many("V", 100))
  expect launch_at(edit state, 0s) == [80, 80, 80] and launch_at(edit state, wait) == [60]
}

test "different temperatures don't fill a plate together" {
  var state = lab_with(many("V", 50) + many("W", 50).map(it => Request { ..it, temperature: 40 }))
  expect launch_at(edit state, 0s).is_empty()
  expect launch_at(edit state, wait) == [50, 50, 50, 50, 50, 50]
}

test "newer samples ride along on an overdue plate, and then keep their own deadline" {
  var state = lab_with([Request { ..request("OLD"), repeats: 1 }])
  _ = state.apply(submitted(many("V", 5)), start + 3h)
  expect launch_at(edit state, wait) == [6]
  expect next_deadline(state, start + wait, wait) == start + 3h + wait
}

test "an overdue repeat goes before a crowd of newer ones" {
  var state = lab_with([Request { ..request("OLD"), repeats: 1 }])
  _ = state.apply(submitted(many("V", 200)), start + wait)
  _ = launch_at(edit state, wait)
  expect state.ledger.plates[0].repeats.any(repeat => repeat.variant == "OLD")
}

test "a variant that runs out waits for another tube, and that starts a new wait" {
  var state = lab_with([Request { ..request("A"), volume: 59 }])
  expect launch_at(edit state, wait) == [1, 1]
  expect next_deadline(state, start + wait, wait) is none

  _ = state.apply(submitted([Request { ..request("A"), tube: "T2" }]), start + 24h)
  expect launch_at(edit state, 24h).is_empty() and launch_at(edit state, 24h + wait) == [1]
  expect state.ledger.plates[2].repeats[0].tube == "T2"
}

test "a corrected tube keeps its place among its variant's tubes, and its time of arrival" {
  var state = lab_with([Request { ..request("A"), volume: 2 }])
  _ = state.apply(submitted([Request { ..request("A"), tube: "T2" }]), start + 1h)
  expect next_deadline(state, start + 1h, wait) == start + 1h + wait

  _ = state.apply(submitted([correction("A", 40)]), start + 2h)
  expect next_deadline(state, start + 2h, wait) == start + wait
  expect launch_at(edit state, wait) == [1, 1] and launch_at(edit state, 1h + wait) == [1]
  expect state.ledger.plates.map(plate => copy plate.repeats[0].tube) == ["T-A", "T-A", "T2"]
}

test "two temperatures share a variant's sample" {
  cold = Request { ..request("A"), volume: 80 }
  var state = lab_with([cold, Request { ..cold, temperature: 40 }])
  expect launch_at(edit state, wait) == [1, 1, 1, 1] and state.doses_left("A") == 0
}

fn at(temperature: Temperature, repeats: RepeatCount, volume: Microliters) -> Event {
  submitted([Request { ..request("A"), temperature, repeats, volume }])
}

// The temperature of each plate that has been launched, lowest first.
fn temperatures(state: Lab) -> List<Int> {
  state.ledger.plates.map(plate => Int(plate.temperature)).sorted()
}

test "a repeat with no dose set aside doesn't fill a plate or set a deadline, until more comes" {
  var state = lab_with(many("V", 79).map(it => Request { ..it, repeats: 1 }))
  _ = state.apply(at(40, 1, 20), start + 1h)
  _ = state.apply(at(30, 1, 20), start + 2h)
  expect launch_at(edit state, 2h).is_empty()

  if each(true, false) {
    expect launch_at(edit state, wait) == [79] and launch_at(edit state, 1h + wait) == [1]
    expect temperatures(state) == [30, 40] and next_deadline(state, start + 5h, wait) is none
  } else {
    more = Request { ..request("A"), tube: "T2", repeats: 1 }
    _ = state.apply(submitted([more]), start + 3h)
    expect launch_at(edit state, 3h) == [80] and state.ledger.tubes["T-A"].left == 0
  }
}

test "a spoiled repeat gets its dose after those that were waiting" {
  var state = Lab.new()
  _ = state.apply(at(20, 1, 40), start)
  _ = launch_at(edit state, wait)
  _ = state.apply(at(40, 1, 40), start + 5h)
  _ = state.apply(:lost(Loss { plate: 1 }), start + 6h)
  _ = launch_at(edit state, 24h)
  expect temperatures(state) == [20, 40]
}

test "a recall calls off the last repeat queued, and its dose goes to the next in line" {
  var state = Lab.new()
  _ = state.apply(at(20, 1, 60), start)
  _ = launch_at(edit state, wait)
  _ = state.apply(:lost(Loss { plate: 1 }), start + 5h)
  _ = state.apply(at(20, 2, 60), start + 6h)
  _ = state.apply(at(40, 1, 60), start + 7h)
  expect sheets.report(state).contains("\nA,40,needs_sample,")

  _ = state.apply(recalled(1), start + 8h)
  expect next_deadline(state, start + 8h, wait) == start + 5h + wait
  _ = launch_at(edit state, 24h)
  expect temperatures(state) == [20, 20, 40]
}

// The three repeats have the same times in both cases, so those can't say which came last.
test "the last repeat to be asked for goes without, even if the clock was put back" {
  warm = [(at(40, 1, 40), 3h), (at(40, 2, 40), 1h)]
  cold = [(at(20, 1, 40), 2h)]
  is_cold_first = each(true, false)
  var state = Lab.new()
  for (event, elapsed) in if is_cold_first { cold[..] + warm } else { warm[..] + cold } {
    _ = state.apply(event, start + elapsed)
  }

  _ = launch_at(edit state, 24h)
  expect temperatures(state) == if is_cold_first { [20, 40] } else { [40, 40] }
}

test "an old history's plate stands, though it took an earlier repeat's dose" {
  var state = Lab.new()
  _ = state.apply(at(40, 2, 40), start)
  _ = state.apply(at(20, 2, 40), start + 1h)
  repeat = Repeat { well: 1, variant: "A", tube: "T-A" }
  launch = Launch { temperature: 20, pattern: patterns.original, repeats: [repeat] }
  expect state.apply(:launched(launch), start + 1h)
  _ = launch_at(edit state, 24h)
  expect temperatures(state) == [20, 40] and sheets.report(state).count("needs_sample") == 2
}

test "a repeat whose dose an old plate took waits from the arrival of its next one" {
  var state = Lab.new()
  _ = state.apply(at(40, 1, 20), start)
  _ = state.apply(at(20, 1, 20), start + 1h)
  repeat = Repeat { well: 1, variant: "A", tube: "T-A" }
  launch = Launch { temperature: 20, pattern: patterns.original, repeats: [repeat] }
  _ = state.apply(:launched(launch), start + 1h)
  more = Request { ..request("A"), tube: "T2", temperature: 40, repeats: 1 }
  _ = state.apply(submitted([more]), start + 2h)
  expect next_deadline(state, start + 2h, wait) == start + 2h + wait
}

test "a list that empties a tube and brings another starts no new wait, in either order" {
  var state = lab_with([request("A")])
  rows: List<Request> = [correction("A", 0), Request { ..request("A"), tube: "T2" }]
  _ = state.apply(submitted(each(copy rows, rows.reversed())), start + 3h)
  expect launch_at(edit state, wait) == [1, 1, 1]
}

test "a repeat that only got its dose with a new tube waits from that tube's arrival" {
  var state = lab_with([Request { ..request("A"), volume: 20 }])
  _ = state.apply(submitted([Request { ..request("A"), tube: "T2" }]), start + 3h)
  expect launch_at(edit state, wait) == [1] and launch_at(edit state, 3h + wait - 1ms).is_empty()
  expect launch_at(edit state, 3h + wait) == [1, 1]
}

test "a failed full plate is run again at once" {
  var state = lab_with(many("V", 80))
  _ = launch_at(edit state, 0s)
  _ = state.apply(readout(2, failed_signals()), start + 1h)
  expect launch_at(edit state, 1h) == [80]
}

test "a variant's repeats and its retry are spread over rows and columns" {
  var state = lab_with(many("V", each(10, 80)))
  _ = launch_at(edit state, wait)
  _ = state.apply(:lost(Loss { plate: 1 }), start + wait)
  _ = launch_at(edit state, 2 * wait)

  booked = state.ledger.plates.flat_map(plate => copy plate.repeats)
  for _, repeats in booked.group_by(repeat => copy repeat.variant) {
    expect Set.of(repeats.map(it => wells.row(it.well))).size == repeats.size == 4
    expect Set.of(repeats.map(it => wells.column(it.well))).size == 4
    if state.assays.size == 10 { expect repeats.count(it => wells.is_on_edge(it.well)) <= 1 }
  }
}

test "a clock that's put back a year doesn't hold samples for a year" {
  var state = lab_with([request("A")])
  expect launch_at(edit state, 0s - 1m).is_empty() and launch_at(edit state, 0s - 8760h).size == 3
}

test "however far the clock is put back, every repeat has gone within two waits" {
  first = Request { ..request("A"), volume: each(20, 200), repeats: each(1, 2) }
  var state = lab_with([first])
  later = Request { ..request("A"), tube: "T2", repeats: 2 }
  _ = state.apply(submitted([later]), start + 1h * each(0..4))

  put_back_to = 0s - 1h * each(0..10)
  for hours in 0..=8 { _ = launch_at(edit state, put_back_to + 1h * hours) }
  expect state.runs.size == 2
}

// What follows runs the lab through random weeks, beside a model that's kept from the rules in
// NOTES.md. The model learns what's on a plate from its layout, as the robot does.
type Small = Int where 0 <= it <= 2
type Return = good | some_wells_unread | controls_failed | lost

// How much a correction leaves in its tube.
table Correction | left: Int {
  too_little     | -1
  nothing        | 0
  one_dose       | 39
  plenty         | 100
}

type Step =
  | submit(variant: Small, tube: Small, is_warm: Bool, extra_repeats: Small)
  | crowd(Small, is_warm: Bool)
  | pass_hours(Small)
  | put_clock_back(Small)
  | finish(Small, Return)
  | recall(Small)
  | correct(variant: Small, tube: Small, to: Correction, is_warm: Bool)

data Stock { id: Text, volume: Microliters, left: Int, arrived: Moment }
data Dose { well: Well, assay: AssayKey, tube: Text }
data Turn { assay: AssayKey, tube: Text, since: Moment, is_overdue: Bool, repeats: Int }

data Waiter {
  temperature: Int,
  queued: Moment,
  // How often the clock had been put back when it was queued.
  put_backs: Int,
  // Since when it has had a dose set aside, without a break.
  has_dose_since: Moment? = none,
  // The earliest that its tube has been said to arrive in that time.
  sample_since: Moment? = none,
}

data Tally {
  wanted: Int = 0,
  queue: List<Moment> = [],
  good: List<Measurement> = [],
  spoiled: List<Int> = [],  // the plates
}

data Model {
  now: Moment = start,
  put_backs: Int = 0,
  tubes: Map<Text, List<Stock>> = Map(),     // by variant
  waiters: Map<Text, List<Waiter>> = Map(),  // by variant
  tallies: Map<AssayKey, Tally> = Map(),
  patterns: List<Pattern> = [],  // by plate
  out: List<(Int, List<Dose>)> = [],
  ended: List<(Int, List<Dose>)> = [],
  // The events that the keeper would have saved.
  history: List<(Moment, Event)> = [],
}

fn Model.doses_left(self, variant: Str) -> Int { @tubes[variant].sum(tube => tube.left / 20) }

fn Model.running(self, assay: AssayKey) -> Int {
  @out.sum(((_, doses)) => doses.count(dose => dose.assay == assay))
}

fn Model.enqueue(edit self, assay: AssayKey) {
  @tallies[assay].queue.push(@now)
  edit waiters = @waiters.get_or_insert(assay.variant, [])
  waiters.push(Waiter { temperature: assay.temperature, queued: @now, put_backs: @put_backs })
  for at in reverse 1..waiters.size {
    if waiters[at - 1].queued != @now or waiters[at - 1].temperature <= assay.temperature { break }
    waiters.swap(at - 1, at)
  }
}

// Queues repeats, or calls off the last ones, until just those that are lacking wait.
fn Model.balance(edit self, assay: AssayKey) {
  lacking = max(@tallies[assay].wanted - @tallies[assay].good.size - @running(assay), 0)
  while @tallies[assay].queue.size < lacking { @enqueue(assay) }
  while @tallies[assay].queue.size > lacking {
    _ = @tallies[assay].queue.pop()
    edit waiters = @waiters[assay.variant]
    at = waiters.find_last_where(it => it.temperature == assay.temperature) else panic("it waits")
    _ = waiters.remove(at)
  }
}

fn Model.set_aside(self, assay: AssayKey) -> Int {
  served = @waiters[assay.variant].first_items(@doses_left(assay.variant))
  served.count(it => it.temperature == assay.temperature)
}

// However a repeat was chosen, it has to leave a dose for each one that was queued before it.
fn Model.dequeue(edit self, assay: AssayKey) {
  _ = @tallies[assay].queue.remove(0)
  doses = @doses_left(assay.variant)
  edit waiters = @waiters[assay.variant]
  at = waiters.find_where(it => it.temperature == assay.temperature) else panic("it's waiting")
  served = waiters.remove(at)
  earlier = waiters.count(it => {
    it.put_backs == served.put_backs
      and (it.queued, it.temperature) < (served.queued, served.temperature)
  })

  expect doses - 1 >= earlier
}

fn Model.turn(self, assay: AssayKey) -> Turn? {
  queue = @tallies[assay].queue
  tube = try @tubes[assay.variant].first_where(it => it.left >= 20)
  next = try @waiters[assay.variant].first_where(it => it.temperature == assay.temperature)
  since = max(next.queued, min(try next.sample_since, tube.arrived))
  starts = queue + @tubes[assay.variant].filter(it => it.left >= 20).map(it => it.arrived)
  is_overdue = since + wait <= @now or starts.any(it => @now + wait < it)
  Turn { assay, tube: tube.id, since, is_overdue, repeats: @set_aside(assay) }
}

// Returns the repeats of the plate that's due at this temperature, or none at all if it's too soon.
fn Model.due(self, temperature: Int) -> List<Turn> {
  var turns =
    @tallies.keys().filter(it => it.temperature == temperature).filter_map(it => @turn(it))
  turns.sort_by(it => it.assay.variant[..])
  turns.sort_by(it => it.since)
  turns.sort_by(it => -it.repeats)
  turns = turns.filter(it => it.is_overdue) + turns.filter(it => not it.is_overdue)
  if turns.size < 80 and not turns.any(it => it.is_overdue) { return [] }
  copy turns.first_items(80)
}

fn read_layout(layout: Str) -> List<Dose> {
  expect layout.count(",blank,,,20,") == 8 and layout.count(",reference,,,20,") == 8
  layout.lines()[1..].filter_map(line => {
    [name, "sample", variant, tube, volume, degrees] = line.split(',').list() else return none
    temperature = Temperature(degrees.to_int() else panic("it's a number"))
    expect volume == "20"
    Dose {
      well: wells.parse(name) else panic("it's a well"),
      assay: AssayKey { variant, temperature },
      tube,
    }
  })
}

fn Model.book(edit self, layout: Str) {
  pattern = pattern_in(layout)
  expect not @patterns.last_items(63).has(pattern)
  @patterns.push(pattern)

  doses = read_layout(layout)
  expect Set.of(doses.map(it => copy it.assay.variant)).size == doses.size > 0
  expected = @due(doses[0].assay.temperature).map(it => (copy it.tube, it.assay.temperature))
  expect doses.map(it => (copy it.tube, it.assay.temperature)).sorted() == expected.sorted()

  for dose in doses {
    @dequeue(dose.assay)
    edit tube =
      @tubes[dose.assay.variant].first_where(it => it.id == dose.tube) else panic("it's due")
    tube.left -= 20
  }

  @out.push((@patterns.size, doses))
}

// A repeat's tube is the one that it would get if no other temperature drew on them.
fn Model.note_doses(edit self, variant: Str) {
  arrivals = @tubes[variant].flat_map(tube => List.filled(tube.left / 20, tube.arrived))
  var ahead = Map<Int, Int>()  // by temperature
  for at, edit waiter in @waiters[variant] {
    if at < arrivals.size {
      arrived = arrivals[ahead.get(waiter.temperature) else 0]
      waiter.has_dose_since = waiter.has_dose_since else @now
      waiter.sample_since = min(waiter.sample_since else @now, arrived)
      ahead.increment(waiter.temperature)
    } else {
      waiter = Waiter { ..waiter, has_dose_since: none, sample_since: none }
    }
  }
}

// This knows nothing of tubes, or of when a wait is said to start.
fn Model.expect_none_kept_waiting(self, state: Lab) {
  deadline = next_deadline(state, @now, wait)
  for _, waiters in @waiters {
    for waiter in waiters {
      since = waiter.has_dose_since else continue
      expect deadline is some(time) and @now < time <= since + wait
    }
  }
}

fn Model.launch(edit self, edit state: Lab) {
  // If the clock was put back, a newer tube can seem to have waited longer. So using up an older
  // one can end a wait at another temperature, which the worker finds when it next looks.
  loop {
    launched = launch_due(edit state, @now, wait)
    for event in launched {
      @book(sheets.layout(state.ledger.plates[@patterns.size]))
      @history.push((@now, event))
    }

    if launched.is_empty() or @put_backs == 0 { break }
  }

  expect state.runs.size == @patterns.size and @due(30).is_empty() and @due(40).is_empty()
}

fn Model.apply(edit self, edit state: Lab, event: Event) {
  if state.apply(event, @now) { @history.push((@now, event)) }
}

fn Model.submit(edit self, edit state: Lab, requests: [Request]) {
  entries = @history.size
  @apply(edit state, submitted(requests))
  for asked in requests {
    edit tubes = @tubes.get_or_insert(asked.variant, [])
    if not tubes.any(it => it.id == asked.tube) {
      tubes.push(Stock { id: asked.tube, volume: asked.volume, left: asked.volume, arrived: @now })
    }

    edit tally = @tallies.get_or_insert(asked.assay(), Tally {})
    tally.wanted = max(tally.wanted, asked.repeats)
    @balance(asked.assay())
  }

  if @history.size == entries { return }
  for asked in requests { @note_doses(asked.variant) }
}

fn Model.stock(self, variant: Str, id: Str) -> Stock? {
  copy try (try @tubes.get(variant)).first_where(it => it.id == id)
}

fn Model.correct(edit self, edit state: Lab, asked: Request, to: Correction) {
  stock = @stock(asked.variant, asked.tube) else {
    expect state.apply(submitted([asked]), @now) fails :unknown_tube(_)
    return
  }

  volume = Microliters.of(stock.volume - stock.left + to.left) else return
  fix = Request { ..asked, volume }
  if to.left < 0 {
    expect state.apply(submitted([fix]), @now) fails :less_than_spent(_, _)
    return
  }

  edit tube = @tubes[asked.variant].first_where(it => it.id == asked.tube) else panic("it's known")
  tube = Stock { ..stock, volume, left: to.left }
  @submit(edit state, [fix])
  expect not state.apply(submitted([fix]), @now)
}

fn Model.finish(edit self, edit state: Lab, skip: Small, how: Return) {
  if @out.is_empty() { return }
  (plate, doses) = @out.remove(skip % @out.size)
  @ended.push((plate, copy doses))

  // No two wells of any plates have the same activity, and a tenth of a percent is 0.01 of signal.
  blank = Signal(Millionths.units(plate % 7 * 100_000))
  var signals = if how is :controls_failed {
    failed_signals(@patterns[plate - 1])
  } else {
    even_signals(blank, blank + 10, 0, @patterns[plate - 1])
  }

  for dose in doses {
    tenths = plate * 37 % 1009 * 100 + dose.well
    is_read = not (how is :some_wells_unread and dose.well % 3 == 0)
    signals[dose.well] = if is_read {
      Signal(blank + Millionths.units(tenths * 10_000))
    } else {
      none
    }

    edit tally = @tallies[dose.assay]
    if is_read and how is :good | :some_wells_unread {
      tally.good.push(Measurement { plate, well: dose.well, activity: Percent.units(tenths) })
    } else {
      tally.spoiled.push(plate)
    }

    waiting = tally.queue.size
    @balance(dose.assay)
    if @tallies[dose.assay].queue.size > waiting { @note_doses(dose.assay.variant) }
  }

  @apply(edit state, if how is :lost { :lost(Loss { plate }) } else { readout(plate, signals) })
}

// The plate goes to the front of those that are out, so that it often ends again soon.
fn Model.recall(edit self, edit state: Lab, skip: Small) {
  if @ended.is_empty() { return }
  (plate, doses) = @ended.remove(@ended.size - 1 - skip % @ended.size)
  @out.insert(0, (plate, copy doses))
  for dose in doses {
    @tallies[dose.assay].good.retain(it => it.plate != plate)
    @tallies[dose.assay].spoiled.retain(it => it != plate)
    @balance(dose.assay)
    @note_doses(dose.assay.variant)
  }

  @apply(edit state, recalled(plate))
}

fn Model.check(self, state: Lab) {
  for _, tubes in @tubes {
    for tube in tubes { expect state.ledger.tubes[tube.id].left == tube.left >= 0 }
  }

  expect state.assays.size == @tallies.size
  for key, tally in @tallies {
    assay = state.assays[key]
    expect assay.measurements == tally.good and assay.queue == tally.queue
    expect assay.spoiled == tally.spoiled.size and assay.running == @running(key)
    expect state.doses_short(key) == tally.queue.size - @set_aside(key)
    own = @waiters[key.variant].filter(it => it.temperature == key.temperature)
    expect assay.sample_since == own.filter_map(it => it.sample_since)
  }

  deadline = next_deadline(state, @now, wait)
  expect deadline == @tallies.keys().filter_map(key => @turn(key).map(it => it.since + wait)).min()
  if @put_backs == 0 and deadline is some(time) { expect @now < time <= @now + wait }
  if @put_backs == 0 { @expect_none_kept_waiting(state) }
}

fn Model.report_row(self, key: AssayKey) -> Text {
  tally = @tallies[key]
  doses = @doses_left(key.variant)
  status = if tally.good.size >= tally.wanted {
    "done"
  } else if @set_aside(key) < tally.queue.size {
    "needs_sample"
  } else {
    "testing"
  }

  // Dropping the lowest and the highest, again and again, leaves the middle one or two.
  sorted = tally.good.map(it => it.activity).sorted()
  var middle = sorted[..]
  while middle.size > 2 { middle = middle[1..middle.size - 1] }
  result = if middle.is_empty() {
    ",,"
  } else {
    median = (middle[0] + middle[middle.size - 1]).div(2, :half_even)
    "{median},{sorted[0]},{sorted[sorted.size - 1]}"
  }

  counts =
    "{tally.wanted},{tally.good.size},{@running(key)},{tally.queue.size},{tally.spoiled.size}"
  used = tally.good.map(it => "P{it.plate.zero_pad(5)}:{wells.name(it.well)}").join(" ")
  "{key.variant},{key.temperature},{status},{result},{counts},{doses},{used}"
}

// The first crowd fills a plate with one more variant, and the others compete for its wells.
fn crowd(which: Small) -> List<Request> {
  List.filled_by([79, 30, 55][which], i => {
    asked = request("C{which}-{i}")
    if which == 0 { return Request { ..asked, repeats: 1 } }
    Request { ..asked, repeats: 1 + i % 4, volume: 30 + i % 5 * 20 }
  })
}

fn Model.take(edit self, edit state: Lab, step: Step) {
  match step {
    :submit(variant, tube, is_warm, extra_repeats) => {
      asked = Request {
        tube: "T{variant}-{tube}",
        variant: "V{variant}",
        volume: @stock("V{variant}", "T{variant}-{tube}")?.volume else [19, 40, 110][tube],
        temperature: if is_warm { 40 } else { 30 },
        repeats: 1 + extra_repeats,
      }

      @submit(edit state, [asked])
    }
    :crowd(which, is_warm) => {
      temperature: Temperature = if is_warm { 40 } else { 30 }
      @submit(edit state, crowd(which).map(it => Request { ..it, temperature }))
    }
    :pass_hours(hours) => @now += 2h * hours
    :put_clock_back(how_far) => {
      @now -= [1h, 4h, 9h][how_far]
      @put_backs += 1
    }
    :finish(skip, how) => @finish(edit state, skip, how)
    :recall(skip) => @recall(edit state, skip)
    :correct(variant, tube, to, is_warm) => {
      asked = Request {
        ..correction("V{variant}", 200),
        tube: "T{variant}-{tube}",
        temperature: if is_warm { 40 } else { 30 },
        repeats: 1,
      }

      @correct(edit state, asked, to)
    }
  }

  @launch(edit state)
  @check(state)
}

fn expect_as_modeled(steps: [Step]) {
  var state = Lab.new(), model = Model {}
  for step in steps { model.take(edit state, step) }
  forecast = sheets.report(state)

  // Once every wait is over, no repeat that has sample is left.
  model.now += if model.put_backs > 0 { 2 * wait } else { wait }
  model.launch(edit state)
  model.check(state)
  expect model.tallies.all((key, it) => it.queue.is_empty() or model.doses_left(key.variant) == 0)

  // The report had warned of just those rows that have a repeat left.
  for key, tally in model.tallies {
    was_warned = forecast.contains("\n{key.variant},{key.temperature},needs_sample,")
    expect was_warned == (tally.queue.size > 0)
  }

  keys = model.tallies.keys().sorted_by(key => (key.variant[..], key.temperature))
  report = sheets.report(state)
  expect report.lines()[1..].map(line => copy line) == keys.map(key => model.report_row(key))

  var replayed = Lab.new()
  for (time, event) in model.history { _ = replayed.apply(event, time) }
  expect sheets.report(replayed) == report and replayed.assays == state.assays
}

test "the lab agrees with plain bookkeeping, and leaves no repeat waiting" (steps: List<Step>) {
  set_time_limit(120s)
  expect_as_modeled(steps.filter(step => step is not :put_clock_back(_)))
}

test "it still agrees when the clock is put back" (steps: List<Step>) {
  set_time_limit(120s)
  expect_as_modeled(steps)
}

test "a clock that's put back ends the wait of a repeat that isn't first in its queue" {
  expect_as_modeled([
    :submit(0, 1, false, 0),
    :pass_hours(1),
    :submit(0, 0, false, 1),
    :put_clock_back(1),
    :put_clock_back(0),
  ])
}

// Generated lists are mostly short, so few of them get as far as a second tube or a third result.
test "it agrees throughout long campaigns" {
  var rng = random.new(each(0..8)), steps = List<Step>()
  (has_recalls, has_corrections) = each((false, false), (true, false), (true, true))
  for _ in 0..100 {
    (a, b, c) = (Small(rng.below(3)), Small(rng.below(3)), Small(rng.below(3)))
    steps.push(match rng.below(12) {
      0..=3 => :submit(a, b, rng.below(2) == 0, c)
      4 => :crowd(a, b == 0)
      5 | 6 => :pass_hours(a)
      7 | 8 => :finish(a, :good)
      else => :finish(a, Return.all[rng.below(4)])
    })

    if has_recalls and rng.below(5) == 0 { steps.push(:recall(b)) }
    if has_corrections and rng.below(3) == 0 {
      steps.push(:correct(c, b, Correction.all[rng.below(4)], a == 0))
    }
  }

  expect_as_modeled(steps)
}

// Small tubes of one variant keep coming, and it often rides along on another's overdue plate.
test "no repeat waits longer than its time, whatever happens to its variant's tubes" {
  var rng = random.new(each(0..200)), state = Lab.new(), model = Model {}
  for turn in 0..40 {
    temperature: Temperature = if rng.below(2) == 0 { 30 } else { 40 }
    wanted = model.tallies.get(AssayKey { variant: "A", temperature })?.wanted else 0
    repeats: RepeatCount = max(wanted + rng.below(2), 1)
    asked = Request {
      tube: "T{turn}",
      variant: "A",
      volume: 20 * rng.below(3),
      temperature,
      repeats,
    }

    match rng.below(10) {
      0..=2 => model.submit(edit state, [asked])
      3 => model.submit(edit state, [Request { ..request("B{turn}"), temperature, repeats: 1 }])
      4 => model.finish(edit state, 0, :lost)
      5 => model.recall(edit state, 0)
      6 => {
        tubes = model.tubes.get("A") else continue
        fix = Request { ..asked, tube: tubes[rng.below(tubes.size)].id, is_correction: true }
        model.correct(edit state, fix, Correction.all[rng.below(4)])
      }
      else => model.now += 1h + 30m * rng.below(3)
    }

    model.launch(edit state)
    model.check(state)
  }
}
