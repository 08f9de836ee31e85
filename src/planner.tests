import ./events { Loss, Request }
import ./fixtures { failed_signals, good_signals, readout, request, start, submitted }

const wait = 4h

fn many(prefix: Str, count: Size) -> List<Request> {
  List.filled_by(count, i => request("{prefix}{i}"))
}

fn lab_with(requests: [Request]) -> Lab {
  var state = Lab.new()
  _ = state.apply(submitted(requests), start)
  state
}

// Returns the number of samples on each plate that's launched.
fn launch_at(edit state: Lab, elapsed: Duration) -> List<Int> {
  count = launch_due(edit state, start + elapsed, wait).size
  state.ledger.plates.last_items(count).map(plate => Int(plate.repeats.size))
}

test "a full plate goes at once, and a partial one at the end of the wait" {
  var full = lab_with(many("V", 80)), partial = lab_with(many("V", 79))
  expect launch_at(edit full, 0s) == [80, 80, 80]
  expect next_deadline(full, start, wait) is none

  expect launch_at(edit partial, wait - 1ms).is_empty()
  expect next_deadline(partial, start, wait) == start + wait
  expect launch_at(edit partial, wait) == [79, 79, 79]
}

test "300 repeats take four plates, and not six" {
  var state = lab_with(many("V", 100))
  expect launch_at(edit state, 0s) == [80, 80, 80] and launch_at(edit state, wait) == [60]
}

test "different temperatures don't fill a plate together" {
  var state = lab_with(many("V", 50) + many("W", 50).map(it => Request { ..it, temperature: 40 }))
  expect launch_at(edit state, 0s).is_empty()
  expect launch_at(edit state, wait) == [50, 50, 50, 50, 50, 50]
}

test "newer samples ride along on an overdue plate, and then keep their own deadline" {
  var state = lab_with([Request { ..request("OLD"), repeats: 1 }])
  _ = state.apply(submitted(many("V", 5)), start + 3h)
  expect launch_at(edit state, wait) == [6]
  expect next_deadline(state, start + wait, wait) == start + 3h + wait
}

test "an overdue repeat goes before a crowd of newer ones" {
  var state = lab_with([Request { ..request("OLD"), repeats: 1 }])
  _ = state.apply(submitted(many("V", 200)), start + wait)
  _ = launch_at(edit state, wait)
  expect state.ledger.plates[0].repeats.any(repeat => repeat.variant == "OLD")
}

test "a variant that runs out waits for another tube, and that starts a new wait" {
  var state = lab_with([Request { ..request("A"), volume: 59 }])
  expect launch_at(edit state, wait) == [1, 1]
  expect next_deadline(state, start + wait, wait) is none

  _ = state.apply(submitted([Request { ..request("A"), tube: "T2" }]), start + 24h)
  expect launch_at(edit state, 24h).is_empty() and launch_at(edit state, 24h + wait) == [1]
  expect state.ledger.plates[2].repeats[0].tube == "T2"
}

test "two temperatures share a variant's sample" {
  cold = Request { ..request("A"), volume: 80 }
  var state = lab_with([cold, Request { ..cold, temperature: 40 }])
  expect launch_at(edit state, wait) == [1, 1, 1, 1] and state.doses_left("A") == 0
}

test "a failed full plate is run again at once" {
  var state = lab_with(many("V", 80))
  _ = launch_at(edit state, 0s)
  _ = state.apply(readout(2, failed_signals()), start + 1h)
  expect launch_at(edit state, 1h) == [80]
}

test "a clock that's put back a year doesn't hold samples for a year" {
  var state = lab_with([request("A")])
  expect launch_at(edit state, 0s - 1m).is_empty() and launch_at(edit state, 0s - 8760h).size == 3
}

// What follows runs the lab through random weeks, beside plain lists that are kept from the rules
// in NOTES.md.
type Small = Int where 0 <= it <= 2
type Return = good | one_well_unread | controls_failed | lost

type Step =
  | submit(variant: Small, tube: Small, is_warm: Bool, extra_repeats: Small)
  | crowd
  | pass_hours(Small)
  | finish(Small, Return)

data Booking { plate: Int, variant: Text, tube: Text, temperature: Int, is_good: Bool? = none }
data Model { requests: List<Request> = [], bookings: List<Booking> = [] }

fn Model.left_in(self, asked: Request) -> Int {
  asked.volume - 20 * @bookings.count(booking => booking.tube == asked.tube)
}

fn Model.count(self, asked: Request, is_good: Bool?) -> Int {
  @bookings.count(it => {
    it.variant == asked.variant and it.temperature == asked.temperature and it.is_good == is_good
  })
}

fn Model.is_owed_a_well(self, asked: Request) -> Bool {
  @count(asked, true) + @count(asked, none) < asked.repeats
    and @requests.any(it => it.variant == asked.variant and @left_in(it) >= 20)
}

fn Model.launch(edit self, edit state: Lab, now: Moment) {
  var plate = state.runs.size
  for event in launch_due(edit state, now, wait) {
    :launched(launch) = event else panic("the planner only launches")
    plate += 1
    expect Set.of(launch.repeats.map(it => copy it.variant)).size == launch.repeats.size > 0
    temperature = launch.temperature
    for it in launch.repeats {
      expect @requests.any(asked => {
        asked.variant == it.variant and asked.temperature == temperature and @is_owed_a_well(asked)
      })

      @bookings.push(Booking { plate, variant: it.variant, tube: it.tube, temperature })
    }
  }
}

fn Model.submit(edit self, edit state: Lab, requests: [Request], now: Moment) {
  _ = state.apply(submitted(requests), now)
  for it in requests { @requests.push_unique(it) }
}

fn Model.finish(edit self, edit state: Lab, skip: Small, how: Return, now: Moment) {
  var running = @bookings.filter(it => it.is_good is none).map(it => it.plate)
  running.dedup()
  if running.is_empty() { return }

  plate = running[skip % running.size]
  first = copy state.ledger.plates[plate - 1].repeats[0]
  var signals = if how is :controls_failed { failed_signals() } else { good_signals() }
  if how is :one_well_unread { signals[first.well] = none }
  expect state.apply(
    if how is :lost { :lost(Loss { plate }) } else { readout(plate, signals) },
    now,
  )

  for edit it in @bookings {
    if it.plate != plate { continue }
    it.is_good = how is :good or (how is :one_well_unread and it.variant != first.variant)
  }
}

fn Model.check(self, state: Lab) {
  for asked in @requests {
    expect state.ledger.tubes[asked.tube].left == @left_in(asked) >= 0
    assay = state.assays[asked.assay()]
    expect assay.measurements.size == @count(asked, true)
    expect assay.spoiled == @count(asked, false) and assay.running == @count(asked, none)
  }
}

test "the lab agrees with plain bookkeeping, and leaves no repeat waiting" (steps: List<Step>) {
  var state = Lab.new(), model = Model {}, now = start
  for step in steps {
    match step {
      :submit(variant, tube, is_warm, extra_repeats) => {
        asked = Request {
          tube: "T{variant}-{tube}",
          variant: "V{variant}",
          volume: [19, 40, 110][tube],
          temperature: if is_warm { 40 } else { 30 },
          repeats: 1 + extra_repeats,
        }

        model.submit(edit state, [asked], now)
      }
      :crowd => model.submit(edit state, many("C", 79).map(it => Request { ..it, repeats: 1 }), now)
      :pass_hours(hours) => now += 2h * hours
      :finish(skip, how) => model.finish(edit state, skip, how, now)
    }

    model.launch(edit state, now)
    model.check(state)
    if next_deadline(state, now, wait) is some(deadline) { expect now < deadline <= now + wait }
  }

  model.launch(edit state, now + wait)
  expect not model.requests.any(asked => model.is_owed_a_well(asked))
}
