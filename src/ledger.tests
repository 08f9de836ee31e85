import ./patterns

// Each pair is a variant and the tube to draw it from.
fn plate_of(draws_from: [(Str, Str)]) -> Plate {
  var repeats = List<Repeat>()
  for i, (variant, tube) in draws_from { repeats.push(Repeat { well: 1 + i, variant, tube }) }
  Plate.of(30, patterns.original, repeats) else panic("the plate is valid")
}

fn two_tubes() -> Ledger {
  var ledger = Ledger.new()
  expect ledger.add_tube("T1", "A", 40, Moment.epoch())
  expect ledger.add_tube("T2", "B", 39, Moment.epoch())
  ledger
}

test "a tube is booked down to its last dose, and no further" {
  var ledger = two_tubes()
  plate = plate_of([("A", "T1")])
  expect ledger.book(plate) and ledger.book(plate) and not ledger.book(plate)
  expect ledger.tubes["T1"].left == 0 and ledger.plates.size == 2
}

test "one short tube refuses the whole plate" {
  var ledger = two_tubes()
  plate = plate_of([("A", "T1"), ("B", "T2")])
  expect ledger.book(plate) and not ledger.book(plate)
  expect ledger.tubes["T1"].left == 20 and ledger.tubes["T2"].left == 19
}

test "a repeat can't come from an unknown tube, or from another variant's" {
  var ledger = two_tubes()
  expect not ledger.book(plate_of([("A", each("T2", "T3"))]))
}

test "a tube that's added again isn't refilled" {
  var ledger = two_tubes()
  expect ledger.book(plate_of([("A", "T1")]))
  expect not ledger.add_tube("T1", "A", 40, Moment.epoch()) and ledger.tubes["T1"].left == 20
}

test "a corrected tube has its new volume, less what was booked from it" {
  var ledger = two_tubes()
  plate = plate_of([("A", "T1")])
  expect ledger.book(plate)

  (volume, left) = each((20, 0), (39, 19), (200, 180))
  expect ledger.correct("T1", volume) and not ledger.correct("T1", volume)
  expect ledger.tubes["T1"] == Tube { variant: "A", volume, left, arrived: Moment.epoch() }
  expect ledger.book(plate) == (left >= 20) and ledger.tubes["T2"].left == 39
}
