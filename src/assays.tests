fn summary_of(activities: [Percent]) -> Summary? {
  var assay = Assay.new()
  _ = assay.want(4, Moment.epoch())
  for plate, activity in activities {
    assay.start(1)
    assay.measure(Measurement { plate, well: 1, activity })
  }

  assay.summary()
}

test "the result is the median of the good repeats" {
  expect summary_of([]) is none
  expect summary_of([7]) == Summary { median: 7, lowest: 7, highest: 7 }
  expect summary_of([900, 50, 52]) == Summary { median: 52, lowest: 50, highest: 900 }
  expect summary_of([10, -1, 3, 4]) == Summary { median: 3.5, lowest: -1, highest: 10 }
  expect summary_of([5, 5, 1, 5]) == Summary { median: 5, lowest: 1, highest: 5 }
  expect summary_of([0.1, 0.2])?.median == 0.2 and summary_of([0.2, 0.3])?.median == 0.2
}

test "a spoiled repeat waits again, behind the others" {
  var assay = Assay.new()
  start = Moment.epoch()
  _ = assay.want(2, start)
  assay.start(1)
  expect assay.spoil(start + 1h)
  _ = assay.want(2, start + 2h)
  expect assay.queue == [start, start + 1h] and assay.spoiled == 1 and assay.running == 0
}
