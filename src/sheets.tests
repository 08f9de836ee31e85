import ./events { Launch, Loss, Request }
import ./fixtures { even_signals, failed_signals, good_signals, readout, request, start, submitted }
import ./patterns
import ./plates { Repeat }

// "A,1" has run on four plates, in wells A2 to A5, and B hasn't started.
fn busy_lab() -> Lab {
  var state = Lab.new()
  requests = [
    Request { ..request("B"), temperature: 40, repeats: 1, volume: 20 },
    Request { ..request("B"), volume: 20 },
    Request { ..request("A,1"), repeats: 2 },
  ]
  _ = state.apply(submitted(requests), start)

  outcomes = [
    readout(1, failed_signals()),
    readout(2, good_signals()),
    :lost(Loss { plate: 3 }),
    readout(4, even_signals(1, 3, 2.2)),
  ]
  for index, outcome in outcomes {
    repeat = Repeat { well: 1 + index, variant: "A,1", tube: "T-A,1" }
    launch = Launch { temperature: 30, pattern: patterns.original, repeats: [repeat] }
    _ = state.apply(:launched(launch), start + 1h * index)
    _ = state.apply(outcome, start + 1h * index)
  }

  state
}

test "the report has only what plates that passed measured" {
  expect report(busy_lab()) == """
    variant,temperature_c,status,activity_pct,lowest_pct,highest_pct,wanted,good,running,waiting,spoiled,doses_left,wells
    "A,1",30,done,55.0,50.0,60.0,2,2,0,0,2,6,P00002:A3 P00004:A5
    B,30,needs_sample,,,,3,0,0,3,0,1,
    B,40,needs_sample,,,,1,0,0,1,0,1,

    """
}

test "if there's enough sample for either temperature but not for both, the warmer needs more" {
  var state = Lab.new()
  cold = Request { ..request("A"), volume: 60 }
  _ = state.apply(submitted([cold, Request { ..cold, temperature: 40 }]), start)
  expect report(state)
    .ends_with("\nA,30,testing,,,,3,0,0,3,0,3,\nA,40,needs_sample,,,,3,0,0,3,0,3,\n")
}

test "the list of plates says how each one went" {
  expect plate_list(busy_lab()) == """
    plate,temperature_c,samples,launched,z_prime,status
    P00001,30,1,1970-01-01T00:00:00.000Z,,failed: the references are too weak
    P00002,30,1,1970-01-01T01:00:00.000Z,1.000,passed
    P00003,30,1,1970-01-01T02:00:00.000Z,,lost
    P00004,30,1,1970-01-01T03:00:00.000Z,1.000,passed

    """
}

test "a layout lists every well, with all of the controls" {
  lines = layout(busy_lab().ledger.plates[0]).lines().map(line => copy line)
  expect lines.size == 97 and lines[0] == "well,content,variant,tube,volume_ul,temperature_c"
  expect lines[1] == "A1,blank,,,20,30" and lines[2] == `A2,sample,"A,1","T-A,1",20,30`
  expect lines[3] == "A3,empty,,,0,30" and lines[7] == "A7,reference,,,20,30"
  expect lines.count(line => line.contains(",blank,")) == 8
  expect lines.count(line => line.contains(",reference,")) == 8
}
