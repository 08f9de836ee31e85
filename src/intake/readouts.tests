import ../fixtures { good_signals, readings_file, readout }
import ../intake { readings_event }
import ./helpers { readings_problem, unseen_characters, with_a2 }

// ## Signals and marks

test "any signals read back, with points or with decimal commas" (drawn: [Signal?; 96]) {
  signals = drawn.map(signal => signal)
  file = readings_file(signals)
  expect readings_event("P00007.csv", file) == readout(7, signals)
  expect readings_event("p7.CSV", file.replace(",", ";").replace(".", ",")) == readout(7, signals)
}

test "a reader's mark spoils just that well" {
  var signals = good_signals()
  signals[1] = none
  mark = each("", "OVER", "NaN", "-inf", ">4.0", "< 0.1", "≥4", "*0.6*", "Err 5", "---", "#DIV/0!")
  expect readings_event("P1.csv", with_a2(mark)) == readout(1, signals)
  expect readings_event("P1.csv", with_a2(each("6E-1", ".6"))) == readout(1, good_signals())
}

test "a typeset minus sign is a minus sign" {
  var signals = good_signals()
  signals[1] = -0.002
  expect readings_event("P1.csv", with_a2("\u{2212}0.002")) == readout(1, signals)
}

test "a stray character before a number never spoils its well" {
  var negative = good_signals()
  negative[1] = -0.6
  strays = unseen_characters() + "'`´(=_~‐‑‒–—−－＋±".char_list()
  for stray in strays {
    event = readings_event("P1.csv", with_a2("\"{stray}0.6\"")) catch _ { continue }
    expect event == readout(1, good_signals()) or event == readout(1, negative)
  }
}

// ## Damaged files

test "damaged readings are refused, and don't fail the plate" {
  good = readings_file(good_signals())
  expect readings_problem("P1.csv", with_a2(each("1e10", "1e999", "0.6x", "\"0,6\"")))
    == "line 3: signal has to be a number between -1e9 and 1e9"
  expect readings_problem("P1.csv", good.replace(",", ";")).contains("decimal commas")
  expect readings_problem("P1.csv", good.cut_text("H12").0) == "there's no row for H12"
  expect readings_problem("P1.csv", good + "A01,1\n") == "line 98: A1 is listed twice"
  expect readings_problem("P1.csv", good + "I1,1\n") == "line 98: well has to be from A1 to H12"
  expect readings_problem(
    each("P1", "plate.csv", "P1.xlsx", "P1.turned", "P1.turned.lost", "P1.old.csv"),
    good,
  ).starts_with("the name")
}

test "readings that are cut short in their last row are refused" {
  cut = readings_file(good_signals()).cut_text("H12").0 + each("H12,", "H12,0")
  expect readings_problem("P1.csv", cut)
    == "the last row has no line ending, so the file may have been cut short"
}

test "wherever readings are cut short, they're refused" {
  plain = readings_file(good_signals())
  file = each(copy plain, plain.replace(",", ";").replace(".", ",").replace("\n", "\r\n"))
  expect readings_problem("P1.csv", file) == "accepted"
  for size in 0..file.size {
    expect readings_problem("P1.csv", file[..size]) != "accepted"
  }
}
