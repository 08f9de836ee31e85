// Values that several modules' tests use.
import ./events { Event, Readout, Recall, Request, Submission }
import ./ledger { Microliters }
import ./patterns { Pattern, original }
import ./readings { Signal, Signals }
import ./wells

// A plate whose blanks, references and samples each read the same throughout.
pub fn even_signals(
  blank: Signal,
  reference: Signal,
  sample: Signal,
  pattern: Pattern = original,
) -> Signals {
  wells.all().map(well => match pattern.role(well) {
    :blank => some(blank)
    :reference => some(reference)
    :sample => some(sample)
  })
}

// The controls pass, and every sample is at 50%.
pub fn good_signals(pattern: Pattern = original) -> Signals { even_signals(0.1, 1.1, 0.6, pattern) }

// The references are dead, and the samples would seem very active if they were scaled by them.
pub fn failed_signals(pattern: Pattern = original) -> Signals {
  even_signals(0.1, 0.11, 0.6, pattern)
}

pub const start = Moment.epoch()

// Three repeats at 30 °C, from a tube of ten doses.
pub fn request(variant: Str) -> Request {
  Request { tube: "T-{variant}", variant, volume: 200, temperature: 30, repeats: 3 }
}

pub fn correction(variant: Str, volume: Microliters) -> Request {
  Request { ..request(variant), volume, is_correction: true }
}

pub fn submitted(requests: [Request]) -> Event { :submitted(Submission { requests }) }

pub fn readout(plate: Int, signals: Signals) -> Event { :read(Readout { plate, signals }) }

pub fn recalled(plate: Int) -> Event { :recalled(Recall { plate }) }

// Writes signals as the reader does.
pub fn readings_file(signals: Signals) -> Text {
  var file = "well,signal\n"
  for well in wells.all() {
    file.add("{wells.name(well)},{signals[well].map(signal => signal.text()) else "OVER"}\n")
  }

  file
}

// Reads a plate's pattern from its layout, as the robot does.
pub fn pattern_in(layout: Str) -> Pattern {
  rows = layout.lines()[1..].map(line => copy line).chunks(wells.columns).map(row => copy row)
  Pattern {
    is_reference_left: wells.by_row(row => rows[row][..6].any(it => it.contains(",reference,"))),
  }
}
