// Values that several modules' tests use.
import ./readings { Signal, Signals }
import ./wells

// A plate whose blanks, references and samples each read the same throughout.
pub fn even_signals(blank: Signal, reference: Signal, sample: Signal) -> Signals {
  wells.all().map(well => match wells.role(well) {
    :blank => some(blank)
    :reference => some(reference)
    :sample => some(sample)
  })
}

// The controls pass, and every sample is at 50%.
pub fn good_signals() -> Signals { even_signals(0.1, 1.1, 0.6) }

// The references are dead, and the samples would seem very active if they were scaled by them.
pub fn failed_signals() -> Signals { even_signals(0.1, 0.11, 0.6) }
