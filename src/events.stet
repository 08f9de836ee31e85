// Everything that can happen in the lab. Its state is the result of these, in order.
import json { Json }
import ./assays { AssayKey, RepeatCount }
import ./ledger { Microliters }
import ./patterns { Pattern }
import ./plates { Repeat, Temperature }
import ./readings { Signals }

// A researcher's tube, and a test that they want of its variant.
pub data Request {
  tube: Text,
  variant: Text,
  volume: Microliters,
  temperature: Temperature,
  repeats: RepeatCount,
  // Whether `volume` is to replace the one that the tube has on record.
  is_correction: Bool = false,
}

// An older program refuses a history that has `is_correction`, so only a correction is saved with
// it.
pub Request is Json { omits_defaults = true }

pub fn Request.assay(self) -> AssayKey { AssayKey { variant: @variant, temperature: @temperature } }

pub type Event =
  | submitted(Submission)
  | launched(Launch)
  | read(Readout)
  | lost(Loss)
  | recalled(Recall)

pub Event is Json { tag = :member("event") }

pub data Submission { requests: List<Request> }
pub data Launch { temperature: Temperature, pattern: Pattern, repeats: List<Repeat> }
pub data Readout { plate: Int, signals: Signals }
pub data Loss { plate: Int }
pub data Recall { plate: Int }

// A new version makes an older program refuse the history. It would skip a new field, and judge
// each plate by the wrong pattern.
pub Launch is Json {
  version = 2
  fn upgrade(take old: LaunchV1) -> Launch {
    Launch { temperature: old.temperature, pattern: patterns.original, repeats: old.repeats }
  }
}

data LaunchV1 { temperature: Temperature, repeats: List<Repeat> }
pub LaunchV1 is Json
