// Turns the files that researchers and the reader send into events. The modules in intake/ do the
// parsing.
import ./events { Event, Loss, Readout, Recall, Submission }
import ./intake/file_names { PlateFile }
import ./intake/readouts
import ./intake/reasons { Invalid }
import ./intake/samples
import ./readings

pub fn samples_event(contents: [u8]) -> Event {
  :submitted(Submission { requests: samples.parse(contents) })
}

// A loss and a recall say all in their names, so their contents don't matter.
pub fn readings_event(file_name: Str, contents: [u8]) -> Event {
  misnamed = Invalid {
    reason: "the name has to be like P00001.csv, P00001.turned.csv, P00001.lost or P00001.recall",
  }

  PlateFile { plate, kind } = file_names.parse(file_name) else fail misnamed
  match kind {
    :readings => :read(Readout { plate, signals: readouts.parse(contents) })
    :turned_readings => :read(Readout { plate, signals: readings.turned(readouts.parse(contents)) })
    :loss => :lost(Loss { plate })
    :recall => :recalled(Recall { plate })
    :unknown => fail misnamed
  }
}
