// The lab's saved state: a folder of numbered files, each of which has the events of one change.
// A file appears whole or not at all, and is never changed, so readers need no lock.
import io
import json { Json }
import ./events { Event }
import ./lab { Lab }

data Entry { at: Moment, events: List<Event> }
Entry is Json { is_saved = true }

pub data Damaged { file: Text, problem: Text }

pub type History { folder: Path, size: Size }

const extension = ".json"

fn file_name(number: Int) -> Text { "{number.zero_pad(8)}{extension}" }

fn is_entry(name: Str) -> Bool { name.strip_suffix(extension)?.parse_digits(10) is not none }

// Replays every event. Each is checked as it was at first, so no history can give a Lab that breaks
// its rules.
pub fn load(folder: Path) -> (History, Lab) {
  size = io.list_names(folder).count(name => is_entry(name))
  var state = Lab.new()
  for number in 1..=size {
    file = file_name(number)
    saved = io.read("{folder}/{file}") catch io.Error { reason: :missing, .. } {
      fail Damaged { file, problem: "it's missing" }
    }

    entry = json.decode_saved<Entry>(saved) catch e { fail Damaged { file, problem: "{e}" } }
    for event in entry.events {
      _ = state.apply(event, entry.at) catch e { fail Damaged { file, problem: e.message() } }
    }
  }

  (History { folder, size }, state)
}

// Saves all of these events or none. After a failure, load the history again before going on.
pub fn History.append(edit self, at: Moment, events: [Event]) {
  claim if succeeds { io.save_new returned _ }

  io.save_new("{@folder}/{file_name(@size + 1)}", json.encode(Entry { at, events }))
  @size += 1
}
