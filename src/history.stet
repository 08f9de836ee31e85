// The lab's saved state: a folder of numbered files, each of which has the events of one change.
// A file appears whole or not at all, and is never changed, so readers need no lock.
//
// Its size is also noted outside that folder. Otherwise an older backup would pass for the whole
// history, and a plate's number would be given out again.
import io
import json { Json }
import ./events { Event }
import ./lab { Lab }

data Entry { at: Moment, events: List<Event> }
Entry is Json { is_saved = true }

pub data Damaged { file: Text, problem: Text }

pub type History { top: Path, size: Size }

pub fn folder(top: Path) -> Path { "{top}/history" }

const work_folder = ".work"
const size_note = "history_size"

const extension = ".json"

fn file_name(number: Int) -> Text { "{number.zero_pad(8)}{extension}" }

fn entry_path(top: Path, number: Int) -> Path { "{folder(top)}/{file_name(number)}" }

fn is_entry(name: Str) -> Bool { name.strip_suffix(extension)?.parse_digits(10) is not none }

// The note is written after the entry, so it may be behind, or not there yet.
fn noted_size(top: Path) -> Size {
  note = io.read("{top}/{work_folder}/{size_note}") catch io.Error { reason: :missing, .. } {
    return 0
  }

  if note.trim().to_int() is some(number) and Size.of(number) is some(size) { return size }
  fail Damaged { file: "{work_folder}/{size_note}", problem: "it isn't a number of entries" }
}

// Replays every event. Each is checked as it was at first, so no history can give a Lab that breaks
// its rules.
pub fn load(top: Path) -> (History, Lab) {
  noted = noted_size(top)  // This is read first, since a worker may be adding entries.
  size = max(noted, io.list_names(folder(top)).count(name => is_entry(name)))
  var state = Lab.new()
  for number in 1..=size {
    file: Text = "history/{file_name(number)}"
    saved = io.read(entry_path(top, number)) catch io.Error { reason: :missing, .. } {
      fail Damaged { file, problem: "it's missing" }
    }

    entry = json.decode_saved<Entry>(saved) catch e { fail Damaged { file, problem: "{e}" } }
    for event in entry.events {
      _ = state.apply(event, entry.at) catch e { fail Damaged { file, problem: e.message() } }
    }
  }

  (History { top, size }, state)
}

// Saves all of these events or none. After a failure, load the history again before going on.
pub fn History.append(edit self, at: Moment, events: [Event]) {
  claim if succeeds { io.save_new returned _ }

  io.save_new(entry_path(@top, @size + 1), json.encode(Entry { at, events }))
  @size += 1
  @note_size()
}

// Every entry has to be on disk by now.
pub fn History.note_size(self) {
  io.Folder.open_or_create("{@top}/{work_folder}").save(size_note, "{@size}\n")
}
