// The folders that files arrive in. A file is moved aside before it's read, so that its sender
// can't replace it meanwhile, and it's only filed away once its news has been saved.
import io
import system
import tasks
import ./intake/file_names

pub type Source = samples | readings

// `held_in` names the folder in .work/ that its files are moved aside to.
pub type Inbox { top: Path, pub readonly source: Source, held_in: Text }

// A file as it was when it was seen to be complete. It has no `stat` if even a look was denied.
pub data Arrival { source: Source, name: Text, stat: io.Stat? }

pub fn Arrival.recalled_plate(self) -> Int? {
  if @source == :readings { file_names.recalled_plate(@name) } else { none }
}

// A plate's files wait for a recall that has come and isn't ready, so that they're all taken
// together after a later look. A recall can turn out not to be ready at two moments: while its
// folder is watched, and when it's about to be moved aside.
pub type AwaitedRecalls { plates: Set<Int> }

pub fn AwaitedRecalls.new() -> AwaitedRecalls { AwaitedRecalls { plates: Set() } }

// Nothing waits for a file that isn't a recall.
pub fn AwaitedRecalls.note_unready(edit self, file: Arrival) {
  if file.recalled_plate() is some(plate) { @plates.add(plate) }
}

pub fn AwaitedRecalls.holds_back(self, file: Arrival) -> Bool {
  file.source == :readings
    and file_names.parse(file.name) is some(named)
    and @plates.has(named.plate)
}

// The file couldn't be moved, and is still where it was.
pub data Blocked { reason: system.FsError }

pub fn Inbox.new(top: Path, source: Source) -> Inbox { Inbox { top, source, held_in: source.name } }

// The recall of a plate that's out is held apart. After a crash, nothing else would tell it from
// one that has just put its plate out, and whose new readings have to count.
pub fn Inbox.for_open_recalls(top: Path) -> Inbox {
  Inbox { top, source: :readings, held_in: "recalls" }
}

fn Inbox.folder(self) -> Path { "{@top}/{@source.name}" }
fn Inbox.held_folder(self) -> Path { "{@top}/.work/{@held_in}" }
fn Inbox.accepted_folder(self) -> Path { "{@top}/accepted" }
fn Inbox.rejected_folder(self) -> Path { "{@top}/rejected" }

// A killed run may have left a move unsynced. The folders are synced against the way that files
// travel, so that a power cut can't find a file gone from one and not yet in the next.
pub fn Inbox.create(self) {
  for folder in [@accepted_folder(), @rejected_folder(), @held_folder(), @folder()] {
    io.make_folders(folder)
    io.sync(folder)
  }

  // A power cut can leave a file in both places, before it has been read. It mustn't count as two,
  // since a recall's double would take back the readings that were to replace the old ones.
  for name in @held() {
    held: Path = "{@held_folder()}/{name}"
    sent = io.stat_no_follow("{@folder()}/{name}") catch io.Error { reason: :denied, .. } {
      continue
    }

    if sent == io.stat_no_follow(held) { io.remove(held) }
  }
}

// The names that editors, spreadsheets and copying tools give to unfinished files.
fn is_temporary(name: Str) -> Bool {
  name.starts_with(".")
    or name.starts_with("~$")
    or name.ends_with("~")
    or name.ends_with(".tmp")
    or name.ends_with(".part")
}

// A reason may come back along with its mended file. It's left alone, since a later reason could
// replace it in rejected/.
const reason_suffix = ".reason.txt"

// Lists files in the order that they're taken in. Recalls go first, since they decide what becomes
// of their plates' other files.
fn Inbox.names_in(self, folder: Path) -> List<Text> {
  names = io.list_names(folder)
  if @source != :readings { return names }
  names.sorted_by(name => file_names.recalled_plate(name) is none)
}

// Each file is looked up by itself, since `io.list` fails if any one of them is denied.
fn Inbox.list(self) -> List<Arrival> {
  @names_in(@folder()).filter_map(name => {
    if is_temporary(name) or name.ends_with(reason_suffix) { return none }
    stat = io.stat_no_follow("{@folder()}/{name}") catch io.Error { reason: :denied, .. } {
      return Arrival { source: @source, name, stat: none }
    }

    if stat?.kind == :file { Arrival { source: @source, name, stat } } else { none }
  })
}

fn Inbox.is_being_written(self, name: Str) -> Bool {
  is_open = io.is_open_for_writing("{@folder()}/{name}") catch io.Error { reason: :denied, .. } {
    return false
  }

  is_open == true
}

// Watches for the given time, and returns the files that were unchanged throughout. This
// polls, since the system doesn't report what another machine writes to a shared folder.
pub fn Inbox.watch_for(self, settle: Duration) -> List<Arrival> {
  before = Map.of(@list(), file => (copy file.name, file))
  if tasks.sleep(settle) is not :woke { fail NoAnswer {} }
  var ready = List<Arrival>(), awaited = AwaitedRecalls.new()
  for file in @list() {
    if before.get(file.name) == file and not @is_being_written(file.name) {
      ready.push(file)
    } else {
      awaited.note_unready(file)
    }
  }

  ready.filter(file => not awaited.holds_back(file))
}

// Moves a file aside. Returns false if it has changed or gone since it was seen.
pub fn Inbox.hold(self, file: Arrival) -> Bool {
  path: Path = "{@folder()}/{file.name}"
  held: Path = "{@held_folder()}/{file.name}"
  {
    if io.stat_no_follow(path) != file.stat { return false }
    io.rename(path, held)
  } catch e {
    if e.reason is :missing and not io.exists(path) { return false }

    // A move can also fail after it's made. Only the next start would find that file.
    if e.reason is :denied | :busy and not io.exists(held) { fail Blocked { reason: e.reason } }
    fail e
  }

  true
}

// The files that an earlier run moved aside and didn't finish.
pub fn Inbox.held(self) -> List<Text> { @names_in(@held_folder()) }

// That's three times the size of a list of 200,000 variants.
pub const max_file_megabytes = 16

pub fn Inbox.read(self, name: Str) -> List<u8> {
  io.read("{@held_folder()}/{name}", max_bytes: max_file_megabytes * 1_000_000)
}

pub fn Inbox.accept(self, name: Str) {
  folder = @accepted_folder()
  io.rename("{@held_folder()}/{name}", "{folder}/{free_name(folder, name)}")
}

pub fn Inbox.reject(self, name: Str, reason: Str) {
  folder = @rejected_folder()
  kept = free_name(folder, name)
  io.Folder.open_to_edit(folder).save("{kept}{reason_suffix}", "{reason}\n")
  io.rename("{@held_folder()}/{name}", "{folder}/{kept}")
}

// This leaves room for a number and for ".reason.txt" in the 255 bytes that a name can have.
const max_kept_name_bytes = 200

// A reason that a crash left behind can be replaced, but not a link or a pipe in its place.
fn is_taken(folder: Path, name: Str) -> Bool {
  io.stat_no_follow("{folder}/{name}") is not none
    or (io.stat_no_follow("{folder}/{name}{reason_suffix}") is some(other) and other.kind != :file)
}

// A name that's taken gets a number in front, so that no earlier file is replaced.
fn free_name(folder: Path, name: Str) -> Text {
  io.make_folders(folder)  // Someone may have tidied it away.
  shortened = name.last_bytes(max_kept_name_bytes)
  var free = copy shortened, number = 1
  while is_taken(folder, free) {
    number += 1
    free = "{number}-{shortened}"
  }

  free
}
