// The keeper owns the lab's state, and makes every change to it. It goes on past a blocked file or
// report. After any other failure the state may be ahead of what's saved, so the program has to
// end, and the next run picks up from the history.
import csv
import io
import system
import ./events { Event }
import ./history { History }
import ./inbox { Arrival, AwaitedRecalls, Blocked, Inbox, Source }
import ./intake
import ./intake/file_names
import ./intake/reasons { Invalid }
import ./lab { Lab }
import ./outbox { Outbox }
import ./planner
import ./sheets
import ./plates

// The recall of a plate that's out. It stays open until the files that came with it have been
// filed, and takes back the plate's readings and its loss meanwhile, so that they never count.
data OpenRecall { name: Text, has_taken_back: Bool = false }

pub type Keeper {
  top: Path,
  max_wait: Duration,
  state: Lab,
  history: History,
  outbox: Outbox,
  // The files that have been logged as blocked, each as it was then.
  blocked_files: Map<(Source, Text), Arrival> = Map(),
  open_recalls: Map<Int, OpenRecall> = Map(),  // by plate
  is_report_stale: Bool = true,
  pub readonly is_report_blocked: Bool = false,
}

// Loads the lab, and finishes what an earlier run left half done. The caller holds the lock.
pub fn Keeper.open(top: Path, max_wait: Duration) -> Keeper {
  // A killed run's last entry may not have reached the disk, and this run is about to act on it.
  io.sync(history.folder(top))
  (saved, state) = history.load(top)
  saved.note_size()

  var keeper = Keeper { top, max_wait, state, history: saved, outbox: Outbox.create(top) }
  keeper.outbox.release(keeper.state.runs.size)

  // These stay open for the first files to be received, as some of theirs may not have been moved.
  recalls = Inbox.for_open_recalls(top)
  recalls.create()
  for name in recalls.held() {
    if file_names.recalled_plate(name) is some(plate) {
      keeper.open_recalls[plate] = OpenRecall { name }
    }
  }

  for source in Source.all {
    from = Inbox(top, source)
    from.create()
    for name in from.held() { keeper.take_in(from, name) }
  }

  keeper
}

// What came of trying to move a file aside. One that has gone counts as changed.
type Move = held | changed | blocked

// Takes in files that are ready together, with the recalls first.
pub fn Keeper.receive(edit self, arrivals: [Arrival]) {
  // This is settled before any recall is taken, since that puts its plate out.
  plates_out = arrivals.map(arrival => @recalled_while_out(arrival))
  var awaited = AwaitedRecalls.new()
  for at, file in arrivals {
    if awaited.holds_back(file) { continue }
    move = if plates_out[at] is some(plate) and not @open_recalls.has(plate) {
      @open_recall(file, plate)
    } else {
      @hold_and_take_in(file)
    }

    if move == :changed { awaited.note_unready(file) }
  }

  @close_recalls()
}

// A blocked file is logged once, unless it changes.
fn Keeper.hold(edit self, from: Inbox, file: Arrival) -> Move {
  key = (file.source, copy file.name)
  is_held = from.hold(file) catch Blocked(e) {
    is_logged = @blocked_files.put(key, file) == file
    if not is_logged { log(from, file.name, "can't be moved: {e.reason}") }
    return :blocked
  }

  if not is_held { return :changed }
  _ = @blocked_files.swap_remove(key)
  :held
}

fn Keeper.hold_and_take_in(edit self, file: Arrival) -> Move {
  from = Inbox(@top, file.source)
  move = @hold(from, file)
  if move == :held {
    @take_in(from, file.name)
    @is_report_stale = true
  }

  move
}

// Returns the plate's number, if the file is the recall of a plate that's out.
fn Keeper.recalled_while_out(self, file: Arrival) -> Int? {
  plate = try file.recalled_plate()
  if @state.runs.get(plate - 1)?.outcome == :running { plate } else { none }
}

fn Keeper.open_recall(edit self, file: Arrival, plate: Int) -> Move {
  move = @hold(Inbox.for_open_recalls(@top), file)
  if move == :held { @open_recalls[plate] = OpenRecall { name: file.name } }
  move
}

// Returns whether an open recall has taken the event back.
fn Keeper.take_back(edit self, event: Event) -> Bool {
  plate = match event {
    :read(readout) => readout.plate
    :lost(loss) => loss.plate
    else => return false
  }

  edit recall = @open_recalls.get(plate) else return false
  recall.has_taken_back = true
  true
}

fn Keeper.close_recalls(edit self) {
  recalls = Inbox.for_open_recalls(@top)
  for _, recall in replace(edit @open_recalls, Map()) {
    recalls.accept(recall.name)
    log(recalls, recall.name, if recall.has_taken_back { "recalled" } else { "nothing new" })
  }
}

pub fn Keeper.has_blocked_work(self) -> Bool { @is_report_blocked or not @blocked_files.is_empty() }

fn read_contents(from: Inbox, name: Str) -> List<u8> {
  from.read(name) catch e {
    match e.reason {
      :denied => fail Invalid { reason: "the worker isn't allowed to read the file" }
      :too_large => fail Invalid { reason: "the file is larger than {inbox.max_file_megabytes} MB" }
      else => fail e
    }
  }
}

fn read_event(from: Inbox, name: Str) -> Event {
  match from.source {
    :samples => intake.samples_event(read_contents(from, name))
    // A recall is never read, so it can be of any size.
    :readings if file_names.recalled_plate(name) is not none => intake.readings_event(name, [])
    :readings => intake.readings_event(name, read_contents(from, name))
  }
}

fn Keeper.take_in(edit self, from: Inbox, name: Str) {
  // A file is only filed as accepted once its news is on disk, if it had none, or if it's recalled.
  claim before Inbox.accept(_, _) {
    History.append returned _ or Lab.apply returned false or Keeper.take_back returned true
  }

  // No file can take much memory. A held one is read at each start, so it would stop the lab.
  claim before io.read(_, max_bytes) { 0 <= max_bytes <= 16_000_000 }
  claim before csv.Reader.next(reader) { 0 <= reader.max_cells <= 16_384 }

  now = Clock.now()
  event = read_event(from, name) catch Invalid(e) { return reject(from, name, e.reason) }
  if @take_back(event) {
    from.accept(name)
    return log(from, name, "taken back by its recall")
  }

  is_new = @state.apply(event, now) catch e { return reject(from, name, e.message()) }
  if is_new { @history.append(now, [event]) }

  from.accept(name)
  log(from, name, if is_new { @describe(event) } else { "nothing new" })
}

fn Keeper.describe(self, event: Event) -> Text {
  match event {
    :submitted(_) | :launched(_) => "accepted"
    :read(readout) => sheets.describe(@state.runs[readout.plate - 1].outcome)
    :lost(_) => "lost"
    :recalled(_) => "recalled"
  }
}

fn reject(from: Inbox, name: Str, reason: Str) {
  from.reject(name, reason)
  log(from, name, "rejected: {reason}")
}

fn log(from: Inbox, name: Str, message: Str) {
  Log.line(system.unquoted_line("{from.source.name}/{name}: {message}"))
}

pub fn Keeper.time_to_next_launch(self) -> Duration? {
  now = Clock.now()
  planner.next_deadline(@state, now, @max_wait).map(deadline => max(deadline - now, 0s))
}

pub fn Keeper.launch_due(edit self) {
  // The robot never gets a plate before its sample has been booked on disk.
  claim before Outbox.release(_, _) { History.append returned _ }

  now = Clock.now()
  first = @state.runs.size
  launched = planner.launch_due(edit @state, now, @max_wait)
  if launched.is_empty() { return }

  @is_report_stale = true
  new_plates = @state.ledger.plates[first..]
  for i, plate in new_plates { @outbox.stage(first + i + 1, plate) }
  @history.append(now, launched)
  @outbox.release(@state.runs.size)

  for i, plate in new_plates {
    samples = plate.repeats.size.with_noun("sample", "samples")
    line = "{plates.name(first + i + 1)}: launched with {samples} at {plate.temperature} °C"
    Log.line(system.unquoted_line(line))
  }
}

// A report that's blocked stays stale, so the next call tries again.
pub fn Keeper.update_report(edit self) {
  if not @is_report_stale { return }
  io.Folder.open_to_edit(@top).save("report.csv", sheets.report(@state)) catch e {
    if e.reason is not (:busy | :denied | :is_folder | :link | :not_file) { fail e }
    if not @is_report_blocked { Log.line("report.csv: can't be replaced: {e.reason}") }
    @is_report_blocked = true
    return
  }

  @is_report_stale = false
  @is_report_blocked = false
}
