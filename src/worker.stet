// Runs the lab in a folder. One task watches for samples and another for readings. Both report to a
// third, which has the keeper, and which also wakes when a sample has waited too long.
import io
import queue
import tasks
import ./history
import ./inbox { Arrival, Inbox, Source }
import ./keeper { Keeper }

pub data Options { max_wait: Duration, settle: Duration, once: Bool }

pub data AlreadyRunning {}

// A single pass met a blocked file or report, which it has logged, and did all the rest.
pub data Unfinished {}

// Each item is what one look at one folder found.
shared port Arrivals = queue.Queue<List<Arrival>> { handle }

fn arrivals(take request: queue.Request<List<Arrival>>) -> queue.Response<List<Arrival>> {
  Arrivals.handle(request)
}

// A sleep doesn't notice that the clock was set or the machine suspended, so none is longer.
const longest_sleep = 1m

// A blocked report has to be tried at least once a minute, and this leaves time for other work.
const report_retry = 20s

// Unless `once` is set, this goes on until it fails or is canceled.
pub fn run(top: Path, options: Options) {
  io.make_folders(history.folder(top))
  _lock = io.lock(history.folder(top), 0s) catch io.Error { reason: :busy, .. } {
    fail AlreadyRunning {}
  }

  var owner = Keeper.open(top, options.max_wait)

  // What came while the worker was down is taken in first, so that it can fill the overdue plates.
  waiting = tasks.map(Source.all, source => Inbox(top, source).watch_for(options.settle))
  owner.receive(waiting.flat_map(found => found))
  owner.launch_due()
  owner.update_report()
  if options.once and owner.has_blocked_work() { fail Unfinished {} }
  if options.once { return }

  with Arrivals = queue.Queue<List<Arrival>>.new(Source.all.size) {
    _ = tasks.all(
      () => keep(edit owner),
      () => watch(Inbox(top, :samples), options.settle),
      () => watch(Inbox(top, :readings), options.settle),
    )
  }
}

// A file is reported again until the keeper has taken it, and the keeper skips the repeats.
fn watch(from: Inbox, settle: Duration) {
  while not tasks.is_canceled() {
    found = from.watch_for(settle)
    if not found.is_empty() and not queue.put(arrivals, found) { return }
  }
}

fn keep(edit owner: Keeper) {
  while not tasks.is_canceled() {
    longest = if owner.is_report_blocked { report_retry } else { longest_sleep }
    pause = min(owner.time_to_next_launch() else longest, longest)
    (next, _) = tasks.race(() => queue.pop(arrivals), () => tasks.sleep(pause))
    if next is :ok(found) { owner.receive(found) }
    owner.launch_due()
    owner.update_report()
  }
}
