// Runs the lab in a folder.
import io
import tasks
import ./inbox { Inbox, Source }
import ./keeper { Keeper }

pub data Options { max_wait: Duration, settle: Duration }

pub data AlreadyRunning {}

pub fn run(top: Path, options: Options) {
  io.make_folders(keeper.history_folder(top))
  _lock = io.lock(keeper.history_folder(top), 0s) catch io.Error { reason: :busy, .. } {
    fail AlreadyRunning {}
  }

  var owner = Keeper.open(top, options.max_wait)

  // What came while the worker was down is taken in first, so that it can fill the overdue plates.
  waiting = tasks.map(Source.all, source => Inbox(top, source).watch_for(options.settle))
  for arrivals in waiting {
    for arrival in arrivals { owner.receive(arrival) }
  }

  owner.launch_due()
  owner.write_report()
}
