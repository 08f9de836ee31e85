// platefiller run LAB [--max-wait DURATION] [--settle DURATION] [--once]
// platefiller report LAB
// platefiller plates LAB
import cli
import io
import sockets
import system
import tasks
import ./history
import ./lab { Lab }
import ./sheets
import ./worker

// Packs enzyme samples into test plates, and reports each variant's activity.
data Options { command: Command }

type Command =
  | run(lab: cli.File, Run)  // work on the samples and readings in the folder LAB
  | report(lab: cli.File)    // print each variant's activity
  | plates(lab: cli.File)    // print how each plate went

data Run {
  max_wait: MaxWait = 4h,  // how long a sample may wait for a full plate
  settle: Settle = 2s,     // how long a file has to stay unchanged before it's read
  once: Bool,              // do what's due now, and exit
}

type MaxWait = Duration where 0s <= it, "can't be negative"
type Settle = Duration where 0s < it, "has to be more than 0s"

Options is cli.Cli { command as "COMMAND" }

Run is cli.Cli {
  max_wait as "--max-wait DURATION", settle as "--settle DURATION"
}

fn load(folder: cli.File) -> Lab { history.load(folder.path()).1 }

// The worker can be stopped at any step, so a signal has nothing to wait for.
fn work_until_signal(top: Path, run: Run) {
  options = worker.Options { max_wait: run.max_wait, settle: run.settle, once: run.once }
  (_, signal) = sockets.until_signal([:int, :term, :hup], 10s, () => {
    worker.run(top, options) catch e {
      if not tasks.is_canceled() { fail e }
    }
  })

  // A single pass that was cut short mustn't look finished.
  if run.once and signal is some(received) { Signals.exit_with_signal(received) }
}

fn execute(command: Command) {
  match command {
    :run(folder, run) => work_until_signal(folder.path(), run)
    :report(folder) => io.with_stdout(add => add(sheets.report(load(folder))))
    :plates(folder) => io.with_stdout(add => add(sheets.plate_list(load(folder))))
  }
}

fn main() -> u8 {
  options = cli.read<Options>("platefiller") catch e { return cli.report(e) }
  execute(options.command) catch e {
    message: Text = match e {
      io.Error(failure) => failure.unquoted()
      history.Damaged(damaged) => "{damaged.file} is damaged: {damaged.problem}"
      worker.AlreadyRunning(_) => "another worker is using this lab"
      worker.Unfinished(_) => "all is done except for what's blocked"
      NoAnswer(_) => "stopped before the work was done"
    }

    return io.report(1, "platefiller: {system.unquoted_line(message)}")
  }

  0
}
