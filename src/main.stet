// platefiller run LAB [--max-wait DURATION] [--settle DURATION]
// platefiller report LAB
// platefiller plates LAB
import cli
import io
import system
import ./history
import ./keeper
import ./lab { Lab }
import ./sheets
import ./worker

// Packs enzyme samples into test plates, and reports each variant's activity.
data Options { command: Command }

type Command =
  | run(lab: cli.File, Run)  // work on the samples and readings in the folder LAB
  | report(lab: cli.File)    // print each variant's activity
  | plates(lab: cli.File)    // print how each plate went

data Run {
  max_wait: MaxWait = 4h,  // how long a sample may wait for a full plate
  settle: Settle = 2s,     // how long a file has to stay unchanged before it's read
}

type MaxWait = Duration where 0s <= it, "can't be negative"
type Settle = Duration where 0s < it, "has to be more than 0s"

Options is cli.Cli { command as "COMMAND" }

Run is cli.Cli {
  max_wait as "--max-wait DURATION", settle as "--settle DURATION"
}

fn load(folder: cli.File) -> Lab { history.load(keeper.history_folder(folder.path())).1 }

fn execute(command: Command) {
  match command {
    :run(folder, run) =>
      worker.run(folder.path(), worker.Options { max_wait: run.max_wait, settle: run.settle })
    :report(folder) => io.with_stdout(add => add(sheets.report(load(folder))))
    :plates(folder) => io.with_stdout(add => add(sheets.plate_list(load(folder))))
  }
}

fn main() -> u8 {
  options = cli.read<Options>("platefiller") catch e { return cli.report(e) }
  execute(options.command) catch e {
    message: Text = match e {
      io.Error(failure) => failure.unquoted()
      history.Damaged(damaged) => "history/{damaged.file} is damaged: {damaged.problem}"
      worker.AlreadyRunning(_) => "another worker is using this lab"
      NoAnswer(_) => "stopped before the work was done"
    }

    return io.report(1, "platefiller: {system.unquoted_line(message)}")
  }

  0
}
