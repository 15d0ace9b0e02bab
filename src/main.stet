// ceiling-replay [--longest SECONDS] [--lost SECONDS] [--carry-over] CEILINGS [LOG]
import cli
import io
import system
import ./ceilings
import ./day
import ./replay
import ./report
import ./rows
import ./time_limits { Seconds, Settings }

// Replays a day's calls against proposed ceilings, and reports how they would have been treated.
data Options {
  // CSV with the columns account, trunk and ceiling, and optionally longest and lost
  ceilings: cli.File,
  log: cli.File?,     // CSV with time, switch, event, call, account and trunk (default: stdin)
  longest: Seconds?,  // the longest that a call may last, unless its trunk or account says
  lost: Seconds?,     // how long a call with no hangup lasts, unless its trunk or account says
  carry_over: Bool,   // count a call with no setup as already up, if a hangup names its trunk
}

Options is cli.Cli {
  ceilings as "CEILINGS", log as "LOG", longest as "--longest SECONDS", lost as "--lost SECONDS"
}

data Failure { exit_code: u8, message: Text }

// Reads a file, or standard input if there's none, and names it in any failure.
fn load<T>(file: cli.File?, read: fn(take io.Reader) -> T fails rows.Invalid | io.Error) -> T {
  name = if file is some(named) { "{named}" } else { "standard input" }
  read(io.reader_or_stdin(file?.path())) catch e {
    fail match e {
      rows.Invalid(row) => Failure { exit_code: 1, message: "{name}:{row.line}: {row.message}" }
      io.Error(error) => Failure { exit_code: 2, message: "{error}" }
    }
  }
}

fn run(options: Options) {
  settings = Settings { longest: options.longest, lost: options.lost }
  proposal = load(options.ceilings, input => ceilings.read(input, settings))
  log = load(options.log, input => day.read(input, proposal, options.carry_over))
  text = report.text(proposal, log, replay.run(log, proposal))
  io.with_stdout(add => add(text)) catch e {
    fail Failure { exit_code: 3, message: "the report is incomplete: {e}" }
  }
}

fn main() -> u8 {
  options = cli.read<Options>("ceiling-replay") catch e { return cli.report(e) }
  run(options) catch failure {
    return io.report(failure.exit_code, "ceiling-replay: {system.unquoted_line(failure.message)}")
  }

  0
}
