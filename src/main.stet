// ceiling-replay CEILINGS
import cli
import io
import system
import ./ceilings
import ./rows

// Checks a file of proposed ceilings.
data Options {
  ceilings: cli.File,  // CSV with the columns account, trunk and ceiling
}

Options is cli.Cli { ceilings as "CEILINGS" }

data Failure { exit_code: u8, message: Text }

// Reads a file, or standard input if there's none, and names it in any failure.
fn load<T>(file: cli.File?, read: fn(take io.Reader) -> T fails rows.Invalid | io.Error) -> T {
  name = if file is some(named) { "{named}" } else { "standard input" }
  read(io.reader_or_stdin(file?.path())) catch e {
    fail match e {
      rows.Invalid(row) => Failure { exit_code: 1, message: "{name}:{row.line}: {row.message}" }
      io.Error(error) => Failure { exit_code: 2, message: "{error}" }
    }
  }
}

fn run(options: Options) { _ = load(options.ceilings, ceilings.read) }

fn main() -> u8 {
  options = cli.read<Options>("ceiling-replay") catch e { return cli.report(e) }
  run(options) catch failure {
    return io.report(failure.exit_code, "ceiling-replay: {system.unquoted_line(failure.message)}")
  }

  0
}
