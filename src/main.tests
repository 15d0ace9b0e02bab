// Runs the real main on a simulated machine, for the end-to-end tests of every module. The tests
// here are of the command itself: its streams and its exit codes.
import server/scenarios { CommandResult, run_command, start_command, write_file }

with scenarios

pub const sample_ceilings: Str = embed "../sample/ceilings.csv"
pub const sample_log: Str = embed "../sample/day.csv"
pub const sample_report: Str = embed "../sample/report.txt"
pub const log_header = "time,switch,event,call,account,trunk\n"

pub fn ceilings_file(rows: [Text]) -> Text { "account,trunk,ceiling\n{rows.join("\n")}" }

pub fn log_file(rows: [Text]) -> Text { log_header + rows.join("\n") }

fn with_files(ceilings: Str, log: Str, scene: fn()) {
  scenarios.run(main, autostart: false, () => {
    write_file("ceilings", ceilings)
    write_file("log", log)
    scene()
  })
}

// Runs the tool on files that are named "ceilings" and "log". If the arguments don't name the log,
// it's given on standard input.
pub fn run_tool(
  ceilings: Str,
  log: Str = log_header,
  arguments: Str = "ceilings log",
) -> CommandResult {
  input = if arguments.words().has("log") { "" } else { log }
  var result = CommandResult {}
  with_files(ceilings, log, () => { result = run_command(arguments, input) })
  result
}

pub fn refusal(message: Str) -> CommandResult {
  CommandResult { exit_code: 1, stderr: "ceiling-replay: {message}\n" }
}

// Checks the whole report, which is given without its last line break. The log has no header.
pub fn expect_report(ceilings: Str, log: Str, report: Str, arguments: Str = "ceilings log") {
  expect run_tool(ceilings, log_header + log, arguments) == CommandResult { stdout: "{report}\n" }
}

// The lines of one table. Only a list of calls has a title, and an empty one has no headings.
pub data Section { title: Text = "", headings: Text = "", rows: List<Text> = [] }

// `cleared` is blank if the report has no such list.
pub data Report { levels: Section, still_up: Section, cleared: Section, counts: List<Text> }

// Checks that the run succeeded, and splits its report into sections.
pub fn Report.of(result: CommandResult) -> Report {
  expect result.exit_code == 0 and result.stderr == ""
  sections = result.stdout.split_text("\n\n").map(text => text.lines().map(line => "{line}"))
  match sections {
    [levels, still_up, counts] => Report {
      levels: table_of(levels),
      still_up: list_of(still_up),
      cleared: Section {},
      counts,
    }
    [levels, still_up, cleared, counts] => Report {
      levels: table_of(levels),
      still_up: list_of(still_up),
      cleared: list_of(cleared),
      counts,
    }
    else => panic("a report has three or four sections")
  }
}

fn table_of(lines: [Text]) -> Section {
  headings = lines.first() else return Section {}
  Section { headings, rows: copy lines[1..] }
}

fn list_of(lines: [Text]) -> Section { Section { ..table_of(lines[1..]), title: lines[0] } }

// Returns the report on these rows, with just one space between its columns.
pub fn report_on(
  ceiling_rows: [Text],
  log_rows: [Text],
  arguments: Str = "ceilings log",
) -> Report {
  result = run_tool(ceilings_file(ceiling_rows), log_file(log_rows), arguments)
  lines = result.stdout.lines().map(line => line.words().list().join(" "))
  Report.of(CommandResult { ..result, stdout: lines.join("\n") })
}

// Returns the list that `report_on` should give for these calls.
pub fn never_hung_up(take rows: List<Text>) -> Section {
  title = "Calls that never hung up: {rows.size}"
  Section { title, headings: "call account trunk switch set up at", rows }
}

test "the sample day, from a file or from standard input" {
  arguments = each("ceilings log", "ceilings")
  expect run_tool(sample_ceilings, sample_log, arguments) == CommandResult { stdout: sample_report }
}

test "a mistake in the log is refused, and nothing is reported" {
  log = log_file(["2027-01-06T09:00:00Z,s1,setup,a,acme,up"])
  expect run_tool(sample_ceilings, log, "ceilings")
    == refusal(`standard input:2: trunk "up" of account "acme" has no ceiling`)
}

test "a file that can't be read exits with 2" {
  expect run_tool(sample_ceilings, arguments: each("x", "ceilings x"))
    == CommandResult { exit_code: 2, stderr: "ceiling-replay: \"x\": no such file or folder\n" }
}

test "a reader that goes away ends the tool with 141" {
  with_files(sample_ceilings, sample_log, () => {
    process = start_command("ceilings log")
    process.close_output()
    expect process.wait_for_exit(1m) == 141
  })
}
