// These tests run the real main on a simulated machine.
import server/scenarios { CommandResult, run_command, start_command, write_file }

with scenarios

pub const sample_ceilings: Str = embed "../sample/ceilings.csv"
pub const sample_log: Str = embed "../sample/day.csv"
pub const sample_report: Str = embed "../sample/report.txt"
pub const log_header = "time,switch,event,call,account,trunk\n"

pub fn ceilings_file(rows: [Text]) -> Text { "account,trunk,ceiling\n{rows.join("\n")}" }

pub fn log_file(rows: [Text]) -> Text { log_header + rows.join("\n") }

fn with_files(ceilings: Str, log: Str, scene: fn()) {
  scenarios.run(main, autostart: false, () => {
    write_file("ceilings", ceilings)
    write_file("log", log)
    scene()
  })
}

// Runs the tool on files that are named "ceilings" and "log". If the arguments don't name the log,
// it's given on standard input.
pub fn run_tool(
  ceilings: Str,
  log: Str = log_header,
  arguments: Str = "ceilings log",
) -> CommandResult {
  input = if arguments.words().has("log") { "" } else { log }
  var result = CommandResult {}
  with_files(ceilings, log, () => { result = run_command(arguments, input) })
  result
}

pub fn refusal(message: Str) -> CommandResult {
  CommandResult { exit_code: 1, stderr: "ceiling-replay: {message}\n" }
}

// Checks the whole report, which is given without its last line break. The log has no header.
pub fn expect_report(ceilings: Str, log: Str, report: Str, arguments: Str = "ceilings log") {
  expect run_tool(ceilings, log_header + log, arguments) == CommandResult { stdout: "{report}\n" }
}

// The lines of one table. Only a list of calls has a title, and an empty one has no headings.
pub data Section { title: Text = "", headings: Text = "", rows: List<Text> = [] }

// `cleared` is blank if the report has no such list.
pub data Report { levels: Section, still_up: Section, cleared: Section, counts: List<Text> }

// Checks that the run succeeded, and splits its report into sections.
pub fn Report.of(result: CommandResult) -> Report {
  expect result.exit_code == 0 and result.stderr == ""
  sections = result.stdout.split_text("\n\n").map(text => text.lines().map(line => "{line}"))
  match sections {
    [levels, still_up, counts] => Report {
      levels: table_of(levels),
      still_up: list_of(still_up),
      cleared: Section {},
      counts,
    }
    [levels, still_up, cleared, counts] => Report {
      levels: table_of(levels),
      still_up: list_of(still_up),
      cleared: list_of(cleared),
      counts,
    }
    else => panic("a report has three or four sections")
  }
}

fn table_of(lines: [Text]) -> Section {
  headings = lines.first() else return Section {}
  Section { headings, rows: copy lines[1..] }
}

fn list_of(lines: [Text]) -> Section { Section { ..table_of(lines[1..]), title: lines[0] } }

// Returns the report on these rows, with just one space between its columns.
pub fn report_on(
  ceiling_rows: [Text],
  log_rows: [Text],
  arguments: Str = "ceilings log",
) -> Report {
  result = run_tool(ceilings_file(ceiling_rows), log_file(log_rows), arguments)
  lines = result.stdout.lines().map(line => line.words().list().join(" "))
  Report.of(CommandResult { ..result, stdout: lines.join("\n") })
}

// Returns the list that `report_on` should give for these calls.
pub fn never_hung_up(take rows: List<Text>) -> Section {
  title = "Calls that never hung up: {rows.size}"
  Section { title, headings: "call account trunk switch set up at", rows }
}

test "the sample day, from a file or from standard input" {
  arguments = each("ceilings log", "ceilings")
  expect run_tool(sample_ceilings, sample_log, arguments) == CommandResult { stdout: sample_report }
}

test "calls that never hung up are listed oldest first, each with its first setup" {
  report = report_on(
    ["b,,9", "b,x,9", "a,,9", "a,y,1", "a,x,9"],
    [
      "2027-01-06T09:00:09Z,s0,setup,repeated,a,x",
      "2027-01-06T09:00:02Z,s1,setup,rejected,a,y",
      "2027-01-06T09:00:00Z,s2,setup,ended,b,x",
      "2027-01-06T09:00:05Z,s2,hangup,ended,,",
      "2027-01-06T09:00:04.000001Z,s3,setup,tied,b,x",
      "2027-01-06T09:00:04.000001Z,s0,setup,tied,b,x",
      "2027-01-06T09:00:03Z,s4,setup,repeated,a,x",
      "2027-01-06T10:00:01+01:00,s5,setup,oldest,a,y",
    ],
  )
  expect report.still_up == never_hung_up([
    "oldest a y s5 2027-01-06T09:00:01.000Z",
    "repeated a x s4 2027-01-06T09:00:03.000Z",
    "tied b x s3 2027-01-06T09:00:04.000001Z",
  ])
}

// By their SHA-256 digests, the ids in the next tests go c4, c6, c3, c8, c9, c2, c5, c1, c7.
test "tied setups get places by their ids' digests, on one switch or two" {
  ceilings: List<Text> = ["acme,,2", "acme,busy,9", "acme,quiet,9"]
  busy = ["c3", "c6", "c4"].map(call => "2027-01-06T09:00:00Z,lon,setup,{call},acme,busy")
  on_two = busy + ["2027-01-06T09:00:00Z,man,setup,c7,acme,quiet"]
  on_one = ["2027-01-06T09:00:00Z,lon,setup,c7,acme,quiet"] + busy
  report = report_on(ceilings, each(on_two, on_one))
  expect report.levels.rows
    == ["acme (all) 2 2 2 2 0 2 0 2", "acme busy 9 2 2 1 0 1 0 2", "acme quiet 9 0 0 1 0 1 0 0"]
  expect report.still_up == never_hung_up([
    "c4 acme busy lon 2027-01-06T09:00:00.000Z",
    "c6 acme busy lon 2027-01-06T09:00:00.000Z",
  ])
}

test "in a tie, a hangup frees its place first, and a rejected setup takes none" {
  report = report_on(
    ["acme,,2", "acme,east,1", "acme,west,2"],
    [
      "2027-01-06T08:59:00Z,lon,setup,c1,acme,east",
      "2027-01-06T09:00:00Z,man,setup,c2,acme,west",
      "2027-01-06T09:00:00Z,man,setup,c3,acme,west",
      "2027-01-06T09:00:00Z,lon,setup,c6,acme,east",
      "2027-01-06T09:00:00Z,lon,setup,c4,acme,east",
      "2027-01-06T09:00:00Z,gla,hangup,c1,,",
    ],
  )
  expect report.levels.rows
    == ["acme (all) 2 2 3 2 1 1 0 2", "acme east 1 1 2 1 1 0 0 1", "acme west 2 1 1 1 0 1 0 1"]
  expect report.still_up == never_hung_up([
    "c4 acme east lon 2027-01-06T09:00:00.000Z",
    "c3 acme west man 2027-01-06T09:00:00.000Z",
  ])
}

test "a setup that's a microsecond earlier goes first, whatever its digest" {
  report = report_on(
    ["acme,,2", "acme,east,2", "acme,west,2"],
    [
      "2027-01-06T09:00:00.000001Z,lon,setup,c2,acme,east",
      "2027-01-06T10:00:00.000001+01:00,man,setup,c9,acme,west",
      "2027-01-06T09:00:00Z,lon,setup,c7,acme,east",
      "2027-01-06T09:01:00Z,lon,hangup,c7,,",
      "2027-01-06T09:01:00Z,lon,hangup,c2,,",
      "2027-01-06T09:01:00Z,man,hangup,c9,,",
    ],
  )
  expect report.levels.rows
    == ["acme (all) 2 2 2 1 0 1 0 0", "acme east 2 1 1 1 0 1 0 0", "acme west 2 1 1 0 0 0 0 0"]
}

test "in a tie, a call that has hung up holds no place, and a repeat takes none" {
  report = report_on(
    ["acme,,1", "acme,east,1", "acme,west,1"],
    [
      "2027-01-06T09:00:00Z,man,setup,c6,acme,west",
      "2027-01-06T09:00:00Z,lon,setup,c8,acme,east",
      "2027-01-06T09:00:00Z,gla,setup,c6,acme,west",
      "2027-01-06T09:00:00Z,lon,setup,c4,acme,east",
      "2027-01-06T09:00:00Z,lon,hangup,c4,,",
      "2027-01-06T09:00:00Z,man,hangup,c4,,",
    ],
  )
  expect report.levels.rows
    == ["acme (all) 1 1 2 1 0 1 0 1", "acme east 1 1 1 1 0 1 0 0", "acme west 1 1 1 0 0 0 0 1"]
  expect report.still_up == never_hung_up(["c6 acme west man 2027-01-06T09:00:00.000Z"])
  expect report.counts.has("setups that were repeats 1")
}

test "tied calls that never hung up are listed by digest, across accounts" {
  report = report_on(
    ["acme,,5", "acme,east,5", "bolt,,5", "bolt,main,5"],
    [
      "2027-01-06T09:00:01Z,lon,setup,c4,acme,east",
      "2027-01-06T09:00:00Z,lon,setup,c1,acme,east",
      "2027-01-06T09:00:00Z,lon,setup,c2,acme,east",
      "2027-01-06T09:00:00Z,man,setup,c5,bolt,main",
      "2027-01-06T09:00:00Z,man,setup,c3,bolt,main",
    ],
  )
  expect report.still_up == never_hung_up([
    "c3 bolt main man 2027-01-06T09:00:00.000Z",
    "c2 acme east lon 2027-01-06T09:00:00.000Z",
    "c5 bolt main man 2027-01-06T09:00:00.000Z",
    "c1 acme east lon 2027-01-06T09:00:00.000Z",
    "c4 acme east lon 2027-01-06T09:00:01.000Z",
  ])
}

test "a day with no calls has none that never hung up" {
  expect Report.of(run_tool(sample_ceilings)).still_up
    == Section { title: "Calls that never hung up: 0" }
}

test "a mistake in the log is refused, and nothing is reported" {
  log = log_file(["2027-01-06T09:00:00Z,s1,setup,a,acme,up"])
  expect run_tool(sample_ceilings, log, "ceilings")
    == refusal(`standard input:2: trunk "up" of account "acme" has no ceiling`)
}

test "a file that can't be read exits with 2" {
  expect run_tool(sample_ceilings, arguments: "x")
    == CommandResult { exit_code: 2, stderr: "ceiling-replay: \"x\": no such file or folder\n" }
}

test "a reader that goes away ends the tool with 141" {
  with_files(sample_ceilings, sample_log, () => {
    process = start_command("ceilings log")
    process.close_output()
    expect process.wait_for_exit(1m) == 141
  })
}
