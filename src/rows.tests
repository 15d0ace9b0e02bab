import server/scenarios { CommandResult }
import ./main { refusal, run_tool, sample_ceilings, sample_log, sample_report }
import ./helpers { reader_of }

with scenarios

// Reverses the order of the rows and of the columns, and adds a column at each end.
fn rearranged(file: Str) -> Text {
  lines = file.lines().map(line => line.split(',').list().reversed().join(","))
  rows = lines[1..].reversed().map(row => "7,{row},\"one, \"\"two\"\"\"")
  "region,{lines[0]},note\n{rows.join("\n")}"
}

test "rows and columns may be in any order, and extra columns are ignored" {
  expect run_tool(rearranged(sample_ceilings), rearranged(sample_log))
    == CommandResult { stdout: sample_report }
}

test "extra columns may share a name, but one that's used may not" {
  expect run_tool("note,account,trunk,note,ceiling\nx,acme,,y,2\n")
    == run_tool("account,trunk,ceiling\nacme,,2\n")
  expect run_tool("account,ceiling,trunk,ceiling\nacme,1,,2\n")
    == refusal("ceilings:1: the header has more than one column ceiling")
}

test "a file may have a byte-order mark, CR LF and blank lines" {
  ceilings = "\u{feff}{sample_ceilings.replace("\n", "\r\n")}"
  log = "\u{feff}{sample_log.replace("\n", "\r\n\r\n")}"
  expect run_tool(ceilings, log) == CommandResult { stdout: sample_report }
}

test "a byte-order mark may come before any column, and a blank line before the first row" {
  ceilings = """
    \u{feff}ceiling,trunk,account

    5,west,acme
    0,east,acme
    1,,acme
    """
  log = """
    \u{feff}call,event,trunk,account,switch,time
    c1,setup,east,acme,lon,2027-01-06T13:00:00Z

    c2,setup,west,acme,man,2027-01-06T13:01:00Z
    c3,setup,west,acme,man,2027-01-06T13:02:00Z
    c4,setup,east,acme,lon,2027-01-06T13:03:00Z
    c1,hangup,,,lon,2027-01-06T13:04:00Z
    """
  report = """
    account  trunk  ceiling  peak  admitted  rejected  trunk full  account full  both full  still up
    acme     (all)        1     1         1         3           1             1          1         1
    acme     east         0     0         0         2           1             0          1         0
    acme     west         5     1         1         1           0             1          0         1

    Calls that never hung up: 1
    call  account  trunk  switch  set up at
    c2    acme     west   man     2027-01-06T13:01:00.000Z

    Switches: 2
    Records: 5
    setups admitted                   1
    setups rejected                   3
    setups that were repeats          0
    hangups that released a call      0
    hangups at or before their setup  0
    hangups that were duplicates      0
    hangups of a rejected call        1
    hangups with no setup in the log  0
    """
  expect run_tool(ceilings, log) == CommandResult { stdout: "{report}\n" }
}

test "a file that isn't the right CSV is refused" {
  expect run_tool("") == refusal("ceilings:1: expected the header account,trunk,ceiling")
  expect run_tool("account,ceiling\n") == refusal("ceilings:1: the header has no column trunk")
  expect run_tool("account,trunk,ceiling\nacme,2\n")
    == refusal("ceilings:2: a row has a different number of cells than the header")
  expect run_tool("account,trunk,ceiling\n\"acme,,2\nbolt,,2\n")
    == refusal("ceilings:2: a quote isn't closed")
}

data Entry { name: Text }

Entry is csv.Csv

// Returns each row's name, with the number of its line.
fn read_names(file: Str) -> List<(Text, Int)> {
  var found = List<(Text, Int)>()
  for_each<Entry>(reader_of(file), [], (entry, line) => found.push((entry.name, line)))
  found
}

const unclosed = "a quote isn't closed"

// Ways to write a cell, each with what it reads as, or why it's refused.
table Cell        | written: Str | value: Str | problem: Str {
  plain           | "Bob"        | "Bob"      | ""
  empty           | ""           | ""         | ""
  quoted_empty    | `""`         | ""         | ""
  quoted_comma    | `"Bob, Al"`  | "Bob, Al"  | ""
  doubled_quotes  | `"""Al"""`   | `"Al"`     | ""
  quoted_cr       | "\"a\rb\r\"" | "a\rb\r"   | ""
  open            | `"Bob`       | ""         | unclosed
  open_and_double | `"Bob""`     | ""         | unclosed
  ditto           | `"`          | ""         | unclosed
  closing         | `Al"`        | ""         | "an unquoted cell contains a quote"
}

// A row has the cell in the column that's used, or in an extra one.
type Line = blank | as_name(Cell) | as_extra(Cell)

fn Line.text(self) -> Text {
  match self {
    :blank => ""
    :as_name(cell) => "{cell.written},"
    :as_extra(cell) => "Ann,{cell.written}"
  }
}

fn Line.problem(self) -> Str {
  match self {
    :blank => ""
    :as_name(cell) | :as_extra(cell) => cell.problem
  }
}

// Checks that each line is judged by itself, whatever is on the others.
fn expect_lines(extra_column: Cell, lines: [Line], ending: Str, last_ending: Str) {
  var file: Text = "name,{extra_column.written}", expected = List<(Text, Int)>()
  for at, line in lines {
    file.add(ending + line.text())
    match line {
      :blank => {}
      :as_name(cell) => expected.push((cell.value, at + 2))
      :as_extra(_) => expected.push(("Ann", at + 2))
    }
  }

  file.add(last_ending)
  problems = [extra_column.problem] + lines.map(line => line.problem())
  if problems.find_where(problem => problem != "") is some(at) {
    line = at + 1
    message = problems[at]
    expect read_names(file) fails Invalid { line, message }
  } else {
    expect read_names(file) == expected
  }
}

test "each line is one row, or is blank, or is refused" (extra_column: Cell, lines: List<Line>) {
  for (ending, last_ending) in [("\n", "\n"), ("\n", ""), ("\r\n", "\r\n"), ("\r\n", "")] {
    expect_lines(extra_column, lines, ending, last_ending)

    // Most long files have a mistake, so try them without any too.
    expect_lines(:plain, lines.filter(line => line.problem() == ""), ending, last_ending)
  }
}

test "an open quote is the reason given, even if the next line has a mistake too" {
  expect_lines(:plain, [:as_extra(:ditto), :as_name(:closing)], "\n", "")
}

test "a quote that's open at its line's end is refused, even if it's closed later" {
  log = """
    time,switch,event,call,account,trunk,note
    2027-01-06T13:00:00Z,lon,setup,c1,acme,east,"Bob
    2027-01-06T13:01:00Z,lon,hangup,c1,acme,east,
    2027-01-06T13:02:00Z,lon,setup,c2,acme,east,
    2027-01-06T13:03:00Z,lon,setup,c3,acme,east,Al"
    """
  dittos = "account,trunk,ceiling,note\r\nacme,,9,new\r\nacme,east,1,\"\r\nacme,west,1,\"\r\n"
  expect run_tool(sample_ceilings, log) == refusal("log:2: a quote isn't closed")
  expect run_tool(dittos) == refusal("ceilings:3: a quote isn't closed")
  expect run_tool("\naccount,trunk,ceiling,\"a\nnote\"\nacme,,9,\n")
    == refusal("ceilings:2: a quote isn't closed")
}
