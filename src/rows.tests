import system { FakeDisk }

with Fs, Disk, FileInfo, FileControl = FakeDisk.new()

data Entry { name: Text }

Entry is csv.Csv

// Returns each row's name, with the number of its line.
fn read_names(file: Str) -> List<(Text, Int)> {
  io.save("input", file)
  var found = List<(Text, Int)>()
  for_each<Entry>(io.reader("input"), [], (entry, line) => found.push((entry.name, line)))
  found
}

const unclosed = "a quote isn't closed"

// Ways to write a cell, each with what it reads as, or why it's refused.
table Cell        | written: Str | value: Str | problem: Str {
  plain           | "Bob"        | "Bob"      | ""
  empty           | ""           | ""         | ""
  quoted_empty    | `""`         | ""         | ""
  quoted_comma    | `"Bob, Al"`  | "Bob, Al"  | ""
  doubled_quotes  | `"""Al"""`   | `"Al"`     | ""
  quoted_cr       | "\"a\rb\r\"" | "a\rb\r"   | ""
  open            | `"Bob`       | ""         | unclosed
  open_and_double | `"Bob""`     | ""         | unclosed
  ditto           | `"`          | ""         | unclosed
  closing         | `Al"`        | ""         | "an unquoted cell contains a quote"
}

// A row has the cell in the column that's used, or in an extra one.
type Line = blank | as_name(Cell) | as_extra(Cell)

fn Line.text(self) -> Text {
  match self {
    :blank => ""
    :as_name(cell) => "{cell.written},"
    :as_extra(cell) => "Ann,{cell.written}"
  }
}

fn Line.problem(self) -> Str {
  match self {
    :blank => ""
    :as_name(cell) | :as_extra(cell) => cell.problem
  }
}

// Checks that each line is judged by itself, whatever is on the others.
fn expect_lines(extra_column: Cell, lines: [Line], ending: Str, last_ending: Str) {
  var file: Text = "name,{extra_column.written}", expected = List<(Text, Int)>()
  for at, line in lines {
    file.add(ending + line.text())
    match line {
      :blank => {}
      :as_name(cell) => expected.push((cell.value, at + 2))
      :as_extra(_) => expected.push(("Ann", at + 2))
    }
  }

  file.add(last_ending)
  problems = [extra_column.problem] + lines.map(line => line.problem())
  if problems.find_where(problem => problem != "") is some(at) {
    line = at + 1
    message = problems[at]
    expect read_names(file) fails Invalid { line, message }
  } else {
    expect read_names(file) == expected
  }
}

test "each line is one row, or is blank, or is refused" (extra_column: Cell, lines: List<Line>) {
  for (ending, last_ending) in [("\n", "\n"), ("\n", ""), ("\r\n", "\r\n"), ("\r\n", "")] {
    expect_lines(extra_column, lines, ending, last_ending)

    // Most long files have a mistake, so try them without any too.
    expect_lines(:plain, lines.filter(line => line.problem() == ""), ending, last_ending)
  }
}

test "an open quote is the reason given, even if the next line has a mistake too" {
  expect_lines(:plain, [:as_extra(:ditto), :as_name(:closing)], "\n", "")
}
