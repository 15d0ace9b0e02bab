// How wide cells are laid out.
import server/scenarios
import ./main { Report, Section, ceilings_file, expect_report, log_file, run_tool }

with scenarios

test "a long id doesn't widen the other rows of its list" {
  id = "x".repeat(101)
  ceilings = """
    account,trunk,ceiling
    acme,,9
    acme,east,5
    """
  log = """
    2027-01-06T13:00:00Z,lon,setup,c1,acme,east
    2027-01-06T13:01:00Z,lon,setup,{id},acme,east
    2027-01-06T13:02:00Z,man,setup,c3000,acme,east
    """
  report = """
    account  trunk  ceiling  peak  admitted  rejected  trunk full  account full  both full  still up
    acme     (all)        9     3         3         0           0             0          0         3
    acme     east         5     3         3         0           0             0          0         3

    Calls that never hung up: 3
    call   account  trunk  switch  set up at
    c1     acme     east   lon     2027-01-06T13:00:00.000Z
    {id}  acme     east   lon     2027-01-06T13:01:00.000Z
    c3000  acme     east   man     2027-01-06T13:02:00.000Z

    Switches: 2
    Records: 3
    setups admitted                   3
    setups rejected                   0
    setups that were repeats          0
    hangups that released a call      0
    hangups at or before their setup  0
    hangups that were duplicates      0
    hangups of a rejected call        0
    hangups with no setup in the log  0
    """
  expect_report(ceilings, log, report)
}

test "a cell of 100 columns sets its column's width, and one of 101 doesn't" {
  switch = "s".repeat(100)
  trunk = "w".repeat(101)
  gap = " ".repeat(100 - "switch".size)
  ceilings = """
    account,trunk,ceiling
    acme,,9
    acme,east,2
    acme,{trunk},1
    """
  log = """
    2027-01-06T13:00:00Z,{switch},setup,c1,acme,east
    2027-01-06T13:01:00Z,lon,setup,c2,acme,{trunk}
    2027-01-06T13:10:00Z,lon,hangup,c2,acme,{trunk}
    """
  report = """
    account  trunk  ceiling  peak  admitted  rejected  trunk full  account full  both full  cleared  still up
    acme     (all)        9     1         2         0           0             0          0        2         0
    acme     east         2     1         1         0           0             0          0        1         0
    acme     {trunk}        1     1         1         0           0             0          0        1         0

    Calls still up: 0

    Calls that were cleared: 2
    call  account  trunk  switch{gap}  set up at                 cleared at                hung up at
    c1    acme     east   {switch}  2027-01-06T13:00:00.000Z  2027-01-06T13:01:00.000Z  never
    c2    acme     {trunk}  lon   {gap}  2027-01-06T13:01:00.000Z  2027-01-06T13:02:00.000Z  2027-01-06T13:10:00.000Z

    Switches: 2
    Records: 3
    setups admitted                   2
    setups rejected                   0
    setups that were repeats          0
    hangups that released a call      0
    hangups at or before their setup  0
    hangups that were duplicates      0
    hangups of a rejected call        0
    hangups with no setup in the log  0
    hangups of a cleared call         1
    """
  expect_report(ceilings, log, report, "--longest 60 ceilings log")
}

// A name starts with one of these, so that its width isn't just its count of bytes or characters.
table NameStart | written: Str | shown: Str | width: Int | quote: Str {
  plain         | "n"          | "n"        | 1          | ""
  double_width  | "\u{547c}"   | "\u{547c}" | 2          | ""
  combining     | "e\u{301}"   | "e\u{301}" | 1          | ""
  spaced        | " n"         | " n"       | 2          | "\""
  escaped       | "\t"         | `\u{9}`    | 5          | "\""
}

type NameWidth = Int where it == 12 or 99 <= it <= 102 or it == 400

data DrawnName { start: NameStart, width: NameWidth }
data DrawnCall { id: DrawnName, account: DrawnName, trunk: DrawnName, switch: DrawnName }

// Returns the name as it's written and as it's shown. `number` tells it from the others.
fn DrawnName.texts(self, number: Int) -> (Text, Text) {
  rest = number.zero_pad(@width - @start.width - 2 * @start.quote.size)
  ("{@start.written}{rest}", "{@start.quote}{@start.shown}{rest}{@start.quote}")
}

// Checks a table's padding, and returns the cells below its headings. The columns from
// `first_number` on go right.
fn expect_padded(section: Section, first_number: Int) -> List<List<Text>> {
  lines = [section.headings] + section.rows
  rows = lines.map(line => {
    line.split_text("  ").filter(part => not part.is_blank()).map(part => "{part.trim()}")
  })

  for at, row in rows {
    var padded = List<Text>()
    for column, cell in row {
      widths = rows.map(other => unicode.display_width(other[column]))
      width = widths.filter(each => each <= 100).max() else panic("the heading is short")
      gap = " ".repeat(max(width - widths[at], 0))
      padded.push(if column < first_number { cell + gap } else { gap + cell })
    }

    expect lines[at] == padded.join("  ").trim_end()
  }

  copy rows[1..]
}

test "each name is shown whole, and pads other rows only if it's at most 100 wide" (
  calls: [DrawnCall; 3],
  are_cleared: Bool,
) {
  var ceiling_rows = List<Text>(), log_rows = List<Text>(), shown = List<List<Text>>()
  for at, call in calls {
    names = [call.id, call.account, call.trunk, call.switch].map(name => name.texts(at))
    [id, account, trunk, switch] = names.map(name => name.0) else panic("there are four")
    ceiling_rows.extend(["{account},,1", "{account},{trunk},1"])
    log_rows.push("2027-01-06T09:00:0{at}Z,{switch},setup,{id},{account},{trunk}")
    shown.push(names.map(name => name.1))
  }

  log_rows.push("2027-01-06T10:00:00Z,s,hangup,other,,")
  arguments = if are_cleared { "--lost 60 ceilings log" } else { "ceilings log" }
  report = Report.of(run_tool(ceilings_file(ceiling_rows), log_file(log_rows), arguments))
  levels = expect_padded(report.levels, first_number: 2)
  expect shown.all(names => levels.any(row => row[..2] == names[1..3]))

  list = if are_cleared { report.cleared } else { report.still_up }
  expect expect_padded(list, first_number: 7).map(row => copy row[..4]) == shown
}
