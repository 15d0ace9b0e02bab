import server/scenarios { CommandResult }
import ./main { refusal, run_tool }
import ./helpers { reader_of }

with scenarios

test "a mistake in the ceilings is refused, with its line" {
  header = "account,trunk,ceiling\n"
  expect run_tool("{header}acme,east,1\nacme,,0\n").exit_code == 0
  expect run_tool("{header}acme,,2\nbolt,east,1\n")
    == refusal(`ceilings:3: account "bolt" needs a ceiling too, in a row with a blank trunk`)
  expect run_tool("{header}acme,,2\nacme,east,1\nacme,,3\n")
    == refusal(`ceilings:4: account "acme" already has a ceiling, on line 2`)
  expect run_tool("{header}acme,east,1\nacme,east,1\nacme,,3\n")
    == refusal(`ceilings:3: trunk "east" of account "acme" already has a ceiling, on line 2`)
  expect run_tool(header) == refusal("ceilings:1: there are no ceilings")
  expect run_tool("{header},,2\n") == refusal("ceilings:2: account: can't be blank")
}

test "a ceiling is a whole number from 0 up" {
  start = "account,trunk,ceiling\nacme,,"
  expect run_tool("{start}-1") == refusal("ceilings:2: ceiling: must be at least 0")
  expect run_tool("{start}1.5") == refusal("ceilings:2: ceiling: must be a whole number")
  expect run_tool(start) == refusal("ceilings:2: ceiling: is empty, but must be a whole number")
}

test "a column of the ceilings that's nearly a setting is refused" {
  expect run_tool("account,trunk,ceiling,Lost\nacme,,9,\nacme,east,1,60\n")
    == refusal(`ceilings:1: the column "Lost" should be named lost`)
  expect run_tool("account,trunk,ceiling,longest, longest\nacme,,9,,\nacme,east,1,,\n")
    == refusal(`ceilings:1: the column " longest" should be named longest`)
  expect run_tool("\n\nlost\u{a0},account,trunk,ceiling\n60,acme,,9\n")
    == refusal(`ceilings:3: the column "lost\u{a0}" should be named lost`)
  expect run_tool("Lost,account,trunk,Ceiling\n60,acme,,9\n")
    == refusal("ceilings:1: the header has no column ceiling")
}

type Setting = longest | lost
type Space = Size where it < 7

const spaces: List<Text> = [" ", "\t", "\r", "\u{b}", "\u{85}", "\u{a0}", "\u{3000}"]

// One way that a person might write a setting's name.
data Heading { setting: Setting, capitals: [Bool; 7], before: List<Space>, after: List<Space> }

fn Heading.text(self) -> Text {
  var text = @before.map(space => spaces[space]).join("")
  for at, letter in @setting.name.char_list() {
    text.add(if @capitals[at] { "{letter}".upper_ascii() } else { "{letter}" })
  }

  text + @after.map(space => spaces[space]).join("")
}

// Reads one account, which has `cell` under each of these columns.
fn read_columns(columns: [Text], cell: Str) -> Ceilings {
  header = columns.map(column => "\"{column}\"").join(",")
  cells = List.filled(columns.size, "{cell}").join(",")
  read(reader_of("account,{header},trunk,ceiling\nacme,{cells},,1"), Settings {})
}

test "a setting is used or refused, whatever its heading's capitals and ends" (
  heading: Heading,
  is_blank: Bool,
) {
  (written, wanted) = (heading.text(), "{heading.setting.name}")
  if written == wanted {
    expect read_columns([written], "60").has_settings()
    return
  }

  message = "the column {quoted(written)} should be named {wanted}"
  headers: List<List<Text>> = [[written], [written, wanted], [wanted, written], [written, written]]
  cell = if is_blank { "" } else { "60" }
  for columns in headers {
    expect read_columns(columns, cell) fails Invalid { line: 1, message }
  }
}

test "a heading that differs from a setting's in any other way is an extra column" {
  other = each(
    "lost calls",
    "not lost",
    "lo st",
    "los",
    "lost\u{200b}",
    "lo\u{17f}t",
    "Ceiling",
    " trunk",
    " ",
  )
  expect not read_columns([other], "60").has_settings()
}

test "other extra columns, and all of the log's, are ignored" {
  ceilings = """
    account,trunk,ceiling,lost calls,longest_ever
    acme,,9,,
    acme,"east",1,60,30
    """
  log: List<Text> = [
    "time,switch,event,call,account,trunk,Lost",
    `2027-01-06T13:00:00Z,lon,setup,c1,acme,east,"Bob, Al"`,
    `2027-01-06T13:01:00Z,lon,hangup,c1,acme,east,"say ""hi"""`,
    `2027-01-06T13:02:00Z,lon,setup,c2,acme,east,""`,
    "2027-01-06T13:03:00Z,lon,setup,c3,acme,east,60",
  ]
  report = """
    account  trunk  ceiling  peak  admitted  rejected  trunk full  account full  both full  still up
    acme     (all)        9     1         2         1           1             0          0         1
    acme     east         1     1         2         1           1             0          0         1

    Calls that never hung up: 1
    call  account  trunk  switch  set up at
    c2    acme     east   lon     2027-01-06T13:02:00.000Z

    Switches: 1
    Records: 4
    setups admitted                   2
    setups rejected                   1
    setups that were repeats          0
    hangups that released a call      1
    hangups at or before their setup  0
    hangups that were duplicates      0
    hangups of a rejected call        0
    hangups with no setup in the log  0
    """
  expect run_tool(ceilings, log.join("\r\n") + "\r\n") == CommandResult { stdout: "{report}\n" }
}
