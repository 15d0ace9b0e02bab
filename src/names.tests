// How names and ids are compared, and how they're shown.
import server/scenarios
import ./main {
  Report, ceilings_file, expect_report, log_file, never_hung_up, refusal, report_on, run_tool,
}

with scenarios

// Each pair would be one name if it were trimmed, folded, normalized or read as a number.
const lookalikes: List<(Text, Text)> = [
  ("a", "A"),
  ("a", " a"),
  ("a", "a "),
  ("a b", "a  b"),
  ("7", "07"),
  ("\u{e9}", "e\u{301}"),
]

test "call ids and switches are compared exactly" {
  (one, other) = each(lookalikes)
  report = report_on(
    ["acme,,2", "acme,east,2"],
    [
      "2027-01-06T09:00:00Z,{one},setup,{one},acme,east",
      "2027-01-06T09:00:01Z,{other},hangup,{other},,",
    ],
  )
  expect report.still_up.title == "Calls that never hung up: 1" and report.counts.has("Switches: 2")
  expect report.counts.has("hangups with no setup in the log 1")
}

test "a CR inside quotes is compared exactly too" {
  report = report_on(
    ["acme,,2", "acme,east,2"],
    [
      "2027-01-06T09:00:00Z,s,setup,\"ab\",acme,east",
      "2027-01-06T09:00:01Z,s,hangup,\"a\rb\",,",
      "2027-01-06T09:00:02Z,s,hangup,\"ab\r\",,",
    ],
  )
  expect report.still_up.title == "Calls that never hung up: 1"
}

test "accounts and trunks are compared exactly" {
  (one, other) = each(lookalikes)
  for (account, trunk) in [(one, other), (other, one)] {
    expect run_tool(
      ceilings_file(["{one},,1", "{one},{one},1"]),
      log_file(["2027-01-06T09:00:00Z,s,setup,c,{account},{trunk}"]),
    ) == refusal("log:2: trunk \"{trunk}\" of account \"{account}\" has no ceiling")
  }

  expect run_tool("account,trunk,ceiling\n{one},,1\n{other},east,1")
    == refusal("ceilings:3: account \"{other}\" needs a ceiling too, in a row with a blank trunk")

  // Only the last of these trunks has room.
  report = report_on(
    ["{one},,0", "{one},{other},0", "{other},,1", "{other},{one},0", "{other},{other},1"],
    ["2027-01-06T09:00:00Z,s,setup,c,\"{other}\",\"{other}\""],
  )
  expect report.counts.has("setups admitted 1")
}

test "a name that could pass for another is shown in quotes" {
  report = report_on(
    ["acme,,3", "acme,(all),2", "acme,main line,1"],
    [
      "2027-01-06T09:00:00Z,s,setup,c1 ,acme,(all)",
      "2027-01-06T09:00:01Z,s\t,setup,c1\u{200e},acme,main line",
      "2027-01-06T09:00:02Z,s,hangup,c1,,",
    ],
  )
  expect report.levels.rows == [
    "acme (all) 3 2 2 0 0 0 0 2",
    `acme "(all)" 2 1 1 0 0 0 0 1`,
    "acme main line 1 1 1 0 0 0 0 1",
  ]
  expect report.still_up == never_hung_up([
    `"c1 " acme "(all)" s 2027-01-06T09:00:00.000Z`,
    `"c1\u{200e}" acme main line "s\u{9}" 2027-01-06T09:00:01.000Z`,
  ])
}

test "names in quotes line up with the others" {
  ceilings = """
    account,trunk,ceiling
    acme,,3
    acme,main line,1
    acme,(all),2
    """
  log = """
    2027-01-06T13:00:00Z,lon,setup,c1 ,acme,(all)
    2027-01-06T13:01:00Z,lon,setup,c1\u{200b},acme,main line
    2027-01-06T13:02:00Z,lon,hangup,c1,,
    """
  report = """
    account  trunk      ceiling  peak  admitted  rejected  trunk full  account full  both full  still up
    acme     (all)            3     2         2         0           0             0          0         2
    acme     "(all)"          2     1         1         0           0             0          0         1
    acme     main line        1     1         1         0           0             0          0         1

    Calls that never hung up: 2
    call          account  trunk      switch  set up at
    "c1 "         acme     "(all)"    lon     2027-01-06T13:00:00.000Z
    "c1\\u\{200b\}"  acme     main line  lon     2027-01-06T13:01:00.000Z

    Switches: 1
    Records: 3
    setups admitted                   2
    setups rejected                   0
    setups that were repeats          0
    hangups that released a call      0
    hangups at or before their setup  0
    hangups that were duplicates      0
    hangups of a rejected call        0
    hangups with no setup in the log  1
    """
  expect_report(ceilings, log, report)
}

test "a refusal shows what's invisible in a name" {
  expect run_tool("account,trunk,ceiling\nacme,,2\nacme\u{200b},east,1").stderr
    .contains(`account "acme\u{200b}" needs a ceiling too`)
}

// These are easily lost or confused in a table, or are what a table might write in their place.
const name_parts: List<Text> = [
  "a",
  " ",
  "\t",
  "\r",
  "\u{a0}",
  "\u{200b}",
  "\u{200e}",
  "\u{fffd}",
  "(all)",
  "\"",
  `\`,
  `\u{9}`,
]

// Returns every name of one or two parts, both bare and in quotes.
fn odd_names() -> List<Text> {
  bare = name_parts + name_parts.flat_map(first => name_parts.map(second => first + second))
  Set.of(bare + bare.map(name => "\"{name}\"")).keys()
}

fn csv_cell(name: Str) -> Text { "\"{name.replace("\"", "\"\"")}\"" }

// Returns a line as a reader sees it, with nothing invisible and only one kind of space.
fn as_seen(line: Str) -> Text {
  var seen = ""
  for char in line.chars {
    if char.is_space() {
      seen.push(' ')
    } else if not unicode.is_default_ignorable(char) {
      seen.push_char(char)
    }
  }

  seen
}

test "no two accounts or trunks look the same in the report" {
  cells = odd_names().map(name => csv_cell(name))
  rows = cells.map(cell => "{cell},,1") + cells.map(cell => "a,{cell},1")
  report = Report.of(run_tool(ceilings_file(rows)))
  expect Set.of(report.levels.rows.map(row => as_seen(row))).size == rows.size
}

test "no two names look the same among the calls that never hung up" {
  column = each("call", "account", "trunk", "switch")
  var ceiling_rows = Set<Text>(), log_rows = List<Text>()
  for number, name in odd_names() {
    call = if column == "call" { csv_cell(name) } else { number.zero_pad(4) }
    account = csv_cell(if column == "account" { name } else { "x" })
    trunk = csv_cell(if column == "trunk" { name } else { "x" })
    switch = csv_cell(if column == "switch" { name } else { "x" })
    ceiling_rows.extend(["{account},,999", "{account},{trunk},999"])
    log_rows.push("2027-01-06T09:00:00Z,{switch},setup,{call},{account},{trunk}")
  }

  report = Report.of(run_tool(ceilings_file(ceiling_rows.keys()), log_file(log_rows)))
  lines = report.still_up.rows.map(row => as_seen(row))

  // Without the calls' numbers, the rows differ only in the one column.
  rows = lines.map(line => if column == "call" { line[..] } else { line[4..] })
  expect Set.of(rows).size == log_rows.size
}
