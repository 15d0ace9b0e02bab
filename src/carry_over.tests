import time
import server/scenarios
import ./main { expect_report, log_header, refusal, report_on, run_tool, sample_ceilings }
import ./helpers { acme_day }

with scenarios

const two_trunks = "account,trunk,ceiling\nacme,,3\nacme,east,2\nacme,west,2"

test "a carried call holds its place until its hangup" {
  log = """
    2027-01-06T13:00:00Z,lon,setup,c2,acme,east
    2027-01-06T13:01:00Z,lon,setup,c3,acme,east
    2027-01-06T13:02:00Z,man,hangup,c1,acme,east
    2027-01-06T13:02:00Z,lon,setup,c4,acme,east
    2027-01-06T13:03:00Z,lon,hangup,c2,acme,east
    2027-01-06T13:04:00Z,lon,hangup,c3,acme,east
    """
  report = """
    account  trunk  ceiling  peak  admitted  rejected  trunk full  account full  both full  still up
    acme     (all)        3     2         3         1           1             0          0         1
    acme     east         2     2         3         1           1             0          0         1
    acme     west         2     0         0         0           0             0          0         0

    Calls that never hung up: 1
    call  account  trunk  switch  set up at
    c4    acme     east   lon     2027-01-06T13:02:00.000Z

    Switches: 2
    Records: 6
    Calls carried over: 1
    setups admitted                   2
    setups rejected                   1
    setups that were repeats          0
    hangups that released a call      2
    hangups at or before their setup  0
    hangups that were duplicates      0
    hangups of a rejected call        1
    hangups with no setup in the log  0
    """
  expect_report(two_trunks, log, report, "--carry-over ceilings log")
}

test "without the option, a hangup that names its trunk is only counted" {
  log = """
    2027-01-06T13:00:00Z,lon,setup,c2,acme,east
    2027-01-06T13:01:00Z,lon,setup,c3,acme,east
    2027-01-06T13:02:00Z,man,hangup,c1,acme,east
    2027-01-06T13:02:00Z,lon,setup,c4,acme,east
    2027-01-06T13:03:00Z,lon,hangup,c2,acme,east
    2027-01-06T13:04:00Z,lon,hangup,c3,acme,east
    """
  report = """
    account  trunk  ceiling  peak  admitted  rejected  trunk full  account full  both full  still up
    acme     (all)        3     2         2         1           1             0          0         0
    acme     east         2     2         2         1           1             0          0         0
    acme     west         2     0         0         0           0             0          0         0

    Calls that never hung up: 0

    Switches: 2
    Records: 6
    setups admitted                   2
    setups rejected                   1
    setups that were repeats          0
    hangups that released a call      2
    hangups at or before their setup  0
    hangups that were duplicates      0
    hangups of a rejected call        0
    hangups with no setup in the log  1
    """
  expect_report(two_trunks, log, report)
}

test "a carried call's earliest hangup releases it, whichever named the trunk" {
  ceilings = """
    account,trunk,ceiling
    acme,,3
    acme,east,3
    acme,west,3
    """
  log = """
    2027-01-06T13:06:00Z,man,hangup,c2,acme,west
    2027-01-06T13:05:30Z,lon,setup,c6,acme,east
    2027-01-06T13:05:00Z,man,hangup,c2,acme,west
    2027-01-06T13:03:00Z,lon,setup,c5,acme,east
    2027-01-06T13:02:30Z,gla,hangup,c1,acme,east
    2027-01-06T13:02:00Z,lon,setup,c4,acme,east
    2027-01-06T13:01:00Z,man,setup,c3,acme,west
    2027-01-06T13:00:00Z,lon,hangup,c1,,
    """
  report = """
    account  trunk  ceiling  peak  admitted  rejected  trunk full  account full  both full  still up
    acme     (all)        3     3         5         1           0             1          0         3
    acme     east         3     2         3         1           0             1          0         2
    acme     west         3     2         2         0           0             0          0         1

    Calls that never hung up: 3
    call  account  trunk  switch  set up at
    c3    acme     west   man     2027-01-06T13:01:00.000Z
    c4    acme     east   lon     2027-01-06T13:02:00.000Z
    c6    acme     east   lon     2027-01-06T13:05:30.000Z

    Switches: 3
    Records: 8
    Calls carried over: 2
    setups admitted                   3
    setups rejected                   1
    setups that were repeats          0
    hangups that released a call      2
    hangups at or before their setup  0
    hangups that were duplicates      2
    hangups of a rejected call        0
    hangups with no setup in the log  0
    """
  expect_report(ceilings, log, report, "--carry-over ceilings")
}

test "a carried call is up before its hangup, even if that's the only record" {
  log = """
    2027-01-06T13:00:00Z,lon,hangup,c1,acme,west
    """
  report = """
    account  trunk  ceiling  peak  admitted  rejected  trunk full  account full  both full  still up
    acme     (all)        3     1         1         0           0             0          0         0
    acme     east         2     0         0         0           0             0          0         0
    acme     west         2     1         1         0           0             0          0         0

    Calls that never hung up: 0

    Switches: 1
    Records: 1
    Calls carried over: 1
    setups admitted                   0
    setups rejected                   0
    setups that were repeats          0
    hangups that released a call      1
    hangups at or before their setup  0
    hangups that were duplicates      0
    hangups of a rejected call        0
    hangups with no setup in the log  0
    """
  expect_report(two_trunks, log, report, "--carry-over ceilings log")
}

test "each carried call starts once, by digest, ahead of the log's earliest record" {
  start = each("0000-01-01T00:00:00.000Z", "2027-01-06T09:00:00.000Z")
  day = acme_day(
    [
      "2027-01-06T09:00:02Z,s1,hangup,c1,acme,east",
      "2027-01-06T09:00:03Z,s2,hangup,c1,acme,east",
      "2027-01-06T09:00:04Z,s1,hangup,c4,acme,west",
      "{start},s2,hangup,c4,,",
    ],
    carries_over: true,
  )
  expect day.records.map(record => "{record.event.name} {day.call_name(record.call)}")
    == ["carry_over c4", "carry_over c1", "hangup c4", "hangup c1", "hangup c1", "hangup c4"]
  expect day.records[..2].all(record => time.format(record.time) == start)
  expect day.records[..2].map(record => day.route(record.call)?.trunk) == [2, 1]
  expect day.row_count() == 4 and day.switches.size == 2
}

test "a call isn't carried over if it has a setup, or no hangup names its trunk" {
  log = """
    2027-01-06T13:00:00Z,lon,hangup,c1,zeta,nowhere
    2027-01-06T13:00:01Z,lon,setup,c1,acme,east
    2027-01-06T13:02:00Z,lon,hangup,c2,acme,west
    2027-01-06T13:01:00Z,lon,setup,c2,acme,east
    2027-01-06T13:03:00Z,man,hangup,c3,acme,
    2027-01-06T13:03:01Z,man,hangup,c3,,east
    2027-01-06T13:04:00Z,man,hangup,c4,,
    """
  report = """
    account  trunk  ceiling  peak  admitted  rejected  trunk full  account full  both full  still up
    acme     (all)        3     1         2         0           0             0          0         0
    acme     east         2     1         2         0           0             0          0         0
    acme     west         2     0         0         0           0             0          0         0

    Calls that never hung up: 0

    Switches: 2
    Records: 7
    Calls carried over: 0
    setups admitted                   2
    setups rejected                   0
    setups that were repeats          0
    hangups that released a call      1
    hangups at or before their setup  1
    hangups that were duplicates      0
    hangups of a rejected call        0
    hangups with no setup in the log  3
    """
  expect_report(two_trunks, log, report, "--carry-over ceilings log")
}

test "a call with a setup on any line isn't carried over, whatever its hangups name" {
  var log: List<Text> = [
    "2027-01-06T09:00:01Z,s1,hangup,a,acme,east",
    "2027-01-06T09:00:02Z,s1,hangup,a,acme,west",
    "2027-01-06T09:00:03Z,s1,hangup,a,zeta,nowhere",
  ]
  log.insert(each(0..=3), "2027-01-06T09:00:04Z,s1,setup,a,acme,west")
  day = acme_day(log, carries_over: true)
  expect day.records.size == 4 and day.route(0) == Route { account: 0, trunk: 2 }
}

test "a hangup with just an account or just a trunk names nothing" {
  half = each("acme,", "zeta,", ",west", ",nowhere")
  day = acme_day(
    [
      "2027-01-06T09:00:01Z,s1,hangup,carried,{half}",
      "2027-01-06T09:00:02Z,s1,hangup,carried,acme,east",
      "2027-01-06T09:00:03Z,s1,hangup,other,{half}",
    ],
    carries_over: true,
  )
  expect day.route(0) == Route { account: 0, trunk: 1 } and day.route(1) is none
}

test "a log with no records carries no calls over" {
  expect run_tool(sample_ceilings, arguments: "--carry-over ceilings").stdout
    .contains("\nRecords: 0\nCalls carried over: 0\nsetups admitted ")
}

test "a log with no records still has every part of the report that its options add" {
  ceilings = """
    account,trunk,ceiling
    acme,,9
    acme,east,1
    """
  report = """
    account  trunk  ceiling  peak  admitted  rejected  trunk full  account full  both full  cleared  still up
    acme     (all)        9     0         0         0           0             0          0        0         0
    acme     east         1     0         0         0           0             0          0        0         0

    Calls still up: 0

    Calls that were cleared: 0

    Switches: 0
    Records: 0
    Calls carried over: 0
    setups admitted                   0
    setups rejected                   0
    setups that were repeats          0
    hangups that released a call      0
    hangups at or before their setup  0
    hangups that were duplicates      0
    hangups of a rejected call        0
    hangups with no setup in the log  0
    hangups of a cleared call         0
    """
  expect_report(ceilings, "", report, "--carry-over --lost 60 ceilings")
}

test "a carried call on a trunk with no ceiling, or on two trunks, is refused" {
  on_unknown = """
    2027-01-06T13:00:00Z,lon,setup,c2,acme,east
    2027-01-06T13:01:00Z,lon,hangup,c1,acme,north
    2027-01-06T13:02:00Z,lon,hangup,c2,,
    """
  expect run_tool(two_trunks, log_header + on_unknown, "--carry-over ceilings log")
    == refusal(`log:3: trunk "north" of account "acme" has no ceiling`)

  on_two = """
    2027-01-06T13:00:00Z,lon,hangup,c1,acme,east
    2027-01-06T13:01:00Z,lon,setup,c2,acme,east
    2027-01-06T13:02:00Z,man,hangup,c1,acme,west
    """
  expect run_tool(two_trunks, log_header + on_two, "--carry-over ceilings log")
    == refusal(`log:4: call "c1" also has a hangup on another trunk`)
}

test "the first line that gives a carried call an unknown or a second trunk is refused" {
  (names, message) = each(
    ("acme,west", `call "b" also has a hangup on another trunk`),
    ("acme,north", `trunk "north" of account "acme" has no ceiling`),
    ("zeta,east", `trunk "east" of account "zeta" has no ceiling`),
    ("acme, ", `trunk " " of account "acme" has no ceiling`),
  )
  log: List<Text> = [
    "2027-01-06T09:00:04Z,s1,hangup,a,acme,east",
    "2027-01-06T09:00:03Z,s1,hangup,b,acme,east",
    "2027-01-06T09:00:02Z,s1,hangup,b,{names}",
    "2027-01-06T09:00:01Z,s1,hangup,a,acme,west",
  ]
  expect acme_day(log, carries_over: true) fails Invalid { line: 4, message }
  expect acme_day(log).records.size == 4
}

// By their digests, the ids go c4, c6, c3, c8, c2, c1. c4 hangs up at the log's first instant,
// which is too late to make room for another carried call.
test "carried calls that don't fit are rejected by digest, and release nothing" {
  log = """
    2027-01-06T13:05:00Z,lon,hangup,c1,acme,west
    2027-01-06T13:01:00Z,lon,hangup,c3,acme,east
    2027-01-06T13:01:00Z,lon,hangup,c2,acme,east
    2027-01-06T13:05:00Z,man,hangup,c8,acme,west
    2027-01-06T13:05:00Z,man,hangup,c6,acme,east
    2027-01-06T13:00:00Z,man,hangup,c4,acme,east
    2027-01-06T13:00:00Z,lon,setup,c5,acme,east
    2027-01-06T13:02:00Z,lon,setup,c7,acme,west
    """
  report = """
    account  trunk  ceiling  peak  admitted  rejected  trunk full  account full  both full  still up
    acme     (all)        3     3         4         4           1             2          1         1
    acme     east         2     2         3         2           1             0          1         1
    acme     west         2     1         1         2           0             2          0         0

    Calls that never hung up: 1
    call  account  trunk  switch  set up at
    c5    acme     east   lon     2027-01-06T13:00:00.000Z

    Switches: 2
    Records: 8
    Calls carried over: 6
    setups admitted                   1
    setups rejected                   1
    setups that were repeats          0
    hangups that released a call      3
    hangups at or before their setup  0
    hangups that were duplicates      0
    hangups of a rejected call        3
    hangups with no setup in the log  0
    """
  expect_report(two_trunks, log, report, "--carry-over ceilings log")
}

test "a carried call that doesn't fit gets no refusal and no line of its own" {
  ceilings = """
    account,trunk,ceiling
    acme,,9
    acme,east,1
    """
  log = """
    2027-01-06T13:00:00Z,lon,hangup,c4,acme,east
    2027-01-06T13:05:00Z,lon,setup,c1,acme,east
    2027-01-06T13:10:00Z,lon,hangup,c6,acme,east
    """
  report = """
    account  trunk  ceiling  peak  admitted  rejected  trunk full  account full  both full  still up
    acme     (all)        9     1         2         1           1             0          0         1
    acme     east         1     1         2         1           1             0          0         1

    Calls that never hung up: 1
    call  account  trunk  switch  set up at
    c1    acme     east   lon     2027-01-06T13:05:00.000Z

    Switches: 1
    Records: 3
    Calls carried over: 2
    setups admitted                   1
    setups rejected                   0
    setups that were repeats          0
    hangups that released a call      1
    hangups at or before their setup  0
    hangups that were duplicates      0
    hangups of a rejected call        1
    hangups with no setup in the log  0
    """
  expect_report(ceilings, log, report, "--carry-over ceilings log")
}

test "carried calls that were cleared come first, by digest, with no setup" {
  ceilings = """
    account,trunk,ceiling,longest
    acme,,5,300
    acme,east,3,
    acme,west,2,
    """
  log = """
    2027-01-06T13:00:00Z,lon,setup,c4,acme,east
    2027-01-06T13:05:00Z,man,hangup,c3,acme,west
    2027-01-06T13:05:00Z,lon,setup,c5,acme,east
    2027-01-06T13:05:30Z,lon,hangup,c1,acme,east
    2027-01-06T13:05:40Z,lon,hangup,c2,acme,east
    2027-01-06T13:05:41Z,lon,hangup,c2,,
    """
  report = """
    account  trunk  ceiling  peak  admitted  rejected  trunk full  account full  both full  cleared  still up
    acme     (all)        5     4         5         0           0             0          0        3         1
    acme     east         3     3         4         0           0             0          0        3         1
    acme     west         2     1         1         0           0             0          0        0         0

    Calls still up: 1
    call  account  trunk  switch  set up at
    c5    acme     east   lon     2027-01-06T13:05:00.000Z

    Calls that were cleared: 3
    call  account  trunk  switch   set up at                 cleared at                hung up at
    c2    acme     east   unknown  unknown                   2027-01-06T13:05:00.000Z  2027-01-06T13:05:40.000Z
    c1    acme     east   unknown  unknown                   2027-01-06T13:05:00.000Z  2027-01-06T13:05:30.000Z
    c4    acme     east   lon      2027-01-06T13:00:00.000Z  2027-01-06T13:01:00.000Z  never

    Switches: 2
    Records: 6
    Calls carried over: 3
    setups admitted                   2
    setups rejected                   0
    setups that were repeats          0
    hangups that released a call      1
    hangups at or before their setup  0
    hangups that were duplicates      1
    hangups of a rejected call        0
    hangups with no setup in the log  0
    hangups of a cleared call         2
    """
  expect_report(ceilings, log, report, "--carry-over --lost 60 ceilings log")
}

// Returns how many calls are rejected by a trunk with a ceiling of 1.
fn rejected_with(options: Str, log_rows: [Text]) -> Int? {
  levels = report_on(["acme,,9", "acme,east,1"], log_rows, "ceilings {options}").levels
  column = try levels.headings.words().list().find("rejected")
  east = try levels.rows.first_where(row => row.starts_with("acme east "))
  east.words().list()[column].to_int()
}

test "lost clears a call whose hangup is past the end of a stretch" {
  day: List<Text> = [
    "2027-01-06T13:00:00Z,lon,setup,c1,acme,east",
    "2027-01-06T13:05:00Z,lon,setup,c2,acme,east",
    "2027-01-06T13:20:00Z,lon,hangup,c1,acme,east",
  ]
  expect rejected_with("--lost 180", day) == 1
  expect rejected_with("--carry-over", day[..2]) == 1
  expect rejected_with("--carry-over --lost 180", day[..2]) == 0
}

test "a call is carried over if a cut leaves just its early or duplicate hangup" {
  early: List<Text> = [
    "2027-01-06T13:00:00Z,lon,setup,c1,acme,east",
    "2027-01-06T13:01:00Z,lon,hangup,c1,acme,east",
    "2027-01-06T13:14:59Z,lon,hangup,c9,acme,east",
    "2027-01-06T13:15:01Z,lon,setup,c9,acme,east",
  ]
  duplicate: List<Text> = [
    "2027-01-06T12:59:59Z,lon,hangup,c0,acme,east",
    "2027-01-06T13:00:00Z,lon,setup,c1,acme,east",
    "2027-01-06T13:00:02Z,lon,hangup,c0,acme,east",
  ]
  expect rejected_with("--carry-over", early) == 0
  expect rejected_with("--carry-over", early[..3]) == 1
  expect rejected_with("--carry-over", duplicate) == 0
  expect rejected_with("--carry-over", duplicate[1..]) == 1
}
