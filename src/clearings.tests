import time
import server/scenarios
import ./main { expect_report }
import ./helpers { ceilings_with, day_of }
import ./time_limits { Settings }

with scenarios

test "lost clears only a call with no hangup, and frees its place at once" {
  ceilings = """
    account,trunk,ceiling
    acme,,1
    acme,east,1
    """
  log = """
    2027-01-06T09:00:00Z,lon,setup,c1,acme,east
    2027-01-06T09:02:00Z,man,setup,c2,acme,east
    2027-01-06T09:03:00Z,man,setup,c3,acme,east
    2027-01-06T09:10:00Z,lon,setup,c4,acme,east
    2027-01-06T09:30:00Z,man,hangup,c3,,
    2027-01-06T09:40:00Z,lon,setup,c5,acme,east
    """
  report = """
    account  trunk  ceiling  peak  admitted  rejected  trunk full  account full  both full  cleared  still up
    acme     (all)        1     1         3         2           0             0          2        1         1
    acme     east         1     1         3         2           0             0          2        1         1

    Calls still up: 1
    call  account  trunk  switch  set up at
    c5    acme     east   lon     2027-01-06T09:40:00.000Z

    Calls that were cleared: 1
    call  account  trunk  switch  set up at                 cleared at                hung up at
    c1    acme     east   lon     2027-01-06T09:00:00.000Z  2027-01-06T09:03:00.000Z  never

    Switches: 2
    Records: 6
    setups admitted                   3
    setups rejected                   2
    setups that were repeats          0
    hangups that released a call      1
    hangups at or before their setup  0
    hangups that were duplicates      0
    hangups of a rejected call        0
    hangups with no setup in the log  0
    hangups of a cleared call         0
    """
  expect_report(ceilings, log, report, "--lost 180 ceilings log")
}

test "longest spares a hangup at the limit, and a later one releases nothing" {
  ceilings = """
    account,trunk,ceiling
    acme,,2
    acme,east,2
    acme,west,2
    """
  log = """
    2027-01-06T09:00:00Z,lon,setup,c1,acme,east
    2027-01-06T09:01:00Z,man,setup,c2,acme,west
    2027-01-06T09:10:00Z,lon,setup,c3,acme,east
    2027-01-06T09:10:00Z,lon,hangup,c1,,
    2027-01-06T09:11:00Z,man,setup,c4,acme,west
    2027-01-06T09:12:01Z,lon,hangup,c2,,
    2027-01-06T09:12:00Z,man,hangup,c2,,
    2027-01-06T09:13:00Z,man,setup,c5,acme,west
    2027-01-06T09:19:00Z,lon,hangup,c3,,
    2027-01-06T09:20:00Z,man,hangup,c4,,
    2027-01-06T09:30:00Z,man,hangup,c5,,
    """
  report = """
    account  trunk  ceiling  peak  admitted  rejected  trunk full  account full  both full  cleared  still up
    acme     (all)        2     2         4         1           0             1          0        1         0
    acme     east         2     1         2         0           0             0          0        0         0
    acme     west         2     1         2         1           0             1          0        1         0

    Calls still up: 0

    Calls that were cleared: 1
    call  account  trunk  switch  set up at                 cleared at                hung up at
    c2    acme     west   man     2027-01-06T09:01:00.000Z  2027-01-06T09:11:00.000Z  2027-01-06T09:12:00.000Z

    Switches: 2
    Records: 11
    setups admitted                   4
    setups rejected                   1
    setups that were repeats          0
    hangups that released a call      3
    hangups at or before their setup  0
    hangups that were duplicates      1
    hangups of a rejected call        1
    hangups with no setup in the log  0
    hangups of a cleared call         1
    """
  expect_report(ceilings, log, report, "--longest 600 ceilings log")
}

test "a limit in a cell covers just its trunk, and a repeat doesn't restart it" {
  ceilings = """
    account,trunk,ceiling,lost
    acme,,5,
    acme,east,1,300
    acme,west,1,
    """
  log = """
    2027-01-06T09:04:00Z,man,setup,c1,acme,east
    2027-01-06T09:00:00Z,lon,setup,c1,acme,east
    2027-01-06T09:06:00Z,lon,setup,c1,acme,east
    2027-01-06T08:59:00Z,lon,hangup,c2,,
    2027-01-06T09:07:00Z,lon,setup,c2,acme,east
    2027-01-06T09:01:00Z,man,setup,c3,acme,west
    2027-01-06T09:30:00Z,man,setup,c4,acme,west
    """
  report = """
    account  trunk  ceiling  peak  admitted  rejected  trunk full  account full  both full  cleared  still up
    acme     (all)        5     2         3         1           1             0          0        1         1
    acme     east         1     1         2         0           0             0          0        1         0
    acme     west         1     1         1         1           1             0          0        0         1

    Calls still up: 1
    call  account  trunk  switch  set up at
    c3    acme     west   man     2027-01-06T09:01:00.000Z

    Calls that were cleared: 1
    call  account  trunk  switch  set up at                 cleared at                hung up at
    c1    acme     east   lon     2027-01-06T09:00:00.000Z  2027-01-06T09:05:00.000Z  never

    Switches: 2
    Records: 7
    setups admitted                   3
    setups rejected                   1
    setups that were repeats          2
    hangups that released a call      0
    hangups at or before their setup  1
    hangups that were duplicates      0
    hangups of a rejected call        0
    hangups with no setup in the log  0
    hangups of a cleared call         0
    """
  expect_report(ceilings, log, report, "ceilings")
}

test "clearings at the day's last instant happen, and are listed by digest" {
  ceilings = """
    account,trunk,ceiling
    acme,,4
    acme,east,4
    """
  log = """
    2027-01-06T09:01:00Z,gla,hangup,c0,,
    2027-01-06T09:00:00Z,lon,setup,c3,acme,east
    2027-01-06T09:00:00Z,lon,setup,c4,acme,east
    2027-01-06T09:00:00Z,man,setup,c6,acme,east
    2027-01-06T09:00:00.001Z,man,setup,c7,acme,east
    """
  report = """
    account  trunk  ceiling  peak  admitted  rejected  trunk full  account full  both full  cleared  still up
    acme     (all)        4     4         4         0           0             0          0        3         1
    acme     east         4     4         4         0           0             0          0        3         1

    Calls still up: 1
    call  account  trunk  switch  set up at
    c7    acme     east   man     2027-01-06T09:00:00.001Z

    Calls that were cleared: 3
    call  account  trunk  switch  set up at                 cleared at                hung up at
    c4    acme     east   lon     2027-01-06T09:00:00.000Z  2027-01-06T09:01:00.000Z  never
    c6    acme     east   man     2027-01-06T09:00:00.000Z  2027-01-06T09:01:00.000Z  never
    c3    acme     east   lon     2027-01-06T09:00:00.000Z  2027-01-06T09:01:00.000Z  never

    Switches: 3
    Records: 5
    setups admitted                   4
    setups rejected                   0
    setups that were repeats          0
    hangups that released a call      0
    hangups at or before their setup  0
    hangups that were duplicates      0
    hangups of a rejected call        0
    hangups with no setup in the log  1
    hangups of a cleared call         0
    """
  expect_report(ceilings, log, report, "--lost 60 ceilings log")
}

test "one stray time moves the log's start, and so clears a carried call" {
  ceilings = """
    account,trunk,ceiling
    acme,,9
    acme,east,1
    """
  log = """
    2027-01-06T13:00:00Z,lon,setup,c2,acme,east
    2027-01-06T13:05:00Z,lon,hangup,c1,acme,east
    2027-01-06T00:00:07Z,gla,hangup,c0,,
    """
  report = """
    account  trunk  ceiling  peak  admitted  rejected  trunk full  account full  both full  cleared  still up
    acme     (all)        9     1         2         0           0             0          0        1         1
    acme     east         1     1         2         0           0             0          0        1         1

    Calls still up: 1
    call  account  trunk  switch  set up at
    c2    acme     east   lon     2027-01-06T13:00:00.000Z

    Calls that were cleared: 1
    call  account  trunk  switch   set up at  cleared at                hung up at
    c1    acme     east   unknown  unknown    2027-01-06T01:00:07.000Z  2027-01-06T13:05:00.000Z

    Switches: 2
    Records: 3
    Calls carried over: 1
    setups admitted                   1
    setups rejected                   0
    setups that were repeats          0
    hangups that released a call      0
    hangups at or before their setup  0
    hangups that were duplicates      0
    hangups of a rejected call        0
    hangups with no setup in the log  1
    hangups of a cleared call         1
    """
  expect_report(ceilings, log, report, "--carry-over --longest 3600 ceilings log")
}

fn clearings_in(options: Settings, log: [Text], carries_over: Bool = false) -> List<Text> {
  day = day_of(ceilings_with(options, ["acme,,9,,", "acme,east,9,,"]), log, carries_over)
  expect day.row_count() == log.size
  day.records.filter(record => record.event == :clearing).map(clearing => {
    "{day.call_name(clearing.call)} {day.switch_name(clearing.switch)} {time.format(clearing.time)}"
  })
}

test "a call is cleared only if its hangup is past its limit, even by a microsecond" {
  expect clearings_in(Settings { longest: 60 }, [
    "2027-01-06T09:00:00.000001Z,s1,setup,exact,acme,east",
    "2027-01-06T09:00:00.000001Z,s1,setup,over,acme,east",
    "2027-01-06T09:01:00.000001Z,s2,hangup,exact,,",
    "2027-01-06T09:01:00.000002Z,s2,hangup,over,,",
  ]) == ["over s1 2027-01-06T09:01:00.000001Z"]
}

test "a call's one clearing goes by its earliest setup, wherever that is in the log" {
  expect clearings_in(Settings { lost: 60 }, [
    "2027-01-06T09:00:30Z,s1,setup,a,acme,east",
    "2027-01-06T09:00:00Z,s2,setup,a,acme,east",
    "2027-01-06T09:05:00Z,s3,setup,a,acme,east",
  ]) == ["a s2 2027-01-06T09:01:00.000Z"]
}

test "the longest limit works at either end of time, and no clearing is after the day's end" {
  expect clearings_in(Settings { lost: 604_800 }, [
    "0000-01-01T00:00:00Z,s1,setup,first,acme,east",
    "9999-12-24T23:59:59Z,s1,setup,due,acme,east",
    "9999-12-24T23:59:59.000001Z,s1,setup,later,acme,east",
    "9999-12-31T23:59:59Z,s1,setup,last,acme,east",
  ]) == ["first s1 0000-01-08T00:00:00.000Z", "due s1 9999-12-31T23:59:59.000Z"]
}

test "a carried call's longest runs from the log's earliest record, and lost doesn't apply" {
  expect clearings_in(
    Settings { longest: 60, lost: 1 },
    [
      "2027-01-06T09:01:00.000000Z,s1,hangup,exact,acme,east",
      "2027-01-06T09:01:00.000001Z,s1,hangup,over,acme,east",
      "2027-01-06T09:05:00Z,s1,hangup,early,acme,east",
      "2027-01-06T09:00:30Z,s1,hangup,early,,",
      "2027-01-06T09:00:00Z,s1,hangup,unnamed,,",
    ],
    carries_over: true,
  ) == ["over s1 2027-01-06T09:01:00.000Z"]
}

test "an empty log has no clearings" {
  expect clearings_in(Settings { longest: 1, lost: 1 }, [], each(false, true)).is_empty()
}
