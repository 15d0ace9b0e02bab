import time
import server/scenarios
import ./main { expect_report, never_hung_up, report_on }
import ./helpers { acme_day }

with scenarios

test "records are put in order of time, whatever their offsets, with hangups first in a tie" {
  day = acme_day([
    "2027-01-06T09:00:02Z,s1,setup,last,acme,east",
    "2027-01-06T09:00:02Z,s2,hangup,third,,",
    "2027-01-06T10:00:01+01:00,s2,setup,second,acme,west",
    "2027-01-06T09:00:00.999999Z,s1,setup,first,acme,east",
  ])
  expect day.records.map(record => day.call_name(record.call))
    == ["first", "second", "third", "last"]
  expect day.records.map(record => day.switch_name(record.switch)) == ["s1", "s2", "s2", "s1"]
}

test "the earliest and latest times, and those around 1970, are put in order" {
  times: List<Text> = [
    "0000-01-01T00:00:00.000Z", "1969-12-31T23:59:59.999999Z", "1970-01-01T00:00:00.000Z",
    "9999-12-31T23:59:59.999999Z",
  ]
  day = acme_day(times.reversed().map(at => "{at},s1,hangup,a,,"))
  expect day.records.map(record => time.format(record.time)) == times
}

test "times are read to the microsecond, and anything finer is dropped" {
  day = acme_day([
    "2027-01-06T09:00:00.000002Z,s1,hangup,third,,",
    "2027-01-06T09:00:00.0000010Z,s1,setup,second,acme,east",
    "2027-01-06T09:00:00.000001999999Z,s1,hangup,first,,",
  ])
  start = time.parse("2027-01-06T09:00:00Z") else panic("it's a valid time")
  expect day.records.map(record => record.time - start) == [1us, 1us, 2us]
  expect day.records.map(record => day.call_name(record.call)) == ["first", "second", "third"]
}

test "a leap second ties with the second after it, as do times within a microsecond" {
  ceilings = """
    account,trunk,ceiling
    acme,,9
    acme,east,1
    acme,west,1
    """
  log = """
    2016-12-31T23:59:60.0000001Z,lon,setup,c7,acme,east
    2017-01-01T00:00:00.0000009Z,man,setup,c4,acme,east
    2017-01-01T00:00:00.0000019Z,man,setup,c1,acme,west
    """
  report = """
    account  trunk  ceiling  peak  admitted  rejected  trunk full  account full  both full  still up
    acme     (all)        9     2         2         1           1             0          0         2
    acme     east         1     1         1         1           1             0          0         1
    acme     west         1     1         1         0           0             0          0         1

    Calls that never hung up: 2
    call  account  trunk  switch  set up at
    c4    acme     east   man     2017-01-01T00:00:00.000Z
    c1    acme     west   man     2017-01-01T00:00:00.000001Z

    Switches: 2
    Records: 3
    setups admitted                   2
    setups rejected                   1
    setups that were repeats          0
    hangups that released a call      0
    hangups at or before their setup  0
    hangups that were duplicates      0
    hangups of a rejected call        0
    hangups with no setup in the log  0
    """
  expect_report(ceilings, log, report)
}

// By their SHA-256 digests, the ids in the next tests go c4, c6, c3, c8, c9, c2, c5, c1, c7.
test "tied setups get places by their ids' digests, on one switch or two" {
  ceilings: List<Text> = ["acme,,2", "acme,busy,9", "acme,quiet,9"]
  busy = ["c3", "c6", "c4"].map(call => "2027-01-06T09:00:00Z,lon,setup,{call},acme,busy")
  on_two = busy + ["2027-01-06T09:00:00Z,man,setup,c7,acme,quiet"]
  on_one = ["2027-01-06T09:00:00Z,lon,setup,c7,acme,quiet"] + busy
  report = report_on(ceilings, each(on_two, on_one))
  expect report.levels.rows
    == ["acme (all) 2 2 2 2 0 2 0 2", "acme busy 9 2 2 1 0 1 0 2", "acme quiet 9 0 0 1 0 1 0 0"]
  expect report.still_up == never_hung_up([
    "c4 acme busy lon 2027-01-06T09:00:00.000Z",
    "c6 acme busy lon 2027-01-06T09:00:00.000Z",
  ])
}

test "in a tie, a hangup frees its place first, and a rejected setup takes none" {
  report = report_on(
    ["acme,,2", "acme,east,1", "acme,west,2"],
    [
      "2027-01-06T08:59:00Z,lon,setup,c1,acme,east",
      "2027-01-06T09:00:00Z,man,setup,c2,acme,west",
      "2027-01-06T09:00:00Z,man,setup,c3,acme,west",
      "2027-01-06T09:00:00Z,lon,setup,c6,acme,east",
      "2027-01-06T09:00:00Z,lon,setup,c4,acme,east",
      "2027-01-06T09:00:00Z,gla,hangup,c1,,",
    ],
  )
  expect report.levels.rows
    == ["acme (all) 2 2 3 2 1 1 0 2", "acme east 1 1 2 1 1 0 0 1", "acme west 2 1 1 1 0 1 0 1"]
  expect report.still_up == never_hung_up([
    "c4 acme east lon 2027-01-06T09:00:00.000Z",
    "c3 acme west man 2027-01-06T09:00:00.000Z",
  ])
}

test "a setup that's a microsecond earlier goes first, whatever its digest" {
  report = report_on(
    ["acme,,2", "acme,east,2", "acme,west,2"],
    [
      "2027-01-06T09:00:00.000001Z,lon,setup,c2,acme,east",
      "2027-01-06T10:00:00.000001+01:00,man,setup,c9,acme,west",
      "2027-01-06T09:00:00Z,lon,setup,c7,acme,east",
      "2027-01-06T09:01:00Z,lon,hangup,c7,,",
      "2027-01-06T09:01:00Z,lon,hangup,c2,,",
      "2027-01-06T09:01:00Z,man,hangup,c9,,",
    ],
  )
  expect report.levels.rows
    == ["acme (all) 2 2 2 1 0 1 0 0", "acme east 2 1 1 1 0 1 0 0", "acme west 2 1 1 0 0 0 0 0"]
}

test "in a tie, a call that has hung up holds no place, and a repeat takes none" {
  report = report_on(
    ["acme,,1", "acme,east,1", "acme,west,1"],
    [
      "2027-01-06T09:00:00Z,man,setup,c6,acme,west",
      "2027-01-06T09:00:00Z,lon,setup,c8,acme,east",
      "2027-01-06T09:00:00Z,gla,setup,c6,acme,west",
      "2027-01-06T09:00:00Z,lon,setup,c4,acme,east",
      "2027-01-06T09:00:00Z,lon,hangup,c4,,",
      "2027-01-06T09:00:00Z,man,hangup,c4,,",
    ],
  )
  expect report.levels.rows
    == ["acme (all) 1 1 2 1 0 1 0 1", "acme east 1 1 1 1 0 1 0 0", "acme west 1 1 1 0 0 0 0 1"]
  expect report.still_up == never_hung_up(["c6 acme west man 2027-01-06T09:00:00.000Z"])
  expect report.counts.has("setups that were repeats 1")
}

test "tied setups go by the whole digest of their ids' exact UTF-8 bytes" {
  ids: List<Str> = [
    "07",        // 19b100ab7725
    "\u{e9}",    // 4a99557e4033
    "c1 ",       // 5e4510daa46c
    "7",         // 7902699be42c
    "\u{547c}",  // 7b4b0bb68acf
    "C1",        // ab861dc170dc
    "e\u{301}",  // bf12767b0f2a
    "c1",        // d0f631ca1ddb
    "c806821",   // e37e0f74cd5c
    "c285129",   // e37e0f74cde6
  ]
  day = acme_day(ids.reversed().map(id => "2027-01-06T09:00:00Z,s1,setup,{id},acme,east"))
  expect day.records.map(record => day.call_name(record.call)) == ids
}
