// The order in which records are played.
import server/scenarios
import ./main { expect_report, never_hung_up, report_on }

with scenarios

// By their SHA-256 digests, the ids in the next tests go c4, c6, c3, c8, c9, c2, c5, c1, c7.
test "tied setups get places by their ids' digests, on one switch or two" {
  ceilings: List<Text> = ["acme,,2", "acme,busy,9", "acme,quiet,9"]
  busy = ["c3", "c6", "c4"].map(call => "2027-01-06T09:00:00Z,lon,setup,{call},acme,busy")
  on_two = busy + ["2027-01-06T09:00:00Z,man,setup,c7,acme,quiet"]
  on_one = ["2027-01-06T09:00:00Z,lon,setup,c7,acme,quiet"] + busy
  report = report_on(ceilings, each(on_two, on_one))
  expect report.levels.rows
    == ["acme (all) 2 2 2 2 0 2 0 2", "acme busy 9 2 2 1 0 1 0 2", "acme quiet 9 0 0 1 0 1 0 0"]
  expect report.still_up == never_hung_up([
    "c4 acme busy lon 2027-01-06T09:00:00.000Z",
    "c6 acme busy lon 2027-01-06T09:00:00.000Z",
  ])
}

test "in a tie, a hangup frees its place first, and a rejected setup takes none" {
  report = report_on(
    ["acme,,2", "acme,east,1", "acme,west,2"],
    [
      "2027-01-06T08:59:00Z,lon,setup,c1,acme,east",
      "2027-01-06T09:00:00Z,man,setup,c2,acme,west",
      "2027-01-06T09:00:00Z,man,setup,c3,acme,west",
      "2027-01-06T09:00:00Z,lon,setup,c6,acme,east",
      "2027-01-06T09:00:00Z,lon,setup,c4,acme,east",
      "2027-01-06T09:00:00Z,gla,hangup,c1,,",
    ],
  )
  expect report.levels.rows
    == ["acme (all) 2 2 3 2 1 1 0 2", "acme east 1 1 2 1 1 0 0 1", "acme west 2 1 1 1 0 1 0 1"]
  expect report.still_up == never_hung_up([
    "c4 acme east lon 2027-01-06T09:00:00.000Z",
    "c3 acme west man 2027-01-06T09:00:00.000Z",
  ])
}

test "a setup that's a microsecond earlier goes first, whatever its digest" {
  report = report_on(
    ["acme,,2", "acme,east,2", "acme,west,2"],
    [
      "2027-01-06T09:00:00.000001Z,lon,setup,c2,acme,east",
      "2027-01-06T10:00:00.000001+01:00,man,setup,c9,acme,west",
      "2027-01-06T09:00:00Z,lon,setup,c7,acme,east",
      "2027-01-06T09:01:00Z,lon,hangup,c7,,",
      "2027-01-06T09:01:00Z,lon,hangup,c2,,",
      "2027-01-06T09:01:00Z,man,hangup,c9,,",
    ],
  )
  expect report.levels.rows
    == ["acme (all) 2 2 2 1 0 1 0 0", "acme east 2 1 1 1 0 1 0 0", "acme west 2 1 1 0 0 0 0 0"]
}

test "in a tie, a call that has hung up holds no place, and a repeat takes none" {
  report = report_on(
    ["acme,,1", "acme,east,1", "acme,west,1"],
    [
      "2027-01-06T09:00:00Z,man,setup,c6,acme,west",
      "2027-01-06T09:00:00Z,lon,setup,c8,acme,east",
      "2027-01-06T09:00:00Z,gla,setup,c6,acme,west",
      "2027-01-06T09:00:00Z,lon,setup,c4,acme,east",
      "2027-01-06T09:00:00Z,lon,hangup,c4,,",
      "2027-01-06T09:00:00Z,man,hangup,c4,,",
    ],
  )
  expect report.levels.rows
    == ["acme (all) 1 1 2 1 0 1 0 1", "acme east 1 1 1 1 0 1 0 0", "acme west 1 1 1 0 0 0 0 1"]
  expect report.still_up == never_hung_up(["c6 acme west man 2027-01-06T09:00:00.000Z"])
  expect report.counts.has("setups that were repeats 1")
}

test "a leap second ties with the second after it, as do times within a microsecond" {
  ceilings = """
    account,trunk,ceiling
    acme,,9
    acme,east,1
    acme,west,1
    """
  log = """
    2016-12-31T23:59:60.0000001Z,lon,setup,c7,acme,east
    2017-01-01T00:00:00.0000009Z,man,setup,c4,acme,east
    2017-01-01T00:00:00.0000019Z,man,setup,c1,acme,west
    """
  report = """
    account  trunk  ceiling  peak  admitted  rejected  trunk full  account full  both full  still up
    acme     (all)        9     2         2         1           1             0          0         2
    acme     east         1     1         1         1           1             0          0         1
    acme     west         1     1         1         0           0             0          0         1

    Calls that never hung up: 2
    call  account  trunk  switch  set up at
    c4    acme     east   man     2017-01-01T00:00:00.000Z
    c1    acme     west   man     2017-01-01T00:00:00.000001Z

    Switches: 2
    Records: 3
    setups admitted                   2
    setups rejected                   1
    setups that were repeats          0
    hangups that released a call      0
    hangups at or before their setup  0
    hangups that were duplicates      0
    hangups of a rejected call        0
    hangups with no setup in the log  0
    """
  expect_report(ceilings, log, report)
}
