import system { FakeDisk }
import time
import ./helpers { ceilings_with, day_of }
import ./time_limits { Settings }

with Fs, Disk, FileInfo, FileControl = FakeDisk.new()

fn clearings_in(options: Settings, log: [Text], carries_over: Bool = false) -> List<Text> {
  day = day_of(ceilings_with(options, ["acme,,9,,", "acme,east,9,,"]), log, carries_over)
  expect day.row_count() == log.size
  day.records.filter(record => record.event == :clearing).map(clearing => {
    "{day.call_name(clearing.call)} {day.switch_name(clearing.switch)} {time.format(clearing.time)}"
  })
}

test "a call is cleared only if its hangup is past its limit, even by a microsecond" {
  expect clearings_in(Settings { longest: 60 }, [
    "2027-01-06T09:00:00.000001Z,s1,setup,exact,acme,east",
    "2027-01-06T09:00:00.000001Z,s1,setup,over,acme,east",
    "2027-01-06T09:01:00.000001Z,s2,hangup,exact,,",
    "2027-01-06T09:01:00.000002Z,s2,hangup,over,,",
  ]) == ["over s1 2027-01-06T09:01:00.000001Z"]
}

test "a call's one clearing goes by its earliest setup, wherever that is in the log" {
  expect clearings_in(Settings { lost: 60 }, [
    "2027-01-06T09:00:30Z,s1,setup,a,acme,east",
    "2027-01-06T09:00:00Z,s2,setup,a,acme,east",
    "2027-01-06T09:05:00Z,s3,setup,a,acme,east",
  ]) == ["a s2 2027-01-06T09:01:00.000Z"]
}

test "the longest limit works at either end of time, and no clearing is after the day's end" {
  expect clearings_in(Settings { lost: 604_800 }, [
    "0000-01-01T00:00:00Z,s1,setup,first,acme,east",
    "9999-12-24T23:59:59Z,s1,setup,due,acme,east",
    "9999-12-24T23:59:59.000001Z,s1,setup,later,acme,east",
    "9999-12-31T23:59:59Z,s1,setup,last,acme,east",
  ]) == ["first s1 0000-01-08T00:00:00.000Z", "due s1 9999-12-31T23:59:59.000Z"]
}

test "a carried call's longest runs from the log's earliest record, and lost doesn't apply" {
  expect clearings_in(
    Settings { longest: 60, lost: 1 },
    [
      "2027-01-06T09:01:00.000000Z,s1,hangup,exact,acme,east",
      "2027-01-06T09:01:00.000001Z,s1,hangup,over,acme,east",
      "2027-01-06T09:05:00Z,s1,hangup,early,acme,east",
      "2027-01-06T09:00:30Z,s1,hangup,early,,",
      "2027-01-06T09:00:00Z,s1,hangup,unnamed,,",
    ],
    carries_over: true,
  ) == ["over s1 2027-01-06T09:01:00.000Z"]
}

test "an empty log has no clearings" {
  expect clearings_in(Settings { longest: 1, lost: 1 }, [], each(false, true)).is_empty()
}
