import server/scenarios
import ./main {
  ceilings_file, expect_report, log_file, log_header, never_hung_up, refusal, report_on, run_tool,
  sample_ceilings,
}
import ./helpers { acme_day }

with scenarios

test "a hangup takes its route from its setup, even one on a later line" {
  day = acme_day([
    "2027-01-06T09:00:01Z,s1,hangup,a,acme,east",
    "2027-01-06T09:00:02Z,s1,hangup,b,acme,east",
    "2027-01-06T09:00:03Z,s2,setup,a,acme,west",
  ])
  expect day.route(day.records[0].call) == Route { account: 0, trunk: 2 }
  expect day.route(day.records[1].call) is none
}

test "an old hangup with the same id hides a later call, however early it came" {
  ceilings = """
    account,trunk,ceiling
    acme,,9
    acme,east,1
    """
  log = """
    2027-01-06T00:00:07Z,lon,hangup,c1,,
    2027-01-06T09:00:00Z,lon,setup,c1,acme,east
    2027-01-06T09:30:00Z,lon,setup,c2,acme,east
    2027-01-06T10:00:00Z,lon,hangup,c1,,
    """
  report = """
    account  trunk  ceiling  peak  admitted  rejected  trunk full  account full  both full  still up
    acme     (all)        9     1         2         0           0             0          0         1
    acme     east         1     1         2         0           0             0          0         1

    Calls that never hung up: 1
    call  account  trunk  switch  set up at
    c2    acme     east   lon     2027-01-06T09:30:00.000Z

    Switches: 1
    Records: 4
    setups admitted                   2
    setups rejected                   0
    setups that were repeats          0
    hangups that released a call      0
    hangups at or before their setup  1
    hangups that were duplicates      1
    hangups of a rejected call        0
    hangups with no setup in the log  0
    """
  expect_report(ceilings, log, report)
}

test "a call whose only hangup came early, before a stretch began, never hangs up in it" {
  ceilings: List<Text> = ["acme,,9", "acme,east,1"]
  day: List<Text> = [
    "2027-01-06T12:59:59Z,lon,hangup,c0,acme,east",
    "2027-01-06T13:00:01Z,lon,setup,c0,acme,east",
  ]
  expect report_on(ceilings, day).still_up.rows.is_empty()
  expect report_on(ceilings, day[1..]).still_up
    == never_hung_up(["c0 acme east lon 2027-01-06T13:00:01.000Z"])
}

test "a setup needs a trunk that has a ceiling" {
  trunk = each("north", "")
  expect acme_day(["2027-01-06T09:00:00Z,s1,setup,a,acme,{trunk}"]) fails Invalid { line: 2, .. }
}

test "a call can't be set up on two trunks" {
  expect acme_day([
    "2027-01-06T09:00:00Z,s1,setup,a,acme,east",
    "2027-01-06T09:00:00Z,s2,setup,a,acme,east",
    "2027-01-06T09:00:00Z,s1,setup,a,acme,west",
  ]) fails Invalid { line: 4, message: `call "a" also has a setup on another trunk` }
}

test "a call can't be set up on another trunk even after it has hung up" {
  log = log_file([
    "2027-01-06T13:00:00Z,lon,setup,c1,acme,east",
    "2027-01-06T13:01:00Z,lon,hangup,c1,,",
    "2027-01-06T13:02:00Z,man,setup,c1,acme,west",
  ])
  expect run_tool(ceilings_file(["acme,,9", "acme,east,1", "acme,west,1"]), log)
    == refusal(`log:4: call "c1" also has a setup on another trunk`)
}

test "a row needs a time, a switch, an event and a call" {
  row = each(
    "09:00,s1,hangup,a,,",
    "2027-01-06T09:00:00Z,,hangup,a,,",
    "2027-01-06T09:00:00Z,s1,ring,a,,",
    "2027-01-06T09:00:00Z,s1,clearing,a,acme,east",
    "2027-01-06T09:00:00Z,s1,carry_over,a,acme,east",
    "2027-01-06T09:00:00Z,s1,hangup,,,",
  )
  expect acme_day([row]) fails Invalid { line: 2, .. }
}

test "the refusal of a bad event names the events that are allowed" {
  event = each("BYE", "Setup", "hangup ", "")
  problem = if event == "" { "is empty, but must be" } else { "must be" }
  expect run_tool(
    sample_ceilings,
    "{log_header}2027-01-06T09:00:00Z,lon,{event},c1,,\n",
    "ceilings",
  ) == refusal("standard input:2: event: {problem} one of the allowed values (hangup, setup)")
}
