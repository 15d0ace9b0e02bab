import server/scenarios
import ./main { expect_report, refusal, run_tool, sample_ceilings, sample_log }

with scenarios

test "a setting's cell is blank, or a whole number from 1 to 604800" {
  setting = each("longest", "lost")
  start = "account,trunk,ceiling,{setting}\nacme,,1,604800\nacme,east,1,"
  for cell in ["", "1"] { expect run_tool(start + cell).exit_code == 0 }
  for cell in ["604801", "0", "-1"] {
    expect run_tool(start + cell) == refusal("ceilings:3: {setting}: must be 1 to 604800")
  }

  for cell in ["1.5", "3m", " "] {
    expect run_tool(start + cell) == refusal("ceilings:3: {setting}: must be a whole number")
  }

  expect run_tool("{setting},account,trunk,ceiling,{setting}\n,acme,,1,")
    == refusal("ceilings:1: the header has more than one column {setting}")
}

test "a setting's option is a whole number from 1 to 604800" {
  option = each("--longest", "--lost")
  for value in ["1", "604800"] {
    expect run_tool(sample_ceilings, sample_log, "{option} {value} ceilings log").exit_code == 0
  }

  for value in ["0", "604801", "-1", "1.5", "3m"] {
    result = run_tool(sample_ceilings, sample_log, "{option} {value} ceilings log")
    expect result.exit_code == 2 and result.stdout == ""
    expect result.stderr.starts_with("ceiling-replay: {option} ")
  }
}

test "each setting comes from the trunk, else the account, else the option, even if it's longer" {
  options = Settings { longest: 600, lost: 10 }
  account = Settings { longest: 1200, lost: 60 }
  expect limit(Settings { longest: 3600 }, account, options, true) == 3600
  expect limit(Settings { longest: 3600 }, account, options, false) == 60
  expect limit(Settings { lost: 120 }, account, options, true) == 1200
  expect limit(Settings { lost: 120 }, account, options, false) == 120
  expect limit(Settings {}, Settings {}, options, true) == 600
  expect limit(Settings {}, Settings {}, options, false) == 10
}

test "a call takes each setting from its trunk, else its account, else the option" {
  ceilings = """
    account,trunk,lost,ceiling,longest
    acme,,60,9,1200
    acme,conf,,9,3600
    acme,east,120,9,
    bolt,,,9,
    bolt,main,,9,
    """
  log = """
    2027-01-06T09:00:00Z,lon,setup,c1,acme,conf
    2027-01-06T09:01:00Z,lon,setup,c2,acme,conf
    2027-01-06T09:02:00Z,lon,setup,c3,acme,east
    2027-01-06T09:03:00Z,lon,setup,c4,acme,east
    2027-01-06T09:04:00Z,man,setup,c5,bolt,main
    2027-01-06T09:05:00Z,man,setup,c6,bolt,main
    2027-01-06T09:50:00Z,lon,hangup,c1,,
    2027-01-06T09:50:00Z,lon,hangup,c3,,
    2027-01-06T09:50:00Z,man,hangup,c5,,
    """
  report = """
    account  trunk  ceiling  peak  admitted  rejected  trunk full  account full  both full  cleared  still up
    acme     (all)        9     3         4         0           0             0          0        3         0
    acme     conf         9     2         2         0           0             0          0        1         0
    acme     east         9     2         2         0           0             0          0        2         0
    bolt     (all)        9     2         2         0           0             0          0        2         0
    bolt     main         9     2         2         0           0             0          0        2         0

    Calls still up: 0

    Calls that were cleared: 5
    call  account  trunk  switch  set up at                 cleared at                hung up at
    c2    acme     conf   lon     2027-01-06T09:01:00.000Z  2027-01-06T09:02:00.000Z  never
    c3    acme     east   lon     2027-01-06T09:02:00.000Z  2027-01-06T09:22:00.000Z  2027-01-06T09:50:00.000Z
    c4    acme     east   lon     2027-01-06T09:03:00.000Z  2027-01-06T09:05:00.000Z  never
    c5    bolt     main   man     2027-01-06T09:04:00.000Z  2027-01-06T09:14:00.000Z  2027-01-06T09:50:00.000Z
    c6    bolt     main   man     2027-01-06T09:05:00.000Z  2027-01-06T09:15:00.000Z  never

    Switches: 2
    Records: 9
    setups admitted                   6
    setups rejected                   0
    setups that were repeats          0
    hangups that released a call      1
    hangups at or before their setup  0
    hangups that were duplicates      0
    hangups of a rejected call        0
    hangups with no setup in the log  0
    hangups of a cleared call         2
    """
  expect_report(ceilings, log, report, "--longest 600 --lost 900 ceilings log")
}

test "a call with no hangup has the shorter setting, and lost limits no other call" {
  blank = Settings {}
  expect limit(Settings { lost: 900 }, blank, Settings { longest: 600 }, false) == 600
  expect limit(blank, blank, Settings { longest: 600 }, false) == 600
  expect limit(blank, blank, Settings { lost: 900 }, false) == 900
  expect limit(blank, blank, Settings { lost: 900 }, true) is none
  expect limit(blank, blank, blank, each(false, true)) is none
}
