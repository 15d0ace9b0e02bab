// When the report shows clearings.
import server/scenarios
import ./main { expect_report, run_tool }

with scenarios

test "columns whose cells are all blank leave the report as it was" {
  ceilings = """
    account,trunk,ceiling,longest,lost
    acme,,1,,
    acme,east,1,,
    """
  log = """
    2027-01-06T09:00:00Z,lon,setup,c1,acme,east
    2027-01-06T09:02:00Z,man,setup,c2,acme,east
    2027-01-06T09:03:00Z,man,setup,c3,acme,east
    2027-01-06T09:10:00Z,lon,setup,c4,acme,east
    2027-01-06T09:30:00Z,man,hangup,c3,,
    2027-01-06T09:40:00Z,lon,setup,c5,acme,east
    """
  report = """
    account  trunk  ceiling  peak  admitted  rejected  trunk full  account full  both full  still up
    acme     (all)        1     1         1         4           0             0          4         1
    acme     east         1     1         1         4           0             0          4         1

    Calls that never hung up: 1
    call  account  trunk  switch  set up at
    c1    acme     east   lon     2027-01-06T09:00:00.000Z

    Switches: 2
    Records: 6
    setups admitted                   1
    setups rejected                   4
    setups that were repeats          0
    hangups that released a call      0
    hangups at or before their setup  0
    hangups that were duplicates      0
    hangups of a rejected call        1
    hangups with no setup in the log  0
    """
  expect_report(ceilings, log, report)
}

test "any setting adds clearings to the report, even if no call takes it" {
  (option, cells) = each(("--longest 1", ","), ("--lost 1", ","), ("", "1,"), ("", ",1"))
  ceilings = "account,trunk,ceiling,longest,lost\nacme,,1,{cells}"
  report = run_tool(ceilings, arguments: "ceilings {option}".trim()).stdout
  expect report.contains("  both full  cleared  still up\n")
  expect report.contains("\n\nCalls still up: 0\n\nCalls that were cleared: 0\n\nSwitches: 0\n")
  expect report.ends_with("\nhangups of a cleared call         0\n")
}
