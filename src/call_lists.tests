import server/scenarios
import ./main { Report, Section, never_hung_up, report_on, run_tool, sample_ceilings }

with scenarios

test "calls that never hung up are listed oldest first, each with its first setup" {
  report = report_on(
    ["b,,9", "b,x,9", "a,,9", "a,y,1", "a,x,9"],
    [
      "2027-01-06T09:00:09Z,s0,setup,repeated,a,x",
      "2027-01-06T09:00:02Z,s1,setup,rejected,a,y",
      "2027-01-06T09:00:00Z,s2,setup,ended,b,x",
      "2027-01-06T09:00:05Z,s2,hangup,ended,,",
      "2027-01-06T09:00:04.000001Z,s3,setup,tied,b,x",
      "2027-01-06T09:00:04.000001Z,s0,setup,tied,b,x",
      "2027-01-06T09:00:03Z,s4,setup,repeated,a,x",
      "2027-01-06T10:00:01+01:00,s5,setup,oldest,a,y",
    ],
  )
  expect report.still_up == never_hung_up([
    "oldest a y s5 2027-01-06T09:00:01.000Z",
    "repeated a x s4 2027-01-06T09:00:03.000Z",
    "tied b x s3 2027-01-06T09:00:04.000001Z",
  ])
}

// By their SHA-256 digests, the ids go c4, c3, c2, c5, c1.
test "tied calls that never hung up are listed by digest, across accounts" {
  report = report_on(
    ["acme,,5", "acme,east,5", "bolt,,5", "bolt,main,5"],
    [
      "2027-01-06T09:00:01Z,lon,setup,c4,acme,east",
      "2027-01-06T09:00:00Z,lon,setup,c1,acme,east",
      "2027-01-06T09:00:00Z,lon,setup,c2,acme,east",
      "2027-01-06T09:00:00Z,man,setup,c5,bolt,main",
      "2027-01-06T09:00:00Z,man,setup,c3,bolt,main",
    ],
  )
  expect report.still_up == never_hung_up([
    "c3 bolt main man 2027-01-06T09:00:00.000Z",
    "c2 acme east lon 2027-01-06T09:00:00.000Z",
    "c5 bolt main man 2027-01-06T09:00:00.000Z",
    "c1 acme east lon 2027-01-06T09:00:00.000Z",
    "c4 acme east lon 2027-01-06T09:00:01.000Z",
  ])
}

test "a day with no calls has none that never hung up" {
  expect Report.of(run_tool(sample_ceilings)).still_up
    == Section { title: "Calls that never hung up: 0" }
}
