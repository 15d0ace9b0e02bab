// These tests run the real main on a simulated machine.
import server/scenarios { CommandResult, run_command, start_command, write_file }

const sample_ceilings: [u8] = embed "../sample/ceilings.csv"
const sample_log: [u8] = embed "../sample/day.csv"
const sample_report: [u8] = embed "../sample/report.txt"
const log_header = "time,switch,event,call,account,trunk\n"

fn with_tool(scene: fn()) {
  scenarios.run(main, autostart: false, () => {
    write_file("ceilings", sample_ceilings)
    write_file("log", sample_log)
    scene()
  })
}

fn refusal(message: Str) -> CommandResult {
  CommandResult { exit_code: 1, stderr: "ceiling-replay: {message}\n" }
}

fn run_with_ceilings(text: Str) -> CommandResult {
  write_file("ceilings", text)
  run_command("ceilings", input: log_header)
}

test "the sample day, from a file or from standard input" with scenarios {
  with_tool(() => {
    expected = CommandResult { stdout: sample_report.utf8_lossy() }
    expect run_command("ceilings log") == expected
    expect run_command("ceilings", input: sample_log.utf8_lossy()) == expected
  })
}

test "a day with no calls has none that never hung up" with scenarios {
  with_tool(() => {
    result = run_command("ceilings", input: log_header)
    expect result.exit_code == 0 and result.stdout.contains("\nCalls that never hung up: 0\n\n")
  })
}

test "a mistake in the log is refused, and nothing is reported" with scenarios {
  with_tool(() => {
    expect run_command("ceilings", input: "{log_header}2027-01-06T09:00:00Z,s1,setup,a,acme,up")
      == refusal(`standard input:2: trunk "up" of account "acme" has no ceiling`)
  })
}

test "a mistake in the ceilings is refused, with its line" with scenarios {
  header = "account,trunk,ceiling\n"
  with_tool(() => {
    expect run_with_ceilings("{header}acme,east,1\nacme,,0\n").exit_code == 0
    expect run_with_ceilings("{header}acme,,2\nbolt,east,1\n")
      == refusal(`ceilings:3: account "bolt" needs a ceiling too, in a row with a blank trunk`)
    expect run_with_ceilings("{header}acme,,2\nacme,east,1\nacme,,3\n")
      == refusal(`ceilings:4: account "acme" already has a ceiling, on line 2`)
    expect run_with_ceilings("{header}acme,east,1\nacme,east,1\nacme,,3\n")
      == refusal(`ceilings:3: trunk "east" of account "acme" already has a ceiling, on line 2`)
    expect run_with_ceilings(header) == refusal("ceilings:1: there are no ceilings")
    expect run_with_ceilings("{header},,2\n") == refusal("ceilings:2: account: can't be blank")
  })
}

test "a ceiling is a whole number from 0 up" with scenarios {
  start = "account,trunk,ceiling\nacme,,"
  with_tool(() => {
    expect run_with_ceilings("{start}-1") == refusal("ceilings:2: ceiling: must be at least 0")
    expect run_with_ceilings("{start}1.5") == refusal("ceilings:2: ceiling: must be a whole number")
    expect run_with_ceilings(start)
      == refusal("ceilings:2: ceiling: is empty, but must be a whole number")
  })
}

test "a file that isn't the right CSV is refused" with scenarios {
  with_tool(() => {
    expect run_with_ceilings("") == refusal("ceilings:1: expected the header account,trunk,ceiling")
    expect run_with_ceilings("account,ceiling\n")
      == refusal("ceilings:1: the header has no column trunk")
    expect run_with_ceilings("account,trunk,ceiling\nacme,2\n")
      == refusal("ceilings:2: a row has a different number of cells than the header")
    expect run_with_ceilings("account,trunk,ceiling\n\"acme,,2\nbolt,,2\n")
      == refusal("ceilings:2: a quote isn't closed")
  })
}

test "a file that can't be read exits with 2" with scenarios {
  with_tool(() => {
    expect run_command("x")
      == CommandResult { exit_code: 2, stderr: "ceiling-replay: \"x\": no such file or folder\n" }
  })
}

test "a reader that goes away ends the tool with 141" with scenarios {
  with_tool(() => {
    process = start_command("ceilings log")
    process.close_output()
    expect process.wait_for_exit(1m) == 141
  })
}
