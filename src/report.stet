// Writes what a replay found, as plain-text tables.
import time
import unicode { Align }
import ./ceilings { Ceilings, Limit }
import ./day { Day }
import ./level { CallId, Level, Verdict }
import ./replay { Outcome, Replay, Tally }

pub fn text(ceilings: Ceilings, day: Day, replay: Replay) -> Text {
  [
    levels_section(ceilings.limits, replay.levels),
    still_up_section(ceilings.limits, day, replay.levels),
    records_section(day, replay.tally),
  ].join("\n")
}

fn levels_section(limits: [Limit], levels: [Level]) -> Text {
  var rows: List<List<Text>> = [
    [
      "account", "trunk", "ceiling", "peak", "admitted", "rejected", "trunk full", "account full",
      "both full", "still up",
    ],
  ]
  for at, limit in limits { rows.push(level_row(limit, levels[at])) }
  unicode.format_table(rows, List.filled(2, Align.left) + List.filled(8, Align.right))
}

fn level_row(limit: Limit, level: Level) -> List<Text> {
  trunk_full = count(level, :trunk_full)
  account_full = count(level, :account_full)
  both_full = count(level, :both_full)
  rejected = trunk_full + account_full + both_full
  numbers = [
    level.ceiling,
    level.peak,
    count(level, :admitted),
    rejected,
    trunk_full,
    account_full,
    both_full,
    level.load,
  ]
  names: List<Text> = [limit.account, if limit.trunk.is_empty() { "(all)" } else { limit.trunk }]
  names + numbers.map(number => "{number}")
}

fn count(level: Level, verdict: Verdict) -> Int {
  level.calls.count((_, state) => state.verdict == verdict)
}

// Lists the calls that are still up, oldest first.
fn still_up_section(limits: [Limit], day: Day, levels: [Level]) -> Text {
  var rows: List<List<Text>> = [["call", "account", "trunk", "switch", "set up at"]]
  var listed = Set<CallId>()
  for record in day.records {
    if record.event != :setup { continue }
    route = day.route(record.call) else panic("a setup gives its call a route")
    if not levels[route.trunk].state(record.call).is_up() { continue }
    if not listed.add(record.call) { continue }  // This setup is a repeat.
    limit = limits[route.trunk]
    rows.push([
      day.call_name(record.call),
      limit.account,
      limit.trunk,
      day.switch_name(record.switch),
      time.format(record.time),
    ])
  }

  heading = "Calls that never hung up: {listed.size}\n"
  if listed.is_empty() { heading } else { heading + unicode.format_table(rows, []) }
}

fn records_section(day: Day, tally: Tally) -> Text {
  rows = Outcome.all.map(outcome => {
    row: List<Text> = [outcome.label, "{tally.get(outcome) else 0}"]
    row
  })

  "Switches: {day.switches.size}\nRecords: {day.records.size}\n"
    + unicode.format_table(rows, [:left, :right])
}
