// Writes what a replay found, as plain-text tables.
import time
import unicode { Align }
import ./call_lists { calls_in, route_of }
import ./ceilings { Ceilings }
import ./day { Day, Record }
import ./level { Level, Verdict }
import ./names { all_trunks, cell }
import ./replay { Outcome, Replay, Tally }
import ./tables

pub fn text(ceilings: Ceilings, day: Day, replay: Replay) -> Text {
  proved require day.is_in_order()

  // With no settings, nothing can be cleared, so the report doesn't mention clearings.
  sections: List<Text> = if ceilings.has_settings() {
    [
      levels_section(Column.all, ceilings, replay.levels),
      still_up_section("Calls still up", ceilings, day, replay.levels),
      cleared_section(ceilings, day, replay.levels),
      records_section(Outcome.all, day, replay.tally),
    ]
  } else {
    columns = Column.all.filter(column => column != :cleared)
    outcomes = Outcome.all.filter(outcome => outcome != :hangup_of_cleared)
    [
      levels_section(columns, ceilings, replay.levels),
      still_up_section("Calls that never hung up", ceilings, day, replay.levels),
      records_section(outcomes, day, replay.tally),
    ]
  }

  sections.join("\n")
}

// The columns of numbers in the table of accounts and trunks, from left to right.
table Column   | heading: Str {
  ceiling      | "ceiling"
  peak         | "peak"
  admitted     | "admitted"
  rejected     | "rejected"
  trunk_full   | "trunk full"
  account_full | "account full"
  both_full    | "both full"
  cleared      | "cleared"
  still_up     | "still up"
}

fn Column.number(self, level: Level, verdicts: VerdictCounts) -> Int {
  match self {
    :ceiling => level.ceiling
    :peak => level.peak
    :admitted => verdicts.admitted
    :rejected => verdicts.trunk_full + verdicts.account_full + verdicts.both_full
    :trunk_full => verdicts.trunk_full
    :account_full => verdicts.account_full
    :both_full => verdicts.both_full
    :cleared => level.calls.count((_, state) => state.was_cleared)
    :still_up => level.load
  }
}

data VerdictCounts { admitted: Int, trunk_full: Int, account_full: Int, both_full: Int }

fn VerdictCounts.of(level: Level) -> VerdictCounts {
  VerdictCounts {
    admitted: count(level, :admitted),
    trunk_full: count(level, :trunk_full),
    account_full: count(level, :account_full),
    both_full: count(level, :both_full),
  }
}

fn count(level: Level, verdict: Verdict) -> Int {
  level.calls.count((_, state) => state.verdict == verdict)
}

fn levels_section(columns: [Column], ceilings: Ceilings, levels: [Level]) -> Text {
  name_headings: List<Text> = ["account", "trunk"]
  var rows: List<List<Text>> = [name_headings + columns.map(column => "{column.heading}")]
  for at, row in ceilings.rows {
    trunk: Text = if row.trunk.is_empty() { all_trunks } else { cell(row.trunk) }
    verdicts = VerdictCounts.of(levels[at])
    numbers = columns.map(column => "{column.number(levels[at], verdicts)}")
    rows.push([cell(row.account), trunk] + numbers)
  }

  alignments = name_headings.map(_ => Align.left) + columns.map(_ => Align.right)
  tables.format(rows, alignments)
}

const call_headings: List<Text> = ["call", "account", "trunk", "switch", "set up at"]

fn call_row(start: Record, ceilings: Ceilings, day: Day) -> List<Text> {
  trunk_row = ceilings.rows[route_of(start, day).trunk]
  is_carried = start.event == :carry_over
  [
    cell(day.call_name(start.call)),
    cell(trunk_row.account),
    cell(trunk_row.trunk),
    if is_carried { "unknown" } else { cell(day.switch_name(start.switch)) },
    if is_carried { "unknown" } else { time.format(start.time) },
  ]
}

// The first row names the columns, and is left out if it's the only one.
fn calls_section(title: Str, rows: [List<Text>]) -> Text {
  heading = "{title}: {rows.size - 1}\n"
  if rows.size == 1 { return heading }
  heading + tables.format(rows, List.filled(rows[0].size, Align.left))
}

fn still_up_section(title: Str, ceilings: Ceilings, day: Day, levels: [Level]) -> Text {
  proved require day.is_in_order()

  var rows: List<List<Text>> = [call_headings]
  for start in calls_in(:still_up, day, levels) { rows.push(call_row(start, ceilings, day)) }
  calls_section(title, rows)
}

fn cleared_section(ceilings: Ceilings, day: Day, levels: [Level]) -> Text {
  proved require day.is_in_order()

  clearings = day.earliest([:clearing])
  hangups = day.earliest([:hangup])
  var rows: List<List<Text>> = [call_headings + ["cleared at", "hung up at"]]
  for start in calls_in(:cleared, day, levels) {
    clearing = clearings[start.call] else panic("only a clearing clears a call")
    hung_up_at: Text = if hangups[start.call] is some(hangup) {
      time.format(hangup.time)
    } else {
      "never"
    }

    rows.push(call_row(start, ceilings, day) + [time.format(clearing.time), hung_up_at])
  }

  calls_section("Calls that were cleared", rows)
}

fn records_section(outcomes: [Outcome], day: Day, tally: Tally) -> Text {
  rows = outcomes.map(outcome => {
    row: List<Text> = [outcome.label, "{tally.get(outcome) else 0}"]
    row
  })

  carried: Text = if day.carries_over { "Calls carried over: {day.carried_count()}\n" } else { "" }
  "Switches: {day.switches.size}\nRecords: {day.row_count()}\n{carried}"
    + tables.format(rows, [:left, :right])
}
