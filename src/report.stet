// Writes what a replay found, as plain-text tables.
import time
import unicode { Align }
import ./call_lists { calls_in, route_of }
import ./ceilings { Ceilings, CeilingRow }
import ./day { Day, Record }
import ./level { Level, Verdict }
import ./names { all_trunks, cell }
import ./replay { Outcome, Replay, Tally }
import ./tables

pub fn text(ceilings: Ceilings, day: Day, replay: Replay) -> Text {
  proved require day.is_in_order()

  shows_clearing = ceilings.has_settings()
  var sections: List<Text> = [
    levels_section(ceilings.rows, replay.levels, shows_clearing),
    still_up_section(ceilings.rows, day, replay.levels, shows_clearing),
  ]
  if shows_clearing {
    sections.push(cleared_section(ceilings.rows, day, replay.levels))
  }

  sections.push(records_section(day, replay.tally, shows_clearing))
  sections.join("\n")
}

fn levels_section(ceiling_rows: [CeilingRow], levels: [Level], shows_clearing: Bool) -> Text {
  var columns: List<Text> = [
    "account", "trunk", "ceiling", "peak", "admitted", "rejected", "trunk full", "account full",
    "both full",
  ]
  if shows_clearing { columns.push("cleared") }
  columns.push("still up")

  var rows: List<List<Text>> = [columns]
  for at, ceiling_row in ceiling_rows {
    rows.push(level_row(ceiling_row, levels[at], shows_clearing))
  }

  tables.format(rows, List.filled(2, Align.left) + List.filled(columns.size - 2, Align.right))
}

fn level_row(ceiling_row: CeilingRow, level: Level, shows_clearing: Bool) -> List<Text> {
  trunk_full = count(level, :trunk_full)
  account_full = count(level, :account_full)
  both_full = count(level, :both_full)
  rejected = trunk_full + account_full + both_full
  var numbers: List<Int> = [
    level.ceiling,
    level.peak,
    count(level, :admitted),
    rejected,
    trunk_full,
    account_full,
    both_full,
  ]
  if shows_clearing {
    numbers.push(level.calls.count((_, state) => state.was_cleared))
  }

  numbers.push(level.load)

  trunk: Text = if ceiling_row.trunk.is_empty() { all_trunks } else { cell(ceiling_row.trunk) }
  [cell(ceiling_row.account), trunk] + numbers.map(number => "{number}")
}

fn count(level: Level, verdict: Verdict) -> Int {
  level.calls.count((_, state) => state.verdict == verdict)
}

const call_columns: List<Text> = ["call", "account", "trunk", "switch", "set up at"]

fn call_row(start: Record, ceiling_rows: [CeilingRow], day: Day) -> List<Text> {
  ceiling_row = ceiling_rows[route_of(start, day).trunk]
  is_carried = start.event == :carry_over
  [
    cell(day.call_name(start.call)),
    cell(ceiling_row.account),
    cell(ceiling_row.trunk),
    if is_carried { "unknown" } else { cell(day.switch_name(start.switch)) },
    if is_carried { "unknown" } else { time.format(start.time) },
  ]
}

// The first row names the columns, and is left out if it's the only one.
fn calls_section(title: Str, rows: [List<Text>]) -> Text {
  heading = "{title}: {rows.size - 1}\n"
  if rows.size == 1 { return heading }
  heading + tables.format(rows, List.filled(rows[0].size, Align.left))
}

fn still_up_section(
  ceiling_rows: [CeilingRow],
  day: Day,
  levels: [Level],
  shows_clearing: Bool,
) -> Text {
  proved require day.is_in_order()

  var rows: List<List<Text>> = [call_columns]
  for start in calls_in(:still_up, day, levels) { rows.push(call_row(start, ceiling_rows, day)) }
  calls_section(if shows_clearing { "Calls still up" } else { "Calls that never hung up" }, rows)
}

fn cleared_section(ceiling_rows: [CeilingRow], day: Day, levels: [Level]) -> Text {
  proved require day.is_in_order()

  clearings = day.earliest([:clearing])
  hangups = day.earliest([:hangup])
  var rows: List<List<Text>> = [call_columns + ["cleared at", "hung up at"]]
  for start in calls_in(:cleared, day, levels) {
    clearing = clearings[start.call] else panic("only a clearing clears a call")
    hung_up_at: Text = if hangups[start.call] is some(hangup) {
      time.format(hangup.time)
    } else {
      "never"
    }

    rows.push(call_row(start, ceiling_rows, day) + [time.format(clearing.time), hung_up_at])
  }

  calls_section("Calls that were cleared", rows)
}

fn records_section(day: Day, tally: Tally, shows_clearing: Bool) -> Text {
  outcomes = Outcome.all.filter(outcome => shows_clearing or outcome != :hangup_of_cleared)
  rows = outcomes.map(outcome => {
    row: List<Text> = [outcome.label, "{tally.get(outcome) else 0}"]
    row
  })

  carried: Text = if day.carries_over { "Calls carried over: {day.carried_count()}\n" } else { "" }
  "Switches: {day.switches.size}\nRecords: {day.row_count()}\n{carried}"
    + tables.format(rows, [:left, :right])
}
