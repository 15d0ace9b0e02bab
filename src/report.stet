// Writes what a replay found, as plain-text tables.
import time
import unicode { Align }
import ./admission { Route }
import ./ceilings { Ceilings, CeilingRow }
import ./day { Day, Record }
import ./level { CallId, CallState, Level, Verdict }
import ./names { all_trunks, cell }
import ./replay { Outcome, Replay, Tally }
import ./tables

pub fn text(ceilings: Ceilings, day: Day, replay: Replay) -> Text {
  proved require day.is_in_order()

  shows_clearing = ceilings.has_settings()
  var sections: List<Text> = [
    levels_section(ceilings.rows, replay.levels, shows_clearing),
    still_up_section(ceilings.rows, day, replay.levels, shows_clearing),
  ]
  if shows_clearing {
    sections.push(cleared_section(ceilings.rows, day, replay.levels))
  }

  sections.push(records_section(day, replay.tally, shows_clearing))
  sections.join("\n")
}

fn levels_section(ceiling_rows: [CeilingRow], levels: [Level], shows_clearing: Bool) -> Text {
  var columns: List<Text> = [
    "account", "trunk", "ceiling", "peak", "admitted", "rejected", "trunk full", "account full",
    "both full",
  ]
  if shows_clearing { columns.push("cleared") }
  columns.push("still up")

  var rows: List<List<Text>> = [columns]
  for at, ceiling_row in ceiling_rows {
    rows.push(level_row(ceiling_row, levels[at], shows_clearing))
  }

  tables.format(rows, List.filled(2, Align.left) + List.filled(columns.size - 2, Align.right))
}

fn level_row(ceiling_row: CeilingRow, level: Level, shows_clearing: Bool) -> List<Text> {
  trunk_full = count(level, :trunk_full)
  account_full = count(level, :account_full)
  both_full = count(level, :both_full)
  rejected = trunk_full + account_full + both_full
  var numbers: List<Int> = [
    level.ceiling,
    level.peak,
    count(level, :admitted),
    rejected,
    trunk_full,
    account_full,
    both_full,
  ]
  if shows_clearing {
    numbers.push(level.calls.count((_, state) => state.was_cleared))
  }

  numbers.push(level.load)

  trunk: Text = if ceiling_row.trunk.is_empty() { all_trunks } else { cell(ceiling_row.trunk) }
  [cell(ceiling_row.account), trunk] + numbers.map(number => "{number}")
}

fn count(level: Level, verdict: Verdict) -> Int {
  level.calls.count((_, state) => state.verdict == verdict)
}

// The report's two lists of calls.
type CallList = still_up | cleared

fn CallList.includes(self, state: CallState) -> Bool {
  match self {
    :still_up => state.is_up()
    :cleared => state.was_cleared
  }
}

// True if the record is a start, and its call belongs in the list by its state at its trunk.
spec fn is_in(list: CallList, record: Record, day: Day, levels: [Level]) -> Bool {
  record.event.is_start
    and day.route(record.call) is some(route)
    and levels.get(route.trunk) is some(trunk)
    and if list == :cleared {
      trunk.state(record.call).was_cleared
    } else {
      trunk.state(record.call).is_up()
    }
}

// Returns the first start of each call in the list, oldest first.
fn calls_in(list: CallList, day: Day, levels: [Level]) -> List<Record> {
  proved require day.is_in_order()

  // It has every call that belongs in it, each once, and no other.
  claim every start in result { day.records.has(start) and is_in(list, start, day, levels) }
  claim every record in day.records {
    if is_in(list, record, day, levels) {
      any start in result { start.call == record.call and start.time <= record.time }
    }
  }

  claim every later in 0..result.size {
    every earlier in 0..later {
      result[earlier].call != result[later].call and result[earlier].time <= result[later].time
    }
  }

  var starts = List<Record>(), listed = Set<CallId>()
  for at, record in day.records {
    invariant every call: CallId { listed.has(call) == starts.any(start => start.call == call) }
    invariant every start in starts {
      day.records[..at].has(start) and is_in(list, start, day, levels)
    }

    invariant every done in day.records[..at] {
      if is_in(list, done, day, levels) {
        any start in starts { start.call == done.call and start.time <= done.time }
      }
    }

    invariant every later in 0..starts.size {
      every earlier in 0..later {
        starts[earlier].call != starts[later].call and starts[earlier].time <= starts[later].time
      }
    }

    if not record.event.is_start { continue }
    if not list.includes(levels[route_of(record, day).trunk].state(record.call)) { continue }
    if not listed.add(record.call) { continue }  // This setup is a repeat.
    starts.push(record)
  }

  starts
}

fn route_of(start: Record, day: Day) -> Route {
  day.route(start.call) else panic("a start gives its call a route")
}

const call_columns: List<Text> = ["call", "account", "trunk", "switch", "set up at"]

fn call_row(start: Record, ceiling_rows: [CeilingRow], day: Day) -> List<Text> {
  ceiling_row = ceiling_rows[route_of(start, day).trunk]
  is_carried = start.event == :carry_over
  [
    cell(day.call_name(start.call)),
    cell(ceiling_row.account),
    cell(ceiling_row.trunk),
    if is_carried { "unknown" } else { cell(day.switch_name(start.switch)) },
    if is_carried { "unknown" } else { time.format(start.time) },
  ]
}

// The first row names the columns, and is left out if it's the only one.
fn calls_section(title: Str, rows: [List<Text>]) -> Text {
  heading = "{title}: {rows.size - 1}\n"
  if rows.size == 1 { return heading }
  heading + tables.format(rows, List.filled(rows[0].size, Align.left))
}

fn still_up_section(
  ceiling_rows: [CeilingRow],
  day: Day,
  levels: [Level],
  shows_clearing: Bool,
) -> Text {
  proved require day.is_in_order()

  var rows: List<List<Text>> = [call_columns]
  for start in calls_in(:still_up, day, levels) { rows.push(call_row(start, ceiling_rows, day)) }
  calls_section(if shows_clearing { "Calls still up" } else { "Calls that never hung up" }, rows)
}

fn cleared_section(ceiling_rows: [CeilingRow], day: Day, levels: [Level]) -> Text {
  proved require day.is_in_order()

  clearings = day.earliest([:clearing])
  hangups = day.earliest([:hangup])
  var rows: List<List<Text>> = [call_columns + ["cleared at", "hung up at"]]
  for start in calls_in(:cleared, day, levels) {
    clearing = clearings[start.call] else panic("only a clearing clears a call")
    hung_up_at: Text = if hangups[start.call] is some(hangup) {
      time.format(hangup.time)
    } else {
      "never"
    }

    rows.push(call_row(start, ceiling_rows, day) + [time.format(clearing.time), hung_up_at])
  }

  calls_section("Calls that were cleared", rows)
}

fn records_section(day: Day, tally: Tally, shows_clearing: Bool) -> Text {
  outcomes = Outcome.all.filter(outcome => shows_clearing or outcome != :hangup_of_cleared)
  rows = outcomes.map(outcome => {
    row: List<Text> = [outcome.label, "{tally.get(outcome) else 0}"]
    row
  })

  carried: Text = if day.carries_over { "Calls carried over: {day.carried_count()}\n" } else { "" }
  "Switches: {day.switches.size}\nRecords: {day.row_count()}\n{carried}"
    + tables.format(rows, [:left, :right])
}
