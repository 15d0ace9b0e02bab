// Writes what a replay found, as plain-text tables.
import time
import unicode { Align }
import ./admission { Route }
import ./ceilings { Ceilings, Limit }
import ./day { Day, Record }
import ./level { CallId, Level, Verdict }
import ./names { all_trunks, cell }
import ./replay { Outcome, Replay, Tally }

pub fn text(ceilings: Ceilings, day: Day, replay: Replay) -> Text {
  proved require day.is_in_order()

  shows_clearing = ceilings.has_settings()
  [
    levels_section(ceilings.limits, replay.levels),
    still_up_section(ceilings.limits, day, replay.levels),
    records_section(day, replay.tally, shows_clearing),
  ].join("\n")
}

fn levels_section(limits: [Limit], levels: [Level]) -> Text {
  var rows: List<List<Text>> = [
    [
      "account", "trunk", "ceiling", "peak", "admitted", "rejected", "trunk full", "account full",
      "both full", "still up",
    ],
  ]
  for at, limit in limits { rows.push(level_row(limit, levels[at])) }
  unicode.format_table(rows, List.filled(2, Align.left) + List.filled(8, Align.right))
}

fn level_row(limit: Limit, level: Level) -> List<Text> {
  trunk_full = count(level, :trunk_full)
  account_full = count(level, :account_full)
  both_full = count(level, :both_full)
  rejected = trunk_full + account_full + both_full
  numbers = [
    level.ceiling,
    level.peak,
    count(level, :admitted),
    rejected,
    trunk_full,
    account_full,
    both_full,
    level.load,
  ]
  trunk: Text = if limit.trunk.is_empty() { all_trunks } else { cell(limit.trunk) }
  [cell(limit.account), trunk] + numbers.map(number => "{number}")
}

fn count(level: Level, verdict: Verdict) -> Int {
  level.calls.count((_, state) => state.verdict == verdict)
}

// True if the record is a setup, and its trunk has its call up.
spec fn is_still_up(record: Record, day: Day, levels: [Level]) -> Bool {
  record.event == :setup
    and day.route(record.call) is some(route)
    and levels.get(route.trunk) is some(trunk)
    and trunk.state(record.call).is_up()
}

// Returns the first setup of each call that's still up, oldest first.
fn still_up(day: Day, levels: [Level]) -> List<Record> {
  proved require day.is_in_order()

  // It has every call that's up, each once, and no other.
  claim every setup in result { day.records.has(setup) and is_still_up(setup, day, levels) }
  claim every record in day.records {
    if is_still_up(record, day, levels) {
      any setup in result { setup.call == record.call and setup.time <= record.time }
    }
  }

  claim every later in 0..result.size {
    every earlier in 0..later {
      result[earlier].call != result[later].call and result[earlier].time <= result[later].time
    }
  }

  var setups = List<Record>(), listed = Set<CallId>()
  for at, record in day.records {
    invariant every call: CallId { listed.has(call) == setups.any(setup => setup.call == call) }
    invariant every setup in setups {
      day.records[..at].has(setup) and is_still_up(setup, day, levels)
    }

    invariant every done in day.records[..at] {
      if is_still_up(done, day, levels) {
        any setup in setups { setup.call == done.call and setup.time <= done.time }
      }
    }

    invariant every later in 0..setups.size {
      every earlier in 0..later {
        setups[earlier].call != setups[later].call and setups[earlier].time <= setups[later].time
      }
    }

    if record.event != :setup { continue }
    if not levels[route_of(record, day).trunk].state(record.call).is_up() { continue }
    if not listed.add(record.call) { continue }  // This setup is a repeat.
    setups.push(record)
  }

  setups
}

fn route_of(setup: Record, day: Day) -> Route {
  day.route(setup.call) else panic("a setup gives its call a route")
}

fn still_up_section(limits: [Limit], day: Day, levels: [Level]) -> Text {
  proved require day.is_in_order()

  setups = still_up(day, levels)
  var rows: List<List<Text>> = [["call", "account", "trunk", "switch", "set up at"]]
  for record in setups {
    limit = limits[route_of(record, day).trunk]
    rows.push([
      cell(day.call_name(record.call)),
      cell(limit.account),
      cell(limit.trunk),
      cell(day.switch_name(record.switch)),
      time.format(record.time),
    ])
  }

  heading = "Calls that never hung up: {setups.size}\n"
  if setups.is_empty() { heading } else { heading + unicode.format_table(rows, []) }
}

fn records_section(day: Day, tally: Tally, shows_clearing: Bool) -> Text {
  outcomes = Outcome.all.filter(outcome => shows_clearing or outcome != :hangup_of_cleared)
  rows = outcomes.map(outcome => {
    row: List<Text> = [outcome.label, "{tally.get(outcome) else 0}"]
    row
  })

  "Switches: {day.switches.size}\nRecords: {day.row_count()}\n"
    + unicode.format_table(rows, [:left, :right])
}
