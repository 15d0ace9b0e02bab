// A day's log of call setups and hangups.
import csv
import io
import ./admission { Route }
import ./ceilings { Ceilings, Name, trunk_title }
import ./level { CallId }
import ./rows { Invalid }

pub type Event = hangup | setup

// A row of the file. A hangup's account and trunk aren't used, since its call's setup has them.
data Row { time: Moment, switch: Name, event: Event, call: Name, account: Text, trunk: Text }

Row is csv.Csv

pub data Record { time: Moment, switch: Size, event: Event, call: CallId }

// Records are played in the order of their turns, and those that share a turn may go in any order.
pub fn Record.turn(self) -> Int {
  (@time - Moment.epoch()).micros() * 2 + if @event == :hangup { 0 } else { 1 }
}

// An earlier record goes first. At the same instant, hangups go before setups, so that a place
// that's freed can be taken at once.
claim every first: Record {
  every second: Record {
    (first.turn() < second.turn())
      == (first.time < second.time
        or (first.time == second.time and first.event == :hangup and second.event == :setup))
  }
}

pub type Day {
  pub readonly records: List<Record> = [],  // These are in the order of their turns.
  pub readonly switches: Set<Text> = Set(),

  // A CallId is a position here. A call has no route if the log has only its hangups.
  routes: Map<Text, Route?> = Map(),
}

pub fn Day.route(self, call: CallId) -> Route? { @routes.value_at(call) }

pub fn Day.call_name(self, call: CallId) -> Str { @routes.key_at(call) }

pub fn Day.switch_name(self, switch: Size) -> Str { @switches.key_at(switch) }

pub fn read(take input: io.Reader, ceilings: Ceilings) -> Day {
  claim if succeeds {
    every at in 1..result.records.size {
      result.records[at - 1].turn() <= result.records[at].turn()
    }
  }

  var day = Day {}
  rows.for_each<Row>(input, (row, line) => day.add(row, line, ceilings))
  day.records.sort_by_int(record => record.turn())
  day
}

fn Day.add(edit self, row: Row, line: Int, ceilings: Ceilings) {
  call = @routes.position_or_insert(row.call, none)
  if row.event == :setup {
    route = ceilings.route(row.account, row.trunk)
      else fail Invalid { line, message: "{trunk_title(row.account, row.trunk)} has no ceiling" }
    if @route(call) is some(earlier) and earlier != route {
      fail Invalid { line, message: "call \"{row.call}\" also has a setup on another trunk" }
    }

    @routes.value_at(call) = route
  }

  @switches.add(row.switch)
  switch = @switches.position(row.switch) else panic("the switch was just added")
  @records.push(Record { time: row.time, switch, event: row.event, call })
}
