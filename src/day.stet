// A day's log of call setups and hangups, the calls that are carried over into it, and the
// clearings that are due among them.
part carry_over, order

import csv
import io
import sha256
import ./admission { Route }
import ./ceilings { Ceilings, Name, leads_to, trunk_title }
import ./clearings
import ./level { CallId }
import ./names { quoted }
import ./rows { Invalid }

// A start asks for a place at its call's trunk and account. A carry-over is the start of a call
// that was already up when the log began. At one instant, events are played in this table's order.
pub table Event | is_start: Bool | is_logged: Bool {
  carry_over    | true           | false
  hangup        | false          | true
  clearing      | false          | false
  setup         | true           | true
}

type LoggedEvent = hangup | setup

// A row of the file. A hangup's account and trunk are used only if its call is carried over.
data Row { time: Moment, switch: Name, event: LoggedEvent, call: Name, account: Text, trunk: Text }

Row is csv.Csv

pub data Record { time: Moment, switch: Size, event: Event, call: CallId }

pub type Day {
  pub readonly records: List<Record> = [],  // These are in the order of play.
  pub readonly switches: Set<Text> = Set(),
  pub readonly carries_over: Bool,

  // A CallId is a position here. A call has no route if it has only hangups.
  routes: Map<Text, Route?> = Map(),

  // The records as they were added: one for each row, then the carry-overs, and then the clearings.
  as_added: ProofOnly<List<Record>> = proof_only([]),
}
  // No record is lost, repeated or changed once it has been added.
  claim is_permutation(@records, @as_added)

  // Every record has a known switch and call, and all but a hangup have a route.
  claim every record in @records {
    record.switch < @switches.size
      and 0 <= record.call < @routes.size
      and (record.event == :hangup or @routes.value_at(record.call) is not none)
  }

  // A call has a route only if it has a start.
  claim every call in 0..@routes.size {
    @routes.value_at(call) is none
      or @records.any(record => record.call == call and record.event.is_start)
  }

// Adds the log's rows, then any carry-overs and clearings, and puts them all in order.
pub fn read(take input: io.Reader, ceilings: Ceilings, carries_over: Bool) -> Day {
  claim if succeeds { result.is_in_order() }

  // A call has a clearing at its limit if it's due one, and no clearing at any other time.
  claim if succeeds { clearings.are_all_due(result.records, result, ceilings) }
  claim if succeeds {
    every start in result.records { clearings.covers(result.records, result, ceilings, start) }
  }

  // A call is carried over only on request, at most once, and never if it has a setup.
  claim if succeeds { result.carries_once() and result.carries_from_earliest() }
  claim if succeeds and not carries_over { result.carried_count() == 0 }

  // There's one record for each row that was read.
  claim if succeeds { result.row_count() == rows.decode<Row>.calls.size }

  var day = Day { carries_over }, named = List<NamedHangup>()
  rows.for_each<Row>(input, [], (row, line) => {
    invariant carries_over or named.is_empty()

    day.add(row, line, ceilings)
    if carries_over and day.named_hangup(row, line) is some(hangup) { named.push(hangup) }
  })

  day.carry_over(named, ceilings)
  day.add_clearings(ceilings)
  spec unsorted = day
  day.sort()
  proof clearings.cleared_in_any_order(unsorted, day, ceilings)
  day
}

// Adds one row of the file.
fn Day.add(edit self, row: Row, line: Int, ceilings: Ceilings) {
  // The row becomes one more record, with exactly the row's time, event, call and switch.
  claim if succeeds {
    @records.last() is some(record)
      and @records == old @records + [record]
      and record.time == row.time
      and record.event == if row.event == :setup { Event.setup } else { Event.hangup }
      and @call_name(record.call) == row.call
      and @switch_name(record.switch) == row.switch
  }

  // A setup gives its call the route of the trunk that it names.
  claim if succeeds and row.event == :setup {
    @records.last() is some(record)
      and @route(record.call) is some(route)
      and leads_to(ceilings.rows, route, row.account, row.trunk)
  }

  // Nothing else gives a call a route, and earlier records keep their names and routes.
  claim every name, route in @routes {
    route == ((old @routes).get(name) else none) or (name == row.call and row.event == :setup)
  }

  claim every call in 0..old @routes.size {
    call < @routes.size
      and @call_name(call) == (old self).call_name(call)
      and ((old self).route(call) is none or @route(call) == (old self).route(call))
  }

  claim every switch in 0..old @switches.size {
    switch < @switches.size and @switch_name(switch) == (old self).switch_name(switch)
  }

  // Only a setup is refused, and only if its trunk has no ceiling or its call has another trunk.
  spec named = ceilings.route(row.account, row.trunk)
  spec known = (old @routes).get(row.call) else none
  claim fails == (row.event == :setup and (named is none or (known is not none and known != named)))

  call = @routes.position_or_insert(row.call, none)
  var route: Route? = none
  if row.event == :setup {
    route = route_named(ceilings, row.account, row.trunk, line)
    if @route(call) is some(earlier) and earlier != route {
      fail Invalid { line, message: "call {quoted(row.call)} also has a setup on another trunk" }
    }
  }

  @switches.add(row.switch)
  switch = @switches.position(row.switch) else panic("the switch was just added")
  event: Event = if row.event == :setup { :setup } else { :hangup }
  @push(Record { time: row.time, switch, event, call }, route)
}

fn route_named(ceilings: Ceilings, account: Str, trunk: Str, line: Int) -> Route {
  claim fails == (ceilings.route(account, trunk) is none)
  claim if succeeds { result == ceilings.route(account, trunk) }
  claim if fails Invalid(refusal) { refusal.line == line }

  ceilings.route(account, trunk)
    else fail Invalid { line, message: "{trunk_title(account, trunk)} has no ceiling" }
}

// Every record is added here. A start comes with its call's route, so neither is there alone.
inline fn Day.push(edit self, record: Record, route: Route? = none) {
  proved require record.switch < @switches.size and 0 <= record.call < @routes.size
  proved require record.event.is_start == (route is not none)
  proved require record.event != :clearing or @route(record.call) is not none

  if route is not none { @routes.value_at(record.call) = route }
  @records.push(record)
  @as_added = proof_only(@as_added + [record])
}

fn Day.add_clearings(edit self, ceilings: Ceilings) {
  proved require every record in @records { record.event != :clearing }
  proved require @carries_once() and @carries_from_earliest()
  claim @carries_once() and @carries_from_earliest()
  claim @row_count() == old @row_count() and @carried_count() == old @carried_count()
  claim clearings.are_all_due(@records, self, ceilings)
  claim every start in @records { clearings.covers(@records, self, ceilings, start) }

  due = clearings.schedule(self, ceilings)
  for at, clearing in due {
    invariant @records == old @records + due[..at]
    invariant identical(@routes, old @routes) and identical(@switches, old @switches)

    @push(clearing)
  }

  proof clearings.due_by_the_log_alone(old self, self, ceilings)
}

pub fn Day.route(self, call: CallId) -> Route? { @routes.value_at(call) }

// Like `route`, but it can't panic, so a spec function can call it.
pub spec fn Day.known_route(self, call: CallId) -> Route? {
  if 0 <= call < @routes.size { @routes.value_at(call) } else { none }
}

pub fn Day.call_name(self, call: CallId) -> Str { @routes.key_at(call) }

pub fn Day.switch_name(self, switch: Size) -> Str { @switches.key_at(switch) }

// Returns each call's earliest record of these events. In a tie, that's the first in `records`.
pub fn Day.earliest(self, events: [Event]) -> List<Record?> {
  claim result.size == @routes.size
  claim every call, found in result {
    if found is some(record) {
      @records.has(record) and record.call == call and events.has(record.event)
    }
  }

  claim every record in @records {
    if events.has(record.event) {
      result[record.call] is some(first) and first.time <= record.time
    }
  }

  var firsts = List<Record?>.filled(@routes.size, none)
  for record in @records {
    if not events.has(record.event) { continue }
    if firsts[record.call] is some(earlier) and earlier.time <= record.time { continue }
    firsts[record.call] = record
  }

  firsts
}

pub fn Day.row_count(self) -> Int { @records.count(record => record.event.is_logged) }
