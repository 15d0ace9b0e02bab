// Works out when each call would be cleared. That depends only on the log and the settings, so it's
// done before the replay, where a clearing releases its call if the call was admitted.
import ./ceilings { Ceilings }
import ./day { Day, Record }
import ./time_limits { Settings }

spec fn limit_of(day: Day, ceilings: Ceilings, start: Record) -> Int? {
  route = try day.known_route(start.call)
  trunk = try ceilings.rows.get(route.trunk)
  account = try ceilings.rows.get(route.account)
  time_limits.limit(
    Settings { longest: trunk.longest, lost: trunk.lost },
    Settings { longest: account.longest, lost: account.lost },
    ceilings.options,
    day.records.any(other => other.call == start.call and other.event == :hangup),
  )
}

// True if `start` is its call's earliest, and the call reaches its limit at `due`, which is before
// any hangup of it and no later than the log's latest record.
pub spec fn is_due(day: Day, ceilings: Ceilings, start: Record, due: Moment) -> Bool {
  start.event.is_start
    and limit_of(day, ceilings, start) is some(seconds)
    and (due - start.time).micros() == seconds * 1_000_000
    and day.records.any(other => other.event != :clearing and other.time >= due)
    and not day.records.any(
      other => other.call == start.call and other.event.is_start and other.time < start.time
    )
    and not day.records.any(
      other => other.call == start.call and other.event == :hangup and other.time <= due
    )
}

// True if no clearing among `records` is before or after its call's limit, or for a call with none.
pub spec fn are_all_due(records: [Record], day: Day, ceilings: Ceilings) -> Bool {
  every record in records {
    record.event != :clearing or any start in day.records {
      start.call == record.call and is_due(day, ceilings, start, record.time)
    }
  }
}

// True if `records` has a clearing for the start's call at the time that it's due one, if any.
pub spec fn covers(records: [Record], day: Day, ceilings: Ceilings, start: Record) -> Bool {
  every due: Moment {
    if is_due(day, ceilings, start, due) {
      any record in records {
        record.event == :clearing and record.call == start.call and record.time == due
      }
    }
  }
}

// What's due depends neither on the order of the log's records nor on any clearings among them.
pub proof fn due_by_the_log_alone(one: Day, other: Day, ceilings: Ceilings) {
  require every record in one.records { record.event == :clearing or other.records.has(record) }
  require every record in other.records { record.event == :clearing or one.records.has(record) }
  require every record in one.records {
    one.known_route(record.call) == other.known_route(record.call)
  }

  claim every start in one.records {
    every due: Moment {
      is_due(one, ceilings, start, due) == is_due(other, ceilings, start, due)
    }
  }
}

// Putting a day's records in another order leaves its clearings right.
pub proof fn cleared_in_any_order(one: Day, other: Day, ceilings: Ceilings) {
  require is_permutation(one.records, other.records)
  require every record in one.records {
    one.known_route(record.call) == other.known_route(record.call)
  }

  require are_all_due(one.records, one, ceilings)
  require every start in one.records { covers(one.records, one, ceilings, start) }

  claim are_all_due(other.records, other, ceilings)
  claim every start in other.records { covers(other.records, other, ceilings, start) }

  due_by_the_log_alone(one, other, ceilings)
}

// Returns a clearing for each call that's due one, on the switch of its earliest start.
pub fn schedule(day: Day, ceilings: Ceilings) -> List<Record> {
  proved require every record in day.records { record.event != :clearing }
  claim are_all_due(result, day, ceilings)
  claim every start in day.records { covers(result, day, ceilings, start) }
  claim every clearing in result {
    clearing.event == :clearing and clearing.switch < day.switches.size
  }

  var clearings = List<Record>()
  if not ceilings.has_settings() { return clearings }
  latest = day.records.max_by(record => record.time) else return clearings
  hangups = day.earliest([:hangup])
  for call, first_start in day.earliest([:carry_over, :setup]) {
    invariant every start in day.records {
      start.call >= call or covers(clearings, day, ceilings, start)
    }

    start = first_start else continue
    route = day.route(call) else panic("a start gives its call a route")
    prove (hangups[call] is not none)
      == day.records.any(other => other.call == start.call and other.event == :hangup)
    seconds = ceilings.time_limit(route, has_hangup: hangups[call] is not none) else continue
    prove limit_of(day, ceilings, start) == seconds
    limit = Duration.from_seconds(seconds)
    if limit > latest.time - start.time { continue }
    due = start.time + limit
    if hangups[call] is some(hangup) and hangup.time <= due { continue }
    prove (due - start.time).micros() == seconds * 1_000_000
    prove is_due(day, ceilings, start, due)
    clearings.push(Record { ..start, time: due, event: :clearing })
  }

  clearings
}
