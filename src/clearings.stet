// Works out when each call would be cleared. That depends only on the log and the settings, so it's
// done before the replay, where a clearing releases its call if the call was admitted.
import ./ceilings { Ceilings }
import ./day { Day, Record }
import ./time_limits { Settings }

spec fn limit_of(day: Day, ceilings: Ceilings, setup: Record) -> Int? {
  route = try day.known_route(setup.call)
  trunk = try ceilings.limits.get(route.trunk)
  account = try ceilings.limits.get(route.account)
  time_limits.limit(
    Settings { longest: trunk.longest, lost: trunk.lost },
    Settings { longest: account.longest, lost: account.lost },
    ceilings.options,
    day.records.any(other => other.call == setup.call and other.event == :hangup),
  )
}

// True if `setup` is its call's earliest, and the call reaches its limit at `due`, which is before
// any hangup of it and no later than the log's latest record.
pub spec fn is_due(day: Day, ceilings: Ceilings, setup: Record, due: Moment) -> Bool {
  setup.event == :setup
    and limit_of(day, ceilings, setup) is some(seconds)
    and (due - setup.time).micros() == seconds * 1_000_000
    and day.records.any(other => other.event != :clearing and other.time >= due)
    and not day.records.any(
      other => other.call == setup.call and other.event == :setup and other.time < setup.time
    )
    and not day.records.any(
      other => other.call == setup.call and other.event == :hangup and other.time <= due
    )
}

// True if no clearing among `records` is before or after its call's limit, or for a call with none.
pub spec fn are_all_due(records: [Record], day: Day, ceilings: Ceilings) -> Bool {
  every record in records {
    record.event != :clearing or any setup in day.records {
      setup.call == record.call and is_due(day, ceilings, setup, record.time)
    }
  }
}

// True if `records` has a clearing for the setup's call at the time that it's due one, if any.
pub spec fn covers(records: [Record], day: Day, ceilings: Ceilings, setup: Record) -> Bool {
  every due: Moment {
    if is_due(day, ceilings, setup, due) {
      any record in records {
        record.event == :clearing and record.call == setup.call and record.time == due
      }
    }
  }
}

// What's due depends neither on the order of the log's records nor on any clearings among them.
pub proof fn due_by_the_log_alone(one: Day, other: Day, ceilings: Ceilings) {
  require every record in one.records { record.event == :clearing or other.records.has(record) }
  require every record in other.records { record.event == :clearing or one.records.has(record) }
  require every record in one.records {
    one.known_route(record.call) == other.known_route(record.call)
  }

  claim every setup in one.records {
    every due: Moment {
      is_due(one, ceilings, setup, due) == is_due(other, ceilings, setup, due)
    }
  }
}

// Returns a clearing for each call that's due one, on the switch of its earliest setup.
pub fn schedule(day: Day, ceilings: Ceilings) -> List<Record> {
  proved require every record in day.records { record.event != :clearing }
  claim are_all_due(result, day, ceilings)
  claim every setup in day.records { covers(result, day, ceilings, setup) }
  claim every clearing in result {
    clearing.event == :clearing and clearing.switch < day.switches.size
  }

  var clearings = List<Record>()
  if not ceilings.has_settings() { return clearings }
  latest = day.records.max_by(record => record.time) else return clearings
  hangups = day.earliest(:hangup)
  for call, first_setup in day.earliest(:setup) {
    invariant are_all_due(clearings, day, ceilings)
    invariant every setup in day.records {
      setup.call >= call or covers(clearings, day, ceilings, setup)
    }

    invariant every clearing in clearings {
      clearing.event == :clearing and clearing.switch < day.switches.size
    }

    setup = first_setup else continue
    route = day.route(call) else panic("a setup gives its call a route")
    prove (hangups[call] is not none)
      == day.records.any(other => other.call == setup.call and other.event == :hangup)
    seconds = ceilings.time_limit(route, has_hangup: hangups[call] is not none) else continue
    prove limit_of(day, ceilings, setup) == seconds
    limit = Duration.from_seconds(seconds)
    if limit > latest.time - setup.time { continue }
    due = setup.time + limit
    if hangups[call] is some(hangup) and hangup.time <= due { continue }
    prove (due - setup.time).micros() == seconds * 1_000_000
    prove is_due(day, ceilings, setup, due)
    clearings.push(Record { ..setup, time: due, event: :clearing })
  }

  clearings
}
