// Chooses the calls for the report's lists.
import ./admission { Route }
import ./day { Day, Record }
import ./level { CallId, CallState, Level }

// The report's two lists of calls.
pub type CallList = still_up | cleared

fn CallList.includes(self, state: CallState) -> Bool {
  match self {
    :still_up => state.is_up()
    :cleared => state.was_cleared
  }
}

// True if the record is a start, and its call belongs in the list by its state at its trunk.
spec fn is_in(list: CallList, record: Record, day: Day, levels: [Level]) -> Bool {
  record.event.is_start
    and day.route(record.call) is some(route)
    and levels.get(route.trunk) is some(trunk)
    and if list == :cleared {
      trunk.state(record.call).was_cleared
    } else {
      trunk.state(record.call).is_up()
    }
}

// Returns the first start of each call in the list, oldest first.
pub fn calls_in(list: CallList, day: Day, levels: [Level]) -> List<Record> {
  proved require day.is_in_order()

  // It has every call that belongs in it, each once, and no other.
  claim every start in result { day.records.has(start) and is_in(list, start, day, levels) }
  claim every record in day.records {
    if is_in(list, record, day, levels) {
      any start in result { start.call == record.call and start.time <= record.time }
    }
  }

  claim every later in 0..result.size {
    every earlier in 0..later {
      result[earlier].call != result[later].call and result[earlier].time <= result[later].time
    }
  }

  var starts = List<Record>(), listed = Set<CallId>()
  for at, record in day.records {
    invariant every call: CallId { listed.has(call) == starts.any(start => start.call == call) }
    invariant every start in starts {
      day.records[..at].has(start) and is_in(list, start, day, levels)
    }

    invariant every done in day.records[..at] {
      if is_in(list, done, day, levels) {
        any start in starts { start.call == done.call and start.time <= done.time }
      }
    }

    invariant every later in 0..starts.size {
      every earlier in 0..later {
        starts[earlier].call != starts[later].call and starts[earlier].time <= starts[later].time
      }
    }

    if not record.event.is_start { continue }
    if not list.includes(levels[route_of(record, day).trunk].state(record.call)) { continue }
    if not listed.add(record.call) { continue }  // This setup is a repeat.
    starts.push(record)
  }

  starts
}

pub fn route_of(start: Record, day: Day) -> Route {
  day.route(start.call) else panic("a start gives its call a route")
}
