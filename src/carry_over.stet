// Carries over the calls that were already up when the log began. While the log is read,
// `named_hangup` picks out the hangups that might belong to such calls, and at its end `carry_over`
// gives those calls a start.
part of day

// A hangup that names both an account and a trunk.
data NamedHangup { call: CallId, account: Text, trunk: Text, line: Int }

// Takes a row that has been added. Returns none if it's already known not to carry its call over.
fn Day.named_hangup(self, row: Row, line: Int) -> NamedHangup? {
  claim (result is none)
    == (row.account == "" or row.trunk == "" or (@routes.get(row.call) else none) is not none)
  claim if result is some(hangup) {
    @call_name(hangup.call) == row.call
      and hangup.account == row.account
      and hangup.trunk == row.trunk
      and hangup.line == line
  }

  if row.account.is_empty() or row.trunk.is_empty() { return none }
  call = @routes.position(row.call) else panic("the row has been added")
  if @route(call) is not none { return none }
  NamedHangup { call, account: row.account, trunk: row.trunk, line }
}

// Gives each of these calls that has no setup a route, and a start at the log's earliest record.
// A setup may be on any line, so this has to wait until the whole log has been read.
fn Day.carry_over(edit self, hangups: [NamedHangup], ceilings: Ceilings) {
  proved require every record in @records { record.event.is_logged }
  claim @carries_once() and @carries_from_earliest()
  claim @row_count() == old @records.size
  claim if hangups.is_empty() { @carried_count() == 0 }

  // It adds only carry-overs, and only for these calls.
  claim every record in @records {
    (old @records).has(record)
      or (record.event == :carry_over and hangups.any(hangup => hangup.call == record.call))
  }

  // Each that has no setup is carried over, on the trunk that all of its hangups name.
  claim if succeeds {
    every hangup in hangups {
      (old self).has(hangup.call, :setup)
        or (@has(hangup.call, :carry_over)
          and @known_route(hangup.call) is some(route)
          and leads_to(ceilings.rows, route, hangup.account, hangup.trunk))
    }
  }

  // A refusal has the line of such a call's hangup, which names an unknown trunk or a second one.
  claim if fails Invalid(refusal) {
    any hangup in hangups {
      hangup.line == refusal.line
        and not (old self).has(hangup.call, :setup)
        and (ceilings.route(hangup.account, hangup.trunk) is none or any other in hangups {
          other.call == hangup.call
            and (other.account != hangup.account or other.trunk != hangup.trunk)
        })
    }
  }

  carried = hangups.filter(hangup => @route(hangup.call) is none)
  if carried.is_empty() { return }
  first = @records.min_by(record => record.time) else panic("each hangup is a record")
  for at, hangup in carried {
    invariant @carries_once() and @row_count() == old @records.size

    // The log's own records stay.
    invariant every record in old @records { @records.has(record) }

    // Each new one is a carry-over of one of these calls, at the log's start.
    invariant every record in @records {
      (old @records).has(record)
        or (record.event == :carry_over
          and record.time == first.time
          and hangups.any(other => other.call == record.call))
    }

    // Each hangup so far has had its call carried over, on the trunk that it names.
    invariant every done in carried[..at] {
      @has(done.call, :carry_over)
        and @known_route(done.call) is some(route)
        and leads_to(ceilings.rows, route, done.account, done.trunk)
    }

    invariant every call: CallId {
      @known_route(call) == (old self).known_route(call)
        or carried[..at].any(done => done.call == call)
    }

    route = route_named(ceilings, hangup.account, hangup.trunk, hangup.line)
    if @route(hangup.call) is some(earlier) {
      if earlier == route { continue }
      message = "call {quoted(@call_name(hangup.call))} also has a hangup on another trunk"
      fail Invalid { line: hangup.line, message }
    }

    // Its own switch isn't known, so it goes to the replayer of the log's earliest record.
    @push(Record { ..first, event: :carry_over, call: hangup.call }, route)
  }
}

pub fn Day.carried_count(self) -> Int { @records.count(record => record.event == :carry_over) }

spec fn Day.has(self, call: CallId, event: Event) -> Bool {
  @records.any(record => record.call == call and record.event == event)
}

// True if each carry-over is its call's only start, so no call has two, or a setup as well.
spec fn Day.carries_once(self) -> Bool {
  every record in @records {
    record.event != :carry_over
      or @records.count(other => other.call == record.call and other.event.is_start) == 1
  }
}

// True if each carry-over has the time of the log's earliest record.
spec fn Day.carries_from_earliest(self) -> Bool {
  every record in @records {
    record.event != :carry_over
      or (@records.any(other => other.event.is_logged and other.time == record.time)
        and @records.all(other => not other.event.is_logged or other.time >= record.time))
  }
}
