// Puts a day's records in the order that they're played.
part of day

// Each instant has four slots, for its carry-overs, its hangups, its clearings and its setups.
pub fn Record.slot(self) -> Int { (@time - Moment.epoch()).micros() * 4 + Int(@event) }

// An earlier record goes first. At the same instant, carry-overs go first, since their calls were
// already up. Hangups go next, so that one at its call's limit releases it, and setups go last, so
// that a place that's freed can be taken at once.
claim every first: Record {
  every second: Record {
    (first.slot() < second.slot())
      == (first.time < second.time
        or (first.time == second.time
          and (first.event, second.event) is (:carry_over, :hangup | :clearing | :setup)
            | (:hangup, :clearing | :setup)
            | (:clearing, :setup)))
  }
}

// True if `first` has to be played before `second`. Starts in the same slot go by the digests of
// their calls' ids, which favors no switch, trunk or row.
pub spec fn Day.goes_before(self, first: Record, second: Record) -> Bool {
  if first.slot() != second.slot() { return first.slot() < second.slot() }
  first.event.is_start and @digest(first.call) < @digest(second.call)
}

spec fn Day.digest(self, call: CallId) -> List<u8> {
  if 0 <= call < @routes.size { sha256.sha256_of(@call_name(call).bytes) } else { [] }
}

pub spec fn Day.is_in_order(self) -> Bool {
  every later in 0..@records.size {
    every earlier in 0..later { not @goes_before(@records[later], @records[earlier]) }
  }
}

// The sorts are stable, so a call's setups at one instant stay in the log's order.
fn Day.sort(edit self) {
  claim @is_in_order()
  claim is_permutation(@records, old @records)
  claim identical(self, Day { ..old self, records: @records })

  @records.sort_by_int(record => record.slot())

  // Sorting a slot at a time means that only the ids that tie are hashed, and no digest is kept.
  var start: Size = 0
  while start < @records.size {
    invariant start <= @records.size and @records.size == old @records.size
    invariant every later in 0..@records.size {
      every earlier in 0..later { @records[earlier].slot() <= @records[later].slot() }
    }

    invariant every later in start..@records.size {
      every earlier in 0..start { @records[earlier].slot() < @records[later].slot() }
    }

    invariant every later in 0..start {
      every earlier in 0..later { not @goes_before(@records[later], @records[earlier]) }
    }

    first = @records[start]
    size = @records[start..].find_where(record => record.slot() != first.slot())
      else (@records.size - start)
    if first.event.is_start and size > 1 {
      @records[start..start + size].sort_by(tied => sha256.sha256(@routes.key_at(tied.call)))
    }

    start += size
  }
}
