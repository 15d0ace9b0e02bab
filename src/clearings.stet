// Works out when each call would be cleared. That depends only on the log and the settings, so it's
// done before the replay, where a clearing releases its call if the call was admitted.
import ./ceilings { Ceilings }
import ./day { Day, Record }

// Returns a clearing for each call that's due one, on the switch of its earliest setup.
pub fn schedule(day: Day, ceilings: Ceilings) -> List<Record> {
  var clearings = List<Record>()
  if not ceilings.has_settings() { return clearings }
  latest = day.records.max_by(record => record.time) else return clearings
  hangups = day.earliest(:hangup)
  for call, first_setup in day.earliest(:setup) {
    setup = first_setup else continue
    route = day.route(call) else panic("a setup gives its call a route")
    seconds = ceilings.time_limit(route, has_hangup: hangups[call] is not none) else continue
    due = setup.time + Duration.from_seconds(seconds)
    if hangups[call] is some(hangup) and hangup.time <= due { continue }
    if due <= latest.time {
      clearings.push(Record { ..setup, time: due, event: :clearing })
    }
  }

  clearings
}
