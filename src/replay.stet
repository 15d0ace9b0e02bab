// Replays a day with one concurrent replayer for each switch.
//
// The replayers share the day's clock. Without that, one could run hours ahead of the others and
// find room that the real day didn't have. They're tasks and not threads because the clock passes
// between them at nearly every record, which took twelve times as long across four threads.
import tasks
import ./admission { Levels, LockedLevel }
import ./ceilings { Ceilings }
import ./day { Day, Record }
import ./level { Level }

// What became of one of the log's records.
pub table Outcome      | label: Str {
  admitted             | "setups admitted"
  rejected             | "setups rejected"
  repeated_setup       | "setups that were repeats"
  released             | "hangups that released a call"
  early_hangup         | "hangups at or before their setup"
  duplicate_hangup     | "hangups that were duplicates"
  hangup_of_rejected   | "hangups of a rejected call"
  hangup_without_setup | "hangups with no setup in the log"
  hangup_of_cleared    | "hangups of a cleared call"
}

pub type Tally = Map<Outcome, Int>

// `levels` are in the order of the ceilings' `rows`.
pub data Replay { levels: List<Level>, tally: Tally }

pub fn run(day: Day, ceilings: Ceilings) -> Replay {
  proved require day.is_in_order()

  // Nothing changes one of a call's levels without the other.
  claim never uses Levels.set_up except [admission.set_up]
  claim never uses Levels.hang_up except [admission.hang_up]
  claim never uses Levels.clear except [admission.clear]

  // A call is admitted, released or cleared only when a replayer plays a record, in one replay of
  // the day.
  claim never uses admission.set_up except [play]
  claim never uses admission.hang_up except [play]
  claim never uses admission.clear except [play]
  claim never uses play except [play_day]
  claim play_day.calls.size <= 1

  with Levels = ceilings.rows.map(row => LockedLevel.new(Level.new(row.ceiling))) {
    tally = play_day(day)
    Replay { levels: List.filled_by(ceilings.rows.size, at => Levels.snapshot(at)), tally }
  }
}

// The record at `position` in the day can be played once `after` records have been.
data Cue { position: Size, after: Size }

// True if a start's cue waits for every record before it. Any other waits for just those in
// earlier slots, since hangups at one instant don't compete, and nor do clearings.
spec fn is_timely(records: [Record], cue: Cue) -> Bool {
  if not cue.after <= cue.position < records.size { return false }
  if records[cue.position].event.is_start { return cue.after == cue.position }
  every other in 0..records.size {
    (other < cue.after) == (records[other].slot() < records[cue.position].slot())
  }
}

// Returns the cues for each switch.
fn split(day: Day) -> List<List<Cue>> {
  proved require day.is_in_order()

  // Each switch gets just its own records, each once, and in the day's order.
  claim result.size == day.switches.size
  claim every switch, script in result {
    script.map(cue => Int(cue.position))
      == range_list(0, day.records.size).filter(at => day.records[at].switch == switch)
  }

  claim every script in result {
    every cue in script { is_timely(day.records, cue) }
  }

  var scripts = List.filled(day.switches.size, List<Cue>()), slot_start: Size = 0
  for position, record in day.records {
    invariant every switch, script in scripts {
      script.map(cue => Int(cue.position))
        == range_list(0, position).filter(at => day.records[at].switch == switch)
    }

    invariant every script in scripts {
      every cue in script { is_timely(day.records, cue) }
    }

    invariant if position == 0 {
      slot_start == 0
    } else {
      slot_start < position and day.records[slot_start].slot() == day.records[position - 1].slot()
    }

    invariant every other in 0..slot_start {
      day.records[other].slot() < day.records[slot_start].slot()
    }

    if record.slot() != day.records[slot_start].slot() { slot_start = position }
    after = if record.event.is_start { position } else { slot_start }
    scripts[record.switch].push(Cue { position, after })
  }

  scripts
}

// However the day is split, and however the replayers interleave, no record is played before one
// that goes before it. `played` is the cues in the order that their records were played, so
// each comes once, and only after as many others as it waits for.
pub proof fn cues_keep_the_days_order(day: Day, played: [Cue]) {
  require day.is_in_order()
  require played.all_distinct(cue => Int(cue.position))
  require every count, cue in played { is_timely(day.records, cue) and cue.after <= count }

  claim every later in 0..played.size {
    every earlier in 0..later {
      not day.goes_before(
        day.records[played[later].position],
        day.records[played[earlier].position],
      )
    }
  } by {
    // If `earlier` had waited for `later`, there would be one too many records before it.
    waited_for = played[earlier].after
    if played[later].position < waited_for {
      pigeonhole_in_range(
        played[..waited_for] + [played[later]],
        cue => Int(cue.position),
        0,
        waited_for,
      )
    }
  }
}

// Each count of played records has its own key, so a replayer is woken only when its turn comes.
const count_reached = tasks.Notify.new()

shared port Played = Counter { count, add_one }

type Counter { value: Int = 0 }

fn Counter.count(self) -> Int {
  claim result == @value

  @value
}

fn Counter.add_one(edit self) {
  claim @value == old @value + 1

  @value += 1
  count_reached.derive(@value).wake_all()
}

fn play_day(day: Day) -> Tally {
  proved require day.is_in_order()

  // Each switch has a replayer, and nothing else plays or counts a record.
  claim never uses play except [play_switch]
  claim never uses Played.add_one except [play_switch]
  claim if succeeds { play_switch.calls.size == day.switches.size }
  claim before play_switch(_, script) {
    every cue in script { is_timely(day.records, cue) }
  }

  tallies = with Played = Counter {} { tasks.map(split(day), script => play_switch(day, script)) }
  var total = Tally()
  for tally in tallies {
    for outcome, count in tally { total.get_or_insert(outcome, 0) += count }
  }

  total
}

fn play_switch(day: Day, script: [Cue]) -> Tally {
  // It plays each cue's record once, in order, and only when enough records have been played.
  claim play.calls.size == script.size
  claim before play(_, record) {
    script.get(play.calls.size) is some(cue)
      and day.records.get(cue.position) == record
      and any Played.count() returned count { count >= cue.after }
  }

  // It counts each record once, and only after it has been played.
  claim Played.add_one.calls.size == script.size
  claim before Played.add_one() { Played.add_one.calls.size + 1 == play.calls.size }

  var tally = Tally()
  for cue in script {
    wait_for_turn(cue)
    if play(day, day.records[cue.position]) is some(outcome) { tally.increment(outcome) }
    Played.add_one()
  }

  tally
}

fn wait_for_turn(cue: Cue) {
  claim any Played.count() returned count { count >= cue.after }

  has_turn = count_reached.derive(cue.after).wait_until(forever, () => Played.count() >= cue.after)
  if not has_turn { panic("nothing cancels a replay") }
}

// Returns none for a carry-over or a clearing, which isn't counted among the log's records.
fn play(day: Day, record: Record) -> Outcome? {
  // The record is applied once, to its own call and route, unless its call has no route.
  spec is_routed = day.route(record.call) is not none
  claim admission.set_up.calls.size
    == if is_routed and record.event is :carry_over | :setup { 1 } else { 0 }
  claim admission.hang_up.calls.size == if is_routed and record.event == :hangup { 1 } else { 0 }
  claim admission.clear.calls.size == if is_routed and record.event == :clearing { 1 } else { 0 }
  claim before admission.set_up(call, route) { call == record.call and day.route(call) == route }
  claim before admission.hang_up(call, route) { call == record.call and day.route(call) == route }
  claim before admission.clear(call, route) { call == record.call and day.route(call) == route }

  // Its outcome is what the levels did with it.
  spec is_setup = record.event == :setup
  claim (result is none) == (is_routed and record.event is :carry_over | :clearing)
  claim (result == :hangup_without_setup) == not is_routed
  claim (result == :admitted) == (is_setup and admission.set_up returned some(:admitted))
  claim (result == :rejected)
    == (is_setup and admission.set_up returned some(:trunk_full | :account_full | :both_full))
  claim (result == :repeated_setup) == (is_setup and admission.set_up returned none)
  claim (result == :released) == admission.hang_up returned :released
  claim (result == :early_hangup) == admission.hang_up returned :early
  claim (result == :hangup_of_rejected) == admission.hang_up returned :rejected
  claim (result == :hangup_of_cleared) == admission.hang_up returned :cleared
  claim (result == :duplicate_hangup) == admission.hang_up returned :duplicate

  route = day.route(record.call) else return :hangup_without_setup
  match record.event {
    :setup => {
      verdict = admission.set_up(record.call, route) else return :repeated_setup
      if verdict == :admitted { :admitted } else { :rejected }
    }
    :carry_over => {
      // It's judged like a setup, since no count may exceed its ceiling.
      _ = admission.set_up(record.call, route)
      none
    }
    :clearing => {
      _ = admission.clear(record.call, route)
      none
    }
    :hangup => match admission.hang_up(record.call, route) {
      :released => :released
      :early => :early_hangup
      :rejected => :hangup_of_rejected
      :cleared => :hangup_of_cleared
      :duplicate => :duplicate_hangup
    }
  }
}
