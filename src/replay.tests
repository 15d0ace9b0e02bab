import codec
import cores
import sha256
import sim
import system { FakeDisk }
import ./helpers { ceilings_of, ceilings_with, day_of }
import ./level { Verdict }
import ./time_limits { Settings }

with Fs, Disk, FileInfo, FileControl = FakeDisk.new()

// There are few calls, switches and times, so that generated records often tie and repeat.
// `account` and `trunk` are positions in the ceilings.
table Call | route: Str  | account: Size | trunk: Size {
  a        | "acme,east" | 0             | 1
  b        | "acme,east" | 0             | 1
  c        | "acme,west" | 0             | 2
  d        | "acme,west" | 0             | 2
  e        | "bolt,east" | 3             | 4
}

const level_names = ["acme,", "acme,east", "acme,west", "bolt,", "bolt,east"]

type Small = Int where 0 <= it <= 3

// A setup always names its trunk, and a hangup does unless `is_blank`.
data Entry { second: Small, switch: Small, is_setup: Bool, call: Call, is_blank: Bool = false }
type Entries = List<Entry> where it.size <= 16

fn Entry.row(self) -> Text {
  event = if @is_setup { "setup" } else { "hangup" }
  names = if @is_blank and not @is_setup { "," } else { @call.route }
  "2027-01-06T09:00:0{@second}Z,s{@switch},{event},{@call.name},{names}"
}

fn Call.uses(self, at: Int) -> Bool { at == @account or at == @trunk }

type Short = Int where 1 <= it <= 3
data Cells { longest: Short? = none, lost: Short? = none }

// The options, and the settings in each row of the ceilings.
data Given {
  options: Cells = Cells {},
  rows: [Cells; 5] = [Cells {}; 5],
  carries_over: Bool = false,
}

fn cell(seconds: Short?) -> Text {
  if seconds is some(number) { "{number}" } else { "" }
}

// What a replay leaves at one level.
data Ending { load: Int, peak: Int, verdicts: Map<Text, Verdict>, cleared: Set<Text> }

fn first_time(log: [Entry], call: Call, is_setup: Bool) -> Int? {
  log
    .filter(entry => entry.call == call and entry.is_setup == is_setup)
    .map(entry => Int(entry.second))
    .min()
}

fn is_carried(given: Given, log: [Entry], call: Call) -> Bool {
  given.carries_over
    and first_time(log, call, true) is none
    and log.any(entry => entry.call == call and not entry.is_blank)
}

// A carried call is up before any second of the log.
fn start_time(given: Given, log: [Entry], call: Call) -> Int? {
  if is_carried(given, log, call) { -1 } else { first_time(log, call, true) }
}

// Returns when a call is cleared if it's admitted, or none if it hangs up or the day ends first.
fn clearing_time(given: Given, log: [Entry], call: Call) -> Int? {
  start = try if is_carried(given, log, call) {
    log.map(entry => Int(entry.second)).min()
  } else {
    first_time(log, call, true)
  }

  hangup = first_time(log, call, false)
  sources = [given.rows[call.trunk], given.rows[call.account], given.options]
  longest = sources.filter_map(cells => cells.longest).first()
  lost = sources.filter_map(cells => cells.lost).first()
  for now in start..=(try log.map(entry => Int(entry.second)).max()) {
    if hangup is some(time) and time <= now { return none }
    if longest is some(seconds) and now - start == seconds { return now }
    if hangup is none and lost is some(seconds) and now - start == seconds { return now }
  }

  none
}

fn end_time(given: Given, log: [Entry], call: Call) -> Int? {
  clearing_time(given, log, call) else first_time(log, call, false)
}

// The model has no counts or releases. An admitted call is up until the time of its end.
fn model(ceilings: [Small], given: Given, log: [Entry], order: [Call]) -> List<Ending> {
  var endings = List.filled(5, Ending { load: 0, peak: 0, verdicts: Map(), cleared: Set() })
  var admitted = List<Call>()
  for call in order {
    now = start_time(given, log, call) else panic("only calls that start are ordered")
    up = admitted.filter(other => (end_time(given, log, other) else now + 1) > now)
    account_fits = up.count(other => other.account == call.account) < ceilings[call.account]
    trunk_fits = up.count(other => other.trunk == call.trunk) < ceilings[call.trunk]
    verdict: Verdict = match (account_fits, trunk_fits) {
      (true, true) => :admitted
      (true, false) => :trunk_full
      (false, true) => :account_full
      (false, false) => :both_full
    }

    if verdict == :admitted { admitted.push(call) }
    for at in [call.account, call.trunk] {
      edit ending = endings[at]
      ending.verdicts[call.name] = verdict
      if verdict != :admitted { continue }
      ending.peak = max(ending.peak, up.count(other => other.uses(at)) + 1)
      if end_time(given, log, call) is none { ending.load += 1 }
      if clearing_time(given, log, call) is not none { ending.cleared.add(call.name) }
    }
  }

  endings
}

// Returns every order of these calls that agrees with the times that they start.
fn orders(given: Given, log: [Entry], calls: [Call]) -> List<List<Call>> {
  earliest = calls.filter_map(call => start_time(given, log, call)).min() else return [[]]
  calls.filter(call => start_time(given, log, call) == earliest).flat_map(first => {
    orders(given, log, calls.filter(call => call != first)).map(rest => [first] + rest)
  })
}

// Returns the calls that start, by time and then by the hex form of their ids' digests.
fn fair_order(given: Given, log: [Entry]) -> List<Call> {
  Call.all
    .filter(call => start_time(given, log, call) is not none)
    .sorted_by(call => (start_time(given, log, call) else 0, codec.hex(sha256.sha256(call.name))))
}

// Works out what became of one call's records, from their times and its verdict.
fn model_outcomes(given: Given, log: [Entry], call: Call, verdict: Verdict?) -> List<Outcome> {
  setups = log.count(entry => entry.call == call and entry.is_setup)
  hangups = log.count(entry => entry.call == call and not entry.is_setup)
  start =
    start_time(given, log, call) else return List.filled(hangups, Outcome.hangup_without_setup)
  var outcomes = List<Outcome>()
  if setups > 0 {
    outcomes.grow_by(setups - 1, :repeated_setup)
    outcomes.push(if verdict == :admitted { :admitted } else { :rejected })
  }

  end = first_time(log, call, false) else return outcomes
  outcomes.grow_by(hangups - 1, :duplicate_hangup)
  outcomes.push(
    if end <= start {
      :early_hangup
    } else if verdict == :admitted {
      if clearing_time(given, log, call) is none { :released } else { :hangup_of_cleared }
    } else {
      :hangup_of_rejected
    }
  )
  outcomes
}

fn snapshots() -> List<Level> {
  atomic Levels { List.filled_by(5, at => Levels.snapshot(at)) }
}

// Each ceiling holds, and each call that's up is counted exactly once at each of its two levels.
fn counts_are_right(day: Day, ceilings: [Small]) -> Bool {
  levels = snapshots()
  up = Call.all.filter(call => levels[call.trunk].calls.any((id, state) => {
    day.call_name(id) == call.name and state.is_up()
  }))

  for at, level in levels {
    if level.load != up.count(call => call.uses(at)) or level.load > ceilings[at] { return false }
  }

  true
}

fn ending_of(level: Level, day: Day) -> Ending {
  var verdicts = Map<Text, Verdict>(), cleared = Set<Text>()
  for id, state in level.calls {
    if state.verdict is some(verdict) { verdicts[day.call_name(id)] = verdict }
    if state.was_cleared { cleared.add(day.call_name(id)) }
  }

  Ending { load: level.load, peak: level.peak, verdicts, cleared }
}

// Plays the setups of each instant at once, and likewise its hangups and its clearings. Each switch
// gets a core, so that a simulation can change switches between any two operations.
fn race_ties(day: Day) -> Tally {
  var tally = Tally()
  for tied in day.records.chunks_by(record => (record.time, record.event)) {
    scripts = tied.group_by(record => record.switch).values()
    for outcomes in cores.map(scripts, script => script.filter_map(record => play(day, record))) {
      for outcome in outcomes { tally.increment(outcome) }
    }
  }

  tally
}

type Ties = replayed | raced

fn check_replay(ceilings: [Small], log: [Entry], ties: Ties, given: Given = Given {}) {
  ceiling_rows = List.filled_by(5, at => {
    "{level_names[at]},{ceilings[at]},{cell(given.rows[at].longest)},{cell(given.rows[at].lost)}"
  })

  options = Settings { longest: given.options.longest, lost: given.options.lost }
  log_rows = log.map(entry => entry.row())
  day = day_of(ceilings_with(options, ceiling_rows), log_rows, given.carries_over)
  with Levels = ceilings.map(ceiling => LockedLevel.new(Level.new(ceiling))) {
    tally = always(
      () => counts_are_right(day, ceilings),
      () => {
        simulate(only: [], () => if ties == :raced { race_ties(day) } else { play_day(day) })
      },
    )

    endings = snapshots().map(level => ending_of(level, day))
    allowed = if ties == :raced { orders(given, log, Call.all) } else { [fair_order(given, log)] }
    expect allowed.any(order => model(ceilings, given, log, order) == endings)

    // Each record has one outcome, and each admitted call hung up, was cleared or is still up.
    expect tally.values().sum() == log.size
    still_up = endings[0].load + endings[3].load
    cleared = endings[0].cleared.size + endings[3].cleared.size
    admitted = Call.all.filter(call => endings[call.trunk].verdicts.get(call.name) == :admitted)
    ended_early = admitted.count(
      call => (first_time(log, call, false) else 9) <= (start_time(given, log, call) else 0)
    )
    expect (tally.get(:admitted) else 0) + admitted.count(call => is_carried(given, log, call))
      == (tally.get(:released) else 0) + ended_early + cleared + still_up

    outcomes = Call.all.flat_map(call => {
      model_outcomes(given, log, call, endings[call.trunk].verdicts.get(call.name))
    })

    expect Outcome.all.map(outcome => tally.get(outcome) else 0)
      == Outcome.all.map(outcome => outcomes.count(other => other == outcome))
  }
}

test "any day matches the model, which ignores switches and the order of rows" (
  ceilings: [Small; 5],
  log: Entries,
) {
  check_replay(ceilings, log, :replayed)
}

test "if its ties race, any day matches the model in some order of them" (
  ceilings: [Small; 5],
  log: Entries,
) {
  check_replay(ceilings, log, :raced)
}

test "with any settings, any day matches the model, whether or not its ties race" (
  ceilings: [Small; 5],
  given: Given,
  log: Entries,
  ties: Ties,
) {
  check_replay(ceilings, log, ties, given)
}

test "with calls carried over, any day matches the model" (
  ceilings: [Small; 5],
  log: Entries,
  ties: Ties,
) {
  check_replay(ceilings, log, ties, Given { carries_over: true })
}

test "carried calls that fill a level, run too long or whose hangups race match the model" {
  check_replay(
    [each(0..=3), each(0..=2), 2, 1, 1],
    [
      Entry { second: 1, switch: 0, is_setup: false, call: :a, is_blank: true },
      Entry { second: 1, switch: 1, is_setup: false, call: :a },
      Entry { second: 1, switch: 2, is_setup: true, call: :d },
      Entry { second: 2, switch: 2, is_setup: false, call: :b },
      Entry { second: 3, switch: 3, is_setup: false, call: :c },
      Entry { second: 3, switch: 0, is_setup: false, call: :e, is_blank: true },
    ],
    :replayed,
    Given { options: Cells { longest: each(1, 3) }, carries_over: true },
  )
}

test "clearings that tie with hangups, setups and the day's end match the model" {
  check_replay(
    [2, 1, 2, 1, 1],
    [
      Entry { second: 0, switch: 0, is_setup: true, call: :a },
      Entry { second: 0, switch: 1, is_setup: true, call: :c },
      Entry { second: 0, switch: 2, is_setup: true, call: :e },
      Entry { second: 1, switch: 3, is_setup: true, call: :a },
      Entry { second: 2, switch: 3, is_setup: false, call: :e },
      Entry { second: 2, switch: 2, is_setup: true, call: :b },
      Entry { second: 2, switch: 3, is_setup: true, call: :d },
      Entry { second: 3, switch: 1, is_setup: false, call: :a },
      Entry { second: 3, switch: 2, is_setup: false, call: :a },
    ],
    each(Ties.all),
    Given { options: Cells { longest: 2, lost: each(1, 3) } },
  )
}

test "switches that race in a busy day match the model" {
  check_replay(
    [2, 1, 2, 1, 1],
    [
      Entry { second: 0, switch: 3, is_setup: false, call: :d },
      Entry { second: 1, switch: 0, is_setup: true, call: :a },
      Entry { second: 1, switch: 1, is_setup: true, call: :b },
      Entry { second: 1, switch: 2, is_setup: true, call: :c },
      Entry { second: 1, switch: 3, is_setup: true, call: :a },
      Entry { second: 2, switch: 0, is_setup: true, call: :d },
      Entry { second: 2, switch: 1, is_setup: false, call: :a },
      Entry { second: 2, switch: 2, is_setup: false, call: :a },
      Entry { second: 3, switch: 2, is_setup: false, call: :b },
      Entry { second: 3, switch: 1, is_setup: true, call: :e },
    ],
    each(Ties.all),
  )
}

test "switches whose setups tie share the last places" {
  proposal = ceilings_of(["acme,,10", "acme,t0,10", "acme,t1,10"])
  log = List.filled_by(20, n => "2027-01-06T09:00:00Z,s{n / 10},setup,{n},acme,t{n / 10}")
  expect run(day_of(proposal, log), proposal).levels.map(level => level.load) == [10, 5, 5]
}

test "setups that tie go by digest, whichever switch played the record before" {
  (previous, places) = (each(0..4), each(1..7))
  proposal = ceilings_of(["acme,,{places}", "acme,t0,9", "acme,t1,9", "acme,t2,9"])
  var log = List.filled_by(9, n => "2027-01-06T09:00:00Z,s{n / 3},setup,{n},acme,t{n / 3}")
  log.push("2027-01-06T08:00:00Z,s{previous},hangup,yesterday,,")
  loads = run(day_of(proposal, log), proposal).levels.map(level => level.load)
  by_digest = [8, 4, 3, 0, 1, 7, 2, 6, 5]
  expect loads[0] == places
  expect loads[1..] == [0, 1, 2].map(trunk => by_digest[..places].count(n => n / 3 == trunk))
}
