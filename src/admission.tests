import concurrency_check
import cores
import sim

// One account with room for two calls, and two trunks with room for one and two.
const ceilings = [2, 1, 2]
const account = 0

with Levels = List.filled_by(3, at => LockedLevel.new(Level.new(ceilings[at])))

table Call | trunk: Size {
  a        | 1
  b        | 1
  c        | 2
  d        | 2
}

type Step = set_up(Call) | hang_up(Call) | clear(Call)
type Steps = List<Step> where it.size <= 5
type Answer = setup(Verdict?) | hangup(HangupOutcome) | clearing(Bool)

fn play(step: Step) -> Answer {
  match step {
    :set_up(call) => :setup(set_up(Int(call), Route { account, trunk: call.trunk }))
    :hang_up(call) => :hangup(hang_up(Int(call), Route { account, trunk: call.trunk }))
    :clear(call) => :clearing(clear(Int(call), Route { account, trunk: call.trunk }))
  }
}

fn loads() -> List<Int> { List.filled_by(3, at => Levels.snapshot(at).load) }

test "a setup that's rejected at either level leaves both counts unchanged" {
  expect play(:set_up(:a)) == :setup(:admitted) and loads() == [1, 1, 0]
  expect play(:set_up(:b)) == :setup(:trunk_full) and loads() == [1, 1, 0]
  expect play(:set_up(:c)) == :setup(:admitted) and loads() == [2, 1, 1]
  expect play(:set_up(:d)) == :setup(:account_full) and loads() == [2, 1, 1]
  expect play(:hang_up(:d)) == :hangup(:rejected) and loads() == [2, 1, 1]
  expect play(:hang_up(:a)) == :hangup(:released) and loads() == [1, 0, 1]
}

// The rules in SPEC.md and NOTES.md, one step at a time, with no counts.
data Model {
  seen: Set<Call> = Set(),
  up: Set<Call> = Set(),
  hung_up: Set<Call> = Set(),
  cleared: Set<Call> = Set(),
}

fn Model.play(edit self, step: Step) -> Answer {
  match step {
    :set_up(call) => {
      if @seen.has(call) { return :setup(none) }
      @seen.add(call)
      trunk_fits = @up.count(other => other.trunk == call.trunk) < ceilings[call.trunk]
      account_fits = @up.size < ceilings[account]
      if not trunk_fits {
        return :setup(if account_fits { :trunk_full } else { :both_full })
      }

      if not account_fits { return :setup(:account_full) }
      if not @hung_up.has(call) { @up.add(call) }
      :setup(:admitted)
    }
    :hang_up(call) => {
      if @hung_up.has(call) { return :hangup(:duplicate) }
      @hung_up.add(call)
      if not @seen.has(call) { return :hangup(:early) }
      if @cleared.has(call) { return :hangup(:cleared) }
      if not @up.has(call) { return :hangup(:rejected) }
      @up.swap_remove(call)
      :hangup(:released)
    }
    :clear(call) => {
      if not @up.has(call) { return :clearing(false) }
      @up.swap_remove(call)
      @cleared.add(call)
      :clearing(true)
    }
  }
}

// Both ceilings hold, and each call that's up is counted exactly once at each of its two levels.
fn counts_are_right() -> Bool {
  levels = atomic Levels { List.filled_by(3, at => Levels.snapshot(at)) }
  up = Call.all.filter(call => levels[account].state(Int(call)).is_up())
  levels[account].load == up.size and up.size <= ceilings[account] and [1, 2].all(trunk => {
    load = levels[trunk].load
    load == up.count(call => call.trunk == trunk) and load <= ceilings[trunk]
  })
}

// Each caller gets a core, so that a simulation can switch callers between any two operations.
// The steps in `before` are played first, alone.
fn check_race(callers: [List<Step>], before: [Step] = []) {
  var start = Model {}
  for step in before { expect play(step) == start.play(step) }

  calls = concurrency_check.merge(always(counts_are_right, () => simulate(only: [], () => {
    cores.map(callers, steps => {
      steps.map(step => concurrency_check.call(step, concurrency_check.Timing {}, play))
    })
  })))

  expect calls.all(call => call.result is not none)
  expect concurrency_check.find_violation(start, calls, (model, call) => {
    call.result == model.play(call.request)
  }) is none
}

test "setups that race for the last places match some sequential order" {
  check_race([[:set_up(:a), :set_up(:d)], [:set_up(:b)], [:set_up(:c)]])
  expect loads()[account] == 2
}

test "hangups that race with each other and with their setup release it once" {
  check_race([[:set_up(:a), :set_up(:c)], [:hang_up(:a)], [:hang_up(:a)]])
  expect loads() == [1, 0, 1]
}

test "a clearing that races its call's hangups releases it once" {
  check_race([[:clear(:a)], [:hang_up(:a)], [:hang_up(:a)]], before: [:set_up(:a), :set_up(:c)])
  expect loads() == [1, 0, 1]
}

test "a clearing that races its call's hangups and other calls' setups frees just one place" {
  check_race([[:clear(:a)], [:hang_up(:a), :hang_up(:a)], [:set_up(:b)], [:set_up(:d)]], before: [
    :set_up(:a),
    :set_up(:c),
  ])
  expect loads() is [1, 0, 1] | [2, 1, 1] | [2, 0, 2]
}

test "any concurrent setups, hangups and clearings match some sequential order" (
  first: Steps,
  second: Steps,
  third: Steps,
) {
  check_race([first, second, third])
}
