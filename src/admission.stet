// Admits and releases calls at their trunk and their account together, for any number of callers.
import ./level { CallId, HangupOutcome, Level, Verdict }

// The positions of a call's account and trunk in the list of levels.
pub data Route { account: Size, trunk: Size } where account != trunk

// The provider is a list with an element for each account and each trunk, and `at` picks one.
pub port Levels {
  is_full(at: Int) readonly -> Bool
  set_up(at: Int, call: CallId, verdict: Verdict) -> Bool
  hang_up(at: Int, call: CallId) -> HangupOutcome
  clear(at: Int, call: CallId) -> Bool
  snapshot(at: Int) readonly -> Level
}

pub locked type LockedLevel { level: Level }

pub fn LockedLevel.new(take level: Level) -> LockedLevel { LockedLevel { level } }

// These claims say that each operation does just what the level's own method does.
pub LockedLevel is Levels {
  fn is_full(self, _at: Int) -> Bool {
    claim result == (@level.load == @level.ceiling)

    @level.is_full()
  }

  fn set_up(edit self, _at: Int, call: CallId, verdict: Verdict) -> Bool {
    claim Level.set_up.calls.size == 1 and Level.hang_up never called and Level.clear never called
    claim every Level.set_up(level, id, given) returned is_new {
      identical(level, @level) and id == call and given == verdict and is_new == result
    }

    @level.set_up(call, verdict)
  }

  fn hang_up(edit self, _at: Int, call: CallId) -> HangupOutcome {
    claim Level.hang_up.calls.size == 1 and Level.set_up never called and Level.clear never called
    claim every Level.hang_up(level, id) returned outcome {
      identical(level, @level) and id == call and outcome == result
    }

    @level.hang_up(call)
  }

  fn clear(edit self, _at: Int, call: CallId) -> Bool {
    claim Level.clear.calls.size == 1 and Level.set_up never called and Level.hang_up never called
    claim every Level.clear(level, id) returned was_up {
      identical(level, @level) and id == call and was_up == result
    }

    @level.clear(call)
  }

  fn snapshot(self, _at: Int) -> Level {
    claim identical(result, @level)

    @level
  }
}

table judge(is_account_full: Bool, is_trunk_full: Bool) -> Verdict {
  false | false => :admitted
  false | true  => :trunk_full
  true  | false => :account_full
  true  | true  => :both_full
}

// Admits or rejects a call. Returns none, and changes nothing, if the setup is a repeat.
pub fn set_up(call: CallId, route: Route) -> Verdict? {
  // A call is admitted if both levels had room, and only then.
  claim before Levels.set_up(_, _, verdict) {
    (verdict == :admitted)
      == (Levels.is_full(route.account) returned false
        and Levels.is_full(route.trunk) returned false)
  }

  // A rejection names just the levels that were full.
  claim before Levels.set_up(_, _, verdict) {
    (verdict is :account_full | :both_full) == Levels.is_full(route.account) returned true
      and (verdict is :trunk_full | :both_full) == Levels.is_full(route.trunk) returned true
  }

  // The result is the verdict that both levels recorded, or none if both saw a repeat.
  claim every Levels.set_up(_, _, verdict) returned is_new {
    if is_new { result == verdict } else { result is none }
  }

  // The account and the trunk each get the same verdict on this call, and no other level gets any.
  claim Levels.set_up.calls.map(each => each.args.at) == [Int(route.account), Int(route.trunk)]
  claim Levels.set_up.calls.all(each => each.args.call == call)
  claim Levels.set_up.calls[0].args.verdict == Levels.set_up.calls[1].args.verdict
  claim Levels.hang_up never called and Levels.clear never called

  atomic Levels[route.account, route.trunk] {
    verdict = judge(Levels.is_full(route.account), Levels.is_full(route.trunk))
    is_new = Levels.set_up(route.account, call, verdict)
    if Levels.set_up(route.trunk, call, verdict) != is_new { panic("a call has only one route") }
    if is_new { verdict } else { none }
  }
}

// Releases a call if it's up.
pub fn hang_up(call: CallId, route: Route) -> HangupOutcome {
  // The account and the trunk each get this call's hangup once, and no other level does.
  claim Levels.hang_up.calls.map(each => each.args.at) == [Int(route.account), Int(route.trunk)]
  claim Levels.hang_up.calls.all(each => each.args.call == call)
  claim Levels.set_up never called and Levels.clear never called

  // The result is what the hangup did at both levels.
  claim every Levels.hang_up(_, _) returned outcome { result == outcome }

  atomic Levels[route.account, route.trunk] {
    outcome = Levels.hang_up(route.account, call)
    if Levels.hang_up(route.trunk, call) != outcome { panic("a call has only one route") }
    outcome
  }
}

// Releases a call that has reached its limit. Returns false, and changes nothing, if it isn't up.
pub fn clear(call: CallId, route: Route) -> Bool {
  // The account and the trunk each get this call's clearing once, and no other level does.
  claim Levels.clear.calls.map(each => each.args.at) == [Int(route.account), Int(route.trunk)]
  claim Levels.clear.calls.all(each => each.args.call == call)
  claim Levels.set_up never called and Levels.hang_up never called

  // The call was cleared at both levels or at neither.
  claim every Levels.clear(_, _) returned was_up { result == was_up }

  atomic Levels[route.account, route.trunk] {
    was_up = Levels.clear(route.account, call)
    if Levels.clear(route.trunk, call) != was_up { panic("a call has only one route") }
    was_up
  }
}
