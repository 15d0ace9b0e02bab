// One account or one trunk: its ceiling, its count of calls, and what it has seen of each call.

pub type Ceiling = Int where it >= 0
pub type CallId = Int

// What a setup's trunk and account decide between them.
pub type Verdict = admitted | trunk_full | account_full | both_full

pub type HangupOutcome =
  | released
  | early     // No setup has come yet.
  | rejected  // The call was rejected, so there's nothing to release.
  | cleared   // The call was cleared, which released it.
  | duplicate

// A call's setup and hangup may come in either order, and only the first of each counts.
pub data CallState {
  verdict: Verdict? = none,
  has_hung_up: Bool = false,
  was_cleared: Bool = false,
} where not was_cleared or verdict == :admitted

pub fn CallState.is_up(self) -> Bool {
  claim result == (@verdict == :admitted and not @has_hung_up and not @was_cleared)

  @verdict is some(:admitted) and not @has_hung_up and not @was_cleared
}

pub type Level {
  pub readonly ceiling: Ceiling,
  pub readonly load: Int = 0,
  pub readonly peak: Int = 0,
  pub readonly calls: Map<CallId, CallState> = Map(),
}
  // The count has never been above the ceiling.
  claim 0 <= @load <= @peak <= @ceiling

  // The count is the number of calls that are up, so none is counted or released twice.
  claim @load == @calls.values().count(call => call.is_up())

pub fn Level.new(ceiling: Ceiling) -> Level {
  claim result.ceiling == ceiling and result.peak == 0 and result.calls.is_empty()

  Level { ceiling }
}

pub fn Level.state(self, call: CallId) -> CallState { @calls.get(call) else CallState {} }

pub fn Level.is_full(self) -> Bool {
  claim result == (@load == @ceiling)

  @load >= @ceiling
}

// Records a setup, and counts the call if it's admitted. Returns false if the setup is a repeat.
pub fn Level.set_up(edit self, call: CallId, verdict: Verdict) -> Bool {
  require verdict != :admitted or @load < @ceiling
  spec earlier = old @state(call)
  claim result == (earlier.verdict is none)
  claim @state(call) == if result { CallState { ..earlier, verdict } } else { earlier }
  claim every other: CallId { other == call or @state(other) == (old self).state(other) }
  claim @ceiling == old @ceiling

  // A rejected or repeated setup changes no count. An admitted call whose hangup came early is up
  // for an instant, which only the peak shows.
  claim if result and verdict == :admitted {
    @peak == max(old @peak, old @load + 1)
      and @load == old @load + if earlier.has_hung_up { 0 } else { 1 }
  } else {
    @peak == old @peak and @load == old @load
  }

  edit state = @calls.get_or_insert(call, CallState {})
  if state.verdict is not none { return false }
  state.verdict = verdict
  if verdict == :admitted {
    @peak = max(@peak, @load + 1)
    if not state.has_hung_up { @load += 1 }
  }

  true
}

// Records a hangup, and releases the call if it's up.
pub fn Level.hang_up(edit self, call: CallId) -> HangupOutcome {
  spec earlier = old @state(call)
  claim (result == :released) == earlier.is_up()
  claim (result == :duplicate) == earlier.has_hung_up
  claim (result == :cleared) == (earlier.was_cleared and not earlier.has_hung_up)
  claim (result == :early) == (earlier == CallState {})
  claim @state(call) == CallState { ..earlier, has_hung_up: true }
  claim every other: CallId { other == call or @state(other) == (old self).state(other) }
  claim @load == old @load - if result == :released { 1 } else { 0 }
  claim @ceiling == old @ceiling and @peak == old @peak

  edit state = @calls.get_or_insert(call, CallState {})
  if state.has_hung_up { return :duplicate }
  state.has_hung_up = true
  verdict = state.verdict else return :early
  if verdict != :admitted { return :rejected }
  if state.was_cleared { return :cleared }
  @load -= 1
  :released
}

// Releases a call that has reached its limit. Returns false, and changes nothing, if it isn't up.
pub fn Level.clear(edit self, call: CallId) -> Bool {
  spec earlier = old @state(call)
  claim result == earlier.is_up()
  claim @state(call) == if result { CallState { ..earlier, was_cleared: true } } else { earlier }
  claim every other: CallId { other == call or @state(other) == (old self).state(other) }
  claim @load == old @load - if result { 1 } else { 0 }
  claim @ceiling == old @ceiling and @peak == old @peak

  edit state = @calls.get(call) else return false
  if not state.is_up() { return false }
  state.was_cleared = true
  @load -= 1
  true
}
