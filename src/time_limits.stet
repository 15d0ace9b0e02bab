// The two settings that limit how long a call stays up.

pub type Seconds = Int where 1 <= it <= 604_800

// What the options, an account or a trunk gives for each setting.
pub data Settings { longest: Seconds? = none, lost: Seconds? = none }

pub fn Settings.is_blank(self) -> Bool { @longest is none and @lost is none }

// Returns how long a call may stay up, if it has a limit. `has_hangup` is about the whole log.
pub fn limit(trunk: Settings, account: Settings, options: Settings, has_hangup: Bool) -> Seconds? {
  // Each setting comes from the first of these that gives it, and the shorter one is the limit.
  spec first_longest = [trunk, account, options].filter_map(each => each.longest).first()
  spec first_lost = [trunk, account, options].filter_map(each => each.lost).first()
  claim (result is none) == (first_longest is none and (has_hangup or first_lost is none))
  claim result == first_longest or (not has_hangup and result == first_lost)
  claim if result is some(seconds) and first_longest is some(longest) { seconds <= longest }
  claim if result is some(seconds) and first_lost is some(lost) { has_hangup or seconds <= lost }

  longest = trunk.longest else account.longest else options.longest
  if has_hangup { return longest }
  lost = trunk.lost else account.lost else options.lost else return longest
  min(lost, longest else lost)
}
