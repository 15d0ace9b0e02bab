// The proposed ceilings, and the settings that go with them.
import csv
import io
import ./admission { Route }
import ./level { Ceiling }
import ./names { quoted }
import ./rows { Invalid }
import ./time_limits { Seconds, Settings }

pub type Name = Text where not it.is_empty(), "can't be blank"

// A row of the file. The trunk is blank in an account's own row.
pub data Limit { account: Name, trunk: Text, ceiling: Ceiling, longest: Seconds?, lost: Seconds? }

Limit is csv.Csv

fn Limit.names(self) -> (Str, Str) { (@account, @trunk) }

fn Limit.settings(self) -> Settings { Settings { longest: @longest, lost: @lost } }

fn Limit.title(self) -> Text {
  if @trunk.is_empty() { "account {quoted(@account)}" } else { trunk_title(@account, @trunk) }
}

pub fn trunk_title(account: Str, trunk: Str) -> Text {
  "trunk {quoted(trunk)} of account {quoted(account)}"
}

pub type Ceilings {
  // These are sorted by name, so each account comes just before its trunks.
  pub readonly limits: List<Limit>,
  routes: Map<(Text, Text), Route>,
  pub readonly options: Settings,
}
  claim not @limits.is_empty()

  // No account or trunk is there twice, so all of an account's trunks share one count.
  claim every later in 0..@limits.size {
    every earlier in 0..later { @limits[earlier].names() < @limits[later].names() }
  }

  // Every trunk has a route, and each route leads to its own trunk and to the account that owns it.
  claim every limit in @limits {
    limit.trunk.is_empty() or @routes.has((limit.account, limit.trunk))
  }

  claim every names, route in @routes { leads_to(@limits, route, names.0, names.1) }

pub spec fn leads_to(limits: [Limit], route: Route, account: Str, trunk: Str) -> Bool {
  route.account < limits.size
    and route.trunk < limits.size
    and trunk != ""
    and limits[route.account].account == account
    and limits[route.account].trunk == ""
    and limits[route.trunk].account == account
    and limits[route.trunk].trunk == trunk
}

// Returns the positions in `limits` of a trunk and its account, if it has a ceiling.
pub fn Ceilings.route(self, take account: Text, take trunk: Text) -> Route? {
  claim if result is some(route) { leads_to(@limits, route, account, trunk) }
  claim (result is not none)
    == (trunk != "" and @limits.any(limit => limit.account == account and limit.trunk == trunk))

  @routes.get((account, trunk))
}

// True if an option or any cell gives a setting.
pub fn Ceilings.has_settings(self) -> Bool {
  not @options.is_blank() or @limits.any(limit => not limit.settings().is_blank())
}

// Returns how long a call on this route may stay up, if it has a limit.
pub fn Ceilings.time_limit(self, route: Route, has_hangup: Bool) -> Seconds? {
  trunk = @limits[route.trunk].settings()
  account = @limits[route.account].settings()
  time_limits.limit(trunk, account, @options, has_hangup)
}

pub fn read(take input: io.Reader, options: Settings) -> Ceilings {
  // There's one ceiling for each row that was read.
  claim if succeeds { result.limits.size == rows.decode<Limit>.calls.size }

  var found = List<(Limit, Int)>()
  rows.for_each<Limit>(input, ["longest", "lost"], (limit, line) => found.push((limit, line)))
  Ceilings.of(found, options)
}

// Takes each row of the file with the number of its line.
fn Ceilings.of(take found: List<(Limit, Int)>, options: Settings) -> Ceilings {
  // No ceiling is lost or changed.
  claim if succeeds {
    is_permutation(result.limits, (old found).map(((limit, _)) => limit))
  }

  if found.is_empty() { fail Invalid { line: 1, message: "there are no ceilings" } }
  found.sort_by(((limit, _)) => limit.names())

  var routes = Map<(Text, Text), Route>(), latest_account: Size? = none
  for at, (limit, line) in found {
    invariant if latest_account is some(account) { account < at and found[account].0.trunk == "" }

    if at > 0 and found[at - 1].0.names() == limit.names() {
      message = "{limit.title()} already has a ceiling, on line {found[at - 1].1}"
      fail Invalid { line, message }
    }

    if limit.trunk.is_empty() {
      latest_account = at
    } else if latest_account is some(account) and found[account].0.account == limit.account {
      routes[(limit.account, limit.trunk)] = Route { account, trunk: at }
    } else {
      message = "account {quoted(limit.account)} needs a ceiling too, in a row with a blank trunk"
      fail Invalid { line, message }
    }
  }

  Ceilings { limits: found.map(((limit, _)) => limit), routes, options }
}
