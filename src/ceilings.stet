// The proposed ceilings, and the settings that go with them.
import csv
import io
import ./admission { Route }
import ./level { Ceiling }
import ./names { quoted }
import ./rows { Invalid }
import ./time_limits { Seconds, Settings }

pub type Name = Text where not it.is_empty(), "can't be blank"

// A row of the file. The trunk is blank in an account's own row.
pub data CeilingRow {
  account: Name,
  trunk: Text,
  ceiling: Ceiling,
  longest: Seconds?,
  lost: Seconds?,
}

CeilingRow is csv.Csv

fn CeilingRow.names(self) -> (Str, Str) { (@account, @trunk) }

fn CeilingRow.settings(self) -> Settings { Settings { longest: @longest, lost: @lost } }

fn CeilingRow.title(self) -> Text {
  if @trunk.is_empty() { "account {quoted(@account)}" } else { trunk_title(@account, @trunk) }
}

pub fn trunk_title(account: Str, trunk: Str) -> Text {
  "trunk {quoted(trunk)} of account {quoted(account)}"
}

pub type Ceilings {
  // These are sorted by name, so each account comes just before its trunks.
  pub readonly rows: List<CeilingRow>,
  routes: Map<(Text, Text), Route>,
  pub readonly options: Settings,
}
  claim not @rows.is_empty()

  // No account or trunk is there twice, so all of an account's trunks share one count.
  claim every later in 0..@rows.size {
    every earlier in 0..later { @rows[earlier].names() < @rows[later].names() }
  }

  // Every trunk has a route, and each route leads to its own trunk and to the account that owns it.
  claim every row in @rows {
    row.trunk.is_empty() or @routes.has((row.account, row.trunk))
  }

  claim every names, route in @routes { leads_to(@rows, route, names.0, names.1) }

pub spec fn leads_to(ceiling_rows: [CeilingRow], route: Route, account: Str, trunk: Str) -> Bool {
  route.account < ceiling_rows.size
    and route.trunk < ceiling_rows.size
    and trunk != ""
    and ceiling_rows[route.account].account == account
    and ceiling_rows[route.account].trunk == ""
    and ceiling_rows[route.trunk].account == account
    and ceiling_rows[route.trunk].trunk == trunk
}

// Returns the positions in `rows` of a trunk and its account, if it has a ceiling.
pub fn Ceilings.route(self, take account: Text, take trunk: Text) -> Route? {
  claim if result is some(route) { leads_to(@rows, route, account, trunk) }
  claim (result is not none)
    == (trunk != "" and @rows.any(row => row.account == account and row.trunk == trunk))

  @routes.get((account, trunk))
}

// True if an option or any cell gives a setting.
pub fn Ceilings.has_settings(self) -> Bool {
  not @options.is_blank() or @rows.any(row => not row.settings().is_blank())
}

// Returns how long a call on this route may stay up, if it has a limit.
pub fn Ceilings.time_limit(self, route: Route, has_hangup: Bool) -> Seconds? {
  trunk = @rows[route.trunk].settings()
  account = @rows[route.account].settings()
  time_limits.limit(trunk, account, @options, has_hangup)
}

pub fn read(take input: io.Reader, options: Settings) -> Ceilings {
  // There's one ceiling for each row that was read.
  claim if succeeds { result.rows.size == rows.decode<CeilingRow>.calls.size }

  var found = List<(CeilingRow, Int)>()
  rows.for_each<CeilingRow>(input, ["longest", "lost"], (row, line) => found.push((row, line)))
  Ceilings.of(found, options)
}

// Takes each row of the file with the number of its line.
fn Ceilings.of(take found: List<(CeilingRow, Int)>, options: Settings) -> Ceilings {
  // No ceiling is lost or changed.
  claim if succeeds {
    is_permutation(result.rows, (old found).map(((row, _)) => row))
  }

  if found.is_empty() { fail Invalid { line: 1, message: "there are no ceilings" } }
  found.sort_by(((row, _)) => row.names())

  var routes = Map<(Text, Text), Route>(), latest_account: Size? = none
  for at, (row, line) in found {
    invariant if latest_account is some(account) { account < at and found[account].0.trunk == "" }

    if at > 0 and found[at - 1].0.names() == row.names() {
      message = "{row.title()} already has a ceiling, on line {found[at - 1].1}"
      fail Invalid { line, message }
    }

    if row.trunk.is_empty() {
      latest_account = at
    } else if latest_account is some(account) and found[account].0.account == row.account {
      routes[(row.account, row.trunk)] = Route { account, trunk: at }
    } else {
      message = "account {quoted(row.account)} needs a ceiling too, in a row with a blank trunk"
      fail Invalid { line, message }
    }
  }

  Ceilings { rows: found.map(((row, _)) => row), routes, options }
}
