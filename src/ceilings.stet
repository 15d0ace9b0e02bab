// The proposed ceilings.
import csv
import io
import ./admission { Route }
import ./level { Ceiling }
import ./rows { Invalid }

pub type Name = Text where not it.is_empty(), "can't be blank"

// A row of the file. The trunk is blank in an account's own row.
pub data Limit { account: Name, trunk: Text, ceiling: Ceiling }

Limit is csv.Csv

fn Limit.names(self) -> (Str, Str) { (@account, @trunk) }

fn Limit.title(self) -> Text {
  if @trunk.is_empty() { "account \"{@account}\"" } else { trunk_title(@account, @trunk) }
}

pub fn trunk_title(account: Str, trunk: Str) -> Text {
  "trunk \"{trunk}\" of account \"{account}\""
}

pub type Ceilings {
  // These are sorted by name, so each account comes just before its trunks.
  pub readonly limits: List<Limit>,
  routes: Map<(Text, Text), Route>,
}
  claim not @limits.is_empty()

// Returns the positions in `limits` of a trunk and its account, if it has a ceiling.
pub fn Ceilings.route(self, take account: Text, take trunk: Text) -> Route? {
  @routes.get((account, trunk))
}

pub fn read(take input: io.Reader) -> Ceilings {
  var found = List<(Limit, Int)>()
  rows.for_each<Limit>(input, (limit, line) => found.push((limit, line)))
  if found.is_empty() { fail Invalid { line: 1, message: "there are no ceilings" } }
  found.sort_by(((limit, _)) => limit.names())

  var routes = Map<(Text, Text), Route>(), latest_account: Size? = none
  for at, (limit, line) in found {
    if at > 0 and found[at - 1].0.names() == limit.names() {
      message = "{limit.title()} already has a ceiling, on line {found[at - 1].1}"
      fail Invalid { line, message }
    }

    if limit.trunk.is_empty() {
      latest_account = at
    } else if latest_account is some(account) and found[account].0.account == limit.account {
      routes[(limit.account, limit.trunk)] = Route { account, trunk: at }
    } else {
      message = "account \"{limit.account}\" needs a ceiling too, in a row with a blank trunk"
      fail Invalid { line, message }
    }
  }

  Ceilings { limits: found.map(((limit, _)) => limit), routes }
}
