// Makes inputs from rows of CSV. A test that calls these needs a disk, from `scenarios` or a
// FakeDisk.
import io
import ./ceilings { Ceilings }
import ./day { Day }
import ./time_limits { Settings }

pub fn reader_of(text: Str) -> io.Reader {
  io.save("input", text)
  io.reader("input")
}

pub fn ceilings_of(rows: [Text]) -> Ceilings {
  ceilings.read(reader_of("account,trunk,ceiling\n{rows.join("\n")}"), Settings {})
}

// Each row ends with its cells for longest and lost.
pub fn ceilings_with(options: Settings, rows: [Text]) -> Ceilings {
  ceilings.read(reader_of("account,trunk,ceiling,longest,lost\n{rows.join("\n")}"), options)
}

pub fn day_of(proposal: Ceilings, rows: [Text], carries_over: Bool = false) -> Day {
  input = reader_of("time,switch,event,call,account,trunk\n{rows.join("\n")}")
  day.read(input, proposal, carries_over)
}

// The account acme has the trunks east and west.
pub fn acme_day(log: [Text], carries_over: Bool = false) -> Day {
  day_of(ceilings_of(["acme,,2", "acme,east,1", "acme,west,1"]), log, carries_over)
}
