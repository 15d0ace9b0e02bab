// Reads a CSV file that has a header, one row at a time.
import csv
import io
import streams
import system
import unicode
import ./names { quoted }

pub data Invalid { line: Int, message: Text }

// Passes each row to `handle`, with the number of its line. The header may leave out the
// `optional` columns, whose names are in lower case.
pub fn for_each<T: csv.Csv + Owned>(
  take input: io.Reader,
  optional: [Str],
  handle: fn(take T, Int) fails Invalid,
) {
  // No line is read as part of an earlier line's row.
  claim before csv.LineReader.add_line(current, _) { not current.is_mid_row() }

  // Extra columns may share a name. `check_header` refuses a repeat of one that's used.
  header_rules = csv.HeaderRules { duplicate_names: :first }
  var reader = csv.named_line_reader_with(csv.Options { header_rules })
  reader.max_row_bytes = system.no_limit
  var has_header = false

  var lines = streams.LineReader.new(system.no_limit)
  while next_line(edit lines, edit input) {
    match reader.add_line(lines.line_with_ending()) {
      :row => handle(decode<T>(reader, optional), reader.line)
      :invalid(kind) => fail Invalid { line: reader.error_line(), message: "{kind.message()}" }
      // The reader keeps the header in `names` and doesn't count it as a row, so the header gets
      // this answer, as a blank line does. It has been read once `names` isn't empty.
      :need_input => if not has_header and not reader.names.is_empty() {
        check_header<T>(reader.names, optional, reader.line)
        has_header = true
      }
    }

    // A row is one line. Otherwise two stray quotes would take the rows between them into a cell.
    if reader.is_mid_row() {
      fail Invalid { line: reader.line, message: "{csv.ErrorKind.unclosed_quote.message()}" }
    }
  }

  if not has_header {
    required = csv.column_names<T>().filter(column => not optional.has(column))
    fail Invalid { line: 1, message: "expected the header {required.join(",")}" }
  }
}

fn next_line(edit lines: streams.LineReader, edit input: io.Reader) -> Bool {
  lines.next(() => input.next()) catch streams.LineTooLong(_) { panic("a line may be any length") }
}

fn check_header<T: csv.Csv>(names: [Text], optional: [Str], line: Int) {
  for column in csv.column_names<T>() {
    match names.count(name => name == column) {
      0 if not optional.has(column) => fail Invalid {
        line,
        message: "the header has no column {column}",
      }
      0 | 1 => {}
      else => fail Invalid { line, message: "the header has more than one column {column}" }
    }
  }

  // A near miss of an optional column would otherwise pass for an extra one, and be ignored.
  for name in names {
    wanted = unicode.trim(name).lower_ascii()
    if name != wanted and optional.has(wanted) {
      fail Invalid { line, message: "the column {quoted(name)} should be named {wanted}" }
    }
  }
}

fn decode<T: csv.Csv + Owned>(reader: csv.LineReader, optional: [Str]) -> T {
  reader.decode<T>(csv.RecordOptions { allow_missing: optional }) catch e {
    hint = if e.hint.is_empty() { "" } else { " ({e.hint})" }
    fail Invalid { line: reader.line, message: "{e.column}: {e.message}{hint}" }
  }
}
