// Shows the names and ids from the input. They're compared exactly, so a reader has to be able to
// see a space or an invisible character that makes two of them differ.
import unicode

// An account's own row of the report has this in place of a trunk.
pub const all_trunks = "(all)"

// Returns the name in quotes, with an escape for each character that can't be seen.
pub fn quoted(name: Str) -> Text {
  var text = "\""
  for char in name.chars {
    if char is '"' | '\\' {
      text.add("\\{char}")
    } else if is_visible(char) {
      text.push_char(char)
    } else {
      text.add("\\u\{{Int(char).hex(1)}\}")
    }
  }

  text + "\""
}

// Returns the name for a cell of a table, in quotes only if it could be misread without them.
pub fn cell(name: Str) -> Text {
  is_plain = name.chars.all(char => is_visible(char))
    and name == name.trim()
    and not name.contains("  ")  // This is what separates columns.
    and not name.starts_with("\"")
    and name != all_trunks
  if is_plain { name } else { quoted(name) }
}

// This includes the ordinary space, and no other kind.
fn is_visible(char: Char) -> Bool {
  unicode.is_printable(char) and not unicode.is_default_ignorable(char)
}
