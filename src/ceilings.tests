import system { FakeDisk }

with Fs, Disk, FileInfo, FileControl = FakeDisk.new()

type Setting = longest | lost
type Space = Size where it < 7

const spaces: List<Text> = [" ", "\t", "\r", "\u{b}", "\u{85}", "\u{a0}", "\u{3000}"]

// One way that a person might write a setting's name.
data Heading { setting: Setting, capitals: [Bool; 7], before: List<Space>, after: List<Space> }

fn Heading.text(self) -> Text {
  var text = @before.map(space => spaces[space]).join("")
  for at, letter in @setting.name.char_list() {
    text.add(if @capitals[at] { "{letter}".upper_ascii() } else { "{letter}" })
  }

  text + @after.map(space => spaces[space]).join("")
}

// Reads one account, which has `cell` under each of these columns.
fn read_columns(columns: [Text], cell: Str) -> Ceilings {
  header = columns.map(column => "\"{column}\"").join(",")
  cells = List.filled(columns.size, "{cell}").join(",")
  io.save("input", "account,{header},trunk,ceiling\nacme,{cells},,1")
  read(io.reader("input"), Settings {})
}

test "a setting is used or refused, whatever its heading's capitals and ends" (
  heading: Heading,
  is_blank: Bool,
) {
  (written, wanted) = (heading.text(), "{heading.setting.name}")
  if written == wanted {
    expect read_columns([written], "60").has_settings()
    return
  }

  message = "the column {quoted(written)} should be named {wanted}"
  headers: List<List<Text>> = [[written], [written, wanted], [wanted, written], [written, written]]
  cell = if is_blank { "" } else { "60" }
  for columns in headers {
    expect read_columns(columns, cell) fails Invalid { line: 1, message }
  }
}

test "a heading that differs from a setting's in any other way is an extra column" {
  other = each(
    "lost calls",
    "not lost",
    "lo st",
    "los",
    "lost\u{200b}",
    "lo\u{17f}t",
    "Ceiling",
    " trunk",
    " ",
  )
  expect not read_columns([other], "60").has_settings()
}
