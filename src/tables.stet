// Lays out the report's tables and lists.
import unicode { Align, display_width }

// A wider cell sticks out of its column, so that one long name can't widen every row.
const max_column_width = 100

// Returns a line for each row, which has a cell for each of `alignments`. Names have to go through
// `names.cell` first, since cells are written as they are.
pub fn format(rows: [List<Text>], alignments: [Align]) -> Text {
  var widths = List<Int>.filled(alignments.size, 0)
  for row in rows {
    for column, cell in row {
      width = display_width(cell)
      if width <= max_column_width { widths[column] = max(widths[column], width) }
    }
  }

  var text = ""
  for row in rows {
    for column, cell in row {
      is_last = column == row.size - 1
      padding = widths[column] - display_width(cell)
      if alignments[column] == :right { add_spaces(edit text, padding) }
      text.add(cell)
      if alignments[column] == :left and not is_last { add_spaces(edit text, padding) }
      text.add(if is_last { "\n" } else { "  " })
    }
  }

  text
}

// Adds none if `count` is negative, as it is for a cell that sticks out.
fn add_spaces(edit text: Text, count: Int) {
  for _ in 0..count { text.push(' ') }
}
