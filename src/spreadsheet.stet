// Writes a table as comma-separated values.
//
// The csv library isn't used, since it also quotes a cell that starts with U+FEFF, and here only a
// comma or a quote may cause that.
import unicode

pub fn encode(grid: [List<Text>]) -> Text {
  grid.map(cells => cells.map(cell => quoted(as_shown(cell))).join(",") + "\n").join("")
}

// A cell's text as the ordinary table has it, which is without line breaks or other controls.
fn as_shown(cell: Str) -> Text { unicode.format_table([[cell]], []).trim_suffix("\n") }

fn quoted(cell: Str) -> Text {
  if cell.has(',') or cell.has('"') { `"` + cell.replace(`"`, `""`) + `"` } else { cell }
}
