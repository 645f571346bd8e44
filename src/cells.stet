// Tab-separated text, as a spreadsheet opens and saves it.
import printf

// Tabs and line ends are among the control characters, so a file's name can't add a cell or a row.
pub fn line_of(cells: [Text]) -> Text {
  cells.map(cell => quoted(printf.replace_control_chars(cell))).join("\t") + "\n"
}

fn quoted(cell: Str) -> Text {
  if cell.has('"') { "\"{cell.replace(`"`, `""`)}\"" } else { cell }
}
