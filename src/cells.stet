// Tab-separated text, as a spreadsheet opens and saves it.
import printf
import unicode

// Tabs and line ends are among the control characters, so a file's name can't add a cell or a row.
pub fn line_of(cells: [Text]) -> Text {
  cells.map(cell => quoted(printf.replace_control_chars(cell))).join("\t") + "\n"
}

fn quoted(cell: Str) -> Text {
  if cell.has('"') { "\"{cell.replace(`"`, `""`)}\"" } else { cell }
}

// Returns a line's cells as they're written. A tab ends a cell, even between quotes.
pub fn split(line: Str) -> List<Str> { line.split('\t').list() }

// Returns what a cell says, without its quotes or the spaces around it. One that was written by
// hand may have quotes of its own, as in Wil "Bach".
pub fn content(written: Str) -> Text {
  cell = unicode.trim(written)
  opened = cell.strip_prefix(`"`) else return cell
  inside = opened.strip_suffix(`"`) else return cell
  if inside.replace(`""`, "").has('"') { cell } else { unicode.trim(inside).replace(`""`, `"`) }
}
