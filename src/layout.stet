// Lines up rows of cells in columns, for a terminal.
import unicode

const max_aligned_bytes = 200

pub type Cells = List<Text>

pub fn indented_table(rows: [Cells]) -> Text { table_of(rows, indent: "  ") }

// A row with a huge cell is laid out by itself, or every other row would be padded to match it.
pub fn table_of(rows: [Cells], indent: Str = "") -> Text {
  columns = rows.map(row => row.size).max() else return ""
  aligned = unicode.format_table(rows.filter(row => is_narrow(row, columns)), [])
  var lines = aligned.split('\n'), table = ""
  for row in rows {
    if is_narrow(row, columns) {
      table.add("{indent}{lines.next() else panic("each row has a line")}\n")
    } else {
      table.add("{indent}{unicode.format_table([row], [])}")
    }
  }

  table
}

// The table's last column is never padded, so its cells may be any size.
fn is_narrow(row: Cells, columns: Int) -> Bool {
  row.first_items(columns - 1).all(cell => cell.size <= max_aligned_bytes)
}
