// Reads a marked sheet, and says what each row asks for.
import ./cells
import ./parse
import ./problem { Problem }
import ./requests { Request }
import ./sheets { Column }
import ./words

pub data Row { line_number: Int, meaning: Meaning }
pub type Meaning = unmarked | marked(Request) | faulty(reason: Text)

// The cells of a row that are read. Any others are for the volunteers.
data RowCells { mark: Text, form: Text, base: Text, columnist: Text, correction: Text }

const blank = RowCells.of("")

pub fn rows(text: Str) -> List<Row> {
  var found = List<Row>()
  plain = words.normalize_file(text)
  for index, line in plain.lines() {
    row = RowCells.of(line)
    if row == blank or (index == 0 and row.mark == Column.mark.heading) { continue }
    meaning = row.meaning() catch e { Meaning.faulty(e.message) }
    found.push(Row { line_number: index + 1, meaning })
  }

  found
}

fn RowCells.of(line: Str) -> RowCells {
  written = cells.split(line)
  RowCells {
    mark: cells.content(cell_in(written, :mark)),
    form: cells.content(cell_in(written, :form)),
    base: cells.content(cell_in(written, :base)),
    // A name's control characters are dropped first, since they may be outside its quotes.
    columnist: cells.content(words.without_controls(cell_in(written, :columnist))),
    correction: cells.content(cell_in(written, :correction)),
  }
}

// A short row's missing cells are empty.
fn cell_in(written: [Str], column: Column) -> Str { written.get(Int(column)) else "" }

fn RowCells.meaning(self) -> Meaning {
  mark = @mark.lower_ascii()
  correction = if @correction.is_empty() { none } else { parse.correction(@correction) }
  if correction is not none and mark is "" | "w" | "n" | "d" {
    fail Problem { message: "it has a correction, but isn't marked s" }
  }

  base = if @base.is_empty() { @form } else { @base }
  var request = match mark {
    "" => return :unmarked
    "w" => parse.request(base, :word)
    "n" => parse.name_request(base)
    "d" => parse.request(base, :dialect(parse.columnist(@columnist)))
    "s" => return :marked(parse.request(@form, :slip(correction)))
    else => fail Problem { message: "\"{@mark}\" isn't a mark. Use w, n, d or s" }
  }

  // The ruling is on the base word, but it's the row's form that has to be accepted.
  if @form != base { request.usage.form = parse.form(@form) }
  :marked(request)
}
