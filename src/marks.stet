// Reads a marked sheet, and says what each row asks for.
import ./cells
import ./parse
import ./problem { Problem }
import ./requests { Request }
import ./words

pub data Row { line_number: Int, meaning: Meaning }
pub type Meaning = unmarked | marked(Request) | faulty(reason: Text)

// The cells that are read. Any others are for the volunteers.
data Cells { mark: Text, form: Text, base: Text, columnist: Text, correction: Text }

const blank = Cells.of("")

pub fn rows(text: Str) -> List<Row> {
  var found = List<Row>()
  plain = words.normalize_file(text)
  for index, line in plain.lines() {
    row = Cells.of(line)
    if row == blank or (index == 0 and row.mark == "mark") { continue }
    meaning = row.meaning() catch e { Meaning.faulty(e.message) }
    found.push(Row { line_number: index + 1, meaning })
  }

  found
}

fn Cells.of(line: Str) -> Cells {
  var row = cells.of(line)
  row.grow_to(5, "")

  // A name's control characters are dropped first, since they may be outside its quotes.
  name = line.split('\t').get(3) else ""
  columnist = cells.of(words.without_controls(name))[0]
  Cells { mark: row[0], form: row[1], base: row[2], columnist, correction: row[4] }
}

fn Cells.meaning(self) -> Meaning {
  mark = @mark.lower_ascii()
  correction = if @correction.is_empty() { none } else { parse.correction(@correction) }
  if correction is not none and mark is "" | "w" | "n" | "d" {
    fail Problem { message: "it has a correction, but isn't marked s" }
  }

  base = if @base.is_empty() { @form } else { @base }
  var request = match mark {
    "" => return :unmarked
    "w" => parse.request(base, :word)
    "n" => parse.name_request(base)
    "d" => parse.request(base, :dialect(parse.columnist(@columnist)))
    "s" => return :marked(parse.request(@form, :slip(correction)))
    else => fail Problem { message: "\"{@mark}\" isn't a mark. Use w, n, d or s" }
  }

  // The ruling is on the base word, but it's the row's form that has to be accepted.
  if @form != base { request.usage.form = parse.form(@form) }
  :marked(request)
}
