// Prints an issue's findings as the report that `check` shows.
import ./articles { Sighting }
import ./book { Book }
import ./capitals
import ./findings { Findings, Remark, Remarks }
import ./layout { Cells }
import ./letters
import ./queries { Query }

pub fn of(rulings: Book, found: Findings) -> Text {
  Findings { asked, slips, departed, doubles } = found
  (if asked.is_empty() { "\nNo new words.\n" } else { "" })
    + section("New words", asked.size, asked.flat_map(query => query_rows(rulings, query)))
    + remark_section("Slips to correct", slips, slip_row)
    + remark_section("Spellings that depart from earlier issues", departed, departure_row)
    + remark_section("Forms with more than one base word", doubles, double_row)
}

// The base word is only printed on its first row.
fn query_rows(rulings: Book, query: Query) -> List<Cells> {
  var rows = List<Cells>()
  for form in query.forms {
    base = if rows.is_empty() { capitals.likely_base(rulings, query) } else { "" }
    var row: Cells = [base, counted(form.word, form.sightings), first_place(form.sightings)]
    others = capitals.other_bases(rulings, query, form)
    if not others.is_empty() { row.push("or from {others.join(", ")}") }
    rows.push(row)
  }

  rows
}

fn slip_row(remark: Remark, sightings: [Sighting]) -> Cells {
  [counted(remark.word, sightings), remark.text, every_place(sightings)]
}

fn departure_row(remark: Remark, sightings: [Sighting]) -> Cells {
  [counted(remark.word, sightings), "earlier {remark.text}", every_place(sightings)]
}

fn double_row(remark: Remark, sightings: [Sighting]) -> Cells {
  [counted(remark.word, sightings), remark.text, first_place(sightings)]
}

fn remark_section(title: Str, remarks: Remarks, row_of: fn(Remark, [Sighting]) -> Cells) -> Text {
  in_order = remarks.keys().sorted_by(remark => letters.sort_key(remark.word))
  section(title, remarks.size, in_order.map(remark => row_of(remark, remarks[remark])))
}

fn section(title: Str, count: Int, rows: [Cells]) -> Text {
  if rows.is_empty() { return "" }
  "\n{title} ({count})\n" + layout.indented_table(rows)
}

fn counted(word: Str, sightings: [Sighting]) -> Text {
  shown = capitals.as_sighted(word, sightings)
  if sightings.size == 1 { shown } else { "{shown} ×{sightings.size}" }
}

fn first_place(sightings: [Sighting]) -> Text {
  first = sightings[0]
  place = "{first.place()} \"{first.phrase()}\""
  if articles.only_columnist(sightings) is some(columnist) {
    "{place} by {columnist.name}"
  } else {
    place
  }
}

fn every_place(sightings: [Sighting]) -> Text {
  in_order = sightings.sorted_by(sighting => (sighting.file, sighting.line_number))
  Set.of(in_order.map(sighting => sighting.place())).keys().join(", ")
}
