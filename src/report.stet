// Lays out what's printed about an issue.
import ./articles { Sighting }
import ./book { Book }
import ./capitals
import ./cells
import ./findings { Findings, Remarks }
import ./layout { Cells }
import ./letters
import ./queries { Query }

const sheet_heading: Cells = [
  "mark", "form", "base", "columnist", "correction", "uses", "where", "others", "earlier",
]

pub fn of(rulings: Book, found: Findings) -> Text {
  Findings { asked, slips, departed, doubles } = found
  (if asked.is_empty() { "\nNo new words.\n" } else { "" })
    + section("New words", asked.size, asked.flat_map(query => query_rows(rulings, query)))
    + remark_section("Slips to correct", slips, (text, sightings) => [text, every_place(sightings)])
    + remark_section("Spellings that depart from earlier issues", departed, (text, sightings) => [
      "earlier {text}",
      every_place(sightings),
    ])
    + remark_section("Forms with more than one base word", doubles, (text, sightings) => [
      text,
      first_place(sightings),
    ])
}

// Lays out the new words for a spreadsheet, with room to mark them.
pub fn sheet(rulings: Book, found: Findings) -> Text {
  var earlier = Map<Text, List<Text>>()
  for remark, _ in found.departed { earlier.get_or_insert(remark.word, []).push(remark.text) }

  var text = cells.line_of(sheet_heading)
  for query in found.asked {
    base = capitals.likely_base(rulings, query)
    for form in query.forms {
      first = form.sightings[0]
      text.add(cells.line_of([
        "",
        capitals.as_sighted(form.word, form.sightings),
        base,
        articles.only_columnist(form.sightings)?.name else "",
        "",
        "{form.sightings.size}",
        "{first.place()} {first.phrase()}",
        capitals.other_bases(rulings, query, form).join(", "),
        earlier.get(form.word).map(remarks => remarks.join("; ")) else "",
      ]))
    }
  }

  text
}

// Each row has a remark's word, and then the cells that `details` gives for its text and its
// places.
fn remark_section(title: Str, remarks: Remarks, details: fn(Text, [Sighting]) -> Cells) -> Text {
  rows = remarks.keys().sorted_by(remark => letters.sort_key(remark.word)).map(remark => {
    sightings = remarks[remark]
    var row = details(remark.text, sightings)
    row.insert(0, counted(remark.word, sightings))
    row
  })

  section(title, rows.size, rows)
}

// The base word is only printed on its first row.
fn query_rows(rulings: Book, query: Query) -> List<Cells> {
  var rows = List<Cells>()
  for form in query.forms {
    base = if rows.is_empty() { capitals.likely_base(rulings, query) } else { "" }
    var row: Cells = [base, counted(form.word, form.sightings), first_place(form.sightings)]
    others = capitals.other_bases(rulings, query, form)
    if not others.is_empty() { row.push("or from {others.join(", ")}") }
    rows.push(row)
  }

  rows
}

fn section(title: Str, count: Int, rows: [Cells]) -> Text {
  if rows.is_empty() { return "" }
  "\n{title} ({count})\n" + layout.indented_table(rows)
}

fn counted(word: Str, sightings: [Sighting]) -> Text {
  shown = capitals.as_sighted(word, sightings)
  if sightings.size == 1 { shown } else { "{shown} ×{sightings.size}" }
}

fn first_place(sightings: [Sighting]) -> Text {
  first = sightings[0]
  place = "{first.place()} \"{first.phrase()}\""
  if articles.only_columnist(sightings) is some(columnist) {
    "{place} by {columnist.name}"
  } else {
    place
  }
}

fn every_place(sightings: [Sighting]) -> Text {
  in_order = sightings.sorted_by(sighting => (sighting.file, sighting.line_number))
  Set.of(in_order.map(sighting => sighting.place())).keys().join(", ")
}
