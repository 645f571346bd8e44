// Prints an issue's new words for a spreadsheet, with room to mark them.
import ./articles
import ./book { Book }
import ./capitals
import ./cells
import ./findings { Findings }

// A sheet's columns, in order. src/marks.stet reads the first five back.
pub table Column | heading: Text {
  mark           | "mark"
  form           | "form"
  base           | "base"
  columnist      | "columnist"
  correction     | "correction"
  use_count      | "uses"
  first_place    | "where"
  other_bases    | "others"
  earlier        | "earlier"
}

pub fn of(rulings: Book, found: Findings) -> Text {
  var earlier = Map<Text, List<Text>>()
  for remark, _ in found.departed { earlier.get_or_insert(remark.word, []).push(remark.text) }

  var sheet = cells.line_of(Column.all.map(column => column.heading))
  for query in found.asked {
    base = capitals.likely_base(rulings, query)
    for form in query.forms {
      first = form.sightings[0]
      row: List<Text> = Column.all.map(column => match column {
        :mark | :correction => ""
        :form => capitals.as_sighted(form.word, form.sightings)
        :base => base
        :columnist => articles.only_columnist(form.sightings)?.name else ""
        :use_count => "{form.sightings.size}"
        :first_place => "{first.place()} {first.phrase()}"
        :other_bases => capitals.other_bases(rulings, query, form).join(", ")
        :earlier => earlier.get(form.word).map(remarks => remarks.join("; ")) else ""
      })

      sheet.add(cells.line_of(row))
    }
  }

  sheet
}
