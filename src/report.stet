// Lays out what's printed about an issue.
import unicode
import ./articles { Issue, Sighting }
import ./book { Book, Columnist }
import ./cells
import ./departures { Departure, Precedents }
import ./history { History }
import ./layout { Cells }
import ./letters
import ./queries { NewForm, Query }
import ./tables { Tables }
import ./verdicts { Reading, Verdict }
import ./words { Form }

const sheet_heading: Cells = [
  "mark", "form", "base", "columnist", "correction", "uses", "where", "others", "earlier",
]

// What there is to say about an issue, before it's laid out.
data Findings { asked: List<Query>, slips: Remarks, departed: Remarks, doubles: Remarks }

fn Findings.of(rulings: Book, grammar: Tables, past: History, issue: Issue) -> Findings {
  asked = queries.of(rulings, grammar, issue.sightings)
  precedents = Precedents.of(rulings, grammar, past)
  var slips = Remarks(), departed = Remarks(), doubles = Remarks()
  for usage, sightings in issue.sightings {
    verdict = verdicts.judge(rulings, grammar, usage)
    if correction(verdict) is some(remark) { slips.add(usage.form.word, remark, sightings) }
    if both_bases(verdict) is some(remark) { doubles.add(usage.form.word, remark, sightings) }
    if precedents.departure(grammar, usage, verdict) is some(departure) {
      departed.add(usage.form.word, earlier_spelling(rulings, departure), sightings)
    }
  }

  Findings { asked, slips, departed, doubles }
}

pub fn of(rulings: Book, grammar: Tables, past: History, issue: Issue) -> Text {
  Findings { asked, slips, departed, doubles } = Findings.of(rulings, grammar, past, issue)
  (if asked.is_empty() { "\nNo new words.\n" } else { "" })
    + section("New words", asked.size, asked.flat_map(query => query_rows(rulings, query)))
    + section("Slips to correct", slips.size(), slips.rows(every_place))
    + section(
      "Spellings that depart from earlier issues",
      departed.size(),
      departed.rows(every_place, prefix: "earlier "),
    )
    + section("Forms with more than one base word", doubles.size(), doubles.rows(first_place))
}

// Lays out the new words for a spreadsheet, with room to mark them.
pub fn sheet(rulings: Book, grammar: Tables, past: History, issue: Issue) -> Text {
  findings = Findings.of(rulings, grammar, past, issue)
  earlier = findings.departed.for_each_word()
  var text = cells.line_of(sheet_heading)
  for query in findings.asked {
    base = shown_base(rulings, query)
    for form in query.forms {
      first = form.sightings[0]
      text.add(cells.line_of([
        "",
        cased(form.word, form.sightings),
        base,
        only_columnist(form.sightings)?.name else "",
        "",
        "{form.sightings.size}",
        "{first.place()} {first.phrase()}",
        shown_others(rulings, query, form).join(", "),
        earlier.get(form.word).map(remarks => remarks.join("; ")) else "",
      ]))
    }
  }

  text
}

// One form can get different remarks, as when only one columnist has a ruling on it.
type Remarks { by_word: Map<(Text, Text), List<Sighting>> }

fn Remarks.new() -> Remarks { Remarks { by_word: Map() } }

fn Remarks.size(self) -> Int { @by_word.size }

fn Remarks.add(edit self, word: Text, remark: Text, sightings: [Sighting]) {
  @by_word.get_or_insert((word, remark), []).extend(sightings)
}

fn Remarks.for_each_word(self) -> Map<Text, List<Text>> {
  var remarks = Map<Text, List<Text>>()
  for (word, remark), _ in @by_word { remarks.get_or_insert(word, []).push(remark) }
  remarks
}

fn Remarks.rows(self, places: fn([Sighting]) -> Text, prefix: Str = "") -> List<Cells> {
  @by_word.keys().sorted_by(key => letters.sort_key(key.0)).map(key => {
    sightings = @by_word[key]
    row: Cells = [counted(key.0, sightings), prefix + key.1, places(sightings)]
    row
  })
}

fn correction(verdict: Verdict) -> Text? {
  match verdict {
    :slip(slips, others) => {
      if slips[0].derivation.is_unchanged() { return slips[0].ruling.description() }
      var sources =
        verdicts.distinct_bases(slips).map(slip => "{described(slip)}, {slip.ruling.description()}")
      if not others.is_empty() { sources.push(alternatives(others)) }
      "from {sources.join(", or from ")}"
    }
    :lower_case_name(name) => "the name is written {name.spelling()}"
    :accepted(_) | :unfamiliar => none
  }
}

fn earlier_spelling(rulings: Book, departure: Departure) -> Text {
  shown = as_written(rulings, departure.earlier)
  "{shown} ×{departure.uses.count}, last in issue {departure.uses.last_issue}"
}

// A name gets its capitals back, unless it's also an accepted word.
fn as_written(rulings: Book, word: Str) -> Text {
  name = rulings.name_spelled(word) else return word
  if rulings.accepts(word) { word } else { name.spelling() }
}

fn both_bases(verdict: Verdict) -> Text? {
  // A form is remarked on exactly when two different accepted words give it, slip or not.
  claim (result is not none)
    == (verdict is :accepted(bases) | :slip(_, bases) and any one in bases {
      any other in bases { one.ruling.word != other.ruling.word }
    })

  :accepted(found) | :slip(_, found) = verdict else return none
  if verdicts.distinct_bases(found).size > 1 { alternatives(found) } else { none }
}

fn alternatives(found: [Reading]) -> Text {
  verdicts.distinct_bases(found).map(reading => described(reading)).join(" or ")
}

fn described(reading: Reading) -> Text {
  base = reading.ruling.spelling()
  if reading.derivation.is_unchanged() { base } else { "{base} ({reading.derivation.steps()})" }
}

// The base word is only printed on its first row.
fn query_rows(rulings: Book, query: Query) -> List<Cells> {
  var rows = List<Cells>()
  for form in query.forms {
    base = if rows.is_empty() { shown_base(rulings, query) } else { "" }
    var row: Cells = [base, counted(form.word, form.sightings), first_place(form.sightings)]
    others = shown_others(rulings, query, form)
    if not others.is_empty() { row.push("or from {others.join(", ")}") }
    rows.push(row)
  }

  rows
}

fn shown_base(rulings: Book, query: Query) -> Text {
  cased_base(rulings, query.base, query.forms.flat_map(form => form.sightings))
}

fn shown_others(rulings: Book, query: Query, form: NewForm) -> List<Text> {
  query.other_bases(form).map(other => cased_base(rulings, other, form.sightings))
}

fn section(title: Str, count: Int, rows: [Cells]) -> Text {
  if rows.is_empty() { return "" }
  "\n{title} ({count})\n" + layout.indented_table(rows)
}

fn counted(word: Str, sightings: [Sighting]) -> Text {
  shown = cased(word, sightings)
  if sightings.size == 1 { shown } else { "{shown} ×{sightings.size}" }
}

// A base word that's spelled like an accepted name is offered as an ordinary word.
fn cased_base(rulings: Book, base: Str, sightings: [Sighting]) -> Text {
  if rulings.name_spelled(base) is not none { base } else { cased(base, sightings) }
}

// A word that always had a capital may be a name, so it keeps one.
fn cased(word: Str, sightings: [Sighting]) -> Text {
  if not sightings.all(sighting => Form.of(sighting.token.written).is_capitalized) { return word }
  if sightings.first_where(sighting => Form.of(sighting.token.written).word == word) is some(same) {
    return same.token.written
  }

  initial = word.first_chars(1)
  unicode.upper(initial) + word[initial.size..]
}

fn first_place(sightings: [Sighting]) -> Text {
  first = sightings[0]
  place = "{first.place()} \"{first.phrase()}\""
  if only_columnist(sightings) is some(columnist) { "{place} by {columnist.name}" } else { place }
}

// A form that only one columnist uses may be dialect, so that columnist is named.
fn only_columnist(sightings: [Sighting]) -> Columnist? {
  columnist = try sightings[0].columnist
  if sightings.all(other => other.columnist?.key == columnist.key) { columnist } else { none }
}

fn every_place(sightings: [Sighting]) -> Text {
  in_order = sightings.sorted_by(sighting => (sighting.file, sighting.line_number))
  Set.of(in_order.map(sighting => sighting.place())).keys().join(", ")
}
