import ./samples { book_of, dialect_of, history_of, issue_of, starter_tables }

fn departures(earlier_issues: [Str], text: Str, rulings: Book = Book.new()) -> List<Text> {
  grammar = starter_tables()
  precedents = Precedents.of(rulings, grammar, history_of(earlier_issues))
  issue_of(text).sightings.filter_map((usage, _) => {
    found = try precedents.departure(grammar, usage, verdicts.judge(rulings, grammar, usage))
    "{usage.form.word}: {found.earlier} ×{found.uses.count} in {found.uses.last_issue}"
  })
}

test "a new form departs from a commoner spelling" {
  expect departures(["tîm", "Tîm tim", "ci"], "tim") == ["tim: tîm ×2 in 2"]
  expect departures(["tîm", "tim"], "tim tîm") == []
  expect departures(["eisteddfod"], "eisteddfd") == ["eisteddfd: eisteddfod ×1 in 1"]
  expect departures([], "tim") == []
}

test "a departure is seen through a changed first letter" {
  expect departures(["thîm"], "nhim", book_of([("tîm", :word)])) == ["nhim: tîm ×1 in 1"]
}

test "a variant is seen through an ending, but a typo isn't" {
  expect departures(["llyfrgell"], "llŷfrgelloedd") == ["llŷfrgelloedd: llyfrgell ×1 in 1"]
  expect departures(["llyfrgell"], "lyfrgel") == ["lyfrgel: llyfrgell ×1 in 1"]
  expect departures(["llyfrgell"], "llyfrgeloedd") == []
}

test "another form of the same word isn't a departure" {
  expect departures(["flwyddyn"], "mlwyddyn blwyddyn") == []
}

test "an accepted word departs only the first time, and only from an accepted one" {
  rulings = book_of([("pentref", :word), ("pentre", :word)])
  expect departures(["pentref pentref"], "bentre", rulings) == ["bentre: pentref ×2 in 1"]
  expect departures(["pentref pentref", "mhentre"], "bentre", rulings) == []
  expect departures(["pentref"], "pentre", book_of([("pentre", :word)])) == []
}

test "a slip is no precedent" {
  expect departures(["tim tim"], "tîm", book_of([("tim", :slip(none))])) == []
}

test "a dialect spelling is a precedent for its columnist alone, and never departs" {
  dialect = book_of([("pentre", dialect_of("Dai"))])
  both = book_of([("pentre", dialect_of("Dai")), ("pentref", :word)])
  expect departures(
    ["Gan: Dai\npentre"],
    each("Gan: Mair\npentref", "pentref"),
    each(dialect, both),
  ) == []
  expect departures(["Gan: Dai\npentre"], "Gan: Dai\npentref", both) == ["pentref: pentre ×1 in 1"]
  expect departures(["pentref"], "Gan: Dai\npentre", both) == []
  expect departures(["pentref", "Gan: Dai\npentre pentre"], "Gan: Mair\npentre", both)
    == ["pentre: pentref ×1 in 1"]
}
