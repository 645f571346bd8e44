import ./book { Kind }
import ./samples { book_of, dialect_of, starter_tables }

fn verdict(rulings: Book, written: Str, columnist: Text? = none) -> Text {
  match judge(rulings, starter_tables(), Usage { form: Form.of(written), columnist }) {
    :accepted(found) => spellings(found)
    :slip(slips, others) => "slip {spellings(slips + others)}"
    :lower_case_name(name) => "write {name.spelling()}"
    :unfamiliar => "?"
  }
}

fn spellings(found: [Reading]) -> Text {
  distinct_bases(found).map(reading => reading.ruling.spelling()).join(" ")
}

test "a word settles its derived forms, and not the word that it could come from" {
  expect verdict(book_of([("cath", :word)]), each("cath", "Gath", "nghathod", "CHATH")) == "cath"
  expect verdict(book_of([("gath", :word)]), "cath") == "?"
}

test "a form keeps both of its base words" {
  rulings = book_of([("bawr", :word), ("mawr", :word), ("gar", :word), ("car", :word)])
  expect verdict(rulings, "fawr") == "bawr mawr"
  expect verdict(rulings, "gar") == "gar car"
}

test "a name needs its capital, and changes its first letters but takes no ending" {
  rulings = book_of([("bangor", :name("Bangor"))])
  expect verdict(rulings, each("Bangor", "Mangor", "FANGOR")) == "Bangor"
  expect verdict(rulings, "bangor") == "write Bangor"
  expect verdict(rulings, each("fangor", "Bangorau")) == "?"
}

test "a dialect spelling is for its own columnist alone" {
  rulings = book_of([("moyn", dialect_of("Dai"))])
  expect verdict(rulings, each("moyn", "foyn", "moynodd"), "dai") == "moyn"
  expect verdict(rulings, each("moyn", "foyn", "moynodd"), each(some("mair"), none)) == "?"
}

test "a slip is caught even where the tables would derive it" {
  rulings = book_of([("cath", :word), ("cathau", :slip("cathod"))])
  expect verdict(rulings, each("cathau", "gathau")) == "slip cathau cath"
  expect verdict(rulings, "cathod") == "cath"
}

test "a slip gives way to a closer ruling" {
  rulings = book_of([
    ("tim", :slip("tîm")),
    ("tim", :name("Tim")),
    ("tim", dialect_of("Dai")),
    ("dim", :word),
  ])

  expect verdict(rulings, each("tim", "thim"), "mair") == "slip tim"
  expect verdict(rulings, each("tim", "thim"), "dai") == "tim"
  expect verdict(rulings, "Tim") == "Tim"
  expect verdict(rulings, "dim") == "dim"
}

test "a slip's changed form is accepted for whoever has a word that gives it" {
  rulings =
    book_of([("mlaen", :slip(none)), ("blaen", :name("Blaen")), ("blaen", dialect_of("Dai"))])
  expect verdict(rulings, "Flaen") == "Blaen"
  expect verdict(rulings, "flaen", "dai") == "blaen"
  expect verdict(rulings, "flaen", "mair") == "slip mlaen"
  expect verdict(rulings, "mlaen", "dai") == "slip mlaen blaen"
}

test "a form stays a slip if each accepted word gives it by way of a rejected spelling" {
  rulings: List<(Str, Kind)> = [("canu", :word), ("canodd", :slip(none))]
  expect verdict(book_of(rulings), "ganodd") == "slip canodd canu"
  expect verdict(book_of(rulings + [("gano", Kind.word)]), "ganodd") == "gano canu"
}

test "a slip's changed forms leave out its correction, whatever its capitals or outer spaces" {
  rulings = book_of([("cath", :slip(each("gath", "Gath", "GATH", " gath\u{a0}")))])
  expect verdict(rulings, each("gath", "Gath")) == "?"
  expect verdict(rulings, each("cath", "chath")) == "slip cath"
}

test "another slip still gives a slip's correction" {
  expect verdict(book_of([("bodd", :slip("fodd")), ("modd", :slip(none))]), "fodd") == "slip modd"
}

test "a correction is a good form of an accepted word, even by way of its own slip" {
  rulings = book_of([("modd", :word), ("moddau", :slip("foddau")), ("boddau", :slip(none))])
  expect verdict(rulings, "foddau") == "modd"
}
