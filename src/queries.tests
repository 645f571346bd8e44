import ./book { Kind }
import ./samples { book_of, dialect_of, issue_of, starter_tables }

fn grouped(text: Str, rulings: Book = Book.new()) -> List<Text> {
  of(rulings, starter_tables(), issue_of(text).sightings).map(query => {
    forms = query.forms.map(form => ([form.word] + query.other_bases(form)).join("|"))
    "{query.base}: {forms.join(" ")}"
  })
}

test "forms are grouped under the base word that explains most of them" {
  expect grouped("nghath, Gath, gath, cathod, ci") == ["cath: cathod gath nghath", "ci: ci"]
  expect grouped("canodd, ganu") == ["canu: canodd|can|cano|cani ganu"]
}

test "a base word that's in the issue wins a tie, and the other is still shown" {
  expect grouped("fam, mam") == ["mam: mam|bam fam|bam"]
}

test "the word before helps to guess a base, and rules none out" {
  rulings = book_of([("fy", :word), ("dy", :word), ("i", :word)])
  expect grouped("nghath", rulings) == ["nghath: nghath|cath"]
  expect grouped("Fy nghath", rulings) == ["cath: nghath"]
  expect grouped("dy fara", rulings) == ["bara: fara|mara"]
  expect grouped("i ysgol", rulings) == ["ysgol: ysgol|gysgol"]
}

test "accepting one word hides no base word of another" {
  rulings = book_of(["am", "o", "teg", "plas", "para", "tŵr"].map(word => (word, Kind.word)))
  expect grouped("am ddeg, o flas, o fara, o ddŵr", rulings)
    == ["bara: fara|mara", "blas: flas|mlas", "deg: ddeg", "dŵr: ddŵr"]
}

test "a rejected slip is the only base word that's left out" {
  rulings = book_of([("cahth", :slip(none)), ("siôn", :name("Siôn")), ("ci", :word)])
  expect grouped("cahthau, cahthod, Siônau, ciauod", rulings)
    == ["cahthau: cahthau", "cahthod: cahthod", "ciauod: ciauod|ciau", "siônau: siônau|siôn"]
  expect grouped("gahthau", rulings) == ["gahthau: gahthau|gahth|cahthau"]
}

test "a slip isn't offered even if a name or a dialect spelling is spelled like it" {
  rulings = book_of([("tim", :slip("tîm")), ("tim", :name("Tim")), ("tim", dialect_of("Dai"))])
  expect grouped("Gan: Mair\nTimau, timod", rulings) == ["timau: timau", "timod: timod"]
}

test "a form of a dialect spelling is offered to its own columnist too" {
  rulings = book_of([("teg", dialect_of("Dai")), ("am", :word)])
  expect grouped("Gan: {each("Dai", "Mair")}\nam ddeg", rulings) == ["deg: ddeg"]
}

test "a settled form in the article doesn't win a tie" {
  expect grouped("ddeg, deg", book_of([("teg", :word)])) == ["ddeg: ddeg|deg"]
}

test "a dialect spelling is only asked about for other writers" {
  rulings = book_of([("sboner", dialect_of("Dai"))])
  expect grouped("Gan: Dai\nsboner", rulings) == []
  expect grouped("Gan: Mair\nsboner", rulings) == ["sboner: sboner"]
}
