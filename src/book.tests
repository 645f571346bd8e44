import ./samples { dialect_of }

const cath = Ruling { word: "cath", kind: :word }

test "a ruling can be repeated, but has to be withdrawn before it's changed" {
  slip = Ruling { word: "cath", kind: :slip(none) }
  var book = Book.new()
  expect book.add(cath)
  expect not book.add(cath)
  expect book.add(slip) fails AlreadyRuled { ruling: cath }

  expect book.withdraw(cath.subject()) == cath
  expect book.withdraw(cath.subject()) fails NotRuled { .. }
  expect book.add(slip)
}

test "a word, a name and each columnist's spelling have their own rulings" {
  var book = Book.new()
  for kind in [Kind.word, Kind.name("Haf"), dialect_of("Siân Huws"), dialect_of("Dai")] {
    expect book.add(Ruling { word: "haf", kind })
  }

  expect not book.add(Ruling { word: "haf", kind: dialect_of(" SIA\u{302}N  huws") })
  expect book.sorted_rulings().map(ruling => "{ruling.spelling()}: {ruling.description()}") == [
    "haf: a dialect spelling for Dai",
    "haf: a dialect spelling for Siân Huws",
    "Haf: a name",
    "haf: a word",
  ]
}
