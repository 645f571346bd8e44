fn written(line: Str) -> Text { tokens(line).map(token => token.written).join(" ") }

fn previous(line: Str) -> Text {
  tokens(line).map(token => token.governing_word() else "_").join(" ")
}

test "punctuation separates words" {
  expect written("“Bore da,” meddai—yn llon...iawn (wir)!") == "Bore da meddai yn llon iawn wir"
  expect written(" -- ' ") == ""
}

test "a contraction is cut off, and other apostrophes and hyphens stay inside a word" {
  expect written("Mae’n mynd i'r dre a'i'r llyfrau'r") == "Mae mynd i dre a llyfrau"
  expect written("'di ca'l O'Brien Pen-y-bont de--gogledd")
    == "di ca'l O'Brien Pen-y-bont de gogledd"
}

test "numbers and addresses aren't words" {
  expect written("y 3ydd 1990au S4C post@papur.cymru (www.papur.cymru) https://a.cymru/b da")
    == "y da"
}

test "only the address itself is left out, in capitals or not" {
  expect written("Cysylltwchh—post@papur.cymru,neuu Gwefann:www.papur.cymru Wawww... WWW.A.CYMRU")
    == "Cysylltwchh neuu Gwefann Wawww"
}

test "the words on each side of an address are found, and no part of it is" {
  address = each(
    "post@papur.cymru",
    "siân.o'brien+papur_bro@e-bost.co.uk",
    "@papur_bro",
    "www.papur.cymru",
    "https://papur-bro.cymru",
  )

  typed = each(address, unicode.upper(address))
  before = each(" ", ":", ",", ";", "!", "?", "/", "(", "<", "—", "–", "…", "...", "“", " ‘")
  after = each(" ", ". ", ",", ";", "!", ")", ">", "—", "–", "…", "...", "”", "’ ")
  expect written("dy{before}{typed}{after}gath") == "dy gath"
  expect previous("dy{before}{typed}{after}gath") == "_ _"
}

test "a web address's path runs to the next space, dash or other punctuation outside ASCII" {
  host = each("www.papur.cymru", "http://papur.cymru", "file://")
  path = each("/", "/tŷ/(a),b;c.html", ":80/a", "?a=b&c=d", "#pen")
  expect written("{host}{path}{each(" ", "—", "…", "”")}gath") == "gath"
}

test "a word is the same however its accents and hidden hyphens were typed" {
  expect written("\u{feff}dw\u{302}r pen\u{ad}tref") == "dŵr pentref"
  expect Form.of("TŶ") == Form { word: "tŷ", is_capitalized: true }
  expect Form.of("tŷ") == Form { word: "tŷ", is_capitalized: false }
}

test "the word before doesn't reach across punctuation or a number" {
  expect previous("Dy gath, a'i chi. O 5 fil") == "_ dy _ 'i _ _"
}

test "a ruling can only name one whole word" {
  expect single_word("ca’l") == "ca'l"
  expect single_word(each("", "dau air", "cath.", "i'r", "3ydd")) is none
}

table Piece  | text: Str {
  letter     | "a"
  capital    | "İ"
  r          | "r"
  accent     | "\u{302}"
  apostrophe | "’"
  hyphen     | "-"
  hidden     | "\u{ad}"
  digit      | "1"
  space      | " "
  stop       | "."
}

test "any word that's found can be typed in a ruling" (pieces: List<Piece>, other: Text) {
  for token in tokens(pieces.map(piece => piece.text).join("") + other) {
    expect single_word(token.written) == token.written

    // A ruling's word is saved in lower case, and is read again as if it were typed.
    saved = Form.of(token.written).word
    expect single_word(saved) == saved and Form.of(saved).word == saved
  }
}

table Neighbor | text: Str {
  word         | "Cymro"
  contracted   | "a'u"
  number       | "S4C"
  web          | "www.papur.cymru"
  path         | "https://papur.cymru/a"
  mail         | "post@papur.cymru"
  quote        | "”"
  apostrophe   | "’"
  bracket      | ")"
  stop         | "."
  hyphen       | "-"
  at           | "@"
  space        | " "
}

test "after any text, a contraction adds no word, and governs the next" (
  neighbors: List<Neighbor>,
  other: Text,
) {
  before = other + neighbors.map(neighbor => neighbor.text).join("")
  for letters in ["r", "n", "i", "u", "w", "m", "th", "ch"] {
    for contraction in ["'{letters}", "’{letters.upper_ascii()}", "‘i’{letters}"] {
      line = "{before}{contraction} gath"
      expect written(line) == written("{before} gath")
      expect tokens(line).last()?.governing_word() == "'{letters}"
    }
  }
}

test "only an apostrophe with just a contraction's letters after it is one" {
  expect written("'ma 'chydig 'r-hen 'î ' n r' Ty'n-y-coed") == "ma chydig r-hen î n r Ty'n-y-coed"
  expect previous("dy 'gath 'n, ci") == "_ dy _"
}

test "some words can't be told from contractions" {
  expect written("‘i ffwrdd’ ‘I'r dre’ da'th mla'n") == "ffwrdd dre da mla"
}
