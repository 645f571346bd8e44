import ./samples { starter_tables }

fn bases(word: Str) -> Text {
  of(word, starter_tables()).map(found => found.base).join(" ")
}

test "each kind of change is undone" {
  expect bases("gath") == "gath cath"
  expect bases("nghath") == "nghath cath"
  expect bases("chath") == "chath cath"
  expect bases("hysgol") == "hysgol ysgol"
  expect bases("ŵr") == "ŵr gŵr"
}

test "a changed letter may have two sources" {
  expect bases("fara") == "fara bara mara"
  expect bases("law") == "law llaw glaw"
}

test "a letter that's written with two characters is never split or made" {
  expect bases("ffa") == "ffa"
  expect bases("llaw") == "llaw"
  expect bases("ddim") == "ddim dim"
  expect bases("ngardd") == "ngardd gardd"
  expect bases("ghwaer") == "ghwaer"
}

test "an ending and a change are undone together" {
  expect bases("gathod") == "gathod gath cathod cath"
  expect of("ganodd", starter_tables())
      .filter(found => found.base == "canu")
      .map(found => found.steps())
    == ["soft c→g, -odd"]
}

test "a stem has at least two characters, and a change leaves at least one" {
  expect bases("tau") == "tau"
  expect bases("toau") == "toau to"
  expect bases("f") == "f"
}

// The model works forward, on lists of Welsh letters. No two of these run together into a third.
table Letter | text: Str | soft: Str | nasal: Str | aspirate: Str {
  a          | "a"       | "a"       | "a"        | "ha"
  b          | "b"       | "f"       | "m"        | "b"
  c          | "c"       | "g"       | "ngh"      | "ch"
  ch         | "ch"      | "ch"      | "ch"       | "ch"
  d          | "d"       | "dd"      | "n"        | "d"
  g          | "g"       | ""        | "ng"       | "g"
  ll         | "ll"      | "l"       | "ll"       | "ll"
  m          | "m"       | "f"       | "m"        | "m"
  p          | "p"       | "b"       | "mh"       | "ph"
  rh         | "rh"      | "r"       | "rh"       | "rh"
  t          | "t"       | "d"       | "nh"       | "th"
}

test "a base word is found for exactly the forms that a grammar book gives it" {
  base = each(Letter.all)
  (base_end, form_end, is_inflection) = each(
    ("an", "an", true),
    ("an", "anau", true),
    ("anu", "anodd", true),
    ("anu", "anau", false),
    ("anau", "an", false),
  )

  starter = starter_tables()
  for letter in Letter.all {
    for start in [letter.text, letter.soft, letter.nasal, letter.aspirate] {
      is_mutation = [base.text, base.soft, base.nasal, base.aspirate].has(start)
      expect of("{start}{form_end}", starter).any(found => found.base == "{base.text}{base_end}")
        == (is_mutation and is_inflection)
    }
  }
}

fn bases_by(changes: Str, endings: Str, word: Str) -> Text {
  var own = Tables {}
  own.add_changes(changes)
  own.add_endings(endings)
  of(word, own).map(found => found.base).join(" ")
}

// The arguments are changes.txt, endings.txt and a form.
test bases_by {
  "", "", "gathod"                   => "gathod"
  "soft c g\nsoft g ng", "", "ngath" => "ngath gath"
  "soft c g\nsoft g c", "", "cath"   => "cath gath"
  "plural a e", "ydd", "efonydd"     => "efonydd efon afonydd afon"
  "long ŵ w", "ôd â", "wrôd"         => "wrôd wrâ ŵrôd ŵrâ"
  "", "au", "ŵau"                    => "ŵau"
  "", "- yn", "plant"                => "plant plantyn"
  "", "au\nod", "cathodau"           => "cathodau cathod"
  "soft g - before o", "au", "oau"   => "oau goau go"
  "soft g - before l", "", "llaw"    => "llaw"
  "h - h before a", "", "hâr"        => "hâr âr"
  "h - h before c", "", "hchwaer"    => "hchwaer"
}
