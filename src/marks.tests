import ./samples
import ./words { Form }

// Says what each row means. In `text`, a bar stands for a tab.
fn meanings(text: Str) -> List<Text> {
  rows(text.replace("|", "\t")).map(
    row => "{row.line_number}: " + match row.meaning {
      :unmarked => "unmarked"
      :marked(request) => "{request.ruling.spelling()}, {request.ruling.description()}"
      :faulty(reason) => reason
    }
  )
}

test "each mark asks for its own ruling, in either case" {
  (mark, ruling) = each(
    ("w", "bangor, a word"),
    ("n", "Bangor, a name"),
    ("d", "bangor, a dialect spelling for Dai Jones"),
    ("s", "fangor, a slip"),
  )

  expect meanings("{each(Text(mark), mark.upper_ascii())}|Fangor|Bangor|Dai  Jones||1|x|y|z|more")
    == ["1: {ruling}"]
}

test "an empty base is the form as it stands, and a slip's base isn't read" {
  expect meanings("w|Cath\nn|McCoy|\nd|isio||Mair\ns|tim|dau air||y tîm") == [
    "1: cath, a word",
    "2: McCoy, a name",
    "3: isio, a dialect spelling for Mair",
    "4: tim, a slip for y tîm",
  ]
}

test "only a dialect spelling's form is taken to be by the row's columnist" {
  mark = each("w", "n", "d", "s")
  expect rows("{mark}\tGath\tCath\tDAI")[0].meaning is :marked(request)
    and request.usage.form == Form { word: "gath", is_capitalized: true }
    and request.usage.columnist == if mark == "d" { "dai" } else { none }
}

test "blank lines are skipped, and so is a heading on the first" {
  expect meanings("") == []
  expect meanings(
    "\u{feff}\"mark\"|form|||correction\n\n |\"\"|\u{ad}\n|||||note\n|dau air\n|||Dai"
  ) == ["5: unmarked", "6: unmarked"]
  expect meanings("\nmark") == [`2: "mark" isn't a mark. Use w, n, d or s`]
}

test "line ends, accents, ligatures and hidden characters are read as in articles" {
  lines = ["w|ﬀordd", "\u{200b}w|ti\u{302}\u{ad}m", "s|cal|||ca’l", "d|isio||Gruﬀydd"]
  expect meanings(lines.join(each(samples.line_ends))) == [
    "1: ffordd, a word",
    "2: tîm, a word",
    "3: cal, a slip for ca'l",
    "4: isio, a dialect spelling for Gruffydd",
  ]
}

test "a row that can't be read is faulty" {
  (row, reason) = each(
    ("x|capel", `"x" isn't a mark.`),
    ("ws|capel|||capeli", `"ws" isn't a mark.`),
    ("|tim|||tîm", "it has a correction, but isn't marked s"),
    ("w|tim|||tîm", "it has a correction, but isn't marked s"),
    ("N|Tim|||Tîm", "it has a correction, but isn't marked s"),
    ("d|tim||Dai|tîm", "it has a correction, but isn't marked s"),
    ("w||cath", `"" isn't one word.`),
    ("w|dy gath|cath", `"dy gath" isn't one word.`),
    ("w|gath|cath2", `"cath2" isn't one word.`),
    ("s|i'r", `"i'r" isn't one word.`),
    ("n|Fangor|bangor", "the name bangor needs a capital letter"),
    ("d|isio", "the columnist's name is blank"),
  )

  expect meanings(row)[0].starts_with("1: {reason}")
}
