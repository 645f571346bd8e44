import ./samples { line_ends, spaces }

fn changes(text: Str) -> Tables {
  var tables = Tables {}
  tables.add_changes(text)
  tables
}

fn endings(text: Str) -> List<Ending> {
  var tables = Tables {}
  tables.add_endings(text)
  tables.endings
}

test "changes are read, whatever their case, and a repeated row counts once" {
  expect changes(
    "# Meddal\r\nsoft C G  # cath\n\nsoft c- g-\nsoft g - before a l\nsoft after dy ’i"
  )
    == Tables {
      changes: [
        Change { kind: "soft", from: "c", to: "g" },
        Change { kind: "soft", from: "g", to: "", next_letters: ["a", "l"] },
      ],
      triggers: [Trigger { word: "dy", kind: "soft" }, Trigger { word: "'i", kind: "soft" }],
    }
}

test "an ending is added, or replaces another" {
  expect endings("-au\nodd - u") == [
    Ending { added: "au", replaced: "" },
    Ending { added: "odd", replaced: "" },
    Ending { added: "odd", replaced: "u" },
  ]
}

test "a bad row is refused with its line number" {
  change =
    each("soft c", "soft c g x", "soft c c", "soft 1 g", "soft g - before", "soft g - before ae")
  expect changes("soft p b\n\n{change}") fails BadRow { line_number: 3, .. }
  expect endings("au\n{each("-", "u u", "au, iau")}") fails BadRow { line_number: 2, .. }
}

test "a line may end with CR alone" {
  expect endings("au\rod") == endings("au\nod")
  expect changes("# Meddal\rsoft c g").changes == [Change { kind: "soft", from: "c", to: "g" }]
}

test "a table reads the same with any mix of line ends" {
  (first, second) = (each(line_ends), each(line_ends))
  expect endings("au{first}od # iau{second}ion") == endings("au\nod\nion")
  expect changes("# Meddal{first}soft after dy{second}soft c g")
    == changes("soft after dy\nsoft c g")
}

test "any kind of space separates a row's cells" {
  space = each(spaces.char_list())
  expect changes("soft{space}after dy am") == changes("soft after dy am")
  expect changes("soft after dy{space}am{space}") == changes("soft after dy am")
  expect endings("odd{space}u{space}") == endings("odd u")
}

test "the starter tables can be read" {
  expect changes(starter_changes).changes.size == 19
  expect endings(starter_endings).has(Ending { added: "odd", replaced: "u" })
}

// The proofs start from the rows, so these two tests cover the way from a file to its rows.
table Cell | typed: Str  | meant: Str {
  nothing  | "-"         | ""
  letter   | "c"         | "c"
  capitals | "NGH-"      | "ngh"
  accent   | "-W\u{302}" | "ŵ"
}

table LineEnd | text: Str {
  plain       | "\n"
  windows     | "\r\n"
  old_mac     | "\r"
  remark      | "\t# c g\n\n"
}

test "any rows of changes are read as they were meant" (drawn: List<(Cell, Cell, Bool, LineEnd)>) {
  var text = "", meant = List<Change>()
  for (from, to, is_limited, end) in drawn {
    if from == to { continue }
    text.add(
      "Soft {from.typed}\t{to.typed}{if is_limited { " before a LL" } else { "" }}{end.text}"
    )
    next_letters: List<Text> = if is_limited { ["a", "ll"] } else { [] }
    meant.push_unique(Change { kind: "soft", from: from.meant, to: to.meant, next_letters })
  }

  expect changes(text) == Tables { changes: meant }
}

test "any rows of endings are read as they were meant" (drawn: List<(Cell, List<Cell>, LineEnd)>) {
  var text = "", meant = List<Ending>()
  for (added, listed, end) in drawn {
    replaced: List<Cell> = if listed.is_empty() { [:nothing] } else { listed }
    if replaced.has(added) { continue }
    text.add("{added.typed} {listed.map(cell => cell.typed).join(" ")}{end.text}")
    for cell in replaced {
      meant.push_unique(Ending { added: added.meant, replaced: cell.meant })
    }
  }

  expect endings(text) == meant
}

table Gap | text: Str {
  space   | " "
  comma   | ","
  after   | ", "
  before  | " ,"
  apart   | " , "
  doubled | ",,"
}

test "any words in an after row are read as they were meant, with commas or spaces" (
  drawn: List<(Cell, Gap)>,
  last: Gap,
) {
  var text = "soft after dy", meant: List<Text> = ["dy"]
  for (cell, gap) in drawn {
    text.add("{gap.text}{cell.typed}")
    meant.push(words.Form.of(cell.typed).word)
  }

  expect changes(text + last.text)
    == Tables { triggers: meant.map(word => Trigger { word, kind: "soft" }) }
}

test "nothing else in an after row is checked, and a comma is no space in another row" {
  expect changes("sotf after o; 1").triggers.map(trigger => trigger.word) == ["o;", "1"]
  expect changes("soft after ,") succeeds
  expect changes(each("soft c, g", "soft g - before a, e")) fails BadRow { line_number: 1, .. }
}
