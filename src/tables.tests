fn changes(text: Str) -> Tables {
  var tables = Tables {}
  tables.add_changes(text)
  tables
}

fn endings(text: Str) -> List<Ending> {
  var tables = Tables {}
  tables.add_endings(text)
  tables.endings
}

test "changes are read, whatever their case, and a repeated row counts once" {
  expect changes(
    "# Meddal\r\nsoft C G  # cath\n\nsoft c- g-\nsoft g - before a l\nsoft after dy ’i"
  )
    == Tables {
      changes: [
        Change { kind: "soft", from: "c", to: "g" },
        Change { kind: "soft", from: "g", to: "", next_letters: ["a", "l"] },
      ],
      triggers: [Trigger { word: "dy", kind: "soft" }, Trigger { word: "'i", kind: "soft" }],
    }
}

test "an ending is added, or replaces another" {
  expect endings("-au\nodd - u") == [
    Ending { added: "au", replaced: "" },
    Ending { added: "odd", replaced: "" },
    Ending { added: "odd", replaced: "u" },
  ]
}

test "a bad row is refused with its line number" {
  change =
    each("soft c", "soft c g x", "soft c c", "soft 1 g", "soft g - before", "soft g - before ae")
  expect changes("soft p b\n\n{change}") fails BadRow { line_number: 3, .. }
  expect endings("au\n{each("-", "u u", "au, iau")}") fails BadRow { line_number: 2, .. }
}

test "the starter tables can be read" {
  expect changes(starter_changes).changes.size == 19
  expect endings(starter_endings).has(Ending { added: "odd", replaced: "u" })
}
