// The ligatures that come with text from a PDF.
import server/scenarios { write_file }
import ../main {
  Session, expect_lines, output_of, refusal_of, remarks_in, rows_in, run_all, with_wordbook,
  write_rulings,
}

test "a settled word isn't asked about when it's pasted with a ligature" with scenarios {
  with_wordbook(() => {
    write_file("a", "ﬀordd")
    run_all(["accept ffordd"])
    expect_lines("check 1 a", ["Issue 1: 1 word.", "", "No new words."])
  })
}

test "a ligature in a file's name is left alone" with scenarios {
  with_wordbook(() => {
    write_file("ﬀ", "ci")
    write_file("ff", "ci")
    run_all(["reject ci"])
    expect rows_in(output_of("check 1 ﬀ ff"), "Slips") == ["  ci ×2  a slip  ff:1, ﬀ:1"]
  })
}

// U+FB00 to U+FB06, with their plain letters.
const ligatures: List<(Text, Text)> = [
  ("ﬀ", "ff"),
  ("ﬁ", "fi"),
  ("ﬂ", "fl"),
  ("ﬃ", "ffi"),
  ("ﬄ", "ffl"),
  ("ﬅ", "st"),
  ("ﬆ", "st"),
]

test "a ligature changes nothing that's printed or saved, wherever it's written" with scenarios {
  (ligature, letters) = each(ligatures)
  session = Session {
    files: [
      ("book/changes.txt", "me*al c g\nme*al * b\nme*al after a*\n"),
      ("book/endings.txt", "*au\n"),
      ("a", "Gan: Gru*ydd\na* gath, bordd, *ordd*au, Gru*, co*\u{302}, i*o, tra*, po*@a.cymru"),
      ("b", "co*, Gru*\u{302}"),
      ("long", "Gan: {"*".repeat(41)}"),
    ],
    commands: [
      "check 1 a",
      "check 1 long",
      "accept *ordd a*",
      "name Gru*",
      "dialect i*o --by Gru*ydd",
      "reject tra* --for tre*",
      "accept tra*",
      "accept '* *'",
      "name gru*",
      "check 1 a",
      "check 2 b",
      "explain i*o --by Gru*ydd",
      "withdraw i*o --by Gru*ydd",
      "withdraw *ordd*au",
      "list",
    ],
    saved: ["rulings.json", "issues/1.json"],
  }

  session.expect_same(pasted: ligature, plain: letters)
}

test "rulings and issues that were saved with ligatures are read as letters" with scenarios {
  (ligature, plain) = each(ligatures)
  with_wordbook(() => {
    write_rulings([
      ("{plain}ordd", `"word"`),
      ("{ligature}ordd", `"word"`),
      ("a{ligature}", `{"name": "A*"}`.replace("*", ligature)),
      ("cloc", `{"slip": "clo*"}`.replace("*", ligature)),
      ("dŵr", `{"dialect": {"name": "Gru*ydd", "key": "gru*ydd"}}`.replace("*", ligature)),
    ])

    record = """
      \{"writers": [
        \{"lower_case": \{"co{ligature}âd": 2, "co{plain}âd": 1}, "capitalized": \{"co{ligature}âd": 4}},
        \{"columnist": "gru{ligature}ydd", "lower_case": \{"dŵr": 1, "{ligature}ordd": 1}}
      ]}
      """
    write_file("wordbook/issues/1.json", record)
    write_file("a", "Gan: Gru{plain}ydd\nA{plain}, dŵr, dwr, co{plain}ad")
    write_file("unsigned", "dwr")
    report = output_of("check 2 a unsigned --dry-run")
    expect report.contains("New words (2)")
    expect remarks_in(report, "Spellings")
      == ["earlier co{plain}âd ×7, last in issue 1", "earlier dŵr ×1, last in issue 1"]
    expect not rows_in(report, "Spellings")[1].contains("unsigned")

    expect_lines("withdraw {ligature}ordd", [
      "{plain}ordd is no longer a word.",
      "Its forms in the recorded issues:",
      "  {plain}ordd  will be asked about again",
    ])

    expect output_of("list").lines().map(row => row.words().list().join(" ")) == [
      "A{plain} a name",
      "cloc a slip for clo{plain}",
      "dŵr a dialect spelling for Gru{plain}ydd",
    ]

    write_rulings([("{plain}ordd", `"word"`), ("{ligature}ordd", `{"slip": null}`)])
    expect refusal_of("list")
      == "wordbook/rulings.json is damaged: it has two rulings on {plain}ordd"
  })
}
