// Books that an older version saved, or that were edited by hand.
import server/scenarios { read_file, run_command, write_file }
import ../main {
  expect_lines, faults_of, output_of, refusal_of, rows_in, rulings_json, run_all, with_wordbook,
  write_rulings, write_sheet,
}
import ./slips { name_advice }

test "a word that was saved with a capital is settled, and can be withdrawn" with scenarios {
  with_wordbook(() => {
    write_rulings([("Cath", `"word"`)])
    write_file("a", "cath")
    expect_lines("check 1 a", ["Issue 1: 1 word.", "", "No new words."])
    expect output_of("withdraw Cath").starts_with("cath is no longer a word.")
  })
}

test "a saved ruling that couldn't be typed, or that conflicts, is named and left alone"
    with scenarios {
  (word, kind, problem) = each(
    ("Cath", `{"slip": null}`, "it has two rulings on cath"),
    ("dau air", `"word"`, `"dau air" isn't one word.`),
    ("", `"word"`, `"" isn't one word.`),
    ("bangor", `{"name": "bangor"}`, "the name bangor needs a capital letter"),
    ("isio", `{"dialect": {"name": " ", "key": ""}}`, "the columnist's name is blank"),
  )

  with_wordbook(() => {
    write_rulings([("cath", `"word"`), (word, kind)])
    saved = read_file("wordbook/rulings.json")
    expect refusal_of("accept ci").starts_with("wordbook/rulings.json is damaged: {problem}")
    expect read_file("wordbook/rulings.json") == saved
  })
}

test "a name that was saved with nothing but control characters keeps its rulings" with scenarios {
  with_wordbook(() => {
    write_rulings([("dŵr", `{"dialect": {"name": "\u001a", "key": "\u001a"}}`)])
    write_file(
      "wordbook/issues/1.json",
      `{"writers": [{"columnist": "\u001a", "lower_case": {"dŵr": 1}}]}`,
    )

    write_file("a", "dwr")
    expect rows_in(output_of("check 2 a"), "Spellings") == []
    expect_lines("list", ["dŵr  a dialect spelling for \u{fffd}"])
    expect output_of("withdraw dŵr --by \u{fffd}").lines()[2] == "  dŵr  will be asked about again"
  })
}

// Each text as it's written by hand, as it's read, and as a ruling's word.
table Spelling | text: Str    | tidy: Str | word: Str {
  lower        | "tîm"        | "tîm"     | "tîm"
  capital      | "Tîm"        | "Tîm"     | "tîm"
  decomposed   | "Ti\u{302}m" | "Tîm"     | "tîm"
  hidden       | "TÎ\u{ad}M"  | "TÎM"     | "tîm"
  curly        | "Ca’l"       | "Ca'l"    | "ca'l"
}

type Sort = word | slip | name | dai | mair

// A ruling that's edited into rulings.json. `other` is a slip's correction, or else the end of a
// columnist's name.
data ByHand { spelling: Spelling, sort: Sort, other: Spelling }

fn ByHand.columnist(self) -> Text { " {@sort}  {@other.text}" }

fn ByHand.saved(self) -> (Text, Text) {
  kind: Text = match @sort {
    :word => `"word"`
    :name => "\{\"name\": \"{@spelling.text}\"}"
    :slip => "\{\"slip\": \"{@other.text}\"}"
    :dai | :mair => "\{\"dialect\": \{\"name\": \"{@columnist()}\", \"key\": \"{@columnist()}\"}}"
  }

  (@spelling.text, kind)
}

fn ByHand.command(self) -> Text {
  match @sort {
    :word => "accept \"{@spelling.text}\""
    :name => "name \"{@spelling.text}\""
    :slip => "reject \"{@spelling.text}\" --for \"{@other.text}\""
    :dai | :mair => "dialect \"{@spelling.text}\" --by \"{@columnist()}\""
  }
}

// Types the rulings into a second wordbook, and returns false if any is refused. `reject` only
// repeats a slip for its own spelling, so that book starts with a tidy copy of each. It also
// refuses an accepted name, so names come last.
fn type_all(rulings: [ByHand]) -> Bool {
  run_all(["init --book typed"])
  var own_slips = Map<Text, Text>()
  for ByHand { spelling, sort, other } in rulings {
    if sort == :slip and other.word == spelling.word {
      own_slips[spelling.word] = "\{\"slip\": \"{other.tidy}\"}"
    }
  }

  write_file("typed/rulings.json", rulings_json(own_slips.map((word, kind) => (word, kind))))
  for ruling in rulings.sorted_by(ruling => ruling.sort == :name) {
    ran = run_command("{ruling.command()} --book typed")
    if ran.exit_code != 0 { return false }

    // Only a slip that's typed accepts its correction.
    if ran.stdout.ends_with("\ntîm is now a word.\n") { run_all(["withdraw tîm --book typed"]) }
  }

  true
}

fn expect_saved_as_typed(rulings: [ByHand]) {
  with_wordbook(() => {
    write_rulings(rulings.map(ruling => ruling.saved()))
    if not type_all(rulings) {
      expect refusal_of("list").starts_with("wordbook/rulings.json is damaged: ")
      return
    }

    write_file("a", "Gan: Dai Tîm\ntîm, Tîm, thîm, ca'l, Ca'l")
    withdrawals = ["", "--name", "--by 'Dai Tîm'"].map(scope => "withdraw tîm {scope}")
    for command in ["list", "check 1 a"] + withdrawals.map(line => line[..]) + ["list"] {
      expect run_command(command) == run_command("{command} --book typed")
    }
  })
}

test "any saved rulings act as if they had been typed, or are refused as they would be" (
  first: ByHand,
  second: ByHand,
) with scenarios {
  expect_saved_as_typed([first, second])
}

test "a saved slip opens beside any ruling, even if it's on a name or for itself" with scenarios {
  expect_saved_as_typed([
    ByHand { spelling: :capital, sort: each(Sort.all), other: :capital },
    ByHand { spelling: :hidden, sort: :slip, other: each(Spelling.lower, :capital, :curly) },
  ])
}

test "an older book, with ligatures and edits by hand, is checked and withdrawn from"
    with scenarios {
  with_wordbook(() => {
    write_file("wordbook/changes.txt", "soft c g\nsoft b f\nsoft m f\nnasal b m\nsoft after o dy\n")
    write_file("wordbook/endings.txt", "au\nod\n")
    write_rulings([
      ("Cath", `"word"`),
      ("ffordd", `"word"`),
      ("isio", `{"dialect": {"name": "Gruﬀydd", "key": "gruﬀydd"}}`),
      ("siân", `{"name": "Siân"}`),
      ("ﬀordd", `"word"`),
    ])

    write_file(
      "wordbook/issues/1.json",
      `{"writers": [{"lower_case": {"coﬀâd": 2, "coffâd": 1}, "capitalized": {"siân": 1}}]}`,
    )
    write_file("a.txt", "Gan: Gruffydd\nﬀordd, ffordd, gath, isio, Sian, coﬀad\n")
    expect_lines("check 2 a.txt", [
      "Issue 2: 6 words.",
      "",
      "New words (2)",
      `  coffad  coffad  a.txt:2 "coffad" by Gruffydd`,
      `  Sian    Sian    a.txt:2 "Sian" by Gruffydd`,
      "",
      "Spellings that depart from earlier issues (2)",
      "  coffad  earlier coffâd ×3, last in issue 1  a.txt:2",
      "  Sian    earlier Siân ×1, last in issue 1    a.txt:2",
    ])

    expect_lines("withdraw ﬀordd", [
      "ffordd is no longer a word.",
      "Its forms in the recorded issues:",
      "  ffordd  will be asked about again",
    ])

    expect_lines("list", ["cath  a word", "isio  a dialect spelling for Gruffydd", "Siân  a name"])
  })
}

test "an older book takes the rulings that make sense, and refuses the rest" with scenarios {
  with_wordbook(() => {
    write_file("wordbook/changes.txt", "soft c g\nsoft g - before a e i o u w y l r\n")
    write_file("wordbook/endings.txt", "au\n")
    write_rulings([
      ("caernarvon", `{"name": "Caernarvon"}`),
      ("cymro", `{"name": "Cymro"}`),
      ("dda", `"word"`),
      ("gallt", `{"slip": "allt"}`),
      ("isio", `{"dialect": {"name": "Mair\u001a", "key": "mair\u001a"}}`),
      ("mae", `"word"`),
      ("rwan", `{"dialect": {"name": "Mair", "key": "mair"}}`),
      ("y", `"word"`),
    ])

    expect run_command("reject tim --for tîm llythr --for llythyr").exit_code == 2
    expect_lines("reject gwyneb --for wyneb", [
      "gwyneb is now a slip for wyneb.",
      "wyneb is now a word.",
    ])
    expect refusal_of("reject cymru --for Cymru").contains("`name`")
    expect refusal_of("reject Caernarvon --for Caernarfon") == name_advice

    write_sheet("bad.tsv", ["w|capel", "n|Bangro", "s|Bangro|||Bangor"])
    expect faults_of("bad.tsv") == ["bad.tsv:3: {name_advice.replace("Caernarvon", "Bangro")}"]

    write_sheet("good.tsv", [
      "n|Cymru",
      "s|cymru|||Cymru",
      "s|caernarvon|||Caernarfon",
      "d|moyn||Wil O\u{92}Brien",
    ])
    expect_lines("apply good.tsv", [
      "Cymru is now a name.",
      "cymru is now a slip for Cymru.",
      "caernarvon is now a slip for Caernarfon.",
      "moyn is now a dialect spelling for Wil OBrien.",
      "Unmarked rows: 0.",
    ])

    write_file(
      "a.txt",
      [
        "Mae “Y Cymro”’n dda. Mae 'r (Cymro)'N dda.",
        "wyneb, gwyneb, allt, isio, rwan, 'ma, Gymru, gymru",
        "Gan: Mair\u{1a}",
      ].join("\n"),
    )

    expect_lines("check 1 a.txt", [
      "Issue 1: 15 words.",
      "",
      "New words (2)",
      `  allt  allt  a.txt:2 "allt" by Mair`,
      `  ma    ma    a.txt:2 "ma" by Mair`,
      "",
      "Slips to correct (2)",
      "  gwyneb  a slip for wyneb                         a.txt:2",
      "  gymru   from cymru (soft c→g), a slip for Cymru  a.txt:2",
    ])

    expect_lines("list", [
      "Caernarvon  a name",
      "caernarvon  a slip for Caernarfon",
      "Cymro       a name",
      "Cymru       a name",
      "cymru       a slip for Cymru",
      "dda         a word",
      "gallt       a slip for allt",
      "gwyneb      a slip for wyneb",
      "isio        a dialect spelling for Mair",
      "mae         a word",
      "moyn        a dialect spelling for Wil OBrien",
      "rwan        a dialect spelling for Mair",
      "wyneb       a word",
      "y           a word",
    ])
  })
}
