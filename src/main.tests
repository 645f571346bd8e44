// These tests run the real main on a simulated machine.
import system
import server/scenarios { read_file, run_command, write_file }
import ./model { Correction, Entry, Given, Mark, Step, Use, Written }
import ./samples
import ./words { Form }
import ./scenes/modeled {
  Drawn, FormIndex, expect_standings_as_modeled, explained_as_modeled, report_on, report_on_issue,
  written_of,
}

pub fn with_wordbook(scene: fn()) {
  scenarios.run(main, autostart: false, () => {
    expect output_of("init") == "Wrote changes.txt and endings.txt.\n"
    scene()
  })
}

// Runs a command that has to succeed, and returns what it printed.
pub fn output_of(command: Str) -> Text {
  ran = run_command(command)
  expect (ran.exit_code, ran.stderr) == (0, "")
  ran.stdout
}

// Runs a command that has to be refused, and returns its message.
pub fn refusal_of(command: Str) -> Text {
  ran = run_command(command)
  expect (ran.exit_code, ran.stdout) == (1, "")
  ran.stderr.trim_prefix("wordbook: ").trim_suffix("\n")
}

pub fn expect_lines(command: Str, lines: [Str]) { expect output_of(command).lines() == lines }

pub fn run_all(command_lines: [Str]) {
  for command in command_lines { _ = output_of(command) }
}

// Returns the rows under a report's heading.
pub fn rows_in(report: Str, title: Str) -> List<Str> {
  section = report.split_text("\n\n").first_where(part => part.starts_with(title)) else return []
  section.lines()[1..]
}

// Returns the second column of a report's section, which is what it says about each form.
pub fn remarks_in(report: Str, title: Str) -> List<Text> {
  rows_in(report, title).map(row => Text((row.trim().cut(' ').1 else "").cut_text(" a:").0.trim()))
}

// Returns rulings.json as it might be written by hand. Each ruling is a word, and its kind in JSON.
pub fn rulings_json(rulings: [(Text, Text)]) -> Text {
  entries = rulings.map(((word, kind)) => "\{\"word\": \"{word}\", \"kind\": {kind}}")
  "\{\"rulings\": [{entries.join(", ")}]}"
}

pub fn write_rulings(rulings: [(Text, Text)]) {
  write_file("wordbook/rulings.json", rulings_json(rulings))
}

pub const sheet_heading = "mark|form|base|columnist|correction|uses|where|others|earlier"

// Returns a sheet's rows below its heading, with a bar for each tab.
pub fn sheet_rows(command: Str) -> List<Text> {
  printed = output_of(command)
  expect printed.ends_with("\n") and not printed.has('|')
  lines = printed.lines().map(line => line.replace("\t", "|"))
  expect lines[0] == sheet_heading
  lines[1..]
}

// A bar stands for a tab.
pub fn write_sheet(file: Str, rows: [Text]) {
  write_file(file, rows.map(row => "{row.replace("|", "\t")}\n").join(""))
}

// Applies a sheet that has to be refused, and returns each line of the refusal.
pub fn faults_of(file: Str) -> List<Text> {
  saved = read_file("wordbook/rulings.json")
  refusal = refusal_of("apply {file}")
  expect refusal_of("apply {file} --dry-run") == refusal
  expect read_file("wordbook/rulings.json") == saved
  refusal.split_text("\nwordbook: ").map(line => Text(line))
}

test "a slip can be repeated, however its correction's accent was typed" with scenarios {
  with_wordbook(() => {
    run_all(["reject tim --for tîm"])
    expect_lines("reject tim --for ti\u{302}m", ["tim is already a slip for tîm."])
  })
}

test "check shows each slip's places, and both of a form's base words" with scenarios {
  with_wordbook(() => {
    write_file("a", "cathau, fodd\nCathau, gathau, bangor\ncathau")
    run_all(["accept cath bodd modd", "name Bangor", "reject cathau --for cathod"])
    expect_lines("check 1 a", [
      "Issue 1: 6 words.",
      "",
      "No new words.",
      "",
      "Slips to correct (3)",
      "  bangor     the name is written Bangor                                               a:2",
      "  cathau ×3  a slip for cathod                                                        a:1, a:2, a:3",
      "  gathau     from cathau (soft c→g), a slip for cathod, or from cath (soft c→g, -au)  a:2",
      "",
      "Forms with more than one base word (1)",
      `  fodd  bodd (soft b→f) or modd (soft m→f)  a:1 "fodd"`,
    ])
  })
}

test "a form that two slips give is shown with both of their corrections" with scenarios {
  with_wordbook(() => {
    write_file("a", "fodd")
    run_all(["reject bodd --for bod", "reject modd --for mod"])
    expect rows_in(output_of("check 1 a"), "Slips") == [
      "  fodd  from bodd (soft b→f), a slip for bod, or from modd (soft m→f), a slip for mod  a:1",
    ]

    expect_lines("explain fodd", [
      "fodd is reported as a slip.",
      "  bodd (a slip for bod)  soft b→f",
      "  modd (a slip for mod)  soft m→f",
    ])
  })
}

test "a rejected form that two accepted words give is shown with both" with scenarios {
  with_wordbook(() => {
    write_file("a", "fodd")
    run_all(["accept bodd modd", "reject fodd"])
    expect output_of("check 1 a").lines()[4..] == [
      "Slips to correct (1)",
      "  fodd  a slip  a:1",
      "",
      "Forms with more than one base word (1)",
      `  fodd  bodd (soft b→f) or modd (soft m→f)  a:1 "fodd"`,
    ]
  })
}

test "a slip's changed form is accepted if an accepted word gives it another way" with scenarios {
  with_wordbook(() => {
    write_file("a.txt", "o flaen, dy gathau, mlaen\n")
    run_all(["reject mlaen --for ymlaen", "reject cathau --for cathod", "accept blaen cath dy o"])
    expect_lines("check 1 a.txt", [
      "Issue 1: 5 words.",
      "",
      "No new words.",
      "",
      "Slips to correct (2)",
      "  gathau  from cathau (soft c→g), a slip for cathod, or from cath (soft c→g, -au)  a.txt:1",
      "  mlaen   a slip for ymlaen                                                        a.txt:1",
    ])

    expect_lines("explain flaen", ["flaen is accepted.", "  blaen (a word)  soft b→f"])

    write_file("a", "flâen")
    expect remarks_in(output_of("check 2 a --dry-run"), "Spellings")
      == ["earlier blaen ×1, last in issue 1"]
    expect output_of("withdraw mlaen").lines()[2] == "  flaen  stays settled by blaen (a word)"
  })
}

test "an article that can't be read stops the check" with scenarios {
  with_wordbook(() => {
    write_file("latin1", [0x74, 0xe2, 0x6e])
    expect refusal_of("check 1 missing") == "missing: no such file or folder"
    expect refusal_of("check 1 latin1").contains("UTF-8")
  })
}

test "after a slip and any other ruling, reports agree with the model" with scenarios {
  slip = Entry { word: each(model.Word.all), sort: :slip }
  other = Entry { word: each(model.Word.all), sort: each(model.Sort.all) }
  if other.word != slip.word or other.sort is :name | :dai | :mair {
    expect_standings_as_modeled([slip, other])
  }
}

// Here a form can have a slip and two accepted base words, or two slips.
test "after accepting some words and rejecting the rest, reports agree with the model"
    with scenarios {
  var entries = List<Entry>()
  for word in model.Word.all {
    entries.push(Entry { word, sort: each(model.Sort.word, :slip) })
  }

  expect_standings_as_modeled(entries)
}

test "a byline can't control the terminal" with scenarios {
  with_wordbook(() => {
    write_file("a", "Gan: \u{1b}[2J\nci")
    expect not output_of("check 1 a").contains("\u{1b}")
    expect not output_of("dialect ci --by '\u{1b}[2J'").contains("\u{1b}")
  })
}

test "a word processor's line break ends a byline, and a table's comment" with scenarios {
  with_wordbook(() => {
    write_file("wordbook/changes.txt", "# Meddal\u{2028}soft c g")
    write_file("a", "Gan: Mair\u{2028}gath")
    expect rows_in(output_of("check 1 a"), "New words")
      == [`  gath  gath  a:2 "gath" by Mair  or from cath`]
  })
}

test "a paragraph that's run on after a byline stops the check" with scenarios {
  run_on = "Mair Jones. Roedd y neuadd yn llawn nos Wener pan ddaeth y côr i ganu yn y dreff."
  with_wordbook(() => {
    write_file("a.txt", "cath\n")
    write_file("b.txt", "cath\nGan: {run_on}\n")
    expect refusal_of("check 1 a.txt b.txt")
      == "b.txt:2: the byline's name has more than 80 characters. Put the byline on its own line"
    expect read_file("wordbook/issues/1.json") is none

    run_all(["dialect isio --by '{run_on}'", "explain isio --by '{run_on}'"])
    run_all(["withdraw isio --by '{run_on}'"])
  })
}

test "a word that was saved with a capital is settled, and can be withdrawn" with scenarios {
  with_wordbook(() => {
    write_rulings([("Cath", `"word"`)])
    write_file("a", "cath")
    expect_lines("check 1 a", ["Issue 1: 1 word.", "", "No new words."])
    expect output_of("withdraw Cath").starts_with("cath is no longer a word.")
  })
}

table Spelling | text: Str {
  lower        | "tîm"
  capital      | "Tîm"
  decomposed   | "Ti\u{302}m"
  hidden       | "TÎ\u{ad}M"
  curly        | "Ca’l"
}

// Returns the kind as it would be written by hand, and the command that makes the same ruling.
fn by_hand_and_typed(word: Str, sort: model.Sort, other: Str) -> (Text, Text) {
  match sort {
    :word => (`"word"`, "accept \"{word}\"")
    :name => ("\{\"name\": \"{word}\"}", "name \"{word}\"")
    :slip => ("\{\"slip\": \"{other}\"}", "reject \"{word}\" --for \"{other}\"")
    :dai | :mair => {
      name = " {sort}  {other}"
      (
        "\{\"dialect\": \{\"name\": \"{name}\", \"key\": \"{name}\"}}",
        "dialect \"{word}\" --by \"{name}\"",
      )
    }
  }
}

type ByHand = (Spelling, model.Sort, Spelling)

fn Spelling.word(self) -> Text { Form.of(words.normalize(@text)).word }

// Two slips may be saved that can't be typed. One on a name is typed in lower case, and one for its
// own spelling with a mark before its correction, which is then taken out of the file.
fn expect_saved_as_typed(first: ByHand, second: ByHand) {
  with_wordbook(() => {
    run_all(["init --book typed"])
    var saved = List<(Text, Text)>(), is_refused = false
    for (word, sort, other) in [first, second] {
      saved.push((word.text, by_hand_and_typed(word.text, sort, other.text).0))
      is_on_name = sort == :slip and first.1 == :name and first.0.word() == word.word()
      mark = if sort == :slip and other.word() == word.word() { "= " } else { "" }
      typed: Text = if is_on_name { word.word() } else { word.text }
      ran = run_command("{by_hand_and_typed(typed, sort, mark + other.text).1} --book typed")
      if ran.exit_code != 0 { is_refused = true }

      // Only a slip that's typed accepts its correction.
      if sort == :slip and ran.stdout.ends_with("\ntîm is now a word.\n") {
        run_all(["withdraw tîm --book typed"])
      }
    }

    if read_file("typed/rulings.json") is some(text) {
      write_file("typed/rulings.json", text.replace("= ", ""))
    }

    write_rulings(saved)
    if is_refused {
      expect refusal_of("list").starts_with("wordbook/rulings.json is damaged: ")
      return
    }

    write_file("a", "Gan: Dai Tîm\ntîm, Tîm, thîm, ca'l, Ca'l")
    withdrawals = ["", "--name", "--by 'Dai Tîm'"].map(scope => "withdraw tîm {scope}")
    for command in ["list", "check 1 a"] + withdrawals.map(line => line[..]) + ["list"] {
      expect run_command(command) == run_command("{command} --book typed")
    }
  })
}

test "any saved rulings act as if they had been typed, or are refused as they would be" (
  first: ByHand,
  second: ByHand,
) with scenarios {
  expect_saved_as_typed(first, second)
}

test "a saved slip opens beside any ruling, even if it's on a name or for itself" with scenarios {
  expect_saved_as_typed(
    (:capital, each(model.Sort.all), :capital),
    (:hidden, :slip, each(Spelling.lower, :capital, :curly)),
  )
}

test "a saved ruling that couldn't be typed, or that conflicts, is named and left alone"
    with scenarios {
  (word, kind, problem) = each(
    ("Cath", `{"slip": null}`, "it has two rulings on cath"),
    ("dau air", `"word"`, `"dau air" isn't one word.`),
    ("", `"word"`, `"" isn't one word.`),
    ("bangor", `{"name": "bangor"}`, "the name bangor needs a capital letter"),
    ("isio", `{"dialect": {"name": " ", "key": ""}}`, "the columnist's name is blank"),
  )

  with_wordbook(() => {
    write_rulings([("cath", `"word"`), (word, kind)])
    saved = read_file("wordbook/rulings.json")
    expect refusal_of("accept ci").starts_with("wordbook/rulings.json is damaged: {problem}")
    expect read_file("wordbook/rulings.json") == saved
  })
}

test "a settled word isn't asked about when it's pasted with a ligature" with scenarios {
  with_wordbook(() => {
    write_file("a", "ﬀordd")
    run_all(["accept ffordd"])
    expect_lines("check 1 a", ["Issue 1: 1 word.", "", "No new words."])
  })
}

// U+FB00 to U+FB06, with their plain letters.
const ligatures: List<(Text, Text)> = [
  ("ﬀ", "ff"),
  ("ﬁ", "fi"),
  ("ﬂ", "fl"),
  ("ﬃ", "ffi"),
  ("ﬄ", "ffl"),
  ("ﬅ", "st"),
  ("ﬆ", "st"),
]

// Puts `letters` in every place that takes text, and returns all that's printed and saved.
fn transcript_with(letters: Str, book: Str) -> List<Text> {
  run_all(["init --book {book}"])
  for (file, text) in [
    ("{book}/changes.txt", "me*al c g\nme*al * b\nme*al after a*\n"),
    ("{book}/endings.txt", "*au\n"),
    ("a", "Gan: Gru*ydd\na* gath, bordd, *ordd*au, Gru*, co*\u{302}, i*o, tra*, po*@a.cymru"),
    ("b", "co*, Gru*\u{302}"),
    ("long", "Gan: {"*".repeat(41)}"),
  ] {
    write_file(file, text.replace("*", letters))
  }

  commands = [
    "check 1 a",
    "check 1 long",
    "accept *ordd a*",
    "name Gru*",
    "dialect i*o --by Gru*ydd",
    "reject tra* --for tre*",
    "accept tra*",
    "accept '* *'",
    "name gru*",
    "check 1 a",
    "check 2 b",
    "explain i*o --by Gru*ydd",
    "withdraw i*o --by Gru*ydd",
    "withdraw *ordd*au",
    "list",
  ]

  runs = commands.map(command => run_command("{command.replace("*", letters)} --book {book}"))
  runs.map(ran => "{ran.exit_code} {ran.stdout} {ran.stderr}")
    + ["rulings.json", "issues/1.json"].map(file => read_file("{book}/{file}") else panic("{file}"))
}

test "a ligature changes nothing that's printed or saved, wherever it's written" with scenarios {
  (ligature, letters) = each(ligatures)
  with_wordbook(() => {
    expect transcript_with(ligature, "pasted") == transcript_with(letters, "plain")
  })
}

test "a ligature in a file's name is left alone" with scenarios {
  with_wordbook(() => {
    write_file("ﬀ", "ci")
    write_file("ff", "ci")
    run_all(["reject ci"])
    expect rows_in(output_of("check 1 ﬀ ff"), "Slips") == ["  ci ×2  a slip  ff:1, ﬀ:1"]
  })
}

test "rulings and issues that were saved with ligatures are read as letters" with scenarios {
  (ligature, plain) = each(ligatures)
  with_wordbook(() => {
    write_rulings([
      ("{plain}ordd", `"word"`),
      ("{ligature}ordd", `"word"`),
      ("a{ligature}", `{"name": "A*"}`.replace("*", ligature)),
      ("cloc", `{"slip": "clo*"}`.replace("*", ligature)),
      ("dŵr", `{"dialect": {"name": "Gru*ydd", "key": "gru*ydd"}}`.replace("*", ligature)),
    ])

    record = """
      \{"writers": [
        \{"lower_case": \{"co{ligature}âd": 2, "co{plain}âd": 1}, "capitalized": \{"co{ligature}âd": 4}},
        \{"columnist": "gru{ligature}ydd", "lower_case": \{"dŵr": 1, "{ligature}ordd": 1}}
      ]}
      """
    write_file("wordbook/issues/1.json", record)
    write_file("a", "Gan: Gru{plain}ydd\nA{plain}, dŵr, dwr, co{plain}ad")
    write_file("unsigned", "dwr")
    report = output_of("check 2 a unsigned --dry-run")
    expect report.contains("New words (2)")
    expect remarks_in(report, "Spellings")
      == ["earlier co{plain}âd ×7, last in issue 1", "earlier dŵr ×1, last in issue 1"]
    expect not rows_in(report, "Spellings")[1].contains("unsigned")

    expect_lines("withdraw {ligature}ordd", [
      "{plain}ordd is no longer a word.",
      "Its forms in the recorded issues:",
      "  {plain}ordd  will be asked about again",
    ])

    expect output_of("list").lines().map(row => row.words().list().join(" ")) == [
      "A{plain} a name",
      "cloc a slip for clo{plain}",
      "dŵr a dialect spelling for Gru{plain}ydd",
    ]

    write_rulings([("{plain}ordd", `"word"`), ("{ligature}ordd", `{"slip": null}`)])
    expect refusal_of("list")
      == "wordbook/rulings.json is damaged: it has two rulings on {plain}ordd"
  })
}

test "an article that's named twice is counted once" with scenarios {
  with_wordbook(() => {
    write_file("a", "ci")
    expect output_of("check 1 a a").lines()[0] == "Issue 1: 1 word."
    expect (read_file("wordbook/issues/1.json") else "").contains(`"ci": 1`)
  })
}

type FileIndex = Int where 0 <= it < 4

test "any articles are each read once, where they're first named as typed" (
  first: FileIndex,
  rest: List<FileIndex>,
) with scenarios {
  files = ([first] + rest).map(index => ["a", "b", "./a", "A"][index])
  once = Set.of(files).keys()
  with_wordbook(() => {
    for file in ["a", "b", "A"] { write_file(file, "ci") }
    report = output_of("check 1 {files.join(" ")}")
    expect report.starts_with("Issue 1: {once.size} word")
    expect report.contains(" {files[0]}:1 ")
    expect report == output_of("check 2 {once.join(" ")}").replace("Issue 2", "Issue 1")
    expect read_file("wordbook/issues/1.json") == read_file("wordbook/issues/2.json")
  })
}

test "an empty correction is refused" with scenarios {
  with_wordbook(() => {
    expect refusal_of(`reject foo --for ""`) == "the correction is blank"
    expect read_file("wordbook/rulings.json") is none
  })
}

test "a correction with nothing to see is refused if it's typed, and is none if it's saved"
    with scenarios {
  unseen = samples.spaces.char_list().map(c => "{c}") + samples.line_ends
  blank = each(unseen + ["", "\u{ad}", "\u{200b} \u{feff}"])
  with_wordbook(() => {
    expect refusal_of("reject ci foo --for '{blank}'") == "the correction is blank"
    expect read_file("wordbook/rulings.json") is none

    escaped = blank.char_list().map(c => `\u` + Int(c).hex(4)).join("")
    write_rulings([("foo", `{"slip": "*"}`.replace("*", escaped)), ("Foo", `{"slip": null}`)])
    expect_lines("list", ["foo  a slip"])
    expect_lines("reject foo", ["foo is already a slip."])
    run_all(["reject ci --for 'y{blank}ci'"])
  })
}

test "a repeated file, a comma and a byline of just 80 characters are read together"
    with scenarios {
  with_wordbook(() => {
    write_file("wordbook/changes.txt", "soft b f\nsoft m f\nsoft after o, dy\n")
    write_rulings([("o", `"word"`)])
    write_file("a.txt", "o flas\n")
    write_file("b.txt", "Gan:   {"Siân ".repeat(15)}Lewis  \no\n")
    expect_lines("check 1 a.txt b.txt a.txt", [
      "Issue 1: 3 words.",
      "",
      "New words (1)",
      `  blas  flas  a.txt:1 "o flas"  or from mlas`,
    ])
  })
}

test "an older book, with ligatures and edits by hand, is checked and withdrawn from"
    with scenarios {
  with_wordbook(() => {
    write_file("wordbook/changes.txt", "soft c g\nsoft b f\nsoft m f\nnasal b m\nsoft after o dy\n")
    write_file("wordbook/endings.txt", "au\nod\n")
    write_rulings([
      ("Cath", `"word"`),
      ("ffordd", `"word"`),
      ("isio", `{"dialect": {"name": "Gruﬀydd", "key": "gruﬀydd"}}`),
      ("siân", `{"name": "Siân"}`),
      ("ﬀordd", `"word"`),
    ])

    write_file(
      "wordbook/issues/1.json",
      `{"writers": [{"lower_case": {"coﬀâd": 2, "coffâd": 1}, "capitalized": {"siân": 1}}]}`,
    )
    write_file("a.txt", "Gan: Gruffydd\nﬀordd, ffordd, gath, isio, Sian, coﬀad\n")
    expect_lines("check 2 a.txt", [
      "Issue 2: 6 words.",
      "",
      "New words (2)",
      `  coffad  coffad  a.txt:2 "coffad" by Gruffydd`,
      `  Sian    Sian    a.txt:2 "Sian" by Gruffydd`,
      "",
      "Spellings that depart from earlier issues (2)",
      "  coffad  earlier coffâd ×3, last in issue 1  a.txt:2",
      "  Sian    earlier Siân ×1, last in issue 1    a.txt:2",
    ])

    expect_lines("withdraw ﬀordd", [
      "ffordd is no longer a word.",
      "Its forms in the recorded issues:",
      "  ffordd  will be asked about again",
    ])

    expect_lines("list", ["cath  a word", "isio  a dialect spelling for Gruffydd", "Siân  a name"])
  })
}

// A small wordbook with one recorded issue, and two articles for the next.
fn write_second_issue() {
  write_file(
    "wordbook/changes.txt",
    "soft p b\nsoft c g\nsoft b f\nsoft m f\nnasal c ngh\nsoft after o dy\nnasal after fy\n",
  )
  write_file("wordbook/endings.txt", "au\nod\n")
  run_all(["accept dy fy o plas tîm"])
  write_file("wordbook/issues/1.json", `{"writers": [{"lower_case": {"tîm": 3}}]}`)
  write_file("a.txt", "Gan: Mair\ndy gath, fy nghath\ntim, isio, o flas\n")
  write_file("b.txt", "Gan: Wil \"Bach\"\nisio, pentra, o Fangor\ndy gath\n")
}

test "a sheet has a row for each new form, and records nothing" with scenarios {
  with_wordbook(() => {
    write_second_issue()
    expect sheet_rows("sheet 2 a.txt b.txt") == [
      `|Fangor|Bangor|"Wil ""Bach"""||1|b.txt:2 o Fangor|Mangor|`,
      "|flas|blas|Mair||1|a.txt:3 o flas|mlas|",
      "|gath|cath|||2|a.txt:2 dy gath||",
      "|nghath|cath|Mair||1|a.txt:2 fy nghath||",
      "|isio|isio|||2|a.txt:3 isio||",
      `|pentra|pentra|"Wil ""Bach"""||1|b.txt:2 pentra||`,
      "|tim|tim|Mair||1|a.txt:3 tim||tîm ×3, last in issue 1",
    ]

    expect read_file("wordbook/issues/2.json") is none
    expect sheet_rows("sheet 1 a.txt a.txt").last() == "|tim|tim|Mair||1|a.txt:3 tim||"
  })
}

test "a sheet with no new words has just its heading" with scenarios {
  with_wordbook(() => {
    write_file("a", "gath, cathau")
    run_all(["accept cath", "reject cathau"])
    expect sheet_rows("sheet 1 a") == []
  })
}

test "a sheet refuses the articles that check does" with scenarios {
  file = each("missing", "latin1", "two", "long")
  with_wordbook(() => {
    write_file("latin1", [0x74, 0xe2, 0x6e])
    write_file("two", "Gan: Mair\nGan: Dai")
    write_file("long", "Gan: {"a".repeat(81)}")
    expect refusal_of("sheet 1 {file}") == refusal_of("check 1 {file}")
  })
}

test "a sheet has each of a form's departures, and all of its other base words" with scenarios {
  with_wordbook(() => {
    write_file("dai", "Gan: Dai\ntân, tân, tàn")
    run_all(["dialect tân --by Dai", "check 1 dai"])
    write_file("dai", "Gan: Dai\ntan")
    write_file("mair", "Gan: Mair\ntan, fam")
    expect sheet_rows("sheet 2 dai mair") == [
      "|fam|fam|Mair||1|mair:2 fam|bam, mam|",
      "|tan|tan|||2|dai:2 tan||tân ×2, last in issue 1; tàn ×1, last in issue 1",
    ]
  })
}

test "a file's name or a byline can't add to a sheet's cells, or control the terminal"
    with scenarios {
  with_wordbook(() => {
    write_file("a\tb\nw", "Gan: \u{1b}[2J\nci")
    expect sheet_rows("sheet 1 'a\tb\nw'") == ["|ci|ci|[2J||1|a\u{fffd}b\u{fffd}w:2 ci||"]
    expect not output_of("check 1 'a\tb\nw'").has('\t')
  })
}

// Returns the row that `check` prints for a sheet's row, with single spaces.
fn as_query_row(row: [Str], has_base: Bool) -> Text {
  [_, form, base, columnist, _, uses, first, others, _] = row else panic("{row} isn't nine cells")
  place = first.cut(' ').0
  var parts = List<Text>()
  if has_base { parts.push(base) }
  parts.push(if uses == "1" { form } else { "{form} ×{uses}" })
  parts.push("{place} \"{first[place.size + 1..]}\"")
  if not columnist.is_empty() { parts.push("by {columnist}") }
  if not others.is_empty() { parts.push("or from {others}") }
  parts.join(" ")
}

test "after any rulings, a sheet has just the queries that check and the model have" (
  rulings: (Entry?, Entry?, Entry?),
  earlier: List<Drawn>,
  drawn: List<Drawn>,
) with scenarios {
  set_time_limit(120s)
  with_wordbook(() => {
    var entries = List<Entry>()
    for entry in [rulings.0, rulings.1, rulings.2].filter_map(entry => entry) {
      if Step.rule(entry).apply(edit entries) { run_all([Step.rule(entry).command()]) }
    }

    past = earlier.map(each => Use { written: written_of(each), is_in_second_issue: false })
    issue = drawn.map(written_of)
    _ = report_on_issue(1, past.map(use => use.written))
    report = report_on_issue(2, issue)
    lines = sheet_rows("sheet 2 dai mair unsigned")
    rows = lines.map(line => line.split('|').list())

    var as_queries = List<Text>()
    for at, row in rows {
      as_queries.push(as_query_row(row, at == 0 or rows[at - 1][2] != row[2]))
    }

    expect as_queries == rows_in(report, "New words").map(row => row.words().list().join(" "))

    new = issue.filter(written => written.is_asked_about(entries))
    expect rows.map(row => row[1].lower_ascii()).sorted()
      == Set.of(new.map(written => written.form)).keys().sorted()
    for row in rows {
      uses = issue.filter(written => written.form == row[1].lower_ascii())
      bases = "{row[1]} {row[2]} {row[7]}".replace(",", "").words().map(base => base.lower_ascii())
      expect Set.of(bases) == uses[0].offered_bases(entries)
      expect row[8].split_text("; ")
          .filter(cell => cell != "")
          .map(cell => "earlier {cell}")
          .sorted()
        == Set.of(uses.filter_map(written => written.departure(entries, past))).keys().sorted()
    }
  })
}

fn write_marked_sheet() {
  write_sheet("marked.tsv", [
    sheet_heading,
    `n|Fangor|Bangor|"Wil ""Bach"""||1|b.txt:2 o Fangor|Mangor|`,
    "|flas|blas|Mair||1|a.txt:3 o flas|mlas|",
    "w|gath|cath|||2|a.txt:2 dy gath||",
    "w|nghath|cath|Mair||1|a.txt:2 fy nghath||",
    "d|isio|isio|Mair||2|a.txt:3 isio||",
    `d|pentra|pentra|"Wil ""Bach"""||1|b.txt:2 pentra||`,
    "s|tim|tim|Mair|tîm|1|a.txt:3 tim||tîm ×3, last in issue 1",
  ])
}

test "a marked sheet's rulings are made, but not by a dry run" with scenarios {
  printed = """
    Bangor is now a name.
    cath is now a word.
    isio is now a dialect spelling for Mair.
    pentra is now a dialect spelling for Wil "Bach".
    tim is now a slip for tîm.
    Unmarked rows: 1.

    """
  with_wordbook(() => {
    write_second_issue()
    write_marked_sheet()
    saved = read_file("wordbook/rulings.json")
    expect output_of("apply marked.tsv --dry-run") == printed + "Nothing was saved.\n"
    expect read_file("wordbook/rulings.json") == saved

    expect output_of("apply marked.tsv") == printed
    expect sheet_rows("sheet 2 a.txt b.txt")
      == ["|flas|blas|Mair||1|a.txt:3 o flas|mlas|", `|isio|isio|"Wil ""Bach"""||1|b.txt:2 isio||`]

    expect output_of("apply marked.tsv") == printed.replace(" now ", " already ")
    run_all([`withdraw pentra --by 'Wil "Bach"'`, "withdraw Bangor --name"])
  })
}

test "every faulty row is named, and then nothing is saved" with scenarios {
  with_wordbook(() => {
    write_second_issue()
    write_marked_sheet()
    run_all(["apply marked.tsv"])
    write_sheet("bad.tsv", [
      "w|ysgol",
      "x|capel",
      "w|tim",
      "w|eglwys|||eglwysi",
      "n|fethesda|Bethesda",
      "w|ffyrdd|ffordd",
    ])

    expect faults_of("bad.tsv") == [
      `bad.tsv:2: "x" isn't a mark. Use w, n, d or s`,
      "bad.tsv:3: tim is already a slip for tîm. Withdraw that ruling first",
      "bad.tsv:4: it has a correction, but isn't marked s",
      "bad.tsv:5: fethesda needs a capital letter to be a form of the name Bethesda",
      "bad.tsv:6: the tables don't make ffyrdd from ffordd",
    ]

    write_sheet("clash.tsv", ["w|gathau|cath", "s|cathau|cath||cathod"])
    expect faults_of("clash.tsv")
      == ["clash.tsv:1: gathau would be reported as a slip, since cathau is rejected"]
  })
}

test "a starting list can be written by hand" with scenarios {
  with_wordbook(() => {
    write_second_issue()
    write_marked_sheet()
    run_all(["apply marked.tsv"])
    write_sheet("start.tsv", [
      "\u{feff}W|ﬀordd\r",
      "||\r",
      "\"w\"| gathod |\"cath\"|Dai||x|y\r",
      "w|fawr|mawr\r",
      "s|gapal|capel|Dai|capel\r",
      "w|Mawr\r",
    ])

    expect_lines("apply start.tsv", [
      "ffordd is now a word.",
      "cath is already a word.",
      "mawr is now a word.",
      "gapal is now a slip for capel.",
      "capel is now a word.",
      "Unmarked rows: 0.",
    ])

    expect_lines("list", [
      "Bangor  a name",
      "capel   a word",
      "cath    a word",
      "dy      a word",
      "ffordd  a word",
      "fy      a word",
      "gapal   a slip for capel",
      "isio    a dialect spelling for Mair",
      "mawr    a word",
      "o       a word",
      `pentra  a dialect spelling for Wil "Bach"`,
      "plas    a word",
      "tim     a slip for tîm",
      "tîm     a word",
    ])
  })
}

test "a sheet that comes back unmarked or empty makes no ruling" with scenarios {
  with_wordbook(() => {
    write_file("a", "Gan: \"Wil\"\nmark, w, s")
    write_file("unmarked", output_of("sheet 1 a"))
    write_file("empty", "")
    expect_lines("apply unmarked", ["Unmarked rows: 3."])
    expect_lines("apply empty", ["Unmarked rows: 0."])
    expect output_of("list") == ""
  })
}

test "a sheet that can't be read is refused, and none can control the terminal" with scenarios {
  with_wordbook(() => {
    write_file("latin1", [0x77, 0x09, 0x74, 0xe2, 0x6e])
    expect faults_of("missing") == ["missing: no such file or folder"]
    expect faults_of("latin1")[0].contains("UTF-8")

    write_sheet("bad", ["\u{1b}[2J|ci"])
    write_sheet("good", ["s|ci|||\u{1b}[2J"])
    expect not refusal_of("apply bad").contains("\u{1b}")
    expect not output_of("apply good").contains("\u{1b}")
  })
}

// Applies the sheet, and deletes its faulty rows until it's taken, as a volunteer might. It then
// has to print and save the same as the commands that it stands for.
fn expect_sheet_as_modeled(earlier: [Entry], drawn: [Mark]) {
  with_wordbook(() => {
    run_all(["init --book typed"])
    var entries = List<Entry>(), sheet = copy drawn
    for entry in earlier {
      command = Step.rule(entry).command()
      if Step.rule(entry).apply(edit entries) { run_all([command, "{command} --book typed"]) }
    }

    loop {
      write_sheet("marked", sheet.map(mark => mark.row()))
      faulty = model.faulty_rows(entries, sheet)
      if faulty.is_empty() { break }
      expect faults_of("marked").map(fault => Text(fault.cut(' ').0))
        == faulty.map(at => "marked:{at + 1}:")
      for at in reverse faulty { _ = sheet.remove(at) }
    }

    var different = List<Entry>()
    for mark in sheet { different.push_unique(mark.entry) }
    typed = different.map(entry => output_of("{Step.rule(entry).command()} --book typed"))
    expect output_of("apply marked") == typed.join("") + "Unmarked rows: 0.\n"
    expect output_of("list") == output_of("list --book typed")

    for mark in sheet.filter(mark => mark.entry.sort != :slip) {
      written = mark.written()
      expect report_on([written.form], written.has_capital, written.writer).lines()[2..3]
        == ["No new words."]
      by = if written.writer == :unsigned { "" } else { " --by {written.writer}" }
      expect output_of("explain {written.typed()}{by}").starts_with("{written.form} is accepted.")
    }
  })
}

test "after any rulings, any sheet is refused or applied as the model says" (
  earlier: (Entry?, Entry?),
  drawn: List<(Entry, FormIndex, Bool)>,
) with scenarios {
  set_time_limit(120s)
  expect_sheet_as_modeled(
    [earlier.0, earlier.1].filter_map(entry => entry),
    drawn.map(((entry, index, has_capital)) => Mark {
      entry,
      form: model.forms[index],
      has_capital,
    }),
  )
}

// Drawn rows seldom have a form of their own base, with just one slip in its way.
test "any form of a word can be marked above or below any slip, as the model says" with scenarios {
  set_time_limit(120s)
  entry = Entry { word: :modd, sort: each(model.Sort.word, :name, :dai) }
  mark = Mark { entry, form: each("modd", "fodd", "moddau", "foddau"), has_capital: true }
  slip = Entry { word: each(model.Word.all), sort: :slip }
  rejection = Mark { entry: slip, form: "modd", has_capital: false }
  expect_sheet_as_modeled([], each<List<Mark>>([mark, rejection], [rejection, mark]))
}

// A small wordbook, with a slip from before corrections were accepted.
fn write_book_with_old_slip() {
  write_file("wordbook/changes.txt", "soft c g\nsoft t d\nsoft after dy\n")
  write_file("wordbook/endings.txt", "au\nod\n")
  write_rulings([("cath", `"word"`), ("dy", `"word"`), ("mlaen", `{"slip": "ymlaen"}`)])
}

test "a new slip's correction becomes an ordinary word, and a saved one's doesn't" with scenarios {
  with_wordbook(() => {
    write_book_with_old_slip()
    write_file("a.txt", "dy dîm, tîm, tim, ymlaen\n")
    expect_lines("reject tim timm --for tîm", [
      "tim is now a slip for tîm.",
      "timm is now a slip for tîm.",
      "tîm is now a word.",
    ])

    expect_lines("check 1 a.txt", [
      "Issue 1: 5 words.",
      "",
      "New words (1)",
      `  ymlaen  ymlaen  a.txt:1 "ymlaen"`,
      "",
      "Slips to correct (1)",
      "  tim  a slip for tîm  a.txt:1",
    ])

    expect_lines("reject gatth --for gath", ["gatth is now a slip for gath."])
    expect_lines("withdraw tîm", [
      "tîm is no longer a word.",
      "Its forms in the recorded issues:",
      "  dîm  will be asked about again",
      "  tîm  will be asked about again",
    ])

    expect_lines("reject tim --for tîm", ["tim is already a slip for tîm."])
  })
}

test "a correction outlasts its slip, and isn't accepted by a refused command" with scenarios {
  with_wordbook(() => {
    expect_lines("reject llythr --for llythyr", [
      "llythr is now a slip for llythyr.",
      "llythyr is now a word.",
    ])

    run_all(["withdraw llythr"])
    expect refusal_of("reject tim llythyr --for tîm").starts_with("llythyr is already a word.")
    expect_lines("list", ["llythyr  a word"])
  })
}

test "correcting a columnist's slip doesn't make their dialect the rule for others" with scenarios {
  with_wordbook(() => {
    run_all(["dialect isio --by Mair"])
    expect_lines("reject isho --for isio", ["isho is now a slip for isio."])
    expect output_of("explain isio --by Dai").starts_with("isio is new.")
    expect_lines("accept isio", ["isio is now a word."])
  })
}

test "a sheet's corrections are accepted last and in order, but not by a dry run" with scenarios {
  printed = """
    capal is now a slip for capel.
    gapal is now a slip for gapel.
    ysgl is now a slip for ysgol.
    ynol is now a slip for yn ôl.
    maeyr is now a slip for mae'r.
    bangro is now a slip for Bangor.
    mlaen is already a slip for ymlaen.
    ysgol is now a word.
    llythr is now a slip for llythyr.
    llthyr is now a slip for llythyr.
    capel is now a word.
    llythyr is now a word.
    Unmarked rows: 1.

    """
  with_wordbook(() => {
    write_book_with_old_slip()
    run_all(["reject tim timm --for tîm", "reject gatth --for gath", "withdraw tîm"])
    write_sheet("marked.tsv", [
      "s|capal|||capel",
      "s|gapal|||gapel",
      "s|ysgl|||ysgol",
      "s|ynol|||yn ôl",
      "s|maeyr|||mae'r",
      "s|Bangro|||Bangor",
      "s|mlaen|||ymlaen",
      "|eglwys",
      "w|ysgol",
      "s|llythr|||llythyr",
      "s|llthyr|||llythyr",
    ])

    saved = read_file("wordbook/rulings.json")
    expect output_of("apply marked.tsv --dry-run") == printed + "Nothing was saved.\n"
    expect read_file("wordbook/rulings.json") == saved

    expect output_of("apply marked.tsv") == printed
    expect_lines("list", [
      "bangro   a slip for Bangor",
      "capal    a slip for capel",
      "capel    a word",
      "cath     a word",
      "dy       a word",
      "gapal    a slip for gapel",
      "gatth    a slip for gath",
      "llthyr   a slip for llythyr",
      "llythr   a slip for llythyr",
      "llythyr  a word",
      "maeyr    a slip for mae'r",
      "mlaen    a slip for ymlaen",
      "tim      a slip for tîm",
      "timm     a slip for tîm",
      "ynol     a slip for yn ôl",
      "ysgl     a slip for ysgol",
      "ysgol    a word",
    ])
  })
}

// Each ruling of the model's, and if it's a slip, its correction and whether it has a capital.
type Corrected = (Entry, Correction, Bool)

// Makes the `typed` rulings one by one, and then the `marked` ones on a sheet, which is tried with
// its faulty rows and then without. A slip that's repeated has the correction that it first had.
fn expect_corrections_as_modeled(typed: [Corrected], marked: [Corrected]) {
  with_wordbook(() => {
    var entries = List<Entry>(), given = Map<model.Word, Correction>()
    for (entry, drawn, has_capital) in typed {
      correction = copy given.get(entry.word) else drawn
      var command = Step.rule(entry).command(), asked = List<Correction>()
      if entry.sort == :slip {
        command = "reject {entry.word.typed(has_capital)} --for \"{correction.typed()}\""
        if not entries.has(entry) { asked.push(correction) }
      }

      if entry.make(correction, has_capital, edit entries, edit given) {
        expect output_of(command).lines()[1..].join("\n")
          == lines_for(edit entries, given, asked).join("\n")
      } else {
        _ = refusal_of(command)
      }
    }

    var rows = List<Text>(), different = List<Entry>(), asked = List<Correction>()
    var faulty = List<Int>()
    for at, (entry, drawn, has_capital) in marked {
      correction = copy given.get(entry.word) else drawn
      rows.push(
        if entry.sort == :slip {
          "s|{entry.word.typed(has_capital)}||dai|{correction.typed()}"
        } else {
          Mark { entry, form: entry.word.name, has_capital: true }.row()
        }
      )

      is_new = not entries.has(entry)
      if entry.make(correction, has_capital, edit entries, edit given) {
        different.push_unique(entry)
        if entry.sort == :slip and is_new { asked.push(correction) }
      } else {
        faulty.push(at)
      }
    }

    if not faulty.is_empty() {
      write_sheet("marked", rows)
      expect faults_of("marked").map(fault => Text(fault.cut(' ').0))
        == faulty.map(at => "marked:{at + 1}:")
      for at in reverse faulty { _ = rows.remove(at) }
    }

    write_sheet("marked", rows)
    expect output_of("apply marked").lines()[different.size..].join("\n")
      == (lines_for(edit entries, given, asked) + ["Unmarked rows: 0."]).join("\n")

    listings = entries.map(
      entry => entry.listing()
        + if entry.sort == :slip { " for {given[entry.word].typed()}" } else { "" }
    )

    expect output_of("list").lines().map(row => row.words().list().join(" ")).sorted()
      == listings.sorted()

    for _, correction in given {
      form = correction.word.name
      written = Written { form, has_capital: correction.shape == :with_capital, writer: :dai }
      _ = explained_as_modeled(written, model.bearing_on(form, entries, given))
    }
  })
}

fn lines_for(edit entries: List<Entry>, given: Given, asked: [Correction]) -> List<Text> {
  model.accept_corrections(edit entries, given, asked).map(word => "{word} is now a word.")
}

test "after any rulings, any sheet's corrections are accepted as the model says" (
  typed: (Corrected?, Corrected?),
  marked: List<Corrected>,
) with scenarios {
  set_time_limit(120s)
  expect_corrections_as_modeled([typed.0, typed.1].filter_map(ruling => ruling), marked)
}

// Drawn sheets seldom have a correction with just one ruling in its way.
test "any correction can be typed or marked beside any ruling, as the model says" with scenarios {
  set_time_limit(120s)
  other = Entry { word: each(model.Word.all), sort: each(model.Sort.all) }
  beside = (other, Correction { word: :bodd, shape: :plain }, false)
  slip = (
    Entry { word: :moddf, sort: :slip },
    Correction { word: each(model.Word.all), shape: :plain },
    false,
  )
  if each(true, false) {
    expect_corrections_as_modeled([beside, slip], [])
  } else {
    expect_corrections_as_modeled([], [slip, beside])
  }
}

test "any slip can have any correction, as the model says" with scenarios {
  slip = Entry { word: each(model.Word.all), sort: :slip }
  correction = Correction { word: each(model.Word.all), shape: each(model.Shape.all) }
  expect_corrections_as_modeled([(slip, correction, false)], [])
}

// Drawn rulings seldom fall on one spelling.
test "a name, a word and a slip for itself come in any order, as the model says" with scenarios {
  set_time_limit(120s)
  var rulings = List<Corrected>()
  for _ in 0..3 {
    sort = each(model.Sort.name, :word, :slip)
    shape = if sort == :slip { each(model.Shape.all) } else { :plain }
    has_capital = sort == :slip and each(false, true)
    rulings.push((Entry { word: :modd, sort }, Correction { word: :modd, shape }, has_capital))
  }

  typed = each(0..=3)
  expect_corrections_as_modeled(rulings[..typed], rulings[typed..])
}

test "a correction that's a changed form of its slip is accepted" with scenarios {
  with_wordbook(() => {
    expect_lines("reject gwyneb --for wyneb", [
      "gwyneb is now a slip for wyneb.",
      "wyneb is now a word.",
    ])

    write_file("a", "wyneb, Wyneb, ngwyneb")
    expect remarks_in(output_of("check 1 a"), "Slips")
      == ["from gwyneb (nasal g→ng), a slip for wyneb"]
  })
}

test "a saved slip's correction is new in every command, and in earlier issues" with scenarios {
  with_wordbook(() => {
    write_rulings([("gallt", `{"slip": "Allt"}`)])
    write_file("a", "allt, gallt")
    expect_lines("reject gallt --for Allt", ["gallt is already a slip for Allt."])
    expect_lines("explain allt", ["allt is new. Its base word could be:", "  allt  as it stands"])
    expect sheet_rows("sheet 1 a") == ["|allt|allt|||1|a:1 allt||"]
    expect remarks_in(output_of("check 1 a"), "Slips") == ["a slip for Allt"]

    write_file("a", "âllt")
    expect remarks_in(output_of("check 2 a"), "Spellings") == ["earlier allt ×1, last in issue 1"]
    expect output_of("withdraw gallt").lines()[2..] == ["  gallt  will be asked about again"]
  })
}

test "a word can't be a slip for itself, unless its correction is an accepted name" with scenarios {
  advice = "cymru can't be a slip for its own spelling. If it's a name, accept it with `name` first, and give that as the correction"
  with_wordbook(() => {
    expect refusal_of("reject ci cymru --for Cymru") == advice
    expect refusal_of("reject ﬀordd --for ffordd") == advice.replace("cymru", "ffordd")
    write_sheet("marked", ["s|cymru|||Cymru", "n|Cymru", "s|cymru|||Cymru"])
    expect faults_of("marked") == ["marked:1: {advice}"]
    expect read_file("wordbook/rulings.json") is none

    run_all(["name Cymru"])
    expect refusal_of("reject cymru --for cymru") == advice
    expect refusal_of("reject gymru --for Gymru") == advice.replace("cymru", "gymru")
    expect_lines("reject cymru --for Cymru", ["cymru is now a slip for Cymru."])
  })
}

test "a saved slip for its own spelling is still a slip, and can be repeated" with scenarios {
  with_wordbook(() => {
    write_rulings([("cymru", `{"slip": "Cymru"}`)])
    write_file("a", "Cymru, Gymru")
    expect remarks_in(output_of("check 1 a"), "Slips")
      == ["a slip for Cymru", "from cymru (soft c→g), a slip for Cymru"]
    expect_lines("reject cymru --for Cymru", ["cymru is already a slip for Cymru."])
  })
}

const name_advice =
  "Caernarvon is an accepted name. To reject it, run `withdraw Caernarvon --name` first"

test "an accepted name can't be rejected with a capital" with scenarios {
  typed = each("Caernarvon", "CAERNARVON")
  with_wordbook(() => {
    write_sheet("marked", ["n|Caernarvon", "s|{typed}|caernarvon||Caernarfon", "w|caernarvon"])
    expect faults_of("marked") == ["marked:2: {name_advice}"]

    run_all(["name Caernarvon"])
    expect refusal_of("reject ci {typed} --for Caernarfon") == name_advice
    expect_lines("list", ["Caernarvon  a name"])

    run_all(["withdraw Caernarvon --name", "reject {typed}"])
    expect output_of("explain {typed}").starts_with("caernarvon is reported as a slip.")
  })
}

test "a name and a slip can still share a spelling" with scenarios {
  rulings = each<List<Str>>(
    ["name Caernarvon", "reject caernarvon"],
    ["reject Caernarvon", "name Caernarvon"],
  )

  with_wordbook(() => {
    run_all(rulings)
    expect_lines("list", ["Caernarvon  a name", "caernarvon  a slip"])
    expect_lines("reject caernarvon", ["caernarvon is already a slip."])
    expect refusal_of("reject Caernarvon") == name_advice
  })
}

test "a contraction after a quote, a bracket, a full stop or a space isn't a word" with scenarios {
  line =
    each("Mae “Y Cymro”’n dda.", "Mae (Y Cymro)'n dda", "Mae y Cyf.'n dda", "Mae 'r Cymro y dda")
  with_wordbook(() => {
    write_file("a", line)
    run_all(["accept mae y cymro dda cyf"])
    expect_lines("check 1 a", ["Issue 1: 4 words.", "", "No new words."])
  })
}

test "a contraction that stands alone helps to guess the next word's base" with scenarios {
  with_wordbook(() => {
    write_file("a", "“a”’i chath")
    run_all(["accept a"])
    expect rows_in(output_of("check 1 a"), "New words") == [`  cath  chath  a:1 "'i chath"`]
  })
}

// Marks the one row of an article's sheet `d`, and expects that to settle it.
fn expect_dialect_mark_settles(article: Str) {
  write_file("a", article)
  [_, row] = output_of("sheet 1 a").lines() else panic("the sheet has one row")
  write_file("marked", "d{row}")
  run_all(["apply marked"])
  expect_lines("check 1 a", ["Issue 1: 1 word.", "", "No new words."])
}

test "a word marked d is settled though its byline has a control character" with scenarios {
  with_wordbook(() => {
    expect_dialect_mark_settles("isio\nGan: {each("Mair\u{1a}", "Ma\u{92}ir")}")
    expect_lines("list", ["isio  a dialect spelling for Mair"])
  })
}

// Each piece of a name is any character, or one that a sheet or a byline treats specially.
type NamePiece = any_char(Char) | control(u8) | stray_byte(u8) | quote | space | accent

fn NamePiece.text(self) -> Text {
  match self {
    :any_char(c) => "{c}"
    :control(byte) => "{Char(byte & 0x9f)}"
    :stray_byte(byte) => system.decode_file_name([byte | 0x80])
    :quote => `"`
    :space => " "
    :accent => "\u{302}"
  }
}

test "whatever its byline has, a printed row that's marked d settles its form" (
  pieces: [NamePiece; 6],
) with scenarios {
  // The byline's own line has to have the whole name.
  texts = pieces.map(piece => piece.text()).filter(text => not samples.line_ends.has(text))
  half = texts.size / 2
  with_wordbook(() => {
    expect_dialect_mark_settles("isio\nGan: {texts[..half].join("")}W{texts[half..].join("")}")
  })
}

// Puts `hidden` in each place that has a columnist's name, and returns all that's printed and
// saved.
fn transcript_of_names(hidden: Str, book: Str) -> List<Text> {
  run_all(["init --book {book}"])
  escaped = hidden.char_list().map(c => `\u` + Int(c).hex(4)).join("")
  rulings = """
    \{"rulings": [
      \{"word": "dŵr", "kind": \{"dialect": \{"name": "Siân* * Huws", "key": "siân* * huws"}}},
      \{"word": "dŵr", "kind": \{"dialect": \{"name": "Siân Huws", "key": "siân huws"}}}
    ]}
    """
  write_file("{book}/rulings.json", rulings.replace("*", escaped))
  record = """
    \{"writers": [
      \{"columnist": "* sia*\u{302}n * huws*", "lower_case": \{"dŵr": 2}},
      \{"columnist": "siân huws", "lower_case": \{"dŵr": 1}}
    ]}
    """
  write_file("{book}/issues/1.json", record.replace("*", escaped))

  name = "* Sia*\u{302}n * Huws*"
  for (file, text) in [
    ("a", "Gan: Siân Huws\ndwr, isio, moyn, rwan\nGan: {name}"),
    ("b", "Gan: *\ndwr"),
    ("c", "Gan: {"a*".repeat(80)}\nci"),
    ("marked", "d\tisio\t\t{name}\nd\trwan\t\t*\"Siân Huws\"*\n\t\t\t*"),
  ] {
    write_file(file, text.replace("*", hidden))
  }

  commands = [
    "sheet 2 a b c",
    "apply marked",
    "dialect moyn --by '{name}'",
    "dialect moyn --by '*'",
    "explain isio --by '{name}'",
    "check 2 a b c",
    "withdraw dŵr --by '{name}'",
    "list",
  ]

  runs = commands.map(command => run_command("{command.replace("*", hidden)} --book {book}"))
  runs.map(ran => "{ran.exit_code} {ran.stdout} {ran.stderr}")
    + ["rulings.json", "issues/2.json"].map(file => read_file("{book}/{file}") else panic("{file}"))
}

// U+0000 can't be in a command line, so it's left to the test above.
test "a control character in a columnist's name changes nothing that's printed or saved"
    with scenarios {
  control = Char(u8(each(0x01..=0x9f)))
  if control.is_space() or control is ' '..='~' { return }
  with_wordbook(() => {
    expect transcript_of_names("{control}", "pasted") == transcript_of_names("", "plain")
  })
}

test "a name that was saved with nothing but control characters keeps its rulings" with scenarios {
  with_wordbook(() => {
    write_rulings([("dŵr", `{"dialect": {"name": "\u001a", "key": "\u001a"}}`)])
    write_file(
      "wordbook/issues/1.json",
      `{"writers": [{"columnist": "\u001a", "lower_case": {"dŵr": 1}}]}`,
    )

    write_file("a", "dwr")
    expect rows_in(output_of("check 2 a"), "Spellings") == []
    expect_lines("list", ["dŵr  a dialect spelling for \u{fffd}"])
    expect output_of("withdraw dŵr --by \u{fffd}").lines()[2] == "  dŵr  will be asked about again"
  })
}

test "an older book takes the rulings that make sense, and refuses the rest" with scenarios {
  with_wordbook(() => {
    write_file("wordbook/changes.txt", "soft c g\nsoft g - before a e i o u w y l r\n")
    write_file("wordbook/endings.txt", "au\n")
    write_rulings([
      ("caernarvon", `{"name": "Caernarvon"}`),
      ("cymro", `{"name": "Cymro"}`),
      ("dda", `"word"`),
      ("gallt", `{"slip": "allt"}`),
      ("isio", `{"dialect": {"name": "Mair\u001a", "key": "mair\u001a"}}`),
      ("mae", `"word"`),
      ("rwan", `{"dialect": {"name": "Mair", "key": "mair"}}`),
      ("y", `"word"`),
    ])

    expect run_command("reject tim --for tîm llythr --for llythyr").exit_code == 2
    expect_lines("reject gwyneb --for wyneb", [
      "gwyneb is now a slip for wyneb.",
      "wyneb is now a word.",
    ])
    expect refusal_of("reject cymru --for Cymru").contains("`name`")
    expect refusal_of("reject Caernarvon --for Caernarfon") == name_advice

    write_sheet("bad.tsv", ["w|capel", "n|Bangro", "s|Bangro|||Bangor"])
    expect faults_of("bad.tsv") == ["bad.tsv:3: {name_advice.replace("Caernarvon", "Bangro")}"]

    write_sheet("good.tsv", [
      "n|Cymru",
      "s|cymru|||Cymru",
      "s|caernarvon|||Caernarfon",
      "d|moyn||Wil O\u{92}Brien",
    ])
    expect_lines("apply good.tsv", [
      "Cymru is now a name.",
      "cymru is now a slip for Cymru.",
      "caernarvon is now a slip for Caernarfon.",
      "moyn is now a dialect spelling for Wil OBrien.",
      "Unmarked rows: 0.",
    ])

    write_file(
      "a.txt",
      [
        "Mae “Y Cymro”’n dda. Mae 'r (Cymro)'N dda.",
        "wyneb, gwyneb, allt, isio, rwan, 'ma, Gymru, gymru",
        "Gan: Mair\u{1a}",
      ].join("\n"),
    )

    expect_lines("check 1 a.txt", [
      "Issue 1: 15 words.",
      "",
      "New words (2)",
      `  allt  allt  a.txt:2 "allt" by Mair`,
      `  ma    ma    a.txt:2 "ma" by Mair`,
      "",
      "Slips to correct (2)",
      "  gwyneb  a slip for wyneb                         a.txt:2",
      "  gymru   from cymru (soft c→g), a slip for Cymru  a.txt:2",
    ])

    expect_lines("list", [
      "Caernarvon  a name",
      "caernarvon  a slip for Caernarfon",
      "Cymro       a name",
      "Cymru       a name",
      "cymru       a slip for Cymru",
      "dda         a word",
      "gallt       a slip for allt",
      "gwyneb      a slip for wyneb",
      "isio        a dialect spelling for Mair",
      "mae         a word",
      "moyn        a dialect spelling for Wil OBrien",
      "rwan        a dialect spelling for Mair",
      "wyneb       a word",
      "y           a word",
    ])
  })
}
