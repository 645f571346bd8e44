// These tests run the real main on a simulated machine.
import system
import server/scenarios { read_file, run_command, write_file }
import ./model
import ./samples
import ./words { Form }
import ./scenes/slips { name_advice }

pub fn with_wordbook(scene: fn()) {
  scenarios.run(main, autostart: false, () => {
    expect output_of("init") == "Wrote changes.txt and endings.txt.\n"
    scene()
  })
}

// Runs a command that has to succeed, and returns what it printed.
pub fn output_of(command: Str) -> Text {
  ran = run_command(command)
  expect (ran.exit_code, ran.stderr) == (0, "")
  ran.stdout
}

// Runs a command that has to be refused, and returns its message.
pub fn refusal_of(command: Str) -> Text {
  ran = run_command(command)
  expect (ran.exit_code, ran.stdout) == (1, "")
  ran.stderr.trim_prefix("wordbook: ").trim_suffix("\n")
}

pub fn expect_lines(command: Str, lines: [Str]) { expect output_of(command).lines() == lines }

pub fn run_all(command_lines: [Str]) {
  for command in command_lines { _ = output_of(command) }
}

// Returns the rows under a report's heading.
pub fn rows_in(report: Str, title: Str) -> List<Str> {
  section = report.split_text("\n\n").first_where(part => part.starts_with(title)) else return []
  section.lines()[1..]
}

// Returns the second column of a report's section, which is what it says about each form.
pub fn remarks_in(report: Str, title: Str) -> List<Text> {
  rows_in(report, title).map(row => Text((row.trim().cut(' ').1 else "").cut_text(" a:").0.trim()))
}

// Returns rulings.json as it might be written by hand. Each ruling is a word, and its kind in JSON.
pub fn rulings_json(rulings: [(Text, Text)]) -> Text {
  entries = rulings.map(((word, kind)) => "\{\"word\": \"{word}\", \"kind\": {kind}}")
  "\{\"rulings\": [{entries.join(", ")}]}"
}

pub fn write_rulings(rulings: [(Text, Text)]) {
  write_file("wordbook/rulings.json", rulings_json(rulings))
}

pub const sheet_heading = "mark|form|base|columnist|correction|uses|where|others|earlier"

// Returns a sheet's rows below its heading, with a bar for each tab.
pub fn sheet_rows(command: Str) -> List<Text> {
  printed = output_of(command)
  expect printed.ends_with("\n") and not printed.has('|')
  lines = printed.lines().map(line => line.replace("\t", "|"))
  expect lines[0] == sheet_heading
  lines[1..]
}

// A bar stands for a tab.
pub fn write_sheet(file: Str, rows: [Text]) {
  write_file(file, rows.map(row => "{row.replace("|", "\t")}\n").join(""))
}

// Applies a sheet that has to be refused, and returns each line of the refusal.
pub fn faults_of(file: Str) -> List<Text> {
  saved = read_file("wordbook/rulings.json")
  refusal = refusal_of("apply {file}")
  expect refusal_of("apply {file} --dry-run") == refusal
  expect read_file("wordbook/rulings.json") == saved
  refusal.split_text("\nwordbook: ").map(line => Text(line))
}

test "an article that can't be read stops the check" with scenarios {
  with_wordbook(() => {
    write_file("latin1", [0x74, 0xe2, 0x6e])
    expect refusal_of("check 1 missing") == "missing: no such file or folder"
    expect refusal_of("check 1 latin1").contains("UTF-8")
  })
}

test "a byline can't control the terminal" with scenarios {
  with_wordbook(() => {
    write_file("a", "Gan: \u{1b}[2J\nci")
    expect not output_of("check 1 a").contains("\u{1b}")
    expect not output_of("dialect ci --by '\u{1b}[2J'").contains("\u{1b}")
  })
}

test "a word processor's line break ends a byline, and a table's comment" with scenarios {
  with_wordbook(() => {
    write_file("wordbook/changes.txt", "# Meddal\u{2028}soft c g")
    write_file("a", "Gan: Mair\u{2028}gath")
    expect rows_in(output_of("check 1 a"), "New words")
      == [`  gath  gath  a:2 "gath" by Mair  or from cath`]
  })
}

test "a paragraph that's run on after a byline stops the check" with scenarios {
  run_on = "Mair Jones. Roedd y neuadd yn llawn nos Wener pan ddaeth y côr i ganu yn y dreff."
  with_wordbook(() => {
    write_file("a.txt", "cath\n")
    write_file("b.txt", "cath\nGan: {run_on}\n")
    expect refusal_of("check 1 a.txt b.txt")
      == "b.txt:2: the byline's name has more than 80 characters. Put the byline on its own line"
    expect read_file("wordbook/issues/1.json") is none

    run_all(["dialect isio --by '{run_on}'", "explain isio --by '{run_on}'"])
    run_all(["withdraw isio --by '{run_on}'"])
  })
}

test "a word that was saved with a capital is settled, and can be withdrawn" with scenarios {
  with_wordbook(() => {
    write_rulings([("Cath", `"word"`)])
    write_file("a", "cath")
    expect_lines("check 1 a", ["Issue 1: 1 word.", "", "No new words."])
    expect output_of("withdraw Cath").starts_with("cath is no longer a word.")
  })
}

table Spelling | text: Str {
  lower        | "tîm"
  capital      | "Tîm"
  decomposed   | "Ti\u{302}m"
  hidden       | "TÎ\u{ad}M"
  curly        | "Ca’l"
}

// Returns the kind as it would be written by hand, and the command that makes the same ruling.
fn by_hand_and_typed(word: Str, sort: model.Sort, other: Str) -> (Text, Text) {
  match sort {
    :word => (`"word"`, "accept \"{word}\"")
    :name => ("\{\"name\": \"{word}\"}", "name \"{word}\"")
    :slip => ("\{\"slip\": \"{other}\"}", "reject \"{word}\" --for \"{other}\"")
    :dai | :mair => {
      name = " {sort}  {other}"
      (
        "\{\"dialect\": \{\"name\": \"{name}\", \"key\": \"{name}\"}}",
        "dialect \"{word}\" --by \"{name}\"",
      )
    }
  }
}

type ByHand = (Spelling, model.Sort, Spelling)

fn Spelling.word(self) -> Text { Form.of(words.normalize(@text)).word }

// Two slips may be saved that can't be typed. One on a name is typed in lower case, and one for its
// own spelling with a mark before its correction, which is then taken out of the file.
fn expect_saved_as_typed(first: ByHand, second: ByHand) {
  with_wordbook(() => {
    run_all(["init --book typed"])
    var saved = List<(Text, Text)>(), is_refused = false
    for (word, sort, other) in [first, second] {
      saved.push((word.text, by_hand_and_typed(word.text, sort, other.text).0))
      is_on_name = sort == :slip and first.1 == :name and first.0.word() == word.word()
      mark = if sort == :slip and other.word() == word.word() { "= " } else { "" }
      typed: Text = if is_on_name { word.word() } else { word.text }
      ran = run_command("{by_hand_and_typed(typed, sort, mark + other.text).1} --book typed")
      if ran.exit_code != 0 { is_refused = true }

      // Only a slip that's typed accepts its correction.
      if sort == :slip and ran.stdout.ends_with("\ntîm is now a word.\n") {
        run_all(["withdraw tîm --book typed"])
      }
    }

    if read_file("typed/rulings.json") is some(text) {
      write_file("typed/rulings.json", text.replace("= ", ""))
    }

    write_rulings(saved)
    if is_refused {
      expect refusal_of("list").starts_with("wordbook/rulings.json is damaged: ")
      return
    }

    write_file("a", "Gan: Dai Tîm\ntîm, Tîm, thîm, ca'l, Ca'l")
    withdrawals = ["", "--name", "--by 'Dai Tîm'"].map(scope => "withdraw tîm {scope}")
    for command in ["list", "check 1 a"] + withdrawals.map(line => line[..]) + ["list"] {
      expect run_command(command) == run_command("{command} --book typed")
    }
  })
}

test "any saved rulings act as if they had been typed, or are refused as they would be" (
  first: ByHand,
  second: ByHand,
) with scenarios {
  expect_saved_as_typed(first, second)
}

test "a saved slip opens beside any ruling, even if it's on a name or for itself" with scenarios {
  expect_saved_as_typed(
    (:capital, each(model.Sort.all), :capital),
    (:hidden, :slip, each(Spelling.lower, :capital, :curly)),
  )
}

test "a saved ruling that couldn't be typed, or that conflicts, is named and left alone"
    with scenarios {
  (word, kind, problem) = each(
    ("Cath", `{"slip": null}`, "it has two rulings on cath"),
    ("dau air", `"word"`, `"dau air" isn't one word.`),
    ("", `"word"`, `"" isn't one word.`),
    ("bangor", `{"name": "bangor"}`, "the name bangor needs a capital letter"),
    ("isio", `{"dialect": {"name": " ", "key": ""}}`, "the columnist's name is blank"),
  )

  with_wordbook(() => {
    write_rulings([("cath", `"word"`), (word, kind)])
    saved = read_file("wordbook/rulings.json")
    expect refusal_of("accept ci").starts_with("wordbook/rulings.json is damaged: {problem}")
    expect read_file("wordbook/rulings.json") == saved
  })
}

test "a settled word isn't asked about when it's pasted with a ligature" with scenarios {
  with_wordbook(() => {
    write_file("a", "ﬀordd")
    run_all(["accept ffordd"])
    expect_lines("check 1 a", ["Issue 1: 1 word.", "", "No new words."])
  })
}

// U+FB00 to U+FB06, with their plain letters.
const ligatures: List<(Text, Text)> = [
  ("ﬀ", "ff"),
  ("ﬁ", "fi"),
  ("ﬂ", "fl"),
  ("ﬃ", "ffi"),
  ("ﬄ", "ffl"),
  ("ﬅ", "st"),
  ("ﬆ", "st"),
]

// Puts `letters` in every place that takes text, and returns all that's printed and saved.
fn transcript_with(letters: Str, book: Str) -> List<Text> {
  run_all(["init --book {book}"])
  for (file, text) in [
    ("{book}/changes.txt", "me*al c g\nme*al * b\nme*al after a*\n"),
    ("{book}/endings.txt", "*au\n"),
    ("a", "Gan: Gru*ydd\na* gath, bordd, *ordd*au, Gru*, co*\u{302}, i*o, tra*, po*@a.cymru"),
    ("b", "co*, Gru*\u{302}"),
    ("long", "Gan: {"*".repeat(41)}"),
  ] {
    write_file(file, text.replace("*", letters))
  }

  commands = [
    "check 1 a",
    "check 1 long",
    "accept *ordd a*",
    "name Gru*",
    "dialect i*o --by Gru*ydd",
    "reject tra* --for tre*",
    "accept tra*",
    "accept '* *'",
    "name gru*",
    "check 1 a",
    "check 2 b",
    "explain i*o --by Gru*ydd",
    "withdraw i*o --by Gru*ydd",
    "withdraw *ordd*au",
    "list",
  ]

  runs = commands.map(command => run_command("{command.replace("*", letters)} --book {book}"))
  runs.map(ran => "{ran.exit_code} {ran.stdout} {ran.stderr}")
    + ["rulings.json", "issues/1.json"].map(file => read_file("{book}/{file}") else panic("{file}"))
}

test "a ligature changes nothing that's printed or saved, wherever it's written" with scenarios {
  (ligature, letters) = each(ligatures)
  with_wordbook(() => {
    expect transcript_with(ligature, "pasted") == transcript_with(letters, "plain")
  })
}

test "a ligature in a file's name is left alone" with scenarios {
  with_wordbook(() => {
    write_file("ﬀ", "ci")
    write_file("ff", "ci")
    run_all(["reject ci"])
    expect rows_in(output_of("check 1 ﬀ ff"), "Slips") == ["  ci ×2  a slip  ff:1, ﬀ:1"]
  })
}

test "rulings and issues that were saved with ligatures are read as letters" with scenarios {
  (ligature, plain) = each(ligatures)
  with_wordbook(() => {
    write_rulings([
      ("{plain}ordd", `"word"`),
      ("{ligature}ordd", `"word"`),
      ("a{ligature}", `{"name": "A*"}`.replace("*", ligature)),
      ("cloc", `{"slip": "clo*"}`.replace("*", ligature)),
      ("dŵr", `{"dialect": {"name": "Gru*ydd", "key": "gru*ydd"}}`.replace("*", ligature)),
    ])

    record = """
      \{"writers": [
        \{"lower_case": \{"co{ligature}âd": 2, "co{plain}âd": 1}, "capitalized": \{"co{ligature}âd": 4}},
        \{"columnist": "gru{ligature}ydd", "lower_case": \{"dŵr": 1, "{ligature}ordd": 1}}
      ]}
      """
    write_file("wordbook/issues/1.json", record)
    write_file("a", "Gan: Gru{plain}ydd\nA{plain}, dŵr, dwr, co{plain}ad")
    write_file("unsigned", "dwr")
    report = output_of("check 2 a unsigned --dry-run")
    expect report.contains("New words (2)")
    expect remarks_in(report, "Spellings")
      == ["earlier co{plain}âd ×7, last in issue 1", "earlier dŵr ×1, last in issue 1"]
    expect not rows_in(report, "Spellings")[1].contains("unsigned")

    expect_lines("withdraw {ligature}ordd", [
      "{plain}ordd is no longer a word.",
      "Its forms in the recorded issues:",
      "  {plain}ordd  will be asked about again",
    ])

    expect output_of("list").lines().map(row => row.words().list().join(" ")) == [
      "A{plain} a name",
      "cloc a slip for clo{plain}",
      "dŵr a dialect spelling for Gru{plain}ydd",
    ]

    write_rulings([("{plain}ordd", `"word"`), ("{ligature}ordd", `{"slip": null}`)])
    expect refusal_of("list")
      == "wordbook/rulings.json is damaged: it has two rulings on {plain}ordd"
  })
}

test "an article that's named twice is counted once" with scenarios {
  with_wordbook(() => {
    write_file("a", "ci")
    expect output_of("check 1 a a").lines()[0] == "Issue 1: 1 word."
    expect (read_file("wordbook/issues/1.json") else "").contains(`"ci": 1`)
  })
}

type FileIndex = Int where 0 <= it < 4

test "any articles are each read once, where they're first named as typed" (
  first: FileIndex,
  rest: List<FileIndex>,
) with scenarios {
  files = ([first] + rest).map(index => ["a", "b", "./a", "A"][index])
  once = Set.of(files).keys()
  with_wordbook(() => {
    for file in ["a", "b", "A"] { write_file(file, "ci") }
    report = output_of("check 1 {files.join(" ")}")
    expect report.starts_with("Issue 1: {once.size} word")
    expect report.contains(" {files[0]}:1 ")
    expect report == output_of("check 2 {once.join(" ")}").replace("Issue 2", "Issue 1")
    expect read_file("wordbook/issues/1.json") == read_file("wordbook/issues/2.json")
  })
}

test "a repeated file, a comma and a byline of just 80 characters are read together"
    with scenarios {
  with_wordbook(() => {
    write_file("wordbook/changes.txt", "soft b f\nsoft m f\nsoft after o, dy\n")
    write_rulings([("o", `"word"`)])
    write_file("a.txt", "o flas\n")
    write_file("b.txt", "Gan:   {"Siân ".repeat(15)}Lewis  \no\n")
    expect_lines("check 1 a.txt b.txt a.txt", [
      "Issue 1: 3 words.",
      "",
      "New words (1)",
      `  blas  flas  a.txt:1 "o flas"  or from mlas`,
    ])
  })
}

test "an older book, with ligatures and edits by hand, is checked and withdrawn from"
    with scenarios {
  with_wordbook(() => {
    write_file("wordbook/changes.txt", "soft c g\nsoft b f\nsoft m f\nnasal b m\nsoft after o dy\n")
    write_file("wordbook/endings.txt", "au\nod\n")
    write_rulings([
      ("Cath", `"word"`),
      ("ffordd", `"word"`),
      ("isio", `{"dialect": {"name": "Gruﬀydd", "key": "gruﬀydd"}}`),
      ("siân", `{"name": "Siân"}`),
      ("ﬀordd", `"word"`),
    ])

    write_file(
      "wordbook/issues/1.json",
      `{"writers": [{"lower_case": {"coﬀâd": 2, "coffâd": 1}, "capitalized": {"siân": 1}}]}`,
    )
    write_file("a.txt", "Gan: Gruffydd\nﬀordd, ffordd, gath, isio, Sian, coﬀad\n")
    expect_lines("check 2 a.txt", [
      "Issue 2: 6 words.",
      "",
      "New words (2)",
      `  coffad  coffad  a.txt:2 "coffad" by Gruffydd`,
      `  Sian    Sian    a.txt:2 "Sian" by Gruffydd`,
      "",
      "Spellings that depart from earlier issues (2)",
      "  coffad  earlier coffâd ×3, last in issue 1  a.txt:2",
      "  Sian    earlier Siân ×1, last in issue 1    a.txt:2",
    ])

    expect_lines("withdraw ﬀordd", [
      "ffordd is no longer a word.",
      "Its forms in the recorded issues:",
      "  ffordd  will be asked about again",
    ])

    expect_lines("list", ["cath  a word", "isio  a dialect spelling for Gruffydd", "Siân  a name"])
  })
}

test "a contraction after a quote, a bracket, a full stop or a space isn't a word" with scenarios {
  line =
    each("Mae “Y Cymro”’n dda.", "Mae (Y Cymro)'n dda", "Mae y Cyf.'n dda", "Mae 'r Cymro y dda")
  with_wordbook(() => {
    write_file("a", line)
    run_all(["accept mae y cymro dda cyf"])
    expect_lines("check 1 a", ["Issue 1: 4 words.", "", "No new words."])
  })
}

test "a contraction that stands alone helps to guess the next word's base" with scenarios {
  with_wordbook(() => {
    write_file("a", "“a”’i chath")
    run_all(["accept a"])
    expect rows_in(output_of("check 1 a"), "New words") == [`  cath  chath  a:1 "'i chath"`]
  })
}

// Marks the one row of an article's sheet `d`, and expects that to settle it.
fn expect_dialect_mark_settles(article: Str) {
  write_file("a", article)
  [_, row] = output_of("sheet 1 a").lines() else panic("the sheet has one row")
  write_file("marked", "d{row}")
  run_all(["apply marked"])
  expect_lines("check 1 a", ["Issue 1: 1 word.", "", "No new words."])
}

test "a word marked d is settled though its byline has a control character" with scenarios {
  with_wordbook(() => {
    expect_dialect_mark_settles("isio\nGan: {each("Mair\u{1a}", "Ma\u{92}ir")}")
    expect_lines("list", ["isio  a dialect spelling for Mair"])
  })
}

// Each piece of a name is any character, or one that a sheet or a byline treats specially.
type NamePiece = any_char(Char) | control(u8) | stray_byte(u8) | quote | space | accent

fn NamePiece.text(self) -> Text {
  match self {
    :any_char(c) => "{c}"
    :control(byte) => "{Char(byte & 0x9f)}"
    :stray_byte(byte) => system.decode_file_name([byte | 0x80])
    :quote => `"`
    :space => " "
    :accent => "\u{302}"
  }
}

test "whatever its byline has, a printed row that's marked d settles its form" (
  pieces: [NamePiece; 6],
) with scenarios {
  // The byline's own line has to have the whole name.
  texts = pieces.map(piece => piece.text()).filter(text => not samples.line_ends.has(text))
  half = texts.size / 2
  with_wordbook(() => {
    expect_dialect_mark_settles("isio\nGan: {texts[..half].join("")}W{texts[half..].join("")}")
  })
}

// Puts `hidden` in each place that has a columnist's name, and returns all that's printed and
// saved.
fn transcript_of_names(hidden: Str, book: Str) -> List<Text> {
  run_all(["init --book {book}"])
  escaped = hidden.char_list().map(c => `\u` + Int(c).hex(4)).join("")
  rulings = """
    \{"rulings": [
      \{"word": "dŵr", "kind": \{"dialect": \{"name": "Siân* * Huws", "key": "siân* * huws"}}},
      \{"word": "dŵr", "kind": \{"dialect": \{"name": "Siân Huws", "key": "siân huws"}}}
    ]}
    """
  write_file("{book}/rulings.json", rulings.replace("*", escaped))
  record = """
    \{"writers": [
      \{"columnist": "* sia*\u{302}n * huws*", "lower_case": \{"dŵr": 2}},
      \{"columnist": "siân huws", "lower_case": \{"dŵr": 1}}
    ]}
    """
  write_file("{book}/issues/1.json", record.replace("*", escaped))

  name = "* Sia*\u{302}n * Huws*"
  for (file, text) in [
    ("a", "Gan: Siân Huws\ndwr, isio, moyn, rwan\nGan: {name}"),
    ("b", "Gan: *\ndwr"),
    ("c", "Gan: {"a*".repeat(80)}\nci"),
    ("marked", "d\tisio\t\t{name}\nd\trwan\t\t*\"Siân Huws\"*\n\t\t\t*"),
  ] {
    write_file(file, text.replace("*", hidden))
  }

  commands = [
    "sheet 2 a b c",
    "apply marked",
    "dialect moyn --by '{name}'",
    "dialect moyn --by '*'",
    "explain isio --by '{name}'",
    "check 2 a b c",
    "withdraw dŵr --by '{name}'",
    "list",
  ]

  runs = commands.map(command => run_command("{command.replace("*", hidden)} --book {book}"))
  runs.map(ran => "{ran.exit_code} {ran.stdout} {ran.stderr}")
    + ["rulings.json", "issues/2.json"].map(file => read_file("{book}/{file}") else panic("{file}"))
}

// U+0000 can't be in a command line, so it's left to the test above.
test "a control character in a columnist's name changes nothing that's printed or saved"
    with scenarios {
  control = Char(u8(each(0x01..=0x9f)))
  if control.is_space() or control is ' '..='~' { return }
  with_wordbook(() => {
    expect transcript_of_names("{control}", "pasted") == transcript_of_names("", "plain")
  })
}

test "a name that was saved with nothing but control characters keeps its rulings" with scenarios {
  with_wordbook(() => {
    write_rulings([("dŵr", `{"dialect": {"name": "\u001a", "key": "\u001a"}}`)])
    write_file(
      "wordbook/issues/1.json",
      `{"writers": [{"columnist": "\u001a", "lower_case": {"dŵr": 1}}]}`,
    )

    write_file("a", "dwr")
    expect rows_in(output_of("check 2 a"), "Spellings") == []
    expect_lines("list", ["dŵr  a dialect spelling for \u{fffd}"])
    expect output_of("withdraw dŵr --by \u{fffd}").lines()[2] == "  dŵr  will be asked about again"
  })
}

test "an older book takes the rulings that make sense, and refuses the rest" with scenarios {
  with_wordbook(() => {
    write_file("wordbook/changes.txt", "soft c g\nsoft g - before a e i o u w y l r\n")
    write_file("wordbook/endings.txt", "au\n")
    write_rulings([
      ("caernarvon", `{"name": "Caernarvon"}`),
      ("cymro", `{"name": "Cymro"}`),
      ("dda", `"word"`),
      ("gallt", `{"slip": "allt"}`),
      ("isio", `{"dialect": {"name": "Mair\u001a", "key": "mair\u001a"}}`),
      ("mae", `"word"`),
      ("rwan", `{"dialect": {"name": "Mair", "key": "mair"}}`),
      ("y", `"word"`),
    ])

    expect run_command("reject tim --for tîm llythr --for llythyr").exit_code == 2
    expect_lines("reject gwyneb --for wyneb", [
      "gwyneb is now a slip for wyneb.",
      "wyneb is now a word.",
    ])
    expect refusal_of("reject cymru --for Cymru").contains("`name`")
    expect refusal_of("reject Caernarvon --for Caernarfon") == name_advice

    write_sheet("bad.tsv", ["w|capel", "n|Bangro", "s|Bangro|||Bangor"])
    expect faults_of("bad.tsv") == ["bad.tsv:3: {name_advice.replace("Caernarvon", "Bangro")}"]

    write_sheet("good.tsv", [
      "n|Cymru",
      "s|cymru|||Cymru",
      "s|caernarvon|||Caernarfon",
      "d|moyn||Wil O\u{92}Brien",
    ])
    expect_lines("apply good.tsv", [
      "Cymru is now a name.",
      "cymru is now a slip for Cymru.",
      "caernarvon is now a slip for Caernarfon.",
      "moyn is now a dialect spelling for Wil OBrien.",
      "Unmarked rows: 0.",
    ])

    write_file(
      "a.txt",
      [
        "Mae “Y Cymro”’n dda. Mae 'r (Cymro)'N dda.",
        "wyneb, gwyneb, allt, isio, rwan, 'ma, Gymru, gymru",
        "Gan: Mair\u{1a}",
      ].join("\n"),
    )

    expect_lines("check 1 a.txt", [
      "Issue 1: 15 words.",
      "",
      "New words (2)",
      `  allt  allt  a.txt:2 "allt" by Mair`,
      `  ma    ma    a.txt:2 "ma" by Mair`,
      "",
      "Slips to correct (2)",
      "  gwyneb  a slip for wyneb                         a.txt:2",
      "  gymru   from cymru (soft c→g), a slip for Cymru  a.txt:2",
    ])

    expect_lines("list", [
      "Caernarvon  a name",
      "caernarvon  a slip for Caernarfon",
      "Cymro       a name",
      "Cymru       a name",
      "cymru       a slip for Cymru",
      "dda         a word",
      "gallt       a slip for allt",
      "gwyneb      a slip for wyneb",
      "isio        a dialect spelling for Mair",
      "mae         a word",
      "moyn        a dialect spelling for Wil OBrien",
      "rwan        a dialect spelling for Mair",
      "wyneb       a word",
      "y           a word",
    ])
  })
}
