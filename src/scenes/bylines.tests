// Bylines, and columnists' names wherever they're written.
import system
import server/scenarios { read_file, write_file }
import ../main {
  Session, expect_lines, output_of, refusal_of, rows_in, rulings_json, run_all, with_wordbook,
}
import ../samples

test "a word processor's line break ends a byline, and a table's comment" with scenarios {
  with_wordbook(() => {
    write_file("wordbook/changes.txt", "# Meddal\u{2028}soft c g")
    write_file("a", "Gan: Mair\u{2028}gath")
    expect rows_in(output_of("check 1 a"), "New words")
      == [`  gath  gath  a:2 "gath" by Mair  or from cath`]
  })
}

test "a paragraph that's run on after a byline stops the check" with scenarios {
  run_on = "Mair Jones. Roedd y neuadd yn llawn nos Wener pan ddaeth y côr i ganu yn y dreff."
  with_wordbook(() => {
    write_file("a.txt", "cath\n")
    write_file("b.txt", "cath\nGan: {run_on}\n")
    expect refusal_of("check 1 a.txt b.txt")
      == "b.txt:2: the byline's name has more than 80 characters. Put the byline on its own line"
    expect read_file("wordbook/issues/1.json") is none

    run_all(["dialect isio --by '{run_on}'", "explain isio --by '{run_on}'"])
    run_all(["withdraw isio --by '{run_on}'"])
  })
}

test "a byline can't control the terminal" with scenarios {
  with_wordbook(() => {
    write_file("a", "Gan: \u{1b}[2J\nci")
    expect not output_of("check 1 a").contains("\u{1b}")
    expect not output_of("dialect ci --by '\u{1b}[2J'").contains("\u{1b}")
  })
}

// Marks the one row of an article's sheet `d`, and expects that to settle it.
fn expect_dialect_mark_settles(article: Str) {
  write_file("a", article)
  [_, row] = output_of("sheet 1 a").lines() else panic("the sheet has one row")
  write_file("marked", "d{row}")
  run_all(["apply marked"])
  expect_lines("check 1 a", ["Issue 1: 1 word.", "", "No new words."])
}

test "a word marked d is settled though its byline has a control character" with scenarios {
  with_wordbook(() => {
    expect_dialect_mark_settles("isio\nGan: {each("Mair\u{1a}", "Ma\u{92}ir")}")
    expect_lines("list", ["isio  a dialect spelling for Mair"])
  })
}

// Each piece of a name is any character, or one that a sheet or a byline treats specially.
type NamePiece = any_char(Char) | control(u8) | stray_byte(u8) | quote | space | accent

fn NamePiece.text(self) -> Text {
  match self {
    :any_char(c) => "{c}"
    :control(byte) => "{Char(byte & 0x9f)}"
    :stray_byte(byte) => system.decode_file_name([byte | 0x80])
    :quote => `"`
    :space => " "
    :accent => "\u{302}"
  }
}

test "whatever its byline has, a printed row that's marked d settles its form" (
  pieces: [NamePiece; 6],
) with scenarios {
  // The byline's own line has to have the whole name.
  texts = pieces.map(piece => piece.text()).filter(text => not samples.line_ends.has(text))
  half = texts.size / 2
  with_wordbook(() => {
    expect_dialect_mark_settles("isio\nGan: {texts[..half].join("")}W{texts[half..].join("")}")
  })
}

// U+0000 can't be in a command line, so it's left to the test above.
test "a control character in a columnist's name changes nothing that's printed or saved"
    with scenarios {
  control = Char(u8(each(0x01..=0x9f)))
  if control.is_space() or control is ' '..='~' { return }
  rulings = rulings_json([
    ("dŵr", `{"dialect": {"name": "Siân* * Huws", "key": "siân* * huws"}}`),
    ("dŵr", `{"dialect": {"name": "Siân Huws", "key": "siân huws"}}`),
  ])

  record = """
    \{"writers": [
      \{"columnist": "* sia*\u{302}n * huws*", "lower_case": \{"dŵr": 2}},
      \{"columnist": "siân huws", "lower_case": \{"dŵr": 1}}
    ]}
    """
  name = "* Sia*\u{302}n * Huws*"
  session = Session {
    files: [
      ("book/rulings.json", rulings),
      ("book/issues/1.json", record),
      ("a", "Gan: Siân Huws\ndwr, isio, moyn, rwan\nGan: {name}"),
      ("b", "Gan: *\ndwr"),
      ("c", "Gan: {"a*".repeat(80)}\nci"),
      ("marked", "d\tisio\t\t{name}\nd\trwan\t\t*\"Siân Huws\"*\n\t\t\t*"),
    ],
    commands: [
      "sheet 2 a b c",
      "apply marked",
      "dialect moyn --by '{name}'",
      "dialect moyn --by '*'",
      "explain isio --by '{name}'",
      "check 2 a b c",
      "withdraw dŵr --by '{name}'",
      "list",
    ],
    saved: ["rulings.json", "issues/2.json"],
  }

  session.expect_same(pasted: "{control}", plain: "")
}
