// Applying a marked sheet, and naming its faulty rows.
import server/scenarios { read_file, write_file }
import ../main {
  expect_lines, faults_of, output_of, refusal_of, run_all, sheet_heading, sheet_rows, with_wordbook,
  write_sheet,
}
import ../model { Entry, Mark, Use }
import ./modeled { FormIndex, make_drawn, report_on, without_faulty_rows }
import ./sheets { write_second_issue }

fn write_marked_sheet() {
  write_sheet("marked.tsv", [
    sheet_heading,
    `n|Fangor|Bangor|"Wil ""Bach"""||1|b.txt:2 o Fangor|Mangor|`,
    "|flas|blas|Mair||1|a.txt:3 o flas|mlas|",
    "w|gath|cath|||2|a.txt:2 dy gath||",
    "w|nghath|cath|Mair||1|a.txt:2 fy nghath||",
    "d|isio|isio|Mair||2|a.txt:3 isio||",
    `d|pentra|pentra|"Wil ""Bach"""||1|b.txt:2 pentra||`,
    "s|tim|tim|Mair|tîm|1|a.txt:3 tim||tîm ×3, last in issue 1",
  ])
}

test "a marked sheet's rulings are made, but not by a dry run" with scenarios {
  printed = """
    Bangor is now a name.
    cath is now a word.
    isio is now a dialect spelling for Mair.
    pentra is now a dialect spelling for Wil "Bach".
    tim is now a slip for tîm.
    Unmarked rows: 1.

    """
  with_wordbook(() => {
    write_second_issue()
    write_marked_sheet()
    saved = read_file("wordbook/rulings.json")
    expect output_of("apply marked.tsv --dry-run") == printed + "Nothing was saved.\n"
    expect read_file("wordbook/rulings.json") == saved

    expect output_of("apply marked.tsv") == printed
    expect sheet_rows("sheet 2 a.txt b.txt")
      == ["|flas|blas|Mair||1|a.txt:3 o flas|mlas|", `|isio|isio|"Wil ""Bach"""||1|b.txt:2 isio||`]

    expect output_of("apply marked.tsv") == printed.replace(" now ", " already ")
    run_all([`withdraw pentra --by 'Wil "Bach"'`, "withdraw Bangor --name"])
  })
}

test "every faulty row is named, and then nothing is saved" with scenarios {
  with_wordbook(() => {
    write_second_issue()
    write_marked_sheet()
    run_all(["apply marked.tsv"])
    write_sheet("bad.tsv", [
      "w|ysgol",
      "x|capel",
      "w|tim",
      "w|eglwys|||eglwysi",
      "n|fethesda|Bethesda",
      "w|ffyrdd|ffordd",
    ])

    expect faults_of("bad.tsv") == [
      `bad.tsv:2: "x" isn't a mark. Use w, n, d or s`,
      "bad.tsv:3: tim is already a slip for tîm. Withdraw that ruling first",
      "bad.tsv:4: it has a correction, but isn't marked s",
      "bad.tsv:5: fethesda needs a capital letter to be a form of the name Bethesda",
      "bad.tsv:6: the tables don't make ffyrdd from ffordd",
    ]

    write_sheet("clash.tsv", ["w|gathau|cath", "s|cathau|cath||cathod"])
    expect faults_of("clash.tsv")
      == ["clash.tsv:1: gathau would be reported as a slip, since cathau is rejected"]
  })
}

test "a starting list can be written by hand" with scenarios {
  with_wordbook(() => {
    write_second_issue()
    write_marked_sheet()
    run_all(["apply marked.tsv"])
    write_sheet("start.tsv", [
      "\u{feff}W|ﬀordd\r",
      "||\r",
      "\"w\"| gathod |\"cath\"|Dai||x|y\r",
      "w|fawr|mawr\r",
      "s|gapal|capel|Dai|capel\r",
      "w|Mawr\r",
    ])

    expect_lines("apply start.tsv", [
      "ffordd is now a word.",
      "cath is already a word.",
      "mawr is now a word.",
      "gapal is now a slip for capel.",
      "capel is now a word.",
      "Unmarked rows: 0.",
    ])

    expect_lines("list", [
      "Bangor  a name",
      "capel   a word",
      "cath    a word",
      "dy      a word",
      "ffordd  a word",
      "fy      a word",
      "gapal   a slip for capel",
      "isio    a dialect spelling for Mair",
      "mawr    a word",
      "o       a word",
      `pentra  a dialect spelling for Wil "Bach"`,
      "plas    a word",
      "tim     a slip for tîm",
      "tîm     a word",
    ])
  })
}

test "a sheet that comes back unmarked or empty makes no ruling" with scenarios {
  with_wordbook(() => {
    write_file("a", "Gan: \"Wil\"\nmark, w, s")
    write_file("unmarked", output_of("sheet 1 a"))
    write_file("empty", "")
    expect_lines("apply unmarked", ["Unmarked rows: 3."])
    expect_lines("apply empty", ["Unmarked rows: 0."])
    expect output_of("list") == ""
  })
}

test "a sheet that can't be read is refused, and none can control the terminal" with scenarios {
  with_wordbook(() => {
    write_file("latin1", [0x77, 0x09, 0x74, 0xe2, 0x6e])
    expect faults_of("missing") == ["missing: no such file or folder"]
    expect faults_of("latin1")[0].contains("UTF-8")

    write_sheet("bad", ["\u{1b}[2J|ci"])
    write_sheet("good", ["s|ci|||\u{1b}[2J"])
    expect not refusal_of("apply bad").contains("\u{1b}")
    expect not output_of("apply good").contains("\u{1b}")
  })
}

// A sheet with no faulty rows and no corrections has to print and save the same as the commands
// that it stands for.
fn expect_sheet_as_modeled(earlier: [Entry], drawn: [Mark]) {
  with_wordbook(() => {
    entries = make_drawn(earlier)
    run_all(["init --book typed"])
    for entry in entries { run_all(["{entry.command()} --book typed"]) }

    sheet = without_faulty_rows(entries, drawn)
    var different = List<Entry>()
    for mark in sheet { different.push_unique(mark.entry) }
    typed = different.map(entry => output_of("{entry.command()} --book typed"))
    expect output_of("apply marked") == typed.join("") + "Unmarked rows: 0.\n"
    expect output_of("list") == output_of("list --book typed")

    for mark in sheet.filter(mark => not mark.entry.is_slip()) {
      written = mark.written()
      expect report_on([written.form], written.has_capital, written.writer).lines()[2..3]
        == ["No new words."]
      by = if written.writer == :unsigned { "" } else { " --by {written.writer}" }
      expect output_of("explain {written.typed()}{by}").starts_with("{written.form} is accepted.")
    }
  })
}

test "after any rulings, any sheet is refused or applied as the model says" (
  earlier: (Entry?, Entry?),
  drawn: List<(Entry, FormIndex, Bool)>,
) with scenarios {
  set_time_limit(120s)
  expect_sheet_as_modeled(
    [earlier.0, earlier.1].filter_map(entry => entry),
    drawn.map(((entry, index, has_capital)) => Mark {
      entry: if entry.is_slip() { Entry { ..entry, sort: :slip(none) } } else { entry },
      form: model.forms[index],
      has_capital,
    }),
  )
}

// Drawn rows seldom have a form of their own base, with just one slip in its way.
test "any form of a word can be marked above or below any slip, as the model says" with scenarios {
  set_time_limit(120s)
  entry = Entry { word: :modd, sort: each(model.Sort.word, :name, :dai) }
  mark = Mark { entry, form: each("modd", "fodd", "moddau", "foddau"), has_capital: true }
  slip = Entry { word: each(model.Word.all), sort: :slip(none) }
  rejection = Mark { entry: slip, form: "modd", has_capital: false }
  expect_sheet_as_modeled([], each<List<Mark>>([mark, rejection], [rejection, mark]))
}
