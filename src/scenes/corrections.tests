// Accepting a new slip's correction as a word.
import server/scenarios { read_file, write_file }
import ../main {
  expect_lines, faults_of, output_of, refusal_of, remarks_in, run_all, sheet_rows, with_wordbook,
  write_rulings, write_sheet,
}
import ../model { Correction, Entry, Given, Mark, Step, Written }
import ./modeled { explained_as_modeled }

// A small wordbook, with a slip from before corrections were accepted.
fn write_book_with_old_slip() {
  write_file("wordbook/changes.txt", "soft c g\nsoft t d\nsoft after dy\n")
  write_file("wordbook/endings.txt", "au\nod\n")
  write_rulings([("cath", `"word"`), ("dy", `"word"`), ("mlaen", `{"slip": "ymlaen"}`)])
}

test "a new slip's correction becomes an ordinary word, and a saved one's doesn't" with scenarios {
  with_wordbook(() => {
    write_book_with_old_slip()
    write_file("a.txt", "dy dîm, tîm, tim, ymlaen\n")
    expect_lines("reject tim timm --for tîm", [
      "tim is now a slip for tîm.",
      "timm is now a slip for tîm.",
      "tîm is now a word.",
    ])

    expect_lines("check 1 a.txt", [
      "Issue 1: 5 words.",
      "",
      "New words (1)",
      `  ymlaen  ymlaen  a.txt:1 "ymlaen"`,
      "",
      "Slips to correct (1)",
      "  tim  a slip for tîm  a.txt:1",
    ])

    expect_lines("reject gatth --for gath", ["gatth is now a slip for gath."])
    expect_lines("withdraw tîm", [
      "tîm is no longer a word.",
      "Its forms in the recorded issues:",
      "  dîm  will be asked about again",
      "  tîm  will be asked about again",
    ])

    expect_lines("reject tim --for tîm", ["tim is already a slip for tîm."])
  })
}

test "a correction outlasts its slip, and isn't accepted by a refused command" with scenarios {
  with_wordbook(() => {
    expect_lines("reject llythr --for llythyr", [
      "llythr is now a slip for llythyr.",
      "llythyr is now a word.",
    ])

    run_all(["withdraw llythr"])
    expect refusal_of("reject tim llythyr --for tîm").starts_with("llythyr is already a word.")
    expect_lines("list", ["llythyr  a word"])
  })
}

test "correcting a columnist's slip doesn't make their dialect the rule for others" with scenarios {
  with_wordbook(() => {
    run_all(["dialect isio --by Mair"])
    expect_lines("reject isho --for isio", ["isho is now a slip for isio."])
    expect output_of("explain isio --by Dai").starts_with("isio is new.")
    expect_lines("accept isio", ["isio is now a word."])
  })
}

test "a correction that's a changed form of its slip is accepted" with scenarios {
  with_wordbook(() => {
    expect_lines("reject gwyneb --for wyneb", [
      "gwyneb is now a slip for wyneb.",
      "wyneb is now a word.",
    ])

    write_file("a", "wyneb, Wyneb, ngwyneb")
    expect remarks_in(output_of("check 1 a"), "Slips")
      == ["from gwyneb (nasal g→ng), a slip for wyneb"]
  })
}

test "a saved slip's correction is new in every command, and in earlier issues" with scenarios {
  with_wordbook(() => {
    write_rulings([("gallt", `{"slip": "Allt"}`)])
    write_file("a", "allt, gallt")
    expect_lines("reject gallt --for Allt", ["gallt is already a slip for Allt."])
    expect_lines("explain allt", ["allt is new. Its base word could be:", "  allt  as it stands"])
    expect sheet_rows("sheet 1 a") == ["|allt|allt|||1|a:1 allt||"]
    expect remarks_in(output_of("check 1 a"), "Slips") == ["a slip for Allt"]

    write_file("a", "âllt")
    expect remarks_in(output_of("check 2 a"), "Spellings") == ["earlier allt ×1, last in issue 1"]
    expect output_of("withdraw gallt").lines()[2..] == ["  gallt  will be asked about again"]
  })
}

test "a sheet's corrections are accepted last and in order, but not by a dry run" with scenarios {
  printed = """
    capal is now a slip for capel.
    gapal is now a slip for gapel.
    ysgl is now a slip for ysgol.
    ynol is now a slip for yn ôl.
    maeyr is now a slip for mae'r.
    bangro is now a slip for Bangor.
    mlaen is already a slip for ymlaen.
    ysgol is now a word.
    llythr is now a slip for llythyr.
    llthyr is now a slip for llythyr.
    capel is now a word.
    llythyr is now a word.
    Unmarked rows: 1.

    """
  with_wordbook(() => {
    write_book_with_old_slip()
    run_all(["reject tim timm --for tîm", "reject gatth --for gath", "withdraw tîm"])
    write_sheet("marked.tsv", [
      "s|capal|||capel",
      "s|gapal|||gapel",
      "s|ysgl|||ysgol",
      "s|ynol|||yn ôl",
      "s|maeyr|||mae'r",
      "s|Bangro|||Bangor",
      "s|mlaen|||ymlaen",
      "|eglwys",
      "w|ysgol",
      "s|llythr|||llythyr",
      "s|llthyr|||llythyr",
    ])

    saved = read_file("wordbook/rulings.json")
    expect output_of("apply marked.tsv --dry-run") == printed + "Nothing was saved.\n"
    expect read_file("wordbook/rulings.json") == saved

    expect output_of("apply marked.tsv") == printed
    expect_lines("list", [
      "bangro   a slip for Bangor",
      "capal    a slip for capel",
      "capel    a word",
      "cath     a word",
      "dy       a word",
      "gapal    a slip for gapel",
      "gatth    a slip for gath",
      "llthyr   a slip for llythyr",
      "llythr   a slip for llythyr",
      "llythyr  a word",
      "maeyr    a slip for mae'r",
      "mlaen    a slip for ymlaen",
      "tim      a slip for tîm",
      "timm     a slip for tîm",
      "ynol     a slip for yn ôl",
      "ysgl     a slip for ysgol",
      "ysgol    a word",
    ])
  })
}

// Each ruling of the model's, and if it's a slip, its correction and whether it has a capital.
type Corrected = (Entry, Correction, Bool)

// Makes the `typed` rulings one by one, and then the `marked` ones on a sheet, which is tried with
// its faulty rows and then without. A slip that's repeated has the correction that it first had.
fn expect_corrections_as_modeled(typed: [Corrected], marked: [Corrected]) {
  with_wordbook(() => {
    var entries = List<Entry>(), given = Map<model.Word, Correction>()
    for (entry, drawn, has_capital) in typed {
      correction = copy given.get(entry.word) else drawn
      var command = Step.rule(entry).command(), asked = List<Correction>()
      if entry.sort == :slip {
        command = "reject {entry.word.typed(has_capital)} --for \"{correction.typed()}\""
        if not entries.has(entry) { asked.push(correction) }
      }

      if entry.make(correction, has_capital, edit entries, edit given) {
        expect output_of(command).lines()[1..].join("\n")
          == lines_for(edit entries, given, asked).join("\n")
      } else {
        _ = refusal_of(command)
      }
    }

    var rows = List<Text>(), different = List<Entry>(), asked = List<Correction>()
    var faulty = List<Int>()
    for at, (entry, drawn, has_capital) in marked {
      correction = copy given.get(entry.word) else drawn
      rows.push(
        if entry.sort == :slip {
          "s|{entry.word.typed(has_capital)}||dai|{correction.typed()}"
        } else {
          Mark { entry, form: entry.word.name, has_capital: true }.row()
        }
      )

      is_new = not entries.has(entry)
      if entry.make(correction, has_capital, edit entries, edit given) {
        different.push_unique(entry)
        if entry.sort == :slip and is_new { asked.push(correction) }
      } else {
        faulty.push(at)
      }
    }

    if not faulty.is_empty() {
      write_sheet("marked", rows)
      expect faults_of("marked").map(fault => Text(fault.cut(' ').0))
        == faulty.map(at => "marked:{at + 1}:")
      for at in reverse faulty { _ = rows.remove(at) }
    }

    write_sheet("marked", rows)
    expect output_of("apply marked").lines()[different.size..].join("\n")
      == (lines_for(edit entries, given, asked) + ["Unmarked rows: 0."]).join("\n")

    listings = entries.map(
      entry => entry.listing()
        + if entry.sort == :slip { " for {given[entry.word].typed()}" } else { "" }
    )

    expect output_of("list").lines().map(row => row.words().list().join(" ")).sorted()
      == listings.sorted()

    for _, correction in given {
      form = correction.word.name
      written = Written { form, has_capital: correction.shape == :with_capital, writer: :dai }
      _ = explained_as_modeled(written, model.bearing_on(form, entries, given))
    }
  })
}

fn lines_for(edit entries: List<Entry>, given: Given, asked: [Correction]) -> List<Text> {
  model.accept_corrections(edit entries, given, asked).map(word => "{word} is now a word.")
}

test "after any rulings, any sheet's corrections are accepted as the model says" (
  typed: (Corrected?, Corrected?),
  marked: List<Corrected>,
) with scenarios {
  set_time_limit(120s)
  expect_corrections_as_modeled([typed.0, typed.1].filter_map(ruling => ruling), marked)
}

// Drawn sheets seldom have a correction with just one ruling in its way.
test "any correction can be typed or marked beside any ruling, as the model says" with scenarios {
  set_time_limit(120s)
  other = Entry { word: each(model.Word.all), sort: each(model.Sort.all) }
  beside = (other, Correction { word: :bodd, shape: :plain }, false)
  slip = (
    Entry { word: :moddf, sort: :slip },
    Correction { word: each(model.Word.all), shape: :plain },
    false,
  )
  if each(true, false) {
    expect_corrections_as_modeled([beside, slip], [])
  } else {
    expect_corrections_as_modeled([], [slip, beside])
  }
}

test "any slip can have any correction, as the model says" with scenarios {
  slip = Entry { word: each(model.Word.all), sort: :slip }
  correction = Correction { word: each(model.Word.all), shape: each(model.Shape.all) }
  expect_corrections_as_modeled([(slip, correction, false)], [])
}

// Drawn rulings seldom fall on one spelling.
test "a name, a word and a slip for itself come in any order, as the model says" with scenarios {
  set_time_limit(120s)
  var rulings = List<Corrected>()
  for _ in 0..3 {
    sort = each(model.Sort.name, :word, :slip)
    shape = if sort == :slip { each(model.Shape.all) } else { :plain }
    has_capital = sort == :slip and each(false, true)
    rulings.push((Entry { word: :modd, sort }, Correction { word: :modd, shape }, has_capital))
  }

  typed = each(0..=3)
  expect_corrections_as_modeled(rulings[..typed], rulings[typed..])
}
