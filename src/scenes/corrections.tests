// Accepting a new slip's correction as a word.
import server/scenarios { read_file, write_file }
import ../main {
  expect_lines, output_of, refusal_of, remarks_in, run_all, sheet_rows, with_wordbook,
  write_rulings, write_sheet,
}
import ../model { Correction, Entry, Mark, Written }
import ./modeled {
  correction_lines, expect_explanation_as_modeled, expect_list_as_modeled, make_as_modeled,
  without_faulty_rows,
}

// A small wordbook, with a slip from before corrections were accepted.
fn write_book_with_old_slip() {
  write_file("wordbook/changes.txt", "soft c g\nsoft t d\nsoft after dy\n")
  write_file("wordbook/endings.txt", "au\nod\n")
  write_rulings([("cath", `"word"`), ("dy", `"word"`), ("mlaen", `{"slip": "ymlaen"}`)])
}

test "a new slip's correction becomes an ordinary word, and a saved one's doesn't" with scenarios {
  with_wordbook(() => {
    write_book_with_old_slip()
    write_file("a.txt", "dy dîm, tîm, tim, ymlaen\n")
    expect_lines("reject tim timm --for tîm", [
      "tim is now a slip for tîm.",
      "timm is now a slip for tîm.",
      "tîm is now a word.",
    ])

    expect_lines("check 1 a.txt", [
      "Issue 1: 5 words.",
      "",
      "New words (1)",
      `  ymlaen  ymlaen  a.txt:1 "ymlaen"`,
      "",
      "Slips to correct (1)",
      "  tim  a slip for tîm  a.txt:1",
    ])

    expect_lines("reject gatth --for gath", ["gatth is now a slip for gath."])
    expect_lines("withdraw tîm", [
      "tîm is no longer a word.",
      "Its forms in the recorded issues:",
      "  dîm  will be asked about again",
      "  tîm  will be asked about again",
    ])

    expect_lines("reject tim --for tîm", ["tim is already a slip for tîm."])
  })
}

test "a correction outlasts its slip, and isn't accepted by a refused command" with scenarios {
  with_wordbook(() => {
    expect_lines("reject llythr --for llythyr", [
      "llythr is now a slip for llythyr.",
      "llythyr is now a word.",
    ])

    run_all(["withdraw llythr"])
    expect refusal_of("reject tim llythyr --for tîm").starts_with("llythyr is already a word.")
    expect_lines("list", ["llythyr  a word"])
  })
}

test "correcting a columnist's slip doesn't make their dialect the rule for others" with scenarios {
  with_wordbook(() => {
    run_all(["dialect isio --by Mair"])
    expect_lines("reject isho --for isio", ["isho is now a slip for isio."])
    expect output_of("explain isio --by Dai").starts_with("isio is new.")
    expect_lines("accept isio", ["isio is now a word."])
  })
}

test "a correction that's a changed form of its slip is accepted" with scenarios {
  with_wordbook(() => {
    expect_lines("reject gwyneb --for wyneb", [
      "gwyneb is now a slip for wyneb.",
      "wyneb is now a word.",
    ])

    write_file("a", "wyneb, Wyneb, ngwyneb")
    expect remarks_in(output_of("check 1 a"), "Slips")
      == ["from gwyneb (nasal g→ng), a slip for wyneb"]
  })
}

test "a saved slip's correction is new in every command, and in earlier issues" with scenarios {
  with_wordbook(() => {
    write_rulings([("gallt", `{"slip": "Allt"}`)])
    write_file("a", "allt, gallt")
    expect_lines("reject gallt --for Allt", ["gallt is already a slip for Allt."])
    expect_lines("explain allt", ["allt is new. Its base word could be:", "  allt  as it stands"])
    expect sheet_rows("sheet 1 a") == ["|allt|allt|||1|a:1 allt||"]
    expect remarks_in(output_of("check 1 a"), "Slips") == ["a slip for Allt"]

    write_file("a", "âllt")
    expect remarks_in(output_of("check 2 a"), "Spellings") == ["earlier allt ×1, last in issue 1"]
    expect output_of("withdraw gallt").lines()[2..] == ["  gallt  will be asked about again"]
  })
}

test "a sheet's corrections are accepted last and in order, but not by a dry run" with scenarios {
  printed = """
    capal is now a slip for capel.
    gapal is now a slip for gapel.
    ysgl is now a slip for ysgol.
    ynol is now a slip for yn ôl.
    maeyr is now a slip for mae'r.
    bangro is now a slip for Bangor.
    mlaen is already a slip for ymlaen.
    ysgol is now a word.
    llythr is now a slip for llythyr.
    llthyr is now a slip for llythyr.
    capel is now a word.
    llythyr is now a word.
    Unmarked rows: 1.

    """
  with_wordbook(() => {
    write_book_with_old_slip()
    run_all(["reject tim timm --for tîm", "reject gatth --for gath", "withdraw tîm"])
    write_sheet("marked.tsv", [
      "s|capal|||capel",
      "s|gapal|||gapel",
      "s|ysgl|||ysgol",
      "s|ynol|||yn ôl",
      "s|maeyr|||mae'r",
      "s|Bangro|||Bangor",
      "s|mlaen|||ymlaen",
      "|eglwys",
      "w|ysgol",
      "s|llythr|||llythyr",
      "s|llthyr|||llythyr",
    ])

    saved = read_file("wordbook/rulings.json")
    expect output_of("apply marked.tsv --dry-run") == printed + "Nothing was saved.\n"
    expect read_file("wordbook/rulings.json") == saved

    expect output_of("apply marked.tsv") == printed
    expect_lines("list", [
      "bangro   a slip for Bangor",
      "capal    a slip for capel",
      "capel    a word",
      "cath     a word",
      "dy       a word",
      "gapal    a slip for gapel",
      "gatth    a slip for gath",
      "llthyr   a slip for llythyr",
      "llythr   a slip for llythyr",
      "llythyr  a word",
      "maeyr    a slip for mae'r",
      "mlaen    a slip for ymlaen",
      "tim      a slip for tîm",
      "timm     a slip for tîm",
      "ynol     a slip for yn ôl",
      "ysgl     a slip for ysgol",
      "ysgol    a word",
    ])
  })
}

// A ruling, and whether it's typed with a capital, if it's a slip.
type Typed = (Entry, Bool)

// Marks the rulings on a sheet, and expects it to end by accepting the model's corrections.
fn apply_as_modeled(marked: [Typed], edit entries: List<Entry>) {
  drawn = marked.map(((entry, has_capital)) => Mark {
    entry,
    form: entry.word.name,
    has_capital: has_capital or not entry.is_slip(),
  })

  earlier = copy entries
  var different = List<Entry>()
  for mark in without_faulty_rows(earlier, drawn) {
    expect mark.entry.make(edit entries, mark.has_capital)
    different.push_unique(mark.entry)
  }

  expect output_of("apply marked").lines()[different.size..].join("\n")
    == (correction_lines(edit entries, earlier) + ["Unmarked rows: 0."]).join("\n")
}

// Makes the `typed` rulings one by one, and then the `marked` ones on a sheet.
fn expect_corrections_as_modeled(typed: [Typed], marked: [Typed]) {
  with_wordbook(() => {
    var entries = List<Entry>()
    for (entry, has_capital) in typed { make_as_modeled(entry, edit entries, has_capital) }
    apply_as_modeled(marked, edit entries)

    expect_list_as_modeled(entries)
    for Correction { word, shape } in entries.filter_map(entry => entry.correction()) {
      written = Written { form: word.name, has_capital: shape == :with_capital, writer: :dai }
      expect_explanation_as_modeled(written, entries)
    }
  })
}

// Two drawn slips on a word seldom have the same correction, so this has the later repeat the
// first.
fn with_slips_repeated(drawn: [Typed]) -> List<Typed> {
  var entries = List<Entry>(), rulings = List<Typed>()
  for (entry, has_capital) in drawn {
    repeated = if entry.is_slip() {
      model.slip_on(entries, entry.word.name) else entry
    } else {
      entry
    }

    _ = repeated.make(edit entries, has_capital)
    rulings.push((repeated, has_capital))
  }

  rulings
}

test "after any rulings, any sheet's corrections are accepted as the model says" (
  earlier: (Typed?, Typed?),
  marked: List<Typed>,
) with scenarios {
  set_time_limit(120s)
  typed = [earlier.0, earlier.1].filter_map(ruling => ruling)
  rulings = with_slips_repeated(typed + marked)
  expect_corrections_as_modeled(rulings[..typed.size], rulings[typed.size..])
}

// Drawn sheets seldom have a correction with just one ruling in its way.
test "any correction can be typed or marked beside any ruling, as the model says" with scenarios {
  set_time_limit(120s)
  sort = each(model.sorts + [model.Sort.slip(Correction { word: :bodd, shape: :plain })])
  other = (Entry { word: each(model.Word.all), sort }, false)
  correction = Correction { word: each(model.Word.all), shape: :plain }
  slip = (Entry { word: :moddf, sort: :slip(correction) }, false)
  if each(true, false) {
    expect_corrections_as_modeled([other, slip], [])
  } else {
    expect_corrections_as_modeled([], [slip, other])
  }
}

test "any slip can have any correction, as the model says" with scenarios {
  correction = Correction { word: each(model.Word.all), shape: each(model.Shape.all) }
  slip = Entry { word: each(model.Word.all), sort: :slip(correction) }
  expect_corrections_as_modeled([(slip, false)], [])
}

// Drawn rulings seldom fall on one spelling.
test "a name, a word and a slip for itself come in any order, as the model says" with scenarios {
  set_time_limit(120s)
  slips = model.Shape.all.map(shape => model.Sort.slip(Correction { word: :modd, shape }))
  var rulings = List<Typed>()
  for _ in 0..3 {
    entry = Entry { word: :modd, sort: each(slips + [model.Sort.name, :word]) }
    rulings.push((entry, entry.is_slip() and each(false, true)))
  }

  typed = each(0..=3)
  expect_corrections_as_modeled(rulings[..typed], rulings[typed..])
}
