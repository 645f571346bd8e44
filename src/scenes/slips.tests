// How slips are reported, and which can't be made.
import server/scenarios { read_file, write_file }
import ../main {
  escaped, expect_lines, faults_of, output_of, refusal_of, remarks_in, rows_in, run_all,
  with_wordbook, write_rulings, write_sheet,
}
import ../model { Entry }
import ../samples
import ./modeled { expect_standings_as_modeled }

test "check shows each slip's places, and both of a form's base words" with scenarios {
  with_wordbook(() => {
    write_file("a", "cathau, fodd\nCathau, gathau, bangor\ncathau")
    run_all(["accept cath bodd modd", "name Bangor", "reject cathau --for cathod"])
    expect_lines("check 1 a", [
      "Issue 1: 6 words.",
      "",
      "No new words.",
      "",
      "Slips to correct (3)",
      "  bangor     the name is written Bangor                                               a:2",
      "  cathau ×3  a slip for cathod                                                        a:1, a:2, a:3",
      "  gathau     from cathau (soft c→g), a slip for cathod, or from cath (soft c→g, -au)  a:2",
      "",
      "Forms with more than one base word (1)",
      `  fodd  bodd (soft b→f) or modd (soft m→f)  a:1 "fodd"`,
    ])
  })
}

test "a form that two slips give is shown with both of their corrections" with scenarios {
  with_wordbook(() => {
    write_file("a", "fodd")
    run_all(["reject bodd --for bod", "reject modd --for mod"])
    expect rows_in(output_of("check 1 a"), "Slips") == [
      "  fodd  from bodd (soft b→f), a slip for bod, or from modd (soft m→f), a slip for mod  a:1",
    ]

    expect_lines("explain fodd", [
      "fodd is reported as a slip.",
      "  bodd (a slip for bod)  soft b→f",
      "  modd (a slip for mod)  soft m→f",
    ])
  })
}

test "a rejected form that two accepted words give is shown with both" with scenarios {
  with_wordbook(() => {
    write_file("a", "fodd")
    run_all(["accept bodd modd", "reject fodd"])
    expect output_of("check 1 a").lines()[4..] == [
      "Slips to correct (1)",
      "  fodd  a slip  a:1",
      "",
      "Forms with more than one base word (1)",
      `  fodd  bodd (soft b→f) or modd (soft m→f)  a:1 "fodd"`,
    ]
  })
}

test "a slip's changed form is accepted if an accepted word gives it another way" with scenarios {
  with_wordbook(() => {
    write_file("a.txt", "o flaen, dy gathau, mlaen\n")
    run_all(["reject mlaen --for ymlaen", "reject cathau --for cathod", "accept blaen cath dy o"])
    expect_lines("check 1 a.txt", [
      "Issue 1: 5 words.",
      "",
      "No new words.",
      "",
      "Slips to correct (2)",
      "  gathau  from cathau (soft c→g), a slip for cathod, or from cath (soft c→g, -au)  a.txt:1",
      "  mlaen   a slip for ymlaen                                                        a.txt:1",
    ])

    expect_lines("explain flaen", ["flaen is accepted.", "  blaen (a word)  soft b→f"])

    write_file("a", "flâen")
    expect remarks_in(output_of("check 2 a --dry-run"), "Spellings")
      == ["earlier blaen ×1, last in issue 1"]
    expect output_of("withdraw mlaen").lines()[2] == "  flaen  stays settled by blaen (a word)"
  })
}

test "after a slip and any other ruling, reports agree with the model" with scenarios {
  slip = Entry { word: each(model.Word.all), sort: :slip(none) }
  other = Entry { word: each(model.Word.all), sort: each(model.sorts) }
  if other.word != slip.word or other.sort is :name | :dai | :mair {
    expect_standings_as_modeled([slip, other])
  }
}

// Here a form can have a slip and two accepted base words, or two slips.
test "after accepting some words and rejecting the rest, reports agree with the model"
    with scenarios {
  var entries = List<Entry>()
  for word in model.Word.all {
    entries.push(Entry { word, sort: each(model.Sort.word, :slip(none)) })
  }

  expect_standings_as_modeled(entries)
}

test "a slip can be repeated, however its correction's accent was typed" with scenarios {
  with_wordbook(() => {
    run_all(["reject tim --for tîm"])
    expect_lines("reject tim --for ti\u{302}m", ["tim is already a slip for tîm."])
  })
}

test "an empty correction is refused" with scenarios {
  with_wordbook(() => {
    expect refusal_of(`reject foo --for ""`) == "the correction is blank"
    expect read_file("wordbook/rulings.json") is none
  })
}

test "a correction with nothing to see is refused if it's typed, and is none if it's saved"
    with scenarios {
  unseen = samples.spaces.char_list().map(c => "{c}") + samples.line_ends
  blank = each(unseen + ["", "\u{ad}", "\u{200b} \u{feff}"])
  with_wordbook(() => {
    expect refusal_of("reject ci foo --for '{blank}'") == "the correction is blank"
    expect read_file("wordbook/rulings.json") is none

    write_rulings([
      ("foo", `{"slip": "*"}`.replace("*", escaped(blank))),
      ("Foo", `{"slip": null}`),
    ])
    expect_lines("list", ["foo  a slip"])
    expect_lines("reject foo", ["foo is already a slip."])
    run_all(["reject ci --for 'y{blank}ci'"])
  })
}

test "a word can't be a slip for itself, unless its correction is an accepted name" with scenarios {
  advice = "cymru can't be a slip for its own spelling. If it's a name, accept it with `name` first, and give that as the correction"
  with_wordbook(() => {
    expect refusal_of("reject ci cymru --for Cymru") == advice
    expect refusal_of("reject ﬀordd --for ffordd") == advice.replace("cymru", "ffordd")
    write_sheet("marked", ["s|cymru|||Cymru", "n|Cymru", "s|cymru|||Cymru"])
    expect faults_of("marked") == ["marked:1: {advice}"]
    expect read_file("wordbook/rulings.json") is none

    run_all(["name Cymru"])
    expect refusal_of("reject cymru --for cymru") == advice
    expect refusal_of("reject gymru --for Gymru") == advice.replace("cymru", "gymru")
    expect_lines("reject cymru --for Cymru", ["cymru is now a slip for Cymru."])
  })
}

test "a saved slip for its own spelling is still a slip, and can be repeated" with scenarios {
  with_wordbook(() => {
    write_rulings([("cymru", `{"slip": "Cymru"}`)])
    write_file("a", "Cymru, Gymru")
    expect remarks_in(output_of("check 1 a"), "Slips")
      == ["a slip for Cymru", "from cymru (soft c→g), a slip for Cymru"]
    expect_lines("reject cymru --for Cymru", ["cymru is already a slip for Cymru."])
  })
}

pub const name_advice =
  "Caernarvon is an accepted name. To reject it, run `withdraw Caernarvon --name` first"

test "an accepted name can't be rejected with a capital" with scenarios {
  typed = each("Caernarvon", "CAERNARVON")
  with_wordbook(() => {
    write_sheet("marked", ["n|Caernarvon", "s|{typed}|caernarvon||Caernarfon", "w|caernarvon"])
    expect faults_of("marked") == ["marked:2: {name_advice}"]

    run_all(["name Caernarvon"])
    expect refusal_of("reject ci {typed} --for Caernarfon") == name_advice
    expect_lines("list", ["Caernarvon  a name"])

    run_all(["withdraw Caernarvon --name", "reject {typed}"])
    expect output_of("explain {typed}").starts_with("caernarvon is reported as a slip.")
  })
}

test "a name and a slip can still share a spelling" with scenarios {
  rulings = each<List<Str>>(
    ["name Caernarvon", "reject caernarvon"],
    ["reject Caernarvon", "name Caernarvon"],
  )

  with_wordbook(() => {
    run_all(rulings)
    expect_lines("list", ["Caernarvon  a name", "caernarvon  a slip"])
    expect_lines("reject caernarvon", ["caernarvon is already a slip."])
    expect refusal_of("reject Caernarvon") == name_advice
  })
}
