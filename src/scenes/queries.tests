// The list of new words that `check` prints.
import server/scenarios { write_file }
import ../main { expect_lines, output_of, rows_in, run_all, with_wordbook }
import ./modeled { report_on }

test "check 1 asks about new words, and no longer once they're settled" with scenarios {
  with_wordbook(() => {
    write_file("a", "Gan: Mair\ndy gath, dy gath, fy nghath\no Fangor")
    write_file("b", "cath")
    run_all(["accept dy fy o"])
    expect_lines("check 1 a b", [
      "Issue 1: 9 words.",
      "",
      "New words (2)",
      `  Bangor  Fangor   a:3 "o Fangor" by Mair   or from Mangor`,
      `  cath    cath     b:1 "cath"`,
      `          gath ×2  a:2 "dy gath" by Mair`,
      `          nghath   a:2 "fy nghath" by Mair`,
    ])

    run_all(["accept cath", "name Bangor"])
    expect_lines("check 1 a b", ["Issue 1: 9 words.", "", "No new words."])
  })
}

test "however long the query list is, each new form is printed once" with scenarios {
  var forms = List<Text>()
  for stem in 1..=30 {
    for start in ["c", "g", "ngh", "ch"] {
      for ending in ["", "au", "od", "oedd"] { forms.push("{start}{"an".repeat(stem)}{ending}") }
    }
  }

  with_wordbook(() => {
    report = report_on(forms, false, :unsigned)
    expect report.contains("New words (30)")
    printed = rows_in(report, "New words").filter_map(row => row.cut_text(" a:").0.words().last())
    expect printed.sorted().join(" ") == forms.sorted().join(" ")
  })
}

test "a query counts only the writers for whom it's new, and names one who's alone" with scenarios {
  with_wordbook(() => {
    write_file("a", "Gan: Dai\nisio, isio, sboner")
    write_file("b", "Gan: Mair\nisio, sboner")
    run_all(["dialect isio --by Dai"])
    expect rows_in(output_of("check 1 a b"), "New words") == [
      `  isio    isio       b:2 "isio" by Mair  or from gisio`,
      `  sboner  sboner ×2  a:2 "sboner"`,
    ]
  })
}

test "a base word is shown even if it's spelled like a settled form or a name" with scenarios {
  with_wordbook(() => {
    write_file(
      "wordbook/changes.txt",
      "soft p b\nsoft t d\nsoft b f\nsoft d dd\nsoft m f\nsoft after am o\n",
    )
    write_file("wordbook/endings.txt", "au\niau\n")
    write_file("a.txt", "am ddeg, o flas, deg, blas\n")
    write_file("b.txt", "o fryn, bryniau, llythrau, Bryn\n")
    write_file("c.txt", "Bryniau\n")

    run_all(["accept am o teg plas"])
    expect_lines("check 1 a.txt", [
      "Issue 1: 6 words.",
      "",
      "New words (2)",
      `  blas  flas  a.txt:1 "o flas"   or from mlas`,
      `  deg   ddeg  a.txt:1 "am ddeg"`,
    ])

    expect_lines("explain flas", [
      "flas is new. Its base word could be:",
      "  flas  as it stands",
      "  blas  soft b→f",
      "  mlas  soft m→f",
    ])

    run_all(["name Bryn", "reject llythr --for llythyr"])
    expect_lines("check 2 b.txt --dry-run", [
      "Issue 2: 5 words.",
      "",
      "New words (2)",
      `  bryn      bryniau   b.txt:1 "bryniau"   or from bryni, pryniau, pryni, pryn`,
      `            fryn      b.txt:1 "o fryn"    or from mryn`,
      `  llythrau  llythrau  b.txt:1 "llythrau"`,
    ])

    expect_lines("check 2 c.txt --dry-run", [
      "Issue 2: 1 word.",
      "",
      "New words (1)",
      `  Bryniau  Bryniau  c.txt:1 "Bryniau"  or from Bryni, bryn, Pryniau, Pryni, Pryn`,
    ])
  })
}

test "a comma in an after row loses no word" with scenarios {
  with_wordbook(() => {
    write_file("wordbook/changes.txt", "soft b f\nsoft m f\nsoft after o, dy\n")
    write_file("a", "o flas")
    run_all(["accept o"])
    expect rows_in(output_of("check 1 a"), "New words")
      == [`  blas  flas  a:1 "o flas"  or from mlas`]
  })
}

test "one huge word pads no other row, when it's quoted or listed" with scenarios {
  huge = "s".repeat(10_000)
  with_wordbook(() => {
    write_file("a", "{huge} tîm\nfam")
    run_all(["accept {huge} ci"])
    expect output_of("list").lines()[0] == "ci  a word"
    expect rows_in(output_of("check 1 a"), "New words")[0]
      == `  fam  fam  a:2 "fam"  or from bam, mam`
  })
}
