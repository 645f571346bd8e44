// The sheet that `sheet` prints.
import server/scenarios { read_file, write_file }
import ../main { output_of, refusal_of, rows_in, run_all, sheet_rows, with_wordbook }
import ../model { Entry, Use }
import ./modeled { Drawn, make_drawn, report_on_issue, written_of }

// A small wordbook with one recorded issue, and two articles for the next.
pub fn write_second_issue() {
  write_file(
    "wordbook/changes.txt",
    "soft p b\nsoft c g\nsoft b f\nsoft m f\nnasal c ngh\nsoft after o dy\nnasal after fy\n",
  )
  write_file("wordbook/endings.txt", "au\nod\n")
  run_all(["accept dy fy o plas tîm"])
  write_file("wordbook/issues/1.json", `{"writers": [{"lower_case": {"tîm": 3}}]}`)
  write_file("a.txt", "Gan: Mair\ndy gath, fy nghath\ntim, isio, o flas\n")
  write_file("b.txt", "Gan: Wil \"Bach\"\nisio, pentra, o Fangor\ndy gath\n")
}

test "a sheet has a row for each new form, and records nothing" with scenarios {
  with_wordbook(() => {
    write_second_issue()
    expect sheet_rows("sheet 2 a.txt b.txt") == [
      `|Fangor|Bangor|"Wil ""Bach"""||1|b.txt:2 o Fangor|Mangor|`,
      "|flas|blas|Mair||1|a.txt:3 o flas|mlas|",
      "|gath|cath|||2|a.txt:2 dy gath||",
      "|nghath|cath|Mair||1|a.txt:2 fy nghath||",
      "|isio|isio|||2|a.txt:3 isio||",
      `|pentra|pentra|"Wil ""Bach"""||1|b.txt:2 pentra||`,
      "|tim|tim|Mair||1|a.txt:3 tim||tîm ×3, last in issue 1",
    ]

    expect read_file("wordbook/issues/2.json") is none
    expect sheet_rows("sheet 1 a.txt a.txt").last() == "|tim|tim|Mair||1|a.txt:3 tim||"
  })
}

test "a sheet with no new words has just its heading" with scenarios {
  with_wordbook(() => {
    write_file("a", "gath, cathau")
    run_all(["accept cath", "reject cathau"])
    expect sheet_rows("sheet 1 a") == []
  })
}

test "a sheet refuses the articles that check does" with scenarios {
  file = each("missing", "latin1", "two", "long")
  with_wordbook(() => {
    write_file("latin1", [0x74, 0xe2, 0x6e])
    write_file("two", "Gan: Mair\nGan: Dai")
    write_file("long", "Gan: {"a".repeat(81)}")
    expect refusal_of("sheet 1 {file}") == refusal_of("check 1 {file}")
  })
}

test "a sheet has each of a form's departures, and all of its other base words" with scenarios {
  with_wordbook(() => {
    write_file("dai", "Gan: Dai\ntân, tân, tàn")
    run_all(["dialect tân --by Dai", "check 1 dai"])
    write_file("dai", "Gan: Dai\ntan")
    write_file("mair", "Gan: Mair\ntan, fam")
    expect sheet_rows("sheet 2 dai mair") == [
      "|fam|fam|Mair||1|mair:2 fam|bam, mam|",
      "|tan|tan|||2|dai:2 tan||tân ×2, last in issue 1; tàn ×1, last in issue 1",
    ]
  })
}

test "a file's name or a byline can't add to a sheet's cells, or control the terminal"
    with scenarios {
  with_wordbook(() => {
    write_file("a\tb\nw", "Gan: \u{1b}[2J\nci")
    expect sheet_rows("sheet 1 'a\tb\nw'") == ["|ci|ci|[2J||1|a\u{fffd}b\u{fffd}w:2 ci||"]
    expect not output_of("check 1 'a\tb\nw'").has('\t')
  })
}

// Returns the row that `check` prints for a sheet's row, with single spaces.
fn as_query_row(row: [Str], has_base: Bool) -> Text {
  [_, form, base, columnist, _, uses, first, others, _] = row else panic("{row} isn't nine cells")
  place = first.cut(' ').0
  var parts = List<Text>()
  if has_base { parts.push(base) }
  parts.push(if uses == "1" { form } else { "{form} ×{uses}" })
  parts.push("{place} \"{first[place.size + 1..]}\"")
  if not columnist.is_empty() { parts.push("by {columnist}") }
  if not others.is_empty() { parts.push("or from {others}") }
  parts.join(" ")
}

test "after any rulings, a sheet has just the queries that check and the model have" (
  rulings: (Entry?, Entry?, Entry?),
  earlier: List<Drawn>,
  drawn: List<Drawn>,
) with scenarios {
  set_time_limit(120s)
  with_wordbook(() => {
    entries = make_drawn([rulings.0, rulings.1, rulings.2].filter_map(entry => entry))
    past = earlier.map(each => Use { written: written_of(each), is_in_second_issue: false })
    issue = drawn.map(written_of)
    _ = report_on_issue(1, past.map(use => use.written))
    report = report_on_issue(2, issue)
    lines = sheet_rows("sheet 2 dai mair unsigned")
    rows = lines.map(line => line.split('|').list())

    var as_queries = List<Text>()
    for at, row in rows {
      as_queries.push(as_query_row(row, at == 0 or rows[at - 1][2] != row[2]))
    }

    expect as_queries == rows_in(report, "New words").map(row => row.words().list().join(" "))

    new = issue.filter(written => written.is_asked_about(entries))
    expect rows.map(row => row[1].lower_ascii()).sorted()
      == Set.of(new.map(written => written.form)).keys().sorted()
    for row in rows {
      uses = issue.filter(written => written.form == row[1].lower_ascii())
      bases = "{row[1]} {row[2]} {row[7]}".replace(",", "").words().map(base => base.lower_ascii())
      expect Set.of(bases) == uses[0].offered_bases(entries)
      expect row[8].split_text("; ")
          .filter(cell => cell != "")
          .map(cell => "earlier {cell}")
          .sorted()
        == Set.of(uses.filter_map(written => written.departure(entries, past))).keys().sorted()
    }
  })
}
