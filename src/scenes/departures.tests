// Spellings that depart from earlier issues.
import server/scenarios { write_file }
import ../main { expect_lines, output_of, refusal_of, remarks_in, rows_in, run_all, with_wordbook }
import ../model { Entry, Use, Writer, Written }
import ./modeled { Drawn, make_drawn, report_on_issue, written_of }

test "an issue is compared with those that have lower numbers" with scenarios {
  with_wordbook(() => {
    write_file("a", "e-bost")
    write_file("b", "ebost")
    run_all(["accept e-bost ebost", "check 9 a", "check 11 b"])
    write_file("wordbook/issues/9.json~", "not a record")
    for _ in 0..2 {
      expect_lines("check 10 b", [
        "Issue 10: 1 word.",
        "",
        "No new words.",
        "",
        "Spellings that depart from earlier issues (1)",
        "  ebost  earlier e-bost ×1, last in issue 9  b:1",
      ])
    }

    write_file("wordbook/issues/9.json", "")
    expect refusal_of("check 10 b").starts_with("wordbook/issues/9.json is damaged: ")
  })
}

test "a departure shows a name with its capital" with scenarios {
  with_wordbook(() => {
    write_file("earlier", "Siân")
    write_file("a", "Sian")
    run_all(["name Siân", "check 1 earlier"])
    expect remarks_in(output_of("check 2 a"), "Spellings") == ["earlier Siân ×1, last in issue 1"]
  })
}

test "a name's own capitals are shown, and play no part in a tie" with scenarios {
  with_wordbook(() => {
    write_file("earlier", "Tân, TÀN, Mc-Coy")
    write_file("a", "tan, mccoy")
    run_all(["name Tân MC-Coy", "check 1 earlier"])
    expect remarks_in(output_of("check 2 a"), "Spellings")
      == ["earlier MC-Coy ×1, last in issue 1", "earlier tàn ×1, last in issue 1"]
  })
}

// Records two issues, makes the rulings, and checks a third issue in which everyone writes every
// form.
fn expect_departures_as_modeled(drawn: [Entry], past: [Use]) {
  with_wordbook(() => {
    _ = report_on_issue(1, past.filter(use => not use.is_in_second_issue).map(use => use.written))
    _ = report_on_issue(2, past.filter(use => use.is_in_second_issue).map(use => use.written))
    entries = make_drawn(drawn)
    issue = model.everything()
    var reported = List<Text>(), expected = List<Text>()
    for row in rows_in(report_on_issue(3, issue), "Spellings that depart") {
      [_, remark, places] = row.split_text("  ").filter(cell => not cell.is_empty())
        else panic("{row} has other columns")
      for place in places.split(',') { reported.push("{place.trim()} {remark.trim()}") }
    }

    for writer in Writer.all {
      for index, written in issue.filter(written => written.writer == writer) {
        if written.departure(entries, past) is some(remark) {
          expected.push("{writer}:{index + 2} {remark}")
        }
      }
    }

    expect reported.sorted() == expected.sorted()
  })
}

test "after any rulings and earlier issues, departures agree with the model" (
  entries: List<Entry>,
  drawn: List<(Drawn, Bool)>,
) with scenarios {
  set_time_limit(120s)
  expect_departures_as_modeled(entries, drawn.map(((each, is_in_second_issue)) => Use {
    written: written_of(each),
    is_in_second_issue,
  }))
}

// Dai uses his spelling more often, and more lately, than Mair uses any.
test "whatever else was used or accepted, only Dai is held to his dialect" with scenarios {
  set_time_limit(120s)
  (dialect, his_form) =
    each((model.Word.modd, "fodd"), (:modd, "moddau"), (:moddf, "moddf"), (:moddf, "moddfau"))
  his = Use {
    written: Written { form: his_form, has_capital: false, writer: :dai },
    is_in_second_issue: true,
  }

  hers = Use {
    written: Written { form: each(model.forms), has_capital: false, writer: :mair },
    is_in_second_issue: false,
  }

  words = each<List<model.Word>>([], [:modd], [:moddf], [:modd, :moddf], [:bodd, :moddf])
  expect_departures_as_modeled(
    words.map(word => Entry { word, sort: :word }) + [Entry { word: dialect, sort: :dai }],
    [his, his, hers],
  )
}

// Drawn rulings seldom fall on the spelling that's departed from.
test "whatever is ruled on an earlier spelling, it's shown as the model says" with scenarios {
  sorts = each<List<model.Sort>>([], [:name])
    + each<List<model.Sort>>([], [:word], [:slip(none)])
    + each<List<model.Sort>>([], [:dai])
  earlier = Written { form: each("modd", "fodd"), has_capital: true, writer: :dai }
  expect_departures_as_modeled(sorts.map(sort => Entry { word: :modd, sort }), [
    Use { written: earlier, is_in_second_issue: false },
  ])
}
