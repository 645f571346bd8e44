// Making rulings, and explaining what they do to a form.
import server/scenarios
import ../main { expect_lines, refusal_of, run_all, with_wordbook }
import ../model { Entry, Writer }
import ./modeled { Step, expect_all_as_modeled, report_on_issue, take_step }

test "each kind of ruling is remembered" with scenarios {
  with_wordbook(() => {
    expect_lines("accept Cath cath", ["cath is now a word.", "cath is already a word."])
    run_all(["name Bangor", "dialect moyn --by 'Dai  Jones'", "reject cathau --for cathod"])
    expect_lines("list", [
      "Bangor  a name",
      "cath    a word",
      "cathau  a slip for cathod",
      "moyn    a dialect spelling for Dai Jones",
    ])
  })
}

test "if one ruling is refused, none is saved" with scenarios {
  with_wordbook(() => {
    run_all(["reject cathau"])
    expect refusal_of("accept ci cathau") == "cathau is already a slip. Withdraw that ruling first"
    expect refusal_of("accept ci 'dau air'").starts_with(`"dau air" isn't one word.`)
    expect refusal_of("name Mair bangor") == "the name bangor needs a capital letter"
    expect refusal_of("dialect moyn --by ' '") == "the columnist's name is blank"
    expect_lines("list", ["cathau  a slip"])
  })
}

test "explain shows each way to a form" with scenarios {
  with_wordbook(() => {
    run_all(["accept gardd", "dialect ardd --by Dai", "reject cathau", "name Bangor"])
    expect_lines("explain ardd --by Dai", [
      "ardd is accepted.",
      "  ardd (a dialect spelling for Dai)  as it stands",
      "  gardd (a word)                     soft, drops g",
    ])

    expect_lines("explain hafal", [
      "hafal is new. Its base word could be:",
      "  hafal  as it stands",
      "  afal   adds h",
    ])

    expect_lines("explain gathau", ["gathau is reported as a slip.", "  cathau (a slip)  soft c→g"])
    expect_lines("explain bangor", ["bangor is the name Bangor without its capital."])
  })
}

test "after any rulings and withdrawals, reports agree with the model" (
  steps: List<Step>,
  writer: Writer,
  has_capital: Bool,
) with scenarios {
  set_time_limit(120s)
  with_wordbook(() => {
    var entries = List<Entry>()
    _ = report_on_issue(2, model.everything())
    for step in steps { take_step(step, edit entries) }
    expect_all_as_modeled(has_capital, writer, entries)
  })
}

// Drawn steps tend to settle every form, which leaves no new one to show.
test "after any one ruling, reports agree with the model" with scenarios {
  entry = Entry { word: each(model.Word.all), sort: each(model.sorts) }
  has_capital = each(false, true)
  with_wordbook(() => {
    run_all([entry.command()])
    expect_all_as_modeled(has_capital, :dai, [entry])
  })
}
