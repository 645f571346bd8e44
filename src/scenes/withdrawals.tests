// Withdrawing a ruling, and the forms that this reopens.
import server/scenarios { run_command, write_file }
import ../main { expect_lines, output_of, refusal_of, run_all, with_wordbook }
import ../model { Entry }
import ./modeled { Step, report_on_issue, take_step }

test "withdrawing a word reopens its forms, except those that another ruling gives" with scenarios {
  with_wordbook(() => {
    write_file("a", "modd, Moddion, foddion, fodd, mam")
    run_all(["accept modd bodd moddion mam", "check 1 a"])
    expect_lines("withdraw modd", [
      "modd is no longer a word.",
      "Its forms in the recorded issues:",
      "  fodd     stays settled by bodd (a word)",
      "  foddion  stays settled by bodd (a word) and moddion (a word)",
      "  modd     stays settled by bodd (a word)",
      "  moddion  stays settled by moddion (a word) and bodd (a word)",
    ])

    expect_lines("withdraw bodd", [
      "bodd is no longer a word.",
      "Its forms in the recorded issues:",
      "  fodd     will be asked about again",
      "  foddion  stays settled by moddion (a word)",
      "  modd     will be asked about again",
      "  moddion  stays settled by moddion (a word)",
    ])

    expect output_of("check 2 a").lines()[2..5] == [
      "New words (1)",
      `  modd  modd  a:1 "modd"  or from bodd`,
      `        fodd  a:1 "fodd"  or from bodd`,
    ]
  })
}

test "a withdrawal lists the word's forms from every recorded issue" with scenarios {
  with_wordbook(() => {
    write_file("a", "gath")
    write_file("b", "cathod")
    run_all(["accept cath", "check 0 a", "check 202701 b"])
    expect output_of("withdraw cath").lines()[2..]
      == ["  cathod  will be asked about again", "  gath    will be asked about again"]
  })
}

test "a name and a dialect spelling are withdrawn by themselves" with scenarios {
  with_wordbook(() => {
    run_all(["accept haf", "name Haf", "dialect haf --by Dai", "dialect haf --by Mair"])
    expect_lines("withdraw haf --by dai", [
      "haf is no longer a dialect spelling for Dai.",
      "No recorded issue used it.",
    ])

    run_all(["withdraw Haf --name"])
    expect_lines("list", ["haf  a dialect spelling for Mair", "haf  a word"])
    expect run_command("withdraw haf --name --by Mair").exit_code == 2
  })
}

test "withdrawing a name lists its lower-case form, which it also reopens" with scenarios {
  with_wordbook(() => {
    write_file("a", "bangor")
    run_all(["name Bangor", "check 1 a"])
    expect output_of("withdraw Bangor --name").lines()[1..]
      == ["Its forms in the recorded issues:", "  bangor  will be asked about again"]
  })
}

test "only a ruling can be withdrawn, and not one of its forms" with scenarios {
  with_wordbook(() => {
    run_all(["accept cath", "name Bangor"])
    expect refusal_of("withdraw ci") == "there's no such ruling on ci"
    expect refusal_of("withdraw gath")
      == "there's no such ruling on gath. Did you mean `withdraw cath`?"
    expect refusal_of("withdraw Bangor").ends_with("Did you mean `withdraw Bangor --name`?")
  })
}

// Drawn withdrawals seldom name a ruling that's there.
test "any rulings can be withdrawn one by one, as the model says" (drawn: List<Entry>)
    with scenarios {
  set_time_limit(120s)
  with_wordbook(() => {
    var entries = List<Entry>()
    _ = report_on_issue(1, model.everything())
    for entry in drawn { take_step(:rule(entry), edit entries) }
    corrections = entries.filter(entry => not drawn.has(entry))
    for entry in drawn + corrections { take_step(:withdraw(entry), edit entries) }
    expect entries == []
  })
}

// Drawn rulings seldom overlap in just one way.
test "any ruling can be withdrawn beside any other, as the model says" with scenarios {
  set_time_limit(120s)
  entry = Entry { word: each(model.Word.all), sort: each(model.sorts) }
  other = Entry { word: each(model.Word.all), sort: each(model.sorts) }
  with_wordbook(() => {
    var entries = List<Entry>()
    _ = report_on_issue(1, model.everything())
    for step in [Step.rule(entry), :rule(other), :withdraw(entry)] { take_step(step, edit entries) }
  })
}
