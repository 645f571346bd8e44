import ./samples { history_of }

test "uses are added up over issues, for each writer and with or without a capital" {
  past = history_of(["ci ci", "Ci ci", "Gan: Dai\nci"])
  expect past.uses.map(
    (usage, uses) => (
      usage.form.is_capitalized,
      usage.columnist else "",
      uses.count,
      uses.last_issue,
    )
  ) == [(false, "", 3, 2), (true, "", 1, 2), (false, "dai", 1, 3)]
}

test "an accent after a saved ligature joins its last letter, as it does in an article" {
  var past = history_of(["fîn"])
  past.add(2, Record {
    writers: [Writer { columnist: none, lower_case: Map.of_pairs([("ﬁ\u{302}n", 2)]) }],
  })

  expect past.uses.map((usage, uses) => (usage.form.word, uses.count)) == [("fîn", 3)]
}
