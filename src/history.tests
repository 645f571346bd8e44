import ./samples { history_of }

test "uses are added up over issues, for each writer and with or without a capital" {
  past = history_of(["ci ci", "Ci ci", "Gan: Dai\nci"])
  expect past.uses.map(
    (usage, uses) => (
      usage.form.is_capitalized,
      usage.columnist else "",
      uses.count,
      uses.last_issue,
    )
  ) == [(false, "", 3, 2), (true, "", 1, 2), (false, "dai", 1, 3)]
}
