import json
import ./samples { history_of }

test "a saved name or key is read as the same columnist" (typed: Text) {
  for name in [typed, "ŉ{typed}"] {
    columnist = Columnist.named(name) else continue
    expect columnist_of(columnist.name) == columnist
    expect columnist_of(columnist.key)?.key == columnist.key
  }
}

test "an accent after a saved ligature joins its last letter, as it does in an article" {
  record = json.decode_saved<Record>("\{\"writers\": [\{\"lower_case\": \{\"ﬁ\u{302}n\": 2}}]}")
  var past = history_of(["fîn"])
  past.add(2, counts_in(record))
  expect past.uses.map((usage, uses) => (usage.form.word, uses.count)) == [("fîn", 3)]
}
