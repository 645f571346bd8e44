// Tells a volunteer where forms stand with the rulings, outside an issue's report.
import ./book { Book, Ruling, Subject }
import ./derivations
import ./history { History }
import ./letters
import ./report
import ./tables { Tables }
import ./verdicts { Usage, Verdict }

// Lists the recorded forms that the withdrawn ruling gave, and what each of them is now.
pub fn after_withdrawal(
  was: Book,
  now: Book,
  subject: Subject,
  grammar: Tables,
  past: History,
) -> Text {
  var rows = Set<List<Text>>()
  for usage, _ in past.uses {
    if verdicts.is_reached_by(was, grammar, usage, subject) {
      _ = rows.add([usage.form.word, what_remains(verdicts.judge(now, grammar, usage))])
    }
  }

  if rows.is_empty() { return "No recorded issue used it.\n" }
  sorted = rows.keys().sorted_by(row => (letters.sort_key(row[0]), row[1]))
  "Its forms in the recorded issues:\n" + report.indented_table(sorted)
}

fn what_remains(verdict: Verdict) -> Text {
  match verdict {
    :unfamiliar => "will be asked about again"
    :accepted(found) =>
      "stays settled by {found.map(reading => titled(reading.ruling)).join(" and ")}"
    :slip(slip, _) => "stays settled by {titled(slip.ruling)}"
    :lower_case_name(name) => "stays settled by {titled(name)}"
  }
}

// Says why there's nothing to withdraw, and names any ruling that may have been meant.
pub fn nothing_to_withdraw(rulings: Book, grammar: Tables, subject: Subject) -> Text {
  bases = derivations.of(subject.word, grammar).map(derivation => derivation.base)
  related = rulings.sorted_rulings().filter(ruling => bases.has(ruling.word))
  message = "there's no such ruling on {subject.word}"
  if related.is_empty() { return message }
  "{message}. Did you mean {related.map(ruling => "`{withdrawal_of(ruling)}`").join(" or ")}?"
}

fn withdrawal_of(ruling: Ruling) -> Text {
  match ruling.kind {
    :word | :slip(_) => "withdraw {ruling.word}"
    :name(written) => "withdraw {written} --name"
    :dialect(columnist) => "withdraw {ruling.word} --by \"{columnist.name}\""
  }
}

fn titled(ruling: Ruling) -> Text { "{ruling.spelling()} ({ruling.description()})" }
