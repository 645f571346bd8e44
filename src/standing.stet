// Tells a volunteer where forms stand with the rulings, outside an issue's report.
import ./book { Book, Ruling, Subject }
import ./derivations { Derivation }
import ./history { History }
import ./layout
import ./letters
import ./queries
import ./tables { Tables }
import ./verdicts { Reading, Usage, Verdict }

// Says what a form is taken for, and how it comes from each of its base words.
pub fn explanation(rulings: Book, grammar: Tables, usage: Usage) -> Text {
  word = usage.form.word
  match verdicts.judge(rulings, grammar, usage) {
    :accepted(found) => "{word} is accepted.\n" + reading_table(found)
    :slip(slips, others) => "{word} is reported as a slip.\n" + reading_table(slips + others)
    :lower_case_name(name) => "{word} is the name {name.spelling()} without its capital.\n"
    :unfamiliar => {
      bases = queries.possible_bases(rulings, grammar, word)
      "{word} is new. Its base word could be:\n"
        + layout.indented_table(bases.map(found => [found.base, how(found)]))
    }
  }
}

fn reading_table(found: [Reading]) -> Text {
  layout.indented_table(found.map(reading => [titled(reading.ruling), how(reading.derivation)]))
}

fn how(derivation: Derivation) -> Text {
  if derivation.is_unchanged() { "as it stands" } else { derivation.steps() }
}

// Lists the recorded forms that the withdrawn ruling settled, and what each of them is now.
pub fn after_withdrawal(
  was: Book,
  now: Book,
  subject: Subject,
  grammar: Tables,
  past: History,
) -> Text {
  var rows = Set<List<Text>>()
  for usage, _ in past.uses {
    if verdicts.is_covered_by(was, grammar, usage, subject) {
      _ = rows.add([usage.form.word, what_remains(verdicts.judge(now, grammar, usage))])
    }
  }

  if rows.is_empty() { return "No recorded issue used it.\n" }
  sorted = rows.keys().sorted_by(row => (letters.sort_key(row[0]), row[1]))
  "Its forms in the recorded issues:\n" + layout.indented_table(sorted)
}

fn what_remains(verdict: Verdict) -> Text {
  match verdict {
    :unfamiliar => "will be asked about again"
    :accepted(found) | :slip(found, _) =>
      "stays settled by {found.map(reading => titled(reading.ruling)).join(" and ")}"
    :lower_case_name(name) => "stays settled by {titled(name)}"
  }
}

// Says why there's nothing to withdraw, and names any ruling that may have been meant.
pub fn nothing_to_withdraw(rulings: Book, grammar: Tables, subject: Subject) -> Text {
  bases = derivations.of(subject.word, grammar).map(derivation => derivation.base)
  related = rulings.sorted_rulings().filter(ruling => bases.has(ruling.word))
  message = "there's no such ruling on {subject.word}"
  if related.is_empty() { return message }
  "{message}. Did you mean {related.map(ruling => "`{withdrawal_of(ruling)}`").join(" or ")}?"
}

fn withdrawal_of(ruling: Ruling) -> Text {
  match ruling.kind {
    :word | :slip(_) => "withdraw {ruling.word}"
    :name(written) => "withdraw {written} --name"
    :dialect(columnist) => "withdraw {ruling.word} --by \"{columnist.name}\""
  }
}

fn titled(ruling: Ruling) -> Text { "{ruling.spelling()} ({ruling.description()})" }
