// Works out what a marked sheet does to the rulings, or which of its rows are faulty.
import ./book { Book, Ruling, Subject }
import ./marks { Request, Row }
import ./tables { Tables }
import ./verdicts

pub data Outcome {
  rulings: Book,
  marked: List<Ruling>,  // each different one, where it's first marked
}

pub data Fault { line_number: Int, reason: Text }
pub data FaultyRows { faults: List<Fault> }

data FirstMark { line_number: Int, ruling: Ruling }

pub fn of(saved: Book, grammar: Tables, rows: [Row]) -> Outcome {
  firsts = first_marks(rows)
  var rulings = copy saved
  for _, first in firsts {
    _ = rulings.add(first.ruling) catch _ { continue }  // Its row is found to be faulty below.
  }

  // A later row can make a slip of an earlier one's form, so all are judged by the whole sheet.
  var faults = List<Fault>()
  for row in rows {
    reason = match row.meaning {
      :unmarked => continue
      :faulty(unreadable) => unreadable
      :marked(request) => conflict(saved, firsts, request.ruling)
        else objection(rulings, grammar, request)
        else continue
    }

    faults.push(Fault { line_number: row.line_number, reason })
  }

  if not faults.is_empty() { fail FaultyRows { faults } }
  Outcome { rulings, marked: firsts.map((_, first) => first.ruling) }
}

fn first_marks(rows: [Row]) -> Map<Subject, FirstMark> {
  var firsts = Map<Subject, FirstMark>()
  for row in rows {
    :marked(request) = row.meaning else continue
    first = FirstMark { line_number: row.line_number, ruling: request.ruling }
    _ = firsts.get_or_insert(request.ruling.subject(), first)
  }

  firsts
}

// Says why a command would refuse a row's ruling, given the saved rulings and the rows above it.
fn conflict(saved: Book, firsts: Map<Subject, FirstMark>, ruling: Ruling) -> Text? {
  if saved.rulings.get(ruling.subject()) is some(earlier) {
    return if ruling.repeats(earlier) { none } else { earlier.refusal() }
  }

  first = firsts[ruling.subject()]
  if ruling.repeats(first.ruling) { return none }
  "{first.ruling.spelling()} is already marked as {first.ruling.description()}, on line {first.line_number}"
}

// Says why a row that accepts a base word doesn't accept its form by that word.
fn objection(rulings: Book, grammar: Tables, request: Request) -> Text? {
  Request { ruling, usage } = request
  if ruling.kind is :slip(_) { return none }
  form = usage.form.word
  verdict = verdicts.judge(rulings, grammar, usage)
  if verdict is :accepted(bases) | :slip(_, bases)
      and bases.any(base => base.ruling.subject() == ruling.subject()) {
    :slip(slips, _) = verdict else return none
    return "{form} would be reported as a slip, since {slips[0].ruling.word} is rejected"
  }

  if ruling.kind is not :name(_) {
    "the tables don't make {form} from {ruling.word}"
  } else if usage.form.is_capitalized {
    "the tables don't make {form} from the name {ruling.spelling()}, which takes no endings"
  } else {
    "{form} needs a capital letter to be a form of the name {ruling.spelling()}"
  }
}
