// Works out what a marked sheet does to the rulings, or which of its rows are faulty.
import ./book { Book, Ruling, Subject }
import ./corrections
import ./marks { Row }
import ./problem { Problem }
import ./requests { Request }
import ./tables { Tables }
import ./verdicts

pub data Outcome {
  rulings: Book,
  marked: List<Ruling>,     // each different one, where it's first marked
  corrected: List<Ruling>,  // the corrections that are accepted as words
}

pub data Fault { line_number: Int, reason: Text }
pub data FaultyRows { faults: List<Fault> }

data FirstMark { line_number: Int, ruling: Ruling }

// The rulings with a sheet's marks made, apart from those that a command would refuse.
data Draft {
  rulings: Book,
  firsts: Map<Subject, FirstMark> = Map(),
  refusals: Map<Int, Text> = Map(),  // by the row's position
}

pub spec fn keeps_every_ruling(was: Book, now: Book) -> Bool {
  every subject, ruling in was.rulings { now.rulings.get(subject) == ruling }
}

pub spec fn adds_only_asked(was: Book, now: Book, rows: [Row]) -> Bool {
  every subject, ruling in now.rulings {
    was.rulings.has(subject)
      or is_marked(rows, ruling)
      or (is_correction(was, rows, ruling) and not corrections.is_dialect(now, ruling.word))
  }
}

spec fn is_correction(was: Book, rows: [Row], word: Ruling) -> Bool {
  any row in rows {
    row.meaning is :marked(request) and corrections.asks_for(was, request.ruling, word)
  }
}

pub spec fn settles_every_correction(was: Book, now: Book, grammar: Tables, rows: [Row]) -> Bool {
  every row in rows {
    if row.meaning is :marked(request) {
      not corrections.leaves_new(was, now, grammar, request.ruling)
    }
  }
}

spec fn is_marked(rows: [Row], ruling: Ruling) -> Bool {
  any row in rows { row.meaning is :marked(request) and request.ruling == ruling }
}

pub spec fn meets_every_mark(rulings: Book, grammar: Tables, rows: [Row]) -> Bool {
  every row in rows {
    match row.meaning {
      :unmarked => true
      :faulty(_) => false
      :marked(request) => is_ruled(rulings, request.ruling)
        and (request.ruling.kind is :slip(_) or is_accepted_by_it(rulings, grammar, request))
    }
  }
}

// Whether the book has the ruling, though perhaps with its columnist's name typed another way.
spec fn is_ruled(rulings: Book, ruling: Ruling) -> Bool {
  rulings.rulings.get(ruling.subject()) is some(made)
    and (made == ruling or ruling.kind is :dialect(_))
}

// Whether the form is accepted, with the request's ruling among its base words.
spec fn is_accepted_by_it(rulings: Book, grammar: Tables, request: Request) -> Bool {
  verdicts.is_accepted_from(rulings, grammar, request.usage, request.ruling.subject())
}

pub fn of(was: Book, grammar: Tables, rows: [Row]) -> Outcome {
  claim if succeeds { keeps_every_ruling(was, result.rulings) }
  claim if succeeds { adds_only_asked(was, result.rulings, rows) }
  claim if succeeds { meets_every_mark(result.rulings, grammar, rows) }
  claim if succeeds { settles_every_correction(was, result.rulings, grammar, rows) }

  var draft = Draft.of(was, rows)

  // A later row can make a slip of an earlier one's form, so all are judged by the whole sheet.
  var faults = List<Fault>()
  for at, row in rows {
    invariant if faults.is_empty() { meets_every_mark(draft.rulings, grammar, rows[..at]) }
    invariant if faults.is_empty() {
      every i, done in rows[..at] { done.meaning is :unmarked or not draft.refusals.has(i) }
    }

    reason = match row.meaning {
      :unmarked => continue
      :faulty(unreadable) => unreadable
      :marked(request) =>
        draft.refusals.get(at) else objection(draft.rulings, grammar, request) else continue
    }

    faults.push(Fault { line_number: row.line_number, reason })
  }

  if not faults.is_empty() { fail FaultyRows { faults } }

  // Corrections come last, so they can't rescue a faulty row.
  marked = draft.firsts.map((_, first) => first.ruling)
  prove every row in rows {
    if row.meaning is :marked(request) and request.ruling.kind is :slip(_) {
      marked.has(request.ruling)
    }
  }

  spec uncorrected = draft.rulings
  corrected = corrections.accept(was, edit draft.rulings, grammar, marked)
  proof marks_stay_met(uncorrected, draft.rulings, grammar, rows)
  Outcome { rulings: draft.rulings, marked, corrected }
}

proof fn marks_stay_met(was: Book, now: Book, grammar: Tables, rows: [Row]) {
  require verdicts.only_adds_words(was, now), meets_every_mark(was, grammar, rows)
  claim meets_every_mark(now, grammar, rows)

  prove every request: Request {
    if is_accepted_by_it(was, grammar, request) { is_accepted_by_it(now, grammar, request) }
  } by {
    verdicts.more_words_unsettle_nothing(was, now, grammar, request.usage)
  }
}

// Whether each marked row is refused, or else has its ruling made and listed.
spec fn Draft.accounts_for(self, rows: [Row]) -> Bool {
  every at, row in rows {
    if row.meaning is :marked(request) and not @refusals.has(at) {
      is_ruled(@rulings, request.ruling)
        and @firsts.get(request.ruling.subject()) is some(first)
        and (first.ruling == request.ruling or request.ruling.kind is :dialect(_))
    }
  }
}

// Each row is taken as a command would be, given the saved rulings and the rows above it.
fn Draft.of(was: Book, rows: [Row]) -> Draft {
  claim keeps_every_ruling(was, result.rulings)
  claim every subject, ruling in result.rulings.rulings {
    was.rulings.has(subject) or is_marked(rows, ruling)
  }

  claim every _, first in result.firsts { is_marked(rows, first.ruling) }
  claim result.accounts_for(rows)

  var draft = Draft { rulings: was }
  for at, row in rows {
    invariant draft.accounts_for(rows[..at])
    invariant every subject, first in draft.firsts {
      first.ruling.subject() == subject and is_ruled(draft.rulings, first.ruling)
    }

    :marked(request) = row.meaning else continue
    _ = request.grant(edit draft.rulings) catch e {
      draft.refusals[at] = match e {
        book.AlreadyRuled(clash) => conflict(was, draft.firsts, clash.ruling)
        Problem(problem) => problem.message
      }

      continue
    }

    first = FirstMark { line_number: row.line_number, ruling: request.ruling }
    _ = draft.firsts.get_or_insert(request.ruling.subject(), first)
  }

  draft
}

// Says why another ruling can't take the place of one that's saved, or marked further up.
fn conflict(was: Book, firsts: Map<Subject, FirstMark>, earlier: Ruling) -> Text {
  if was.rulings.has(earlier.subject()) { return earlier.refusal() }
  line_number = firsts[earlier.subject()].line_number
  "{earlier.spelling()} is already marked as {earlier.description()}, on line {line_number}"
}

// Says why a row that accepts a base word doesn't accept its form by that word.
fn objection(rulings: Book, grammar: Tables, request: Request) -> Text? {
  claim (result is none)
    == (request.ruling.kind is :slip(_) or is_accepted_by_it(rulings, grammar, request))

  Request { ruling, usage } = request
  if ruling.kind is :slip(_) { return none }
  form = usage.form.word
  verdict = verdicts.judge(rulings, grammar, usage)
  if verdict is :accepted(bases) | :slip(_, bases)
      and bases.any(base => base.ruling.subject() == ruling.subject()) {
    :slip(slips, _) = verdict else return none
    return "{form} would be reported as a slip, since {slips[0].ruling.word} is rejected"
  }

  if ruling.kind is not :name(_) {
    "the tables don't make {form} from {ruling.word}"
  } else if usage.form.is_capitalized {
    "the tables don't make {form} from the name {ruling.spelling()}, which takes no endings"
  } else {
    "{form} needs a capital letter to be a form of the name {ruling.spelling()}"
  }
}
