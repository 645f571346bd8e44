// Works out what a command or a marked sheet does to the rulings, or why it's refused.
import ./book { Book, Ruling, Subject }
import ./draft { Draft, Outcome }
import ./marks { Row }
import ./problem { Problem }
import ./requests { Request }
import ./tables { Tables }
import ./verdicts

pub data Fault { line_number: Int, reason: Text }
pub data FaultyRows { faults: List<Fault> }

// A command stops at the first request that's refused, and confirms each word that was typed.
pub fn of_command(was: Book, grammar: Tables, asked: [Request]) -> Outcome {
  claim if succeeds { draft.grants_just(was, result.now, grammar, asked) }

  var made = Draft.of(was)
  for at, request in asked {
    invariant made.was == was and made.is_of(asked[..at])

    made.add(request) catch book.AlreadyRuled { ruling: earlier } {
      fail Problem { message: earlier.refusal() }
    }
  }

  made.finish(grammar)
}

pub spec fn requests_in(rows: [Row]) -> [Request] {
  rows.filter_map(row => if row.meaning is :marked(request) { request } else { none })
}

// Whether every row could be read, and each form that's marked w, n or d is accepted.
pub spec fn meets_every_mark(now: Book, grammar: Tables, rows: [Row]) -> Bool {
  every row in rows {
    match row.meaning {
      :unmarked => true
      :faulty(_) => false
      :marked(request) =>
        request.ruling.kind is :slip(_) or is_accepted_by_it(now, grammar, request)
    }
  }
}

// Whether the form is accepted, with the request's ruling among its base words.
spec fn is_accepted_by_it(rulings: Book, grammar: Tables, request: Request) -> Bool {
  verdicts.is_accepted_from(rulings, grammar, request.usage, request.ruling.subject())
}

// A sheet names every faulty row, and confirms each different ruling once.
pub fn of_sheet(was: Book, grammar: Tables, rows: [Row]) -> Outcome {
  claim if succeeds {
    draft.grants_just(was, result.now, grammar, requests_in(rows))
  }

  claim if succeeds { meets_every_mark(result.now, grammar, rows) }

  var made = Draft.of(was)
  refusals = add_marks(edit made, rows)

  // A later row can make a slip of an earlier one's form, so all are judged by the whole sheet.
  var faults = List<Fault>()
  for at, row in rows {
    invariant if faults.is_empty() { meets_every_mark(made.now, grammar, rows[..at]) }
    invariant if faults.is_empty() {
      every i, done in rows[..at] { done.meaning is :unmarked or not refusals.has(i) }
    }

    reason = match row.meaning {
      :unmarked => continue
      :faulty(unreadable) => unreadable
      :marked(request) => refusals.get(at) else objection(made.now, grammar, request) else continue
    }

    faults.push(Fault { line_number: row.line_number, reason })
  }

  if not faults.is_empty() { fail FaultyRows { faults } }

  // Corrections come last, so they can't rescue a faulty row.
  spec uncorrected = made.now
  var outcome = made.finish(grammar), confirmed = Set<Subject>()
  proof marks_stay_met(uncorrected, outcome.now, grammar, rows)
  outcome.grants.retain(grant => confirmed.add(grant.ruling.subject()))
  outcome
}

proof fn marks_stay_met(was: Book, now: Book, grammar: Tables, rows: [Row]) {
  require verdicts.only_adds_words(was, now), meets_every_mark(was, grammar, rows)
  claim meets_every_mark(now, grammar, rows)

  prove every request: Request {
    if is_accepted_by_it(was, grammar, request) { is_accepted_by_it(now, grammar, request) }
  } by {
    verdicts.more_words_unsettle_nothing(was, now, grammar, request.usage)
  }
}

// Takes each row as a command would be taken, given the rows above it. Returns why each row that's
// left out was refused, by its position.
fn add_marks(edit made: Draft, rows: [Row]) -> Map<Int, Text> {
  proved require made.grants.is_empty()
  claim made.was == (old made).was
  claim (any at, row in rows { row.meaning is :marked(_) and result.has(at) })
    or made.is_of(requests_in(rows))

  var refusals = Map<Int, Text>(), first_lines = Map<Subject, Int>()
  for at, row in rows {
    invariant every i, done in rows[..at] {
      if done.meaning is :marked(request) and not refusals.has(i) {
        any grant in made.grants { grant.ruling == request.ruling }
      }
    }

    invariant every grant in made.grants {
      any marked in rows {
        marked.meaning is :marked(request) and request.ruling == grant.ruling
      }
    }

    :marked(request) = row.meaning else continue
    made.add(request) catch e {
      refusals[at] = match e {
        book.AlreadyRuled(clash) => conflict(made.was, first_lines, clash.ruling)
        Problem(problem) => problem.message
      }

      continue
    }

    _ = first_lines.get_or_insert(request.ruling.subject(), row.line_number)
  }

  refusals
}

// Says why another ruling can't take the place of one that's saved, or marked further up.
fn conflict(was: Book, first_lines: Map<Subject, Int>, earlier: Ruling) -> Text {
  if was.rulings.has(earlier.subject()) { return earlier.refusal() }
  line_number = first_lines[earlier.subject()]
  "{earlier.spelling()} is already marked as {earlier.description()}, on line {line_number}"
}

// Says why a row that accepts a base word doesn't accept its form by that word.
fn objection(rulings: Book, grammar: Tables, request: Request) -> Text? {
  claim (result is none)
    == (request.ruling.kind is :slip(_) or is_accepted_by_it(rulings, grammar, request))

  Request { ruling, usage } = request
  if ruling.kind is :slip(_) { return none }
  form = usage.form.word
  verdict = verdicts.judge(rulings, grammar, usage)
  if verdict is :accepted(bases) | :slip(_, bases)
      and bases.any(base => base.ruling.subject() == ruling.subject()) {
    :slip(slips, _) = verdict else return none
    return "{form} would be reported as a slip, since {slips[0].ruling.word} is rejected"
  }

  if ruling.kind is not :name(_) {
    "the tables don't make {form} from {ruling.word}"
  } else if usage.form.is_capitalized {
    "the tables don't make {form} from the name {ruling.spelling()}, which takes no endings"
  } else {
    "{form} needs a capital letter to be a form of the name {ruling.spelling()}"
  }
}
