// What each command does. They return the text to print.
import io
import ./articles { Issue }
import ./book { Kind, Ruling, Scope, Subject }
import ./corrections
import ./folder
import ./history { IssueNumber, Record }
import ./marks { Row }
import ./outcome
import ./parse
import ./problem { Problem, Problems }
import ./report
import ./requests { Request }
import ./standing
import ./verdicts { Usage }

pub fn init(path: Path) -> Text {
  made = folder.create(path)
  if made.is_empty() { "Both tables are there already.\n" } else { "Wrote {made.join(" and ")}.\n" }
}

pub fn check(path: Path, number: IssueNumber, issue: Issue, is_dry_run: Bool) -> Text {
  claim if is_dry_run { io.save never called }

  opened = folder.open(path)
  word_count = issue.sightings.values().sum(sightings => sightings.size)
  past = opened.read_history(other => other < number)
  findings = report.of(opened.rulings, opened.grammar, past, issue)
  if not is_dry_run { opened.save_issue(number, Record.of(issue)) }
  "Issue {number}: {word_count.with_noun("word", "words")}.\n{findings}"
}

pub fn sheet(path: Path, number: IssueNumber, issue: Issue) -> Text {
  claim io.save never called

  opened = folder.open(path)
  report.sheet(opened.rulings, opened.grammar, opened.read_history(other => other < number), issue)
}

pub fn apply(path: Path, file: Str, rows: [Row], is_dry_run: Bool) -> Text {
  // What's saved has every ruling that the folder had, and just what the marks ask for, which
  // includes new slips' corrections. With it, each form that's marked w, n or d is accepted.
  claim before folder.Folder.save_rulings(opened, now) {
    outcome.keeps_every_ruling(opened.rulings, now)
      and outcome.adds_only_asked(opened.rulings, now, rows)
      and outcome.meets_every_mark(now, opened.grammar, rows)
      and outcome.settles_every_correction(opened.rulings, now, opened.grammar, rows)
  }

  claim folder.Folder.save_rulings.calls.size <= 1
  claim if succeeds and not is_dry_run { folder.Folder.save_rulings returned _ }
  claim if is_dry_run { io.save never called }

  opened = folder.open(path)
  made = outcome.of(opened.rulings, opened.grammar, rows) catch e {
    fail Problems { messages: e.faults.map(fault => "{file}:{fault.line_number}: {fault.reason}") }
  }

  var output = ""
  for ruling in made.marked {
    output.add(confirmation(ruling, is_new: not opened.rulings.rulings.has(ruling.subject())))
  }

  for word in made.corrected { output.add(confirmation(word, is_new: true)) }
  output.add("Unmarked rows: {rows.count(row => row.meaning is :unmarked)}.\n")
  if is_dry_run { output.add("Nothing was saved.\n") } else { opened.save_rulings(made.rulings) }
  output
}

pub fn accept(path: Path, typed: [Text]) -> Text { make_rulings(path, requests_on(typed, :word)) }

pub fn accept_names(path: Path, typed: [Text]) -> Text {
  make_rulings(path, typed.map(name => parse.name_request(name)))
}

pub fn accept_dialect(path: Path, typed: [Text], columnist: Str) -> Text {
  make_rulings(path, requests_on(typed, :dialect(parse.columnist(columnist))))
}

pub fn reject(path: Path, typed: [Text], correction: Text?) -> Text {
  make_rulings(path, requests_on(typed, :slip(correction.map(text => parse.correction(text)))))
}

pub fn withdraw(path: Path, typed: Str, is_name: Bool, columnist: Text?) -> Text {
  // What's saved differs from what the folder had by just one ruling, which is gone.
  claim before folder.Folder.save_rulings(opened, now) {
    any gone, _ in opened.rulings.rulings {
      not now.rulings.has(gone) and every other: Subject {
        other == gone or now.rulings.get(other) == opened.rulings.rulings.get(other)
      }
    }
  }

  claim if succeeds { folder.Folder.save_rulings returned _ }

  scope: Scope = if columnist is some(name) {
    :columnist(parse.columnist(name).key)
  } else if is_name {
    :names
  } else {
    :paper
  }

  subject = Subject { word: parse.form(typed).word, scope }
  opened = folder.open(path)
  past = opened.read_history(_ => true)
  var rulings = copy opened.rulings
  withdrawn = rulings.withdraw(subject) catch _ {
    fail Problem { message: standing.nothing_to_withdraw(opened.rulings, opened.grammar, subject) }
  }

  opened.save_rulings(rulings)
  "{withdrawn.spelling()} is no longer {withdrawn.description()}.\n"
    + standing.after_withdrawal(opened.rulings, rulings, subject, opened.grammar, past)
}

pub fn explain(path: Path, typed: Str, columnist: Text?) -> Text {
  usage = Usage {
    form: parse.form(typed),
    columnist: columnist.map(name => parse.columnist(name).key),
  }

  opened = folder.open(path)
  standing.explanation(opened.rulings, opened.grammar, usage)
}

pub fn list(path: Path) -> Text {
  opened = folder.open(path)
  rows: List<List<Text>> =
    opened.rulings.sorted_rulings().map(ruling => [ruling.spelling(), ruling.description()])
  report.table_of(rows)
}

// Saves all of the rulings and the corrections that they accept, or none if one is refused.
fn make_rulings(path: Path, asked: [Request]) -> Text {
  // What's saved has every ruling that the folder had, and one on each new subject.
  claim before folder.Folder.save_rulings(opened, now) {
    (every subject, kept in opened.rulings.rulings { now.rulings.get(subject) == kept })
      and every request in asked { now.rulings.has(request.ruling.subject()) }
  }

  // That one save settles each new slip's correction. It has no other ruling that wasn't typed, and
  // no correction that's someone's dialect spelling.
  claim before folder.Folder.save_rulings(opened, now) {
    every slip in asked {
      not corrections.leaves_new(opened.rulings, now, opened.grammar, slip.ruling)
    }
  }

  claim before folder.Folder.save_rulings(opened, now) {
    every subject, ruling in now.rulings {
      opened.rulings.rulings.has(subject)
        or asked.any(request => request.ruling == ruling)
        or (not corrections.is_dialect(now, ruling.word)
          and any slip in asked { corrections.asks_for(opened.rulings, slip.ruling, ruling) })
    }
  }

  claim folder.Folder.save_rulings.calls.size <= 1
  claim if succeeds { folder.Folder.save_rulings returned _ }

  opened = folder.open(path)
  new_rulings = asked.map(request => request.ruling)
  var rulings = copy opened.rulings, output = ""
  for at, request in asked {
    invariant outcome.keeps_every_ruling(opened.rulings, rulings)
    invariant every done in asked[..at] { rulings.rulings.has(done.ruling.subject()) }
    invariant every subject, made in rulings.rulings {
      opened.rulings.rulings.has(subject) or new_rulings.has(made)
    }

    is_new = request.grant(edit rulings) catch book.AlreadyRuled { ruling: earlier } {
      fail Problem { message: earlier.refusal() }
    }

    output.add(confirmation(request.ruling, is_new))
  }

  for word in corrections.accept(opened.rulings, edit rulings, opened.grammar, new_rulings) {
    output.add(confirmation(word, is_new: true))
  }

  opened.save_rulings(rulings)
  output
}

fn confirmation(ruling: Ruling, is_new: Bool) -> Text {
  "{ruling.spelling()} is {if is_new { "now" } else { "already" }} {ruling.description()}.\n"
}

fn requests_on(typed: [Text], kind: Kind) -> List<Request> {
  typed.map(word => parse.request(word, kind))
}
