// What each command does. They return the text to print.
import io
import ./articles { Issue }
import ./book { Kind, Scope, Subject }
import ./draft { Grant }
import ./findings
import ./folder
import ./history { IssueNumber, Record }
import ./layout
import ./marks { Row }
import ./outcome
import ./parse
import ./problem { Problem, Problems }
import ./report
import ./requests { Request }
import ./sheets
import ./standing
import ./verdicts { Usage }

pub fn init(path: Path) -> Text {
  made = folder.create(path)
  if made.is_empty() { "Both tables are there already.\n" } else { "Wrote {made.join(" and ")}.\n" }
}

pub fn check(path: Path, number: IssueNumber, issue: Issue, is_dry_run: Bool) -> Text {
  claim if is_dry_run { io.save never called }

  opened = folder.open(path)
  word_count = issue.sightings.values().sum(sightings => sightings.size)
  past = opened.read_history(other => other < number)
  sections = report.of(opened.rulings, findings.of(opened.rulings, opened.grammar, past, issue))
  if not is_dry_run { opened.save_issue(number, Record.of(issue)) }
  "Issue {number}: {word_count.with_noun("word", "words")}.\n{sections}"
}

pub fn sheet(path: Path, number: IssueNumber, issue: Issue) -> Text {
  claim io.save never called

  opened = folder.open(path)
  past = opened.read_history(other => other < number)
  sheets.of(opened.rulings, findings.of(opened.rulings, opened.grammar, past, issue))
}

pub fn apply(path: Path, file: Str, rows: [Row], is_dry_run: Bool) -> Text {
  claim before folder.Folder.save_rulings(opened, now) {
    draft.grants_just(opened.rulings, now, opened.grammar, outcome.requests_in(rows))
      and outcome.meets_every_mark(now, opened.grammar, rows)
  }

  claim folder.Folder.save_rulings.calls.size <= 1
  claim if succeeds and not is_dry_run { folder.Folder.save_rulings returned _ }
  claim if is_dry_run { io.save never called }

  opened = folder.open(path)
  made = outcome.of_sheet(opened.rulings, opened.grammar, rows) catch e {
    fail Problems { messages: e.faults.map(fault => "{file}:{fault.line_number}: {fault.reason}") }
  }

  var output = confirmations(made.grants)
  output.add("Unmarked rows: {rows.count(row => row.meaning is :unmarked)}.\n")
  if is_dry_run { output.add("Nothing was saved.\n") } else { opened.save_rulings(made.now) }
  output
}

pub fn accept(path: Path, typed: [Text]) -> Text { make_rulings(path, requests_on(typed, :word)) }

pub fn accept_names(path: Path, typed: [Text]) -> Text {
  make_rulings(path, typed.map(name => parse.name_request(name)))
}

pub fn accept_dialect(path: Path, typed: [Text], columnist: Str) -> Text {
  make_rulings(path, requests_on(typed, :dialect(parse.columnist(columnist))))
}

pub fn reject(path: Path, typed: [Text], correction: Text?) -> Text {
  make_rulings(path, requests_on(typed, :slip(correction.map(text => parse.correction(text)))))
}

pub fn withdraw(path: Path, typed: Str, is_name: Bool, columnist: Text?) -> Text {
  // What's saved differs from what the folder had by just one ruling, which is gone.
  claim before folder.Folder.save_rulings(opened, now) {
    any gone, _ in opened.rulings.rulings {
      not now.rulings.has(gone) and every other: Subject {
        other == gone or now.rulings.get(other) == opened.rulings.rulings.get(other)
      }
    }
  }

  claim if succeeds { folder.Folder.save_rulings returned _ }

  scope: Scope = if columnist is some(name) {
    :columnist(parse.columnist(name).key)
  } else if is_name {
    :names
  } else {
    :paper
  }

  subject = Subject { word: parse.form(typed).word, scope }
  opened = folder.open(path)
  past = opened.read_history(_ => true)
  var rulings = copy opened.rulings
  withdrawn = rulings.withdraw(subject) catch _ {
    fail Problem { message: standing.nothing_to_withdraw(opened.rulings, opened.grammar, subject) }
  }

  opened.save_rulings(rulings)
  "{withdrawn.spelling()} is no longer {withdrawn.description()}.\n"
    + standing.after_withdrawal(opened.rulings, rulings, subject, opened.grammar, past)
}

pub fn explain(path: Path, typed: Str, columnist: Text?) -> Text {
  usage = Usage {
    form: parse.form(typed),
    columnist: columnist.map(name => parse.columnist(name).key),
  }

  opened = folder.open(path)
  standing.explanation(opened.rulings, opened.grammar, usage)
}

pub fn list(path: Path) -> Text {
  opened = folder.open(path)
  rows: List<List<Text>> =
    opened.rulings.sorted_rulings().map(ruling => [ruling.spelling(), ruling.description()])
  layout.table_of(rows)
}

// Saves all of the rulings and the corrections that they accept, or none if one is refused.
fn make_rulings(path: Path, asked: [Request]) -> Text {
  claim before folder.Folder.save_rulings(opened, now) {
    draft.grants_just(opened.rulings, now, opened.grammar, asked)
  }

  claim folder.Folder.save_rulings.calls.size <= 1
  claim if succeeds { folder.Folder.save_rulings returned _ }

  opened = folder.open(path)
  made = outcome.of_command(opened.rulings, opened.grammar, asked)
  opened.save_rulings(made.now)
  confirmations(made.grants)
}

fn confirmations(grants: [Grant]) -> Text {
  var lines = ""
  for Grant { ruling, is_new } in grants {
    lines.add(
      "{ruling.spelling()} is {if is_new { "now" } else { "already" }} {ruling.description()}.\n"
    )
  }

  lines
}

fn requests_on(typed: [Text], kind: Kind) -> List<Request> {
  typed.map(word => parse.request(word, kind))
}
