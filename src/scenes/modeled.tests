// Helpers that compare what's printed with src/model.tests.
import server/scenarios { write_file }
import ../main { faults_of, output_of, refusal_of, remarks_in, rows_in, with_wordbook, write_sheet }
import ../model { Entry, Mark, Writer, Written }

pub type FormIndex = Int where 0 <= it < model.forms.size

pub type Drawn = (FormIndex, Bool, Writer)

pub fn written_of(drawn: Drawn) -> Written {
  Written { form: model.forms[drawn.0], has_capital: drawn.1, writer: drawn.2 }
}

// Checks an article that has each form on a line of its own. A form that's "" leaves a blank line.
pub fn report_on(forms: [Text], has_capital: Bool, writer: Writer) -> Text {
  text = forms.join("\n")
  byline = if writer == :unsigned { "" } else { "Gan: {writer}\n" }
  write_file("a", byline + if has_capital { text.upper_ascii() } else { text })
  output_of("check 1 a")
}

// Checks an issue that has one article for each writer, named after them.
pub fn report_on_issue(number: Int, issue: [Written]) -> Text {
  for writer in Writer.all {
    byline = if writer == :unsigned { "" } else { "Gan: {writer}" }
    lines = issue.filter(written => written.writer == writer).map(written => written.typed())
    write_file("{writer}", "{byline}\n{lines.join("\n")}")
  }

  output_of("check {number} dai mair unsigned")
}

pub fn expect_list_as_modeled(entries: [Entry]) {
  expect output_of("list").lines().map(row => row.words().list().join(" ")).sorted()
    == entries.map(entry => entry.listing()).sorted()
}

// Accepts the model's corrections, and returns the lines that have to confirm them.
pub fn correction_lines(edit entries: List<Entry>, earlier: [Entry]) -> List<Text> {
  model.accept_corrections(edit entries, earlier).map(word => "{word} is now a word.")
}

// Types a ruling, and expects it to be refused, or made with its correction, as the model's is.
pub fn make_as_modeled(entry: Entry, edit entries: List<Entry>, has_capital: Bool = false) {
  earlier = copy entries
  command = entry.command(has_capital)
  if entry.make(edit entries, has_capital) {
    expect output_of(command).lines()[1..].join("\n")
      == correction_lines(edit entries, earlier).join("\n")
  } else {
    _ = refusal_of(command)
  }
}

// Types each ruling into a new wordbook, and returns the entries that this leaves.
pub fn make_drawn(drawn: [Entry]) -> List<Entry> {
  var entries = List<Entry>()
  for entry in drawn { make_as_modeled(entry, edit entries) }
  entries
}

// Writes the sheet as `marked`, and deletes its faulty rows until it has none, as a volunteer
// might. Returns the rows that are left.
pub fn without_faulty_rows(entries: [Entry], drawn: [Mark]) -> List<Mark> {
  var sheet = copy drawn
  loop {
    write_sheet("marked", sheet.map(mark => mark.row()))
    faulty = model.faulty_rows(entries, sheet)
    if faulty.is_empty() { return sheet }
    expect faults_of("marked").map(fault => Text(fault.cut(' ').0))
      == faulty.map(at => "marked:{at + 1}:")
    for at in reverse faulty { _ = sheet.remove(at) }
  }
}

pub type Step = rule(Entry) | withdraw(Entry)

pub fn take_step(step: Step, edit entries: List<Entry>) {
  match step {
    :rule(entry) => make_as_modeled(entry, edit entries)
    :withdraw(entry) => if entry.withdraw(edit entries) is some(withdrawn) {
      expect_withdrawal_as_modeled(output_of(entry.withdrawal()), withdrawn, entries)
    } else {
      _ = refusal_of(entry.withdrawal())
    }
  }

  expect_list_as_modeled(entries)
}

// Expects just the forms that the withdrawn ruling gave or that stand differently without it, and
// whether each is asked about again.
fn expect_withdrawal_as_modeled(output: Str, withdrawn: Entry, left: [Entry]) {
  listed = output.lines()[2..]
    .map(row => (Text(row.trim().cut(' ').0), row.ends_with("asked about again")))
  given = model.everything().filter(
    written => withdrawn.gives(written)
      or written.standing(left) != written.standing(left + [withdrawn])
  )
  expect Set.of(listed)
    == Set.of(given.map(written => (written.form, written.is_asked_about(left))))
}

pub fn expect_all_as_modeled(has_capital: Bool, writer: Writer, entries: [Entry]) {
  for form in model.forms {
    written = Written { form, has_capital, writer }
    expect_report_as_modeled(written, entries)
    expect_explanation_as_modeled(written, entries)
  }

  expect_grouping_as_modeled(has_capital, writer, entries)
}

// Checks each form by itself, as Dai writes it with and without a capital.
pub fn expect_standings_as_modeled(entries: [Entry]) {
  with_wordbook(() => {
    expect make_drawn(entries) == entries
    for form in model.forms {
      for has_capital in [false, true] {
        written = Written { form, has_capital, writer: :dai }
        expect_report_as_modeled(written, entries)
        expect_explanation_as_modeled(written, entries)
      }
    }
  })
}

fn expect_report_as_modeled(written: Written, entries: [Entry]) {
  report = report_on([written.form], written.has_capital, written.writer)
  expect_queries_as_modeled(report, [written], entries)

  standing = written.standing(entries)
  bases = written.accepted_bases(entries).keys().sorted()
  expect remarks_in(report, "Forms with more").map(remark => words_in(remark).sorted())
    == if bases.size > 1 { [bases] } else { List<List<Text>>() }

  slips = remarks_in(report, "Slips")
  match standing {
    :new | :accepted => expect slips == []
    :rejected => expect slips
      == [(model.slip_on(entries, written.form) else panic("it's rejected")).description()]
    :lower_case_name => expect slips == ["the name is written {capitalized(written.form)}"]
    :changed_slip => {
      expect slips.size == 1
      var named = slips[0].split_text(", a slip")
        .map(part => words_in(part.cut_text("from ").1 else "").sorted())
      expect named.pop() == bases
      expect named.map(words => words.join(" ")).sorted() == written.slips(entries).keys().sorted()
    }
  }
}

// The settled forms in an article make no difference to how its new ones are grouped.
fn expect_grouping_as_modeled(has_capital: Bool, writer: Writer, entries: [Entry]) {
  article = model.forms.map(form => Written { form, has_capital, writer })
  report = report_on(model.forms, has_capital, writer)
  expect_queries_as_modeled(report, article, entries)

  just_new: List<Text> =
    article.map(written => if written.is_asked_about(entries) { written.form } else { "" })
  without_settled = report_on(just_new, has_capital, writer)
  expect rows_in(report, "New words") == rows_in(without_settled, "New words")
}

// Expects one row for each new form and none for any other, and that each shows its base words.
fn expect_queries_as_modeled(report: Str, article: [Written], entries: [Entry]) {
  var asked = List<Text>(), heading = ""
  for row in rows_in(report, "New words") {
    words = row.cut_text(" a:").0.words().list()
    if words.size == 2 { heading = words[0] }
    form = words[words.size - 1].lower_ascii()
    asked.push(form)

    written = article.first_where(each => each.form == form) else panic("{form} wasn't written")
    others = (row.cut_text("or from ").1 else "").replace(",", "")
    shown = "{heading} {words[words.size - 1]} {others}".words().map(base => Text(base))
    expect Set.of(shown.map(base => base.lower_ascii())) == written.offered_bases(entries)
    for base in shown {
      is_name = model.has_entry(entries, base.lower_ascii(), :name)
      expect (base == base.lower_ascii()) == (is_name or not written.has_capital)
    }
  }

  new = article.filter(written => written.is_asked_about(entries))
  expect asked.sorted() == new.map(written => written.form).sorted()
}

pub fn expect_explanation_as_modeled(written: Written, entries: [Entry]) {
  standing = written.standing(entries)
  by = if written.writer == :unsigned { "" } else { " --by {written.writer}" }
  explanation = output_of("explain {written.typed()}{by}")
  expect explanation.lines()[0]
    == "{written.form} is " + match standing {
      :new => "new. Its base word could be:"
      :accepted => "accepted."
      :rejected | :changed_slip => "reported as a slip."
      :lower_case_name => "the name {capitalized(written.form)} without its capital."
    }

  var slips = explanation.lines()[1..].map(row => row.trim().cut(' ').0.lower_ascii())
  bases = slips.split_off(explanation.count("(a slip"))
  expect slips.sorted() == written.slips(entries).keys().sorted()
  if standing == :rejected { expect slips[0] == written.form }
  expect Set.of(bases)
    == if standing == :new {
      written.offered_bases(entries)
    } else {
      written.accepted_bases(entries)
    }
}

// Returns the model's words that are named in a text, in order.
fn words_in(text: Str) -> List<Text> {
  plain = text.lower_ascii()
  plain.split_in(ascii_set(" ,"))
    .filter_map(word => model.Word.from_name(word))
    .map(word => Text(word.name))
}

fn capitalized(word: Str) -> Text { word[..1].upper_ascii() + word[1..] }
