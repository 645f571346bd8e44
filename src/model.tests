// A plain model of the rules in README.md and NOTES.md. It lists each word's forms by hand, and
// calls none of the program's code.

// The words are chosen so that their forms overlap in every way, and so that some are spelled
// alike.
pub table Word | capitalized: Str | changed: Str     | with_ending: Str {
  bodd         | "Bodd"           | "bodd fodd modd" | "boddau foddau moddau"
  podd         | "Podd"           | "podd bodd"      | "poddau boddau"
  modd         | "Modd"           | "modd fodd"      | "moddau foddau"
  fodd         | "Fodd"           | "fodd"           | "foddau"
  moddau       | "Moddau"         | "moddau foddau"  | ""
  moddf        | "Moddf"          | "moddf foddf"    | "moddfau"
}

pub fn Word.typed(self, has_capital: Bool) -> Text {
  if has_capital { @capitalized } else { @name }
}

pub const forms: List<Text> = [
  "bodd", "fodd", "modd", "boddau", "foddau", "moddau", "moddf", "foddf", "moddfau",
]

// Every base word that the starter tables allow.
table allowed_bases(form: Str) -> Str {
  "podd"    => "podd"
  "bodd"    => "bodd podd"
  "fodd"    => "fodd bodd modd"
  "modd"    => "modd bodd"
  "boddau"  => "boddau bodd poddau podd"
  "foddau"  => "foddau fodd boddau bodd moddau modd"
  "moddau"  => "moddau modd boddau bodd"
  "moddf"   => "moddf boddf"
  "foddf"   => "foddf boddf moddf"
  "moddfau" => "moddfau moddf boddfau boddf"
  else      => panic("not one of the model's forms")
}

pub type Writer = dai | mair | unsigned
pub type Sort = word | slip(Correction?) | name | dai | mair

// One of each, for tests that try them all.
pub const sorts: List<Sort> = [:word, :slip(none), :name, :dai, :mair]

// What a slip is rejected for.
pub data Correction { word: Word, shape: Shape }
pub type Shape = plain | with_capital | with_contraction

fn Correction.typed(self) -> Text {
  match @shape {
    :plain => @word.name
    :with_capital => @word.capitalized
    :with_contraction => "{@word}'r"
  }
}

// A ruling.
pub data Entry { word: Word, sort: Sort }

pub fn Entry.is_slip(self) -> Bool { @sort is :slip(_) }

pub fn Entry.correction(self) -> Correction? {
  if @sort is :slip(correction) { correction } else { none }
}

// Whether the entry is a slip whose correction is spelled this way, apart from capitals.
fn Entry.advises(self, spelling: Str) -> Bool {
  @correction() is some(correction) and correction.typed().lower_ascii() == spelling
}

// Only a slip is ever typed either with or without a capital.
pub fn Entry.command(self, has_capital: Bool = false) -> Text {
  match @sort {
    :word => "accept {@word}"
    :slip(none) => "reject {@word.typed(has_capital)}"
    :slip(some(correction)) => "reject {@word.typed(has_capital)} --for \"{correction.typed()}\""
    :name => "name {@word.capitalized}"
    :dai | :mair => "dialect {@word} --by {@sort}"
  }
}

pub fn Entry.withdrawal(self) -> Text {
  match @sort {
    :word | :slip(_) => "withdraw {@word}"
    :name => "withdraw {@word} --name"
    :dai | :mair => "withdraw {@word} --by {@sort}"
  }
}

pub fn Entry.description(self) -> Text {
  match @sort {
    :word | :name => "a {@sort}"
    :slip(none) => "a slip"
    :slip(some(correction)) => "a slip for {correction.typed()}"
    :dai | :mair => "a dialect spelling for {@sort}"
  }
}

// The entry's line in `wordbook list`, with single spaces.
pub fn Entry.listing(self) -> Text { "{@word.typed(@sort == :name)} {@description()}" }

// Makes the ruling, whether it's typed or marked. Returns false if it has to be refused.
pub fn Entry.make(self, edit entries: List<Entry>, has_capital: Bool = false) -> Bool {
  is_name = has_entry(entries, @word.name, :name)
  if @is_slip() and has_capital and is_name { return false }
  if entries.has(self) { return true }
  if entries.any(other => competes(self, other)) { return false }

  is_for_name = is_name and @correction()?.shape == :with_capital
  if @advises(@word.name) and not is_for_name { return false }
  entries.push(self)
  true
}

// Ends a command or a sheet, by accepting the corrections of the slips that weren't there
// `earlier`. Returns the words that it adds.
pub fn accept_corrections(edit entries: List<Entry>, earlier: [Entry]) -> List<Word> {
  asked = entries.filter(entry => not earlier.has(entry)).filter_map(entry => entry.correction())
  var accepted = List<Word>()
  for Correction { word, shape } in asked {
    is_new_for_all = Writer.all.all(
      writer => Written { form: word.name, has_capital: false, writer }.standing(entries) == :new
    )

    if shape == :plain and is_new_for_all {
      entries.push(Entry { word, sort: :word })
      accepted.push(word)
    }
  }

  accepted
}

// Removes the ruling that the entry's withdrawal names, and returns it.
pub fn Entry.withdraw(self, edit entries: List<Entry>) -> Entry? {
  entries.remove(try entries.find_where(other => competes(self, other)))
}

fn competes(a: Entry, b: Entry) -> Bool {
  a == b or (a.word == b.word and a.sort is :word | :slip(_) and b.sort is :word | :slip(_))
}

pub data Written { form: Text, has_capital: Bool, writer: Writer }

// Every form, by every writer, with and without a capital.
pub fn everything() -> List<Written> {
  var all = List<Written>()
  for writer in Writer.all {
    for form in forms {
      for has_capital in [false, true] { all.push(Written { form, has_capital, writer }) }
    }
  }

  all
}

pub fn Written.typed(self) -> Text {
  if @has_capital { @form.upper_ascii() } else { @form }
}

pub fn Entry.gives(self, written: Written) -> Bool {
  is_changed = @word.changed.words().has(written.form)
  is_derived = is_changed or @word.with_ending.words().has(written.form)
  match @sort {
    :word => is_derived
    :slip(_) => is_changed and (written.form == @word.name or not @advises(written.form))
    :name => is_changed and written.has_capital
    :dai => is_derived and written.writer == :dai
    :mair => is_derived and written.writer == :mair
  }
}

pub fn has_entry(entries: [Entry], word: Str, sort: Sort) -> Bool {
  entries.any(entry => entry.word.name == word and entry.sort == sort)
}

pub fn slip_on(entries: [Entry], word: Str) -> Entry? {
  entries.first_where(entry => entry.word.name == word and entry.is_slip())
}

pub type Standing = new | accepted | rejected | changed_slip | lower_case_name

pub fn Written.standing(self, entries: [Entry]) -> Standing {
  slips = @slips(entries)
  if slips.has(@form) { return :rejected }
  if not slips.is_empty() { return :changed_slip }
  if not @accepted_bases(entries).is_empty() { return :accepted }
  if has_entry(entries, @form, :name) { :lower_case_name } else { :new }
}

pub fn Written.is_asked_about(self, entries: [Entry]) -> Bool {
  not entries.any(entry => entry.gives(self)) and not has_entry(entries, @form, :name)
}

// Whether an accepted word gives the form, and neither the form nor a spelling on the way to it is
// rejected. A slip whose correction is the form doesn't count as being on the way.
fn Written.is_good(self, entries: [Entry]) -> Bool {
  slip_on(entries, @form) is none
    and entries.any(
      entry => not entry.is_slip()
        and entry.gives(self)
        and (entry.word.changed.words().has(@form)
          or not (slip_on(entries, "{entry.word}au") is some(slip) and not slip.advises(@form)))
    )
}

// The slips that give the form, apart from those that give way to another ruling.
pub fn Written.slips(self, entries: [Entry]) -> Set<Text> {
  accepted = @accepted_bases(entries)
  if accepted.has(@form) or @is_good(entries) { return Set() }
  slips = entries.filter(entry => entry.is_slip() and entry.gives(self))
  Set.of(slips.map(entry => Text(entry.word.name))).difference(accepted)
}

// The base words that a new form has to be shown with, including the form itself.
pub fn Written.offered_bases(self, entries: [Entry]) -> Set<Text> {
  allowed = allowed_bases(@form).words().map(base => Text(base))
  Set.of(allowed.filter(base => slip_on(entries, base) is none))
}

pub fn Written.accepted_bases(self, entries: [Entry]) -> Set<Text> {
  Set.of(
    entries
      .filter(entry => not entry.is_slip() and entry.gives(self))
      .map(entry => Text(entry.word.name))
  )
}

// One place where an earlier issue has a form.
pub data Use { written: Written, is_in_second_issue: Bool }

fn Written.is_dialect(self, entries: [Entry]) -> Bool {
  entries.any(entry => entry.sort is :dai | :mair and entry.gives(self))
}

// The earlier uses that this writer's spellings are held to, and that count for `spelling`.
fn Written.precedents(self, spelling: Str, entries: [Entry], past: [Use]) -> List<Use> {
  past.filter(use => {
    earlier = use.written
    earlier.standing(entries) is :new | :accepted
      and (earlier.writer == @writer or not earlier.is_dialect(entries))
      and (earlier.form == spelling or earlier.accepted_bases(entries).has(spelling))
  })
}

// The only way in which the model's words are variants is a last f.
fn are_variants(a: Str, b: Str) -> Bool { a == "{b}f" or b == "{a}f" }

fn are_one_apart(a: Str, b: Str) -> Bool {
  if a == b or a.size < 6 or b.size < 6 { return false }
  for at in 0..min(a.size, b.size) {
    if a[at] != b[at] {
      return a[at + 1..] == b[at + 1..] or a[at + 1..] == b[at..] or a[at..] == b[at + 1..]
    }
  }

  (a.size - b.size).abs() == 1
}

fn Written.departs_from(self, rival: Str, entries: [Entry], past: [Use]) -> Bool {
  theirs = @precedents(rival, entries, past)
  match @standing(entries) {
    :new => {
      bases = allowed_bases(@form).words().list()
      not bases.any(base => allowed_bases(rival).words().has(base))
        and bases.any(
          base => (are_variants(base, rival)
              or (are_one_apart(base, rival) and base.ends_with("au") == @form.ends_with("au")))
            and theirs.size > @precedents(base, entries, past).size
            and theirs.size > @precedents(@form, entries, past).size
        )
    }
    :accepted => {
      own = @accepted_bases(entries).keys() + [@form]
      not @is_dialect(entries)
        and own.all(word => @precedents(word, entries, past).is_empty())
        and own.any(word => are_variants(word, rival))
        and theirs.any(use => use.written.standing(entries) == :accepted)
    }
    :rejected | :changed_slip | :lower_case_name => false
  }
}

// What the report says that this form departs from, if anything.
pub fn Written.departure(self, entries: [Entry], past: [Use]) -> Text? {
  rivals = forms.filter(rival => @departs_from(rival, entries, past)).sorted()
  commonest = try rivals.min_by(rival => -@precedents(rival, entries, past).size)
  uses = @precedents(commonest, entries, past)
  last_issue = if uses.any(use => use.is_in_second_issue) { 2 } else { 1 }
  is_name = has_entry(entries, commonest, :name) and not has_entry(entries, commonest, :word)
  shown = if is_name { commonest[..1].upper_ascii() + commonest[1..] } else { commonest }
  "earlier {shown} ×{uses.size}, last in issue {last_issue}"
}

// A marked row of a sheet. A slip's row has the two words the other way around, since it rejects
// its form and never its base.
pub data Mark { entry: Entry, form: Text, has_capital: Bool }

// The row's cells, with bars between them. Dai is named in each row that should ignore him.
pub fn Mark.row(self) -> Text {
  typed = @written().typed()
  word = @entry.word
  match @entry.sort {
    :word => "w|{typed}|{word}|dai"
    :name => "n|{typed}|{word.capitalized}|dai"
    :dai | :mair => "d|{typed}|{word}|{@entry.sort}"
    :slip(none) => "s|{word.typed(@has_capital)}|{typed}|dai"
    :slip(some(correction)) => "s|{word.typed(@has_capital)}|{typed}|dai|{correction.typed()}"
  }
}

pub fn Mark.written(self) -> Written {
  writer: Writer = match @entry.sort {
    :dai => :dai
    :mair => :mair
    :word | :name | :slip(_) => :unsigned
  }

  Written { form: @form, has_capital: @has_capital, writer }
}

// Returns the positions of the faulty rows, in order.
pub fn faulty_rows(saved: [Entry], sheet: [Mark]) -> List<Int> {
  var entries = copy saved, faulty = Set<Int>()
  for at, mark in sheet {
    if not mark.entry.make(edit entries, mark.has_capital) { _ = faulty.add(at) }
  }

  for at, mark in sheet {
    is_listed = mark.written().standing(entries) == :accepted and mark.entry.gives(mark.written())
    if not mark.entry.is_slip() and not is_listed { _ = faulty.add(at) }
  }

  faulty.keys().sorted()
}
