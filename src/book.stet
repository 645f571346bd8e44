// The volunteers' rulings. Derived forms are never stored, so none can outlive its word's ruling.
import json { Json }
import printf
import unicode
import ./letters
import ./words { Form }

// Two bylines name the same columnist if they have the same key.
pub data Columnist { name: Text, key: Text }

pub type Kind = word | name(written: Text) | dialect(Columnist) | slip(correction: Text?)

pub data Ruling {
  word: Text,  // in lower case
  kind: Kind,
}

pub Ruling is Json

// Names are apart from the paper's other words, since Haf and haf can both be right.
pub type Scope = paper | names | columnist(key: Text)

// What a ruling is about. Each subject has at most one.
pub data Subject { word: Text, scope: Scope }

pub type Book { pub readonly rulings: Map<Subject, Ruling> }
  claim every subject, ruling in @rulings { ruling.subject() == subject }

pub data AlreadyRuled { ruling: Ruling }
pub data NotRuled { subject: Subject }

// Tidies a name, wherever it was written, and returns none if that leaves it blank. It then has
// only what a sheet can print, so it comes back from one as the same columnist.
pub fn Columnist.named(written: Str) -> Columnist? {
  plain = words.normalize(words.without_controls(written))

  // No control character is left, but a byte that isn't UTF-8 may be.
  name = printf.replace_control_chars(unicode.words(plain).join(" "))
  if name.is_empty() { return none }

  // Folding the case of ŉ makes a curly apostrophe, and a key has to stay the same if it's tidied.
  Columnist { key: words.normalize(unicode.name_key(name)), name }
}

pub fn Ruling.subject(self) -> Subject {
  scope: Scope = match @kind {
    :word | :slip(_) => :paper
    :name(_) => :names
    :dialect(columnist) => :columnist(columnist.key)
  }

  Subject { word: @word, scope }
}

// Compares two rulings on one subject. If they're dialect rulings, they can differ only in how the
// columnist's name was typed.
pub fn Ruling.repeats(self, earlier: Ruling) -> Bool {
  earlier == self or earlier.kind is :dialect(_)
}

// Returns what a slip tells people to write, as an article would have it. Its capitals and the
// spaces around it don't make it another spelling, though either keeps it from being accepted.
pub fn Ruling.advised_form(self) -> Form? {
  :slip(some(correction)) = @kind else return none
  Form.of(unicode.trim(correction))
}

pub spec fn keeps_every_ruling(was: Book, now: Book) -> Bool {
  every subject, ruling in was.rulings { now.rulings.get(subject) == ruling }
}

pub fn Book.new() -> Book { Book { rulings: Map() } }

// These take a Text, since a Str would be copied to make the key.
pub fn Book.ruling_on(self, word: Text, scope: Scope) -> read Ruling? {
  from self

  @rulings.get(Subject { word, scope })
}

// Returns the accepted name that's spelled like a word in lower case.
pub fn Book.name_spelled(self, word: Text) -> read Ruling? {
  from self

  @ruling_on(word, :names)
}

// Whether this very word is accepted for the whole paper.
pub fn Book.accepts(self, word: Text) -> Bool { @ruling_on(word, :paper)?.kind is some(:word) }

// Whether the paper has rejected this very word.
pub spec fn is_rejected(rulings: Book, word: Text) -> Bool {
  any _, ruling in rulings.rulings { ruling.word == word and ruling.kind is :slip(_) }
}

pub fn Book.rejects(self, word: Text) -> Bool {
  claim result == is_rejected(self, word)

  @ruling_on(word, :paper)?.kind is some(:slip(_))
}

// Returns false if the book says this already. Fails if it says something else.
pub fn Book.add(edit self, ruling: Ruling) -> Bool {
  // No ruling is lost or replaced, and only this one is added.
  claim every subject, was in old @rulings { @rulings.get(subject) == was }
  claim every other: Subject {
    other == ruling.subject() or @rulings.get(other) == (old @rulings).get(other)
  }

  claim if not (old @rulings).has(ruling.subject()) {
    succeeds and result and @rulings.get(ruling.subject()) == ruling
  }

  subject = ruling.subject()
  if @rulings.get(subject) is some(earlier) {
    if ruling.repeats(earlier) { return false }
    fail AlreadyRuled { ruling: earlier }
  }

  @rulings[subject] = ruling
  true
}

pub fn Book.withdraw(edit self, subject: Subject) -> Ruling {
  // That ruling goes, and no other is touched.
  claim succeeds == (old @rulings).has(subject)
  claim not @rulings.has(subject)
  claim every other: Subject {
    other == subject or @rulings.get(other) == (old @rulings).get(other)
  }

  @rulings.swap_remove(subject) else fail NotRuled { subject }
}

pub fn Book.sorted_rulings(self) -> List<Ruling> {
  claim is_permutation(result, @rulings.values())

  @rulings.values().sorted_by(ruling => (letters.sort_key(ruling.word), ruling.description()))
}

pub fn Ruling.spelling(self) -> Text {
  if @kind is :name(written) { written } else { @word }
}

// Says why another ruling can't take this one's place.
pub fn Ruling.refusal(self) -> Text {
  "{@spelling()} is already {@description()}. Withdraw that ruling first"
}

pub fn Ruling.description(self) -> Text {
  match @kind {
    :word => "a word"
    :name(_) => "a name"
    :dialect(columnist) => "a dialect spelling for {columnist.name}"
    :slip(some(correction)) => "a slip for {correction}"
    :slip(none) => "a slip"
  }
}
