// Decides what a form is, by the rulings that apply to whoever wrote it.
import ./book { Book, Ruling, Scope, Subject }
import ./derivations { Derivation }
import ./tables { Tables }
import ./words { Form }

// A form, and the key of the columnist who wrote it, if the article has a byline.
pub data Usage { form: Form, columnist: Text? }

// One way to get a form from a word that has a ruling.
pub data Reading { ruling: Ruling, derivation: Derivation }

pub type Verdict =
  | accepted(List<Reading>)
  | slip(Reading, others: List<Reading>)  // `others` are the accepted words that also give the form
  | lower_case_name(Ruling)
  | unfamiliar

// Whether a ruling is meant for this writer.
spec fn is_for(ruling: Ruling, usage: Usage) -> Bool {
  if ruling.kind is :dialect(columnist) { usage.columnist == columnist.key } else { true }
}

// Whether the reading's ruling is in the book, and reaches this usage by the reading's derivation.
spec fn is_in_force(rulings: Book, usage: Usage, reading: Reading) -> Bool {
  ruling = reading.ruling
  rulings.rulings.get(ruling.subject()) == ruling
    and ruling.word == reading.derivation.base
    and is_for(ruling, usage)
    and match ruling.kind {
      :word | :dialect(_) => true
      :name(_) => reading.derivation.ending is none and usage.form.is_capitalized
      :slip(_) => reading.derivation.ending is none
    }
}

pub fn judge(rulings: Book, grammar: Tables, usage: Usage) -> Verdict {
  spec candidates = derivations.of(usage.form.word, grammar)

  // A word that has a ruling is never unfamiliar, whatever the tables say.
  claim every _, ruling in rulings.rulings {
    if ruling.word == usage.form.word and is_for(ruling, usage) { result is not :unfamiliar }
  }

  // A form is accepted or a slip exactly when some ruling reaches it.
  claim (result is :accepted(_) | :slip(_, _)) == any reading: Reading {
    candidates.has(reading.derivation) and is_in_force(rulings, usage, reading)
  }

  // An accepted form comes with every accepted word that gives it, and no other.
  claim if result is :accepted(bases) | :slip(_, bases) {
    every reading: Reading {
      bases.has(reading)
        == (candidates.has(reading.derivation)
          and is_in_force(rulings, usage, reading)
          and reading.ruling.kind is not :slip(_))
    }
  }

  found = readings(rulings, derivations.of(usage.form.word, grammar), usage)
  prove every _, ruling in rulings.rulings {
    if ruling.word == usage.form.word and is_for(ruling, usage) and ruling.kind is not :name(_) {
      found.has(Reading { ruling, derivation: Derivation { base: usage.form.word } })
    }
  }

  if found.is_empty() {
    name =
      rulings.rulings.get(Subject { word: usage.form.word, scope: :names }) else return :unfamiliar
    return :lower_case_name(name)
  }

  accepted = found.filter(reading => reading.ruling.kind is not :slip(_))
  slip = found.first_where(reading => is_standing_slip(reading, accepted))
    else return :accepted(accepted)
  :slip(slip, others: accepted)
}

// A slip gives way to a ruling on the form itself, and to a name or a dialect spelling that's
// spelled as the slip is.
fn is_standing_slip(reading: Reading, accepted: [Reading]) -> Bool {
  reading.ruling.kind is :slip(_)
    and not accepted.any(
      other => other.derivation.is_unchanged() or other.ruling.word == reading.ruling.word
    )
}

// Returns true if the form is the subject's word or one of its derived forms, for this writer.
pub fn is_reached_by(rulings: Book, grammar: Tables, usage: Usage, subject: Subject) -> Bool {
  found = readings(rulings, derivations.of(usage.form.word, grammar), usage)
  found.any(reading => reading.ruling.subject() == subject)
}

fn readings(rulings: Book, candidates: [Derivation], usage: Usage) -> List<Reading> {
  claim every reading: Reading {
    result.has(reading)
      == (candidates.has(reading.derivation) and is_in_force(rulings, usage, reading))
  }

  candidates.flat_map(derivation => readings_by(rulings, derivation, usage))
}

fn readings_by(rulings: Book, derivation: Derivation, usage: Usage) -> List<Reading> {
  var found = List<Reading>()
  add_reading(edit found, rulings, :paper, derivation)
  if usage.form.is_capitalized { add_reading(edit found, rulings, :names, derivation) }
  if usage.columnist is some(key) {
    add_reading(edit found, rulings, :columnist(key), derivation)
  }

  found
}

fn add_reading(edit found: List<Reading>, rulings: Book, scope: Scope, derivation: Derivation) {
  ruling = rulings.rulings.get(Subject { word: derivation.base, scope }) else return

  // With endings, the name Siôn would hide Sioned, and a slip would hide real words.
  if derivation.ending is none or ruling.kind is :word | :dialect(_) {
    found.push(Reading { ruling, derivation })
  }
}

// Returns the first reading for each different base word.
pub fn distinct_bases(found: [Reading]) -> List<Reading> {
  claim every reading in found {
    any kept in result { kept.ruling.word == reading.ruling.word }
  }

  var distinct = List<Reading>()
  for reading in found {
    if not distinct.any(other => other.ruling.word == reading.ruling.word) {
      distinct.push(reading)
    }
  }

  distinct
}

// Whatever is ruled for one columnist, the verdict on anyone else's form is the same.
pub proof fn dialect_is_private(one: Book, other: Book, grammar: Tables, usage: Usage, key: Text) {
  require usage.columnist != key
  require every subject: Subject {
    subject.scope == :columnist(key) or one.rulings.get(subject) == other.rulings.get(subject)
  }

  claim judge(one, grammar, usage) == judge(other, grammar, usage)

  candidates = derivations.of(usage.form.word, grammar)

  flat_map_same(
    candidates,
    derivation => readings_by(one, derivation, usage),
    candidates,
    derivation => readings_by(other, derivation, usage),
  )
}

// After a withdrawal, a form is left with exactly the readings that came from other rulings.
pub proof fn withdrawal_is_exact(
  was: Book,
  now: Book,
  subject: Subject,
  candidates: [Derivation],
  usage: Usage,
) {
  require not now.rulings.has(subject)
  require every other: Subject {
    other == subject or now.rulings.get(other) == was.rulings.get(other)
  }

  claim every reading: Reading {
    readings(now, candidates, usage).has(reading)
      == (readings(was, candidates, usage).has(reading) and reading.ruling.subject() != subject)
  }
}
