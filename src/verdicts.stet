// Decides what a form is, by the rulings that apply to whoever wrote it.
import unicode
import ./book { Book, Ruling, Scope, Subject }
import ./derivations { Derivation }
import ./tables { Tables }
import ./words { Form }

// A form, and the key of the columnist who wrote it, if the article has a byline.
pub data Usage { form: Form, columnist: Text? }

// One way to get a form from a word that has a ruling.
pub data Reading { ruling: Ruling, derivation: Derivation }

pub type Verdict =
  | accepted(List<Reading>)
  // `others` are the accepted words that also give the form
  | slip(slips: List<Reading>, others: List<Reading>)
  | lower_case_name(Ruling)
  | unfamiliar

// Whether a ruling is meant for this writer.
spec fn is_for(ruling: Ruling, usage: Usage) -> Bool {
  if ruling.kind is :dialect(columnist) { usage.columnist == columnist.key } else { true }
}

// Whether the ruling is a slip, and `word` is the spelling that it tells people to write.
pub spec fn advises(ruling: Ruling, word: Text) -> Bool {
  ruling.kind is :slip(some(correction)) and Form.of(unicode.trim(correction)).word == word
}

// Whether the reading's ruling is in the book, and reaches this usage by the reading's derivation.
spec fn is_in_force(rulings: Book, usage: Usage, reading: Reading) -> Bool {
  ruling = reading.ruling
  rulings.rulings.get(ruling.subject()) == ruling
    and ruling.word == reading.derivation.base
    and is_for(ruling, usage)
    and match ruling.kind {
      :word | :dialect(_) => true
      :name(_) => reading.derivation.ending is none and usage.form.is_capitalized
      :slip(_) => reading.derivation.ending is none
        and (ruling.word == usage.form.word or not advises(ruling, usage.form.word))
    }
}

// Whether the tables make this form from the reading's word, and its ruling is in force for it.
spec fn reaches(rulings: Book, grammar: Tables, usage: Usage, reading: Reading) -> Bool {
  derivations.gives(grammar, reading.derivation, usage.form.word)
    and is_in_force(rulings, usage, reading)
}

// Whether the derivation gives its base word an ending, and so makes a rejected spelling whose
// correction isn't `word`.
spec fn is_by_way_of_slip(rulings: Book, derivation: Derivation, word: Text) -> Bool {
  derivation.ending is not none and any _, slip in rulings.rulings {
    derivations.ending_gives(derivation.ending, derivation.base, slip.word)
      and slip.kind is :slip(_)
      and not advises(slip, word)
  }
}

// Whether the form isn't rejected, and an accepted word gives it by way of no rejected spelling.
spec fn is_good(rulings: Book, grammar: Tables, usage: Usage) -> Bool {
  not is_rejected(rulings, usage.form.word) and any reading: Reading {
    reaches(rulings, grammar, usage, reading)
      and reading.ruling.kind is not :slip(_)
      and not is_by_way_of_slip(rulings, reading.derivation, usage.form.word)
  }
}

// Whether a slip reaches the form, and gives way to no ruling. It gives way to one that accepts the
// very form, to a name or a dialect spelling that's spelled as the slip is, and to any accepted
// word if the form is good.
spec fn slip_stands(rulings: Book, grammar: Tables, usage: Usage, slip: Reading) -> Bool {
  if is_good(rulings, grammar, usage) { return false }
  slip.ruling.kind is :slip(_) and reaches(rulings, grammar, usage, slip) and every other: Reading {
    if reaches(rulings, grammar, usage, other) {
      match other.ruling.kind {
        :word => other.ruling.word != usage.form.word
        :name(_) | :dialect(_) =>
          other.ruling.word != usage.form.word and other.ruling.word != slip.ruling.word
        :slip(_) => true
      }
    }
  }
}

// Whether the paper has rejected this very word.
pub spec fn is_rejected(rulings: Book, word: Text) -> Bool {
  any _, ruling in rulings.rulings { ruling.word == word and ruling.kind is :slip(_) }
}

// Whether this very form has been accepted for this writer.
spec fn is_accepted(rulings: Book, usage: Usage) -> Bool {
  any _, ruling in rulings.rulings {
    ruling.word == usage.form.word and match ruling.kind {
      :word => true
      :name(_) => usage.form.is_capitalized
      :dialect(columnist) => usage.columnist == columnist.key
      :slip(_) => false
    }
  }
}

// Whether no ruling reaches the form, and it isn't a name without its capital.
pub spec fn is_unfamiliar(rulings: Book, grammar: Tables, usage: Usage) -> Bool {
  not rulings.rulings.has(Subject { word: usage.form.word, scope: :names })
    and every reading: Reading { not reaches(rulings, grammar, usage, reading) }
}

// Whether the form is accepted, with the subject's word among its base words.
pub spec fn is_accepted_from(
  rulings: Book,
  grammar: Tables,
  usage: Usage,
  subject: Subject,
) -> Bool {
  (every slip: Reading { not slip_stands(rulings, grammar, usage, slip) }) and any base: Reading {
    reaches(rulings, grammar, usage, base)
      and base.ruling.kind is not :slip(_)
      and base.ruling.subject() == subject
  }
}

pub fn judge(rulings: Book, grammar: Tables, usage: Usage) -> Verdict {
  // A word that has a ruling is never unfamiliar, whatever the tables say.
  claim every _, ruling in rulings.rulings {
    if ruling.word == usage.form.word and is_for(ruling, usage) { result is not :unfamiliar }
  }

  // Whatever the tables and the other rulings say, nobody is told to correct a word that was
  // accepted for them, and otherwise a rejected word is reported as the slip that it is.
  claim if is_accepted(rulings, usage) { result is :accepted(_) }
  claim if is_rejected(rulings, usage.form.word) and not is_accepted(rulings, usage) {
    result is :slip(slips, _)
      and slips.first() is some(slip)
      and slip.derivation == Derivation { base: usage.form.word }
  }

  // Nor is anyone told to correct a good form of an accepted word, whatever slips also give it.
  claim if is_good(rulings, grammar, usage) { result is :accepted(_) }

  // Nor to correct a slip's changed form to itself.
  claim if result is :slip(slips, _) {
    every slip in slips {
      slip.ruling.word == usage.form.word or not advises(slip.ruling, usage.form.word)
    }
  }

  // A form is accepted or a slip exactly when some ruling reaches it.
  claim (result is :accepted(_) | :slip(_, _))
    == any reading: Reading { reaches(rulings, grammar, usage, reading) }
  claim (result is :unfamiliar) == is_unfamiliar(rulings, grammar, usage)

  // It's a slip exactly when some slip stands, and it comes with every such slip and no other.
  claim if result is :slip(slips, _) {
    slips.size > 0 and every slip: Reading {
      slips.has(slip) == slip_stands(rulings, grammar, usage, slip)
    }
  }

  claim every slip: Reading {
    if slip_stands(rulings, grammar, usage, slip) { result is :slip(_, _) }
  }

  // Either way it comes with every accepted word that gives it, and no other.
  claim if result is :accepted(bases) | :slip(_, bases) {
    every reading: Reading {
      bases.has(reading)
        == (reaches(rulings, grammar, usage, reading) and reading.ruling.kind is not :slip(_))
    }
  }

  claim if result is :accepted(bases) { bases.size > 0 }

  // The only other form that isn't asked about is a name without its capital.
  claim if result is :lower_case_name(name) {
    not usage.form.is_capitalized
      and name.kind is :name(_)
      and name.word == usage.form.word
      and rulings.rulings.get(name.subject()) == name
  }

  found = readings(rulings, derivations.of(usage.form.word, grammar), usage)

  prove every reading: Reading {
    found.has(reading) == reaches(rulings, grammar, usage, reading)
  }

  prove every reading in found {
    if reading.ruling.word == usage.form.word {
      found.has(Reading {
        ruling: reading.ruling,
        derivation: Derivation { base: usage.form.word },
      })
    }
  }

  if found.is_empty() {
    name =
      rulings.rulings.get(Subject { word: usage.form.word, scope: :names }) else return :unfamiliar
    return :lower_case_name(name)
  }

  accepted = found.filter(reading => reading.ruling.kind is not :slip(_))
  if is_good_form(rulings, usage.form.word, accepted) { return :accepted(accepted) }

  prove not is_good(rulings, grammar, usage)
  prove every reading in found {
    is_standing_slip(reading, accepted) == slip_stands(rulings, grammar, usage, reading)
  }

  prove every _, ruling in rulings.rulings {
    if ruling.word == usage.form.word
        and is_for(ruling, usage)
        and (ruling.kind is not :name(_) or usage.form.is_capitalized) {
      found.has(Reading { ruling, derivation: Derivation { base: usage.form.word } })
    }
  }

  slips = found.filter(reading => is_standing_slip(reading, accepted))
  if slips.is_empty() { :accepted(accepted) } else { :slip(slips, others: accepted) }
}

// Rejecting mlaen leaves flaen to blaen, but rejecting cathau takes gathau from cath.
fn is_good_form(rulings: Book, word: Str, accepted: [Reading]) -> Bool {
  not rejects(rulings, word)
    and accepted.any(
      reading => reading.derivation.ending is none
        or not passes_on_slip(rulings, reading.derivation.with_ending(), word)
    )
}

// Whether `spelling` is rejected, and so is `word`, which is one of its forms.
fn passes_on_slip(rulings: Book, spelling: Str, word: Str) -> Bool {
  ruling = rulings.rulings.get(Subject { word: spelling, scope: :paper }) else return false
  ruling.kind is :slip(_) and not leaves_out(ruling, word)
}

// A slip's changed forms leave out its correction.
fn leaves_out(ruling: Ruling, word: Str) -> Bool {
  ruling.word != word and ruling.advised_form() is some(corrected) and corrected.word == word
}

pub fn rejects(rulings: Book, word: Str) -> Bool {
  claim result == is_rejected(rulings, word)

  rulings.rulings.get(Subject { word, scope: :paper })?.kind is some(:slip(_))
}

// A slip gives way to a ruling on the form itself, and to a name or a dialect spelling that's
// spelled as the slip is.
fn is_standing_slip(reading: Reading, accepted: [Reading]) -> Bool {
  reading.ruling.kind is :slip(_)
    and not accepted.any(
      other => other.derivation.is_unchanged() or other.ruling.word == reading.ruling.word
    )
}

// Returns true if the form is the subject's word or one of its derived forms, for this writer, or
// is taken for that name without its capital.
pub fn is_covered_by(rulings: Book, grammar: Tables, usage: Usage, subject: Subject) -> Bool {
  claim result
    == if judge(rulings, grammar, usage) is :lower_case_name(name) {
      name.subject() == subject
    } else {
      any reading: Reading {
        reaches(rulings, grammar, usage, reading) and reading.ruling.subject() == subject
      }
    }

  if judge(rulings, grammar, usage) is :lower_case_name(name) { return name.subject() == subject }
  found = readings(rulings, derivations.of(usage.form.word, grammar), usage)
  found.any(reading => reading.ruling.subject() == subject)
}

fn readings(rulings: Book, candidates: [Derivation], usage: Usage) -> List<Reading> {
  claim every reading: Reading {
    result.has(reading)
      == (candidates.has(reading.derivation) and is_in_force(rulings, usage, reading))
  }

  // A slip on the form itself comes first, if that's the first candidate.
  claim if candidates.first() is some(derivation)
      and derivation == Derivation { base: usage.form.word }
      and is_rejected(rulings, derivation.base) {
    result.first() is some(first)
      and first.derivation == derivation
      and first.ruling.kind is :slip(_)
  }

  found = candidates.flat_map(derivation => readings_by(rulings, derivation, usage))
  prove if candidates.size > 0 {
    readings_by(rulings, candidates[0], usage).is_prefix_of(found)
  } by {
    flat_map_join(
      candidates[..1],
      candidates[1..],
      derivation => readings_by(rulings, derivation, usage),
    )
  }

  found
}

fn readings_by(rulings: Book, derivation: Derivation, usage: Usage) -> List<Reading> {
  claim every reading: Reading {
    result.has(reading)
      == (reading.derivation == derivation and is_in_force(rulings, usage, reading))
  }

  claim if derivation == Derivation { base: usage.form.word }
      and is_rejected(rulings, derivation.base) {
    result.first() is some(first)
      and first.derivation == derivation
      and first.ruling.kind is :slip(_)
  }

  var found = List<Reading>()
  add_reading(edit found, rulings, :paper, derivation, usage.form)
  if usage.form.is_capitalized {
    add_reading(edit found, rulings, :names, derivation, usage.form)
  }

  if usage.columnist is some(key) {
    add_reading(edit found, rulings, :columnist(key), derivation, usage.form)
  }

  found
}

fn add_reading(
  edit found: List<Reading>,
  rulings: Book,
  scope: Scope,
  derivation: Derivation,
  form: Form,
) {
  ruling = rulings.rulings.get(Subject { word: derivation.base, scope }) else return
  if leaves_out(ruling, form.word) { return }

  // With endings, the name Siôn would hide Sioned, and a slip would hide real words.
  if derivation.ending is none or ruling.kind is :word | :dialect(_) {
    found.push(Reading { ruling, derivation })
  }
}

// Returns the first reading for each different base word.
pub fn distinct_bases(found: [Reading]) -> List<Reading> {
  claim every reading in found {
    any kept in result { kept.ruling.word == reading.ruling.word }
  }

  claim every kept in result { found.has(kept) }
  claim result.all_distinct(kept => kept.ruling.word)

  var distinct = List<Reading>()
  for reading in found {
    if not distinct.any(other => other.ruling.word == reading.ruling.word) {
      distinct.push(reading)
    }
  }

  distinct
}

// Whatever is ruled for one columnist, the verdict on anyone else's form is the same.
pub proof fn dialect_is_private(one: Book, other: Book, grammar: Tables, usage: Usage, key: Text) {
  require usage.columnist != key
  require every subject: Subject {
    subject.scope == :columnist(key) or one.rulings.get(subject) == other.rulings.get(subject)
  }

  claim judge(one, grammar, usage) == judge(other, grammar, usage)

  candidates = derivations.of(usage.form.word, grammar)

  flat_map_same(
    candidates,
    derivation => readings_by(one, derivation, usage),
    candidates,
    derivation => readings_by(other, derivation, usage),
  )
}

// After a withdrawal, a form is left with exactly the readings that came from other rulings.
pub proof fn withdrawal_is_exact(
  was: Book,
  now: Book,
  subject: Subject,
  candidates: [Derivation],
  usage: Usage,
) {
  require not now.rulings.has(subject)
  require every other: Subject {
    other == subject or now.rulings.get(other) == was.rulings.get(other)
  }

  claim every reading: Reading {
    readings(now, candidates, usage).has(reading)
      == (readings(was, candidates, usage).has(reading) and reading.ruling.subject() != subject)
  }
}

// A withdrawal changes nothing for a form that it doesn't list.
pub proof fn withdrawal_hides_no_change(
  was: Book,
  now: Book,
  grammar: Tables,
  subject: Subject,
  usage: Usage,
) {
  require not now.rulings.has(subject)
  require every other: Subject {
    other == subject or now.rulings.get(other) == was.rulings.get(other)
  }

  require not is_covered_by(was, grammar, usage, subject)
  claim judge(was, grammar, usage) == judge(now, grammar, usage)

  candidates = derivations.of(usage.form.word, grammar)
  prove every derivation in candidates {
    readings_by(was, derivation, usage) == readings_by(now, derivation, usage)
  } by {
    prove if was.rulings.get(subject) is some(ruling) {
      not reaches(was, grammar, usage, Reading { ruling, derivation })
    }
  }

  prove every derivation in candidates {
    passes_on_slip(was, derivation.with_ending(), usage.form.word)
      == passes_on_slip(now, derivation.with_ending(), usage.form.word)
  } by {
    derivations.passes_through(grammar, derivation, usage.form.word)
    midway = Derivation { base: derivation.with_ending(), change: derivation.change }
    prove candidates.has(midway)
    prove readings_by(was, midway, usage) == readings_by(now, midway, usage)
  }

  flat_map_same(
    candidates,
    derivation => readings_by(was, derivation, usage),
    candidates,
    derivation => readings_by(now, derivation, usage),
  )

  accepted = readings(was, candidates, usage).filter(reading => reading.ruling.kind is not :slip(_))
  prove rejects(was, usage.form.word) == rejects(now, usage.form.word)
  prove is_good_form(was, usage.form.word, accepted) == is_good_form(now, usage.form.word, accepted)
}

// A slip makes no difference to the verdict on its correction, if that's another spelling.
pub proof fn correction_ignores_its_slip(
  was: Book,
  now: Book,
  grammar: Tables,
  slip: Ruling,
  usage: Usage,
) {
  require was.rulings.get(slip.subject()) == slip, not now.rulings.has(slip.subject())
  require every other: Subject {
    other == slip.subject() or now.rulings.get(other) == was.rulings.get(other)
  }

  require advises(slip, usage.form.word), slip.word != usage.form.word
  claim judge(was, grammar, usage) == judge(now, grammar, usage)

  withdrawal_hides_no_change(was, now, grammar, slip.subject(), usage)
}

pub spec fn only_adds_words(was: Book, now: Book) -> Bool {
  book.keeps_every_ruling(was, now)
    and every subject, ruling in now.rulings { was.rulings.has(subject) or ruling.kind is :word }
}

// Accepting more words leaves a settled form settled, and an accepted one with all its base words.
pub proof fn more_words_unsettle_nothing(was: Book, now: Book, grammar: Tables, usage: Usage) {
  require only_adds_words(was, now)
  claim if is_unfamiliar(now, grammar, usage) { is_unfamiliar(was, grammar, usage) }
  claim every subject: Subject {
    if is_accepted_from(was, grammar, usage, subject) {
      is_accepted_from(now, grammar, usage, subject)
    }
  }

  prove every word: Text { is_rejected(was, word) == is_rejected(now, word) }
  prove every reading: Reading {
    if reaches(was, grammar, usage, reading) { reaches(now, grammar, usage, reading) }
  }
}
