// Decides what a form is, by the rulings that apply to whoever wrote it.
part proofs/verdicts

import unicode
import ./book { Book, Ruling, Scope, Subject, is_rejected }
import ./derivations { Derivation }
import ./tables { Tables }
import ./words { Form }

// A form, and the key of the columnist who wrote it, if the article has a byline.
pub data Usage { form: Form, columnist: Text? }

// One way to get a form from a word that has a ruling.
pub data Reading { ruling: Ruling, derivation: Derivation }

pub type Verdict =
  | accepted(List<Reading>)
  // `others` are the accepted words that also give the form
  | slip(slips: List<Reading>, others: List<Reading>)
  | lower_case_name(Ruling)
  | unfamiliar

pub fn judge(rulings: Book, grammar: Tables, usage: Usage) -> Verdict {
  // A word that has a ruling is never unfamiliar, whatever the tables say.
  claim every _, ruling in rulings.rulings {
    if ruling.word == usage.form.word and is_for(ruling, usage) { result is not :unfamiliar }
  }

  // Whatever the tables and the other rulings say, nobody is told to correct a word that was
  // accepted for them, and otherwise a rejected word is reported as the slip that it is.
  claim if is_accepted(rulings, usage) { result is :accepted(_) }
  claim if is_rejected(rulings, usage.form.word) and not is_accepted(rulings, usage) {
    result is :slip(slips, _)
      and slips.first() is some(slip)
      and slip.derivation == Derivation { base: usage.form.word }
  }

  // Nor is anyone told to correct a good form of an accepted word, whatever slips also give it.
  claim if is_good(rulings, grammar, usage) { result is :accepted(_) }

  // Nor to correct a slip's changed form to itself.
  claim if result is :slip(slips, _) {
    every slip in slips {
      slip.ruling.word == usage.form.word or not advises(slip.ruling, usage.form.word)
    }
  }

  // A form is accepted or a slip exactly when some ruling reaches it.
  claim (result is :accepted(_) | :slip(_, _))
    == any reading: Reading { reaches(rulings, grammar, usage, reading) }
  claim (result is :unfamiliar) == is_unfamiliar(rulings, grammar, usage)

  // It's a slip exactly when some slip stands, and it comes with every such slip and no other.
  claim if result is :slip(slips, _) {
    slips.size > 0 and every slip: Reading {
      slips.has(slip) == slip_stands(rulings, grammar, usage, slip)
    }
  }

  claim every slip: Reading {
    if slip_stands(rulings, grammar, usage, slip) { result is :slip(_, _) }
  }

  // Either way it comes with every accepted word that gives it, and no other.
  claim if result is :accepted(bases) | :slip(_, bases) {
    every reading: Reading {
      bases.has(reading)
        == (reaches(rulings, grammar, usage, reading) and reading.ruling.kind is not :slip(_))
    }
  }

  claim if result is :accepted(bases) { bases.size > 0 }

  // The only other form that isn't asked about is a name without its capital.
  claim if result is :lower_case_name(name) {
    not usage.form.is_capitalized
      and name.kind is :name(_)
      and name.word == usage.form.word
      and rulings.rulings.get(name.subject()) == name
  }

  found = readings(rulings, derivations.of(usage.form.word, grammar), usage)

  prove every reading: Reading {
    found.has(reading) == reaches(rulings, grammar, usage, reading)
  }

  if found.is_empty() {
    name = rulings.name_spelled(usage.form.word) else return :unfamiliar
    return :lower_case_name(name)
  }

  accepted = found.filter(reading => reading.ruling.kind is not :slip(_))
  prove every _, ruling in rulings.rulings {
    if ruling.word == usage.form.word
        and is_for(ruling, usage)
        and (ruling.kind is not :name(_) or usage.form.is_capitalized) {
      found.has(Reading { ruling, derivation: Derivation { base: usage.form.word } })
    }
  }

  proof standing_is_exact(rulings, grammar, usage, found)
  slips = found.filter(reading => is_standing_slip(reading, found, usage.form.word))
  prove every slip: Reading {
    slips.has(slip) == slip_stands(rulings, grammar, usage, slip)
  }

  prove if is_rejected(rulings, usage.form.word) and not is_accepted(rulings, usage) {
    is_standing_slip(found[0], found, usage.form.word)
  }

  if slips.is_empty() { :accepted(accepted) } else { :slip(slips, others: accepted) }
}

// Whether a reading is a slip that gives way to no other. `found` is all the readings of `word`.
fn is_standing_slip(slip: Reading, found: [Reading], word: Str) -> Bool {
  slip.ruling.kind is :slip(_) and not found.any(other => {
    if other.ruling.kind is :slip(_) { return false }

    // It gives way to a ruling that accepts the very form,
    if other.derivation.is_unchanged() { return true }

    // to a name or a dialect spelling that's spelled as the slip is,
    if other.ruling.word == slip.ruling.word { return true }

    // and to any other, unless the form or a spelling on the way to it is rejected. So rejecting
    // mlaen leaves flaen to blaen, but rejecting cathau takes gathau from cath.
    not has_slip_on(found, word)
      and (other.derivation.ending is none
        or not has_slip_on(found, other.derivation.with_ending()))
  })
}

fn has_slip_on(found: [Reading], spelling: Str) -> Bool {
  found.any(reading => reading.ruling.kind is :slip(_) and reading.ruling.word == spelling)
}

// Returns true if the form is the subject's word or one of its derived forms, for this writer, or
// is taken for that name without its capital.
pub fn is_covered_by(rulings: Book, grammar: Tables, usage: Usage, subject: Subject) -> Bool {
  claim result
    == if judge(rulings, grammar, usage) is :lower_case_name(name) {
      name.subject() == subject
    } else {
      any reading: Reading {
        reaches(rulings, grammar, usage, reading) and reading.ruling.subject() == subject
      }
    }

  if judge(rulings, grammar, usage) is :lower_case_name(name) { return name.subject() == subject }
  found = readings(rulings, derivations.of(usage.form.word, grammar), usage)
  found.any(reading => reading.ruling.subject() == subject)
}

fn readings(rulings: Book, candidates: [Derivation], usage: Usage) -> List<Reading> {
  claim every reading: Reading {
    result.has(reading)
      == (candidates.has(reading.derivation) and is_in_force(rulings, usage, reading))
  }

  // A slip on the form itself comes first, if that's the first candidate.
  claim if candidates.first() is some(derivation)
      and derivation == Derivation { base: usage.form.word }
      and is_rejected(rulings, derivation.base) {
    result.first() is some(first)
      and first.derivation == derivation
      and first.ruling.kind is :slip(_)
  }

  found = candidates.flat_map(derivation => readings_by(rulings, derivation, usage))
  prove if candidates.size > 0 {
    readings_by(rulings, candidates[0], usage).is_prefix_of(found)
  } by {
    flat_map_join(
      candidates[..1],
      candidates[1..],
      derivation => readings_by(rulings, derivation, usage),
    )
  }

  found
}

fn readings_by(rulings: Book, derivation: Derivation, usage: Usage) -> List<Reading> {
  claim every reading: Reading {
    result.has(reading)
      == (reading.derivation == derivation and is_in_force(rulings, usage, reading))
  }

  claim if derivation == Derivation { base: usage.form.word }
      and is_rejected(rulings, derivation.base) {
    result.first() is some(first)
      and first.derivation == derivation
      and first.ruling.kind is :slip(_)
  }

  var found = List<Reading>()
  add_reading(edit found, rulings, :paper, derivation, usage.form)
  if usage.form.is_capitalized {
    add_reading(edit found, rulings, :names, derivation, usage.form)
  }

  if usage.columnist is some(key) {
    add_reading(edit found, rulings, :columnist(key), derivation, usage.form)
  }

  found
}

fn add_reading(
  edit found: List<Reading>,
  rulings: Book,
  scope: Scope,
  derivation: Derivation,
  form: Form,
) {
  ruling = rulings.ruling_on(derivation.base, scope) else return
  if covers(ruling, derivation, form.word) { found.push(Reading { ruling, derivation }) }
}

// Whether a ruling on the derivation's base word has a say on `word`, which the derivation makes.
// With endings, the name Siôn would hide Sioned, and a slip would hide real words. A slip's changed
// forms also leave out its correction.
fn covers(ruling: Ruling, derivation: Derivation, word: Str) -> Bool {
  match ruling.kind {
    :word | :dialect(_) => true
    :name(_) => derivation.ending is none
    :slip(_) => derivation.ending is none
      and (ruling.word == word
        or not (ruling.advised_form() is some(advised) and advised.word == word))
  }
}

// Returns the first reading for each different base word.
pub fn distinct_bases(found: [Reading]) -> List<Reading> {
  claim every reading in found {
    any kept in result { kept.ruling.word == reading.ruling.word }
  }

  claim every kept in result { found.has(kept) }
  claim result.all_distinct(kept => kept.ruling.word)

  var distinct = List<Reading>()
  for reading in found {
    if not distinct.any(other => other.ruling.word == reading.ruling.word) {
      distinct.push(reading)
    }
  }

  distinct
}
