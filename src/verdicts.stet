// Decides what a form is, by the rulings that apply to whoever wrote it.
import ./book { Book, Ruling, Scope, Subject }
import ./derivations { Derivation }
import ./tables { Tables }
import ./words { Form }

// A form, and the key of the columnist who wrote it, if the article has a byline.
pub data Usage { form: Form, columnist: Text? }

// One way to get a form from a word that has a ruling.
pub data Reading { ruling: Ruling, derivation: Derivation }

pub type Verdict =
  | accepted(List<Reading>)
  | slip(Reading, others: List<Reading>)  // `others` are the accepted words that also give the form
  | lower_case_name(Ruling)
  | unfamiliar

pub fn judge(rulings: Book, grammar: Tables, usage: Usage) -> Verdict {
  found = readings(rulings, derivations.of(usage.form.word, grammar), usage)
  if found.is_empty() {
    name =
      rulings.rulings.get(Subject { word: usage.form.word, scope: :names }) else return :unfamiliar
    return :lower_case_name(name)
  }

  accepted = found.filter(reading => reading.ruling.kind is not :slip(_))
  slip = found.first_where(reading => is_standing_slip(reading, accepted))
    else return :accepted(accepted)
  :slip(slip, others: accepted)
}

// A slip gives way to a ruling on the form itself, and to a name or a dialect spelling that's
// spelled as the slip is.
fn is_standing_slip(reading: Reading, accepted: [Reading]) -> Bool {
  reading.ruling.kind is :slip(_)
    and not accepted.any(
      other => other.derivation.is_unchanged() or other.ruling.word == reading.ruling.word
    )
}

fn readings(rulings: Book, candidates: [Derivation], usage: Usage) -> List<Reading> {
  var found = List<Reading>()
  for derivation in candidates {
    add_reading(edit found, rulings, :paper, derivation)
    if usage.form.is_capitalized { add_reading(edit found, rulings, :names, derivation) }
    if usage.columnist is some(key) {
      add_reading(edit found, rulings, :columnist(key), derivation)
    }
  }

  found
}

fn add_reading(edit found: List<Reading>, rulings: Book, scope: Scope, derivation: Derivation) {
  ruling = rulings.rulings.get(Subject { word: derivation.base, scope }) else return

  // With endings, the name Siôn would hide Sioned, and a slip would hide real words.
  if derivation.ending is none or ruling.kind is :word | :dialect(_) {
    found.push(Reading { ruling, derivation })
  }
}

// Returns the first reading for each different base word.
pub fn distinct_bases(found: [Reading]) -> List<Reading> {
  var distinct = List<Reading>()
  for reading in found {
    if not distinct.any(other => other.ruling.word == reading.ruling.word) {
      distinct.push(reading)
    }
  }

  distinct
}
