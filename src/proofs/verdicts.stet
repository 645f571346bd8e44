// The terms that the claims on `judge` use, and the lemmas about it. The terms say what a verdict
// means, so they call none of the code that works one out.
part of verdicts

// Whether a ruling is meant for this writer.
spec fn is_for(ruling: Ruling, usage: Usage) -> Bool {
  if ruling.kind is :dialect(columnist) { usage.columnist == columnist.key } else { true }
}

// Whether the ruling is a slip, and `word` is the spelling that it tells people to write.
pub spec fn advises(ruling: Ruling, word: Text) -> Bool {
  opaque
  ruling.kind is :slip(some(correction)) and Form.of(unicode.trim(correction)).word == word
}

// Whether the reading's ruling is in the book, and reaches this usage by the reading's derivation.
spec fn is_in_force(rulings: Book, usage: Usage, reading: Reading) -> Bool {
  ruling = reading.ruling
  rulings.rulings.get(ruling.subject()) == ruling
    and ruling.word == reading.derivation.base
    and is_for(ruling, usage)
    and match ruling.kind {
      :word | :dialect(_) => true
      :name(_) => reading.derivation.ending is none and usage.form.is_capitalized
      :slip(_) => reading.derivation.ending is none
        and (ruling.word == usage.form.word or not advises(ruling, usage.form.word))
    }
}

// Whether the tables make this form from the reading's word, and its ruling is in force for it.
spec fn reaches(rulings: Book, grammar: Tables, usage: Usage, reading: Reading) -> Bool {
  derivations.gives(grammar, reading.derivation, usage.form.word)
    and is_in_force(rulings, usage, reading)
}

// Whether the derivation gives its base word an ending, and so makes a rejected spelling whose
// correction isn't `word`.
spec fn is_by_way_of_slip(rulings: Book, derivation: Derivation, word: Text) -> Bool {
  derivation.ending is not none and any _, slip in rulings.rulings {
    derivations.ending_gives(derivation.ending, derivation.base, slip.word)
      and slip.kind is :slip(_)
      and not advises(slip, word)
  }
}

// Whether the form isn't rejected, and an accepted word gives it by way of no rejected spelling.
spec fn is_good(rulings: Book, grammar: Tables, usage: Usage) -> Bool {
  not is_rejected(rulings, usage.form.word) and any reading: Reading {
    reaches(rulings, grammar, usage, reading)
      and reading.ruling.kind is not :slip(_)
      and not is_by_way_of_slip(rulings, reading.derivation, usage.form.word)
  }
}

// Whether a slip reaches the form, and gives way to no ruling. It gives way to one that accepts the
// very form, to a name or a dialect spelling that's spelled as the slip is, and to any accepted
// word if the form is good.
spec fn slip_stands(rulings: Book, grammar: Tables, usage: Usage, slip: Reading) -> Bool {
  if is_good(rulings, grammar, usage) { return false }
  slip.ruling.kind is :slip(_) and reaches(rulings, grammar, usage, slip) and every other: Reading {
    if reaches(rulings, grammar, usage, other) {
      match other.ruling.kind {
        :word => other.ruling.word != usage.form.word
        :name(_) | :dialect(_) =>
          other.ruling.word != usage.form.word and other.ruling.word != slip.ruling.word
        :slip(_) => true
      }
    }
  }
}

// Whether this very form has been accepted for this writer.
spec fn is_accepted(rulings: Book, usage: Usage) -> Bool {
  any _, ruling in rulings.rulings {
    ruling.word == usage.form.word and match ruling.kind {
      :word => true
      :name(_) => usage.form.is_capitalized
      :dialect(columnist) => usage.columnist == columnist.key
      :slip(_) => false
    }
  }
}

// Whether no ruling reaches the form, and it isn't a name without its capital.
pub spec fn is_unfamiliar(rulings: Book, grammar: Tables, usage: Usage) -> Bool {
  not rulings.rulings.has(Subject { word: usage.form.word, scope: :names })
    and every reading: Reading { not reaches(rulings, grammar, usage, reading) }
}

// Whether the form is accepted, with the subject's word among its base words.
pub spec fn is_accepted_from(
  rulings: Book,
  grammar: Tables,
  usage: Usage,
  subject: Subject,
) -> Bool {
  (every slip: Reading { not slip_stands(rulings, grammar, usage, slip) }) and any base: Reading {
    reaches(rulings, grammar, usage, base)
      and base.ruling.kind is not :slip(_)
      and base.ruling.subject() == subject
  }
}

spec fn are_its_readings(rulings: Book, grammar: Tables, usage: Usage, found: [Reading]) -> Bool {
  every reading: Reading {
    found.has(reading) == reaches(rulings, grammar, usage, reading)
  }
}

// A form's readings have the slip on any spelling that it's a changed form of, unless it's that
// slip's correction.
proof fn finds_slip(
  rulings: Book,
  grammar: Tables,
  usage: Usage,
  found: [Reading],
  derivation: Derivation,
) {
  require are_its_readings(rulings, grammar, usage, found)
  require derivation.ending is none, derivations.gives(grammar, derivation, usage.form.word)
  claim has_slip_on(found, derivation.base)
    == (rulings.rulings.get(Subject { word: derivation.base, scope: :paper }) is some(slip)
      and slip.kind is :slip(_)
      and (slip.word == usage.form.word or not advises(slip, usage.form.word)))

  prove if rulings.rulings.get(Subject { word: derivation.base, scope: :paper }) is some(ruling) {
    found.has(Reading { ruling, derivation })
      == reaches(rulings, grammar, usage, Reading { ruling, derivation })
  }
}

// So they're all that it takes to tell whether a slip stands.
proof fn standing_is_exact(rulings: Book, grammar: Tables, usage: Usage, found: [Reading]) {
  require are_its_readings(rulings, grammar, usage, found)
  claim every reading: Reading {
    (found.has(reading) and is_standing_slip(reading, found, usage.form.word))
      == slip_stands(rulings, grammar, usage, reading)
  }

  word = usage.form.word
  derivations.gives_itself(grammar, word)
  prove has_slip_on(found, word) == is_rejected(rulings, word)

  prove every reading in found {
    if reading.derivation.ending is not none and not is_rejected(rulings, word) {
      has_slip_on(found, reading.derivation.with_ending())
        == is_by_way_of_slip(rulings, reading.derivation, word)
    }
  } by {
    // The base word with its ending gives the form too, so a slip on it is among the readings.
    derivations.passes_through(grammar, reading.derivation, word)
    midway = Derivation {
      base: reading.derivation.with_ending(),
      change: reading.derivation.change,
    }

    finds_slip(rulings, grammar, usage, found, midway)
  }

  prove every reading in found {
    if reading.ruling.word == word {
      found.has(Reading { ruling: reading.ruling, derivation: Derivation { base: word } })
    }
  }

  prove every reading in found {
    if reading.derivation.is_unchanged() { reading.ruling.word == word }
  }
}

// Whatever is ruled for one columnist, the verdict on anyone else's form is the same.
pub proof fn dialect_is_private(one: Book, other: Book, grammar: Tables, usage: Usage, key: Text) {
  require usage.columnist != key
  require every subject: Subject {
    subject.scope == :columnist(key) or one.rulings.get(subject) == other.rulings.get(subject)
  }

  claim judge(one, grammar, usage) == judge(other, grammar, usage)

  candidates = derivations.of(usage.form.word, grammar)

  flat_map_same(
    candidates,
    derivation => readings_by(one, derivation, usage),
    candidates,
    derivation => readings_by(other, derivation, usage),
  )
}

// After a withdrawal, a form is left with exactly the readings that came from other rulings.
pub proof fn withdrawal_is_exact(
  was: Book,
  now: Book,
  subject: Subject,
  candidates: [Derivation],
  usage: Usage,
) {
  require not now.rulings.has(subject)
  require every other: Subject {
    other == subject or now.rulings.get(other) == was.rulings.get(other)
  }

  claim every reading: Reading {
    readings(now, candidates, usage).has(reading)
      == (readings(was, candidates, usage).has(reading) and reading.ruling.subject() != subject)
  }
}

// A withdrawal changes nothing for a form that it doesn't list.
pub proof fn withdrawal_hides_no_change(
  was: Book,
  now: Book,
  grammar: Tables,
  subject: Subject,
  usage: Usage,
) {
  require not now.rulings.has(subject)
  require every other: Subject {
    other == subject or now.rulings.get(other) == was.rulings.get(other)
  }

  require not is_covered_by(was, grammar, usage, subject)
  claim judge(was, grammar, usage) == judge(now, grammar, usage)

  candidates = derivations.of(usage.form.word, grammar)
  prove every derivation in candidates {
    readings_by(was, derivation, usage) == readings_by(now, derivation, usage)
  } by {
    prove if was.rulings.get(subject) is some(ruling) {
      not reaches(was, grammar, usage, Reading { ruling, derivation })
    }
  }

  flat_map_same(
    candidates,
    derivation => readings_by(was, derivation, usage),
    candidates,
    derivation => readings_by(now, derivation, usage),
  )
}

// A slip makes no difference to the verdict on its correction, if that's another spelling.
pub proof fn correction_ignores_its_slip(
  was: Book,
  now: Book,
  grammar: Tables,
  slip: Ruling,
  usage: Usage,
) {
  require was.rulings.get(slip.subject()) == slip, not now.rulings.has(slip.subject())
  require every other: Subject {
    other == slip.subject() or now.rulings.get(other) == was.rulings.get(other)
  }

  require advises(slip, usage.form.word), slip.word != usage.form.word
  claim judge(was, grammar, usage) == judge(now, grammar, usage)

  withdrawal_hides_no_change(was, now, grammar, slip.subject(), usage)
}

pub spec fn only_adds_words(was: Book, now: Book) -> Bool {
  book.keeps_every_ruling(was, now)
    and every subject, ruling in now.rulings { was.rulings.has(subject) or ruling.kind is :word }
}

// Accepting more words leaves a settled form settled, and an accepted one with all its base words.
pub proof fn more_words_unsettle_nothing(was: Book, now: Book, grammar: Tables, usage: Usage) {
  require only_adds_words(was, now)
  claim if is_unfamiliar(now, grammar, usage) { is_unfamiliar(was, grammar, usage) }
  claim every subject: Subject {
    if is_accepted_from(was, grammar, usage, subject) {
      is_accepted_from(now, grammar, usage, subject)
    }
  }

  prove every word: Text { is_rejected(was, word) == is_rejected(now, word) }
  prove every reading: Reading {
    if reaches(was, grammar, usage, reading) { reaches(now, grammar, usage, reading) }
  }
}
