// Accepts the corrections that come with new slips, so that they aren't asked about in their turn.
part proofs/corrections

import ./book { Book, Ruling, Subject }
import ./derivations { Derivation }
import ./tables { Tables }
import ./verdicts { Reading, Usage }
import ./words { Form }

// Whether `slip` is new, and `word` accepts its correction: one word with no capital.
pub spec fn asks_for(was: Book, slip: Ruling, word: Ruling) -> Bool {
  not was.rulings.has(slip.subject())
    and slip.kind is :slip(some(correction))
    and word.kind is :word
    and words.single_word(correction) == word.word
    and not Form.of(word.word).is_capitalized
}

// Whether `explain` calls the word new, with any `--by` or with none.
spec fn is_new_for_all(rulings: Book, grammar: Tables, word: Text) -> Bool {
  every columnist: Text? {
    verdicts.is_unfamiliar(rulings, grammar, usage_of(word, columnist))
  }
}

// Whether the slip asks for a correction that's still new for everyone.
pub spec fn leaves_new(was: Book, now: Book, grammar: Tables, slip: Ruling) -> Bool {
  any word: Ruling {
    asks_for(was, slip, word) and is_new_for_all(now, grammar, word.word)
  }
}

spec fn usage_of(word: Text, columnist: Text?) -> Usage {
  Usage { form: Form { word, is_capitalized: false }, columnist }
}

pub spec fn is_dialect(rulings: Book, word: Text) -> Bool {
  any _, ruling in rulings.rulings { ruling.word == word and ruling.kind is :dialect(_) }
}

// `now` is `was` with the `asked` ones made. Returns the words that it adds, in order.
pub fn accept(was: Book, edit now: Book, grammar: Tables, asked: [Ruling]) -> List<Ruling> {
  // No ruling is changed or removed, and just the words that are returned are added.
  claim verdicts.only_adds_words(old now, now)
  claim every word in result { now.rulings.get(word.subject()) == word }
  claim every subject, ruling in now.rulings {
    (old now).rulings.has(subject) != result.has(ruling)
  }

  // Each of them is a new slip's correction that was new for everyone, and none such is left new.
  claim every word in result {
    any slip in asked { asks_for(was, slip, word) }
  }

  claim every word in result { is_new_for_all(old now, grammar, word.word) }
  claim every slip in asked { not leaves_new(was, now, grammar, slip) }

  // No columnist's dialect spelling becomes a word for the whole paper.
  claim every word in result { not is_dialect(old now, word.word) }

  dialect = dialect_spellings(now)
  var accepted = List<Ruling>()
  for at, slip in asked {
    invariant verdicts.only_adds_words(old now, now)
    invariant every word in accepted { now.rulings.get(word.subject()) == word }
    invariant every subject, ruling in now.rulings {
      (old now).rulings.has(subject) != accepted.has(ruling)
    }

    invariant every word in accepted { is_new_for_all(old now, grammar, word.word) }
    invariant every done in asked[..at] { not leaves_new(was, now, grammar, done) }

    form = acceptable_form(slip) else continue
    if was.rulings.has(slip.subject()) or not is_new(now, grammar, dialect, form) { continue }
    word = Ruling { word: form.word, kind: :word }
    prove asks_for(was, slip, word)
    proof nothing_becomes_new(old now, now, grammar)
    spec earlier = now

    // So `add` can't fail.
    prove not now.rulings.has(word.subject())
    _ = now.add(word) catch _ { panic("a new word has no ruling to conflict with") }
    proof nothing_becomes_new(earlier, now, grammar)
    proof derivations.gives_itself(grammar, word.word)
    proof settles(
      now,
      grammar,
      Reading { ruling: word, derivation: Derivation { base: word.word } },
      word.word,
    )
    accepted.push(word)
  }

  accepted
}

// Returns a slip's correction, if `accept` would take it as it stands and it has no capital. That's
// stricter than `Ruling.advised_form`, since this makes a ruling that nobody typed.
fn acceptable_form(slip: Ruling) -> Form? {
  :slip(some(correction)) = slip.kind else return none
  form = Form.of(try words.single_word(correction))
  if form.is_capitalized { none } else { form }
}

// Whether the form is new whoever writes it. One that's settled for just one columnist isn't, since
// accepting it would make their dialect the rule for everyone.
fn is_new(rulings: Book, grammar: Tables, dialect: Set<Text>, form: Form) -> Bool {
  proved require not form.is_capitalized
  proved require every word: Text { dialect.has(word) == is_dialect(rulings, word) }
  claim result == is_new_for_all(rulings, grammar, form.word)
  claim if result { not is_dialect(rulings, form.word) }
  claim if result {
    not rulings.rulings.has(Subject { word: form.word, scope: :paper })
  }

  prove every _, ruling in rulings.rulings {
    every derivation: Derivation {
      if ruling.kind is :dialect(_)
          and ruling.word == derivation.base
          and derivations.gives(grammar, derivation, form.word) {
        not is_new_for_all(rulings, grammar, form.word)
      }
    }
  } by {
    settles(rulings, grammar, Reading { ruling, derivation }, form.word)
  }

  verdicts.judge(rulings, grammar, Usage { form, columnist: none }) is :unfamiliar
    and not derivations.of(form.word, grammar).any(derivation => dialect.has(derivation.base))
}

fn dialect_spellings(rulings: Book) -> Set<Text> {
  claim every word: Text { result.has(word) == is_dialect(rulings, word) }

  var spellings = Set<Text>()
  for _, ruling in rulings.rulings {
    if ruling.kind is :dialect(_) { _ = spellings.add(ruling.word) }
  }

  spellings
}
