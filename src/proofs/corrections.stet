// The lemmas behind the claims on `accept`.
part of corrections

proof fn nothing_becomes_new(was: Book, now: Book, grammar: Tables) {
  require verdicts.only_adds_words(was, now)
  claim every word: Text {
    if is_new_for_all(now, grammar, word) { is_new_for_all(was, grammar, word) }
  }
}

// A word or a dialect spelling settles each of its forms for somebody.
proof fn settles(rulings: Book, grammar: Tables, reading: Reading, word: Text) {
  claim if rulings.rulings.get(reading.ruling.subject()) == reading.ruling
      and reading.ruling.kind is :word | :dialect(_)
      and reading.ruling.word == reading.derivation.base
      and derivations.gives(grammar, reading.derivation, word) {
    not is_new_for_all(rulings, grammar, word)
  }

  columnist = if reading.ruling.kind is :dialect(writer) { writer.key } else { none }
  prove if is_new_for_all(rulings, grammar, word) {
    verdicts.is_unfamiliar(rulings, grammar, usage_of(word, columnist))
  }
}
