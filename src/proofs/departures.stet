// The terms and lemmas behind `dialect_is_no_precedent`.
part of departures

// Whether a usage with this verdict is a use of that spelling.
spec fn is_use_of(usage: Usage, verdict: Verdict, spelling: Spelling) -> Bool {
  match verdict {
    :unfamiliar => spelling.word == usage.form.word and spelling.columnist is none
    :accepted(found) => (spelling.word == usage.form.word
        or any reading in found { reading.ruling.word == spelling.word })
      and if any reading in found { reading.ruling.kind is :dialect(_) } {
        spelling.columnist == usage.columnist
      } else {
        spelling.columnist is none
      }
    :slip(_, _) | :lower_case_name(_) => false
  }
}

spec fn counts_for(rulings: Book, grammar: Tables, earlier: Usage, spelling: Spelling) -> Bool {
  is_use_of(earlier, verdicts.judge(rulings, grammar, earlier), spelling)
}

// How often the entries use a spelling.
spec fn tally(
  rulings: Book,
  grammar: Tables,
  entries: [MapEntry<Usage, Uses>],
  spelling: Spelling,
) -> Int {
  entries.sum(entry => if counts_for(rulings, grammar, entry.key, spelling) {
    entry.value.count
  } else {
    0
  })
}

spec fn uses_in(uses: Map<Spelling, Uses>, spelling: Spelling) -> Uses {
  uses.get(spelling) else Uses.none_yet()
}

// Whether `uses` and `accepted` say just what the entries do about a spelling.
spec fn is_tallied(
  rulings: Book,
  grammar: Tables,
  entries: [MapEntry<Usage, Uses>],
  uses: Map<Spelling, Uses>,
  accepted: Set<Spelling>,
  spelling: Spelling,
) -> Bool {
  total = uses_in(uses, spelling)
  total.count == tally(rulings, grammar, entries, spelling)
    and uses.has(spelling)
      == (any entry in entries { counts_for(rulings, grammar, entry.key, spelling) })
    and accepted.has(spelling) == (any entry in entries {
      counts_for(rulings, grammar, entry.key, spelling)
        and verdicts.judge(rulings, grammar, entry.key) is :accepted(_)
    })
    and (every entry in entries {
      if counts_for(rulings, grammar, entry.key, spelling) {
        entry.value.last_issue <= total.last_issue
      }
    })
    and (total.last_issue == 0 or any entry in entries {
      counts_for(rulings, grammar, entry.key, spelling)
        and entry.value.last_issue == total.last_issue
    })
}

// How often the earlier issues used a word, as far as this writer is concerned.
spec fn Precedents.count_for(self, usage: Usage, word: Text) -> Int {
  uses_in(@uses, Spelling { word }).count
    + if usage.columnist is none {
      0
    } else {
      uses_in(@uses, Spelling { word, columnist: usage.columnist }).count
    }
}

spec fn Precedents.last_for(self, usage: Usage, word: Text) -> Int {
  max(
    uses_in(@uses, Spelling { word }).last_issue,
    uses_in(@uses, Spelling { word, columnist: usage.columnist }).last_issue,
  )
}

spec fn Precedents.was_accepted_for(self, usage: Usage, word: Text) -> Bool {
  @accepted.has(Spelling { word }) or @accepted.has(Spelling { word, columnist: usage.columnist })
}

// Whether the form departs from `rival`. Only the commonest of these is shown.
spec fn Precedents.is_rival(
  self,
  grammar: Tables,
  usage: Usage,
  verdict: Verdict,
  rival: Text,
) -> Bool {
  match verdict {
    :unfamiliar => @is_rival_of_unfamiliar(grammar, usage, rival)
    :accepted(found) => @is_rival_of_accepted(usage, found, rival)
    :slip(_, _) | :lower_case_name(_) => false
  }
}

spec fn Precedents.is_rival_of_accepted(self, usage: Usage, found: [Reading], rival: Text) -> Bool {
  opaque
  (every reading in found {
    reading.ruling.kind is not :dialect(_) and @count_for(usage, reading.ruling.word) == 0
  })
    and @count_for(usage, usage.form.word) == 0
    and @was_accepted_for(usage, rival)
    and (likeness.is_variant(usage.form.word, rival)
      or any reading in found { likeness.is_variant(reading.ruling.word, rival) })
}

spec fn Precedents.is_rival_of_unfamiliar(
  self,
  grammar: Tables,
  usage: Usage,
  rival: Text,
) -> Bool {
  opaque
  (any derivation: Derivation {
    derivations.gives(grammar, derivation, usage.form.word)
      and @is_commoner(usage, derivation, rival)
  })
    and not any ours: Derivation {
      derivations.gives(grammar, ours, usage.form.word) and is_form_of(grammar, ours.base, rival)
    }
}

// Whether `rival` is like this base word, and was used more than both it and the form.
spec fn Precedents.is_commoner(self, usage: Usage, derivation: Derivation, rival: Text) -> Bool {
  opaque
  (likeness.is_variant(derivation.base, rival)
      or (derivation.ending is none and likeness.is_typo(derivation.base, rival)))
    and @count_for(usage, rival) > @count_for(usage, derivation.base)
    and @count_for(usage, rival) > @count_for(usage, usage.form.word)
}

spec fn is_form_of(grammar: Tables, base: Text, word: Text) -> Bool {
  opaque
  any derivation: Derivation {
    derivation.base == base and derivations.gives(grammar, derivation, word)
  }
}

spec fn is_visible(spelling: Spelling, usage: Usage) -> Bool {
  spelling.columnist is none or spelling.columnist == usage.columnist
}

spec fn agree_on(a: Precedents, b: Precedents, spelling: Spelling) -> Bool {
  uses_in(a.uses, spelling) == uses_in(b.uses, spelling)
    and a.accepted.has(spelling) == b.accepted.has(spelling)
}

// A tally doesn't depend on the entries' order, or on those that don't count for the spelling.
proof fn same_tally(
  rulings: Book,
  grammar: Tables,
  one: SpecMap<Usage, Uses>,
  other: SpecMap<Usage, Uses>,
  spelling: Spelling,
) {
  require every earlier: Usage {
    if counts_for(rulings, grammar, earlier, spelling) { one.get(earlier) == other.get(earlier) }
  }

  decreases one.size()

  claim tally(rulings, grammar, one.entry_list(), spelling)
    == tally(rulings, grammar, other.entry_list(), spelling)

  if one.size() > 0 {
    key = one.entry_list()[0].key
    same_tally(rulings, grammar, one.without(key), other.without(key), spelling)
  }
}

// A departure depends only on the spellings that its writer is held to.
proof fn same_departure(
  a: Precedents,
  b: Precedents,
  grammar: Tables,
  usage: Usage,
  verdict: Verdict,
) {
  require every spelling: Spelling {
    if is_visible(spelling, usage) { agree_on(a, b, spelling) }
  }

  claim a.departure(grammar, usage, verdict) == b.departure(grammar, usage, verdict)

  prove every word: Text {
    a.count_for(usage, word) == b.count_for(usage, word)
      and a.last_for(usage, word) == b.last_for(usage, word)
      and a.was_accepted_for(usage, word) == b.was_accepted_for(usage, word)
  }

  prove every rival: Text {
    a.is_rival(grammar, usage, verdict, rival) == b.is_rival(grammar, usage, verdict, rival)
  }
}
