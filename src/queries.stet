// Groups the unfamiliar forms under their likely base words.
import ./articles { Sighting }
import ./book { Book }
import ./derivations { Derivation }
import ./letters
import ./tables { Tables, Trigger }
import ./verdicts { Usage }

pub data Query { base: Text, forms: List<NewForm> }

pub data NewForm {
  word: Text,
  sightings: List<Sighting>,  // only those by writers for whom it's unfamiliar
  bases: List<Derivation>,
}

// What an issue's new forms say in favor of a base word.
data Evidence {
  forms: Set<Text> = Set(),
  is_triggered: Bool = false,  // a form came after a word that causes its change
  is_written: Bool = false,    // it's one of the forms itself
}

// Whether the word is unfamiliar for someone who wrote it.
spec fn is_new(
  rulings: Book,
  grammar: Tables,
  usages: Map<Usage, List<Sighting>>,
  word: Text,
) -> Bool {
  any usage, _ in usages {
    usage.form.word == word and verdicts.judge(rulings, grammar, usage) is :unfamiliar
  }
}

// Whether these are all the bases that the tables allow, apart from those that were rejected.
spec fn are_its_bases(rulings: Book, grammar: Tables, word: Str, bases: [Derivation]) -> Bool {
  every derivation: Derivation {
    bases.has(derivation)
      == (derivations.gives(grammar, derivation, word)
        and not book.is_rejected(rulings, derivation.base))
  }
}

// Whether the form has every place where it was unfamiliar, and none by a writer who has it
// settled.
spec fn has_its_places(
  rulings: Book,
  grammar: Tables,
  usages: Map<Usage, List<Sighting>>,
  form: NewForm,
) -> Bool {
  every sighting: Sighting {
    form.sightings.has(sighting) == any usage, places in usages {
      usage.form.word == form.word
        and verdicts.judge(rulings, grammar, usage) is :unfamiliar
        and places.has(sighting)
    }
  }
}

spec fn rows_for(word: Text, forms: [NewForm]) -> Int { forms.count(form => form.word == word) }

pub fn of(rulings: Book, grammar: Tables, sightings: Map<Usage, List<Sighting>>) -> List<Query> {
  // A new form gets exactly one row, and any other word gets none.
  claim every word: Text {
    result.sum(query => rows_for(word, query.forms))
      == if is_new(rulings, grammar, sightings, word) { 1 } else { 0 }
  }

  // A row has all of its form's places and base words, and goes under one of those.
  claim every query in result {
    every form in query.forms {
      has_its_places(rulings, grammar, sightings, form)
        and are_its_bases(rulings, grammar, form.word, form.bases)
        and form.bases.any(derivation => derivation.base == query.base)
    }
  }

  // No base word heads two queries, or an empty one.
  claim result.all_distinct(query => query.base)
  claim every query in result { query.forms.size > 0 }

  forms = new_forms(rulings, grammar, sightings)
  evidence = weigh(forms, grammar)
  var groups = Map<Text, List<NewForm>>()
  spec all_forms = forms
  for at, form in take forms {
    invariant every word: Text {
      groups.entry_list().sum(group => rows_for(word, group.value))
        == rows_for(word, all_forms[..at])
    }

    invariant every _, members in groups { members.size > 0 }
    invariant every base, members in groups {
      every member in members {
        has_its_places(rulings, grammar, sightings, member)
          and are_its_bases(rulings, grammar, member.word, member.bases)
          and member.bases.any(derivation => derivation.base == base)
      }
    }

    groups.get_or_insert(likely_base(form, evidence), []).push(form)
  }

  queries = groups.map((base, members) => query_of(base, members))
  prove every word: Text {
    queries.sum(query => rows_for(word, query.forms))
      == groups.entry_list().sum(group => rows_for(word, group.value))
  } by {
    same_rows(word, queries, groups.entry_list())
  }

  queries.sorted_by(query => letters.sort_key(query.base))
}

// The base word itself comes first, if it was written.
fn query_of(base: Text, members: [NewForm]) -> Query {
  claim every word: Text { rows_for(word, result.forms) == rows_for(word, members) }

  Query { base, forms: members.sorted_by(form => (form.word != base, form.word)) }
}

fn new_forms(
  rulings: Book,
  grammar: Tables,
  sightings: Map<Usage, List<Sighting>>,
) -> List<NewForm> {
  claim every word: Text {
    rows_for(word, result) == if is_new(rulings, grammar, sightings, word) { 1 } else { 0 }
  }

  claim every form in result {
    has_its_places(rulings, grammar, sightings, form)
      and are_its_bases(rulings, grammar, form.word, form.bases)
  }

  unfamiliar_usages(rulings, grammar, sightings).map((word, usages) => NewForm {
    word,
    sightings: usages.flat_map(usage => sightings[usage]),
    bases: possible_bases(rulings, grammar, word),
  })
}

fn unfamiliar_usages(
  rulings: Book,
  grammar: Tables,
  sightings: Map<Usage, List<Sighting>>,
) -> Map<Text, List<Usage>> {
  claim every word: Text {
    result.has(word) == is_new(rulings, grammar, sightings, word)
  }

  claim every word, usages in result {
    every usage: Usage {
      usages.has(usage)
        == (sightings.has(usage)
          and usage.form.word == word
          and verdicts.judge(rulings, grammar, usage) is :unfamiliar)
    }
  }

  var unfamiliar = Map<Text, List<Usage>>()
  for usage, _ in sightings {
    invariant every word, _ in unfamiliar { is_new(rulings, grammar, sightings, word) }
    invariant every done, _ in sightings {
      if not _rest.has(done) and verdicts.judge(rulings, grammar, done) is :unfamiliar {
        unfamiliar.get(done.form.word) is some(usages) and usages.has(done)
      }
    }

    invariant every word, usages in unfamiliar {
      every done in usages {
        sightings.has(done)
          and done.form.word == word
          and verdicts.judge(rulings, grammar, done) is :unfamiliar
      }
    }

    if verdicts.judge(rulings, grammar, usage) is :unfamiliar {
      unfamiliar.get_or_insert(usage.form.word, []).push(usage)
    }
  }

  unfamiliar
}

// Offering a base word isn't asking about it, so it may be spelled like a settled form.
pub fn possible_bases(rulings: Book, grammar: Tables, word: Str) -> List<Derivation> {
  claim are_its_bases(rulings, grammar, word, result)

  derivations.of(word, grammar).filter(derivation => not rulings.rejects(derivation.base))
}

fn weigh(forms: [NewForm], grammar: Tables) -> Map<Text, Evidence> {
  var by_base = Map<Text, Evidence>()
  for form in forms {
    for derivation in form.bases {
      edit evidence = by_base.get_or_insert(derivation.base, Evidence {})
      _ = evidence.forms.add(form.word)
      if derivation.is_unchanged() { evidence.is_written = true }
      if is_triggered(derivation, form.sightings, grammar) { evidence.is_triggered = true }
    }
  }

  by_base
}

fn is_triggered(derivation: Derivation, sightings: [Sighting], grammar: Tables) -> Bool {
  change = derivation.change else return false

  // A dropped letter leaves no trace, so "i ysgol" is no sign of a word "gysgol".
  if change.to.is_empty() { return false }
  sightings.any(sighting => {
    word = sighting.token.governing_word() else return false
    grammar.triggers.has(Trigger { word, kind: change.kind })
  })
}

// A tie goes to the base that comes first in the tables.
fn likely_base(form: NewForm, by_base: Map<Text, Evidence>) -> Text {
  best = form.bases.min_by(derivation => {
    evidence = by_base[derivation.base]
    (-evidence.forms.size, not evidence.is_triggered, not evidence.is_written)
  }) else panic("an unfamiliar form is one of its own possible bases")

  best.base
}

// Returns each possible base word once, apart from the form itself and the one that it's under.
pub fn Query.other_bases(self, form: NewForm) -> List<Text> {
  claim every base: Text {
    result.has(base)
      == (form.bases.any(derivation => derivation.base == base)
        and base != @base
        and base != form.word)
  }

  Set.of(form.bases.map(derivation => derivation.base))
    .keys()
    .filter(base => base != @base and base != form.word)
}

proof fn same_rows(word: Text, queries: [Query], groups: [MapEntry<Text, List<NewForm>>]) {
  require queries.size == groups.size
  require every i, query in queries {
    rows_for(word, query.forms) == rows_for(word, groups[i].value)
  }

  claim queries.sum(query => rows_for(word, query.forms))
    == groups.sum(group => rows_for(word, group.value))

  if queries.size > 0 { same_rows(word, queries[1..], groups[1..]) }
}
