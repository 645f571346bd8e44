// Groups the unfamiliar forms under their likely base words.
import ./articles { Sighting }
import ./book { Book, Subject }
import ./derivations { Derivation }
import ./letters
import ./tables { Tables, Trigger }
import ./verdicts { Usage }

pub data Query { base: Text, forms: List<NewForm> }

pub data NewForm {
  word: Text,
  sightings: List<Sighting>,  // only those by writers for whom it's unfamiliar
  bases: List<Derivation>,
}

// What an issue's new forms say in favor of a base word.
data Evidence {
  forms: Set<Text> = Set(),
  is_triggered: Bool = false,  // a form came after a word that causes its change
  is_written: Bool = false,    // it's one of the forms itself
}

// Whether the word is unfamiliar for someone who wrote it.
spec fn is_new(
  rulings: Book,
  grammar: Tables,
  usages: Map<Usage, List<Sighting>>,
  word: Text,
) -> Bool {
  any usage, _ in usages {
    usage.form.word == word and verdicts.judge(rulings, grammar, usage) is :unfamiliar
  }
}

// Whether these are all the bases that the tables allow, apart from those that were rejected.
spec fn are_its_bases(rulings: Book, grammar: Tables, word: Str, bases: [Derivation]) -> Bool {
  every derivation: Derivation {
    is_rejected = any _, ruling in rulings.rulings {
      ruling.word == derivation.base and ruling.kind is :slip(_)
    }

    bases.has(derivation) == (derivations.of(word, grammar).has(derivation) and not is_rejected)
  }
}

pub fn of(rulings: Book, grammar: Tables, sightings: Map<Usage, List<Sighting>>) -> List<Query> {
  // Only a new form gets a row. It has all of its base words, and goes under one of them.
  claim every query in result {
    every form in query.forms {
      is_new(rulings, grammar, sightings, form.word)
        and are_its_bases(rulings, grammar, form.word, form.bases)
        and form.bases.any(derivation => derivation.base == query.base)
    }
  }

  forms = new_forms(rulings, grammar, sightings)
  evidence = weigh(forms, grammar)
  var groups = Map<Text, List<NewForm>>()
  for form in take forms {
    invariant every base, members in groups {
      every member in members {
        is_new(rulings, grammar, sightings, member.word)
          and are_its_bases(rulings, grammar, member.word, member.bases)
          and member.bases.any(derivation => derivation.base == base)
      }
    }

    groups.get_or_insert(likely_base(form, evidence), []).push(form)
  }

  groups
    .map((base, members) => Query {
      base,
      forms: members.sorted_by(form => (form.word != base, form.word)),
    })
    .sorted_by(query => letters.sort_key(query.base))
}

fn new_forms(
  rulings: Book,
  grammar: Tables,
  sightings: Map<Usage, List<Sighting>>,
) -> List<NewForm> {
  claim every form in result {
    is_new(rulings, grammar, sightings, form.word)
      and are_its_bases(rulings, grammar, form.word, form.bases)
  }

  var unfamiliar = Map<Text, List<Usage>>()
  for usage, _ in sightings {
    invariant every word, _ in unfamiliar { is_new(rulings, grammar, sightings, word) }

    if verdicts.judge(rulings, grammar, usage) is :unfamiliar {
      unfamiliar.get_or_insert(usage.form.word, []).push(usage)
    }
  }

  unfamiliar.map((word, usages) => NewForm {
    word,
    sightings: usages.flat_map(usage => sightings[usage]),
    bases: possible_bases(rulings, grammar, word),
  })
}

// Offering a base word isn't asking about it, so it may be spelled like a settled form.
pub fn possible_bases(rulings: Book, grammar: Tables, word: Str) -> List<Derivation> {
  claim are_its_bases(rulings, grammar, word, result)

  derivations.of(word, grammar).filter(derivation => {
    ruling = rulings.rulings.get(Subject { word: derivation.base, scope: :paper })
    ruling?.kind is not some(:slip(_))
  })
}

fn weigh(forms: [NewForm], grammar: Tables) -> Map<Text, Evidence> {
  var by_base = Map<Text, Evidence>()
  for form in forms {
    for derivation in form.bases {
      edit evidence = by_base.get_or_insert(derivation.base, Evidence {})
      _ = evidence.forms.add(form.word)
      if derivation.is_unchanged() { evidence.is_written = true }
      if is_triggered(derivation, form.sightings, grammar) { evidence.is_triggered = true }
    }
  }

  by_base
}

fn is_triggered(derivation: Derivation, sightings: [Sighting], grammar: Tables) -> Bool {
  change = derivation.change else return false

  // A dropped letter leaves no trace, so "i ysgol" is no sign of a word "gysgol".
  if change.to.is_empty() { return false }
  sightings.any(sighting => {
    word = sighting.token.governing_word() else return false
    grammar.triggers.has(Trigger { word, kind: change.kind })
  })
}

// A tie goes to the base that comes first in the tables.
fn likely_base(form: NewForm, by_base: Map<Text, Evidence>) -> Text {
  best = form.bases.min_by(derivation => {
    evidence = by_base[derivation.base]
    (-evidence.forms.size, not evidence.is_triggered, not evidence.is_written)
  }) else panic("an unfamiliar form is one of its own possible bases")

  best.base
}

// Returns each possible base word once, apart from the form itself and the one that it's under.
pub fn Query.other_bases(self, form: NewForm) -> List<Text> {
  Set.of(form.bases.map(derivation => derivation.base))
    .keys()
    .filter(base => base != @base and base != form.word)
}
