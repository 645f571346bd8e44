// Compares a form with the spellings that earlier issues used.
import ./book { Book, Ruling }
import ./derivations
import ./history { History, Uses }
import ./likeness
import ./tables { Tables }
import ./verdicts { Reading, Usage, Verdict }

pub data Departure { earlier: Text, uses: Uses }

// `columnist` is set for a dialect spelling, which is a precedent for nobody else.
data Spelling { word: Text, columnist: Text? = none }

pub type Precedents { uses: Map<Spelling, Uses>, accepted: Set<Spelling>, index: likeness.Index }

pub fn Precedents.of(rulings: Book, grammar: Tables, past: History) -> Precedents {
  var uses = Map<Spelling, Uses>(), accepted = Set<Spelling>()
  for usage, count in past.uses {
    verdict = verdicts.judge(rulings, grammar, usage)
    for spelling in spellings_used(usage, verdict) {
      uses.get_or_insert(spelling, Uses.none_yet()).add(count)
      if verdict is :accepted(_) { _ = accepted.add(spelling) }
    }
  }

  index = likeness.Index.of(Set.of(uses.map((spelling, _) => spelling.word)).keys())
  Precedents { uses, accepted, index }
}

// An accepted form counts as a use of its base words too, so that thîm is a precedent for tîm.
fn spellings_used(usage: Usage, verdict: Verdict) -> Set<Spelling> {
  var spellings = Set<Spelling>()
  match verdict {
    :unfamiliar => _ = spellings.add(Spelling { word: usage.form.word })
    :accepted(found) => {
      columnist = if is_dialect(found) { usage.columnist } else { none }
      _ = spellings.add(Spelling { word: usage.form.word, columnist })
      for reading in found {
        _ = spellings.add(Spelling { word: reading.ruling.word, columnist })
      }
    }
    :slip(_, _) | :lower_case_name(_) => {}
  }

  spellings
}

fn is_dialect(found: [Reading]) -> Bool { found.any(reading => reading.ruling.kind is :dialect(_)) }

// Returns the commonest earlier spelling that this form departs from.
pub fn Precedents.departure(self, grammar: Tables, usage: Usage, verdict: Verdict) -> Departure? {
  rivals = match verdict {
    :unfamiliar => @rivals_of_unfamiliar(grammar, usage)
    :accepted(found) => @rivals_of_accepted(usage, found)
    :slip(_, _) | :lower_case_name(_) => return none
  }

  rivals
    .map(earlier => Departure { uses: @uses_for(usage, earlier), earlier })
    .min_by(departure => (-departure.uses.count, departure.earlier))
}

// Pairs such as tan and tân are both right, so an accepted word only departs on its first outing.
fn Precedents.rivals_of_accepted(self, usage: Usage, found: [Reading]) -> List<Text> {
  own = found.map(reading => reading.ruling.word) + [usage.form.word]
  if is_dialect(found) or own.any(word => @uses_for(usage, word).count > 0) { return [] }
  own
    .flat_map(word => @index.variants(word))
    .filter(rival => visible_to(usage, rival).any(spelling => @accepted.has(spelling)))
}

fn Precedents.rivals_of_unfamiliar(self, grammar: Tables, usage: Usage) -> List<Text> {
  var rivals = List<Text>()
  own = derivations.of(usage.form.word, grammar)
  form_count = @uses_for(usage, usage.form.word).count
  for derivation in own {
    var alike = @index.variants(derivation.base)
    if derivation.ending is none { alike.append(@index.one_apart(derivation.base)) }
    count = max(form_count, @uses_for(usage, derivation.base).count)
    rivals.append(alike.filter(rival => @uses_for(usage, rival).count > count))
  }

  // Two forms of one word, such as flwyddyn and mlwyddyn, aren't two spellings of it.
  rivals.filter(
    rival => not derivations.of(rival, grammar)
      .any(theirs => own.any(ours => ours.base == theirs.base))
  )
}

fn Precedents.uses_for(self, usage: Usage, word: Str) -> Uses {
  var total = Uses.none_yet()
  for spelling in visible_to(usage, word) {
    if @uses.get(spelling) is some(uses) { total.add(uses) }
  }

  total
}

fn visible_to(usage: Usage, word: Str) -> List<Spelling> {
  common = Spelling { word }
  if usage.columnist is none {
    [common]
  } else {
    [common, Spelling { word, columnist: usage.columnist }]
  }
}
