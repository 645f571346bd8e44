// Compares a form with the spellings that earlier issues used.
part proofs/departures

import ./book { Book, Ruling }
import ./derivations { Derivation }
import ./history { History, Uses }
import ./likeness
import ./tables { Tables }
import ./verdicts { Reading, Usage, Verdict }

pub data Departure { earlier: Text, uses: Uses }

// `columnist` is set for a dialect spelling, which is a precedent for nobody else.
data Spelling { word: Text, columnist: Text? = none }

pub type Precedents { uses: Map<Spelling, Uses>, accepted: Set<Spelling>, index: likeness.Index }
  claim every spelling, _ in @uses { @index.spellings.has(spelling.word) }
  claim every spelling in @accepted { @uses.has(spelling) }

pub fn Precedents.of(rulings: Book, grammar: Tables, past: History) -> Precedents {
  claim every spelling: Spelling {
    is_tallied(rulings, grammar, past.uses.entry_list(), result.uses, result.accepted, spelling)
  }

  var uses = Map<Spelling, Uses>(), accepted = Set<Spelling>()
  spec var done = 0
  for usage, count in past.uses {
    invariant 0 <= done <= past.uses.size and done == past.uses.size - _rest.size()
    invariant every spelling: Spelling {
      is_tallied(rulings, grammar, past.uses.entry_list()[..done], uses, accepted, spelling)
    }

    note_uses(edit uses, edit accepted, usage, verdicts.judge(rulings, grammar, usage), count)
    spec done += 1
  }

  index = likeness.Index.of(Set.of(uses.map((spelling, _) => spelling.word)).keys())
  Precedents { uses, accepted, index }
}

fn note_uses(
  edit uses: Map<Spelling, Uses>,
  edit accepted: Set<Spelling>,
  usage: Usage,
  verdict: Verdict,
  count: Uses,
) {
  claim every spelling: Spelling {
    was = uses_in(old uses, spelling)
    now = uses_in(uses, spelling)
    if is_use_of(usage, verdict, spelling) {
      uses.has(spelling)
        and now.count == was.count + count.count
        and now.last_issue == max(was.last_issue, count.last_issue)
    } else {
      uses.get(spelling) == (old uses).get(spelling)
    }
  }

  claim every spelling: Spelling {
    accepted.has(spelling)
      == ((old accepted).has(spelling)
        or (is_use_of(usage, verdict, spelling) and verdict is :accepted(_)))
  }

  for spelling in spellings_used(usage, verdict) {
    uses.get_or_insert(spelling, Uses.none_yet()).add(count)
    if verdict is :accepted(_) { _ = accepted.add(spelling) }
  }
}

// An accepted form counts as a use of its base words too, so that thîm is a precedent for tîm.
fn spellings_used(usage: Usage, verdict: Verdict) -> Set<Spelling> {
  claim every spelling: Spelling { result.has(spelling) == is_use_of(usage, verdict, spelling) }

  var spellings = Set<Spelling>()
  match verdict {
    :unfamiliar => _ = spellings.add(Spelling { word: usage.form.word })
    :accepted(found) => {
      columnist = if is_dialect(found) { usage.columnist } else { none }
      _ = spellings.add(Spelling { word: usage.form.word, columnist })
      for at, reading in found {
        invariant every spelling: Spelling {
          spellings.has(spelling)
            == (spelling.columnist == columnist
              and (spelling.word == usage.form.word
                or any done in found[..at] { done.ruling.word == spelling.word }))
        }

        _ = spellings.add(Spelling { word: reading.ruling.word, columnist })
      }
    }
    :slip(_, _) | :lower_case_name(_) => {}
  }

  spellings
}

fn is_dialect(found: [Reading]) -> Bool { found.any(reading => reading.ruling.kind is :dialect(_)) }

// Returns the commonest earlier spelling that this form departs from.
pub fn Precedents.departure(self, grammar: Tables, usage: Usage, verdict: Verdict) -> Departure? {
  claim if result is some(found) {
    @is_rival(grammar, usage, verdict, found.earlier)
      and found.uses.count == @count_for(usage, found.earlier)
      and found.uses.last_issue == @last_for(usage, found.earlier)
  }

  claim every rival: Text {
    if @is_rival(grammar, usage, verdict, rival) {
      result is some(found)
        and (found.uses.count > @count_for(usage, rival)
          or (found.uses.count == @count_for(usage, rival) and found.earlier <= rival))
    }
  }

  rivals = match verdict {
    :unfamiliar => @rivals_of_unfamiliar(grammar, usage)
    :accepted(found) => @rivals_of_accepted(usage, found)
    :slip(_, _) | :lower_case_name(_) => return none
  }

  rivals
    .map(earlier => Departure { uses: @uses_for(usage, earlier), earlier })
    .min_by(departure => (-departure.uses.count, departure.earlier))
}

// Pairs such as tan and tân are both right, so an accepted word only departs on its first outing.
fn Precedents.rivals_of_accepted(self, usage: Usage, found: [Reading]) -> List<Text> {
  claim every rival: Text {
    result.has(rival) == @is_rival_of_accepted(usage, found, rival)
  }

  own = found.map(reading => reading.ruling.word) + [usage.form.word]
  if is_dialect(found) or own.any(word => @uses_for(usage, word).count > 0) { return [] }
  alike = own.flat_map(word => @index.variants(word))
  prove every rival: Text {
    alike.has(rival)
      == (@index.spellings.has(rival) and any word in own { likeness.is_variant(word, rival) })
  }

  prove every word in own { @count_for(usage, word) == 0 }

  prove every rival: Text {
    if @is_rival_of_accepted(usage, found, rival) {
      @index.spellings.has(rival) and @was_accepted_for(usage, rival)
    }
  }

  alike.filter(rival => @was_accepted(usage, rival))
}

fn Precedents.rivals_of_unfamiliar(self, grammar: Tables, usage: Usage) -> List<Text> {
  claim every rival: Text {
    result.has(rival) == @is_rival_of_unfamiliar(grammar, usage, rival)
  }

  own = derivations.of(usage.form.word, grammar)
  form_count = @uses_for(usage, usage.form.word).count
  rivals = own.flat_map(derivation => @commoner_than(usage, derivation, form_count))

  prove every rival: Text {
    rivals.has(rival) == any derivation in own { @is_commoner(usage, derivation, rival) }
  }

  prove every derivation: Derivation {
    own.has(derivation) == derivations.gives(grammar, derivation, usage.form.word)
  }

  prove every derivation in own { derivations.gives(grammar, derivation, usage.form.word) }
  others = rivals.filter(rival => not shares_a_base(own, rival, grammar))
  prove every rival: Text {
    others.has(rival)
      == (rivals.has(rival) and not any ours in own { is_form_of(grammar, ours.base, rival) })
  }

  others
}

// Two forms of one word, such as flwyddyn and mlwyddyn, aren't two spellings of it.
fn shares_a_base(own: [Derivation], rival: Str, grammar: Tables) -> Bool {
  claim result == any ours in own { is_form_of(grammar, ours.base, rival) }

  derivations.of(rival, grammar).any(theirs => own.any(ours => ours.base == theirs.base))
}

// Returns the spellings that are like this base word, and were used more than both it and the form.
fn Precedents.commoner_than(
  self,
  usage: Usage,
  derivation: Derivation,
  form_count: Int,
) -> List<Text> {
  proved require form_count == @count_for(usage, usage.form.word)
  claim every rival: Text { result.has(rival) == @is_commoner(usage, derivation, rival) }

  var alike = @index.variants(derivation.base)
  if derivation.ending is none { alike.append(@index.one_apart(derivation.base)) }
  count = max(form_count, @uses_for(usage, derivation.base).count)
  alike.filter(rival => @uses_for(usage, rival).count > count)
}

fn Precedents.uses_for(self, usage: Usage, word: Str) -> Uses {
  claim result.count == @count_for(usage, word) and result.last_issue == @last_for(usage, word)

  var total = @uses.get(Spelling { word }) else Uses.none_yet()
  if usage.columnist is not none
      and @uses.get(Spelling { word, columnist: usage.columnist }) is some(own) {
    total.add(own)
  }

  total
}

fn Precedents.was_accepted(self, usage: Usage, word: Str) -> Bool {
  claim result == @was_accepted_for(usage, word)

  @accepted.has(Spelling { word }) or @accepted.has(Spelling { word, columnist: usage.columnist })
}

// Whether an earlier usage was a slip, or came from a dialect spelling of someone else's.
spec fn is_no_precedent(rulings: Book, grammar: Tables, earlier: Usage, usage: Usage) -> Bool {
  match verdicts.judge(rulings, grammar, earlier) {
    :accepted(found) => earlier.columnist is some(key)
      and usage.columnist != key
      and any reading in found { reading.ruling.kind is :dialect(_) }
    :slip(_, _) | :lower_case_name(_) => true
    :unfamiliar => false
  }
}

// Other columnists' dialect spellings make no difference to what a form departs from, or to the
// count and the issue that are shown, however often and whenever they were used. Nor do slips.
pub proof fn dialect_is_no_precedent(
  rulings: Book,
  grammar: Tables,
  one: History,
  other: History,
  usage: Usage,
  verdict: Verdict,
) {
  require every earlier: Usage {
    is_no_precedent(rulings, grammar, earlier, usage)
      or one.uses.get(earlier) == other.uses.get(earlier)
  }

  claim Precedents.of(rulings, grammar, one).departure(grammar, usage, verdict)
    == Precedents.of(rulings, grammar, other).departure(grammar, usage, verdict)

  a = Precedents.of(rulings, grammar, one)
  b = Precedents.of(rulings, grammar, other)
  prove every spelling: Spelling {
    if is_visible(spelling, usage) { agree_on(a, b, spelling) }
  } by {
    prove every earlier: Usage {
      if counts_for(rulings, grammar, earlier, spelling) {
        one.uses.get(earlier) == other.uses.get(earlier)
      }
    }

    same_tally(rulings, grammar, SpecMap.of(one.uses), SpecMap.of(other.uses), spelling)
  }

  same_departure(a, b, grammar, usage, verdict)
}
