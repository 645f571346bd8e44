// Works backward from a form to every base word that the tables could have made it from.
import ./letters
import ./tables { Change, Ending, Tables }

// Without this, words such as "a" and "o" would be the base of too much.
const min_stem_chars = 2

// One way to make a form: give `base` the ending, and then change its first letters.
pub data Derivation { base: Text, change: Change? = none, ending: Ending? = none }

pub fn Derivation.is_unchanged(self) -> Bool { @change is none and @ending is none }

// Returns the base word with its ending, before any change to its first letters.
pub fn Derivation.with_ending(self) -> Text {
  claim every spelling: Text {
    if ending_gives(@ending, @base, spelling) { result == spelling }
  }

  ending = @ending else return @base
  "{@base.trim_suffix(ending.replaced)}{ending.added}"
}

// Returns the steps, as in "soft c→g, -od". It's empty if there are none.
pub fn Derivation.steps(self) -> Text {
  var steps = List<Text>()
  if @change is some(change) {
    steps.push(
      if change.from.is_empty() {
        "adds {change.to}"
      } else if change.to.is_empty() {
        "{change.kind}, drops {change.from}"
      } else {
        "{change.kind} {change.from}→{change.to}"
      }
    )
  }

  if @ending is some(ending) { steps.push("-{ending.added}") }
  steps.join(", ")
}

// Whether rows of these tables turn the derivation's base word into `form`. This reads the tables
// forward, as a volunteer does, and the code below reads them backward.
pub spec fn gives(tables: Tables, derivation: Derivation, form: Str) -> Bool {
  opaque
  (if derivation.ending is some(ending) { tables.endings.has(ending) })
    and (if derivation.change is some(change) { tables.changes.has(change) })
    and any unchanged: Text {
      ending_gives(derivation.ending, derivation.base, unchanged)
        and change_gives(derivation.change, unchanged, form)
    }
}

pub spec fn ending_gives(row: Ending?, base: Str, form: Str) -> Bool {
  ending = row else return form == base
  any stem: Text {
    base == stem + ending.replaced and form == stem + ending.added and stem.char_count() >= 2
  }
}

spec fn change_gives(row: Change?, unchanged: Str, form: Str) -> Bool {
  change = row else return form == unchanged
  any rest: Text {
    unchanged == change.from + rest
      and form == change.to + rest
      and rest.size > 0
      and not letters.meet_in_one_letter(change.from, rest)
      and not letters.meet_in_one_letter(change.to, rest)
      and (change.next_letters.is_empty() or change.next_letters.has(letters.first(rest)))
  }
}

pub fn of(word: Str, tables: Tables) -> List<Derivation> {
  // These are all the ways in which the tables make the word, and no others.
  claim every derivation: Derivation { result.has(derivation) == gives(tables, derivation, word) }

  // Whatever the tables say, a word is a form of itself, and that comes first.
  claim result.first() == Derivation { base: word }

  var found = with_endings_undone(word, none, tables.endings)
  for change in tables.changes {
    if undo_change(change, word) is some(unchanged) {
      found.append(with_endings_undone(unchanged, change, tables.endings))
    }
  }

  found
}

pub proof fn gives_itself(tables: Tables, word: Text) {
  claim gives(tables, Derivation { base: word }, word)

  prove ending_gives(none, word, word) and change_gives(none, word, word)
}

// A form's derivation passes through its base word with the ending, so that gives the form too.
pub proof fn passes_through(tables: Tables, derivation: Derivation, form: Str) {
  require gives(tables, derivation, form)
  claim gives(
    tables,
    Derivation { base: derivation.with_ending(), change: derivation.change },
    form,
  )
}

fn with_endings_undone(word: Str, change: Change?, endings: [Ending]) -> List<Derivation> {
  claim result.first() == Derivation { base: word, change }
  claim every derivation: Derivation {
    result.has(derivation)
      == (derivation.change == change
        and (if derivation.ending is some(ending) { endings.has(ending) })
        and ending_gives(derivation.ending, derivation.base, word))
  }

  var found: List<Derivation> = [Derivation { base: word, change }]
  for ending in endings {
    if word.strip_suffix(ending.added) is some(stem) and stem.char_count() >= min_stem_chars {
      found.push(Derivation { base: "{stem}{ending.replaced}", change, ending })
    }
  }

  found
}

fn undo_change(change: Change, word: Str) -> Text? {
  claim every unchanged: Text {
    (result == unchanged) == change_gives(change, unchanged, word)
  }

  rest = try word.strip_prefix(change.to)
  if rest.is_empty() or letters.fuses(change.from, rest) or letters.fuses(change.to, rest) {
    return none
  }

  if not change.next_letters.is_empty() and not change.next_letters.has(letters.first(rest)) {
    return none
  }

  "{change.from}{rest}"
}
