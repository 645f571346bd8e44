// Accepts the corrections that come with new slips, so that they aren't asked about in their turn.
import ./book { Book, Ruling }
import ./derivations
import ./tables { Tables }
import ./verdicts { Usage }
import ./words { Form }

// Whether `slip` isn't saved yet, and `word` accepts its correction: one word with no capital.
pub spec fn asks_for(saved: Book, slip: Ruling, word: Ruling) -> Bool {
  not saved.rulings.has(slip.subject())
    and slip.kind is :slip(some(correction))
    and word.kind is :word
    and words.single_word(correction) == word.word
    and not Form.of(word.word).is_capitalized
}

// `rulings` is `saved` with the `asked` ones made. Returns the words that it adds, in order.
pub fn accept(edit rulings: Book, saved: Book, grammar: Tables, asked: [Ruling]) -> List<Ruling> {
  dialect = dialect_spellings(rulings)
  var accepted = List<Ruling>()
  for slip in asked {
    form = form_of(slip) else continue
    if saved.rulings.has(slip.subject()) or not is_new(rulings, grammar, dialect, form) { continue }
    word = Ruling { word: form.word, kind: :word }
    _ = rulings.add(word) catch _ { panic("a new word has no ruling to conflict with") }
    accepted.push(word)
  }

  accepted
}

// Returns a slip's correction, if that's one word with no capital.
fn form_of(slip: Ruling) -> Form? {
  :slip(some(correction)) = slip.kind else return none
  form = Form.of(try words.single_word(correction))
  if form.is_capitalized { none } else { form }
}

// Whether the form is new whoever writes it. One that's settled for just one columnist isn't, since
// accepting it would make their dialect the rule for everyone.
fn is_new(rulings: Book, grammar: Tables, dialect: Set<Text>, form: Form) -> Bool {
  verdicts.judge(rulings, grammar, Usage { form, columnist: none }) is :unfamiliar
    and not derivations.of(form.word, grammar).any(derivation => dialect.has(derivation.base))
}

fn dialect_spellings(rulings: Book) -> Set<Text> {
  var spellings = Set<Text>()
  for _, ruling in rulings.rulings {
    if ruling.kind is :dialect(_) { _ = spellings.add(ruling.word) }
  }

  spellings
}
