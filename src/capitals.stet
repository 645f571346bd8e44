// Words are compared in lower case. This gives them back their capitals, to be shown.
import unicode
import ./articles { Sighting }
import ./book { Book }
import ./queries { NewForm, Query }
import ./words { Form }

// A word that always had a capital may be a name, so it keeps one.
pub fn as_sighted(word: Str, sightings: [Sighting]) -> Text {
  if not sightings.all(sighting => Form.of(sighting.token.written).is_capitalized) { return word }
  if sightings.first_where(sighting => Form.of(sighting.token.written).word == word) is some(same) {
    return same.token.written
  }

  initial = word.first_chars(1)
  unicode.upper(initial) + word[initial.size..]
}

// A name gets its capitals back, unless it's also an accepted word.
pub fn as_ruled(rulings: Book, word: Str) -> Text {
  name = rulings.name_spelled(word) else return word
  if rulings.accepts(word) { word } else { name.spelling() }
}

// Returns the base word that heads the query.
pub fn likely_base(rulings: Book, query: Query) -> Text {
  as_offered(rulings, query.base, query.forms.flat_map(form => form.sightings))
}

pub fn other_bases(rulings: Book, query: Query, form: NewForm) -> List<Text> {
  query.other_bases(form).map(other => as_offered(rulings, other, form.sightings))
}

// A base word that's spelled like an accepted name is offered as an ordinary word.
fn as_offered(rulings: Book, base: Str, sightings: [Sighting]) -> Text {
  if rulings.name_spelled(base) is not none { base } else { as_sighted(base, sightings) }
}
