// Finds the spellings that look like another way to write a word.
import ./letters

// Among shorter words, too many different ones are a letter apart.
const min_chars_for_typos = 6

// One change to a word of at least `min_chars_for_typos` leaves one of its ends this long intact.
const end_chars = 3

type Key = skeleton(Text) | start(Text, chars: Int) | end(Text, chars: Int)

pub type Index { by_key: Map<Key, List<Text>> }

pub fn Index.of(spellings: [Text]) -> Index {
  var by_key = Map<Key, List<Text>>()
  for spelling in spellings {
    for key in [Key.skeleton(skeleton(spelling))] + end_keys(spelling, spelling.char_count()) {
      by_key.get_or_insert(key, []).push(spelling)
    }
  }

  Index { by_key }
}

// Returns the spellings that differ from `word` only in the ways that Welsh spelling often does.
pub fn Index.variants(self, word: Str) -> List<Text> {
  alike = @by_key.get(:skeleton(skeleton(word))) else return []
  alike.filter(other => other != word)
}

// Returns the spellings that have one character more, less or different. Some may come twice.
pub fn Index.one_apart(self, word: Str) -> List<Text> {
  var found = List<Text>()
  chars = word.char_count()
  if chars < min_chars_for_typos { return found }
  for other_chars in chars - 1..=chars + 1 {
    for key in end_keys(word, other_chars) {
      others = @by_key.get(key) else continue
      found.append(others.filter(other => is_one_apart(word, other)))
    }
  }

  found
}

fn end_keys(word: Str, chars: Int) -> List<Key> {
  if chars < min_chars_for_typos { return [] }
  end = word[word.first_chars(word.char_count() - end_chars).size..]
  [:start(word.first_chars(end_chars), chars), :end(end, chars)]
}

// Leaves out accents, hyphens, apostrophes, the doubling of n and r, and a last f (tref, tre).
fn skeleton(word: Str) -> Text {
  bare = letters.without_accents(word).replace("-", "").replace("'", "")
  single = bare.replace("nn", "n").replace("rr", "r")
  if single.ends_with("ff") { single } else { single.trim_suffix("f") }
}

fn is_one_apart(a: Str, b: Str) -> Bool {
  start = a.common_prefix(b).size
  end = a[start..].common_suffix(b[start..]).size
  a != b and a[start..a.size - end].char_count() <= 1 and b[start..b.size - end].char_count() <= 1
}
